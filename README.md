# weakcyl

weakcyl tells a mechanic which cylinder of a four-stroke diesel is weak, and whether it fails steadily
or occasionally. Each firing gives the crankshaft a small push, and the command measures those pushes
from a log of the times between the teeth of the engine's sensor wheel.

It has only been tried on simulated engines. Read its [limits](#limits) before you act on a report.

## Try it

One recording is enough. Start the logger with the engine idling in neutral, and wait ten seconds.
Rev to about three times the idle speed, and let go of the pedal within a few seconds. Keep logging
until the engine idles again.

test/demo.py writes such a recording of a made-up bus, as rev.log. Run these from the project's folder.

    stet build -o tmp/weakcyl
    python3 test/demo.py
    tmp/weakcyl rev.log --teeth 60 --order 1-5-3-6-2-4

```
Coast: valid cycles 91-124, from 2177 to 927 rpm
Cycles: 170 valid, 0 discarded for a wrong tooth count
Firings: 1020
  12 not judged at an end of the recording, or beside a discarded cycle
  220 not judged while the engine wasn't pushing
  10 not judged while the load was changing quickly

Cylinder  Share  Strength  Judged  Missed  Verdict
1         17.3%      100%     130       0  ok
2         17.3%      100%     130       0  ok
3         14.2%       82%     130       0  is steadily weak
4         16.5%       96%     129       8  misses occasionally
5         17.2%       99%     130       0  ok
6         17.5%      101%     129       0  ok

Cylinder  Speed (rpm)  Judged  Missed
4           1500-1599       2       1
4           1800-1899       3       1
4           2000-2099       3       1
4           2100-2199      26       5

Cylinder 3 is steadily weak.
Cylinder 4 misses occasionally.
```

The first line gives the *coast*, where the engine slowed with its fuel cut. That's used to correct
the wheel's uneven teeth, and its cycles are counted with the rest. If a recording has no rev, give
another that has, or a coast alone.

    tmp/weakcyl run.log --coast rev.log --teeth 60 --order 1-5-3-6-2-4

## Reading a report

*Share* is the cylinder's part of the engine's whole push, and *strength* compares it with the median
cylinder. A firing is *missed* if it has under 60% of the usual push, or else *low* if it has under
75%. A firing that can't be measured well isn't *judged*, and the report counts those by reason. There's
no verdict unless every cylinder has 20 judged firings. Each cylinder then gets the first of these that
fits.

- It **misses steadily** if it misses at least 90% of its judged firings.
- It **is steadily weak** if the firings that it doesn't miss average under 85% of the median cylinder.
- It **misses occasionally** if it misses at all.
- It **is sometimes weak** if at least three of its judged firings, and at least one in a thousand, are
  low.
- Otherwise it's **ok**.

The next table gives the speeds of any misses, and a last one gives those of the low firings of a
cylinder that's sometimes weak. If any strength is 120% or more, the report says that the pushes are
uneven, since it can't tell whether the strongest cylinders get too much fuel or the others are weak.

For a short report on one cylinder, such as after changing its injector, add `--cylinder`. The whole
engine is still studied and counted, but each table keeps only that cylinder's rows.

    tmp/weakcyl rev.log --teeth 60 --order 1-5-3-6-2-4 --cylinder 3

```
Coast: valid cycles 91-124, from 2177 to 927 rpm
Cycles: 170 valid, 0 discarded for a wrong tooth count
Firings: 1020
  12 not judged at an end of the recording, or beside a discarded cycle
  220 not judged while the engine wasn't pushing
  10 not judged while the load was changing quickly

Cylinder  Share  Strength  Judged  Missed  Verdict
3         14.2%       82%     130       0  is steadily weak

Cylinder 3 is steadily weak.
At least one other cylinder is faulty.
```

If the repair worked, the report says "Cylinder 3 is ok." It goes on to say if another cylinder is
faulty, and then if the pushes are uneven. The number has to be in `--order`. You get the full report
anyway if there's no verdict, or if no cylinder can be named for want of a marker or the right
`--marker-angle`.

The exit code is 0 for any report. With no report, it's 1 if a recording can't be used, no coast is
found or the order doesn't fit, 2 for a wrong option or an unreadable file, and 3 if the report couldn't
be written.

## What to supply

A recording is a text file with a line for each tooth, giving the microseconds since the last one.
A line with just `M` is the marker, which comes once in each *cycle* of two turns. A `#` begins a comment.

    M
    1012.4
    1009.8

- **The first argument** is a recording of the running engine, with at least 22 cycles. Without
  `--coast`, it needs a rev somewhere in it. It may be a pipe.
- **`--teeth`** gives the wheel's teeth, such as `60`, or `60-2` for a wheel with a gap of two teeth.
- **`--order`** gives the firing order. It's refused if the recordings clearly show another number of
  cylinders.
- **`--marker-angle`** gives the degrees from the marker to the firing top dead center of the first
  cylinder in the order, if that isn't 0.
- **`--coast`** may name another recording of the same engine, to take the coast from. If it only
  slows, it's used whole, and there's no Coast line. It then needs ten smooth cycles, and to lose over
  a third of its speed in them. Otherwise it's searched, and the Coast line counts its cycles.

If the running recording has no marker, the report lists positions A, B, C… and names no cylinder.

A single recording needs no lining up, and nor do two that both have the marker. Any other two are lined
up by the wheel's gap or its uneven teeth, and a cylinder that has lost some compression is used to tell
the two turns of a cycle apart. If the marker moves by some teeth, or the logger drops a line from a log
with no marker, the teeth *slip*. The cycles that are then out of step with the coast aren't judged.

## What counts as a coast

A *slowdown* is an unbroken series of valid cycles, as long as it can be, in which each is slower than
the last, and each fall in the square of the speed is within a tenth of the one before. Its last cycle is
left out, since the idle fuel may come back in it. The rest is a coast if:
- one of the 100 valid cycles before it, and one of the 20 after it, have under half its first speed,
- it loses at least 200 rpm a second, and
- it would be accepted alone as a `--coast` file.

The one with the greatest ratio of first speed to last is used, and the earliest on a tie.

## Limits

The program hasn't seen a real engine, and the figures here come from simulated ones. The limits that
you're likeliest to meet come first.

### In any report

- **Strengths are estimates,** since the load is inferred from an assumed shape of push. The demo's
  cylinder 3 reads 82%, and really pushes at 75%. Idle or a light load gives the truest strengths.
- **A `--marker-angle` that's out by a whole firing names the wrong cylinder,** and the recording can't
  show that. So does an `--order` in the wrong sequence, since only its length is checked.
- **A fault that shows only in firings that weren't judged isn't noticed.**
- **Noise can hide firings that have only half their push.** It grows with the speed and the number of
  cylinders. It can set aside all of a cylinder's bad firings, which leaves it ok at 100%. The only hint
  is that it has fewer judged firings than the others, and `--cylinder` doesn't show theirs.
- **A mild weakness at only some speeds can pass as ok,** since a strength is a mean over the whole log.
  A cylinder that's at 80% only at high speed, for a third of the log, reads 93%.
- **Turbo boost hides faults.** Under full boost a dead cylinder reads about 50%, or more with little
  fuel, and one at 60% can pass as ok. A complete miss may show as low, or not at all. At 3 bar with
  light fuel, even a dead cylinder read 87% and was ok.
- **Long engine braking can hide a dead cylinder,** once it's a third to a half of the log. The report
  may then say to check a `--marker-angle` that's right.
- **A jolt in the load or a cut in the fuel that lasts less than a cycle** can pass for a missed or low
  firing.
- **Faults that many cylinders share can be overlooked.** A weakness in most of them shows only as uneven
  pushes, and one in all of them isn't found. If four of six that fire in turn miss together now and
  then, that's taken for the pedal, and no weak cylinder is found.
- **A sound recording may get no verdict,** as with ten or twelve cylinders, a coarse timer, or a load
  or pedal that keeps swinging.

### In the coast

- **Boost in the coast can invent misses, get a sound cylinder blamed or hide a weak one.** A turbo
  that's still spinning after the rev is enough, even in a single recording.
- **A slowdown in gear or with fuel is taken for a coast if it meets the rules above,** and a weak or
  dead cylinder may then be called ok.
- **A `--coast` file that only slows is used whole,** so end it before the fuel comes back.
- **A slip within the coast isn't looked for,** so such a file is used whole even if its teeth slip. That
  usually costs the verdict, but can give a wrong one, mostly on a finely cut wheel.
- **A `--coast` file has to match the running recording.** One whose marker is some teeth away nearly
  always gets no verdict, and one from another kind of engine can get the right order refused.

### With no marker, or a faulty marker or logger

- **If the marker stops for a while, those cycles aren't studied,** so a fault in just those is missed.
  The Cycles line ends with their count, as in `, 99 where the marker was missing`.
- **With no marker, a long glitch loses the count of teeth,** and only the section with the most valid
  cycles is studied. A fault or a rev that's only in the rest is missed. On a 60-2 wheel, one lost tooth
  beside the gap is enough.
- **Unless both of two recordings have the marker, a slight leak can cost the verdict or tip it.** Beside
  a dead or weak cylinder the leak may not show clearly, and there's then no verdict, unless it's too
  slight to matter. Such a leak can still move a strength by a few points, and rarely by as many as
  eight. A single recording avoids this.
- **A nearly perfect wheel with no gap gets no verdict from two recordings,** unless both have the marker.
- **On such a wheel a slip may not show,** and can get a healthy cylinder blamed or a weak one passed. A
  dropped line leaves no glitch, so finding a slip takes a gap, or teeth that stand out from the noise
  and the pushes. Teeth that are within about a thousandth of their spacing may not. Now and then a sound
  log from such a wheel is also taken for a slip, and loses its verdict.
- **A step in speed can pass for a missed or low firing,** where two logs are joined at a single marker,
  or the logger skips whole cycles.
- **A slip of a whole turn gets one faulty cylinder reported as two.** That happens if the marker moves
  by a turn, or the logger drops a turn's lines at once from a log with no marker.

### With other engines

- **It's only for four-stroke diesels.** On a throttled engine, a weak cylinder can pass as ok.
- **The engine has to fire at even intervals,** and twisting of the crankshaft isn't allowed for.
- **Where the cylinders can't be counted, an order of the wrong length gets healthy ones blamed.** That's
  so for an engine with over 16 cylinders or under three teeth for each, a very noisy coast, or poor
  compression in several cylinders or in one of just two or three. If the coast shows no compression,
  only some wrong lengths are noticed.
- **With just two cylinders,** one that gets too much fuel for over 16 cycles on end makes the other look
  weak. Fuel that swings by 40% every two cycles has also got a sound one blamed.

## What's proved, and what's only tested

The proofs are about counting, naming and concluding. **They don't show that a cylinder that's called
ok is healthy,** or that the program never crashes. For all the rules below, these are only tested:
- measuring each firing's push and speed, and deciding whether it's missed, low or can't be judged;
- shares, strengths, steady weakness, and that a good recording gets a verdict at all;
- the report's wording, and printing its counts and tables.

The tests use simulated engines.

A *position* is a place in the cycle's sequence of firings. The marker says which cylinder it is.

**Every firing in a valid cycle goes to exactly one cylinder.**
- *Proved:* however the work is divided, each valid cycle is tallied once, and each position in the
  cycle gets the firing at its own place in it. The count of firings is valid cycles times cylinders.
- *Proved:* the cycles that were found to be out of step are left out of the measuring, and each position
  gets an unjudged firing for each of them.
- *Only tested:* finding those cycles, that they then change no figure of the others, and that the filters
  put each firing's measurements at that firing's place in the list.

**A missed or low firing is counted for its own position, at its own speed.**
- *Proved:* a position's counts are those of its own firings, and each missed or low one is in the one
  band that holds its rounded speed.
- *Proved, of the firings that were judged:* a position with a miss is never ok, and one with none is
  never said to miss. If at least three firings are low, and at least one in a thousand, it's never
  ok. With fewer, it's never called sometimes weak.

**Cycles with the wrong tooth count are discarded and counted.**
- *Proved:* over a whole recording, each pair of neighboring markers is one cycle. It's counted as
  discarded if it has the wrong tooth count, or else if an impossible time was found in it. All the
  others are kept, and nothing else is.
- *Proved, a step at a time:* a file is read in pieces, and cutting or joining them never loses,
  repeats or moves a marker. Filling in a wheel's gaps moves a marker by just the teeth that were added
  before it. The search of a piece finds all its impossible times, and no others.
- *Proved:* with the marker, the counts add up to every whole cycle's worth of teeth in the log. Under a
  cycle's worth is left over at each end, and between two markers with a wrong count.
- *Only tested:* parsing the text, putting those steps together, and finding and filling the gaps, even
  one with a false tooth in it.

**With no marker, cycles are counted by their teeth.**
- *Proved:* in the section that's used, each cycle's worth of teeth is kept or counted as discarded. A
  kept one has the right count and no glitch, and begins a whole number of cycles into the count. No
  other section that was found has more valid cycles. If every time is at least 2 µs and within 5% of
  the last, no cycle is lost.
- *Only tested:* spotting a glitch, how many teeth the clock gives it, and the number of cycles that
  are reported beyond where the count was lost.

**Without the marker, no cylinder is named.**
- *Proved:* if the running engine's log has no marker, the findings have no cylinder numbers. The
  tables are given the heading Position and labels with no digit, the conclusion has no digit, and a
  report with a verdict ends by saying why.
- *Only tested:* that only an `M` line makes a marker.

**With the marker, the names follow the firing order.**
- *Proved:* each cylinder gets one position, in firing order from the cylinder that the marker puts
  nearest the first firing. Names are withheld just when that's over a quarter of a firing away. Each
  row is labeled with its own cylinder, and a full report's conclusion has a line for just the faulty ones.
- *Only tested:* finding where the first firing is, and putting that conclusion in the report.

**An engine is passed as sound only if every cylinder is ok and none reads 120% or more.**
- *Proved:* a full report's conclusion is "No weak cylinder was found." just if every row is ok and
  every strength is under 119.5%. From there up, it has the line about uneven pushes once, after the
  faults.
- *Only tested:* that the table rounds a strength to 120% from that same point, and, with the marker,
  putting that conclusion in the report.

**A report on one cylinder has the full report's figures, and hides no fault or uneven pushes.**
- *Proved, if there's a verdict and the cylinders are named:* the tables are given just the row of the
  cylinder that was asked for, with its own findings. The report ends with that cylinder's verdict, then
  the line about another cylinder just if one isn't ok, and then the line about uneven pushes just if
  any strength is 119.5% or more.
- *Only tested:* that the printed counts and rows are the full report's, that a report with no verdict
  or no names is unchanged, and the exit code for a wrong number.

**The coast that's found is the best one.**
- *Proved, given the stretches of valid cycles and each cycle's time:* the coast is all but the last
  cycle of a slowdown within one stretch, and is part of a rev. It passes the checks for being quick and
  for being accepted alone. Of all such slowdowns with at least ten cycles and a speed ratio of at least
  1.5, it has the greatest ratio, and is the earliest on a tie. The search fails only if there's none.
  The cycles and speeds that are kept for the Coast line are that coast's.
- *Only tested:* that a stretch ends at each discarded cycle and nowhere else, adding up the cycles' times,
  those two checks, and that no shorter or narrower slowdown would be accepted. So is correcting the
  teeth from exactly the coast's cycles, so that with the marker the rest of the report is just what
  they'd give as a `--coast` file.

**Checked on every run:** that the stages agree on the tooth count, that each core's work lies within
the valid cycles, that a file's later pieces are only joined to its first, and that the cylinder that
was asked for is among those that are named. The program stops if one of these fails.

**Also only tested**
- The vector code that parses, filters, measures and judges gives exactly the answers of the plain
  versions in the tests. Packed times come back exactly, and dividing up the work changes no result.
- An order of the wrong length is refused, and the right one isn't, even with dead cylinders or one
  with poor compression.
- With leaks, two recordings get the same verdicts without the marker as with it, or else none.
- A healthy cylinder isn't blamed for noise, uneven teeth, or a change of pedal or load that lasts a
  cycle or more, in the run or in the coast.

## How it works

`reading` parses a file on all cores, and `log` keeps its times in about five bits each. As they come,
`gaps` fills the wheel's gap where `gap_rules` finds it, and `cycles` discards bad cycles.

src/analysis.stet runs the other stages.
1. `coasts` chooses a coast from among the `slowdowns`, and `calibration` fits each tooth's correction.
2. `alignment` lines that up with the running engine. `shifts` finds the tooth and `leaks` the turn, and
   `slips` finds the cycles that are out of step.
3. `strips` cuts the other valid cycles up for the sliding SIMD filters in `rows`.
4. A first pass, `survey`, removes the trend and finds where the firings are, and `census` checks how
   many cylinders there are.
5. In the second pass, `pushes` measures each push, `firings` compares it with its neighbors, and
   `cylinders` adds them up, while `tally` keeps track of which cycles are done.
6. `naming` says which cylinder is which, and `report` puts the findings into words.

A module's tests are beside it, and the proofs' lemmas are in src/lemmas/. main.tests runs the whole
command, and analysis.tests, revs.tests and upsets.tests run the whole analysis. The tests share the
engine in simulator.tests, and the helpers in trips.tests and studies.tests. To check a change, run
`stet prove --thorough` and `stet test --thorough --scripts`.

An 18-hour day (63 million times in 404 MB, from test/day.py) takes about 0.08 s and 107 MB on four
cores with AVX-512, and twice as long with AVX2. From a pipe it takes 0.2 s. With no marker it takes
0.2 s and 315 MB. Those are with `--coast`, and searching the day for a coast adds about a fifth. The
report is the same on any number of cores.
