# Reviews

## 2027-01-08, at da57f01

Two bugs were found, and both get a healthy cylinder blamed. None was found in `--cylinder`.

The recordings below are `log_text` of an expression that uses src/simulator.tests. Each was given to
the built program, with `--order 1-5-3-6-2-4`.

### Bug 1. If the marker moves by one tooth during a log, healthy cylinders are blamed

A marker that comes close to a tooth's edge needs only a slight drift to do this.

**Input.** A rev and then a long idle, with cylinder 3 dead, studied with `--teeth 36`:

    Bus { teeth: 36 }.in_neutral(
      rev_to(2100.0) + List.filled(200, 700.0),
      (_, cylinder) => if cylinder == 3 { 0.0 } else { 1.0 },
    )

Keep every time, but put each `M` after the 110th one line earlier:

    awk '/M/ && ++n>110 {print; next} NR>1 {print held} {held=$0} END {print held}'

**Right answer.** Just "Cylinder 3 misses steadily.", as before the markers were moved, or else no
verdict. Cylinder 5 is healthy, and rule 4 in NOTES.md says that it isn't blamed for a weak neighbor.
README.md's limit is only about a marker that moves by a whole turn.

**What it did.** It discarded one cycle and left 1,163 firings unjudged for uneven teeth. Then it added
"Cylinder 5 is steadily weak.", at 79%, with exit code 0. With 0.7 in place of 0.0, cylinder 3 goes
from 71% and steadily weak to 49% and "misses steadily", with 60 misses that never happened.

On a second simulator, the same move also did these, at some positions of the gap:
- A wholly healthy engine with a 36-2 wheel had cylinders 1 and 6 called steadily weak.
- With a finely cut 36-1 wheel, a cylinder at 70% got "No weak cylinder was found."
- With a 60-2 wheel, one at 70% was often said to miss, and a healthy one was blamed in one run.

### Bug 2. Two healthy logs that are joined at a single marker can show a miss

This is much rarer. It takes a logger that writes whole cycles, and skips some or appends to its file.

**Input.** `Bus {}.drive(Drive {}, (_, _) => 1.0)` without its last `M`, followed by the same with
`Drive { from_rpm: 960.0, to_rpm: 960.0 }`. Use `--teeth 60`, and `Bus {}.coast()` for `--coast`.

**Right answer.** "No weak cylinder was found.", as with two markers at the join. Every push is sound,
and rule 4 says that a change of speed gets no cylinder blamed.

**What it did.** "Cylinder 1 misses occasionally.", with one miss at 900-999 rpm and nothing discarded.
Of the second speeds from 900 to 1,000 rpm, in steps of 5, only 960 and 965 did this. Dropping one to
three whole cycles from a rev did it in 2 of 200 drawn engines, and never in the demo's logs or the
given cases.

### For the owner to decide

These follow from rules or limits in NOTES.md and README.md, but each could mislead a mechanic.

1. **Noise can set aside all of a cylinder's bad firings, and it's then "ok" at 100%.** Take
   `Bus { jitter_micros: 1.0 }` for 300 cycles at 1,500 rpm, with cylinder 3 at half strength in every
   fifth. `--cylinder 3` ends "Cylinder 3 is ok." It has 218 judged firings where the others have about
   265, which the short report doesn't show. Should that get a warning, or no verdict?
2. **If the marker stops partway, the rest of the log is ignored without a word.** Remove every `M`
   after the 51st from the demo's run.log. The report says "50 valid, 0 discarded" and "Cylinder 4 is
   ok.", though it misses 18 times in the other 200 cycles. Should those be counted as lost?
3. **Boost can hide more than a mild weakness.** At 2 bar, a cylinder at 60% read 86% and was ok. At
   3 bar and light fuel, a dead one read 87% and was ok.
4. A cylinder that's at 80% only at high speed, for a third of the log, reads 93% and is ok.
5. Four of six cylinders that fire in turn, and miss together in every tenth cycle, are taken for the
   pedal. No weak cylinder is found.
6. A jolt in the load that lasts about one firing got a healthy cylinder a miss in 6 of 12 tries.
7. With `--marker-angle` out by a whole firing, the demo's weak cylinder gets "Cylinder 3 is ok." With
   `--order 1-2-3-4-5-6`, its cylinder 4's misses go to cylinder 6.
8. A twin's sound cylinder is "sometimes weak" if the other gets too much fuel for 29 cycles.

### What else was tried, with nothing wrong

- All 24 given cases.
- 1,500 drawn revs on a second simulator, with 2 to 12 cylinders and six wheels. None had a wrong
  cylinder named or a fault passed, though 100 of the tens and twelves got no verdict.
- Drawn engines with lost and false teeth, lost markers, poor compression, coarse wheels, other burns,
  a soft governor, a slowly lifted pedal, several revs, and a stop and restart.
- 789 drawn engines' `--cylinder` reports against their full ones, and their searched coasts against
  the same cycles given to `--coast`. Odd values of `--cylinder`, `--teeth` and `--marker-angle`.
- 8,000 badly damaged logs, with no panic. A file that's empty, cut short, doubled, linked or piped,
  one with CR LF, a byte order mark or an `M` in its comments, and a report as the input.
- An 18-hour day that's plain, unmarked, commented or full of glitches. None took over 3 s.
- The settled limits for a marker that moves by a turn, a dropped turn and a lost count are as
  README.md says. My tries of a coast with fuel in it, or in its last cycle, gave no wrong verdict.

## 2027-01-08, a second review, at b4a9b94

Four more bugs were found. The two above are still open, and README.md names none of these four.

The recordings are written as above, and studied with `--teeth 60` unless it says otherwise. "A second
simulator" is a port of src/simulator.tests with more controls. No real engine was tried.

### Bug 3. A little boost in the coast invents misses, and can get a healthy cylinder blamed

A turbo that's still spinning after the rev would do this. README.md's limits on boost are only about
the running engine, and say that a fault reads milder.

**Input.** An idle with cylinder 3 dead, and `Bus { intake_bar: 1.15 }.coast()` for `--coast`:

    Bus {}.in_neutral(List.filled(100, 700.0), (_, cylinder) => if cylinder == 3 { 0.0 } else { 1.0 })

**Right answer.** Just "Cylinder 3 misses steadily.", as with `Bus {}.coast()`, or else no verdict.
Rule 4 says that a healthy cylinder isn't blamed for a weak neighbor.

**What it did.** It added "Cylinder 5 misses steadily.", with 96 misses in 96 firings and no warning.
With 0.7 in place of 0.0 and 1.1 bar, cylinder 3 goes from 72% and steadily weak to 38% and "misses
steadily". At 1.4 bar it gets "No weak cylinder was found.", and advice to check `--marker-angle`.

README.md's single recording does it too, on a second simulator whose boost lags the speed. With a peak
of 1.17 bar, a cylinder at 70% got 138 misses that never happened, and one at 90% was called steadily
weak. With a peak of 1.25 bar and cylinder 3 dead, cylinder 5 was called steadily weak.

### Bug 4. If either of two recordings has no marker, a leak can get a healthy cylinder blamed

**Input.** Take `bus = Bus { leaks: [0.2, 0.0, 0.0, 0.0, 0.0, 0.0] }`, so that cylinder 1 has lost a
fifth of its compression. Use `unmarked(bus.coast(), 0)` for `--coast`, and this run:

    bus.drive(Drive { joules: 400.0 }, (_, cylinder) => if cylinder == 6 { 0.0 } else { 1.0 })

**Right answer.** Just "Cylinder 6 misses steadily.", with the rest at 99% to 101%, as when the coast
keeps its markers. Cylinder 3 has nothing wrong with it. README.md's limit on lining up is only about
a nearly perfect wheel, and this is an ordinary one.

**What it did.** It added "Cylinder 1 is steadily weak.", "Cylinder 3 is steadily weak." and the line
about uneven pushes. Both read 70%, cylinder 4 read 130%, and no firing was set aside for uneven teeth.
Taking the markers from the run instead also gives false faults, and so does a leak of a tenth.

In 68 of 2,000 drawn engines with leaks, taking out the coast's markers changed which cylinders were
ok. Some had no fault in their fuel, and in others a cylinder at 50% or 70% was passed as ok.

### Bug 5. With no marker, one false tooth in the wheel's gap can spoil the rest of the log

**Input.** A healthy engine, with `bus = Bus { teeth: 36 }` and `--teeth 36-2`:

    bus.with_gap(bus.in_neutral(rev_to(2100.0) + List.filled(200, 700.0), (_, _) => 1.0), 13)

Remove the markers, and split one gap's time in two:

    grep -v M | awk 'NR==7494 {print $1*0.8; print $1*0.2; next} 1'

**Right answer.** "No weak cylinder was found.", with one cycle discarded, as when the markers are kept.
NOTES.md says that teeth are counted by the clock through a glitch of up to four, and this one is three.

**What it did.** It said "One cylinder is steadily weak." twice, at 78% and 79%. It discarded one cycle,
reported no lost count, and left 1,157 firings unjudged for uneven teeth. With cylinder 3 at 70% and the
gap at 10 (line 7491), "steadily weak" becomes "misses steadily", with 60 misses that never happened.

A false tooth at a drawn place in the gap changed the conclusion in 160 of 1,194 tries on 60-2, 36-1 and
36-2 wheels. Of those, 131 lost their verdict and 29 got a wrong one. On a plain wheel, none of 406 did.

### Bug 6. Engine braking in the log can get a dead cylinder passed

This takes a long descent, on a bus whose brake releases the compression. A push of -1 stands for that.

**Input.** 100 cycles with cylinder 3 dead and then 100 of braking, with `Bus {}.coast()` for `--coast`:

    Bus {}.drive_against(
      Drive { cycles: 200, joules: 600.0 },
      (cycle, cylinder) => if cycle >= 100 { -1.0 } else if cylinder == 3 { 0.0 } else { 1.0 },
      done => if done >= 100.0 { -2.0 } else { 0.0 },
    )

**Right answer.** "Cylinder 3 misses steadily.", as for the first 100 cycles alone, or else no verdict.

**What it did.** It read all six at 100%, and said "No weak cylinder was found." It named no cylinder,
and said to check `--marker-angle`, which was right, for being 56 degrees out. With `--marker-angle 56
--cylinder 3` it says "Cylinder 3 is ok." With no marker, it passes the engine with no such hint.

A second simulator, which really releases the compression, did the same once a third of the log was
braking at light fuel, or just over half at heavy fuel.

### For the owner to decide

9. **A throttled engine, such as a gas bus's, gets the limit on boost even at idle.** With 0.2 bar in
   the coast and 0.35 at idle, a cylinder at 70% read 85% and was ok. Is the tool only for diesels?
10. As README.md warns, a twin with 90% of one cylinder's compression lost isn't refused with a four's
    order. Two cylinders are then said to miss steadily.

### What else was tried, with nothing wrong

- 2,500 drawn engines with faults in up to half of their cylinders, as bursts, at random or in every
  other cycle, some with dropped lines. No healthy cylinder was blamed, and none got too many misses.
  One with just 20 judged firings was passed though it missed. 366 got no verdict or no coast.
- Healthy engines with the gap all around half a turn of nine wheels, a coast to a standstill, timers
  with ticks of up to 8 µs, teeth that are logged late, and a load or pedal that swings every 2 to 10
  cycles. Many got no verdict. Only a twin was blamed, once, with its fuel swinging 40% every 2 cycles.
- With no marker, a wrong `--teeth` or one dropped line. Neither gave a wrong verdict.
- A `--coast` file whose marker is some teeth from the run's. Nearly all got no verdict, and none had a
  healthy cylinder blamed, though one dead cylinder was only called steadily weak.
- A 23 MB file that's emptied, added to or replaced while it's read, on one core or from a pipe, with a
  200 MB comment, or with a bad line at six places. UTF-16, bare CRs, decimal commas and a full disk.
