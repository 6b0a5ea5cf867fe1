# Reviews

## 2027-01-08, at da57f01

Two bugs were found, and both get a healthy cylinder blamed. None was found in `--cylinder`.

The recordings below are `log_text` of an expression that uses src/simulator.tests. Each was given to
the built program, with `--order 1-5-3-6-2-4`.

### Bug 1. If the marker moves by one tooth during a log, healthy cylinders are blamed

A marker that comes close to a tooth's edge needs only a slight drift to do this.

**Input.** A rev and then a long idle, with cylinder 3 dead, studied with `--teeth 36`:

    Bus { teeth: 36 }.in_neutral(
      rev_to(2100.0) + List.filled(200, 700.0),
      (_, cylinder) => if cylinder == 3 { 0.0 } else { 1.0 },
    )

Keep every time, but put each `M` after the 110th one line earlier:

    awk '/M/ && ++n>110 {print; next} NR>1 {print held} {held=$0} END {print held}'

**Right answer.** Just "Cylinder 3 misses steadily.", as before the markers were moved, or else no
verdict. Cylinder 5 is healthy, and rule 4 in NOTES.md says that it isn't blamed for a weak neighbor.
README.md's limit is only about a marker that moves by a whole turn.

**What it did.** It discarded one cycle and left 1,163 firings unjudged for uneven teeth. Then it added
"Cylinder 5 is steadily weak.", at 79%, with exit code 0. With 0.7 in place of 0.0, cylinder 3 goes
from 71% and steadily weak to 49% and "misses steadily", with 60 misses that never happened.

On a second simulator, the same move also did these, at some positions of the gap:
- A wholly healthy engine with a 36-2 wheel had cylinders 1 and 6 called steadily weak.
- With a finely cut 36-1 wheel, a cylinder at 70% got "No weak cylinder was found."
- With a 60-2 wheel, one at 70% was often said to miss, and a healthy one was blamed in one run.

### Bug 2. Two healthy logs that are joined at a single marker can show a miss

This is much rarer. It takes a logger that writes whole cycles, and skips some or appends to its file.

**Input.** `Bus {}.drive(Drive {}, (_, _) => 1.0)` without its last `M`, followed by the same with
`Drive { from_rpm: 960.0, to_rpm: 960.0 }`. Use `--teeth 60`, and `Bus {}.coast()` for `--coast`.

**Right answer.** "No weak cylinder was found.", as with two markers at the join. Every push is sound,
and rule 4 says that a change of speed gets no cylinder blamed.

**What it did.** "Cylinder 1 misses occasionally.", with one miss at 900-999 rpm and nothing discarded.
Of the second speeds from 900 to 1,000 rpm, in steps of 5, only 960 and 965 did this. Dropping one to
three whole cycles from a rev did it in 2 of 200 drawn engines, and never in the demo's logs or the
given cases.

### For the owner to decide

These follow from rules or limits in NOTES.md and README.md, but each could mislead a mechanic.

1. **Noise can set aside all of a cylinder's bad firings, and it's then "ok" at 100%.** Take
   `Bus { jitter_micros: 1.0 }` for 300 cycles at 1,500 rpm, with cylinder 3 at half strength in every
   fifth. `--cylinder 3` ends "Cylinder 3 is ok." It has 218 judged firings where the others have about
   265, which the short report doesn't show. Should that get a warning, or no verdict?
2. **If the marker stops partway, the rest of the log is ignored without a word.** Remove every `M`
   after the 51st from the demo's run.log. The report says "50 valid, 0 discarded" and "Cylinder 4 is
   ok.", though it misses 18 times in the other 200 cycles. Should those be counted as lost?
3. **Boost can hide more than a mild weakness.** At 2 bar, a cylinder at 60% read 86% and was ok. At
   3 bar and light fuel, a dead one read 87% and was ok.
4. A cylinder that's at 80% only at high speed, for a third of the log, reads 93% and is ok.
5. Four of six cylinders that fire in turn, and miss together in every tenth cycle, are taken for the
   pedal. No weak cylinder is found.
6. A jolt in the load that lasts about one firing got a healthy cylinder a miss in 6 of 12 tries.
7. With `--marker-angle` out by a whole firing, the demo's weak cylinder gets "Cylinder 3 is ok." With
   `--order 1-2-3-4-5-6`, its cylinder 4's misses go to cylinder 6.
8. A twin's sound cylinder is "sometimes weak" if the other gets too much fuel for 29 cycles.

### What else was tried, with nothing wrong

- All 24 given cases.
- 1,500 drawn revs on a second simulator, with 2 to 12 cylinders and six wheels. None had a wrong
  cylinder named or a fault passed, though 100 of the tens and twelves got no verdict.
- Drawn engines with lost and false teeth, lost markers, poor compression, coarse wheels, other burns,
  a soft governor, a slowly lifted pedal, several revs, and a stop and restart.
- 789 drawn engines' `--cylinder` reports against their full ones, and their searched coasts against
  the same cycles given to `--coast`. Odd values of `--cylinder`, `--teeth` and `--marker-angle`.
- 8,000 badly damaged logs, with no panic. A file that's empty, cut short, doubled, linked or piped,
  one with CR LF, a byte order mark or an `M` in its comments, and a report as the input.
- An 18-hour day that's plain, unmarked, commented or full of glitches. None took over 3 s.
- The settled limits for a marker that moves by a turn, a dropped turn and a lost count are as
  README.md says. My tries of a coast with fuel in it, or in its last cycle, gave no wrong verdict.
