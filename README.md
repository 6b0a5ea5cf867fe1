# weakcyl

Shows which cylinder of a four-stroke engine is weak, and whether it fails steadily or occasionally,
from the times between the teeth of its sensor wheel.

## Try it

test/demo.py writes two recordings of a made-up bus.

    stet build -o tmp/weakcyl
    python3 test/demo.py
    tmp/weakcyl run.log --coast coast.log --teeth 60 --order 1-5-3-6-2-4

```
Cycles: 250 valid, 0 discarded for a wrong tooth count
Firings: 1500
  12 not judged at an end of the recording, or beside a discarded cycle

Cylinder  Share  Strength  Judged  Missed  Verdict
1         17.4%      100%     248       0  ok
2         17.3%      100%     248       0  ok
3         14.2%       82%     248       0  is steadily weak
4         16.4%       95%     248      18  misses occasionally
5         17.2%       99%     248       0  ok
6         17.6%      101%     248       0  ok

Cylinder  Speed (rpm)  Judged  Missed
4           1400-1499      27       5
4           1500-1599      32       7
4           1600-1699      32       6

Cylinder 3 is steadily weak.
Cylinder 4 misses occasionally.
```

*Share* is the cylinder's part of the engine's whole push, and *strength* compares it with a typical
cylinder. The exit code is 0 for any report, 1 for a recording that can't be used, 2 for a wrong
option or an unreadable file, and 3 if the report couldn't be written.

## What to supply

A recording is a text file with a line for each tooth, giving the microseconds since the last one.
A line with just `M` is the once-per-cycle marker, and `#` begins a comment.

    M
    1012.4
    1009.8

- **The running engine,** for at least 22 cycles. Idle or a light load gives the truest strengths.
- **`--coast`:** the same engine slowing down with the fuel cut, as after revving it in neutral. Trim
  it so that it only slows. It needs ten cycles, and to lose over a third of its speed.
- **`--teeth`:** such as `60`, or `60-2` for a wheel with a gap of two teeth.
- **`--order`:** the firing order.
- **`--marker-angle`:** the degrees from the marker to the firing top dead center of the first cylinder
  in the order, if that isn't 0. **An angle that's out by a whole firing names the wrong cylinder,**
  and the recording can't show that.

If the running recording has no marker, the report lists positions A, B, C… and names no cylinder.

## How it works

`reading` parses a file on all cores, and `log` keeps its times in about five bits each. As they come,
`gaps` fills the wheel's gap and `cycles` discards bad cycles.

src/analysis.stet runs the other stages. `calibration` corrects each tooth from the coast. `strips`
cuts the valid cycles up for the sliding SIMD filters in `rows`. A first pass, `survey`, removes the
trend and finds where the firings are. In the second, `pushes` measures each push, `firings` compares
it with its neighbors, and `cylinders` adds them up. `naming` says which is which.

An 18-hour day (63 million times in 404 MB, from test/day.py) takes about 0.08 s and 107 MB on four
cores with AVX-512, and twice as long with AVX2. From a pipe it takes 0.2 s. With no marker it takes
0.2 s and 315 MB. The report is the same on any number of cores.

## How sure it is

**Proved**
- When positions in the cycle are named, each cylinder gets exactly one. That it's the right one is
  only tested.
- At each marker, the cycle that it ends is discarded and counted if it has the wrong tooth count, and
  otherwise is kept or counted as having an impossible time. Finding the markers in the file, and
  filling a wheel's gap first, are only tested.
- If no marker was read, the findings name no cylinder. Putting them into words is only tested.

**Checked on every run:** there are as many firings as valid cycles times cylinders.

**Only tested**
- Each firing is dealt to exactly one position, and no miss is lost from a cylinder's speed bands.
- The vector code that parses, filters, measures and judges gives exactly the answers of the plain
  versions in the tests. Packed times come back exactly, and dividing up the work changes nothing.
- Counting cycles with no marker, and all the measuring and the verdicts, on simulated engines. It
  hasn't seen a real one.

Strengths are estimates, since the load is inferred from an assumed shape of push. The demo's
cylinder 3 really pushes at 75%, and under full turbo boost a dead cylinder reads about 50%, so a
mild weakness can pass as ok. Twisting of the crankshaft isn't allowed for.
