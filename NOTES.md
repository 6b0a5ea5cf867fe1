# Notes

## Rules that must always hold
1. Every firing in a valid cycle is assigned to exactly one cylinder.
2. A cycle with the wrong tooth count is discarded and counted. With the marker, the Cycles line
   accounts for every whole cycle in the log.
3. Without the cycle marker, no particular cylinder is named as faulty.
4. A healthy cylinder isn't blamed, even as sometimes weak, for noise, uneven teeth, a faulty neighbor,
   a change of speed, a lifted pedal, or a change of pedal or load that lasts a cycle or more.
5. Each missed firing, and each low firing in the table, is counted once, for its own cylinder, at its
   own speed.
6. "No weak cylinder was found." appears only if every cylinder is ok and none reads 120% or more.
7. A right order is never refused for recordings of one engine, even with dead cylinders or one with
   poor compression.
8. A coast that's searched for is the best by README.md's rules, and has no discarded cycle in it. The
   fit uses exactly the cycles that the Coast line gives. With the marker, the rest of the report is
   exactly what cutting out those cycles and giving them to `--coast` would get.
9. With `--cylinder`, that cylinder's figures and verdict are exactly those in the full report, and it's
   never hidden that another is faulty, or that the pushes are uneven.
10. An absent marker never makes one cylinder's leak look like another's weakness.
11. Where the teeth show that cycles are out of step with the coast, those get no cylinder blamed, and
    don't affect any figure or verdict of the others.

## Other rules
These are the ones that neither SPEC.md nor README.md gives.

### Counting cycles
- A firing belongs to the cycle that holds most of it.
- The cycles where the marker was missing are the whole cycles' worth of teeth before the first marker,
  after the last, and beyond one between two markers, each rounded down. The Cycles line leaves out a
  total of 0, and a refusal for having no valid cycle never gives it.
- A cycle is also discarded if a time is under 1 µs, or differs from the last in that cycle by a
  ratio of 1.5.
- Two markers in a row make a discarded cycle, and nothing is measured across it.
- With no marker, teeth are counted by the clock through a glitch of up to four. A longer one loses
  the count, and a cycle that ends just at it is discarded for an impossible time.
- Two times in a row are a gap with a false tooth in it if together they fill the gap, a whole gap comes
  a turn before or after, and no other is within half a turn. With or without the marker, just that
  cycle is discarded, for a wrong tooth count.

### The coast
- A `--coast` file is searched only if one of its valid cycles is no slower than the last. With
  `--coast`, the running recording is never searched.
- A cycle's speed is two turns over its whole time. One slowdown's last cycle may be the next one's
  first.
- The cycle that's left out of a slowdown is the first of the 20 after the coast. The 200 rpm a second
  goes by the time that all the coast's cycles take.
- The order isn't checked while a coast is chosen. If the best one gets the order refused, no other is
  tried.
- The coast's cycles are left out around a sudden change of drag: one of over a tenth, and over 1%
  of the energy in a cycle, beyond its usual change. If what's left is too short or too narrow,
  the coast is refused.
- The coast covers speeds from two thirds of its slowest to 1.3 times its fastest.

### Lining up
- If two recordings have to be lined up, and there's no gap and no clear match of the teeth, firings are
  judged only where the coast's whole correction is too small to matter. The rest are counted as having
  teeth that the coast leaves uneven.
- The teeth don't say which turn is which. With an odd number of cylinders the firings do, and otherwise
  any leak does, once all that uneven pushes could explain is taken out. If neither turn is clearly
  better, firings are judged only where the wrong one would move a strength by under about four points.
  The rest are counted in the same way.
- Cycles are out of step if the wheel's gap is at another tooth than the coast's. With no gap, they are
  if their uneven teeth clearly fit best at another. If the recordings have to be lined up, the coast
  goes with the most cycles. Unless a discarded cycle comes between, the slip also takes any unclear
  cycles beside those, and the nearest clear one, or eight with the marker. Small slips that add up to a
  turn leave the cycles out of step, until they add up to two.
- Cycles that are out of step count as valid. Their firings are counted as having teeth that the coast
  leaves uneven, and the others are judged as if they'd been discarded.

### Checking the order
- An order is refused if the coast's compression clearly has another number of waves in a cycle: that
  wave is twice as high as each slower one and the next two, and well above the noise. It isn't refused
  if, in either recording, the order's own wave is 1.5 times as high.
- If the coast shows no compression, the pushes are counted in the same way. The order is then refused
  only if its own wave is under a quarter as high, and neither number is a multiple of the other.

### Judging a firing
- The usual push is the median push in the cycles on each side of the firing.
- A firing that would be missed isn't judged if six deviations of the noise, plus the load's change
  within a cycle of it, could explain all that it lacks of 85%. Noise is no excuse if three of the same
  cylinder's nearest four pushes are as weak.
- Nor is it judged if it looks like the pedal's doing: it's in a run of such pushes that's over half a
  cycle long, rounded up, or the push beside the run is 15% down on its own cylinder's last and next.
- A firing that would be low isn't, and stays judged, if four deviations of the noise, plus the load's
  change or one wrong time nearby, could explain all that it lacks of 85%. Noise is no excuse if three
  of the same cylinder's nearest four pushes are two deviations under 85%.
- Nor is it low if it looks like the pedal's doing. That's tested as for a miss, but on the run of
  pushes under 75%, and the push beside the run need only be down by half of what this one lacks.
- With two cylinders, those excuses go by the least median within eight cycles, since the other
  cylinder may be getting too much fuel.

### The report
- No cylinder is named if the firings are over a quarter of their spacing from where the marker puts
  them.
- Misses and low firings are listed in bands of 100 rpm, by the mean speed over the cycle around each.
- The line about uneven pushes comes before any reason for naming no cylinder.
- With `--cylinder`, a table with no rows left goes, with its blank line.
- A `--cylinder` that isn't in the order is refused before any recording is read.
