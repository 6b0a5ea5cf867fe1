# Notes

## Open questions
- Should a `--coast` file that only slows be refused, or cut short, if its own teeth slip partway? The
  ticket says that it's used whole, so it is. That nearly always gives no verdict, but on a finely cut
  wheel it can give a wrong one.

## Rules that must always hold
1. Every firing in a valid cycle is assigned to exactly one cylinder.
2. A cycle with the wrong tooth count is discarded and counted.
3. Without the cycle marker, no particular cylinder is named as faulty.
4. A healthy cylinder isn't blamed for uneven teeth, a change of speed, a lifted pedal or a weak
   neighbor.
5. A missed firing is reported for the cylinder that missed, at the speed at which it missed.
6. A healthy cylinder is never called sometimes weak for noise, uneven teeth, a faulty neighbor, or a
   change of pedal or load that lasts a cycle or more.
7. Each low firing in the table is counted once, for its own cylinder, at its own speed.
8. "No weak cylinder was found." appears only if every cylinder is ok and none reads 120% or more.
9. A right order is never refused for recordings of one engine, even with dead cylinders or one with
   poor compression.
10. A coast that's searched for is the best by the rules below, has no discarded cycle in it, and is the
    one that the Coast line gives.
11. With the marker, the rest of that report is exactly what cutting out those cycles and giving them
    to `--coast` would get.
12. With `--cylinder`, that cylinder's figures and verdict are exactly those in the full report.
13. Asking for one cylinder never hides that another is faulty, or that the pushes are uneven.
14. With the marker, the Cycles line accounts for every whole cycle in the log.
15. An absent marker never makes one cylinder's leak look like another's weakness.
16. Where the teeth show that cycles are out of step with the coast, those get no cylinder blamed, and
    don't affect any figure or verdict of the others.

## Other rules
- A firing belongs to the cycle that holds most of it.
- The whole cycles' worth of teeth before the first marker, after the last, and beyond one between two
  markers are each rounded down. Unless their total is 0, the Cycles line ends with it. A refusal for
  having no valid cycle doesn't give it.
- A cycle is also discarded if a time is under 1 µs, or differs from the last in that cycle by a
  ratio of 1.5.
- Two markers in a row make a discarded cycle, and nothing is measured across it.
- With no marker, teeth are counted by the clock through a glitch of up to four. A longer one loses
  the count, and only the section with the most valid cycles is used. A cycle that ends just at the
  longer one is discarded for an impossible time.
- Two times in a row are a gap with a false tooth in it if together they fill the gap, a whole gap comes
  a turn before or after, and no other is within half a turn. With or without the marker, just that
  cycle is discarded, for a wrong tooth count.
- A firing is missed if its push is under 60% of the median push in the cycles on each side. But it
  isn't judged if six deviations of the noise, plus the load's change within a cycle of it, could
  explain all that it lacks of 85%. Noise is no excuse if three of the same cylinder's nearest four
  pushes are as weak.
- Nor is it judged if it looks like the pedal's doing: it's in a run of such pushes that's over half a
  cycle long, rounded up, or the push beside the run is 15% down on its own cylinder's last and next.
- A judged firing that isn't missed is low if its push is under 75% of that same median. It isn't low,
  and stays judged, if four deviations of the noise, plus the load's change or one wrong time nearby,
  could explain all that it lacks of 85%. Noise is no excuse if three of the same cylinder's nearest
  four pushes are two deviations under 85%.
- Nor is it low if it looks like the pedal's doing. That's tested as for a miss, but on the run of
  pushes under 75%, and the push beside the run need only be down by half of what this one lacks.
- With two cylinders, those excuses go by the least median within eight cycles, since the other
  cylinder may be getting too much fuel.
- A cylinder misses steadily if it misses 90% of its judged firings. Otherwise it's steadily weak if
  the rest average under 85% of the median cylinder, or else it misses occasionally if it misses at
  all.
- One that would otherwise be ok is sometimes weak if at least three of its firings, and at least one
  in a thousand of those judged, are low.
- If any strength is printed as 120% or more, the conclusion says once that the pushes are uneven,
  after its lines for faults and before any reason for naming no cylinder.
- A firing that can't be measured well is assigned but not judged, and the report counts those by
  reason. There's no verdict unless every cylinder has 20 judged firings.
- With no `--coast`, the running recording is searched for a coast. A `--coast` file is searched only
  if one of its valid cycles is no slower than the last, and the running recording then isn't. With no
  marker, only the section that's studied is searched.
- A cycle's speed is two turns over its whole time, and a loss is the fall in its square from one cycle
  to the next. A slowdown is a run of valid cycles, as far as it goes each way, in which each is slower
  than the last, and each loss is within a tenth of the one before. A discarded cycle ends it. One
  slowdown's last cycle may be the next one's first.
- A slowdown's last cycle is left out, since the fuel may come back in it. The rest is a coast if one
  of the 100 valid cycles before it and one of the 20 after it have under half its first speed, it loses
  at least 200 rpm for each second that all its cycles take, and it would be accepted alone as a
  `--coast` file, but for the check of the order. The cycle that's left out is the first of those 20.
- The coast with the greatest ratio of first speed to last is used, and the earliest on a tie. If it
  gets the order refused, no other is tried. If there's none, the exit code is 1, with no report.
- The fit uses exactly the cycles that the Coast line gives.
- A coast in the running recording is counted with the rest of it, and needs no lining up.
- Unless both recordings have the marker, a `--coast` file is lined up by the wheel's gap or its uneven
  teeth. If there's no gap and no match is clear, firings are judged only where the coast's whole
  correction is too small to matter. The rest are counted as having teeth that the coast leaves uneven.
- The teeth don't say which turn is which. With an odd number of cylinders the firings do, and otherwise
  any leak does, once all that uneven pushes could explain is taken out. If neither turn is clearly
  better, firings are judged only where the wrong one would move a strength by under about four points.
  The rest are counted in the same way.
- Cycles are out of step if the wheel's gap is at another tooth than the coast's. With no gap, they are
  if their uneven teeth clearly fit best at another. If the recordings have to be lined up, the coast
  goes with the most cycles. Unless a discarded cycle comes between, the slip also takes any unclear
  cycles beside those, and the nearest clear one, or eight with the marker. Small slips that add up to a
  turn leave the cycles out of step, until they add up to two.
- Such cycles stay valid. Their firings are counted as having teeth that the coast leaves uneven, and
  the others are judged as if they'd been discarded.
- The coast's cycles are left out around a sudden change of drag: one of over a tenth, and over 1%
  of the energy in a cycle, beyond its usual change. If what's left is too short or too narrow,
  the coast is refused.
- An order is refused, with exit code 1 and no report, if the coast's compression clearly has another
  number of waves in a cycle: that wave is twice as high as each slower one and the next two, and well
  above the noise. It isn't refused if, in either recording, the order's own wave is 1.5 times as high.
- If the coast shows no compression, the pushes are counted in the same way. The order is then refused
  only if its own wave is under a quarter as high, and neither number is a multiple of the other.
- The coast covers speeds from two thirds of its slowest to 1.3 times its fastest.
- No cylinder is named if the firings are over a quarter of their spacing from where the marker puts
  them.
- Misses and low firings are listed in bands of 100 rpm, by the mean speed over the cycle around each.
- `--cylinder` keeps the Coast, Cycles and Firings lines, which count the whole engine, and just that
  cylinder's rows. A table with none left goes, with its blank line. The conclusion is its verdict, then
  "At least one other cylinder is faulty." if any other isn't ok, then any line about uneven pushes.
- A report with no verdict, or with no names, is the same with `--cylinder` as without, with exit code 0.
- A `--cylinder` that isn't in the order gets exit code 2 and no report, before any recording is read.
