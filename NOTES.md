# Notes

## Open questions
- SPEC.md gives no log format and no real recording. The format is our own, and the thresholds can
  only be tried on simulated engines. Can the owner supply logs of an engine with a known fault?

## Rules that must always hold
1. Every firing in a valid cycle is assigned to exactly one cylinder.
2. A cycle with the wrong tooth count is discarded and counted.
3. Without the cycle marker, no particular cylinder is named as faulty.
4. A healthy cylinder isn't blamed for uneven teeth, a change of speed, a lifted pedal or a weak
   neighbor.
5. A missed firing is reported for the cylinder that missed, at the speed at which it missed.
