// Lines the coast up with the running engine, so that each tooth gets its own correction.
//
// For that, the cycles of both have to begin at the same tooth, in the same turn. `shifts` finds
// the tooth, and `leaks` the turn. `slips` finds the cycles that begin at another tooth than the
// rest, which are set aside.
import cores
import ./calibration { Calibration, raw_energies }
import ./cycles { CycleRange, Cycles }
import ./engine { Layout }
import ./filters
import ./leaks
import ./log { Window }
import ./shifts
import ./slips
import ./strips { Course }

// Some of the run's valid cycles, and a calibration whose teeth line up with theirs.
pub data Alignment { in_step: Cycles, calibration: Calibration }

// Leaves the coast as it is, and keeps the cycles that are in step with it. `whole` is the course
// of all the `valid` cycles.
pub fn keep_coast(valid: Cycles, whole: Course, fitted: Calibration, layout: Layout) -> Alignment {
  proved require valid.is_whole(layout.cycle_teeth), whole.cycles() == valid.valid

  sightings = slips.sight_all(whole, fitted, layout)
  wanted = slips.coasts_own_shift(sightings, layout)
  in_step = valid.only(slips.find_in_step(whole, sightings, wanted), layout.cycle_teeth)
  Alignment { in_step, calibration: fitted }
}

// Keeps the most cycles that are in step with each other, and turns the coast to match them.
pub fn turn_coast(
  valid: Cycles,
  whole: Course,
  batch_cycles: Size,
  fitted: Calibration,
  layout: Layout,
) -> Alignment {
  proved require valid.is_whole(layout.cycle_teeth), whole.cycles() == valid.valid

  sightings = slips.sight_all(whole, fitted, layout)
  wanted = slips.commonest_shift(sightings, layout)
  in_step = valid.only(slips.find_in_step(whole, sightings, wanted), layout.cycle_teeth)

  course = Course(whole.log, in_step, layout.cycle_teeth)
  seen = mean_raw_cycle(course, course.batches(batch_cycles), layout)
  calibration = turned_to(fitted, seen, whole.log.first_gap_tooth(in_step), layout)
  Alignment { in_step, calibration }
}

// Turns the calibration until its teeth line up with those `seen` in the run's mean cycle.
fn turned_to(fitted: Calibration, seen: [F32], seen_gap: Size?, layout: Layout) -> Calibration {
  overall = shifts.overall_energy(seen)
  expected = fitted.lines.readings(overall)
  gap_shift = shifts.by_gap(fitted, seen_gap, layout)
  shift = shifts.best_shift(seen, expected, gap_shift)
  turned = fitted.turned_by(shift)

  // On a finely cut wheel the best match may be chance. Then none of the correction can be trusted.
  if gap_shift is none and not shifts.is_clear_match(seen, expected, shift, layout) {
    return turned.with_misfit(filters.peak(expected.map(energy => energy - overall)))
  }

  in_right_turn(turned, seen, layout)
}

// The compression suggested the turn, but uneven pushes can pass for that, so it's checked. The
// slow end of the coast has the least noise.
fn in_right_turn(turned: Calibration, seen: [F32], layout: Layout) -> Calibration {
  coast = turned.lines.readings(F32(turned.slowest_rpm * turned.slowest_rpm))
  turn = leaks.find_turn(coast, turned.compression(), seen, layout)
  turned.turned_by(if turn.is_other { layout.cycle_teeth / 2 } else { 0 }).with_misfit(turn.misfit)
}

// Returns the mean energy at each tooth, before any correction.
fn mean_raw_cycle(course: Course, batches: [CycleRange], layout: Layout) -> List<F32> {
  parts = cores.map(batches, batch => {
    var sums = List.filled(course.teeth, 0.0), window = Window()
    for segment in course.segments(batch) {
      times = window.show(course.log, segment.times.start, segment.times.end)
      filters.add_cycles(raw_energies(times, layout), edit sums)
    }

    sums
  })

  List.filled_by(
    course.teeth,
    tooth => F32(parts.sum(sums => sums[tooth]) / F64(max(course.cycles(), 1))),
  )
}
