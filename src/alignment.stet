// Lines the coast up with the running engine, so that each tooth gets its own correction.
import cores
import ./calibration { Calibration, raw_energies }
import ./cycles { CycleRange }
import ./engine { Layout }
import ./filters
import ./leaks
import ./log { Window }
import ./shifts
import ./strips { Course }

// Turns the calibration until its teeth line up with those `seen` in the run's mean cycle.
pub fn turned_to(fitted: Calibration, seen: [F32], seen_gap: Size?, layout: Layout) -> Calibration {
  overall = shifts.overall_energy(seen)
  expected = fitted.lines.readings(overall)
  gap_shift = shifts.by_gap(fitted, seen_gap, layout)
  shift = shifts.best_shift(seen, expected, gap_shift)
  turned = fitted.turned_by(shift)

  // On a finely cut wheel the best match may be chance. Then none of the correction can be trusted.
  if gap_shift is none and not shifts.is_clear_match(seen, expected, shift, layout) {
    return turned.with_misfit(filters.peak(expected.map(energy => energy - overall)))
  }

  in_right_turn(turned, seen, layout)
}

// The compression suggested the turn, but uneven pushes can pass for that, so it's checked. The
// slow end of the coast has the least noise.
fn in_right_turn(turned: Calibration, seen: [F32], layout: Layout) -> Calibration {
  coast = turned.lines.readings(F32(turned.slowest_rpm * turned.slowest_rpm))
  turn = leaks.find_turn(coast, turned.compression(), seen, layout)
  turned.turned_by(if turn.is_other { layout.cycle_teeth / 2 } else { 0 }).with_misfit(turn.misfit)
}

// Returns the mean energy at each tooth, before any correction.
pub fn mean_raw_cycle(course: Course, batches: [CycleRange], layout: Layout) -> List<F32> {
  parts = cores.map(batches, batch => {
    var sums = List.filled(course.teeth, 0.0), window = Window()
    for segment in course.segments(batch) {
      times = window.show(course.log, segment.times.start, segment.times.end)
      filters.add_cycles(raw_energies(times, layout), edit sums)
    }

    sums
  })

  List.filled_by(
    course.teeth,
    tooth => F32(parts.sum(sums => sums[tooth]) / F64(max(course.cycles(), 1))),
  )
}
