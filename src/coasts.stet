// Searches a recording for its best coast.
import cores
import math
import ./calibration { Calibration, may_suffice }
import ./cycles { Cycles, Span }
import ./engine { Layout }
import ./log { Window }
import ./slowdowns { cycle_rpm, is_in_rev, is_quick, speed_ratio }
import ./strips { Batch, Course }

// Where a coast is among the valid cycles, and the speeds of its first and last.
pub data Place { cycles: Batch, from_rpm: F64, to_rpm: F64 }

pub data NoCoast {}

pub fn find_best(course: Course, batches: [Batch], layout: Layout) -> (Place, Calibration) {
  micros = cycle_micros(course, batches)
  ranked = candidates(course, micros).sorted_by(run => (-speed_ratio(micros, run), run.first))
  for cycles in ranked {
    fitted = fit_alone(course, cycles, layout) else continue
    (from_rpm, to_rpm) = (cycle_rpm(micros[cycles.first]), cycle_rpm(micros[cycles.end - 1]))
    return (Place { cycles, from_rpm, to_rpm }, fitted)
  }

  fail NoCoast {}
}

// The time that each valid cycle took.
fn cycle_micros(course: Course, batches: [Batch]) -> List<F64> {
  parts = cores.map(batches, batch => {
    var micros = List<F64>(), window = Window()
    for segment in course.segments(batch) {
      times = window.show(course.log, segment.times.start, segment.times.end)
      for cycle in times.chunks(course.teeth) { micros.push(whole_time(cycle)) }
    }

    micros
  })

  parts.join([])
}

// An F32 would round the sum, which could tip a comparison of two cycles.
simd fn whole_time(times: [F32]) -> F64 {
  var sums = [0.0; 8], at: Size = 0
  while at + 8 <= times.size {
    for k in 0..8 { sums[k] += times[at + k] }
    at += 8
  }

  math.sum(sums) + times[at..].sum(time => F64(time))
}

// The slowdowns that may be coasts, as far as the speeds can say. A day has too many others to
// unpack them all.
fn candidates(course: Course, micros: [F64]) -> List<Batch> {
  course.unbroken_runs().flat_map(stretch => slowdowns.find(micros, stretch)).filter(run => {
    may_suffice(run.end - run.first, speed_ratio(micros, run))
      and is_quick(micros, run)
      and is_in_rev(micros, run)
  })
}

// What these cycles would give as a coasting recording of their own, unless it would be refused.
fn fit_alone(course: Course, cycles: Batch, layout: Layout) -> Calibration? {
  (start, valid) = (course.segments(cycles)[0].times.start, cycles.end - cycles.first)
  size = valid * course.teeth

  // With no time before it, a gap at the very start may be missed. So the lines are really cut out.
  if course.log.has_marker() {
    alone = course.log.cut_out(Span { start, end: start + size })
    return Calibration(alone.times(), alone.cycles(), layout) catch _ { return none }
  }

  // The teeth aren't counted again, so that each keeps its place in the cycle.
  var window = Window()
  counted = Cycles { valid, stretches: [Span { start: 0, end: size }] }
  Calibration(window.show(course.log, start, start + size), counted, layout) catch _ { return none }
}
