// Searches a recording for its best coast.
import cores
import math
import ./calibration { Calibration, may_suffice }
import ./cycles { CycleRange, Cycles, Span }
import ./engine { Layout }
import ./log { Window }
import ./slowdowns { cycle_rpm, has_idle_around, is_in_rev, is_quick, is_slowdown, speed_ratio }
import ./strips { Course }

// Where a coast is among the valid cycles, and the speeds of its first and last.
pub data Place { cycles: CycleRange, from_rpm: F64, to_rpm: F64 }

pub data NoCoast {}

pub fn find_best(course: Course, batches: [CycleRange], layout: Layout) -> (Place, Calibration) {
  choose(course, course.stretch_cycles(), cycle_micros(course, batches), layout)
}

fn choose(
  course: Course,
  stretches: [CycleRange],
  micros: [F64],
  layout: Layout,
) -> (Place, Calibration) {
  // The coast follows the rules, and the speeds and the calibration are those of its own cycles.
  claim if succeeds {
    (place, fitted) = result
    is_candidate(micros, stretches, place.cycles)
      and identical(place.from_rpm, 120.0e6 / micros[place.cycles.first])
      and identical(place.to_rpm, 120.0e6 / micros[place.cycles.end - 1])
      and identical(fit_alone(course, place.cycles, layout), some(fitted))
  }

  // It has no discarded cycle in it.
  claim if succeeds {
    any stretch in stretches {
      stretch.first <= result.0.cycles.first and result.0.cycles.end <= stretch.end
    }
  }

  // No coast is overlooked, and none is better.
  claim every other: CycleRange {
    if is_candidate(micros, stretches, other) and fit_alone(course, other, layout) is not none {
      succeeds and not is_better(micros, other, result.0.cycles)
    }
  }

  ranked = best_first(candidates(stretches, micros), micros)
  for i, cycles in ranked {
    invariant every refused in ranked[..i] { fit_alone(course, refused, layout) is none }

    fitted = fit_alone(course, cycles, layout) else continue
    (from_rpm, to_rpm) = (cycle_rpm(micros[cycles.first]), cycle_rpm(micros[cycles.end - 1]))
    return (Place { cycles, from_rpm, to_rpm }, fitted)
  }

  fail NoCoast {}
}

fn best_first(runs: [CycleRange], micros: [F64]) -> List<CycleRange> {
  proved require every run in runs { ratio_of(micros, run) >= 1.5 }

  claim is_permutation(result, runs)
  claim every j in 0..result.size {
    every i in 0..j { not is_better(micros, result[j], result[i]) }
  }

  runs.sorted_by(run => (-speed_ratio(micros, run), run.first))
}

// The time that each valid cycle took.
fn cycle_micros(course: Course, batches: [CycleRange]) -> List<F64> {
  parts = cores.map(batches, batch => {
    var micros = List<F64>(), window = Window()
    for segment in course.segments(batch) {
      times = window.show(course.log, segment.times.start, segment.times.end)
      for cycle in times.chunks(course.teeth) { micros.push(whole_time(cycle)) }
    }

    micros
  })

  parts.join([])
}

// An F32 would round the sum, which could tip a comparison of two cycles.
simd fn whole_time(times: [F32]) -> F64 {
  var sums = [0.0; 8], at: Size = 0
  while at + 8 <= times.size {
    for k in 0..8 { sums[k] += times[at + k] }
    at += 8
  }

  math.sum(sums) + times[at..].sum(time => F64(time))
}

// The slowdowns that may be coasts, as far as the speeds can say. A day has too many others to
// unpack them all.
fn candidates(stretches: [CycleRange], micros: [F64]) -> List<CycleRange> {
  claim every run in result { is_candidate(micros, stretches, run) }
  claim every run: CycleRange {
    if is_candidate(micros, stretches, run) { result.has(run) }
  }

  whole = stretches.flat_map(stretch => slowdowns.find(micros, stretch))
  prove every run: CycleRange {
    if is_candidate(micros, stretches, run) { whole.has(CycleRange { ..run, end: run.end + 1 }) }
  }

  whole.map(slowdown => without_last(slowdown)).filter(run => {
    may_suffice(run.end - run.first, speed_ratio(micros, run))
      and is_quick(micros, run)
      and is_in_rev(micros, run)
  })
}

// The fuel may have come back in a slowdown's last cycle, too late to change its speed by much.
fn without_last(slowdown: CycleRange) -> CycleRange {
  CycleRange { ..slowdown, end: slowdown.end - 1 }
}

// What these cycles would give as a coasting recording of their own, unless it would be refused.
fn fit_alone(course: Course, cycles: CycleRange, layout: Layout) -> Calibration? {
  (start, valid) = (course.segments(cycles)[0].times.start, cycles.end - cycles.first)
  (size, gap_tooth) = (valid * course.teeth, course.log.gap_tooth(start))

  // With no time before it, a gap at the very start may be missed. So the lines are really cut out.
  if course.log.has_marker() {
    alone = course.log.cut_out(Span { start, end: start + size })
    return Calibration(alone.times(), alone.cycles(), layout, gap_tooth) catch _ { return none }
  }

  // The teeth aren't counted again, so that each keeps its place in the cycle.
  var window = Window()
  counted = Cycles { valid, stretches: [Span { start: 0, end: size }] }
  times = window.show(course.log, start, start + size)
  Calibration(times, counted, layout, gap_tooth) catch _ { return none }
}

// The run is all of a slowdown but its last cycle, and meets the other rules without that.
spec fn is_candidate(micros: [F64], stretches: [CycleRange], run: CycleRange) -> Bool {
  run.end < micros.size
    and (any stretch in stretches {
      is_slowdown(micros, stretch, CycleRange { ..run, end: run.end + 1 })
    })
    and run.end - run.first >= 10
    and ratio_of(micros, run) >= 1.5
    and is_quick(micros, run)
    and has_idle_around(micros, run)
}

spec fn ratio_of(micros: [F64], run: CycleRange) -> F64 {
  if run.first < run.end <= micros.size { micros[run.end - 1] / micros[run.first] } else { 0.0 }
}

spec fn is_better(micros: [F64], run: CycleRange, other: CycleRange) -> Bool {
  (ratio, others) = (ratio_of(micros, run), ratio_of(micros, other))
  ratio > others or (ratio == others and run.first < other.first)
}
