// Searches a recording for its best coast.
import cores
import math
import ./calibration { Calibration, may_suffice }
import ./cycles { CycleRange, Cycles, Span }
import ./engine { Layout }
import ./log { Window }
import ./slowdowns { cycle_rpm, has_idle_around, is_in_rev, is_quick, is_slowdown, speed_ratio }
import ./strips { Course }

// Where a coast is among the valid cycles, and the speeds of its first and last.
pub data Place { cycles: CycleRange, from_rpm: F64, to_rpm: F64 }

pub data NoCoast {}

pub fn find_best(course: Course, batches: [CycleRange], layout: Layout) -> (Place, Calibration) {
  choose(course, course.stretch_cycles(), cycle_micros(course, batches), layout)
}

// `stretch_cycles` has the cycles of each stretch, and `micros` the time that each cycle took.
fn choose(
  course: Course,
  stretch_cycles: [CycleRange],
  micros: [F64],
  layout: Layout,
) -> (Place, Calibration) {
  // The coast follows the rules, and the speeds and the calibration are those of its own cycles.
  claim if succeeds {
    (place, fitted) = result
    is_candidate(micros, stretch_cycles, place.cycles)
      and identical(place.from_rpm, 120.0e6 / micros[place.cycles.first])
      and identical(place.to_rpm, 120.0e6 / micros[place.cycles.end - 1])
      and identical(fit_alone(course, place.cycles, layout), some(fitted))
  }

  // It has no discarded cycle in it.
  claim if succeeds {
    any within in stretch_cycles {
      within.first <= result.0.cycles.first and result.0.cycles.end <= within.end
    }
  }

  // No coast is overlooked, and none is better.
  claim every other: CycleRange {
    if is_candidate(micros, stretch_cycles, other)
        and fit_alone(course, other, layout) is not none {
      succeeds and not is_better(micros, other, result.0.cycles)
    }
  }

  ranked = best_first(candidates(stretch_cycles, micros), micros)
  for i, cycles in ranked {
    invariant every refused in ranked[..i] { fit_alone(course, refused, layout) is none }

    fitted = fit_alone(course, cycles, layout) else continue
    (from_rpm, to_rpm) = (cycle_rpm(micros[cycles.first]), cycle_rpm(micros[cycles.end - 1]))
    return (Place { cycles, from_rpm, to_rpm }, fitted)
  }

  fail NoCoast {}
}

fn best_first(unranked: [CycleRange], micros: [F64]) -> List<CycleRange> {
  proved require every cycles in unranked { ratio_of(micros, cycles) >= 1.5 }

  claim is_permutation(result, unranked)
  claim every j in 0..result.size {
    every i in 0..j { not is_better(micros, result[j], result[i]) }
  }

  unranked.sorted_by(cycles => (-speed_ratio(micros, cycles), cycles.first))
}

// The time that each valid cycle took.
fn cycle_micros(course: Course, batches: [CycleRange]) -> List<F64> {
  parts = cores.map(batches, batch => {
    var micros = List<F64>(), window = Window()
    for segment in course.segments(batch) {
      times = window.show(course.log, segment.times.start, segment.times.end)
      for cycle in times.chunks(course.teeth) { micros.push(whole_time(cycle)) }
    }

    micros
  })

  parts.join([])
}

// An F32 would round the sum, which could tip a comparison of two cycles.
simd fn whole_time(times: [F32]) -> F64 {
  var sums = [0.0; 8], at: Size = 0
  while at + 8 <= times.size {
    for k in 0..8 { sums[k] += times[at + k] }
    at += 8
  }

  math.sum(sums) + times[at..].sum(time => F64(time))
}

// The slowdowns that may be coasts, as far as the speeds can say. A day has too many others to
// unpack them all.
fn candidates(stretch_cycles: [CycleRange], micros: [F64]) -> List<CycleRange> {
  claim every cycles in result { is_candidate(micros, stretch_cycles, cycles) }
  claim every cycles: CycleRange {
    if is_candidate(micros, stretch_cycles, cycles) { result.has(cycles) }
  }

  whole = stretch_cycles.flat_map(within => slowdowns.find(micros, within))
  prove every cycles: CycleRange {
    if is_candidate(micros, stretch_cycles, cycles) {
      whole.has(CycleRange { ..cycles, end: cycles.end + 1 })
    }
  }

  whole.map(slowdown => without_last(slowdown)).filter(cycles => {
    may_suffice(cycles.end - cycles.first, speed_ratio(micros, cycles))
      and is_quick(micros, cycles)
      and is_in_rev(micros, cycles)
  })
}

// The fuel may have come back in a slowdown's last cycle, too late to change its speed by much.
fn without_last(slowdown: CycleRange) -> CycleRange {
  CycleRange { ..slowdown, end: slowdown.end - 1 }
}

// What these cycles would give as a coasting recording of their own, unless it would be refused.
fn fit_alone(course: Course, cycles: CycleRange, layout: Layout) -> Calibration? {
  (start, valid) = (course.segments(cycles)[0].times.start, cycles.end - cycles.first)
  (size, gap_tooth) = (valid * course.teeth, course.log.gap_tooth(start))

  // With no time before it, a gap at the very start may be missed. So the lines are really cut out.
  if course.log.has_marker() {
    alone = course.log.cut_out(Span { start, end: start + size })
    return Calibration(alone.times(), alone.cycles(), layout, gap_tooth) catch _ { return none }
  }

  // The teeth aren't counted again, so that each keeps its place in the cycle.
  var window = Window()
  counted = Cycles { valid, stretches: [Span { start: 0, end: size }] }
  times = window.show(course.log, start, start + size)
  Calibration(times, counted, layout, gap_tooth) catch _ { return none }
}

// The cycles are all of a slowdown but its last, and meet the other rules without that.
spec fn is_candidate(micros: [F64], stretch_cycles: [CycleRange], cycles: CycleRange) -> Bool {
  cycles.end < micros.size
    and (any within in stretch_cycles {
      is_slowdown(micros, within, CycleRange { ..cycles, end: cycles.end + 1 })
    })
    and cycles.end - cycles.first >= 10
    and ratio_of(micros, cycles) >= 1.5
    and is_quick(micros, cycles)
    and has_idle_around(micros, cycles)
}

spec fn ratio_of(micros: [F64], cycles: CycleRange) -> F64 {
  if cycles.first < cycles.end <= micros.size {
    micros[cycles.end - 1] / micros[cycles.first]
  } else {
    0.0
  }
}

spec fn is_better(micros: [F64], cycles: CycleRange, other: CycleRange) -> Bool {
  (ratio, others) = (ratio_of(micros, cycles), ratio_of(micros, other))
  ratio > others or (ratio == others and cycles.first < other.first)
}
