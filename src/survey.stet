// The first pass over the valid cycles. It finds what has to be known before any push is measured.
import cores
import math
import ./calibration { Calibration }
import ./cycles { CycleRange, Span }
import ./filters { tooth_error }
import ./rows { Row, lanes }
import ./strips { Course, Reach, Segment, Strips }
import ./trends { Trend }

// The trend of shorter strips is mostly their reach, so a log full of glitches would fill the
// memory.
const min_kept_cycles = 4

// A value for each tooth of a cycle.
pub data Waves { sines: List<F32>, cosines: List<F32> }

pub type Survey {
  // How well the whole ripple matches each of the waves.
  pub readonly sine: F64 = 0.0,
  pub readonly cosine: F64 = 0.0,
  // For each stretch, how much energy a typical tooth's edge still moves from one time to the next.
  pub readonly tooth_errors: List<F32> = [],
  pub readonly trends: Map<Span, Trend> = Map(),  // By the times of each segment.
  pub readonly ripple: List<F64>,                 // For each tooth, the sum over all the cycles.
  unfinished: Sums? = none,
}

// What some cycles of one stretch add to the survey.
type Sums {
  sines: List<F32> = [],  // For each cycle.
  cosines: List<F32> = [],
  ripple: List<F64>,  // For each tooth.
  ends_stretch: Bool,
}

pub fn Survey.new(
  course: Course,
  batches: [CycleRange],
  calibration: Calibration,
  reach: Reach,
  waves: Waves,
  firing_teeth: Size,
) -> Survey {
  cores.fold(
    batches,
    :in_order,
    Survey { ripple: List.filled(course.teeth, 0.0) },
    batch => {
      var strips = Strips(course, calibration, reach)
      course.segments(batch).map(segment => {
        trend = strips.load(segment)
        kept = if segment.strip_cycles() >= min_kept_cycles { some(trend) } else { none }
        ends_stretch = segment.times.end == course.stretches[segment.stretch].end
        (segment.times, kept, add_up(strips.ripple[reach.lead..], segment, waves, ends_stretch))
      })
    },
    (edit survey, take segments) => {
      for (times, kept, sums) in take segments {
        if take kept is some(trend) { survey.trends[times] = trend }
        survey.add(sums, firing_teeth)
      }
    },
  )
}

simd fn add_up(ripple: [Row], segment: Segment, waves: Waves, ends_stretch: Bool) -> Sums {
  (teeth, strip_cycles) = (waves.sines.size, segment.strip_cycles())
  var sines = List.filled(strip_cycles, [F32(0); lanes]), cosines = copy sines
  var totals = List.filled(teeth, [0.0; lanes])
  for cycle in 0..strip_cycles {
    under = ripple[cycle * teeth..][..teeth]
    sines[cycle] = rows.dot(under, waves.sines)
    cosines[cycle] = rows.dot(under, waves.cosines)
    used_lanes = i32((segment.cycles - cycle).ceil_div(strip_cycles))
    for tooth, edit total in totals {
      var row = under[tooth]
      for k in 0..lanes {
        row[k] = if i32(k) < used_lanes { row[k] } else { 0.0 }
      }

      for k in 0..lanes { total[k] += row[k] }
    }
  }

  var sums = Sums { ripple: totals.map(total => math.sum(total)), ends_stretch }
  rows.add_lanes(sines, segment.cycles, edit sums.sines)
  rows.add_lanes(cosines, segment.cycles, edit sums.cosines)
  sums
}

fn Survey.add(edit self, take later: Sums, firing_teeth: Size) {
  var sums = match take @unfinished.take() {
    some(earlier) => earlier.joined(later)
    none => later
  }

  if not sums.ends_stretch {
    @unfinished = sums
    return
  }

  @sine += math.sum(sums.sines)
  @cosine += math.sum(sums.cosines)
  for tooth, sum in sums.ripple { @ripple[tooth] += sum }
  mean_cycle = sums.ripple.map(sum => F32(sum / F64(sums.sines.size)))
  @tooth_errors.push(tooth_error(mean_cycle, firing_teeth))
}

fn Sums.joined(take self, later: Sums) -> Sums {
  @sines.extend(later.sines)
  @cosines.extend(later.cosines)
  for tooth, sum in later.ripple { @ripple[tooth] += sum }
  @ends_stretch = later.ends_stretch
  self
}
