// Measures the push of each firing.
//
// The energy that the shaft gains during a firing, beyond its trend, says how much stronger that
// push was than those around it. It doesn't say how strong they were, since the load is unknown.
// That comes from the size of the ripple at the firing rate. A push is the sum of the two, so a
// single filter measures it. The load is that second part, less what the trend gains.
import math { pi, tau }
import ./calibration { Calibration }
import ./cycles { CycleRange, Span }
import ./engine { Layout, cycle_degrees }
import ./filters { larger }
import ./rows { Row, lanes }
import ./strips { Course, Reach, Segment, Strips }
import ./survey { Survey, Waves }

// We take a push's torque to go as x·exp(-x / peak_degrees), at x degrees after top dead center.
const peak_degrees = 24.0

// The energy is read this long before top dead center, where there's the least torque, and is
// averaged over this much on each side.
const lead_degrees = 6.0
const smoothing_degrees = 18.0

// The first five lists have an item for each firing of the cycles.
pub data Pushes {
  cycles: CycleRange = CycleRange { first: 0, end: 0 },
  energies: List<F32> = [],
  rpms: List<F32> = [],
  loads: List<F32> = [],  // What the load takes in each firing, as a mean over the cycle around it.
  // The likely error from uneven teeth that the calibration didn't correct.
  biases: List<F32> = [],
  spikes: List<F32> = [],    // The most error that one wrong time nearby could have caused.
  partial: List<Size> = [],  // Those at the ends of a stretch, where part of one may be missing.
}

pub fn Pushes.drop_before(edit self, cycle: Size, cylinders: Size) {
  proved require @is_whole(cylinders)

  spec dropped = (cycle - old @cycles.first) * cylinders
  claim @cycles == CycleRange { first: cycle, end: old @cycles.end } and @is_whole(cylinders)
  claim identical(@energies, (old @energies)[dropped..])
    and identical(@rpms, (old @rpms)[dropped..])

  count = (cycle - @cycles.first) * cylinders
  @cycles.first = cycle
  @energies.remove_range(0, count)
  @rpms.remove_range(0, count)
  @loads.remove_range(0, count)
  @biases.remove_range(0, count)
  @spikes.remove_range(0, count)
  @partial = @partial.filter(at => at >= count).map(at => at - count)
}

pub type Meter {
  // From the start of a cycle to the top dead center of its first firing. A firing belongs to the
  // cycle that holds most of it, so this may be negative.
  pub readonly first_top_degrees: F64,
  pub readonly course: read Course,
  calibration: read Calibration,
  filters: List<PushFilter>,  // For each firing of a cycle.
  reach: Reach,
  surveyed: Survey,
}

// This takes a pass over the whole course.
pub fn Meter.new(
  course: Course,
  batches: [CycleRange],
  calibration: Calibration,
  layout: Layout,
) -> Meter {
  claim result.cylinders() == layout.cylinders and result.course.starts() == course.starts()

  reach = most_reach(layout)
  surveyed = Survey(
    course,
    batches,
    calibration,
    reach,
    firing_waves(layout),
    layout.cycle_teeth / layout.cylinders,
  )
  first_top_degrees = find_first_top(surveyed.sine, surveyed.cosine, layout)
  Meter {
    first_top_degrees,
    course,
    calibration,
    filters: List.filled_by(layout.cylinders, slot => {
      push_filter(first_top_degrees + F64(slot) * layout.firing_degrees(), layout)
    }),
    reach,
    surveyed,
  }
}

pub fn Meter.cylinders(self) -> Size { @filters.size }

// For each tooth of a cycle, over the whole course.
pub fn Meter.mean_ripple(self) -> List<F32> {
  @surveyed.ripple.map(sum => F32(sum / F64(max(@course.cycles(), 1))))
}

pub fn Meter.new_strips(self) -> Strips { Strips(@course, @calibration, @reach) }

// Adds the next segment's pushes. It's quicker for a segment of a batch that was surveyed as one.
pub fn Meter.measure(self, segment: Segment, edit strips: Strips, edit pushes: Pushes) {
  // A cycle is measured from its own times, and its pushes go at its own place in the lists.
  proved require @course.has(segment)
  proved require segment.first == pushes.cycles.end, pushes.is_whole(@cylinders())

  claim pushes.cycles.first == old pushes.cycles.first
  claim pushes.cycles.end == segment.first + segment.cycles and pushes.is_whole(@cylinders())

  match @surveyed.trends.get(segment.times) {
    some(saved) => strips.reload(segment, saved)
    none => _ = strips.load(segment)
  }

  (start, count) = (pushes.energies.size, segment.cycles * @filters.size)
  @add_pushes(strips, segment, edit pushes)
  biases = @filters.map(
    filter => @surveyed.tooth_errors[segment.stretch] * filter.tooth_error_gain
      + @calibration.misfit
  )
  pushes.biases.append(biases.repeat(segment.cycles))
  pushes.cycles.end += segment.cycles

  stretch = @course.stretches[segment.stretch]
  if segment.times.start == stretch.start { pushes.partial.push(start) }
  if segment.times.end == stretch.end { pushes.partial.push(start + count - 1) }
}

simd fn Meter.add_pushes(self, strips: Strips, segment: Segment, edit pushes: Pushes) {
  spec added = segment.cycles * @filters.size
  claim pushes.energies.size == old pushes.energies.size + added
  claim pushes.rpms.size == old pushes.rpms.size + added
  claim pushes.loads.size == old pushes.loads.size + added
  claim pushes.spikes.size == old pushes.spikes.size + added

  // The trend's gain is read over a whole number of teeth, and scaled to a firing.
  half = @course.teeth / @filters.size / 2
  to_firing = F32(@course.teeth) / F32(2 * half * @filters.size)
  var energies = List<Row>(), rpms = List<Row>(), loads = List<Row>(), reaches = List<Span>()
  for cycle in 0..segment.strip_cycles() {
    for filter in @filters {
      start = @reach.lead + cycle * @course.teeth + filter.first_tooth
      reaches.push(Span { start, end: start + filter.taps.size })
      ripple = strips.ripple[start..start + filter.taps.size]
      energies.push(rows.dot(ripple, filter.taps))

      middle = start + filter.taps.size / 2
      (earlier, later) = (strips.trend[middle - half], strips.trend[middle + half])
      var load = rows.dot(ripple, filter.level_taps)
      for k in 0..lanes { load[k] -= (later[k] - earlier[k]) * to_firing }
      loads.push(load)

      // If the engine is stalling, the padding can take the trend below a standstill.
      var rpm = strips.trend[middle]
      for k in 0..lanes { rpm[k] = larger(rpm[k], 0.0).sqrt() }
      rpms.push(rpm)
    }
  }

  var spikes = rows.peak_details(strips.ripple, reaches)
  for cycle in 0..segment.strip_cycles() {
    for slot, filter in @filters {
      edit spike = spikes[cycle * @filters.size + slot]
      for k in 0..lanes { spike[k] *= filter.spike_gain }
    }
  }

  count = segment.cycles * @filters.size
  rows.add_lanes(energies, count, edit pushes.energies)
  rows.add_lanes(rpms, count, edit pushes.rpms)
  rows.add_lanes(loads, count, edit pushes.loads)
  rows.add_lanes(spikes, count, edit pushes.spikes)
}

// The phase of the firing rate at an angle of the shaft, in radians.
fn phase(degrees: F64, layout: Layout) -> F64 { tau * degrees / layout.firing_degrees() }

// Equal pushes of 1 make a ripple of ripple_size × sin(phase - ripple_lag).
pub fn ripple_size(cylinders: Size) -> F64 {
  1.0 / (pi * (1.0 + (tau * peak_degrees / (cycle_degrees / F64(cylinders))).powi(2)))
}

fn ripple_lag(layout: Layout) -> F64 { 2.0 * phase(peak_degrees, layout).atan() }

fn firing_waves(layout: Layout) -> Waves {
  phases = List.filled_by(layout.cycle_teeth, tooth => phase(middle_of(tooth, layout), layout))
  Waves { sines: phases.map(x => F32(x.sin())), cosines: phases.map(x => F32(x.cos())) }
}

// Finds where the firings are from the phase of the ripple, over the whole recording.
fn find_first_top(sine: F64, cosine: F64, layout: Layout) -> F64 {
  firings = ((-cosine).atan2(sine) - ripple_lag(layout)) / tau
  (firings - firings.round()) * layout.firing_degrees()
}

fn middle_of(tooth: Int, layout: Layout) -> F64 { (F64(tooth) + 0.5) * layout.tooth_degrees() }

fn tooth_at(degrees: F64, layout: Layout) -> Int {
  (degrees / layout.tooth_degrees()).floor().to_int() else panic("the angle is finite")
}

// `first_tooth` is where the taps begin, from the start of the firing's cycle.
type PushFilter {
  first_tooth: Int,
  taps: List<F32>,
  level_taps: List<F32>,
  tooth_error_gain: F32,
  spike_gain: F32,
}

// Enough for the push filters, wherever the firings turn out to be. It has a tooth to spare.
fn most_reach(layout: Layout) -> Reach {
  half = layout.firing_degrees() / 2.0
  (earliest, latest) = (push_filter(-half, layout), push_filter(cycle_degrees - half, layout))
  Reach {
    lead: 1 - earliest.first_tooth,
    trail: 1 + latest.first_tooth + latest.taps.size - layout.cycle_teeth,
  }
}

fn push_filter(top_degrees: F64, layout: Layout) -> PushFilter {
  width = layout.firing_degrees()
  start = top_degrees - lead_degrees
  (middle, reach) = (start + width / 2.0, (cycle_degrees + width) / 2.0)
  smoothing = max(smoothing_degrees, layout.tooth_degrees())
  first_tooth = tooth_at(middle - reach - smoothing, layout)
  count = tooth_at(middle + reach + smoothing, layout) + 1 - first_tooth
  angles = List.filled_by(count, i => middle_of(first_tooth + i, layout))

  excess = excess_taps(angles, start, width, smoothing)

  // This weights the pushes nearby just as the trend did, and so puts back what the trend took.
  level = level_taps(angles, window(angles, middle, reach, width), top_degrees, layout)
  taps = List.filled_by(count, i => F32(excess[i] + level[i]))
  steps = filters.differences(taps, 1)

  // A lone spike is six times as high in the fourth differences.
  spike_gain = filters.peak(taps) / 6.0
  PushFilter {
    first_tooth,
    taps,
    level_taps: level.map(tap => F32(tap)),
    tooth_error_gain: math.dot(steps, steps).sqrt(),
    spike_gain,
  }
}

// The part of a push that's still to come, this long after top dead center.
pub fn part_to_come(degrees: F64) -> F64 {
  peaks = degrees / peak_degrees
  (1.0 + peaks) * (-peaks).exp()
}

// Taps for the energy that's gained over `width` degrees.
fn excess_taps(angles: [F64], start: F64, width: F64, smoothing: F64) -> List<F64> {
  earlier = window(angles, start - width, smoothing, smoothing)
  before = window(angles, start, smoothing, smoothing)
  after = window(angles, start + width, smoothing, smoothing)

  // The end of each push spills into the next firing. Left in, it would make the cylinder after a
  // dead one look weak.
  spill = part_to_come(width - lead_degrees)
  List.filled_by(angles.size, i => {
    previous = (before[i] - earlier[i]) / (1.0 - spill)
    (after[i] - before[i] - spill * previous) / (1.0 - spill)
  })
}

// Taps for a weighted mean of the pushes, from the size of their ripple. They work on the change in
// energy from tooth to tooth, since the step that a miss leaves in the energy itself would leak in.
fn level_taps(angles: [F64], weights: [F64], top_degrees: F64, layout: Layout) -> List<F64> {
  size = 2.0 * (phase(layout.tooth_degrees(), layout) / 2.0).sin() * ripple_size(layout.cylinders)
  var taps = List.filled(angles.size, 0.0)
  for i in 1..angles.size {
    between = (angles[i - 1] + angles[i]) / 2.0
    wave = (phase(between - top_degrees, layout) - ripple_lag(layout)).cos()
    tap = (weights[i - 1] + weights[i]) * wave / size
    taps[i] += tap
    taps[i - 1] -= tap
  }

  taps
}

// Weights that add up to 1. They're level around `middle`, and slope down to nothing over the last
// `taper` degrees of their `reach`.
fn window(angles: [F64], middle: F64, reach: F64, taper: F64) -> List<F64> {
  weights = angles.map(angle => (reach - (angle - middle).abs()).clamp(0.0, taper))
  total = math.sum(weights)
  weights.map(weight => weight / total)
}

pub spec fn Pushes.is_whole(self, cylinders: Int) -> Bool {
  count = (@cycles.end - @cycles.first) * cylinders
  @energies.size == count
    and @rpms.size == count
    and @loads.size == count
    and @biases.size == count
    and @spikes.size == count
}
