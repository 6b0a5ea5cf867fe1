// Measures the push of each firing.
//
// The energy that the shaft gains during a firing, beyond its trend, says how much stronger that
// push was than those around it. It doesn't say how strong they were, since the load is unknown.
// That comes from the size of the ripple at the firing rate. A push is the sum of the two, so a
// single filter measures it.
import math { pi, tau }
import ./calibration { Calibration }
import ./cycles { Cycles }
import ./engine { Layout, cycle_degrees }
import ./filters

// We take a push's torque to go as x·exp(-x / peak_degrees), at x degrees after top dead center.
const peak_degrees = 24.0

// The energy is read this long before top dead center, where there's the least torque, and is
// averaged over this much on each side.
const lead_degrees = 6.0
const smoothing_degrees = 18.0

// The trend and the push filter together reach less than this far from a firing.
const padding_cycles = 2

// The first four lists have an item for each firing.
pub data Pushes {
  energies: List<F32> = [],
  rpms: List<F32> = [],
  // The likely error from uneven teeth that the calibration didn't correct.
  biases: List<F32> = [],
  spikes: List<F32> = [],    // The most error that one wrong time nearby could have caused.
  partial: List<Size> = [],  // Those at the ends of a stretch, where part of one may be missing.
}

pub data Measured {
  // From the start of a cycle to the top dead center of its first firing. A firing belongs to the
  // cycle that holds most of it, so this may be negative.
  first_top_degrees: F64,
  pushes: Pushes,
}

// A stretch of valid cycles, and the padding that's left around it once its trend is known.
type Signal { cycles: Size, margin: Size, trend: List<F32>, ripple: List<F32> }

pub fn measure(times: [F32], cycles: Cycles, calibration: Calibration, layout: Layout) -> Measured {
  signals = cycles.stretches.map(stretch => {
    remove_trend(calibration.energies(times[stretch.start..stretch.end]), layout.cycle_teeth)
  })

  first_top_degrees = find_first_top(signals, layout)
  firing_filters = List.filled_by(layout.cylinders, slot => {
    push_filter(first_top_degrees + F64(slot) * layout.firing_degrees(), layout)
  })

  var pushes = Pushes {}
  for signal in signals {
    signal.add_pushes(firing_filters, layout.cycle_teeth, edit pushes)
  }

  Measured { first_top_degrees, pushes }
}

// Repeats the first and the last cycle, raised or lowered so that they join up.
fn pad(energies: [F32], teeth: Size) -> List<F32> {
  (first, last) = (energies[..teeth], energies[energies.size - teeth..])
  var padded = List<F32>()
  padded.reserve(energies.size + 2 * padding_cycles * teeth)
  for distance in -padding_cycles..0 { padded.append(repeated(first, distance)) }
  padded.extend(energies)
  for distance in 1..=padding_cycles { padded.append(repeated(last, distance)) }
  padded
}

fn repeated(cycle: [F32], distance: Int) -> List<F32> {
  rise = F32(distance) * (cycle[cycle.size - 1] - cycle[0])
  cycle.map(energy => energy + rise)
}

fn remove_trend(energies: [F32], teeth: Size) -> Signal {
  padded = pad(energies, teeth)
  trend = filters.cycle_means(padded, teeth)
  ripple = difference(padded[teeth / 2..teeth / 2 + trend.size], trend)
  Signal {
    cycles: energies.size / teeth,
    margin: padding_cycles * teeth - teeth / 2,
    trend,
    ripple,
  }
}

simd fn difference(signal: [F32], trend: [F32]) -> List<F32> {
  require signal.size == trend.size

  var ripple = copy signal
  for i in 0..ripple.size { ripple[i] -= trend[i] }
  ripple
}

// The phase of the firing rate at an angle of the shaft, in radians.
fn phase(degrees: F64, layout: Layout) -> F64 { tau * degrees / layout.firing_degrees() }

// Equal pushes of 1 make a ripple of ripple_size × sin(phase - ripple_lag).
fn ripple_size(layout: Layout) -> F64 { 1.0 / (pi * (1.0 + phase(peak_degrees, layout).powi(2))) }

fn ripple_lag(layout: Layout) -> F64 { 2.0 * phase(peak_degrees, layout).atan() }

// Finds where the firings are from the phase of the ripple, over the whole recording.
fn find_first_top(signals: [Signal], layout: Layout) -> F64 {
  teeth = layout.cycle_teeth
  phases = List.filled_by(teeth, tooth => phase(middle_of(tooth, layout), layout))
  (sines, cosines) = (phases.map(x => F32(x.sin())), phases.map(x => F32(x.cos())))
  var sine = 0.0, cosine = 0.0
  for signal in signals {
    ripple = signal.ripple[signal.margin..]
    sine += math.sum(filters.slide_by(ripple, sines, teeth, signal.cycles))
    cosine += math.sum(filters.slide_by(ripple, cosines, teeth, signal.cycles))
  }

  firings = ((-cosine).atan2(sine) - ripple_lag(layout)) / tau
  (firings - firings.round()) * layout.firing_degrees()
}

fn middle_of(tooth: Int, layout: Layout) -> F64 { (F64(tooth) + 0.5) * layout.tooth_degrees() }

fn tooth_at(degrees: F64, layout: Layout) -> Int {
  (degrees / layout.tooth_degrees()).floor().to_int() else panic("the angle is finite")
}

// `first_tooth` is where the taps begin, from the start of the firing's cycle.
type PushFilter { first_tooth: Int, taps: List<F32> }

fn push_filter(top_degrees: F64, layout: Layout) -> PushFilter {
  width = layout.firing_degrees()
  start = top_degrees - lead_degrees
  (middle, reach) = (start + width / 2.0, (cycle_degrees + width) / 2.0)
  smoothing = max(smoothing_degrees, layout.tooth_degrees())
  first_tooth = tooth_at(middle - reach - smoothing, layout)
  count = tooth_at(middle + reach + smoothing, layout) + 1 - first_tooth
  angles = List.filled_by(count, i => middle_of(first_tooth + i, layout))

  excess = excess_taps(angles, start, width, smoothing)

  // This weights the pushes nearby just as the trend did, and so puts back what the trend took.
  level = level_taps(angles, window(angles, middle, reach, width), top_degrees, layout)
  PushFilter { first_tooth, taps: List.filled_by(count, i => F32(excess[i] + level[i])) }
}

// Taps for the energy that's gained over `width` degrees.
fn excess_taps(angles: [F64], start: F64, width: F64, smoothing: F64) -> List<F64> {
  earlier = window(angles, start - width, smoothing, smoothing)
  before = window(angles, start, smoothing, smoothing)
  after = window(angles, start + width, smoothing, smoothing)

  // The end of each push spills into the next firing. Left in, it would make the cylinder after a
  // dead one look weak.
  end = (width - lead_degrees) / peak_degrees
  spill = (1.0 + end) * (-end).exp()
  List.filled_by(angles.size, i => {
    previous = (before[i] - earlier[i]) / (1.0 - spill)
    (after[i] - before[i] - spill * previous) / (1.0 - spill)
  })
}

// Taps for a weighted mean of the pushes, from the size of their ripple. They work on the change in
// energy from tooth to tooth, since the step that a miss leaves in the energy itself would leak in.
fn level_taps(angles: [F64], weights: [F64], top_degrees: F64, layout: Layout) -> List<F64> {
  size = 2.0 * (phase(layout.tooth_degrees(), layout) / 2.0).sin() * ripple_size(layout)
  var taps = List.filled(angles.size, 0.0)
  for i in 1..angles.size {
    between = (angles[i - 1] + angles[i]) / 2.0
    wave = (phase(between - top_degrees, layout) - ripple_lag(layout)).cos()
    tap = (weights[i - 1] + weights[i]) * wave / size
    taps[i] += tap
    taps[i - 1] -= tap
  }

  taps
}

// Weights that add up to 1. They're level around `middle`, and slope down to nothing over the last
// `taper` degrees of their `reach`.
fn window(angles: [F64], middle: F64, reach: F64, taper: F64) -> List<F64> {
  weights = angles.map(angle => (reach - (angle - middle).abs()).clamp(0.0, taper))
  total = math.sum(weights)
  weights.map(weight => weight / total)
}

fn Signal.add_pushes(self, firing_filters: [PushFilter], teeth: Size, edit pushes: Pushes) {
  by_slot = firing_filters.map(filter => {
    filters.slide_by(@ripple[@margin + filter.first_tooth..], filter.taps, teeth, @cycles)
  })

  leftover = @leftover_tooth_error(teeth, teeth / firing_filters.size)
  biases = firing_filters.map(filter => leftover * filter.tooth_error_gain())

  // A lone spike is six times as high in the fourth differences.
  detail = filters.differences(@ripple, 4)
  spike_gains = firing_filters.map(filter => filters.peak(filter.taps) / 6.0)
  count = @cycles * firing_filters.size
  pushes.partial.extend([pushes.energies.size, pushes.energies.size + count - 1])
  for i in 0..count {
    (cycle, slot) = (i / firing_filters.size, i % firing_filters.size)
    filter = firing_filters[slot]
    start = @margin + cycle * teeth + filter.first_tooth
    spike = spike_gains[slot] * filters.peak(detail[start..start + filter.taps.size - 4])
    overall = @trend[start + filter.taps.size / 2]

    // If the engine is stalling, the padding can take the trend below a standstill.
    pushes.rpms.push(max(overall, 0.0).sqrt())
    pushes.energies.push(by_slot[slot][cycle])
    pushes.biases.push(biases[slot])
    pushes.spikes.push(spike)
  }
}

// How much energy a typical tooth's edge still moves from one time to the next. Averaging the
// cycles takes out the noise, and fourth differences take out the pushes, which are smooth.
fn Signal.leftover_tooth_error(self, teeth: Size, firing_teeth: Size) -> F32 {
  cycle = filters.mean_cycle(@ripple[@margin..@margin + @cycles * teeth], teeth)
  detail = filters.differences(cycle, 4)

  // On a coarse wheel some of each push is still there, but it's the same in the next firing.
  var sizes =
    List.filled_by(detail.size - firing_teeth, i => (detail[i + firing_teeth] - detail[i]).abs())

  // Each is made of two fifth differences of the edges, so the median is 0.675 × √504 deviations.
  filters.high_median(edit sizes) / 15.1
}

fn PushFilter.tooth_error_gain(self) -> F32 {
  steps = filters.differences(@taps, 1)
  math.dot(steps, steps).sqrt()
}
