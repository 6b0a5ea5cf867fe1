// Tells a cycle's two turns apart, where the markers don't.
//
// With an even number of cylinders, a coast's turns differ only if some cylinder leaks. The running
// engine has the same leak, but its uneven pushes may be far larger. A leak shows on both sides of
// top dead center and a push only after it, so all that pushes could explain is taken out first.
import math { tau }
import ./engine { Layout, cycle_degrees }
import ./filters { tooth_error }
import ./pushes

// A leak is wider than this, and the noise is far narrower.
const smoothing_degrees = 24.0

// A leak is real if it's this many standard deviations of the noise.
const min_signal_to_noise: F32 = 5.0

// The fuel may burn this many degrees later than the usual push has it.
const delays = [-6.0, -3.0, 0.0, 3.0, 6.0]

// A turn is sure if it leaves less than this part of what the other leaves unexplained.
const max_left: F32 = 0.4

// If the turn isn't sure, `misfit` is the height of the leak that may be in the wrong place.
pub data Turn { is_other: Bool, misfit: F32 = 0.0 }

// Says which turn of the coast goes with the run's first. Each list has an energy for each tooth of
// a cycle, and their teeth are already lined up.
pub fn find_turn(coast: [F32], compression: [F32], run: [F32], layout: Layout) -> Turn {
  (leak, seen) = (between_turns(coast), between_turns(run))
  height = filters.peak(smoothed(leak, layout))
  if height <= min_signal_to_noise * smoothed_noise(leak, layout) {
    return Turn { is_other: false }
  }

  // With an odd number of cylinders, the other turn has its firings halfway between these.
  top = first_top_degrees(compression, layout)
  if layout.cylinders % 2 == 1 {
    apart = (first_top_degrees(run, layout) - top) / layout.firing_degrees()
    return Turn { is_other: (tau * apart).cos() < 0.0 }
  }

  var same = F32.infinity(), other = F32.infinity()
  for delay in delays {
    effects = other_effects(top + delay, layout)
    same = min(same, unexplained(seen, leak, 1.0, effects, layout))
    other = min(other, unexplained(seen, leak, -1.0, effects, layout))
  }

  is_sure = min(same, other) < max_left * max(same, other)
  Turn { is_other: other < same, misfit: if is_sure { 0.0 } else { height } }
}

// How far each tooth is above the mean of its two turns.
fn between_turns(cycle: [F32]) -> List<F32> {
  List.filled_by(cycle.size, i => (cycle[i] - cycle[(i + cycle.size / 2) % cycle.size]) / 2.0)
}

fn smoothing_teeth(layout: Layout) -> Size {
  teeth = (smoothing_degrees / layout.tooth_degrees()).round()
  max(teeth.to_int() else panic("a tooth has a width"), 1)
}

// Takes a sliding mean twice, around the cycle.
fn smoothed(cycle: [F32], layout: Layout) -> List<F32> {
  width = smoothing_teeth(layout)
  taps = List.filled(width, F32(1) / F32(width))
  filters.slide(filters.slide(cycle + cycle[..2 * width - 2], taps), taps)
}

// What an edge's noise takes from one time it gives to the next, so little of it is left.
fn smoothed_noise(cycle: [F32], layout: Layout) -> F32 {
  width = F32(smoothing_teeth(layout))
  tooth_error(cycle, layout.cycle_teeth / layout.cylinders) * (2.0 * width).sqrt() / (width * width)
}

// The firings are about where the wave at their rate has the least energy.
fn first_top_degrees(cycle: [F32], layout: Layout) -> F64 {
  var sine = 0.0, cosine = 0.0
  for tooth, energy in cycle {
    phase = tau * (F64(tooth) + 0.5) / layout.firing_teeth()
    sine += F64(energy) * phase.sin()
    cosine += F64(energy) * phase.cos()
  }

  (0.5 + sine.atan2(cosine) / tau) * layout.firing_degrees()
}

// What else can make the turns differ: a change of speed, and each push that isn't the same as the
// one a turn later. They're smoothed, at right angles to each other, and each has a size of 1.
fn other_effects(top_degrees: F64, layout: Layout) -> List<List<F32>> {
  teeth = layout.cycle_teeth
  var shapes: List<List<F32>> = [List.filled_by(teeth, tooth => F32(tooth))]
  for slot in 0..layout.cylinders / 2 {
    top = top_degrees + F64(slot) * layout.firing_degrees()
    shapes.push(List.filled_by(teeth, tooth => {
      since = ((F64(tooth) + 0.5) * layout.tooth_degrees() - top + cycle_degrees) % cycle_degrees
      F32(since / cycle_degrees + pushes.part_to_come(since))
    }))
  }

  var effects = List<List<F32>>()
  for shape in shapes {
    rest = without(smoothed(between_turns(shape), layout), effects)
    size = math.dot(rest, rest).sqrt()
    effects.push(rest.map(energy => energy / size))
  }

  effects
}

// The sum of squares of what neither the other effects nor the leak, with this sign, can explain.
fn unexplained(seen: [F32], leak: [F32], sign: F32, effects: [List<F32>], layout: Layout) -> F32 {
  rest =
    without(smoothed(List.filled_by(seen.size, i => seen[i] - sign * leak[i]), layout), effects)
  math.dot(rest, rest)
}

fn without(take signal: List<F32>, effects: [List<F32>]) -> List<F32> {
  for effect in effects {
    part = math.dot(signal, effect)
    for i, energy in effect { signal[i] -= part * energy }
  }

  signal
}
