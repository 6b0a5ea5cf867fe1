// Counts the cylinders from the recordings, to check the firing order's length.
//
// An engine with six cylinders has a ripple of six waves in each cycle. That stays the highest if
// one of them is weak or dead, since only at that rate are all the others in step. The coast is the
// better witness, because a cylinder that gets no fuel still compresses its air.
import math { tau }
import ./calibration { Calibration }
import ./engine { min_teeth_per_firing }
import ./filters { tooth_error }
import ./pushes

// Any more overlap so much that they leave almost no ripple.
const max_count = 16

// A cylinder's compression makes each wave about this many times lower than the one before.
const compression_falloff = 1.3

// The least compression and push that are worth counting, as parts of what friction takes.
const min_compression = 0.05
const min_push = 1.0 / 3.0

// A wave stands out if it's this many times as high as the others, and as what noise would make.
const min_lead = 2.0
const min_signal_to_noise = 8.0

// No wave is this many times as high as the engine's own, even allowing for the error of the scale.
const max_over_own = 1.5

// The engine seems to have `found` cylinders.
pub data WrongOrder { found: Size }

// `ripple` is the running engine's mean cycle, once the calibration has corrected it.
pub fn check_order(ordered: Size, calibration: Calibration, ripple: [F32]) {
  friction = calibration.drag * F64(ordered)
  compression = calibration.compression()
  whole_ripple = List.filled_by(ripple.size, tooth => ripple[tooth] + compression[tooth])
  coast = Spectrum(compression, ordered, compression_scale)
  run = Spectrum(whole_ripple, ordered, compression_scale)
  if coast.cylinders(min_compression * friction) is some(found) {
    // Leaks in every other cylinder look like half as many, or the coast may be another engine's.
    is_borne_out =
      [coast, run].any(seen => seen.heights[ordered] > max_over_own * seen.heights[found])
    if found != ordered and not is_borne_out { fail WrongOrder { found } }
  } else if coast.heights[ordered] < min_compression * friction and calibration.misfit == 0.0 {
    check_pushes(ordered, Spectrum(ripple, ordered, push_scale), min_push * friction)
  }
}

// Dead cylinders can make an engine look like a smaller one, but they can't hide its own wave. A
// wheel that's off center makes two waves.
fn check_pushes(ordered: Size, run: Spectrum, least: F64) {
  found = run.cylinders(least) else return
  if found == 2 or ordered % found == 0 or found % ordered == 0 { return }
  if run.heights[ordered] < run.heights[found] / 4.0 { fail WrongOrder { found } }
}

fn compression_scale(waves: Size) -> F64 { compression_falloff.powi(waves) }

fn push_scale(waves: Size) -> F64 { F64(waves) / pushes.ripple_size(waves) }

// `heights` has an item for each number of waves in the cycle. They're scaled so that one cylinder
// alone would make them all about the same.
type Spectrum { cycle: [F32], heights: List<F64> }

fn Spectrum.new(cycle: [F32], ordered: Size, scale: fn(Size) -> F64) -> Spectrum {
  count = max(ordered, max_count + 2) + 1
  Spectrum {
    cycle,
    heights: List.filled_by(count, waves => wave_size(cycle, waves) * scale(waves)),
  }
}

fn wave_size(cycle: [F32], waves: Size) -> F64 {
  var sine = 0.0, cosine = 0.0
  for tooth, energy in cycle {
    phase = tau * F64(waves * tooth) / F64(cycle.size)
    sine += F64(energy) * phase.sin()
    cosine += F64(energy) * phase.cos()
  }

  2.0 * sine.hypot(cosine) / F64(cycle.size)
}

// The fastest wave that stands out and is higher than `least`.
fn Spectrum.cylinders(self, least: F64) -> Size? {
  for waves in reverse 2..min(max_count, @cycle.size / min_teeth_per_firing) + 1 {
    if @heights[waves] > least and @stands_out(waves) { return waves }
  }

  none
}

// Whatever comes once in a turn, such as a wheel's gap, makes every other wave. So this looks at
// the next two, as well as all the slower ones.
fn Spectrum.stands_out(self, waves: Size) -> Bool {
  for other in 1..=waves + 2 {
    if other % waves != 0 and @heights[waves] < min_lead * @heights[other] { return false }
  }

  // Errors at the teeth add up to a wave of at most about this size.
  noise = 4.0 * F64(tooth_error(@cycle, @cycle.size / waves)) / F64(@cycle.size).sqrt()
  wave_size(@cycle, waves) > min_signal_to_noise * noise
}
