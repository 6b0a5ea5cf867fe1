// Judges each push against those around it.
import ./engine { Layout }
import ./filters { high_median }
import ./pushes { Push }

// A firing is missed if it has less than this part of the usual push. It's this high because a
// turbo adds compression that the coast didn't have, and at full boost a miss reads as about half.
const miss_strength: F32 = 0.6

// The pedal has moved if the usual push changes by this ratio from one cycle to the next.
const max_change: F32 = 1.5

// The usual push has to be this many standard deviations of the noise, or noise could fake a miss.
const min_signal_to_noise: F32 = 10.0

// And this many times the error from uncorrected teeth, which could fake a steadily weak cylinder.
// It counts twice there, since what a tooth takes from one push it gives to the next.
const min_signal_to_bias: F32 = 60.0

// A spike disturbs a firing if it's over this part of the usual push, and more than noise would
// make.
const max_spike: F32 = 0.25
const spike_from_noise: F32 = 12.0

// How many firings share one estimate of the noise.
const noise_block = 64

// Why a firing can't be judged.
pub table Doubt | description: Str {
  edge          | "at an end of the recording, or beside a discarded cycle"
  uncalibrated  | "at a speed that the coasting recording doesn't cover"
  unpowered     | "while the engine wasn't pushing"
  noisy         | "where the push was too small beside the noise"
  mismatched    | "because the coasting recording leaves these teeth uneven"
  disturbed     | "near a tooth time that stands out"
  unsteady      | "while the load was changing quickly"
}

// A strength of 1 is the usual push.
pub type Reading = strength(F32) | unjudged(Doubt)

pub data Firing { rpm: Int, reading: Reading }

pub fn Firing.strength(self) -> F32? {
  if @reading is :strength(strength) { strength } else { none }
}

pub fn Firing.is_missed(self) -> Bool {
  @reading is :strength(strength) and strength < miss_strength
}

// `drag` is what friction takes in each firing, and `is_calibrated` tests a speed.
pub fn judge(
  pushes: [Push],
  layout: Layout,
  drag: F64,
  is_calibrated: fn(F64) -> Bool,
) -> List<Firing> {
  claim result.size == pushes.size

  cylinders = layout.cylinders
  noise = noise_by_block(pushes, cylinders)
  usual = usual_pushes(pushes, cylinders)
  List.filled_by(pushes.size, i => {
    push = pushes[i]
    reading: Reading = if not push.is_whole or i < cylinders or i + cylinders >= pushes.size {
      :unjudged(:edge)
    } else if not is_calibrated(push.rpm) {
      :unjudged(:uncalibrated)
    } else {
      compare(push, usual[i - cylinders], usual[i + 1], noise[i / noise_block], F32(drag))
    }

    Firing { rpm: F64(push.rpm).round().to_int() else panic("the speed is finite"), reading }
  })
}

// `before` and `after` are the usual pushes in the cycle on each side.
fn compare(push: Push, before: F32, after: F32, noise: F32, drag: F32) -> Reading {
  (low, high) = (min(before, after), max(before, after))

  // Even at idle the pushes make up for friction, though that's less than its mean over a coast.
  if low < drag / 3.0 { return :unjudged(:unpowered) }
  if low < min_signal_to_noise * noise { return :unjudged(:noisy) }
  if low < min_signal_to_bias * push.bias { return :unjudged(:mismatched) }
  if push.spike > max(max_spike * low, spike_from_noise * noise) { return :unjudged(:disturbed) }
  if high > max_change * low { return :unjudged(:unsteady) }
  :strength(2.0 * push.energy / (before + after))
}

// The median of the cycle of pushes that begins at each one.
fn usual_pushes(pushes: [Push], cylinders: Size) -> List<F32> {
  var usual = List<F32>(), cycle = List.filled(cylinders, F32(0))
  for start in 0..pushes.size - cylinders + 1 {
    for i in 0..cylinders { cycle[i] = pushes[start + i].energy }
    usual.push(high_median(edit cycle))
  }

  usual
}

// Noise grows quickly with speed, so each block takes the worst of itself and its neighbors.
fn noise_by_block(pushes: [Push], cylinders: Size) -> List<F32> {
  estimates = List.filled_by(pushes.size.ceil_div(noise_block), block => {
    end = min((block + 1) * noise_block + cylinders, pushes.size)
    noise_of(pushes[..end].last_items(noise_block + cylinders), cylinders)
  })

  List.filled_by(estimates.size, block => {
    nearby = estimates[max(block - 1, 0)..min(block + 2, estimates.size)]
    nearby.max_by(noise => noise) else panic("a block is near itself")
  })
}

// Estimates a push's standard deviation from how it differs from the same cylinder's last one. Only
// the lowest quarter of the differences count, so that misses don't pass for noise.
fn noise_of(pushes: [Push], cylinders: Size) -> F32 {
  if pushes.size <= cylinders { return F32.infinity() }
  var differences = List.filled_by(pushes.size - cylinders, i => {
    (pushes[i + cylinders].energy - pushes[i].energy).abs()
  })

  differences.sort_by(difference => difference)
  differences[differences.size / 4] / 0.45  // That quartile of normal noise is 0.45 deviations.
}
