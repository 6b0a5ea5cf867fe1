// Sliding filters. Each output is the sum of the taps times the signal that lies under them.

// Eight AVX2 vectors, so that an addition never waits for the one before it.
const block = 64

// Returns an output for each place where all the taps fit on the signal.
pub simd fn slide(signal: [F32], taps: [F32]) -> List<F32> {
  require 1 <= taps.size <= signal.size

  count = signal.size - taps.size + 1
  var outputs = List<F32>(), at: Size = 0
  outputs.reserve(count)
  while at + block <= count {
    var sums = [F32(0); block]
    for offset, tap in taps {
      under = signal[at + offset..at + offset + block]
      for lane in 0..block { sums[lane] += tap * under[lane] }
    }

    outputs.extend(sums)
    at += block
  }

  for start in at..count {
    var sum = F32(0)
    for offset, tap in taps { sum += tap * signal[start + offset] }
    outputs.push(sum)
  }

  outputs
}

// Returns the mean of the cycle around each tooth, which leaves out half a cycle at each end of the
// signal. Whatever repeats in every cycle cancels, so this is the engine's overall trend.
pub fn cycle_means(signal: [F32], cycle_teeth: Size) -> List<F32> {
  // A cycle has an even number of teeth. Halving the two ends centers it on a tooth.
  var taps = List.filled(cycle_teeth + 1, F32(1) / F32(cycle_teeth))
  taps[0] /= 2.0
  taps[cycle_teeth] /= 2.0
  slide(signal, taps)
}

// Adds some whole cycles to the sums for each tooth.
pub simd fn add_cycles(signal: [F32], edit sums: [F64]) {
  for start in 0..signal.size by sums.size {
    for tooth, value in signal[start..start + sums.size] { sums[tooth] += value }
  }
}

// Takes the differences between neighbors, `order` times over. Each time leaves less of what's
// smooth.
pub fn differences(signal: [F32], order: Size) -> List<F32> {
  var taps = List.filled(2 * order + 1, F32(0))
  taps[order] = 1.0
  for _ in 0..order { taps = slide(taps, [1.0, -1.0]) }
  slide(signal, taps)
}

// How much energy a typical tooth's edge moves from one time to the next. Averaging the cycles has
// taken out the noise, and fourth differences take out the pushes, which are smooth.
pub fn tooth_error(mean_cycle: [F32], firing_teeth: Size) -> F32 {
  detail = differences(mean_cycle, 4)

  // On a coarse wheel some of each push is still there, but it's the same in the next firing.
  var sizes =
    List.filled_by(detail.size - firing_teeth, i => (detail[i + firing_teeth] - detail[i]).abs())

  // Each is made of two fifth differences of the edges, so the median is 0.675 × √504 deviations.
  high_median(edit sizes) / 15.1
}

// Of the two in the middle, this takes the higher. So it's a healthy value if half are healthy.
pub fn high_median(edit values: [F32]) -> F32 {
  values.sort_by(value => value)
  values[values.size / 2]
}

// Returns the largest size of any value, or 0 if there are none.
pub simd fn peak(values: [F32]) -> F32 {
  var peaks = [F32(0); 8], at: Size = 0
  while at + 8 <= values.size {
    for lane in 0..8 {
      size = values[at + lane].abs()
      peaks[lane] = if size > peaks[lane] { size } else { peaks[lane] }
    }

    at += 8
  }

  var largest = F32(0)
  for value in peaks { largest = max(largest, value) }
  for value in values[at..] { largest = max(largest, value.abs()) }
  largest
}

// Each of these is one instruction, where `min` and `max` take several to look for a NaN.
pub inline fn smaller(a: F32, b: F32) -> F32 {
  if a < b { a } else { b }
}

pub inline fn larger(a: F32, b: F32) -> F32 {
  if a > b { a } else { b }
}
