import random

fn plain_slide(signal: [F32], taps: [F32]) -> List<F32> {
  List.filled_by(signal.size - taps.size + 1, start => {
    var sum = F32(0)
    for i in 0..taps.size { sum += taps[i] * signal[start + i] }
    sum
  })
}

test "slide gives exactly the plain version's outputs" (seed: u32, extra_taps: u8, extra: u8) {
  var rng = random.new(seed)
  taps = List.filled_by(Int(extra_taps) + 1, _ => F32(rng.normal()))
  signal = List.filled_by(taps.size + extra, _ => F32(rng.normal()))
  expect slide(signal, taps) == plain_slide(signal, taps)
}

test "cycle_means keeps a slope, and removes what repeats" {
  ripple = [5, -1, 3, -7]
  signal = List.filled_by(200, i => F32(2 * i + ripple[i % 4]))
  expect cycle_means(signal, 4) == List.filled_by(196, i => F32(2 * (i + 2)))
}

test "peak matches a plain version" (values: List<i16>) {
  expect peak(values.map(n => F32(n))) == F32(values.map(n => Int(n).abs()).max() else 0)
}

test "differences and add_cycles, worked by hand" {
  expect differences([0.0, 1.0, 8.0, 27.0, 64.0], 1) == [1.0, 7.0, 19.0, 37.0]
  expect differences([0.0, 1.0, 8.0, 27.0, 64.0], 3) == [6.0, 6.0]

  var sums = [0.0, 0.0]
  add_cycles([1.0, 10.0, 2.0, 20.0, 6.0, 60.0], edit sums)
  expect sums == [9.0, 90.0]
}
