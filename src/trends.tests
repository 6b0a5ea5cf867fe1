import random
import ./rows

// Returns the bits that each value took.
fn check(signal: [Row], teeth: Size) -> Int {
  var trend = List.filled(160, [F32(0); lanes]), restored = copy trend
  rows.cycle_means(signal, teeth, edit trend)
  var ripple = copy signal, again = copy signal, scratch = Bits()
  saved = save_and_remove(edit ripple, teeth, trend, edit scratch)
  saved.restore_and_remove(edit again, teeth, edit restored)
  expect restored == trend and again == ripple
  for i, means in trend {
    for k in 0..lanes { expect ripple[i][k] == signal[teeth / 2 + i][k] - means[k] }
  }

  saved.errors.size().ceil_div(160 * lanes)
}

fn signal_of(value: fn(Int) -> F64) -> List<Row> {
  var signal = List.filled(160 + 120, [F32(0); lanes])
  for i, edit row in signal {
    for k in 0..lanes { row[k] = F32(value(i)) }
  }

  signal
}

test "any trend comes back exactly, and leaves the same ripple" (seed: u32, power: i8) {
  var rng = random.new(seed)
  size = F64(2).powi(Int(power) / 2)
  _ = check(signal_of(_ => size * rng.normal()), 2 * rng.between(6, 60))
}

test "an engine's trend takes few bits" {
  var rng = random.new(1)
  expect check(signal_of(i => 1.3e6 + 300.0 * F64(i) + 1.0e4 * rng.normal()), 120) <= 4
}
