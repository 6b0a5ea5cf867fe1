import random
import ./simulator { Bus, Drive, all_sound }

fn check(times: [F32], period: Size) -> Packed {
  var scratch = Scratch()
  packed = Packed(times, period, edit scratch)
  scratch = Scratch()
  packed.unpack(edit scratch, codes => {
    expect codes.map(code => packed.unit.time(code)) == times
  })

  packed
}

test "any times come back exactly" (seed: u32, size: u8, period: u8, power: u8) {
  var rng = random.new(seed)
  ticks_per_micro = each(1.0, 10.0, 100.0, 1000.0, 7.0)
  largest = F64(2).powi(Int(power) % 40)
  times = List.filled_by(9 * Int(size), _ => F32((largest * rng.float()).round() / ticks_per_micro))
  _ = check(times, Int(period) + 1)
}

test "the least and the greatest times come back exactly, side by side" {
  _ = check(List.filled_by(600, i => [F32(0), 1.0e12, 1.0e-44][i % 3]), each(1, 116, 1 << 32))
}

test "a real engine's times take under six bits each" {
  run = Bus {}.drive(Drive { cycles: 100, to_rpm: 1400.0 }, all_sound)
  packed = check(run.times.map(time => (10.0 * time).round() / 10.0), 120)
  expect packed.errors.size() < 6 * packed.size
}
