// Drawn buses and drives, for the tests of several modules.
import random
import ./simulator { Bus, Drive, rev_to }

pub const orders: List<List<Int>> = [
  [1, 3, 4, 2],
  [1, 2, 4, 5, 3],
  [1, 5, 3, 6, 2, 4],
  [1, 5, 4, 2, 6, 3, 7, 8],
]

pub fn any_trip(seed: u32) -> (Bus, Drive) {
  var rng = random.new(seed)
  bus = Bus {
    order: orders[rng.below(orders.size)],
    teeth: rng.between(30, 90),
    tooth_error: 0.01 * rng.float(),
    marker_degrees: 720.0 * rng.float(),
    burn_degrees: 30.0 + 35.0 * rng.float(),
    seed,
  }

  drive = Drive {
    cycles: 30,
    from_rpm: 800.0 + 1000.0 * rng.float(),
    to_rpm: 800.0 + 1000.0 * rng.float(),
    joules: 500.0 + 500.0 * rng.float(),
  }

  (bus, drive)
}

pub fn any_two_revs(edit rng: random.Rng) -> List<F64> {
  rev_to(1800.0 + 500.0 * rng.float()) + rev_to(1800.0 + 500.0 * rng.float())
}
