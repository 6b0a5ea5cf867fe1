import random
import ./simulator { Bus, Drive, one_at, one_with, unmarked }
import ./studies { are_alike, expect_counted_in, healths_in, study }
import ./trips { any_trip, orders }

test "a clear leak, or none, always gets the marker's figures, whichever cylinder is dead" {
  order = orders[each(0..4)]
  bus = Bus { order, teeth: 36, leaks: [each(0.0, 0.2)] }
  for dead in order {
    run = bus.drive(Drive { cycles: 24, joules: 400.0 }, one_with(dead, :misses_steadily))
    marked = healths_in(study(bus, run, bus.coast()))
    for skipped in [5, 41] {
      bare = study(bus, run, unmarked(bus.coast(), skipped))
      expect are_alike(healths_in(bare), marked)
      expect_counted_in(bare, dead, :misses_steadily)
    }
  }
}

test "with any leaks, an absent marker leaves the figures alone, or else gives no verdict" (
  seed: u32,
) {
  var rng = random.stream(seed, 13)
  (usual, drive) = any_trip(seed)
  var bus = Bus { ..usual, leaks: usual.order.map(_ => 0.0) }
  for _ in 0..2 {
    bus.leaks[rng.below(bus.order.size)] = 0.4 * rng.float().powi(2)
  }

  (faulty, strength) = (1 + rng.below(bus.order.size), [0.0, 0.0, 0.7, 1.0][rng.below(4)])
  run = bus.drive(drive, one_at(faulty, strength))
  marked = healths_in(study(bus, run, bus.coast()))

  (bare_run, bare_coast) = (unmarked(run, rng.below(200)), unmarked(bus.coast(), rng.below(200)))
  for findings in [
    study(bus, run, bare_coast),
    study(bus, bare_run, bus.coast()),
    study(bus, bare_run, bare_coast),
  ] {
    if findings.healths is some(healths) { expect are_alike(healths, marked) }
  }
}

test "noise doesn't choose the turn, on a fine wheel with an odd number of cylinders" {
  wheel = Bus { teeth: 120, tooth_error: 0.01, jitter_micros: 0.3, seed: 7844 }
  bus = Bus { ..wheel, order: [1, 2, 3], marker_degrees: 353.0 }
  run = bus.drive(Drive { joules: 270.0 }, one_with(1, :misses_steadily))
  expect_counted_in(study(bus, run, unmarked(bus.coast(), each(17, 137))), 1, :misses_steadily)
}
