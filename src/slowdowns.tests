fn micros_at(rpms: [F64]) -> List<F64> { rpms.map(rpm => 120.0e6 / rpm) }

// The first and last cycle of each slowdown, if the engine has these losses from 2,000 rpm.
fn with_losses(losses: [F64]) -> List<(Int, Int)> {
  micros = micros_at(List.filled_by(losses.size + 1, i => (4.0e6 - losses[..i].sum()).sqrt()))
  find(micros, CycleRange { first: 0, end: micros.size }).map(found => (found.first, found.end - 1))
}

test with_losses {
  []                             => []
  [0.0, 0.0, -1000.0]            => []
  [-500.0, 1000.0, 1000.0, 0.0]  => [(1, 3)]
  [1000.0, 0.0, 1000.0]          => [(0, 1), (2, 3)]
  [1000.0, 1099.0, 1208.0]       => [(0, 3)]
  [1000.0, 901.0, 811.0]         => [(0, 3)]
  [1000.0, 1101.0, 1101.0]       => [(0, 1), (1, 3)]
  [1000.0, 1000.0, 899.0, 899.0] => [(0, 2), (2, 4)]
}

test "a slowdown stays within its stretch" {
  micros = micros_at([2000.0, 1990.0, 1980.0, 1970.0, 1960.0])
  expect find(micros, CycleRange { first: 1, end: 4 }) == [CycleRange { first: 1, end: 4 }]
}

// The slowdown is from 2,000 rpm. The nearest slow cycles are this far before it and after it.
fn is_rev_between(before: Size, before_rpm: F64, after: Size, after_rpm: F64) -> Bool {
  rpms = List.filled(1, before_rpm)
    + List.filled(before, 2000.0)
    + List.filled(after, 1100.0)
    + [after_rpm]
  is_in_rev(micros_at(rpms), CycleRange { first: before, end: before + 2 })
}

test is_rev_between {
  1, 999.0, 1, 999.0    => true
  100, 999.0, 20, 999.0 => true
  101, 999.0, 20, 999.0 => false
  100, 999.0, 21, 999.0 => false
  1, 1000.0, 1, 999.0   => false
  1, 999.0, 1, 1000.0   => false
}

test "a slowdown's own cycles don't make it a rev" {
  expect not is_in_rev(micros_at([700.0, 2000.0, 700.0]), CycleRange { first: 1, end: 3 })
}

test "a coast is quick from 200 rpm a second, counting its first and last cycles" {
  whole = CycleRange { first: 0, end: 3 }

  // From 480 to 240 rpm, in 1.2 seconds.
  expect is_quick([250_000.0, 450_000.0, 500_000.0], whole)
  expect not is_quick([250_000.0, 450_001.0, 500_000.0], whole)
}
