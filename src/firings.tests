import random

// Judges a four-cylinder engine whose friction takes 30 in each firing.
fn judge_all(energies: [F32], rpm: F32 = 1000.0) -> List<Firing> {
  pushes = energies.map(energy => Push { energy, rpm })
  judge(pushes, Layout { cycle_teeth: 120, cylinders: 4 }, 30.0, speed => speed < 2000.0)
}

test "a firing with less than 60% of the usual push is missed" {
  var energies = List.filled(40, F32(100))
  energies[10] = 59.0
  energies[21] = 60.0
  firings = judge_all(energies)
  expect firings.filter(firing => firing.is_missed())
    == [Firing { rpm: 1000, reading: :strength(0.59) }]
  expect firings.count(firing => firing.reading is :unjudged(:edge)) == 8
}

test "misses are found even when they're half of all firings, or come in every other cycle" {
  period = each(2, 8)
  firings = judge_all(List.filled_by(88, i => if i % period == 0 { F32(0) } else { F32(100) }))
  for i in 4..84 { expect firings[i].is_missed() == (i % period == 0) }
}

test "lifting the pedal isn't a miss" {
  (lifted, length) = (each(F32(0), F32(30), F32(70)), each(6, 7, 30))
  firings =
    judge_all(List.filled_by(80, i => if 21 <= i < 21 + length { lifted } else { F32(100) }))
  expect not firings.any(firing => firing.is_missed())
}

test "noise isn't a miss, however large it is" {
  deviation = each(4.0, 5.0, 8.0, 10.0, 12.0, 15.0, 20.0, 50.0, 200.0)
  var rng = random.new(1)
  firings = judge_all(List.filled_by(20_000, _ => F32(100.0 + deviation * rng.normal())))
  expect not firings.any(firing => firing.is_missed())
  if deviation == 4.0 {
    expect firings.count(firing => firing.strength() is none) == 8
  }
}

test "a speed that wasn't calibrated isn't judged" {
  expect judge_all(List.filled(20, F32(100)), rpm: 2500.0)[10].reading == :unjudged(:uncalibrated)
}

test "two cycles are too few to judge" {
  expect judge_all(List.filled(each(0, 4, 8), F32(100))).all(firing => firing.strength() is none)
}
