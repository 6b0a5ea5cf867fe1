import ./recording { Recording }
import ./simulator { Bus, Drive }

fn measure_on(bus: Bus, run: Recording) -> Measured {
  (coast, layout) = (bus.coast(), bus.layout())
  calibration = Calibration(coast.times, bus.log(coast).cycles(), layout)
  measure(run.times, bus.log(run).cycles(), calibration, layout)
}

fn bus_with(cylinders: Size) -> Bus { Bus { order: List.filled_by(cylinders, i => i + 1) } }

test "equal pushes measure the same while the engine speeds up" {
  bus = Bus {}
  run = bus.drive(Drive { cycles: 12, from_rpm: 700.0, to_rpm: 1600.0 }, (_, _) => 1.0)
  pushes = measure_on(bus, run).pushes.energies
  expect pushes.size == 72

  // 900 joules on a little over 3 kg m² is about 54,000 rpm².
  for push in pushes[1..71] { expect 51_000.0 < push < 58_000.0 }
}

test "one missed firing reads as nothing, and leaves its neighbors alone" {
  cylinders = each(2, 3, 4, 5, 6, 8)
  bus = Bus { ..bus_with(cylinders), teeth: each(24, 60, 113) }
  run = bus.drive(Drive { cycles: 6 }, (cycle, cylinder) => F64(Int(cycle != 3 or cylinder != 2)))
  pushes = measure_on(bus, run).pushes.energies
  for i in 1..pushes.size - 1 {
    strength = pushes[i] / pushes[cylinders]
    if i == 3 * cylinders + 1 { expect strength.abs() < 0.15 } else { expect 0.9 < strength < 1.15 }
  }
}

test "the firings are found wherever the marker is" {
  (marker_degrees, expected) = each((0.0, 0.0), (41.0, 41.0), (100.0, -20.0), (375.0, 15.0))
  bus = Bus { marker_degrees }
  measured = measure_on(bus, bus.drive(Drive { cycles: 4 }, (_, _) => 1.0))
  expect (measured.first_top_degrees - expected).abs() < 2.0
}

test "even a cycle by itself has a push for each cylinder" {
  cylinders = each(2, 5, 12)
  bus = Bus { ..bus_with(cylinders), teeth: 3 * cylinders, marker_degrees: each(0.0, 170.0, 190.0) }
  expect measure_on(bus, bus.drive(Drive { cycles: 1 }, (_, _) => 1.0)).pushes.energies.size
    == cylinders
}
