import ./recording { Recording }
import ./simulator { Bus, Drive, all_sound, order_of }

// Fits a coast that only slows.
pub fn fit_coast(bus: Bus, coast: Recording) -> Calibration {
  log = bus.log(coast)
  Calibration(log.times(), log.cycles(), bus.layout())
}

// The furthest that any tooth strays from the trend, as a part of the energy.
fn worst_ripple(energies: [F32]) -> F32 {
  var worst = F32(0)
  for i, mean in filters.cycle_means(energies, 120) {
    worst = max(worst, (energies[i + 60] / mean - 1.0).abs())
  }

  worst
}

test "another coast comes out smooth once it's corrected" {
  bus = Bus { order: order_of(each(4, 5, 6)), jitter_micros: 0.0 }
  other = bus.coast(20, from_rpm: 1600.0)
  expect worst_ripple(raw_energies(other.times, bus.layout())) > 0.03
  expect worst_ripple(fit_coast(bus, bus.coast()).energies(other.times)) < 0.001
}

test "the speeds and the friction are the simulated ones" {
  calibration = fit_coast(Bus {}, Bus {}.coast())
  expect calibration.covers(600.0) and calibration.covers(2400.0)
  expect not calibration.covers(400.0) and not calibration.covers(3000.0)

  // About 160 Nm for a third of a turn, on about 3 kg m².
  expect 19_000.0 < calibration.drag < 21_000.0
}

test "a recording that isn't a long enough coast is refused" {
  bus = Bus {}
  expect fit_coast(bus, bus.coast(each(0, 1, 9))) fails :too_short
  expect fit_coast(bus, bus.coast(10)) fails :too_narrow
  expect fit_coast(bus, bus.drive(Drive {}, all_sound)) fails StopsSlowing {}
}

test "a coast with an empty cycle after each valid one is refused" {
  var coast = Recording()
  for at, time in Bus {}.coast().times {
    for _ in 0..if at % 120 == 0 { 2 } else { 0 } { coast.add_marker() }
    coast.add_time(time)
  }

  expect fit_coast(Bus {}, coast) fails :too_short
}

test "a coast in which one tooth ignores the speed is refused" {
  var coast = Recording()
  for cycle in 0..20 {
    coast.add_marker()
    for tooth in 0..120 { coast.add_time(F32(1000 + cycle * tooth * 2)) }
  }

  expect fit_coast(Bus {}, coast) fails :inconsistent
}
