// Tests that a change in the pedal, the load or the coast's drag gets no healthy cylinder blamed.
import random
import ./analysis { calibrate }
import ./calibration { Unusable }
import ./cylinders { Verdict }
import ./recording { Recording }
import ./simulator { Bus, Drive, all_sound, one_with }
import ./studies { expect_counted_in, faults_in, health_of, study }
import ./trips { any_trip, orders }

// Something comes on well after the misses of `one_with`, and goes off again. The times are in
// cycles.
data Upset { start: F64, rise: F64, hold: F64, fall: F64 }

// It lasts at least a cycle at half of its height, and each side may be sudden.
fn any_upset(edit rng: random.Rng) -> Upset {
  (rise, fall) = (max(3.0 * rng.float() - 1.0, 0.0), max(3.0 * rng.float() - 1.0, 0.0))
  hold = max(4.0 * rng.float() - 2.0, 1.0 - (rise + fall) / 2.0)
  Upset { start: 30.0 + rng.float(), rise, hold: max(hold, 0.0), fall }
}

fn Upset.height(self, done: F64) -> F64 {
  ramp(done, @start, @rise) - ramp(done, @start + @rise + @hold, @fall)
}

// Goes from 0 to 1 as `at` goes from `start` to `start + length`.
fn ramp(at: F64, start: F64, length: F64) -> F64 {
  if at >= start + length { 1.0 } else { max(at - start, 0.0) / max(length, 0.01) }
}

// The pedal and the load
// ----------------------

test "a healthy engine isn't blamed for a lifted pedal" {
  bus = Bus {}
  lifted = each(0.0, 0.3, 0.7)
  drive = Drive { cycles: 60, from_rpm: 1400.0, to_rpm: 1400.0, joules: 600.0 }
  run = bus.drive(drive, (cycle, _) => if 20 <= cycle < 28 or cycle is 40 | 41 {
    lifted
  } else {
    1.0
  })

  expect faults_in(study(bus, run, bus.coast())) == []
}

test "a healthy engine isn't blamed for a pedal that's eased off and on again over two cycles" {
  bus = Bus {}
  run = bus.drive(Drive { from_rpm: 1500.0, to_rpm: 1500.0, joules: 500.0 }, (cycle, cylinder) => {
    min((bus.cycles_until(cycle, cylinder) - 20.0).abs(), 1.0)
  })

  expect faults_in(study(bus, run, bus.coast())) == []
}

test "a healthy engine isn't blamed when a change of gear drags it down" {
  bus = Bus {}
  drive = Drive { from_rpm: 1700.0, to_rpm: 1700.0 }
  run = bus.drive_against(drive, all_sound, done => if 20.0 <= done < 23.0 { 1.5 } else { 0.0 })
  expect faults_in(study(bus, run, bus.coast())) == []
}

// A fast trip, so that the engine doesn't stall.
fn any_rough_trip(seed: u32) -> (Bus, Drive) {
  (bus, drive) = any_trip(seed)
  (bus, Drive { ..drive, cycles: 50, from_rpm: 1800.0, to_rpm: 1800.0 })
}

// At this speed, noise may excuse an eight's low firings. So that fault gets a quiet sensor.
fn any_rough_trip_for(fault: Verdict, seed: u32) -> (Bus, Drive) {
  (bus, drive) = any_rough_trip(seed)
  (if fault is :sometimes_weak { Bus { ..bus, jitter_micros: 0.01 } } else { bus }, drive)
}

// A coarse wheel may give no verdict at this speed, but the upset mustn't be why.
fn check_upset_run(bus: Bus, drive: Drive, run: Recording, faulty: Int, fault: Verdict) {
  findings = study(bus, run, bus.coast())
  if findings.healths is none {
    expect study(bus, bus.drive(drive, one_with(faulty, fault)), bus.coast()).healths is none
  } else {
    expect_counted_in(findings, faulty, fault)
  }
}

// Returns a recording with an upset in the load, and the cylinder that was given the fault.
fn with_any_load(bus: Bus, drive: Drive, fault: Verdict, seed: u32) -> (Recording, Int) {
  var rng = random.stream(seed, 1)
  (faulty, upset, size) =
    (1 + rng.below(bus.order.size), any_upset(edit rng), 2.5 * rng.float() - 1.0)
  run = bus.drive_against(drive, one_with(faulty, fault), done => size * upset.height(done))
  (run, faulty)
}

test "whatever the load does, just the true fault is found" (seed: u32, fault: Verdict) {
  (bus, drive) = any_rough_trip_for(fault, seed)
  (run, faulty) = with_any_load(bus, drive, fault, seed)
  check_upset_run(bus, drive, run, faulty, fault)
}

test "an eight's low firings at 1,800 rpm are excused by a noisy sensor, and not by the load" {
  (noisy, drive) = any_rough_trip(129)
  (run, faulty) = with_any_load(noisy, drive, :sometimes_weak, 129)
  steady = noisy.drive(drive, one_with(faulty, :sometimes_weak))
  expect faults_in(study(noisy, run, noisy.coast())) == []
  expect faults_in(study(noisy, steady, noisy.coast())) == []

  (quiet, _) = any_rough_trip_for(:sometimes_weak, 129)
  (quiet_run, _) = with_any_load(quiet, drive, :sometimes_weak, 129)
  expect_counted_in(study(quiet, quiet_run, quiet.coast()), faulty, :sometimes_weak)
}

test "whatever the pedal does, just the true fault is found" (seed: u32, fault: Verdict) {
  var rng = random.stream(seed, 2)
  (bus, drive) = any_rough_trip_for(fault, seed)
  (faulty, upset) = (1 + rng.below(bus.order.size), any_upset(edit rng))
  (change, load_follows) = (max(2.5 * rng.float() - 1.5, -1.0), max(2.0 * rng.float() - 1.0, 0.0))
  strength = one_with(faulty, fault)
  run = bus.drive_against(
    drive,
    (cycle, cylinder) => {
      pedal = 1.0 + change * upset.height(bus.cycles_until(cycle, cylinder))
      pedal * strength(cycle, cylinder)
    },
    done => load_follows * change * upset.height(done),
  )

  check_upset_run(bus, drive, run, faulty, fault)
}

// Each upset comes back at the same point of the cycle, so it would hit the same cylinder each
// time.
test "no upset, noise or neighbor makes a sound cylinder sometimes weak" (
  seed: u32,
  fault: Verdict,
) {
  var rng = random.stream(seed, 6)
  (usual, drive) = any_rough_trip(seed)
  order = (orders + [[1, 2], [1, 3, 2]])[rng.below(6)]
  bus = Bus { ..usual, order, jitter_micros: 0.4 * rng.float().powi(3) }
  (faulty, upset) = (1 + rng.below(order.size), any_upset(edit rng))
  (pedal, load) = [(1.0, 0.0), (0.0, 1.0), (1.0, 1.0)][rng.below(3)]
  size = rng.float() - 0.5
  levels = List.filled_by(order.size + 1, _ => 0.95 + 0.05 * rng.float())
  strength = one_with(faulty, fault)
  run = bus.drive_against(
    Drive { ..drive, cycles: 80 },
    (cycle, cylinder) => {
      height = upset.height(28.0 + bus.cycles_until(cycle, cylinder) % 10.0)
      levels[cylinder] * strength(cycle, cylinder) * (1.0 + pedal * size * height)
    },
    done => load * size * upset.height(28.0 + done % 10.0),
  )

  findings = study(bus, run, bus.coast())
  if findings.healths is none { return }  // Noise or the upsets left too few firings.
  for cylinder in order {
    if cylinder != faulty or fault is :healthy {
      expect health_of(findings, cylinder).verdict != :sometimes_weak
    }
  }
}

// The coast's drag
// ----------------

const idle = Drive { from_rpm: 820.0, to_rpm: 820.0, joules: 350.0 }

test "a gear that's engaged at the end of the coast doesn't get a healthy cylinder blamed" {
  bus = Bus {}
  coast = bus.coast_against(31, 2200.0, done => if done < 29.5 { 1.0 } else { 5.0 })
  expect faults_in(study(bus, bus.drive(idle, all_sound), coast)) == []
}

fn check_rough_coast(seed: u32, fault: Verdict) {
  var rng = random.stream(seed, 4)
  (bus, _) = any_trip(seed)
  upset = Upset { ..any_upset(edit rng), start: 32.0 * rng.float() - 2.0 }
  size = 3.5 * rng.float() - 0.5

  // It ends before the engine stalls.
  var cycles = 0, slowed = 0.0
  while slowed < 33.0 {
    slowed += 1.0 + size * upset.height(F64(cycles) + 0.5)
    cycles += 1
  }

  coast = bus.coast_against(cycles, 2200.0, done => 1.0 + size * upset.height(done))

  // If the upset takes the end of the coast, what's left is narrower, and may be too narrow.
  calibrated = calibrate(bus.log(coast), bus.layout()) catch e {
    expect e is Unusable(:jerky)
    expect upset.start + upset.rise + upset.hold + upset.fall > F64(cycles - 5)
    return
  }

  rpm = max(0.9 * calibrated.calibration.slowest_rpm, 900.0)
  joules = 400.0 * (rpm / 900.0).powi(3)  // This keeps pace with the noise.
  run = bus.drive(Drive { from_rpm: rpm, to_rpm: rpm, joules }, one_with(1, fault))
  findings = study(bus, run, coast)
  expect_counted_in(findings, 1, fault)

  // No strength is far from what a smooth coast gives.
  smooth = study(bus, run, bus.coast())
  for cylinder in bus.order {
    expect (health_of(findings, cylinder).strength - health_of(smooth, cylinder).strength).abs()
      < 0.05
  }
}

test "whatever the coast's drag does, just the true fault is found" (seed: u32, fault: Verdict) {
  check_rough_coast(seed, fault)
}

test "the true fault is found if a late jolt in the coast is slight, even, or takes all its end" {
  check_rough_coast(
    each(1079634850, 4104454296, 3639101505, 1512875071, 2174415404, 8454154),
    :steadily_weak,
  )
}
