import math
import random
import ./analysis { calibrate }
import ./calibration { fit_coast }
import ./cylinders { Verdict }
import ./recording { Recording }
import ./simulator { Bus, Drive, all_sound, lose_tooth, one_with, unmarked }
import ./studies { expect_counted_in, expect_only, faults_in, health_of, study }
import ./trips { any_trip, orders }

test "a coast with no marker measures as one with a marker does" {
  bus = Bus { order: (orders + [[1, 2], [1, 3, 2]])[each(0..6)] }
  faulty = min(3, bus.order.size)
  run = bus.drive(Drive {}, one_with(faulty, :steadily_weak))
  marked = health_of(study(bus, run, bus.coast()), faulty)
  bare = health_of(study(bus, run, unmarked(bus.coast(), each(17, 77))), faulty)
  expect (bare.strength - marked.strength).abs() < 0.01
}

// The teeth of such a wheel may be too even to line the coast up by.
fn Bus.is_finely_cut(self) -> Bool { @tooth_error < 0.0005 }

test "with no marker, the fault is found but not named" (seed: u32, fault: Verdict, skipped: u8) {
  (bus, drive) = any_trip(seed)
  run = unmarked(lose_tooth(bus.drive(drive, one_with(1, fault)), 28 * bus.teeth), skipped)
  findings = study(bus, run, unmarked(bus.coast(), 17))
  expect findings.naming == :no_marker
  if findings.healths is none and bus.is_finely_cut() { return }
  expect_only(findings, fault)
}

test "on any wheel, a coast with no marker gives the right verdict or none" (
  seed: u32,
  fault: Verdict,
  has_marker: Bool,
) {
  var rng = random.stream(seed, 3)
  (usual, drive) = any_trip(seed)
  bus = Bus {
    ..usual,
    tooth_error: 0.01 * 0.1.pow(5.0 * rng.float()),
    off_center: 0.003 * rng.float(),
  }

  run = bus.drive(drive, one_with(1, fault))
  coast = unmarked(bus.coast(), rng.below(200))
  findings = study(bus, if has_marker { run } else { unmarked(run, rng.below(200)) }, coast)
  if findings.healths is none {
    expect bus.is_finely_cut()
    return
  }

  expect_only(findings, fault)
  if has_marker { expect_counted_in(findings, 1, fault) }
}

test "a finely cut wheel that's off center isn't blamed on a cylinder, if the coast has no marker" {
  bus = Bus { tooth_error: 0.0, off_center: 0.003 }
  run = bus.drive(Drive { from_rpm: 1500.0, to_rpm: 1500.0, joules: 500.0 }, all_sound)
  findings = study(bus, run, unmarked(bus.coast(), 17))
  expect findings.healths is none or faults_in(findings) == []
}

test "a coast with nothing to correct needn't be lined up" {
  var coast = Recording()
  for tooth in 0..=30 * 120 {
    if tooth % 120 == 0 { coast.add_marker() }
    coast.add_time(F32(1.0e6 / (4.0e6 - 900.0 * F64(tooth)).sqrt()))
  }

  seen = List.filled_by(120, tooth => F32(1.0e6 + 9000.0 * (F64(tooth) * math.pi / 10.0).sin()))
  expect turned_to(fit_coast(Bus {}, coast), seen, none, Bus {}.layout()).misfit < 10.0
}

// So wide a gap may leave too much error for a verdict, even with the marker.
fn check_coarse_gap(seed: u32, teeth: Size) {
  var rng = random.stream(seed, 16)
  (usual, drive) = any_trip(seed)
  gap_tooth = rng.below(11)
  bus = Bus { ..usual, order: orders[0], teeth, missing: 1, gap_tooth, tooth_error: 0.0 }
  (run, layout) = (bus.log(bus.drive(drive, one_with(1, :misses_steadily))), bus.layout())
  (cycles, coast) = (run.cycles(), bus.coast())
  course = Course(run, cycles, layout.cycle_teeth)
  seen = mean_raw_cycle(course, course.batches(30), layout)
  bare = calibrate(bus.log(unmarked(coast, rng.below(50))), layout).calibration
  aligned = turned_to(bare, seen, run.first_gap_tooth(cycles), layout)

  // Noise may pass for a trace of a leak, but not for a sixtieth of the least push that's judged.
  expect F64(aligned.misfit) < aligned.drag / 3.0 / 60.0

  marked = calibrate(bus.log(coast), layout).calibration
  for tooth, energy in marked.compression() {
    expect (aligned.compression()[tooth] - energy).abs() < 0.1 * filters.peak(marked.compression())
  }
}

test "a gap lines up even a coarse, perfect wheel" (seed: u32) {
  check_coarse_gap(seed, each(12, 24))
}

test "a gap lines up a coarse wheel, whether or not that wheel then gets a verdict" {
  check_coarse_gap(each(1472, 12806, 1049576, 3637281935), each(12, 24))
}

fn check_wrong_coast(seed: u32) {
  (bus, drive) = any_trip(seed)
  other = Bus { ..bus, seed: Int(seed) + 1 }
  findings = study(bus, bus.drive(drive, all_sound), other.coast())
  expect findings.healths is none or faults_in(findings) == []
}

test "another bus's coast doesn't get a healthy cylinder blamed" (seed: u32) {
  check_wrong_coast(seed)
}

test "a coast from a wheel that's only a little different gets no healthy cylinder blamed" {
  check_wrong_coast(4115720445)
}
