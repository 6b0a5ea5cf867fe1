import random
import ./cylinders { Verdict }
import ./simulator { Bus, Drive, all_sound, one_with, order_of, unmarked }
import ./studies { faults_in, study }
import ./trips { any_trip, any_two_revs }

const cylinder_counts: List<Size> = [2, 3, 4, 5, 6, 8, 10, 12]

// Whether the model's recordings are refused, given an order with that many cylinders. Its wheel
// may have a gap, either recording may have no marker, and any of its cylinders may be weak or
// dead. `boost` multiplies the intake's pressure while it drives.
fn is_refused(
  model: Bus,
  drive: Drive,
  count: Size,
  edit rng: random.Rng,
  boost: F64 = 1.0,
) -> Bool {
  strengths = List.filled_by(model.order.size + 1, _ => [1.0, 1.0, 0.0, rng.float()][rng.below(4)])
  lost = 1.0 - strengths[1..].sum() / F64(model.order.size)
  missing = if rng.below(3) == 0 { 2 } else { 0 }
  bus = Bus { ..model, missing, gap_tooth: rng.below(model.teeth - 2) }
  boosted = Bus { ..bus, intake_bar: bus.intake_bar * boost }
  run = boosted.drive_against(drive, (_, cylinder) => strengths[cylinder], _ => -lost)
  logged = [run, bus.coast()].map(marked => {
    if rng.below(3) == 0 { unmarked(marked, rng.below(50)) } else { marked }
  })

  supposed = Bus { ..bus, order: order_of(count), marker_degrees: 0.0 }
  _ = study(supposed, logged[0], logged[1]) catch e {
    expect e is WrongOrder(wrong) and wrong.found == bus.order.size
    return true
  }

  false
}

// One cylinder may have lost any part of its compression.
fn with_cylinders(bus: Bus, count: Size, edit rng: random.Rng) -> Bus {
  var leaks = List.filled(count, 0.0)
  leaks[rng.below(count)] = (3.0 * rng.float() - 1.0).clamp(0.0, 1.0)
  Bus { ..bus, order: order_of(count), leaks }
}

test "an order of the wrong length is refused" (seed: u32) {
  var rng = random.stream(seed, 7), counts = copy cylinder_counts
  rng.shuffle(edit counts)
  (usual, drive) = any_trip(seed)
  var bus = with_cylinders(Bus { ..usual, teeth: usual.teeth + 6 }, counts[0], edit rng)
  if counts[0] < 4 { bus.leaks = [] }  // A leak leaves too few others to count by.
  expect is_refused(bus, drive, counts[1], edit rng)
}

// The coast may have as little compression as a throttled engine's, or none.
test "the right order is never refused" (seed: u32) {
  var rng = random.stream(seed, 8)
  (usual, drive) = any_trip(seed)
  count = cylinder_counts[rng.below(cylinder_counts.size)]
  model = Bus {
    ..usual,
    teeth: max(3 * count, 12) + [0, rng.below(90)][rng.below(2)],
    tooth_error: usual.tooth_error * rng.float().powi(4),
    off_center: 0.003 * rng.float(),
    jitter_micros: 10.0 * rng.float().powi(4),
    intake_bar: [0.0, 0.2, 1.0, 1.0][rng.below(4)],
  }

  bus = with_cylinders(model, count, edit rng)
  boost = 1.0 + rng.float()
  expect not is_refused(bus, drive, count, edit rng, boost)
}

test "the right order isn't refused for a single recording" (seed: u32, has_marker: Bool) {
  var rng = random.stream(seed, 11)
  (usual, _) = any_trip(seed)
  count = cylinder_counts[rng.below(cylinder_counts.size)]
  model = Bus {
    ..usual,
    teeth: max(3 * count, 12) + [0, rng.below(90)][rng.below(2)],
    off_center: 0.003 * rng.float(),
    jitter_micros: 3.0 * rng.float().powi(4),
    intake_bar: [0.0, 0.2, 1.0, 1.0][rng.below(4)],
  }

  bus = with_cylinders(model, count, edit rng)
  dead = rng.below(count + 1)  // If it's 0, none is.
  run = bus.in_neutral(any_two_revs(edit rng), one_with(dead, :misses_steadily))
  expect study(bus, if has_marker { run } else { unmarked(run, rng.below(50)) }) succeeds
}

test "the right order isn't refused if every other cylinder leaks, or is dead" {
  bus = Bus { order: order_of(each(4, 6, 8)) }
  leaky = Bus { ..bus, leaks: bus.order.map(cylinder => 0.6 * F64(cylinder % 2)) }
  model = each(bus, leaky)
  run = model.drive_against(Drive {}, (_, cylinder) => F64(1 - cylinder % 2), _ => -0.5)
  expect faults_in(study(model, run, model.coast())).size == bus.order.size / 2
}

test "a six's order isn't refused for the coast of a four" {
  run = Bus {}.drive(Drive {}, all_sound)
  expect study(Bus {}, run, Bus { order: order_of(4), seed: 2 }.coast()).healths is none
}

test "with no compression to count, the pushes are counted, if dead cylinders couldn't explain them" {
  bus = Bus { intake_bar: 0.0 }
  run = bus.drive(Drive {}, one_with(3, each(Verdict.all)))
  expect study(Bus { order: order_of(each(4, 5, 8)) }, run, bus.coast()) fails WrongOrder {
    found: 6,
  }

  _ = study(Bus { order: order_of(each(6, 12)) }, run, bus.coast())
}
