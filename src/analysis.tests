// Tests of the whole analysis. Those of revs and of upsets have files of their own.
import random
import ./census { WrongOrder }
import ./cylinders { Band, Verdict }
import ./recording { Recording }
import ./report
import ./simulator {
  Bus, Drive, add_tooth, all_sound, lose_tooth, one_at, one_with, order_of, rewrite, unmarked,
}
import ./studies { expect_counted_in, expect_only_in, faults_in, health_of, study }
import ./trips { any_trip, orders }

// Verdicts
// --------

test "the faulty cylinder is found, and no other is blamed" (seed: u32, fault: Verdict) {
  (bus, drive) = any_trip(seed)
  faulty = 1 + Int(seed) % bus.order.size
  findings = study(bus, bus.drive(drive, one_with(faulty, fault)), bus.coast())
  expect findings.firings == 30 * bus.order.size
  expect_counted_in(findings, faulty, fault)
  if fault is :steadily_weak {
    expect (health_of(findings, faulty).share - 0.7 / (F32(bus.order.size) - 0.3)).abs() < 0.01
  }
}

test "two faults side by side are told apart, at idle" {
  bus = Bus { jitter_micros: 0.3 }
  slow = Drive { from_rpm: 600.0, to_rpm: 600.0, joules: 230.0 }
  run = bus.drive(slow, (_, cylinder) => match cylinder {
    5 => 0.0
    3 => 0.75
    else => 1.0
  })

  findings = study(bus, run, bus.coast())
  expect faults_in(findings) == [:misses_steadily, :steadily_weak]
  expect health_of(findings, 5).verdict == :misses_steadily
    and health_of(findings, 3).verdict == :steadily_weak
}

test "the coarsest wheel isn't taken for a mismatch" {
  order = orders[each(0..4)]
  bus = Bus { order, teeth: 3 * order.size, marker_degrees: each(0.0, 7.0, 14.0) }
  findings = study(bus, bus.drive(Drive {}, one_with(3, :misses_steadily)), bus.coast())
  expect_only_in(findings, 3, :misses_steadily)
}

test "misses are found under a turbo's boost" {
  intake_bar = each(1.5, 2.0, 2.8)
  bus = Bus { intake_bar }
  drive = Drive { from_rpm: 1500.0, to_rpm: 1500.0, joules: 1100.0 * intake_bar }
  findings = study(bus, bus.drive(drive, one_with(3, :misses_occasionally)), Bus {}.coast())
  expect_counted_in(findings, 3, :misses_occasionally)
}

// With a quiet sensor, so that noise is no excuse.
fn any_quiet_trip(seed: u32) -> (Bus, Drive) {
  (bus, drive) = any_trip(seed)
  (Bus { ..bus, jitter_micros: 0.01 }, Drive { ..drive, cycles: 60 })
}

test "a cylinder that fails in three firings or more, by any amount over a third, is never ok" (
  seed: u32,
) {
  var rng = random.stream(seed, 5), cycles = List.filled_by(56, i => 2 + i)
  (bus, drive) = any_quiet_trip(seed)
  rng.shuffle(edit cycles)
  (faulty, failing) = (1 + rng.below(bus.order.size), cycles[..rng.between(3, 20)])
  strength = 0.66 * (1.0 - rng.float().powi(2))
  run = bus.drive(drive, one_at(faulty, strength, cycles: failing))
  findings = study(bus, run, bus.coast())
  expect health_of(findings, faulty).verdict != :healthy and faults_in(findings).size == 1
}

test "a cylinder that gets too much fuel now and then makes no other sometimes weak" (seed: u32) {
  var rng = random.stream(seed, 9)
  (usual, drive) = any_quiet_trip(seed)
  bus = Bus { ..usual, order: order_of(each(2, 3, 4, 6)) }
  fuels = List.filled_by(64, cycle => if cycle % 12 < 4 { 1.3 + 0.3 * rng.float() } else { 1.0 })
  run = bus.drive(drive, (cycle, cylinder) => if cylinder == 1 { fuels[cycle + 2] } else { 1.0 })
  expect not faults_in(study(bus, run, bus.coast())).has(:sometimes_weak)
}

test "a coast, or a very noisy recording, gets no verdict" {
  bus = Bus {}
  expect study(bus, bus.coast(30), bus.coast()).healths is none
  noisy = Bus { jitter_micros: 20.0 }.drive(Drive {}, all_sound)
  expect study(bus, noisy, bus.coast()).healths is none
}

// Speeds
// ------

test "misses are reported at the speeds where they happened" {
  bus = Bus {}
  drive = Drive { cycles: 60, from_rpm: 700.0, to_rpm: 1900.0 }
  run = bus.drive(drive, one_at(6, 0.0, cycles: [9, 50]))
  bands = health_of(study(bus, run, bus.coast()), 6).bands.filter(band => band.missed > 0)
  expect bands.map(band => band.missed) == [1, 1]
  for i, cycle in [9, 50] {
    rpm = 120.0e6 / run.times[120 * cycle..120 * (cycle + 1)].sum()
    expect F32(bands[i].from_rpm) <= rpm < F32(bands[i].from_rpm + 100)
  }
}

// Firings fail at known cycles and speeds, on each side of discarded cycles and batches' ends.
fn check_speeds(seed: u32, model: Bus, strength: F64, count: fn(Band) -> Size) {
  var rng = random.new(seed)
  order = orders[rng.below(orders.size)]
  bus = Bus { ..model, order, teeth: 30 }
  phase = rng.below(4)
  missing = List.filled_by(160, cycle => {
    if 2 <= cycle < 158 and cycle % 4 == phase { order[rng.below(order.size)] } else { 0 }
  })

  whole = bus.drive(Drive { cycles: 160, from_rpm: 900.0, to_rpm: 1800.0 }, (cycle, cylinder) => {
    if missing.get(cycle) == cylinder { strength } else { 1.0 }
  })

  run = lose_tooth(whole, 60 * (4 * rng.between(1, 30) + phase + 2) + 30)
  findings = study(bus, run, bus.coast(), batch_teeth: 1)
  expect findings.firings == 159 * order.size
  for place, cylinder in order {
    var speeds = List<F32>(), bands = List<F32>()
    for cycle, missed in missing {
      middle = 60 * cycle + (60 * place + 30) / order.size
      if missed == cylinder {
        speeds.push(120.0e6 / whole.times[middle - 30..middle + 30].sum())
      }
    }

    for band in health_of(findings, cylinder).bands {
      bands.grow_by(count(band), F32(band.from_rpm))
    }

    expect bands.size == speeds.size

    // These are means over time and the program's are over teeth, so they differ a little.
    for i, rpm in speeds.sorted_by(speed => speed) {
      expect bands[i] - 3.0 <= rpm < bands[i] + 103.0
    }
  }
}

test "each miss is reported for its own cylinder, at its own speed" (seed: u32) {
  check_speeds(seed, Bus {}, 0.0, band => band.missed)
}

test "each low firing is reported for its own cylinder, at its own speed" (seed: u32) {
  check_speeds(seed, Bus { jitter_micros: 0.01 }, 0.66, band => band.low)
}

// Damaged recordings
// ------------------

test "glitches cost their cycles, and don't move the blame" {
  bus = Bus {}
  var run = bus.drive(Drive {}, one_at(2, 0.7))
  run = lose_tooth(add_tooth(run, 30 * 120 + 70, 0.5), 30 * 120 + 10)
  run = lose_tooth(add_tooth(run, 12 * 120 + 5, 0.1), 10 * 120 + 50)
  findings = study(bus, run, lose_tooth(bus.coast(), 1000))
  expect findings.cycles.wrong_count == 2 and findings.cycles.irregular == 1
  expect findings.firings == 37 * 6
  expect_only_in(findings, 2, :steadily_weak)
}

test "two logs in one file don't make a miss where they meet" {
  (bus, rpm) = (Bus {}, each(981.0, 983.0, 985.0))
  var run = bus.drive(Drive { joules: 300.0 }, all_sound)
  run.append(bus.drive(Drive { from_rpm: rpm, to_rpm: rpm, joules: 300.0 }, all_sound))
  findings = study(bus, run, bus.coast())
  expect findings.cycles.wrong_count == 1 and faults_in(findings) == []
}

test "one wrong time, too slight to discard its cycle, isn't a miss" (tooth: u8) {
  bus = Bus {}
  factor = each(F32(0.7), F32(0.95), F32(1.03), F32(1.3))
  run = rewrite(bus.drive(Drive {}, all_sound), (at, time) => {
    [if at == 2000 + Int(tooth) { factor * time } else { time }]
  })

  expect faults_in(study(bus, run, bus.coast())) == []
}

type Damage =
  | lost(at: u16)
  | replaced(at: u16, micros: u32)
  | cut_short(at: u16)
  | scaled(power: i8)
  | bulge(at: u16, height: u8, is_faster: Bool)  // Wild, but too smooth to be discarded.
  | no_marker

fn damaged(take recording: Recording, damages: [Damage]) -> Recording {
  for damage in damages.first_items(3) {
    if damage is :no_marker { recording = unmarked(recording, 0) }
    size = recording.times.size
    recording = rewrite(recording, (i, time) => match damage {
      :lost(at) if i == Int(at) % size => []
      :replaced(at, micros) if i == Int(at) % size => [F32(micros)]
      :cut_short(at) if i >= at => []
      :scaled(power) => [min(time * F32(1.2).powi(power), 1.0e12)]
      :bulge(at, height, is_faster) => {
        steps = max(Int(height) / 4 - (i - Int(at) % size).abs(), 0)
        [min(time * F32(1.4).powi(if is_faster { -steps } else { steps }), 1.0e12)]
      }
      else => [time]
    })
  }

  recording
}

test "a damaged recording is refused, or has all its firings counted" (
  damages: List<Damage>,
  is_coast: Bool,
) {
  bus = Bus { teeth: 24 }
  var run = bus.drive(Drive { cycles: 24 }, all_sound), coast = bus.coast()
  if is_coast { coast = damaged(coast, damages) } else { run = damaged(run, damages) }
  findings = study(bus, run, coast) catch e {
    expect e is not WrongOrder(_)
    return
  }

  expect not report.text(findings).lower_ascii().contains("nan")
  expect findings.firings == 6 * findings.cycles.valid
  if findings.healths is some(healths) {
    expect healths.sum(health => health.judged) + findings.unjudged.sum(((_, count)) => count)
      == findings.firings
  }
}

// Dividing the work
// -----------------

// The noise comes and goes, so that each firing's neighbors decide whether it's judged.
fn patchy_trip(seed: u32) -> (Bus, Recording) {
  var rng = random.new(seed)
  bus = Bus { order: orders[rng.below(4)], teeth: 24 }
  var run = bus.drive(Drive { cycles: 200, to_rpm: 1500.0 }, (cycle, cylinder) => {
    if cylinder == 2 and cycle % 7 == 0 { 0.0 } else { 1.0 }
  })

  jitters = List.filled_by(run.times.size / 300 + 1, _ => F32(8.0 * rng.float().powi(4)))
  noise = run.times.map(_ => F32(rng.normal()))
  run = rewrite(run, (at, time) => [time + jitters[at / 300] * noise[at]])
  for part in 0..4 { run = lose_tooth(run, 2300 * part + rng.below(2300)) }
  (bus, run)
}

test "the findings are the same in small batches" (seed: u32, has_marker: Bool) {
  (bus, marked) = patchy_trip(seed)
  run = if has_marker { marked } else { unmarked(marked, 5) }
  expect study(bus, run, bus.coast(), batch_teeth: 1) == study(bus, run, bus.coast())
}

test "a patchy trip gets a verdict, unless its noise leaves too few firings" {
  (seed, has_verdict) = each((u32(1), true), (u32(2), true), (u32(8), false))
  (bus, run) = patchy_trip(seed)
  findings = study(bus, run, bus.coast())
  expect (findings.healths is not none) == has_verdict
  expect study(bus, run, bus.coast(), batch_teeth: 1) == findings
}

test "a batch is judged the same in small chunks" (seed: u32) {
  (bus, run) = patchy_trip(seed)
  (log, layout) = (bus.log(run), bus.layout())
  (cycles, calibration) = (log.cycles(), calibrate(bus.log(bus.coast()), layout).calibration)
  course = Course(log, cycles, layout.cycle_teeth)
  all = CycleRange { first: 0, end: cycles.valid }
  meter = Meter(course, [all], calibration, layout)
  expect judge_batch(all, 1, cycles.valid, meter, calibration, layout).healths()
    == judge_batch(all, 1000, cycles.valid, meter, calibration, layout).healths()
}
