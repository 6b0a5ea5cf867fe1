// Tests of a single recording, whose coast has to be found in a rev.
import random
import ./analysis { calibrate }
import ./cycles { CycleRange }
import ./cylinders { Verdict }
import ./report
import ./simulator { Bus, all_sound, cut_out, lose_tooth, one_with, rev_to, rewrite, unmarked }
import ./studies { expect_only, expect_only_in, faults_in, health_of, study }
import ./trips { any_trip, any_two_revs, orders }

fn check_revs(seed: u32, fault: Verdict, has_marker: Bool) {
  var rng = random.stream(seed, 9)
  (bus, _) = any_trip(seed)
  faulty = 1 + rng.below(bus.order.size)
  run = bus.in_neutral(any_two_revs(edit rng), one_with(faulty, fault))
  findings = study(bus, if has_marker { run } else { unmarked(run, rng.below(200)) })
  expect_only(findings, fault)
  if has_marker { expect_only_in(findings, faulty, fault) }
}

test "a rev is enough to find the faulty cylinder, and blames no other" (
  seed: u32,
  fault: Verdict,
  has_marker: Bool,
) {
  check_revs(seed, fault, has_marker)
}

test "a rev finds the faulty cylinder if the fuel is easing back in as the coast ends" {
  check_revs(1_000_000_000, each(Verdict.all), has_marker: true)
}

test "a rev blames no cylinder if the fuel jumps back in the last firing of the slowdown" {
  bus = Bus { order: orders[3], teeth: 36, marker_degrees: 605.0 }
  run = bus.rev_with_jump(1800.0, 19.7, all_sound)
  expect faults_in(study(bus, run)) == []
}

test "whenever the fuel comes back, a rev measures as a clean coast does" (
  seed: u32,
  fault: Verdict,
) {
  var rng = random.stream(seed, 12)
  (bus, _) = any_trip(seed)
  faulty = 1 + rng.below(bus.order.size)

  // The coast is long enough to cover the idle. The fuel is back at any firing, or a cycle's last.
  cut_cycles = F64(rng.between(35, 37)) - bus.marker_degrees / 720.0
  for early in [rng.float(), 1.0 / F64(bus.order.size)] {
    run = bus.rev_with_jump(2200.0, cut_cycles - early, one_with(faulty, fault))
    (findings, clean) = (study(bus, run), study(bus, run, bus.coast()))
    expect_only_in(findings, faulty, fault)
    for cylinder in bus.order {
      expect (health_of(findings, cylinder).strength - health_of(clean, cylinder).strength).abs()
        < 0.05
    }
  }
}

fn check_cut_out(seed: u32, fault: Verdict, has_gap: Bool) {
  var rng = random.stream(seed, 10)
  var bus = any_trip(seed).0
  pedal = any_two_revs(edit rng)
  if has_gap {
    bus.missing = 2
    bus.gap_tooth = [0, rng.below(bus.teeth - 2), bus.teeth - 3][rng.below(3)]
  }

  var run = bus.in_neutral(pedal, one_with(1, fault))
  run = lose_tooth(run, rng.below(run.times.size - 1))
  findings = study(bus, run, batch_teeth: rng.between(1, 30_000))
  some(coast) = findings.coast else panic("it was searched for")

  // Which marker begins each valid cycle. A lost tooth moves them by far less than a turn.
  valid =
    findings.cycles.spans(2 * bus.teeth).map(span => (span.start + bus.teeth) / (2 * bus.teeth))
  (first, last) = (valid[coast.cycles.first], valid[coast.cycles.end - 1])
  alone = cut_out(run, run.markers[first], run.markers[last + 1])
  own = bus.log(alone).cycles()
  expect own.valid == coast.cycles.end - coast.cycles.first and own.stretches.size == 1
  expect report.text(findings).cut('\n').1 == report.text(study(bus, run, alone))
}

test "after the Coast line, a report is what the coast's cycles give once they're cut out" (
  seed: u32,
  fault: Verdict,
  has_gap: Bool,
) {
  check_cut_out(seed, fault, has_gap)
}

test "a cut-out coast gives the same report if a tooth that's lost at a marker costs two cycles" {
  check_cut_out(65024, :steadily_weak, has_gap: true)
  check_cut_out(2937224939, :misses_steadily, has_gap: true)
}

test "a coast is fitted as if cut out, when its first gap is only known by the time before it" {
  bus = Bus { missing: 2, gap_tooth: 0 }
  even = bus.in_neutral(rev_to(2200.0), all_sound)
  run = rewrite(even, (at, time) => [if at % 58 == 1 { 0.75 * time } else { time }])
  (log, alone) = (bus.log(run), bus.log(cut_out(run, 56 * 116, 89 * 116)))
  expect alone.cycles().wrong_count == 1

  searched = calibrate(log, bus.layout())
  expect searched.place?.cycles == CycleRange { first: 55, end: 88 }  // The run lost its first too.
  expect searched.calibration == calibrate(alone, bus.layout()).calibration
}
