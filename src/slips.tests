import random
import ./analysis { Findings }
import ./census { WrongOrder }
import ./cylinders { Verdict }
import ./simulator {
  Bus, Drive, all_sound, cut_out, drop_line, move_markers, one_with, order_of, rev_to, rewrite,
  unmarked,
}
import ./studies { are_alike, expect_only, faults_in, healths_in, study }
import ./trips { any_trip }

// A bus whose teeth can show a slip. If its wheel has a gap, the rest may be perfect.
fn any_bus_for_slips(seed: u32, edit rng: random.Rng) -> Bus {
  (usual, _) = any_trip(seed)
  missing = [0, 0, 1, 2][rng.below(4)]
  tooth_error = if missing == 0 { 0.002 + usual.tooth_error } else { 0.005 * rng.float().powi(4) }
  Bus { ..usual, tooth_error, missing, gap_tooth: rng.below(usual.teeth - 2) }
}

fn Findings.mismatched(self) -> Int {
  @unjudged.sum(((doubt, count)) => if doubt is :mismatched { count } else { 0 })
}

fn check_moved_marker(seed: u32, fault: Verdict, has_coast: Bool) {
  var rng = random.stream(seed, 14)
  bus = any_bus_for_slips(seed, edit rng)
  teeth = 2 * bus.wheel().logged_teeth()
  run = bus.in_neutral(rev_to(2200.0) + List.filled(60, 700.0), one_with(1, fault))

  // It moves after the coast, and may move back.
  (first, lines) = (rng.between(100, 150), [-3, -2, -1, 1, 2, 3][rng.below(6)])
  end = rng.between(first + 2, 200)
  var moved = move_markers(cut_out(run, 0, 164 * teeth + 5), first, lines)
  if end < 165 { moved = move_markers(moved, end, -lines) }
  spoiled = rewrite(moved, (at, time) => {
    is_chosen = at % teeth == 20 and first <= at / teeth < min(end - 1, 164)
    [if is_chosen { 0.0 } else { time }]
  })

  coast = if has_coast { some(bus.coast()) } else { none }
  (findings, discarded) = (study(bus, moved, coast), study(bus, spoiled, coast))
  expect findings.healths == discarded.healths and findings.naming == discarded.naming
  expect findings.firings == findings.cycles.valid * bus.order.size
  expect findings.mismatched() - discarded.mismatched() == findings.firings - discarded.firings

  // A coarse wheel's gap may leave too much error for a verdict, even if the marker stays put.
  unmoved = study(bus, run, coast)
  if unmoved.mismatched() == 0 { expect faults_in(findings) == faults_in(unmoved) }
}

test "however the marker moves, the cycles that are out of step might as well be discarded" (
  seed: u32,
  fault: Verdict,
  has_coast: Bool,
) {
  check_moved_marker(seed, fault, has_coast)
}

test "a moved marker sets its cycles aside on a wheel that's too coarse for its gap" {
  check_moved_marker(1000, :misses_steadily, has_coast: false)
}

test "if every cycle is out of step, there's no verdict, but the order is still checked" {
  run = move_markers(Bus {}.drive(Drive {}, all_sound), 0, 1)
  findings = study(Bus {}, run, Bus {}.coast())
  expect findings.healths is none and findings.mismatched() == 39 * 6
  expect study(Bus { order: order_of(4) }, run, Bus {}.coast()) fails WrongOrder { found: 6 }
}

test "with no marker in one recording, a slip anywhere leaves just the true fault" (
  seed: u32,
  fault: Verdict,
  has_marker: Bool,
) {
  var rng = random.stream(seed, 15)
  (bus, (_, drive)) = (any_bus_for_slips(seed, edit rng), any_trip(seed))
  teeth = 2 * bus.wheel().logged_teeth()

  // The fault shows in the first 30 cycles, or in all of them.
  is_steady = fault is not :sometimes_weak | :misses_occasionally
  cycle = rng.between(if is_steady { 1 } else { 45 }, 78)
  run = bus.drive(Drive { ..drive, cycles: 80 }, one_with(1, fault))
  coast = bus.coast()
  (clean, findings) = if has_marker {
    bare = unmarked(coast, rng.below(200))
    (study(bus, run, bare), study(bus, move_markers(run, cycle, -1), bare))
  } else {
    bare = unmarked(run, 0)
    (study(bus, bare, coast), study(bus, drop_line(bare, cycle * teeth + rng.below(teeth)), coast))
  }

  expect are_alike(healths_in(findings), healths_in(clean))
}

fn check_lost_turn(seed: u32) {
  var rng = random.stream(seed, 17)
  (bus, lines) = (Bus { teeth: 24, seed }, [1, 2, 3][rng.below(3)])
  run = bus.drive(Drive { cycles: 200 }, one_with(1 + rng.below(6), :misses_steadily))

  // From the 45th cycle on, every fifth loses some lines, until a whole turn has gone.
  lossy = rewrite(unmarked(run, 0), (at, time) => {
    is_lost = 45 <= at / 48 < 45 + 5 * 24 / lines and at % (5 * 48) < lines
    if is_lost { [] } else { [time] }
  })

  expect_only(study(bus, lossy, bus.coast()), :misses_steadily)
}

test "lost lines that add up to a turn don't get the opposite cylinder blamed" (seed: u32) {
  check_lost_turn(seed)
}

test "lost lines still add up to a turn if both of the cycles that are compared have a slip" {
  check_lost_turn(249999038)
}
