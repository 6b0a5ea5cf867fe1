import random
import ./calibration { fit_coast }
import ./recording { Recording }
import ./simulator { Bus }

const twin = Bus { order: [1, 2], teeth: 6 }

// A cycle that's `lost` lacks a tooth. In one that's `stuck`, a tooth ignores the speed.
type Flaw = sound | lost | stuck
data Cycle { rpm: F64, flaw: Flaw = :sound }

fn held(rpm: F64, count: Size) -> List<Cycle> { List.filled(count, Cycle { rpm }) }

// Each loss is the same.
fn falling(from: F64, to: F64, count: Size, flaw: Flaw = :sound) -> List<Cycle> {
  loss = (from * from - to * to) / F64(count - 1)
  List.filled_by(count, i => Cycle { rpm: (from * from - F64(i) * loss).sqrt(), flaw })
}

// Its slowdown goes on for a cycle past those that are asked for. It has some idle on each side.
fn rev(from: F64, to: F64, count: Size, flaw: Flaw = :sound) -> List<Cycle> {
  last = (to * to - (from * from - to * to) / F64(count - 1)).sqrt()
  held(500.0, 1) + falling(from, to, count, flaw) + held(last, 2) + held(500.0, 1)
}

fn recorded(trip: [Cycle]) -> Recording {
  var logged = Recording()
  logged.add_marker()
  for cycle in trip {
    mean = (1.0e7 / cycle.rpm).round()
    swing = if cycle.flaw is :stuck { 7500.0 - mean } else { 0.0 }
    for tooth in Int(cycle.flaw is :lost)..12 {
      logged.add_time(F32(mean + (swing * (math.tau * F64(tooth) / 12.0).cos()).round()))
    }

    logged.add_marker()
  }

  logged
}

fn search(trip: [Cycle], batch_cycles: Size = 7) -> Place? {
  log = twin.log(recorded(trip))
  cycles = log.cycles()
  course = Course(log, cycles, 12)
  (place, _) = find_best(course, course.batches(batch_cycles), twin.layout()) catch _ {
    return none
  }

  place
}

// The coast's first and last valid cycles, from 1.
fn best_of(trip: [Cycle]) -> (Int, Int)? {
  search(trip).map(place => (place.cycles.first + 1, place.cycles.end))
}

test "the greatest ratio wins, over a longer coast or a greater fall" {
  trip = rev(2400.0, 1200.0, 30) + rev(1700.0, 800.0, 20) + rev(2000.0, 1000.0, 20)
  expect best_of(trip) == (36, 55)
}

test "a tie between coasts goes to the earliest" {
  (first, second) = each((2000.0, 2000.0), (2000.0, 2500.0), (2500.0, 2000.0))
  expect best_of(rev(first, first / 2.0, 20) + rev(second, second / 2.0, 25)) == (2, 21)
}

test "a slowdown that would be refused alone gives way to the next best" {
  refused = each(rev(2200.0, 800.0, 9), rev(2200.0, 900.0, 20, :stuck))
  expect best_of(refused) is none
  expect best_of(rev(1800.0, 1000.0, 10) + refused) == (2, 11)
}

test "a third of the speed has to go between the middles of the first step and the last" {
  expect best_of(rev(1520.0, 1000.0, 12)) is none
  expect best_of(rev(1600.0, 1000.0, 12)) == (2, 13)
}

test "a discarded cycle ends a coast, even if the speeds run on, and isn't numbered" {
  var trip = rev(2200.0, 800.0, 30)
  trip.insert(11, Cycle { rpm: 1900.0, flaw: :lost })
  expect best_of(trip) == (12, 31)
}

test "the last cycle is left out before the slowdowns are ranked" {
  (short, long) = (falling(2200.0, 1000.0, 12), falling(2000.0, 1000.0, 30))
  expect best_of([short, long].flat_map(fall => held(500.0, 1) + fall + held(500.0, 1))) == (16, 44)
}

test "a slowdown that's only long or wide enough with its last cycle isn't a coast" {
  fall = each(falling(1800.0, 1000.0, 10), falling(1600.0, 1000.0, 12))
  expect best_of(held(500.0, 1) + fall + held(500.0, 1)) is none
}

test "a slowdown's last cycle is the first of the 20 in which the engine has to be slow again" {
  (waited, expected) = each((18, some((2, 20))), (19, none))
  trip = held(500.0, 1) + falling(2000.0, 1100.0, 20) + held(1100.0, waited) + held(500.0, 1)
  expect best_of(trip) == expected
}

// The rules under "What counts as a coast" in README.md, word for word. `valid` has each valid
// cycle's place in the trip, and its time.
data Model { trip: List<Cycle>, valid: List<(Int, F64)> }

fn Model.new(trip: [Cycle]) -> Model {
  var valid = List<(Int, F64)>()
  for at, cycle in trip {
    alone = recorded([cycle])
    if twin.log(alone).cycles().valid == 1 { valid.push((at, alone.times.sum(time => F64(time)))) }
  }

  Model { trip, valid }
}

fn Model.speed(self, i: Int) -> F64 { 2.0 * 60.0e6 / @valid[i].1 }

fn Model.is_slowing(self, first: Int, last: Int) -> Bool {
  if first < 0 or last >= @valid.size or @valid[last].0 - @valid[first].0 != last - first {
    return false
  }

  losses =
    List.filled_by(last - first, i => @speed(first + i).powi(2) - @speed(first + i + 1).powi(2))
  for i, loss in losses {
    if loss <= 0.0 or (i > 0 and (loss - losses[i - 1]).abs() > losses[i - 1] / 10.0) {
      return false
    }
  }

  true
}

fn Model.is_coast(self, first: Int, last: Int) -> Bool {
  // The slowdown has one more cycle, which is left out.
  if not @is_slowing(first, last + 1) { return false }
  if @is_slowing(first - 1, last + 1) or @is_slowing(first, last + 2) { return false }
  slow = List.filled_by(@valid.size, i => i).filter(i => @speed(i) < @speed(first) / 2.0)
  seconds = @valid[first..=last].sum(cycle => cycle.1) / 1.0e6
  slow.any(i => first - 100 <= i < first)
    and slow.any(i => last < i <= last + 20)
    and @speed(first) - @speed(last) >= 200.0 * seconds
    and is_accepted(recorded(@trip[@valid[first].0..=@valid[last].0]))
}

fn is_accepted(alone: Recording) -> Bool {
  _ = fit_coast(twin, alone) catch _ { return false }
  true
}

fn Model.best(self) -> Place? {
  var best: Place? = none
  for first in 0..@valid.size {
    for last in first + 1..@valid.size {
      if not @is_slowing(first, last) { break }
      (from_rpm, to_rpm) = (@speed(first), @speed(last))
      if best is some(other) and other.from_rpm / other.to_rpm >= from_rpm / to_rpm { continue }
      if @is_coast(first, last) {
        best = Place { cycles: CycleRange { first, end: last + 1 }, from_rpm, to_rpm }
      }
    }
  }

  best
}

// Its slowdowns are on both sides of each rule, and some run straight into the next.
fn any_trip(seed: u32) -> List<Cycle> {
  var rng = random.new(seed), trip = List<Cycle>()
  for _ in 0..rng.between(1, 5) {
    (top, bottom) = (1300.0 + 1000.0 * rng.float(), 850.0 + 300.0 * rng.float())
    trip += held(600.0, rng.below(4)) + held(top, [0, 5, rng.between(97, 103)][rng.below(3)])
    trip += falling(
      top,
      bottom,
      rng.between(8, 50),
      if rng.below(6) == 0 { :stuck } else { :sound },
    )
    trip += held(bottom, [0, 1, rng.between(17, 23)][rng.below(3)])
    trip += falling(bottom, 600.0, rng.between(2, 14))[1..]
  }

  noise = 0.004 * rng.float().powi(3)
  for edit cycle in trip {
    cycle.rpm *= 1.0 + noise * rng.float()
    if rng.below(80) == 0 { cycle.flaw = :lost }
  }

  trip
}

test "the search agrees with a plain reading of the rules" (seed: u32, batch_cycles: u8) {
  trip = any_trip(seed)
  expect search(trip, Int(batch_cycles) + 1) == Model(trip).best()
}

test "the search agrees with the rules if a stuck tooth gets some cycles discarded" {
  trip = any_trip(4032140296)
  expect search(trip) == Model(trip).best()
}

test "a cycle's whole time isn't rounded" (ticks: List<u16>) {
  times = ticks.map(count => F32(count) / 10.0)
  expect whole_time(times) == times.sum(time => F64(time))
}
