// A simulated diesel for the tests. It works from cylinder pressure and the crank's geometry, and
// shares no code or pulse shape with the program.
import math { tau }
import random
import ./cylinders { Verdict }
import ./engine { Layout, Wheel }
import ./log { Log, Packer }
import ./recording { Recording }

const crank_meters = 0.07
const rod_meters = 0.23
const piston_area = 0.0107  // Square meters, which makes 1.5 liters.
const piston_kg = 4.0
const compression_ratio = 17.0
const gamma = 1.35
const flywheel_inertia = 3.0  // kg m²

pub data Bus {
  order: List<Int> = [1, 5, 3, 6, 2, 4],
  teeth: Size = 60,
  missing: Size = 0,         // How many of those the wheel's gap leaves out.
  gap_tooth: Int = 0,        // Where in each turn the gap begins.
  tooth_error: F64 = 0.004,  // How far a tooth is typically misplaced, as a part of their spacing.
  off_center: F64 = 0.0,     // How far the wheel is from the shaft's axis, as a part of its radius.
  jitter_micros: F64 = 0.1,
  marker_degrees: F64 = 0.0,  // How long before the first cylinder's top dead center it comes.
  burn_degrees: F64 = 45.0,
  intake_bar: F64 = 1.0,
  leaks: List<F64> = [],  // The part of its compression that each place in the order has lost.
  seed: Int = 1,
}

pub data Drive {
  cycles: Size = 40,
  from_rpm: F64 = 1000.0,
  to_rpm: F64 = 1000.0,
  joules: F64 = 900.0,  // The work of a healthy firing.
}

// The cylinders from 1 up, in turn.
pub fn order_of(count: Size) -> List<Int> { List.filled_by(count, i => i + 1) }

pub fn Bus.wheel(self) -> Wheel { Wheel { teeth: u32(@teeth), missing: u32(@missing) } }

pub fn Bus.log(self, recording: Recording) -> Log { log_of(recording, @wheel()) }

pub fn Bus.layout(self) -> Layout { Layout { cycle_teeth: 2 * @teeth, cylinders: @order.size } }

// When a firing comes, from the first cylinder's first.
pub fn Bus.cycles_until(self, cycle: Int, cylinder: Int) -> F64 {
  place = @order.find(cylinder) else panic("there's no such cylinder")
  F64(cycle) + F64(place) / F64(@order.size)
}

// How far the piston is below the top.
fn travel(degrees: F64) -> F64 {
  angle = degrees.to_radians()
  rod_height = (rod_meters.powi(2) - (crank_meters * angle.sin()).powi(2)).sqrt()
  crank_meters * (1.0 - angle.cos()) + rod_meters - rod_height
}

fn volume(degrees: F64) -> F64 {
  piston_area * (2.0 * crank_meters / (compression_ratio - 1.0) + travel(degrees))
}

// Wiebe's curve for the part of the fuel that has burned.
fn Bus.burned(self, degrees: F64) -> F64 {
  if degrees < -5.0 {
    0.0
  } else {
    1.0 - (-5.0 * ((degrees + 5.0) / @burn_degrees).powi(2)).exp()
  }
}

// What one cylinder does while one tooth passes.
data Effect { air_joules: F64 = 0.0, fuel_part: F64 = 0.0, inertia: F64 = 0.0 }

// Returns an Effect for each tooth after the marker, for the cylinder at that place in the order.
fn Bus.effects(self, place: Int) -> List<Effect> {
  steps_per_tooth = 4
  steps = 2 * @teeth * steps_per_tooth
  step_degrees = 720.0 / F64(steps)
  top = @marker_degrees + 720.0 * F64(place) / F64(@order.size)
  first = ((top - 180.0) / step_degrees).round().to_int() else panic("the angle is finite")
  var effects = List.filled(2 * @teeth, Effect {}), heat = 0.0, fuel_work = 0.0
  for step in first..first + steps {
    from = F64(step) * step_degrees - top
    (middle, to) = (from + step_degrees / 2.0, from + step_degrees)
    moved = travel(to) - travel(from)
    edit effect = effects[step.floor_mod(steps) / steps_per_tooth]
    effect.inertia += piston_kg * (moved / step_degrees.to_radians()).powi(2) / F64(steps_per_tooth)
    if middle > 180.0 { continue }  // The valves are open.

    air_pressure = 1.0e5 * @intake_bar * ((volume(180.0) / volume(middle)).pow(gamma) - 1.0)
    effect.air_joules += air_pressure * piston_area * moved * (1.0 - (@leaks.get(place) else 0.0))
    heat += (@burned(to) - @burned(from)) * volume(middle).pow(gamma - 1.0)
    work = heat / volume(middle).pow(gamma) * moved
    effect.fuel_part += work
    fuel_work += work
  }

  for edit effect in effects { effect.fuel_part /= fuel_work }
  effects
}

fn energy_at(rpm: F64) -> F64 { 0.5 * flywheel_inertia * (rpm * tau / 60.0).powi(2) }

// The joules that the engine's own friction takes in a cycle.
fn friction(energy: F64) -> F64 {
  2.0 * tau * (80.0 + 0.5 * (2.0 * energy / flywheel_inertia).sqrt())
}

// `fuel` gives the joules for a cycle, a cylinder and the shaft's energy. `drag` gives the joules
// that a cycle would lose, from the cycles done so far and that energy.
fn Bus.record(
  self,
  cycles: Size,
  rpm: F64,
  fuel: fn(Int, Int, F64) -> F64,
  drag: fn(F64, F64) -> F64,
) -> Recording {
  var wheel = random.new(@seed), noise = random.stream(@seed, cycles)
  misplaced = List.filled_by(@teeth, tooth => {
    angle = tau * F64(tooth) / F64(@teeth)
    @tooth_error * wheel.normal() + @off_center * angle.sin() * F64(@teeth) / tau
  })

  effects = List.filled_by(@order.size, place => @effects(place))
  cycle_teeth = 2 * @teeth
  var recording = Recording(), energy = energy_at(rpm), last_jitter = 0.0
  for cycle in 0..cycles {
    recording.add_marker()
    for tooth in 0..cycle_teeth {
      done = F64(cycle) + F64(tooth) / F64(cycle_teeth)
      var gain = -drag(done, energy) / F64(cycle_teeth), inertia = flywheel_inertia
      for place, cylinder in @order {
        top = @marker_degrees / 720.0 + F64(place) / F64(@order.size)
        firing = (done - top).round().to_int() else panic("the angle is finite")
        effect = effects[place][tooth]
        gain += effect.air_joules + effect.fuel_part * fuel(firing, cylinder, energy)
        inertia += effect.inertia
      }

      speed = (2.0 * (energy + gain / 2.0) / inertia).sqrt()
      width = 1.0 + misplaced[(tooth + 1) % @teeth] - misplaced[tooth % @teeth]
      jitter = @jitter_micros * noise.normal()
      recording.add_time(F32(1.0e6 * width * tau / F64(@teeth) / speed + jitter - last_jitter))
      last_jitter = jitter
      energy += gain
    }
  }

  recording.add_marker()
  if @missing == 0 { recording } else { @join_gaps(recording) }
}

// The whole of a gap is logged as one time.
fn Bus.join_gaps(self, recording: Recording) -> Recording {
  rewrite(recording, (at, time) => match at % @teeth - @gap_tooth {
    0 => [recording.times[at..=at + @missing].sum()]
    beyond if 0 < beyond <= @missing => []
    else => [time]
  })
}

// In neutral, with the fuel cut.
pub fn Bus.coast(self, cycles: Size = 36, from_rpm: F64 = 2200.0) -> Recording {
  @coast_against(cycles, from_rpm, _ => 1.0)
}

// `drag` gives the drag as a part of the engine's own friction, from the cycles done so far.
pub fn Bus.coast_against(self, cycles: Size, from_rpm: F64, drag: fn(F64) -> F64) -> Recording {
  @record(cycles, from_rpm, (_, _, _) => 0.0, (done, energy) => friction(energy) * drag(done))
}

// The speed that the pedal asks for in each cycle of a rev, with some idle on each side.
pub fn rev_to(rpm: F64) -> List<F64> {
  List.filled(35, 700.0) + List.filled(21, rpm) + List.filled(49, 700.0)
}

// A governor sets each cycle's fuel, to bring the engine to the speed that the pedal asks for. It
// cuts the fuel well above that speed, and eases it back in.
pub fn Bus.in_neutral(self, pedal: [F64], strength: fn(Int, Int) -> F64) -> Recording {
  var joules = Map<Int, F64>()
  @record(
    pedal.size,
    pedal[0],
    (cycle, cylinder, energy) => {
      wanted = energy_at(pedal[cycle.clamp(0, pedal.size - 1)])
      needed = (friction(wanted) + 0.3 * (wanted - energy)).clamp(0.0, 7200.0)
      joules.get_or_insert(cycle, needed / F64(@order.size)) * strength(cycle, cylinder)
    },
    (_, energy) => friction(energy),
  )
}

// The same for one rev, but when the pedal is let go the fuel is cut for `cut_cycles`, and then all
// of the idle fuel comes back at once.
pub fn Bus.rev_with_jump(
  self,
  rpm: F64,
  cut_cycles: F64,
  strength: fn(Int, Int) -> F64,
) -> Recording {
  var joules = Map<Int, F64>()
  @record(
    130,
    700.0,
    (cycle, cylinder, energy) => {
      wanted = energy_at(if 35 <= cycle < 56 { rpm } else { 700.0 })
      needed = min(friction(wanted) + 0.3 * max(wanted - energy, 0.0), 7200.0)
      fuel = joules.get_or_insert(cycle, needed / F64(@order.size)) * strength(cycle, cylinder)
      if 56.0 <= @cycles_until(cycle, cylinder) < 56.0 + cut_cycles { 0.0 } else { fuel }
    },
    (_, energy) => friction(energy),
  )
}

// `strength` gives the part of a healthy firing's work, for a cycle and a cylinder. The load gives
// way or grows to keep near the speed that's asked for.
pub fn Bus.drive(self, drive: Drive, strength: fn(Int, Int) -> F64) -> Recording {
  @drive_against(drive, strength, _ => 0.0)
}

// `added_load` gives what else takes energy, as a part of a healthy engine's work, from the cycles
// done so far.
pub fn Bus.drive_against(
  self,
  drive: Drive,
  strength: fn(Int, Int) -> F64,
  added_load: fn(F64) -> F64,
) -> Recording {
  start = energy_at(drive.from_rpm)
  climb = (energy_at(drive.to_rpm) - start) / F64(drive.cycles)
  work = drive.joules * F64(@order.size)
  @record(
    drive.cycles,
    drive.from_rpm,
    (cycle, cylinder, _) => drive.joules * strength(cycle, cylinder),
    (done, energy) => work
      - climb
      + 0.3 * (energy - start - climb * done)
      + work * added_load(done),
  )
}

// This and the next two are for the `strength` of a drive or a rev.
pub fn all_sound(_cycle: Int, _cylinder: Int) -> F64 { 1.0 }

// One cylinder has this strength in the cycles that are listed, or else in all of them.
pub fn one_at(faulty: Int, strength: F64, cycles: List<Int>? = none) -> fn(Int, Int) -> F64 {
  strength_of(_, _, faulty, strength, cycles)
}

// One cylinder has a fault that should get this verdict. It shows within the first 21 cycles.
pub fn one_with(faulty: Int, fault: Verdict) -> fn(Int, Int) -> F64 {
  match fault {
    :healthy => one_at(faulty, 1.0)
    :sometimes_weak => one_at(faulty, 0.68, cycles: [5, 6, 7, 8, 9, 10, 11, 12])
    :misses_occasionally => one_at(faulty, 0.0, cycles: [7, 8, 20])
    :steadily_weak => one_at(faulty, 0.7)
    :misses_steadily => one_at(faulty, 0.0)
  }
}

fn strength_of(cycle: Int, cylinder: Int, faulty: Int, strength: F64, cycles: List<Int>?) -> F64 {
  if cylinder == faulty and (cycles?.has(cycle) else true) { strength } else { 1.0 }
}

// Spoils a recording. `change` gets the position and the value of each time, and returns the times
// that are logged in its place.
pub fn rewrite(recording: Recording, change: fn(Int, F32) -> List<F32>) -> Recording {
  markers = Set.of(recording.markers)
  var spoiled = Recording()
  for at, time in recording.times {
    if markers.has(at) { spoiled.add_marker() }
    for logged in change(at, time) { spoiled.add_time(logged) }
  }

  if markers.has(recording.times.size) { spoiled.add_marker() }
  spoiled
}

// The sensor overlooks the tooth that ends this time.
pub fn lose_tooth(recording: Recording, lost: Int) -> Recording {
  rewrite(recording, (at, time) => {
    if at == lost { [] } else if at == lost + 1 { [recording.times[lost] + time] } else { [time] }
  })
}

// The sensor sees a false tooth, at some part of the way through this time.
pub fn add_tooth(recording: Recording, split: Int, part: F32) -> Recording {
  rewrite(recording, (at, time) => if at == split {
    [part * time, (1.0 - part) * time]
  } else {
    [time]
  })
}

pub fn log_text(recording: Recording) -> Text {
  var text = "", at = 0
  for i, end in recording.markers + [recording.times.size] {
    if i > 0 { text += "M\n" }
    for time in recording.times[at..end] { text += "{time}\n" }
    at = end
  }

  text
}

// The times from `start` to `end`, with the markers among them and at each end.
pub fn cut_out(recording: Recording, start: Size, end: Size) -> Recording {
  var piece = Recording()
  markers: List<Size> = recording.markers.filter(at => start <= at <= end).map(at => at - start)
  piece.add_all(recording.times[start..end], markers)
  piece
}

// Each marker from this one on comes some lines later, or earlier if that's negative.
pub fn move_markers(recording: Recording, first: Size, lines: Int) -> Recording {
  var moved = Recording()
  places = recording.markers[..first] + recording.markers[first..].map(at => at + lines)
  moved.add_all(
    recording.times,
    places.filter(at => 0 <= at <= recording.times.size).map(at => Size(at)),
  )
  moved
}

// The logger skips this time's line.
pub fn drop_line(recording: Recording, dropped: Int) -> Recording {
  rewrite(recording, (at, time) => if at == dropped { [] } else { [time] })
}

// As logged with no marker, and from a later tooth.
pub fn unmarked(recording: Recording, skipped: Size) -> Recording {
  var bare = Recording()
  for time in recording.times[skipped..] { bare.add_time(time) }
  bare
}

// The times of a wheel that may have a gap, with glitches and stray markers. They have no pushes.
pub fn any_logged(seed: u32) -> (Recording, Wheel) {
  var rng = random.new(seed), logged = Recording()
  wheel = Wheel { teeth: u32(rng.between(6, 40)), missing: u32(rng.below(3)) }
  (turn, gap, rarity) = (wheel.logged_teeth(), rng.below(4), rng.between(3, 400))
  for at in 0..rng.below(2000) {
    if at % (2 * turn) == 1 or rng.below(4 * rarity) == 0 { logged.add_marker() }
    teeth = if rng.below(rarity) == 0 {
      rng.below(10)
    } else if at % turn == gap {
      Int(wheel.missing) + 1
    } else {
      1
    }

    logged.add_time(F32(teeth * rng.between(9000, 9100)) / 10.0)
  }

  if rng.below(2) == 0 { logged.add_marker() }
  (logged, wheel)
}

// Puts a recording in a log of one block.
pub fn log_of(recording: Recording, wheel: Wheel) -> Log {
  var packer = Packer(wheel), log = Log(wheel)
  packer.recent = copy recording
  log.add(packer.finish())
  log
}
