// What the mechanic says about the engine. It's a four-stroke that fires at even intervals, so a
// cycle is two turns of the wheel, in which each cylinder fires once.

pub const cycle_degrees = 720.0

// With fewer teeth than this, one push can't be told from the next.
pub const min_teeth_per_firing = 6

// The cylinders from 1 up, each once. It takes two to compare them.
pub type FiringOrder { pub readonly cylinders: List<Int> }
  claim @cylinders.size >= 2
  claim every cylinder in @cylinders { 1 <= cylinder <= @cylinders.size }
  claim every i in 0..@cylinders.size {
    every j in 0..i { @cylinders[i] != @cylinders[j] }
  }

// Reads an order such as 1-5-3-6-2-4 or 1,3,4,2.
pub fn FiringOrder.parse(text: Str) -> FiringOrder? {
  parts = text.split(if text.has(',') { ',' } else { '-' }).list()
  if parts.size < 2 { return none }

  var cylinders = List<Int>()
  for part in parts {
    cylinder = try part.trim().to_int()
    if cylinder < 1 or cylinder > parts.size or cylinders.has(cylinder) { return none }
    cylinders.push(cylinder)
  }

  FiringOrder { cylinders }
}

// `teeth` includes the `missing` ones, which many wheels leave out in a row to mark each turn.
pub data Wheel { teeth: u32, missing: u32 = 0 } where missing == 0 or missing < teeth / 2

// The times that are logged in a turn, where the gap counts as one.
pub fn Wheel.logged_teeth(self) -> Size { @teeth - @missing }

// Reads a wheel such as 60 or 60-2.
pub fn Wheel.parse(text: Str) -> Wheel? {
  (first, second) = text.cut('-')
  teeth = try u32.of(try first.to_u64())
  digits = second else return Wheel { teeth }
  missing = try u32.of(try digits.to_u64())
  if missing < teeth / 2 { Wheel { teeth, missing } } else { none }
}

// How a cycle is divided up. The measuring code gets only this, and so can't name a cylinder.
pub data Layout { cycle_teeth: Size, cylinders: Size }
  where cylinders >= 2 and cycle_teeth >= min_teeth_per_firing * cylinders

// Returns none if the wheel is too coarse for that many cylinders.
pub fn Layout.for_wheel(wheel_teeth: u32, cylinders: Size) -> Layout? {
  require cylinders >= 2

  cycle_teeth = 2 * Int(wheel_teeth)
  if cycle_teeth < min_teeth_per_firing * cylinders { return none }
  Layout { cycle_teeth, cylinders }
}

// The teeth from one firing to the next, which needn't be a whole number.
pub fn Layout.firing_teeth(self) -> F64 { F64(@cycle_teeth) / F64(@cylinders) }

pub fn Layout.firing_degrees(self) -> F64 { cycle_degrees / F64(@cylinders) }

pub fn Layout.tooth_degrees(self) -> F64 { cycle_degrees / F64(@cycle_teeth) }
