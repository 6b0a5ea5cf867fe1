// Packs tooth times into about five bits each, and gives back exactly the same times.
//
// A time is a whole number of the logger's ticks, and the same tooth's times in the last two cycles
// predict it well. So only the error of that prediction is kept.
import ./bits { Bits, Cursor, Words, group_rows }
import ./rows { lanes }

const group = lanes * group_rows

pub type Packed { pub readonly size: Size, lag: Size, pub readonly unit: Unit, errors: Bits }

// Turns a time into a code, and back. `tick` and `tick_rest` add up to the length of a tick, more
// exactly than one F32 could say it.
pub type Unit { ticks_per_micro: F32, tick: F32, tick_rest: F32, base: F32 }

// From here up, the bits of an F32 count whole numbers.
const whole_numbers: F32 = 8_388_608.0

fn Unit.new(ticks_per_micro: F32) -> Unit {
  tick = 1.0 / F64(ticks_per_micro)
  Unit {
    ticks_per_micro,
    tick: F32(tick),
    tick_rest: F32(tick - F64(F32(tick))),
    base: whole_numbers,
  }
}

// In the last of these a code is just a time's bits, so that one suits any times.
const units: List<Unit> = [
  Unit(10.0),
  Unit(100.0),
  Unit(1000.0),
  Unit { ticks_per_micro: 1.0, tick: 1.0, tick_rest: 0.0, base: 0.0 },
]

pub inline fn Unit.time(self, code: u32) -> F32 { @time_of(F32.from_bits(code)) }

inline fn Unit.time_of(self, code: F32) -> F32 {
  ticks = code - @base
  ticks.mul_add(@tick, ticks * @tick_rest)
}

// Returns false if some time isn't a whole number of ticks.
simd fn Unit.encode(self, times: [F32], edit codes: [u32]) -> Bool {
  require codes.size == times.size

  var inexact = [u32(0); lanes], at: Size = 0
  while at + lanes <= times.size {
    var row = [u32(0); lanes]
    for k in 0..lanes {
      code = times[at + k].mul_add(@ticks_per_micro, @base)
      inexact[k] = if @time_of(code) == times[at + k] { inexact[k] } else { 1 }
      row[k] = code.bits()
    }

    for k in 0..lanes { codes[at + k] = row[k] }
    at += lanes
  }

  for i in at..times.size {
    code = times[i].mul_add(@ticks_per_micro, @base)
    if @time_of(code) != times[i] { return false }
    codes[i] = code.bits()
  }

  inexact.all(flag => flag == 0)
}

// Space to work in, which is kept from one call to the next.
pub type Scratch { codes: List<u32> = [], errors: Bits = Bits() }

pub fn Scratch.new() -> Scratch { Scratch {} }

// The codes come after some zero times to predict from, and begin at a whole row.
fn lead(lag: Size) -> Size { (2 * lag).round_up(lanes) }

// Returns room for the lead and for whole groups of codes.
fn Scratch.codes_for(edit self, size: Size, lag: Size) -> edit [u32] {
  @codes.grow_to(lead(lag) + size.round_up(group), 0)
  @codes[..lead(lag)].fill(whole_numbers.bits())
  @codes[..lead(lag) + size.round_up(group)]
}

// The times nearly repeat after `period` of them.
pub fn Packed.new(times: [F32], period: Size, edit scratch: Scratch) -> Packed {
  require period > 0

  // A row can't be predicted from itself, and a lag beyond the times would only take space.
  lag = min(lanes.round_up(period), times.size + lanes)
  edit codes = scratch.codes_for(times.size, lag)
  var unit = 0
  while not units[unit].encode(times, edit codes[lead(lag)..][..times.size]) { unit += 1 }
  for i in lead(lag) + times.size..codes.size {
    codes[i] = predict(codes[i - 2 * lag], codes[i - lag])
  }

  scratch.errors.clear()
  find_errors(
    scratch.codes[lead(lag) - 2 * lag..][..2 * lag + times.size.round_up(group)],
    lag,
    edit scratch.errors,
  )
  Packed { size: times.size, lag, unit: units[unit], errors: scratch.errors }
}

// A poor prediction is meant to wrap, and its error then wraps back.
inline fn predict(earlier: u32, last: u32) -> u32 { last +% last -% earlier }

simd fn find_errors(codes: [u32], lag: Size, edit errors: Bits) {
  var found = [[u32(0); lanes]; group_rows]
  for at in 0..codes.size - 2 * lag by group {
    (earlier, last) = (codes[at..][..group], codes[at + lag..][..group])
    actual = codes[at + 2 * lag..][..group]
    for row in 0..group_rows {
      for k in 0..lanes {
        i = row * lanes + k
        found[row][k] = actual[i] -% predict(earlier[i], last[i])
      }
    }

    errors.add(found)
  }
}

// Passes `use` a code for each time, which `unit` can read.
pub fn Packed.unpack(self, edit scratch: Scratch, use: fn([u32])) {
  edit codes = scratch.codes_for(@size, @lag)
  add_errors(@errors, @lag, edit codes)
  use(codes[lead(@lag)..][..@size])
}

simd fn add_errors(errors: Bits, lag: Size, edit codes: [u32]) {
  var cursor = Cursor(), found = [[u32(0); lanes]; group_rows]
  for number in 0..errors.groups() {
    errors.read_next(edit cursor, edit found)
    for row in 0..group_rows {
      at = lead(lag) + number * group + row * lanes
      (earlier, last) = (row_before(codes, at, 2 * lag), row_before(codes, at, lag))
      edit actual = codes[at..at + lanes]
      for k in 0..lanes { actual[k] = predict(earlier[k], last[k]) +% found[row][k] }
    }
  }
}

// Picks the codes out of two whole rows. They were only just stored, and the processor would stall
// on a load that took a part of each.
inline fn row_before(codes: [u32], at: Size, distance: Size) -> Words {
  near = codes[at - distance.round_up(lanes)..][..2 * lanes]
  offset = u32((-distance).floor_mod(lanes))
  var both = [u32(0); 2 * lanes], row = [u32(0); lanes]
  for k in 0..2 * lanes { both[k] = near[k] }
  for k in 0..lanes { row[k] = both[(offset + u32(k)) % (2 * lanes)] }
  row
}
