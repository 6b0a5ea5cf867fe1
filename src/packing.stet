// Packs tooth times into about five bits each, and gives back exactly the same times.
//
// A time is a whole number of the logger's ticks, and the same tooth's times in the last two cycles
// predict it well. So only the error of that prediction is kept. Each of 16 lanes has its own
// stream of bits, and each group of errors takes as many bits as its largest needs.

const lanes = 16
const group_rows = 16
const group = lanes * group_rows

type Words = [u32; lanes]
type Width = Int where 1 <= it <= 32

pub type Packed {
  pub readonly size: Size,
  lag: Size,
  unit: Unit,
  widths: List<u8>,
  streams: List<Words>,
}

// Turns a time into a code, and back. `tick` and `tick_rest` add up to the length of a tick, more
// exactly than one F32 could say it.
type Unit { ticks_per_micro: F32, tick: F32, tick_rest: F32, base: F32 }

// From here up, the bits of an F32 count whole numbers.
const whole_numbers: F32 = 8_388_608.0

fn Unit.new(ticks_per_micro: F32) -> Unit {
  tick = 1.0 / F64(ticks_per_micro)
  Unit {
    ticks_per_micro,
    tick: F32(tick),
    tick_rest: F32(tick - F64(F32(tick))),
    base: whole_numbers,
  }
}

// In the last of these a code is just a time's bits, so that one suits any times.
const units: List<Unit> = [
  Unit(10.0),
  Unit(100.0),
  Unit(1000.0),
  Unit { ticks_per_micro: 1.0, tick: 1.0, tick_rest: 0.0, base: 0.0 },
]

inline fn Unit.time(self, code: F32) -> F32 {
  ticks = code - @base
  ticks.mul_add(@tick, ticks * @tick_rest)
}

// Returns false if some time isn't a whole number of ticks.
simd fn Unit.encode(self, times: [F32], edit codes: [u32]) -> Bool {
  require codes.size == times.size

  var inexact = [u32(0); lanes], at: Size = 0
  while at + lanes <= times.size {
    var row = [u32(0); lanes]
    for k in 0..lanes {
      code = times[at + k].mul_add(@ticks_per_micro, @base)
      inexact[k] = if @time(code) == times[at + k] { inexact[k] } else { 1 }
      row[k] = code.bits()
    }

    for k in 0..lanes { codes[at + k] = row[k] }
    at += lanes
  }

  for i in at..times.size {
    code = times[i].mul_add(@ticks_per_micro, @base)
    if @time(code) != times[i] { return false }
    codes[i] = code.bits()
  }

  inexact.all(flag => flag == 0)
}

// Space to work in, which is kept from one call to the next.
pub type Scratch { codes: List<u32> = [], streams: List<Words> = [] }

pub fn Scratch.new() -> Scratch { Scratch {} }

// Returns room for the codes of whole groups, after two lags of zero times to predict from.
fn Scratch.codes_for(edit self, size: Size, lag: Size) -> edit [u32] {
  @codes.grow_to(2 * lag + size.round_up(group), 0)
  @codes[..2 * lag].fill(whole_numbers.bits())
  @codes[..2 * lag + size.round_up(group)]
}

// The times nearly repeat after `period` of them.
pub fn Packed.new(times: [F32], period: Size, edit scratch: Scratch) -> Packed {
  require period > 0

  // A row can't be predicted from itself, and a lag beyond the times would only take space.
  lag = min(lanes.round_up(period), times.size + lanes)
  edit codes = scratch.codes_for(times.size, lag)
  var unit = 0
  while not units[unit].encode(times, edit codes[2 * lag..2 * lag + times.size]) { unit += 1 }
  for i in 2 * lag + times.size..codes.size {
    codes[i] = predict(codes[i - 2 * lag], codes[i - lag])
  }

  var widths = List.filled(times.size.ceil_div(group), u8(0))
  scratch.streams.grow_to(widths.size * group_rows + 1, [0; lanes])
  used = pack(scratch.codes, lag, edit widths, edit scratch.streams)
  Packed { size: times.size, lag, unit: units[unit], widths, streams: copy scratch.streams[..used] }
}

// A poor prediction is meant to wrap, and its error then wraps back.
inline fn predict(earlier: u32, last: u32) -> u32 { last +% last -% earlier }

// Returns how many words of each stream `unpack` will read.
simd fn pack(codes: [u32], lag: Size, edit widths: [u8], edit streams: [Words]) -> Size {
  var bit: Size = 0, word = [u32(0); lanes]
  for number in 0..widths.size {
    earlier = codes[number * group..][..group]
    last = codes[number * group + lag..][..group]
    actual = codes[number * group + 2 * lag..][..group]
    var errors = [[u32(0); lanes]; group_rows], sizes = [u32(0); lanes]
    for row in 0..group_rows {
      for k in 0..lanes {
        at = row * lanes + k
        errors[row][k] = actual[at] -% predict(earlier[at], last[at])
        sizes[k] |= errors[row][k] ^ (errors[row][k] +% errors[row][k])
      }
    }

    // The highest bit that differs from the one below it is the last that isn't a copy of the sign.
    var largest: u32 = 1
    for k in 0..lanes { largest |= sizes[k] }
    width = Width(largest.bit_width())
    widths[number] = u8(width)

    // Each error goes in at the top of the word, and moves the earlier ones down.
    for row in 0..group_rows {
      room = 32 - bit % 32
      if width >= room {
        edit full = streams[bit / 32]
        for k in 0..lanes { full[k] = shift_in(word[k], errors[row][k], room) }
      }

      for k in 0..lanes { word[k] = shift_in(word[k], errors[row][k], width) }
      bit += width
    }
  }

  for k in 0..lanes { streams[bit / 32][k] = shift_in(word[k], 0, 32 - bit % 32) }
  bit / 32 + 1
}

// Returns 32 bits of a longer number, which has `high` above `low`, from bit `count` up.
inline fn shift_in(low: u32, high: u32, count: Width) -> u32 {
  ((low >> 1) >> (count - 1)) | (high <<% (32 - count))
}

// Returns the times at the start of `times`, which it makes longer if it has to.
pub fn Packed.unpack(self, edit times: List<F32>, edit scratch: Scratch) {
  times.grow_to(@size.round_up(group), 0.0)
  @unpack_groups(edit scratch.codes_for(@size, @lag), edit times)
}

simd fn Packed.unpack_groups(self, edit codes: [u32], edit times: [F32]) {
  var bit: Size = 0, at: Size = 0
  (unit, lag, streams) = (@unit, @lag, @streams[..])
  for byte in @widths {
    width = Width(byte)
    for _ in 0..group_rows {
      last_bit = bit + width - 1
      (low, high) = (streams[bit / 32], streams[last_bit / 32])
      (earlier, last) = (codes[at..][..lanes], codes[at + lag..][..lanes])
      var row = [u32(0); lanes]
      for k in 0..lanes {
        top = i32.wrap(shift_in(low[k], high[k], last_bit % 32 + 1))
        row[k] = predict(earlier[k], last[k]) +% u32.wrap(top >> (32 - width))
      }

      for k in 0..lanes { codes[at + 2 * lag + k] = row[k] }
      for k in 0..lanes { times[at + k] = unit.time(F32.from_bits(row[k])) }
      bit += width
      at += lanes
    }
  }
}
