// Keeps a trend from one pass for the next, in about three bits a tooth, since working it out takes
// longer than anything else.
//
// From one row to the next, a mean changes by what enters it less what leaves it. That's right but
// for the rounding, so only the difference is kept, and the trend comes back exactly.
import ./bits { Bits, Cursor, group_rows }
import ./rows { Row, lanes }

pub type Trend { first: Row, errors: Bits }

// Both of these take the trend out of the signal, and leave the ripple at the signal's start. The
// trend and the ripple begin half a cycle into the signal.
pub simd fn save_and_remove(
  edit signal: [Row],
  teeth: Size,
  trend: [Row],
  edit scratch: Bits,
) -> Trend {
  require trend.size % group_rows == 0

  var follower = Follower(signal, teeth, trend[0]), errors = [[u32(0); lanes]; group_rows]
  scratch.clear()
  for at in 0..trend.size by group_rows {
    edit near = signal[at..][..teeth + group_rows]
    means = trend[at..at + group_rows]
    scales = follower.scales(teeth)
    for row in 0..group_rows {
      guess = follower.guess(near[row], near[teeth + row], scales)
      (middle, mean) = (near[teeth / 2 + row], means[row])
      for k in 0..lanes { follower.last[k] = mean[k].bits() }
      for k in 0..lanes { errors[row][k] = follower.last[k] -% guess[k] }
      for k in 0..lanes { near[row][k] = middle[k] - mean[k] }
    }

    scratch.add(errors)
  }

  Trend { first: trend[0], errors: scratch }
}

pub simd fn Trend.restore_and_remove(self, edit signal: [Row], teeth: Size, edit trend: [Row]) {
  require trend.size == @errors.groups() * group_rows

  var follower = Follower(signal, teeth, @first), errors = [[u32(0); lanes]; group_rows]
  var cursor = Cursor()
  for at in 0..trend.size by group_rows {
    @errors.read_next(edit cursor, edit errors)
    edit near = signal[at..][..teeth + group_rows]
    edit means = trend[at..at + group_rows]
    scales = follower.scales(teeth)
    for row in 0..group_rows {
      guess = follower.guess(near[row], near[teeth + row], scales)
      middle = near[teeth / 2 + row]
      for k in 0..lanes { follower.last[k] = guess[k] +% errors[row][k] }
      for k in 0..lanes { means[row][k] = F32.from_bits(follower.last[k]) }
      for k in 0..lanes { near[row][k] = middle[k] - F32.from_bits(follower.last[k]) }
    }
  }
}

// Guesses the bits of each mean from those of the last. A wild guess may wrap, and only costs
// space.
type Follower { last: [u32; lanes], last_change: Row }

// The first guess is the first mean itself.
inline fn Follower.new(signal: [Row], teeth: Size, first: Row) -> Follower {
  var follower = Follower { last: [0; lanes], last_change: [0.0; lanes] }
  for k in 0..lanes {
    follower.last[k] = first[k].bits()
    follower.last_change[k] = signal[0][k] - signal[teeth][k]
  }

  follower
}

// How far a change at an end of the cycle moves the mean, in units of its last bit.
inline fn Follower.scales(self, teeth: Size) -> Row {
  var scales = [F32(0); lanes]
  for k in 0..lanes {
    exponent = @last[k] & 0x7f80_0000
    scales[k] = F32.from_bits((u32(2 * 127 + 23) << 23) -% exponent) * (0.5 / F32(teeth))
  }

  scales
}

// Adding this rounds a small number, and leaves it in the low bits.
const rounder: F32 = 12_582_912.0

inline fn Follower.guess(edit self, leaving: Row, entering: Row, scales: Row) -> [u32; lanes] {
  var guess = [u32(0); lanes]
  for k in 0..lanes {
    change = entering[k] - leaving[k]
    step = (@last_change[k] + change).mul_add(scales[k], rounder).bits() -% rounder.bits()
    guess[k] = @last[k] +% step
    @last_change[k] = change
  }

  guess
}
