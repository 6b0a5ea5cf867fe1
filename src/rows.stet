// Sliding filters that work on sixteen signals at once. A row has one value from each, so a filter
// slides down the rows, and never has to look across the lanes.
//
// Each filter rounds exactly as the plain one in its test does.
import math
import ./cycles { Span }
import ./filters { larger }

pub const lanes = 16

pub type Row = [F32; lanes]
type Square = [Row; lanes]

// Returns sixteen rows, from `at` on, of signals that lie `stride` apart.
pub inline fn square_at(signals: [F32], stride: Size, at: Size) -> Square {
  var square = [[F32(0); lanes]; lanes]
  for lane in 0..lanes {
    values = signals[lane * stride + at..][..lanes]
    for k in 0..lanes { square[lane][k] = values[k] }
  }

  transposed(square)
}

inline fn transposed(square: Square) -> Square { shuffled(shuffled(shuffled(shuffled(square)))) }

// Interleaves the top half with the bottom half.
inline fn shuffled(square: Square) -> Square {
  var mixed = [[F32(0); lanes]; lanes]
  for i in 0..lanes {
    for k in 0..lanes { mixed[i][k] = square[i / 2 + k % 2 * 8][i % 2 * 8 + k / 2] }
  }

  mixed
}

// Lays the lanes end to end, and adds the first `count` of their values to `values`.
pub simd fn add_lanes(rows: [Row], count: Size, edit values: List<F32>) {
  require count <= lanes * rows.size

  claim values.size == old values.size + count

  start = values.size
  values.grow_by(lanes * rows.size, 0.0)
  edit added = values[start..]
  whole = rows.size.round_down(lanes)
  for at in 0..whole by lanes {
    var square = [[F32(0); lanes]; lanes]
    for i in 0..lanes { square[i] = rows[at + i] }
    turned = transposed(square)
    for lane in 0..lanes {
      edit place = added[lane * rows.size + at..][..lanes]
      for k in 0..lanes { place[k] = turned[lane][k] }
    }
  }

  for at in whole..rows.size {
    for lane in 0..lanes { added[lane * rows.size + at] = rows[at][lane] }
  }

  values.truncate(start + count)
}

// How many means are added up side by side, so that no addition waits for the one before it.
pub const trend_block = 20

// Finds the mean of the cycle around each row, from half a cycle into the signal.
pub simd fn cycle_means(signal: [Row], teeth: Size, edit trend: [Row]) {
  require trend.size % trend_block == 0, signal.size >= trend.size + teeth

  tap = F32(1) / F32(teeth)
  for at in 0..trend.size by trend_block {
    under = signal[at..at + teeth + trend_block]
    edit means = trend[at..at + trend_block]
    if teeth >= trend_block {
      long_means(under, teeth, tap, edit means)
    } else {
      short_means(under, teeth, tap, edit means)
    }
  }
}

// Reads each row once, and adds it to every mean that it's part of. The ends count as a half.
inline fn long_means(under: [Row], teeth: Size, tap: F32, edit means: [Row]) {
  var sums = [[F32(0); lanes]; trend_block]
  for i in 0..trend_block {
    part = scaled(under[i], tap)
    for j in 0..trend_block {
      if j < i { add_on_unit(edit sums[j], part, j) }
    }

    sums[i] = scaled(part, 0.5)
  }

  for row in under[trend_block..teeth] {
    part = scaled(row, tap)
    for j in 0..trend_block { add_on_unit(edit sums[j], part, j + 1) }
  }

  ends = under[teeth..teeth + trend_block]
  for i in 0..trend_block {
    part = scaled(ends[i], tap)
    for j in 0..trend_block {
      if j > i { add_on_unit(edit sums[j], part, j) }
    }

    for k in 0..lanes { means[i][k] = part[k].mul_add(0.5, sums[i][k]) }
  }
}

// Many processors have separate units that add and that multiply and add. Using both in turn nearly
// doubles the speed.
inline fn add_on_unit(edit sum: Row, part: Row, turn: Int) {
  for k in 0..lanes {
    sum[k] = if turn % 2 == 1 { sum[k] + part[k] } else { part[k].mul_add(1.0, sum[k]) }
  }
}

inline fn short_means(under: [Row], teeth: Size, tap: F32, edit means: [Row]) {
  for i in 0..trend_block {
    var sum = scaled(under[i], tap / 2.0)
    for row in under[i + 1..i + teeth] { add_product(edit sum, row, tap) }
    add_product(edit sum, under[i + teeth], tap / 2.0)
    means[i] = sum
  }
}

inline fn scaled(row: Row, factor: F32) -> Row {
  var product = [F32(0); lanes]
  for k in 0..lanes { product[k] = factor * row[k] }
  product
}

inline fn add_product(edit sum: Row, row: Row, tap: F32) {
  for k in 0..lanes { sum[k] += tap * row[k] }
}

// Returns `math.dot` of each lane and the taps. That has 32 running sums, and folds them in half
// until there's one. Here each quarter of them is done in turn, so that they fit the registers.
pub inline fn dot(rows: [Row], taps: [F32]) -> Row {
  require rows.size == taps.size

  if taps.size < 32 { return short_dot(rows, taps) }
  whole = taps.size.round_down(32)
  var quarters = [[F32(0); lanes]; 4]
  for quarter in 0..4 {
    var sums = [[F32(0); lanes]; 8]
    for start in 0..whole by 32 {
      (some_rows, some_taps) = (rows[start..start + 32], taps[start..start + 32])
      for j in 0..8 {
        add_product(edit sums[j], some_rows[quarter + 4 * j], some_taps[quarter + 4 * j])
      }
    }

    var at = whole + quarter
    for fold in 0..3 {
      half = 4 >> fold
      for j in 0..4 {
        if j < half { add_product(edit sums[j], sums[j + half], 1.0) }
      }

      if taps.size & (4 * half) != 0 {
        for j in 0..4 {
          if j < half {
            add_product(edit sums[j], rows[at + 4 * j], taps[at + 4 * j])
          }
        }

        at += 4 * half
      }
    }

    quarters[quarter] = sums[0]
  }

  var sum = [F32(0); lanes]
  for k in 0..lanes {
    sum[k] = (quarters[0][k] + quarters[2][k]) + (quarters[1][k] + quarters[3][k])
  }

  for at in taps.size.round_down(4)..taps.size { add_product(edit sum, rows[at], taps[at]) }
  sum
}

fn short_dot(rows: [Row], taps: [F32]) -> Row {
  var sums = [F32(0); lanes]
  for k in 0..lanes {
    sums[k] = math.sum_of_pairs(rows, taps, (row, tap) => row[k] * tap)
  }

  sums
}

// Returns the largest size of any fourth difference in each span. The spans overlap, with their
// starts and their ends in order, so the pieces between those are each searched only once.
pub simd fn peak_details(rows: [Row], spans: [Span]) -> List<Row> {
  var peaks = List<Row>(), pieces = List<Row>(), first_pieces = List<Size>()
  var at = spans.first()?.start else 0
  for i, span in spans {
    end = span.end - 4
    loop {
      next_start = spans.get(first_pieces.size)?.start else end
      cut = min(next_start, end)
      if cut > at { pieces.push(peak_detail(rows[at..cut + 4])) }
      at = cut
      if cut == end { break }
      first_pieces.push(pieces.size)
    }

    var peak = [F32(0); lanes]
    for piece in pieces[first_pieces[i]..] {
      for k in 0..lanes { peak[k] = larger(peak[k], piece[k]) }
    }

    peaks.push(peak)
  }

  peaks
}

inline fn peak_detail(rows: [Row]) -> Row {
  var peak = [F32(0); lanes]
  for at in 0..rows.size - 4 {
    near = rows[at..at + 5]
    for k in 0..lanes {
      // Multiplying by four is exact, so fusing it with the addition changes nothing.
      sum = near[1][k].mul_add(-4.0, near[0][k]) + 6.0 * near[2][k]
      size = (near[3][k].mul_add(-4.0, sum) + near[4][k]).abs()
      peak[k] = larger(peak[k], size)
    }
  }

  peak
}
