import random
import ./filters

fn any_rows(seed: u32, count: Size) -> List<Row> {
  var rng = random.new(seed), rows = List.filled(count, [F32(0); lanes])
  for edit row in rows {
    for k in 0..lanes { row[k] = F32(1000.0 + 300.0 * rng.normal()) }
  }

  rows
}

fn lane_of(rows: [Row], lane: Int) -> List<F32> { rows.map(row => row[lane]) }

test "lanes are laid end to end, and come back as rows" (seed: u32, extra: u8) {
  rows = any_rows(seed, lanes + Int(extra) % 40)
  var values: List<F32> = [7.0]
  add_lanes(rows, lanes * rows.size, edit values)
  expect values[1..] == List.filled_by(lanes, lane => lane_of(rows, lane)).flatten()
  expect square_at(values, rows.size, 1)[..] == rows[..lanes]
}

test "the trend is exactly that of cycle_means" (seed: u32, half: u8) {
  teeth = 2 + 2 * (Int(half) % 64)
  signal = any_rows(seed, teeth + 2 * trend_block)
  var trend = List.filled(2 * trend_block, [F32(0); lanes])
  cycle_means(signal, teeth, edit trend)
  for lane in 0..lanes {
    expect lane_of(trend, lane) == filters.cycle_means(lane_of(signal, lane), teeth)
  }
}

test "dot is exactly math.dot, at every size" {
  for size in 0..160 {
    (rows, taps) = (any_rows(1, size), lane_of(any_rows(2, size), 0))
    expect dot(rows, taps)[..] == List.filled_by(lanes, lane => math.dot(lane_of(rows, lane), taps))
  }
}

test "peak_details gives exactly the peaks of the fourth differences" (seed: u32) {
  var rng = random.new(seed), spans = [Span { start: rng.below(3), end: 7 }].list()
  for i in 0..8 {
    start = spans[i].start + rng.below(9)
    spans.push(Span { start, end: max(spans[i].end + rng.below(9), start + 5) })
  }

  rows = any_rows(seed, spans[8].end)
  for i, peaks in peak_details(rows, spans) {
    under = rows[spans[i].start..spans[i].end]
    expect peaks[..]
      == List.filled_by(lanes, lane => filters.peak(filters.differences(lane_of(under, lane), 4)))
  }
}
