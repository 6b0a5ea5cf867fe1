// Reads a log of the sensor wheel. Each line is the time from one tooth to the next, in
// microseconds, or an M where the cycle marker came. A # begins a comment.

// About eleven days. The square of the speed that this stands for still fits an F32.
const max_micros = 1.0e12

pub type Recording {
  pub readonly times: List<F32> = [],
  pub readonly markers: List<Size> = [],  // For each marker, how many times came before it.
}
  claim every marker in @markers { marker <= @times.size }
  claim is_in_order(@markers)

pub data BadLine { number: Int }

pub fn Recording.new() -> Recording { Recording {} }

pub fn Recording.add_time(edit self, micros: F32) { @times.push(micros) }

pub fn Recording.add_marker(edit self) { @markers.push(@times.size) }

pub fn Recording.add_line(edit self, line: [u8], number: Int) {
  entry = line[..line.find_or_end('#')].trim()
  if entry.is_empty() { return }
  if entry is ['M' | 'm'] { return @add_marker() }

  micros = entry.to_float() else fail BadLine { number }
  if not (0.0 <= micros <= max_micros) { fail BadLine { number } }
  @add_time(F32(micros))
}

// The markers are counted from the first of these times.
pub fn Recording.add_all(edit self, times: [F32], markers: [Size]) {
  require every marker in markers { marker <= times.size }
  require every i in 1..markers.size { markers[i - 1] <= markers[i] }

  claim @markers == old @markers + shifted(markers, old @times.size)
  claim identical(@times, old @times + times)

  for marker in markers { @markers.push(@times.size + marker) }
  @times.extend(times)
}

pub fn Recording.append(edit self, later: Recording) {
  claim every at in 0..=@times.size {
    @markers_at(at) == (old self).markers_at(at) + later.markers_at(at - old @times.size)
  }

  @add_all(later.times, later.markers)
}

// Returns some times from the start, and the markers before them.
pub fn Recording.first(self, count: Size) -> Recording {
  claim every at in 0..=count {
    result.markers_at(at) == if at < count { @markers_at(at) } else { 0 }
  }

  Recording { times: copy @times[..count], markers: @markers.filter(marker => marker < count) }
}

// Drops some times from the start, and the markers before them.
pub fn Recording.drop_first(edit self, count: Size) {
  claim every at in 0..=@times.size { @markers_at(at) == (old self).markers_at(at + count) }

  @markers =
    @markers[@markers.partition_point(marker => marker < count)..].map(marker => marker - count)
  @times.remove_range(0, count)
}

pub spec fn is_in_order(positions: [Int]) -> Bool {
  every j in 0..positions.size {
    every i in 0..j { positions[i] <= positions[j] }
  }
}

pub spec fn shifted(positions: [Int], distance: Int) -> [Int] {
  positions.map(position => position + distance)
}

// How many markers come just after this many times.
pub spec fn Recording.markers_at(self, at: Int) -> Int { count_at(@markers, at) }

pub spec fn count_at(positions: [Int], at: Int) -> Int {
  positions.count(position => position == at)
}

proof fn shifting_keeps_counts(positions: [Int], distance: Int, at: Int) {
  about count_at(shifted(positions, distance), at)
  claim count_at(shifted(positions, distance), at) == count_at(positions, at - distance)
}

// The positions from `first` to `last` are just those that lie from `start` to `end`.
pub proof fn slice_keeps_counts(positions: [Int], first: Int, last: Int, start: Int, end: Int) {
  require 0 <= first <= last <= positions.size
  require every i, position in positions { (first <= i < last) == (start <= position < end) }
  claim every at in 0..=end - start {
    count_at(shifted(positions[first..last], -start), at)
      == if start + at < end { count_at(positions, start + at) } else { 0 }
  }

  prove every at in start..end {
    count_at(positions[..first], at) == 0 and count_at(positions[last..], at) == 0
  }
}
