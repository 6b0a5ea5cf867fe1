// Reads a log of the sensor wheel. Each line is the time from one tooth to the next, in
// microseconds, or an M where the cycle marker came. A # begins a comment.

// About eleven days. The square of the speed that this stands for still fits an F32.
const max_micros = 1.0e12

pub type Recording {
  pub readonly times: List<F32> = [],
  pub readonly markers: List<Size> = [],  // For each marker, how many times came before it.
}
  claim every marker in @markers { marker <= @times.size }
  claim is_in_order(@markers)

pub data BadLine { number: Int }

pub fn Recording.new() -> Recording { Recording {} }

pub fn Recording.add_time(edit self, micros: F32) { @times.push(micros) }

pub fn Recording.add_marker(edit self) { @markers.push(@times.size) }

pub fn Recording.add_line(edit self, line: [u8], number: Int) {
  entry = line[..line.find_or_end('#')].trim()
  if entry.is_empty() { return }
  if entry is ['M' | 'm'] { return @add_marker() }

  micros = entry.to_float() else fail BadLine { number }
  if not (0.0 <= micros <= max_micros) { fail BadLine { number } }
  @add_time(F32(micros))
}

// The markers are counted from the first of these times.
pub fn Recording.add_all(edit self, times: [F32], markers: [Size]) {
  require every marker in markers { marker <= times.size }
  require every i in 1..markers.size { markers[i - 1] <= markers[i] }

  for marker in markers { @markers.push(@times.size + marker) }
  @times.extend(times)
}

pub fn Recording.append(edit self, later: Recording) { @add_all(later.times, later.markers) }

// Returns some times from the start, and the markers before them.
pub fn Recording.first(self, count: Size) -> Recording {
  Recording { times: copy @times[..count], markers: @markers.filter(marker => marker < count) }
}

// Drops some times from the start, and the markers before them.
pub fn Recording.drop_first(edit self, count: Size) {
  @markers =
    @markers[@markers.partition_point(marker => marker < count)..].map(marker => marker - count)
  @times.remove_range(0, count)
}

pub spec fn is_in_order(positions: [Int]) -> Bool {
  every j in 0..positions.size {
    every i in 0..j { positions[i] <= positions[j] }
  }
}

pub spec fn shifted(positions: [Int], distance: Int) -> [Int] {
  positions.map(position => position + distance)
}
