// Cuts a recording into cycles, and discards the ones that can't be trusted.
import ./recording { Recording }

// A lost tooth doubles a time, and a false one leaves at most half of it. No engine changes its
// speed by anything like that in one tooth.
const max_step: F32 = 1.5

// No wheel turns this fast, so a shorter time is electrical noise.
const min_micros: F32 = 1.0

// A range of a recording's times.
pub data Span { start: Size, end: Size }

pub data Cycles {
  valid: List<Span> = [],
  wrong_count: Size = 0,
  irregular: Size = 0,  // The count is right, but a time isn't, as when two glitches cancel.
}

pub fn cut(recording: Recording, cycle_teeth: Size) -> Cycles {
  spec markers = recording.markers

  // Every cycle with the wrong tooth count is counted.
  claim result.wrong_count
    == range_list(1, markers.size).count(i => teeth_before(markers, i) != cycle_teeth)

  // A cycle that's kept runs from one marker to the next, and has the right count.
  claim every span in result.valid {
    span.end - span.start == cycle_teeth
      and any i in 1..markers.size { span.start == markers[i - 1] and span.end == markers[i] }
  }

  // No cycle goes missing.
  claim result.valid.size + result.wrong_count + result.irregular == max(markers.size - 1, 0)

  var cycles = Cycles {}
  for i in 1..recording.markers.size {
    span = Span { start: recording.markers[i - 1], end: recording.markers[i] }
    if span.end - span.start != cycle_teeth {
      cycles.wrong_count += 1
    } else if is_regular(recording.times[span.start..span.end]) {
      cycles.valid.push(span)
    } else {
      cycles.irregular += 1
    }
  }

  cycles
}

// The teeth between a marker and the one before it.
spec fn teeth_before(markers: [Size], i: Int) -> Int {
  (markers.get(i) else 0) - (markers.get(i - 1) else 0)
}

inline fn can_follow(previous: F32, time: F32) -> Bool {
  (previous >= min_micros)
    & (time >= min_micros)
    & (time < max_step * previous)
    & (previous < max_step * time)
}

simd fn is_regular(times: [F32]) -> Bool {
  var jumps: u32 = 0
  for i in 1..times.size {
    jumps |= if can_follow(times[i - 1], times[i]) { 0 } else { 1 }
  }

  jumps == 0
}

// Joins valid cycles that follow one another, so that a filter can slide across them.
pub fn Cycles.stretches(self) -> List<Span> {
  var stretches = List<Span>()
  for cycle in @valid {
    if stretches.last()?.end == cycle.start {
      stretches[stretches.size - 1].end = cycle.end
    } else {
      stretches.push(cycle)
    }
  }

  stretches
}
