// Cuts a recording into cycles, and discards the ones that can't be trusted.
import ./recording { Recording }

// A lost tooth doubles a time, and a false one leaves at most half of it. No engine changes its
// speed by anything like that in one tooth.
const max_step: F32 = 1.5

// No wheel turns this fast, so a shorter time is electrical noise.
const min_micros: F32 = 1.0

// With no marker, teeth are counted by the clock through a glitch. That's only safe for this many.
const max_glitch_teeth = 4

// A range of a recording's times.
pub data Span { start: Size, end: Size }

pub data Cycles {
  valid: List<Span> = [],
  wrong_count: Size = 0,
  irregular: Size = 0,  // The count is right, but a time isn't, as when two glitches cancel.
  uncounted: Size = 0,  // With no marker, these lie beyond a gap where the count was lost.
}

fn Cycles.add(edit self, span: Span, cycle_teeth: Size, has_sound_times: Bool) {
  if span.end - span.start != cycle_teeth {
    @wrong_count += 1
  } else if has_sound_times {
    @valid.push(span)
  } else {
    @irregular += 1
  }
}

pub fn cut(recording: Recording, cycle_teeth: Size) -> Cycles {
  spec markers = recording.markers

  // Every cycle with the wrong tooth count is counted.
  claim result.wrong_count
    == range_list(1, markers.size).count(i => teeth_before(markers, i) != cycle_teeth)

  // A cycle that's kept runs from one marker to the next, and has the right count.
  claim every span in result.valid {
    span.end - span.start == cycle_teeth
      and any i in 1..markers.size { span.start == markers[i - 1] and span.end == markers[i] }
  }

  // No cycle goes missing.
  claim result.valid.size + result.wrong_count + result.irregular == max(markers.size - 1, 0)

  var cycles = Cycles {}
  for i in 1..recording.markers.size {
    span = Span { start: recording.markers[i - 1], end: recording.markers[i] }
    cycles.add(span, cycle_teeth, is_regular(recording.times[span.start..span.end]))
  }

  cycles
}

// The teeth between a marker and the one before it.
spec fn teeth_before(markers: [Size], i: Int) -> Int {
  (markers.get(i) else 0) - (markers.get(i - 1) else 0)
}

inline fn can_follow(previous: F32, time: F32) -> Bool {
  (previous >= min_micros)
    & (time >= min_micros)
    & (time < max_step * previous)
    & (previous < max_step * time)
}

simd fn is_regular(times: [F32]) -> Bool {
  var jumps: u32 = 0
  for i in 1..times.size {
    jumps |= if can_follow(times[i - 1], times[i]) { 0 } else { 1 }
  }

  jumps == 0
}

// Cuts a recording that has no marker, by counting teeth from an arbitrary one. Nothing links the
// cycles on the two sides of a long gap, so only the best section between such gaps is used.
pub fn cut_unmarked(times: [F32], cycle_teeth: Size) -> Cycles {
  var best = Cycles {}, best_size: Size = 0, start: Size = 0
  while start + 3 <= times.size {
    if not is_regular(times[start..start + 3]) {
      start += 1
      continue
    }

    (cycles, end) = count_section(times, start, cycle_teeth)
    if (cycles.valid.size, end - start) > (best.valid.size, best_size) {
      best = cycles
      best_size = end - start
    }

    start = end
  }

  Cycles { ..best, uncounted: (times.size - best_size) / cycle_teeth }
}

// Returns the cycles from `start` until the count is lost, and where that is.
fn count_section(times: [F32], start: Size, cycle_teeth: Size) -> (Cycles, Size) {
  claim result.1 > start

  var cycles = Cycles {}, cycle_start = start, teeth = 0, is_spoiled = false
  var at = start, pace = times[start]
  while at < times.size {
    // Take one ordinary time, and any glitch after it. The pace is smoothed because that time could
    // be the larger part of a split one.
    pace += (times[at] - pace) / 4.0
    at += 1
    glitch_size = times[at..].find_where(time => can_follow(pace, time)) else (times.size - at)
    teeth += 1
    if glitch_size > 0 {
      glitch_teeth = (times[at..at + glitch_size].sum() / pace).round()
      if glitch_teeth > F32(max_glitch_teeth) { break }
      teeth += glitch_teeth.to_int() else panic("it's a few teeth")
      at += glitch_size
      is_spoiled = true
    }

    if teeth < cycle_teeth { continue }
    span = Span { start: cycle_start, end: at }
    cycles.add(span, cycle_teeth, not is_spoiled and is_regular(times[span.start..span.end]))
    cycle_start = at
    teeth -= cycle_teeth
    is_spoiled = glitch_size > 0  // A glitch between two cycles could belong to either.
  }

  (cycles, at)
}

pub spec fn teeth_in(spans: [Span]) -> Int { spans.sum(span => span.end - span.start) }

// Joins valid cycles that follow one another, so that a filter can slide across them.
pub fn Cycles.stretches(self) -> List<Span> {
  claim teeth_in(result) == teeth_in(@valid)

  var stretches = List<Span>()
  for cycle in @valid {
    if stretches.last()?.end == cycle.start {
      stretches[stretches.size - 1].end = cycle.end
    } else {
      stretches.push(cycle)
    }
  }

  stretches
}
