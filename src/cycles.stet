// Cuts a recording into cycles, and discards the ones that can't be trusted.
import masks
import ./filters { larger, smaller }

// A lost tooth doubles a time, and a false one leaves at most half of it. No engine changes its
// speed by anything like that in one tooth.
const max_step: F32 = 1.5

// No wheel turns this fast, so a shorter time is electrical noise.
const min_micros: F32 = 1.0

// With no marker, teeth are counted by the clock through a glitch. That's only safe for this many.
const max_glitch_teeth = 4

// A range of a recording's times.
pub data Span { start: Size, end: Size }

pub data Cycles {
  valid: Size = 0,
  stretches: List<Span> = [],  // Valid cycles in a row, across which a filter can slide.
  wrong_count: Size = 0,
  irregular: Size = 0,  // The count is right, but a time isn't, as when two glitches cancel.
  uncounted: Size = 0,  // With no marker, these lie beyond a gap where the count was lost.
}

inline fn Cycles.add(edit self, span: Span, cycle_teeth: Size, has_sound_times: Bool) {
  if span.end - span.start != cycle_teeth {
    @wrong_count += 1
  } else if has_sound_times {
    @valid += 1
    if @stretches.last()?.end == span.start {
      @stretches[@stretches.size - 1].end = span.end
    } else {
      @stretches.push(span)
    }
  } else {
    @irregular += 1
  }
}

// Lists the valid cycles one by one.
pub fn Cycles.spans(self, cycle_teeth: Size) -> List<Span> {
  var spans = List<Span>()
  for stretch in @stretches {
    for start in stretch.start..stretch.end by cycle_teeth {
      spans.push(Span { start, end: start + cycle_teeth })
    }
  }

  spans
}

// Cuts a recording at its markers as it's read, without keeping them.
pub type Cutter {
  cycle_teeth: Size,
  pub readonly cycles: Cycles = Cycles {},
  pub readonly last_marker: Size? = none,
  last_jump: Size = 0,
}

pub fn Cutter.new(cycle_teeth: Size) -> Cutter { Cutter { cycle_teeth } }

// Takes the next part of the recording. Its markers and its jumps are counted from `offset`.
pub fn Cutter.add(edit self, offset: Size, markers: [Size], jumps: [Size]) {
  var passed: Size = 0
  for marker in markers {
    while passed < jumps.size and jumps[passed] < marker {
      @last_jump = offset + jumps[passed]
      passed += 1
    }

    @add_marker(offset + marker)
  }

  if jumps.last() is some(jump) { @last_jump = offset + jump }
}

inline fn Cutter.add_marker(edit self, end: Size) {
  spec before = old @cycles
  spec has_right_count = old @last_marker == end - old @cycle_teeth
  spec cycles_ended = Int(old @last_marker is not none)

  // Every cycle with the wrong tooth count is counted.
  claim @cycles.wrong_count == before.wrong_count + if has_right_count { 0 } else { cycles_ended }

  // A cycle that's kept runs from one marker to the next, and has the right count.
  claim @last_marker == end
  claim if @cycles.valid == before.valid {
    @cycles.stretches == before.stretches
  } else {
    has_right_count
      and @cycles.stretches.last()?.end == end
      and teeth_in(@cycles.stretches) == teeth_in(before.stretches) + @cycle_teeth
  }

  // No cycle goes missing.
  claim @cycles.valid + @cycles.wrong_count + @cycles.irregular
    == before.valid + before.wrong_count + before.irregular + cycles_ended

  if @last_marker is some(start) {
    @cycles.add(Span { start, end }, @cycle_teeth, @last_jump <= start)
  }

  @last_marker = end
}

spec fn teeth_in(spans: [Span]) -> Int { spans.sum(span => span.end - span.start) }

inline fn can_follow(previous: F32, time: F32) -> Bool {
  (previous >= min_micros)
    & (time >= min_micros)
    & (time < max_step * previous)
    & (previous < max_step * time)
}

const search_size = 128

// Returns the position of each time that can't follow the one before it.
pub simd fn find_jumps(times: [F32]) -> List<Size> {
  var jumps = List<Size>()
  for start in 1..times.size by search_size {
    near = times[start - 1..].first_items(search_size + 1)
    if near.size > search_size and is_all_smooth(near) { continue }
    for i in 1..near.size {
      if not can_follow(near[i - 1], near[i]) { jumps.push(start - 1 + i) }
    }
  }

  jumps
}

// Does what `is_regular` does, for one size, and looks across the lanes only once.
inline fn is_all_smooth(times: [F32]) -> Bool {
  require times.size == search_size + 1

  var least = [min_micros; 16], excess = [F32(-1); 16]
  for row in 0..search_size / 16 {
    for k in 0..16 {
      (previous, time) = (times[16 * row + k], times[16 * row + k + 1])
      least[k] = smaller(least[k], smaller(previous, time))
      excess[k] = larger(excess[k], larger(previous, time) - max_step * smaller(previous, time))
    }
  }

  masks.bitmask_x16(k => (least[k] < min_micros) | (excess[k] >= 0.0)) == 0
}

simd fn is_regular(times: [F32]) -> Bool {
  var jumps: u32 = 0
  for i in 1..times.size {
    jumps |= if can_follow(times[i - 1], times[i]) { 0 } else { 1 }
  }

  jumps == 0
}

// Cuts a recording that has no marker, by counting teeth from an arbitrary one. Nothing links the
// cycles on the two sides of a long gap, so only the best section between such gaps is used.
pub fn cut_unmarked(times: [F32], cycle_teeth: Size) -> Cycles {
  var best = Cycles {}, best_size: Size = 0, start: Size = 0
  while start + 3 <= times.size {
    if not is_regular(times[start..start + 3]) {
      start += 1
      continue
    }

    (cycles, end) = count_section(times, start, cycle_teeth)
    if (cycles.valid, end - start) > (best.valid, best_size) {
      best = cycles
      best_size = end - start
    }

    start = end
  }

  Cycles { ..best, uncounted: (times.size - best_size) / cycle_teeth }
}

// Returns the cycles from `start` until the count is lost, and where that is.
fn count_section(times: [F32], start: Size, cycle_teeth: Size) -> (Cycles, Size) {
  claim result.1 > start

  var cycles = Cycles {}, cycle_start = start, teeth = 0, is_spoiled = false
  var at = start, pace = times[start]
  while at < times.size {
    // Take one ordinary time, and any glitch after it. The pace is smoothed because that time could
    // be the larger part of a split one.
    pace += (times[at] - pace) / 4.0
    at += 1
    glitch_size = times[at..].find_where(time => can_follow(pace, time)) else (times.size - at)
    teeth += 1
    if glitch_size > 0 {
      glitch_teeth = (times[at..at + glitch_size].sum() / pace).round()
      if glitch_teeth > F32(max_glitch_teeth) { break }
      teeth += glitch_teeth.to_int() else panic("it's a few teeth")
      at += glitch_size
      is_spoiled = true
    }

    if teeth < cycle_teeth { continue }
    span = Span { start: cycle_start, end: at }
    cycles.add(span, cycle_teeth, not is_spoiled and is_regular(times[span.start..span.end]))
    cycle_start = at
    teeth -= cycle_teeth
    is_spoiled = glitch_size > 0  // A glitch between two cycles could belong to either.
  }

  (cycles, at)
}
