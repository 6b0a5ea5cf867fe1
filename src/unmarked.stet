// Counts the cycles of a recording that has no marker.
part of cycles

// Teeth are counted by the clock through a glitch. That's only safe for this many.
const max_glitch_teeth = 4

// Counts teeth from an arbitrary one. Nothing links the cycles on the two sides of a long glitch,
// so only the best section between such glitches is used.
pub fn cut_unmarked(times: [F32], cycle_teeth: Size) -> Cycles {
  require cycle_teeth > max_glitch_teeth

  claim result.is_whole(cycle_teeth)
  claim is_best_section(Cycles { ..result, uncounted: 0 })

  // A steady recording loses no cycle.
  claim if is_steady(times) { result.keeps_all(times.size / cycle_teeth) }

  var best = Cycles {}, best_size: Size = 0, start: Size = 0
  while start + 3 <= times.size {
    invariant best.is_whole(cycle_teeth) and best.uncounted == 0
    invariant is_best_section(best)
    invariant if is_steady(times) {
      best_size == start
        and best.keeps_all(start / cycle_teeth)
        and (start == 0 or start == times.size)
    }

    proof slice_has_same_jumps(times, start, start + 3)
    proof steady_has_no_jump(times)
    if not is_regular(times[start..start + 3]) {
      start += 1
      continue
    }

    Section { cycles, end, .. } = count_section(times, start, cycle_teeth)
    if (cycles.valid, end - start) > (best.valid, best_size) {
      best = cycles
      best_size = end - start
    }

    start = end
  }

  Cycles { ..best, uncounted: (times.size - best_size) / cycle_teeth }
}

// The cycles until the count is lost, which is at `end`.
type Section {
  cycles: Cycles,
  end: Size,
  cuts: ProofOnly<List<Cut>>,
  glitches: ProofOnly<List<Glitch>>,
}

fn count_section(times: [F32], start: Size, cycle_teeth: Size) -> Section {
  require cycle_teeth > max_glitch_teeth

  claim result.end > start and result.cycles.is_whole(cycle_teeth) and result.cycles.uncounted == 0

  // Each cycle's worth of teeth is either kept or counted as discarded.
  claim result.cycles.sorts(result.cuts, cycle_teeth)
  claim result.cuts.size == teeth_between(start, result.end, result.glitches) / cycle_teeth
  claim every number, cut in result.cuts {
    cut.is_in_step(start, number, result.glitches, cycle_teeth)
      and cut.has_sound_times
        == (is_clear(cut.start, cut.end, result.glitches)
          and has_no_jump(times, cut.start, cut.end))
  }

  claim if is_steady(times) {
    result.end == times.size and result.cycles.keeps_all((times.size - start) / cycle_teeth)
  }

  proof steady_has_no_jump(times)
  var cycles = Cycles {}, cycle_start = start, teeth = 0, is_spoiled = false
  var at = start, pace = times[start]
  spec var cuts = List<Cut>()
  spec var glitches = List<Glitch>()
  while at < times.size {
    invariant start <= cycle_start <= at and 0 <= teeth < cycle_teeth
    invariant teeth_between(start, at, glitches) == cuts.size * cycle_teeth + teeth
    invariant is_spoiled == not is_clear(cycle_start, at, glitches)
    invariant is_spoiled
      or (teeth == at - cycle_start
        and teeth_between(start, cycle_start, glitches) == cuts.size * cycle_teeth)
    invariant every number, cut in cuts {
      cut.start <= cut.end <= at
        and cut.is_in_step(start, number, glitches, cycle_teeth)
        and cut.has_sound_times
          == (is_clear(cut.start, cut.end, glitches) and has_no_jump(times, cut.start, cut.end))
    }

    invariant if is_steady(times) {
      glitches.size == 0
        and cycles.keeps_all(cuts.size)
        and (at == times.size or is_near(pace, times[at]))
    }

    prove if is_steady(times) and at + 1 < times.size {
      keeps_pace(pace + (times[at] - pace) / 4.0, times[at + 1])
    } by {
      pace_keeps_up(pace, times[at], times[at + 1])
    }

    // Take one ordinary time, and any glitch after it. The pace is smoothed because that time could
    // be the larger part of a split one.
    pace += (times[at] - pace) / 4.0
    proof counting_goes_on(start, at, at + 1, glitches)
    at += 1
    glitch_size = times[at..].find_where(time => can_follow(pace, time)) else (times.size - at)
    teeth += 1
    if glitch_size > 0 {
      glitch_teeth = (times[at..at + glitch_size].sum() / pace).round()
      if glitch_teeth > F32(max_glitch_teeth) { break }
      passed = glitch_teeth.to_int(0, max_glitch_teeth) else panic("it's a few teeth")
      teeth += passed
      at += glitch_size
      is_spoiled = true
      spec glitches += [Glitch { end: at, times: glitch_size, teeth: passed }]
    }

    if teeth < cycle_teeth { continue }
    span = Span { start: cycle_start, end: at }
    has_sound_times = not is_spoiled and is_regular(times[span.start..span.end])
    spec cut = Cut { start: cycle_start, end: at, has_sound_times }
    spec before = cycles
    cycles.add(span, cycle_teeth, has_sound_times)
    proof sorts_one_more(before, cycles, cuts, cut, cycle_teeth)
    spec cuts += [cut]
    cycle_start = at
    teeth -= cycle_teeth
    is_spoiled = glitch_size > 0  // A glitch between two cycles could belong to either.
  }

  // The count may have been lost just as a cycle ended.
  if teeth == cycle_teeth {
    cycles.add(Span { start: cycle_start, end: at }, cycle_teeth, has_sound_times: false)
    spec cuts += [Cut { start: cycle_start, end: at, has_sound_times: false }]
    spec glitches += [Glitch { end: at, times: 0, teeth: 0 }]
  }

  Section { cycles, end: at, cuts: proof_only(cuts), glitches: proof_only(glitches) }
}

// Some times before `end` that don't follow the pace, and the teeth that the clock counts for them.
spec data Glitch { end: Int, times: Int, teeth: Int }

spec fn teeth_between(start: Int, end: Int, glitches: [Glitch]) -> Int {
  end
    - start
    + glitches.sum(glitch => if glitch.end <= end { glitch.teeth - glitch.times } else { 0 })
}

// Whether no glitch lies among these times, or just before them.
spec fn is_clear(start: Int, end: Int, glitches: [Glitch]) -> Bool {
  every glitch in glitches { not (start <= glitch.end <= end) }
}

// A cut that's clear of glitches has the right count, and begins at the same tooth as the first.
spec fn Cut.is_in_step(self, first: Int, number: Int, glitches: [Glitch], teeth: Int) -> Bool {
  if is_clear(@start, @end, glitches) {
    @teeth() == teeth and teeth_between(first, @start, glitches) == number * teeth
  } else {
    true
  }
}

// Whether these are the cycles of a section, and no other that was counted has more valid ones.
spec fn is_best_section(cycles: Cycles) -> Bool {
  (cycles == Cycles {} or any count_section returned section { section.cycles == cycles })
    and every count_section returned section { section.cycles.valid <= cycles.valid }
}

spec fn Cycles.keeps_all(self, count: Int) -> Bool {
  @valid == count and @wrong_count == 0 and @irregular == 0 and @uncounted == 0
}

// Whether each time is within 5% of the last, and is one that a wheel could make.
spec fn is_steady(times: [F32]) -> Bool {
  times.size > 1 and every at in 1..times.size { is_small_step(times[at - 1], times[at]) }
}

spec fn is_small_step(time: F32, next: F32) -> Bool {
  2.0 <= time <= 1.0e12 and 2.0 <= next <= 1.0e12 and 0.95 * time <= next <= 1.05 * time
}

spec fn is_near(pace: F32, time: F32) -> Bool {
  1.0 <= pace <= 2.0e12 and 0.75 * time <= pace <= 1.35 * time
}

spec fn keeps_pace(pace: F32, time: F32) -> Bool { is_near(pace, time) and can_follow(pace, time) }
