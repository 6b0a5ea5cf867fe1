part of cycles

proof fn one_cycle_longer(stretch: Span, longer: Span, teeth: Int) {
  require teeth > 0, stretch.start < stretch.end, (stretch.end - stretch.start) % teeth == 0
  require longer.start == stretch.start, longer.end == stretch.end + teeth
  claim (longer.end - longer.start) % teeth == 0
  claim longer.starts(teeth) == stretch.starts(teeth) + [stretch.end]

  prove (longer.end - longer.start) / teeth == (stretch.end - stretch.start) / teeth + 1
}

proof fn later_jump_spoils_nothing(markers: [Int], jumps: [Int], at: Int) {
  require every marker in markers { marker <= at }
  claim cuts_between(markers, jumps + [at]) == cuts_between(markers, jumps)
}

proof fn marker_ends_a_cut(markers: [Int], jumps: [Int], end: Int) {
  require markers.size > 0
  claim cuts_between(markers + [end], jumps)
    == cuts_between(markers, jumps) + [cut_at(markers[markers.size - 1], end, jumps)]
}

proof fn sorts_one_more(before: Cycles, after: Cycles, cuts: [Cut], cut: Cut, teeth: Int) {
  require before.sorts(cuts, teeth), after.follows(before, cut, teeth)
  claim after.sorts(cuts + [cut], teeth)
}

proof fn slice_has_same_jumps(times: [F32], start: Int, end: Int) {
  require 0 <= start <= end <= times.size
  claim has_no_jump(times[start..end], 0, end - start) == has_no_jump(times, start, end)

  prove every at in start + 1..end { is_jump(times, at) == is_jump(times[start..end], at - start) }
  prove every at in 1..end - start { is_jump(times[start..end], at) == is_jump(times, start + at) }
}

proof fn counting_goes_on(start: Int, at: Int, end: Int, glitches: [Glitch]) {
  require at <= end, every glitch in glitches { glitch.end <= at }
  claim teeth_between(start, end, glitches) == teeth_between(start, at, glitches) + end - at
}

proof fn small_step_is_no_jump(time: F32, next: F32) {
  require is_small_step(time, next)
  claim can_follow(time, next) and is_near(time, time) and is_near(next, next)
}

proof fn steady_has_no_jump(times: [F32]) {
  claim if is_steady(times) {
    has_no_jump(times, 0, times.size) and every time in times { is_near(time, time) }
  }

  if is_steady(times) {
    small_step_is_no_jump(times[0], times[1])
    prove every at in 1..times.size {
      not is_jump(times, at) and is_near(times[at], times[at])
    } by {
      small_step_is_no_jump(times[at - 1], times[at])
    }
  }
}

proof fn pace_keeps_up(pace: F32, time: F32, next: F32) {
  require is_near(pace, time), is_small_step(time, next)
  claim keeps_pace(pace + (time - pace) / 4.0, next)

  prove 0.81 * time <= pace + (time - pace) / 4.0 <= 1.27 * time
}
