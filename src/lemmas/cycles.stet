part of cycles

proof fn one_cycle_longer(stretch: Span, longer: Span, teeth: Int) {
  require teeth > 0, stretch.start < stretch.end, (stretch.end - stretch.start) % teeth == 0
  require longer.start == stretch.start, longer.end == stretch.end + teeth
  claim (longer.end - longer.start) % teeth == 0
  claim longer.starts(teeth) == stretch.starts(teeth) + [stretch.end]
}

proof fn marker_ends_a_cut(markers: [Int], jumps: [Int], end: Int) {
  require markers.size > 0
  claim cuts_between(markers + [end], jumps)
    == cuts_between(markers, jumps) + [cut_at(markers[markers.size - 1], end, jumps)]
}

proof fn marker_adds_its_cycles(markers: [Int], end: Int, teeth: Int) {
  require markers.size > 0, teeth > 0

  spec last = markers[markers.size - 1]
  claim whole_cycles(markers + [end], end, teeth)
    == whole_cycles(markers, last, teeth) + max((end - last) / teeth, 1)
}

proof fn sorts_one_more(before: Cycles, after: Cycles, cuts: [Cut], cut: Cut, teeth: Int) {
  require before.sorts(cuts, teeth), after.follows(before, cut, teeth)
  claim after.sorts(cuts + [cut], teeth)
}

proof fn slice_has_same_jumps(times: [F32], start: Int, end: Int) {
  require 0 <= start <= end <= times.size
  claim has_no_jump(times[start..end], 0, end - start) == has_no_jump(times, start, end)
}

proof fn counting_goes_on(start: Int, at: Int, end: Int, glitches: [Glitch]) {
  require at <= end, every glitch in glitches { glitch.end <= at }
  claim teeth_between(start, end, glitches) == teeth_between(start, at, glitches) + end - at
}

proof fn steady_has_no_jump(times: [F32]) {
  claim if is_steady(times) {
    has_no_jump(times, 0, times.size) and every time in times { is_near(time, time) }
  }
}

proof fn pace_keeps_up(pace: F32, time: F32, next: F32) {
  require is_near(pace, time), is_small_step(time, next)
  claim keeps_pace(pace + (time - pace) / 4.0, next)
}

spec fn is_flagged(least: F32, excess: F32) -> Bool { least < min_micros or excess >= 0.0 }

spec fn lanes_show_jumps(times: [F32], done: Int, least: [F32; 16], excess: [F32; 16]) -> Bool {
  not are_times(times) or every at in 1..=done {
    not is_jump(times, at) or is_flagged(least[(at - 1) % 16], excess[(at - 1) % 16])
  }
}

proof fn lane_shows_jump(least: F32, excess: F32, previous: F32, time: F32) {
  spec low = smaller(previous, time)
  spec high = larger(previous, time)
  claim if are_times([previous, time])
      and (is_flagged(least, excess) or not can_follow(previous, time)) {
    is_flagged(smaller(least, low), larger(excess, high - max_step * low))
  }

  if 0.0 <= previous <= 1.0e12 and 0.0 <= time <= 1.0e12 { excess_shows_jump(low, high) }
}

proof fn excess_shows_jump(low: F32, high: F32) {
  require 0.0 <= low <= high <= 1.0e12
  claim -1.0e13 <= high - max_step * low <= 1.0e13
  claim low < min_micros
    or high - max_step * low >= 0.0
    or (high < max_step * low and low < max_step * high)
}
