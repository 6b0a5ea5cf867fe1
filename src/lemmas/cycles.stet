part of cycles

proof fn one_cycle_longer(stretch: Span, longer: Span, teeth: Int) {
  require teeth > 0, stretch.start < stretch.end, (stretch.end - stretch.start) % teeth == 0
  require longer.start == stretch.start, longer.end == stretch.end + teeth
  claim (longer.end - longer.start) % teeth == 0
  claim longer.starts(teeth) == stretch.starts(teeth) + [stretch.end]

  prove (longer.end - longer.start) / teeth == (stretch.end - stretch.start) / teeth + 1
}

proof fn later_jump_spoils_nothing(markers: [Int], jumps: [Int], at: Int) {
  require every marker in markers { marker <= at }
  claim cuts_between(markers, jumps + [at]) == cuts_between(markers, jumps)
}

proof fn marker_ends_a_cut(markers: [Int], jumps: [Int], end: Int) {
  require markers.size > 0
  claim cuts_between(markers + [end], jumps)
    == cuts_between(markers, jumps) + [cut_at(markers[markers.size - 1], end, jumps)]
}

proof fn sorts_one_more(before: Cycles, after: Cycles, cuts: [Cut], cut: Cut, teeth: Int) {
  require before.sorts(cuts, teeth), after.follows(before, cut, teeth)
  claim after.sorts(cuts + [cut], teeth)
}
