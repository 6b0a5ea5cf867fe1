// Cuts a recording into cycles, and discards the ones that can't be trusted.
part unmarked, lemmas/cycles

import masks
import ./filters { larger, smaller }
import ./recording { is_in_order, shifted }

// A lost tooth doubles a time, and a false one leaves at most half of it. No engine changes its
// speed by anything like that in one tooth.
const max_step: F32 = 1.5

// No wheel turns this fast, so a shorter time is electrical noise.
const min_micros: F32 = 1.0

// A range of a recording's times.
pub data Span { start: Size, end: Size }

// A range of a recording's valid cycles, which are numbered from 0.
pub data CycleRange { first: Size, end: Size }

// A stretch is the span of some valid cycles in a row, across which a filter can slide.
pub data Cycles {
  valid: Size = 0,
  stretches: List<Span> = [],
  wrong_count: Size = 0,
  irregular: Size = 0,   // The count is right, but a time isn't, as when two glitches cancel.
  uncounted: Size = 0,   // With no marker, these lie beyond a long glitch, which lost the count.
  markerless: Size = 0,  // With a marker, these are the other whole cycles, where it was missing.
}

// A valid cycle joins the last stretch if it touches it, unless `starts_stretch` is set. Two
// stretches touch where the cycle that was discarded between them had no teeth.
inline fn Cycles.add(
  edit self,
  span: Span,
  cycle_teeth: Size,
  has_sound_times: Bool,
  starts_stretch: Bool = false,
) {
  require cycle_teeth > 0
  proved require @is_whole(cycle_teeth)

  claim @is_whole(cycle_teeth)
  claim @follows(old self, Cut { start: span.start, end: span.end, has_sound_times }, cycle_teeth)

  if span.end - span.start != cycle_teeth {
    @wrong_count += 1
  } else if has_sound_times {
    @valid += 1
    if @stretches.last()?.end == span.start and not starts_stretch {
      spec last = @stretches[@stretches.size - 1]
      spec earlier = @stretches[..@stretches.size - 1]
      prove @stretches == earlier + [last]
      proof one_cycle_longer(last, Span { ..last, end: span.end }, cycle_teeth)
      @stretches[@stretches.size - 1].end = span.end
      prove @stretches == earlier + [Span { ..last, end: span.end }]
    } else {
      @stretches.push(span)
    }
  } else {
    @irregular += 1
  }
}

// Lists the valid cycles one by one.
pub fn Cycles.spans(self, cycle_teeth: Size) -> List<Span> {
  var spans = List<Span>()
  for stretch in @stretches {
    for start in stretch.start..stretch.end by cycle_teeth {
      spans.push(Span { start, end: start + cycle_teeth })
    }
  }

  spans
}

// Returns just the valid cycles that are chosen, with no count of any others. Stretches that
// were apart stay apart.
pub fn Cycles.only(self, is_chosen: [Bool], cycle_teeth: Size) -> Cycles {
  proved require @is_whole(cycle_teeth), is_chosen.size == @valid

  claim result.is_whole(cycle_teeth) and result.valid <= @valid
  claim result.starts(cycle_teeth) == chosen(@starts(cycle_teeth), is_chosen)

  var kept = Cycles {}, number: Size = 0
  spec var passed = List<Int>()
  for place, stretch in @stretches {
    invariant passed == starts_in(@stretches[..place], cycle_teeth) and number == passed.size
    invariant kept.is_whole(cycle_teeth) and kept.valid <= number
    invariant kept.starts(cycle_teeth) == chosen(passed, is_chosen)

    for i in 0..(stretch.end - stretch.start) / cycle_teeth {
      invariant passed
        == starts_in(@stretches[..place], cycle_teeth) + stretch.starts(cycle_teeth)[..i]
      invariant kept.is_whole(cycle_teeth) and kept.valid <= number and number == passed.size
      invariant kept.starts(cycle_teeth) == chosen(passed, is_chosen)

      span = Span {
        start: stretch.start + i * cycle_teeth,
        end: stretch.start + (i + 1) * cycle_teeth,
      }

      if is_chosen[number] {
        kept.add(span, cycle_teeth, has_sound_times: true, starts_stretch: i == 0)
      }

      number += 1
      spec passed += [span.start]
    }
  }

  kept
}

// Cuts a recording at its markers as it's read, without keeping them.
pub type Cutter {
  pub readonly cycle_teeth: Size,
  pub readonly cycles: Cycles = Cycles {},  // Just those that are cut at a marker at each end.
  first_marker: Size = 0,
  pub readonly last_marker: Size? = none,
  missed_markers: Size = 0,  // How many were due between those two, and didn't come.
  last_jump: Size = 0,
  was_empty: Bool = false,  // Whether the last cycle had no teeth, as where two logs are joined.
  pub readonly markers: ProofOnly<List<Size>> = proof_only([]),
  pub readonly jumps: ProofOnly<List<Size>> = proof_only([]),
}
  claim @cycle_teeth > 0 and @cycles.is_whole(@cycle_teeth)
  // From each marker to the next is a cycle, which is either kept or counted as discarded.
  claim @cycles.sorts(cuts_between(@markers, @jumps), @cycle_teeth) and @cycles.uncounted == 0
  claim @last_marker == @markers.last()
  // Up to the last marker, every whole cycle is accounted for.
  claim @cycles.markerless == 0
  claim @cycles.total() + @first_marker / @cycle_teeth + @missed_markers
    == whole_cycles(@markers, @last_marker else 0, @cycle_teeth)
  claim (@last_marker else 0)
    < (whole_cycles(@markers, @last_marker else 0, @cycle_teeth) + @cycles.wrong_count + 1)
      * @cycle_teeth
  claim (every jump in @jumps { jump <= @last_jump })
    and (@last_jump == 0 or @jumps.has(@last_jump))

pub fn Cutter.new(cycle_teeth: Size) -> Cutter {
  require cycle_teeth > 0

  Cutter { cycle_teeth }
}

// Takes the next part of the recording. Its markers and its jumps are counted from `offset`.
pub fn Cutter.add(edit self, offset: Size, markers: [Size], jumps: [Size]) {
  proved require @is_before(offset), is_in_order(markers), is_in_order(jumps)

  claim @markers == old @markers + shifted(markers, offset)
  claim @jumps == old @jumps + shifted(jumps, offset)

  var passed: Size = 0
  for i, marker in markers {
    invariant @markers == old @markers + shifted(markers[..i], offset)
    invariant if i > 0 and passed < jumps.size { markers[i - 1] <= jumps[passed] }

    while passed < jumps.size and jumps[passed] < marker {
      invariant @jumps == old @jumps + shifted(jumps[..passed], offset)

      @add_jump(offset + jumps[passed])
      passed += 1
    }

    @add_marker(offset + marker)
  }

  for i in passed..jumps.size { @add_jump(offset + jumps[i]) }
}

// Returns all the cycles of a recording of this size, or none if it had no marker.
pub fn Cutter.all_cycles(self, size: Size) -> Cycles? {
  after_last = size - (try @last_marker)
  markerless = @first_marker / @cycle_teeth + @missed_markers + after_last / @cycle_teeth
  Cycles { ..@cycles, markerless }
}

inline fn Cutter.add_jump(edit self, at: Size) {
  proved require (every marker in @markers { marker <= at }), every jump in @jumps { jump <= at }

  claim @jumps == old @jumps + [at] and @markers == old @markers

  @last_jump = at
  @jumps = proof_only(@jumps + [at])
}

inline fn Cutter.add_marker(edit self, end: Size) {
  proved require every jump in @jumps { jump < end }

  claim @markers == old @markers + [end] and @jumps == old @jumps

  if @last_marker is some(start) {
    spec cut = Cut { start, end, has_sound_times: @last_jump <= start }
    prove cut == cut_at(start, end, @jumps)
    proof marker_ends_a_cut(@markers, @jumps, end)
    proof marker_adds_its_cycles(@markers, end, @cycle_teeth)
    @cycles.add(Span { start, end }, @cycle_teeth, @last_jump <= start, starts_stretch: @was_empty)
    @missed_markers += max((end - start) / @cycle_teeth - 1, 0)
    @was_empty = start == end
  } else {
    @first_marker = end
  }

  @last_marker = end
  @markers = proof_only(@markers + [end])
}

inline fn can_follow(previous: F32, time: F32) -> Bool {
  (previous >= min_micros)
    & (time >= min_micros)
    & (time < max_step * previous)
    & (previous < max_step * time)
}

const search_size = 128

// Returns the position of each time that can't follow the one before it.
pub simd fn find_jumps(times: [F32]) -> List<Size> {
  claim is_in_order(result)
  claim every at in result { is_jump(times, at) }
  claim has_jumps_before(result, times, times.size)

  var jumps = List<Size>()
  for start in 1..times.size by search_size {
    near = times[start - 1..].first_items(search_size + 1)
    if near.size > search_size and is_all_smooth(near) { continue }
    for i in 1..near.size {
      invariant is_in_order(jumps)
        and every at in jumps { at < start - 1 + i and is_jump(times, at) }

      invariant has_jumps_before(jumps, times, start - 1 + i)

      if not can_follow(near[i - 1], near[i]) { jumps.push(start - 1 + i) }
    }
  }

  jumps
}

// Does what `is_regular` does, for one size, and looks across the lanes only once.
inline fn is_all_smooth(times: [F32]) -> Bool {
  require times.size == search_size + 1

  claim if result and are_times(times) { has_no_jump(times, 0, times.size) }

  var least = [min_micros; 16], excess = [F32(-1); 16]
  for row in 0..search_size / 16 {
    for k in 0..16 {
      invariant lanes_show_jumps(times, 16 * row + k, least, excess)

      (previous, time) = (times[16 * row + k], times[16 * row + k + 1])
      proof lane_shows_jump(least[k], excess[k], previous, time)
      least[k] = smaller(least[k], smaller(previous, time))
      excess[k] = larger(excess[k], larger(previous, time) - max_step * smaller(previous, time))
    }
  }

  masks.bitmask_x16(k => (least[k] < min_micros) | (excess[k] >= 0.0)) == 0
}

simd fn is_regular(times: [F32]) -> Bool {
  claim result == has_no_jump(times, 0, times.size)

  var jumps: u32 = 0
  for i in 1..times.size {
    jumps |= if can_follow(times[i - 1], times[i]) { 0 } else { 1 }
  }

  jumps == 0
}

// Some times that ought to be a cycle.
pub spec data Cut { start: Int, end: Int, has_sound_times: Bool }

spec fn Cut.teeth(self) -> Int { @end - @start }

// A jump at a marker lies between two cycles, and spoils neither.
spec fn cut_at(start: Int, end: Int, jumps: [Int]) -> Cut {
  Cut { start, end, has_sound_times: not any jump in jumps { start < jump < end } }
}

pub spec fn cuts_between(markers: [Int], jumps: [Int]) -> [Cut] {
  range_list(1, markers.size).map(i => cut_at(markers[i - 1], markers[i], jumps))
}

// Whether it keeps just the sound cuts with the right count, and counts each of the others once.
pub spec fn Cycles.sorts(self, cuts: [Cut], teeth: Int) -> Bool {
  @starts(teeth)
      == cuts.filter(cut => cut.teeth() == teeth and cut.has_sound_times).map(cut => cut.start)
    and @wrong_count == cuts.count(cut => cut.teeth() != teeth)
    and @irregular == cuts.count(cut => cut.teeth() == teeth and not cut.has_sound_times)
    and @valid + @wrong_count + @irregular == cuts.size
}

spec fn Cycles.follows(self, before: Cycles, cut: Cut, teeth: Int) -> Bool {
  is_kept = cut.teeth() == teeth and cut.has_sound_times
  @starts(teeth)
      == (if is_kept { before.starts(teeth) + [cut.start] } else { before.starts(teeth) })
    and @valid == before.valid + Int(is_kept)
    and @wrong_count == before.wrong_count + Int(cut.teeth() != teeth)
    and @irregular == before.irregular + Int(cut.teeth() == teeth and not is_kept)
    and @uncounted == before.uncounted
    and @markerless == before.markerless
}

// All the cycles that the Cycles line tells of.
pub spec fn Cycles.total(self) -> Int {
  @valid + @wrong_count + @irregular + @uncounted + @markerless
}

// The whole cycles' worth of teeth in a log of this size. There's at least one between two markers.
pub spec fn whole_cycles(markers: [Int], size: Int, teeth: Int) -> Int {
  if markers.is_empty() or teeth <= 0 { return 0 }
  markers[0] / teeth
    + range_list(1, markers.size).sum(i => max((markers[i] - markers[i - 1]) / teeth, 1))
    + (size - markers[markers.size - 1]) / teeth
}

// Where each valid cycle begins.
pub spec fn Cycles.starts(self, teeth: Int) -> [Int] { starts_in(@stretches, teeth) }

pub spec fn starts_in(stretches: [Span], teeth: Int) -> [Int] {
  stretches.flat_map(stretch => stretch.starts(teeth))
}

pub spec fn Span.starts(self, teeth: Int) -> [Int] {
  if teeth <= 0 { return [] }
  range_list(0, (@end - @start) / teeth).map(cycle => @start + cycle * teeth)
}

pub spec fn chosen(starts: [Int], is_chosen: [Bool]) -> [Int] {
  last = starts.last() else return []
  earlier = chosen(starts[..starts.size - 1], is_chosen)
  if is_chosen.get(starts.size - 1) == true { earlier + [last] } else { earlier }
}

// Whether the stretches are made of whole cycles, and have as many as are said to be valid.
pub spec fn Cycles.is_whole(self, teeth: Int) -> Bool {
  teeth > 0 and @starts(teeth).size == @valid and every stretch in @stretches {
    stretch.start < stretch.end and (stretch.end - stretch.start) % teeth == 0
  }
}

// Whether the part of the recording from `offset` on can come next.
pub spec fn Cutter.is_before(self, offset: Int) -> Bool {
  (every marker in @markers { marker <= offset }) and every jump in @jumps { jump < offset }
}

// Whether this time and the one before it differ by a ratio of 1.5, or either is under 1 µs.
pub spec fn is_jump(times: [F32], at: Int) -> Bool {
  0 < at < times.size
    and not (times[at - 1] >= 1.0
      and times[at] >= 1.0
      and times[at] < 1.5 * times[at - 1]
      and times[at - 1] < 1.5 * times[at])
}

spec fn has_no_jump(times: [F32], start: Int, end: Int) -> Bool {
  every at in start + 1..end { not is_jump(times, at) }
}

// Reading a line refuses any others.
spec fn are_times(times: [F32]) -> Bool {
  every time in times { 0.0 <= time <= 1.0e12 }
}

spec fn has_jumps_before(jumps: [Int], times: [F32], end: Int) -> Bool {
  not are_times(times) or every at in 1..end { not is_jump(times, at) or jumps.has(at) }
}
