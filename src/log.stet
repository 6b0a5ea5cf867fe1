// Holds a whole recording in packed blocks, from which any part's times can be had with the wheel's
// gaps filled.
part lemmas/log

import ./cycles { Cutter, Cycles, Span, cut_unmarked, find_jumps, whole_cycles }
import ./engine { Wheel }
import ./gap_rules
import ./gaps { Gaps }
import ./packing { Packed, Scratch }
import ./recording { Recording, count_at, is_in_order, shifted }

// `start` and `size` count filled times.
type Block { start: Size = 0, size: Size, logged: Packed, gaps: Gaps }

fn Block.unpack(self, edit times: [F32], edit scratch: Scratch) {
  unit = @logged.unit
  @logged.unpack(edit scratch, codes => @gaps.fill(codes, edit times, code => unit.time(code)))
}

// A block that isn't in a log yet, and what the cutter needs to know of it.
pub type NewBlock {
  block: Block,
  markers: List<Size>,
  jumps: List<Size>,
  logged_markers: ProofOnly<List<Size>>,  // Where the markers were before the gaps were filled.
}
  claim every marker in @logged_markers { marker <= @block.logged.size }
  claim @markers == @block.gaps.all_moved(@logged_markers)
  claim @block.size == @block.logged.size + @block.gaps.teeth_missing()
  claim is_in_order(@markers) and every marker in @markers { marker <= @block.size }
  claim is_in_order(@jumps) and every jump in @jumps { jump < @block.size }

pub type Log { wheel: Wheel, size: Size = 0, blocks: List<Block> = [], pub readonly cutter: Cutter }
  claim @cutter.is_before(@size)

pub fn Log.new(wheel: Wheel) -> Log { Log { wheel, cutter: Cutter(2 * Int(wheel.teeth)) } }

pub fn Log.add(edit self, take blocks: List<NewBlock>) {
  // Each marker and each jump reaches the cutter once, at its place in the whole recording.
  claim @cutter.markers == old @cutter.markers + markers_in(old blocks, old @size)
  claim @cutter.jumps == old @cutter.jumps + jumps_in(old blocks, old @size)
  claim @size == old @size + filled_size(old blocks)

  for i, new in take blocks {
    spec added = (old blocks)[..i]

    invariant @size == old @size + filled_size(added) and @cutter.is_before(@size)

    @cutter.add(@size, new.markers, new.jumps)
    start = @size
    @size += new.block.size
    @blocks.push(Block { ..take new.block, start })
  }
}

pub fn Log.has_marker(self) -> Bool {
  claim result == (@cutter.markers.size > 0)

  @cutter.last_marker is not none
}

pub fn Log.cycles(self) -> Cycles {
  // With the marker, every whole cycle is counted once.
  claim if @has_marker() { @is_all_counted_in(result) }

  // So all that's left out is less than a cycle at each end, and in each cut with a wrong count.
  claim if @has_marker() {
    @size < (result.total() + result.wrong_count + 2) * @cutter.cycle_teeth
  }

  if @cutter.all_cycles(@size) is some(marked) { return marked }

  var times = @times()
  for block in @blocks { block.gaps.even_out_splits(edit times[block.start..]) }
  cut_unmarked(times, @cutter.cycle_teeth)
}

// At which tooth of a turn the wheel's gap begins, in the cycle that starts at this time.
pub fn Log.gap_tooth(self, start: Size) -> Size? {
  end = start + @cutter.cycle_teeth
  for block in @blocks_over(Span { start, end }) {
    if block.gaps.next_from(start - block.start) is some(at) and block.start + at < end {
      return (block.start + at - start) % @wheel.teeth
    }
  }

  none
}

// The same, in the first of these valid cycles.
pub fn Log.first_gap_tooth(self, cycles: Cycles) -> Size? {
  @gap_tooth((try cycles.stretches.first()).start)
}

fn Log.blocks_over(self, span: Span) -> [Block] {
  first = @blocks.partition_point(block => block.start + block.size <= span.start)
  @blocks[first..@blocks.partition_point(block => block.start < span.end)]
}

// Unpacks the whole log.
pub fn Log.times(self) -> List<F32> {
  var window = Window()
  _ = window.show(self, 0, @size)
  window.times.truncate(@size)
  window.times
}

// The log that some valid cycles' lines would make as a file of their own, with their markers.
pub fn Log.cut_out(self, span: Span) -> Log {
  var packer = Packer(@wheel), alone = Log(@wheel), scratch = Scratch()
  for block in @blocks_over(span) {
    var places: List<Size> = List.filled_by(block.logged.size, i => i)
    block.gaps.move(edit places)
    block.logged.unpack(edit scratch, codes => {
      for i, code in codes {
        at = block.start + places[i]
        if not (span.start <= at < span.end) { continue }
        if (at - span.start) % @cutter.cycle_teeth == 0 { packer.recent.add_marker() }
        packer.recent.add_time(block.logged.unit.time(code))
      }
    })
  }

  packer.recent.add_marker()
  alone.add(packer.finish())
  alone
}

// Unpacks a log as it slides along it.
pub type Window {
  start: Int = 0,
  end: Int = 0,
  times: List<F32> = [],  // This never shrinks, so that it's cleared only once.
  next_block: Size = 0,
  scratch: Scratch = Scratch(),
}

pub fn Window.new() -> Window { Window {} }

// Returns the times from `start` to `end`, with zeros for any that are outside the log.
pub fn Window.show(edit self, log: Log, start: Int, end: Int) -> edit [F32] {
  if not (@start <= start <= @end) {
    @next_block = log.blocks.partition_point(block => block.start + block.size <= start)
    block_start = log.blocks.get(@next_block)?.start else start
    @start = min(start, block_start)
    @end = @start
    @grow(block_start - @start).fill(0.0)
  } else if end > @end {
    @times.copy_items(start - @start, 0, @end - start)
    @start = start
  }

  @times.grow_to(end - @start, 0.0)
  while @end < end and log.blocks.get(@next_block) is some(block) {
    _ = @grow(block.size)
    block.unpack(edit @times[..@end - @start].last_items(block.size), edit @scratch)
    @next_block += 1
  }

  @grow(max(end - @end, 0)).fill(0.0)
  @times[start - @start..end - @start]
}

// Returns the room that it adds at the end.
fn Window.grow(edit self, size: Size) -> edit [F32] {
  @end += size
  @times.grow_to(@end - @start, 0.0)
  @times[@end - @start - size..@end - @start]
}

// Makes blocks from times as they're logged. It holds some back on each side of where it has got
// to, since a time's neighbors say whether it's a gap.
pub type Packer {
  pub recent: Recording = Recording(),
  done: Size = 0,           // How many of the recent times are already in blocks.
  head: Recording? = none,  // The times around the start of the first block.
  wheel: Wheel,
  is_later: Bool = false,
  blocks: List<NewBlock> = [],
  filled: List<F32> = [],
  scratch: Scratch = Scratch(),
}
  claim if @head is some(head) { head.times.size == 2 * reach(@wheel) }
  claim if @is_later and @head is none { @done == reach(@wheel) and @blocks.is_empty() }

pub fn Packer.new(wheel: Wheel) -> Packer { Packer { wheel } }

// For a later part of a recording. It leaves its first few times to the packer that it will join.
pub fn Packer.for_later_times(wheel: Wheel) -> Packer {
  Packer { wheel, is_later: true, done: reach(wheel) }
}

// One more than a gap needs, to find a jump from the last time of the block before.
fn reach(wheel: Wheel) -> Size { gap_rules.reach(wheel) + 1 }

// Makes a block, if it can have at least `min_size` times.
pub fn Packer.pack(edit self, min_size: Size) {
  // No marker is lost, repeated or moved where a block ends.
  claim @holds_same_as(old self)

  end = @recent.times.size - reach(@wheel)
  if end - @done < max(min_size, reach(@wheel)) { return }
  if @head is none { @head = @recent.first(2 * reach(@wheel)) }
  @add_ready_block()
  @recent.drop_first(end - reach(@wheel))
  @done = reach(@wheel)
}

fn Packer.add_ready_block(edit self) {
  proved require not @is_later or @head is not none

  claim @holds_same_as(old self) and @done == @recent.times.size - reach(@wheel)

  @add_block(@recent.times.size - reach(@wheel), is_last: false)
}

// Packs the times where the two meet, and carries on from where the other got to.
pub fn Packer.join(edit self, take later: Packer) {
  require not @is_later, later.is_later, later.wheel == @wheel, @done <= @recent.times.size

  // No marker is lost, repeated or moved where two parts of a file meet.
  claim @size() == (old self).size() + (old later).size()
  claim every at in 0..=@size() {
    @markers_at(at) == (old self).markers_at(at) + (old later).markers_at(at - (old self).size())
  }

  head = later.head else return @recent.append(later.recent)
  spec before = (old self).size()
  @recent.append(head)
  @add_ready_block()

  proof joining_blocks(@blocks, later.blocks, before + later.size())
  @blocks.append(take later.blocks)
  @recent = take later.recent
  @done = later.done
}

pub fn Packer.take_blocks(edit self) -> List<NewBlock> {
  require not @is_later

  claim (old self).size() == logged_size(result) + @size()
  claim every at in 0..=(old self).size() {
    (old self).markers_at(at)
      == logged_markers_at(result, at) + @markers_at(at - logged_size(result))
  }

  replace(edit @blocks, [])
}

// Returns the blocks that are left, at the end of the recording.
pub fn Packer.finish(take self) -> List<NewBlock> {
  require not @is_later

  // The blocks have every marker, even one after the last time.
  claim logged_size(result) == (old self).size()
  claim every at in 0..=(old self).size() {
    logged_markers_at(result, at) == (old self).markers_at(at)
  }

  @add_block(@recent.times.size, is_last: true)
  @take_blocks()
}

// A marker at the very end is left for the next block, unless this is the last.
fn Packer.add_block(edit self, end: Size, is_last: Bool) {
  proved require not @is_later or @head is not none

  claim @done == end and logged_size(@blocks) == logged_size(old @blocks) + end - old @done
  claim @blocks.last() is some(new)
    and identical(@blocks, old @blocks + [new])
    and every at in 0..=end - old @done {
      count_at(new.logged_markers, at)
        == if old @done + at < end or is_last { @recent.markers_at(old @done + at) } else { 0 }
    }

  (times, start) = (@recent.times[..], @done)
  found = Gaps.find(times, start, end, @wheel)
  size = end - start + found.added()

  // The block's first time may jump from the one before it.
  lead = min(start, 1)
  @filled.grow_to(lead + size, 0.0)
  if start > 0 { @filled[0] = gaps.share(times, start - 1, @wheel) }
  found.fill(times[start..end], edit @filled[lead..lead + size], time => time)
  jumps: List<Size> = find_jumps(@filled[..lead + size]).map(jump => jump - lead)

  markers_start = @recent.markers.partition_point(marker => marker < start)
  markers_end = @recent.markers.partition_point(marker => marker < end + Int(is_last))
  proof recording.slice_keeps_counts(
    @recent.markers,
    markers_start,
    markers_end,
    start,
    end + Int(is_last),
  )
  var markers: List<Size> =
    @recent.markers[markers_start..markers_end].map(marker => marker - start)
  logged_markers: ProofOnly<List<Size>> = proof_only(markers)
  proof gaps.moving_keeps_order(found, markers)
  prove every marker in markers { marker <= end - start }
  found.move(edit markers)

  logged = Packed(times[start..end], 2 * @wheel.logged_teeth(), edit @scratch)
  block = Block { size, logged, gaps: found }
  @blocks.push(NewBlock { block, markers, jumps, logged_markers })
  @done = end
}

pub spec fn Log.is_all_counted_in(self, cycles: Cycles) -> Bool {
  cycles.total() == whole_cycles(@cutter.markers, @size, @cutter.cycle_teeth)
}

// How many logged times it holds, in its blocks and on each side of them.
pub spec fn Packer.size(self) -> Int {
  @skipped() + logged_size(@blocks) + @recent.times.size - @done
}

// How many markers it holds just after that many of those times.
pub spec fn Packer.markers_at(self, at: Int) -> Int {
  if at < @skipped() { return (@head else @recent).markers_at(at) }
  beyond = at - @skipped() - logged_size(@blocks)
  logged_markers_at(@blocks, at - @skipped())
    + if beyond >= 0 { @recent.markers_at(@done + beyond) } else { 0 }
}

pub spec fn Packer.holds_same_as(self, other: Packer) -> Bool {
  @size() == other.size() and every at in 0..=@size() { @markers_at(at) == other.markers_at(at) }
}

spec fn Packer.skipped(self) -> Int {
  if @is_later { reach(@wheel) } else { 0 }
}

spec fn logged_size(blocks: [NewBlock]) -> Int { blocks.sum(new => new.block.logged.size) }

spec fn filled_size(blocks: [NewBlock]) -> Int { blocks.sum(new => new.block.size) }

spec fn logged_markers_at(blocks: [NewBlock], at: Int) -> Int {
  claim if at < 0 or at > logged_size(blocks) { result == 0 }

  last = blocks.last() else return 0
  earlier = blocks[..blocks.size - 1]
  logged_markers_at(earlier, at) + count_at(last.logged_markers, at - logged_size(earlier))
}

spec fn markers_in(blocks: [NewBlock], start: Int) -> [Int] {
  last = blocks.last() else return []
  earlier = blocks[..blocks.size - 1]
  markers_in(earlier, start) + shifted(last.markers, start + filled_size(earlier))
}

spec fn jumps_in(blocks: [NewBlock], start: Int) -> [Int] {
  last = blocks.last() else return []
  earlier = blocks[..blocks.size - 1]
  jumps_in(earlier, start) + shifted(last.jumps, start + filled_size(earlier))
}
