// Holds a whole recording in packed blocks, from which any part's times can be had with the wheel's
// gaps filled.
import ./cycles { Cutter, Cycles, cut_unmarked, find_jumps }
import ./engine { Wheel }
import ./gaps { Gaps }
import ./packing { Packed, Scratch }
import ./recording { Recording, is_in_order }

// `start` and `size` count filled times.
type Block { start: Size = 0, size: Size, logged: Packed, gaps: Gaps }

fn Block.unpack(self, edit times: [F32], edit scratch: Scratch) {
  unit = @logged.unit
  @logged.unpack(edit scratch, codes => @gaps.fill(codes, edit times, code => unit.time(code)))
}

// A block that isn't in a log yet, and what the cutter needs to know of it.
pub type NewBlock { block: Block, markers: List<Size>, jumps: List<Size> }
  claim is_in_order(@markers) and every marker in @markers { marker <= @block.size }
  claim is_in_order(@jumps) and every jump in @jumps { jump < @block.size }

pub type Log { size: Size = 0, blocks: List<Block> = [], pub readonly cutter: Cutter }
  claim @cutter.is_before(@size)

pub fn Log.new(wheel: Wheel) -> Log { Log { cutter: Cutter(2 * Int(wheel.teeth)) } }

pub fn Log.add(edit self, take blocks: List<NewBlock>) {
  for new in take blocks {
    @cutter.add(@size, new.markers, new.jumps)
    start = @size
    @size += new.block.size
    @blocks.push(Block { ..take new.block, start })
  }
}

pub fn Log.has_marker(self) -> Bool { @cutter.last_marker is not none }

pub fn Log.cycles(self) -> Cycles {
  if @has_marker() { @cutter.cycles } else { cut_unmarked(@times(), @cutter.cycle_teeth) }
}

// Unpacks the whole log.
pub fn Log.times(self) -> List<F32> {
  var window = Window()
  _ = window.show(self, 0, @size)
  window.times.truncate(@size)
  window.times
}

// Unpacks a log as it slides along it.
pub type Window {
  start: Int = 0,
  end: Int = 0,
  times: List<F32> = [],  // This never shrinks, so that it's cleared only once.
  next_block: Size = 0,
  scratch: Scratch = Scratch(),
}

pub fn Window.new() -> Window { Window {} }

// Returns the times from `start` to `end`, with zeros for any that are outside the log.
pub fn Window.show(edit self, log: Log, start: Int, end: Int) -> edit [F32] {
  if not (@start <= start <= @end) {
    @next_block = log.blocks.partition_point(block => block.start + block.size <= start)
    block_start = log.blocks.get(@next_block)?.start else start
    @start = min(start, block_start)
    @end = @start
    @grow(block_start - @start).fill(0.0)
  } else if end > @end {
    @times.copy_items(start - @start, 0, @end - start)
    @start = start
  }

  @times.grow_to(end - @start, 0.0)
  while @end < end and log.blocks.get(@next_block) is some(block) {
    _ = @grow(block.size)
    block.unpack(edit @times[..@end - @start].last_items(block.size), edit @scratch)
    @next_block += 1
  }

  @grow(max(end - @end, 0)).fill(0.0)
  @times[start - @start..end - @start]
}

// Returns the room that it adds at the end.
fn Window.grow(edit self, size: Size) -> edit [F32] {
  @end += size
  @times.grow_to(@end - @start, 0.0)
  @times[@end - @start - size..@end - @start]
}

// Makes blocks from times as they're logged. It holds some back on each side of where it has got
// to, since a time's neighbors say whether it's a gap.
pub type Packer {
  pub recent: Recording = Recording(),
  done: Size = 0,           // How many of the recent times are already in blocks.
  head: Recording? = none,  // The times around the start of the first block.
  wheel: Wheel,
  blocks: List<NewBlock> = [],
  filled: List<F32> = [],
  scratch: Scratch = Scratch(),
}

pub fn Packer.new(wheel: Wheel) -> Packer { Packer { wheel } }

// For a later part of a recording. It leaves its first few times to the packer that it will join.
pub fn Packer.for_later_times(wheel: Wheel) -> Packer {
  var packer = Packer(wheel)
  packer.done = packer.reach()
  packer
}

// One more than a gap needs, to find a jump from the last time of the block before.
fn Packer.reach(self) -> Size { gaps.reach(@wheel) + 1 }

// Makes a block, if it can have at least `min_size` times.
pub fn Packer.pack(edit self, min_size: Size) {
  end = @recent.times.size - @reach()
  if end - @done < max(min_size, @reach()) { return }
  if @head is none { @head = @recent.first(2 * @reach()) }
  @add_ready_block()
  @recent.drop_first(end - @reach())
  @done = @reach()
}

fn Packer.add_ready_block(edit self) {
  end = @recent.times.size - @reach()
  @add_block(end, @recent.markers.partition_point(marker => marker < end))
}

// Packs the times where the two meet, and carries on from where the other got to.
pub fn Packer.join(edit self, take later: Packer) {
  head = later.head else return @recent.append(later.recent)
  @recent.append(head)
  @add_ready_block()
  @blocks.append(take later.blocks)
  @recent = take later.recent
  @done = later.done
}

pub fn Packer.take_blocks(edit self) -> List<NewBlock> { replace(edit @blocks, []) }

// Returns the blocks that are left, at the end of the recording.
pub fn Packer.finish(take self) -> List<NewBlock> {
  @add_block(@recent.times.size, @recent.markers.size)
  @take_blocks()
}

fn Packer.add_block(edit self, end: Size, markers_end: Size) {
  proved require markers_end <= @recent.markers.size
  proved require every marker in @recent.markers[..markers_end] { marker <= end }

  (times, start) = (@recent.times[..], @done)
  found = Gaps.find(times, start, end, @wheel)
  size = end - start + found.added()

  // The block's first time may jump from the one before it.
  lead = min(start, 1)
  @filled.grow_to(lead + size, 0.0)
  if start > 0 { @filled[0] = gaps.share(times, start - 1, @wheel) }
  found.fill(times[start..end], edit @filled[lead..lead + size], time => time)
  jumps: List<Size> = find_jumps(@filled[..lead + size]).map(jump => jump - lead)

  markers_start = @recent.markers.partition_point(marker => marker < start)
  var markers: List<Size> =
    @recent.markers[markers_start..markers_end].map(marker => marker - start)
  proof gaps.moving_keeps_order(found, markers)
  prove every marker in markers { marker <= end - start }
  found.move(edit markers)
  prove is_in_order(markers)
  prove every marker in markers { marker <= size }
  prove is_in_order(jumps)
  prove every jump in jumps { jump < size }

  logged = Packed(times[start..end], 2 * @wheel.logged_teeth(), edit @scratch)
  block = Block { size, logged, gaps: found }
  @blocks.push(NewBlock { block, markers, jumps })
}
