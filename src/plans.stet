// Reads the times in a block of text all at once.
//
// A block's shape is its text with every digit made a 0. A log has few shapes, and all the blocks
// of one shape have their times in the same places. So a plan is made for each shape, and
// remembered.
import masks

// A block's own lines are those that end after its lead, which overlaps the block before.
pub const block_bytes = 64
pub const lead_bytes = 10
pub const stride = block_bytes - lead_bytes

pub const lanes = 16

// This many fit an F32 exactly, so that one division rounds just as reading the text would.
const max_digits = 7

type Block = [u8; block_bytes]

pub type Plan {
  shape: Block,
  limits: Block = [0; block_bytes],  // How far above the shape each byte may be.
  // Where each time's last four digits are, and the four before those. Digits that it doesn't have
  // are taken from its line feed.
  low_places: Block = [0; block_bytes],
  high_places: Block = [0; block_bytes],
  divisors: [F32; lanes] = [1.0; lanes],
  pub readonly is_usable: Bool = true,  // False if some line isn't just a plain time or a marker.
  pub readonly count: u8 = 0,
  pub readonly marker: u8? = none,  // How many of the times come before it.
}

fn Plan.new(shape: Block) -> Plan {
  var plan = Plan { shape }
  for k in 0..block_bytes {
    plan.limits[k] = if shape[k] == '0' { 9 } else { 0 }
  }

  var start = shape[..lead_bytes].find_last('\n')
  var ends = masks.bitmask_x64(k => shape[k] == '\n') >> lead_bytes
  while ends != 0 and plan.is_usable {
    end = lead_bytes + masks.first_set_bit(ends)
    plan.is_usable = start is some(line_feed) and plan.add_line(line_feed + 1, end)
    start = end
    ends = masks.clear_first_set_bit(ends)
  }

  plan
}

// Returns false if the line can't be planned for.
fn Plan.add_line(edit self, start: Size, line_feed: Size) -> Bool {
  end = if @shape[line_feed - 1] == '\r' { line_feed - 1 } else { line_feed }
  if @shape[start..end] is ['M' | 'm'] and @marker is none {
    @marker = @count
    return true
  }

  if @count == lanes or @shape[start] != '0' or @shape[end - 1] != '0' { return false }
  var places = [u8(line_feed); 8], digits = 0, has_point = false
  for at in reverse start..end {
    if @shape[at] == '0' and digits < max_digits {
      places[digits] = u8(at)
      digits += 1
    } else if @shape[at] == '.' and not has_point {
      has_point = true
      @divisors[@count] = F32(10.pow(digits))
    } else {
      return false
    }
  }

  @low_places.store_le32(4 * Int(@count), places.load_le32(0))
  @high_places.store_le32(4 * Int(@count), places.load_le32(4))
  @count += 1
  true
}

// Only the first `count` of these mean anything. The block has to have this plan's shape.
pub inline fn Plan.times(self, block: [u8]) -> [F32; lanes] {
  require block.size == block_bytes

  var digits = [u8(0); block_bytes], times = [F32(0); lanes]
  for k in 0..block_bytes { digits[k] = block[k] -% @shape[k] }
  (low, high) = (four_digits(digits, @low_places), four_digits(digits, @high_places))
  for k in 0..lanes {
    times[k] = F32(high[k]).mul_add(10_000.0, F32(low[k])) / @divisors[k]
  }

  times
}

inline fn four_digits(digits: Block, places: Block) -> [i32; lanes] {
  var pairs = [i16(0); 2 * lanes], numbers = [i32(0); lanes]
  var picked = [u8(0); block_bytes], weights = [i8(0); block_bytes]
  for k in 0..block_bytes {
    weights[k] = if k % 2 == 0 { 1 } else { 10 }
  }

  for k in 0..block_bytes { picked[k] = digits[places[k] % block_bytes] }
  for k in 0..2 * lanes {
    ones = i32(picked[2 * k]) * i32(weights[2 * k])
    tens = i32(picked[2 * k + 1]) * i32(weights[2 * k + 1])

    // This always fits. With the clamp, the compiler sees that the loop is one instruction.
    pairs[k] = i16((ones + tens).clamp(-32768, 32767))
  }

  for k in 0..lanes { numbers[k] = i32(pairs[2 * k]) + 100 * i32(pairs[2 * k + 1]) }
  numbers
}

const slot_bits = 13
const slot_count = 1 << slot_bits

// When there are this many, they're all forgotten.
const max_plans = slot_count / 4

// Comments can make many shapes that share a slot. Those that don't fit this near it get no plan.
const max_probes = 8

// A hash table. Each slot has the number of a plan, counted from 1, or else 0.
pub type Plans {
  slots: List<u16> = List.filled(slot_count + max_probes, 0),
  plans: List<Plan> = [],
}

pub fn Plans.new() -> Plans { Plans {} }

inline fn first_slot(block: [u8]) -> Size {
  require block.size == block_bytes

  punctuation = masks.bitmask_x64(k => block[k] < '0')
  Size((punctuation *% 0x9e37_79b9_7f4a_7c15) >> (64 - slot_bits))
}

inline fn Plan.suits(self, block: [u8]) -> Bool {
  require block.size == block_bytes

  masks.bitmask_x64(k => block[k] -% @shape[k] > @limits[k]) == 0
}

pub inline fn Plans.find(self, block: [u8]) -> read Plan? {
  require block.size == block_bytes

  first = first_slot(block)
  for slot in first..first + max_probes {
    if @slots[slot] == 0 { break }
    plan = @plans[Int(@slots[slot]) - 1]
    if plan.suits(block) { return plan }
  }

  none
}

// Makes a plan for the block if there isn't one, and returns whether it can be used.
pub simd fn Plans.learn(edit self, block: [u8]) -> Bool {
  require block.size == block_bytes

  if @find(block) is some(plan) { return plan.is_usable }
  if @plans.size == max_plans { self = Plans() }
  first = first_slot(block)
  free = @slots[first..first + max_probes].find(0) else return false
  var shape = [u8(0); block_bytes]
  for k in 0..block_bytes {
    shape[k] = if block[k].is_digit() { '0' } else { block[k] }
  }

  @plans.push(Plan(shape))
  @slots[first + free] = u16(@plans.size)
  @plans[@plans.size - 1].is_usable
}
