// Finds where the engine slowed down as it does after a rev in neutral. It goes by nothing but
// `micros`, the time that each valid cycle took.
import ./cycles { CycleRange }

// Friction changes smoothly, so each loss is within one part in this many of the one before.
const loss_parts = 10.0

// A rev rises from idle within this many cycles, and is back there within the second number.
const rise_cycles = 100
const settle_cycles = 20

// In gear, the weight of the bus makes it slower than this.
const min_rpm_per_second = 200.0

pub fn cycle_rpm(micros: F64) -> F64 { 120.0e6 / micros }

// The fall in the square of the speed, from the cycle before this one.
fn loss(micros: [F64], at: Size) -> F64 {
  (before, after) = (cycle_rpm(micros[at - 1]), cycle_rpm(micros[at]))
  before * before - after * after
}

// Whether this cycle carries on a slowdown that has the two before it.
fn carries_on(micros: [F64], at: Size) -> Bool {
  previous = loss(micros, at - 1)
  micros[at] > micros[at - 1] and (loss(micros, at) - previous).abs() <= previous / loss_parts
}

// Returns the slowdowns among some cycles in a row. One's last cycle may be the next one's first.
pub fn find(micros: [F64], within: CycleRange) -> List<CycleRange> {
  require within.end <= micros.size

  claim every cycles in result { is_slowdown(micros, within, cycles) }
  claim every cycles: CycleRange {
    if is_slowdown(micros, within, cycles) { result.has(cycles) }
  }

  var found = List<CycleRange>(), at = within.first + 1
  while at < within.end {
    invariant at > within.first and not is_smooth(micros, within, at)
    invariant every cycles in found { is_slowdown(micros, within, cycles) }
    invariant every cycles: CycleRange {
      if is_slowdown(micros, within, cycles) and cycles.first + 1 < at { found.has(cycles) }
    }

    var end = at + 1
    if micros[at] > micros[at - 1] {
      while end < within.end and carries_on(micros, end) {
        invariant at < end <= within.end and every i in at + 1..end { is_smooth(micros, within, i) }

        end += 1
      }

      found.push(CycleRange { first: at - 1, end })
    }

    at = end
  }

  found
}

// Whether the engine had under half their first speed shortly before these cycles, and after.
pub fn is_in_rev(micros: [F64], cycles: CycleRange) -> Bool {
  claim result == has_idle_around(micros, cycles)

  at_half_speed = 2.0 * micros[cycles.first]
  micros[..cycles.first].last_items(rise_cycles).any(time => time > at_half_speed)
    and micros[cycles.end..].first_items(settle_cycles).any(time => time > at_half_speed)
}

// Whether these cycles lose speed too quickly for the bus to be in gear.
pub fn is_quick(micros: [F64], cycles: CycleRange) -> Bool {
  lost_rpm = cycle_rpm(micros[cycles.first]) - cycle_rpm(micros[cycles.end - 1])
  lost_rpm >= min_rpm_per_second * micros[cycles.first..cycles.end].sum() / 1.0e6
}

// The ratio of their first speed to their last.
pub fn speed_ratio(micros: [F64], cycles: CycleRange) -> F64 {
  micros[cycles.end - 1] / micros[cycles.first]
}

spec fn is_slower(micros: [F64], within: CycleRange, at: Int) -> Bool {
  within.first < at < within.end <= micros.size and micros[at] > micros[at - 1]
}

spec fn speed_squared(micros: F64) -> F64 { (120.0e6 / micros) * (120.0e6 / micros) }

// Whether this cycle and the last are each slower, and this loss is within a tenth of that one.
spec fn is_smooth(micros: [F64], within: CycleRange, at: Int) -> Bool {
  if not (is_slower(micros, within, at - 1) and is_slower(micros, within, at)) { return false }
  previous = speed_squared(micros[at - 2]) - speed_squared(micros[at - 1])
  (speed_squared(micros[at - 1]) - speed_squared(micros[at]) - previous).abs() <= previous / 10.0
}

// Whether the cycles slow smoothly all through, and go as far as they can each way.
pub spec fn is_slowdown(micros: [F64], within: CycleRange, cycles: CycleRange) -> Bool {
  cycles.first + 2 <= cycles.end <= within.end
    and is_slower(micros, within, cycles.first + 1)
    and (every at in cycles.first + 2..cycles.end { is_smooth(micros, within, at) })
    and not is_smooth(micros, within, cycles.first + 1)
    and not is_smooth(micros, within, cycles.end)
}

// Whether one of the 100 cycles before these, and one of the 20 after, have under half their first
// speed.
pub spec fn has_idle_around(micros: [F64], cycles: CycleRange) -> Bool {
  first = micros.get(cycles.first) else return false
  (any at in max(cycles.first - 100, 0)..cycles.first { micros[at] > 2.0 * first })
    and any at in cycles.end..min(cycles.end + 20, micros.size) { micros[at] > 2.0 * first }
}
