// Finds where the engine slowed down as it does after a rev in neutral. It goes by nothing but
// `micros`, the time that each valid cycle took.
import ./cycles { CycleRange }

// Friction changes smoothly, so each loss is within one part in this many of the one before.
const loss_parts = 10.0

// A rev rises from idle within this many cycles, and is back there within the second number.
const rise_cycles = 100
const settle_cycles = 20

// In gear, the weight of the bus makes it slower than this.
const min_rpm_per_second = 200.0

pub fn cycle_rpm(micros: F64) -> F64 { 120.0e6 / micros }

// The fall in the square of the speed, from the cycle before this one.
fn loss(micros: [F64], at: Size) -> F64 {
  (before, after) = (cycle_rpm(micros[at - 1]), cycle_rpm(micros[at]))
  before * before - after * after
}

// Whether this cycle carries on a slowdown that has the two before it.
fn carries_on(micros: [F64], at: Size) -> Bool {
  previous = loss(micros, at - 1)
  micros[at] > micros[at - 1] and (loss(micros, at) - previous).abs() <= previous / loss_parts
}

// Returns the slowdowns among some cycles in a row. One's last cycle may be the next one's first.
pub fn find(micros: [F64], stretch: CycleRange) -> List<CycleRange> {
  require stretch.end <= micros.size

  claim every run in result { is_slowdown(micros, stretch, run) }
  claim every run: CycleRange {
    if is_slowdown(micros, stretch, run) { result.has(run) }
  }

  var found = List<CycleRange>(), at = stretch.first + 1
  while at < stretch.end {
    invariant at > stretch.first and not is_smooth(micros, stretch, at)
    invariant every run in found { is_slowdown(micros, stretch, run) }
    invariant every run: CycleRange {
      if is_slowdown(micros, stretch, run) and run.first + 1 < at { found.has(run) }
    }

    var end = at + 1
    if micros[at] > micros[at - 1] {
      while end < stretch.end and carries_on(micros, end) {
        invariant at < end <= stretch.end
          and every i in at + 1..end { is_smooth(micros, stretch, i) }

        end += 1
      }

      found.push(CycleRange { first: at - 1, end })
    }

    at = end
  }

  found
}

pub fn is_in_rev(micros: [F64], slowdown: CycleRange) -> Bool {
  claim result == has_idle_around(micros, slowdown)

  at_half_speed = 2.0 * micros[slowdown.first]
  micros[..slowdown.first].last_items(rise_cycles).any(time => time > at_half_speed)
    and micros[slowdown.end..].first_items(settle_cycles).any(time => time > at_half_speed)
}

pub fn is_quick(micros: [F64], slowdown: CycleRange) -> Bool {
  lost_rpm = cycle_rpm(micros[slowdown.first]) - cycle_rpm(micros[slowdown.end - 1])
  lost_rpm >= min_rpm_per_second * micros[slowdown.first..slowdown.end].sum() / 1.0e6
}

// The ratio of its first speed to its last.
pub fn speed_ratio(micros: [F64], slowdown: CycleRange) -> F64 {
  micros[slowdown.end - 1] / micros[slowdown.first]
}

spec fn is_slower(micros: [F64], stretch: CycleRange, at: Int) -> Bool {
  stretch.first < at < stretch.end <= micros.size and micros[at] > micros[at - 1]
}

spec fn speed_squared(micros: F64) -> F64 { (120.0e6 / micros) * (120.0e6 / micros) }

// Whether this cycle and the last are each slower, and this loss is within a tenth of that one.
spec fn is_smooth(micros: [F64], stretch: CycleRange, at: Int) -> Bool {
  if not (is_slower(micros, stretch, at - 1) and is_slower(micros, stretch, at)) { return false }
  previous = speed_squared(micros[at - 2]) - speed_squared(micros[at - 1])
  (speed_squared(micros[at - 1]) - speed_squared(micros[at]) - previous).abs() <= previous / 10.0
}

// Whether the run slows smoothly all through, and goes as far as it can each way.
pub spec fn is_slowdown(micros: [F64], stretch: CycleRange, run: CycleRange) -> Bool {
  run.first + 2 <= run.end <= stretch.end
    and is_slower(micros, stretch, run.first + 1)
    and (every at in run.first + 2..run.end { is_smooth(micros, stretch, at) })
    and not is_smooth(micros, stretch, run.first + 1)
    and not is_smooth(micros, stretch, run.end)
}

// Whether one of the 100 cycles before it, and one of the 20 after, have under half its first
// speed.
pub spec fn has_idle_around(micros: [F64], run: CycleRange) -> Bool {
  first = micros.get(run.first) else return false
  (any at in max(run.first - 100, 0)..run.first { micros[at] > 2.0 * first })
    and any at in run.end..min(run.end + 20, micros.size) { micros[at] > 2.0 * first }
}
