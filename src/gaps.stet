// Fills in the teeth that a wheel such as a 60-2 leaves out, so that later stages see a whole
// wheel.
import masks
import ./engine { Wheel }

// The gaps among some logged times.
pub type Gaps { wheel: Wheel, runs: List<Run> = [] }

// Gaps that come a turn apart.
type Run { first: Size, count: Size }

// How many times on each side it takes to tell whether a time is a gap.
pub fn reach(wheel: Wheel) -> Size { wheel.logged_teeth() + 1 }

// Looks at the times from `start` to `end`, and counts the gaps' positions from `start`.
pub simd fn Gaps.find(times: [F32], start: Size, end: Size, wheel: Wheel) -> Gaps {
  var gaps = Gaps { wheel }
  if wheel.missing == 0 { return gaps }
  for from in start..end by 64 {
    var candidates = if from > 0 and from + 64 <= end {
      near = times[from - 1..from + 64]
      masks.bitmask_x64(k => is_long_beside(near[k + 1], near[k], wheel))
    } else {
      u64.max_value() >> (64 - min(end - from, 64))
    }

    while candidates != 0 {
      at = from + masks.first_set_bit(candidates)
      if is_gap(times, at, wheel) { gaps.add(at - start) }
      candidates = masks.clear_first_set_bit(candidates)
    }
  }

  gaps
}

inline fn Gaps.add(edit self, at: Size) {
  if edit @runs.last() is some(run) and at == run.first + run.count * @wheel.logged_teeth() {
    run.count += 1
  } else {
    @runs.push(Run { first: at, count: 1 })
  }
}

// Adds the logged times to `filled`, with each gap's shared out among its teeth.
pub simd fn Gaps.fill(self, logged: [F32], edit filled: List<F32>) {
  teeth = Int(@wheel.missing) + 1
  var at: Size = 0
  for run in @runs {
    for turn in 0..run.count {
      gap = run.first + turn * @wheel.logged_teeth()
      filled.extend(logged[at..gap])
      filled.grow_by(teeth, logged[gap] / F32(teeth))
      at = gap + 1
    }
  }

  filled.extend(logged[at..])
}

// Moves some rising positions among the logged times to where they are among the filled ones.
pub fn Gaps.move(self, edit positions: [Size]) {
  var at: Size = 0, added: Size = 0
  for run in @runs {
    for turn in 0..run.count {
      while at < positions.size and positions[at] <= run.first + turn * @wheel.logged_teeth() {
        positions[at] += added
        at += 1
      }

      added += @wheel.missing
    }
  }

  for edit position in positions[at..] { position += added }
}

// A tooth that the sensor lost makes a long time too, but it doesn't come round in each turn.
inline fn is_gap(times: [F32], at: Int, wheel: Wheel) -> Bool {
  turn = wheel.logged_teeth()
  is_long(times, at, wheel)
    and (is_long(times, at - turn, wheel) or is_long(times, at + turn, wheel))
}

inline fn is_long(times: [F32], at: Int, wheel: Wheel) -> Bool {
  time = times.get(at) else return false
  neighbor = times.get(if at == 0 { 1 } else { at - 1 }) else return false
  is_long_beside(time, neighbor, wheel)
}

inline fn is_long_beside(time: F32, neighbor: F32, wheel: Wheel) -> Bool {
  gap = neighbor * F32(wheel.missing + 1)
  (0.75 * gap < time) & (time < 1.25 * gap)
}
