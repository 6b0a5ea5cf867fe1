// Fills in the teeth that a wheel such as a 60-2 leaves out, so that later stages see a whole
// wheel.
import ./engine { Wheel }
import ./recording { Recording }

pub fn fill(take logged: Recording, wheel: Wheel) -> Recording {
  claim result.markers.size == (old logged).markers.size

  if wheel.missing == 0 { return logged }
  var filled = Recording(), at: Size = 0
  for marker in logged.markers {
    add_times(edit filled, logged.times, at, marker, wheel)
    filled.add_marker()
    at = marker
  }

  add_times(edit filled, logged.times, at, logged.times.size, wheel)
  filled
}

fn add_times(edit filled: Recording, times: [F32], start: Size, end: Size, wheel: Wheel) {
  for at in start..end {
    teeth = if is_gap(times, at, wheel) { Int(wheel.missing) + 1 } else { 1 }
    for _ in 0..teeth { filled.add_time(times[at] / F32(teeth)) }
  }
}

// A tooth that the sensor lost makes a long time too, but it doesn't come round in each turn.
fn is_gap(times: [F32], at: Int, wheel: Wheel) -> Bool {
  turn = Int(wheel.teeth - wheel.missing)
  is_long(times, at, wheel)
    and (is_long(times, at - turn, wheel) or is_long(times, at + turn, wheel))
}

fn is_long(times: [F32], at: Int, wheel: Wheel) -> Bool {
  time = times.get(at) else return false
  neighbor = times.get(if at == 0 { 1 } else { at - 1 }) else return false
  gap = neighbor * F32(wheel.missing + 1)
  0.75 * gap < time < 1.25 * gap
}
