import ./recording { Recording }
import ./simulator { any_logged }

fn fill(logged: Recording, wheel: Wheel) -> (List<F32>, List<Size>) {
  gaps = Gaps.find(logged.times, 0, logged.times.size, wheel)
  var times = List.filled(logged.times.size + gaps.added(), F32(0)), markers = copy logged.markers
  gaps.fill(logged.times, edit times, time => time)
  gaps.move(edit markers)
  (times, markers)
}

fn plain_fill(logged: Recording, wheel: Wheel) -> Recording {
  if wheel.missing == 0 { return logged }
  var filled = Recording(), at: Size = 0
  for marker in logged.markers {
    add_times(edit filled, logged.times, at, marker, wheel)
    filled.add_marker()
    at = marker
  }

  add_times(edit filled, logged.times, at, logged.times.size, wheel)
  filled
}

fn add_times(edit filled: Recording, times: [F32], start: Size, end: Size, wheel: Wheel) {
  for at in start..end {
    teeth = if is_gap(times, at, wheel) { Int(wheel.missing) + 1 } else { 1 }
    for _ in 0..teeth { filled.add_time(times[at] / F32(teeth)) }
  }
}

test "the gap is filled, and a lost tooth isn't" {
  var logged = Recording()
  for word in "M 20 10 10 10 10 22 10 20 10 M 20 10 10 10 10 20".words() {
    logged.add_line(word, 1)
  }

  (times, markers) = fill(logged, Wheel { teeth: 6, missing: 1 })
  expect times == List.filled(6, F32(10)) + [11.0, 11.0, 10.0, 20.0] + List.filled(9, F32(10))
  expect markers == [0, 11]
}

test "gaps are filled as they are a time at a time" (seed: u32) {
  (logged, wheel) = any_logged(seed)
  expected = plain_fill(logged, wheel)
  expect fill(logged, wheel) == (expected.times, expected.markers)
}

// How many teeth are counted in these times, on a wheel of six with one missing.
fn teeth_in(words: Str) -> Size {
  var logged = Recording()
  for word in words.words() { logged.add_line(word, 1) }
  fill(logged, Wheel { teeth: 6, missing: 1 }).0.size
}

test teeth_in {
  // A false tooth adds one, even if it leaves two times that look like teeth.
  "10 20 10 10 10 10 20 10 10 10 10 20 10"       => 16
  "10 20 10 10 10 10 10 10 10 10 10 10 20 10"    => 17
  "10 20 10 10 10 10 4 16 10 10 10 10 20 10"     => 17
  "10 20 10 10 10 10 16 4 10 10 10 10 20 10"     => 17
  // Nothing is added a turn after a lost tooth.
  "20 10 10 10 10 20 10 20 10 20 10 10 10 10 20" => 19
}
