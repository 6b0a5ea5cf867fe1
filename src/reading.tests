import random
import system { FakeDisk }
import ./recording { Recording }
import ./simulator { any_logged, log_of, log_text }

with Fs, Disk, FileInfo, FileControl = FakeDisk.new()

fn read_text(text: [u8], wheel: Wheel, sizes: Sizes) -> Log {
  Fs.files["log"] = copy text
  read_log("log", wheel, sizes)
}

fn any_sizes(seed: u32) -> Sizes {
  var rng = random.new(seed)
  part_bytes = rng.between(1, [9, 300, 4000][rng.below(3)])
  Sizes { part_bytes, piece_bytes: rng.between(1, 600), block_times: rng.below(200) }
}

test "where the parts end makes no difference" (seed: u32, has_last_line_feed: Bool) {
  (logged, wheel) = any_logged(seed)
  text = "\u{feff}" + log_text(logged)
  log = read_text(if has_last_line_feed { text } else { text.trim_end() }, wheel, any_sizes(seed))
  whole = log_of(logged, wheel)
  expect log.times() == whole.times() and log.cycles() == whole.cycles()
}

test "the first bad line is the one that's reported" (seed: u32, before: u8, between: u8) {
  text = "12.5\n".repeat(before) + "oops\n" + "M\n".repeat(between) + "-1\n"
  number = read_text(text, Wheel { teeth: 6 }, any_sizes(seed)).cycles().valid catch BadLine(bad) {
    bad.number
  }

  expect number == Int(before) + 1
}

// Each logged time as the teeth that it stands for. This and the test below are written from the
// rules, and share no code with the reader.
fn plain_teeth(times: [F32], wheel: Wheel) -> List<List<F32>> {
  (width, turn) = (Int(wheel.missing) + 1, Int(wheel.teeth - wheel.missing))
  long = List.filled_by(times.size, at => {
    gap = F32(width) * (times.get((at - 1).abs()) else 0.0)
    0.75 * gap < times[at] < 1.25 * gap
  })

  List.filled_by(times.size, at => {
    is_gap = long[at] and (long.get(at - turn) == true or long.get(at + turn) == true)
    if is_gap { List.filled(width, times[at] / F32(width)) } else { [times[at]] }
  })
}

// In one half, most times get a marker or two before them, so some fall wherever blocks meet.
fn with_many_markers(logged: Recording, seed: u32) -> Recording {
  var rng = random.new(seed), marked = Recording()
  half = rng.below(2)
  for at in 0..=logged.times.size {
    extra = if 2 * at / (logged.times.size + 1) == half { rng.below(3) } else { 0 }
    for _ in 0..logged.markers.count(marker => marker == at) + extra { marked.add_marker() }
    if logged.times.get(at) is some(time) { marked.add_time(time) }
  }

  marked
}

test "a file's cycles are those between its markers" (seed: u32, has_many: Bool) {
  (usual, wheel) = any_logged(seed)
  logged = if has_many { with_many_markers(usual, seed) } else { usual }
  teeth = plain_teeth(logged.times, wheel)
  count = 2 * Int(wheel.teeth)
  cuts = List.filled_by(max(logged.markers.size - 1, 0), i => {
    teeth[logged.markers[i]..logged.markers[i + 1]].flat_map(times => times)
  })

  whole = cuts.filter(cut => cut.size == count)
  sound = whole.filter(cut => every i in 1..count {
    min(cut[i - 1], cut[i]) >= 1.0 and max(cut[i - 1], cut[i]) < 1.5 * min(cut[i - 1], cut[i])
  })

  log = read_text(log_text(logged), wheel, any_sizes(seed))
  (cycles, times) = (log.cycles(), log.times())
  expect times == teeth.flat_map(shares => shares)
  expect log.has_marker() == (logged.markers.size > 0)
  if log.has_marker() {
    expect cycles.spans(count).map(span => copy times[span.start..span.end]) == sound
    expect (cycles.valid, cycles.irregular, cycles.wrong_count)
      == (sound.size, whole.size - sound.size, cuts.size - whole.size)
  }
}
