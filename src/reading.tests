import random
import system { FakeDisk }
import ./recording { Recording }
import ./simulator { any_logged, log_of, log_text }

with Fs, Disk, FileInfo, FileControl = FakeDisk.new()

fn read_text(text: [u8], wheel: Wheel, sizes: Sizes) -> Log {
  Fs.files["log"] = copy text
  read_log("log", wheel, sizes)
}

fn any_sizes(seed: u32) -> Sizes {
  var rng = random.new(seed)
  part_bytes = rng.between(1, [9, 300, 4000][rng.below(3)])
  Sizes { part_bytes, piece_bytes: rng.between(1, 600), block_times: rng.below(200) }
}

test "where the parts end makes no difference" (seed: u32, has_last_line_feed: Bool) {
  (logged, wheel) = any_logged(seed)
  text = "\u{feff}" + log_text(logged)
  log = read_text(if has_last_line_feed { text } else { text.trim_end() }, wheel, any_sizes(seed))
  whole = log_of(logged, wheel)
  expect log.times() == whole.times() and log.cycles() == whole.cycles()
}

test "the first bad line is the one that's reported" (seed: u32, before: u8, between: u8) {
  text = "12.5\n".repeat(before) + "oops\n" + "M\n".repeat(between) + "-1\n"
  number = read_text(text, Wheel { teeth: 6 }, any_sizes(seed)).cycles().valid catch BadLine(bad) {
    bad.number
  }

  expect number == Int(before) + 1
}

// Each logged time as the teeth that it stands for. This and the test below are written from the
// rules, and share no code with the reader.
fn plain_teeth(times: [F32], wheel: Wheel) -> List<List<F32>> {
  (width, turn) = (Int(wheel.missing) + 1, Int(wheel.teeth - wheel.missing))
  long =
    List.filled_by(times.size, at => is_wide(times[at], times.get((at - 1).abs()) else 0.0, width))
  clear = List.filled_by(times.size, at => {
    long[at] and (at + 1 == times.size or is_wide(times[at], times[at + 1], width))
  })

  errors = List.filled_by(times.size, at => plain_error(times, clear, at, width, turn))
  split = List.filled_by(times.size, at => {
    errors[at] < (errors.get(at - 1) else 0.5) and errors[at] <= (errors.get(at + 1) else 0.5)
  })

  List.filled_by(times.size, at => {
    comes_round = [
      long.get(at - turn),
      long.get(at + turn),
      split.get(at - turn - 1),
      split.get(at + turn),
    ]
    follows_split = split[..at].last_items(2).has(true)
    is_gap = split[at] or (long[at] and comes_round.has(true) and not follows_split)
    if is_gap { List.filled(width, times[at] / F32(width)) } else { [times[at]] }
  })
}

fn is_wide(time: F32, neighbor: F32, width: Int) -> Bool {
  0.75 * (F32(width) * neighbor) < time < 1.25 * (F32(width) * neighbor)
}

// Two times are a split gap if they fill one, and come where it's due in a turn that has no other.
// This gives their error in teeth, up to a half, which is too much. A time is `clear` if it's long
// beside both of its neighbors.
fn plain_error(times: [F32], clear: [Bool], at: Int, width: Int, turn: Int) -> F32 {
  sides = [at - 1, at + 2].filter_map(side => times.get(side))
  if width == 1 or at + 1 == times.size or sides.is_empty() { return 0.5 }
  whole = times[at] + times[at + 1]
  fits = sides.all(side => is_wide(whole, side, width))
    and (clear.get(at - turn) == true or clear.get(at + 1 + turn) == true)
    and (every near in max(at - turn / 2, 0)..min(at + 2 + turn / 2, times.size) {
      near == at or near == at + 1 or times[near] < 0.75 * (F32(width) * sides[0])
    })
    and not any last in max(at - turn + 1, 0)..at + 1 {
      clear[last] and clear.get(last + turn) == true
    }

  if fits {
    min((F32(sides.size) * whole / sides.sum() - F32(width)).abs(), 0.5)
  } else {
    0.5
  }
}

// In one half, most times get a marker or two before them, so some fall wherever blocks meet.
fn with_many_markers(logged: Recording, seed: u32) -> Recording {
  var rng = random.new(seed), marked = Recording()
  half = rng.below(2)
  for at in 0..=logged.times.size {
    extra = if 2 * at / (logged.times.size + 1) == half { rng.below(3) } else { 0 }
    for _ in 0..logged.markers.count(marker => marker == at) + extra { marked.add_marker() }
    if logged.times.get(at) is some(time) { marked.add_time(time) }
  }

  marked
}

test "a file's cycles are those between its markers" (seed: u32, has_many: Bool) {
  (usual, wheel) = any_logged(seed)
  logged = if has_many { with_many_markers(usual, seed) } else { usual }
  teeth = plain_teeth(logged.times, wheel)
  count = 2 * Int(wheel.teeth)
  cuts = List.filled_by(max(logged.markers.size - 1, 0), i => {
    teeth[logged.markers[i]..logged.markers[i + 1]].flat_map(times => times)
  })

  whole = cuts.filter(cut => cut.size == count)
  sound = whole.filter(cut => every i in 1..count {
    min(cut[i - 1], cut[i]) >= 1.0 and max(cut[i - 1], cut[i]) < 1.5 * min(cut[i - 1], cut[i])
  })

  log = read_text(log_text(logged), wheel, any_sizes(seed))
  (cycles, times) = (log.cycles(), log.times())
  expect times == teeth.flat_map(shares => shares)
  expect log.has_marker() == (logged.markers.size > 0)
  if log.has_marker() {
    expect cycles.spans(count).map(span => copy times[span.start..span.end]) == sound
    expect (cycles.valid, cycles.irregular, cycles.wrong_count)
      == (sound.size, whole.size - sound.size, cuts.size - whole.size)
    ends = [teeth[..logged.markers[0]], teeth[logged.markers[cuts.size]..]]
    expect cycles.markerless
      == ends.sum(end => end.sum(shares => shares.size) / count)
        + cuts.sum(cut => max(cut.size - count, 0) / count)
  }
}
