import random
import ./recording { Recording }

fn cut(recording: Recording, cycle_teeth: Size) -> Cycles {
  var cutter = Cutter(cycle_teeth)
  cutter.add(0, recording.markers, find_jumps(recording.times))
  cutter.all_cycles(recording.times.size) else panic("there's no marker")
}

fn log(words: Str) -> Recording {
  var recording = Recording()
  for word in words.words() { recording.add_line(word, 1) }
  recording
}

test "cycles with too few or too many teeth are discarded and counted" {
  cycles = cut(log("9 M 9 9 9 9 M 9 9 9 M 9 9 9 9 9 M M 9 9 9 9 M 9"), 4)
  expect cycles == Cycles {
    valid: 2,
    stretches: [Span { start: 1, end: 5 }, Span { start: 13, end: 17 }],
    wrong_count: 3,
  }
}

test "a cycle with the right count and an impossible time is discarded too" {
  times = each("20 10 5 5", "10 10 10 500", "0 10 10 10", "0 0 0 0", "0.1 0.1 0.1 0.1")
  expect cut(log("M {times} M"), 4) == Cycles { irregular: 1 }
}

test "a stretch ends at a discarded cycle" {
  expect cut(log("M 9 9 M 9 9 M 9 M 9 9 M"), 2).stretches
    == [Span { start: 0, end: 4 }, Span { start: 5, end: 7 }]
}

test "choosing cycles doesn't join two stretches across an empty cycle" {
  expect cut(log("M 9 9 M 9 9 M M 9 9 M"), 2).only([false, true, true], 2).stretches
    == [Span { start: 2, end: 4 }, Span { start: 4, end: 6 }]
}

test "the marker is missing for the whole cycles before the first, between two and after the last" {
  expect cut(log("9 9 9 M 9 9 9 9 9 9 9 M 9 9 9 9 9 9 9 9 9"), 2)
    == Cycles { wrong_count: 1, markerless: 1 + 2 + 4 }
}

type ToothCount = Int where 0 <= it <= 4

test "the stretches hold exactly the valid cycles, and end at just the discarded ones" (
  counts: List<ToothCount>,
) {
  cycles = cut(log("M " + counts.map(count => "9 ".repeat(count) + "M").join(" ")), 3)
  var sizes = List<Int>(), in_a_row = 0
  for count in counts + [0] {
    if count != 3 and in_a_row > 0 { sizes.push(in_a_row) }
    in_a_row = if count == 3 { in_a_row + 1 } else { 0 }
  }

  expect cycles.stretches.map(span => span.end - span.start) == sizes.map(valid => 3 * valid)
}

fn plain_cut(recording: Recording, cycle_teeth: Size) -> Cycles {
  var cycles = Cycles {}
  for i in 1..recording.markers.size {
    span = Span { start: recording.markers[i - 1], end: recording.markers[i] }
    follows_empty = recording.markers.get(i - 2) == span.start
    cycles.add(span, cycle_teeth, is_regular(recording.times[span.start..span.end]), follows_empty)
    for _ in span.start + 2 * cycle_teeth..=span.end by cycle_teeth { cycles.markerless += 1 }
  }

  last = recording.markers[recording.markers.size - 1]
  for beyond in [recording.markers[0], recording.times.size - last] {
    for _ in cycle_teeth..=beyond by cycle_teeth { cycles.markerless += 1 }
  }

  cycles
}

test "the jumps spoil just the cycles that a look at each would" (seed: u32, rarity: u8) {
  var rng = random.new(seed), recording = Recording()
  for _ in 0..100 {
    recording.add_marker()
    for _ in 0..if rng.below(9) == 0 { rng.below(9) } else { 4 } {
      recording.add_time(if rng.below(Int(rarity) + 2) == 0 { 20.0 } else { 10.0 })
    }
  }

  expect cut(recording, 4) == plain_cut(recording, 4)
}

test "with no marker, the count is kept through a glitch at any tooth" {
  (glitch, teeth) =
    each(("200", 2), ("300", 3), ("50 50", 1), ("30 70", 1), ("70 30", 1), ("0 100", 1))
  before = each(18..32)
  times = log("100 ".repeat(before) + glitch + " 100".repeat(60 - before - teeth)).times
  cycles = cut_unmarked(times, 12)
  expect cycles.valid + cycles.wrong_count + cycles.irregular == 5
  expect cycles.wrong_count >= 1 and cycles.valid >= 3
  for span in cycles.spans(12) {
    expect times[span.start..span.end] == List.filled(12, F32(100))
    expect (times[..span.start].sum().to_int() else -1) % 1200 == 0
  }
}

test "with no marker, only the best side of a long glitch is used" {
  cycles = cut_unmarked(log("100 ".repeat(26) + "5000" + " 100".repeat(38)).times, 12)
  expect cycles.stretches == [Span { start: 27, end: 63 }]
  expect cycles.uncounted == 2
}

test "with no marker, a cycle that ends just where the count is lost is still counted" {
  cycles = cut_unmarked(log("100 ".repeat(36) + "5000").times, 12)
  expect cycles == Cycles { valid: 2, stretches: [Span { start: 0, end: 24 }], irregular: 1 }
}

// Logs an engine that changes speed, with a glitch now and then. Returns the times, the true number
// of the tooth for each that's whole, and how many glitches there were.
fn with_glitches(seed: u32, teeth: Size) -> (List<F32>, List<Int?>, Int) {
  var rng = random.new(seed), times = List<F32>(), numbers = List<Int?>()
  var tooth = 0, glitches = 0, next_glitch = rng.between(5, 200)
  (micros, wave) = (300.0 + 3000.0 * rng.float(), 100.0 + 400.0 * rng.float())
  while tooth < teeth {
    time = F32(micros * (1.0 + 0.4 * (F64(tooth) / wave).sin()) * (1.0 + 0.03 * rng.float()))
    if tooth < next_glitch or tooth + 9 > teeth {
      times.push(time)
      numbers.push(tooth)
      tooth += 1
      continue
    }

    // One tooth is split by a false one, or else some are run together.
    (merged, part) = (1 + rng.below(4), F32(rng.float()))
    if merged == 1 {
      times.extend([part * time, (1.0 - part) * time])
    } else {
      times.push(F32(merged) * time)
    }

    numbers.grow_to(times.size, none)
    (tooth, glitches, next_glitch) = (tooth + merged, glitches + 1, tooth + rng.between(15, 300))
  }

  (times, numbers, glitches)
}

test "with no marker, every cycle is counted, and the valid ones begin at one tooth" (seed: u32) {
  teeth = each(12, 120)
  (times, numbers, glitches) = with_glitches(seed, 40 * teeth + Int(seed) % teeth)
  cycles = cut_unmarked(times, teeth)
  expect cycles.valid + cycles.wrong_count + cycles.irregular == 40 and cycles.uncounted == 0
  expect cycles.valid >= 40 - 2 * glitches
  for span in cycles.spans(teeth) {
    first = (numbers[span.start] else -1) / teeth * teeth
    expect numbers[span.start..span.end] == List.filled_by(teeth, i => some(first + i))
  }
}

test "with no marker, a glitch of four teeth keeps the count, and one of five loses it" {
  (teeth, uncounted) = each((4, 0), (5, 2))
  times = log("100 ".repeat(30) + "{100 * teeth}" + " 100".repeat(60)).times
  expect cut_unmarked(times, 12).uncounted == uncounted
}

test "a lone jump is found in any lane, at its limits" {
  (usual, odd, is_found) = each(
    (F32(10), F32(15), true),
    (F32(10), F32(14.99), false),
    (F32(15), F32(10), true),
    (F32(1.2), F32(0.99), true),
    (F32(1.2), F32(1), false),
  )
  for at in 1..299 {
    var times = List.filled(300, usual)
    times[at] = odd
    expected: List<Size> = if is_found { [at, at + 1] } else { [] }
    expect find_jumps(times) == expected
  }
}
