fn log(words: Str) -> Recording {
  var recording = Recording()
  for word in words.words() { recording.add_line(word, 1) }
  recording
}

test "cycles with too few or too many teeth are discarded and counted" {
  cycles = cut(log("9 M 9 9 9 9 M 9 9 9 M 9 9 9 9 9 M M 9 9 9 9 M 9"), 4)
  expect cycles
    == Cycles { valid: [Span { start: 1, end: 5 }, Span { start: 13, end: 17 }], wrong_count: 3 }
}

test "a cycle with the right count and an impossible time is discarded too" {
  times = each("20 10 5 5", "10 10 10 500", "0 10 10 10", "0 0 0 0", "0.1 0.1 0.1 0.1")
  expect cut(log("M {times} M"), 4) == Cycles { irregular: 1 }
}

test "a stretch ends at a discarded cycle" {
  expect cut(log("M 9 9 M 9 9 M 9 M 9 9 M"), 2).stretches()
    == [Span { start: 0, end: 4 }, Span { start: 5, end: 7 }]
}

type ToothCount = Int where 0 <= it <= 4

test "every even cycle with the right count is in a stretch" (counts: List<ToothCount>) {
  cycles = cut(log("M " + counts.map(count => "9 ".repeat(count) + "M").join(" ")), 3)
  expect cycles.stretches().sum(span => span.end - span.start) == 3 * counts.count(n => n == 3)
}

test "with no marker, the count is kept through a glitch at any tooth" {
  (glitch, teeth) =
    each(("200", 2), ("300", 3), ("50 50", 1), ("30 70", 1), ("70 30", 1), ("0 100", 1))
  before = each(18..32)
  times = log("100 ".repeat(before) + glitch + " 100".repeat(60 - before - teeth)).times
  cycles = cut_unmarked(times, 12)
  expect cycles.valid.size + cycles.wrong_count + cycles.irregular == 5
  expect cycles.wrong_count >= 1 and cycles.valid.size >= 3
  for span in cycles.valid {
    expect times[span.start..span.end] == List.filled(12, F32(100))
    expect (times[..span.start].sum().to_int() else -1) % 1200 == 0
  }
}

test "with no marker, only the best side of a long gap is used" {
  cycles = cut_unmarked(log("100 ".repeat(26) + "5000" + " 100".repeat(38)).times, 12)
  expect cycles.stretches() == [Span { start: 27, end: 63 }]
  expect cycles.uncounted == 2
}
