fn parse(text: Str) -> Recording {
  var recording = Recording()
  for index, line in text.lines() { recording.add_line(line, index + 1) }
  recording
}

test "a recording has times, markers, comments and blank lines" {
  recording = parse("# bus 12\nM\n1000\n  999.5 # a note\n\nm\n1e3\n")
  expect recording.times == [1000.0, 999.5, 1000.0]
  expect recording.markers == [0, 2]
}

test "a line that's no time, marker or comment is refused, with its number" {
  line = each("fast", "-1", "nan", "inf", "1e13", "1e999", "10 20", "10,5", "MM")
  expect parse("1000\n{line}\n") fails BadLine { number: 2 }
}

test "no line adds a time that's negative or not finite" (line: List<u8>) {
  var recording = Recording()
  recording.add_line(line, 1) catch _ { return }
  expect recording.times.all(time => 0.0 <= time <= 1.0e12)
}
