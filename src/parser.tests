import random
import ./recording { BadLine }

fn parse(text: [u8], piece_bytes: Size) -> Recording {
  var parser = Parser(), recording = Recording()
  for piece in text.chunks(piece_bytes) { parser.add_text(piece, edit recording) }
  parser.end_line(edit recording)
  recording
}

fn plain_parse(text: [u8]) -> Recording {
  var recording = Recording()
  for index, line in text.split('\n').list() { recording.add_line(line, index + 1) }
  recording
}

type Outcome = parsed(Recording) | refused(BadLine)

fn outcome(run: fn() -> Recording fails BadLine) -> Outcome {
  :parsed(run() catch bad { return :refused(bad) })
}

fn check(text: [u8], piece_bytes: Size) {
  expect outcome(() => parse(text, piece_bytes)) == outcome(() => plain_parse(text))
}

const odd_lines: List<Text> = [
  "M", "M", "m", " M", "", "# 12.5", "7.5 # M", "1e3", ".5", "5.", "+12.5", " 12.5", "12345678.5",
]

test "any log reads as it does a line at a time" (seed: u32, has_return: Bool) {
  var rng = random.new(seed), text = ""
  (decimals, digits) = (rng.below(6), rng.below(8))
  for _ in 0..3000 {
    text += if rng.below(20) == 0 {
      odd_lines[rng.below(odd_lines.size)]
    } else {
      (rng.float() * F64(10.pow(digits))).to_fixed(decimals)
    }

    text += if has_return { "\r\n" } else { "\n" }
  }

  check(text, 1 + rng.below(20_000))
}

test "a log with a wrong byte anywhere in a line reads as it does a line at a time" {
  for place in 700..712 {
    for byte in "\n\r .#/:M5e".bytes + [0, 0x8a, 0xb5, 0xff] {
      var text = copy "M\n1012.4\n".repeat(100).bytes
      text[place] = byte
      check(text, 1000)
    }
  }
}

test "a line can be longer than a run" {
  check("5.5\n".repeat(9) + "#".repeat(9000) + "\n" + "0".repeat(9000) + "1.5\n".repeat(99), 30_000)
}

test "plain times and markers are read by plans" {
  line = each("950", "950\r", "1012.4", "1012.4\r", "1012.437", "9.4375\r")
  text = ("M\n" + "{line}\n".repeat(30)).repeat(20)
  var plans = Plans()
  for at in 0..text.size - block_bytes by stride {
    expect plans.learn(text.bytes[at..at + block_bytes])
  }
}

test "a byte-order mark is dropped, but only at the start" {
  expect parse(concat([byte_order_mark, "12\n"]), each(1, 9)).times == [12.0]
  expect parse(concat(["\n", byte_order_mark, "12\n"]), 9) fails BadLine { number: 2 }
}

test "a log can have more shapes than are remembered" {
  var rng = random.new(1), text = ""
  for _ in 0..30_000 { text += "{(1000.0 * rng.float()).to_fixed(rng.below(5))}\n" }
  check(text, 100_000)
}

test "a block can have more times or markers than a plan has room for" {
  check(each("7\n", "12\n", "M\n1.5\n", "\n", "\r\n").repeat(200), 1000)
}

test "a log's comments can make many shapes with one slot" {
  var rng = random.new(1), text = ""
  for _ in 0..2000 { text += "1012.4 # {rng.below(1 << 32).hex(8)}\n" }
  check(text + "1012.4\n".repeat(100), 100_000)
}
