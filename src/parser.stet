// Reads the text of a log, in pieces that may be cut anywhere.
//
// A logger prints nearly all of its times in the same way. Such lines are read sixteen at once,
// from the last eight bytes of each, and every other line is left to `Recording.add_line`.
import masks
import ./recording { Recording }

const lanes = 16

// Line ends are found for this much text at a time, so that the words stay in the nearest cache.
const run_bytes = 4096

const byte_order_mark: [u8; 3] = [0xef, 0xbb, 0xbf]

pub type Parser {
  pub readonly lines: Int = 0,
  unfinished: List<u8> = [],
  format: Format = Format(1, false),
  words: List<u64> = [],
}

pub fn Parser.new() -> Parser { Parser {} }

// For text that begins after a line feed. Its line numbers count the line that ended there.
pub fn Parser.for_later_text() -> Parser { Parser { lines: 1 } }

// Carries on from where the other got to. This one has to have read the line feed between them.
pub fn Parser.join(edit self, take later: Parser) {
  @lines += later.lines - 1
  @unfinished = take later.unfinished
}

pub fn Parser.add_text(edit self, text: [u8], edit recording: Recording) {
  var at: Size = 0
  while text[at..].find('\n') is some(length) {
    @unfinished.extend(text[at..at + length])
    @end_line(edit recording)
    at += length + 1
    if at >= 8 { at = @add_runs(text, at, edit recording) }
  }

  @unfinished.extend(text[at..])
}

// The last line needs this, since it may have no line feed.
pub fn Parser.end_line(edit self, edit recording: Recording) {
  @lines += 1
  line = if @lines == 1 { @unfinished.strip_prefix(byte_order_mark) } else { none }
  recording.add_line(line else @unfinished, @lines)
  @unfinished.clear()
}

// Reads the lines from `start` until near the end of the text, and returns where it stopped.
fn Parser.add_runs(edit self, text: [u8], start: Size, edit recording: Recording) -> Size {
  var line_start = start
  end = start + (text.size - start) / 64 * 64
  @words.grow_to(min(end - start, run_bytes) + 64, 0)
  for from in start..end by run_bytes {
    to = min(from + run_bytes, end)
    last = text[from..to].find_last('\n') else continue
    count = last_words(text[from - 8..to], edit @words)
    @add_lines(text[line_start..from + last], count, edit recording)
    line_start = from + last + 1
  }

  line_start
}

// Finds the eight bytes before each line feed, and returns how many there are. The first eight
// bytes of the text aren't searched.
simd fn last_words(text: [u8], edit words: [u64]) -> Size {
  // Taking this many from each block, wanted or not, saves a branch that can't be predicted.
  usual = 11
  var count: Size = 0
  for at in 0..text.size - 71 by 64 {
    block = text[at..at + 72]
    var ends = masks.bitmask_x64(k => block[8 + k] == '\n')
    found = ends.count_ones()
    edit found_words = words[count..count + 64]
    for k in 0..usual {
      found_words[k] = block.load_be64(masks.first_set_bit(ends))
      ends = masks.clear_first_set_bit(ends)
    }

    for k in usual..found {
      found_words[k] = block.load_be64(masks.first_set_bit(ends))
      ends = masks.clear_first_set_bit(ends)
    }

    count += found
  }

  count
}

// `text` has `count` lines, whose last bytes are in `words`.
fn Parser.add_lines(edit self, text: [u8], count: Size, edit recording: Recording) {
  var at = add_usual(@words, 0, count, @format, edit recording)
  if at < count {
    lines = text.split('\n').list()
    var unusual = 0
    while at < count {
      recording.add_line(lines[at], @lines + at + 1)
      unusual += 1
      at = add_usual(@words, at + 1, count, @format, edit recording)
    }

    if 2 * unusual > count { @format = Format.of(lines[count / 2]) }
  }

  @lines += count
}

// Adds markers and times in the usual format, and returns the number of the first other line.
simd fn add_usual(
  words: [u64],
  start: Size,
  end: Size,
  format: Format,
  edit recording: Recording,
) -> Size {
  var at = start
  while at < end {
    times = format.times(words[at..at + lanes])
    unusual = masks.bitmask_x16(k => times[k] < 0.0)
    if unusual == 0 and at + lanes <= end {
      recording.add_times(times)
      at += lanes
      continue
    }

    count = min(unusual.trailing_zeros(), end - at)
    recording.add_first_times(times, count)
    at += count
    if at == end or not is_marker(words[at]) { break }
    recording.add_marker()
    at += 1
  }

  at
}

fn is_marker(word: u64) -> Bool {
  line = if u8.wrap(word) == '\r' { word >> 8 } else { word }
  u8.wrap(line) is 'M' | 'm' and u8.wrap(line >> 8) == '\n'
}

// How to read the word of a line that has a certain number of decimals, and a certain ending. Each
// u64 has a byte for each of the word's, and the line's last byte is the lowest.
type Format {
  zeros: u64,  // What a time of zero would have there.
  margins: u64,  // Added to the difference from that, it sets the top bit if the byte is wrong.
  line_feeds: u64,  // The difference that a line feed makes, where one may come.
  weights: [u32; 8],  // What each digit is worth within its half of the word.
  high_weight: u32,
  ticks_per_micro: F32,
}

fn Format.of(line: [u8]) -> Format {
  number = line.strip_suffix("\r") else line
  decimals = number.cut('.').1?.size else 0
  Format(min(decimals, 4), number.size < line.size)
}

fn Format.new(decimals: Size, has_return: Bool) -> Format {
  var ending = List<u8>()
  if has_return { ending.push('\r') }
  if decimals > 0 { ending.extend("0".repeat(decimals) + ".") }

  var zeros: u64 = 0, margins: u64 = 0, line_feeds: u64 = 0
  var weights = [u32(0); 8], high_weight: u32 = 1, weight: u32 = 1
  for place in 0..8 {
    zero = ending.get(place) else '0'
    zeros |= u64(zero) << (8 * place)
    margins |= u64(if zero == '0' { 0x7f - 9 } else { 0x7f }) << (8 * place)
    if place > ending.size { line_feeds |= u64(u8('\n') ^ '0') << (8 * place) }
    if place == 4 { (high_weight, weight) = (weight, 1) }
    if zero == '0' {
      weights[place] = weight
      weight *= 10
    }
  }

  Format {
    zeros,
    margins,
    line_feeds,
    weights,
    high_weight,
    ticks_per_micro: F32(10.pow(decimals)),
  }
}

// Returns the time on each line, or -1 if it isn't in this format. Seven digits fit an F32 exactly,
// so the division rounds just as reading the text would.
inline fn Format.times(self, words: [u64]) -> [F32; lanes] {
  require words.size == lanes

  var digits = [u64(0); lanes], errors = [u64(0); lanes]
  for k in 0..lanes {
    values = words[k] ^ @zeros
    wrong = ((values +% @margins) | values) & 0x8080_8080_8080_8080

    // The first wrong byte from the end has to be the line feed before this line.
    through_wrong = wrong ^ (wrong -% 1)
    line = through_wrong >> 8
    digits[k] = values & line
    errors[k] = (values ^ @line_feeds) & through_wrong & ~line
  }

  var times = [F32(0); lanes]
  for k in 0..lanes {
    low = weigh(u32.wrap(digits[k]), @weights[0], @weights[1], @weights[2], @weights[3])
    high = weigh(u32.wrap(digits[k] >> 32), @weights[4], @weights[5], @weights[6], @weights[7])
    time = F32(i32.wrap(high *% @high_weight +% low)) / @ticks_per_micro
    times[k] = if u32.wrap(errors[k]) | u32.wrap(errors[k] >> 32) == 0 { time } else { -1.0 }
  }

  times
}

// Multiplies four digits by their weights, and adds them up in the top half of a product.
inline fn weigh(digits: u32, first: u32, second: u32, third: u32, fourth: u32) -> u32 {
  even = (digits & 0x00ff_00ff) *% ((first <<% 16) | third)
  odd = ((digits >> 8) & 0x00ff_00ff) *% ((second <<% 16) | fourth)
  (even +% odd) >> 16
}
