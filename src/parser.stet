// Reads the text of a log, in pieces that may be cut anywhere.
//
// Most of a log is read a block at a time, by the plan for that block's shape. Lines that don't
// suit a plan are left to `Recording.add_line`.
import ./plans { Plans, block_bytes, lanes, lead_bytes, stride }
import ./recording { Recording }

// The times of this many blocks are gathered in the nearest cache, and then added together.
const run_blocks = 64

const byte_order_mark: [u8; 3] = [0xef, 0xbb, 0xbf]

pub type Parser { pub readonly lines: Int = 0, unfinished: List<u8> = [], plans: Plans = Plans() }

pub fn Parser.new() -> Parser { Parser {} }

// For text that begins after a line feed. Its line numbers count the line that ended there.
pub fn Parser.for_later_text() -> Parser { Parser { lines: 1 } }

// Carries on from where the other got to. This one has to have read the line feed between them.
pub fn Parser.join(edit self, take later: Parser) {
  @lines += later.lines - 1
  @unfinished = take later.unfinished
}

pub fn Parser.add_text(edit self, text: [u8], edit recording: Recording) {
  var at: Size = 0
  while text[at..].find('\n') is some(length) {
    @unfinished.extend(text[at..at + length])
    @end_line(edit recording)
    at += length + 1
    if at >= lead_bytes { at = @add_blocks(text, at, edit recording) }
  }

  @unfinished.extend(text[at..])
}

// The last line needs this, since it may have no line feed.
pub fn Parser.end_line(edit self, edit recording: Recording) {
  @lines += 1
  line = if @lines == 1 { @unfinished.strip_prefix(byte_order_mark) } else { none }
  recording.add_line(line else @unfinished, @lines)
  @unfinished.clear()
}

// Reads the lines from `start` until near the end of the text, and returns where it stopped.
fn Parser.add_blocks(edit self, text: [u8], start: Size, edit recording: Recording) -> Size {
  var at = start, times = [F32(0); lanes * run_blocks], markers = List<Size>()
  while at + stride <= text.size {
    blocks = text[at - lead_bytes..].first_items(lead_bytes + run_blocks * stride)
    markers.clear()
    run = read_run(blocks, @plans, edit times, edit markers)
    recording.add_all(times[..run.times], markers)
    @lines += run.times + markers.size
    at += run.bytes
    if run.bytes + block_bytes > blocks.size { continue }

    if not @plans.learn(text[at - lead_bytes..at + stride]) {
      @add_lines(text, at, at + stride, edit recording)
      at += stride
    }
  }

  line_start(text, at)
}

fn line_start(text: [u8], at: Size) -> Size { (text[..at].find_last('\n') else -1) + 1 }

// Reads the lines that end between `from` and `to`.
fn Parser.add_lines(edit self, text: [u8], from: Size, to: Size, edit recording: Recording) {
  last = text[from..to].find_last('\n') else return
  for line in text[line_start(text, from)..from + last].split('\n') {
    @lines += 1
    recording.add_line(line, @lines)
  }
}

data Run { bytes: Size, times: Size }

// Reads blocks until it comes to one that has no plan.
simd fn read_run(text: [u8], plans: Plans, edit times: [F32], edit markers: List<Size>) -> Run {
  var at: Size = 0, count: Size = 0
  while at + block_bytes <= text.size {
    block = text[at..at + block_bytes]
    plan = plans.find(block) else break
    if not plan.is_usable { break }
    found = plan.times(block)
    edit place = times[count..count + lanes]
    for k in 0..lanes { place[k] = found[k] }
    if plan.marker is some(times_before) { markers.push(count + times_before) }
    count += plan.count
    at += stride
  }

  Run { bytes: at, times: count }
}
