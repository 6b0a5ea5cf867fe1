// Reads a log. A long file is cut into parts, which all the cores read and pack at once.
import cores
import io
import ./engine { Wheel }
import ./log { Log, Packer }
import ./parser { Parser }
import ./recording { BadLine }

// Tests make these small. A piece of text, and what's made of it, should fit a core's own cache.
pub data Sizes {
  part_bytes: Size = 1 << 20,
  piece_bytes: Size = 128 << 10,
  block_times: Size = 16_000,
}

// For a smaller file than this, huge pages would cost more to clear than they save.
const huge_page_bytes = 64 << 20

type Reader { parser: Parser, packer: Packer, block_times: Size }

fn Reader.add_text(edit self, text: [u8]) {
  @parser.add_text(text, edit @packer.recent)
  @packer.pack(@block_times)
}

// `lead` runs to the first line feed, and so ends a line that an earlier part began.
type Part { lead: List<u8>, rest: Rest }
type Rest = missing | packed(Reader) | refused(BadLine)

fn read_part(file: io.File, start: Size, end: Size, wheel: Wheel, sizes: Sizes) -> Part {
  var buffer = List.filled(sizes.piece_bytes, u8(0)), lead = List<u8>(), has_lead = false
  var reader = Reader {
    parser: Parser.for_later_text(),
    packer: Packer.for_later_times(wheel),
    block_times: sizes.block_times,
  }

  for at in start..end by sizes.piece_bytes {
    edit text = buffer.first_items(end - at)
    if file.read_at(at, edit text) < text.size { fail file.error(:busy) }  // It has shrunk.

    var lead_bytes = 0
    if not has_lead {
      lead_bytes = min(text.find_or_end('\n') + 1, text.size)
      lead.extend(text[..lead_bytes])
      has_lead = lead.ends_with("\n")
    }

    reader.add_text(text[lead_bytes..]) catch bad { return Part { lead, rest: :refused(bad) } }
  }

  Part { lead, rest: if has_lead { :packed(reader) } else { :missing } }
}

type Progress { reader: Reader, log: Log }

fn Progress.add_text(edit self, text: [u8]) {
  @reader.add_text(text)
  @log.add(@reader.packer.take_blocks())
}

fn Progress.add_part(edit self, take part: Part) {
  @add_text(part.lead)
  match take part.rest {
    :missing => {}
    :refused(bad) => fail BadLine { number: @reader.parser.lines - 1 + bad.number }
    :packed(later) => {
      @reader.parser.join(later.parser)
      @reader.packer.join(take later.packer)
    }
  }
}

// Each part makes its own plans, so the first are long. The last are short, so that the cores
// finish together.
fn parts(size: Size, min_bytes: Size) -> List<(Size, Size)> {
  require min_bytes > 0

  // Each byte is in just one part.
  claim run_up_to(result, size)

  var found = List<(Size, Size)>(), start: Size = 0
  while start < size {
    end = min(start + max((size - start) / 8, min_bytes), size)
    found.push((start, end))
    start = end
  }

  found
}

pub fn read_log(path: Path, wheel: Wheel, sizes: Sizes = Sizes {}) -> Log {
  reader = Reader { parser: Parser(), packer: Packer(wheel), block_times: sizes.block_times }
  var progress = Progress { reader, log: Log(wheel) }
  file = io.open(path)
  var pieces = file.reader()
  if pieces.size() is some(size) and size > sizes.part_bytes {
    if size > huge_page_bytes { cores.use_huge_pages() }
    progress = cores.fold(
      parts(size, sizes.part_bytes),
      :in_order,
      progress,
      ((start, end)) => read_part(file, start, end, wheel, sizes),
      (edit so_far, take part) => so_far.add_part(part),
    )
  } else {
    while pieces.next() is some(text) { progress.add_text(text) }
  }

  progress.reader.parser.end_line(edit progress.reader.packer.recent)
  progress.log.add(progress.reader.packer.finish())
  progress.log
}

spec fn run_up_to(ranges: [(Size, Size)], end: Int) -> Bool {
  (if ranges.last() is some(last) { last.1 } else { 0 }) == end and every i, range in ranges {
    range.0 == (if i == 0 { 0 } else { ranges[i - 1].1 }) and range.0 < range.1
  }
}
