import random
import system { FakeDisk }
import ./simulator { any_logged, log_of, log_text }

with Fs, Disk, FileInfo, FileControl = FakeDisk.new()

fn read_text(text: [u8], wheel: Wheel, sizes: Sizes) -> Log {
  Fs.files["log"] = copy text
  read_log("log", wheel, sizes)
}

fn any_sizes(seed: u32) -> Sizes {
  var rng = random.new(seed)
  part_bytes = rng.between(1, [9, 300, 4000][rng.below(3)])
  Sizes { part_bytes, piece_bytes: rng.between(1, 600), block_times: rng.below(200) }
}

test "where the parts end makes no difference" (seed: u32, has_last_line_feed: Bool) {
  (logged, wheel) = any_logged(seed)
  text = "\u{feff}" + log_text(logged)
  log = read_text(if has_last_line_feed { text } else { text.trim_end() }, wheel, any_sizes(seed))
  whole = log_of(logged, wheel)
  expect log.times() == whole.times() and log.cycles() == whole.cycles()
}

test "the first bad line is the one that's reported" (seed: u32, before: u8, between: u8) {
  text = "12.5\n".repeat(before) + "oops\n" + "M\n".repeat(between) + "-1\n"
  number = read_text(text, Wheel { teeth: 6 }, any_sizes(seed)).cycles().valid catch BadLine(bad) {
    bad.number
  }

  expect number == Int(before) + 1
}
