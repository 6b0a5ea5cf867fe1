import random
import ./simulator { Bus, Drive, add_tooth, all_sound, any_logged, cut_out, log_of, unmarked }

// Packs the recording in blocks of about this size.
fn in_blocks(logged: Recording, wheel: Wheel, size: Size) -> Log {
  var packer = Packer(wheel), log = Log(wheel)
  for at in 0..=logged.times.size {
    for _ in 0..logged.markers.count(marker => marker == at) { packer.recent.add_marker() }
    if logged.times.get(at) is some(time) { packer.recent.add_time(time) }
    packer.pack(size)
  }

  log.add(packer.finish())
  log
}

test "where the blocks end makes no difference" (seed: u32, size: u8) {
  (logged, wheel) = any_logged(seed)
  (whole, log) = (log_of(logged, wheel), in_blocks(logged, wheel, size))
  expect log.times() == whole.times() and log.cycles() == whole.cycles()
  if wheel.missing == 0 { expect log.times() == logged.times }
}

test "a window shows any part, in any order" (seed: u32) {
  (logged, wheel) = any_logged(seed)
  log = in_blocks(logged, wheel, 50)
  times = log.times()
  var rng = random.new(seed), window = Window(), start = -100
  for _ in 0..30 {
    start += rng.between(-150, 300)
    size = rng.below(300)
    shown = copy window.show(log, start, start + size)
    expect shown == List.filled_by(size, i => times.get(start + i) else 0.0)
  }
}

test "cutting out some cycles is like cutting out their lines" (size: u8, first: u8, count: u8) {
  bus = Bus { teeth: 18, missing: 2, gap_tooth: each(0, 7, 15) }
  logged = bus.coast(12)
  (start, end) = (Int(first) % 6, Int(first) % 6 + Int(count) % 8)
  piece = in_blocks(logged, bus.wheel(), size).cut_out(Span { start: 36 * start, end: 36 * end })
  expected = bus.log(cut_out(logged, 32 * start, 32 * end))
  expect piece.times() == expected.times() and piece.cycles() == expected.cycles()
}

fn valid_times(log: Log) -> List<List<F32>> {
  times = log.times()
  log.cycles().spans(log.cutter.cycle_teeth).map(span => copy times[span.start..span.end])
}

fn check_split_gaps(seed: u32, has_marker: Bool, size: Size) {
  var rng = random.new(seed)
  (teeth, missing) = (rng.between(12, 60), rng.between(1, 3))
  turn = teeth - missing
  gap = [0, rng.below(turn), turn - 1][rng.below(3)]
  bus = Bus { order: [1, 3, 4, 2], teeth, missing, gap_tooth: gap, seed }
  drive = Drive { cycles: 5, from_rpm: 700.0 + 1000.0 * rng.float(), joules: 400.0 }
  marked = bus.drive(drive, all_sound)
  whole = if has_marker { marked } else { unmarked(marked, 0) }

  // With no marker, the count begins at the first three sound times.
  (lone, first) = (rng.between(Int(not has_marker and gap < 3), 9), rng.between(1, 7))
  turns: List<Int> = if rng.below(2) == 0 { [lone] } else { [first + 1, first] }
  var split = copy whole, expected = valid_times(bus.log(whole))
  expect expected.size == 5
  for number in turns {
    split = add_tooth(split, number * turn + gap, F32(rng.float()))
  }

  spoiled = Set.of(turns.map(number => number / 2))
  for cycle in spoiled { expected.remove(cycle) }

  log = in_blocks(split, bus.wheel(), size)
  expect valid_times(log) == expected
  expect (log.cycles().valid, log.cycles().wrong_count, log.cycles().irregular)
    == (5 - spoiled.size, spoiled.size, 0)
}

test "false teeth in any gap, or in two in a row, cost just their own cycles" (
  seed: u32,
  has_marker: Bool,
  size: u8,
) {
  check_split_gaps(seed, has_marker, size)
}

test "a split gap costs just its own cycle if a piece or a neighbor looks like another gap's" {
  check_split_gaps(each(17, 22180, 952276339, 3825874331, 493434562), has_marker: false, size: 0)
}

test "the gap's tooth is found from any time, in any blocks" (start: u8, size: u8) {
  plain = Bus { teeth: 18 }
  bus = Bus { ..plain, missing: 2, gap_tooth: each(0, 7, 15) }
  log = in_blocks(bus.coast(12), bus.wheel(), size)
  expect log.gap_tooth(start) == (bus.gap_tooth - Int(start)).floor_mod(18)
  expect plain.log(plain.coast(12)).gap_tooth(start) is none
}
