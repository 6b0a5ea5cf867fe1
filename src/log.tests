import random
import ./simulator { Bus, any_logged, cut_out, log_of }

// Packs the recording in blocks of about this size.
fn in_blocks(logged: Recording, wheel: Wheel, size: Size) -> Log {
  var packer = Packer(wheel), log = Log(wheel)
  for at in 0..=logged.times.size {
    for _ in 0..logged.markers.count(marker => marker == at) { packer.recent.add_marker() }
    if logged.times.get(at) is some(time) { packer.recent.add_time(time) }
    packer.pack(size)
  }

  log.add(packer.finish())
  log
}

test "where the blocks end makes no difference" (seed: u32, size: u8) {
  (logged, wheel) = any_logged(seed)
  (whole, log) = (log_of(logged, wheel), in_blocks(logged, wheel, size))
  expect log.times() == whole.times() and log.cycles() == whole.cycles()
  if wheel.missing == 0 { expect log.times() == logged.times }
}

test "a window shows any part, in any order" (seed: u32) {
  (logged, wheel) = any_logged(seed)
  log = in_blocks(logged, wheel, 50)
  times = log.times()
  var rng = random.new(seed), window = Window(), start = -100
  for _ in 0..30 {
    start += rng.between(-150, 300)
    size = rng.below(300)
    shown = copy window.show(log, start, start + size)
    expect shown == List.filled_by(size, i => times.get(start + i) else 0.0)
  }
}

test "cutting out some cycles is like cutting out their lines" (size: u8, first: u8, count: u8) {
  (bus, wheel) = (Bus { teeth: 18 }, Wheel { teeth: 18, missing: 2 })
  logged = bus.with_gap(bus.coast(12), each(0, 7, 15))
  (start, end) = (Int(first) % 6, Int(first) % 6 + Int(count) % 8)
  piece = in_blocks(logged, wheel, size).cut_out(Span { start: 36 * start, end: 36 * end })
  expected = log_of(cut_out(logged, 32 * start, 32 * end), wheel)
  expect piece.times() == expected.times() and piece.cycles() == expected.cycles()
}
