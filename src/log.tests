import random
import ./simulator { any_logged, log_of }

// Packs the recording in blocks of about this size.
fn in_blocks(logged: Recording, wheel: Wheel, size: Size) -> Log {
  var packer = Packer(wheel), log = Log(wheel)
  for at in 0..=logged.times.size {
    for _ in 0..logged.markers.count(marker => marker == at) { packer.recent.add_marker() }
    if logged.times.get(at) is some(time) { packer.recent.add_time(time) }
    packer.pack(size)
  }

  log.add(packer.finish())
  log
}

test "where the blocks end makes no difference" (seed: u32, size: u8) {
  (logged, wheel) = any_logged(seed)
  (whole, log) = (log_of(logged, wheel), in_blocks(logged, wheel, size))
  expect log.times() == whole.times() and log.cycles() == whole.cycles()
  if wheel.missing == 0 { expect log.times() == logged.times }
}

test "a window shows any part, in any order" (seed: u32) {
  (logged, wheel) = any_logged(seed)
  log = in_blocks(logged, wheel, 50)
  times = log.times()
  var rng = random.new(seed), window = Window(), start = -100
  for _ in 0..30 {
    start += rng.between(-150, 300)
    size = rng.below(300)
    shown = copy window.show(log, start, start + size)
    expect shown == List.filled_by(size, i => times.get(start + i) else 0.0)
  }
}
