import random

fn steady_pushes(energies: [F32], rpm: F32 = 1000.0) -> Pushes {
  zeros = List.filled(energies.size, F32(0))
  Pushes {
    energies,
    rpms: List.filled(energies.size, rpm),
    loads: zeros,
    biases: zeros,
    spikes: zeros,
  }
}

fn judge_all(energies: [F32], rpm: F32 = 1000.0) -> List<Firing> {
  judge_pushes(steady_pushes(energies, rpm))
}

// Judges a four-cylinder engine whose friction takes 30 in each firing.
fn judge_pushes(pushes: Pushes) -> List<Firing> {
  judge(pushes, Layout { cycle_teeth: 120, cylinders: 4 }, 30.0, speed => speed < 2000.0).list()
}

fn Firings.list(self) -> List<Firing> { List.filled_by(@size(), i => @at(i)) }

test "a firing with less than 60% of the usual push is missed" {
  var energies = List.filled(40, F32(100))
  energies[10] = 59.0
  energies[21] = 60.0
  firings = judge_all(energies)
  expect firings.filter(firing => firing.is_missed())
    == [Firing { rpm: 1000.0, reading: :strength(0.59) }]
  expect firings.count(firing => firing.reading is :unjudged(:edge)) == 8
}

test "a firing that isn't missed is low if it has less than 75% of the usual push" {
  (push, is_low) = each((F32(59), false), (F32(60), true), (F32(74.9), true), (F32(75), false))
  firings = judge_all(List.filled_by(40, i => if i == 21 { push } else { F32(100) }))
  for i, firing in firings { expect firing.is_low() == (i == 21 and is_low) }
}

test "a push that the pedal, the load or a wrong time could explain isn't low, but is judged" {
  var pushes = steady_pushes(List.filled_by(40, i => if i == 21 { F32(70) } else { F32(100) }))
  match each(0..4) {
    0 => pushes.energies[20..23].fill(70.0)
    1 => pushes.energies[22] = 90.0
    2 => pushes.loads[23..].fill(20.0)
    else => pushes.spikes[19..24].fill(20.0)
  }

  firings = judge_pushes(pushes)
  expect firings[21].reading == :strength(0.7) and not firings.any(firing => firing.is_low())
}

test "misses are found even when they're half of all firings, or come in every other cycle" {
  period = each(2, 8)
  firings = judge_all(List.filled_by(88, i => if i % period == 0 { F32(0) } else { F32(100) }))
  for i in 4..84 { expect firings[i].is_missed() == (i % period == 0) }
}

test "lifting the pedal isn't a miss, or a low firing" {
  (lifted, length) = (each(F32(0), F32(30), F32(70)), each(3, 4, 5, 6, 7, 30))
  firings =
    judge_all(List.filled_by(80, i => if 21 <= i < 21 + length { lifted } else { F32(100) }))
  expect not firings.any(firing => firing.is_missed() or firing.is_low())
}

test "cylinders that fire in turn can miss together, or beside a steadily weak one" {
  (neighbor, missed) = each((F32(0), 2), (F32(70), 1))
  energies = List.filled_by(80, i => {
    if i == 21 {
      F32(0)
    } else if i == 22 or (neighbor > 0.0 and i % 4 == 2) {
      neighbor
    } else {
      F32(100)
    }
  })

  for i, firing in judge_all(energies) { expect firing.is_missed() == (21 <= i < 21 + missed) }
}

test "noise isn't a miss, however large it is" {
  deviation = each(4.0, 5.0, 8.0, 10.0, 12.0, 15.0, 20.0, 50.0, 200.0)
  var rng = random.new(1)
  firings = judge_all(List.filled_by(20_000, _ => F32(100.0 + deviation * rng.normal())))
  expect not firings.any(firing => firing.is_missed())
  if deviation == 4.0 {
    expect firings.count(firing => firing.strength() is none) == 8
  }
}

test "an hour of noise that's only just small enough to judge by makes no miss" {
  var rng = random.new(1)
  firings = judge_all(List.filled_by(200_000, _ => F32(100.0 + 10.0 * rng.normal())))
  expect firings.count(firing => firing.is_missed()) == 0
}

// One cylinder is a little weak, though still sound, so noise takes it lower than the others.
test "at any level of noise, just the true misses are missed" (seed: u32) {
  var rng = random.new(seed)
  (deviation, sound) = (3.0 + 12.0 * rng.float(), 86.0 + 14.0 * rng.float())
  firings = judge_all(List.filled_by(30_000, i => {
    push = if i % 101 == 50 { 0.0 } else if i % 4 == 0 { sound } else { 100.0 }
    F32(push + deviation * rng.normal())
  }))

  for i, firing in firings { expect not firing.is_missed() or i % 101 == 50 }

  // The true ones are judged about as often as the rest.
  judged = firings.count(firing => firing.strength() is not none)
  expect firings.count(firing => firing.is_missed()) >= judged / 101 * 3 / 4 - 10
}

test "noise doesn't keep a steadily weak cylinder from being judged" {
  var rng = random.new(1)
  weak = each(40.0, 50.0, 55.0, 60.0)
  firings = judge_all(
    List.filled_by(800, i => F32((if i % 4 == 0 { weak } else { 100.0 }) + 6.0 * rng.normal()))
  )
  judged =
    List.filled_by(4, slot => firings.chunks(4).filter_map(cycle => cycle[slot].strength()).size)
  expect judged[1] > 150 and 2 * judged[0] > judged[1]
}

// It takes one in a thousand to blame it.
test "at any level of noise, a barely sound cylinder is low in under one firing in 5,000" (
  seed: u32,
) {
  var rng = random.new(seed)
  (deviation, sound) = (1.0 + 10.0 * rng.float(), 86.0 + 4.0 * rng.float())
  firings = judge_all(List.filled_by(100_000, i => {
    F32((if i % 4 == 0 { sound } else { 100.0 }) + deviation * rng.normal())
  }))

  expect firings.count(firing => firing.is_low()) < 5
}

test "noise doesn't hide a long run of low firings" {
  var rng = random.new(1)
  firings = judge_all(List.filled_by(800, i => {
    F32((if i % 4 == 0 and 200 <= i < 400 { 67.0 } else { 100.0 }) + 4.0 * rng.normal())
  }))

  expect firings.count(firing => firing.is_low()) >= 30
}

test "a speed that wasn't calibrated isn't judged" {
  expect judge_all(List.filled(20, F32(100)), rpm: 2500.0)[10].reading == :unjudged(:uncalibrated)
}

test "two cycles are too few to judge" {
  expect judge_all(List.filled(each(0, 4, 8), F32(100))).all(firing => firing.strength() is none)
}

// Returns the speed and the reading of each firing, and whether it is low.
fn plain_judge(
  pushes: Pushes,
  cylinders: Size,
  drag: F32,
  max_rpm: F32,
) -> List<(F32, Reading, Bool)> {
  energies = pushes.energies
  List.filled_by(energies.size, i => {
    reading: Reading = if pushes.partial.has(i) or i < cylinders or i + cylinders >= energies.size {
      :unjudged(:edge)
    } else if pushes.rpms[i] > max_rpm {
      :unjudged(:uncalibrated)
    } else {
      plain_compare(pushes, i, cylinders, drag)
    }

    is_low = reading is :strength(strength)
      and 0.6 <= strength < 0.75
      and not plain_has_excuse(pushes, i, cylinders)
    (pushes.rpms[i], reading, is_low)
  })
}

// Returns the usual push before a firing, the one after it, and the noise.
fn plain_around(pushes: Pushes, i: Int, cylinders: Size) -> (F32, F32, F32) {
  before = pushes.energies[i - cylinders..i].sorted_by(energy => energy)[cylinders / 2]
  after = pushes.energies[i + 1..i + 1 + cylinders].sorted_by(energy => energy)[cylinders / 2]
  var noise = F32(0)
  for block in max(i / 64 - 1, 0)..min(i / 64 + 2, pushes.energies.size.ceil_div(64)) {
    near = pushes.energies.first_items((block + 1) * 64 + cylinders).last_items(64 + cylinders)
    differences = List.filled_by(near.size - cylinders, j => (near[j + cylinders] - near[j]).abs())
    noise = max(noise, differences.sorted_by(size => size)[differences.size / 4] / 0.45)
  }

  (before, after, noise)
}

fn plain_compare(pushes: Pushes, i: Int, cylinders: Size, drag: F32) -> Reading {
  (before, after, noise) = plain_around(pushes, i, cylinders)
  (lesser, greater) = (min(before, after), max(before, after))
  if lesser < drag / 3.0 { return :unjudged(:unpowered) }
  if lesser < min_signal_to_noise * noise { return :unjudged(:noisy) }
  if lesser < min_signal_to_bias * pushes.biases[i] { return :unjudged(:mismatched) }
  if pushes.spikes[i] > max(max_spike * lesser, spike_from_noise * noise) {
    return :unjudged(:disturbed)
  }

  if greater > max_change * lesser { return :unjudged(:unsteady) }
  strength = 2.0 * pushes.energies[i] / (before + after)
  if strength >= 0.6 { return :strength(strength) }
  repeats = plain_repeats(pushes.energies, i, cylinders, 0.6 * lesser)
  shortfall = 0.85 * lesser - pushes.energies[i] - if repeats >= 3 { 0.0 } else { 6.0 * noise }
  if shortfall < 0.0 { return :unjudged(:noisy) }

  loads = pushes.loads[i - cylinders..=i + cylinders].sorted_by(load => load)
  if shortfall < loads[2 * cylinders] - loads[0]
      or plain_is_in_dip(
        pushes.energies,
        i,
        cylinders,
        0.6 * lesser,
        max(0.15 * lesser, 3.0 * noise),
      ) {
    return :unjudged(:unsteady)
  }

  :strength(strength)
}

fn plain_has_excuse(pushes: Pushes, i: Int, cylinders: Size) -> Bool {
  (before, after, noise) = plain_around(pushes, i, cylinders)
  var lesser = min(before, after)
  if cylinders == 2 {
    for j in max(i - 16, 0)..min(i + 16, pushes.energies.size - 1) {
      lesser = min(lesser, max(pushes.energies[j], pushes.energies[j + 1]))
    }
  }

  lack = 0.85 * lesser - pushes.energies[i]
  repeats = plain_repeats(pushes.energies, i, cylinders, 0.85 * lesser - 2.0 * noise)
  beyond_noise = if repeats >= 3 { lack } else { lack - 4.0 * noise }
  loads = pushes.loads[i - cylinders..=i + cylinders].sorted_by(load => load)
  beyond_noise < loads[2 * cylinders] - loads[0]
    or [i - cylinders, i + cylinders].any(j => beyond_noise < pushes.spikes[i] - pushes.spikes[j])
    or plain_is_in_dip(pushes.energies, i, cylinders, 0.75 * lesser, max(lack / 2.0, 3.0 * noise))
}

fn plain_repeats(energies: [F32], i: Int, cylinders: Size, limit: F32) -> Int {
  var repeats = 0
  for j in max(i - 2 * cylinders, 0)..min(i + 2 * cylinders + 1, energies.size) {
    if j != i and (j - i) % cylinders == 0 and energies[j] < limit { repeats += 1 }
  }

  repeats
}

fn plain_is_in_dip(energies: [F32], i: Int, cylinders: Size, limit: F32, sag: F32) -> Bool {
  var first = i, last = i
  while first > 0 and energies[first - 1] < limit { first -= 1 }
  while last + 1 < energies.size and energies[last + 1] < limit { last += 1 }
  if first == 0 or last + 1 == energies.size or 2 * (last - first) >= cylinders { return true }
  [first - 1, last + 1].any(j => {
    own = [j - cylinders, j + cylinders].filter_map(k => energies.get(k))
    own.sum() / F32(own.size) - energies[j] > sag
  })
}

// Whole numbers make ties, and each kind of doubt is near its limit.
test "each firing is judged as it is by sorting" (seed: u32, count: u8) {
  var rng = random.new(seed), pushes = Pushes {}, level = 100.0
  (cylinders, deviation) = (rng.between(2, 13), 12.0 * rng.float())
  roughness = each(1.0, 0.25)  // With less, a low firing may have no excuse.
  for i in 0..count {
    if rng.below(30) == 0 { level = 150.0 * rng.float() }
    if rng.below(30) == 0 { pushes.partial.push(i) }
    push = if rng.below(if i % cylinders == 0 { 1 } else { 10 }) == 0 {
      level * rng.float()
    } else {
      level
    }

    pushes.energies.push(F32((push + roughness * deviation * rng.normal()).round()))
    pushes.loads.push(F32(roughness * 40.0 * rng.float()))
    pushes.rpms.push(F32(2100.0 * rng.float()))
    pushes.biases.push(F32(1.5 * rng.float()))
    pushes.spikes.push(F32(roughness * 60.0 * rng.float()))
  }

  firings = judge(pushes, Layout { cycle_teeth: 120, cylinders }, 30.0, rpm => rpm <= 2000.0)
  expect firings.list().map(f => (f.rpm, f.reading, f.is_low()))
    == plain_judge(pushes, cylinders, 30.0, 2000.0)
}

fn Firing.strength(self) -> F32? {
  if @reading is :strength(strength) { strength } else { none }
}
