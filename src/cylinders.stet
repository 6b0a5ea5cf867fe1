// Assigns the firings to the cylinders, and says how each cylinder is doing.
part lemmas/cylinders

import math
import ./filters { high_median }
import ./firings { Doubt, Firing, Firings, weak_strength }

// A verdict needs this many judged firings of every cylinder.
pub const min_judged = 20

// A cylinder that misses this often fails steadily.
const steady_miss_percent = 90

// A cylinder is sometimes weak if this many of its firings are low, and at least one in so many.
const min_low = 3
const low_rarity = 1000

pub const band_rpm = 100

// No coast covers this speed, since each of its teeth takes at least a microsecond.
const max_rpm = 1_000_000_000

// What some firings of one cylinder add up to.
pub type Totals {
  unjudged: List<Size> = List.filled(Doubt.all.size, 0),
  bands: List<Band> = [],
  fired_strength: F64 = 0.0,
  missed_strength: F64 = 0.0,
}
  claim @unjudged.size == Doubt.all.size
  claim is_rising(@bands)

pub fn Totals.new() -> Totals {
  claim result.counts([])

  Totals {}
}

pub fn Totals.unjudged_for(self, doubt: Doubt) -> Size { @unjudged[Int(doubt)] }

fn Totals.judged(self) -> Size { @bands.sum(band => band.judged) }

fn Totals.missed(self) -> Size { @bands.sum(band => band.missed) }

fn Totals.low(self) -> Size { @bands.sum(band => band.low) }

pub fn Totals.firings(self) -> Size { @judged() + @unjudged.sum() }

pub fn Totals.add(edit self, other: Totals) {
  claim @joins(old self, other)

  for i, count in other.unjudged {
    invariant @unjudged.sum() == (old @unjudged).sum() + other.unjudged[..i].sum()

    @unjudged[i] += count
  }

  for i, band in other.bands {
    invariant is_sum_of(@bands, old @bands, other.bands[..i])

    @add_band(band)
  }

  @fired_strength += other.fired_strength
  @missed_strength += other.missed_strength
}

fn Totals.add_band(edit self, band: Band) {
  // No miss or low firing is lost, counted twice or moved to another speed.
  claim is_sum_of(@bands, old @bands, [band])

  if band.judged == 0 and band.missed == 0 and band.low == 0 { return }
  at = @bands.partition_point(slower => slower.from_rpm < band.from_rpm)
  if edit @bands.get(at) is some(same) and same.from_rpm == band.from_rpm {
    same.judged += band.judged
    same.missed += band.missed
    same.low += band.low
  } else {
    @bands.insert(at, band)
  }
}

// Deals out the firings of some cycles, with the cylinders in the order that they first fire.
pub fn assign(firings: Firings, first_cycle: Size, cycles: Size, cylinders: Size) -> List<Totals> {
  require (first_cycle + cycles) * cylinders <= firings.size()

  // Each cylinder gets the firing at its own place in every cycle, and no others.
  claim result.size == cylinders
  claim every slot, totals in result {
    totals.counts(firings.spaced(first_cycle * cylinders + slot, cycles, cylinders))
  }

  List.filled_by(
    cylinders,
    slot => add_up(firings, first_cycle * cylinders + slot, cycles, cylinders),
  )
}

// The speed seldom leaves its band, so that's counted apart until it does.
fn add_up(firings: Firings, first: Size, count: Size, step: Size) -> Totals {
  claim result.counts(firings.spaced(first, count, step))

  var totals = Totals(), band = Band { from_rpm: 0 }, slowest = 0.0, fastest = F64(band_rpm - 1)
  var fired_strength = 0.0, missed_strength = 0.0
  for i in 0..count {
    spec own = firings.spaced(first, i, step)

    invariant are_bands_of(totals.bands + [band], own)
    invariant totals.unjudged.sum() + own.count(firing => is_judged(firing)) == own.size
    invariant every code, total in totals.unjudged {
      total == own.count(firing => has_doubt(firing, code))
    }

    invariant 0 <= band.from_rpm <= max_rpm and band.from_rpm % band_rpm == 0
    invariant identical(slowest, F64(band.from_rpm))
      and identical(fastest, F64(band.from_rpm + band_rpm - 1))

    firing = firings.at(first + i * step)
    prove identical(firings.spaced(first, i + 1, step), own + [firing])
    match firing.reading {
      :unjudged(doubt) => totals.unjudged[Int(doubt)] += 1
      :strength(strength) => {
        if not (slowest <= F64(firing.rpm) <= fastest) {
          totals.add_band(band)
          band = band_of(firing.rpm)
          (slowest, fastest) = (F64(band.from_rpm), F64(band.from_rpm + band_rpm - 1))
        }

        prove band_has(band.from_rpm, firing.rpm) by { stays_in_band(band.from_rpm, firing.rpm) }
        band.judged += 1
        if firing.is_missed() {
          band.missed += 1
          missed_strength += strength
        } else {
          if firing.is_low() { band.low += 1 }
          fired_strength += strength
        }
      }
    }
  }

  totals.add_band(band)
  Totals { ..totals, fired_strength, missed_strength }
}

fn band_of(rpm: F32) -> Band {
  claim band_has(result.from_rpm, rpm)

  whole = F64(rpm).round().to_int(0, max_rpm) else panic("the coast covers a judged speed")
  Band { from_rpm: whole - whole.floor_mod(band_rpm) }
}

pub type Verdict = healthy | sometimes_weak | misses_occasionally | steadily_weak | misses_steadily

pub data Health {
  share: F32,     // Its part of the engine's whole push.
  strength: F32,  // Its mean push, where a typical cylinder's is 1.
  judged: Size,
  missed: Size,
  bands: List<Band>,  // From slow to fast.
  verdict: Verdict,
}

// A cylinder's firings at speeds from `from_rpm` to the next band's.
pub data Band { from_rpm: Int, judged: Size = 0, missed: Size = 0, low: Size = 0 }

// Returns none if some cylinder has too few firings that could be judged.
pub fn assess(assigned: [Totals]) -> List<Health>? {
  claim if result is some(healths) {
    healths.size == assigned.size and every slot, health in healths { health.shows(assigned[slot]) }
  }

  if assigned.any(own => own.judged() < min_judged) { return none }
  means = assigned.map(own => mean(own.fired_strength + own.missed_strength, own.judged()))
  var ordered = copy means
  typical = high_median(edit ordered)
  if typical == 0.0 { return none }  // Most of the engine is dead, so there's nothing to go by.

  total = math.sum(means)
  List.filled_by(assigned.size, slot => {
    own = assigned[slot]
    Health {
      share: means[slot] / total,
      strength: means[slot] / typical,
      judged: own.judged(),
      missed: own.missed(),
      bands: own.bands,
      verdict: verdict(own, typical),
    }
  })
}

// A dead cylinder can measure a little below zero, which counts as no push.
fn mean(strength: F64, count: Size) -> F32 { F32(max(strength / F64(count), 0.0)) }

fn verdict(own: Totals, typical: F32) -> Verdict {
  (judged, missed, low) = (own.judged(), own.missed(), own.low())
  if 100 * missed >= steady_miss_percent * judged { return :misses_steadily }
  if mean(own.fired_strength, judged - missed) < weak_strength * typical { return :steadily_weak }
  if missed > 0 { return :misses_occasionally }
  if low >= min_low and low_rarity * low >= judged { :sometimes_weak } else { :healthy }
}

// Whether each of these firings is counted once, by its speed or its doubt, and no others are.
pub spec fn Totals.counts(self, own: [Firing]) -> Bool {
  opaque

  are_bands_of(@bands, own)
    and @unjudged.sum() + own.count(firing => is_judged(firing)) == own.size
    and every i, count in @unjudged { count == own.count(firing => has_doubt(firing, i)) }
}

spec fn are_bands_of(bands: [Band], own: [Firing]) -> Bool {
  judged_in(bands) == own.count(firing => is_judged(firing))
    and missed_in(bands) == own.count(firing => firing.is_missed())
    and low_in(bands) == own.count(firing => firing.is_low())
    and every from_rpm: Int {
      judged_at(bands, from_rpm) == own.count(firing => is_in_band(firing, from_rpm))
        and missed_at(bands, from_rpm) == own.count(firing => is_miss_in_band(firing, from_rpm))
        and low_at(bands, from_rpm) == own.count(firing => is_low_in_band(firing, from_rpm))
    }
}

spec fn is_judged(firing: Firing) -> Bool { firing.reading is :strength(_) }

spec fn has_doubt(firing: Firing, code: Int) -> Bool {
  firing.reading is :unjudged(doubt) and Int(doubt) == code
}

spec fn is_in_band(firing: Firing, from_rpm: Int) -> Bool {
  is_judged(firing) and band_has(from_rpm, firing.rpm)
}

spec fn is_miss_in_band(firing: Firing, from_rpm: Int) -> Bool {
  firing.is_missed() and band_has(from_rpm, firing.rpm)
}

spec fn is_low_in_band(firing: Firing, from_rpm: Int) -> Bool {
  firing.is_low() and band_has(from_rpm, firing.rpm)
}

spec fn band_has(from_rpm: Int, rpm: F32) -> Bool {
  F64(rpm).round().to_int() is some(whole) and from_rpm == whole / 100 * 100
}

spec fn judged_in(bands: [Band]) -> Int { bands.sum(band => band.judged) }

spec fn missed_in(bands: [Band]) -> Int { bands.sum(band => band.missed) }

spec fn low_in(bands: [Band]) -> Int { bands.sum(band => band.low) }

spec fn judged_at(bands: [Band], from_rpm: Int) -> Int {
  bands.sum(band => if band.from_rpm == from_rpm { band.judged } else { 0 })
}

spec fn missed_at(bands: [Band], from_rpm: Int) -> Int {
  bands.sum(band => if band.from_rpm == from_rpm { band.missed } else { 0 })
}

spec fn low_at(bands: [Band], from_rpm: Int) -> Int {
  bands.sum(band => if band.from_rpm == from_rpm { band.low } else { 0 })
}

spec fn is_rising(bands: [Band]) -> Bool {
  every j in 0..bands.size {
    every i in 0..j { bands[i].from_rpm < bands[j].from_rpm }
  }
}

// Whether the bands have all the firings of the two others, each at the same speed.
spec fn is_sum_of(bands: [Band], first: [Band], second: [Band]) -> Bool {
  judged_in(bands) == judged_in(first) + judged_in(second)
    and missed_in(bands) == missed_in(first) + missed_in(second)
    and low_in(bands) == low_in(first) + low_in(second)
    and every from_rpm: Int {
      judged_at(bands, from_rpm) == judged_at(first, from_rpm) + judged_at(second, from_rpm)
        and missed_at(bands, from_rpm) == missed_at(first, from_rpm) + missed_at(second, from_rpm)
        and low_at(bands, from_rpm) == low_at(first, from_rpm) + low_at(second, from_rpm)
    }
}

pub spec fn Totals.joins(self, first: Totals, second: Totals) -> Bool {
  opaque

  is_sum_of(@bands, first.bands, second.bands)
    and @unjudged.sum() == first.unjudged.sum() + second.unjudged.sum()
    and first.unjudged.size == @unjudged.size
    and second.unjudged.size == @unjudged.size
    and every i, count in @unjudged { count == first.unjudged[i] + second.unjudged[i] }
}

pub spec fn Health.shows(self, totals: Totals) -> Bool {
  @bands == totals.bands
    and @judged == judged_in(@bands)
    and @missed == missed_in(@bands)
    and is_rising(@bands)
    and @has_fair_verdict()
}

// A cylinder that missed or was often low is never ok, and one that didn't miss is never said to.
pub spec fn Health.has_fair_verdict(self) -> Bool {
  is_often_low = low_in(@bands) >= 3 and 1000 * low_in(@bands) >= @judged
  @judged >= 20 and match @verdict {
    :healthy => @missed == 0 and not is_often_low
    :sometimes_weak => @missed == 0 and is_often_low
    :misses_occasionally => 0 < 10 * @missed < 9 * @judged
    :steadily_weak => 10 * @missed < 9 * @judged
    :misses_steadily => 10 * @missed >= 9 * @judged
  }
}

// Whether it has just the missed and the low among these firings, each in the one band of its own
// speed.
pub spec fn Health.describes(self, own: [Firing]) -> Bool {
  @judged == own.count(firing => is_judged(firing))
    and @missed == own.count(firing => firing.is_missed())
    and judged_in(@bands) == @judged
    and missed_in(@bands) == @missed
    and low_in(@bands) == own.count(firing => firing.is_low())
    and is_rising(@bands)
    and every band in @bands {
      band.judged == own.count(firing => is_in_band(firing, band.from_rpm))
        and band.missed == own.count(firing => is_miss_in_band(firing, band.from_rpm))
        and band.low == own.count(firing => is_low_in_band(firing, band.from_rpm))
    }
}
