// Assigns the firings to the cylinders, and says how each cylinder is doing.
import math
import ./filters { high_median }
import ./firings { Doubt, Firings }

// A verdict needs this many judged firings of every cylinder.
pub const min_judged = 20

// A cylinder is weak if its pushes are less than this part of a typical cylinder's.
const weak_strength: F32 = 0.85

// A cylinder that misses this often fails steadily.
const steady_miss_percent = 90

pub const band_rpm = 100

// What some firings of one cylinder add up to.
pub type Totals {
  unjudged: List<Size> = List.filled(Doubt.all.size, 0),
  bands: List<Band> = [],  // From slow to fast.
  fired_strength: F64 = 0.0,
  missed_strength: F64 = 0.0,
}

pub fn Totals.new() -> Totals { Totals {} }

pub fn Totals.unjudged_for(self, doubt: Doubt) -> Size { @unjudged[Int(doubt)] }

fn Totals.judged(self) -> Size { @bands.sum(band => band.judged) }

fn Totals.missed(self) -> Size { @bands.sum(band => band.missed) }

pub fn Totals.firings(self) -> Size { @judged() + @unjudged.sum() }

pub fn Totals.add(edit self, other: Totals) {
  for i, count in other.unjudged { @unjudged[i] += count }
  for band in other.bands { @add_band(band) }
  @fired_strength += other.fired_strength
  @missed_strength += other.missed_strength
}

fn Totals.add_band(edit self, band: Band) {
  // No miss is lost or counted twice.
  tested claim @missed() == (old self).missed() + band.missed
  tested claim @judged() == (old self).judged() + band.judged

  if band.judged == 0 and band.missed == 0 { return }
  at = @bands.partition_point(slower => slower.from_rpm < band.from_rpm)
  if edit @bands.get(at) is some(same) and same.from_rpm == band.from_rpm {
    same.judged += band.judged
    same.missed += band.missed
  } else {
    @bands.insert(at, band)
  }
}

// Deals out the firings of some cycles, with the cylinders in the order that they first fire.
pub fn assign(firings: Firings, first_cycle: Size, cycles: Size, cylinders: Size) -> List<Totals> {
  require (first_cycle + cycles) * cylinders <= firings.size()

  // Each cylinder gets a firing from every cycle, and there are no others.
  claim result.size == cylinders
  tested claim every own in result { own.firings() == cycles }

  List.filled_by(
    cylinders,
    slot => add_up(firings, first_cycle * cylinders + slot, cycles, cylinders),
  )
}

// The speed seldom leaves its band, so that's counted apart until it does.
fn add_up(firings: Firings, first: Size, count: Size, step: Size) -> Totals {
  var totals = Totals(), band = Band { from_rpm: 0 }, low = 0.0, high = 0.0
  var fired_strength = 0.0, missed_strength = 0.0
  for i in 0..count {
    firing = firings.at(first + i * step)
    match firing.reading {
      :unjudged(doubt) => totals.unjudged[Int(doubt)] += 1
      :strength(strength) => {
        if not (low <= F64(firing.rpm) < high) {
          totals.add_band(band)
          band = band_of(firing.rpm)
          (low, high) = (F64(band.from_rpm) - 0.5, F64(band.from_rpm + band_rpm) - 0.5)
        }

        band.judged += 1
        if firing.is_missed() {
          band.missed += 1
          missed_strength += strength
        } else {
          fired_strength += strength
        }
      }
    }
  }

  totals.add_band(band)
  Totals { ..totals, fired_strength, missed_strength }
}

fn band_of(rpm: F32) -> Band {
  whole = F64(rpm).round().to_int() else panic("the speed is finite")
  Band { from_rpm: whole - whole.floor_mod(band_rpm) }
}

pub type Verdict = healthy | misses_occasionally | steadily_weak | misses_steadily

pub data Health {
  share: F32,     // Its part of the engine's whole push.
  strength: F32,  // Its mean push, where a typical cylinder's is 1.
  judged: Size,
  missed: Size,
  bands: List<Band>,  // From slow to fast.
  verdict: Verdict,
}

// A cylinder's firings at speeds from `from_rpm` to the next band's.
pub data Band { from_rpm: Int, judged: Size = 0, missed: Size = 0 }

// Returns none if some cylinder has too few firings that could be judged.
pub fn assess(assigned: [Totals]) -> List<Health>? {
  claim if result is some(healths) { healths.size == assigned.size }

  if assigned.any(own => own.judged() < min_judged) { return none }
  means = assigned.map(own => mean(own.fired_strength + own.missed_strength, own.judged()))
  var ordered = copy means
  typical = high_median(edit ordered)
  if typical == 0.0 { return none }  // Most of the engine is dead, so there's nothing to go by.

  total = math.sum(means)
  List.filled_by(assigned.size, slot => {
    own = assigned[slot]
    Health {
      share: means[slot] / total,
      strength: means[slot] / typical,
      judged: own.judged(),
      missed: own.missed(),
      bands: own.bands,
      verdict: verdict(own, typical),
    }
  })
}

// A dead cylinder can measure a little below zero, which counts as no push.
fn mean(strength: F64, count: Size) -> F32 { F32(max(strength / F64(count), 0.0)) }

fn verdict(own: Totals, typical: F32) -> Verdict {
  (judged, missed) = (own.judged(), own.missed())
  if 100 * missed >= steady_miss_percent * judged { return :misses_steadily }
  if mean(own.fired_strength, judged - missed) < weak_strength * typical { return :steadily_weak }
  if missed > 0 { :misses_occasionally } else { :healthy }
}
