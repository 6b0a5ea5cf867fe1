// Assigns the firings to the cylinders, and says how each cylinder is doing.
import math
import ./filters { high_median }
import ./firings { Firing }

// A verdict needs this many judged firings of every cylinder.
pub const min_judged = 20

// A cylinder is weak if its pushes are less than this part of a typical cylinder's.
const weak_strength: F32 = 0.85

// A cylinder that misses this often fails steadily.
const steady_miss_percent = 90

pub const band_rpm = 100

// Returns each cylinder's firings, with the cylinders in the order that they first fire.
pub fn assign(firings: [Firing], cycles: Size, cylinders: Size) -> List<List<Firing>> {
  require cylinders > 0, firings.size == cycles * cylinders

  // Every firing has a place of its own, and there are no other places.
  claim result.size == cylinders
  claim every own in result { own.size == cycles }
  claim every i in 0..firings.size { identical(result[i % cylinders][i / cylinders], firings[i]) }

  List.filled_by(cylinders, slot => {
    List.filled_by(cycles, cycle => firings[cycle * cylinders + slot])
  })
}

pub type Verdict = healthy | misses_occasionally | steadily_weak | misses_steadily

pub data Health {
  share: F32,     // Its part of the engine's whole push.
  strength: F32,  // Its mean push, where a typical cylinder's is 1.
  judged: Size,
  missed: Size,
  bands: List<Band>,  // From slow to fast.
  verdict: Verdict,
}

// A cylinder's firings at speeds from `from_rpm` to the next band's.
pub data Band { from_rpm: Int, judged: Size = 0, missed: Size = 0 }

// Returns none if some cylinder has too few firings that could be judged.
pub fn assess(assigned: [List<Firing>]) -> List<Health>? {
  claim if result is some(healths) { healths.size == assigned.size }

  if assigned.any(own => count_judged(own) < min_judged) { return none }
  means = assigned.map(own => mean_strength(own))
  var ordered = copy means
  typical = high_median(edit ordered)
  if typical == 0.0 { return none }  // Most of the engine is dead, so there's nothing to go by.

  total = math.sum(means)
  List.filled_by(assigned.size, slot => {
    own = assigned[slot]
    Health {
      share: means[slot] / total,
      strength: means[slot] / typical,
      judged: count_judged(own),
      missed: own.count(firing => firing.is_missed()),
      bands: speed_bands(own),
      verdict: verdict(own, typical),
    }
  })
}

fn count_judged(own: [Firing]) -> Size { own.count(firing => firing.strength() is not none) }

// A dead cylinder can measure a little below zero, which counts as no push.
fn mean_strength(own: [Firing]) -> F32 {
  strengths = own.filter_map(firing => firing.strength())
  F32(max(math.sum_of(strengths, strength => F64(strength)) / F64(strengths.size), 0.0))
}

fn verdict(own: [Firing], typical: F32) -> Verdict {
  missed = own.count(firing => firing.is_missed())
  if 100 * missed >= steady_miss_percent * count_judged(own) { return :misses_steadily }

  strength_when_firing = mean_strength(own.filter(firing => not firing.is_missed()))
  if strength_when_firing < weak_strength * typical { return :steadily_weak }
  if missed > 0 { :misses_occasionally } else { :healthy }
}

fn speed_bands(own: [Firing]) -> List<Band> {
  // No miss is lost or counted twice.
  claim result.sum(band => band.missed) == own.count(firing => firing.is_missed())

  var bands = Map<Int, Band>()
  for at, firing in own {
    invariant bands.values().sum(band => band.missed) == own[..at].count(each => each.is_missed())

    if firing.strength() is none { continue }
    rpm = F64(firing.rpm).round().to_int() else panic("the speed is finite")
    from_rpm = rpm - rpm.floor_mod(band_rpm)
    edit band = bands.get_or_insert(from_rpm, Band { from_rpm })
    band.judged += 1
    if firing.is_missed() { band.missed += 1 }
  }

  bands.values().sorted_by(band => band.from_rpm)
}
