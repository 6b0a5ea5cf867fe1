import random
import ./firings { Firing, no_doubt }

fn fired(count: Size, strength: F32, rpm: F32 = 1000.0) -> List<Firing> {
  List.filled(count, Firing { rpm, reading: :strength(strength) })
}

fn unjudged(count: Size) -> List<Firing> {
  List.filled(count, Firing { rpm: 500.0, reading: :unjudged(:noisy) })
}

fn columns(firings: [Firing]) -> Firings {
  Firings {
    rpms: firings.map(firing => firing.rpm),
    doubts: firings.map(f => if f.reading is :unjudged(doubt) { u8(Int(doubt)) } else { no_doubt }),
    strengths: firings.map(f => if f.reading is :strength(strength) { strength } else { 0.0 }),
    excused: firings.map(firing => firing.is_excused),
  }
}

fn totals_of(own: [Firing]) -> Totals { add_up(columns(own), 0, own.size, 1) }

fn assess_all(assigned: [List<Firing>]) -> List<Health>? {
  assess(assigned.map(own => totals_of(own)))
}

// The health of a cylinder beside three healthy ones.
fn health_of(own: List<Firing>) -> Health? {
  healths = try assess_all([own, fired(20, 1.0), fired(20, 1.0), fired(20, 1.0)])
  healths[0]
}

test "firings are dealt out in turn" {
  firings = List.filled_by(9, i => Firing { rpm: F32(100 * i), reading: :strength(1.0) })
  expect assign(columns(firings), 1, 2, 3).map(own => own.bands.map(band => band.from_rpm))
    == [[300, 600], [400, 700], [500, 800]]
}

test "each verdict, at its limits" {
  expect health_of(fired(100, 0.86))?.verdict == :healthy
  expect health_of(fired(100, 0.84))?.verdict == :steadily_weak
  expect health_of(fired(50, 0.65) + fired(50, 0.55))?.verdict == :steadily_weak
  expect health_of(fired(99, 1.0) + fired(1, 0.0))?.verdict == :misses_occasionally
  expect health_of(fired(11, 1.0) + fired(89, 0.0))?.verdict == :misses_occasionally
  expect health_of(fired(10, 1.0) + fired(90, 0.0))?.verdict == :misses_steadily
}

test "it takes three low firings, and one in a thousand of those judged, to be sometimes weak" {
  expect health_of(fired(18, 1.0) + fired(2, 0.7))?.verdict == :healthy
  expect health_of(fired(17, 1.0) + fired(3, 0.7))?.verdict == :sometimes_weak
  expect health_of(fired(2997, 1.0) + fired(3, 0.7) + unjudged(9))?.verdict == :sometimes_weak
  expect health_of(fired(2998, 1.0) + fired(3, 0.7))?.verdict == :healthy
}

test "an excused firing isn't low, and the other faults outrank low ones" {
  excused = fired(3, 0.7).map(firing => Firing { ..firing, is_excused: true })
  expect health_of(fired(17, 1.0) + excused)?.verdict == :healthy
  expect health_of(fired(17, 1.0) + fired(3, 0.7) + fired(1, 0.0))?.verdict == :misses_occasionally
  expect health_of(fired(5, 1.0) + fired(15, 0.7))?.verdict == :steadily_weak
}

test "a share goes by the judged firings, and is never negative" {
  expect health_of(fired(40, 1.0) + unjudged(10))?.share == 0.25
  expect health_of(fired(20, 0.75))?.share == 0.2
  expect health_of(fired(20, -0.1))?.share == 0.0
}

test "there's no verdict without enough to go by" {
  expect health_of(fired(19, 0.0) + unjudged(100)) is none
  expect assess_all([fired(20, 0.0), fired(20, 0.0), fired(20, 1.0)]) is none
}

test "misses are grouped by speed" {
  own = fired(3, 0.0, rpm: 1500.0)
    + fired(20, 1.0, rpm: 1400.0)
    + fired(2, 0.0, rpm: 1499.0)
    + unjudged(4)
  expect health_of(own)?.bands == [
    Band { from_rpm: 1400, judged: 22, missed: 2 },
    Band { from_rpm: 1500, judged: 3, missed: 3 },
  ]
}

fn plain_totals(own: [Firing]) -> Totals {
  var totals = Totals(), bands = Map<Int, Band>()
  for firing in own {
    match firing.reading {
      :unjudged(doubt) => totals.unjudged[Int(doubt)] += 1
      :strength(strength) => {
        rpm = F64(firing.rpm).round().to_int() else panic("the speed is finite")
        edit band = bands.get_or_insert(rpm / 100, Band { from_rpm: rpm / 100 * 100 })
        band.judged += 1
        band.missed += Int(strength < 0.6)
        band.low += Int(0.6 <= strength < 0.75 and not firing.is_excused)
        if strength < 0.6 {
          totals.missed_strength += strength
        } else {
          totals.fired_strength += strength
        }
      }
    }
  }

  Totals { ..totals, bands: bands.values().sorted_by(band => band.from_rpm) }
}

test "firings add up as they do one by one, in any two parts" (seed: u32, count: u8) {
  var rng = random.new(seed)
  own = List.filled_by(count, _ => Firing {
    rpm: F32(100 * rng.below(3) + 99) + F32(rng.below(5)) / 4.0,
    reading: if rng.below(5) == 0 {
      :unjudged(Doubt.all[rng.below(7)])
    } else {
      :strength(F32(rng.below(9)) / 8.0)
    },
    is_excused: rng.below(3) == 0,
  })

  split = rng.below(own.size + 1)
  var totals = totals_of(own[..split])
  totals.add(totals_of(own[split..]))
  expect totals == plain_totals(own)
}

test "a miss at the edge of a band goes by its rounded speed, whichever band came before" {
  (rpm, from_rpm) = each((F32(1499.49), 1400), (F32(1499.5), 1500), (F32(0.2), 0), (F32(99.5), 100))
  totals = totals_of(fired(1, 1.0, each(F32(50), F32(1450), F32(1550))) + fired(1, 0.0, rpm))
  expect totals.bands.filter(band => band.missed > 0).map(band => band.from_rpm) == [from_rpm]
}
