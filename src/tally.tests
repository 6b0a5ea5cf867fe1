import ./firings { no_doubt }

// Three cylinders, where each firing's speed says which it is, and every fourth is missed.
fn numbered(cycles: CycleRange) -> Firings {
  numbers = List.filled_by(3 * (cycles.end - cycles.first), i => 3 * cycles.first + i)
  Firings {
    first_cycle: cycles.first,
    rpms: numbers.map(number => F32(100 * number)),
    doubts: numbers.map(_ => no_doubt),
    strengths: numbers.map(number => F32(min(number % 4, 1))),
    excused: numbers.map(_ => false),
  }
}

test "chunks that overlap give each firing to one cylinder" {
  split = each(10..=14)
  var tally = Tally(10, 3)
  for (judged, dealt) in [
    (CycleRange { first: 7, end: 15 }, CycleRange { first: 10, end: split }),
    (CycleRange { first: 9, end: 17 }, CycleRange { first: split, end: 14 }),
    (CycleRange { first: 14, end: 30 }, CycleRange { first: 14, end: 30 }),
  ] {
    tally.join(Tally.of(numbered(judged), dealt, 3))
  }

  expect tally.firings() == 60
  healths = tally.healths() else panic("each cylinder has 20 judged firings")
  for slot, health in healths {
    own = List.filled_by(20, i => 3 * (10 + i) + slot)
    expect health.bands.map(band => (band.from_rpm / 100, Int(band.judged), Int(band.missed)))
      == own.map(number => (number, 1, Int(number % 4 == 0)))
  }
}
