fn fired(count: Size, strength: F32, rpm: F32 = 1000.0) -> List<Firing> {
  List.filled(count, Firing { rpm, reading: :strength(strength) })
}

fn unjudged(count: Size) -> List<Firing> {
  List.filled(count, Firing { rpm: 500.0, reading: :unjudged(:noisy) })
}

// The health of a cylinder beside three healthy ones.
fn health_of(own: List<Firing>) -> Health? {
  healths = try assess([own, fired(20, 1.0), fired(20, 1.0), fired(20, 1.0)])
  healths[0]
}

test "firings are dealt out in turn" {
  assigned =
    assign(List.filled_by(6, rpm => Firing { rpm: F32(rpm), reading: :strength(1.0) }), 2, 3)
  expect assigned.map(own => own.map(firing => firing.rpm)) == [[0.0, 3.0], [1.0, 4.0], [2.0, 5.0]]
}

test "each verdict, at its limits" {
  expect health_of(fired(100, 0.86))?.verdict == :healthy
  expect health_of(fired(100, 0.84))?.verdict == :steadily_weak
  expect health_of(fired(50, 0.65) + fired(50, 0.55))?.verdict == :steadily_weak
  expect health_of(fired(99, 1.0) + fired(1, 0.0))?.verdict == :misses_occasionally
  expect health_of(fired(11, 1.0) + fired(89, 0.0))?.verdict == :misses_occasionally
  expect health_of(fired(10, 1.0) + fired(90, 0.0))?.verdict == :misses_steadily
}

test "a share goes by the judged firings, and is never negative" {
  expect health_of(fired(40, 1.0) + unjudged(10))?.share == 0.25
  expect health_of(fired(20, 0.75))?.share == 0.2
  expect health_of(fired(20, -0.1))?.share == 0.0
}

test "there's no verdict without enough to go by" {
  expect health_of(fired(19, 0.0) + unjudged(100)) is none
  expect assess([fired(20, 0.0), fired(20, 0.0), fired(20, 1.0)]) is none
}

test "misses are grouped by speed" {
  own = fired(3, 0.0, rpm: 1500.0)
    + fired(20, 1.0, rpm: 1400.0)
    + fired(2, 0.0, rpm: 1499.0)
    + unjudged(4)
  expect health_of(own)?.bands == [
    Band { from_rpm: 1400, judged: 22, missed: 2 },
    Band { from_rpm: 1500, judged: 3, missed: 3 },
  ]
}
