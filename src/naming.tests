fn name_six(marker_degrees: F64, first_top_degrees: F64) -> Naming {
  order = FiringOrder.parse("1-5-3-6-2-4") else panic("it's a valid order")
  from_marker(order, marker_degrees, first_top_degrees)
}

test "the order starts from the marker" {
  expect name_six(each(0.0, 720.0), each(-29.0, 29.0)) == :numbered([1, 5, 3, 6, 2, 4])
  expect name_six(100.0, -20.0) == :numbered([4, 1, 5, 3, 6, 2])
  expect name_six(-100.0, 20.0) == :numbered([5, 3, 6, 2, 4, 1])
}

test "a marker that falls between two firings names neither" {
  expect name_six(0.0, each(-45.0, 45.0)) == :marker_is_off(45.0)
}

test "each position is named for the cylinder whose top dead center is there" {
  order = FiringOrder.parse(each("2-1", "1-2-4-5-3", "1-5-4-2-6-3-7-8")) else panic("it's valid")
  width = 720 / order.cylinders.size
  for marker in -720..=720 by 7 {
    // The engine's firings, as the degrees after the marker and the cylinder.
    var tops = List<(Int, Int)>()
    for cycle in -2..3 {
      for place, cylinder in order.cylinders {
        tops.push((marker + 720 * cycle + width * place, cylinder))
      }
    }

    fired = tops.filter(((top, _)) => 0 <= top + width / 2 < 720)
    expect from_marker(order, F64(marker), F64(fired[0].0) + 9.0)
      == :numbered(fired.map(((_, cylinder)) => cylinder))
  }
}
