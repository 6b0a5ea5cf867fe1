fn name_six(marker_degrees: F64, first_top_degrees: F64) -> Naming {
  order = FiringOrder.parse("1-5-3-6-2-4") else panic("it's a valid order")
  from_marker(order, marker_degrees, first_top_degrees)
}

test "the order starts from the marker" {
  expect name_six(each(0.0, 720.0), each(-29.0, 29.0)) == :numbered([1, 5, 3, 6, 2, 4])
  expect name_six(100.0, -20.0) == :numbered([4, 1, 5, 3, 6, 2])
  expect name_six(-100.0, 20.0) == :numbered([5, 3, 6, 2, 4, 1])
}

test "a marker that falls between two firings names neither" {
  expect name_six(0.0, each(-45.0, 45.0)) == :marker_is_off(45.0)
}
