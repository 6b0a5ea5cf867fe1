test "a firing order has dashes or commas" {
  expect FiringOrder.parse("1-5-3-6-2-4")?.cylinders == [1, 5, 3, 6, 2, 4]
  expect FiringOrder.parse("1, 3, 4, 2")?.cylinders == [1, 3, 4, 2]
}

test "a firing order has each cylinder once" {
  expect FiringOrder.parse(each("", "1", "1-1", "1-3", "0-1", "1-2-", "1342", "1-2,3", "a-b"))
    is none
}

test "a wheel needs six teeth for each firing" {
  expect Layout.for_wheel(18, 6) == Layout { cycle_teeth: 36, cylinders: 6 }
  expect Layout.for_wheel(17, 6) is none
}

test "a wheel may have a gap" {
  expect Wheel.parse("60") == Wheel { teeth: 60 }
  expect Wheel.parse("60-2") == Wheel { teeth: 60, missing: 2 }
  expect Wheel.parse(each("", "-60", "60-", "60-30", "60-2-2", "5000000000")) is none
}
