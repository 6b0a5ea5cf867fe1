test "the gap is filled, and a lost tooth isn't" {
  var logged = Recording()
  for word in "M 20 10 10 10 10 22 10 20 10 M 20 10 10 10 10 20".words() {
    logged.add_line(word, 1)
  }

  filled = fill(logged, Wheel { teeth: 6, missing: 1 })
  expect filled.times
    == List.filled(6, F32(10)) + [11.0, 11.0, 10.0, 20.0] + List.filled(9, F32(10))
  expect filled.markers == [0, 11]
}
