part of naming

proof fn rounds_to(x: F64, whole: Int) {
  require -1000 <= whole < 1000, (x - F64(whole)).abs() < 0.49
  claim x.round().to_int() == whole

  prove -2000.0 <= x <= 2000.0
}
