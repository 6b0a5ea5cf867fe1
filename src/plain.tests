// Plain code that the tests of several modules compare with.

// Repeats the first and the last cycle twice, raised or lowered so that they join up.
pub fn plain_pad(energies: [F32], teeth: Size) -> List<F32> {
  (first, last) = (energies[..teeth], energies[energies.size - teeth..])
  repeated(first, -2) + repeated(first, -1) + energies + repeated(last, 1) + repeated(last, 2)
}

fn repeated(cycle: [F32], distance: Int) -> List<F32> {
  rise = F32(distance) * (cycle[cycle.size - 1] - cycle[0])
  cycle.map(energy => energy + rise)
}
