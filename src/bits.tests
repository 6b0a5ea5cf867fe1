import random

test "numbers of every width come back, and take that many bits" (seed: u32) {
  var rng = random.new(seed), bits = Bits(), groups = List<Group>()
  for width in 1..=32 {
    var group = [[u32(0); lanes]; group_rows]
    half = 1 << (width - 1)
    for edit row in group {
      for k in 0..lanes { row[k] = u32.wrap(rng.below(2 * half) - half) }
    }

    bits.add(group)
    groups.push(group)
    expect bits.words.size == width * (width + 1) / 2
  }

  var cursor = Cursor(), found = [[u32(0); lanes]; group_rows]
  for group in groups {
    bits.read_next(edit cursor, edit found)
    expect found == group
  }
}
