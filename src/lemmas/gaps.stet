part of gaps

proof fn place_in_run(runs: [Run], turn: Int, number: Int, i: Int) {
  require 0 <= number < runs.size, 0 <= i < runs[number].count

  spec at = places_of(runs[..number], turn).size + i
  claim at < places_of(runs, turn).size
    and places_of(runs, turn)[at] == runs[number].first + i * turn

  prove places_of(runs, turn)
    == places_of(runs[..number], turn)
      + runs[number].places(turn)
      + places_of(runs[number + 1..], turn)
}

proof fn count_below(places: [Int], passed: Int, position: Int) {
  require is_in_order(places), 0 <= passed <= places.size
  require passed == 0 or places[passed - 1] < position
  require passed == places.size or position <= places[passed]
  claim places.count(place => place < position) == passed
}

pub proof fn moving_keeps_order(gaps: Gaps, positions: [Int]) {
  require is_in_order(positions)
  claim is_in_order(gaps.all_moved(positions))
  claim every i, position in positions {
    gaps.all_moved(positions)[i] <= position + gaps.teeth_missing()
  }
}

proof fn a_place_for_each(runs: [Run], turn: Int) {
  claim places_of(runs, turn).size == runs.sum(run => run.count)

  if runs.last() is some(last) { a_place_for_each(runs[..runs.size - 1], turn) }
}
