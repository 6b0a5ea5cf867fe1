// Fills in the teeth that a wheel such as a 60-2 leaves out, so that later stages see a whole
// wheel. `gap_rules` says which times are gaps.
part lemmas/gaps

import masks
import ./engine { Wheel }
import ./gap_rules { find_splits, gap_limits, is_gap, is_long }
import ./recording { is_in_order }
import ./rows { lanes }

// The gaps among some logged times. If a false tooth has split one in two, its first piece counts
// as the gap, and is among the `splits`. So its cycle has just one tooth too many.
pub type Gaps { wheel: Wheel, runs: List<Run> = [], splits: List<Size> = [] }
  claim is_in_order(@places()) and is_in_order(@splits)

// Gaps that come a turn apart.
type Run { first: Size, count: Size }

// Looks at the times from `start` to `end`, and counts the gaps' positions from `start`.
pub simd fn Gaps.find(times: [F32], start: Size, end: Size, wheel: Wheel) -> Gaps {
  if wheel.missing == 0 { return Gaps { wheel } }
  splits = find_splits(times, start, end, wheel)
  var runs = List<Run>(), run = Run { first: 0, count: 0 }, due = -1
  spec turn = wheel.logged_teeth()
  spec var found = List<Int>()
  for from in start..end by 64 {
    invariant found == places_of(runs, turn) + run.places(turn)
    invariant is_in_order(found) and every place in found { start + place <= from }
    invariant due == -1 or due == start + run.first + run.count * turn

    var long = find_long(times, from, end, wheel)
    for split in splits {
      if from <= start + split < from + 64 { long |= u64(1) << (start + split - from) }
    }

    while long != 0 {
      invariant found == places_of(runs, turn) + run.places(turn)
      invariant is_in_order(found)
      invariant every place in found {
        start + place <= from + if long == 0 { 64 } else { masks.first_set_bit(long) }
      }

      invariant due == -1 or due == start + run.first + run.count * turn

      at = from + masks.first_set_bit(long)
      long = masks.clear_first_set_bit(long)

      // Nearly every gap is a long time just a turn after the last, and needs no closer look. But
      // if some gap is split, the last may have been only a piece, or this time may follow one.
      is_obvious = at == due and splits.is_empty()
      if not (is_obvious or is_gap(times, at, wheel)) { continue }
      if at != due {
        if run.count > 0 { runs.push(run) }
        run = Run { first: at - start, count: 0 }
      }

      run.count += 1
      spec found += [at - start]
      due = at + wheel.logged_teeth()
    }
  }

  if run.count > 0 { runs.push(run) }
  Gaps { wheel, runs, splits }
}

// Returns a bit for each of the next 64 times that's as long as a gap.
inline fn find_long(times: [F32], from: Size, end: Size, wheel: Wheel) -> u64 {
  var long: u64 = 0
  if from == 0 or from + 64 > end {
    for k in 0..min(end - from, 64) { long |= u64(Int(is_long(times, from + k, wheel))) << k }
    return long
  }

  near = times[from - 1..from + 64]
  for row in 0..64 / lanes {
    var lows = [F32(0); lanes], highs = [F32(0); lanes]
    for k in 0..lanes {
      (lows[k], highs[k]) = gap_limits(near[row * lanes + k], wheel)
    }

    later = near[row * lanes + 1..][..lanes]
    long |= u64(masks.bitmask_x16(k => (lows[k] < later[k]) & (later[k] < highs[k])))
      << (row * lanes)
  }

  long
}

// How many more times there are once the gaps are filled.
pub fn Gaps.added(self) -> Size {
  claim result == @teeth_missing()

  proof a_place_for_each(@runs, @wheel.logged_teeth())
  @runs.sum(run => run.count) * @wheel.missing
}

// Writes the time of each logged item, with each gap's shared out among its teeth.
pub simd fn Gaps.fill<T: Plain>(self, logged: [T], edit filled: [F32], time: fn(T) -> F32) {
  require filled.size == logged.size + @added()

  (teeth, turn) = (Int(@wheel.missing) + 1, @wheel.logged_teeth())
  var from: Size = 0, to: Size = 0
  for run in @runs {
    for gap in run.first..run.first + run.count * turn by turn {
      convert(logged[from..gap], edit filled[to..], time)
      to += gap - from
      share = time(logged[gap]) / F32(teeth)
      if teeth <= lanes and to + lanes <= filled.size {
        edit row = filled[to..to + lanes]
        for k in 0..lanes { row[k] = share }
      } else {
        filled[to..to + teeth].fill(share)
      }

      (from, to) = (gap + 1, to + teeth)
    }
  }

  convert(logged[from..], edit filled[to..], time)
}

inline fn convert<T: Plain>(logged: [T], edit times: [F32], time: fn(T) -> F32) {
  require logged.size <= times.size

  if logged.size < lanes {
    for i, item in logged { times[i] = time(item) }
    return
  }

  // The last row overlaps the one before it.
  for at in 0..logged.size - lanes by lanes { convert_row(logged, at, edit times, time) }
  convert_row(logged, logged.size - lanes, edit times, time)
}

inline fn convert_row<T: Plain>(logged: [T], at: Size, edit times: [F32], time: fn(T) -> F32) {
  var row = [F32(0); lanes]
  for k in 0..lanes { row[k] = time(logged[at + k]) }
  for k in 0..lanes { times[at + k] = row[k] }
}

// Moves some rising positions among the logged times to where they are among the filled ones.
pub fn Gaps.move(self, edit positions: [Size]) {
  proved require is_in_order(positions)

  // Every marker is kept, and moves by just the teeth that are filled in before it.
  claim positions == @all_moved(old positions)

  var at: Size = 0, added: Size = 0
  spec var passed = 0
  for number, run in @runs {
    invariant passed == places_of(@runs[..number], @wheel.logged_teeth()).size
    invariant added == passed * @wheel.missing and @has_moved(old positions, positions, at, passed)

    for turn in 0..run.count {
      proof place_in_run(@runs, @wheel.logged_teeth(), number, turn)
      while at < positions.size and positions[at] <= run.first + turn * @wheel.logged_teeth() {
        invariant @has_moved(old positions, positions, at, passed)

        proof count_below(@places(), passed, positions[at])
        positions[at] += added
        at += 1
      }

      added += @wheel.missing
      spec passed += 1
    }
  }

  for edit position in positions[at..] { position += added }
}

// Where the next gap begins among the filled times, from this position on.
pub fn Gaps.next_from(self, position: Int) -> Int? {
  var added = 0
  for run in @runs {
    turns = max(position - run.first - added, 0).ceil_div(@wheel.teeth)
    if turns < run.count { return run.first + added + turns * @wheel.teeth }
    added += run.count * @wheel.missing
  }

  none
}

// Shares out each split gap evenly, and gives its false tooth no time. The clock then counts the
// gap's true teeth, and finds the glitch inside it. `filled` begins where these gaps' times do.
pub fn Gaps.even_out_splits(self, edit filled: [F32]) {
  if @splits.is_empty() { return }
  var places = copy @splits
  @move(edit places)
  for place in places {
    edit pieces = filled[place..place + @wheel.missing + 2]
    pieces.fill(pieces.sum() / F32(@wheel.missing + 1))
    pieces[1] = 0.0
  }
}

// Returns the time of each tooth that a logged time stands for.
pub fn share(times: [F32], at: Size, wheel: Wheel) -> F32 {
  times[at] / F32(if is_gap(times, at, wheel) { wheel.missing + 1 } else { 1 })
}

// Which of the logged times are gaps.
spec fn Gaps.places(self) -> [Int] { places_of(@runs, @wheel.logged_teeth()) }

spec fn places_of(runs: [Run], turn: Int) -> [Int] { runs.flat_map(run => run.places(turn)) }

spec fn Run.places(self, turn: Int) -> [Int] { range_list(0, @count).map(i => @first + i * turn) }

pub spec fn Gaps.teeth_missing(self) -> Int { @places().size * @wheel.missing }

pub spec fn Gaps.moved(self, position: Int) -> Int {
  position + @places().count(place => place < position) * @wheel.missing
}

pub spec fn Gaps.all_moved(self, positions: [Int]) -> [Int] {
  positions.map(position => @moved(position))
}

// Whether the positions before `at` have been moved, and the rest lie beyond `passed` gaps.
spec fn Gaps.has_moved(self, before: [Int], now: [Int], at: Int, passed: Int) -> Bool {
  now.size == before.size
    and 0 <= at <= now.size
    and 0 <= passed <= @places().size
    and (every i in 0..at { now[i] == @moved(before[i]) })
    and every i in at..now.size {
      now[i] == before[i] and (passed == 0 or @places()[passed - 1] < now[i])
    }
}
