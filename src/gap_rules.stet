// Says which logged times are the wheel's gap.
//
// A gap is usually one long time, and two faults of the sensor can confuse that. A lost tooth makes
// a long time that isn't a gap, and a false tooth splits a gap into two pieces that needn't be
// long. Both are told by what comes a turn away.
import ./engine { Wheel }
import ./recording { is_in_order }

// How many times a gap is logged as.
const whole_size = 1
const split_size = 2

// How many times on each side it takes to tell whether a time is a gap. At the furthest, `is_gap`
// finds a split gap a turn away, which needs a whole one a turn beyond that. Three more times go to
// the false tooth, to the rival pair that `is_split` tries, and to that whole gap's neighbor.
pub fn reach(wheel: Wheel) -> Size { 2 * wheel.logged_teeth() + 3 }

// Whether this time is a whole gap, or the first piece of a split one.
pub fn is_gap(times: [F32], at: Int, wheel: Wheel) -> Bool {
  is_split(times, at, wheel) or is_whole_gap(times, at, wheel)
}

// A time can also be long because the one before it is only a piece, or because the sensor lost a
// tooth. But a lost tooth doesn't come round in each turn.
fn is_whole_gap(times: [F32], at: Int, wheel: Wheel) -> Bool {
  is_long(times, at, wheel)
    and not follows_piece(times, at, wheel)
    and comes_round(times, at, wheel)
}

fn follows_piece(times: [F32], at: Int, wheel: Wheel) -> Bool {
  any first in at - split_size..at { is_split(times, first, wheel) }
}

// Whether there seems to be a gap, whole or split, in the turn before this time or the turn after.
fn comes_round(times: [F32], at: Int, wheel: Wheel) -> Bool {
  next = next_gap(at, whole_size, wheel)
  is_long(times, last_gap(at, whole_size, wheel), wheel)
    or is_long(times, next, wheel)
    or is_split(times, last_gap(at, split_size, wheel), wheel)
    or is_split(times, next, wheel)
}

// Returns where each split gap begins among the times from `start` to `end`, counted from `start`.
pub fn find_splits(times: [F32], start: Size, end: Size, wheel: Wheel) -> List<Size> {
  claim is_in_order(result)

  var splits = List<Size>(), at = start
  while at < end {
    if begins_sound_turn(times, at, wheel) {
      at += wheel.logged_teeth()
    } else {
      if is_split(times, at, wheel) { splits.push(at - start) }
      at += 1
    }
  }

  splits
}

// Whether this time and the next are a gap with a false tooth in it. Each could also pair up with
// its other neighbor, so the best fit wins, and the earlier on a tie.
fn is_split(times: [F32], at: Int, wheel: Wheel) -> Bool {
  error = pair_error(times, at, wheel) else return false
  not (pair_error(times, at - 1, wheel) is some(earlier) and earlier <= error)
    and not (pair_error(times, at + 1, wheel) is some(later) and later < error)
}

// By how many teeth this time and the next miss a gap's length, or none if they can't be one.
fn pair_error(times: [F32], at: Int, wheel: Wheel) -> F32? {
  both = (try times.get(at)) + (try times.get(at + 1))

  // At an end of the recording, one neighbor stands for both.
  before = try (times.get(at - 1) else times.get(at + split_size))
  after = times.get(at + split_size) else before
  if not (is_gap_beside(both, before, wheel) and is_gap_beside(both, after, wheel)) { return none }

  error = (2.0 * both / (before + after) - F32(wheel.missing + 1)).abs()
  if error >= 0.5 or not is_pair_due(times, at, wheel) { return none }
  if is_gap_near_pair(times, at, before, wheel) { none } else { error }
}

// Whether there's a clear gap a turn before the pair that begins here, or a turn after it.
inline fn is_pair_due(times: [F32], at: Int, wheel: Wheel) -> Bool {
  is_clear_gap(times, last_gap(at, whole_size, wheel), wheel)
    or is_clear_gap(times, next_gap(at, split_size, wheel), wheel)
}

// Two sound times can add up to a gap too. But then the true gap is within half a turn, or they lie
// in a turn that has the right count.
inline fn is_gap_near_pair(times: [F32], at: Int, neighbor: F32, wheel: Wheel) -> Bool {
  (turn, (least_gap, _)) = (wheel.logged_teeth(), gap_limits(neighbor, wheel))
  nearby = times[..at].last_items(turn / 2) + times[at + split_size..].first_items(turn / 2)
  nearby.any(time => time >= least_gap)
    or any back in 0..turn { begins_sound_turn(times, at - back, wheel) }
}

// Whether there's a clear gap here, and just the right number of times from it to the next.
inline fn begins_sound_turn(times: [F32], at: Int, wheel: Wheel) -> Bool {
  is_clear_gap(times, at, wheel) and is_clear_gap(times, next_gap(at, whole_size, wheel), wheel)
}

// Where the next gap is due, if the one that begins here has this size.
inline fn next_gap(at: Int, size: Int, wheel: Wheel) -> Int {
  at + (size + times_between_gaps(wheel))
}

// Where the gap before this one began, if that one had this size.
inline fn last_gap(at: Int, size: Int, wheel: Wheel) -> Int {
  at - (size + times_between_gaps(wheel))
}

inline fn times_between_gaps(wheel: Wheel) -> Int { wheel.logged_teeth() - whole_size }

// Whether this time is as long as a gap beside both of its neighbors. The tooth after a short piece
// is long only beside that piece.
inline fn is_clear_gap(times: [F32], at: Int, wheel: Wheel) -> Bool {
  is_long(times, at, wheel)
    and (at + 1 == times.size or is_gap_beside(times[at], times[at + 1], wheel))
}

// Whether this time is as long as a gap beside the one before it. The first goes by the second.
pub inline fn is_long(times: [F32], at: Int, wheel: Wheel) -> Bool {
  time = times.get(at) else return false
  neighbor = times.get(if at == 0 { 1 } else { at - 1 }) else return false
  is_gap_beside(time, neighbor, wheel)
}

inline fn is_gap_beside(time: F32, neighbor: F32, wheel: Wheel) -> Bool {
  (least, most) = gap_limits(neighbor, wheel)
  least < time < most
}

// A gap's time lies between these two, if an ordinary tooth beside it takes this long.
pub inline fn gap_limits(neighbor: F32, wheel: Wheel) -> (F32, F32) {
  gap = neighbor * F32(wheel.missing + 1)
  (0.75 * gap, 1.25 * gap)
}
