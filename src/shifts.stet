// Finds the shift of some running cycles, which is how many teeth past the coast's first they
// begin.
//
// A wheel's gap gives that exactly. With no gap, its uneven teeth are matched with the coast's, in
// one of two ways that can't stand in for each other.
// - A coast is lined up once, by the mean of the whole run, which has almost no noise left. It
//   needs a shift even if none is clear, so `best_shift` always gives one, and `is_clear_match`
//   tests it against just the few others that the firings could pass for.
// - Slips are looked for all through a log, in as little as one noisy cycle, and a wrong answer
//   costs sound cycles. So `Pattern` averages the two turns, which is quieter and quicker, and
//   gives no shift unless one is far better than every other.
import math
import ./calibration { Calibration, Lines }
import ./engine { Layout }
import ./filters { tooth_error }

// Fourth differences leave the uneven teeth, and little else. First ones leave the compression too.
const fine = 4
const broad = 1

// The teeth are lined up if the calibration leaves less than this part of their unevenness. At a
// wrong tooth it adds to it.
const max_unevenness_left: F32 = 0.5

// A pattern's shift is clear if it leaves less than this part of what any other does, or no
// correction. In a single cycle, noise has more chance of doing that.
const max_left: F32 = 0.5
const max_left_in_one: F32 = 0.33

// The shift, within a turn, of a cycle whose gap is at this tooth.
pub fn by_gap(calibration: Calibration, gap_tooth: Size?, layout: Layout) -> Size? {
  ((try calibration.gap_tooth) - (try gap_tooth)).floor_mod(layout.cycle_teeth / 2)
}

// The shift at which the run's mean cycle, `seen`, is most like what the coast leads us to expect.
// The gap or the uneven teeth find the tooth, and the compression suggests the turn.
pub fn best_shift(seen: [F32], expected: [F32], gap_shift: Size?) -> Size {
  tooth = gap_shift
    else likeness(seen, expected, fine).find_max_by(score => score)
    else panic("a cycle has teeth")
  other_turn = (tooth + seen.size / 2) % seen.size
  scores = likeness(seen, expected, broad)
  if scores[other_turn] > scores[tooth] { other_turn } else { tooth }
}

// How well their differences of this order match, at each shift.
fn likeness(seen: [F32], expected: [F32], order: Size) -> List<F32> {
  filters.slide(filters.differences(wrapped(expected), order), filters.differences(seen, order))
}

// Whether this shift leaves the teeth far more even than no correction does, or than a shift that's
// some firings away. Only the teeth tell those shifts apart, so a whole turn isn't one of them.
pub fn is_clear_match(seen: [F32], expected: [F32], shift: Size, layout: Layout) -> Bool {
  (teeth, cylinders) = (layout.cycle_teeth, layout.cylinders)

  // With two cylinders, the next firing has the same teeth, and would hide them.
  distance = teeth / if cylinders == 2 { 4 } else { cylinders }
  left = List.filled_by(cylinders, firings => {
    start = shift + (teeth * firings + cylinders / 2) / cylinders
    tooth_error(List.filled_by(teeth, i => seen[i] - expected[(start + i) % teeth]), distance)
  })

  var rival = tooth_error(seen, distance)
  for firings in 1..cylinders {
    if 2 * firings != cylinders { rival = min(rival, left[firings]) }
  }

  left[0] < max_unevenness_left * rival
}

// The coast's uneven teeth over one turn, to look for in a few cycles at a time.
pub type Pattern { lines: Lines }

pub fn Pattern.new(calibration: Calibration) -> Pattern {
  Lines { gains, offsets } = calibration.lines
  Pattern { lines: Lines { gains: turn_detail(gains), offsets: turn_detail(offsets) } }
}

// The shift, within a turn, of this many cycles whose mean is `mean_cycle`, if it's clear. Whatever
// comes with each firing fits as well a firing later, so only the teeth can make it clear.
pub fn Pattern.clear_shift(self, mean_cycle: [F32], cycles: Size) -> Size? {
  (seen, expected) = (turn_detail(mean_cycle), @lines.readings(overall_energy(mean_cycle)))

  // These are the sums of the squares of what's left, with no correction and at each shift.
  uncorrected = math.dot(seen, seen)
  both = uncorrected + math.dot(expected, expected)
  var lefts = filters.slide(wrapped(expected), seen).map(score => both - 2.0 * score)

  best = try lefts.find_min_by(left => left)
  least = replace(edit lefts[best], uncorrected)
  limit = if cycles == 1 { max_left_in_one } else { max_left }
  if lefts.all(left => least < limit * left) { best } else { none }
}

// A cycle's fine differences, as a mean of its two turns.
fn turn_detail(cycle: [F32]) -> List<F32> {
  (detail, turn) = (filters.differences(cycle, fine), cycle.size / 2)
  List.filled_by(turn, i => {
    if i + turn < detail.size { (detail[i] + detail[i + turn]) / 2.0 } else { detail[i] }
  })
}

pub fn overall_energy(cycle: [F32]) -> F32 { math.sum(cycle) / F32(cycle.size) }

// Goes round a second time, so that a filter of the same size can slide to every shift.
fn wrapped(values: [F32]) -> List<F32> { values + values[..values.size - 1] }
