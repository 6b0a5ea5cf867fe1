// Finds the cycles that begin at another tooth than the coast's do, as they will if the marker
// moves or an unmarked log loses a line. The correction is wrong for those.
import cores
import math
import ./calibration { Calibration, Lines, raw_energies }
import ./cycles { CycleRange }
import ./engine { Layout }
import ./filters
import ./log { Window }
import ./strips { Course }

// A shift is clear if it leaves less than this part of what any other does, or no correction. In a
// single cycle, noise has more chance of doing that.
const max_left: F32 = 0.5
const max_left_in_one: F32 = 0.33

// A marker that moves spoils a cycle, so each stretch is compared at its ends, by the mean of some
// cycles. With no marker a slip leaves no trace, so single cycles are compared, this far apart.
const marked_sample = 8
const unmarked_piece = 16

// One core's task.
const task_pieces = 512

// Some cycles whose first tooth is this many past the coast's, if their teeth show that.
data Sighting { cycles: CycleRange, shift: Size? }

type Viewer {
  course: read Course,
  layout: Layout,
  calibration: read Calibration,
  coast_detail: Lines,
  window: Window = Window(),
}

// Says of each valid cycle whether it may be in step. If the coast isn't lined up yet, it will be
// with the most cycles.
pub fn find_in_step(
  course: Course,
  calibration: Calibration,
  is_lined_up: Bool,
  layout: Layout,
) -> List<Bool> {
  claim result.size == course.cycles()

  sample = if course.log.has_marker() { marked_sample } else { 1 }
  stretch_cycles = course.stretch_cycles()
  pieces = if course.log.has_marker() {
    copy stretch_cycles
  } else {
    stretch_cycles.flat_map(cycles => cut_up(cycles))
  }

  Lines { gains, offsets } = calibration.lines
  coast_detail = Lines { gains: detail(gains), offsets: detail(offsets) }
  var sightings = cores
    .map(List.filled_by(pieces.size.ceil_div(task_pieces), i => i), task => {
      var viewer = Viewer { course, layout, calibration, coast_detail }
      pieces[task * task_pieces..].first_items(task_pieces)
        .flat_map(piece => viewer.sight(piece, sample))
    })
    .join([])

  turn = layout.cycle_teeth / 2
  add_up_slips(edit sightings, turn)
  wanted = if is_lined_up {
    sightings.filter_map(seen => seen.shift).first_where(shift => shift % turn == 0) else 0
  } else {
    commonest(sightings, layout)
  }

  var in_step = List.filled(course.cycles(), true), at: Size = 0
  for within in stretch_cycles {
    count = sightings[at..].partition_point(seen => seen.cycles.first < within.end)
    rule_out(sightings[at..at + count], wanted, within, sample, edit in_step)
    at += count
  }

  in_step
}

fn cut_up(cycles: CycleRange) -> List<CycleRange> {
  List.filled_by((cycles.end - cycles.first).ceil_div(unmarked_piece), i => {
    first = cycles.first + i * unmarked_piece
    CycleRange { first, end: min(first + unmarked_piece, cycles.end) }
  })
}

// The teeth only show a shift within a turn. Taking each slip the short way round tells when they
// have added up to a whole one.
fn add_up_slips(edit sightings: [Sighting], turn: Size) {
  var last: Size? = none, is_other_turn = false
  for edit seen in sightings {
    shift = seen.shift else continue
    if last is some(before) and 2 * (shift - before).abs() > turn {
      is_other_turn = not is_other_turn
    }

    last = shift
    if is_other_turn { seen.shift = shift + turn }
  }
}

fn commonest(sightings: [Sighting], layout: Layout) -> Size {
  var counts = List.filled(layout.cycle_teeth, 0)
  for seen in sightings {
    if seen.shift is some(shift) { counts[shift] += seen.cycles.end - seen.cycles.first }
  }

  counts.find_max_by(count => count) else panic("a cycle has teeth")
}

// A slip could be anywhere up to the nearest cycles that are clearly in step, or just inside them.
fn rule_out(
  sightings: [Sighting],
  wanted: Size,
  within: CycleRange,
  margin: Size,
  edit in_step: [Bool],
) {
  var start = within.first, is_out = false
  for seen in sightings {
    shift = seen.shift else continue
    if shift != wanted {
      is_out = true
      continue
    }

    if is_out {
      in_step[start..min(seen.cycles.first + margin, within.end)].fill(false)
    }

    (start, is_out) = (max(seen.cycles.end - margin, within.first), false)
  }

  if is_out { in_step[start..within.end].fill(false) }
}

// Halves the cycles until each part has the same shift at both ends. A slip leaves its own cycle
// unclear, so unclear ends also take a look at the middle.
fn Viewer.sight(edit self, cycles: CycleRange, sample: Size) -> List<Sighting> {
  (first, middle, end) = (cycles.first, (cycles.first + cycles.end) / 2, cycles.end)
  shift = @shift_of(CycleRange { first, end: min(first + sample, end) })
  is_even = end - first <= sample
    or (shift == @shift_of(CycleRange { first: end - sample, end })
      and (shift is not none
        or @shift_of(CycleRange { first: middle, end: min(middle + sample, end) }) is none))
  if is_even { return [Sighting { cycles, shift }] }

  @sight(CycleRange { first, end: middle }, sample)
    + @sight(CycleRange { first: middle, end }, sample)
}

// A gap shows the shift exactly. Otherwise it takes the wheel's uneven teeth.
fn Viewer.shift_of(edit self, cycles: CycleRange) -> Size? {
  log = @course.log
  span = @course.segments(cycles)[0].times
  if @calibration.shift_to_gap(log.gap_tooth(span.start)) is some(shift) { return shift }

  var sums = List.filled(@layout.cycle_teeth, 0.0)
  filters.add_cycles(raw_energies(@window.show(log, span.start, span.end), @layout), edit sums)
  count = cycles.end - cycles.first
  mean = sums.map(sum => F32(sum / F64(count)))
  overall = math.sum(mean) / F32(mean.size)
  expected = @coast_detail.readings(overall)
  clear_shift(detail(mean), expected, if count == 1 { max_left_in_one } else { max_left })
}

// The fourth differences, which leave little of the pushes, as a mean of the two turns.
fn detail(cycle: [F32]) -> List<F32> {
  (fine, turn) = (filters.differences(cycle, 4), cycle.size / 2)
  List.filled_by(turn, i => if i + turn < fine.size {
    (fine[i] + fine[i + turn]) / 2.0
  } else {
    fine[i]
  })
}

// Whatever comes with each firing fits as well a firing later, so only the teeth can make it clear.
fn clear_shift(seen: [F32], expected: [F32], limit: F32) -> Size? {
  own = math.dot(seen, seen)
  both = own + math.dot(expected, expected)
  var lefts = filters.slide(expected + expected[..expected.size - 1], seen)
    .map(likeness => both - 2.0 * likeness)
  best = try lefts.find_min_by(left => left)
  least = replace(edit lefts[best], own)
  if lefts.all(left => least < limit * left) { best } else { none }
}
