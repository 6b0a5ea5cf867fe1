// Finds the cycles that begin at another tooth than the coast's do, as they will if the marker
// moves or an unmarked log loses a line. The correction is wrong for those.
import cores
import ./calibration { Calibration, raw_energies }
import ./cycles { CycleRange }
import ./engine { Layout }
import ./filters
import ./log { Window }
import ./shifts { Pattern }
import ./strips { Course }

// A marker that moves spoils a cycle, so each stretch is compared at its ends, by the mean of some
// cycles. With no marker a slip leaves no trace, so single cycles are compared, this far apart.
const marked_sample = 8
const unmarked_piece = 16

// One core's task.
const task_pieces = 512

// Some cycles whose first tooth is this many past the coast's, if their teeth show that.
pub type Sighting { cycles: CycleRange, shift: Size? }

type Viewer {
  course: read Course,
  layout: Layout,
  calibration: read Calibration,
  pattern: read Pattern,
  window: Window = Window(),
}

// Returns the shifts of all the valid cycles, in order.
pub fn sight_all(course: Course, calibration: Calibration, layout: Layout) -> List<Sighting> {
  pieces = if course.log.has_marker() {
    course.stretch_cycles()
  } else {
    course.stretch_cycles().flat_map(cycles => cut_up(cycles))
  }

  (pattern, sample) = (Pattern(calibration), sample_size(course))
  var sightings = cores
    .map(List.filled_by(pieces.size.ceil_div(task_pieces), i => i), task => {
      var viewer = Viewer { course, layout, calibration, pattern }
      pieces[task * task_pieces..].first_items(task_pieces)
        .flat_map(piece => viewer.sight(piece, sample))
    })
    .join([])

  add_up_slips(edit sightings, layout.cycle_teeth / 2)
  sightings
}

fn sample_size(course: Course) -> Size {
  if course.log.has_marker() { marked_sample } else { 1 }
}

// The shift of the first cycles that begin at the coast's own tooth. It's 0, unless the slips
// before them have added up to a turn.
pub fn coasts_own_shift(sightings: [Sighting], layout: Layout) -> Size {
  turn = layout.cycle_teeth / 2
  sightings.filter_map(seen => seen.shift).first_where(shift => shift % turn == 0) else 0
}

pub fn commonest_shift(sightings: [Sighting], layout: Layout) -> Size {
  var counts = List.filled(layout.cycle_teeth, 0)
  for seen in sightings {
    if seen.shift is some(shift) { counts[shift] += seen.cycles.end - seen.cycles.first }
  }

  counts.find_max_by(count => count) else panic("a cycle has teeth")
}

// Says of each valid cycle whether it may have the shift that's wanted.
pub fn find_in_step(course: Course, sightings: [Sighting], wanted: Size) -> List<Bool> {
  claim result.size == course.cycles()

  var in_step = List.filled(course.cycles(), true), at: Size = 0
  for within in course.stretch_cycles() {
    count = sightings[at..].partition_point(seen => seen.cycles.first < within.end)
    rule_out(sightings[at..at + count], wanted, within, sample_size(course), edit in_step)
    at += count
  }

  in_step
}

fn cut_up(cycles: CycleRange) -> List<CycleRange> {
  List.filled_by((cycles.end - cycles.first).ceil_div(unmarked_piece), i => {
    first = cycles.first + i * unmarked_piece
    CycleRange { first, end: min(first + unmarked_piece, cycles.end) }
  })
}

// The teeth only show a shift within a turn. Taking each slip the short way round tells when they
// have added up to a whole one.
fn add_up_slips(edit sightings: [Sighting], turn: Size) {
  var last: Size? = none, is_other_turn = false
  for edit seen in sightings {
    shift = seen.shift else continue
    if last is some(before) and 2 * (shift - before).abs() > turn {
      is_other_turn = not is_other_turn
    }

    last = shift
    if is_other_turn { seen.shift = shift + turn }
  }
}

// A slip could be anywhere up to the nearest cycles that are clearly in step, or just inside them.
fn rule_out(
  sightings: [Sighting],
  wanted: Size,
  within: CycleRange,
  margin: Size,
  edit in_step: [Bool],
) {
  var start = within.first, is_out = false
  for seen in sightings {
    shift = seen.shift else continue
    if shift != wanted {
      is_out = true
      continue
    }

    if is_out {
      in_step[start..min(seen.cycles.first + margin, within.end)].fill(false)
    }

    (start, is_out) = (max(seen.cycles.end - margin, within.first), false)
  }

  if is_out { in_step[start..within.end].fill(false) }
}

// Halves the cycles until each part has the same shift at both ends. A slip leaves its own cycle
// unclear, so unclear ends also take a look at the middle.
fn Viewer.sight(edit self, cycles: CycleRange, sample: Size) -> List<Sighting> {
  (first, middle, end) = (cycles.first, (cycles.first + cycles.end) / 2, cycles.end)
  shift = @shift_of(CycleRange { first, end: min(first + sample, end) })
  is_even = end - first <= sample
    or (shift == @shift_of(CycleRange { first: end - sample, end })
      and (shift is not none
        or @shift_of(CycleRange { first: middle, end: min(middle + sample, end) }) is none))
  if is_even { return [Sighting { cycles, shift }] }

  @sight(CycleRange { first, end: middle }, sample)
    + @sight(CycleRange { first: middle, end }, sample)
}

// A gap shows the shift exactly. Otherwise it takes the wheel's uneven teeth.
fn Viewer.shift_of(edit self, cycles: CycleRange) -> Size? {
  log = @course.log
  span = @course.segments(cycles)[0].times
  if shifts.by_gap(@calibration, log.gap_tooth(span.start), @layout) is some(shift) { return shift }

  var sums = List.filled(@layout.cycle_teeth, 0.0)
  filters.add_cycles(raw_energies(@window.show(log, span.start, span.end), @layout), edit sums)
  count = cycles.end - cycles.first
  @pattern.clear_shift(sums.map(sum => F32(sum / F64(count))), count)
}
