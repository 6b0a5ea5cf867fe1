// Divides the valid cycles into pieces of work, and gets each piece ready for the filters.
//
// A batch is the range of cycles that one core takes. A segment is as much of it as fits that
// core's cache, and lies in one stretch. It's cut into sixteen strips, which are filtered side by
// side, one in each lane.
part lemmas/strips

import ./bits { Bits, group_rows }
import ./calibration { Calibration }
import ./cycles { CycleRange, Cycles, Span, starts_in }
import ./log { Log, Window }
import ./rows { Row, lanes, trend_block }
import ./trends { Trend }

const segment_teeth = 46_080

// The trend and the push filter together reach less than this far from a firing.
const padding_cycles = 2

// The valid cycles of a log, numbered from 0.
pub type Course {
  pub readonly log: read Log,
  pub readonly teeth: Size,
  pub readonly stretches: [Span],
  cycles_before: List<Size>,  // For each stretch, and for the end.
}
  claim @teeth > 0 and @cycles_before.size == @stretches.size + 1
  claim every i, cycles in @cycles_before { cycles == starts_in(@stretches[..i], @teeth).size }

pub fn Course.new(log: Log, cycles: Cycles, teeth: Size) -> Course {
  proved require cycles.is_whole(teeth)

  claim result.starts() == cycles.starts(teeth) and result.cycles() == cycles.valid

  var cycles_before: List<Size> = [0]
  for i, span in cycles.stretches {
    cycles_before.push(cycles_before[i] + (span.end - span.start) / teeth)
  }

  Course { log, teeth, stretches: cycles.stretches, cycles_before }
}

pub fn Course.cycles(self) -> Size { @cycles_before[@stretches.size] }

// The cycles that each stretch holds.
pub fn Course.stretch_cycles(self) -> List<CycleRange> {
  claim result.size == @stretches.size and every i, cycles in result {
    cycles.first == starts_in(@stretches[..i], @teeth).size
      and cycles.end == starts_in(@stretches[..i + 1], @teeth).size
  }

  List.filled_by(@stretches.size, i => CycleRange {
    first: @cycles_before[i],
    end: @cycles_before[i + 1],
  })
}

// Each batch has its own buffers, so the first are long. The last are short, so that the cores
// finish together. All but the last are a multiple of `unit` cycles.
pub fn Course.batches(self, unit: Size) -> List<CycleRange> {
  // Each valid cycle is in just one.
  claim run_through(result, 0, @cycles()) and every batch in result { batch.first < batch.end }

  var batches = List<CycleRange>(), first: Size = 0
  while first < @cycles() {
    end = min(first + ((@cycles() - first) / 8 + 1).round_up(unit), @cycles())
    batches.push(CycleRange { first, end })
    first = end
  }

  batches
}

// `times` is its range of the log, and `first` is the number of its first cycle.
pub data Segment { stretch: Size, times: Span, first: Size, cycles: Size }

pub fn Segment.strip_cycles(self) -> Size { @cycles.ceil_div(lanes) }

pub fn Course.segments(self, batch: CycleRange) -> List<Segment> {
  // Each of the batch's cycles is in just one, which has that cycle's own times.
  claim follow_on(result, batch.first, max(batch.first, batch.end))
  claim every segment in result { @has(segment) }

  most = max(segment_teeth / @teeth, 4 * lanes)
  var segments = List<Segment>(), at = batch.first
  while at < batch.end {
    invariant batch.first <= at <= max(batch.first, batch.end)
    invariant follow_on(segments, batch.first, at)

    stretch = @cycles_before.partition_point(cycles => cycles <= at) - 1
    left = min(@cycles_before[stretch + 1], batch.end) - at
    cycles = min(left.ceil_div(left.ceil_div(most)).round_up(lanes), left)
    start = @stretches[stretch].start + (at - @cycles_before[stretch]) * @teeth
    segment = Segment {
      stretch,
      times: Span { start, end: start + cycles * @teeth },
      first: at,
      cycles,
    }

    prove @has(segment) by { starts_of_stretch(@stretches, @teeth, stretch) }
    segments.push(segment)
    at += cycles
  }

  segments
}

// How many teeth the rows begin before each strip, and go on for after it.
pub data Reach { lead: Size, trail: Size }

// Holds one segment at a time. The last strips may run past its end, and those values mean nothing.
pub type Strips {
  pub readonly trend: List<Row> = [],
  pub readonly ripple: List<Row> = [],
  course: read Course,
  calibration: read Calibration,
  reach: Reach,
  window: Window = Window(),
  scratch: Bits = Bits(),
}

pub fn Strips.new(course: Course, calibration: Calibration, reach: Reach) -> Strips {
  Strips { course, calibration, reach }
}

// Returns what `reload` needs.
pub fn Strips.load(edit self, segment: Segment) -> Trend {
  count = @load_energies(segment)
  rows.cycle_means(@ripple, @course.teeth, edit @trend[..count.round_up(trend_block)])
  trends.save_and_remove(edit @ripple, @course.teeth, @trend[..count], edit @scratch)
}

pub fn Strips.reload(edit self, segment: Segment, saved: Trend) {
  count = @load_energies(segment)
  saved.restore_and_remove(edit @ripple, @course.teeth, edit @trend[..count])
}

// Puts the energies where the ripple will be, and returns how many rows of that they're for.
fn Strips.load_energies(edit self, segment: Segment) -> Size {
  (course, calibration, lead) = (@course, @calibration, @reach.lead)
  teeth = course.teeth
  stride = segment.strip_cycles() * teeth
  count = (lead + stride + @reach.trail).round_up(group_rows)
  energy_rows = (count.round_up(trend_block) + teeth).round_up(lanes)
  if energy_rows > @ripple.size {
    @trend = List.filled(energy_rows, [0.0; lanes])
    @ripple = List.filled(energy_rows, [0.0; lanes])
  }

  start = segment.times.start - lead - teeth / 2
  times = @window.show(course.log, start, start + (lanes - 1) * stride + energy_rows)
  edit energies = @ripple[..energy_rows]
  calibration.strip_energies(
    times,
    stride,
    (start - segment.times.start).floor_mod(teeth),
    edit energies,
  )

  stretch = course.stretches[segment.stretch]
  (first, last) = (stretch.start - start, stretch.end - teeth - start)
  if first > 0 {
    pad(edit energies, stride, calibration.energies(times[first..first + teeth]), first, -1)
  }

  if last + teeth < times.size {
    pad(edit energies, stride, calibration.energies(times[last..last + teeth]), last, 1)
  }

  count
}

// Repeats a stretch's first or last cycle, which begins at `at`, raised or lowered so that they
// join up.
fn pad(edit energies: [Row], stride: Size, cycle: [F32], at: Int, direction: Int) {
  for count in 1..=padding_cycles {
    distance = direction * count
    rise = F32(distance) * (cycle[cycle.size - 1] - cycle[0])
    for lane in 0..lanes {
      start = at + distance * cycle.size - lane * stride
      for row in max(start, 0)..min(start + cycle.size, energies.size) {
        energies[row][lane] = cycle[row - start] + rise
      }
    }
  }
}

pub spec fn Course.starts(self) -> [Int] { starts_in(@stretches, @teeth) }

// Whether the segment's times are those of the valid cycles that it says it has.
pub spec fn Course.has(self, segment: Segment) -> Bool {
  segment.times.end == segment.times.start + segment.cycles * @teeth
    and every cycle in segment.first..segment.first + segment.cycles {
      @starts().get(cycle) == segment.times.start + (cycle - segment.first) * @teeth
    }
}

// Whether they go from the cycle `first` to `end`, and each begins where the last one ended.
pub spec fn run_through(batches: [CycleRange], first: Int, end: Int) -> Bool {
  (batches.last()?.end else first) == end and every i, batch in batches {
    batch.first == (if i == 0 { first } else { batches[i - 1].end })
      and batch.first <= batch.end <= end
  }
}

// The same for segments, none of which is empty.
pub spec fn follow_on(segments: [Segment], first: Int, end: Int) -> Bool {
  reached(segments, first) == end and every i, segment in segments {
    segment.first == reached(segments[..i], first) and 0 < segment.cycles <= end - segment.first
  }
}

pub spec fn reached(segments: [Segment], first: Int) -> Int {
  if segments.last() is some(last) { last.first + last.cycles } else { first }
}
