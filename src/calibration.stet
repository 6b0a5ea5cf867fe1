// Learns from a coasting recording what each tooth reads when nothing is firing.
//
// We work with the square of the speed in rpm, and call it energy, since a push adds the same
// amount to it at any speed. A misplaced tooth multiplies the energy that's read, and so does the
// weight of the pistons. Compression adds an amount that doesn't depend on the speed. So a straight
// line for each tooth of the cycle covers all three.
import math
import ./cycles { Cycles, Span }
import ./engine { Layout }
import ./filters
import ./rows { Row, lanes }

pub const min_cycles = 10

// The lines need a spread of speeds: the fastest cycle has to be this many times the slowest.
const min_spread = 1.5

// How far beyond the coasting speeds the lines are still trusted, as ratios. The fuel comes back
// well above idle, so they have to reach further down.
const reach_down = 1.5
const reach_up = 1.3

// The drag has jerked if a cycle's loss differs from the last by these parts of both the loss and
// the whole energy.
const max_loss_change = 0.1
const max_energy_change = 0.01

// Fewer smooth steps in a row than this may be just the top of a jolt.
const min_smooth_steps = 3

pub type Unusable = too_short | too_narrow | jerky | inconsistent

// The recording isn't a coast, though it may have one in it.
pub data StopsSlowing {}

// A straight line for each tooth.
pub data Lines { gains: List<F32>, offsets: List<F32> }

// The energy that each tooth should read, if nothing fires and the engine has this overall energy.
pub fn Lines.readings(self, overall: F32) -> List<F32> {
  List.filled_by(@gains.size, tooth => @gains[tooth] * overall + @offsets[tooth])
}

pub type Calibration {
  layout: Layout,
  pub readonly lines: Lines,
  pub readonly slowest_rpm: F64,
  pub readonly fastest_rpm: F64,
  pub readonly drag: F64,  // The energy that friction takes from one firing to the next.
  // Where in each turn the wheel's gap begins, if it has one.
  pub readonly gap_tooth: Size?,
  // How far out any tooth's energy may be, if the teeth couldn't be lined up with the run's.
  pub readonly misfit: F32 = 0.0,
}

// The speed in rpm at which a tooth takes a microsecond.
fn rpm_micros(layout: Layout) -> F32 { 120.0e6 / F32(layout.cycle_teeth) }

pub fn mean_rpm(times: [F32], layout: Layout) -> F64 {
  F64(rpm_micros(layout)) * F64(times.size) / F64(math.sum(times))
}

pub simd fn raw_energies(times: [F32], layout: Layout) -> List<F32> {
  scale = rpm_micros(layout)
  var energies = List.filled(times.size, F32(0))
  for i, time in times {
    rpm = scale / time
    energies[i] = rpm * rpm
  }

  energies
}

// The sums for a weighted least-squares line.
type LineFit { weight: F64 = 0.0, x: F64 = 0.0, y: F64 = 0.0, xx: F64 = 0.0, xy: F64 = 0.0 }

fn LineFit.add(edit self, x: F64, y: F64, weight: F64) {
  @weight += weight
  @x += weight * x
  @y += weight * y
  @xx += weight * x * x
  @xy += weight * x * y
}

fn LineFit.slope(self) -> F64 { (@weight * @xy - @x * @y) / (@weight * @xx - @x * @x) }

fn LineFit.intercept(self) -> F64 { (@y - @slope() * @x) / @weight }

// Two valid cycles in a row. The fit uses the teeth from the middle of one to the middle of the
// other, which have about this speed and lose this much energy.
data Step { times: Span, rpm: F64, loss: F64 }

fn Step.leads_to(self, next: Step) -> Bool { next.times.start < @times.end }

fn descent(times: [F32], cycles: Cycles, layout: Layout) -> List<Step> {
  var steps = List<Step>()
  valid = cycles.spans(layout.cycle_teeth)
  stretch_starts = Set.of(cycles.stretches.map(stretch => stretch.start))
  for i in 1..valid.size {
    (first, second) = (valid[i - 1], valid[i])
    before = mean_rpm(times[first.start..first.end], layout)
    after = mean_rpm(times[second.start..second.end], layout)
    if after >= before { fail StopsSlowing {} }
    if stretch_starts.has(second.start) { continue }
    steps.push(Step {
      times: Span { start: first.start, end: second.end },
      rpm: (before + after) / 2.0,
      loss: before * before - after * after,
    })
  }

  steps
}

fn is_jerk(step: Step, next: Step, usual_ratio: F64) -> Bool {
  change = (next.loss - usual_ratio * step.loss).abs()
  step.leads_to(next)
    and change > max_loss_change * min(step.loss, next.loss)
    and change > max_energy_change * next.rpm * next.rpm
}

// A sudden change of drag puts a kink in the speed, which the fit would take for uneven teeth.
fn without_jerks(steps: [Step]) -> List<Step> {
  // A smooth drag, such as a fan's, may fall quickly with the speed.
  var ratios = List.filled_by(steps.size - 1, i => F32(steps[i + 1].loss / steps[i].loss))
  usual_ratio = F64(filters.high_median(edit ratios))
  var is_rough = List.filled(steps.size, false)
  for i in 1..steps.size {
    if is_jerk(steps[i - 1], steps[i], usual_ratio) { is_rough[i - 1..=i].fill(true) }
  }

  var smooth = List<Step>(), start: Size = 0
  for end in 0..=steps.size {
    if end < steps.size and not is_rough[end] { continue }
    if end - start >= min_smooth_steps { smooth.extend(steps[start..end]) }
    start = end + 1
  }

  smooth
}

// Says why these aren't enough to fit the lines to, if they aren't.
fn lack_in(steps: [Step]) -> Unusable? {
  if steps.size + 1 < min_cycles { return :too_short }
  if steps[0].rpm < min_spread * steps[steps.size - 1].rpm { :too_narrow } else { none }
}

// Some cycles that fail this are too short or too narrow, whatever their times.
pub fn may_suffice(cycles: Size, speed_ratio: F64) -> Bool {
  cycles >= min_cycles and speed_ratio >= min_spread
}

// For each tooth of the cycle, fits the energy that it reads to the engine's overall energy.
fn fit_teeth(times: [F32], steps: [Step], layout: Layout) -> List<LineFit> {
  teeth = layout.cycle_teeth
  var fits = List.filled(teeth, LineFit {})
  for step in steps {
    energies = raw_energies(times[step.times.start..step.times.end], layout)
    for i, overall in filters.cycle_means(energies, teeth)[..teeth] {
      at = i + teeth / 2
      weight = 1.0 / F64(overall).powi(2)  // Noise grows with the energy.
      fits[at % teeth].add(overall, energies[at], weight)
    }
  }

  fits
}

pub fn Calibration.new(
  times: [F32],
  cycles: Cycles,
  layout: Layout,
  gap_tooth: Size? = none,
) -> Calibration {
  all = descent(times, cycles, layout)
  if lack_in(all) is some(lack) { fail lack }
  steps = without_jerks(all)
  if lack_in(steps) is not none { fail Unusable.jerky }

  // The correction divides by the slope. No real tooth is half or twice as wide as the others.
  fits = fit_teeth(times, steps, layout)
  if not fits.all(fit => 0.25 < fit.slope() < 4.0) { fail Unusable.inconsistent }

  Calibration {
    layout,
    lines: Lines {
      gains: fits.map(fit => F32(fit.slope())),
      offsets: fits.map(fit => F32(fit.intercept())),
    },
    slowest_rpm: steps[steps.size - 1].rpm,
    fastest_rpm: steps[0].rpm,
    drag: steps.sum(step => step.loss) / F64(steps.size * layout.cylinders),
    gap_tooth,
  }
}

pub inline fn Calibration.covers(self, rpm: F64) -> Bool {
  (@slowest_rpm / reach_down <= rpm) & (rpm <= @fastest_rpm * reach_up)
}

// The energy at each tooth that doesn't depend on the speed.
pub fn Calibration.compression(self) -> [F32] { @lines.offsets }

// The same calibration, for cycles that begin this many teeth later.
pub fn Calibration.turned_by(self, shift: Size) -> Calibration {
  Lines { gains, offsets } = @lines
  Calibration {
    ..self,
    lines: Lines {
      gains: gains[shift..] + gains[..shift],
      offsets: offsets[shift..] + offsets[..shift],
    },
    gap_tooth: @gap_tooth.map(tooth => (tooth - shift).floor_mod(@layout.cycle_teeth / 2)),
  }
}

pub fn Calibration.with_misfit(self, misfit: F32) -> Calibration { Calibration { ..self, misfit } }

// Returns the corrected energy at each tooth of some whole cycles.
pub fn Calibration.energies(self, times: [F32]) -> List<F32> {
  var energies = raw_energies(times, @layout)
  for start in 0..times.size by @layout.cycle_teeth {
    correct(edit energies[start..start + @layout.cycle_teeth], @lines.gains, @lines.offsets)
  }

  energies
}

simd fn correct(edit cycle: [F32], gains: [F32], offsets: [F32]) {
  require gains.size == cycle.size, offsets.size == cycle.size

  for i in 0..cycle.size { cycle[i] = (cycle[i] - offsets[i]) / gains[i] }
}

// Does the same for sixteen strips of the times, which lie `stride` apart and begin at one tooth.
pub simd fn Calibration.strip_energies(
  self,
  times: [F32],
  stride: Size,
  first_tooth: Size,
  edit energies: [Row],
) {
  (scale, teeth) = (rpm_micros(@layout), @layout.cycle_teeth)
  (gains, offsets) = (@lines.gains[..teeth], @lines.offsets[..teeth])
  var tooth = first_tooth
  for at in 0..energies.size by lanes {
    square = rows.square_at(times, stride, at)
    edit corrected = energies[at..at + lanes]
    for i in 0..lanes {
      (gain, offset) = (gains[tooth], offsets[tooth])
      for k in 0..lanes {
        rpm = scale / square[i][k]
        corrected[i][k] = (rpm * rpm - offset) / gain
      }

      tooth = if tooth + 1 == teeth { 0 } else { tooth + 1 }
    }
  }
}
