// Judges each push against those around it.
import ./cycles { CycleRange }
import ./engine { Layout }
import ./filters { high_median, larger, smaller }
import ./pushes { Pushes }
import ./rows { lanes }

// A firing is missed if it has less than this part of the usual push. It's this high because a
// turbo adds compression that the coast didn't have, and at full boost a miss reads as about half.
const miss_strength: F32 = 0.6

// A firing that isn't missed is low if it has less than this part, and no excuse.
const low_strength: F32 = 0.75

// A cylinder is weak if its pushes are less than this part of a typical cylinder's.
pub const weak_strength: F32 = 0.85

// The pedal has moved if the usual push changes by this ratio from one cycle to the next.
const max_change: F32 = 1.5

// It has also moved if a miss's neighbor is down by this part of the usual push, and by more than
// noise would make.
const max_sag: F32 = 0.15
const sag_from_noise: F32 = 3.0

// The usual push has to be this many standard deviations of the noise, or noise could hide a miss.
const min_signal_to_noise: F32 = 10.0

// And this many times the error from uncorrected teeth, which could fake a steadily weak cylinder.
// It counts twice there, since what a tooth takes from one push it gives to the next.
const min_signal_to_bias: F32 = 60.0

// A day has millions of firings, and noise can put one of them out by this many deviations.
const rare_noise: F32 = 6.0

// It takes one low firing in a thousand to blame a cylinder. Noise is far rarer than that at this
// many deviations, or at the second number in three cycles of four.
const odd_noise: F32 = 4.0
const repeated_noise: F32 = 2.0

// A spike disturbs a firing if it's over this part of the usual push, and more than noise would
// make.
const max_spike: F32 = 0.25
const spike_from_noise: F32 = 12.0

// How far to look on each side for the end of a surge in one cylinder's fuel.
const surge_firings = 16

// How many firings share one estimate of the noise.
const noise_block = 64

// Why a firing can't be judged.
pub table Doubt | description: Str {
  edge          | "at an end of the recording, or beside a discarded cycle"
  uncalibrated  | "at a speed that the coasting recording doesn't cover"
  unpowered     | "while the engine wasn't pushing"
  noisy         | "where the push was too small beside the noise"
  mismatched    | "because the coasting recording leaves these teeth uneven"
  disturbed     | "near a tooth time that stands out"
  unsteady      | "while the load was changing quickly"
}

// A strength of 1 is the usual push.
pub type Reading = strength(F32) | unjudged(Doubt)

// A weak push is excused if noise, the load or the pedal could explain it. It's still judged.
pub data Firing { rpm: F32, reading: Reading, is_excused: Bool = false }

pub fn Firing.is_missed(self) -> Bool {
  @reading is :strength(strength) and strength < miss_strength
}

pub fn Firing.is_low(self) -> Bool {
  @reading is :strength(strength) and miss_strength <= strength < low_strength and not @is_excused
}

pub const no_doubt: u8 = 255

// Each list has an item for each firing. A doubt is its position in the table, or `no_doubt`.
pub data Firings {
  first_cycle: Size = 0,
  rpms: List<F32>,
  doubts: List<u8>,
  strengths: List<F32>,
  excused: List<Bool>,
}

pub fn Firings.size(self) -> Size { @rpms.size }

// Some firings that come `step` apart.
pub spec fn Firings.spaced(self, first: Int, count: Int, step: Int) -> [Firing] {
  claim result.size == max(count, 0)

  if count <= 0 {
    []
  } else {
    @spaced(first, count - 1, step) + [@firing(first + (count - 1) * step)]
  }
}

// What `at` returns, with a value even where that would panic.
spec fn Firings.firing(self, i: Int) -> Firing {
  Firing {
    rpm: @rpms.get(i) else 0.0,
    reading: match Doubt.all.get(@doubts.get(i) else 0) {
      some(doubt) => :unjudged(doubt)
      none => :strength(@strengths.get(i) else 0.0)
    },
    is_excused: @excused.get(i) else false,
  }
}

pub inline fn Firings.at(self, i: Int) -> Firing {
  claim identical(result, @firing(i))

  doubt = @doubts[i]
  Firing {
    rpm: @rpms[i],
    reading: if doubt == no_doubt { :strength(@strengths[i]) } else { :unjudged(Doubt.all[doubt]) },
    is_excused: @excused[i],
  }
}

// Some cycles are judged just as they would be in the whole recording, if they're given this many
// more on each side. They also have to begin at a multiple of it, so that the same firings share an
// estimate of the noise.
pub fn margin_cycles(cylinders: Size) -> Size {
  (noise_block + cylinders).ceil_div(cylinders).round_up(noise_block / noise_block.gcd(cylinders))
}

// `drag` is what friction takes in each firing, and `is_calibrated` tests a speed.
pub fn judge(pushes: Pushes, layout: Layout, drag: F64, is_calibrated: fn(F64) -> Bool) -> Firings {
  // Each firing keeps its place and its speed.
  claim result.first_cycle == pushes.cycles.first and identical(result.rpms, pushes.rpms)

  (count, cylinders) = (pushes.rpms.size, layout.cylinders)
  var doubts = List.filled(count, code(:edge)), strengths = List.filled(count, F32(0))
  var excused = List.filled(count, false)
  usual = usual_pushes(pushes.energies, cylinders)
  for block, noise in noise_by_block(pushes.energies, cylinders) {
    (start, end) =
      (max(block * noise_block, cylinders), min((block + 1) * noise_block, count - cylinders))
    if start >= end { continue }
    around = Around {
      before: usual[start - cylinders..end - cylinders],
      after: usual[start + 1..end + 1],
      noise,
      drag: F32(drag),
    }

    compare(
      pushes,
      start,
      around,
      is_calibrated,
      edit doubts[start..end],
      edit strengths[start..end],
    )

    for at in start..end {
      if strengths[at] >= low_strength or doubts[at] != no_doubt { continue }
      lesser = smaller(usual[at - cylinders], usual[at + 1])
      if strengths[at] >= miss_strength {
        least = if cylinders == 2 { least_nearby(usual, at) } else { lesser }
        excused[at] = has_excuse(pushes, at, cylinders, least, noise)
      } else if doubt_about_miss(pushes, at, cylinders, lesser, noise) is some(doubt) {
        doubts[at] = code(doubt)
      }
    }
  }

  for at in pushes.partial { doubts[at] = code(:edge) }
  Firings { first_cycle: pushes.cycles.first, rpms: pushes.rpms, doubts, strengths, excused }
}

// The firings of some cycles that aren't measured at all.
pub fn unjudged(cycles: CycleRange, cylinders: Size, doubt: Doubt) -> Firings {
  count = (cycles.end - cycles.first) * cylinders
  Firings {
    first_cycle: cycles.first,
    rpms: List.filled(count, F32(0)),
    doubts: List.filled(count, code(doubt)),
    strengths: List.filled(count, F32(0)),
    excused: List.filled(count, false),
  }
}

inline fn code(doubt: Doubt) -> u8 { u8(Int(doubt)) }

// One miss is enough to blame a cylinder. So it only counts if nothing else could have made a sound
// push read so weak.
fn doubt_about_miss(pushes: Pushes, at: Size, cylinders: Size, usual: F32, noise: F32) -> Doubt? {
  limit = miss_strength * usual
  chance = if is_habit(pushes.energies, at, cylinders, limit) { 0.0 } else { rare_noise * noise }
  shortfall = weak_strength * usual - pushes.energies[at] - chance
  if shortfall < 0.0 { return :noisy }
  if shortfall < load_change(pushes, at, cylinders) { return :unsteady }
  allowed_sag = larger(max_sag * usual, sag_from_noise * noise)
  if is_in_dip(pushes.energies, at, cylinders, limit, allowed_sag) { :unsteady } else { none }
}

// With two cylinders the usual push is the stronger one's, which may be getting too much fuel.
fn least_nearby(usual: [F32], at: Size) -> F32 {
  nearby = usual[max(at - surge_firings, 0)..min(at + surge_firings, usual.size)]
  nearby.min_by(push => push) else panic("a firing is near itself")
}

// Whether something else could have made a sound push read low.
fn has_excuse(pushes: Pushes, at: Size, cylinders: Size, usual: F32, noise: F32) -> Bool {
  (energies, spikes, sound) = (pushes.energies, pushes.spikes, weak_strength * usual)
  lack = sound - energies[at]
  is_repeated = is_habit(energies, at, cylinders, sound - repeated_noise * noise)
  chance = if is_repeated { 0.0 } else { odd_noise * noise }

  // One wrong time can't be near both the last firing and the next.
  spike = spikes[at] - smaller(spikes[at - cylinders], spikes[at + cylinders])
  if lack - chance < larger(load_change(pushes, at, cylinders), spike) { return true }

  // On two cylinders, a dip of one cycle may lower the pushes on each side by just half as much.
  allowed_sag = larger(lack / 2.0, sag_from_noise * noise)
  is_in_dip(energies, at, cylinders, low_strength * usual, allowed_sag)
}

// The trend takes a cycle to follow the load. Until then, the pushes seem to have changed.
fn load_change(pushes: Pushes, at: Size, cylinders: Size) -> F32 {
  spread(pushes.loads[at - cylinders..=at + cylinders])
}

// Whether most of the same cylinder's nearest pushes are low too, which noise wouldn't make them.
fn is_habit(energies: [F32], at: Size, cylinders: Size, limit: F32) -> Bool {
  [-2, -1, 1, 2].count(
    cycles => energies.get(at + cycles * cylinders) is some(push) and push < limit
  ) >= 3
}

// A pedal lowers the pushes for longer than half a cycle, or lowers the ones on each side too. But
// cylinders that fire in turn can miss together.
fn is_in_dip(energies: [F32], at: Size, cylinders: Size, limit: F32, allowed_sag: F32) -> Bool {
  longest = cylinders.ceil_div(2)
  before = energies[at - longest..at].find_last_where(push => push >= limit) else return true
  after = energies[at + 1..=at + longest].find_where(push => push >= limit) else return true
  (left, right) = (at - longest + before, at + 1 + after)
  right - left - 1 > longest
    or larger(sag(energies, left, cylinders), sag(energies, right, cylinders)) > allowed_sag
}

// How far a push is below its own cylinder's last and next.
fn sag(energies: [F32], at: Size, cylinders: Size) -> F32 {
  last = energies.get(at - cylinders) else energies[at + cylinders]
  next = energies.get(at + cylinders) else last
  (last + next) / 2.0 - energies[at]
}

fn spread(values: [F32]) -> F32 {
  var least = values[0], most = values[0]
  for value in values { (least, most) = (smaller(least, value), larger(most, value)) }
  most - least
}

// `before` and `after` are the usual pushes in the cycle on each side of some firings.
type Around { before: [F32], after: [F32], noise: F32, drag: F32 }

simd fn compare(
  pushes: Pushes,
  start: Size,
  around: Around,
  is_calibrated: fn(F64) -> Bool,
  edit doubts: [u8],
  edit strengths: [F32],
) {
  require strengths.size == doubts.size
  require around.before.size == doubts.size, around.after.size == doubts.size

  count = doubts.size
  (energies, rpms) = (pushes.energies[start..][..count], pushes.rpms[start..][..count])
  (biases, spikes) = (pushes.biases[start..][..count], pushes.spikes[start..][..count])
  for i in 0..count {
    (before, after) = (around.before[i], around.after[i])
    (lesser, greater) = (smaller(before, after), larger(before, after))
    (is_covered, bias, spike) = (is_calibrated(F64(rpms[i])), biases[i], spikes[i])
    strengths[i] = 2.0 * energies[i] / (before + after)

    // Even at idle the pushes make up for friction, though that's less than its mean over a coast.
    doubts[i] = if not is_covered {
      code(:uncalibrated)
    } else if lesser < around.drag / 3.0 {
      code(:unpowered)
    } else if lesser < min_signal_to_noise * around.noise {
      code(:noisy)
    } else if lesser < min_signal_to_bias * bias {
      code(:mismatched)
    } else if spike > larger(max_spike * lesser, spike_from_noise * around.noise) {
      code(:disturbed)
    } else if greater > max_change * lesser {
      code(:unsteady)
    } else {
      no_doubt
    }
  }
}

// The median of the cycle of pushes that begins at each one. The highest value that has no more
// than half of the others below it is the one that `high_median` would take.
simd fn usual_pushes(energies: [F32], cylinders: Size) -> List<F32> {
  count = max(energies.size - cylinders + 1, 0)
  var usual = List<F32>()
  usual.reserve(count)
  while usual.size + 4 * lanes <= count {
    near = energies[usual.size..][..cylinders - 1 + 4 * lanes]
    var medians = [-F32.infinity(); 4 * lanes]
    for i in 0..cylinders {
      var values = [F32(0); 4 * lanes], room = [F32(cylinders / 2); 4 * lanes]
      values.copy_from(near[i..i + 4 * lanes])
      for j in 0..cylinders {
        others = near[j..j + 4 * lanes]
        for k in 0..4 * lanes {
          room[k] = if others[k] < values[k] { room[k] - 1.0 } else { room[k] }
        }
      }

      for k in 0..4 * lanes {
        medians[k] = if room[k] >= 0.0 { larger(medians[k], values[k]) } else { medians[k] }
      }
    }

    usual.extend(medians)
  }

  for start in usual.size..count {
    var cycle = copy energies[start..start + cylinders]
    usual.push(high_median(edit cycle))
  }

  usual
}

// Noise grows quickly with speed, so each block takes the worst of itself and its neighbors.
fn noise_by_block(energies: [F32], cylinders: Size) -> List<F32> {
  estimates = List.filled_by(energies.size.ceil_div(noise_block), block => {
    end = min((block + 1) * noise_block + cylinders, energies.size)
    noise_of(energies[..end].last_items(noise_block + cylinders), cylinders)
  })

  List.filled_by(estimates.size, block => {
    nearby = estimates[max(block - 1, 0)..min(block + 2, estimates.size)]
    nearby.max_by(noise => noise) else panic("a block is near itself")
  })
}

// Estimates a push's standard deviation from how it differs from the same cylinder's last one. Only
// the lowest quarter of the differences count, so that misses don't pass for noise.
simd fn noise_of(energies: [F32], cylinders: Size) -> F32 {
  count = energies.size - cylinders
  if count <= 0 { return F32.infinity() }
  var differences = [F32.infinity(); noise_block]
  for i in 0..count {
    differences[i] = (energies[i + cylinders] - energies[i]).abs()
  }

  var below = [u32(0); noise_block]
  for other in differences[..count] {
    for k in 0..noise_block {
      below[k] += if other < differences[k] { 1 } else { 0 }
    }
  }

  // These aren't negative, so their bits are in the same order.
  var quartile: u32 = 0
  for k in 0..noise_block {
    quartile = max(quartile, if below[k] <= u32(count / 4) { differences[k].bits() } else { 0 })
  }

  F32.from_bits(quartile) / 0.45  // That quartile of normal noise is 0.45 deviations.
}
