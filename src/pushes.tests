import random
import ./calibration { fit_coast }
import ./plain { plain_pad }
import ./recording { Recording }
import ./simulator { Bus, Drive, all_sound, lose_tooth, one_at, order_of }

data Measured { first_top_degrees: F64, pushes: Pushes }

fn measure_on(bus: Bus, run: Recording, batch_cycles: Size = 4096) -> Measured {
  (log, calibration) = (bus.log(run), fit_coast(bus, bus.coast()))
  cycles = log.cycles()
  course = Course(log, cycles, 2 * bus.teeth)
  meter = Meter(course, course.batches(batch_cycles), calibration, bus.layout())
  var pushes = Pushes {}, held = meter.new_strips()
  for segment in course.batches(4096).flat_map(batch => course.segments(batch)) {
    meter.measure(segment, edit held, edit pushes)
  }

  Measured { first_top_degrees: meter.first_top_degrees, pushes }
}

test "equal pushes measure the same while the engine speeds up" {
  bus = Bus {}
  run = bus.drive(Drive { cycles: 12, from_rpm: 700.0, to_rpm: 1600.0 }, all_sound)
  pushes = measure_on(bus, run).pushes.energies
  expect pushes.size == 72

  // 900 joules on a little over 3 kg m² is about 54,000 rpm².
  for push in pushes[1..71] { expect 51_000.0 < push < 58_000.0 }
}

test "one missed firing reads as nothing, and leaves its neighbors alone" {
  cylinders = each(2, 3, 4, 5, 6, 8)
  bus = Bus { order: order_of(cylinders), teeth: each(24, 60, 113) }
  run = bus.drive(Drive { cycles: 6 }, one_at(2, 0.0, cycles: [3]))
  pushes = measure_on(bus, run).pushes.energies
  for i in 1..pushes.size - 1 {
    strength = pushes[i] / pushes[cylinders]
    if i == 3 * cylinders + 1 { expect strength.abs() < 0.15 } else { expect 0.9 < strength < 1.15 }
  }
}

test "the load is followed through a step, and a miss doesn't move it" {
  bus = Bus { order: order_of(each(4, 5, 6, 8)) }
  run = bus.drive_against(
    Drive { cycles: 12, from_rpm: 1800.0, to_rpm: 1800.0 },
    one_at(2, 0.0, cycles: [3]),
    done => if done < 8.0 { 0.0 } else { 1.0 },
  )

  (pushes, count) = (measure_on(bus, run).pushes, bus.order.size)
  loads = pushes.loads.map(load => load / pushes.energies[count])
  for load in loads[count..7 * count] { expect 0.85 < load < 1.1 }
  expect loads[9 * count] > 1.6
}

test "the firings are found wherever the marker is" {
  (marker_degrees, expected) = each((0.0, 0.0), (41.0, 41.0), (100.0, -20.0), (375.0, 15.0))
  bus = Bus { marker_degrees }
  measured = measure_on(bus, bus.drive(Drive { cycles: 4 }, all_sound))
  expect (measured.first_top_degrees - expected).abs() < 2.0
}

test "even a cycle by itself has a push for each cylinder" {
  cylinders = each(2, 5, 12)
  bus = Bus {
    order: order_of(cylinders),
    teeth: 3 * cylinders,
    marker_degrees: each(0.0, 170.0, 190.0),
  }

  expect measure_on(bus, bus.drive(Drive { cycles: 1 }, all_sound)).pushes.energies.size
    == cylinders
}

// A stretch of valid cycles, and the padding that's left around it once its trend is known.
type Signal { cycles: Size, margin: Size, trend: List<F32>, ripple: List<F32> }

fn Signal.new(energies: [F32], teeth: Size) -> Signal {
  padded = plain_pad(energies, teeth)
  trend = filters.cycle_means(padded, teeth)
  ripple = List.filled_by(trend.size, i => padded[teeth / 2 + i] - trend[i])
  Signal { cycles: energies.size / teeth, margin: 2 * teeth - teeth / 2, trend, ripple }
}

fn Signal.match_with(self, wave: [F32]) -> F32 {
  math.sum(
    List.filled_by(@cycles, i => math.dot(@ripple[@margin + i * wave.size..][..wave.size], wave))
  )
}

fn Signal.add_pushes(self, first_top_degrees: F64, layout: Layout, edit pushes: Pushes) {
  teeth = layout.cycle_teeth
  var sums = List.filled(teeth, 0.0)
  filters.add_cycles(@ripple[@margin..][..@cycles * teeth], edit sums)
  mean_cycle = sums.map(sum => F32(sum / F64(@cycles)))
  tooth_error = filters.tooth_error(mean_cycle, teeth / layout.cylinders)
  detail = filters.differences(@ripple, 4)
  firing_filters = List.filled_by(layout.cylinders, slot => {
    push_filter(first_top_degrees + F64(slot) * layout.firing_degrees(), layout)
  })

  pushes.partial.push(pushes.energies.size)
  for cycle in 0..@cycles {
    for filter in firing_filters {
      (start, size) = (@margin + cycle * teeth + filter.first_tooth, filter.taps.size)
      pushes.energies.push(math.dot(@ripple[start..start + size], filter.taps))
      pushes.rpms.push(max(@trend[start + size / 2], 0.0).sqrt())
      (middle, half) = (start + size / 2, teeth / layout.cylinders / 2)
      gain = (@trend[middle + half] - @trend[middle - half])
        * (F32(teeth) / F32(2 * half * layout.cylinders))
      pushes.loads.push(math.dot(@ripple[start..start + size], filter.level_taps) - gain)
      pushes.biases.push(tooth_error * filter.tooth_error_gain)
      pushes.spikes.push(filter.spike_gain * filters.peak(detail[start..start + size - 4]))
    }
  }

  pushes.partial.push(pushes.energies.size - 1)
  pushes.cycles.end += @cycles
}

fn plain_measure(bus: Bus, run: Recording) -> Measured {
  (calibration, layout) = (fit_coast(bus, bus.coast()), bus.layout())
  signals = bus.log(run).cycles().stretches.map(stretch => {
    Signal(calibration.energies(run.times[stretch.start..stretch.end]), layout.cycle_teeth)
  })

  waves = firing_waves(layout)
  sine = signals.sum(signal => F64(signal.match_with(waves.sines)))
  cosine = signals.sum(signal => F64(signal.match_with(waves.cosines)))
  first_top_degrees = find_first_top(sine, cosine, layout)
  var pushes = Pushes {}
  for signal in signals { signal.add_pushes(first_top_degrees, layout, edit pushes) }
  Measured { first_top_degrees, pushes }
}

test "strips give exactly the pushes that whole stretches do" (seed: u32) {
  var rng = random.new(seed)
  cylinders = rng.between(2, 8)
  bus = Bus {
    order: order_of(cylinders),
    teeth: 3 * cylinders + rng.below(30),
    marker_degrees: 720.0 * rng.float(),
  }

  var run = bus.drive(Drive { cycles: rng.between(8, 70), to_rpm: 1400.0 }, all_sound)
  for _ in 0..rng.below(4) { run = lose_tooth(run, rng.below(run.times.size - 1)) }
  expect measure_on(bus, run, rng.between(1, 80)) == plain_measure(bus, run)
}
