import random
import ./calibration { fit_coast }
import ./engine { Wheel }
import ./filters
import ./plain { plain_pad }
import ./simulator { Bus, Drive, all_sound }

test "every valid cycle is in one segment of one batch, in order" (seed: u32) {
  var rng = random.new(seed), cycles = Cycles {}, end = 0
  teeth = each(12, 2000)
  for _ in 0..rng.below(9) {
    start = end + rng.between(1, 50)
    end = start + teeth * rng.between(1, 200)
    cycles.stretches.push(Span { start, end })
    cycles.valid += (end - start) / teeth
  }

  log = Log(Wheel { teeth: u32(teeth / 2) })
  course = Course(log, cycles, teeth)
  var found = List<Span>()
  for segment in course.batches(rng.between(1, 300)).flat_map(batch => course.segments(batch)) {
    stretch = cycles.stretches[segment.stretch]
    expect stretch.start <= segment.times.start and segment.times.end <= stretch.end
    expect segment.times.end - segment.times.start == segment.cycles * teeth
    expect segment.first == found.size
    found.append(Cycles { stretches: [segment.times] }.spans(teeth))
  }

  expect found == cycles.spans(teeth)
}

test "a segment's rows are those of its whole stretch, with the padding" {
  bus = Bus { teeth: 18 }
  calibration = fit_coast(bus, bus.coast())
  log = bus.log(bus.drive(Drive { cycles: 50, to_rpm: 1500.0 }, all_sound))
  (cycles, energies) = (log.cycles(), calibration.energies(log.times()))
  trend = filters.cycle_means(plain_pad(energies, 36), 36)
  course = Course(log, cycles, 36)
  var strips = Strips(course, calibration, Reach { lead: 36, trail: 36 })
  for segment in course.batches(each(1, 49)).flat_map(batch => course.segments(batch)) {
    saved = strips.load(segment)
    strips.reload(segment, saved)
    for cycle in 0..segment.cycles {
      (lane, number) = (cycle / segment.strip_cycles(), cycle % segment.strip_cycles())
      expect strips.trend[36 * number..][..108].map(row => row[lane])
        == trend[18 + segment.times.start + 36 * cycle..][..108]
    }
  }
}
