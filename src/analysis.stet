// Takes the recordings through each stage, from tooth times to findings.
import cores
import ./alignment { Alignment }
import ./calibration { Calibration, StopsSlowing }
import ./census
import ./coasts { NoCoast, Place }
import ./cycles { CycleRange, Cycles, chosen, cuts_between }
import ./cylinders { Health }
import ./engine { FiringOrder, Layout }
import ./firings { Doubt }
import ./log { Log }
import ./naming { Naming }
import ./pushes { Meter, Pushes }
import ./slips
import ./strips { Course, follow_on, reached, run_through }
import ./tally { Tally }

const usual_batch_teeth = 120_000

// `marker_degrees` runs from the marker to the top dead center of the order's first cylinder.
pub data Setup { order: FiringOrder, layout: Layout, marker_degrees: F64 }
  where layout.cylinders == order.cylinders.size

// The only cylinder numbers here are those in `naming`, so a report can't print any others.
pub data Findings {
  coast: Place? = none,  // If it was searched for.
  cycles: Cycles,
  firings: Size,
  unjudged: List<(Doubt, Size)>,
  naming: Naming,
  healths: List<Health>?,
}

pub data NoValidCycle { cycles: Cycles }

pub type Coast { calibration: Calibration, has_marker: Bool, place: Place? = none }

// A recording that only slows is used whole, and any other is searched.
pub fn calibrate(coast: Log, layout: Layout) -> Coast {
  require coast.cutter.cycle_teeth == layout.cycle_teeth

  claim if succeeds and result.place is some(place) {
    any coasts.find_best returned best { identical(best, (place, result.calibration)) }
  }

  found = find_cycles(coast)
  gap_tooth = coast.first_gap_tooth(found)
  calibration = Calibration(coast.times(), found, layout, gap_tooth) catch StopsSlowing(_) {
    whole = Course(coast, found, layout.cycle_teeth)
    return find_coast(whole, usual_batch_teeth.ceil_div(layout.cycle_teeth), layout)
  }

  Coast { calibration, has_marker: coast.has_marker() }
}

fn find_coast(whole: Course, batch_cycles: Size, layout: Layout) -> Coast {
  (place, calibration) = coasts.find_best(whole, whole.batches(batch_cycles), layout)
  Coast { calibration, has_marker: whole.log.has_marker(), place }
}

fn find_cycles(log: Log) -> Cycles {
  claim if succeeds { result.is_whole(log.cutter.cycle_teeth) }

  found = log.cycles()
  if found.valid == 0 { fail NoValidCycle { cycles: found } }
  found
}

// If no coast is given, the run is searched for one.
//
// `batch_teeth` is about the least that a core takes at a time, which doesn't affect the findings.
pub fn analyze(
  run: Log,
  given: Coast?,
  setup: Setup,
  batch_teeth: Size = usual_batch_teeth,
) -> Findings {
  require run.cutter.cycle_teeth == setup.layout.cycle_teeth

  // Without the cycle marker, no cylinder is named.
  claim if succeeds and not run.has_marker() { result.naming is :no_marker }

  // From each marker to the next is a cycle. Those with a wrong tooth count or a jump are discarded
  // and counted, and all the others are kept.
  claim if succeeds and run.has_marker() {
    result.cycles.sorts(cuts_between(run.cutter.markers, run.cutter.jumps), run.cutter.cycle_teeth)
  }

  // The counts account for every whole cycle, even where the marker was missing.
  claim if succeeds and run.has_marker() { run.is_all_counted_in(result.cycles) }

  // With no marker, the cycles are those that were counted.
  claim if succeeds and not run.has_marker() {
    any cycles.cut_unmarked(_, teeth) returned counted {
      teeth == setup.layout.cycle_teeth and counted == result.cycles
    }
  }

  // A recording with markers is refused only if it has no valid cycle, the order is wrong, or it
  // was searched for a coast in vain.
  claim if run.has_marker() { (fails NoValidCycle) == (run.cutter.cycles.valid == 0) }
  claim if run.has_marker() and run.cutter.cycles.valid > 0 {
    succeeds == (census.check_order returned _)
  }

  // The run is searched only if no coast is given. The findings tell of the coast that was used.
  claim if given is not none { coasts.find_best never called }
  claim if succeeds and given is some(coast) { identical(result.coast, coast.place) }
  claim if succeeds and given is none {
    any coasts.find_best returned best {
      identical(result.coast, some(best.0))
        and any judge_batches(calibration: used) returned _ { identical(used, best.1) }
    }
  }

  claim if fails NoCoast(_) { given is none }

  // Each valid cycle has a firing for each cylinder.
  claim if succeeds {
    result.firings == result.cycles.valid * setup.order.cylinders.size
  }

  // Just the cycles that are in step are measured.
  claim if succeeds {
    any slips.find_in_step returned is_in_step {
      any judge_batches(meter: meter) returned _ {
        meter.course.starts() == chosen(result.cycles.starts(setup.layout.cycle_teeth), is_in_step)
      }
    }
  }

  // Each cylinder's health is that of its own firing in each of those, and an unjudged one in each
  // of the other valid cycles.
  claim if succeeds and result.healths is some(healths) {
    any judge_batches(meter: meter) returned judged {
      judged.is_for(
        CycleRange { first: 0, end: meter.course.starts().size },
        setup.order.cylinders.size,
      )
        and any with_slipped(measured, _) returned tally {
          identical(measured, judged)
            and tally.is_for(
              CycleRange { first: 0, end: result.cycles.valid },
              setup.order.cylinders.size,
            )
            and tally.is_shown_by(healths)
        }
    }
  }

  // The names follow the firing order.
  claim if succeeds and run.has_marker() {
    any naming.from_marker(order, degrees, top) returned names {
      order == setup.order
        and (any judge_batches(meter: meter) returned _ { identical(top, meter.first_top_degrees) })
        and identical(degrees, setup.marker_degrees)
        and identical(names, result.naming)
    }
  }

  // No cylinder is left out, or gets another's findings as well as its own.
  claim if succeeds and result.naming is :numbered(numbers) and result.healths is some(healths) {
    naming.has_each_once(numbers, healths.size)
  }

  layout = setup.layout
  batch_cycles =
    batch_teeth.ceil_div(layout.cycle_teeth).round_up(firings.margin_cycles(layout.cylinders))

  found = find_cycles(run)
  whole = Course(run, found, layout.cycle_teeth)
  coast = given else find_coast(whole, batch_cycles, layout)

  // Another recording's cycles begin at any tooth, unless both have the marker.
  Alignment { in_step, calibration } = if given is none or (run.has_marker() and coast.has_marker) {
    alignment.keep_coast(found, whole, coast.calibration, layout)
  } else {
    alignment.turn_coast(found, whole, batch_cycles, coast.calibration, layout)
  }

  // The cycles that are out of step are never measured, so they can't affect the others.
  course = Course(run, in_step, layout.cycle_teeth)
  batches = course.batches(batch_cycles)
  meter = Meter(course, batches, calibration, layout)
  census.check_order(layout.cylinders, calibration, meter.mean_ripple())

  measured = judge_batches(batches, batch_cycles, in_step.valid, meter, calibration, layout)
  tally = with_slipped(measured, found.valid)
  Findings {
    coast: coast.place,
    cycles: found,
    firings: tally.firings(),
    unjudged: Doubt.all.map(doubt => (doubt, tally.totals.sum(own => own.unjudged_for(doubt)))),
    naming: if not run.has_marker() {
      :no_marker
    } else {
      naming.from_marker(setup.order, setup.marker_degrees, meter.first_top_degrees)
    },
    healths: tally.healths(),
  }
}

// Adds the firings of the cycles that are out of step, to make `valid` cycles in all. The tally
// numbers only the cycles that were measured, so these are numbered as if they came last, wherever
// they really were. That changes no finding, since an unjudged firing is only counted.
fn with_slipped(take tally: Tally, valid: Size) -> Tally {
  proved require tally.cycles.end <= valid

  // Each cylinder keeps its firings, and gains only ones that aren't judged.
  claim result.is_for(
    CycleRange { first: old tally.cycles.first, end: valid },
    old tally.totals.size,
  )
  claim every slot, own in result.dealt {
    had = (old tally.dealt)[slot]
    identical(own[..had.size], had)
      and every firing in own[had.size..] { firing.reading is :unjudged(:mismatched) }
  }

  (slipped, count) = (CycleRange { first: tally.cycles.end, end: valid }, tally.totals.size)
  tally.join(Tally.of(firings.unjudged(slipped, count, :mismatched), slipped, count))
  tally
}

fn judge_batches(
  batches: [CycleRange],
  chunk: Size,
  cycles: Size,
  meter: Meter,
  calibration: Calibration,
  layout: Layout,
) -> Tally {
  proved require run_through(batches, 0, cycles)

  claim result.is_for(CycleRange { first: 0, end: cycles }, layout.cylinders)

  parts = cores.map(batches, batch => judge_batch(batch, chunk, cycles, meter, calibration, layout))
  var tally = Tally(0, layout.cylinders)
  for i, part in parts {
    invariant tally.is_for(
      CycleRange { first: 0, end: batches[..i].last()?.end else 0 },
      layout.cylinders,
    )

    tally.join(part)
  }

  tally
}

// Judges at least `chunk` cycles at a time, while their pushes are still in the cache.
fn judge_batch(
  batch: CycleRange,
  chunk: Size,
  cycles: Size,
  meter: Meter,
  calibration: Calibration,
  layout: Layout,
) -> Tally {
  require batch.first <= batch.end <= cycles, meter.cylinders() == layout.cylinders

  claim result.is_for(batch, layout.cylinders)

  (count, margin) = (layout.cylinders, firings.margin_cycles(layout.cylinders))
  wider = CycleRange { first: max(batch.first - margin, 0), end: min(batch.end + margin, cycles) }
  segments = meter.course.segments(CycleRange { ..wider, end: batch.first })
    + meter.course.segments(batch)
    + meter.course.segments(CycleRange { ..wider, first: batch.end })
  prove follow_on(segments, wider.first, wider.end)

  var tally = Tally(batch.first, count), strips = meter.new_strips()
  var pushes = Pushes { cycles: CycleRange { ..wider, end: wider.first } }
  for i, segment in segments {
    invariant pushes.is_whole(count) and pushes.cycles.end == reached(segments[..i], wider.first)
    invariant if pushes.cycles.end == wider.end { tally.cycles.end == batch.end }

    meter.measure(segment, edit strips, edit pushes)
    (done, end) = (tally.cycles.end, pushes.cycles.end)
    ready = if end == wider.end { batch.end } else { (end - margin).round_down(margin) }
    if end < wider.end and ready - done < chunk { continue }

    judged = firings.judge(pushes, layout, calibration.drag, rpm => calibration.covers(rpm))
    tally.join(Tally.of(judged, CycleRange { first: done, end: ready }, count))
    pushes.drop_before(max(ready - margin, pushes.cycles.first), count)
  }

  tally
}
