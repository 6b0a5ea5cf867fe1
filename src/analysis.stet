// Takes two recordings through each stage, from tooth times to findings.
import cores
import ./calibration { Calibration }
import ./cycles { Cycles, cuts_between }
import ./cylinders { Health, Totals }
import ./engine { FiringOrder, Layout }
import ./firings { Doubt }
import ./log { Log }
import ./naming { Naming }
import ./pushes { Meter, Pushes }
import ./strips { Batch, Course }
import ./survey

// `marker_degrees` runs from the marker to the top dead center of the order's first cylinder.
pub data Setup { order: FiringOrder, layout: Layout, marker_degrees: F64 }
  where layout.cylinders == order.cylinders.size

// The only cylinder numbers here are those in `naming`, so a report can't print any others.
pub data Findings {
  cycles: Cycles,
  firings: Size,
  unjudged: List<(Doubt, Size)>,
  naming: Naming,
  healths: List<Health>?,
}

pub data NoValidCycle { cycles: Cycles }

pub type Coast { calibration: Calibration, has_marker: Bool }

pub fn calibrate(coast: Log, layout: Layout) -> Coast {
  Coast {
    calibration: Calibration(coast.times(), find_cycles(coast), layout),
    has_marker: coast.has_marker(),
  }
}

fn find_cycles(log: Log) -> Cycles {
  found = log.cycles()
  if found.valid == 0 { fail NoValidCycle { cycles: found } }
  found
}

// `batch_teeth` is about the least that a core takes at a time, which doesn't affect the findings.
pub fn analyze(run: Log, coast: Coast, setup: Setup, batch_teeth: Size = 120_000) -> Findings {
  require run.cutter.cycle_teeth == setup.layout.cycle_teeth

  // Without the cycle marker, no cylinder is named.
  claim if succeeds and not run.has_marker() { result.naming is :no_marker }

  // From each marker to the next is a cycle. Those with a wrong tooth count or a jump are discarded
  // and counted, and all the others are kept.
  claim if succeeds and run.has_marker() {
    result.cycles.sorts(cuts_between(run.cutter.markers, run.cutter.jumps), run.cutter.cycle_teeth)
  }

  // Each valid cycle has a firing for each cylinder. This rests on the check below.
  claim if succeeds {
    result.firings == result.cycles.valid * setup.order.cylinders.size
  }

  // No cylinder is left out, or gets another's findings as well as its own.
  claim if succeeds and result.naming is :numbered(numbers) and result.healths is some(healths) {
    naming.has_each_once(numbers, healths.size)
  }

  layout = setup.layout
  found = find_cycles(run)
  course = Course(run, found, layout.cycle_teeth)
  batch_cycles =
    batch_teeth.ceil_div(layout.cycle_teeth).round_up(firings.margin_cycles(layout.cylinders))
  batches = course.batches(batch_cycles)
  calibration = if run.has_marker() and coast.has_marker {
    coast.calibration
  } else {
    coast.calibration.aligned_to(survey.mean_raw_cycle(course, batches, layout))
  }

  meter = Meter(course, batches, calibration, layout)
  totals = cores.fold(
    batches,
    :in_order,
    List.filled(layout.cylinders, Totals()),
    batch => judge_batch(batch, batch_cycles, found.valid, meter, calibration, layout),
    (edit so_far, take later) => add_each(edit so_far, later),
  )

  count = totals.sum(own => own.firings())
  if count != found.valid * layout.cylinders { panic("a firing was lost, or counted twice") }
  Findings {
    cycles: found,
    firings: count,
    unjudged: Doubt.all.map(doubt => (doubt, totals.sum(own => own.unjudged_for(doubt)))),
    naming: if not run.has_marker() {
      :no_marker
    } else {
      naming.from_marker(setup.order, setup.marker_degrees, meter.first_top_degrees)
    },
    healths: cylinders.assess(totals),
  }
}

// Judges at least `chunk` cycles at a time, while their pushes are still in the cache.
fn judge_batch(
  batch: Batch,
  chunk: Size,
  cycles: Size,
  meter: Meter,
  calibration: Calibration,
  layout: Layout,
) -> List<Totals> {
  (count, margin) = (layout.cylinders, firings.margin_cycles(layout.cylinders))
  wider = Batch { first: max(batch.first - margin, 0), end: min(batch.end + margin, cycles) }

  // The pushes begin at the cycle `first`, and those before `done` are already in the totals.
  var totals = List.filled(count, Totals()), first = wider.first, done = batch.first
  var held = Pushes {}
  batches = [Batch { ..wider, end: batch.first }, batch, Batch { ..wider, first: batch.end }]
  meter.measure(batches, edit held, (edit pushes) => {
    end = first + pushes.energies.size / count
    ready = if end == wider.end { batch.end } else { (end - margin).round_down(margin) }
    if end < wider.end and ready - done < chunk { return }

    judged = firings.judge(pushes, layout, calibration.drag, rpm => calibration.covers(rpm))
    add_each(edit totals, cylinders.assign(judged, done - first, ready - done, count))
    keep = max(ready - margin, first)
    pushes.drop_first((keep - first) * count)
    (first, done) = (keep, ready)
  })

  totals
}

fn add_each(edit totals: [Totals], later: [Totals]) {
  for slot, own in later { totals[slot].add(own) }
}
