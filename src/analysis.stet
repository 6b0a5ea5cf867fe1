// Takes two recordings through each stage, from tooth times to findings.
import ./calibration { Calibration }
import ./cycles { Cycles }
import ./cylinders { Health }
import ./engine { FiringOrder, Layout }
import ./firings { Doubt }
import ./log { Log }
import ./naming { Naming }
import ./pushes { Meter }
import ./strips { Batch, Course }

// `marker_degrees` runs from the marker to the top dead center of the order's first cylinder.
pub data Setup { order: FiringOrder, layout: Layout, marker_degrees: F64 }
  where layout.cylinders == order.cylinders.size

// The only cylinder numbers here are those in `naming`, so a report can't print any others.
pub data Findings {
  cycles: Cycles,
  firings: Size,
  unjudged: List<(Doubt, Size)>,
  naming: Naming,
  healths: List<Health>?,
}

pub data NoValidCycle { cycles: Cycles }

pub type Coast { calibration: Calibration, has_marker: Bool }

pub fn calibrate(coast: Log, layout: Layout) -> Coast {
  Coast {
    calibration: Calibration(coast.times(), find_cycles(coast), layout),
    has_marker: coast.has_marker(),
  }
}

fn find_cycles(log: Log) -> Cycles {
  found = log.cycles()
  if found.valid == 0 { fail NoValidCycle { cycles: found } }
  found
}

pub fn analyze(run: Log, coast: Coast, setup: Setup) -> Findings {
  // Without the cycle marker, no cylinder is named.
  claim if succeeds and not run.has_marker() { result.naming is :no_marker }

  // Each valid cycle has a firing for each cylinder. This rests on the check below.
  claim if succeeds {
    result.firings == result.cycles.valid * setup.order.cylinders.size
  }

  // No cylinder is left out, or gets another's findings as well as its own.
  claim if succeeds and result.naming is :numbered(numbers) and result.healths is some(healths) {
    naming.has_each_once(numbers, healths.size)
  }

  layout = setup.layout
  found = find_cycles(run)
  calibration = if run.has_marker() and coast.has_marker {
    coast.calibration
  } else {
    coast.calibration.aligned_to(run.times(), found)
  }

  course = Course(run, found, layout.cycle_teeth)
  meter = Meter(course, course.batches(4096), calibration, layout)
  pushes = meter.measure(Batch { first: 0, end: found.valid })
  judged = firings.judge(pushes, layout, calibration.drag, rpm => calibration.covers(rpm))
  totals = cylinders.assign(judged, 0, found.valid, layout.cylinders)
  count = totals.sum(own => own.firings())
  if count != found.valid * layout.cylinders { panic("a firing was lost, or counted twice") }
  Findings {
    cycles: found,
    firings: count,
    unjudged: Doubt.all.map(doubt => (doubt, totals.sum(own => own.unjudged_for(doubt)))),
    naming: if not run.has_marker() {
      :no_marker
    } else {
      naming.from_marker(setup.order, setup.marker_degrees, meter.first_top_degrees)
    },
    healths: cylinders.assess(totals),
  }
}
