// The command: reads the options and the recordings, and prints the report.
import cli
import io
import system
import ./analysis { Coast, NoValidCycle, Setup }
import ./calibration { Unusable }
import ./census { WrongOrder }
import ./coasts { NoCoast }
import ./engine { FiringOrder, Layout, Wheel }
import ./log { Log }
import ./reading
import ./recording { BadLine }
import ./report

// Finds a weak cylinder from the times between the teeth of an engine's sensor wheel.
//
// A recording has a line for each tooth, with its time in microseconds, and a line with just an M
// for each cycle marker. While it's being made, rev the engine from idle in neutral, and let go.
data Options {
  run: cli.File,
  coast: cli.File?,  // take the rev, or just its coast, from this recording instead
  order: Text,  // the firing order, such as 1-5-3-6-2-4
  teeth: Text,  // the teeth on the wheel, such as 60, or 60-2 if it has a gap of two
  marker_angle: Angle = 0.0,  // from the marker to top dead center of the order's first cylinder
  cylinder: Int?,  // report on just this cylinder of the order, if the marker can name it
}

Options is cli.Cli {
  run as "RECORDING",
  order as "--order ORDER",
  teeth as "--teeth TEETH",
  marker_angle as "--marker-angle DEGREES",
  cylinder as "--cylinder N"
}

type Angle = F64 where -720.0 <= it <= 720.0, "must be from -720 to 720"

type Failure = bad_recording(Text) | bad_command(Text)

fn read_setup(options: Options, wheel: Wheel) -> Setup {
  order = FiringOrder.parse(options.order) else fail Failure.bad_command(
    "--order must list two or more cylinders, each once, as in 1-3-4-2"
  )

  if options.cylinder is some(number) and not order.cylinders.has(number) {
    fail Failure.bad_command("--cylinder must be one of the numbers in --order")
  }

  layout = Layout.for_wheel(wheel.teeth, order.cylinders.size) else fail Failure.bad_command(
    "--teeth must be at least {engine.min_teeth_per_firing / 2} for each cylinder"
  )

  Setup { order, layout, marker_degrees: options.marker_angle }
}

fn read_recording(file: cli.File, wheel: Wheel) -> Log {
  reading.read_log(file.path(), wheel) catch e {
    match e {
      BadLine(bad) => fail refusal(file, "line {bad.number}: expected a time in microseconds, or M")
      io.Error(reason) => fail Failure.bad_command("{reason}")
    }
  }
}

fn refusal(file: cli.File, reason: Str) -> Failure { :bad_recording("{file.text()}: {reason}") }

fn explain_cycles(problem: NoValidCycle) -> Text {
  "no cycle can be used ({report.cycle_counts(problem.cycles)}). "
    + "Check --teeth, and that the marker comes once in two turns"
}

fn explain_coast(problem: Unusable) -> Text {
  match problem {
    :too_short => "a coasting recording needs {calibration.min_cycles} valid cycles in a row"
    :jerky => "too little of the coast is smooth, since something else dragged on the engine"
    :inconsistent => "some teeth don't slow down with the rest of the wheel"
    :too_narrow => "the engine has to lose over a third of its speed while it coasts"
  }
}

const no_coast = "no coast was found. While recording, rev from idle in neutral and let go, "
  + "until the engine idles again"

fn explain_order(problem: WrongOrder, setup: Setup, has_coast_file: Bool) -> Text {
  "the engine seems to have {problem.found} cylinders, but the order has {setup.layout.cylinders}. "
    + "Check --order"
    + if has_coast_file { ", and that both recordings are of this engine" } else { "" }
}

fn read_coast(file: cli.File, wheel: Wheel, layout: Layout) -> Coast {
  coast = read_recording(file, wheel)
  analysis.calibrate(coast, layout) catch e {
    fail refusal(file, match e {
      NoValidCycle(problem) => explain_cycles(problem)
      Unusable(problem) => explain_coast(problem)
      NoCoast(_) => no_coast
    })
  }
}

fn study(options: Options) -> Text {
  // The report is of the running engine's recording, and has no names if that has no marker.
  claim if succeeds { last report.text returned words and words == result }
  claim before report.text(findings, _) {
    (last analysis.analyze returned found and identical(found, findings))
      and last read_recording(file, _) returned run
      and identical(file, options.run)
      and (run.has_marker() or findings.naming is :no_marker)
  }

  // It's about the cylinder that was asked for, which is in the order.
  claim before report.text(_, chosen) {
    chosen == options.cylinder
      and last read_setup returned setup
      and if chosen is some(number) { setup.order.cylinders.has(number) }
  }

  wheel =
    Wheel.parse(options.teeth) else fail Failure.bad_command("--teeth must be like 60 or 60-2")
  setup = read_setup(options, wheel)
  coast = options.coast.map(file => read_coast(file, wheel, setup.layout))
  run = read_recording(options.run, wheel)
  findings = analysis.analyze(run, coast, setup) catch e {
    fail match e {
      NoValidCycle(problem) => refusal(options.run, explain_cycles(problem))
      NoCoast(_) => refusal(options.run, no_coast)
      WrongOrder(problem) => Failure.bad_recording(explain_order(problem, setup, coast is not none))
    }
  }

  report.text(findings, options.cylinder)
}

fn complain(exit_code: u8, message: Str) -> u8 {
  io.report(exit_code, "weakcyl: {system.unquoted_line(message)}")
}

fn main() -> u8 {
  claim before io.write_stdout(bytes) { last study returned words and bytes == words.bytes }

  options = cli.read<Options>("weakcyl") catch e { return cli.report(e) }
  text = study(options) catch failure {
    return match failure {
      :bad_recording(message) => complain(1, message)
      :bad_command(message) => complain(2, message)
    }
  }

  io.write_stdout(text) catch e { return complain(3, "the report was lost: {e}") }
  0
}
