// The command itself: it reads the files, and prints the report.
import cli
import io
import system
import ./curves
import ./design { Curves, Design, Rail }
import ./inspection
import ./limits
import ./mileposts { Direction, Line, Milepost, Spot }
import ./report
import ./route { Route }
import ./sheet
import ./survey
import ./units { Gauge, Length, Span }

// Finds defects and speed limits in a measuring car's track geometry file.
data Options {
  survey: cli.File,      // CSV with the columns distance_ft, gauge_in, cant_in
  limits: cli.File,      // CSV with the columns check, length_ft, over_in, speed_mph
  mileposts: cli.File,   // CSV with the columns section, from_mp, to_mp
  start: Milepost,       // the milepost of the first sample
  section: Text?,        // the section that it is on, if that milepost repeats
  direction: Direction,  // which way the mileposts go as the car travels
  spacing: Length,       // how far apart the car takes its samples
  gauge: Gauge = 56.5,   // the nominal gauge
  curves: cli.File?,     // CSV with the columns section, milepost, cant_in
  positive_rail: Rail?,  // the higher rail when the survey's cant is positive, as the car faces
  join: Length?,         // join a check's defects that are no further apart than this
}
  where curves is none or positive_rail is not none,
    "missing --positive-rail, which is needed with a curves file",
    positive_rail is none or curves is not none,
    "missing --curves, which is needed with a positive rail"

Options is cli.Cli {
  survey as "SURVEY",
  start as "--start MILEPOST",
  section as "--section NAME",
  direction as "--direction",
  spacing as "--spacing FEET",
  gauge as "--gauge INCHES",
  positive_rail as "--positive-rail",
  join as "--join FEET"
}

// Why no report can be made, in words for the user.
type Refusal { message: Text }

fn load<T: Owned>(file: cli.File, parse: fn(Str) -> T fails sheet.Problem) -> T {
  text = io.read_text(file.path()) catch e { fail Refusal { message: e.unquoted() } }
  parse(text) catch problem {
    place = if problem.line is some(line) { "{file.text()}:{line}" } else { "{file.text()}" }
    fail Refusal { message: "{place}: {problem.message}" }
  }
}

fn load_curves(options: Options, line: Line, path: Route) -> Curves? {
  file = try options.curves
  rail = options.positive_rail else panic("the two options are only accepted together")
  curves.as_surveyed(load(file, text => curves.parse(text, line)), path, rail)
}

fn make_report(options: Options) -> Text {
  rules = load(options.limits, text => limits.parse(text, options.gauge))
  line = load(options.mileposts, text => mileposts.parse(text))
  measured = load(options.survey, text => survey.parse(text, options.spacing))
  start = Spot { milepost: options.start, section: options.section }
  traveled = Span { from: measured.start(), to: measured.end() }
  path = Route(line, start, options.direction, traveled) catch misfit {
    fail Refusal { message: misfit.message }
  }

  design = Design { gauge: options.gauge, curves: load_curves(options, line, path) }
  findings = inspection.inspect(measured, rules, design, options.join)
  report.write(measured, rules, design, options.join, path, findings)
}

fn main() -> u8 {
  options = cli.read<Options>("trackcheck", reject_repeats: true) catch e { return cli.report(e) }
  text = make_report(options) catch refusal {
    return io.report(2, "trackcheck: {system.unquoted_line(refusal.message)}")
  }

  io.write_stdout(text) catch e {
    return io.report(3, "trackcheck: the report is incomplete: {e}")
  }

  0
}
