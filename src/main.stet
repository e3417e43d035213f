// The command itself: it reads the files, and prints the report.
import cli
import io
import system
import ./report
import ./sheet
import ./survey
import ./units { Length }

// Finds defects and speed limits in a measuring car's track geometry file.
data Options {
  survey: cli.File,  // CSV of distance_ft, gauge_in, cant_in
  spacing: Length,   // how far apart the car takes its samples
}

Options is cli.Cli { survey as "SURVEY", spacing as "--spacing FEET" }

// Why no report can be made, in words for the user.
type Refusal { message: Text }

fn load<T: Owned>(file: cli.File, parse: fn(Str) -> T fails sheet.Problem) -> T {
  text = io.read_text(file.path()) catch e { fail Refusal { message: e.unquoted() } }
  parse(text) catch problem {
    place = if problem.line is some(line) { "{file.text()}:{line}" } else { "{file.text()}" }
    fail Refusal { message: "{place}: {problem.message}" }
  }
}

fn make_report(options: Options) -> Text {
  report.write(load(options.survey, text => survey.parse(text, options.spacing)))
}

fn main() -> u8 {
  options = cli.read<Options>("trackcheck", reject_repeats: true) catch e { return cli.report(e) }
  text = make_report(options) catch refusal {
    return io.report(2, "trackcheck: {system.unquoted_line(refusal.message)}")
  }

  io.write_stdout(text) catch e {
    return io.report(3, "trackcheck: the report is incomplete: {e}")
  }

  0
}
