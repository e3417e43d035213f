// How a test runs the whole command. The other files in this folder each test one topic with it.
import server/scenarios { CommandResult, run_command, write_file }
import ../fixtures
import ../main

pub type Contents =
  | rows(Text)       // the rows below the usual header, with spaces between them
  | text(Text)       // the whole file
  | bytes(List<u8>)  // the whole file, which needn't be UTF-8
  | missing

pub data Files {
  survey: Contents = :rows("0,56.5,0 26.4,56.5,0"),
  limits: Contents = :rows("wide_gauge,,1,40 cant,,1,40 cant,,2,10 cant,,3,0"),
  mileposts: Contents = :rows("Main,0,100"),
  curves: Contents = :rows(",10.005,0 ,10.015,4 ,10.03,4 ,10.04,0"),
}

// Runs the real main on a new simulated machine. The curves are only read if an option names them.
pub fn run(files: Files, options: Str) -> CommandResult {
  var outcome: CommandResult? = none
  scenarios.run(main.main, autostart: false, () => {
    write("survey.csv", files.survey, fixtures.survey_csv)
    write("limits.csv", files.limits, fixtures.limits_csv)
    write("mileposts.csv", files.mileposts, fixtures.mileposts_csv)
    write("curves.csv", files.curves, fixtures.curves_csv)
    outcome = run_command("survey.csv --limits limits.csv --mileposts mileposts.csv {options}")
  })

  outcome else panic("the command was run")
}

fn write(name: Str, contents: Contents, with_header: fn(Str) -> Text) {
  match contents {
    :rows(rows) => write_file(name, "{with_header(rows)}\n")
    :text(text) => write_file(name, text)
    :bytes(bytes) => write_file(name, bytes)
    :missing => {}
  }
}

pub const usual = "--start 10 --direction up --spacing 10"
pub const left_positive = "--curves curves.csv --positive-rail left"
pub const right_positive = "--curves curves.csv --positive-rail right"

pub const example_survey: [u8] = embed "../../example/survey.csv"
pub const example_limits: [u8] = embed "../../example/limits.csv"
pub const example_mileposts: [u8] = embed "../../example/mileposts.csv"

// The first example in README.md.
pub const example_options = "--start 12.45 --section West --direction up --spacing 10"

pub const example = Files {
  survey: :bytes(example_survey),
  limits: :bytes(example_limits),
  mileposts: :bytes(example_mileposts),
}

pub fn refused(message: Str) -> CommandResult {
  CommandResult { exit_code: 2, stderr: "trackcheck: {message}\n" }
}
