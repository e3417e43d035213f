// These tests run the real main on a simulated machine.
import server/scenarios { CommandResult, run_command, write_file }

const example_survey: [u8] = embed "../example/survey.csv"
const example_limits: [u8] = embed "../example/limits.csv"
const example_mileposts: [u8] = embed "../example/mileposts.csv"
const example_report: [u8] = embed "../example/report.txt"

fn with_tool(scene: fn()) {
  files = [
    ("survey.csv", example_survey),
    ("limits.csv", example_limits),
    ("mileposts.csv", example_mileposts),
  ]

  scenarios.run(main, autostart: false, files: files, scene)
}

fn run_with(options: Str) -> CommandResult {
  run_command("survey.csv --limits limits.csv --mileposts mileposts.csv {options}")
}

const usual = "--start 1 --direction up --spacing 10"

fn refused(message: Str) -> CommandResult {
  CommandResult { exit_code: 2, stderr: "trackcheck: {message}\n" }
}

test "the example gives its report" with scenarios {
  with_tool(() => {
    expect run_with("--start 12.45 --section West --direction up --spacing 10")
      == CommandResult { stdout: example_report.utf8_lossy() }
  })
}

test "good track gives a report that says what was and wasn't checked" with scenarios {
  with_tool(() => {
    write_file("survey.csv", "distance_ft,gauge_in,cant_in\n0,36,9\n528,37,0\n")
    write_file("limits.csv", "check,length_ft,over_in,speed_mph\nwide_gauge,,1,10\n")
    expected = """
      Survey         1.0000 West to 0.9000 West, 528 ft, mileposts going down
      Samples        2, spaced 528 ft
      Nominal gauge  36 in
      Checked        wide gauge
      NOT CHECKED    narrow gauge, cant, twist (no limits in the table)

      SPEED LIMITS: none

      DEFECTS: none

      UNMEASURED: none

      MILEPOST JUMPS: none

      """
    expect run_with("--start 1 --direction down --spacing 528 --gauge 36")
      == CommandResult { stdout: expected }
  })
}

test "a speed of 0 is shown as STOP" with scenarios {
  with_tool(() => {
    write_file("survey.csv", "distance_ft,gauge_in,cant_in\n0,55.9,0\n")
    expect run_with(usual).stdout.contains("0 ft  narrow gauge  55.9 in  1.0000 West   STOP\n")
  })
}

// The cant changes by 3 inches in 25 ft, from a sample to halfway between two others.
test "twisted track is found whichever way the car ran over it" with scenarios {
  track = each("3 0 0 0 0 0", "0 0 0 0 1.5 0 -1.5 -1.5 0 0 0 0").words().list()
  cants = if each(false, true) { track.reversed() } else { track }
  rows = List.filled_by(cants.size, at => "{10 * at},56.5,{cants[at]}\n")
  with_tool(() => {
    write_file("survey.csv", "distance_ft,gauge_in,cant_in\n{rows.join("")}")
    write_file("limits.csv", "check,length_ft,over_in,speed_mph\ntwist,25,2.5,0\n")
    report = run_with(usual).stdout
    expect report.contains("DEFECTS: 1\n") and report.contains("25 ft twist   3 in")
    expect report.contains("SPEED LIMITS: 1\n") and report.contains("ft   STOP\n")
  })
}

test "a bad option is refused" with scenarios {
  with_tool(() => {
    outcome = run_with(each("--start 1 --direction up --spacing 0", "{usual} --gauge 1435", ""))
    expect outcome.exit_code == 2 and outcome.stdout == ""
  })
}

// Runs the command on a line that was never rerouted, from milepost 10, with samples 10 ft apart.
fn run_on(samples: Str, table_rows: Str, options: Str = "--direction up") -> CommandResult {
  write_file("survey.csv", "distance_ft,gauge_in,cant_in\n{samples}")
  write_file("limits.csv", "check,length_ft,over_in,speed_mph\n{table_rows}")
  write_file("mileposts.csv", "section,from_mp,to_mp\nMain,0,100\n")
  run_with("--start 10 --spacing 10 {options}")
}

// The rows of each file, with spaces between them.
data Files {
  survey: Text = "0,56.5,0 26.4,56.5,0",
  limits: Text = "wide_gauge,,1,40 cant,,1,40 cant,,2,10 cant,,3,0",
  mileposts: Text = "Main,0,20",
  curves: Text = ",10.005,0 ,10.015,4 ,10.03,4 ,10.04,0",
}

fn run_on_files(files: Files, options: Str) -> CommandResult {
  write_files(files)
  run_with(options)
}

fn write_files(files: Files) {
  write_rows("survey.csv", "distance_ft,gauge_in,cant_in {files.survey}")
  write_rows("limits.csv", "check,length_ft,over_in,speed_mph {files.limits}")
  write_rows("mileposts.csv", "section,from_mp,to_mp {files.mileposts}")
  write_rows("curves.csv", "section,milepost,cant_in {files.curves}")
}

fn write_rows(name: Str, rows: Str) { write_file(name, "{rows.replace(" ", "\n")}\n") }

const left_positive = "--curves curves.csv --positive-rail left"

test "--curves and --positive-rail are refused without each other" with scenarios {
  (given, missing) =
    each(("--curves curves.csv", "--positive-rail"), ("--positive-rail left", "--curves"))
  with_tool(() => {
    outcome = run_on_files(Files {}, "--start 10 --direction up --spacing 26.4 {given}")
    expect outcome.exit_code == 2 and outcome.stdout == ""
    expect outcome.stderr.contains("missing {missing}")
  })
}
