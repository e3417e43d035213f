// These tests run the real main on a simulated machine.
import server/scenarios { CommandResult, run_command, write_file }

const example_survey: [u8] = embed "../example/survey.csv"
const example_limits: [u8] = embed "../example/limits.csv"
const example_mileposts: [u8] = embed "../example/mileposts.csv"
const example_report: [u8] = embed "../example/report.txt"
const example_curves: [u8] = embed "../example/curved/curves.csv"

fn with_tool(scene: fn()) {
  files = [
    ("survey.csv", example_survey),
    ("limits.csv", example_limits),
    ("mileposts.csv", example_mileposts),
  ]

  scenarios.run(main, autostart: false, files: files, scene)
}

fn run_with(options: Str) -> CommandResult {
  run_command("survey.csv --limits limits.csv --mileposts mileposts.csv {options}")
}

const usual = "--start 1 --direction up --spacing 10"

fn refused(message: Str) -> CommandResult {
  CommandResult { exit_code: 2, stderr: "trackcheck: {message}\n" }
}

test "the example gives its report" with scenarios {
  with_tool(() => {
    expect run_with("--start 12.45 --section West --direction up --spacing 10")
      == CommandResult { stdout: example_report.utf8_lossy() }
  })
}

test "good track gives a report that says what was and wasn't checked" with scenarios {
  with_tool(() => {
    write_file("survey.csv", "distance_ft,gauge_in,cant_in\n0,36,9\n528,37,0\n")
    write_file("limits.csv", "check,length_ft,over_in,speed_mph\nwide_gauge,,1,10\n")
    expected = """
      Survey         1.0000 West to 0.9000 West, 528 ft, mileposts going down
      Samples        2, spaced 528 ft
      Nominal gauge  36 in
      Checked        wide gauge
      NOT CHECKED    narrow gauge, cant, twist (no limits in the table)

      SPEED LIMITS: none

      DEFECTS: none

      UNMEASURED: none

      MILEPOST JUMPS: none

      """
    expect run_with("--start 1 --direction down --spacing 528 --gauge 36")
      == CommandResult { stdout: expected }
  })
}

test "a speed of 0 is shown as STOP" with scenarios {
  with_tool(() => {
    write_file("survey.csv", "distance_ft,gauge_in,cant_in\n0,55.9,0\n")
    expect run_with(usual).stdout.contains("0 ft  narrow gauge  55.9 in  1.0000 West   STOP\n")
  })
}

// The cant changes by 3 inches in 25 ft, from a sample to halfway between two others.
test "twisted track is found whichever way the car ran over it" with scenarios {
  track = each("3 0 0 0 0 0", "0 0 0 0 1.5 0 -1.5 -1.5 0 0 0 0").words().list()
  cants = if each(false, true) { track.reversed() } else { track }
  rows = List.filled_by(cants.size, at => "{10 * at},56.5,{cants[at]}\n")
  with_tool(() => {
    write_file("survey.csv", "distance_ft,gauge_in,cant_in\n{rows.join("")}")
    write_file("limits.csv", "check,length_ft,over_in,speed_mph\ntwist,25,2.5,0\n")
    report = run_with(usual).stdout
    expect report.contains("DEFECTS: 1\n") and report.contains("25 ft twist   3 in")
    expect report.contains("SPEED LIMITS: 1\n") and report.contains("ft   STOP\n")
  })
}

test "a bad file is refused with its name and line, and no report" with scenarios {
  with_tool(() => {
    write_file("survey.csv", "distance_ft,gauge_in,cant_in\n0,56.5,0\n0,58,0\n")
    expect run_with(usual)
      == refused(`survey.csv:3: distance_ft is "0", but must be more than the 0 before it`)
    write_file("mileposts.csv", "")
    expect run_with(usual) == refused("mileposts.csv: the header has no column named section")
    expect run_command("survey.csv --limits x.csv --mileposts mileposts.csv {usual}")
      == refused("x.csv: no such file or folder")
  })
}

// To CSV, all that lies between the two marks is one quoted cell.
test "ditto marks in a column of notes don't hide the row that says to stop" with scenarios {
  table_with_notes = """
    check,length_ft,over_in,speed_mph,note
    wide_gauge,,1,60,Rule 53
    wide_gauge,,1.25,25,"
    wide_gauge,,1.5,0,"
    """
  with_tool(() => {
    write_file("survey.csv", "distance_ft,gauge_in,cant_in\n0,58.5,0\n")
    write_file("limits.csv", table_with_notes)
    expect run_with(usual) == refused(
      "limits.csv:3: a quote isn't closed on this line, which could hide the rows after it"
    )
  })
}

fn refused_for_lone_cr(place: Str) -> CommandResult {
  refused("{place}: a CR isn't followed by an LF")
}

test "nor do ditto marks that only a CR parts" with scenarios {
  with_tool(() => {
    write_file("survey.csv", "distance_ft,gauge_in,cant_in\n0,58.5,0\n10,58.5,0\n")
    write_file(
      "limits.csv",
      "check,length_ft,over_in,speed_mph,note\nwide_gauge,,1,25,\"\rwide_gauge,,1.5,0,\"\n",
    )
    expect run_with(usual) == refused_for_lone_cr("limits.csv:2")

    write_file("limits.csv", "check,length_ft,over_in,speed_mph\nwide_gauge,,1.5,0\n")
    write_file(
      "survey.csv",
      "distance_ft,gauge_in,cant_in,note\r\n0,56.5,0,\"fine\"\r\n"
        + "10,56.5,0,\"\r15,58.5,0,\"\r\n20,56.5,0,\r\n",
    )
    expect run_with(usual) == refused_for_lone_cr("survey.csv:3")
  })
}

test "ditto marks and a CR don't hide a section or a curve point" with scenarios {
  (name, text) = each(
    ("mileposts.csv", "section,from_mp,to_mp,note\nMain,0,20,\"\rSpur,5,6,\"\n"),
    ("curves.csv", "section,milepost,cant_in,note\n,0,0,\"\r,1,4,\"\n,2,0,\n"),
  )

  with_tool(() => {
    write_files(Files {})
    write_file(name, text)
    expect run_with("{usual} {left_positive}") == refused_for_lone_cr("{name}:2")
  })
}

test "a bad option is refused" with scenarios {
  with_tool(() => {
    outcome = run_with(each("--start 1 --direction up --spacing 0", "{usual} --gauge 1435", ""))
    expect outcome.exit_code == 2 and outcome.stdout == ""
  })
}

type Input = survey | limits | mileposts

// Changes one byte of a file, or cuts it off there.
fn damaged(file: [u8], position: u16, new_byte: u8?) -> List<u8> {
  var bytes = copy file
  at = Int(position) % bytes.size
  if new_byte is some(byte) { bytes[at] = byte } else { bytes.truncate(at) }
  bytes
}

fn expect_report_or_refusal(outcome: CommandResult) {
  if outcome.exit_code == 0 {
    expect outcome.stdout.contains("MILEPOST JUMPS") and outcome.stderr == ""
  } else {
    expect outcome.exit_code == 2 and outcome.stdout == "" and outcome.stderr.lines().size == 1
  }
}

test "a damaged file gives a report or a refusal, and never a crash" (
  input: Input,
  position: u16,
  new_byte: u8?,
) with scenarios {
  file = match input {
    :survey => example_survey
    :limits => example_limits
    :mileposts => example_mileposts
  }

  with_tool(() => {
    write_file("{input.name}.csv", damaged(file, position, new_byte))
    expect_report_or_refusal(run_with("--start 12.45 --section West --direction up --spacing 10"))
  })
}

test "a damaged curves file gives a report or a refusal too" (position: u16, new_byte: u8?)
    with scenarios {
  with_tool(() => {
    write_file("curves.csv", damaged(example_curves, position, new_byte))
    expect_report_or_refusal(
      run_with("--start 12.45 --section West --direction up --spacing 10 {left_positive}")
    )
  })
}

// Runs the command on a line that was never rerouted, from milepost 10, with samples 10 ft apart.
fn run_on(samples: Str, table_rows: Str, options: Str = "--direction up") -> CommandResult {
  write_file("survey.csv", "distance_ft,gauge_in,cant_in\n{samples}")
  write_file("limits.csv", "check,length_ft,over_in,speed_mph\n{table_rows}")
  write_file("mileposts.csv", "section,from_mp,to_mp\nMain,0,100\n")
  run_with("--start 10 --spacing 10 {options}")
}

// The rows of each file, with spaces between them.
data Files {
  survey: Text = "0,56.5,0 26.4,56.5,0",
  limits: Text = "wide_gauge,,1,40 cant,,1,40 cant,,2,10 cant,,3,0",
  mileposts: Text = "Main,0,20",
  curves: Text = ",10.005,0 ,10.015,4 ,10.03,4 ,10.04,0",
}

fn run_on_files(files: Files, options: Str) -> CommandResult {
  write_files(files)
  run_with(options)
}

fn write_files(files: Files) {
  write_rows("survey.csv", "distance_ft,gauge_in,cant_in {files.survey}")
  write_rows("limits.csv", "check,length_ft,over_in,speed_mph {files.limits}")
  write_rows("mileposts.csv", "section,from_mp,to_mp {files.mileposts}")
  write_rows("curves.csv", "section,milepost,cant_in {files.curves}")
}

fn write_rows(name: Str, rows: Str) { write_file(name, "{rows.replace(" ", "\n")}\n") }

const left_positive = "--curves curves.csv --positive-rail left"

test "a bad curves file is refused with its name and line, and no report" with scenarios {
  options = "--start 12 --direction up --spacing 26.4 {left_positive}"
  files = Files {
    mileposts: "West,10,12.5 Bypass,12.48,13",
    curves: ",12.4,0 ,12.49,4 ,12.6,4 ,12.7,0",
  }

  with_tool(() => {
    expect run_on_files(files, options)
      == refused("curves.csv:3: milepost 12.4900 repeats: give its section as one of West, Bypass")
    expect run_on_files(Files { ..files, curves: "" }, options)
      == refused("curves.csv: there are no points")
  })
}

test "--curves and --positive-rail are refused without each other" with scenarios {
  (given, missing) =
    each(("--curves curves.csv", "--positive-rail"), ("--positive-rail left", "--curves"))
  with_tool(() => {
    outcome = run_on_files(Files {}, "--start 10 --direction up --spacing 26.4 {given}")
    expect outcome.exit_code == 2 and outcome.stdout == ""
    expect outcome.stderr.contains("missing {missing}")
  })
}
