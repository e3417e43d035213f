// These tests run the real main on a simulated machine.
import server/scenarios { CommandResult, run_command, write_file }
import ./units { Feet, Inches }

const example_survey: [u8] = embed "../example/survey.csv"
const example_limits: [u8] = embed "../example/limits.csv"
const example_mileposts: [u8] = embed "../example/mileposts.csv"
const example_report: [u8] = embed "../example/report.txt"
const example_curves: [u8] = embed "../example/curved/curves.csv"

fn with_tool(scene: fn()) {
  files = [
    ("survey.csv", example_survey),
    ("limits.csv", example_limits),
    ("mileposts.csv", example_mileposts),
  ]

  scenarios.run(main, autostart: false, files: files, scene)
}

fn run_with(options: Str) -> CommandResult {
  run_command("survey.csv --limits limits.csv --mileposts mileposts.csv {options}")
}

const usual = "--start 1 --direction up --spacing 10"

fn refused(message: Str) -> CommandResult {
  CommandResult { exit_code: 2, stderr: "trackcheck: {message}\n" }
}

test "the example gives its report" with scenarios {
  with_tool(() => {
    expect run_with("--start 12.45 --section West --direction up --spacing 10")
      == CommandResult { stdout: example_report.utf8_lossy() }
  })
}

test "good track gives a report that says what was and wasn't checked" with scenarios {
  with_tool(() => {
    write_file("survey.csv", "distance_ft,gauge_in,cant_in\n0,36,9\n528,37,0\n")
    write_file("limits.csv", "check,length_ft,over_in,speed_mph\nwide_gauge,,1,10\n")
    expected = """
      Survey         1.0000 West to 0.9000 West, 528 ft, mileposts going down
      Samples        2, spaced 528 ft
      Nominal gauge  36 in
      Checked        wide gauge
      NOT CHECKED    narrow gauge, cant, twist (no limits in the table)

      SPEED LIMITS: none

      DEFECTS: none

      UNMEASURED: none

      MILEPOST JUMPS: none

      """
    expect run_with("--start 1 --direction down --spacing 528 --gauge 36")
      == CommandResult { stdout: expected }
  })
}

test "a speed of 0 is shown as STOP" with scenarios {
  with_tool(() => {
    write_file("survey.csv", "distance_ft,gauge_in,cant_in\n0,55.9,0\n")
    expect run_with(usual).stdout.contains("0 ft  narrow gauge  55.9 in  1.0000 West   STOP\n")
  })
}

// The cant changes by 3 inches in 25 ft, from a sample to halfway between two others.
test "twisted track is found whichever way the car ran over it" with scenarios {
  track = each("3 0 0 0 0 0", "0 0 0 0 1.5 0 -1.5 -1.5 0 0 0 0").words().list()
  cants = if each(false, true) { track.reversed() } else { track }
  rows = List.filled_by(cants.size, at => "{10 * at},56.5,{cants[at]}\n")
  with_tool(() => {
    write_file("survey.csv", "distance_ft,gauge_in,cant_in\n{rows.join("")}")
    write_file("limits.csv", "check,length_ft,over_in,speed_mph\ntwist,25,2.5,0\n")
    report = run_with(usual).stdout
    expect report.contains("DEFECTS: 1\n") and report.contains("25 ft twist   3 in")
    expect report.contains("SPEED LIMITS: 1\n") and report.contains("ft   STOP\n")
  })
}

test "a bad file is refused with its name and line, and no report" with scenarios {
  with_tool(() => {
    write_file("survey.csv", "distance_ft,gauge_in,cant_in\n0,56.5,0\n0,58,0\n")
    expect run_with(usual)
      == refused(`survey.csv:3: distance_ft is "0", but must be more than the 0 before it`)
    write_file("mileposts.csv", "")
    expect run_with(usual) == refused("mileposts.csv: the header has no column named section")
    expect run_command("survey.csv --limits x.csv --mileposts mileposts.csv {usual}")
      == refused("x.csv: no such file or folder")
  })
}

// To CSV, all that lies between the two marks is one quoted cell.
test "ditto marks in a column of notes don't hide the row that says to stop" with scenarios {
  table_with_notes = """
    check,length_ft,over_in,speed_mph,note
    wide_gauge,,1,60,Rule 53
    wide_gauge,,1.25,25,"
    wide_gauge,,1.5,0,"
    """
  with_tool(() => {
    write_file("survey.csv", "distance_ft,gauge_in,cant_in\n0,58.5,0\n")
    write_file("limits.csv", table_with_notes)
    expect run_with(usual) == refused(
      "limits.csv:3: a quote isn't closed on this line, which could hide the rows after it"
    )
  })
}

fn refused_for_lone_cr(place: Str) -> CommandResult {
  refused("{place}: a CR isn't followed by an LF")
}

test "nor do ditto marks that only a CR parts" with scenarios {
  with_tool(() => {
    write_file("survey.csv", "distance_ft,gauge_in,cant_in\n0,58.5,0\n10,58.5,0\n")
    write_file(
      "limits.csv",
      "check,length_ft,over_in,speed_mph,note\nwide_gauge,,1,25,\"\rwide_gauge,,1.5,0,\"\n",
    )
    expect run_with(usual) == refused_for_lone_cr("limits.csv:2")

    write_file("limits.csv", "check,length_ft,over_in,speed_mph\nwide_gauge,,1.5,0\n")
    write_file(
      "survey.csv",
      "distance_ft,gauge_in,cant_in,note\r\n0,56.5,0,\"fine\"\r\n"
        + "10,56.5,0,\"\r15,58.5,0,\"\r\n20,56.5,0,\r\n",
    )
    expect run_with(usual) == refused_for_lone_cr("survey.csv:3")
  })
}

test "ditto marks and a CR don't hide a section or a curve point" with scenarios {
  (name, text) = each(
    ("mileposts.csv", "section,from_mp,to_mp,note\nMain,0,20,\"\rSpur,5,6,\"\n"),
    ("curves.csv", "section,milepost,cant_in,note\n,0,0,\"\r,1,4,\"\n,2,0,\n"),
  )

  with_tool(() => {
    write_files(Files {})
    write_file(name, text)
    expect run_with("{usual} {left_positive}") == refused_for_lone_cr("{name}:2")
  })
}

test "a start that could be two places is refused" with scenarios {
  with_tool(() => {
    expect run_with("--start 12.45 --direction up --spacing 10")
      == refused("milepost 12.4500 repeats: give --section as one of West, Bypass")
  })
}

test "a bad option is refused" with scenarios {
  with_tool(() => {
    outcome = run_with(each("--start 1 --direction up --spacing 0", "{usual} --gauge 1435", ""))
    expect outcome.exit_code == 2 and outcome.stdout == ""
  })
}

type Input = survey | limits | mileposts

// Changes one byte of a file, or cuts it off there.
fn damaged(file: [u8], position: u16, new_byte: u8?) -> List<u8> {
  var bytes = copy file
  at = Int(position) % bytes.size
  if new_byte is some(byte) { bytes[at] = byte } else { bytes.truncate(at) }
  bytes
}

fn expect_report_or_refusal(outcome: CommandResult) {
  if outcome.exit_code == 0 {
    expect outcome.stdout.contains("MILEPOST JUMPS") and outcome.stderr == ""
  } else {
    expect outcome.exit_code == 2 and outcome.stdout == "" and outcome.stderr.lines().size == 1
  }
}

test "a damaged file gives a report or a refusal, and never a crash" (
  input: Input,
  position: u16,
  new_byte: u8?,
) with scenarios {
  file = match input {
    :survey => example_survey
    :limits => example_limits
    :mileposts => example_mileposts
  }

  with_tool(() => {
    write_file("{input.name}.csv", damaged(file, position, new_byte))
    expect_report_or_refusal(run_with("--start 12.45 --section West --direction up --spacing 10"))
  })
}

test "a damaged curves file gives a report or a refusal too" (position: u16, new_byte: u8?)
    with scenarios {
  with_tool(() => {
    write_file("curves.csv", damaged(example_curves, position, new_byte))
    expect_report_or_refusal(
      run_with("--start 12.45 --section West --direction up --spacing 10 {left_positive}")
    )
  })
}

// Runs the command on a line that was never rerouted, from milepost 10, with samples 10 ft apart.
fn run_on(samples: Str, table_rows: Str, options: Str = "--direction up") -> CommandResult {
  write_file("survey.csv", "distance_ft,gauge_in,cant_in\n{samples}")
  write_file("limits.csv", "check,length_ft,over_in,speed_mph\n{table_rows}")
  write_file("mileposts.csv", "section,from_mp,to_mp\nMain,0,100\n")
  run_with("--start 10 --spacing 10 {options}")
}

// The rows of each file, with spaces between them.
data Files {
  survey: Text = "0,56.5,0 26.4,56.5,0",
  limits: Text = "wide_gauge,,1,40 cant,,1,40 cant,,2,10 cant,,3,0",
  mileposts: Text = "Main,0,20",
  curves: Text = ",10.005,0 ,10.015,4 ,10.03,4 ,10.04,0",
}

fn run_on_files(files: Files, options: Str) -> CommandResult {
  write_files(files)
  run_with(options)
}

fn write_files(files: Files) {
  write_rows("survey.csv", "distance_ft,gauge_in,cant_in {files.survey}")
  write_rows("limits.csv", "check,length_ft,over_in,speed_mph {files.limits}")
  write_rows("mileposts.csv", "section,from_mp,to_mp {files.mileposts}")
  write_rows("curves.csv", "section,milepost,cant_in {files.curves}")
}

fn write_rows(name: Str, rows: Str) { write_file(name, "{rows.replace(" ", "\n")}\n") }

const left_positive = "--curves curves.csv --positive-rail left"

test "a bad curves file is refused with its name and line, and no report" with scenarios {
  options = "--start 12 --direction up --spacing 26.4 {left_positive}"
  files = Files {
    mileposts: "West,10,12.5 Bypass,12.48,13",
    curves: ",12.4,0 ,12.49,4 ,12.6,4 ,12.7,0",
  }

  with_tool(() => {
    expect run_on_files(files, options)
      == refused("curves.csv:3: milepost 12.4900 repeats: give its section as one of West, Bypass")
    expect run_on_files(Files { ..files, curves: "" }, options)
      == refused("curves.csv: there are no points")
  })
}

test "--curves and --positive-rail are refused without each other" with scenarios {
  (given, missing) =
    each(("--curves curves.csv", "--positive-rail"), ("--positive-rail left", "--curves"))
  with_tool(() => {
    outcome = run_on_files(Files {}, "--start 10 --direction up --spacing 26.4 {given}")
    expect outcome.exit_code == 2 and outcome.stdout == ""
    expect outcome.stderr.contains("missing {missing}")
  })
}

// The cant rises evenly from 0 at 100 ft to 3 in at 160 ft.
fn long_ramp(missing_at: Int?) -> Files {
  rows = List.filled_by(261, at => {
    cant = Inches.units(500 * (at - 100).clamp(0, 60))
    if at == missing_at { "{at},56.5," } else { "{at},56.5,{cant}" }
  })

  Files { survey: rows.join(" "), limits: "twist,62,2,0", mileposts: "Main,0,100" }
}

test "one missing cant doesn't hide a long twist without a word" with scenarios {
  expected = """
    Survey         10.0000 Main to 10.0492 Main, 260 ft, mileposts going up
    Samples        261, spaced 1 ft
    Nominal gauge  56.5 in
    Checked        62 ft twist
    NOT CHECKED    wide gauge, narrow gauge, cant (no limits in the table)

    SPEED LIMITS: none

    DEFECTS: none

    UNMEASURED: 1
    From          To            Odometer  Length  Not measured
    10.0244 Main  10.0248 Main       129    2 ft  cant, twist

    TWIST NOT FULLY CHECKED: 1
    From          To            Odometer  Length  Check
    10.0127 Main  10.0366 Main        67  126 ft  62 ft twist

    MILEPOST JUMPS: none

    """
  options = "--start 10 --direction up --spacing 1"
  with_tool(() => {
    whole = run_on_files(long_ramp(none), options).stdout
    expect whole.contains("STOP") and not whole.contains("TWIST NOT FULLY CHECKED")
    expect run_on_files(long_ramp(130), options) == CommandResult { stdout: expected }
  })
}

test "each length of twist has its own unchecked stretches, which are one if they touch"
    with scenarios {
  files = Files {
    survey: "0,56.5,0 10,56.5, 20,56.5,0 30,56.5,0 40,56.5,0 50,56.5,0 60,56.5,0 70,56.5, "
      + "80,56.5,0 90,56.5,0 100,56.5,2 110,56.5,2 120,56.5,2 130,56.5,2 140,56.5,2 150,,2 "
      + "160,56.5,2 170,56.5,2 180,56.5,2 190,56.5,2 200,56.5,2 210,56.5,2 240,56.5,2 250,56.5,2",
    limits: "twist,30,2.5,0 twist,20,1.5,25",
    mileposts: "Main,0,100",
  }

  expected = """
    Survey         10.0000 Main to 9.9527 Main, 250 ft, mileposts going down
    Samples        24, spaced 10 ft
    Nominal gauge  56.5 in
    Checked        30 ft twist, 20 ft twist
    NOT CHECKED    wide gauge, narrow gauge, cant (no limits in the table)

    SPEED LIMITS: 1
    From         To           Odometer  Length   Speed
    9.9848 Main  9.9792 Main        80   30 ft  25 mph

    DEFECTS: 1
    From         To           Odometer  Length  Defect       Worst  Worst at      Speed
    9.9848 Main  9.9792 Main        80   30 ft  20 ft twist   2 in  9.9811 Main  25 mph

    UNMEASURED: 6
    From          To            Odometer  Length  Not measured
    10.0000 Main  10.0000 Main         0    0 ft  30 ft twist, 20 ft twist
    10.0000 Main  9.9962 Main          0   20 ft  cant, twist
    9.9886 Main   9.9848 Main         60   20 ft  cant, twist
    9.9735 Main   9.9697 Main        140   20 ft  gauge
    9.9602 Main   9.9545 Main        210   30 ft  gauge, cant, twist
    9.9545 Main   9.9527 Main        240   10 ft  30 ft twist, 20 ft twist

    TWIST NOT FULLY CHECKED: 4
    From          To           Odometer  Length  Check
    10.0000 Main  9.9792 Main         0  110 ft  30 ft twist
    10.0000 Main  9.9811 Main         0  100 ft  20 ft twist
    9.9659 Main   9.9527 Main       180   70 ft  30 ft twist
    9.9640 Main   9.9527 Main       190   60 ft  20 ft twist

    MILEPOST JUMPS: none

    """
  with_tool(() => {
    expect run_on_files(files, "--start 10 --direction down --spacing 10")
      == CommandResult { stdout: expected }
  })
}

// The one length that has all its cant ends at 4 ft, and misses the bump.
test "unchecked twist stops at the ends of the survey" with scenarios {
  files = Files {
    survey: "0,56.5,0 1,56.5,3 2,56.5,0 3,56.5,0 4,56.5,0 5,56.5,",
    limits: "twist,4,1,10",
    mileposts: "Main,0,100",
  }

  expected = """
    Survey         10.0000 Main to 10.0009 Main, 5 ft, mileposts going up
    Samples        6, spaced 1 ft
    Nominal gauge  56.5 in
    Checked        4 ft twist
    NOT CHECKED    wide gauge, narrow gauge, cant (no limits in the table)

    SPEED LIMITS: none

    DEFECTS: none

    UNMEASURED: 1
    From          To            Odometer  Length  Not measured
    10.0008 Main  10.0009 Main         4    1 ft  cant, twist

    TWIST NOT FULLY CHECKED: 1
    From          To            Odometer  Length  Check
    10.0000 Main  10.0009 Main         0    5 ft  4 ft twist

    MILEPOST JUMPS: none

    """
  with_tool(() => {
    expect run_on_files(files, "--start 10 --direction up --spacing 1")
      == CommandResult { stdout: expected }
  })
}

// C has mileposts of A's, and none of B's. D only shares an end with B.
test "a jump back to the mileposts of any earlier section is called a repeat" with scenarios {
  files = Files {
    survey: "0,56.5,0 264,56.5,0 528,56.5,0 792,56.5,0 1056,56.5,0",
    limits: "wide_gauge,,1.5,0",
    mileposts: "A,0,10 B,20,20.05 C,9.9,9.95 D,19,20",
  }

  expected = """
    Survey         19.0500 D to 9.9500 A, 1056 ft, mileposts going down
    Samples        5, spaced 264 ft
    Nominal gauge  56.5 in
    Checked        wide gauge
    NOT CHECKED    narrow gauge, cant, twist (no limits in the table)

    SPEED LIMITS: none

    DEFECTS: none

    UNMEASURED: none

    MILEPOST JUMPS: 3
    At         Becomes    Odometer  Numbers
    19.0000 D  9.9500 C        264  jump
    9.9000 C   20.0500 B       528  repeat
    20.0000 B  10.0000 A       792  jump

    """
  with_tool(() => {
    expect run_on_files(files, "--start 19.05 --direction down --spacing 264 --section D")
      == CommandResult { stdout: expected }
  })
}
