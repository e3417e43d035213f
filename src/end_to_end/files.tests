// How the command reads its files, and refuses those that are wrong or damaged.
import server/scenarios { CommandResult }
import ./command { Contents, Files, example, example_options, left_positive, refused, run, usual }

test "a bad file is refused with its name and line, and no report" with scenarios {
  var files = Files { survey: :rows("0,56.5,0 0,58,0") }
  expect run(files, usual)
    == refused(`survey.csv:3: distance_ft is "0", but must be more than the 0 before it`)
  files.mileposts = :text("")
  expect run(files, usual) == refused("mileposts.csv: the header has no column named section")
  files.limits = :missing
  expect run(files, usual) == refused("limits.csv: no such file or folder")
}

test "a bad curves file is refused with its name and line, and no report" with scenarios {
  options = "--start 12 --direction up --spacing 26.4 {left_positive}"
  files = Files {
    mileposts: :rows("West,10,12.5 Bypass,12.48,13"),
    curves: :rows(",12.4,0 ,12.49,4 ,12.6,4 ,12.7,0"),
  }

  expect run(files, options)
    == refused("curves.csv:3: milepost 12.4900 repeats: give its section as one of West, Bypass")
  expect run(Files { ..files, curves: :rows("") }, options)
    == refused("curves.csv: there are no points")
}

// To CSV, all that lies between the two marks is one quoted cell.
test "ditto marks in a column of notes don't hide the row that says to stop" with scenarios {
  table_with_notes = """
    check,length_ft,over_in,speed_mph,note
    wide_gauge,,1,60,Rule 53
    wide_gauge,,1.25,25,"
    wide_gauge,,1.5,0,"
    """
  files = Files { survey: :rows("0,58.5,0"), limits: :text(table_with_notes) }
  expect run(files, usual) == refused(
    "limits.csv:3: a quote isn't closed on this line, which could hide the rows after it"
  )
}

fn refused_for_lone_cr(place: Str) -> CommandResult {
  refused("{place}: a CR isn't followed by an LF")
}

test "ditto marks with only a CR between them don't hide a limit or a sample" with scenarios {
  hidden_limit = Files {
    survey: :rows("0,58.5,0 10,58.5,0"),
    limits: :text(
      "check,length_ft,over_in,speed_mph,note\nwide_gauge,,1,25,\"\rwide_gauge,,1.5,0,\"\n"
    ),
  }

  expect run(hidden_limit, usual) == refused_for_lone_cr("limits.csv:2")

  hidden_sample = Files {
    survey: :text(
      "distance_ft,gauge_in,cant_in,note\r\n0,56.5,0,\"fine\"\r\n"
        + "10,56.5,0,\"\r15,58.5,0,\"\r\n20,56.5,0,\r\n"
    ),
    limits: :rows("wide_gauge,,1.5,0"),
  }

  expect run(hidden_sample, usual) == refused_for_lone_cr("survey.csv:3")
}

test "ditto marks with only a CR between them don't hide a section or a curve point"
    with scenarios {
  options = "{usual} {left_positive}"
  hidden_section = Files {
    mileposts: :text("section,from_mp,to_mp,note\nMain,0,20,\"\rSpur,5,6,\"\n"),
  }

  expect run(hidden_section, options) == refused_for_lone_cr("mileposts.csv:2")

  hidden_point = Files { curves: :text("section,milepost,cant_in,note\n,0,0,\"\r,1,4,\"\n,2,0,\n") }
  expect run(hidden_point, options) == refused_for_lone_cr("curves.csv:2")
}

// Changes one byte of a file, or cuts it off there.
fn damaged(file: [u8], position: u16, new_byte: u8?) -> Contents {
  var bytes = copy file
  at = Int(position) % bytes.size
  if new_byte is some(byte) { bytes[at] = byte } else { bytes.truncate(at) }
  :bytes(bytes)
}

fn expect_report_or_refusal(outcome: CommandResult) {
  if outcome.exit_code == 0 {
    expect outcome.stdout.contains("MILEPOST JUMPS") and outcome.stderr == ""
  } else {
    expect outcome.exit_code == 2 and outcome.stdout == "" and outcome.stderr.lines().size == 1
  }
}

type Input = survey | limits | mileposts

test "a damaged file gives a report or a refusal, and never a crash" (
  input: Input,
  position: u16,
  new_byte: u8?,
) with scenarios {
  var files = example
  match input {
    :survey => files.survey = damaged(command.example_survey, position, new_byte)
    :limits => files.limits = damaged(command.example_limits, position, new_byte)
    :mileposts => files.mileposts = damaged(command.example_mileposts, position, new_byte)
  }

  expect_report_or_refusal(run(files, example_options))
}

const example_curves: [u8] = embed "../../example/curved/curves.csv"

test "a damaged curves file gives a report or a refusal, and never a crash" (
  position: u16,
  new_byte: u8?,
) with scenarios {
  files = Files { ..example, curves: damaged(example_curves, position, new_byte) }
  expect_report_or_refusal(run(files, "{example_options} {left_positive}"))
}

test "a spreadsheet's survey is read, and only LF or CR LF ends one of its lines" with scenarios {
  files = Files {
    survey: :text(
      "\u{feff}Cant_in,note, GAUGE_IN ,distance_ft\r\n0,,56.5,0\r\n"
        + "0,\"worn, 1\"\" out\",57.75,10\r\n1.5,\"a\u{2028}b\u{c}c\u{85}d\",NA,20\r\n"
        + "NaN,,57.6,30\r\n0,,56.5,40\r\n"
    ),
    limits: :rows("wide_gauge,,1,40 cant,,1.25,25"),
  }

  expected = """
    Survey         10.0000 Main to 10.0076 Main, 40 ft, mileposts going up
    Samples        5, spaced 10 ft
    Nominal gauge  56.5 in
    Checked        wide gauge, cant
    NOT CHECKED    narrow gauge, twist (no limits in the table)

    SPEED LIMITS: 3
    From          To            Odometer  Length   Speed
    10.0019 Main  10.0019 Main        10    0 ft  40 mph
    10.0038 Main  10.0038 Main        20    0 ft  25 mph
    10.0057 Main  10.0057 Main        30    0 ft  40 mph

    DEFECTS: 3
    From          To            Odometer  Length  Defect         Worst  Worst at       Speed
    10.0019 Main  10.0019 Main        10    0 ft  wide gauge  57.75 in  10.0019 Main  40 mph
    10.0038 Main  10.0038 Main        20    0 ft  cant          1.5 in  10.0038 Main  25 mph
    10.0057 Main  10.0057 Main        30    0 ft  wide gauge   57.6 in  10.0057 Main  40 mph

    UNMEASURED: 2
    From          To            Odometer  Length  Not measured
    10.0019 Main  10.0057 Main        10   20 ft  gauge
    10.0038 Main  10.0076 Main        20   20 ft  cant, twist

    MILEPOST JUMPS: none

    """
  expect run(files, usual) == CommandResult { stdout: expected }
}
