// The report's heading, defects and speed limits, on track with no curves.
import server/scenarios { CommandResult }
import ./command { Files, example, example_options, run, usual }

const example_report: [u8] = embed "../../example/report.txt"

test "the example gives its report" with scenarios {
  expect run(example, example_options) == CommandResult { stdout: example_report.utf8_lossy() }
}

test "good track gives a report that says what was and wasn't checked" with scenarios {
  files = Files { ..example, survey: :rows("0,36,9 528,37,0"), limits: :rows("wide_gauge,,1,10") }

  expected = """
    Survey         1.0000 West to 0.9000 West, 528 ft, mileposts going down
    Samples        2, spaced 528 ft
    Nominal gauge  36 in
    Checked        wide gauge
    NOT CHECKED    narrow gauge, cant, twist (no limits in the table)

    SPEED LIMITS: none

    DEFECTS: none

    UNMEASURED: none

    MILEPOST JUMPS: none

    """
  expect run(files, "--start 1 --direction down --spacing 528 --gauge 36")
    == CommandResult { stdout: expected }
}

test "a speed of 0 is shown as STOP" with scenarios {
  files = Files { ..example, survey: :rows("0,55.9,0") }
  expect run(files, usual).stdout.contains("0 ft  narrow gauge  55.9 in  10.0000 West   STOP\n")
}

// The cant changes by 3 inches in 25 ft, from a sample to halfway between two others.
test "twisted track is found whichever way the car ran over it" with scenarios {
  track = each("3 0 0 0 0 0", "0 0 0 0 1.5 0 -1.5 -1.5 0 0 0 0").words().list()
  cants = if each(false, true) { track.reversed() } else { track }
  rows = List.filled_by(cants.size, at => "{10 * at},56.5,{cants[at]}")
  files = Files { survey: :rows(rows.join(" ")), limits: :rows("twist,25,2.5,0") }
  report = run(files, usual).stdout
  expect report.contains("DEFECTS: 1\n") and report.contains("25 ft twist   3 in")
  expect report.contains("SPEED LIMITS: 1\n") and report.contains("ft   STOP\n")
}

test "a twist between samples is rounded up, so one just over its limit is found" with scenarios {
  files = Files {
    survey: :rows("0,56.5,0 3,56.5,0 6,56.5,1 9,56.5,2 12,56.5,2"),
    limits: :rows("twist,4,1.3333,10"),
  }

  expected = """
    Survey         10.0000 Main to 10.0023 Main, 12 ft, mileposts going up
    Samples        5, spaced 3 ft
    Nominal gauge  56.5 in
    Checked        4 ft twist
    NOT CHECKED    wide gauge, narrow gauge, cant (no limits in the table)

    SPEED LIMITS: 1
    From          To            Odometer  Length   Speed
    10.0006 Main  10.0017 Main         3    6 ft  10 mph

    DEFECTS: 1
    From          To            Odometer  Length  Defect          Worst  Worst at       Speed
    10.0006 Main  10.0017 Main         3    6 ft  4 ft twist  1.3334 in  10.0013 Main  10 mph

    UNMEASURED: none

    MILEPOST JUMPS: none

    """
  expect run(files, "--start 10 --direction up --spacing 3") == CommandResult { stdout: expected }
}
