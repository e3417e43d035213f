// The warnings at the end of the report's heading, in the order that they are given.
import server/scenarios { CommandResult }
import ../units { Feet, Length }
import ./command { Contents, Files, example, left_positive, run, usual }

test "the report warns of a spacing that would hide missing rows" with scenarios {
  expect run(example, "--start 1 --direction up --spacing 20").stdout
    .contains("WARNING        most samples")
}

// All 3 inches of this rise could lie within 3 ft.
const sudden_rise = Contents.rows("0,56.5,0 10,56.5,0 20,56.5,3 30,56.5,3")

test "the report warns of a twist that the samples can't show" with scenarios {
  files = Files { survey: sudden_rise, limits: :rows("twist,3,1,10") }

  expected = """
    Survey         10.0000 Main to 10.0057 Main, 30 ft, mileposts going up
    Samples        4, spaced 10 ft
    Nominal gauge  56.5 in
    Checked        3 ft twist
    NOT CHECKED    wide gauge, narrow gauge, cant (no limits in the table)
    WARNING        3 ft twist is shorter than --spacing, so it may be worse than the samples show

    SPEED LIMITS: none

    DEFECTS: none

    UNMEASURED: none

    MILEPOST JUMPS: none

    """
  expect run(files, usual) == CommandResult { stdout: expected }
}

test "each short twist gets one warning, and is still checked" with scenarios {
  files = Files {
    survey: sudden_rise,
    limits: :rows("twist,5,1,25 twist,10,2,40 twist,3,1,10 twist,5,2,10"),
  }

  expected = """
    Survey         10.0000 Main to 10.0057 Main, 30 ft, mileposts going up
    Samples        4, spaced 10 ft
    Nominal gauge  56.5 in
    Checked        5 ft twist, 10 ft twist, 3 ft twist
    NOT CHECKED    wide gauge, narrow gauge, cant (no limits in the table)
    WARNING        5 ft twist is shorter than --spacing, so it may be worse than the samples show
    WARNING        3 ft twist is shorter than --spacing, so it may be worse than the samples show

    SPEED LIMITS: 1
    From          To            Odometer  Length   Speed
    10.0019 Main  10.0038 Main        10   10 ft  25 mph

    DEFECTS: 2
    From          To            Odometer  Length  Defect        Worst  Worst at       Speed
    10.0019 Main  10.0038 Main        10   10 ft  5 ft twist   1.5 in  10.0028 Main  25 mph
    10.0019 Main  10.0038 Main        10   10 ft  10 ft twist    3 in  10.0038 Main  40 mph

    UNMEASURED: none

    MILEPOST JUMPS: none

    """
  expect run(files, usual) == CommandResult { stdout: expected }
}

// How much longer than the spacing a twist is, in thousandths of a foot.
type Excess = Int where -3 <= it <= 3

// The model's spacing leaves room for just one shorter twist, and never varies.
test "the twists that are warned of are those shorter than the spacing, in the table's order" (
  spacing: Length,
  excesses: List<Excess>,
) with scenarios {
  lengths = Set.of(excesses).keys().filter_map(by => Length.of(Feet.units(spacing.units + by)))
  rows = lengths.map(length => " twist,{length},1,10").join("")
  files = Files { survey: :rows("0,56.5,0"), limits: :rows("cant,,1,10{rows}") }
  outcome = run(files, "--start 1 --direction up --spacing {spacing}")
  warned = outcome.stdout.lines().filter_map(line => {
    Feet.read((try line.strip_prefix("WARNING        ")).cut_text(" ft twist is shorter").0)
  })

  expect outcome.exit_code == 0
  expect warned == lengths.filter(length => length < spacing)
}

// The last cant was 3.9, which calls for STOP.
test "the report warns of a survey that was cut off inside its last number" with scenarios {
  files = Files {
    survey: :text("distance_ft,gauge_in,cant_in\n0,56.5,0\n10,56.5,0\n20,56.5,2\n30,56.5,3"),
    limits: :rows("cant,,3,0"),
  }

  expected = """
    Survey         10.0000 Main to 10.0057 Main, 30 ft, mileposts going up
    Samples        4, spaced 10 ft
    Nominal gauge  56.5 in
    Checked        cant
    NOT CHECKED    wide gauge, narrow gauge, twist (no limits in the table)
    WARNING        the survey doesn't end in a line break, so it may have been cut off

    SPEED LIMITS: none

    DEFECTS: none

    UNMEASURED: none

    MILEPOST JUMPS: none

    """
  expect run(files, usual) == CommandResult { stdout: expected }
}

test "CR LF is a line break, and the limits and mileposts needn't end in one" with scenarios {
  files = Files {
    survey: :text(
      "distance_ft,gauge_in,cant_in\r\n0,56.5,0\r\n10,56.5,0\r\n20,56.5,2\r\n30,56.5,3.9\r\n"
    ),
    limits: :text("check,length_ft,over_in,speed_mph\ncant,,3,0"),
    mileposts: :text("section,from_mp,to_mp\nMain,0,100"),
  }

  expected = """
    Survey         10.0000 Main to 10.0057 Main, 30 ft, mileposts going up
    Samples        4, spaced 10 ft
    Nominal gauge  56.5 in
    Checked        cant
    NOT CHECKED    wide gauge, narrow gauge, twist (no limits in the table)

    SPEED LIMITS: 1
    From          To            Odometer  Length  Speed
    10.0057 Main  10.0057 Main        30    0 ft   STOP

    DEFECTS: 1
    From          To            Odometer  Length  Defect   Worst  Worst at      Speed
    10.0057 Main  10.0057 Main        30    0 ft  cant    3.9 in  10.0057 Main   STOP

    UNMEASURED: none

    MILEPOST JUMPS: none

    """
  expect run(files, usual) == CommandResult { stdout: expected }
}

test "a survey that is cut anywhere inside a line is refused or warned of" with scenarios {
  last_columns = each(["cant_in", "0", "-3.95", "NaN"], ["cant_in,note", `0,"a, b"`, "3.9,", "1,é"])
  first_columns = ["distance_ft,gauge_in", "0,56.5", "10,", "20,58.25"]
  line_break = each("\n", "\r\n")
  var before = ""
  for at, start in first_columns {
    line = "{start},{last_columns[at]}{line_break}"
    for size in 1..line.size {
      outcome =
        run(Files { ..example, survey: :bytes(concat([before, line.bytes[..size]])) }, usual)
      if outcome.exit_code == 0 {
        expect outcome.stdout.contains("WARNING        the survey doesn't end in a line break")
      } else {
        expect outcome.exit_code == 2 and outcome.stdout == ""
      }
    }

    before += line
  }
}

const one_curve = Files {
  survey: :rows("0,56.5,0 10,56.5, 20,56.5,0"),
  limits: :rows("cant,,1,0"),
  curves: :rows("Main,9,0 Main,9.1,3 Main,9.2,3 Main,9.3,0"),
}

// The first sample is right at the last point.
test "the report warns of a curves file that stops before the survey" with scenarios {
  files = Files {
    ..one_curve,
    survey: :text("distance_ft,gauge_in,cant_in\n0,56.5,0\n10,56.5,0\n20,56.5,0"),
  }

  expected = """
    Survey         9.3000 Main to 9.3038 Main, 20 ft, mileposts going up
    Samples        3, spaced 10 ft
    Nominal gauge  56.5 in
    Curve points   4, left rail positive
    Checked        cant
    NOT CHECKED    wide gauge, narrow gauge, total cant, twist (no limits in the table)
    WARNING        the survey doesn't end in a line break, so it may have been cut off
    WARNING        no sample lies between the first and last curve points, so cant is measured from level

    SPEED LIMITS: none

    DEFECTS: none

    UNMEASURED: none

    MILEPOST JUMPS: none

    """
  expect run(files, "--start 9.3 --direction up --spacing 10 {left_positive}")
    == CommandResult { stdout: expected }
}

test "one sample just inside the curve points is enough for no warning" with scenarios {
  expected = """
    Survey         9.2999 Main to 9.3037 Main, 20 ft, mileposts going up
    Samples        3, spaced 10 ft
    Nominal gauge  56.5 in
    Curve points   4, left rail positive
    Checked        cant
    NOT CHECKED    wide gauge, narrow gauge, total cant, twist (no limits in the table)

    SPEED LIMITS: none

    DEFECTS: none

    UNMEASURED: 1
    From         To           Odometer  Length  Not measured
    9.2999 Main  9.3037 Main         0   20 ft  cant, twist

    MILEPOST JUMPS: none

    """
  expect run(one_curve, "--start 9.2999 --direction up --spacing 10 {left_positive}")
    == CommandResult { stdout: expected }
}

test "the report warns of one curve point, and of a curve that falls between two samples"
    with scenarios {
  points = each("Main,10,0", "Main,10.001,0", "Main,10,0 Main,10.0005,3 Main,10.001,0")
  outcome = run(
    Files { ..one_curve, curves: :rows(points) },
    "--start 10 --direction up --spacing 10 {left_positive}",
  )
  expect outcome.stdout.contains("WARNING        no sample lies between the first and last curve")
}

test "warnings come last in the heading, in a fixed order" with scenarios {
  files = Files {
    survey: :text("distance_ft,gauge_in,cant_in\n0,56.5,0\n2,58.1,0\n4,56.5,0\n6,56.5,0\n8,56.5,"),
    limits: :rows("wide_gauge,,1.5,0 twist,4,1,10"),
  }

  expected = """
    Survey         10.0000 Main to 9.9985 Main, 8 ft, mileposts going down
    Samples        5, spaced 10 ft
    Nominal gauge  56.5 in
    Checked        wide gauge, 4 ft twist
    NOT CHECKED    narrow gauge, cant (no limits in the table)
    WARNING        most samples are closer than --spacing, so missing rows may go unnoticed
    WARNING        4 ft twist is shorter than --spacing, so it may be worse than the samples show
    WARNING        the survey doesn't end in a line break, so it may have been cut off

    SPEED LIMITS: 1
    From         To           Odometer  Length  Speed
    9.9996 Main  9.9996 Main         2    0 ft   STOP

    DEFECTS: 1
    From         To           Odometer  Length  Defect        Worst  Worst at     Speed
    9.9996 Main  9.9996 Main         2    0 ft  wide gauge  58.1 in  9.9996 Main   STOP

    UNMEASURED: 1
    From         To           Odometer  Length  Not measured
    9.9989 Main  9.9985 Main         6    2 ft  cant, twist

    TWIST NOT FULLY CHECKED: 1
    From         To           Odometer  Length  Check
    9.9996 Main  9.9985 Main         2    6 ft  4 ft twist

    MILEPOST JUMPS: none

    """
  expect run(files, "--start 10 --direction down --spacing 10")
    == CommandResult { stdout: expected }
}
