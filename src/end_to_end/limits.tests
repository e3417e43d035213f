// Which tables of limits the command refuses.
import server/scenarios { CommandResult }
import ../units { Gauge, Inches }
import ./command { Files, refused, run, usual }

fn refused_as_whole_gauge(line: Int, over: Str, nominal: Str) -> CommandResult {
  refused(
    "limits.csv:{line}: over_in is \"{over}\", but must be less than half the nominal gauge of "
      + "{nominal} in, since it is measured from the nominal gauge"
  )
}

test "a gauge limit that was typed as a whole gauge is refused" with scenarios {
  files = Files { survey: :rows("0,56.5,0 10,58.4,0 20,58.6,0 30,56.5,0") }
  expect run(Files { ..files, limits: :rows("wide_gauge,,57.5,40 wide_gauge,,58,0") }, usual)
    == refused_as_whole_gauge(2, "57.5", "56.5")

  // The second row also conflicts with the first, but that isn't what is wrong with it.
  expect run(Files { ..files, limits: :rows("wide_gauge,,1,25 wide_gauge,,57.5,40") }, usual)
    == refused_as_whole_gauge(3, "57.5", "56.5")
}

test "a gauge limit has to be less than half of --gauge, and no other limit does" with scenarios {
  options = "{usual} --gauge 36"
  half = Files {
    survey: :rows("0,36,0 10,35.2,0"),
    limits: :rows("wide_gauge,,1,25 narrow_gauge,,18,0"),
  }

  expect run(half, options) == refused_as_whole_gauge(3, "18", "36")

  under_half = Files {
    survey: :rows("0,36,0 10,37.2,0 20,36,0"),
    limits: :rows("wide_gauge,,1,25 wide_gauge,,17.9999,0 cant,,30,0 twist,10,30,0"),
  }

  expected = """
    Survey         10.0000 Main to 10.0038 Main, 20 ft, mileposts going up
    Samples        3, spaced 10 ft
    Nominal gauge  36 in
    Checked        wide gauge, cant, 10 ft twist
    NOT CHECKED    narrow gauge (no limits in the table)

    SPEED LIMITS: 1
    From          To            Odometer  Length   Speed
    10.0019 Main  10.0019 Main        10    0 ft  25 mph

    DEFECTS: 1
    From          To            Odometer  Length  Defect        Worst  Worst at       Speed
    10.0019 Main  10.0019 Main        10    0 ft  wide gauge  37.2 in  10.0019 Main  25 mph

    UNMEASURED: none

    MILEPOST JUMPS: none

    """
  expect run(under_half, options) == CommandResult { stdout: expected }
}

type AnyCheck = wide_gauge | narrow_gauge | cant | total_cant | twist

// Sizes of a limit, for a nominal gauge whose half may have more places than a file can give.
type Over = zero | just_under_half | half | whole | largest

fn Over.inches(self, nominal: Gauge) -> Inches {
  match self {
    :zero => 0
    :just_under_half => Inches.units(nominal.units.ceil_div(2) - 1)
    :half => Inches.units(nominal.units.ceil_div(2))
    :whole => nominal
    :largest => Inches.units(Int.max_value())
  }
}

test "a table is refused at its first gauge limit of half the nominal gauge or more" (
  nominal: Gauge,
  first: (AnyCheck, Over),
  others: List<(AnyCheck, Over)>,
) with scenarios {
  // No row is there twice, and all have one speed, so that none conflict.
  rows = Set.of(([first] + others).map(((check, over)) => (check, over.inches(nominal)))).keys()
  lines =
    rows.map(((check, over)) => "{check.name},{if check is :twist { "10" } else { "" }},{over},0")
  too_large = rows.find_where(((check, over)) => {
    check is :wide_gauge | :narrow_gauge and over > Over.just_under_half.inches(nominal)
  })

  files = Files { survey: :rows("0,56.5,0"), limits: :rows(lines.join(" ")) }
  outcome = run(files, "{usual} --gauge {nominal}")
  if too_large is some(at) {
    expect outcome == refused_as_whole_gauge(at + 2, "{rows[at].1}", units.inches_text(nominal))
  } else {
    expect outcome.exit_code == 0 and outcome.stderr == ""
  }
}

test "a table is refused at a row that gives a larger deviation a higher speed" with scenarios {
  files = Files {
    survey: :rows("0,56.5,0 10,58,0"),
    limits: :rows("wide_gauge,,1,25 cant,,1,60 wide_gauge,,1.25,40"),
  }

  expect run(files, usual) == refused(
    "limits.csv:4: this conflicts with the row that gives 25 mph for wide gauge over 1 in: each "
      + "deviation is listed once, and a larger one can't allow a higher speed"
  )
}
