// What the report says where a sensor gave no data.
import server/scenarios { CommandResult }
import ../units { Inches }
import ./command { Files, run, usual }

// The cant rises evenly from 0 at 100 ft to 3 in at 160 ft.
fn long_ramp(missing_at: Int?) -> Files {
  rows = List.filled_by(261, at => {
    cant = Inches.units(500 * (at - 100).clamp(0, 60))
    if at == missing_at { "{at},56.5," } else { "{at},56.5,{cant}" }
  })

  Files { survey: :rows(rows.join(" ")), limits: :rows("twist,62,2,0") }
}

test "one missing cant doesn't hide a long twist without a word" with scenarios {
  expected = """
    Survey         10.0000 Main to 10.0492 Main, 260 ft, mileposts going up
    Samples        261, spaced 1 ft
    Nominal gauge  56.5 in
    Checked        62 ft twist
    NOT CHECKED    wide gauge, narrow gauge, cant (no limits in the table)

    SPEED LIMITS: none

    DEFECTS: none

    UNMEASURED: 1
    From          To            Odometer  Length  Not measured
    10.0244 Main  10.0248 Main       129    2 ft  cant, twist

    TWIST NOT FULLY CHECKED: 1
    From          To            Odometer  Length  Check
    10.0127 Main  10.0366 Main        67  126 ft  62 ft twist

    MILEPOST JUMPS: none

    """
  options = "--start 10 --direction up --spacing 1"
  whole = run(long_ramp(none), options).stdout
  expect whole.contains("STOP") and not whole.contains("TWIST NOT FULLY CHECKED")
  expect run(long_ramp(130), options) == CommandResult { stdout: expected }
}

test "each length of twist has its own unchecked stretches, which are one if they touch"
    with scenarios {
  files = Files {
    survey: :rows(
      "0,56.5,0 10,56.5, 20,56.5,0 30,56.5,0 40,56.5,0 50,56.5,0 60,56.5,0 70,56.5, "
        + "80,56.5,0 90,56.5,0 100,56.5,2 110,56.5,2 120,56.5,2 130,56.5,2 140,56.5,2 150,,2 "
        + "160,56.5,2 170,56.5,2 180,56.5,2 190,56.5,2 200,56.5,2 210,56.5,2 240,56.5,2 250,56.5,2"
    ),
    limits: :rows("twist,30,2.5,0 twist,20,1.5,25"),
  }

  expected = """
    Survey         10.0000 Main to 9.9527 Main, 250 ft, mileposts going down
    Samples        24, spaced 10 ft
    Nominal gauge  56.5 in
    Checked        30 ft twist, 20 ft twist
    NOT CHECKED    wide gauge, narrow gauge, cant (no limits in the table)

    SPEED LIMITS: 1
    From         To           Odometer  Length   Speed
    9.9848 Main  9.9792 Main        80   30 ft  25 mph

    DEFECTS: 1
    From         To           Odometer  Length  Defect       Worst  Worst at      Speed
    9.9848 Main  9.9792 Main        80   30 ft  20 ft twist   2 in  9.9811 Main  25 mph

    UNMEASURED: 6
    From          To            Odometer  Length  Not measured
    10.0000 Main  10.0000 Main         0    0 ft  30 ft twist, 20 ft twist
    10.0000 Main  9.9962 Main          0   20 ft  cant, twist
    9.9886 Main   9.9848 Main         60   20 ft  cant, twist
    9.9735 Main   9.9697 Main        140   20 ft  gauge
    9.9602 Main   9.9545 Main        210   30 ft  gauge, cant, twist
    9.9545 Main   9.9527 Main        240   10 ft  30 ft twist, 20 ft twist

    TWIST NOT FULLY CHECKED: 4
    From          To           Odometer  Length  Check
    10.0000 Main  9.9792 Main         0  110 ft  30 ft twist
    10.0000 Main  9.9811 Main         0  100 ft  20 ft twist
    9.9659 Main   9.9527 Main       180   70 ft  30 ft twist
    9.9640 Main   9.9527 Main       190   60 ft  20 ft twist

    MILEPOST JUMPS: none

    """
  expect run(files, "--start 10 --direction down --spacing 10")
    == CommandResult { stdout: expected }
}

// The one length that has all its cant ends at 4 ft, and misses the bump.
test "unchecked twist stops at the ends of the survey" with scenarios {
  files = Files {
    survey: :rows("0,56.5,0 1,56.5,3 2,56.5,0 3,56.5,0 4,56.5,0 5,56.5,"),
    limits: :rows("twist,4,1,10"),
  }

  expected = """
    Survey         10.0000 Main to 10.0009 Main, 5 ft, mileposts going up
    Samples        6, spaced 1 ft
    Nominal gauge  56.5 in
    Checked        4 ft twist
    NOT CHECKED    wide gauge, narrow gauge, cant (no limits in the table)

    SPEED LIMITS: none

    DEFECTS: none

    UNMEASURED: 1
    From          To            Odometer  Length  Not measured
    10.0008 Main  10.0009 Main         4    1 ft  cant, twist

    TWIST NOT FULLY CHECKED: 1
    From          To            Odometer  Length  Check
    10.0000 Main  10.0009 Main         0    5 ft  4 ft twist

    MILEPOST JUMPS: none

    """
  expect run(files, "--start 10 --direction up --spacing 1") == CommandResult { stdout: expected }
}

test "a step of more than 1.5 times --spacing is unmeasured, and splits a defect" with scenarios {
  files = Files {
    survey: :rows("0,57.6,0 15,57.8,0 30.001,57.6,0 40,56.5,0"),
    limits: :rows("wide_gauge,,1,40 wide_gauge,,1.25,10"),
  }

  expected = """
    Survey         10.0000 Main to 10.0076 Main, 40 ft, mileposts going up
    Samples        4, spaced 10 ft
    Nominal gauge  56.5 in
    Checked        wide gauge
    NOT CHECKED    narrow gauge, cant, twist (no limits in the table)

    SPEED LIMITS: 2
    From          To            Odometer  Length   Speed
    10.0000 Main  10.0028 Main         0   15 ft  10 mph
    10.0057 Main  10.0057 Main    30.001    0 ft  40 mph

    DEFECTS: 2
    From          To            Odometer  Length  Defect        Worst  Worst at       Speed
    10.0000 Main  10.0028 Main         0   15 ft  wide gauge  57.8 in  10.0028 Main  10 mph
    10.0057 Main  10.0057 Main    30.001    0 ft  wide gauge  57.6 in  10.0057 Main  40 mph

    UNMEASURED: 1
    From          To            Odometer     Length  Not measured
    10.0028 Main  10.0057 Main        15  15.001 ft  gauge, cant, twist

    MILEPOST JUMPS: none

    """
  expect run(files, usual) == CommandResult { stdout: expected }
}
