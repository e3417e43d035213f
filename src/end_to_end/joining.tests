// Joining nearby defects with --join.
import server/scenarios { CommandResult }
import ./command { Files, left_positive, run, usual }

const noisy_gauge = Files {
  survey: :rows(
    "0,56.5,0 1,57.6,0 2,57.55,0 3,57.4,0 4,57.45,0 5,57.8,0 6,57.3,0 7,57,0 8,57.4,0 "
      + "9,57.6,0 10,56.5,0"
  ),
  limits: :rows("wide_gauge,,1,40 wide_gauge,,1.25,10 narrow_gauge,,0.5,0"),
}

test "defects that are just --join apart become one, rated by the worst of them" with scenarios {
  expected = """
    Survey         10.0000 Main to 10.0019 Main, 10 ft, mileposts going up
    Samples        11, spaced 1 ft
    Nominal gauge  56.5 in
    Joined within  3 ft
    Checked        wide gauge, narrow gauge
    NOT CHECKED    cant, twist (no limits in the table)

    SPEED LIMITS: 2
    From          To            Odometer  Length   Speed
    10.0002 Main  10.0009 Main         1    4 ft  10 mph
    10.0017 Main  10.0017 Main         9    0 ft  40 mph

    DEFECTS: 2
    From          To            Odometer  Length  Defect        Worst  Worst at       Speed
    10.0002 Main  10.0009 Main         1    4 ft  wide gauge  57.8 in  10.0009 Main  10 mph
    10.0017 Main  10.0017 Main         9    0 ft  wide gauge  57.6 in  10.0017 Main  40 mph

    UNMEASURED: none

    MILEPOST JUMPS: none

    """
  expect run(noisy_gauge, "--start 10 --direction up --spacing 1 --join 3")
    == CommandResult { stdout: expected }
}

test "defects that are a little further apart stay so, and the heading still has --join"
    with scenarios {
  expected = """
    Survey         10.0000 Main to 10.0019 Main, 10 ft, mileposts going up
    Samples        11, spaced 1 ft
    Nominal gauge  56.5 in
    Joined within  2.999 ft
    Checked        wide gauge, narrow gauge
    NOT CHECKED    cant, twist (no limits in the table)

    SPEED LIMITS: 3
    From          To            Odometer  Length   Speed
    10.0002 Main  10.0004 Main         1    1 ft  40 mph
    10.0009 Main  10.0009 Main         5    0 ft  10 mph
    10.0017 Main  10.0017 Main         9    0 ft  40 mph

    DEFECTS: 3
    From          To            Odometer  Length  Defect        Worst  Worst at       Speed
    10.0002 Main  10.0004 Main         1    1 ft  wide gauge  57.6 in  10.0002 Main  40 mph
    10.0009 Main  10.0009 Main         5    0 ft  wide gauge  57.8 in  10.0009 Main  10 mph
    10.0017 Main  10.0017 Main         9    0 ft  wide gauge  57.6 in  10.0017 Main  40 mph

    UNMEASURED: none

    MILEPOST JUMPS: none

    """
  expect run(noisy_gauge, "--start 10 --direction up --spacing 1 --join 2.999")
    == CommandResult { stdout: expected }
}

test "joining carries on along a chain, and the first of equally bad parts is given"
    with scenarios {
  files = Files {
    survey: :rows(
      "500,57.6,0 510,57.4,0 520,57.7,0 530,57.4,0 540,57.7,0 550,57.4,0 560,57.55,0 "
        + "570,56.5,0"
    ),
    limits: :rows("wide_gauge,,1,40 wide_gauge,,1.25,10 narrow_gauge,,0.5,0"),
  }

  expected = """
    Survey         10.0000 Main to 9.9867 Main, 70 ft, mileposts going down
    Samples        8, spaced 10 ft
    Nominal gauge  56.5 in
    Joined within  20 ft
    Checked        wide gauge, narrow gauge
    NOT CHECKED    cant, twist (no limits in the table)

    SPEED LIMITS: 1
    From          To           Odometer  Length   Speed
    10.0000 Main  9.9886 Main       500   60 ft  40 mph

    DEFECTS: 1
    From          To           Odometer  Length  Defect        Worst  Worst at      Speed
    10.0000 Main  9.9886 Main       500   60 ft  wide gauge  57.7 in  9.9962 Main  40 mph

    UNMEASURED: none

    MILEPOST JUMPS: none

    """
  expect run(files, "--start 10 --direction down --spacing 10 --join 20.0")
    == CommandResult { stdout: expected }
}

test "different checks aren't joined, and a lower speed holds inside a joined defect"
    with scenarios {
  files = Files {
    survey: :rows("0,56.5,0 2,57.6,1.5 4,56.5,0 6,55.9,0 8,56.5,0 10,57.7,0 12,56.5,0 14,56.5,1.5"),
    limits: :rows("wide_gauge,,1,40 wide_gauge,,1.25,10 narrow_gauge,,0.5,0 cant,,1.25,25"),
  }

  expected = """
    Survey         10.0000 Main to 10.0027 Main, 14 ft, mileposts going up
    Samples        8, spaced 2 ft
    Nominal gauge  56.5 in
    Joined within  8 ft
    Checked        wide gauge, narrow gauge, cant
    NOT CHECKED    twist (no limits in the table)

    SPEED LIMITS: 5
    From          To            Odometer  Length   Speed
    10.0004 Main  10.0004 Main         2    0 ft  25 mph
    10.0004 Main  10.0011 Main         2    4 ft  40 mph
    10.0011 Main  10.0011 Main         6    0 ft    STOP
    10.0011 Main  10.0019 Main         6    4 ft  40 mph
    10.0027 Main  10.0027 Main        14    0 ft  25 mph

    DEFECTS: 4
    From          To            Odometer  Length  Defect          Worst  Worst at       Speed
    10.0004 Main  10.0019 Main         2    8 ft  wide gauge    57.7 in  10.0019 Main  40 mph
    10.0004 Main  10.0004 Main         2    0 ft  cant           1.5 in  10.0004 Main  25 mph
    10.0011 Main  10.0011 Main         6    0 ft  narrow gauge  55.9 in  10.0011 Main    STOP
    10.0027 Main  10.0027 Main        14    0 ft  cant           1.5 in  10.0027 Main  25 mph

    UNMEASURED: none

    MILEPOST JUMPS: none

    """
  expect run(files, "--start 10 --direction up --spacing 2 --join 8")
    == CommandResult { stdout: expected }
}

test "a joined cant defect has the design of the part that is furthest from it" with scenarios {
  files = Files {
    survey: :rows(
      "0,56.5,0 26.4,56.5,3.5 52.8,56.5,4 79.2,56.5,4 105.6,56.5,2.1 132,56.5,4 "
        + "158.4,56.5,2 184.8,56.5,0 211.2,56.5,0"
    ),
    limits: :rows("cant,,1.25,40 cant,,1.75,25 total_cant,,6,10"),
    curves: :rows(",10,0 ,10.01,4 ,10.025,4 ,10.035,0"),
  }

  expected = """
    Survey         10.0000 Main to 10.0400 Main, 211.2 ft, mileposts going up
    Samples        9, spaced 26.4 ft
    Nominal gauge  56.5 in
    Curve points   4, left rail positive
    Joined within  100 ft
    Checked        cant, total cant
    NOT CHECKED    wide gauge, narrow gauge, twist (no limits in the table)

    SPEED LIMITS: 1
    From          To            Odometer   Length   Speed
    10.0050 Main  10.0200 Main      26.4  79.2 ft  25 mph

    DEFECTS: 1
    From          To            Odometer   Length  Defect   Worst  Design  Worst at       Speed
    10.0050 Main  10.0200 Main      26.4  79.2 ft  cant    2.1 in    4 in  10.0200 Main  25 mph

    UNMEASURED: none

    MILEPOST JUMPS: none

    """
  expect run(files, "--start 10 --direction up --spacing 26.4 {left_positive} --join 100")
    == CommandResult { stdout: expected }
}

test "twist defects that touch are joined, but not those of different lengths" with scenarios {
  files = Files {
    survey: :rows(
      "0,56.5,0 5,56.5,0 10,56.5,0 15,56.5,0 20,56.5,1.5 25,56.5,0 30,56.5,0 35,56.5,0 "
        + "40,56.5,-0.5 45,56.5,0 50,56.5,0 55,56.5,0 60,56.5,0 65,56.5,0 70,56.5,0 "
        + "75,56.5,0 80,56.5,0 85,56.5,0 90,56.5,1.2 95,56.5,1.2 100,56.5,1.2 105,56.5,1.2 "
        + "110,56.5,1.2"
    ),
    limits: :rows("twist,20,1,40 twist,20,1.75,10 twist,5,1.4,25"),
  }

  expected = """
    Survey         10.0000 Main to 10.0208 Main, 110 ft, mileposts going up
    Samples        23, spaced 5 ft
    Nominal gauge  56.5 in
    Joined within  0.001 ft
    Checked        20 ft twist, 5 ft twist
    NOT CHECKED    wide gauge, narrow gauge, cant (no limits in the table)

    SPEED LIMITS: 2
    From          To            Odometer  Length   Speed
    10.0000 Main  10.0076 Main         0   40 ft  10 mph
    10.0133 Main  10.0199 Main        70   35 ft  40 mph

    DEFECTS: 3
    From          To            Odometer  Length  Defect        Worst  Worst at       Speed
    10.0000 Main  10.0076 Main         0   40 ft  20 ft twist    2 in  10.0076 Main  10 mph
    10.0028 Main  10.0047 Main        15   10 ft  5 ft twist   1.5 in  10.0038 Main  25 mph
    10.0133 Main  10.0199 Main        70   35 ft  20 ft twist  1.2 in  10.0170 Main  40 mph

    UNMEASURED: none

    MILEPOST JUMPS: none

    """
  expect run(files, "--start 10 --direction up --spacing 5 --join 0.001")
    == CommandResult { stdout: expected }
}

test "defects are joined by distance traveled, across repeated mileposts" with scenarios {
  files = Files {
    survey: :rows(
      "0,56.5,0 26.4,57.6,0 52.8,56.5,0 79.2,57.8,0 105.6,56.5,0 132,56.5,0 "
        + "158.4,56.5,0 184.8,57.6,0"
    ),
    limits: :rows("wide_gauge,,1,40 wide_gauge,,1.25,10 narrow_gauge,,0.5,0"),
    mileposts: :rows("West,10,12.5 Bypass,12.49,15"),
  }

  expected = """
    Survey         12.4900 West to 12.5150 Bypass, 184.8 ft, mileposts going up
    Samples        8, spaced 26.4 ft
    Nominal gauge  56.5 in
    Joined within  60 ft
    Checked        wide gauge, narrow gauge
    NOT CHECKED    cant, twist (no limits in the table)

    SPEED LIMITS: 2
    From            To              Odometer   Length   Speed
    12.4950 West    12.4950 Bypass      26.4  52.8 ft  10 mph
    12.5150 Bypass  12.5150 Bypass     184.8     0 ft  40 mph

    DEFECTS: 2
    From            To              Odometer   Length  Defect        Worst  Worst at         Speed
    12.4950 West    12.4950 Bypass      26.4  52.8 ft  wide gauge  57.8 in  12.4950 Bypass  10 mph
    12.5150 Bypass  12.5150 Bypass     184.8     0 ft  wide gauge  57.6 in  12.5150 Bypass  40 mph

    UNMEASURED: none

    MILEPOST JUMPS: 1
    At            Becomes         Odometer  Numbers
    12.5000 West  12.4900 Bypass      52.8  repeat

    """
  expect run(files, "--start 12.49 --direction up --spacing 26.4 --section West --join 60")
    == CommandResult { stdout: expected }
}

test "the largest --join doesn't reach across missing data" with scenarios {
  files = Files {
    survey: :rows("0,57.6,0 10,56.5,0 20,57.7,0 30,,0 40,57.8,0"),
    limits: :rows("wide_gauge,,1,40"),
  }

  expected = """
    Survey         10.0000 Main to 10.0076 Main, 40 ft, mileposts going up
    Samples        5, spaced 10 ft
    Nominal gauge  56.5 in
    Joined within  1000000000 ft
    Checked        wide gauge
    NOT CHECKED    narrow gauge, cant, twist (no limits in the table)

    SPEED LIMITS: 2
    From          To            Odometer  Length   Speed
    10.0000 Main  10.0038 Main         0   20 ft  40 mph
    10.0076 Main  10.0076 Main        40    0 ft  40 mph

    DEFECTS: 2
    From          To            Odometer  Length  Defect        Worst  Worst at       Speed
    10.0000 Main  10.0038 Main         0   20 ft  wide gauge  57.7 in  10.0038 Main  40 mph
    10.0076 Main  10.0076 Main        40    0 ft  wide gauge  57.8 in  10.0076 Main  40 mph

    UNMEASURED: 1
    From          To            Odometer  Length  Not measured
    10.0038 Main  10.0076 Main        20   20 ft  gauge

    MILEPOST JUMPS: none

    """
  expect run(files, "{usual} --join 1000000000") == CommandResult { stdout: expected }
}

test "--join is refused for a number that --spacing doesn't take" with scenarios {
  feet = each("0", "-1", "0.0001", "1000000000.001", "3ft", "NaN", "")
  outcome = run(noisy_gauge, "--start 10 --direction up --spacing 1 --join {feet}")
  expect outcome.exit_code == 2 and outcome.stdout == ""
  expect outcome.stderr.lines()[0].contains("--join")
}

test "only its own sensor's missing data keeps a defect from being joined" with scenarios {
  files = Files {
    survey: :rows("0,57.6,1.5 10,56.5, 20,57.8,1.5 30,,0 40,57.6,2"),
    limits: :rows("wide_gauge,,1,40 wide_gauge,,1.25,10 cant,,1.25,25"),
  }

  expected = """
    Survey         10.0000 Main to 10.0076 Main, 40 ft, mileposts going up
    Samples        5, spaced 10 ft
    Nominal gauge  56.5 in
    Joined within  100 ft
    Checked        wide gauge, cant
    NOT CHECKED    narrow gauge, twist (no limits in the table)

    SPEED LIMITS: 2
    From          To            Odometer  Length   Speed
    10.0000 Main  10.0038 Main         0   20 ft  10 mph
    10.0038 Main  10.0076 Main        20   20 ft  25 mph

    DEFECTS: 4
    From          To            Odometer  Length  Defect        Worst  Worst at       Speed
    10.0000 Main  10.0038 Main         0   20 ft  wide gauge  57.8 in  10.0038 Main  10 mph
    10.0000 Main  10.0000 Main         0    0 ft  cant         1.5 in  10.0000 Main  25 mph
    10.0038 Main  10.0076 Main        20   20 ft  cant           2 in  10.0076 Main  25 mph
    10.0076 Main  10.0076 Main        40    0 ft  wide gauge  57.6 in  10.0076 Main  40 mph

    UNMEASURED: 2
    From          To            Odometer  Length  Not measured
    10.0000 Main  10.0038 Main         0   20 ft  cant, twist
    10.0038 Main  10.0076 Main        20   20 ft  gauge

    MILEPOST JUMPS: none

    """
  expect run(files, "{usual} --join 100") == CommandResult { stdout: expected }
}
