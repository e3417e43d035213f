// Total cant, and cant on curves.
import server/scenarios { CommandResult }
import ./command { Files, left_positive, right_positive, run, usual }

test "total cant is measured from level, on either rail, with no curves" with scenarios {
  files = Files {
    survey: :rows("0,56.5,0 10,56.5,-6.5 20,56.5,-7.25 30,56.5,7 40,56.5,0"),
    limits: :rows("total_cant,,6.5,25 total_cant,,7,0"),
  }

  expected = """
    Survey         10.0000 Main to 10.0076 Main, 40 ft, mileposts going up
    Samples        5, spaced 10 ft
    Nominal gauge  56.5 in
    Checked        total cant
    NOT CHECKED    wide gauge, narrow gauge, cant, twist (no limits in the table)

    SPEED LIMITS: 1
    From          To            Odometer  Length  Speed
    10.0038 Main  10.0057 Main        20   10 ft   STOP

    DEFECTS: 1
    From          To            Odometer  Length  Defect         Worst  Worst at      Speed
    10.0038 Main  10.0057 Main        20   10 ft  total cant  -7.25 in  10.0038 Main   STOP

    UNMEASURED: none

    MILEPOST JUMPS: none

    """
  expect run(files, usual) == CommandResult { stdout: expected }
}

test "cant on a curve is measured from its design" with scenarios {
  files = Files {
    survey: :rows(
      "0,56.5,0 26.4,56.5,0 52.8,56.5,2 79.2,56.5,4 105.6,56.5,2.5 "
        + "132,57.75,3 158.4,56.5,4 184.8,56.5,2 211.2,56.5,0 237.6,56.5,1.25 264,56.5,0"
    ),
  }

  expected = """
    Survey         10.0000 Main to 10.0500 Main, 264 ft, mileposts going up
    Samples        11, spaced 26.4 ft
    Nominal gauge  56.5 in
    Curve points   4, left rail positive
    Checked        wide gauge, cant
    NOT CHECKED    narrow gauge, total cant, twist (no limits in the table)

    SPEED LIMITS: 3
    From          To            Odometer  Length   Speed
    10.0200 Main  10.0200 Main     105.6    0 ft  40 mph
    10.0250 Main  10.0250 Main       132    0 ft  40 mph
    10.0450 Main  10.0450 Main     237.6    0 ft  40 mph

    DEFECTS: 3
    From          To            Odometer  Length  Defect         Worst  Design  Worst at       Speed
    10.0200 Main  10.0200 Main     105.6    0 ft  cant          2.5 in    4 in  10.0200 Main  40 mph
    10.0250 Main  10.0250 Main       132    0 ft  wide gauge  57.75 in       -  10.0250 Main  40 mph
    10.0450 Main  10.0450 Main     237.6    0 ft  cant         1.25 in    0 in  10.0450 Main  40 mph

    UNMEASURED: none

    MILEPOST JUMPS: none

    """
  expect run(files, "--start 10 --direction up --spacing 26.4 {left_positive}")
    == CommandResult { stdout: expected }
}

test "a car that goes down finds the same defects on a curve" with scenarios {
  files = Files {
    survey: :rows(
      "0,56.5,0 26.4,56.5,-1.25 52.8,56.5,0 79.2,56.5,-2 105.6,56.5,-4 "
        + "132,57.75,-3 158.4,56.5,-2.5 184.8,56.5,-4 211.2,56.5,-2 237.6,56.5,0 264,56.5,0"
    ),
  }

  expected = """
    Survey         10.0500 Main to 10.0000 Main, 264 ft, mileposts going down
    Samples        11, spaced 26.4 ft
    Nominal gauge  56.5 in
    Curve points   4, left rail positive
    Checked        wide gauge, cant
    NOT CHECKED    narrow gauge, total cant, twist (no limits in the table)

    SPEED LIMITS: 3
    From          To            Odometer  Length   Speed
    10.0450 Main  10.0450 Main      26.4    0 ft  40 mph
    10.0250 Main  10.0250 Main       132    0 ft  40 mph
    10.0200 Main  10.0200 Main     158.4    0 ft  40 mph

    DEFECTS: 3
    From          To            Odometer  Length  Defect         Worst  Design  Worst at       Speed
    10.0450 Main  10.0450 Main      26.4    0 ft  cant        -1.25 in    0 in  10.0450 Main  40 mph
    10.0250 Main  10.0250 Main       132    0 ft  wide gauge  57.75 in       -  10.0250 Main  40 mph
    10.0200 Main  10.0200 Main     158.4    0 ft  cant         -2.5 in   -4 in  10.0200 Main  40 mph

    UNMEASURED: none

    MILEPOST JUMPS: none

    """
  expect run(files, "--start 10.05 --direction down --spacing 26.4 {left_positive}")
    == CommandResult { stdout: expected }
}

test "total cant and twist are measured without the design, on a reverse curve" with scenarios {
  files = Files {
    survey: :rows(
      "0,56.5,-7 26.4,56.5,-6 52.8,56.5,-3 79.2,56.5,0 "
        + "105.6,56.5,1.5 132,56.5,3 158.4,56.5,-0.5 184.8,56.5,3"
    ),
    limits: :rows("cant,,1,40 cant,,3,0 total_cant,,6.5,25 twist,26.4,2.5,10"),
    curves: :rows(
      "Main,9.5,0 Main,9.6,6 Main,10.005,6 "
        + "Main,10.015,0 Main,10.025,-3 Main,10.5,-3 Main,10.6,0"
    ),
  }

  expected = """
    Survey         10.0000 Main to 10.0350 Main, 184.8 ft, mileposts going up
    Samples        8, spaced 26.4 ft
    Nominal gauge  56.5 in
    Curve points   7, right rail positive
    Checked        cant, total cant, 26.4 ft twist
    NOT CHECKED    wide gauge, narrow gauge (no limits in the table)

    SPEED LIMITS: 5
    From          To            Odometer   Length   Speed
    10.0000 Main  10.0000 Main         0     0 ft  25 mph
    10.0050 Main  10.0150 Main      26.4  52.8 ft  10 mph
    10.0250 Main  10.0300 Main       132  26.4 ft  10 mph
    10.0300 Main  10.0300 Main     158.4     0 ft    STOP
    10.0300 Main  10.0350 Main     158.4  26.4 ft  10 mph

    DEFECTS: 4
    From          To            Odometer   Length  Defect           Worst  Design  Worst at       Speed
    10.0000 Main  10.0000 Main         0     0 ft  total cant       -7 in       -  10.0000 Main  25 mph
    10.0050 Main  10.0150 Main      26.4  52.8 ft  26.4 ft twist     3 in       -  10.0100 Main  10 mph
    10.0250 Main  10.0350 Main       132  52.8 ft  26.4 ft twist   3.5 in       -  10.0300 Main  10 mph
    10.0300 Main  10.0300 Main     158.4     0 ft  cant           -0.5 in    3 in  10.0300 Main    STOP

    UNMEASURED: none

    MILEPOST JUMPS: none

    """
  expect run(files, "--start 10 --direction up --spacing 26.4 {right_positive}")
    == CommandResult { stdout: expected }
}

test "a ramp runs across repeated mileposts, and doesn't split a defect" with scenarios {
  files = Files {
    survey: :rows(
      "0,56.5,0 26.4,56.5,0 52.8,56.5,0 79.2,56.5,1 "
        + "105.6,56.5,3.25 132,56.5,1.5 158.4,56.5,5.25 184.8,56.5,4 211.2,56.5,4"
    ),
    mileposts: :rows("West,10,12.5 Bypass,12.48,13"),
    curves: :rows("West,12.49,0 bypass,12.49,4 ,12.6,4 ,12.7,0"),
  }

  expected = """
    Survey         12.4800 West to 12.5000 Bypass, 211.2 ft, mileposts going up
    Samples        9, spaced 26.4 ft
    Nominal gauge  56.5 in
    Curve points   4, left rail positive
    Checked        wide gauge, cant
    NOT CHECKED    narrow gauge, total cant, twist (no limits in the table)

    SPEED LIMITS: 1
    From            To              Odometer   Length   Speed
    12.4800 Bypass  12.4900 Bypass     105.6  52.8 ft  40 mph

    DEFECTS: 1
    From            To              Odometer   Length  Defect   Worst  Design  Worst at         Speed
    12.4800 Bypass  12.4900 Bypass     105.6  52.8 ft  cant    1.5 in    3 in  12.4850 Bypass  40 mph

    UNMEASURED: none

    MILEPOST JUMPS: 1
    At            Becomes         Odometer  Numbers
    12.5000 West  12.4800 Bypass     105.6  repeat

    """
  expect run(files, "--start 12.48 --direction up --spacing 26.4 --section West {left_positive}")
    == CommandResult { stdout: expected }
}

test "the design is rounded with halves away from zero, and missing cant splits a defect"
    with scenarios {
  files = Files {
    survey: :rows(
      "500,56.5,-2.0001 513.2,56.5,-1.7502 526.4,56.5,0.5 "
        + "539.6,56.5, 552.8,56.5,-1.2501 566,56.5,0"
    ),
    limits: :rows("cant,,1,40 total_cant,,7,0"),
    curves: :rows(",10,0 ,10.01,-1.0001 ,10.02,0"),
  }

  expected = """
    Survey         10.0100 Main to 9.9975 Main, 66 ft, mileposts going down
    Samples        6, spaced 13.2 ft
    Nominal gauge  56.5 in
    Curve points   3, right rail positive
    Checked        cant, total cant
    NOT CHECKED    wide gauge, narrow gauge, twist (no limits in the table)

    SPEED LIMITS: 2
    From          To            Odometer   Length   Speed
    10.0075 Main  10.0050 Main     513.2  13.2 ft  40 mph
    10.0000 Main  10.0000 Main     552.8     0 ft  40 mph

    DEFECTS: 2
    From          To            Odometer   Length  Defect       Worst      Design  Worst at       Speed
    10.0075 Main  10.0050 Main     513.2  13.2 ft  cant    -1.7502 in  -0.7501 in  10.0075 Main  40 mph
    10.0000 Main  10.0000 Main     552.8     0 ft  cant    -1.2501 in        0 in  10.0000 Main  40 mph

    UNMEASURED: 1
    From          To            Odometer   Length  Not measured
    10.0050 Main  10.0000 Main     526.4  26.4 ft  cant, twist

    MILEPOST JUMPS: none

    """
  expect run(files, "--start 10.01 --direction down --spacing 13.2 {right_positive}")
    == CommandResult { stdout: expected }
}
