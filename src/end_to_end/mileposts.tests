// Laying the survey on a line whose mileposts jump or repeat.
import server/scenarios { CommandResult }
import ./command { Files, example, refused, run }

test "a start that could be two places is refused" with scenarios {
  expect run(example, "--start 12.45 --direction up --spacing 10")
    == refused("milepost 12.4500 repeats: give --section as one of West, Bypass")
}

// C has mileposts of A's, and none of B's. D only shares an end with B.
test "a jump back to the mileposts of any earlier section is called a repeat" with scenarios {
  files = Files {
    survey: :rows("0,56.5,0 264,56.5,0 528,56.5,0 792,56.5,0 1056,56.5,0"),
    limits: :rows("wide_gauge,,1.5,0"),
    mileposts: :rows("A,0,10 B,20,20.05 C,9.9,9.95 D,19,20"),
  }

  expected = """
    Survey         19.0500 D to 9.9500 A, 1056 ft, mileposts going down
    Samples        5, spaced 264 ft
    Nominal gauge  56.5 in
    Checked        wide gauge
    NOT CHECKED    narrow gauge, cant, twist (no limits in the table)

    SPEED LIMITS: none

    DEFECTS: none

    UNMEASURED: none

    MILEPOST JUMPS: 3
    At         Becomes    Odometer  Numbers
    19.0000 D  9.9500 C        264  jump
    9.9000 C   20.0500 B       528  repeat
    20.0000 B  10.0000 A       792  jump

    """
  expect run(files, "--start 19.05 --direction down --spacing 264 --section D")
    == CommandResult { stdout: expected }
}

test "a car can go down across a jump, and on to mileposts below 0" with scenarios {
  files = Files {
    survey: :rows("0,56.5,0 26.4,57.6,0 52.8,56.5,0 79.2,55.9,0 105.6,56.5,0"),
    limits: :rows("wide_gauge,,1,40 narrow_gauge,,0.5,0"),
    mileposts: :rows("Yard,-1,-0.01 Lead,-0.01,0 Main,5,6"),
  }

  expected = """
    Survey         5.0050 Main to -0.0150 Yard, 105.6 ft, mileposts going down
    Samples        5, spaced 26.4 ft
    Nominal gauge  56.5 in
    Checked        wide gauge, narrow gauge
    NOT CHECKED    cant, twist (no limits in the table)

    SPEED LIMITS: 2
    From          To            Odometer  Length   Speed
    0.0000 Lead   0.0000 Lead       26.4    0 ft  40 mph
    -0.0100 Yard  -0.0100 Yard      79.2    0 ft    STOP

    DEFECTS: 2
    From          To            Odometer  Length  Defect          Worst  Worst at       Speed
    0.0000 Lead   0.0000 Lead       26.4    0 ft  wide gauge    57.6 in  0.0000 Lead   40 mph
    -0.0100 Yard  -0.0100 Yard      79.2    0 ft  narrow gauge  55.9 in  -0.0100 Yard    STOP

    UNMEASURED: none

    MILEPOST JUMPS: 1
    At           Becomes      Odometer  Numbers
    5.0000 Main  0.0000 Lead      26.4  jump

    """
  expect run(files, "--start 5.005 --direction down --spacing 26.4 --section Main")
    == CommandResult { stdout: expected }
}

test "a start in the middle of repeated mileposts is refused without --section" with scenarios {
  files = Files {
    survey: :rows("0,56.5,0 10,58,0"),
    limits: :rows("wide_gauge,,1,40"),
    mileposts: :rows("West,10,12.5 Bypass,12.45,13"),
  }

  expect run(files, "--start 12.47 --direction up --spacing 10")
    == refused("milepost 12.4700 repeats: give --section as one of West, Bypass")
}

test "a survey that runs just off the end of the line is refused" with scenarios {
  files = Files {
    survey: :rows("0,56.5,0 52.801,58,0"),
    limits: :rows("wide_gauge,,1,40"),
    mileposts: :rows("West,10,12.5 Bypass,12.45,13"),
  }

  expect run(files, "--start 12.99 --direction up --spacing 52.8") == refused(
    "the survey is 52.801 ft long, but the line ends 52.8 ft up from its start: check --start, "
      + "--direction and the mileposts file"
  )
}
