// Laying the survey on a line whose mileposts jump or repeat.
import server/scenarios { CommandResult }
import ./command { Files, example, refused, run }

test "a start that could be two places is refused" with scenarios {
  expect run(example, "--start 12.45 --direction up --spacing 10")
    == refused("milepost 12.4500 repeats: give --section as one of West, Bypass")
}

// C has mileposts of A's, and none of B's. D only shares an end with B.
test "a jump back to the mileposts of any earlier section is called a repeat" with scenarios {
  files = Files {
    survey: :rows("0,56.5,0 264,56.5,0 528,56.5,0 792,56.5,0 1056,56.5,0"),
    limits: :rows("wide_gauge,,1.5,0"),
    mileposts: :rows("A,0,10 B,20,20.05 C,9.9,9.95 D,19,20"),
  }

  expected = """
    Survey         19.0500 D to 9.9500 A, 1056 ft, mileposts going down
    Samples        5, spaced 264 ft
    Nominal gauge  56.5 in
    Checked        wide gauge
    NOT CHECKED    narrow gauge, cant, twist (no limits in the table)

    SPEED LIMITS: none

    DEFECTS: none

    UNMEASURED: none

    MILEPOST JUMPS: 3
    At         Becomes    Odometer  Numbers
    19.0000 D  9.9500 C        264  jump
    9.9000 C   20.0500 B       528  repeat
    20.0000 B  10.0000 A       792  jump

    """
  expect run(files, "--start 19.05 --direction down --spacing 264 --section D")
    == CommandResult { stdout: expected }
}
