# trackcheck

trackcheck is a command for railroad track inspectors. It reads the measurements that a measuring car took along a line, and reports where the track has defects and how fast trains may run over them.

The car takes a sample every few feet. Each sample has the distance traveled, the **gauge**, which is the spacing between the rails, and the **cant**, which is how far one rail sits above the other. **Twist** is the change in cant over a given length of track. You supply a table that turns the size of each deviation into a top speed, and a list of the line's mileposts, whose numbers may jump or repeat where the line was rerouted. Track where a sensor gave no data is reported as unmeasured, and no defect is merged across it.

## Running it
Run these from the top of the project. They build the program, and check the survey in example/, on which the car started at milepost 12.45 of the section West, went toward higher mileposts, and took a sample every 10 ft.

    stet build -o tmp/trackcheck
    tmp/trackcheck example/survey.csv --limits example/limits.csv --mileposts example/mileposts.csv \
      --start 12.45 --section West --direction up --spacing 10

```
Survey         12.4500 West to 13.0126 East, 700 ft, mileposts going up
Samples        67, spaced 10 ft
Nominal gauge  56.5 in
Checked        wide gauge, narrow gauge, cant, 20 ft twist

SPEED LIMITS: 4
From            To              Odometer  Length   Speed
12.4670 West    12.4746 West          90   40 ft  10 mph
12.4973 West    12.4530 Bypass       250   30 ft  60 mph
12.4682 Bypass  12.4720 Bypass       360   20 ft  25 mph
12.4777 Bypass  12.4795 Bypass       410   10 ft  60 mph

DEFECTS: 5
From            To              Odometer  Length  Defect         Worst  Worst at         Speed
12.4670 West    12.4746 West          90   40 ft  20 ft twist  2.25 in  12.4727 West    10 mph
12.4689 West    12.4727 West         100   20 ft  wide gauge   57.8 in  12.4708 West    25 mph
12.4973 West    12.4530 Bypass       250   30 ft  wide gauge   57.7 in  12.4992 West    60 mph
12.4682 Bypass  12.4720 Bypass       360   20 ft  wide gauge   57.9 in  12.4701 Bypass  25 mph
12.4777 Bypass  12.4795 Bypass       410   10 ft  wide gauge   57.6 in  12.4777 Bypass  60 mph

UNMEASURED: 2
From            To              Odometer  Length  Not measured
12.4720 Bypass  12.4777 Bypass       380   30 ft  gauge
12.4947 Bypass  12.5042 Bypass       500   50 ft  gauge, cant, twist

TWIST NOT FULLY CHECKED: 1
From            To              Odometer  Length  Check
12.4909 Bypass  12.5080 Bypass       480   90 ft  20 ft twist

MILEPOST JUMPS: 2
At              Becomes         Odometer  Numbers
12.5000 West    12.4500 Bypass       264  repeat
12.5200 Bypass  13.0000 East       633.6  jump
```

| Option | What it does |
|-|-|
| `--limits`, `--mileposts` | These name the table of limits and the list of mileposts. |
| `--start` | This is the milepost of the first sample. A start that could be two places, or none, is refused, and so is a survey that would run off an end of the line. |
| `--section` | This names the section that the start is on. You only need it if that milepost repeats. |
| `--direction` | This is `up` or `down`, for the way that the mileposts go as the car travels. |
| `--spacing` | This is how many feet apart the car takes its samples. A step of more than 1.5 times this is missing data. |
| `--gauge` | This is the nominal gauge, which is 56.5 inches by default. |
| `--curves`, `--positive-rail` | These give the cant that the line was built with, as "With curves" explains. Without them, all the track is taken to be level. |
| `--join` | This joins defects that are close together, as "Joining nearby defects" explains. |

The command exits with 0 after a report, whatever that found, with 2 if a file or an option is refused, and with 3 if the report couldn't be written.

## The files
A run needs a survey, a table of limits and a list of mileposts, and may have a file of curves too. All four are CSV in UTF-8 with a header, as in example/. Other columns are ignored. Each row has to be on one line, so that a stray quote can't hide a row. Only LF and CR LF end a line, and a CR that no LF follows is refused, even inside quotes. A form feed, U+0085 or U+2028 is ordinary text, so two ditto marks with just one of those between their rows make one row of them. Feet have up to 3 decimal places, and inches and mileposts up to 4.

**The survey** has `distance_ft`, `gauge_in` and `cant_in`. Distance has to increase. A reading that is empty, `NA` or `NaN` means that its sensor gave no data.

**The limits** have `check`, `length_ft`, `over_in` and `speed_mph`. A deviation of more than `over_in` limits trains to that speed, and 0 means stop. A check with no rows is reported as NOT CHECKED, though total cant is only named there in a run with `--curves`. The example's numbers are made up, and are no railroad's rules.

| `check` | The deviation |
|-|-|
| `wide_gauge`, `narrow_gauge` | It is how far the gauge is above, or below, the nominal one. |
| `cant` | It is how far the cant is from its design, above or below. Without `--curves`, the design is level. |
| `total_cant` | It is the cant, on either rail, measured from level whatever the design. Under UNMEASURED, "cant, twist" covers it. |
| `twist` | It is the change in the measured cant between the two ends of `length_ft`, even on a ramp that was meant. It isn't warp, which is the largest difference between any two points within the length, and can be more. A table may have several lengths. |

A gauge limit is measured from the nominal gauge, so where a rule book says 57.5 in on standard gauge, write 1. A table is refused if a `wide_gauge` or `narrow_gauge` row has an `over_in` of half the nominal gauge or more. **Limits typed in millimeters may go unnoticed:** 25 is read as 25 in, so bad track passes, and the check is still listed as Checked.

**The mileposts** have `section`, `from_mp` and `to_mp`. List the line's sections in their order along the track, each with its own name and with rising mileposts. Start a new one wherever the numbers jump or repeat. In the example, West's 12.5 is the same spot as Bypass's 12.45. A line that was never rerouted has one row. Names that only look alike are accepted as two names, though a crew couldn't tell them apart. That includes letters of different alphabets, such as Main with a Latin a and with a Cyrillic one, look-alike hyphens such as U+2010, and blanks that aren't spaces, such as U+2800.

## Reading the report
The heading says where the car ran, and which checks were and weren't made. The tables follow it.

- **SPEED LIMITS** is what governs: the lowest speed of the defects on each piece of track. Limits that touch share a row if their speeds are equal, and otherwise the lower holds where they meet.
- **DEFECTS** lists each run of consecutive over-limit samples, with its worst reading and the speed that this reading allows.
- Each milepost comes with its section's name, so 12.4727 West and 12.4727 Bypass can't be confused.
- Odometer is the survey's distance at the start of the row. Lengths come from it, and not from mileposts.
- A defect reaches from its first over-limit sample to its last, so one sample has a length of 0. A twist defect covers all the track that it was measured over. That adds the length of twist before its first sample, and up to a step more if the samples don't fit that length evenly. So without `--join`, two twist defects of one length can overlap.
- Twist is taken over every length that has a sample at either end. If the other end is between two samples, the cant there is taken on the straight line between them, and the twist is rounded up to 0.0001 in. A sample's twist is the worst of the lengths that end at it, or since the sample before it.
- With uneven steps between samples, the car's direction can change twist's speed limits, though they always obey the table.
- **UNMEASURED** track has no speed set, and is not known to be good. That holds even between two readings that call for STOP, so its speed is for the inspector to decide. A stretch reaches from the last reading before it to the first one after it, or to an end of the survey. The table also lists twist where the cant lasted for less than the twist's length.
- **TWIST NOT FULLY CHECKED** is track where missing cant may hide a twist. No twist is computed across missing cant, so one lost reading can hide a 62 ft twist, though only 2 ft is unmeasured. For each length of twist, each stretch of unmeasured cant is extended by that length at both ends, but not beyond the survey, and those that touch or overlap are one row. Check that twist by hand along all of the row. The rows are in order of their start, and then of the Checked line. They set no speed and don't affect `--join`. They may overlap defects, since the lengths that have all their cant are still checked. The table is left out if it has no rows.
- In **MILEPOST JUMPS**, a jump is called a repeat if the later of its two sections has mileposts in common with any earlier section. That goes by the file's order, whichever way the car ran, and sharing just an end doesn't count.

A **WARNING** at the end of the heading means that the track may be worse than the report says. It changes nothing that is found, and the exit code is still 0. They come in this order:
1. Most samples are closer than `--spacing`, so missing rows may go unnoticed. There is no warning if only half of the steps, or fewer, are that close.
2. A twist is shorter than `--spacing`. It is still checked, with the cant taken to run straight between samples. So a rise of 3 in between samples 10 ft apart counts as a 3 ft twist of 0.9 in, though it could be all 3. Each such length gets a line, in the order of the Checked line. This goes by `--spacing`, and not by the survey's real steps.
3. The survey doesn't end in a line break, so it may have been cut off. It is read as it is, since some whole files end that way too, but a last cant of 3 could have been 3.9. A survey that was cut exactly at a line's end can't be noticed, so check that the heading's Survey line reaches as far as the car ran. The other files get no such warning.
4. With `--curves`, no sample lies strictly between the first and last curve points, so all cant is measured from level. The file may have been cut off, or be for another part of the line. A file with one point always gets this. **A curves file that stops partway along the survey can't be noticed,** if it stops at a level point: the rest of the track is then taken to be level, and a curve there that has lost its cant is no defect.

## With curves
A curve is built with one rail raised. Give that design in a file with `--curves`, and cant is measured from it and not from level. You also have to give `--positive-rail`, as `left` or `right`. That is the rail that is higher when the survey's cant is positive, looking the way the car travels. Either option is refused without the other.

The curve in example/curved/curves.csv has 4 in on the left rail, and runs across a milepost jump:

```
section,milepost,cant_in
West,12.47,0
West,12.49,4
Bypass,12.46,4
Bypass,12.48,0
```

    tmp/trackcheck example/curved/survey.csv --limits example/curved/limits.csv \
      --mileposts example/mileposts.csv --start 12.46 --section West --direction up --spacing 26.4 \
      --curves example/curved/curves.csv --positive-rail left

```
Survey         12.4600 West to 12.4900 Bypass, 422.4 ft, mileposts going up
Samples        17, spaced 26.4 ft
Nominal gauge  56.5 in
Curve points   4, left rail positive
Checked        wide gauge, narrow gauge, cant, total cant, 52.8 ft twist

SPEED LIMITS: 2
From            To              Odometer   Length   Speed
12.4500 Bypass  12.4550 Bypass     211.2  26.4 ft  40 mph
12.4700 Bypass  12.4700 Bypass     316.8     0 ft  60 mph

DEFECTS: 2
From            To              Odometer   Length  Defect         Worst  Design  Worst at         Speed
12.4500 Bypass  12.4550 Bypass     211.2  26.4 ft  cant          2.5 in    4 in  12.4550 Bypass  40 mph
12.4700 Bypass  12.4700 Bypass     316.8     0 ft  wide gauge  57.75 in       -  12.4700 Bypass  60 mph

UNMEASURED: none

MILEPOST JUMPS: 1
At            Becomes         Odometer  Numbers
12.5000 West  12.4500 Bypass     211.2  repeat
```

Design is the design cant at a `cant` defect's worst reading, which is the one furthest from it. It is signed as the survey is, and Worst is the reading as measured.

**The curves** have `section`, `milepost` and `cant_in`. Each row gives the design cant at one point, in order along the line, so a plain curve takes four: level, full cant, full cant, level. Positive cant means that the left rail is higher, looking toward rising mileposts, whichever way the car ran. The section may be empty unless the milepost could be two places, and points may lie beyond the survey. Between two points the design changes evenly with distance along the track, also across a milepost jump. Before the first and after the last, it is level. The design is taken at each sample's exact place, and not at the rounded milepost that the report gives. It is rounded to the nearest 0.0001 in, with halves away from zero. The file is refused if:
- a point could be two places, or none;
- a point isn't further along the track than the one before (a section's end and the next one's start are one place);
- a cant is missing, or beyond 100 in;
- the first or last cant isn't 0, or there are no points.

**A wrong `--start` or a drifting odometer shifts the design against the readings.** Where the cant ramps up or down, sound track can then be reported as a defect, and a real defect can be missed. Gauge, twist and total cant don't depend on the design.

## Joining nearby defects
Sensor noise can break one bad spot into several defects. With `--join FEET`, two defects of the same check become one if the second starts no more than FEET after the first ends, by distance traveled, or if they touch or overlap. That carries on along a chain of any length. Each length of twist is its own check. The option takes the same numbers as `--spacing`.

Adding `--join 100` to the first example gives the heading a line, `Joined within  100 ft`, and makes one defect of the wide gauge at 250 ft and at 360 ft:

```
DEFECTS: 4
From            To              Odometer  Length  Defect         Worst  Worst at         Speed
12.4670 West    12.4746 West          90   40 ft  20 ft twist  2.25 in  12.4727 West    10 mph
12.4689 West    12.4727 West         100   20 ft  wide gauge   57.8 in  12.4708 West    25 mph
12.4973 West    12.4720 Bypass       250  130 ft  wide gauge   57.9 in  12.4701 Bypass  25 mph
12.4777 Bypass  12.4795 Bypass       410   10 ft  wide gauge   57.6 in  12.4777 Bypass  60 mph
```

- A joined defect reaches from the start of its first part to the end of its last, and takes in the good readings between them. It is listed where its first part would have been.
- Its Worst, Design, Worst at and Speed are those of the part with the largest deviation, or the first of equally bad parts. In SPEED LIMITS, that speed holds along all of it, unless another defect's is lower. So a large `--join` slows good track.
- **Defects are never joined across missing data,** however near they are. The wide gauge at 410 ft stays apart, since the gauge is unmeasured from 380 ft to there. The other sensor's missing data doesn't matter.

## How sure it is
These promises are proved for every run that gives a report, with or without a warning:

1. **No over-limit reading is missed.** Each belongs to just one defect of its check, and lies in a speed limit. Neither is faster than the table allows for that reading.
2. **The lowest speed governs.** Each place gets the lowest speed of the defects on it, and a place with no defect gets no limit.
3. **Missing data is never passed off as good track.** All the track that a sensor missed is listed as unmeasured under that sensor. No defect reaches into track that is unmeasured for its check, even with `--join`.
4. **No twist is computed across missing cant, and you are told where.** Each length of twist in the table that lies within the survey and meets missing cant lies within a row of TWIST NOT FULLY CHECKED, whether or not its ends are at samples.
5. **A crew can find the place.** A defect's ends come from distance traveled alone, so a milepost jump can't lengthen or split it. Each distance gets the milepost and section of a point within 0.264 ft of it, and two places that are a foot or more apart never get the same ones.

The proofs start from the samples, limits, sections and curve points once they have been read, and end at the lists that the report prints. They only know what the samples show. Missing data is a sample with no reading, or too long a step between two samples, so **a dropped row goes unnoticed** if the samples on each side are no more than 1.5 times `--spacing` apart. Between two samples the cant is taken to run in a straight line, so **the real twist there can be worse.**

### What else is proved
- **Readings are taken as described above.** No gauge or cant is lost or changed, and a sample gets a twist exactly when no cant is missing for the twist's whole length behind it. A length with too much twist is held to the table's speed from end to end, whichever way the car ran, if it starts or ends at a sample and has no cant missing.
- **Nothing is made up.** Without `--join`, each defect is a whole run of over-limit samples, and its worst reading sets its speed. Within one check, a larger deviation never gets a higher speed. Each unmeasured stretch lacks what it says, and cant is listed for a twist exactly where it lasts for less than that twist's length. All of a row of TWIST NOT FULLY CHECKED is within its twist's length of missing cant.
- **Mileposts are placed as you said.** The survey starts where `--start` and `--section` say, and is refused for where it lies only in the cases given above. The jumps that are listed are those that the car passed, and each is rightly called a jump or a repeat.
- **Each place has one design.** It is worked out as described above, and is the same cant on the same rail whichever way the car ran, whichever rail it calls positive and however the mileposts jump or repeat. Curves never change a gauge, twist or total cant defect, an unmeasured stretch or a row of TWIST NOT FULLY CHECKED.
- **Joining loses nothing.** Each defect that is found without `--join` lies within just one defect of its check that is found with it. No speed limit is raised or removed, and neither table of missing data changes. The joining step makes each whole chain into one defect, with the reading and speed of its worst part.
- **Warnings and refusals come when they should.** The warnings about short twists and about curves are given exactly as described above, and the cut-off warning exactly when the survey was found not to end in a line break. No report is made from a table that was read as having a gauge limit of half the nominal gauge or more. The reader that all four files share accepts none with a CR that no LF follows.

### What is only tested
- Reading the files and options, passing them to the proved code, and printing the report are only tested. That includes accepting good files, reading each row as it was written, that no quote hides one, noticing how the survey ends, naming the right line in a refusal, and the Design column. It also includes that the joining step is given your `--join`, and that its defects reach the report unchanged.
- That missing data begins at a step of 1.5 times `--spacing` is only tested. It is proved that a step of twice `--spacing` or more is missing data, and that one of `--spacing` or less isn't.
- Only tests show that a length of twist with both ends between samples is never worse than those that are looked at.
- Only tests check how a section's name is matched, that names which differ only in case, spaces or invisible characters are refused, and which section names a place right at a jump.
- The speed limits are proved to be in order, but the order of the other tables and of the warnings is only tested. So are which of equally bad readings is given, and that speed limits of one speed, or stretches of unchecked twist, share a row if they touch.
- The warning about dense samples is only tested, and so is that the tables are the same with a warning as without.
- That no input makes the program crash is only tested. Sizes, ranges and overflow that aren't proved are checked as it runs, and would stop it with no report.

Besides examples, the warnings and all five of the report's tables are compared with a slow model, on generated surveys, tables of limits, lines, curves, lengths for `--join` and odometer readings. All the test data is made up.

## Speed and memory
The files are held in memory. A 400-mile survey with a sample at each foot took half a second and 210 MB. With a defect every few feet, it took 3 seconds and 1.5 GB. Adding 4,000 curves makes little difference. The time to read them grows with the points times the sections: with a point at every 0.001 mile, 400 sections of a mile took under a second. `--join` adds little, and saves time and memory where there is much to join.
