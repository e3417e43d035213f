# Reviews

## 2027-01-06, after `--join` (06b102a)
**No bug found.** All of this was tried on the built program:
- 8,000 random runs against a model written for this review, in exact fractions, with gaps, uneven steps, readings right at a limit, jumps, both directions, curves and `--join`. All four tables matched in the 4,718 reports. The other runs left the line, and were refused.
- Odd files and options: byte-order marks, CR and CR LF, blank lines, ditto and inch marks, exponents, other encodings, similar section names, the largest numbers, a survey twice in one file, a cut file, a link, a pipe and a closed output. Each was read rightly or refused, apart from the gaps below.
- Noisy surveys of 2.1 million samples, with eight checks: 1 to 5 s. With `--spacing` half of what it should be, so that every step is unmeasured: 8 s and 3.9 GB.

### Gaps for the owner to decide
Each follows from a rule in README.md or NOTES.md, so none is counted as a bug. Each was seen, with exit 0 and no warning. These can let a train go too fast:
1. **Limits in millimeters can give a clean report.** With `wide_gauge,,25,0` and `cant,,150,0`, a gauge of 58.5 in and a cant of 9 in are no defects, and both checks are listed as Checked. No accepted reading could ever break the cant row.
2. **A cut-off table of limits isn't noticed.** Cut example/limits.csv just before the line break of its 25 mph row, and a gauge of 58.5 in gets 25 mph in place of STOP. A survey that is cut at a line's end isn't noticed either.
3. **Twist isn't warp.** Cants of 0, 0, 3, 0, 0 in, 10 ft apart, give no defect under `twist,40,1,10`.
4. **The short-twist warning looks at `--spacing`, and not at the real steps.** Cants of 0, 0, 3, 3 in, 15 ft apart, give no defect under `twist,10,2.5,0`. That is warned of with `--spacing 15`, but not with `--spacing 10`, which also takes those steps as unbroken.
5. **A small error in `--start` hides a cant defect on a ramp.** Where the design rises 4 in over 52.8 ft, a reading 1.2 in under it breaks `cant,,1,10`. With `--start` 0.002 mile too low, nothing is found.
6. **Unmeasured track gets no speed, even between two STOPs.** Gauges of 58.5, none and 58.5 in, 10 ft apart, give two STOPs of 0 ft, also with `--join 100`. This is the open question in NOTES.md.
7. **Dropped rows go unnoticed where only part of a survey is denser than `--spacing`.** With samples at 0, 1, 2, 3, 4, 18, 28, 38, 48, 58 and 68 ft and `--spacing 10`, 4 to 18 ft counts as measured.

These can mislead a crew, or cost time:

8. **Names that look alike are accepted.** Main with a Latin a and with a Cyrillic one gave two STOPs, 528 ft apart, that both read "9.9500 Main".
9. **A repeat can be called a jump.** With the sections `A,0,10`, `B,20,20.05` and `C,9.9,15`, both changes are listed as "jump", though 9.9 to 10 is on the line twice.
10. **A large `--join` slows good track.** With `--join 5280`, one STOP reading and one 60 mph reading a mile apart close the whole mile.
11. **Curves are slow on a line with many sections.** A section for each mile, with two curves in each, took 1 to 2 s for 400 miles, but 25 to 45 s for 2,200, even with a survey of one sample.

README.md says that "a check with no rows is reported as not checked", but for total cant that's only so with `--curves`, as NOTES.md says. It hides nothing, since without curves the two cant checks measure the same thing.

## 2027-01-06, a second look (0fa634d)
**No bug found.** This went where the review above didn't, also on the built program:
- 1,200 random surveys, each run again with the limits shuffled, the columns moved, the odometer near its bounds, other sections, and level curves. None of those changed what was found. Run backward, some got other speed limits (gap 14).
- 170,000 lengths of twist in those surveys, one at each half foot, most with both ends between samples. Each that was over a limit met a speed limit that was low enough.
- 27 spellings of a number in each numeric option, section names such as `none`, `007` and `-A`, negative mileposts, stray control characters, and the report given as a survey. Each was read rightly or refused, apart from gaps 15 and 16. All 24 given cases match.
- A pipe that stalls for 70 s on the way in or out, a non-blocking output, a full disk, a limit on file size, and signals. The report was whole, or the exit code wasn't 0.
- Two million samples: in a 4.6 GB file of 193 columns (9 s, 4.5 GB of memory), an inch apart (3 s), and with 490,000 defects on 2,200 sections (5 s).

### More gaps for the owner to decide
Each was seen, with exit 0 and no warning. The first two matter most, since they can lose a STOP on ordinary input.

12. **One missing cant can hide a long twist, and the report shows only 2 ft as unmeasured.** Take samples a foot apart from 0 to 260 ft, with the cant rising evenly from 0 in at 100 ft to 3 in at 160 ft. Under `twist,62,2,0`, that is a STOP of 102 ft. Empty the cant at 130 ft, and there is no defect, and UNMEASURED has just 129 to 131 ft. SPEC.md forbids twist across a gap, but nothing tells the inspector that every length over that spot, from 68 to 192 ft, went unchecked.
13. **A curves file that stops early makes the rest of the line level.** With a curve at 9 to 9.3 and another with 4 in from 9.95 to 10.1, a cant of 0 at milepost 10 is a STOP under `cant,,1,0`. Cut the file just before the line break of the first curve's last point, and the report is clean. The heading gives the number of points, but not that the survey lies wholly beyond them.
14. **With uneven steps, twist's speed limits depend on the way that the car ran.** Take cants of 0, 0, 0, 1.5, 0, 1.5, 0, 0, 0, 3 in at 0, 10, 20, 30, 39, 48, 59, 69, 79, 90 ft, with `twist,31,1,40` and `twist,31,2,0`. One way, all 90 ft is a STOP. The other way, the same track from 0 to 48 ft gets 40 mph. Both obey the table. Evenly spaced surveys showed no difference.
15. **Two ditto marks still hide a row if a lone CR is all that parts the rows.** In a table of limits with a column for notes, `wide_gauge,,1,25,"` CR `wide_gauge,,1.5,0,"` LF is read as one row, so 58.5 in gets 25 mph in place of STOP. A survey loses a row in the same way. It isn't counted as a bug, since a lone CR isn't a line break here, and one anywhere outside quotes gets the file refused.
16. **Gap 8 isn't only about alphabets.** `A-B` with a plain hyphen and with U+2010 are accepted as two names, and so are `Main` and `Main` followed by U+2800, a blank. Each pair gave two STOPs, 20 ft apart, whose places look the same.

Gap 11 also grows with the number of points. On 400 sections, a design with a point at every 0.01 mile took 10 s, and at every 0.001 mile 103 s, against 0.2 s on one section. It isn't counted as a bug, since a curve needs only four points.

## What the owner decided
- **Mended:** gaps 9, 11, 12 and 15. Gap 13 gets a warning where the curves miss the whole survey, and README.md says that a file that stops partway along it can't be noticed.
- **Left as they are, and said in README.md:** gaps 1, 8, 14 and 16.
- **Settled:** `--join` rightly stops at its own sensor's missing data, so gap 6 is no longer an open question.
