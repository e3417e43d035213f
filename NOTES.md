# Notes

## Rules that must always hold
1. Every over-limit reading is in a defect, whose speed is no higher than the table allows for that reading. A reading that is within the table's limits of its design is in no cant defect, unless `--join` takes it in between two parts.
2. Consecutive over-limit samples are one defect, which a milepost jump never lengthens or splits.
3. Track where a sensor gave no data is reported as unmeasured, and is never passed off as good. No defect reaches across its own sensor's missing data, even with `--join`.
4. No twist is computed across missing cant. Each length of twist that reaches across some, and lies within the survey, lies within one row of TWIST NOT FULLY CHECKED, under its check.
5. Where defects overlap, the lowest speed governs.
6. A crew can always tell which of two repeated mileposts is meant.
7. No report is made from a table with a gauge limit of half the nominal gauge or more.
8. A report always warns of each twist that is shorter than the spacing, of a survey that doesn't end in a line break, and of curves with no sample strictly between their first and last points. A warning never changes a defect, a speed limit or an unmeasured stretch.
9. Each place has the same design cant, on the same rail, whichever way the car ran and however the mileposts jump or repeat.
10. Curves never change a gauge, twist or total cant defect, or an unmeasured stretch.
11. Joining loses nothing. Each defect that is found without `--join` lies within just one defect of its check that is found with it, and no speed limit is raised or removed on any piece of track.
12. No quote hides a row, whether LF, CR LF or a lone CR comes between the rows.

## Other rules
These are the ones that neither SPEC.md nor README.md gives.

### Defects
- Each check makes its own defects, so wide gauge followed at once by narrow gauge is two. Cant that flips from one side of its design to the other while over the limit is one, and so is total cant that flips from one rail to the other.
- A curve's points, the other sensor's missing data and another check's defects neither split a defect nor keep two from being joined.
- Of equally bad readings in a defect, the first is given as its worst.
- A twist defect's "Worst at" is the far end of its worst length.

### Missing data
- A sensor's gaps are listed even if the table has no limits for it.
- A survey that has all its cant, but is shorter than a twist, is listed for that twist under UNMEASURED, and not under TWIST NOT FULLY CHECKED.

### Mileposts
- A mile is 5,280 ft of travel from `--start`. The odometer isn't corrected for drift, and a long or short mile needs a new section.
- A place right at a milepost jump is named on the section that the car is entering.
- A change of section where the mileposts carry on isn't listed, even if the later section goes on to repeat some.
- Section names are compared without regard to case, invisible characters, or the kind and number of spaces between words. A curve point's section is empty if it has nothing else.

### Curves
- A curves file with one point, whose cant is 0, is accepted, and means that the whole line is level.
- A curves file is checked in full, even where it lies beyond the survey, or the table has no `cant` rows.
- The warning about curves goes by where the samples are, whether or not they have a cant, or the table has `cant` rows.

### Refusals
- A table is refused if it lists a deviation twice for a check, or gives a larger one a higher speed.
- A file with a lone CR is refused at the first one, before any other fault in its header or rows. Lines are counted by LF.
- A number with too many decimal places is refused, and never rounded. So is a gauge or cant beyond 100 in, or a gauge of 0 or less.
