# Notes

## Open questions
- Should other characters count as the end of a line, such as a form feed, U+0085 or U+2028? The ticket wants no quote to hide a row "whatever ends the lines", but only has a lone CR refused. Here they are ordinary text in a cell, so two ditto marks with just one of those between their rows still make one row. A file whose lines all end that way is refused.

## Rules that must always hold
1. Every over-limit reading is in a defect, whose speed is no higher than the table allows for that reading.
2. Consecutive over-limit samples are one defect, but a defect never reaches across missing data, even with `--join`.
3. Track where a sensor gave no data is reported as unmeasured, and is never passed off as good.
4. No twist is computed across missing data.
5. Where defects overlap, the lowest speed governs.
6. A milepost jump never lengthens or splits a defect.
7. A crew can always tell which of two repeated mileposts is meant.
8. No report is made from a table with a gauge limit of half the nominal gauge or more.
9. A report always warns of each twist that is shorter than the spacing, of a survey that doesn't end in a line break, and of curves with no sample strictly between their first and last points.
10. A warning never changes a defect, a speed limit or an unmeasured stretch.
11. A reading is in a cant defect exactly when it is further from its design than the table allows. With `--join`, that holds for the parts that are joined.
12. Each place has the same design cant, on the same rail, whichever way the car ran and however the mileposts jump or repeat.
13. Curves never change a gauge, twist or total cant defect, or an unmeasured stretch.
14. Each defect that is found without `--join` lies within just one defect of its check that is found with it.
15. Joining never raises or removes a speed limit on any piece of track.
16. Each length of twist that lies within the survey and reaches across missing cant lies within one row of TWIST NOT FULLY CHECKED, under its check.
17. No quote hides a row, whether the lines end in LF, CR LF or CR.

## Other rules
- Each check makes its own defects, so wide gauge followed at once by narrow gauge is two. Cant that flips from one side of its design to the other while over the limit is one, and so is total cant that flips from one rail to the other. A curve's points don't split a defect.
- One sensor's missing data doesn't split the other sensor's defects, or keep them from being joined. Nor does another check's defect between them.
- A cant defect's worst reading is the one furthest from its design. Of equally bad readings in a defect, the first is given as its worst.
- The design cant is taken at each sample's exact place, and not at the rounded milepost that the report gives. It is rounded to the nearest 0.0001 in, with halves away from zero.
- A curves file with one point, whose cant is 0, is accepted, and means that the whole line is level.
- A curves file is checked in full, even where it lies beyond the survey, or the table has no `cant` rows.
- The warning about curves goes by where the samples are, whether or not they have a cant, or the table has `cant` rows.
- NOT CHECKED only names total cant in a run with `--curves`.
- Twist is taken over every length that has a sample at either end. If the other end is between two samples, the cant there is taken on the straight line between them, and the twist is rounded up to 0.0001 in.
- A sample's twist is the worst of the lengths that end at it, or since the sample before it. A defect covers all the lengths of its samples, and its "Worst at" is the far end of the worst one.
- Without `--join`, two twist defects of one length can overlap, since each covers the track that it was measured over.
- Speed limits that touch are joined if their speeds are equal. Where two meet, the lower holds at the shared point.
- An unmeasured stretch reaches from the last reading before it to the first one after it, or to an end of the survey. A sensor's gaps are listed even if the table has no limits for it.
- TWIST NOT FULLY CHECKED only comes from missing cant. A survey that has all its cant, but is shorter than a twist, is listed for that twist under UNMEASURED alone.
- A place right at a milepost jump is named on the section that the car is entering.
- A change of section where the mileposts carry on isn't listed, even if the later section goes on to repeat some.
- A mile is 5,280 ft of travel from `--start`. The odometer isn't corrected for drift, and a long or short mile needs a new section.
- A survey that runs off an end of the line is refused.
- A table is refused if it lists a deviation twice for a check, or gives a larger one a higher speed.
- Section names are compared without regard to case, invisible characters, or the kind and number of spaces between words. A curve point's section is empty if it has nothing else.
- A file with a lone CR is refused at the first one, before any other fault in its header or rows. Lines are counted by LF.
- A number with too many decimal places is refused, and never rounded. So is a gauge or cant beyond 100 in, or a gauge of 0 or less.
