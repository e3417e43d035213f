# Notes

## Open questions
- **Is cant measured from level?** The samples carry no design cant, so the deviation is the size of the cant itself, on either rail. A table for curved track has to allow for its superelevation.
- **Is twist taken between the two ends of its length?** It is here, as SPEC.md words it. Some rules (such as "warp") take the largest difference between any two points within the length, which can be more.
- **How much track does a twist defect cover?** Here, all the track that its readings were taken over, so it starts one twist length before its first over-limit sample. Otherwise the speed limit could miss the track that is twisted.
- **What speed applies on unmeasured track?** SPEC.md gives none, so the report lists the stretch and sets no speed for it.

## Rules that must always hold
1. Every over-limit reading is in a defect, whose speed is no higher than the table allows for that reading.
2. Consecutive over-limit samples are one defect, but a defect never reaches across missing data.
3. Track where a sensor gave no data is reported as unmeasured, and is never passed off as good.
4. No twist is computed across missing data.
5. Where defects overlap, the lowest speed governs.
6. A milepost jump never lengthens or splits a defect.
7. A crew can always tell which of two repeated mileposts is meant.
