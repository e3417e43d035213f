# Reviews

## 2027-01-06, after `--join` (06b102a)
**No bug found.** All of this was tried on the built program:
- 8,000 random runs against a model written for this review, in exact fractions, with gaps, uneven steps, readings right at a limit, jumps, both directions, curves and `--join`. All four tables matched in the 4,718 reports. The other runs left the line, and were refused.
- Odd files and options: byte-order marks, CR and CR LF, blank lines, ditto and inch marks, exponents, other encodings, similar section names, the largest numbers, a survey twice in one file, a cut file, a link, a pipe and a closed output. Each was read rightly or refused, apart from the gaps below.
- Noisy surveys of 2.1 million samples, with eight checks: 1 to 5 s. With `--spacing` half of what it should be, so that every step is unmeasured: 8 s and 3.9 GB.

### Gaps for the owner to decide
Each follows from a rule in README.md or NOTES.md, so none is counted as a bug. Each was seen, with exit 0 and no warning. These can let a train go too fast:
1. **Limits in millimeters can give a clean report.** With `wide_gauge,,25,0` and `cant,,150,0`, a gauge of 58.5 in and a cant of 9 in are no defects, and both checks are listed as Checked. No accepted reading could ever break the cant row.
2. **A cut-off table of limits isn't noticed.** Cut example/limits.csv just before the line break of its 25 mph row, and a gauge of 58.5 in gets 25 mph in place of STOP. A survey that is cut at a line's end isn't noticed either.
3. **Twist isn't warp.** Cants of 0, 0, 3, 0, 0 in, 10 ft apart, give no defect under `twist,40,1,10`.
4. **The short-twist warning looks at `--spacing`, and not at the real steps.** Cants of 0, 0, 3, 3 in, 15 ft apart, give no defect under `twist,10,2.5,0`. That is warned of with `--spacing 15`, but not with `--spacing 10`, which also takes those steps as unbroken.
5. **A small error in `--start` hides a cant defect on a ramp.** Where the design rises 4 in over 52.8 ft, a reading 1.2 in under it breaks `cant,,1,10`. With `--start` 0.002 mile too low, nothing is found.
6. **Unmeasured track gets no speed, even between two STOPs.** Gauges of 58.5, none and 58.5 in, 10 ft apart, give two STOPs of 0 ft, also with `--join 100`. This is the open question in NOTES.md.
7. **Dropped rows go unnoticed where only part of a survey is denser than `--spacing`.** With samples at 0, 1, 2, 3, 4, 18, 28, 38, 48, 58 and 68 ft and `--spacing 10`, 4 to 18 ft counts as measured.

These can mislead a crew, or cost time:

8. **Names that look alike are accepted.** Main with a Latin a and with a Cyrillic one gave two STOPs, 528 ft apart, that both read "9.9500 Main".
9. **A repeat can be called a jump.** With the sections `A,0,10`, `B,20,20.05` and `C,9.9,15`, both changes are listed as "jump", though 9.9 to 10 is on the line twice.
10. **A large `--join` slows good track.** With `--join 5280`, one STOP reading and one 60 mph reading a mile apart close the whole mile.
11. **Curves are slow on a line with many sections.** A section for each mile, with two curves in each, took 1 to 2 s for 400 miles, but 25 to 45 s for 2,200, even with a survey of one sample.

README.md says that "a check with no rows is reported as not checked", but for total cant that's only so with `--curves`, as NOTES.md says. It hides nothing, since without curves the two cant checks measure the same thing.
