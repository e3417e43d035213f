#!/bin/sh
# Runs the built program on a long day's survey: 400 miles, with a sample at each foot.
set -e

cat > limits.csv <<END
check,length_ft,over_in,speed_mph
wide_gauge,,1,25
narrow_gauge,,0.5,0
cant,,7,25
twist,31,1,10
twist,62,1,40
END
printf 'section,from_mp,to_mp\nWest,0,250\nEast,240,400\n' > mileposts.csv

# Each hundred feet has wide gauge. Each thousand has a bump in the cant, and ten missing rows.
awk 'BEGIN {
  print "distance_ft,gauge_in,cant_in"
  for (d = 0; d < 2112000; d++) {
    if (d % 1000 >= 720 && d % 1000 < 730) continue
    print d "," (d % 100 < 5 ? 57.75 : 56.5) "," (d % 1000 == 300 ? 1.5 : 0)
  }
}' > survey.csv

"$PROGRAM" survey.csv --limits limits.csv --mileposts mileposts.csv \
  --start 0 --direction up --spacing 1 > out

# A bump is at both ends of both lengths of twist, which makes four defects. With the wide gauge
# under them they make three zones, and there are nine more for the rest of the wide gauge.
grep -qx "DEFECTS: $((2112 * (10 + 4)))" out
grep -qx "SPEED LIMITS: $((2112 * (3 + 9)))" out
grep -qx 'UNMEASURED: 2112' out
grep -qx "TWIST NOT FULLY CHECKED: $((2112 * 2))" out
grep -q '^Survey .* 0.0000 West to 389.9998 East, 2111999 ft' out

# Joined, the wide gauge is one defect from each gap to the next, and a bump is one for each length
# of twist. The shorter twist is the slowest, and cuts the wide gauge's zone in two.
"$PROGRAM" survey.csv --limits limits.csv --mileposts mileposts.csv \
  --start 0 --direction up --spacing 1 --join 1000000000 > out

grep -qx "DEFECTS: $((2112 * 3 + 1))" out
grep -qx "SPEED LIMITS: $((2112 * 3 + 1))" out
grep -qx 'UNMEASURED: 2112' out
grep -qx "TWIST NOT FULLY CHECKED: $((2112 * 2))" out

# The longest chain: every other sample has wide gauge, with no gaps.
awk 'BEGIN {
  print "distance_ft,gauge_in,cant_in"
  for (d = 0; d < 2112000; d++) print d "," (d == 1056000 ? 58 : d % 2 ? 56.5 : 57.75) ",0"
}' > survey.csv

"$PROGRAM" survey.csv --limits limits.csv --mileposts mileposts.csv \
  --start 0 --direction up --spacing 1 --join 2 > out

grep -qx 'DEFECTS: 1' out
grep -q ' 2111998 ft  wide gauge  58 in  200.0000 West  25 mph$' out

# The same length of track, with a curve of 4 in every tenth of a mile, on alternate rails. Each has
# a dip of 1.5 in. The ramps are 26.4 ft long, and too gentle for a twist.
cat > limits.csv <<END
check,length_ft,over_in,speed_mph
cant,,0.001,25
total_cant,,4,0
twist,1,2,10
END
awk 'function point(thousandths, cant) {
  if (thousandths < 250000) printf "West,%.3f,%d\n", thousandths / 1000, cant
  else printf "East,%.3f,%d\n", thousandths / 1000 - 10, cant
}
BEGIN {
  print "section,milepost,cant_in"
  for (curve = 0; curve < 4000; curve++) {
    full = curve % 2 ? -4 : 4
    point(curve * 100, 0); point(curve * 100 + 5, full)
    point(curve * 100 + 45, full); point(curve * 100 + 50, 0)
  }
}' > curves.csv

awk 'BEGIN {
  print "distance_ft,gauge_in,cant_in"
  for (d = 0; d < 2112000; d++) {
    into = d % 528
    from_end = into < 132 ? into : 264 - into
    cant = from_end < 0 ? 0 : from_end < 26.4 ? 4 * from_end / 26.4 : into == 100 ? 2.5 : 4
    printf "%d,56.5,%.4f\n", d, int(d / 528) % 2 ? -cant : cant
  }
}' > survey.csv

"$PROGRAM" survey.csv --limits limits.csv --mileposts mileposts.csv \
  --start 0 --direction up --spacing 1 --curves curves.csv --positive-rail left > out

grep -qx 'Curve points   16000, left rail positive' out
grep -qx 'DEFECTS: 4000' out
[ "$(grep -c ' cant  *2.5 in  *4 in ' out)" = 2000 ]
[ "$(grep -c ' cant  *-2.5 in  *-4 in ' out)" = 2000 ]
