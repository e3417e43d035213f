#!/bin/sh
# Runs the built program on a long day's survey: 400 miles, with a sample at each foot.
set -e

cat > limits.csv <<END
check,length_ft,over_in,speed_mph
wide_gauge,,1,25
narrow_gauge,,0.5,0
cant,,7,25
twist,31,1,10
twist,62,1,40
END
printf 'section,from_mp,to_mp\nWest,0,250\nEast,240,400\n' > mileposts.csv

# Each hundred feet has wide gauge. Each thousand has a bump in the cant, and ten missing rows.
awk 'BEGIN {
  print "distance_ft,gauge_in,cant_in"
  for (d = 0; d < 2112000; d++) {
    if (d % 1000 >= 720 && d % 1000 < 730) continue
    print d "," (d % 100 < 5 ? 57.75 : 56.5) "," (d % 1000 == 300 ? 1.5 : 0)
  }
}' > survey.csv

"$PROGRAM" survey.csv --limits limits.csv --mileposts mileposts.csv \
  --start 0 --direction up --spacing 1 > out

# A bump is at both ends of both lengths of twist, which makes four defects. With the wide gauge
# under them they make three zones, and there are nine more for the rest of the wide gauge.
grep -qx "DEFECTS: $((2112 * (10 + 4)))" out
grep -qx "SPEED LIMITS: $((2112 * (3 + 9)))" out
grep -qx 'UNMEASURED: 2112' out
grep -q '^Survey .* 0.0000 West to 389.9998 East, 2111999 ft' out
