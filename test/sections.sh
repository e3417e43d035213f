#!/bin/sh
# Runs the built program on lines with many sections, and many curve points.
set -e

# Each run takes about a second. This limits processor time, so a busy machine doesn't matter.
ulimit -t 10

printf 'check,length_ft,over_in,speed_mph\ncant,,1,0\n' > limits.csv
printf 'distance_ft,gauge_in,cant_in\n0,56.5,0\n' > survey.csv

# Each section is a mile long, and starts `stride` mileposts after the one before. The survey is
# halfway along the last, which alone is built with 4 in of cant.
check() {
  sections=$1 points_in_each=$2 stride=$3 naming=$4
  echo "checking $*"
  awk -v sections="$sections" -v points="$points_in_each" -v stride="$stride" -v naming="$naming" '
  BEGIN {
    print "section,from_mp,to_mp" > "mileposts.csv"
    print "section,milepost,cant_in"
    for (k = 0; k < sections; k++) {
      name = "Main line " k
      print name "," k * stride "," k * stride + 1 > "mileposts.csv"
      for (at = 0; at < points; at++) {
        cant = k == sections - 1 && at < points - 1 ? 4 : 0
        printf "%s,%.3f,%d\n", naming == "named" ? name : "", k * stride + at / points, cant
      }
    }
  }' > curves.csv

  start=$(((sections - 1) * stride)).5000 last="Main line $((sections - 1))"
  "$PROGRAM" survey.csv --limits limits.csv --mileposts mileposts.csv --start "$start" \
    --section "$last" --direction up --spacing 1 --curves curves.csv --positive-rail left > out

  grep -qx "Curve points   $((sections * points_in_each)), left rail positive" out
  grep -q " cant  *0 in  *4 in  $start $last   STOP$" out
}

check 400 1000 1 named
check 400 1000 1 unnamed

# Every section has the same mileposts, so only its name tells where a point is.
check 400 1000 0 named

# Here it is reading the sections that could be slow.
check 10000 4 1 unnamed
