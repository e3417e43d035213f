#!/bin/sh
# Runs the built program on lines with many sections, and a curve point at every 0.001 mile.
set -e

# Each run takes about a second. This limits processor time, so a busy machine doesn't matter.
ulimit -t 10

printf 'check,length_ft,over_in,speed_mph\ncant,,1,0\n' > limits.csv
printf 'distance_ft,gauge_in,cant_in\n0,56.5,0\n' > survey.csv

# Section k is a mile long, and starts at milepost k * $1. Its points have k / 100 in of cant, and
# name it if $2 is 1. $3 is where the survey is, halfway along the last section.
check() {
  awk -v stride="$1" -v is_named="$2" 'BEGIN {
    print "section,from_mp,to_mp" > "mileposts.csv"
    print "section,milepost,cant_in"
    for (k = 0; k < 400; k++) {
      print "Main line " k "," k * stride "," k * stride + 1 > "mileposts.csv"
      for (at = 0; at < 1000; at++) {
        cant = k == 399 && at == 999 ? 0 : k / 100
        printf "%s,%.3f,%.2f\n", is_named ? "Main line " k : "", k * stride + at / 1000, cant
      }
    }
  }' > curves.csv

  "$PROGRAM" survey.csv --limits limits.csv --mileposts mileposts.csv --start "$3" \
    --section 'Main line 399' --direction up --spacing 1 \
    --curves curves.csv --positive-rail left > out

  grep -qx 'Curve points   400000, left rail positive' out
  grep -q " cant  *0 in  3.99 in  ${3}000 Main line 399   STOP$" out
}

check 1 1 399.5
