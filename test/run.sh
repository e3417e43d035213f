#!/bin/sh
# Runs the built program, $PROGRAM, in an empty folder.
set -eu

printf 'distance_ft,gauge_in,cant_in\n0,56.5,0\n1,58,0\n' > run.csv
"$PROGRAM" run.csv --spacing 1 > out
grep -qF '2 samples over 1 ft' out
