#!/bin/sh
# Runs the built program, $PROGRAM, on the examples in README.md.
set -e

example=$(dirname "$0")/../example
report() {
  "$PROGRAM" "$example/survey.csv" --limits "$example/limits.csv" \
    --mileposts "$example/mileposts.csv" --start 12.45 --section West --direction up --spacing 10 \
    "$@"
}

report > out
diff "$example/report.txt" out

report --join 100 > out
diff "$example/joined_report.txt" out

"$PROGRAM" "$example/curved/survey.csv" --limits "$example/curved/limits.csv" \
  --mileposts "$example/mileposts.csv" --start 12.46 --section West --direction up --spacing 26.4 \
  --curves "$example/curved/curves.csv" --positive-rail left > out
diff "$example/curved/report.txt" out

# A report that couldn't be written mustn't pass for one that found nothing.
if [ -w /dev/full ]; then
  status=0
  report > /dev/full 2> errors || status=$?
  [ "$status" = 3 ]
  grep -q '^trackcheck: the report is incomplete' errors
fi
