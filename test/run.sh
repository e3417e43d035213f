#!/bin/sh
# Runs the built program, $PROGRAM, on the example in README.md.
set -e

example=$(dirname "$0")/../example
"$PROGRAM" "$example/survey.csv" --limits "$example/limits.csv" \
  --mileposts "$example/mileposts.csv" --start 12.45 --section West --direction up --spacing 10 > out
diff "$example/report.txt" out
