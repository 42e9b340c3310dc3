#!/bin/sh
# Runs the built program, $PROGRAM, on the example.
set -e
example="$(dirname "$0")/../example"
"$PROGRAM" "$example/proposals.csv" "$example/funds.csv" --minimums "$example/minimums.csv" > report.txt
diff "$example/report.txt" report.txt
