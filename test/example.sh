#!/bin/sh
# Runs the built program, $PROGRAM, on the example.
set -e
example="$(dirname "$0")/../example"
"$PROGRAM" "$example/proposals.csv" "$example/funds.csv" --minimums "$example/minimums.csv" > report.txt
diff "$example/report.txt" report.txt
"$PROGRAM" "$example/proposals.csv" "$example/funds.csv" --minimums "$example/minimums.csv" \
  --decisions "$example/decisions.csv" > decided_report.txt
diff "$example/decided_report.txt" decided_report.txt
