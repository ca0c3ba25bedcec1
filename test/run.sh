#!/bin/sh
# Runs the built program, $PROGRAM, on the example.
set -eu

examples=$(dirname "$0")/../examples

code=0
"$PROGRAM" "$examples/city.json" "$examples/plan.json" > report || code=$?
[ "$code" = 1 ] || { echo "the example should exit with 1, but exited with $code"; exit 1; }
diff "$examples/report.txt" report

"$PROGRAM" --help > help
grep -q 'CITY PLAN' help
