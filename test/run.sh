#!/bin/sh
# Runs the built program, $PROGRAM, on the example.
set -eu

examples=$(dirname "$0")/../examples

code=0
"$PROGRAM" "$examples/city.json" "$examples/plan.json" > report || code=$?
[ "$code" = 1 ] || { echo "the example should exit with 1, but exited with $code"; exit 1; }
diff "$examples/report.txt" report

if [ -w /dev/full ]; then
  code=0
  "$PROGRAM" "$examples/city.json" "$examples/plan.json" > /dev/full 2> errors || code=$?
  [ "$code" = 3 ] || { echo "a lost report should exit with 3, but exited with $code"; exit 1; }
  grep -q 'the report is incomplete' errors
fi

# The reader has gone before the program starts.
mkfifo pipe
: < pipe &
exec 3> pipe
wait
code=0
"$PROGRAM" "$examples/city.json" "$examples/plan.json" >&3 2> errors || code=$?
[ "$code" = 3 ] || { echo "a closed pipe should exit with 3, but exited with $code"; exit 1; }
grep -q 'the report is incomplete' errors

code=0
"$PROGRAM" --size "$examples/city.json" "$examples/plan.json" >&3 2> errors || code=$?
[ "$code" = 3 ] || { echo "a lost proposal should exit with 3, but exited with $code"; exit 1; }
grep -q 'the report is incomplete' errors

"$PROGRAM" --help > help
grep -q 'CITY PLAN' help
grep -q -e --size help
