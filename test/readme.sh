#!/bin/sh
# Checks that README.md shows the small plan as it is, and just what the command prints for it.
set -eu

top=$(dirname "$0")/..

# Prints the blocks that are marked with this language, with a blank line between them.
blocks() {
  awk -v start='```'"$1" '
    $0 == "```" { inside = 0 }
    inside { print }
    $0 == start { inside = 1; if (seen++) print "" }' "$top/README.md"
}

blocks json | diff - "$top/examples/small_plan.json"

code=0
"$PROGRAM" --size "$top/examples/city.json" "$top/examples/small_plan.json" > report || code=$?
[ "$code" = 1 ] || { echo "the small plan should exit with 1, but exited with $code"; exit 1; }
blocks text | diff - report
