#!/bin/sh
# Reviews plans that are far larger than any real one: a single series of 50,000 ponds, 50,000
# ponds that each have an outlet, and a braid of 50,000 whose overflows skip the next pond. Each pond
# has a lot that sheds 225 liters.
set -eu

city=$(dirname "$0")/../examples/city.json

write_plan() {
  awk -v count=50000 -v shape="$1" 'BEGIN {
    printf "{\"areas\": ["
    for (i = 1; i <= count; i++) {
      printf "%s{\"name\": \"lot %d\", \"surface\": \"pavement\", \"area_m2\": 10,", (i > 1 ? "," : ""), i
      printf "\"drains_to\": \"pond %d\"}\n", i
    }
    printf "], \"features\": ["
    for (i = count; i >= 1; i--) {
      target = (shape != "separate" && i < count) ? "pond " (i + 1) : "outlet " i
      printf "{\"name\": \"pond %d\", \"kind\": \"pond\", \"storage_liters\": 100, \"footprint_m2\": 1,", i
      if (shape == "braid" && i + 2 <= count) printf "\"overflows_to\": \"pond %d\",", i + 2
      printf "\"site\": {\"building_setback_m\": 9}, \"drains_to\": \"%s\"}%s\n", target, (i > 1 ? "," : "")
    }
    printf "], \"outlets\": ["
    for (i = 1; i <= count; i++) printf "%s\"outlet %d\"", (i > 1 ? "," : ""), i
    print "]}"
  }' > plan.json
}

review() {
  write_plan "$1"
  code=0
  "$PROGRAM" "$city" plan.json > report || code=$?
  [ "$code" = 1 ] || { echo "$1: expected exit code 1, but got $code"; exit 1; }
  grep -qxF "Plan: FAIL (outlets passing: $2 of 50000)" report
  grep -qxF 'Runoff 11,250,000 L = retained 0 L + discharged 11,250,000 L' report
  [ "$(grep -c 'is undersized' report)" = 50000 ]
}

review series 49999
review separate 0

# Every lot drains to the last pond, by a vast number of ways, and only that pond is over the limit.
sed 's/"building_setback_m", "min": 6/"drainage_area_m2", "max": 499990/' "$city" > city.json
write_plan braid
code=0
timeout 20 "$PROGRAM" city.json plan.json > report || code=$?
[ "$code" = 1 ] || { echo "braid: expected exit code 1, but got $code"; exit 1; }
[ "$(grep 'earns no credit' report)" = \
  'pond 50000 (pond) earns no credit: drainage_area_m2 is 500000, and must be at most 499990' ]
