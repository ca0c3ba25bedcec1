#!/bin/sh
# Sizes large plans, each within 20 seconds. In a series, each cistern has a lot and drains to the
# next. In a seesaw, pairs of ponds can only be cut back by turns, for some 2,500 rounds.
set -eu

cat > city.json <<'END'
{
  "storm_depth_mm": 10,
  "required": { "retention_percent": 50, "sediment_removal_percent": 0 },
  "surfaces": { "paved": { "runoff_coefficient": 1, "sediment_mg_per_liter": 100 } },
  "feature_kinds": {
    "pond": { "credit": { "retention_percent": 0, "sediment_removal_percent": 80 }, "siting": [] },
    "cistern": { "credit": { "retention_percent": 100, "sediment_removal_percent": 0 }, "siting": [] }
  }
}
END

write_plan() {
  awk -v shape="$1" -v count="$2" '
    function add(name, lot_m2, kind, liters, main, overflow) {
      areas[++n] = sprintf("{\"name\": \"lot %d\", \"surface\": \"paved\", \"area_m2\": %s, \"drains_to\": \"%s\"}", n, lot_m2, name)
      features[n] = sprintf("{\"name\": \"%s\", \"kind\": \"%s\", \"storage_liters\": %d, \"footprint_m2\": 10, \"drains_to\": \"%s\", \"overflows_to\": \"%s\"}", name, kind, liters, main, overflow)
    }
    function outlet(name) { outlets[++m] = "\"" name "\""; return name }
    function list(items, size,  i) { for (i = 1; i <= size; i++) print items[i] (i < size ? "," : "") }
    BEGIN {
      for (i = 1; n < count; i++) {
        if (shape == "seesaw") {
          east = outlet("east " i); west = outlet("west " i)
          add("east pond " i, 1000, "pond", 100, east, west)
          add("west pond " i, 1000, "pond", 200, west, east)
          add("east tank " i, 1000.1, "cistern", 10001, east, east)
          add("west tank " i, 1000.1, "cistern", 10001, west, west)
        } else {
          target = (shape == "series" && i < count) ? "tank " (i + 1) : outlet("outlet " i)
          add("tank " i, 100, "cistern", 100, target, target)
        }
      }
      print "{\"areas\": ["; list(areas, n)
      print "], \"features\": ["; list(features, n)
      print "], \"outlets\": ["; list(outlets, m)
      print "]}"
    }' > plan.json
}

# Takes a shape, how many features and outlets it has, and how many features get which size.
size() {
  write_plan "$1" "$2"
  code=0
  timeout 20 "$PROGRAM" --size city.json plan.json > report || code=$?
  [ "$code" = 1 ] || { echo "$1: expected exit code 1, but got $code"; exit 1; }
  grep -qxF "Sizing: PASS (outlets passing: $3 of $3)" report
  [ "$(grep -c "^  Enlarge .* to $5\$" report)" = "$4" ] || { echo "$1: wrong sizes"; exit 1; }
}

size series 200 1 88 '100 m2 and 1,000 L'
# An outlet passes while its pond stores at most 2 L more than the other.
size seesaw 200 100 50 '19.8 m2 and 198 L'
size separate 20000 20000 20000 '50 m2 and 500 L'
