import ./samples { alone }
import ./standards { Positive }

const slope = Condition { measurement: "slope", min: 0.5, max: 4 }
const soil_test = Condition { measurement: infiltration, min: 0 }

const swale = FeatureKind {
  credit: Rates { retention_percent: 40, sediment_removal_percent: 50 },
  drawdown_hours: 24,
  siting: [slope],
}

// Rates a feature of 10 square meters that stores 3,000 liters.
fn rated(kind: FeatureKind, readings: [(Text, Reading)]) -> Rating {
  feature = Feature {
    name: "ditch",
    kind: "swale",
    storage_liters: 3000,
    footprint_m2: 10,
    site: Map.of_pairs(readings),
    drains_to: "creek",
  }

  rate(alone(feature, kind))
}

test "both ends of a condition's range are allowed" {
  rating = rated(swale, [("slope", each(0.5, 2, 4)), (infiltration, 20)])
  expect rating.violations == [] and rating.capacity_liters() == 3000
}

test "a reading just outside the range leaves no capacity" {
  measured: Reading = each(0.499, 4.001, -1)
  rating = rated(swale, [("slope", measured), (infiltration, 20)])
  expect rating.violations == [Violation { condition: slope, measured }]
  expect rating.capacity_liters() == 0
}

test "what wasn't measured fails, and every failure is listed" {
  expect rated(swale, []).violations == [
    Violation { condition: slope, measured: none },
    Violation { condition: soil_test, measured: none },
  ]
}

test "a negative soil result fails" {
  expect rated(swale, [("slope", 2), (infiltration, -1)]).violations
    == [Violation { condition: soil_test, measured: -1 }]
}

test "a missing soil result is reported once if the city has a condition on it too" {
  condition = Condition { measurement: infiltration, min: 13 }
  expect rated(FeatureKind { ..swale, siting: [condition] }, []).violations
    == [Violation { condition, measured: none }]
}

test "storage that the soil can't empty in time isn't credited" {
  expect rated(swale, [("slope", 2), (infiltration, 5.003)]).capacity_liters() == 1200
  expect rated(swale, [("slope", 2), (infiltration, 0)]).capacity_liters() == 0
}

test "a lined feature needs no soil result" {
  lined = FeatureKind { ..swale, drawdown_hours: none }
  expect rated(lined, [("slope", 2)]).capacity_liters() == 3000
}

// The site gives a footprint and a depth too, which aren't the feature's.
fn basin(footprint_m2: Positive, storage_liters: Amount) -> Feature {
  Feature {
    name: "basin",
    kind: "pond",
    storage_liters,
    footprint_m2,
    site: Map.of_pairs([("footprint_m2", 40), ("storage_depth_mm", 250)]),
    drains_to: "creek",
  }
}

fn pond_with(siting: List<Condition>) -> FeatureKind {
  FeatureKind { ..swale, drawdown_hours: none, siting }
}

fn depth_of(feature: Feature) -> Reading? { alone(feature, swale).reading("storage_depth_mm") }

test "a depth is rounded to the nearest millimeter, with halves going up" {
  expect depth_of(basin(15, 9000)) == 600
  expect depth_of(basin(20, 6009)) == 300
  expect depth_of(basin(20, 6010)) == 301
  expect depth_of(basin(20, 2990)) == 150
  expect depth_of(basin(2.001, 1)) == 0
  expect depth_of(basin(0.001, 0)) == 0
  expect depth_of(basin(9_000_000_000_000_000, 9_000_000_000_000_000_000)) == 1000
}

test "a footprint and a depth that are exactly on their bounds meet them, with or without a site" {
  kind = pond_with([
    Condition { measurement: "footprint_m2", min: 30, max: 30 },
    Condition { measurement: "storage_depth_mm", min: 300, max: 300 },
  ])

  feature = each(basin(30, 9000), Feature { ..basin(30, 9000), site: Map() })
  expect rate(alone(feature, kind)).capacity_liters() == 9000
}

test "a site can't vouch for a footprint or a depth, and failures keep the conditions' order" {
  deep = Condition { measurement: "storage_depth_mm", max: 300 }
  narrow = Condition { measurement: "footprint_m2", min: 25 }
  expect rate(alone(basin(24.999, 9000), pond_with([deep, slope, narrow]))).violations == [
    Violation { condition: deep, measured: 360 },
    Violation { condition: slope, measured: none },
    Violation { condition: narrow, measured: 24.999 },
  ]
}

test "a depth that's too large to count stops a rating only if a condition needs it" {
  deep = Condition { measurement: "storage_depth_mm", min: 1 }
  expect rate(alone(basin(1, 9_223_372_036_854_775), pond_with([deep]))).violations == []

  well = each(basin(1, 9_223_372_036_854_776), basin(0.001, Int.max_value()))
  strict = pond_with([slope, deep])
  expect rate(alone(well, strict)) fails :reading_too_large("basin", "storage_depth_mm")
  expect rate(alone(well, pond_with([
    Condition { measurement: "footprint_m2", max: 1 },
  ]))).violations == []
}

test "a storage is judged to the liter, up to the largest that can be counted" {
  small = Condition { measurement: "storage_liters", max: 5000 }
  expect rate(alone(basin(1, 5000), pond_with([small]))).violations == []
  expect rate(alone(basin(1, 9_223_372_036_854_775), pond_with([small]))).violations
    == [Violation { condition: small, measured: 9_223_372_036_854_775 }]
  vast = basin(1, 9_223_372_036_854_776)
  expect rate(alone(vast, pond_with([small]))) fails :reading_too_large("basin", "storage_liters")
}
