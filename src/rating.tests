const slope = Condition { measurement: "slope", min: 0.5, max: 4 }
const soil_test = Condition { measurement: infiltration, min: 0 }

const swale = FeatureKind {
  credit: Rates { retention_percent: 40, sediment_removal_percent: 50 },
  drawdown_hours: 24,
  siting: [slope],
}

// Rates a feature of 10 square meters that stores 3,000 liters.
fn rated(kind: FeatureKind, readings: [(Text, Reading)]) -> Rating {
  feature = Feature {
    name: "ditch",
    kind: "swale",
    storage_liters: 3000,
    footprint_m2: 10,
    site: Map.of_pairs(readings),
    drains_to: "creek",
  }

  rate(feature, kind) else panic("these numbers are small")
}

test "both ends of a condition's range are allowed" {
  rating = rated(swale, [("slope", each(0.5, 2, 4)), (infiltration, 20)])
  expect rating.violations == [] and rating.capacity_liters() == 3000
}

test "a reading just outside the range leaves no capacity" {
  measured: Reading = each(0.499, 4.001, -1)
  rating = rated(swale, [("slope", measured), (infiltration, 20)])
  expect rating.violations == [Violation { condition: slope, measured }]
  expect rating.capacity_liters() == 0
}

test "what wasn't measured fails, and every failure is listed" {
  expect rated(swale, []).violations == [
    Violation { condition: slope, measured: none },
    Violation { condition: soil_test, measured: none },
  ]
}

test "a negative soil result fails" {
  expect rated(swale, [("slope", 2), (infiltration, -1)]).violations
    == [Violation { condition: soil_test, measured: -1 }]
}

test "a missing soil result is reported once if the city has a condition on it too" {
  condition = Condition { measurement: infiltration, min: 13 }
  expect rated(FeatureKind { ..swale, siting: [condition] }, []).violations
    == [Violation { condition, measured: none }]
}

test "storage that the soil can't empty in time isn't credited" {
  expect rated(swale, [("slope", 2), (infiltration, 5.003)]).capacity_liters() == 1200
  expect rated(swale, [("slope", 2), (infiltration, 0)]).capacity_liters() == 0
}

test "a lined feature needs no soil result" {
  lined = FeatureKind { ..swale, drawdown_hours: none }
  expect rated(lined, [("slope", 2)]).capacity_liters() == 3000
}
