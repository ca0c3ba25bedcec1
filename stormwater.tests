import ./src/samples { example_city, example_plan }

test "a plan can be built in code" {
  roof = Area { name: "shed", surface: "roof", area_m2: 40, drains_to: "ditch" }
  found = Review.of(Plan { areas: [roof], outlets: ["ditch"] }, Standards.from_json(example_city))

  cause = Cause { name: "shed", reason: :untreated_area, amount: 950 }
  expect found.outlets[0].shortfalls[0]
    == Shortfall { measure: :water, amount: 475, causes: [cause] }
  expect report_text(found).contains("Outlet ditch: FAIL\n")
}

test "a caller gets the command's proposal, and a plan that it can review" {
  city = Standards.from_json(example_city)
  found = Sizing.of(Plan.from_json(example_plan), city)
  expect found.enlargements.map(each => (each.drawn.name, each.proposed.footprint_m2))
    == [("back garden", 40)]
  expect Review.of(found.plan, city) == found.review and found.review.passes()
  expect sizing_text(found).starts_with("Sizing: PASS (outlets passing: 2 of 2)\n")
}

test "a caller's condition on depth is judged by the feature's own figures" {
  shallow = Condition { measurement: "storage_depth_mm", max: 300 }
  var city = Standards.from_json(example_city), drawn = Plan.from_json(example_plan)
  city.feature_kinds["rain garden"].siting.push(shallow)
  drawn.features[2].site["storage_depth_mm"] = 250

  // The front garden is just 300 mm deep.
  gardens = Review.of(drawn, city).features.filter(each => each.kind == "rain garden")
  expect gardens.sorted_by(each => each.name[..]).map(each => each.rating.violations)
    == [[Violation { condition: shallow, measured: 500 }], []]

  drawn.features[2].storage_liters = Int.max_value()
  expect Review.of(drawn, city) fails :reading_too_large("back garden", "storage_depth_mm")
  expect Sizing.of(drawn, city) fails :reading_too_large("back garden", "storage_depth_mm")
}

// Each kind of decimal is a type of its own, and a caller can name only those that are exported.
test "every number in a plan or a city has a type that a caller can name" (
  storm_depth_mm: Positive,
  runoff_coefficient: Coefficient,
  sediment_mg_per_liter: Quantity,
  percent: Percent,
  hours: Amount,
  reading: Reading,
  area_m2: Quantity,
  footprint_m2: Positive,
  room: Room,
  storage_liters: Amount,
) {
  rates = Rates { retention_percent: percent, sediment_removal_percent: percent }
  slope = Condition { measurement: "slope", min: reading, max: reading }
  swale = FeatureKind { credit: rates, drawdown_hours: hours, siting: [slope] }
  city = Standards {
    storm_depth_mm,
    required: rates,
    surfaces: Map.of_pairs([("roof", Surface { runoff_coefficient, sediment_mg_per_liter })]),
    feature_kinds: Map.of_pairs([("swale", swale)]),
  }

  ditch = Feature {
    name: "ditch",
    kind: "swale",
    storage_liters,
    footprint_m2,
    site: Map.of_pairs([("slope", reading), ("infiltration_mm_per_hour", 1)]),
    drains_to: "creek",
  }

  expect Feature { ..ditch, max_footprint_m2: room }.fits_room()
    == (footprint_m2.units <= room.units)

  shed = Area { name: "shed", surface: "roof", area_m2, drains_to: "ditch" }
  found = Review.of(
    Plan { areas: [shed], features: [ditch], outlets: ["creek"] },
    city,
  ) catch :too_large(_) {
    return
  }

  expect found.features[0].rating.violations == []
}
