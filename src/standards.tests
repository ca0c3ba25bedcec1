import ./samples { example_city }

const lawn = Surface { runoff_coefficient: 0.2, sediment_mg_per_liter: 54.5 }

test "runoff is area times depth times coefficient, to the nearest liter" {
  expect lawn.runoff(100, 25) == Load { liters: 500, sediment_mg: 27_250 }
  expect lawn.runoff(0.1, 25) == Load { liters: 1, sediment_mg: 55 }
  expect lawn.runoff(0.099, 25) == Load {}
}

test "runoff that's too large to count is refused" {
  expect lawn.runoff(9_000_000_000_000_000, each(1000, 1_000_000, 9_000_000_000_000_000)) is none
}

test "a city's tables are read exactly" {
  standards = Standards.from_json(example_city)
  expect standards.surfaces.get("lawn") == lawn
  expect standards.feature_kinds["swale"].siting
    == [Condition { measurement: "slope_percent", min: 0.5, max: 4 }]
}

test "a condition may have either bound alone, or two that are equal" {
  (bounds, condition) = each(
    (`"min": 0.5`, Condition { measurement: "slope_percent", min: 0.5 }),
    (`"max": 4`, Condition { measurement: "slope_percent", max: 4 }),
    (`"min": 4, "max": 4`, Condition { measurement: "slope_percent", min: 4, max: 4 }),
  )
  standards = Standards.from_json(example_city.replace(`"min": 0.5, "max": 4`, bounds))
  expect standards.feature_kinds["swale"].siting == [condition]
}

test "a mistake in the tables is refused, with its place" {
  (right, wrong, place) = each(
    (`"storm_depth_mm": 25`, `"storm_depth_mm": 0`, "storm_depth_mm"),
    ("0.95", "1.05", "surfaces.roof.runoff_coefficient"),
    (`"retention_percent": 50`, `"retention_percent": 101`, "required.retention_percent"),
    (`"max": 4`, `"max": 0.4`, "feature_kinds.swale.siting[0]"),
    (`"max": 4`, `"most": 4`, "feature_kinds.swale.siting[0].most"),
    (`"max": 4`, `"max": 4, "max": 9`, "feature_kinds.swale.siting[0].max"),
    (`"lawn"`, `"roof"`, "surfaces.roof"),
    (
      ",\n      \"siting\": [\{ \"measurement\": \"building_setback_m\", \"min\": 6 }]",
      "",
      "feature_kinds.pond.siting",
    ),
  )
  _ = Standards.from_json(example_city.replace(right, wrong)) catch e {
    expect e.path == place
    return
  }

  panic("{wrong} was accepted")
}
