// What the real main prints when a city limits the readings that come from the plan.
import server/scenarios { CommandResult }
import ./main { refusal, run_on }
import ./plan { Area, Feature, Plan }
import ./samples {
  lawn, paved, plan_of, roof, town, typical, with_conditions, with_footprint, with_reading,
}
import ./standards { Condition }

const shallow = Condition { measurement: "storage_depth_mm", max: 300 }
const compact = Condition { measurement: "footprint_m2", max: 50 }

test "a garden that's too deep earns no credit, whatever depth its site gives" with scenarios {
  city = with_conditions(town(), "rain garden", [shallow])
  deep = with_footprint(typical("garden", "rain garden", 9000, "creek"), 15)
  garden = with_reading(deep, "storage_depth_mm", 250)
  plan = plan_of([roof("roof", 400, "garden")], [garden], ["creek"])
  stdout = """
    Plan: FAIL (outlets passing: 0 of 1)
    Runoff 9,500 L = retained 0 L + discharged 9,500 L

    Area  Runoff L  Sediment mg
    roof     9,500      190,000

    Feature  Inflow L  Retained L  Released L  Bypassed L  Inflow mg  Removed mg
    garden      9,500           0           0       9,500    190,000           0

    garden (rain garden) earns no credit: storage_depth_mm is 600, and must be at most 300

    Outlet creek: FAIL
                    Runoff  Kept  Discharged  Must keep
      water L        9,500     0       9,500      4,750
      sediment mg  190,000     0     190,000    152,000
      Water retention is 4,750 L short:
        garden fails its siting conditions, and lets 9,500 L through
      Sediment removal is 152,000 mg short:
        garden fails its siting conditions, and lets 190,000 mg through

    """
  expect run_on("city plan", city, plan) == CommandResult { exit_code: 1, stdout }
}

test "a footprint and a depth needn't be given, and meet a bound that they're on" with scenarios {
  exact = Condition { measurement: "footprint_m2", min: 30, max: 30 }
  city = with_conditions(town(), "rain garden", [shallow, exact])
  garden = typical("garden", "rain garden", 9000, "creek")
  plan = plan_of([roof("roof", 400, "garden")], [garden], ["creek"])
  stdout = """
    Plan: PASS (outlets passing: 1 of 1)
    Runoff 9,500 L = retained 7,200 L + discharged 2,300 L

    Area  Runoff L  Sediment mg
    roof     9,500      190,000

    Feature  Inflow L  Retained L  Released L  Bypassed L  Inflow mg  Removed mg
    garden      9,500       7,200       1,800         500    190,000     171,000

    garden (rain garden) receives 9,500 L, but it stores 9,000 L

    Outlet creek: PASS
                    Runoff     Kept  Discharged  Must keep
      water L        9,500    7,200       2,300      4,750
      sediment mg  190,000  171,000      19,000    152,000

    """
  expect run_on("city plan", city, plan) == CommandResult { exit_code: 0, stdout }
}

test "a depth that's halfway between two millimeters is judged as the greater" with scenarios {
  city = with_conditions(town(), "rain garden", [Condition { ..shallow, min: 150 }])
  areas: List<Area> = [
    roof("east roof", 200, "east garden"),
    roof("west roof", 200, "west garden"),
    roof("north roof", 120, "north garden"),
  ]

  features: List<Feature> = [
    with_footprint(typical("east garden", "rain garden", 6009, "creek"), 20),
    with_footprint(typical("west garden", "rain garden", 6010, "sewer"), 20),
    with_footprint(typical("north garden", "rain garden", 2990, "ditch"), 20),
  ]

  plan = plan_of(areas, features, ["creek", "sewer", "ditch"])
  stdout = """
    Plan: FAIL (outlets passing: 2 of 3)
    Runoff 12,350 L = retained 6,080 L + discharged 6,270 L

    Area        Runoff L  Sediment mg
    east roof      4,750       95,000
    west roof      4,750       95,000
    north roof     2,850       57,000

    Feature       Inflow L  Retained L  Released L  Bypassed L  Inflow mg  Removed mg
    east garden      4,750       3,800         950           0     95,000      90,250
    west garden      4,750           0           0       4,750     95,000           0
    north garden     2,850       2,280         570           0     57,000      54,150

    west garden (rain garden) earns no credit: storage_depth_mm is 301, and must be at least 150 and at most 300

    Outlet creek: PASS
                   Runoff    Kept  Discharged  Must keep
      water L       4,750   3,800         950      2,375
      sediment mg  95,000  90,250       4,750     76,000

    Outlet sewer: FAIL
                   Runoff  Kept  Discharged  Must keep
      water L       4,750     0       4,750      2,375
      sediment mg  95,000     0      95,000     76,000
      Water retention is 2,375 L short:
        west garden fails its siting conditions, and lets 4,750 L through
      Sediment removal is 76,000 mg short:
        west garden fails its siting conditions, and lets 95,000 mg through

    Outlet ditch: PASS
                   Runoff    Kept  Discharged  Must keep
      water L       2,850   2,280         570      1,425
      sediment mg  57,000  54,150       2,850     45,600

    """
  expect run_on("city plan", city, plan) == CommandResult { exit_code: 1, stdout }
}

test "a footprint and a depth are reported in the order of the kind's conditions" with scenarios {
  var city = with_conditions(town(), "rain garden", [shallow])
  city.feature_kinds["pond"].siting = [
    Condition { measurement: "footprint_m2", min: 25 },
    Condition { measurement: "building_setback_m", min: 6 },
    Condition { measurement: "storage_depth_mm", min: 900, max: 2400 },
  ]

  var pond = with_footprint(typical("pond", "pond", 9000, "creek", overflows_to: "garden"), 24.999)
  pond.site = Map.of_pairs([("footprint_m2", 40), ("building_setback_m", 5)])
  garden = typical("garden", "rain garden", 9000, "creek")
  plan = plan_of([paved("lot", 400, "pond")], [pond, garden], ["creek"])
  stdout = """
    Plan: FAIL (outlets passing: 0 of 1)
    Runoff 9,000 L = retained 0 L + discharged 9,000 L

    Area  Runoff L  Sediment mg
    lot      9,000    1,350,000

    Feature  Inflow L  Retained L  Released L  Bypassed L  Inflow mg  Removed mg
    pond        9,000           0       9,000           0  1,350,000           0
    garden          0           0           0           0          0           0

    pond (pond) earns no credit: footprint_m2 is 24.999, and must be at least 25
    pond (pond) earns no credit: building_setback_m is 5, and must be at least 6
    pond (pond) earns no credit: storage_depth_mm is 360, and must be at least 900 and at most 2400

    Outlet creek: FAIL
                      Runoff  Kept  Discharged  Must keep
      water L          9,000     0       9,000      4,500
      sediment mg  1,350,000     0   1,350,000  1,080,000
      Water retention is 4,500 L short:
        pond fails its siting conditions, and lets 9,000 L through
      Sediment removal is 1,080,000 mg short:
        pond fails its siting conditions, and lets 1,350,000 mg through

    """
  expect run_on("city plan", city, plan) == CommandResult { exit_code: 1, stdout }
}

test "a footprint can be too large, and a feature with no storage too shallow" with scenarios {
  not_flat = Condition { measurement: "storage_depth_mm", min: 1 }
  city = with_conditions(with_conditions(town(), "rain garden", [compact]), "cistern", [not_flat])
  features: List<Feature> = [
    Feature { ..typical("tank", "cistern", 600, "creek"), storage_liters: 0 },
    with_footprint(typical("garden", "rain garden", 12_000, "creek"), 50.25),
  ]

  plan = plan_of([roof("roof", 100, "tank"), paved("lot", 400, "garden")], features, ["creek"])
  stdout = """
    Plan: FAIL (outlets passing: 0 of 1)
    Runoff 11,375 L = retained 0 L + discharged 11,375 L

    Area  Runoff L  Sediment mg
    roof     2,375       47,500
    lot      9,000    1,350,000

    Feature  Inflow L  Retained L  Released L  Bypassed L  Inflow mg  Removed mg
    tank        2,375           0           0       2,375     47,500           0
    garden      9,000           0           0       9,000  1,350,000           0

    tank (cistern) earns no credit: storage_depth_mm is 0, and must be at least 1
    garden (rain garden) earns no credit: footprint_m2 is 50.25, and must be at most 50

    Outlet creek: FAIL
                      Runoff  Kept  Discharged  Must keep
      water L         11,375     0      11,375      5,687
      sediment mg  1,397,500     0   1,397,500  1,118,000
      Water retention is 5,687 L short:
        garden fails its siting conditions, and lets 9,000 L through
        tank fails its siting conditions, and lets 2,375 L through
      Sediment removal is 1,118,000 mg short:
        garden fails its siting conditions, and lets 1,350,000 mg through
        tank fails its siting conditions, and lets 47,500 mg through

    """
  expect run_on("city plan", city, plan) == CommandResult { exit_code: 1, stdout }
}

test "a footprint and a depth in a site can't fail a feature" with scenarios {
  city = with_conditions(town(), "rain garden", [compact, shallow])
  garden = with_footprint(typical("garden", "rain garden", 9000, "creek"), 40)
  features: List<Feature> = [
    with_footprint(typical("tank", "cistern", 3000, "creek"), 1.25),
    with_reading(with_reading(garden, "footprint_m2", 80), "storage_depth_mm", 900),
  ]

  plan = plan_of([roof("roof", 100, "tank"), paved("lot", 400, "garden")], features, ["creek"])
  stdout = """
    Plan: PASS (outlets passing: 1 of 1)
    Runoff 11,375 L = retained 9,575 L + discharged 1,800 L

    Area  Runoff L  Sediment mg
    roof     2,375       47,500
    lot      9,000    1,350,000

    Feature  Inflow L  Retained L  Released L  Bypassed L  Inflow mg  Removed mg
    tank        2,375       2,375           0           0     47,500      47,500
    garden      9,000       7,200       1,800           0  1,350,000   1,282,500

    Outlet creek: PASS
                      Runoff       Kept  Discharged  Must keep
      water L         11,375      9,575       1,800      5,687
      sediment mg  1,397,500  1,330,000      67,500  1,118,000

    """
  expect run_on("city plan", city, plan) == CommandResult { exit_code: 0, stdout }
}

test "a drainage area has each area once, and none that's behind a dry link" with scenarios {
  city = with_conditions(town(), "rain garden", [
    Condition { measurement: "storage_liters", max: 5000 },
    Condition { measurement: "drainage_area_m2", max: 200 },
  ])

  garden = with_reading(typical("garden", "rain garden", 9000, "creek"), "storage_liters", 5000)
  plan = plan_of(
    [paved("lot", 300, "pond"), paved("walk", 100.5, "swale"), roof("roof", 100, "cistern")],
    [
      typical("cistern", "cistern", 3000, "garden", overflows_to: "sewer"),
      typical("pond", "pond", 9000, "garden", overflows_to: "swale"),
      typical("swale", "swale", 3000, "garden"),
      with_reading(garden, "drainage_area_m2", 200),
    ],
  )
  stdout = """
    Plan: FAIL (outlets passing: 1 of 2)
    Runoff 11,386 L = retained 3,280 L + discharged 8,106 L

    Area  Runoff L  Sediment mg
    lot      6,750    1,012,500
    walk     2,261      339,150
    roof     2,375       47,500

    Feature  Inflow L  Retained L  Released L  Bypassed L  Inflow mg  Removed mg
    cistern     2,375       2,375           0           0     47,500      47,500
    pond        6,750           0       6,750           0  1,012,500     810,000
    swale       2,261         905       1,356           0    339,150     237,450
    garden      8,106           0           0       8,106    304,200           0

    garden (rain garden) earns no credit: storage_liters is 9000, and must be at most 5000
    garden (rain garden) earns no credit: drainage_area_m2 is 400.5, and must be at most 200

    Outlet creek: FAIL
                      Runoff       Kept  Discharged  Must keep
      water L          9,011        905       8,106      4,505
      sediment mg  1,351,650  1,047,450     304,200  1,081,320
      Water retention is 3,600 L short:
        garden fails its siting conditions, and lets 8,106 L through
        pond is of a kind that earns too little credit, and lets 6,750 L through
        swale is of a kind that earns too little credit, and lets 1,356 L through
      Sediment removal is 33,870 mg short:
        garden fails its siting conditions, and lets 304,200 mg through
        swale is of a kind that earns too little credit, and lets 101,700 mg through

    Outlet sewer: PASS
                   Runoff    Kept  Discharged  Must keep
      water L       2,375   2,375           0      1,187
      sediment mg  47,500  47,500           0     38,000

    """
  expect run_on("city plan", city, plan) == CommandResult { exit_code: 1, stdout }
}

fn roof_above_deep_tank() -> Plan {
  thin = with_footprint(typical("deep tank", "cistern", 1, "creek"), 0.001)
  tank = Feature { ..thin, storage_liters: 9_000_000_000_000_000_000 }
  plan_of([roof("roof", 100, "deep tank")], [tank], ["creek"])
}

test "a depth that's too large to count is refused, under the feature's name" with scenarios {
  city = with_conditions(town(), "cistern", [Condition { ..shallow, max: 3000 }])
  expect run_on("city plan", city, roof_above_deep_tank())
    == refusal(`plan: "deep tank": storage_depth_mm is too large to count`)
}

test "a depth that's too large to count is no fault if no condition needs it" with scenarios {
  city = with_conditions(town(), "rain garden", [shallow])
  plan = roof_above_deep_tank()
  stdout = """
    Plan: PASS (outlets passing: 1 of 1)
    Runoff 2,375 L = retained 2,375 L + discharged 0 L

    Area  Runoff L  Sediment mg
    roof     2,375       47,500

    Feature    Inflow L  Retained L  Released L  Bypassed L  Inflow mg  Removed mg
    deep tank     2,375       2,375           0           0     47,500      47,500

    Outlet creek: PASS
                   Runoff    Kept  Discharged  Must keep
      water L       2,375   2,375           0      1,187
      sediment mg  47,500  47,500           0     38,000

    """
  expect run_on("city plan", city, plan) == CommandResult { exit_code: 0, stdout }
}

test "a refusal names the reading that's too large to count" with scenarios {
  city = with_conditions(town(), "rain garden", [shallow])
  thin = with_footprint(typical("garden", "rain garden", 1, "creek"), 0.001)
  garden = Feature { ..thin, storage_liters: 4_611_686_018_427_387_904 }
  plan = plan_of([paved("lot", 400, "garden")], [garden], ["creek"])
  expect run_on(each("city plan", "--size city plan"), city, plan)
    == refusal(`plan: "garden": storage_depth_mm is too large to count`)
}

test "a drainage area that's too large to count is refused by name" with scenarios {
  limit = Condition { measurement: "drainage_area_m2", max: 2000 }
  areas: List<Area> = [
    lawn("north field", 9_000_000_000_000_000, "garden"),
    lawn("south field", 9_000_000_000_000_000, "garden"),
  ]

  plan = plan_of(areas, [typical("garden", "rain garden", 9000, "creek")], ["creek"])
  expect run_on("city plan", with_conditions(town(), "rain garden", [limit]), plan)
    == refusal(`plan: "garden": drainage_area_m2 is too large to count`)
}
