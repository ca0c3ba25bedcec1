// These tests run the real main on a simulated machine.
import json
import server/scenarios { CommandResult, run_command, write_file }
import ./names { Name }
import ./plan { Area, Feature }
import ./samples {
  example_city, example_plan, example_report, paved, town, typical, with_reading, without_reading,
}
import ./standards { Condition, Reading }

fn with_examples(scene: fn()) {
  scenarios.run(main, autostart: false, () => {
    write_file("city", example_city)
    write_file("plan", example_plan)
    scene()
  })
}

// Runs the command on a machine that has these two files, as "city" and "plan".
fn run_on_files(
  command: Str,
  city: [u8] = example_city,
  plan: [u8] = example_plan,
) -> CommandResult {
  var outcome: CommandResult? = none
  scenarios.run(main, autostart: false, () => {
    write_file("city", city)
    write_file("plan", plan)
    outcome = run_command(command)
  })

  outcome else panic("the scene runs the command")
}

pub fn run_on(command: Str, city: Standards, plan: Plan) -> CommandResult {
  run_on_files(command, json.encode(city), json.encode(plan))
}

pub fn refusal(message: Str) -> CommandResult {
  CommandResult { exit_code: 2, stderr: "stormwater: {message}\n" }
}

test "a plan that fails is reported, and exits with 1" with scenarios {
  with_examples(() => {
    expect run_command("city plan")
      == CommandResult { exit_code: 1, stdout: example_report.utf8_lossy() }
  })
}

test "mending what the report blames makes the plan pass" with scenarios {
  with_examples(() => {
    mended = example_plan
      .replace(`"slope_percent": 6`, `"slope_percent": 3`)
      .replace(`120, "drains_to": "creek"`, `120, "drains_to": "low pond"`)
    write_file("plan", mended)
    run = run_command("city plan")
    expect run.exit_code == 0 and run.stdout.starts_with("Plan: PASS (outlets passing: 2 of 2)\n")
  })
}

test "a cistern is credited where its overflow goes, and not where it drains" with scenarios {
  city = `{"storm_depth_mm": 25,`
    + `"required": {"retention_percent": 50, "sediment_removal_percent": 80},`
    + `"surfaces": {"pavement": {"runoff_coefficient": 0.9, "sediment_mg_per_liter": 150}},`
    + `"feature_kinds": {"cistern": {"siting": [],`
    + `"credit": {"retention_percent": 100, "sediment_removal_percent": 0}}}}`
  plan = `{"outlets": ["creek", "sewer"], "areas": [`
    + `{"name": "lot", "surface": "pavement", "area_m2": 800, "drains_to": "tank"},`
    + `{"name": "road", "surface": "pavement", "area_m2": 200, "drains_to": "creek"}],`
    + `"features": [{"name": "tank", "kind": "cistern", "storage_liters": 18000,`
    + `"footprint_m2": 20, "site": {}, "drains_to": "creek", "overflows_to": "sewer"}]}`
  expected = """
    Plan: FAIL (outlets passing: 1 of 2)
    Runoff 22,500 L = retained 18,000 L + discharged 4,500 L

    Area  Runoff L  Sediment mg
    lot     18,000    2,700,000
    road     4,500      675,000

    Feature  Inflow L  Retained L  Released L  Bypassed L  Inflow mg  Removed mg
    tank       18,000      18,000           0           0  2,700,000   2,700,000

    Outlet creek: FAIL
                    Runoff  Kept  Discharged  Must keep
      water L        4,500     0       4,500      2,250
      sediment mg  675,000     0     675,000    540,000
      Water retention is 2,250 L short:
        road is untreated, and lets 4,500 L through
      Sediment removal is 540,000 mg short:
        road is untreated, and lets 675,000 mg through

    Outlet sewer: PASS
                      Runoff       Kept  Discharged  Must keep
      water L         18,000     18,000           0      9,000
      sediment mg  2,700,000  2,700,000           0  2,160,000

    """
  with_examples(() => {
    write_file("city", city)
    write_file("plan", plan)
    expect run_command("city plan") == CommandResult { exit_code: 1, stdout: expected }
  })
}

test "a mistake in the plan is refused, with no report" with scenarios {
  (right, wrong, message) = each(
    ("400", "-400", `"areas[0].area_m2": must be at least 0`),
    ("400", "400.0001", `"areas[0].area_m2": must have at most 3 digits after the point`),
    (
      "overflows_to",
      "overflow_to",
      `"features[2]": line 31: overflow_to isn't allowed here. Did you mean overflows_to?`,
    ),
    (`"storage_liters": 9000,`, "", `"features[0].storage_liters": is needed`),
    (
      `"slope_percent": 6`,
      `"slope_percent": 6, "slope_percent": 3`,
      `"features[1].site.*, line 21": appears twice`,
    ),
    (`"driveway"`, `"a\nPASS"`, `"areas[2].name": must be one line of visible text`),
    ("800,", "9000000000000000,", `"parking lot": the water or sediment is too much to count`),
    (`"driveway"`, `"creek"`, `the name "creek" is used more than once`),
    (`"roof"`, `"thatch"`, `"office roof": the city has no surface "thatch"`),
    (`"pond"`, `"moat"`, `"low pond": the city has no feature kind "moat"`),
    (`["street sewer", `, "[", `"front garden": "street sewer" isn't a feature or an outlet`),
    (
      `to": "low pond"`,
      `to": "lot swale"`,
      "water drains in a circle through back garden, lot swale",
    ),
  )
  with_examples(() => {
    write_file("plan", example_plan.replace(right, wrong))
    expect run_command("city plan") == refusal("plan: {message}")
    expect run_command("--size city plan") == refusal("plan: {message}")
  })
}

fn plan_with_room(room: Str) -> List<u8> {
  example_plan.replace(`"footprint_m2": 30`, `"footprint_m2": 30, "max_footprint_m2": ` + room)
}

test "a room that's less than the footprint is refused, under the feature's name" with scenarios {
  room = each("29.999", "0", "-1")
  with_examples(() => {
    write_file("plan", plan_with_room(room))
    expect run_command(each("city plan", "--size city plan"))
      == refusal(`plan: "front garden": max_footprint_m2 is less than footprint_m2`)
  })
}

test "a room that's large enough changes nothing in a review" with scenarios {
  room = each("30", "30.001", "1000")
  with_examples(() => {
    write_file("plan", plan_with_room(room))
    expect run_command("city plan")
      == CommandResult { exit_code: 1, stdout: example_report.utf8_lossy() }
  })
}

test "a room that's inside the site is refused, and not ignored" with scenarios {
  setback = `"building_setback_m": 12`
  message = `"back garden": max_footprint_m2 is in site, but the room belongs beside footprint_m2`
  with_examples(() => {
    write_file("plan", example_plan.replace(setback, setback + `, "max_footprint_m2": 21`))
    expect run_command(each("--size city plan", "city plan")) == refusal("plan: {message}")
  })
}

test "a plan with no areas is refused, and doesn't pass" with scenarios {
  with_examples(() => {
    write_file("plan", `{"areas": [], "outlets": ["creek"]}`)
    expect run_command("city plan") == refusal("plan: the plan has no areas")
  })
}

test "a condition with no bounds is refused, and doesn't let the plan pass" with scenarios {
  no_bounds = each("", `, "min": null, "max": null`)
  with_examples(() => {
    write_file("city", example_city.replace(`, "min": 0.5, "max": 4`, no_bounds))
    expect run_command("city plan")
      == refusal(`city: "feature_kinds.*.siting[0], line 22": needs a min, a max or both`)
  })
}

test "a file that's missing or isn't the city's is refused" with scenarios {
  with_examples(() => {
    expect run_command("x plan") == refusal("x: no such file or folder")
    expect run_command("city x") == refusal("x: no such file or folder")
    write_file("city", `{}`)
    expect run_command("city plan") == refusal(`city: "storm_depth_mm": is needed`)
    expect run_command("city").exit_code == 2
  })
}

test "a plan that would pass with the proposed sizes still exits with 1" with scenarios {
  with_examples(() => {
    stdout = example_report.utf8_lossy()
      + "\nSizing: PASS (outlets passing: 2 of 2)\n"
      + "  Enlarge back garden from 20 m2 and 10,000 L to 40 m2 and 20,000 L\n"
    expect run_command("--size city plan") == CommandResult { exit_code: 1, stdout }
  })
}

const siting_city = `{"storm_depth_mm": 25,`
  + `"required": {"retention_percent": 50, "sediment_removal_percent": 80},`
  + `"surfaces": {"roof": {"runoff_coefficient": 0.95, "sediment_mg_per_liter": 20},`
  + `"pavement": {"runoff_coefficient": 0.9, "sediment_mg_per_liter": 150}}, "feature_kinds": {`
  + `"rain garden": {"siting": [GARDEN], "drawdown_hours": 24,`
  + `"credit": {"retention_percent": 80, "sediment_removal_percent": 75}},`
  + `"pond": {"siting": [POND],`
  + `"credit": {"retention_percent": 0, "sediment_removal_percent": 80}},`
  + `"cistern": {"siting": [CISTERN],`
  + `"credit": {"retention_percent": 100, "sediment_removal_percent": 0}}}}`

// Each argument is that kind's siting conditions.
fn city_with(garden: Str = "", pond: Str = "", cistern: Str = "") -> Text {
  siting_city.replace("GARDEN", garden).replace("POND", pond).replace("CISTERN", cistern)
}

fn expect_review(city: Str, plan: Str, expected: CommandResult) {
  with_examples(() => {
    write_file("city", city)
    write_file("plan", plan)
    expect run_command("city plan") == expected
  })
}

test "a garden that's too deep earns no credit, whatever depth its site gives" with scenarios {
  garden = `{"measurement": "storage_depth_mm", "max": 300}`
  plan = `{"areas": [{"name": "roof", "surface": "roof", "area_m2": 400, "drains_to": "garden"}],`
    + `"features": [{"name": "garden", "kind": "rain garden", "storage_liters": 9000,`
    + `"footprint_m2": 15, "site": {"infiltration_mm_per_hour": 25, "storage_depth_mm": 250},`
    + `"drains_to": "creek"}], "outlets": ["creek"]}`
  stdout = """
    Plan: FAIL (outlets passing: 0 of 1)
    Runoff 9,500 L = retained 0 L + discharged 9,500 L

    Area  Runoff L  Sediment mg
    roof     9,500      190,000

    Feature  Inflow L  Retained L  Released L  Bypassed L  Inflow mg  Removed mg
    garden      9,500           0           0       9,500    190,000           0

    garden (rain garden) earns no credit: storage_depth_mm is 600, and must be at most 300

    Outlet creek: FAIL
                    Runoff  Kept  Discharged  Must keep
      water L        9,500     0       9,500      4,750
      sediment mg  190,000     0     190,000    152,000
      Water retention is 4,750 L short:
        garden fails its siting conditions, and lets 9,500 L through
      Sediment removal is 152,000 mg short:
        garden fails its siting conditions, and lets 190,000 mg through

    """
  expect_review(city_with(garden: garden), plan, CommandResult { exit_code: 1, stdout })
}

test "a footprint and a depth needn't be given, and meet a bound that they're on" with scenarios {
  garden = `{"measurement": "storage_depth_mm", "max": 300},`
    + `{"measurement": "footprint_m2", "min": 30, "max": 30}`
  plan = `{"areas": [{"name": "roof", "surface": "roof", "area_m2": 400, "drains_to": "garden"}],`
    + `"features": [{"name": "garden", "kind": "rain garden", "storage_liters": 9000,`
    + `"footprint_m2": 30, "site": {"infiltration_mm_per_hour": 25}, "drains_to": "creek"}],`
    + `"outlets": ["creek"]}`
  stdout = """
    Plan: PASS (outlets passing: 1 of 1)
    Runoff 9,500 L = retained 7,200 L + discharged 2,300 L

    Area  Runoff L  Sediment mg
    roof     9,500      190,000

    Feature  Inflow L  Retained L  Released L  Bypassed L  Inflow mg  Removed mg
    garden      9,500       7,200       1,800         500    190,000     171,000

    garden (rain garden) receives 9,500 L, but it stores 9,000 L

    Outlet creek: PASS
                    Runoff     Kept  Discharged  Must keep
      water L        9,500    7,200       2,300      4,750
      sediment mg  190,000  171,000      19,000    152,000

    """
  expect_review(city_with(garden: garden), plan, CommandResult { exit_code: 0, stdout })
}

test "a depth that's halfway between two millimeters is judged as the greater" with scenarios {
  garden = `{"measurement": "storage_depth_mm", "min": 150, "max": 300}`
  plan = `{"areas": [{"name": "east roof", "surface": "roof", "area_m2": 200,`
    + `"drains_to": "east garden"},`
    + `{"name": "west roof", "surface": "roof", "area_m2": 200, "drains_to": "west garden"},`
    + `{"name": "north roof", "surface": "roof", "area_m2": 120, "drains_to": "north garden"}],`
    + `"features": [{"name": "east garden", "kind": "rain garden", "storage_liters": 6009,`
    + `"footprint_m2": 20, "site": {"infiltration_mm_per_hour": 25}, "drains_to": "creek"},`
    + `{"name": "west garden", "kind": "rain garden", "storage_liters": 6010, "footprint_m2": 20,`
    + `"site": {"infiltration_mm_per_hour": 25}, "drains_to": "sewer"},`
    + `{"name": "north garden", "kind": "rain garden", "storage_liters": 2990, "footprint_m2": 20,`
    + `"site": {"infiltration_mm_per_hour": 25}, "drains_to": "ditch"}], "outlets": ["creek",`
    + `"sewer", "ditch"]}`
  stdout = """
    Plan: FAIL (outlets passing: 2 of 3)
    Runoff 12,350 L = retained 6,080 L + discharged 6,270 L

    Area        Runoff L  Sediment mg
    east roof      4,750       95,000
    west roof      4,750       95,000
    north roof     2,850       57,000

    Feature       Inflow L  Retained L  Released L  Bypassed L  Inflow mg  Removed mg
    east garden      4,750       3,800         950           0     95,000      90,250
    west garden      4,750           0           0       4,750     95,000           0
    north garden     2,850       2,280         570           0     57,000      54,150

    west garden (rain garden) earns no credit: storage_depth_mm is 301, and must be at least 150 and at most 300

    Outlet creek: PASS
                   Runoff    Kept  Discharged  Must keep
      water L       4,750   3,800         950      2,375
      sediment mg  95,000  90,250       4,750     76,000

    Outlet sewer: FAIL
                   Runoff  Kept  Discharged  Must keep
      water L       4,750     0       4,750      2,375
      sediment mg  95,000     0      95,000     76,000
      Water retention is 2,375 L short:
        west garden fails its siting conditions, and lets 4,750 L through
      Sediment removal is 76,000 mg short:
        west garden fails its siting conditions, and lets 95,000 mg through

    Outlet ditch: PASS
                   Runoff    Kept  Discharged  Must keep
      water L       2,850   2,280         570      1,425
      sediment mg  57,000  54,150       2,850     45,600

    """
  expect_review(city_with(garden: garden), plan, CommandResult { exit_code: 1, stdout })
}

test "a footprint and a depth are reported in the order of the kind's conditions" with scenarios {
  garden = `{"measurement": "storage_depth_mm", "max": 300}`
  pond = `{"measurement": "footprint_m2", "min": 25},`
    + `{"measurement": "building_setback_m", "min": 6},`
    + `{"measurement": "storage_depth_mm", "min": 900, "max": 2400}`
  plan = `{"areas": [{"name": "lot", "surface": "pavement", "area_m2": 400, "drains_to": "pond"}],`
    + `"features": [{"name": "pond", "kind": "pond", "storage_liters": 9000,`
    + `"footprint_m2": 24.999, "site": {"footprint_m2": 40, "building_setback_m": 5},`
    + `"drains_to": "creek", "overflows_to": "garden"},`
    + `{"name": "garden", "kind": "rain garden", "storage_liters": 9000, "footprint_m2": 30,`
    + `"site": {"infiltration_mm_per_hour": 25}, "drains_to": "creek"}], "outlets": ["creek"]}`
  stdout = """
    Plan: FAIL (outlets passing: 0 of 1)
    Runoff 9,000 L = retained 0 L + discharged 9,000 L

    Area  Runoff L  Sediment mg
    lot      9,000    1,350,000

    Feature  Inflow L  Retained L  Released L  Bypassed L  Inflow mg  Removed mg
    pond        9,000           0       9,000           0  1,350,000           0
    garden          0           0           0           0          0           0

    pond (pond) earns no credit: footprint_m2 is 24.999, and must be at least 25
    pond (pond) earns no credit: building_setback_m is 5, and must be at least 6
    pond (pond) earns no credit: storage_depth_mm is 360, and must be at least 900 and at most 2400

    Outlet creek: FAIL
                      Runoff  Kept  Discharged  Must keep
      water L          9,000     0       9,000      4,500
      sediment mg  1,350,000     0   1,350,000  1,080,000
      Water retention is 4,500 L short:
        pond fails its siting conditions, and lets 9,000 L through
      Sediment removal is 1,080,000 mg short:
        pond fails its siting conditions, and lets 1,350,000 mg through

    """
  expect_review(city_with(garden: garden, pond: pond), plan, CommandResult { exit_code: 1, stdout })
}

test "a footprint can be too large, and a feature with no storage too shallow" with scenarios {
  garden = `{"measurement": "footprint_m2", "max": 50}`
  cistern = `{"measurement": "storage_depth_mm", "min": 1}`
  plan = `{"areas": [{"name": "roof", "surface": "roof", "area_m2": 100, "drains_to": "tank"},`
    + `{"name": "lot", "surface": "pavement", "area_m2": 400, "drains_to": "garden"}],`
    + `"features": [{"name": "tank", "kind": "cistern", "storage_liters": 0, "footprint_m2": 2,`
    + `"drains_to": "creek"},`
    + `{"name": "garden", "kind": "rain garden", "storage_liters": 12000, "footprint_m2": 50.25,`
    + `"site": {"infiltration_mm_per_hour": 25}, "drains_to": "creek"}], "outlets": ["creek"]}`
  stdout = """
    Plan: FAIL (outlets passing: 0 of 1)
    Runoff 11,375 L = retained 0 L + discharged 11,375 L

    Area  Runoff L  Sediment mg
    roof     2,375       47,500
    lot      9,000    1,350,000

    Feature  Inflow L  Retained L  Released L  Bypassed L  Inflow mg  Removed mg
    tank        2,375           0           0       2,375     47,500           0
    garden      9,000           0           0       9,000  1,350,000           0

    tank (cistern) earns no credit: storage_depth_mm is 0, and must be at least 1
    garden (rain garden) earns no credit: footprint_m2 is 50.25, and must be at most 50

    Outlet creek: FAIL
                      Runoff  Kept  Discharged  Must keep
      water L         11,375     0      11,375      5,687
      sediment mg  1,397,500     0   1,397,500  1,118,000
      Water retention is 5,687 L short:
        garden fails its siting conditions, and lets 9,000 L through
        tank fails its siting conditions, and lets 2,375 L through
      Sediment removal is 1,118,000 mg short:
        garden fails its siting conditions, and lets 1,350,000 mg through
        tank fails its siting conditions, and lets 47,500 mg through

    """
  expect_review(city_with(garden: garden, cistern: cistern), plan, CommandResult {
    exit_code: 1,
    stdout,
  })
}

test "a footprint and a depth in a site can't fail a feature" with scenarios {
  garden = `{"measurement": "footprint_m2", "max": 50},`
    + `{"measurement": "storage_depth_mm", "max": 300}`
  plan = `{"areas": [{"name": "roof", "surface": "roof", "area_m2": 100, "drains_to": "tank"},`
    + `{"name": "lot", "surface": "pavement", "area_m2": 400, "drains_to": "garden"}],`
    + `"features": [{"name": "tank", "kind": "cistern", "storage_liters": 3000,`
    + `"footprint_m2": 1.25, "drains_to": "creek"},`
    + `{"name": "garden", "kind": "rain garden", "storage_liters": 9000, "footprint_m2": 40,`
    + `"site": {"infiltration_mm_per_hour": 25, "footprint_m2": 80, "storage_depth_mm": 900},`
    + `"drains_to": "creek"}], "outlets": ["creek"]}`
  stdout = """
    Plan: PASS (outlets passing: 1 of 1)
    Runoff 11,375 L = retained 9,575 L + discharged 1,800 L

    Area  Runoff L  Sediment mg
    roof     2,375       47,500
    lot      9,000    1,350,000

    Feature  Inflow L  Retained L  Released L  Bypassed L  Inflow mg  Removed mg
    tank        2,375       2,375           0           0     47,500      47,500
    garden      9,000       7,200       1,800           0  1,350,000   1,282,500

    Outlet creek: PASS
                      Runoff       Kept  Discharged  Must keep
      water L         11,375      9,575       1,800      5,687
      sediment mg  1,397,500  1,330,000      67,500  1,118,000

    """
  expect_review(city_with(garden: garden), plan, CommandResult { exit_code: 0, stdout })
}

test "a depth that's too large to count is refused, under the feature's name" with scenarios {
  cistern = `{"measurement": "storage_depth_mm", "max": 3000}`
  plan = `{"areas": [{"name": "roof", "surface": "roof", "area_m2": 100,`
    + `"drains_to": "deep tank"}],`
    + `"features": [{"name": "deep tank", "kind": "cistern", "storage_liters": 9000000000000000000,`
    + `"footprint_m2": 0.001, "drains_to": "creek"}], "outlets": ["creek"]}`
  expect_review(
    city_with(cistern: cistern),
    plan,
    refusal(`plan: "deep tank": storage_depth_mm is too large to count`),
  )
}

test "a depth that's too large to count is no fault if no condition needs it" with scenarios {
  garden = `{"measurement": "storage_depth_mm", "max": 300}`
  plan = `{"areas": [{"name": "roof", "surface": "roof", "area_m2": 100,`
    + `"drains_to": "deep tank"}],`
    + `"features": [{"name": "deep tank", "kind": "cistern", "storage_liters": 9000000000000000000,`
    + `"footprint_m2": 0.001, "drains_to": "creek"}], "outlets": ["creek"]}`
  stdout = """
    Plan: PASS (outlets passing: 1 of 1)
    Runoff 2,375 L = retained 2,375 L + discharged 0 L

    Area  Runoff L  Sediment mg
    roof     2,375       47,500

    Feature    Inflow L  Retained L  Released L  Bypassed L  Inflow mg  Removed mg
    deep tank     2,375       2,375           0           0     47,500      47,500

    Outlet creek: PASS
                   Runoff    Kept  Discharged  Must keep
      water L       2,375   2,375           0      1,187
      sediment mg  47,500  47,500           0     38,000

    """
  expect_review(city_with(garden: garden), plan, CommandResult { exit_code: 0, stdout })
}

fn expect_run(command: Str, city: Standards, plan: Plan, expected: CommandResult) {
  with_examples(() => {
    write_file("city", json.encode(city))
    write_file("plan", json.encode(plan))
    expect run_command(command) == expected
  })
}

test "a plan that fails doesn't pass once its pond's setback is left out" {
  pond = typical("pond", "pond", 9000, "creek", overflows_to: "garden")
  plan = Plan {
    areas: [paved("lot", 400, "pond")],
    features: [
      each(pond, without_reading(pond, "building_setback_m")),
      typical("garden", "rain garden", 9000, "creek"),
    ],
    outlets: ["creek"],
  }

  review = Review.of(plan, town())
  expect not review.passes() and review.features[1].treatment.inflow.liters == 0
}

test "a badly sited split feature fills first, and is named once for both parts" with scenarios {
  pond = typical("pond", "pond", 6000, "creek", overflows_to: "garden")
  plan = Plan {
    areas: [paved("lot", 400, "pond")],
    features: [
      without_reading(pond, "building_setback_m"),
      typical("garden", "rain garden", 1500, "creek"),
    ],
    outlets: ["creek"],
  }

  stdout = """
    Plan: FAIL (outlets passing: 0 of 1)
    Runoff 9,000 L = retained 1,200 L + discharged 7,800 L

    Area  Runoff L  Sediment mg
    lot      9,000    1,350,000

    Feature  Inflow L  Retained L  Released L  Bypassed L  Inflow mg  Removed mg
    pond        9,000           0       6,000       3,000  1,350,000           0
    garden      3,000       1,200         300       1,500    450,000     213,750

    pond (pond) earns no credit: building_setback_m wasn't measured
    garden (rain garden) receives 3,000 L, but it stores 1,500 L

    Outlet creek: FAIL
                      Runoff     Kept  Discharged  Must keep
      water L          9,000    1,200       7,800      4,500
      sediment mg  1,350,000  213,750   1,136,250  1,080,000
      Water retention is 3,300 L short:
        pond fails its siting conditions, and lets 9,000 L through
        garden is undersized, and lets 1,500 L through
      Sediment removal is 866,250 mg short:
        pond fails its siting conditions, and lets 1,350,000 mg through
        garden is undersized, and lets 225,000 mg through

    """
  expect_run("city plan", town(), plan, CommandResult { exit_code: 1, stdout })
}

test "a badly sited split feature fills what its soil takes, and divides credit" with scenarios {
  steep = with_reading(typical("swale", "swale", 9000, "garden", "sewer"), "slope_percent", 6)
  plan = Plan {
    areas: [paved("lot", 800, "cistern")],
    features: [
      typical("cistern", "cistern", 6000, "swale"),
      with_reading(steep, "infiltration_mm_per_hour", 10),
      typical("garden", "rain garden", 9000, "creek"),
    ],
    outlets: ["creek", "sewer"],
  }

  stdout = """
    Plan: FAIL (outlets passing: 1 of 2)
    Runoff 18,000 L = retained 11,760 L + discharged 6,240 L

    Area  Runoff L  Sediment mg
    lot     18,000    2,700,000

    Feature  Inflow L  Retained L  Released L  Bypassed L  Inflow mg  Removed mg
    cistern    18,000       6,000           0      12,000  2,700,000     900,000
    swale      12,000           0       7,200       4,800  1,800,000           0
    garden      7,200       5,760       1,440           0  1,080,000   1,026,000

    cistern (cistern) receives 18,000 L, but it stores 6,000 L
    swale (swale) earns no credit: slope_percent is 6, and must be at least 0.5 and at most 4

    Outlet creek: PASS
                      Runoff       Kept  Discharged  Must keep
      water L         10,800      9,360       1,440      5,400
      sediment mg  1,620,000  1,566,000      54,000  1,296,000

    Outlet sewer: FAIL
                      Runoff     Kept  Discharged  Must keep
      water L          7,200    2,400       4,800      3,600
      sediment mg  1,080,000  360,000     720,000    864,000
      Water retention is 1,200 L short:
        cistern is undersized, and lets 12,000 L through
        swale fails its siting conditions, and lets 4,800 L through
      Sediment removal is 504,000 mg short:
        cistern is undersized, and lets 1,800,000 mg through
        swale fails its siting conditions, and lets 720,000 mg through

    """
  expect_run("city plan", town(), plan, CommandResult { exit_code: 1, stdout })
}

test "a split feature that relies on the soil is refused without a soil result" with scenarios {
  swale = typical("swale", "swale", 9000, "creek", overflows_to: "garden")
  plan = Plan {
    areas: [paved("lot", 400, "swale")],
    features: [
      without_reading(swale, "infiltration_mm_per_hour"),
      typical("garden", "rain garden", 9000, "creek"),
    ],
    outlets: ["creek"],
  }

  message = `plan: "swale": its water can't be followed without infiltration_mm_per_hour`
  expect_run(each("city plan", "--size city plan"), town(), plan, refusal(message))
}

// Returns the town, with more conditions on its rain gardens.
fn town_with(conditions: List<Condition>) -> Standards {
  var city = town()
  city.feature_kinds["rain garden"].siting += conditions
  city
}

fn lot_above(garden: Feature) -> Plan {
  Plan { areas: [paved("lot", 400, garden.name)], features: [garden], outlets: ["creek"] }
}

test "a refusal names the reading that's too large to count" with scenarios {
  garden = typical("garden", "rain garden", 9000, "creek")
  expect_run(
    each("city plan", "--size city plan"),
    town_with([Condition { measurement: "storage_depth_mm", max: 300 }]),
    lot_above(Feature { ..garden, storage_liters: 4_611_686_018_427_387_904, footprint_m2: 0.001 }),
    refusal(`plan: "garden": storage_depth_mm is too large to count`),
  )
}

test "a garden can't pass a limit on its storage or its drainage area by typing it" {
  (measurement, most): (Name, Reading) = each(("storage_liters", 5000), ("drainage_area_m2", 200))
  garden = with_reading(typical("garden", "rain garden", 9000, "creek"), measurement, most)
  expect Review.of(lot_above(garden), town()).passes()
  expect not Review.of(lot_above(garden), town_with([Condition { measurement, max: most }]))
    .passes()
}

test "a drainage area has each area once, and none that's behind a dry link" with scenarios {
  city = town_with([
    Condition { measurement: "storage_liters", max: 5000 },
    Condition { measurement: "drainage_area_m2", max: 200 },
  ])

  garden = with_reading(typical("garden", "rain garden", 9000, "creek"), "storage_liters", 5000)
  plan = Plan {
    areas: [
      paved("lot", 300, "pond"),
      paved("walk", 100.5, "swale"),
      Area { name: "roof", surface: "roof", area_m2: 100, drains_to: "cistern" },
    ],
    features: [
      typical("cistern", "cistern", 3000, "garden", overflows_to: "sewer"),
      typical("pond", "pond", 9000, "garden", overflows_to: "swale"),
      typical("swale", "swale", 3000, "garden"),
      with_reading(garden, "drainage_area_m2", 200),
    ],
    outlets: ["creek", "sewer"],
  }

  stdout = """
    Plan: FAIL (outlets passing: 1 of 2)
    Runoff 11,386 L = retained 3,280 L + discharged 8,106 L

    Area  Runoff L  Sediment mg
    lot      6,750    1,012,500
    walk     2,261      339,150
    roof     2,375       47,500

    Feature  Inflow L  Retained L  Released L  Bypassed L  Inflow mg  Removed mg
    cistern     2,375       2,375           0           0     47,500      47,500
    pond        6,750           0       6,750           0  1,012,500     810,000
    swale       2,261         905       1,356           0    339,150     237,450
    garden      8,106           0           0       8,106    304,200           0

    garden (rain garden) earns no credit: storage_liters is 9000, and must be at most 5000
    garden (rain garden) earns no credit: drainage_area_m2 is 400.5, and must be at most 200

    Outlet creek: FAIL
                      Runoff       Kept  Discharged  Must keep
      water L          9,011        905       8,106      4,505
      sediment mg  1,351,650  1,047,450     304,200  1,081,320
      Water retention is 3,600 L short:
        garden fails its siting conditions, and lets 8,106 L through
        pond is of a kind that earns too little credit, and lets 6,750 L through
        swale is of a kind that earns too little credit, and lets 1,356 L through
      Sediment removal is 33,870 mg short:
        garden fails its siting conditions, and lets 304,200 mg through
        swale is of a kind that earns too little credit, and lets 101,700 mg through

    Outlet sewer: PASS
                   Runoff    Kept  Discharged  Must keep
      water L       2,375   2,375           0      1,187
      sediment mg  47,500  47,500           0     38,000

    """
  expect_run("city plan", city, plan, CommandResult { exit_code: 1, stdout })
}
