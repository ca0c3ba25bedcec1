// These tests run the real main on a simulated machine.
import json
import server/scenarios { CommandResult, run_command, write_file }
import ./plan { Area, Feature }
import ./samples {
  example_city, example_plan, example_report, paved, town, typical, with_reading, without_reading,
}
import ./standards { Condition, Reading }

fn with_examples(scene: fn()) {
  scenarios.run(main, autostart: false, () => {
    write_file("city", example_city)
    write_file("plan", example_plan)
    scene()
  })
}

// Runs the command on a machine that has these two files, as "city" and "plan".
fn run_on_files(
  command: Str,
  city: [u8] = example_city,
  plan: [u8] = example_plan,
) -> CommandResult {
  var outcome: CommandResult? = none
  scenarios.run(main, autostart: false, () => {
    write_file("city", city)
    write_file("plan", plan)
    outcome = run_command(command)
  })

  outcome else panic("the scene runs the command")
}

pub fn run_on(command: Str, city: Standards, plan: Plan) -> CommandResult {
  run_on_files(command, json.encode(city), json.encode(plan))
}

pub fn refusal(message: Str) -> CommandResult {
  CommandResult { exit_code: 2, stderr: "stormwater: {message}\n" }
}

test "a plan that fails is reported, and exits with 1" with scenarios {
  with_examples(() => {
    expect run_command("city plan")
      == CommandResult { exit_code: 1, stdout: example_report.utf8_lossy() }
  })
}

test "mending what the report blames makes the plan pass" with scenarios {
  with_examples(() => {
    mended = example_plan
      .replace(`"slope_percent": 6`, `"slope_percent": 3`)
      .replace(`120, "drains_to": "creek"`, `120, "drains_to": "low pond"`)
    write_file("plan", mended)
    run = run_command("city plan")
    expect run.exit_code == 0 and run.stdout.starts_with("Plan: PASS (outlets passing: 2 of 2)\n")
  })
}

test "a cistern is credited where its overflow goes, and not where it drains" with scenarios {
  city = `{"storm_depth_mm": 25,`
    + `"required": {"retention_percent": 50, "sediment_removal_percent": 80},`
    + `"surfaces": {"pavement": {"runoff_coefficient": 0.9, "sediment_mg_per_liter": 150}},`
    + `"feature_kinds": {"cistern": {"siting": [],`
    + `"credit": {"retention_percent": 100, "sediment_removal_percent": 0}}}}`
  plan = `{"outlets": ["creek", "sewer"], "areas": [`
    + `{"name": "lot", "surface": "pavement", "area_m2": 800, "drains_to": "tank"},`
    + `{"name": "road", "surface": "pavement", "area_m2": 200, "drains_to": "creek"}],`
    + `"features": [{"name": "tank", "kind": "cistern", "storage_liters": 18000,`
    + `"footprint_m2": 20, "site": {}, "drains_to": "creek", "overflows_to": "sewer"}]}`
  expected = """
    Plan: FAIL (outlets passing: 1 of 2)
    Runoff 22,500 L = retained 18,000 L + discharged 4,500 L

    Area  Runoff L  Sediment mg
    lot     18,000    2,700,000
    road     4,500      675,000

    Feature  Inflow L  Retained L  Released L  Bypassed L  Inflow mg  Removed mg
    tank       18,000      18,000           0           0  2,700,000   2,700,000

    Outlet creek: FAIL
                    Runoff  Kept  Discharged  Must keep
      water L        4,500     0       4,500      2,250
      sediment mg  675,000     0     675,000    540,000
      Water retention is 2,250 L short:
        road is untreated, and lets 4,500 L through
      Sediment removal is 540,000 mg short:
        road is untreated, and lets 675,000 mg through

    Outlet sewer: PASS
                      Runoff       Kept  Discharged  Must keep
      water L         18,000     18,000           0      9,000
      sediment mg  2,700,000  2,700,000           0  2,160,000

    """
  with_examples(() => {
    write_file("city", city)
    write_file("plan", plan)
    expect run_command("city plan") == CommandResult { exit_code: 1, stdout: expected }
  })
}

test "a mistake in the plan is refused, with no report" with scenarios {
  (right, wrong, message) = each(
    ("400", "-400", `"areas[0].area_m2": must be at least 0`),
    ("400", "400.0001", `"areas[0].area_m2": must have at most 3 digits after the point`),
    (
      "overflows_to",
      "overflow_to",
      `"features[2]": line 31: overflow_to isn't allowed here. Did you mean overflows_to?`,
    ),
    (`"storage_liters": 9000,`, "", `"features[0].storage_liters": is needed`),
    (
      `"slope_percent": 6`,
      `"slope_percent": 6, "slope_percent": 3`,
      `"features[1].site.*, line 21": appears twice`,
    ),
    (`"driveway"`, `"a\nPASS"`, `"areas[2].name": must be one line of visible text`),
    ("800,", "9000000000000000,", `"parking lot": the water or sediment is too much to count`),
    (`"driveway"`, `"creek"`, `the name "creek" is used more than once`),
    (`"roof"`, `"thatch"`, `"office roof": the city has no surface "thatch"`),
    (`"pond"`, `"moat"`, `"low pond": the city has no feature kind "moat"`),
    (`["street sewer", `, "[", `"front garden": "street sewer" isn't a feature or an outlet`),
    (
      `to": "low pond"`,
      `to": "lot swale"`,
      "water drains in a circle through back garden, lot swale",
    ),
  )
  with_examples(() => {
    write_file("plan", example_plan.replace(right, wrong))
    expect run_command("city plan") == refusal("plan: {message}")
    expect run_command("--size city plan") == refusal("plan: {message}")
  })
}

fn plan_with_room(room: Str) -> List<u8> {
  example_plan.replace(`"footprint_m2": 30`, `"footprint_m2": 30, "max_footprint_m2": ` + room)
}

test "a room that's less than the footprint is refused, under the feature's name" with scenarios {
  room = each("29.999", "0", "-1")
  with_examples(() => {
    write_file("plan", plan_with_room(room))
    expect run_command(each("city plan", "--size city plan"))
      == refusal(`plan: "front garden": max_footprint_m2 is less than footprint_m2`)
  })
}

test "a room that's large enough changes nothing in a review" with scenarios {
  room = each("30", "30.001", "1000")
  with_examples(() => {
    write_file("plan", plan_with_room(room))
    expect run_command("city plan")
      == CommandResult { exit_code: 1, stdout: example_report.utf8_lossy() }
  })
}

test "a room that's inside the site is refused, and not ignored" with scenarios {
  setback = `"building_setback_m": 12`
  message = `"back garden": max_footprint_m2 is in site, but the room belongs beside footprint_m2`
  with_examples(() => {
    write_file("plan", example_plan.replace(setback, setback + `, "max_footprint_m2": 21`))
    expect run_command(each("--size city plan", "city plan")) == refusal("plan: {message}")
  })
}

test "a plan with no areas is refused, and doesn't pass" with scenarios {
  with_examples(() => {
    write_file("plan", `{"areas": [], "outlets": ["creek"]}`)
    expect run_command("city plan") == refusal("plan: the plan has no areas")
  })
}

test "a condition with no bounds is refused, and doesn't let the plan pass" with scenarios {
  no_bounds = each("", `, "min": null, "max": null`)
  with_examples(() => {
    write_file("city", example_city.replace(`, "min": 0.5, "max": 4`, no_bounds))
    expect run_command("city plan")
      == refusal(`city: "feature_kinds.*.siting[0], line 22": needs a min, a max or both`)
  })
}

test "a file that's missing or isn't the city's is refused" with scenarios {
  with_examples(() => {
    expect run_command("x plan") == refusal("x: no such file or folder")
    expect run_command("city x") == refusal("x: no such file or folder")
    write_file("city", `{}`)
    expect run_command("city plan") == refusal(`city: "storm_depth_mm": is needed`)
    expect run_command("city").exit_code == 2
  })
}

test "a plan that would pass with the proposed sizes still exits with 1" with scenarios {
  with_examples(() => {
    stdout = example_report.utf8_lossy()
      + "\nSizing: PASS (outlets passing: 2 of 2)\n"
      + "  Enlarge back garden from 20 m2 and 10,000 L to 40 m2 and 20,000 L\n"
    expect run_command("--size city plan") == CommandResult { exit_code: 1, stdout }
  })
}

fn expect_run(command: Str, city: Standards, plan: Plan, expected: CommandResult) {
  with_examples(() => {
    write_file("city", json.encode(city))
    write_file("plan", json.encode(plan))
    expect run_command(command) == expected
  })
}

test "a plan that fails doesn't pass once its pond's setback is left out" {
  pond = typical("pond", "pond", 9000, "creek", overflows_to: "garden")
  plan = Plan {
    areas: [paved("lot", 400, "pond")],
    features: [
      each(pond, without_reading(pond, "building_setback_m")),
      typical("garden", "rain garden", 9000, "creek"),
    ],
    outlets: ["creek"],
  }

  review = Review.of(plan, town())
  expect not review.passes() and review.features[1].treatment.inflow.liters == 0
}

test "a badly sited split feature fills first, and is named once for both parts" with scenarios {
  pond = typical("pond", "pond", 6000, "creek", overflows_to: "garden")
  plan = Plan {
    areas: [paved("lot", 400, "pond")],
    features: [
      without_reading(pond, "building_setback_m"),
      typical("garden", "rain garden", 1500, "creek"),
    ],
    outlets: ["creek"],
  }

  stdout = """
    Plan: FAIL (outlets passing: 0 of 1)
    Runoff 9,000 L = retained 1,200 L + discharged 7,800 L

    Area  Runoff L  Sediment mg
    lot      9,000    1,350,000

    Feature  Inflow L  Retained L  Released L  Bypassed L  Inflow mg  Removed mg
    pond        9,000           0       6,000       3,000  1,350,000           0
    garden      3,000       1,200         300       1,500    450,000     213,750

    pond (pond) earns no credit: building_setback_m wasn't measured
    garden (rain garden) receives 3,000 L, but it stores 1,500 L

    Outlet creek: FAIL
                      Runoff     Kept  Discharged  Must keep
      water L          9,000    1,200       7,800      4,500
      sediment mg  1,350,000  213,750   1,136,250  1,080,000
      Water retention is 3,300 L short:
        pond fails its siting conditions, and lets 9,000 L through
        garden is undersized, and lets 1,500 L through
      Sediment removal is 866,250 mg short:
        pond fails its siting conditions, and lets 1,350,000 mg through
        garden is undersized, and lets 225,000 mg through

    """
  expect_run("city plan", town(), plan, CommandResult { exit_code: 1, stdout })
}

test "a badly sited split feature fills what its soil takes, and divides credit" with scenarios {
  steep = with_reading(typical("swale", "swale", 9000, "garden", "sewer"), "slope_percent", 6)
  plan = Plan {
    areas: [paved("lot", 800, "cistern")],
    features: [
      typical("cistern", "cistern", 6000, "swale"),
      with_reading(steep, "infiltration_mm_per_hour", 10),
      typical("garden", "rain garden", 9000, "creek"),
    ],
    outlets: ["creek", "sewer"],
  }

  stdout = """
    Plan: FAIL (outlets passing: 1 of 2)
    Runoff 18,000 L = retained 11,760 L + discharged 6,240 L

    Area  Runoff L  Sediment mg
    lot     18,000    2,700,000

    Feature  Inflow L  Retained L  Released L  Bypassed L  Inflow mg  Removed mg
    cistern    18,000       6,000           0      12,000  2,700,000     900,000
    swale      12,000           0       7,200       4,800  1,800,000           0
    garden      7,200       5,760       1,440           0  1,080,000   1,026,000

    cistern (cistern) receives 18,000 L, but it stores 6,000 L
    swale (swale) earns no credit: slope_percent is 6, and must be at least 0.5 and at most 4

    Outlet creek: PASS
                      Runoff       Kept  Discharged  Must keep
      water L         10,800      9,360       1,440      5,400
      sediment mg  1,620,000  1,566,000      54,000  1,296,000

    Outlet sewer: FAIL
                      Runoff     Kept  Discharged  Must keep
      water L          7,200    2,400       4,800      3,600
      sediment mg  1,080,000  360,000     720,000    864,000
      Water retention is 1,200 L short:
        cistern is undersized, and lets 12,000 L through
        swale fails its siting conditions, and lets 4,800 L through
      Sediment removal is 504,000 mg short:
        cistern is undersized, and lets 1,800,000 mg through
        swale fails its siting conditions, and lets 720,000 mg through

    """
  expect_run("city plan", town(), plan, CommandResult { exit_code: 1, stdout })
}

test "a split feature that relies on the soil is refused without a soil result" with scenarios {
  swale = typical("swale", "swale", 9000, "creek", overflows_to: "garden")
  plan = Plan {
    areas: [paved("lot", 400, "swale")],
    features: [
      without_reading(swale, "infiltration_mm_per_hour"),
      typical("garden", "rain garden", 9000, "creek"),
    ],
    outlets: ["creek"],
  }

  message = `plan: "swale": its water can't be followed without infiltration_mm_per_hour`
  expect_run(each("city plan", "--size city plan"), town(), plan, refusal(message))
}
