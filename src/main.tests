// These tests run the real main on a simulated machine.
import server/scenarios { CommandResult, run_command, write_file }

const example_city: [u8] = embed "../examples/city.json"
const example_plan: [u8] = embed "../examples/plan.json"
const example_report: [u8] = embed "../examples/report.txt"

fn with_examples(scene: fn()) {
  scenarios.run(main, autostart: false, () => {
    write_file("city", example_city)
    write_file("plan", example_plan)
    scene()
  })
}

fn refusal(message: Str) -> CommandResult {
  CommandResult { exit_code: 2, stderr: "stormwater: {message}\n" }
}

test "a plan that fails is reported, and exits with 1" with scenarios {
  with_examples(() => {
    expect run_command("city plan")
      == CommandResult { exit_code: 1, stdout: example_report.utf8_lossy() }
  })
}

test "mending what the report blames makes the plan pass" with scenarios {
  with_examples(() => {
    mended = example_plan
      .replace(`"slope_percent": 6`, `"slope_percent": 3`)
      .replace(`120, "drains_to": "creek"`, `120, "drains_to": "low pond"`)
    write_file("plan", mended)
    run = run_command("city plan")
    expect run.exit_code == 0 and run.stdout.starts_with("Plan: PASS (outlets passing: 2 of 2)\n")
  })
}

test "a cistern is credited where its overflow goes, and not where it drains" with scenarios {
  city = `{"storm_depth_mm": 25,`
    + `"required": {"retention_percent": 50, "sediment_removal_percent": 80},`
    + `"surfaces": {"pavement": {"runoff_coefficient": 0.9, "sediment_mg_per_liter": 150}},`
    + `"feature_kinds": {"cistern": {"siting": [],`
    + `"credit": {"retention_percent": 100, "sediment_removal_percent": 0}}}}`
  plan = `{"outlets": ["creek", "sewer"], "areas": [`
    + `{"name": "lot", "surface": "pavement", "area_m2": 800, "drains_to": "tank"},`
    + `{"name": "road", "surface": "pavement", "area_m2": 200, "drains_to": "creek"}],`
    + `"features": [{"name": "tank", "kind": "cistern", "storage_liters": 18000,`
    + `"footprint_m2": 20, "site": {}, "drains_to": "creek", "overflows_to": "sewer"}]}`
  expected = """
    Plan: FAIL (outlets passing: 1 of 2)
    Runoff 22,500 L = retained 18,000 L + discharged 4,500 L

    Area  Runoff L  Sediment mg
    lot     18,000    2,700,000
    road     4,500      675,000

    Feature  Inflow L  Retained L  Released L  Bypassed L  Inflow mg  Removed mg
    tank       18,000      18,000           0           0  2,700,000   2,700,000

    Outlet creek: FAIL
                    Runoff  Kept  Discharged  Must keep
      water L        4,500     0       4,500      2,250
      sediment mg  675,000     0     675,000    540,000
      Water retention is 2,250 L short:
        road is untreated, and lets 4,500 L through
      Sediment removal is 540,000 mg short:
        road is untreated, and lets 675,000 mg through

    Outlet sewer: PASS
                      Runoff       Kept  Discharged  Must keep
      water L         18,000     18,000           0      9,000
      sediment mg  2,700,000  2,700,000           0  2,160,000

    """
  with_examples(() => {
    write_file("city", city)
    write_file("plan", plan)
    expect run_command("city plan") == CommandResult { exit_code: 1, stdout: expected }
  })
}

test "a mistake in the plan is refused, with no report" with scenarios {
  (right, wrong, message) = each(
    ("400", "-400", `"areas[0].area_m2": must be at least 0`),
    ("400", "400.0001", `"areas[0].area_m2": must have at most 3 digits after the point`),
    (
      "overflows_to",
      "overflow_to",
      `"features[2]": line 31: overflow_to isn't allowed here. Did you mean overflows_to?`,
    ),
    (`"storage_liters": 9000,`, "", `"features[0].storage_liters": is needed`),
    (
      `"slope_percent": 6`,
      `"slope_percent": 6, "slope_percent": 3`,
      `"features[1].site.*, line 21": appears twice`,
    ),
    (`"driveway"`, `"a\nPASS"`, `"areas[2].name": must be one line of visible text`),
    ("800,", "9000000000000000,", `"parking lot": the water or sediment is too much to count`),
    (`"driveway"`, `"creek"`, `the name "creek" is used more than once`),
    (`"roof"`, `"thatch"`, `"office roof": the city has no surface "thatch"`),
    (`"pond"`, `"moat"`, `"low pond": the city has no feature kind "moat"`),
    (`["street sewer", `, "[", `"front garden": "street sewer" isn't a feature or an outlet`),
    (
      `to": "low pond"`,
      `to": "lot swale"`,
      "water drains in a circle through back garden, lot swale",
    ),
  )
  with_examples(() => {
    write_file("plan", example_plan.replace(right, wrong))
    expect run_command("city plan") == refusal("plan: {message}")
    expect run_command("--size city plan") == refusal("plan: {message}")
  })
}

fn plan_with_room(room: Str) -> List<u8> {
  example_plan.replace(`"footprint_m2": 30`, `"footprint_m2": 30, "max_footprint_m2": ` + room)
}

test "a room that's less than the footprint is refused, under the feature's name" with scenarios {
  room = each("29.999", "0", "-1")
  with_examples(() => {
    write_file("plan", plan_with_room(room))
    expect run_command(each("city plan", "--size city plan"))
      == refusal(`plan: "front garden": max_footprint_m2 is less than footprint_m2`)
  })
}

test "a room that's large enough changes nothing in a review" with scenarios {
  room = each("30", "30.001", "1000")
  with_examples(() => {
    write_file("plan", plan_with_room(room))
    expect run_command("city plan")
      == CommandResult { exit_code: 1, stdout: example_report.utf8_lossy() }
  })
}

test "a plan with no areas is refused, and doesn't pass" with scenarios {
  with_examples(() => {
    write_file("plan", `{"areas": [], "outlets": ["creek"]}`)
    expect run_command("city plan") == refusal("plan: the plan has no areas")
  })
}

test "a condition with no bounds is refused, and doesn't let the plan pass" with scenarios {
  no_bounds = each("", `, "min": null, "max": null`)
  with_examples(() => {
    write_file("city", example_city.replace(`, "min": 0.5, "max": 4`, no_bounds))
    expect run_command("city plan")
      == refusal(`city: "feature_kinds.*.siting[0], line 22": needs a min, a max or both`)
  })
}

test "a file that's missing or isn't the city's is refused" with scenarios {
  with_examples(() => {
    expect run_command("x plan") == refusal("x: no such file or folder")
    expect run_command("city x") == refusal("x: no such file or folder")
    write_file("city", `{}`)
    expect run_command("city plan") == refusal(`city: "storm_depth_mm": is needed`)
    expect run_command("city").exit_code == 2
  })
}

const sizing_city = `{"storm_depth_mm": 25, "required": {"retention_percent": 50,`
  + `"sediment_removal_percent": 80}, "surfaces": {"pavement": {"runoff_coefficient": 0.9,`
  + `"sediment_mg_per_liter": 150}},`
  + `"feature_kinds": {"rain garden": {"credit": {"retention_percent": 80,`
  + `"sediment_removal_percent": 75}, "drawdown_hours": 24, "siting": []},`
  + `"swale": {"credit": {"retention_percent": 40, "sediment_removal_percent": 50},`
  + `"drawdown_hours": 24, "siting": [{"measurement": "slope_percent", "max": 4}]},`
  + `"pond": {"credit": {"retention_percent": 0, "sediment_removal_percent": 80},`
  + `"siting": []}, "cistern": {"credit": {"retention_percent": 100,`
  + `"sediment_removal_percent": 0}, "siting": []}}}`

// With `--size`, the command prints the usual report, a blank line and the proposal.
fn expect_proposal(plan: Str, exit_code: u8, proposal: Str) {
  with_examples(() => {
    write_file("city", sizing_city)
    write_file("plan", plan)
    stdout = "{run_command("city plan").stdout}\n{proposal}\n"
    expect run_command("--size city plan") == CommandResult { exit_code, stdout }
  })
}

test "a plan that would pass with the proposed sizes still exits with 1" with scenarios {
  with_examples(() => {
    stdout = example_report.utf8_lossy()
      + "\nSizing: PASS (outlets passing: 2 of 2)\n"
      + "  Enlarge back garden from 20 m2 and 10,000 L to 40 m2 and 20,000 L\n"
    expect run_command("--size city plan") == CommandResult { exit_code: 1, stdout }
  })
}

test "a plan that passes gets no proposal, and exits with 0" with scenarios {
  plan = `{"areas": [{"name": "lot", "surface": "pavement", "area_m2": 800,`
    + `"drains_to": "garden"}],`
    + `"features": [{"name": "garden", "kind": "rain garden", "storage_liters": 16000,`
    + `"footprint_m2": 40, "drains_to": "creek", "site": {"infiltration_mm_per_hour": 25},`
    + `"max_footprint_m2": 40}],`
    + `"outlets": ["creek"]}`
  proposal = """
    Sizing: PASS (outlets passing: 1 of 1)
    """
  expect_proposal(plan, 0, proposal)
}

test "features are enlarged within their room, and listed in the plan's order" with scenarios {
  plan = `{"areas": [{"name": "lot", "surface": "pavement", "area_m2": 800, "drains_to": "swale"}],`
    + `"features": [{"name": "garden", "kind": "rain garden", "storage_liters": 3000,`
    + `"footprint_m2": 10, "drains_to": "creek", "site": {"infiltration_mm_per_hour": 25},`
    + `"max_footprint_m2": 30.05},`
    + `{"name": "swale", "kind": "swale", "storage_liters": 3000, "footprint_m2": 20,`
    + `"drains_to": "garden", "site": {"infiltration_mm_per_hour": 25, "slope_percent": 2}}],`
    + `"outlets": ["creek"]}`
  proposal = """
    Sizing: PASS (outlets passing: 1 of 1)
      Enlarge garden from 10 m2 and 3,000 L to 30 m2 and 9,000 L
      Enlarge swale from 20 m2 and 3,000 L to 76.7 m2 and 11,505 L
    """
  expect_proposal(plan, 1, proposal)
}

test "of two that gain the same, the plan's first is cut back first" with scenarios {
  plan = `{"areas": [{"name": "east lot", "surface": "pavement", "area_m2": 400,`
    + `"drains_to": "east garden"},`
    + `{"name": "west lot", "surface": "pavement", "area_m2": 400, "drains_to": "west garden"}],`
    + `"features": [{"name": "west garden", "kind": "rain garden", "storage_liters": 3000,`
    + `"footprint_m2": 10, "drains_to": "creek", "site": {"infiltration_mm_per_hour": 25}},`
    + `{"name": "east garden", "kind": "rain garden", "storage_liters": 3000,`
    + `"footprint_m2": 10, "drains_to": "creek", "site": {"infiltration_mm_per_hour": 25}}],`
    + `"outlets": ["creek"]}`
  proposal = """
    Sizing: PASS (outlets passing: 1 of 1)
      Enlarge west garden from 10 m2 and 3,000 L to 20.6 m2 and 6,180 L
      Enlarge east garden from 10 m2 and 3,000 L to 30 m2 and 9,000 L
    """
  expect_proposal(plan, 1, proposal)
}

test "an outlet that still fails is shown at full size" with scenarios {
  plan = `{"areas": [{"name": "lot", "surface": "pavement", "area_m2": 800, "drains_to": "garden"},`
    + `{"name": "road", "surface": "pavement", "area_m2": 100, "drains_to": "creek"},`
    + `{"name": "yard", "surface": "pavement", "area_m2": 400, "drains_to": "tank"}],`
    + `"features": [{"name": "garden", "kind": "rain garden", "storage_liters": 6000,`
    + `"footprint_m2": 20, "drains_to": "creek", "site": {"infiltration_mm_per_hour": 25},`
    + `"max_footprint_m2": 45},`
    + `{"name": "tank", "kind": "cistern", "storage_liters": 2000, "footprint_m2": 1.25,`
    + `"drains_to": "garden", "overflows_to": "sewer"}],`
    + `"outlets": ["creek", "sewer"]}`
  proposal = """
    Sizing: FAIL (outlets passing: 1 of 2)
      Enlarge tank from 1.25 m2 and 2,000 L to 4.5 m2 and 7,200 L

    Outlet creek at full size: FAIL
                      Runoff       Kept  Discharged  Must keep
      water L         20,250     10,800       9,450     10,125
      sediment mg  3,037,500  1,923,750   1,113,750  2,430,000
      Sediment removal is 506,250 mg short:
        garden is undersized, and lets 675,000 mg through
        road is untreated, and lets 337,500 mg through
    """
  expect_proposal(plan, 1, proposal)
}

test "features that treat nothing aren't enlarged" with scenarios {
  plan = `{"areas": [{"name": "lot", "surface": "pavement", "area_m2": 800, "drains_to": "swale"}],`
    + `"features": [{"name": "swale", "kind": "swale", "storage_liters": 3000,`
    + `"footprint_m2": 20, "drains_to": "clay garden", "site": {"infiltration_mm_per_hour": 25,`
    + `"slope_percent": 6}},`
    + `{"name": "clay garden", "kind": "rain garden", "storage_liters": 6000,`
    + `"footprint_m2": 20, "drains_to": "pond", "site": {"infiltration_mm_per_hour": 0}},`
    + `{"name": "pond", "kind": "pond", "storage_liters": 8000, "footprint_m2": 10,`
    + `"drains_to": "creek"}],`
    + `"outlets": ["creek"]}`
  proposal = """
    Sizing: FAIL (outlets passing: 0 of 1)

    Outlet creek at full size: FAIL
                      Runoff       Kept  Discharged  Must keep
      water L         18,000          0      18,000      9,000
      sediment mg  2,700,000  2,160,000     540,000  2,160,000
      Water retention is 9,000 L short:
        clay garden is undersized, and lets 18,000 L through
        swale fails its siting conditions, and lets 18,000 L through
        pond is of a kind that earns too little credit, and lets 18,000 L through
    """
  expect_proposal(plan, 1, proposal)
}

test "an outlet that passes isn't harmed for the sake of full size" with scenarios {
  plan = `{"areas": [{"name": "lot", "surface": "pavement", "area_m2": 800, "drains_to": "pond"},`
    + `{"name": "yard", "surface": "pavement", "area_m2": 200, "drains_to": "yard garden"}],`
    + `"features": [{"name": "pond", "kind": "pond", "storage_liters": 2000, "footprint_m2": 2,`
    + `"drains_to": "creek", "overflows_to": "garden"},`
    + `{"name": "garden", "kind": "rain garden", "storage_liters": 18000, "footprint_m2": 60,`
    + `"drains_to": "creek", "site": {"infiltration_mm_per_hour": 25}},`
    + `{"name": "yard garden", "kind": "rain garden", "storage_liters": 1500, "footprint_m2": 5,`
    + `"drains_to": "sewer", "site": {"infiltration_mm_per_hour": 25}}],`
    + `"outlets": ["creek", "sewer"]}`
  proposal = """
    Sizing: PASS (outlets passing: 2 of 2)
      Enlarge yard garden from 5 m2 and 1,500 L to 12.7 m2 and 3,810 L
    """
  expect_proposal(plan, 1, proposal)
}

test "even the largest proposal can be typed into the plan, and passes" with scenarios {
  plan = `{"areas": [{"name": "lot", "surface": "pavement", "area_m2": 2000000000000000,`
    + `"drains_to": "tank"}], "outlets": ["creek"], "features": [{"name": "tank",`
    + `"kind": "cistern", "drains_to": "creek", "footprint_m2": 1, "storage_liters": 7}]}`
  proposal = """
    Sizing: PASS (outlets passing: 1 of 1)
      Enlarge tank from 1 m2 and 7 L to 5142857142857142.9 m2 and 36,000,000,000,000,000 L
    """
  expect_proposal(plan, 1, proposal)
  with_examples(() => {
    write_file("city", sizing_city)
    write_file(
      "plan",
      plan.replace(
        `1, "storage_liters": 7`,
        `5142857142857142.9, "storage_liters": 36000000000000000`,
      ),
    )
    expect run_command("city plan").exit_code == 0
  })
}
