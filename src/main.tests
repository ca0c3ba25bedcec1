// Runs the real main on a simulated machine. The tests here change the text of the example's files,
// and are about exit codes and mistakes in a file. The other main_*.tests check whole reports.
import json
import server/scenarios { CommandResult, run_command, write_file }
import ./samples { example_city, example_plan, example_report }

// Runs the command on a machine that has these two files, as "city" and "plan".
fn run_on_files(
  command: Str,
  city: [u8] = example_city,
  plan: [u8] = example_plan,
) -> CommandResult {
  var outcome: CommandResult? = none
  scenarios.run(main, autostart: false, () => {
    write_file("city", city)
    write_file("plan", plan)
    outcome = run_command(command)
  })

  outcome else panic("the scene runs the command")
}

pub fn run_on(command: Str, city: Standards, plan: Plan) -> CommandResult {
  run_on_files(command, json.encode(city), json.encode(plan))
}

pub fn refusal(message: Str) -> CommandResult {
  CommandResult { exit_code: 2, stderr: "stormwater: {message}\n" }
}

test "a plan that fails is reported, and exits with 1" with scenarios {
  expect run_on_files("city plan")
    == CommandResult { exit_code: 1, stdout: example_report.utf8_lossy() }
}

test "mending what the report blames makes the plan pass" with scenarios {
  mended = example_plan
    .replace(`"slope_percent": 6`, `"slope_percent": 3`)
    .replace(`120, "drains_to": "creek"`, `120, "drains_to": "low pond"`)
  run = run_on_files("city plan", plan: mended)
  expect run.exit_code == 0 and run.stdout.starts_with("Plan: PASS (outlets passing: 2 of 2)\n")
}

test "a plan that would pass with the proposed sizes still exits with 1" with scenarios {
  stdout = example_report.utf8_lossy()
    + "\nSizing: PASS (outlets passing: 2 of 2)\n"
    + "  Enlarge back garden from 20 m2 and 10,000 L to 40 m2 and 20,000 L\n"
  expect run_on_files("--size city plan") == CommandResult { exit_code: 1, stdout }
}

test "a mistake in the plan is refused, with no report" with scenarios {
  (right, wrong, message) = each(
    ("400", "-400", `"areas[0].area_m2": must be at least 0`),
    ("400", "400.0001", `"areas[0].area_m2": must have at most 3 digits after the point`),
    (
      "overflows_to",
      "overflow_to",
      `"features[2]": line 31: overflow_to isn't allowed here. Did you mean overflows_to?`,
    ),
    (`"storage_liters": 9000,`, "", `"features[0].storage_liters": is needed`),
    (
      `"slope_percent": 6`,
      `"slope_percent": 6, "slope_percent": 3`,
      `"features[1].site.*, line 21": appears twice`,
    ),
    (`"driveway"`, `"a\nPASS"`, `"areas[2].name": must be one line of visible text`),
    ("800,", "9000000000000000,", `"parking lot": the water or sediment is too much to count`),
    (`"driveway"`, `"creek"`, `the name "creek" is used more than once`),
    (`"roof"`, `"thatch"`, `"office roof": the city has no surface "thatch"`),
    (`"pond"`, `"moat"`, `"low pond": the city has no feature kind "moat"`),
    (`["street sewer", `, "[", `"front garden": "street sewer" isn't a feature or an outlet`),
    (
      `to": "low pond"`,
      `to": "lot swale"`,
      "water drains in a circle through back garden, lot swale",
    ),
  )
  plan = example_plan.replace(right, wrong)
  expect run_on_files(each("city plan", "--size city plan"), plan: plan)
    == refusal("plan: {message}")
}

fn plan_with_room(room: Str) -> List<u8> {
  example_plan.replace(`"footprint_m2": 30`, `"footprint_m2": 30, "max_footprint_m2": ` + room)
}

test "a room that's less than the footprint is refused, under the feature's name" with scenarios {
  plan = plan_with_room(each("29.999", "0", "-1"))
  expect run_on_files(each("city plan", "--size city plan"), plan: plan)
    == refusal(`plan: "front garden": max_footprint_m2 is less than footprint_m2`)
}

test "a room that's large enough changes nothing in a review" with scenarios {
  expect run_on_files("city plan", plan: plan_with_room(each("30", "30.001", "1000")))
    == CommandResult { exit_code: 1, stdout: example_report.utf8_lossy() }
}

test "a room that's inside the site is refused, and not ignored" with scenarios {
  setback = `"building_setback_m": 12`
  plan = example_plan.replace(setback, setback + `, "max_footprint_m2": 21`)
  message = `"back garden": max_footprint_m2 is in site, but the room belongs beside footprint_m2`
  expect run_on_files(each("city plan", "--size city plan"), plan: plan)
    == refusal("plan: {message}")
}

test "a feature's site may be empty or left out" with scenarios {
  plan = example_plan.replace(`"site": { "building_setback_m": 20 },`, each(`"site": {},`, ""))
  run = run_on_files("city plan", plan: plan)
  expect run.exit_code == 1
  expect run.stdout.contains("low pond (pond) earns no credit: building_setback_m wasn't measured")
}

test "a plan with no areas is refused, and doesn't pass" with scenarios {
  expect run_on_files("city plan", plan: `{"areas": [], "outlets": ["creek"]}`)
    == refusal("plan: the plan has no areas")
}

test "a condition with no bounds is refused, and doesn't let the plan pass" with scenarios {
  city = example_city.replace(`, "min": 0.5, "max": 4`, each("", `, "min": null, "max": null`))
  expect run_on_files("city plan", city)
    == refusal(`city: "feature_kinds.*.siting[0], line 22": needs a min, a max or both`)
}

test "a file that's missing or isn't the city's is refused" with scenarios {
  expect run_on_files(each("x plan", "city x")) == refusal("x: no such file or folder")
  expect run_on_files("city plan", `{}`) == refusal(`city: "storm_depth_mm": is needed`)
  expect run_on_files("city").exit_code == 2
}
