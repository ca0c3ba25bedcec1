import ./plan { Plan }
import ./samples { city, example_city, example_plan, example_report, paved, plan_of, sited }
import ./standards { Standards }

fn report_on(plan: [u8]) -> Text {
  text(Review.of(Plan.from_json(plan), Standards.from_json(example_city)))
}

test "the example's whole report" {
  expect report_on(example_plan) == example_report.utf8_lossy()
}

test "a missing or low reading is explained" {
  expect report_on(example_plan.replace(`, "slope_percent": 6`, ""))
    .contains("lot swale (swale) earns no credit: slope_percent wasn't measured\n")
  expect report_on(example_plan.replace(`"building_setback_m": 20`, `"building_setback_m": 5.5`))
    .contains("earns no credit: building_setback_m is 5.5, and must be at least 6\n")
}

test "only the limit that's too low is named" {
  expect report_on(example_plan.replace("10000", "18000"))
    .contains("back garden (rain garden) receives 18,000 L, but its soil takes 7,200 L\n")
}

test "each condition that a feature fails is explained" {
  report = report_on(example_plan.replace(`0.9, "building_setback_m": 12`, `0.5`))
  finding = "back garden (rain garden) earns no credit:"
  expect report.contains("{finding} water_table_clearance_m is 0.5, and must be at least 0.6\n")
  expect report.contains("{finding} building_setback_m wasn't measured\n")
}

test "soil that takes just enough isn't named" {
  expect report_on(example_plan.replace(`"footprint_m2": 20`, `"footprint_m2": 50`))
    .contains("back garden (rain garden) receives 18,000 L, but it stores 10,000 L\n")
}

test "a feature that's just large enough has no finding, but may be too weak" {
  plan = plan_of([paved("lot", 10, "a")], [sited("a", "pond", 100, "creek")])

  report = text(Review.of(plan, city()))
  expect not report.contains("receives")
  expect report.contains("a is of a kind that earns too little credit, and lets 100 L through\n")
}

test "a plan with no features has no table of them" {
  plan = plan_of([paved("lot", 10, "creek")])
  expect not text(Review.of(plan, city())).contains("Feature")
}
