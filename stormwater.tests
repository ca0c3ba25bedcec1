const city_json: [u8] = embed "examples/city.json"

test "a plan can be built in code" {
  roof = Area { name: "shed", surface: "roof", area_m2: 40, drains_to: "ditch" }
  found = Review.of(Plan { areas: [roof], outlets: ["ditch"] }, Standards.from_json(city_json))

  cause = Cause { name: "shed", reason: :untreated_area, amount: 950 }
  expect found.outlets[0].shortfalls[0]
    == Shortfall { measure: :water, amount: 475, causes: [cause] }
  expect report_text(found).contains("Outlet ditch: FAIL\n")
}
