// What the real main prints as it follows a plan's water.
import server/scenarios { CommandResult }
import ./main { refusal, run_on }
import ./plan { Area, Feature }
import ./rating { infiltration }
import ./samples { paved, plan_of, town, typical, with_footprint, with_reading, without_reading }

test "a cistern is credited where its overflow goes, and not where it drains" with scenarios {
  tank = with_footprint(typical("tank", "cistern", 18_000, "creek", overflows_to: "sewer"), 20)
  plan = plan_of([paved("lot", 800, "tank"), paved("road", 200, "creek")], [tank])
  stdout = """
    Plan: FAIL (outlets passing: 1 of 2)
    Runoff 22,500 L = retained 18,000 L + discharged 4,500 L

    Area  Runoff L  Sediment mg
    lot     18,000    2,700,000
    road     4,500      675,000

    Feature  Inflow L  Retained L  Released L  Bypassed L  Inflow mg  Removed mg
    tank       18,000      18,000           0           0  2,700,000   2,700,000

    Outlet creek: FAIL
                    Runoff  Kept  Discharged  Must keep
      water L        4,500     0       4,500      2,250
      sediment mg  675,000     0     675,000    540,000
      Water retention is 2,250 L short:
        road is untreated, and lets 4,500 L through
      Sediment removal is 540,000 mg short:
        road is untreated, and lets 675,000 mg through

    Outlet sewer: PASS
                      Runoff       Kept  Discharged  Must keep
      water L         18,000     18,000           0      9,000
      sediment mg  2,700,000  2,700,000           0  2,160,000

    """
  expect run_on("city plan", town(), plan) == CommandResult { exit_code: 1, stdout }
}

test "a badly sited split feature fills first, and is named once for both parts" with scenarios {
  pond = typical("pond", "pond", 6000, "creek", overflows_to: "garden")
  features: List<Feature> = [
    without_reading(pond, "building_setback_m"),
    typical("garden", "rain garden", 1500, "creek"),
  ]

  plan = plan_of([paved("lot", 400, "pond")], features, ["creek"])
  stdout = """
    Plan: FAIL (outlets passing: 0 of 1)
    Runoff 9,000 L = retained 1,200 L + discharged 7,800 L

    Area  Runoff L  Sediment mg
    lot      9,000    1,350,000

    Feature  Inflow L  Retained L  Released L  Bypassed L  Inflow mg  Removed mg
    pond        9,000           0       6,000       3,000  1,350,000           0
    garden      3,000       1,200         300       1,500    450,000     213,750

    pond (pond) earns no credit: building_setback_m wasn't measured
    garden (rain garden) receives 3,000 L, but it stores 1,500 L

    Outlet creek: FAIL
                      Runoff     Kept  Discharged  Must keep
      water L          9,000    1,200       7,800      4,500
      sediment mg  1,350,000  213,750   1,136,250  1,080,000
      Water retention is 3,300 L short:
        pond fails its siting conditions, and lets 9,000 L through
        garden is undersized, and lets 1,500 L through
      Sediment removal is 866,250 mg short:
        pond fails its siting conditions, and lets 1,350,000 mg through
        garden is undersized, and lets 225,000 mg through

    """
  expect run_on("city plan", town(), plan) == CommandResult { exit_code: 1, stdout }
}

test "a badly sited split feature fills what its soil takes, and divides credit" with scenarios {
  steep = with_reading(typical("swale", "swale", 9000, "garden", "sewer"), "slope_percent", 6)
  features: List<Feature> = [
    typical("cistern", "cistern", 6000, "swale"),
    with_reading(steep, infiltration, 10),
    typical("garden", "rain garden", 9000, "creek"),
  ]

  plan = plan_of([paved("lot", 800, "cistern")], features)
  stdout = """
    Plan: FAIL (outlets passing: 1 of 2)
    Runoff 18,000 L = retained 11,760 L + discharged 6,240 L

    Area  Runoff L  Sediment mg
    lot     18,000    2,700,000

    Feature  Inflow L  Retained L  Released L  Bypassed L  Inflow mg  Removed mg
    cistern    18,000       6,000           0      12,000  2,700,000     900,000
    swale      12,000           0       7,200       4,800  1,800,000           0
    garden      7,200       5,760       1,440           0  1,080,000   1,026,000

    cistern (cistern) receives 18,000 L, but it stores 6,000 L
    swale (swale) earns no credit: slope_percent is 6, and must be at least 0.5 and at most 4

    Outlet creek: PASS
                      Runoff       Kept  Discharged  Must keep
      water L         10,800      9,360       1,440      5,400
      sediment mg  1,620,000  1,566,000      54,000  1,296,000

    Outlet sewer: FAIL
                      Runoff     Kept  Discharged  Must keep
      water L          7,200    2,400       4,800      3,600
      sediment mg  1,080,000  360,000     720,000    864,000
      Water retention is 1,200 L short:
        cistern is undersized, and lets 12,000 L through
        swale fails its siting conditions, and lets 4,800 L through
      Sediment removal is 504,000 mg short:
        cistern is undersized, and lets 1,800,000 mg through
        swale fails its siting conditions, and lets 720,000 mg through

    """
  expect run_on("city plan", town(), plan) == CommandResult { exit_code: 1, stdout }
}

test "a split feature that relies on the soil is refused without a soil result" with scenarios {
  features: List<Feature> = [
    without_reading(typical("swale", "swale", 9000, "creek", overflows_to: "garden"), infiltration),
    typical("garden", "rain garden", 9000, "creek"),
  ]

  plan = plan_of([paved("lot", 400, "swale")], features, ["creek"])
  expect run_on(each("city plan", "--size city plan"), town(), plan)
    == refusal(`plan: "swale": its water can't be followed without infiltration_mm_per_hour`)
}
