// What the real main prints as it follows a plan's water.
import server/scenarios { CommandResult }
import ./main { refusal, run_on }
import ./plan { Area, Feature }
import ./rating { infiltration }
import ./samples {
  lawn, paved, plan_of, roof, town, typical, with_footprint, with_reading, without_reading,
}

test "a cistern is credited where its overflow goes, and not where it drains" with scenarios {
  tank = with_footprint(typical("tank", "cistern", 18_000, "creek", overflows_to: "sewer"), 20)
  plan = plan_of([paved("lot", 800, "tank"), paved("road", 200, "creek")], [tank])
  stdout = """
    Plan: FAIL (outlets passing: 1 of 2)
    Runoff 22,500 L = retained 18,000 L + discharged 4,500 L

    Area  Runoff L  Sediment mg
    lot     18,000    2,700,000
    road     4,500      675,000

    Feature  Inflow L  Retained L  Released L  Bypassed L  Inflow mg  Removed mg
    tank       18,000      18,000           0           0  2,700,000   2,700,000

    Outlet creek: FAIL
                    Runoff  Kept  Discharged  Must keep
      water L        4,500     0       4,500      2,250
      sediment mg  675,000     0     675,000    540,000
      Water retention is 2,250 L short:
        road is untreated, and lets 4,500 L through
      Sediment removal is 540,000 mg short:
        road is untreated, and lets 675,000 mg through

    Outlet sewer: PASS
                      Runoff       Kept  Discharged  Must keep
      water L         18,000     18,000           0      9,000
      sediment mg  2,700,000  2,700,000           0  2,160,000

    """
  expect run_on("city plan", town(), plan) == CommandResult { exit_code: 1, stdout }
}

test "a badly sited split feature fills first, and is named once for both parts" with scenarios {
  pond = typical("pond", "pond", 6000, "creek", overflows_to: "garden")
  features: List<Feature> = [
    without_reading(pond, "building_setback_m"),
    typical("garden", "rain garden", 1500, "creek"),
  ]

  plan = plan_of([paved("lot", 400, "pond")], features, ["creek"])
  stdout = """
    Plan: FAIL (outlets passing: 0 of 1)
    Runoff 9,000 L = retained 1,200 L + discharged 7,800 L

    Area  Runoff L  Sediment mg
    lot      9,000    1,350,000

    Feature  Inflow L  Retained L  Released L  Bypassed L  Inflow mg  Removed mg
    pond        9,000           0       6,000       3,000  1,350,000           0
    garden      3,000       1,200         300       1,500    450,000     213,750

    pond (pond) earns no credit: building_setback_m wasn't measured
    garden (rain garden) receives 3,000 L, but it stores 1,500 L

    Outlet creek: FAIL
                      Runoff     Kept  Discharged  Must keep
      water L          9,000    1,200       7,800      4,500
      sediment mg  1,350,000  213,750   1,136,250  1,080,000
      Water retention is 3,300 L short:
        pond fails its siting conditions, and lets 9,000 L through
        garden is undersized, and lets 1,500 L through
      Sediment removal is 866,250 mg short:
        pond fails its siting conditions, and lets 1,350,000 mg through
        garden is undersized, and lets 225,000 mg through

    """
  expect run_on("city plan", town(), plan) == CommandResult { exit_code: 1, stdout }
}

test "a badly sited split feature fills what its soil takes, and divides credit" with scenarios {
  steep = with_reading(typical("swale", "swale", 9000, "garden", "sewer"), "slope_percent", 6)
  features: List<Feature> = [
    typical("cistern", "cistern", 6000, "swale"),
    with_reading(steep, infiltration, 10),
    typical("garden", "rain garden", 9000, "creek"),
  ]

  plan = plan_of([paved("lot", 800, "cistern")], features)
  stdout = """
    Plan: FAIL (outlets passing: 1 of 2)
    Runoff 18,000 L = retained 11,760 L + discharged 6,240 L

    Area  Runoff L  Sediment mg
    lot     18,000    2,700,000

    Feature  Inflow L  Retained L  Released L  Bypassed L  Inflow mg  Removed mg
    cistern    18,000       6,000           0      12,000  2,700,000     900,000
    swale      12,000           0       7,200       4,800  1,800,000           0
    garden      7,200       5,760       1,440           0  1,080,000   1,026,000

    cistern (cistern) receives 18,000 L, but it stores 6,000 L
    swale (swale) earns no credit: slope_percent is 6, and must be at least 0.5 and at most 4

    Outlet creek: PASS
                      Runoff       Kept  Discharged  Must keep
      water L         10,800      9,360       1,440      5,400
      sediment mg  1,620,000  1,566,000      54,000  1,296,000

    Outlet sewer: FAIL
                      Runoff     Kept  Discharged  Must keep
      water L          7,200    2,400       4,800      3,600
      sediment mg  1,080,000  360,000     720,000    864,000
      Water retention is 1,200 L short:
        cistern is undersized, and lets 12,000 L through
        swale fails its siting conditions, and lets 4,800 L through
      Sediment removal is 504,000 mg short:
        cistern is undersized, and lets 1,800,000 mg through
        swale fails its siting conditions, and lets 720,000 mg through

    """
  expect run_on("city plan", town(), plan) == CommandResult { exit_code: 1, stdout }
}

test "a split feature that relies on the soil is refused without a soil result" with scenarios {
  features: List<Feature> = [
    without_reading(typical("swale", "swale", 9000, "creek", overflows_to: "garden"), infiltration),
    typical("garden", "rain garden", 9000, "creek"),
  ]

  plan = plan_of([paved("lot", 400, "swale")], features, ["creek"])
  expect run_on(each("city plan", "--size city plan"), town(), plan)
    == refusal(`plan: "swale": its water can't be followed without infiltration_mm_per_hour`)
}

test "half a liter counts as one, and an outlet that gets no water passes" with scenarios {
  areas: List<Area> = [
    lawn("verge", 0.1, "creek"),
    lawn("green", 100, "creek"),
    roof("removed shed", 0, "ditch"),
  ]
  plan = plan_of(areas, [], ["creek", "ditch", "sewer"])
  stdout = """
    Plan: FAIL (outlets passing: 2 of 3)
    Runoff 501 L = retained 0 L + discharged 501 L

    Area          Runoff L  Sediment mg
    verge                1           55
    green              500       27,250
    removed shed         0            0

    Outlet creek: FAIL
                   Runoff  Kept  Discharged  Must keep
      water L         501     0         501        250
      sediment mg  27,305     0      27,305     21,844
      Water retention is 250 L short:
        green is untreated, and lets 500 L through
        verge is untreated, and lets 1 L through
      Sediment removal is 21,844 mg short:
        green is untreated, and lets 27,250 mg through
        verge is untreated, and lets 55 mg through

    Outlet ditch: PASS
                   Runoff  Kept  Discharged  Must keep
      water L           0     0           0          0
      sediment mg       0     0           0          0

    Outlet sewer: PASS
                   Runoff  Kept  Discharged  Must keep
      water L           0     0           0          0
      sediment mg       0     0           0          0

    """
  expect run_on("city plan", town(), plan) == CommandResult { exit_code: 1, stdout }
}

test "a badly sited feature is noted but not blamed if the next makes up for it" with scenarios {
  features: List<Feature> = [
    with_reading(typical("swale", "swale", 3000, "garden"), "slope_percent", 6),
    with_footprint(typical("garden", "rain garden", 8999, "creek"), 30),
  ]

  plan = plan_of([paved("lot", 400, "swale"), paved("road", 300, "creek")], features, ["creek"])
  stdout = """
    Plan: FAIL (outlets passing: 0 of 1)
    Runoff 15,750 L = retained 7,200 L + discharged 8,550 L

    Area  Runoff L  Sediment mg
    lot      9,000    1,350,000
    road     6,750    1,012,500

    Feature  Inflow L  Retained L  Released L  Bypassed L  Inflow mg  Removed mg
    swale       9,000           0           0       9,000  1,350,000           0
    garden      9,000       7,200       1,799           1  1,350,000   1,282,388

    swale (swale) earns no credit: slope_percent is 6, and must be at least 0.5 and at most 4
    garden (rain garden) receives 9,000 L, but it stores 8,999 L

    Outlet creek: FAIL
                      Runoff       Kept  Discharged  Must keep
      water L         15,750      7,200       8,550      7,875
      sediment mg  2,362,500  1,282,388   1,080,112  1,890,000
      Water retention is 675 L short:
        road is untreated, and lets 6,750 L through
        garden is undersized, and lets 1 L through
      Sediment removal is 607,612 mg short:
        road is untreated, and lets 1,012,500 mg through
        garden is undersized, and lets 150 mg through

    """
  expect run_on("city plan", town(), plan) == CommandResult { exit_code: 1, stdout }
}

test "all the water overflows a split feature whose soil result is negative" with scenarios {
  swale = typical("swale", "swale", 9000, "creek", overflows_to: "garden")
  features: List<Feature> = [
    with_reading(swale, infiltration, -1),
    typical("garden", "rain garden", 9000, "creek"),
  ]
  plan = plan_of([paved("lot", 400, "swale")], features, ["creek"])
  stdout = """
    Plan: PASS (outlets passing: 1 of 1)
    Runoff 9,000 L = retained 7,200 L + discharged 1,800 L

    Area  Runoff L  Sediment mg
    lot      9,000    1,350,000

    Feature  Inflow L  Retained L  Released L  Bypassed L  Inflow mg  Removed mg
    swale       9,000           0           0       9,000  1,350,000           0
    garden      9,000       7,200       1,800           0  1,350,000   1,282,500

    swale (swale) earns no credit: infiltration_mm_per_hour is -1, and must be at least 0

    Outlet creek: PASS
                      Runoff       Kept  Discharged  Must keep
      water L          9,000      7,200       1,800      4,500
      sediment mg  1,350,000  1,282,500      67,500  1,080,000

    """
  expect run_on("city plan", town(), plan) == CommandResult { exit_code: 0, stdout }
}

test "a plan is refused if an overflow leads back upstream" with scenarios {
  features: List<Feature> = [
    typical("swale", "swale", 9000, "garden"),
    typical("garden", "rain garden", 9000, "creek", overflows_to: "swale"),
  ]

  expect run_on("city plan", town(), plan_of([paved("lot", 400, "swale")], features, ["creek"]))
    == refusal("plan: water drains in a circle through garden, swale")
}
