// What the real main prints with `--size`.
import server/scenarios { CommandResult }
import ./main { run_on }
import ./plan { Area, Feature, Plan }
import ./rating { infiltration }
import ./samples {
  paved, plan_of, roof, town, typical, with_conditions, with_footprint, with_reading,
}
import ./standards { Condition, Reading, Standards }

// The command prints the usual report, a blank line and the proposal.
fn expect_proposal(city: Standards, plan: Plan, exit_code: u8, proposal: Str) {
  stdout = "{run_on("city plan", city, plan).stdout}\n{proposal}\n"
  expect run_on("--size city plan", city, plan) == CommandResult { exit_code, stdout }
}

test "a plan that passes gets no proposal, and exits with 0" with scenarios {
  garden = with_footprint(typical("garden", "rain garden", 16_000, "creek"), 40, room: 40)
  plan = plan_of([paved("lot", 800, "garden")], [garden], ["creek"])
  proposal = """
    Sizing: PASS (outlets passing: 1 of 1)
    """
  expect_proposal(town(), plan, 0, proposal)
}

test "features are enlarged within their room, and listed in the plan's order" with scenarios {
  features: List<Feature> = [
    with_footprint(typical("garden", "rain garden", 3000, "creek"), 10, room: 30.05),
    with_footprint(typical("swale", "swale", 3000, "garden"), 20),
  ]

  plan = plan_of([paved("lot", 800, "swale")], features, ["creek"])
  proposal = """
    Sizing: PASS (outlets passing: 1 of 1)
      Enlarge garden from 10 m2 and 3,000 L to 30 m2 and 9,000 L
      Enlarge swale from 20 m2 and 3,000 L to 76.7 m2 and 11,505 L
    """
  expect_proposal(town(), plan, 1, proposal)
}

test "of two features that gain the same, the plan's first is cut back first" with scenarios {
  areas: List<Area> = [paved("east lot", 400, "east garden"), paved("west lot", 400, "west garden")]
  features: List<Feature> = [
    typical("west garden", "rain garden", 3000, "creek"),
    typical("east garden", "rain garden", 3000, "creek"),
  ]

  plan = plan_of(areas, features, ["creek"])
  proposal = """
    Sizing: PASS (outlets passing: 1 of 1)
      Enlarge west garden from 10 m2 and 3,000 L to 20.6 m2 and 6,180 L
      Enlarge east garden from 10 m2 and 3,000 L to 30 m2 and 9,000 L
    """
  expect_proposal(town(), plan, 1, proposal)
}

test "an outlet that still fails is shown at full size" with scenarios {
  plan = plan_of(
    [paved("lot", 800, "garden"), paved("road", 100, "creek"), paved("yard", 400, "tank")],
    [
      with_footprint(typical("garden", "rain garden", 6000, "creek"), 20, room: 45),
      with_footprint(typical("tank", "cistern", 2000, "garden", overflows_to: "sewer"), 1.25),
    ],
  )
  proposal = """
    Sizing: FAIL (outlets passing: 1 of 2)
      Enlarge tank from 1.25 m2 and 2,000 L to 4.5 m2 and 7,200 L

    Outlet creek at full size: FAIL
                      Runoff       Kept  Discharged  Must keep
      water L         20,250     10,800       9,450     10,125
      sediment mg  3,037,500  1,923,750   1,113,750  2,430,000
      Sediment removal is 506,250 mg short:
        garden is undersized, and lets 675,000 mg through
        road is untreated, and lets 337,500 mg through
    """
  expect_proposal(town(), plan, 1, proposal)
}

test "features that treat nothing aren't enlarged" with scenarios {
  // The city allows a garden on any soil.
  var city = town()
  city.feature_kinds["rain garden"].siting = []
  steep = with_reading(typical("swale", "swale", 3000, "clay garden"), "slope_percent", 6)
  features: List<Feature> = [
    with_footprint(steep, 20),
    with_reading(typical("clay garden", "rain garden", 6000, "pond"), infiltration, 0),
    with_footprint(typical("pond", "pond", 8000, "creek"), 10),
  ]

  plan = plan_of([paved("lot", 800, "swale")], features, ["creek"])
  proposal = """
    Sizing: FAIL (outlets passing: 0 of 1)

    Outlet creek at full size: FAIL
                      Runoff       Kept  Discharged  Must keep
      water L         18,000          0      18,000      9,000
      sediment mg  2,700,000  2,160,000     540,000  2,160,000
      Water retention is 9,000 L short:
        clay garden is undersized, and lets 18,000 L through
        swale fails its siting conditions, and lets 18,000 L through
        pond is of a kind that earns too little credit, and lets 18,000 L through
    """
  expect_proposal(city, plan, 1, proposal)
}

test "an outlet that passes isn't harmed for the sake of full size" with scenarios {
  plan = plan_of(
    [paved("lot", 800, "pond"), paved("yard", 200, "yard garden")],
    [
      with_footprint(typical("pond", "pond", 2000, "creek", overflows_to: "garden"), 2),
      typical("garden", "rain garden", 18_000, "creek"),
      typical("yard garden", "rain garden", 1500, "sewer"),
    ],
  )
  proposal = """
    Sizing: PASS (outlets passing: 2 of 2)
      Enlarge yard garden from 5 m2 and 1,500 L to 12.7 m2 and 3,810 L
    """
  expect_proposal(town(), plan, 1, proposal)
}

test "even the largest proposal can be typed into the plan, and passes" with scenarios {
  tank = with_footprint(typical("tank", "cistern", 7, "creek"), 1)
  var plan = plan_of([paved("lot", 2_000_000_000_000_000, "tank")], [tank], ["creek"])
  proposal = """
    Sizing: PASS (outlets passing: 1 of 1)
      Enlarge tank from 1 m2 and 7 L to 5142857142857142.9 m2 and 36,000,000,000,000,000 L
    """
  expect_proposal(town(), plan, 1, proposal)

  plan.features[0].footprint_m2 = 5_142_857_142_857_142.9
  plan.features[0].storage_liters = 36_000_000_000_000_000
  expect run_on("city plan", town(), plan).exit_code == 0
}

test "sizing stops at the city's largest footprint, and shows what that leaves" with scenarios {
  garden = typical("garden", "rain garden", 3000, "creek")
  plan = plan_of([roof("roof", 400, "garden")], [garden], ["creek"])
  enough = """
    Sizing: PASS (outlets passing: 1 of 1)
      Enlarge garden from 10 m2 and 3,000 L to 26.7 m2 and 8,010 L
    """
  too_little = """
    Sizing: FAIL (outlets passing: 0 of 1)

    Outlet creek at full size: FAIL
                    Runoff     Kept  Discharged  Must keep
      water L        9,500    6,000       3,500      4,750
      sediment mg  190,000  142,500      47,500    152,000
      Sediment removal is 9,500 mg short:
        garden is undersized, and lets 40,000 mg through
    """
  (most, proposal) = each((Reading(28), enough), (Reading(25), too_little))
  limit = Condition { measurement: "footprint_m2", max: most }
  expect_proposal(with_conditions(town(), "rain garden", [limit]), plan, 1, proposal)
}

test "sizing stops at the city's largest storage, and shows what that leaves" with scenarios {
  limit = Condition { measurement: "storage_liters", max: 5000 }
  city = with_conditions(town(), "rain garden", [limit])
  garden = with_reading(typical("garden", "rain garden", 3000, "creek"), "storage_liters", 3000)
  plan = plan_of([paved("lot", 400, "garden")], [garden], ["creek"])
  stdout = """
    Plan: FAIL (outlets passing: 0 of 1)
    Runoff 9,000 L = retained 2,400 L + discharged 6,600 L

    Area  Runoff L  Sediment mg
    lot      9,000    1,350,000

    Feature  Inflow L  Retained L  Released L  Bypassed L  Inflow mg  Removed mg
    garden      9,000       2,400         600       6,000  1,350,000     427,500

    garden (rain garden) receives 9,000 L, but it stores 3,000 L and its soil takes 6,000 L

    Outlet creek: FAIL
                      Runoff     Kept  Discharged  Must keep
      water L          9,000    2,400       6,600      4,500
      sediment mg  1,350,000  427,500     922,500  1,080,000
      Water retention is 2,100 L short:
        garden is undersized, and lets 6,000 L through
      Sediment removal is 652,500 mg short:
        garden is undersized, and lets 900,000 mg through

    Sizing: FAIL (outlets passing: 0 of 1)

    Outlet creek at full size: FAIL
                      Runoff     Kept  Discharged  Must keep
      water L          9,000    3,984       5,016      4,500
      sediment mg  1,350,000  709,650     640,350  1,080,000
      Water retention is 516 L short:
        garden is undersized, and lets 4,020 L through
      Sediment removal is 370,350 mg short:
        garden is undersized, and lets 603,000 mg through

    """
  expect run_on("--size city plan", city, plan) == CommandResult { exit_code: 1, stdout }
}

test "sizing proposes the smallest size that passes and is still deep enough" with scenarios {
  // Without the condition 53.6 m2 would do, but its 8,013 L are only 149 mm deep.
  limit = Condition { measurement: "storage_depth_mm", min: 150 }
  garden = with_footprint(typical("garden", "rain garden", 2990, "creek"), 20)
  plan = plan_of([roof("roof", 400, "garden")], [garden], ["creek"])
  proposal = """
    Sizing: PASS (outlets passing: 1 of 1)
      Enlarge garden from 20 m2 and 2,990 L to 54 m2 and 8,073 L
    """
  expect_proposal(with_conditions(town(), "rain garden", [limit]), plan, 1, proposal)
}

test "a garden is enlarged alone if the swale that spills to it is too weak" with scenarios {
  features: List<Feature> = [
    typical("swale", "swale", 1500, "creek", overflows_to: "garden"),
    typical("garden", "rain garden", 6000, "creek"),
  ]

  plan = plan_of([paved("lot", 800, "swale")], features, ["creek"])
  stdout = """
    Plan: FAIL (outlets passing: 0 of 1)
    Runoff 18,000 L = retained 5,400 L + discharged 12,600 L

    Area  Runoff L  Sediment mg
    lot     18,000    2,700,000

    Feature  Inflow L  Retained L  Released L  Bypassed L  Inflow mg  Removed mg
    swale      18,000         600         900      16,500  2,700,000     157,500
    garden     16,500       4,800       1,200      10,500  2,475,000     855,000

    swale (swale) receives 18,000 L, but it stores 1,500 L and its soil takes 3,000 L
    garden (rain garden) receives 16,500 L, but it stores 6,000 L and its soil takes 12,000 L

    Outlet creek: FAIL
                      Runoff       Kept  Discharged  Must keep
      water L         18,000      5,400      12,600      9,000
      sediment mg  2,700,000  1,012,500   1,687,500  2,160,000
      Water retention is 3,600 L short:
        swale is undersized, and lets 16,500 L through
        garden is undersized, and lets 10,500 L through
        swale is of a kind that earns too little credit, and lets 900 L through
      Sediment removal is 1,147,500 mg short:
        swale is undersized, and lets 2,475,000 mg through
        garden is undersized, and lets 1,575,000 mg through
        swale is of a kind that earns too little credit, and lets 67,500 mg through

    Sizing: PASS (outlets passing: 1 of 1)
      Enlarge garden from 20 m2 and 6,000 L to 46.9 m2 and 14,070 L

    """
  expect run_on("--size city plan", town(), plan) == CommandResult { exit_code: 1, stdout }
}
