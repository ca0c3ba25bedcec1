// What the real main prints with `--size`.
import server/scenarios { CommandResult }
import ./main { run_on }
import ./plan { Area, Feature, Plan }
import ./rating { infiltration }
import ./samples {
  paved, plan_of, rates, roof, sited, town, typical, with_conditions, with_footprint, with_reading,
}
import ./standards { Condition, Reading, Standards }

// The command prints the usual report, a blank line and the proposal.
fn expect_proposal(city: Standards, plan: Plan, exit_code: u8, proposal: Str) {
  stdout = "{run_on("city plan", city, plan).stdout}\n{proposal}\n"
  expect run_on("--size city plan", city, plan) == CommandResult { exit_code, stdout }
}

test "a plan that passes gets no proposal, and exits with 0" with scenarios {
  garden = with_footprint(typical("garden", "rain garden", 16_000, "creek"), 40, room: 40)
  plan = plan_of([paved("lot", 800, "garden")], [garden], ["creek"])
  proposal = """
    Sizing: PASS (outlets passing: 1 of 1)
    """
  expect_proposal(town(), plan, 0, proposal)
}

test "features are enlarged within their room, and listed in the plan's order" with scenarios {
  features: List<Feature> = [
    with_footprint(typical("garden", "rain garden", 3000, "creek"), 10, room: 30.05),
    with_footprint(typical("swale", "swale", 3000, "garden"), 20),
  ]

  plan = plan_of([paved("lot", 800, "swale")], features, ["creek"])
  proposal = """
    Sizing: PASS (outlets passing: 1 of 1)
      Enlarge garden from 10 m2 and 3,000 L to 30 m2 and 9,000 L
      Enlarge swale from 20 m2 and 3,000 L to 76.7 m2 and 11,505 L
    """
  expect_proposal(town(), plan, 1, proposal)
}

test "of two features that gain the same, the plan's first is cut back first" with scenarios {
  areas: List<Area> = [paved("east lot", 400, "east garden"), paved("west lot", 400, "west garden")]
  features: List<Feature> = [
    typical("west garden", "rain garden", 3000, "creek"),
    typical("east garden", "rain garden", 3000, "creek"),
  ]

  plan = plan_of(areas, features, ["creek"])
  proposal = """
    Sizing: PASS (outlets passing: 1 of 1)
      Enlarge west garden from 10 m2 and 3,000 L to 20.6 m2 and 6,180 L
      Enlarge east garden from 10 m2 and 3,000 L to 30 m2 and 9,000 L
    """
  expect_proposal(town(), plan, 1, proposal)
}

test "an outlet that still fails is shown at full size" with scenarios {
  plan = plan_of(
    [paved("lot", 800, "garden"), paved("road", 100, "creek"), paved("yard", 400, "tank")],
    [
      with_footprint(typical("garden", "rain garden", 6000, "creek"), 20, room: 45),
      with_footprint(typical("tank", "cistern", 2000, "garden", overflows_to: "sewer"), 1.25),
    ],
  )
  proposal = """
    Sizing: FAIL (outlets passing: 1 of 2)
      Enlarge tank from 1.25 m2 and 2,000 L to 4.5 m2 and 7,200 L

    Outlet creek at full size: FAIL
                      Runoff       Kept  Discharged  Must keep
      water L         20,250     10,800       9,450     10,125
      sediment mg  3,037,500  1,923,750   1,113,750  2,430,000
      Sediment removal is 506,250 mg short:
        garden is undersized, and lets 675,000 mg through
        road is untreated, and lets 337,500 mg through
    """
  expect_proposal(town(), plan, 1, proposal)
}

test "features that treat nothing aren't enlarged" with scenarios {
  // The city allows a garden on any soil.
  var city = town()
  city.feature_kinds["rain garden"].siting = []
  steep = with_reading(typical("swale", "swale", 3000, "clay garden"), "slope_percent", 6)
  features: List<Feature> = [
    with_footprint(steep, 20),
    with_reading(typical("clay garden", "rain garden", 6000, "pond"), infiltration, 0),
    with_footprint(typical("pond", "pond", 8000, "creek"), 10),
  ]

  plan = plan_of([paved("lot", 800, "swale")], features, ["creek"])
  proposal = """
    Sizing: FAIL (outlets passing: 0 of 1)

    Outlet creek at full size: FAIL
                      Runoff       Kept  Discharged  Must keep
      water L         18,000          0      18,000      9,000
      sediment mg  2,700,000  2,160,000     540,000  2,160,000
      Water retention is 9,000 L short:
        clay garden is undersized, and lets 18,000 L through
        swale fails its siting conditions, and lets 18,000 L through
        pond is of a kind that earns too little credit, and lets 18,000 L through
    """
  expect_proposal(city, plan, 1, proposal)
}

test "an outlet that passes isn't harmed for the sake of full size" with scenarios {
  plan = plan_of(
    [paved("lot", 800, "pond"), paved("yard", 200, "yard garden")],
    [
      with_footprint(typical("pond", "pond", 2000, "creek", overflows_to: "garden"), 2),
      typical("garden", "rain garden", 18_000, "creek"),
      typical("yard garden", "rain garden", 1500, "sewer"),
    ],
  )
  proposal = """
    Sizing: PASS (outlets passing: 2 of 2)
      Enlarge yard garden from 5 m2 and 1,500 L to 12.7 m2 and 3,810 L
    """
  expect_proposal(town(), plan, 1, proposal)
}

test "even the largest proposal can be typed into the plan, and passes" with scenarios {
  tank = with_footprint(typical("tank", "cistern", 7, "creek"), 1)
  var plan = plan_of([paved("lot", 2_000_000_000_000_000, "tank")], [tank], ["creek"])
  proposal = """
    Sizing: PASS (outlets passing: 1 of 1)
      Enlarge tank from 1 m2 and 7 L to 5142857142857142.9 m2 and 36,000,000,000,000,000 L
    """
  expect_proposal(town(), plan, 1, proposal)

  plan.features[0].footprint_m2 = 5_142_857_142_857_142.9
  plan.features[0].storage_liters = 36_000_000_000_000_000
  expect run_on("city plan", town(), plan).exit_code == 0
}

test "sizing stops at the city's largest footprint, and shows what that leaves" with scenarios {
  garden = typical("garden", "rain garden", 3000, "creek")
  plan = plan_of([roof("roof", 400, "garden")], [garden], ["creek"])
  enough = """
    Sizing: PASS (outlets passing: 1 of 1)
      Enlarge garden from 10 m2 and 3,000 L to 26.7 m2 and 8,010 L
    """
  too_little = """
    Sizing: FAIL (outlets passing: 0 of 1)

    Outlet creek at full size: FAIL
                    Runoff     Kept  Discharged  Must keep
      water L        9,500    6,000       3,500      4,750
      sediment mg  190,000  142,500      47,500    152,000
      Sediment removal is 9,500 mg short:
        garden is undersized, and lets 40,000 mg through
    """
  (most, proposal) = each((Reading(28), enough), (Reading(25), too_little))
  limit = Condition { measurement: "footprint_m2", max: most }
  expect_proposal(with_conditions(town(), "rain garden", [limit]), plan, 1, proposal)
}

test "sizing stops at the city's largest storage, and shows what that leaves" with scenarios {
  limit = Condition { measurement: "storage_liters", max: 5000 }
  city = with_conditions(town(), "rain garden", [limit])
  garden = with_reading(typical("garden", "rain garden", 3000, "creek"), "storage_liters", 3000)
  plan = plan_of([paved("lot", 400, "garden")], [garden], ["creek"])
  stdout = """
    Plan: FAIL (outlets passing: 0 of 1)
    Runoff 9,000 L = retained 2,400 L + discharged 6,600 L

    Area  Runoff L  Sediment mg
    lot      9,000    1,350,000

    Feature  Inflow L  Retained L  Released L  Bypassed L  Inflow mg  Removed mg
    garden      9,000       2,400         600       6,000  1,350,000     427,500

    garden (rain garden) receives 9,000 L, but it stores 3,000 L and its soil takes 6,000 L

    Outlet creek: FAIL
                      Runoff     Kept  Discharged  Must keep
      water L          9,000    2,400       6,600      4,500
      sediment mg  1,350,000  427,500     922,500  1,080,000
      Water retention is 2,100 L short:
        garden is undersized, and lets 6,000 L through
      Sediment removal is 652,500 mg short:
        garden is undersized, and lets 900,000 mg through

    Sizing: FAIL (outlets passing: 0 of 1)

    Outlet creek at full size: FAIL
                      Runoff     Kept  Discharged  Must keep
      water L          9,000    3,984       5,016      4,500
      sediment mg  1,350,000  709,650     640,350  1,080,000
      Water retention is 516 L short:
        garden is undersized, and lets 4,020 L through
      Sediment removal is 370,350 mg short:
        garden is undersized, and lets 603,000 mg through

    """
  expect run_on("--size city plan", city, plan) == CommandResult { exit_code: 1, stdout }
}

test "sizing proposes the smallest size that passes and is still deep enough" with scenarios {
  // Without the condition 53.6 m2 would do, but its 8,013 L are only 149 mm deep.
  limit = Condition { measurement: "storage_depth_mm", min: 150 }
  garden = with_footprint(typical("garden", "rain garden", 2990, "creek"), 20)
  plan = plan_of([roof("roof", 400, "garden")], [garden], ["creek"])
  proposal = """
    Sizing: PASS (outlets passing: 1 of 1)
      Enlarge garden from 20 m2 and 2,990 L to 54 m2 and 8,073 L
    """
  expect_proposal(with_conditions(town(), "rain garden", [limit]), plan, 1, proposal)
}

test "a garden is enlarged alone if the swale that spills to it is too weak" with scenarios {
  features: List<Feature> = [
    typical("swale", "swale", 1500, "creek", overflows_to: "garden"),
    typical("garden", "rain garden", 6000, "creek"),
  ]

  plan = plan_of([paved("lot", 800, "swale")], features, ["creek"])
  stdout = """
    Plan: FAIL (outlets passing: 0 of 1)
    Runoff 18,000 L = retained 5,400 L + discharged 12,600 L

    Area  Runoff L  Sediment mg
    lot     18,000    2,700,000

    Feature  Inflow L  Retained L  Released L  Bypassed L  Inflow mg  Removed mg
    swale      18,000         600         900      16,500  2,700,000     157,500
    garden     16,500       4,800       1,200      10,500  2,475,000     855,000

    swale (swale) receives 18,000 L, but it stores 1,500 L and its soil takes 3,000 L
    garden (rain garden) receives 16,500 L, but it stores 6,000 L and its soil takes 12,000 L

    Outlet creek: FAIL
                      Runoff       Kept  Discharged  Must keep
      water L         18,000      5,400      12,600      9,000
      sediment mg  2,700,000  1,012,500   1,687,500  2,160,000
      Water retention is 3,600 L short:
        swale is undersized, and lets 16,500 L through
        garden is undersized, and lets 10,500 L through
        swale is of a kind that earns too little credit, and lets 900 L through
      Sediment removal is 1,147,500 mg short:
        swale is undersized, and lets 2,475,000 mg through
        garden is undersized, and lets 1,575,000 mg through
        swale is of a kind that earns too little credit, and lets 67,500 mg through

    Sizing: PASS (outlets passing: 1 of 1)
      Enlarge garden from 20 m2 and 6,000 L to 46.9 m2 and 14,070 L

    """
  expect run_on("--size city plan", town(), plan) == CommandResult { exit_code: 1, stdout }
}

test "the city's limits on depth and footprint can each decide a size in one plan" with scenarios {
  city = with_conditions(town(), "rain garden", [
    Condition { measurement: "storage_depth_mm", min: 150 },
    Condition { measurement: "footprint_m2", max: 60 },
  ])

  plan = plan_of(
    [roof("roof", 400, "shallow garden"), paved("lot", 1200, "lot garden")],
    [
      with_footprint(typical("shallow garden", "rain garden", 2990, "creek"), 20),
      typical("lot garden", "rain garden", 6000, "sewer"),
    ],
  )
  stdout = """
    Plan: FAIL (outlets passing: 0 of 2)
    Runoff 36,500 L = retained 7,192 L + discharged 29,308 L

    Area  Runoff L  Sediment mg
    roof     9,500      190,000
    lot     27,000    4,050,000

    Feature         Inflow L  Retained L  Released L  Bypassed L  Inflow mg  Removed mg
    shallow garden     9,500       2,392         598       6,510    190,000      56,810
    lot garden        27,000       4,800       1,200      21,000  4,050,000     855,000

    shallow garden (rain garden) receives 9,500 L, but it stores 2,990 L
    lot garden (rain garden) receives 27,000 L, but it stores 6,000 L and its soil takes 12,000 L

    Outlet creek: FAIL
                    Runoff    Kept  Discharged  Must keep
      water L        9,500   2,392       7,108      4,750
      sediment mg  190,000  56,810     133,190    152,000
      Water retention is 2,358 L short:
        shallow garden is undersized, and lets 6,510 L through
      Sediment removal is 95,190 mg short:
        shallow garden is undersized, and lets 130,200 mg through

    Outlet sewer: FAIL
                      Runoff     Kept  Discharged  Must keep
      water L         27,000    4,800      22,200     13,500
      sediment mg  4,050,000  855,000   3,195,000  3,240,000
      Water retention is 8,700 L short:
        lot garden is undersized, and lets 21,000 L through
      Sediment removal is 2,385,000 mg short:
        lot garden is undersized, and lets 3,150,000 mg through

    Sizing: FAIL (outlets passing: 1 of 2)
      Enlarge shallow garden from 20 m2 and 2,990 L to 54 m2 and 8,073 L

    Outlet sewer at full size: FAIL
                      Runoff       Kept  Discharged  Must keep
      water L         27,000     14,400      12,600     13,500
      sediment mg  4,050,000  2,565,000   1,485,000  3,240,000
      Sediment removal is 675,000 mg short:
        lot garden is undersized, and lets 1,350,000 mg through

    """
  expect run_on("--size city plan", city, plan) == CommandResult { exit_code: 1, stdout }
}

test "an outlet that the second try leaves failing is shown at that try's full size"
    with scenarios {
  plan = plan_of(
    [paved("lot", 800, "swale"), paved("yard", 400, "pond")],
    [
      typical("swale", "swale", 1500, "creek", overflows_to: "garden"),
      typical("garden", "rain garden", 6000, "creek"),
      typical("pond", "pond", 1500, "sewer", overflows_to: "yard garden"),
      with_footprint(typical("yard garden", "rain garden", 1500, "sewer"), 5, room: 10),
    ],
  )
  stdout = """
    Plan: FAIL (outlets passing: 0 of 2)
    Runoff 27,000 L = retained 6,600 L + discharged 20,400 L

    Area  Runoff L  Sediment mg
    lot     18,000    2,700,000
    yard     9,000    1,350,000

    Feature      Inflow L  Retained L  Released L  Bypassed L  Inflow mg  Removed mg
    swale          18,000         600         900      16,500  2,700,000     157,500
    garden         16,500       4,800       1,200      10,500  2,475,000     855,000
    pond            9,000           0       1,500       7,500  1,350,000     180,000
    yard garden     7,500       1,200         300       6,000  1,125,000     213,750

    swale (swale) receives 18,000 L, but it stores 1,500 L and its soil takes 3,000 L
    garden (rain garden) receives 16,500 L, but it stores 6,000 L and its soil takes 12,000 L
    pond (pond) receives 9,000 L, but it stores 1,500 L
    yard garden (rain garden) receives 7,500 L, but it stores 1,500 L and its soil takes 3,000 L

    Outlet creek: FAIL
                      Runoff       Kept  Discharged  Must keep
      water L         18,000      5,400      12,600      9,000
      sediment mg  2,700,000  1,012,500   1,687,500  2,160,000
      Water retention is 3,600 L short:
        swale is undersized, and lets 16,500 L through
        garden is undersized, and lets 10,500 L through
        swale is of a kind that earns too little credit, and lets 900 L through
      Sediment removal is 1,147,500 mg short:
        swale is undersized, and lets 2,475,000 mg through
        garden is undersized, and lets 1,575,000 mg through
        swale is of a kind that earns too little credit, and lets 67,500 mg through

    Outlet sewer: FAIL
                      Runoff     Kept  Discharged  Must keep
      water L          9,000    1,200       7,800      4,500
      sediment mg  1,350,000  393,750     956,250  1,080,000
      Water retention is 3,300 L short:
        pond is undersized, and lets 7,500 L through
        yard garden is undersized, and lets 6,000 L through
        pond is of a kind that earns too little credit, and lets 1,500 L through
      Sediment removal is 686,250 mg short:
        pond is undersized, and lets 1,125,000 mg through
        yard garden is undersized, and lets 900,000 mg through

    Sizing: FAIL (outlets passing: 1 of 2)
      Enlarge garden from 20 m2 and 6,000 L to 46.9 m2 and 14,070 L

    Outlet sewer at full size: FAIL
                      Runoff     Kept  Discharged  Must keep
      water L          9,000    2,400       6,600      4,500
      sediment mg  1,350,000  607,500     742,500  1,080,000
      Water retention is 2,100 L short:
        pond is undersized, and lets 7,500 L through
        yard garden is undersized, and lets 4,500 L through
        pond is of a kind that earns too little credit, and lets 1,500 L through
      Sediment removal is 472,500 mg short:
        pond is undersized, and lets 1,125,000 mg through
        yard garden is undersized, and lets 675,000 mg through

    """
  expect run_on("--size city plan", town(), plan) == CommandResult { exit_code: 1, stdout }
}

test "the first proposal stands if the second try would lose one of its outlets" with scenarios {
  var city = samples.city(rates(50, 0))
  city.feature_kinds["rain garden"] = city.feature_kinds["garden"]
  areas: List<Area> = [
    paved("yard", 10, "fork"),
    paved("lot", 10, "spiller"),
    paved("road", 12, "creek"),
    paved("field", 10, "pond"),
    paved("street", 9, "lake"),
  ]

  features: List<Feature> = [
    sited("fork", "rain garden", 10, "creek", "sewer"),
    sited("spiller", "rain garden", 10, "lake", "tank"),
    sited("tank", "cistern", 90, "creek"),
    sited("pond", "pond", 10, "lake", "garden"),
    sited("garden", "rain garden", 90, "lake"),
  ]

  plan = plan_of(areas, features, ["creek", "sewer", "lake"])
  stdout = """
    Plan: FAIL (outlets passing: 0 of 3)
    Runoff 510 L = retained 178 L + discharged 332 L

    Area    Runoff L  Sediment mg
    yard         100       10,000
    lot          100       10,000
    road         120       12,000
    field        100       10,000
    street        90        9,000

    Feature  Inflow L  Retained L  Released L  Bypassed L  Inflow mg  Removed mg
    fork          100           8           2          90     10,000         950
    spiller       100           8           2          90     10,000         950
    tank           90          90           0           0      9,000       9,000
    pond          100           0          10          90     10,000         800
    garden         90          72          18           0      9,000       8,550

    fork (rain garden) receives 100 L, but it stores 10 L
    spiller (rain garden) receives 100 L, but it stores 10 L
    pond (pond) receives 100 L, but it stores 10 L

    Outlet creek: FAIL
                   Runoff   Kept  Discharged  Must keep
      water L         220     98         122        110
      sediment mg  22,000  9,950      12,050          0
      Water retention is 12 L short:
        road is untreated, and lets 120 L through

    Outlet sewer: FAIL
                   Runoff  Kept  Discharged  Must keep
      water L          90     0          90         45
      sediment mg   9,000     0       9,000          0
      Water retention is 45 L short:
        fork is undersized, and lets 90 L through

    Outlet lake: FAIL
                   Runoff    Kept  Discharged  Must keep
      water L         200      80         120        100
      sediment mg  20,000  10,300       9,700          0
      Water retention is 20 L short:
        street is untreated, and lets 90 L through
        pond is of a kind that earns too little credit, and lets 10 L through

    Sizing: FAIL (outlets passing: 2 of 3)
      Enlarge fork from 10 m2 and 10 L to 99 m2 and 99 L

    Outlet lake at full size: FAIL
                   Runoff    Kept  Discharged  Must keep
      water L         290      80         210        145
      sediment mg  29,000  17,500      11,500          0
      Water retention is 65 L short:
        street is untreated, and lets 90 L through
        pond is of a kind that earns too little credit, and lets 100 L through

    """
  expect run_on("--size city plan", city, plan) == CommandResult { exit_code: 1, stdout }
}
