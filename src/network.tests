import ./rating { infiltration }
import ./samples { badly_sited, city, load, paved, plan_of, sited, with_reading }
import ./standards { Condition }

test "features are numbered upstream first, along overflows too" {
  plan = plan_of(
    [paved("lot", 100, "first")],
    [
      sited("third", "pond", 1, "creek"),
      sited("first", "garden", 1, "creek", overflows_to: "second"),
      sited("second", "swale", 1, "third"),
    ],
  )
  network = Network.of(plan, city())
  expect network.sources == [Source { name: "lot", runoff: load(1000, 100_000), drains_to: 0 }]
  expect network.stages.map(stage => (stage.name, stage.drains_to, stage.overflows_to))
    == [("first", 3, 1), ("second", 2, 2), ("third", 3, 3)]
}

test "a plan needs an area" { expect Network.of(plan_of([]), city()) fails :no_areas }

test "a name can't be used twice, even for different kinds of thing" {
  lot = paved("lot", 1, "creek")
  expect Network.of(plan_of([lot, lot]), city()) fails :repeated_name("lot")
  like_an_area = plan_of([lot], [sited("lot", "pond", 1, "creek")])
  expect Network.of(like_an_area, city()) fails :repeated_name("lot")
  like_an_outlet = plan_of([lot], [sited("creek", "pond", 1, "creek")])
  expect Network.of(like_an_outlet, city()) fails :repeated_name("creek")
}

test "surfaces and kinds have to be in the city's tables" {
  lot = paved("lot", 1, "creek")
  icy = plan_of([Area { ..lot, surface: "ice" }])
  expect Network.of(icy, city()) fails :unknown_surface("lot", "ice")
  moated = plan_of([lot], [sited("a", "moat", 1, "creek")])
  expect Network.of(moated, city()) fails :unknown_kind("a", "moat")
}

test "every link has to lead to a feature or an outlet" {
  lot = paved("lot", 1, "creek")
  expect Network.of(plan_of([paved("lot", 1, "sea")]), city()) fails :unknown_target("lot", "sea")
  to_area = plan_of([lot], [sited("a", "pond", 1, "lot")])
  expect Network.of(to_area, city()) fails :unknown_target("a", "lot")
  overflowing = plan_of([lot], [sited("a", "pond", 1, "creek", "sea")])
  expect Network.of(overflowing, city()) fails :unknown_target("a", "sea")
}

test "a footprint has to fit in its room, even if the feature is badly sited" {
  areas: List<Area> = [paved("lot", 1, "a")]
  pond = each(sited("a", "pond", 1, "creek"), badly_sited(sited("a", "pond", 1, "creek")))
  cramped = plan_of(areas, [Feature { ..pond, max_footprint_m2: 9.999 }])
  expect Network.of(cramped, city()) fails :beyond_room("a")
  expect Network.of(plan_of(areas, [Feature { ..pond, max_footprint_m2: 10 }]), city())
    == Network.of(plan_of(areas, [pond]), city())
}

test "a room in a site is refused, even one that agrees with the feature's own" {
  pond = each(sited("a", "pond", 1, "creek"), badly_sited(sited("a", "pond", 1, "creek")))
  misplaced = with_reading(Feature { ..pond, max_footprint_m2: 20 }, "max_footprint_m2", 20)
  plan = plan_of([paved("lot", 1, "creek")], [misplaced])
  expect Network.of(plan, city()) fails :room_in_site("a")
}

test "water can't drain in a circle" {
  lot = paved("lot", 1, "a")
  to_itself = plan_of([lot], [sited("a", "pond", 1, "a")])
  expect Network.of(to_itself, city()) fails :circular_drainage(["a"])
  ring = plan_of(
    [lot],
    [
      sited("a", "pond", 1, "b"),
      sited("b", "pond", 1, "c"),
      sited("c", "pond", 1, "creek", overflows_to: "a"),
    ],
  )
  expect Network.of(ring, city()) fails :circular_drainage(["b", "c", "a"])
}

test "the largest total that can be counted is accepted" {
  // Each of these square meters sheds 1,000 mg.
  large = paved("a", 9_223_372_036_854_775, "creek")
  expect Network.of(plan_of([large, paved("b", 0.8, "creek")]), city()) succeeds
  expect Network.of(plan_of([large, paved("b", 0.9, "creek")]), city()) fails :too_large("b")
}

test "runoff that's too much to count is refused, for one area or in total" {
  huge = paved("a", 5_000_000_000_000_000, "creek")
  expect Network.of(plan_of([huge, Area { ..huge, name: "b" }]), city()) fails :too_large("b")

  plan = plan_of([huge])
  expect Network.of(plan, Standards { ..city(), storm_depth_mm: 20 }) fails :too_large("a")
}

test "too much water in total is refused, even if it's clean" {
  var standards = Standards { ..city(), storm_depth_mm: 1000 }
  standards.surfaces["pavement"].sediment_mg_per_liter = 0
  huge = paved("a", 5_000_000_000_000_000, "creek")
  expect Network.of(plan_of([huge]), standards) succeeds

  plan = plan_of([huge, Area { ..huge, name: "b" }])
  expect Network.of(plan, standards) fails :too_large("b")
}

test "soil that could take too much to count is refused, under its feature's name" {
  var standards = city(), garden = sited("a", "garden", 1, "creek")
  standards.feature_kinds["garden"].drawdown_hours = Int.max_value()
  garden.site[infiltration] = 1
  plan = plan_of([paved("lot", 1, "a")], [garden])
  expect Network.of(plan, standards) fails :too_large("a")
}

test "a drainage area that's too large to count is refused only where a condition needs it" {
  var standards = city()
  standards.surfaces["pavement"].runoff_coefficient = 0
  standards.feature_kinds["garden"].siting.push(Condition {
    measurement: "drainage_area_m2",
    min: 1,
  })

  most = paved("field", 9_223_372_036_854_775.807, "garden")
  var plan = plan_of(
    [most, paved("step", 0.001, "pond")],
    [sited("garden", "garden", 1, "creek", "pond"), sited("pond", "pond", 1, "creek")],
  )

  expect Network.of(plan, standards).stages.map(stage => stage.rating.drainage_area_m2)
    == [some(most.area_m2), none]

  // The reading is named even if those areas also shed too much to count.
  standards.surfaces["pavement"].runoff_coefficient = each(0, 1)
  plan.areas[1].drains_to = "garden"
  expect Network.of(plan, standards) fails :reading_too_large("garden", "drainage_area_m2")
}

test "a reading that's too large to count is named, even if the soil takes too much as well" {
  var standards = city()
  garden = with_reading(sited("a", "garden", Int.max_value(), "creek"), infiltration, 1)
  standards.feature_kinds["garden"].drawdown_hours = each(24, Int.max_value())
  measurement: Name = each("storage_depth_mm", "storage_liters")
  standards.feature_kinds["garden"].siting.push(Condition { measurement, min: 1 })
  plan = plan_of([paved("lot", 1, "a")], [garden])
  expect Network.of(plan, standards) fails :reading_too_large("a", measurement)
}

// Each fault is mended in turn, which uncovers the next.
test "a plan with several faults is refused for the first that's looked for" {
  var standards = city()
  standards.feature_kinds["garden"].drawdown_hours = Int.max_value()
  standards.feature_kinds["garden"].siting += [
    Condition { measurement: "storage_liters", min: 1 },
    Condition { measurement: "storage_depth_mm", min: 1 },
  ]

  garden = Feature {
    ..sited("a", "moat", Int.max_value(), "a", overflows_to: "sea"),
    max_footprint_m2: 1,
    site: Map.of_pairs([("max_footprint_m2", 20), (infiltration, 1)]),
  }

  var plan = plan_of([], [garden], ["creek", "sewer", "creek"])
  expect Network.of(plan, standards) fails :no_areas
  huge = paved("lot", 5_000_000_000_000_000, "creek")
  plan.areas = [Area { ..huge, surface: "ice", drains_to: "lake" }, Area { ..huge, name: "road" }]
  expect Network.of(plan, standards) fails :repeated_name("creek")
  plan.outlets = ["creek", "sewer"]
  expect Network.of(plan, standards) fails :unknown_target("a", "sea")
  plan.features[0].overflows_to = "sewer"
  expect Network.of(plan, standards) fails :circular_drainage(["a"])
  plan.features[0].drains_to = "creek"
  expect Network.of(plan, standards) fails :unknown_surface("lot", "ice")
  plan.areas[0].surface = "pavement"
  expect Network.of(plan, standards) fails :unknown_target("lot", "lake")
  plan.areas[0].drains_to = "creek"
  expect Network.of(plan, standards) fails :unknown_kind("a", "moat")
  plan.features[0].kind = "garden"
  expect Network.of(plan, standards) fails :room_in_site("a")
  plan.features[0].site = Map.of_pairs([(infiltration, 1)])
  expect Network.of(plan, standards) fails :beyond_room("a")
  plan.features[0].max_footprint_m2 = none
  expect Network.of(plan, standards) fails :reading_too_large("a", "storage_liters")
  plan.features[0].storage_liters = 1
  expect Network.of(plan, standards) fails :too_large("a")
  plan.features[0].site = Map()
  expect Network.of(plan, standards) fails :no_soil_result("a")
  plan.features[0].site[infiltration] = 0
  expect Network.of(plan, standards) fails :too_large("road")
}
