import ./plan { Area, Feature, Plan }
import ./review { Review }
import ./samples { badly_sited, city, paved, plan_of, rates, sited }
import ./sketches { Sketch }
import ./standards { FeatureKind }

// Returns the causes of the creek's shortfall.
fn blamed(
  measure: Measure,
  areas: List<Area>,
  features: List<Feature>,
) -> List<(Name, Reason, Amount)> {
  creek = Review.of(plan_of(areas, features, ["sewer", "creek"]), city()).outlets[1]
  shortfall = creek.shortfalls.first_where(each => each.measure == measure)
    else panic("the creek has no such shortfall")
  shortfall.causes.map(cause => (cause.name, cause.reason, cause.amount))
}

test "untreated areas are blamed, largest first, and a good feature beside them isn't" {
  areas: List<Area> = [
    paved("walk", 20, "creek"),
    paved("lot", 90, "creek"),
    paved("roof", 10, "a"),
  ]
  expect blamed(:water, areas, [sited("a", "garden", 1000, "creek")])
    == [("lot", :untreated_area, 900), ("walk", :untreated_area, 200)]
}

test "what drains to another outlet isn't blamed" {
  areas: List<Area> = [
    paved("walk", 20, "creek"),
    paved("lot", 90, "sewer"),
    paved("roof", 10, "a"),
  ]
  expect blamed(:water, areas, [sited("a", "garden", 1, "sewer")])
    == [("walk", :untreated_area, 200)]
}

test "every fault in a series is named" {
  features: List<Feature> = [
    badly_sited(sited("a", "garden", 1000, "b")),
    sited("b", "pond", 400, "creek"),
  ]
  expect blamed(:sediment, [paved("lot", 100, "a")], features)
    == [("a", :failed_siting, 100_000), ("b", :undersized, 60_000)]
}

test "a fault that a later feature makes up for isn't blamed" {
  areas: List<Area> = [paved("lot", 100, "a"), paved("road", 500, "creek")]
  features: List<Feature> = [sited("a", "garden", 10, "b"), sited("b", "garden", 1000, "creek")]
  expect blamed(:sediment, areas, features) == [("road", :untreated_area, 500_000)]
}

test "a fault isn't blamed if the feature that makes up for it spills only a liter" {
  areas: List<Area> = [paved("lot", 100, "a"), paved("road", 90, "creek")]
  features: List<Feature> = [
    badly_sited(sited("a", "garden", 1000, "b")),
    sited("b", "garden", 999, "creek"),
  ]
  expect blamed(:water, areas, features) == [("road", :untreated_area, 900), ("b", :undersized, 1)]
}

test "a fault above a good feature is blamed at an outlet that gets only that feature's spill" {
  features: List<Feature> = [
    badly_sited(sited("a", "garden", 1000, "b")),
    sited("b", "garden", 900, "sewer", overflows_to: "creek"),
  ]
  expect blamed(:water, [paved("lot", 100, "a")], features)
    == [("a", :failed_siting, 1000), ("b", :undersized, 100)]
}

test "an overflow from elsewhere is blamed on the feature that spills it" {
  garden = sited("a", "garden", 900, "sewer", overflows_to: "creek")
  expect blamed(:water, [paved("lot", 100, "a")], [garden]) == [("a", :undersized, 100)]
}

test "a feature that's large enough but too weak is blamed for its kind" {
  expect blamed(:sediment, [paved("lot", 100, "a")], [sited("a", "swale", 1000, "creek")])
    == [("a", :weak_treatment, 30_000)]
}

test "a pond's size isn't blamed for water that no pond would retain" {
  features: List<Feature> = [sited("a", "garden", 100, "b"), sited("b", "pond", 400, "creek")]
  expect blamed(:water, [paved("lot", 100, "a")], features)
    == [("a", :undersized, 900), ("b", :weak_treatment, 920)]
}

test "a pond's size is blamed when its overflow misses a garden" {
  features: List<Feature> = [
    sited("a", "pond", 400, "b", overflows_to: "creek"),
    sited("b", "garden", 1000, "creek"),
  ]
  expect blamed(:water, [paved("lot", 100, "a")], features) == [("a", :undersized, 600)]
}

test "a badly sited split feature is blamed for each part that the outlet falls short by" {
  (drains_to, overflows_to, liters): (Name, Name, Amount) = each(
    ("creek", "sewer", 300),
    ("sewer", "creek", 700),
    ("creek", "good", 300),
    ("good", "creek", 700),
  )
  areas: List<Area> = [paved("lot", 100, "a"), paved("road", 20, "creek")]
  features: List<Feature> = [
    badly_sited(sited("a", "garden", 300, drains_to, overflows_to)),
    sited("good", "garden", 1000, "creek"),
  ]
  expect blamed(:sediment, areas, features)
    == [("a", :failed_siting, liters * 100), ("road", :untreated_area, 20_000)]
}

test "a badly sited feature that's blamed for both parts is named once, and ranked by their sum" {
  areas: List<Area> = [paved("lot", 100, "a"), paved("road", 80, "creek")]
  features: List<Feature> = [
    badly_sited(sited("a", "garden", 500, "creek", overflows_to: "b")),
    sited("b", "garden", 0, "creek"),
  ]
  expect blamed(:water, areas, features)
    == [("a", :failed_siting, 1000), ("road", :untreated_area, 800), ("b", :undersized, 500)]
}

// Returns the plan with a cistern below all of it, and a creek and a sewer for outlets.
fn ending_in(plan: Plan, cistern: Feature, below: List<Feature> = []) -> Plan {
  pipes = plan.outlets.map(name => sited(name, "cistern", 0, cistern.name))
  Plan { ..plan, features: plan.features + pipes + [cistern] + below, outlets: ["creek", "sewer"] }
}

// This asks the review itself whether the cistern is enough, so it shares no rule with the model.
test "nothing is blamed above a feature that's enough, however its water joins up again" (
  sketch: Sketch,
  filled: Percent,
) {
  var standards = sketch.standards()

  // At 100% nothing takes the main link, so there's nothing to join up.
  credit = each(rates(100, 0), rates(99.99, 0))
  standards.feature_kinds["cistern"] = FeatureKind { credit, siting: [] }
  site = sketch.plan()
  runoff = Review.of(site, standards).areas.sum(area => area.runoff.liters)
  cistern = sited("last", "cistern", runoff * filled.units / 10_000, "creek")
  alone = Review.of(ending_in(site, cistern), standards).outlets[0]

  (drains_to, overflows_to, below): (Name, Name?, List<Feature>) = each(
    ("creek", none, []),
    ("creek", some("next"), [sited("next", "pond", 5, "creek")]),
    ("next", some("creek"), [sited("next", "cistern", runoff + 1, "creek", overflows_to: "sewer")]),
    ("creek", some("next"), [sited("next", "cistern", 0, "sewer", overflows_to: "creek")]),
    ("next", none, [sited("next", "cistern", 1, "sewer", overflows_to: "creek")]),
  )
  var plan = ending_in(site, Feature { ..cistern, drains_to, overflows_to }, below)
  plan.areas.push(paved("road", 1_000_000_000, "creek"))

  for shortfall in Review.of(plan, standards).outlets[0].shortfalls {
    measure = shortfall.measure
    if alone.kept.amount(measure) > alone.required.amount(measure) {
      expect shortfall.causes.all(cause => ["road", "last", "next"].has(cause.name[..]))
    }
  }
}
