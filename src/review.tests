import ./plan { Area, Feature }
import ./samples {
  badly_sited, city, load, paved, plan_of, rates, sited, town, typical, with_conditions,
  with_reading, without_reading,
}
import ./standards { Condition, Reading }

fn OutletReview.missing(self) -> List<(Measure, Amount)> {
  @shortfalls.map(shortfall => (shortfall.measure, shortfall.amount))
}

test "a treated outlet passes, and so does one that nothing drains to" {
  plan = plan_of([paved("lot", 100, "a")], [sited("a", "garden", 1000, "creek")])
  review = Review.of(plan, city())
  expect review.passes()
  expect review.outlets[0] == OutletReview {
    name: "creek",
    runoff: load(1000, 100_000),
    kept: load(800, 95_000),
    discharged: load(200, 5000),
    required: load(500, 80_000),
    shortfalls: [],
  }
}

test "one outlet's surplus doesn't help another" {
  areas: List<Area> = [paved("lot", 100, "a"), paved("step", 1, "sewer")]
  review = Review.of(plan_of(areas, [sited("a", "garden", 1000, "creek")]), city())
  expect review.outlets[0].passes() and not review.passes()
  expect review.outlets[1].missing() == [(:water, 5), (:sediment, 800)]
}

test "either requirement fails an outlet by itself" {
  lot = paved("lot", 100, "a")
  pond = plan_of([lot], [sited("a", "pond", 1000, "creek")])
  expect Review.of(pond, city()).outlets[0].missing() == [(:water, 500)]
  garden = plan_of([lot], [sited("a", "garden", 800, "creek")])
  expect Review.of(garden, city()).outlets[0].missing() == [(:sediment, 4000)]
}

test "one liter decides whether an outlet passes" {
  lot = paved("lot", 100, "a")
  standards = city(rates(50, 0))
  enough = plan_of([lot], [sited("a", "garden", 625, "creek")])
  expect Review.of(enough, standards).passes()
  too_small = plan_of([lot], [sited("a", "garden", 623, "creek")])
  expect Review.of(too_small, standards).outlets[0].missing() == [(:water, 1)]
}

test "features that are rated at just the requirement pass, however the fractions fall" {
  areas: List<Area> = [paved("x", each(0.1, 0.7, 33.3), "a"), paved("y", each(0.2, 0.9, 10.4), "b")]
  features: List<Feature> = [sited("a", "swale", 1000, "creek"), sited("b", "swale", 1000, "creek")]
  expect Review.of(plan_of(areas, features), city(rates(40, 70))).passes()
}

test "a badly sited feature is as good as none" {
  garden = badly_sited(sited("a", "garden", 1000, "creek"))
  expect Review.of(plan_of([paved("lot", 100, "a")], [garden]), city()).outlets[0].missing()
    == [(:water, 500), (:sediment, 80_000)]
}

test "an outlet can't pass on credit from a link that no water could take" {
  pond = sited("b", "pond", 1000, "creek", overflows_to: "sewer")
  empty = Feature { ..pond, storage_liters: 0 }
  useless = each(empty, badly_sited(empty), badly_sited(Feature { ..pond, kind: "cistern" }))
  areas: List<Area> = [paved("lot", 100, "a"), paved("road", 10, "creek")]
  review = Review.of(plan_of(areas, [sited("a", "cistern", 1000, "b"), useless]), city())
  expect review.outlets.map(outlet => outlet.kept) == [load(0, 0), load(1000, 100_000)]
  expect review.outlets[0].missing() == [(:water, 50), (:sediment, 8000)]
}

test "a garden can't pass a limit on its storage or its drainage area by typing it" {
  (measurement, most): (Name, Reading) = each(("storage_liters", 5000), ("drainage_area_m2", 200))
  garden = with_reading(typical("garden", "rain garden", 9000, "creek"), measurement, most)
  plan = plan_of([paved("lot", 400, "garden")], [garden])
  strict = with_conditions(town(), "rain garden", [Condition { measurement, max: most }])
  expect Review.of(plan, town()).passes() and not Review.of(plan, strict).passes()
}

test "a plan that fails doesn't pass once its pond's setback is left out" {
  pond = typical("pond", "pond", 9000, "creek", overflows_to: "garden")
  features: List<Feature> = [
    each(pond, without_reading(pond, "building_setback_m")),
    typical("garden", "rain garden", 9000, "creek"),
  ]

  review = Review.of(plan_of([paved("lot", 400, "pond")], features), town())
  expect not review.passes() and review.features[1].treatment.inflow.liters == 0
}
