// Every feature here is drawn with 10 m2.
import ./plan { Area }
import ./samples { alone, badly_sited, city, paved, plan_of, rates, sited }
import ./standards { Positive }

fn Sizing.footprints(self) -> List<Positive> { @plan.features.map(feature => feature.footprint_m2) }

// Returns each feature's footprint after steps 1 and 2, which a proposal doesn't show.
fn full_footprints(plan: Plan) -> List<Positive> {
  standards = city()
  sizes = plan.features.map(each => Sizes.of(alone(each, standards.feature_kinds[each.kind])))
  as_drawn = Draft.as_drawn(Network.of(plan, standards), sizes, standards.required)
  full_size = Sizer { plan, standards, as_drawn }.full_size(as_drawn, Set())
  resized(plan, sizes, full_size.steps).features.map(feature => feature.footprint_m2)
}

// The creek passes with these as drawn. At full size the pond would keep all of the water from the
// garden, and retain none of it.
fn pond_beside_garden() -> List<Feature> {
  [sited("pond", "pond", 100, "creek", "garden"), sited("garden", "garden", 900, "creek")]
}

test "a feature is sized for what reaches it once those above it have grown" {
  swale = sited("swale", "swale", 100, "garden")
  garden = sited("garden", "garden", 100, "creek")
  areas: List<Area> = [paved("lot", 100, "swale")]
  expect full_footprints(plan_of(areas, [garden, swale])) == [60, 100]
  expect full_footprints(plan_of(areas, [garden, Feature { ..swale, max_footprint_m2: 50 }]))
    == [80, 50]
}

test "a feature that overflows only as drawn keeps its size" {
  features: List<Feature> = [sited("a", "garden", 100, "b"), sited("b", "pond", 200, "creek")]
  expect full_footprints(plan_of([paved("lot", 100, "a")], features)) == [100, 10]
}

test "all that drains to a harmed outlet is held, and the rest still grows" {
  areas: List<Area> = [paved("lot", 100, "above"), paved("yard", 50, "apart")]
  above = sited("above", "vault", 10, "pond")
  apart = sited("apart", "garden", 100, "sewer")
  expect full_footprints(plan_of(areas, pond_beside_garden() + [above, apart])) == [10, 10, 10, 50]
}

test "a link counts as draining to a harmed outlet unless the rules say that it's dry" {
  areas: List<Area> = [paved("lot", 100, "pond"), paved("yard", 50, "top")]
  top = sited("top", "cistern", 100, "fork")
  (fork, expected) = each(
    (sited("fork", "cistern", 1, "creek", "sewer"), Positive(50)),
    (badly_sited(sited("fork", "cistern", 1, "creek", "sewer")), Positive(50)),
    (badly_sited(sited("fork", "garden", each(0, 1), "creek", "sewer")), Positive(10)),
    (sited("fork", "garden", 0, "creek", "sewer"), Positive(10)),
    (sited("fork", "garden", 1000, "sewer", "creek"), Positive(10)),
  )
  expect full_footprints(plan_of(areas, pond_beside_garden() + [top, fork]))
    == [10, 10, expected, 10]
}

test "holding features for one outlet can harm another, which is then held too" {
  // At full size the tank sends the vault nothing. Once it's held for the creek, the vault grows,
  // and takes the tank's overflow past the lake's garden.
  areas: List<Area> = [paved("lot", 100, "pond"), paved("yard", 50, "tank")]
  features: List<Feature> = [
    sited("tank", "leaky cistern", 10, "creek", "vault"),
    sited("vault", "vault", 10, "lake", "last"),
    sited("last", "garden", 500, "lake"),
  ]

  plan = plan_of(areas, pond_beside_garden() + features, ["creek", "sewer", "lake"])
  expect Review.of(plan, city()).passes()
  expect full_footprints(plan) == [10, 10, 10, 10, 10]
}

test "a feature is cut back to the smallest size that passes" {
  tank = sited("tank", "cistern", 100, "creek")
  sizing = Sizing.of(plan_of([paved("lot", 100, "tank")], [tank]), city())
  proposed = Feature { ..tank, footprint_m2: 80, storage_liters: 800 }
  expect sizing.plan.features == [proposed]
  expect sizing.enlargements == [Enlargement { drawn: tank, proposed }]
  expect sizing.review.passes() and sizing.unsolved == []
}

test "the feature that gained the most is cut back first, and a tie goes in the plan's order" {
  features: List<Feature> = [
    sited("b", "cistern", 100, "creek"),
    sited("a", "cistern", 100, "creek"),
  ]
  tied = plan_of([paved("x", 50, "a"), paved("y", 50, "b")], features)
  expect Sizing.of(tied, city()).footprints() == [30, 50]
  uneven = plan_of([paved("x", 51, "a"), paved("y", 49, "b")], features)
  expect Sizing.of(uneven, city()).footprints() == [49, 31]
}

test "cutting back goes by the footprint gained, and not the whole footprint or the steps" {
  b = sited("b", "cistern", 100, "creek")
  wide = Feature { ..sited("a", "cistern", 1000, "creek"), footprint_m2: 100 }
  with_wide = plan_of([paved("x", 130, "a"), paved("y", 50, "b")], [wide, b])
  expect Sizing.of(with_wide, city()).footprints() == [130, 14]

  // Each of these grows by 398 steps, which is 39.75 m2 for the one and 39.8 m2 for the other.
  odd = Feature { ..sited("a", "cistern", 101, "creek"), footprint_m2: 10.05 }
  with_odd = plan_of([paved("x", 50, "a"), paved("y", 49.8, "b")], [odd, b])
  expect Sizing.of(with_odd, city()).footprints() == [49.8, 29.9]
}

test "a feature goes back to its drawn size if that will do" {
  features: List<Feature> = [sited("a", "cistern", 10, "b"), sited("b", "cistern", 100, "creek")]
  sizing = Sizing.of(plan_of([paved("x", 10, "a"), paved("y", 100, "b")], features), city())
  expect sizing.footprints() == [10, 87]
  expect sizing.enlargements.map(each => each.drawn.name) == ["b"]
}

test "a feature goes back to its drawn size even if the sizes in between would fail" {
  // The tank gets only what the two ponds spill, and they spill least when they get equal shares.
  features: List<Feature> = [
    sited("fork", "vault", 10, "east", "west"),
    Feature { ..sited("east", "pond", 400, "creek", "tank"), max_footprint_m2: 10 },
    Feature { ..sited("west", "pond", 400, "creek", "tank"), max_footprint_m2: 10 },
    sited("tank", "cistern", 1000, "creek"),
    sited("apart", "cistern", 100, "sewer"),
  ]

  areas: List<Area> = [paved("lot", 100, "fork"), paved("yard", 100, "apart")]
  expect Sizing.of(plan_of(areas, features), city(rates(50, 0))).footprints()
    == [10, 10, 10, 10, 50]
}

test "nothing is proposed unless a failing outlet passes, but full size is still reported" {
  pond = sited("pond", "pond", 100, "creek")
  sizing = Sizing.of(plan_of([paved("lot", 100, "pond")], [pond]), city())
  expect sizing.plan.features == [pond] and sizing.enlargements == []
  expect sizing.review.outlets[0].kept.sediment_mg == 8000
  expect sizing.unsolved.map(outlet => (outlet.name, outlet.kept.sediment_mg))
    == [("creek", 80_000)]
}

test "an outlet that fails at full size, and passes once that's cut back, isn't unsolved" {
  // The sewer needs the fork to grow. So does the creek, which also needs the pond to overflow.
  areas: List<Area> = [
    paved("lot", 100, "pond"),
    paved("road", 60, "creek"),
    paved("yard", 100, "fork"),
  ]
  features: List<Feature> = [
    sited("pond", "pond", 100, "creek", "garden"),
    sited("garden", "garden", 900, "creek"),
    sited("fork", "garden", 10, "creek", "sewer"),
  ]

  sizing = Sizing.of(plan_of(areas, features), city(rates(50, 0)))
  expect sizing.footprints() == [10, 10, 999]
  expect sizing.review.passes() and sizing.unsolved == []
}

// At full size the swale takes the whole lot, and is too weak for it.
fn swale_above_garden() -> List<Feature> {
  [sited("swale", "swale", 100, "creek", "garden"), sited("garden", "garden", 100, "creek")]
}

test "the second try leaves only the weak feature as drawn, and not those above it" {
  areas: List<Area> = [paved("lot", 100, "tank")]
  var features = [sited("tank", "cistern", 100, "swale")] + swale_above_garden()
  features[0].max_footprint_m2 = 15
  features[2].max_footprint_m2 = 39
  sizing = Sizing.of(plan_of(areas, features), city(rates(50, 0)))
  expect sizing.footprints() == [15, 10, 38.7] and sizing.review.passes()
}

test "the sections at full size come from the second try only if it's used" {
  lot = paved("lot", 100, "swale")
  var features = swale_above_garden()
  features.push(sited("pond", "pond", 100, "sewer", "last"))
  features.push(Feature { ..sited("last", "garden", 100, "sewer"), max_footprint_m2: 20 })
  yard = paved("yard", 100, "pond")

  used = Sizing.of(plan_of([lot, yard], features), city(rates(50, 0)))
  expect used.unsolved.map(outlet => (outlet.name, outlet.kept.liters)) == [("sewer", 160)]

  no_gain = Sizing.of(plan_of([yard], features), city(rates(50, 0)))
  expect no_gain.unsolved.map(outlet => (outlet.name, outlet.kept.liters)) == [("sewer", 0)]
}

test "the second try isn't used if it fails an outlet that the first passes" {
  // The sewer passes only if the fork grows enough to spill nothing there, and the fork is weak
  // too.
  features = swale_above_garden() + [sited("fork", "swale", 100, "creek", "sewer")]
  areas: List<Area> = [paved("lot", 100, "swale"), paved("yard", 50, "fork")]
  sizing = Sizing.of(plan_of(areas, features), city(rates(50, 0)))
  expect sizing.review.outlets.map(outlet => outlet.passes()) == [false, true]
}

test "sizing makes no third try, even if the second uncovers another weak feature" {
  // The second swale gets water only once the first is left as drawn, and then takes it all.
  features = [sited("first", "swale", 100, "creek", "swale")] + swale_above_garden()
  sizing = Sizing.of(plan_of([paved("lot", 100, "first")], features), city(rates(50, 0)))
  expect sizing.enlargements == [] and not sizing.review.passes()
}

test "cutting back is repeated until nothing changes" {
  // Each vault sends its own outlet more, and the other one less, as it grows. Both outlets
  // pass while the vaults are within 21 L of each other, so they can only shrink by turns.
  areas: List<Area> = [
    paved("x", 100, "a"),
    paved("y", 100, "b"),
    paved("v", 102, "creek tank"),
    paved("w", 102, "sewer tank"),
  ]

  features: List<Feature> = [
    sited("a", "vault", 100, "creek", "sewer"),
    sited("b", "vault", 500, "sewer", "creek"),
    sited("creek tank", "cistern", 1020, "creek"),
    sited("sewer tank", "cistern", 1020, "sewer"),
  ]

  sizing = Sizing.of(plan_of(areas, features), city(rates(50, 0)))
  expect sizing.footprints() == [47.9, 10, 10, 10] and sizing.review.passes()
}

test "a plan that can't be reviewed can't be sized" {
  expect Sizing.of(plan_of([], []), city()) fails :no_areas
  tank = Feature { ..sited("tank", "cistern", 100, "creek"), max_footprint_m2: 9 }
  expect Sizing.of(plan_of([paved("lot", 1, "tank")], [tank]), city()) fails :beyond_room("tank")
}
