// Every feature here is drawn with 10 m2.
import ./plan { Area, Feature, Plan }
import ./samples { alone, badly_sited, city, paved, plan_of, sited }
import ./standards { Positive }

fn as_drawn(plan: Plan) -> Draft {
  standards = city()
  sizes = plan.features.map(each => Sizes.of(alone(each, standards.feature_kinds[each.kind])))
  Draft.as_drawn(Network.of(plan, standards), sizes, standards.required)
}

fn Draft.footprints(self) -> List<Positive> {
  List.filled_by(@steps.size, index => @sizes[index].feature_at(@steps[index]).footprint_m2)
}

fn full_size(plan: Plan) -> List<Positive> {
  var draft = as_drawn(plan)
  draft.enlarge()
  draft.footprints()
}

// The creek passes with these as drawn. At full size the pond would keep all of the water from the
// garden, and retain none of it.
fn pond_beside_garden() -> List<Feature> {
  [sited("pond", "pond", 100, "creek", "garden"), sited("garden", "garden", 900, "creek")]
}

test "a feature is sized for what reaches it once those above it have grown" {
  swale = sited("swale", "swale", 100, "garden")
  garden = sited("garden", "garden", 100, "creek")
  areas: List<Area> = [paved("lot", 100, "swale")]
  expect full_size(plan_of(areas, [garden, swale])) == [60, 100]
  expect full_size(plan_of(areas, [garden, Feature { ..swale, max_footprint_m2: 50 }])) == [80, 50]
}

test "a feature that overflows only as drawn keeps its size" {
  features: List<Feature> = [sited("a", "garden", 100, "b"), sited("b", "pond", 200, "creek")]
  expect full_size(plan_of([paved("lot", 100, "a")], features)) == [100, 10]
}

test "all that drains to a harmed outlet is held, and the rest still grows" {
  areas: List<Area> = [paved("lot", 100, "above"), paved("yard", 50, "apart")]
  above = sited("above", "vault", 10, "pond")
  apart = sited("apart", "garden", 100, "sewer")
  expect full_size(plan_of(areas, pond_beside_garden() + [above, apart])) == [10, 10, 10, 50]
}

test "a link counts as draining to a harmed outlet unless the rules say that it's dry" {
  areas: List<Area> = [paved("lot", 100, "pond"), paved("yard", 50, "top")]
  top = sited("top", "cistern", 100, "fork")
  (fork, expected) = each(
    (sited("fork", "cistern", 1, "creek", "sewer"), Positive(50)),
    (badly_sited(sited("fork", "cistern", 1, "creek", "sewer")), Positive(50)),
    (badly_sited(sited("fork", "garden", each(0, 1), "creek", "sewer")), Positive(10)),
    (sited("fork", "garden", 0, "creek", "sewer"), Positive(10)),
    (sited("fork", "garden", 1000, "sewer", "creek"), Positive(10)),
  )
  expect full_size(plan_of(areas, pond_beside_garden() + [top, fork])) == [10, 10, expected, 10]
}

test "holding features for one outlet can harm another, which is then held too" {
  // At full size the tank sends the vault nothing. Once it's held for the creek, the vault grows,
  // and takes the tank's overflow past the lake's garden.
  areas: List<Area> = [paved("lot", 100, "pond"), paved("yard", 50, "tank")]
  features: List<Feature> = [
    sited("tank", "leaky cistern", 10, "creek", "vault"),
    sited("vault", "vault", 10, "lake", "last"),
    sited("last", "garden", 500, "lake"),
  ]

  plan = plan_of(areas, pond_beside_garden() + features, ["creek", "sewer", "lake"])
  expect as_drawn(plan).verdicts() == [true, true, true]
  expect full_size(plan) == [10, 10, 10, 10, 10]
}
