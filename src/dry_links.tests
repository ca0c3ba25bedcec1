// A feature whose kind retains 100% has a dry main link, so its credit follows its overflow.
import ./amounts { Amount, Load }
import ./causes { Cause }
import ./names { Name }
import ./plan { Area, Feature, Plan }
import ./rating { infiltration }
import ./review { OutletReview, Review, Shortfall }
import ./samples { load, paved, plan_of, town, typical, with_reading }
import ./sketches { Sketch }

// A lot sheds 18,000 L into the first feature.
fn below_lot(features: List<Feature>, roads: List<Area> = []) -> Plan {
  plan_of([paved("lot", 800, features[0].name)] + roads, features)
}

// It sheds 4,500 L.
fn road_to_creek() -> Area { paved("road", 200, "creek") }

fn tank(storage_liters: Amount, drains_to: Name, overflows_to: Name?) -> Feature {
  typical("tank", "cistern", storage_liters, drains_to, overflows_to)
}

// Its soil takes 7,200 L.
fn low_basin() -> Feature {
  basin = typical("low basin", "basin", 9000, "creek", overflows_to: "sewer")
  with_reading(Feature { ..basin, footprint_m2: 20 }, infiltration, 15)
}

// Returns what's kept from each outlet, and what it discharges.
fn Review.balances(self) -> List<(Load, Load)> {
  @outlets.map(outlet => (outlet.kept, outlet.discharged))
}

fn untreated_road(amount: Amount) -> Cause {
  Cause { name: "road", reason: :untreated_area, amount }
}

fn small_tank(amount: Amount) -> Cause { Cause { name: "tank", reason: :undersized, amount } }

fn expect_only_the_road_fails(review: Review) {
  expect review.balances() == [(Load {}, load(4500, 675_000)), (load(18_000, 2_700_000), Load {})]
  expect review.outlets[0].shortfalls == [
    Shortfall { measure: :water, amount: 2250, causes: [untreated_road(4500)] },
    Shortfall { measure: :sediment, amount: 540_000, causes: [untreated_road(675_000)] },
  ]
  expect review.outlets[1].passes() and not review.passes()
}

test "a cistern's surplus doesn't pass an outlet that gets only untreated runoff" {
  plan = below_lot([tank(18_000, "creek", "sewer")], [road_to_creek()])
  expect_only_the_road_fails(Review.of(plan, town()))
}

test "a cistern is credited at the outlet that its water was headed for" {
  review = Review.of(below_lot([tank(17_000, "creek", "sewer")]), town())
  expect review.balances() == [(Load {}, Load {}), (load(17_000, 2_550_000), load(1000, 150_000))]
  expect review.passes()
}

test "credit from upstream follows a basin's overflow" {
  plan = below_lot([typical("lot swale", "swale", 18_000, "low basin"), low_basin()])
  review = Review.of(plan, town())
  expect review.balances() == [(Load {}, Load {}), (load(14_400, 2_430_000), load(3600, 270_000))]
  expect review.passes()
}

test "credit that reaches a basin with no water follows its overflow" {
  features: List<Feature> = [tank(18_000, "low basin", none), low_basin()]
  expect_only_the_road_fails(Review.of(below_lot(features, [road_to_creek()]), town()))
}

test "a cistern's credit follows its overflow through another feature" {
  plan = below_lot(
    [tank(15_000, "creek", "low pond"), typical("low pond", "pond", 1000, "sewer")],
    [paved("road", 400, "sewer")],
  )
  review = Review.of(plan, town())
  expect review.balances()
    == [(Load {}, Load {}), (load(15_000, 2_370_000), load(12_000, 1_680_000))]
  expect review.outlets.map(outlet => outlet.shortfalls) == [
    [],
    [Shortfall { measure: :sediment, amount: 870_000, causes: [untreated_road(1_350_000)] }],
  ]
}

test "a cistern with no overflow link is credited where it drains" {
  review = Review.of(below_lot([tank(17_000, "creek", none)], [road_to_creek()]), town())
  expect review.balances() == [(load(17_000, 2_550_000), load(5500, 825_000)), (Load {}, Load {})]

  causes: List<Cause> = [untreated_road(675_000), small_tank(150_000)]
  expect review.outlets.map(outlet => outlet.shortfalls)
    == [[Shortfall { measure: :sediment, amount: 150_000, causes }], []]
}

test "a kind that retains 99.99% is credited down its main link" {
  plan = below_lot([typical("tank", "leaky cistern", 17_000, "creek", "sewer")])
  review = Review.of(plan, town())
  expect review.balances()
    == [(load(16_999, 2_549_850), load(1, 150)), (Load {}, load(1000, 150_000))]
  expect review.outlets[0].passes()
  expect review.outlets[1].shortfalls == [
    Shortfall { measure: :water, amount: 500, causes: [small_tank(1000)] },
    Shortfall { measure: :sediment, amount: 120_000, causes: [small_tank(150_000)] },
  ]
}

test "a kind that retains 99.99% is credited down its main link even if it releases nothing" {
  review = Review.of(below_lot([typical("tank", "leaky cistern", 9000, "creek", "sewer")]), town())
  expect review.balances() == [(load(9000, 1_350_000), Load {}), (Load {}, load(9000, 1_350_000))]
}

test "a dry link has to lead to a feature or an outlet" {
  to_nowhere = below_lot([tank(18_000, "nowhere", "sewer")])
  expect Review.of(to_nowhere, town()) fails :unknown_target("tank", "nowhere")
  to_area = below_lot([tank(18_000, "lot", "sewer")])
  expect Review.of(to_area, town()) fails :unknown_target("tank", "lot")
}

test "a dry link can't close a circle" {
  to_itself = below_lot([tank(18_000, "tank", "sewer")])
  expect Review.of(to_itself, town()) fails :circular_drainage(["tank"])
  ring = below_lot([typical("a", "pond", 1, "tank"), tank(18_000, "a", "sewer")])
  expect Review.of(ring, town()) fails :circular_drainage(["tank", "a"])
}

test "a feature is listed before the one that its dry link names" {
  (cistern, pond) = (tank(18_000, "a", "sewer"), typical("a", "pond", 1, "creek"))
  features: List<Feature> = if each(true, false) { [cistern, pond] } else { [pond, cistern] }
  expect Review.of(below_lot(features), town()).features.map(feature => feature.name)
    == ["tank", "a"]
}

// The features' rows may come in another order when a link moves.
fn Review.with_sorted_features(take self) -> Review {
  Review { ..self, features: @features.sorted_by(feature => feature.name[..]) }
}

// This compares the library only with itself, so it shares no rule with the model.
test "wherever a dry link points, every amount, verdict and cause is the same" (sketch: Sketch) {
  var standards = sketch.standards()
  dry_kind: Name = each("rain garden", "swale", "pond")
  standards.feature_kinds[dry_kind].credit.retention_percent = 100
  plan = sketch.plan()
  expected = Review.of(plan, standards).with_sorted_features()

  for index, feature in plan.features {
    if feature.kind != dry_kind or feature.overflows_to is none { continue }
    for target in plan.features.map(other => other.name) + plan.outlets {
      var moved = copy plan
      moved.features[index].drains_to = target
      review = Review.of(moved, standards) catch :circular_drainage(_) { continue }
      expect review.with_sorted_features() == expected
    }
  }
}
