// Tries sizing against the rules that must hold, and against a slow model. The model follows the
// rules word for word. It tries each size in turn, and asks `Review.of` about every one.
import random
import ./amounts { Amount, Quantity }
import ./names { Name }
import ./plan { Area, Feature, Plan, Room }
import ./rating { infiltration }
import ./review { FeatureReview, Review }
import ./samples { badly_sited, paved, rates, sited, with_reading }
import ./sizing { Sizing }
import ./sketches { Sketch }
import ./standards { Condition, FeatureKind, Positive, Reading, Standards }

fn verdicts(plan: Plan, city: Standards) -> List<Bool> {
  Review.of(plan, city).outlets.map(outlet => outlet.passes())
}

fn passes_all(goals: [Bool], plan: Plan, city: Standards) -> Bool {
  for index, passes in verdicts(plan, city) {
    if goals[index] and not passes { return false }
  }

  true
}

fn finding(name: Str, plan: Plan, city: Standards) -> FeatureReview {
  Review.of(plan, city).features.first_where(each => each.name == name) else panic("it's listed")
}

fn with_feature(take plan: Plan, index: Size, feature: Feature) -> Plan {
  plan.features[index] = feature
  plan
}

// Returns the feature with this footprint, in thousandths, or as drawn if that's no larger.
fn scaled(drawn: Feature, units: Int) -> Feature {
  if units <= drawn.footprint_m2.units { return drawn }
  storage_liters = Int(i128(drawn.storage_liters) * units / drawn.footprint_m2.units)
  Feature { ..drawn, footprint_m2: Positive.units(units), storage_liters }
}

fn is_sited(index: Size, plan: Plan, city: Standards) -> Bool {
  finding(plan.features[index].name, plan, city).rating.violations.is_empty()
}

// Returns the proposal with one feature at the next smaller size at which it's well sited.
fn one_size_down(proposal: Plan, index: Size, drawn: Feature, city: Standards) -> Plan {
  units = proposal.features[index].footprint_m2.units
  smaller = with_feature(proposal, index, scaled(drawn, units - 100))
  if is_sited(index, smaller, city) { smaller } else { one_size_down(smaller, index, drawn, city) }
}

fn check_rules(plan: Plan, city: Standards) {
  sizing = Sizing.of(plan, city)
  expect sizing.review == Review.of(sizing.plan, city)
  expect passes_all(verdicts(plan, city), sizing.plan, city)
  expect Plan { ..sizing.plan, features: plan.features } == plan
  expect sizing.plan.features.size == plan.features.size
  expect sizing.unsolved.map(outlet => (outlet.name, outlet.passes()))
    == sizing.review.outlets.filter(each => not each.passes()).map(each => (each.name, false))

  goals = verdicts(sizing.plan, city)
  var changes = List<(Feature, Feature)>()
  for index, proposed in sizing.plan.features {
    drawn = plan.features[index]
    if proposed == drawn { continue }

    changes.push((drawn, proposed))
    units = proposed.footprint_m2.units
    expect proposed == scaled(drawn, units) and units % 100 == 0
    expect not (drawn.max_footprint_m2 is some(room) and room.units < units)
    expect is_sited(index, plan, city) and is_sited(index, sizing.plan, city)
    expect not passes_all(goals, one_size_down(sizing.plan, index, drawn, city), city)
  }

  expect sizing.enlargements.map(each => (each.drawn, each.proposed)) == changes
  expect changes.is_empty() == (goals == verdicts(plan, city))
}

// The small plans below have no soil so slow that it takes nothing from 1,000 m2.
fn treats_nothing(index: Size, plan: Plan, city: Standards) -> Bool {
  vast = Feature { ..scaled(plan.features[index], 1_000_000), max_footprint_m2: none }
  rating = finding(vast.name, with_feature(plan, index, vast), city).rating
  not is_sited(index, plan, city) or rating.storage_liters == 0 or rating.soil_liters == 0
}

fn is_past_limit(units: Int, drawn: Feature, city: Standards) -> Bool {
  (drawn.max_footprint_m2 is some(room) and room.units < units)
    or city.feature_kinds[drawn.kind].siting.any(each => {
      most = each.max else return false
      (each.measurement == "footprint_m2" and most.units < units)
        or (each.measurement == "storage_liters"
          and most.units < scaled(drawn, units).storage_liters * 1000)
    })
}

fn full_size(plan: Plan, city: Standards, held: [Name]) -> Plan {
  var full = plan
  for name in Review.of(plan, city).features.map(each => each.name) {
    index = plan.features.find_where(each => each.name == name) else panic("it's in the plan")
    if held.has(name) or treats_nothing(index, plan, city) { continue }

    drawn = plan.features[index]
    var units = drawn.footprint_m2.units
    while finding(name, full, city).treatment.bypassed.liters > 0 {
      units = units / 100 * 100 + 100
      if is_past_limit(units, drawn, city) { break }

      trial = with_feature(full, index, scaled(drawn, units))
      if is_sited(index, trial, city) { full = trial }
    }
  }

  full
}

fn drains_to(name: Str, outlet: Str, plan: Plan, city: Standards) -> Bool {
  feature = plan.features.first_where(each => each.name == name) else return name == outlet
  is_dry = city.feature_kinds[feature.kind].credit.retention_percent == 100
  drains_to(feature.overflows_to else feature.drains_to, outlet, plan, city)
    or (not is_dry and drains_to(feature.drains_to, outlet, plan, city))
}

fn harmless_full_size(plan: Plan, city: Standards, held: [Name] = []) -> Plan {
  full = full_size(plan, city, held)
  (before, after) = (verdicts(plan, city), verdicts(full, city))
  var more = List<Name>()
  for index, outlet in plan.outlets {
    if not before[index] or after[index] { continue }
    more.extend(
      plan.features.map(each => each.name).filter(name => drains_to(name, outlet, plan, city))
    )
  }

  if more.is_empty() { full } else { harmless_full_size(plan, city, held + more) }
}

// Returns none if passing comes and goes with some feature's size, so that more than one will do.
fn cut_back(plan: Plan, full: Plan, city: Standards) -> Plan? {
  goals = verdicts(full, city)
  order = List.filled_by(plan.features.size, index => index).sorted_by(index => {
    (plan.features[index].footprint_m2.units - full.features[index].footprint_m2.units, index)
  })

  var proposal = full
  loop {
    before = copy proposal
    for index in order {
      tenths = proposal.features[index].footprint_m2.units / 100
      var trials = List.filled_by(tenths + 1, count => {
        with_feature(proposal, index, scaled(plan.features[index], count * 100))
      })

      trials.retain(
        each => each.features[index] == plan.features[index] or is_sited(index, each, city)
      )
      passes = trials.map(trial => passes_all(goals, trial, city))
      if not passes[0] and not passes.is_sorted() { return none }
      proposal = trials[passes.find(true) else panic("the size that it has passes")]
    }

    if proposal == before { return proposal }
  }
}

// Returns the split features whose kind some shortfall blames.
fn weak_splits(full: Plan, city: Standards) -> List<Name> {
  causes = Review.of(full, city).outlets
    .flat_map(outlet => outlet.shortfalls)
    .flat_map(each => each.causes)
  full.features
    .filter(feature => {
      (feature.overflows_to else feature.drains_to) != feature.drains_to
        and city.feature_kinds[feature.kind].credit.retention_percent != 100
        and causes.any(cause => cause.name == feature.name and cause.reason == :weak_treatment)
    })
    .map(feature => feature.name)
}

// Whether the one plan passes every outlet that the other does, and another too.
fn is_better(plan: Plan, other: Plan, city: Standards) -> Bool {
  passes_all(verdicts(other, city), plan, city) and verdicts(plan, city) != verdicts(other, city)
}

fn proposal_from(plan: Plan, full: Plan, city: Standards) -> Plan? {
  if is_better(full, plan, city) { cut_back(plan, full, city) } else { plan }
}

fn compare_with_model(plan: Plan, city: Standards) {
  sizing = Sizing.of(plan, city)
  var full = harmless_full_size(plan, city)
  expect passes_all(verdicts(full, city), sizing.plan, city)

  second = harmless_full_size(plan, city, weak_splits(full, city))
  var proposal = proposal_from(plan, full, city) else return
  if is_better(second, full, city) {
    expect passes_all(verdicts(proposal, city), sizing.plan, city)
    other = proposal_from(plan, second, city) else return
    if passes_all(verdicts(proposal, city), other, city) {
      full = second
      proposal = other
    }
  }

  expect sizing.plan == proposal

  failing =
    Review.of(proposal, city).outlets.filter(each => not each.passes()).map(each => each.name)
  expect sizing.unsolved == Review.of(full, city).outlets.filter(each => failing.has(each.name))
}

fn pick<T: Copy + Owned>(edit rng: random.Rng, choices: [T]) -> T {
  choices[rng.below(choices.size)]
}

fn small_city(edit rng: random.Rng) -> Standards {
  var city =
    samples.city(pick(edit rng, [rates(50, 80), rates(30, 50), rates(50, 0), rates(0, 60)]))
  city.feature_kinds["garden"].drawdown_hours = 10
  city
}

// The plan has up to seven features, each of which needs few enough sizes for the model to try
// them.
fn small_plan(edit rng: random.Rng) -> Plan {
  count = 1 + rng.below(5)
  nodes: List<Name> = List.filled_by(count + 3, index => Name("node {index}"))
  kinds: List<Name> = ["garden", "garden", "pond", "pond", "swale", "cistern", "vault"]
  var plan = Plan { areas: [], outlets: nodes[count..] }
  for index in 0..count {
    later = nodes[index + 1..]
    storage = pick(edit rng, [0, 20, 20, 33, 50, 400])
    var feature = sited(nodes[index], pick(edit rng, kinds), storage, pick(edit rng, later))
    if rng.below(3) > 0 { feature.overflows_to = pick(edit rng, later) }
    if rng.below(10) == 0 { feature = badly_sited(feature) }

    units = pick(edit rng, [100, 100, 125, 200, 333])
    feature.footprint_m2 = Positive.units(units)
    if rng.below(4) == 0 {
      feature.max_footprint_m2 = Room.units(units + rng.below(1000))
    }

    feature.site[infiltration] = Reading.units(pick(edit rng, [0, 7000, 50_000, 500_000, 500_000]))
    plan.features.insert(rng.below(index + 1), feature)
  }

  // Chance alone seldom gives an outlet that full size harms. This pond starves its garden.
  if rng.below(3) == 0 {
    pond = sited("pond", "pond", 20, pick(edit rng, nodes), "garden")
    var garden = sited("garden", "garden", 400, pond.drains_to)
    garden.site[infiltration] = 500
    plan.features += [pond, garden].map(each => Feature { ..each, footprint_m2: 0.1 })
    plan.areas.push(paved("lot", 30, "pond"))
  }

  for index in 0..=rng.below(4) {
    area_m2 = Quantity.units(pick(edit rng, [3000, 10_000, 10_000, 17_700]))
    plan.areas.push(paved("area {index}", area_m2, pick(edit rng, nodes[..=count])))
  }

  plan
}

test "small plans are sized as the model sizes them" (seed: u32) {
  var rng = random.new(seed)
  for _ in 0..4 {
    (plan, city) = (small_plan(edit rng), small_city(edit rng))
    check_rules(plan, city)
    compare_with_model(plan, city)
  }
}

// Adds a small swale or pond that spills to a better feature, and a lot that's too much for both.
fn with_weak_split(edit rng: random.Rng, take plan: Plan) -> Plan {
  nodes = plan.features.map(each => each.name) + plan.outlets
  weak = sited("weak", pick(edit rng, ["swale", "pond"]), 20, pick(edit rng, nodes), "strong")
  below = if rng.below(3) > 0 { weak.drains_to } else { pick(edit rng, nodes) }
  strong = with_reading(
    sited("strong", pick(edit rng, ["garden", "cistern"]), 50, below),
    infiltration,
    500,
  )
  top = sited("top", pick(edit rng, ["cistern", "vault"]), 20, "weak", pick(edit rng, [
    none,
    some(pick(edit rng, nodes)),
  ]))
  plan.features += [weak, strong, top].map(each => Feature { ..each, footprint_m2: 0.1 })
  plan.areas.push(paved("yard", 30, pick(edit rng, ["weak", "weak", "top"])))
  plan
}

test "plans in which a weak feature spills to a better one are sized as in the model" (seed: u32) {
  var rng = random.new(seed)
  for _ in 0..2 {
    (plain_plan, city) = (small_plan(edit rng), small_city(edit rng))
    plan = with_weak_split(edit rng, plain_plan)
    check_rules(plan, city)
    compare_with_model(plan, city)
  }
}

// Cutting back from the first full size returns the spiller to its drawn size, so that the creek
// passes after all. The second full size passes the lake, but only with a larger spiller.
test "the second try doesn't lose an outlet that the first passes only once it's cut back" {
  areas: List<Area> = [
    paved("yard", 10, "fork"),
    paved("lot", 10, "spiller"),
    paved("road", 12, "creek"),
    paved("field", 10, "pond"),
    paved("street", 9, "lake"),
  ]

  features: List<Feature> = [
    sited("fork", "garden", 10, "creek", "sewer"),
    sited("spiller", "garden", 10, "lake", "tank"),
    sited("tank", "cistern", 90, "creek"),
    sited("pond", "pond", 10, "lake", "garden"),
    sited("garden", "garden", 90, "lake"),
  ]

  plan = Plan { areas, features, outlets: ["creek", "sewer", "lake"] }
  city = samples.city(rates(50, 0))
  expect verdicts(harmless_full_size(plan, city), city) == [false, true, false]
  expect verdicts(harmless_full_size(plan, city, ["pond"]), city) == [false, true, true]
  expect verdicts(Sizing.of(plan, city).plan, city) == [true, true, false]
  compare_with_model(plan, city)
}

// Each limit is near one feature's own figures, so that it's likely to decide some size.
fn with_limits(edit rng: random.Rng, take city: Standards, plan: Plan) -> Standards {
  for _ in 0..=rng.below(3) {
    feature = pick(edit rng, plan.features)
    units = feature.footprint_m2.units
    depth = Reading.units((2000 * feature.storage_liters + units) / (2 * units) * 1000)
    storage = Reading.units(feature.storage_liters * 1000)
    limits = [
      Condition { measurement: "storage_depth_mm", min: depth },
      Condition { measurement: "storage_depth_mm", min: depth, max: depth },
      Condition { measurement: "storage_depth_mm", max: depth - 1 },
      Condition { measurement: "footprint_m2", min: Reading.units(units + rng.below(2)) },
      Condition { measurement: "footprint_m2", max: Reading.units(units + rng.below(1500)) },
      Condition { measurement: "storage_liters", min: storage + Reading.units(rng.below(2)) },
      Condition {
        measurement: "storage_liters",
        max: storage + Reading.units(rng.below(400) * 500),
      },
      Condition { measurement: "drainage_area_m2", max: Reading.units(rng.below(4) * 10_000) },
    ]

    city.feature_kinds[feature.kind].siting.push(pick(edit rng, limits))
  }

  city
}

test "plans under limits on their own figures are sized as in the model" (seed: u32) {
  var rng = random.new(seed)
  for _ in 0..4 {
    (plan, plain_city) = (small_plan(edit rng), small_city(edit rng))
    city = with_limits(edit rng, plain_city, plan)
    check_rules(plan, city)
    compare_with_model(plan, city)
  }
}

test "sizing keeps its rules under generated storms and tables" (sketch: Sketch) {
  check_rules(sketch.plan(), sketch.standards())
}

// In a plan this tangled, rounding alone makes passing come and go from one size to the next.
test "sizing keeps its rules for forty features whose water parts and joins" {
  var rng = random.new(each(1, 2, 3))
  nodes: List<Name> = List.filled_by(44, index => Name("node {index}"))
  kinds: List<Name> = ["garden", "garden", "swale", "pond"]
  var plan = Plan { areas: [], outlets: nodes[40..] }
  for index, name in nodes[..40] {
    later = nodes[index + 1..].first_items(12)
    (main, overflow) = (pick(edit rng, later), pick(edit rng, later))
    plan.features.push(sited(name, pick(edit rng, kinds), 100, main, overflow))
    plan.areas.push(paved("area {index}", Quantity.units(50_000 + rng.below(400_000)), name))
  }

  expect Sizing.of(plan, samples.city()).enlargements.size > 10
  check_rules(plan, samples.city())
}

// These values come from the whole range of each type.
test "a plan with extreme numbers is sized, unless its review is refused too" (
  area_m2: Quantity,
  storage_liters: Amount,
  footprint_m2: Positive,
  max_footprint_m2: Room?,
  speed: Reading,
  drawdown_hours: Amount?,
  least_depth: Reading?,
  most_footprint: Reading?,
  least_storage: Reading?,
) {
  var city = samples.city(), basin = sited("basin", "garden", storage_liters, "creek")
  city.feature_kinds["garden"].drawdown_hours = drawdown_hours
  edit siting = city.feature_kinds["garden"].siting
  if least_depth is some(least) {
    siting.push(Condition { measurement: "storage_depth_mm", min: least })
  }

  if most_footprint is some(most) {
    siting.push(Condition { measurement: "footprint_m2", max: most })
  }

  if least_storage is some(least) {
    siting.push(Condition { measurement: "storage_liters", min: least })
  }

  basin.site[infiltration] = speed
  plan = Plan {
    areas: [paved("lot", area_m2, "basin")],
    features: [Feature { ..basin, footprint_m2, max_footprint_m2 }],
    outlets: ["creek"],
  }

  _ = Review.of(plan, city) catch problem {
    _ = Sizing.of(plan, city) catch same {
      expect same == problem
      return
    }

    panic("a plan that's refused was sized")
  }

  check_rules(plan, city)
}
