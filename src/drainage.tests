import random
import ./amounts { Quantity }
import ./names { Name }
import ./plan { Plan }
import ./review { Review }
import ./samples { badly_sited, city, paved, sited, with_reading }
import ./standards { Condition, Reading }

// No feature can meet this, so each one's drainage area is reported.
const impossible = Condition { measurement: "drainage_area_m2", max: -1 }

fn reported_areas(plan: Plan) -> Map<Text, Reading?> {
  var standards = city()
  for kind in city().feature_kinds.keys() {
    standards.feature_kinds[kind].siting.insert(0, impossible)
  }

  Map.of(
    Review.of(plan, standards).features,
    each => (Text(each.name), each.rating.violations[0].measured),
  )
}

// Adds the name, and all that any chain of links leads to from there.
fn follow(name: Str, plan: Plan, edit reached: Set<Text>) {
  if reached.has(name) { return }
  reached.add(name)
  feature = plan.features.first_where(each => each.name == name) else return
  follow(feature.overflows_to else feature.drains_to, plan, edit reached)
  if feature.kind != "cistern" { follow(feature.drains_to, plan, edit reached) }
}

fn tangled_plan(edit rng: random.Rng) -> Plan {
  count = 1 + rng.below(60)
  span = 1 + rng.below(12)
  nodes: List<Name> = List.filled_by(count + 2, index => Name("node {index}"))
  kinds: List<Name> = ["garden", "pond", "leaky cistern", "cistern"]
  var plan = Plan { areas: [], outlets: nodes[count..] }
  for index, name in nodes[..count] {
    later = nodes[index + 1..].first_items(span)
    var feature =
      sited(name, kinds[rng.below(4)], rng.below(3) * 5000, later[rng.below(later.size)])
    if rng.below(4) > 0 { feature.overflows_to = later[rng.below(later.size)] }
    if rng.below(5) == 0 { feature = badly_sited(feature) }
    plan.features.insert(rng.below(index + 1), with_reading(feature, "drainage_area_m2", 1))
  }

  for index in 0..=rng.below(2 * count) {
    area_m2 = Quantity.units(rng.below(500_000))
    plan.areas.push(paved("area {index}", area_m2, nodes[rng.below(nodes.size)]))
  }

  plan
}

test "a feature's drainage area is what following each area's links gives" (seed: u32) {
  var rng = random.new(seed)
  plan = tangled_plan(edit rng)
  var totals = Map<Text, Int>()
  for area in plan.areas {
    var reached = Set<Text>()
    follow(area.drains_to, plan, edit reached)
    for name in reached { totals.get_or_insert(name, 0) += area.area_m2.units }
  }

  reported = reported_areas(plan)
  for feature in plan.features {
    expect reported[feature.name] == Reading.units(totals.get(feature.name) else 0)
  }
}
