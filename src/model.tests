// Tries generated plans against a slow model. The model starts at an outlet and works upstream by
// name, and calls none of the library's arithmetic.
import ./amounts { Amount, Load, Percent, Quantity }
import ./names { Name }
import ./plan { Area, Feature, Plan }
import ./review { Review }
import ./samples { badly_sited, paved, rates, sited }
import ./sketches { Sketch }
import ./standards { FeatureKind, Positive, Rates, Reading, Standards, Surface }

type Stream { liters: Int = 0, mg: Int = 0, retained: Int = 0, removed: Int = 0 }

fn Stream.add(edit self, other: Stream) {
  @liters += other.liters
  @mg += other.mg
  @retained += other.retained
  @removed += other.removed
}

fn reaching(name: Str, plan: Plan, city: Standards) -> Stream {
  var stream = Stream {}
  for area in plan.areas.filter(each => each.drains_to == name) {
    surface = city.surfaces[area.surface]
    nanoliters = area.area_m2.units * city.storm_depth_mm.units * surface.runoff_coefficient.units
    liters = (nanoliters + 500_000_000) / 1_000_000_000
    stream.add(Stream { liters, mg: (liters * surface.sediment_mg_per_liter.units + 500) / 1000 })
  }

  for feature in plan.features.filter(each => each.drains_to == name or each.overflows_to == name) {
    (release, overflow) = leaving(feature, reaching(feature.name, plan, city), city)
    if feature.drains_to == name { stream.add(release) }
    if (feature.overflows_to else feature.drains_to) == name { stream.add(overflow) }
  }

  stream
}

fn leaving(feature: Feature, inflow: Stream, city: Standards) -> (Stream, Stream) {
  kind = city.feature_kinds[feature.kind]
  room = room_in(feature, kind)
  if room == 0 { return (Stream {}, inflow) }
  if inflow.liters == 0 { return (inflow, Stream {}) }

  treated = min(inflow.liters, room)
  overflow = Stream {
    liters: inflow.liters - treated,
    mg: inflow.mg * (inflow.liters - treated) / inflow.liters,
    retained: inflow.retained - inflow.retained * treated / inflow.liters,
    removed: inflow.removed - inflow.removed * treated / inflow.liters,
  }

  liters = treated * (10_000 - kind.credit.retention_percent.units) / 10_000
  suspended = (inflow.mg - overflow.mg) * liters / treated
  mg = suspended * (10_000 - kind.credit.sediment_removal_percent.units) / 10_000
  retained = inflow.retained - overflow.retained + treated - liters
  removed = inflow.removed - overflow.removed + inflow.mg - overflow.mg - mg
  (Stream { liters, mg, retained, removed }, overflow)
}

fn room_in(feature: Feature, kind: FeatureKind) -> Int {
  for condition in kind.siting {
    reading = feature.site.get(condition.measurement) else return 0
    if reading < (condition.min else reading) or reading > (condition.max else reading) { return 0 }
  }

  hours = kind.drawdown_hours else return feature.storage_liters
  speed = feature.site.get("infiltration_mm_per_hour") else return 0
  if speed < 0 { return 0 }
  min(feature.storage_liters, feature.footprint_m2.units * speed.units * hours / 1_000_000)
}

fn leads_to(name: Str, outlet: Str, plan: Plan) -> Bool {
  if plan.areas.first_where(each => each.name == name) is some(area) {
    return leads_to(area.drains_to, outlet, plan)
  }

  feature = plan.features.first_where(each => each.name == name) else return name == outlet
  leads_to(feature.drains_to, outlet, plan)
    or (feature.overflows_to is some(target) and leads_to(target, outlet, plan))
}

fn compare_with_model(plan: Plan, city: Standards) {
  review = Review.of(plan, city)
  expect review.features.map(feature => feature.name).sorted()
    == plan.features.map(feature => feature.name)
  for feature in review.features {
    stream = reaching(feature.name, plan, city)
    expect feature.treatment.inflow == Load { liters: stream.liters, sediment_mg: stream.mg }
  }

  expect review.outlets.map(outlet => outlet.name) == plan.outlets
  var all_pass = true
  for outlet in review.outlets {
    Stream { liters, mg, retained, removed } = reaching(outlet.name, plan, city)
    expect outlet.discharged == Load { liters, sediment_mg: mg }
    expect outlet.kept == Load { liters: retained, sediment_mg: removed }

    passes = retained >= (liters + retained) * city.required.retention_percent.units / 10_000
      and removed >= (mg + removed) * city.required.sediment_removal_percent.units / 10_000
    expect outlet.passes() == passes
    all_pass = all_pass and passes
  }

  expect review.passes() == all_pass
}

test "every flow and verdict matches the model" (sketch: Sketch) {
  compare_with_model(sketch.plan(), sketch.standards())
}

// Returns a feature of each kind, with no room, too little, enough or a bad site, and with or
// without an overflow to the sewer.
fn variations(name: Name, drains_to: Name) -> List<Feature> {
  var features = List<Feature>()
  for kind in samples.city().feature_kinds.keys() {
    for overflows_to in [none, some("sewer")] {
      large = sited(name, kind, 2000, drains_to, overflows_to)
      for storage_liters in [0, 333, 2000] { features.push(Feature { ..large, storage_liters }) }
      features.push(badly_sited(large))
    }
  }

  features
}

// Generated plans may miss a pair, such as one that retains everything above one that's badly
// sited.
test "every pair of features in a series matches the model" {
  city = samples.city(each(rates(0, 0), rates(40, 80), rates(100, 100)))
  areas: List<Area> = [paved("lot", 100.7, "a"), paved("walk", 9.1, each("b", "creek"))]
  for first in variations("a", "b") {
    for second in variations("b", "creek") {
      plan = Plan { areas, features: [first, second], outlets: ["creek", "sewer"] }
      compare_with_model(plan, city)
    }
  }
}

test "causes drain to their outlet, and let through enough to explain its shortfall" (
  sketch: Sketch,
) {
  plan = sketch.plan()
  for outlet in Review.of(plan, sketch.standards()).outlets {
    for shortfall in outlet.shortfalls {
      expect shortfall.causes.sum(cause => cause.amount) >= shortfall.amount > 0
      expect shortfall.causes.all(
        cause => cause.amount > 0 and leads_to(cause.name, outlet.name, plan)
      )
    }
  }
}

test "the order in which a plan lists things makes no difference" (sketch: Sketch) {
  (plan, city) = (sketch.plan(), sketch.standards())
  reversed = Plan { ..plan, areas: plan.areas.reversed(), features: plan.features.reversed() }
  expect Review.of(reversed, city).outlets == Review.of(plan, city).outlets
}

// These values come from the whole range of each type, which the sketches stay well inside.
test "extreme numbers are reviewed or refused as too large" (
  area_m2: Quantity,
  storm_depth_mm: Positive,
  surface: Surface,
  storage_liters: Amount,
  footprint_m2: Positive,
  speed: Reading,
  drawdown_hours: Amount?,
  credit: Rates,
) {
  city = Standards {
    storm_depth_mm,
    required: credit,
    surfaces: Map.of_pairs([("any", surface)]),
    feature_kinds: Map.of_pairs([("any", FeatureKind { credit, drawdown_hours, siting: [] })]),
  }

  area = Area { name: "lot", surface: "any", area_m2, drains_to: "basin" }
  basin = Feature {
    name: "basin",
    kind: "any",
    storage_liters,
    footprint_m2,
    site: Map.of_pairs([("infiltration_mm_per_hour", speed)]),
    drains_to: "creek",
  }

  plan = Plan {
    areas: [area, Area { ..area, name: "roof" }],
    features: [basin],
    outlets: ["creek"],
  }

  review = Review.of(plan, city) catch :too_large(_) { return }
  expect review.outlets[0].runoff.liters == 2 * review.areas[0].runoff.liters
}
