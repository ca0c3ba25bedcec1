// Tries generated plans against a slow model. The model starts at an outlet and works upstream by
// name, and calls none of the library's arithmetic.
import ./amounts { Amount, Load, Measure, Quantity }
import ./causes { Cause, Reason }
import ./names { Name }
import ./plan { Area, Feature, Plan }
import ./review { Review, Shortfall }
import ./samples { badly_sited, paved, rates, sited, without_reading }
import ./sketches { Sketch }
import ./standards { FeatureKind, Positive, Rates, Reading, Standards, Surface }

type Stream { liters: Int = 0, mg: Int = 0, retained: Int = 0, removed: Int = 0 }

fn Stream.add(edit self, other: Stream) {
  @liters += other.liters
  @mg += other.mg
  @retained += other.retained
  @removed += other.removed
}

// Returns how much of the measure is still in the stream, and how much was kept from it.
fn Stream.left_and_kept(self, measure: Measure) -> (Int, Int) {
  if measure == :water { (@liters, @retained) } else { (@mg, @removed) }
}

fn hundredths(percents: Rates, measure: Measure) -> Int {
  match measure {
    :water => percents.retention_percent.units
    :sediment => percents.sediment_removal_percent.units
  }
}

// A feature that retains 100% is judged as if its `drains_to` named the place that it overflows to.
// Each feature's drainage area then replaces any that its site gives.
fn as_judged(take plan: Plan, city: Standards) -> Plan {
  for edit feature in plan.features {
    retains_all = hundredths(city.feature_kinds[feature.kind].credit, :water) == 10_000
    if retains_all and feature.overflows_to is some(target) { feature.drains_to = target }
  }

  for index in 0..plan.features.size {
    above = plan.areas.filter(area => leads_to(area.name, plan.features[index].name, plan))
    total = Reading.units(above.sum(area => area.area_m2.units))
    plan.features[index].site["drainage_area_m2"] = total
  }

  plan
}

fn shed_by(area: Area, city: Standards) -> Stream {
  surface = city.surfaces[area.surface]
  nanoliters = area.area_m2.units * city.storm_depth_mm.units * surface.runoff_coefficient.units
  liters = (nanoliters + 500_000_000) / 1_000_000_000
  Stream { liters, mg: (liters * surface.sediment_mg_per_liter.units + 500) / 1000 }
}

fn reaching(name: Str, plan: Plan, city: Standards) -> Stream {
  var stream = Stream {}
  for area in plan.areas.filter(each => each.drains_to == name) { stream.add(shed_by(area, city)) }

  for feature in plan.features.filter(each => each.drains_to == name or each.overflows_to == name) {
    (release, overflow) = leaving(feature, reaching(feature.name, plan, city), city)
    if feature.drains_to == name { stream.add(release) }
    if (feature.overflows_to else feature.drains_to) == name { stream.add(overflow) }
  }

  stream
}

fn leaving(feature: Feature, inflow: Stream, city: Standards) -> (Stream, Stream) {
  kind = city.feature_kinds[feature.kind]
  when_full = liters_when_full(feature, kind)
  if when_full == 0 { return (Stream {}, inflow) }
  if inflow.liters == 0 { return (inflow, Stream {}) }

  treated = min(inflow.liters, when_full)
  overflow = Stream {
    liters: inflow.liters - treated,
    mg: inflow.mg * (inflow.liters - treated) / inflow.liters,
    retained: inflow.retained - inflow.retained * treated / inflow.liters,
    removed: inflow.removed - inflow.removed * treated / inflow.liters,
  }

  credit = if may_be_there(feature, kind) { kind.credit } else { rates(0, 0) }
  liters = treated * (10_000 - credit.retention_percent.units) / 10_000
  suspended = (inflow.mg - overflow.mg) * liters / treated
  mg = suspended * (10_000 - credit.sediment_removal_percent.units) / 10_000
  retained = inflow.retained - overflow.retained + treated - liters
  removed = inflow.removed - overflow.removed + inflow.mg - overflow.mg - mg
  (Stream { liters, mg, retained, removed }, overflow)
}

// The feature's own footprint, depth and storage replace any that its site gives.
fn readings_of(feature: Feature) -> Map<Text, Reading> {
  units = feature.footprint_m2.units
  var depth_mm = feature.storage_liters * 1000 / units
  if feature.storage_liters * 1000 % units * 2 >= units { depth_mm += 1 }

  var readings = feature.site
  readings["footprint_m2"] = Reading.units(units)
  readings["storage_depth_mm"] = Reading.units(depth_mm * 1000)
  readings["storage_liters"] = Reading.units(feature.storage_liters * 1000)
  readings
}

fn may_be_there(feature: Feature, kind: FeatureKind) -> Bool {
  readings = readings_of(feature)
  for condition in kind.siting {
    reading = readings.get(condition.measurement) else return false
    if reading < (condition.min else reading) { return false }
    if reading > (condition.max else reading) { return false }
  }

  kind.drawdown_hours is none or (feature.site.get("infiltration_mm_per_hour") else -1) >= 0
}

fn is_split(feature: Feature, kind: FeatureKind) -> Bool {
  feature.overflows_to is some(target)
    and target != feature.drains_to
    and hundredths(kind.credit, :water) != 10_000
}

fn liters_when_full(feature: Feature, kind: FeatureKind) -> Int {
  if not may_be_there(feature, kind) and not is_split(feature, kind) { return 0 }
  hours = kind.drawdown_hours else return feature.storage_liters
  speed = feature.site["infiltration_mm_per_hour"]
  if speed < 0 { return 0 }
  min(feature.storage_liters, feature.footprint_m2.units * speed.units * hours / 1_000_000)
}

// Whether less than the required share of a stream was kept, with no rounding.
fn falls_short(stream: Stream, measure: Measure, city: Standards) -> Bool {
  (left, kept) = stream.left_and_kept(measure)
  kept * 10_000 < (left + kept) * hundredths(city.required, measure)
}

// Returns each stream that leaves a feature, with where it goes and what it would be blamed on.
fn outflows(
  feature: Feature,
  measure: Measure,
  plan: Plan,
  city: Standards,
) -> List<(Name, Stream, Reason)> {
  kind = city.feature_kinds[feature.kind]
  inflow = reaching(feature.name, plan, city)
  overflows_to = feature.overflows_to else feature.drains_to
  is_useless = hundredths(kind.credit, :water) + hundredths(kind.credit, measure) == 0
  if is_useless and overflows_to == feature.drains_to {
    return [(feature.drains_to, inflow, :weak_treatment)]
  }

  (release, overflow) = leaving(feature, inflow, city)
  if may_be_there(feature, kind) {
    [(feature.drains_to, release, :weak_treatment), (overflows_to, overflow, :undersized)]
  } else {
    [(feature.drains_to, release, :failed_siting), (overflows_to, overflow, :failed_siting)]
  }
}

// Whether all that leaves the one node reaches the other.
fn all_reaches(name: Str, goal: Str, plan: Plan, city: Standards) -> Bool {
  if name == goal { return true }
  feature = plan.features.first_where(each => each.name == name) else return false
  (release, overflow) = leaving(feature, reaching(name, plan, city), city)
  (release == Stream {} or all_reaches(feature.drains_to, goal, plan, city))
    and (overflow == Stream {}
      or all_reaches(feature.overflows_to else feature.drains_to, goal, plan, city))
}

fn is_adequate(feature: Feature, measure: Measure, plan: Plan, city: Standards) -> Bool {
  (release, overflow) = leaving(feature, reaching(feature.name, plan, city), city)
  var whole = copy release
  whole.add(overflow)
  goals = plan.features.map(each => each.name) + plan.outlets
  not falls_short(whole, measure, city)
    and goals.any(goal => goal != feature.name and all_reaches(feature.name, goal, plan, city))
}

// Returns each cause with the place that its stream goes to, which tells a feature's two apart.
fn faults_above(name: Str, measure: Measure, plan: Plan, city: Standards) -> List<(Name, Cause)> {
  var found = List<(Name, Cause)>()
  for feature in plan.features.filter(each => each.drains_to == name or each.overflows_to == name) {
    faults = outflows(feature, measure, plan, city).filter_map(((target, stream, reason)) => {
      if target != name or not falls_short(stream, measure, city) { return none }
      (target, Cause { name: feature.name, reason, amount: stream.left_and_kept(measure).0 })
    })

    for fault in faults { found.push_unique(fault) }
    if faults.is_empty() or is_adequate(feature, measure, plan, city) { continue }
    for fault in faults_above(feature.name, measure, plan, city) { found.push_unique(fault) }
  }

  found
}

fn shortfall_at(outlet: Str, measure: Measure, plan: Plan, city: Standards) -> Shortfall? {
  (left, kept) = reaching(outlet, plan, city).left_and_kept(measure)
  required = (left + kept) * hundredths(city.required, measure) / 10_000
  if kept >= required { return none }

  var causes = List<Cause>()
  for (_, cause) in faults_above(outlet, measure, plan, city) {
    if causes.find_where(each => each.name == cause.name and each.reason == cause.reason)
        is some(at) {
      causes[at].amount += cause.amount
    } else {
      causes.push(cause)
    }
  }

  for area in plan.areas.filter(each => each.drains_to == outlet) {
    (amount, _) = shed_by(area, city).left_and_kept(measure)
    if amount > 0 {
      causes.push(Cause { name: area.name, reason: :untreated_area, amount })
    }
  }

  // The sorts are stable, so the last one matters most.
  causes.sort_by(cause => cause.name[..])
  causes.sort_by(cause => -cause.amount)
  causes.sort_by(cause => cause.reason == :weak_treatment)
  Shortfall { measure, amount: required - kept, causes }
}

fn leads_to(name: Str, goal: Str, plan: Plan) -> Bool {
  if name == goal { return true }
  if plan.areas.first_where(each => each.name == name) is some(area) {
    return leads_to(area.drains_to, goal, plan)
  }

  feature = plan.features.first_where(each => each.name == name) else return false
  leads_to(feature.drains_to, goal, plan)
    or (feature.overflows_to is some(target) and leads_to(target, goal, plan))
}

fn compare_with_model(submitted: Plan, city: Standards) {
  review = Review.of(submitted, city)
  plan = as_judged(submitted, city)
  expect review.features.map(feature => feature.name).sorted()
    == plan.features.map(feature => feature.name)
  for feature in review.features {
    stream = reaching(feature.name, plan, city)
    expect feature.treatment.inflow == Load { liters: stream.liters, sediment_mg: stream.mg }
  }

  expect review.outlets.map(outlet => outlet.name) == plan.outlets
  var all_pass = true
  for outlet in review.outlets {
    Stream { liters, mg, retained, removed } = reaching(outlet.name, plan, city)
    expect outlet.discharged == Load { liters, sediment_mg: mg }
    expect outlet.kept == Load { liters: retained, sediment_mg: removed }

    passes = retained >= (liters + retained) * city.required.retention_percent.units / 10_000
      and removed >= (mg + removed) * city.required.sediment_removal_percent.units / 10_000
    expect outlet.passes() == passes
    expect outlet.shortfalls
      == Measure.all.filter_map(measure => shortfall_at(outlet.name, measure, plan, city))
    all_pass = all_pass and passes
  }

  expect review.passes() == all_pass
}

test "every flow and verdict matches the model" (sketch: Sketch) {
  compare_with_model(sketch.plan(), sketch.standards())
}

test "a missing soil result is refused only where it hides a split feature's water" (
  sketch: Sketch,
) {
  (plan, city) = (sketch.plan(), sketch.standards())
  for index, feature in plan.features {
    var untested = copy plan
    untested.features[index] = without_reading(feature, "infiltration_mm_per_hour")
    kind = city.feature_kinds[feature.kind]
    if is_split(feature, kind) and kind.drawdown_hours is not none {
      expect Review.of(untested, city) fails :no_soil_result(feature.name)
    } else {
      compare_with_model(untested, city)
    }
  }
}

// Returns a feature of each kind, with no storage, too little or enough, with a good site or a bad
// one, and with or without an overflow to the sewer.
fn variations(name: Name, drains_to: Name) -> List<Feature> {
  var features = List<Feature>()
  for kind in samples.city().feature_kinds.keys() {
    for overflows_to in [none, some("sewer")] {
      for storage_liters in [0, 333, 2000] {
        feature = sited(name, kind, storage_liters, drains_to, overflows_to)
        features += [feature, badly_sited(feature)]
      }
    }
  }

  features
}

// Generated plans may miss a pair, such as one that retains everything above one that's badly
// sited.
test "every pair of features in a series matches the model" {
  city = samples.city(each(rates(0, 0), rates(40, 80), rates(100, 100)))
  areas: List<Area> = [paved("lot", 100.7, "a"), paved("walk", 9.1, each("b", "creek"))]
  for first in variations("a", "b") {
    for second in variations("b", "creek") {
      plan = Plan { areas, features: [first, second], outlets: ["creek", "sewer"] }
      compare_with_model(plan, city)
    }
  }
}

fn links_of(name: Str, plan: Plan) -> List<Name> {
  feature = plan.features.first_where(each => each.name == name) else return []
  [feature.drains_to, feature.overflows_to else feature.drains_to]
}

// Water that's still moving after more links than there are features has gone round in a circle.
fn has_circle(plan: Plan) -> Bool {
  var reached = plan.features.map(feature => feature.name)
  for _ in 0..=plan.features.size { reached = reached.flat_map(name => links_of(name, plan)) }
  not reached.is_empty()
}

fn linkings(name: Name, kind: Name) -> List<Feature> {
  targets: List<Name> = ["a", "b", "c", "creek"]
  targets.flat_map(main => targets.map(overflow => sited(name, kind, 300, main, overflow)))
}

test "however three features are linked, the plan is reviewed unless it has a circle" {
  city = samples.city()
  areas: List<Area> = [paved("lot", 100, "a"), paved("walk", 10, "c")]
  kind: Name = each("swale", "cistern")
  for a in linkings("a", kind) {
    for b in linkings("b", "swale") {
      for c in linkings("c", kind) {
        plan = Plan { areas, features: [a, b, c], outlets: ["creek"] }
        compare_with_model(plan, city) catch :circular_drainage(circle) {
          expect has_circle(plan) and not circle.is_empty()
          for at, name in circle {
            expect links_of(name, plan).has(circle[(at + 1) % circle.size])
          }

          continue
        }

        expect not has_circle(plan)
      }
    }
  }
}

test "causes drain to their outlet, and let through enough to explain its shortfall" (
  sketch: Sketch,
) {
  city = sketch.standards()
  plan = as_judged(sketch.plan(), city)
  for outlet in Review.of(sketch.plan(), city).outlets {
    for shortfall in outlet.shortfalls {
      expect shortfall.causes.sum(cause => cause.amount) >= shortfall.amount > 0
      expect shortfall.causes.all(
        cause => cause.amount > 0 and leads_to(cause.name, outlet.name, plan)
      )
    }
  }
}

// The model shares the library's idea of a cause, so this asks only whether each one is true.
test "nothing is blamed for a fault that it doesn't have" (sketch: Sketch) {
  city = sketch.standards()
  plan = as_judged(sketch.plan(), city)
  for outlet in Review.of(sketch.plan(), city).outlets {
    for shortfall in outlet.shortfalls {
      for cause in shortfall.causes {
        expect is_fair(cause, outlet.name, shortfall.measure, plan, city)
        expect shortfall.causes.count(
          each => (each.name, each.reason) == (cause.name, cause.reason)
        ) == 1
      }
    }
  }
}

fn is_fair(cause: Cause, outlet: Str, measure: Measure, plan: Plan, city: Standards) -> Bool {
  if plan.areas.first_where(each => each.name == cause.name) is some(area) {
    return cause.reason == :untreated_area and area.drains_to == outlet
  }

  feature = plan.features.first_where(each => each.name == cause.name) else return false
  kind = city.feature_kinds[feature.kind]
  match cause.reason {
    :untreated_area => false
    :failed_siting => not may_be_there(feature, kind)
    :undersized => may_be_there(feature, kind)
      and reaching(feature.name, plan, city).liters > liters_when_full(feature, kind)
    :weak_treatment => {
      removal = if measure == :sediment { hundredths(kind.credit, :sediment) } else { 0 }
      let_through = (10_000 - hundredths(kind.credit, :water)) * (10_000 - removal)
      let_through > (10_000 - hundredths(city.required, measure)) * 10_000
    }
  }
}

test "the order in which a plan lists things makes no difference" (sketch: Sketch) {
  (plan, city) = (sketch.plan(), sketch.standards())
  reversed = Plan { ..plan, areas: plan.areas.reversed(), features: plan.features.reversed() }
  expect Review.of(reversed, city).outlets == Review.of(plan, city).outlets
}

// These values come from the whole range of each type, which the sketches stay well inside.
test "extreme numbers are reviewed or refused as too large" (
  area_m2: Quantity,
  storm_depth_mm: Positive,
  surface: Surface,
  storage_liters: Amount,
  footprint_m2: Positive,
  speed: Reading,
  drawdown_hours: Amount?,
  credit: Rates,
) {
  city = Standards {
    storm_depth_mm,
    required: credit,
    surfaces: Map.of_pairs([("any", surface)]),
    feature_kinds: Map.of_pairs([("any", FeatureKind { credit, drawdown_hours, siting: [] })]),
  }

  area = Area { name: "lot", surface: "any", area_m2, drains_to: "basin" }
  basin = Feature {
    name: "basin",
    kind: "any",
    storage_liters,
    footprint_m2,
    site: Map.of_pairs([("infiltration_mm_per_hour", speed)]),
    drains_to: "creek",
  }

  plan = Plan {
    areas: [area, Area { ..area, name: "roof" }],
    features: [basin],
    outlets: ["creek"],
  }

  review = Review.of(plan, city) catch :too_large(_) { return }
  expect review.outlets[0].runoff.liters == 2 * review.areas[0].runoff.liters
}
