// Refuses a plan for a fault in its names, or in one of its features.
import ./plan { Feature, Plan }
import ./rating { Rating, infiltration, rate }
import ./readings { Subject }
import ./refusals { PlanError }
import ./standards { FeatureKind, Standards }

internal fn check_names(plan: Plan) {
  claim if succeeds { plan.names().all_distinct(name => name) }
  claim if fails problem { problem is :repeated_name(name) and plan.repeats(name) }

  names =
    plan.areas.map(area => area.name) + (plan.features.map(feature => feature.name) + plan.outlets)
  var seen = Set<Text>()
  for index, name in names {
    invariant every done in 0..index { seen.has(names[done]) }
    invariant every other in seen {
      any done in 0..index { names[done] == other }
    }

    invariant every done in 0..index {
      every other in 0..done { names[done] != names[other] }
    }

    if seen.has(name) { fail PlanError.repeated_name(name) }
    seen.add(name)
  }
}

internal fn kind_of(feature: Feature, standards: Standards) -> read FeatureKind {
  standards.feature_kinds.get(feature.kind)
    else fail PlanError.unknown_kind(feature.name, feature.kind)
}

// Rates a feature, unless it has one of these faults. If it has several, the user is told of the
// first, so their order matters.
internal fn checked_rating(subject: Subject) -> Rating {
  Subject { feature, kind, .. } = subject
  if feature.site.has("max_footprint_m2") { fail PlanError.room_in_site(feature.name) }
  if not feature.fits_room() { fail PlanError.beyond_room(feature.name) }

  // This fails if a reading, or else what the soil takes, is too large to count.
  rating = rate(subject)
  if rating.is_split and kind.drawdown_hours is not none and not feature.site.has(infiltration) {
    fail PlanError.no_soil_result(feature.name)
  }

  rating
}
