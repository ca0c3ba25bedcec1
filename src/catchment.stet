// Lets claims say what drains to an outlet, however many features lie between.
pub module

import ./names { Name }
import ./plan { Plan }
import ./standards { Standards }

// A catchment is a set of a plan's areas, features and outlets that nothing else drains into. The
// smallest that has some outlet is just that outlet and what drains to it, so a claim about every
// catchment is also about that one. A feature's main link doesn't count if its kind retains
// 100%, since no water can take it.
pub spec fn is_catchment(names: [Name], plan: Plan, standards: Standards) -> Bool {
  opaque

  (every area in plan.areas {
    if names.has(area.drains_to) { names.has(area.name) }
  })
    and every feature in plan.features {
      may_release = standards.feature_kinds.get(feature.kind) is some(kind)
        and kind.credit.retention_percent < 100
      releases_into = may_release and names.has(feature.drains_to)
      overflows_into = names.has(feature.overflows_to else feature.drains_to)
      if releases_into or overflows_into { names.has(feature.name) }
    }
}
