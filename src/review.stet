// The library's entry point, which judges a plan against a city's standards.
pub module

part review_terms, proofs/review

import ./amounts { Amount, Load, Measure, percent_of }
import ./catchment { is_catchment }
import ./causes { Cause, Leaks, are_fair, causes_are_fair, is_tight, shortfall_has_cause }
import ./names { Name }
import ./network { Network, catchments_match }
import ./plan { Feature, Plan }
import ./rating { Rating, is_split_feature, is_well_sited, lacks_soil_result, soaked_liters }
import ./refusals { PlanError }
import ./routing {
  Flow, Routing, Tally, delivered, discharge_is_limited, route, runoff_to, shed, total_credit,
  total_kept, total_load,
}
import ./standards { Rates, Standards }
import ./treatment { Treatment }

// Areas and outlets are in the plan's order. Each feature comes before those that it drains to.
pub data Review {
  areas: List<AreaReview>,
  features: List<FeatureReview>,
  outlets: List<OutletReview>,
}

pub data AreaReview { name: Name, runoff: Load }
pub data FeatureReview { name: Name, kind: Name, rating: Rating, treatment: Treatment }

pub data OutletReview {
  name: Name,
  // The runoff that was headed for this outlet, all of which is either kept or discharged.
  runoff: Load,
  kept: Load,
  discharged: Load,
  // How much has to be kept.
  required: Load,
  shortfalls: List<Shortfall>,
}

// A requirement that an outlet misses. `amount` is in liters or milligrams, as its measure is.
pub data Shortfall { measure: Measure, amount: Amount, causes: List<Cause> }

pub fn OutletReview.passes(self) -> Bool { @shortfalls.is_empty() }
pub fn Review.passes(self) -> Bool { @outlets.all(outlet => outlet.passes()) }

pub fn Review.of(plan: Plan, standards: Standards) -> Review fails PlanError {
  // Each of the plan's areas is counted once, with the runoff of its own size and surface.
  claim if succeeds {
    result.areas.size == plan.areas.size and every index, area in plan.areas {
      result.areas[index].name == area.name and area.sheds(result.areas[index].runoff, standards)
    }
  }

  // Each of its features appears once, is rated by its own readings and kind, and treats just what
  // that rating allows.
  claim if succeeds {
    result.features.size == plan.features.size and result.features.all_distinct(found => found.name)
  }

  claim if succeeds {
    every feature in plan.features {
      any found in result.features {
        found.name == feature.name
          and found.kind == feature.kind
          and found.rating.is_fair_to(feature, standards)
      }
    }
  }

  claim if succeeds {
    every found in result.features { found.treatment.is_right(found.rating) }
  }

  // A feature that fails its siting conditions earns no credit.
  claim if succeeds {
    every feature in plan.features {
      every found in result.features {
        if found.name == feature.name and found.treatment.kept != Load {} {
          standards.feature_kinds.get(feature.kind) is some(kind)
            and is_well_sited(feature, found.rating.drainage_area_m2, kind)
        }
      }
    }
  }

  // Failing them can't send water down an overflow link that it would never take.
  claim if succeeds {
    every feature in plan.features {
      any found in result.features {
        found.name == feature.name and found.overflows_once_full(feature, standards)
      }
    }
  }

  // No feature has a room where sizing wouldn't see it, or one that it has already outgrown.
  claim if succeeds { plan.has_usable_rooms() }

  // Each of its outlets is judged once.
  claim if succeeds { result.outlets.map(outlet => outlet.name) == plan.outlets }

  // Water retained and water discharged add up exactly to the runoff, and so does sediment. The
  // outlets are credited with just what the features keep.
  claim if succeeds { result.adds_up() }

  // A feature or an outlet receives exactly what the plan's links bring it. So features in a series
  // can remove only the sediment that reaches them.
  claim if succeeds {
    every measure: Measure {
      every found in result.features {
        found.treatment.kept.amount(measure) <= found.treatment.inflow.amount(measure)
          and found.treatment.inflow.amount(measure) == result.brought_to(found.name, plan, measure)
      }
    }
  }

  claim if succeeds {
    every measure: Measure {
      every outlet in result.outlets {
        outlet.discharged.amount(measure) == result.brought_to(outlet.name, plan, measure)
      }
    }
  }

  // An outlet's credit and runoff come only from the features and areas that drain to it.
  claim if succeeds {
    every names: List<Name> {
      every measure: Measure {
        if is_catchment(names, plan, standards) { result.is_supplied_by(names, measure) }
      }
    }
  }

  // An outlet passes exactly when it meets both requirements, and a plan when every outlet does.
  claim if succeeds {
    every outlet in result.outlets {
      outlet.passes() == outlet.meets(standards.required)
        and outlet.has_exact_shortfalls(standards.required)
    }
  }

  claim if succeeds {
    result.passes() == every outlet in result.outlets { outlet.meets(standards.required) }
  }

  // Every shortfall names a cause.
  claim if succeeds {
    every outlet in result.outlets {
      every shortfall in outlet.shortfalls { not shortfall.causes.is_empty() }
    }
  }

  // Each cause agrees with the rest of the review, and drains to the outlet that blames it.
  claim if succeeds { result.has_true_causes(plan) }
  claim if succeeds {
    every names: List<Name> {
      if is_catchment(names, plan, standards) { result.blames_within(names) }
    }
  }

  // A plan isn't refused for a mistake in its names or links that it doesn't have.
  claim if fails problem { problem.is_true_of(plan, standards) }

  network = Network.of(plan, standards)
  routing = route(network)
  review = review_network(network, routing, standards.required)
  proof inflows_agree(review, plan, network, routing)

  prove every names: List<Name> {
    if is_catchment(names, plan, standards) { network.is_catchment(names) }
  } by {
    catchments_match(network, plan, standards, names)
  }

  prove every names: List<Name> {
    every measure: Measure {
      if network.is_catchment(names) { review.is_supplied_by(names, measure) }
    }
  } by {
    catchment_supplies_itself(review, network, routing, names, measure)
  }

  proof catchment_has_causes(review, network, routing)
  proof causes_agree(review, plan, network, routing)
  review
}

fn review_network(network: Network, routing: Routing, required: Rates) -> Review {
  proved require routing.adds_up(network), routing.follows(network)
  claim result.reports(network, routing)
  claim result.adds_up()
  claim result.has_fair_causes(network, routing)
  claim every outlet in result.outlets {
    outlet.passes() == outlet.meets(required) and outlet.has_exact_shortfalls(required)
  }

  claim every outlet in result.outlets {
    every shortfall in outlet.shortfalls { not shortfall.causes.is_empty() }
  }

  areas = network.sources.map(source => AreaReview { name: source.name, runoff: source.runoff })

  var features = List<FeatureReview>()
  for node, passage in routing.passages {
    invariant every measure: Measure {
      features.sum(feature => feature.treatment.kept.amount(measure))
        == total_kept(routing.passages[..node], measure)
    }

    stage = network.stages[node]
    features.push(FeatureReview {
      name: stage.name,
      kind: stage.kind,
      rating: stage.rating,
      treatment: passage.treatment,
    })
  }

  leaks = Measure.all.map(
    measure => Leaks.find(network, routing.passages, measure, required.percent(measure))
  )
  var outlets = List<OutletReview>()
  for index, discharge in routing.discharges {
    invariant every measure: Measure {
      done = routing.discharges[..index]
      outlets.sum(outlet => outlet.discharged.amount(measure)) == total_load(done, measure)
        and outlets.sum(outlet => outlet.kept.amount(measure)) == total_credit(done, measure)
    }

    name = network.outlets[index]
    node = network.stages.size + index
    outlet = judge(name, node, discharge, required, leaks)
    prove every shortfall in outlet.shortfalls { not shortfall.causes.is_empty() } by {
      shortfall_has_cause(leaks[Int(shortfall.measure)], network, routing, node, shortfall.causes)
    }

    prove every shortfall in outlet.shortfalls {
      are_fair(shortfall.causes, network, routing.passages, node, shortfall.measure)
    } by {
      causes_are_fair(leaks[Int(shortfall.measure)], network, routing, node, shortfall.causes)
    }

    outlets.push(outlet)
  }

  Review { areas, features, outlets }
}

// `leaks` has an item for each measure.
fn judge(name: Name, node: Size, discharge: Flow, rates: Rates, leaks: [Leaks]) -> OutletReview {
  require leaks.size == Measure.all.size
  claim result.name == name
    and result.kept == discharge.credit
    and result.discharged == discharge.load
  claim result.adds_up() and result.passes() == result.meets(rates)
  claim result.has_exact_shortfalls(rates)
  claim every shortfall in result.shortfalls {
    measure = shortfall.measure
    leaks[Int(measure)].explains(node, shortfall.causes)
      and not is_tight(discharge, measure, rates.percent(measure))
  }

  runoff = discharge.runoff()
  required = must_keep(runoff, rates)

  shortfalls = Measure.all.filter_map(measure => {
    amount = required.amount(measure) - discharge.credit.amount(measure)
    if amount <= 0 { return none }
    Shortfall { measure, amount, causes: leaks[Int(measure)].causes(node) }
  })

  OutletReview {
    name,
    runoff,
    kept: discharge.credit,
    discharged: discharge.load,
    required,
    shortfalls,
  }
}

fn must_keep(runoff: Load, rates: Rates) -> Load {
  Load {
    liters: percent_of(runoff.liters, rates.retention_percent),
    sediment_mg: percent_of(runoff.sediment_mg, rates.sediment_removal_percent),
  }
}

// The verdict that `judge` gives, without the work of finding causes.
internal fn is_passing(discharge: Flow, rates: Rates) -> Bool {
  required = must_keep(discharge.runoff(), rates)
  discharge.credit.liters >= required.liters
    and discharge.credit.sediment_mg >= required.sediment_mg
}
