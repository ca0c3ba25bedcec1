// Lemmas that turn what's known of a network's numbered nodes into facts about the plan's names.
part of review

// The review has the network's names and ratings, and the routing's amounts, in the same order.
spec fn Review.reports(self, network: Network, routing: Routing) -> Bool {
  @areas.size == network.sources.size
    and @features.size == network.stages.size
    and @features.size == routing.passages.size
    and @outlets.size == network.outlets.size
    and @outlets.size == routing.discharges.size
    and (every index, area in @areas {
      area.name == network.sources[index].name and area.runoff == network.sources[index].runoff
    })
    and (every node, found in @features {
      stage = network.stages[node]
      found.name == stage.name
        and found.kind == stage.kind
        and found.rating == stage.rating
        and found.treatment == routing.passages[node].treatment
    })
    and every index, outlet in @outlets {
      discharge = routing.discharges[index]
      outlet.name == network.outlets[index]
        and outlet.kept == discharge.credit
        and outlet.discharged == discharge.load
    }
}

// Adding up along the plan's links gives the same as adding up along the network's.
proof fn links_agree(
  review: Review,
  plan: Plan,
  network: Network,
  routing: Routing,
  node: Int,
  measure: Measure,
) {
  require network.has_links_of(plan), routing.follows(network), review.reports(network, routing)
  require 0 <= node < network.names().size
  claim review.brought_to(network.names()[node], plan, measure)
    == delivered(network, routing.passages, node, :load(measure))

  target = network.names()[node]

  prove every count in 0..review.features.size + 1 {
    runoff_to(network.sources, node, :load(measure))
        + review.features[..count].sum(feature => feature.sent_to(target, plan, measure))
      == delivered(network, routing.passages[..count], node, :load(measure))
  }
}

// So each feature and outlet has what the plan's links bring it.
proof fn inflows_agree(review: Review, plan: Plan, network: Network, routing: Routing) {
  require network.has_links_of(plan), routing.follows(network), review.reports(network, routing)
  claim every measure: Measure {
    every node, found in review.features {
      found.treatment.kept.amount(measure) <= found.treatment.inflow.amount(measure)
        and found.treatment.inflow.amount(measure) == review.brought_to(found.name, plan, measure)
    }
  } by {
    links_agree(review, plan, network, routing, node, measure)
  }

  claim every measure: Measure {
    every index, outlet in review.outlets {
      outlet.discharged.amount(measure) == review.brought_to(outlet.name, plan, measure)
    }
  } by {
    links_agree(review, plan, network, routing, network.stages.size + index, measure)
  }
}

// This is `discharge_is_limited` for the credit, and for the load and the credit together.
proof fn catchment_supplies_itself(
  review: Review,
  network: Network,
  routing: Routing,
  names: [Name],
  measure: Measure,
) {
  require routing.follows(network), network.is_catchment(names), review.reports(network, routing)
  require every outlet in review.outlets { outlet.adds_up() }
  claim review.is_supplied_by(names, measure)

  load = Tally.load(measure)
  credit = Tally.credit(measure)
  discharge_is_limited(routing, network, names, load)
  discharge_is_limited(routing, network, names, credit)

  prove every count in 0..review.features.size + 1 {
    kept = kept_by(review.features[..count], names, measure)
    routing.gained(network, names, count, credit) == kept
      and routing.gained(network, names, count, load) == -kept
  }

  prove every count in 0..review.outlets.size + 1 {
    kept = routing.discharged(network, names, count, credit)
    runoff = kept + routing.discharged(network, names, count, load)
    kept_for(review.outlets[..count], names, measure) == kept
      and runoff_for(review.outlets[..count], names, measure) == runoff
  }

  prove runoff_from(review.areas[..review.areas.size], names, measure)
    == shed(network.sources, names, load)
}

spec fn Review.has_fair_causes(self, network: Network, routing: Routing) -> Bool {
  every index, outlet in @outlets {
    outlet.has_fair_causes(network, routing, network.stages.size + index)
  }
}

spec fn OutletReview.has_fair_causes(self, network: Network, routing: Routing, node: Int) -> Bool {
  opaque

  every shortfall in @shortfalls {
    are_fair(shortfall.causes, network, routing.passages, node, shortfall.measure)
  }
}

proof fn catchment_has_causes(review: Review, network: Network, routing: Routing) {
  require review.reports(network, routing), review.has_fair_causes(network, routing)
  claim every names: List<Name> {
    if network.is_catchment(names) { review.blames_within(names) }
  }
}

proof fn causes_agree(review: Review, plan: Plan, network: Network, routing: Routing) {
  require network.has_links_of(plan), review.reports(network, routing)
  require review.has_fair_causes(network, routing)
  claim review.has_true_causes(plan)

  prove every index, outlet in review.outlets {
    every shortfall in outlet.shortfalls {
      every cause in shortfall.causes {
        review.bears_out(cause, outlet.name, plan, shortfall.measure)
      }
    }
  } by {
    node = network.stages.size + index
    prove network.names()[node] == outlet.name
  }
}
