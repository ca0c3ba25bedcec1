// Lemmas that turn what's known of a network's numbered nodes into facts about the plan's names.
part of review

// The review has the network's names and ratings, and the routing's amounts, in the same order.
spec fn Review.reports(self, network: Network, routing: Routing) -> Bool {
  @areas.size == network.sources.size
    and @features.size == network.stages.size
    and @features.size == routing.passages.size
    and @outlets.size == network.outlets.size
    and @outlets.size == routing.discharges.size
    and (every index, area in @areas {
      area.name == network.sources[index].name and area.runoff == network.sources[index].runoff
    })
    and (every node, found in @features {
      stage = network.stages[node]
      found.name == stage.name
        and found.kind == stage.kind
        and found.rating == stage.rating
        and found.treatment == routing.passages[node].treatment
    })
    and every index, outlet in @outlets {
      discharge = routing.discharges[index]
      outlet.name == network.outlets[index]
        and outlet.kept == discharge.credit
        and outlet.discharged == discharge.load
    }
}

proof fn links_agree(
  review: Review,
  plan: Plan,
  network: Network,
  routing: Routing,
  node: Int,
  measure: Measure,
) {
  require network.has_links_of(plan), review.reports(network, routing)
  require 0 <= node < network.names().size
  claim review.brought_to(network.names()[node], plan, measure)
    == delivered(network, routing.passages, node, measure)

  target = network.names()[node]
  prove every count in 0..review.areas.size + 1 {
    review.areas[..count].sum(area => area.sent_to(target, plan, measure))
      == runoff_to(network.sources[..count], node, measure)
  }

  prove every count in 0..review.features.size + 1 {
    runoff_to(network.sources, node, measure)
        + review.features[..count].sum(feature => feature.sent_to(target, plan, measure))
      == delivered(network, routing.passages[..count], node, measure)
  }
}
