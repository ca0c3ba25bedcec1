// Follows a plan's links from names to numbered nodes, and puts its features in order.
import graph
import ./names { Name }
import ./plan { Feature, Plan }
import ./refusals { PlanError }
import ./standards { FeatureKind, Standards }

// Each name in the map leads to a node of that name.
internal spec fn numbers(nodes: Map<Text, Size>, names: [Name]) -> Bool {
  every name: Text {
    if nodes.get(name) is some(node) { node < names.size and names[node] == name }
  }
}

internal fn number_nodes(features: [Feature], outlets: [Name]) -> Map<Text, Size> {
  claim numbers(result, features.map(feature => feature.name) + outlets)
  claim every feature in features { result.has(feature.name) }
  claim every name in outlets { result.has(name) }

  var nodes = Map<Text, Size>()
  for node, name in features.map(feature => feature.name) + outlets { nodes[name] = node }
  nodes
}

internal fn follow_link(source: Name, target: Name, nodes: Map<Text, Size>) -> Size {
  nodes.get(target) else fail PlanError.unknown_target(source, target)
}

// Returns the nodes that a feature's treated water and its overflow go to.
fn targets(feature: Feature, nodes: Map<Text, Size>) -> (Size, Size) {
  drains_to = follow_link(feature.name, feature.drains_to, nodes)
  overflow_target = feature.overflows_to else return (drains_to, drains_to)
  (drains_to, follow_link(feature.name, overflow_target, nodes))
}

// No water can take the main link of a kind that retains it all, so no credit or area may either.
// That link still counts in `upstream_first`, which refuses circles and puts the features in order.
internal fn wet_targets(
  feature: Feature,
  kind: FeatureKind,
  nodes: Map<Text, Size>,
) -> (Size, Size) {
  (main_target, overflows_to) = targets(feature, nodes)
  (if kind.credit.retention_percent == 100 { overflows_to } else { main_target }, overflows_to)
}

// Returns the features, each before those that its links name.
internal fn upstream_first(plan: Plan) -> List<Feature> {
  proved require plan.features.all_distinct(feature => feature.name)
  claim if succeeds {
    result.size == plan.features.size and result.all_distinct(feature => feature.name)
  }

  claim if succeeds {
    every feature in plan.features {
      any placed in result { identical(placed, feature) }
    }
  }

  claim if succeeds {
    every placed in result {
      any feature in plan.features { identical(placed, feature) }
    }
  }

  claim if fails problem {
    every standards: Standards { problem.is_true_of(plan, standards) }
  }

  nodes = number_nodes(plan.features, plan.outlets)
  var feeders = List.filled(plan.features.size, List<Int>())
  for index, feature in plan.features {
    (drains_to, overflows_to) = targets(feature, nodes)
    for target in [drains_to, overflows_to] {
      if target < plan.features.size { feeders[target].push(index) }
    }
  }

  order = graph.Graph.of_lists(feeders).reverse_toposort() catch cycle {
    names = cycle.nodes.reversed().map(index => plan.features[index].name)
    fail PlanError.circular_drainage(names)
  }

  // The order has every feature and is no longer than the list, so it has none twice.
  proof pigeonhole(range_list(0, order.size), index => index, order.map(index => Int(index)))
  order.map(index => plan.features[index])
}
