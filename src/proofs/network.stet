// Lemmas about a plan whose names are all different.
part of network

proof fn names_differ(plan: Plan) {
  require plan.names().all_distinct(name => name)
  claim plan.areas.all_distinct(area => area.name)
  claim plan.features.all_distinct(feature => feature.name)
  claim plan.outlets.all_distinct(name => name)
  claim every feature in plan.features {
    (every area in plan.areas { area.name != feature.name })
      and every name in plan.outlets { name != feature.name }
  }
}

spec fn has_nodes_of(nodes: Map<Text, Size>, plan: Plan) -> Bool {
  (every feature in plan.features { nodes.has(feature.name) })
    and every name in plan.outlets { nodes.has(name) }
}

spec fn Stage.is_linked_as(self, feature: Feature, nodes: Map<Text, Size>) -> Bool {
  @name == feature.name
    and nodes.get(feature.overflows_to else feature.drains_to) == @overflows_to
    and if @retains_all() {
      @drains_to == @overflows_to
    } else {
      nodes.get(feature.drains_to) == @drains_to
    }
}

// `features` are the plan's, in the network's order.
proof fn links_match(network: Network, plan: Plan, features: [Feature], nodes: Map<Text, Size>) {
  require plan.names().all_distinct(name => name), features.all_distinct(feature => feature.name)
  require every placed in features {
    any feature in plan.features { identical(placed, feature) }
  }

  require numbers(nodes, features.map(feature => feature.name) + plan.outlets)
  require network.outlets == plan.outlets
  require network.sources.size == plan.areas.size, network.stages.size == features.size
  require every index, source in network.sources {
    source.name == plan.areas[index].name
      and nodes.get(plan.areas[index].drains_to) == source.drains_to
  }

  require every node, stage in network.stages { stage.is_linked_as(features[node], nodes) }
  claim network.has_links_of(plan)

  names_differ(plan)
  names = network.names()
  prove names == features.map(feature => feature.name) + plan.outlets
  prove names.all_distinct(name => name)
}

proof fn feature_has_two_links(plan: Plan, feature: Feature, target: Name) {
  require plan.names().all_distinct(name => name)
  require any other in plan.features { identical(feature, other) }
  claim plan.drains(feature.name, target) == (feature.drains_to == target)
  claim plan.overflows(feature.name, target)
    == ((feature.overflows_to else feature.drains_to) == target)
}

// A catchment of the plan is also one of its network.
internal proof fn catchments_match(
  network: Network,
  plan: Plan,
  standards: Standards,
  names: [Name],
) {
  require plan.names().all_distinct(name => name), network.has_links_of(plan)
  require network.sources.size == plan.areas.size
  require every index, source in network.sources { source.name == plan.areas[index].name }
  require every stage in network.stages {
    any feature in plan.features { stage.is_for(feature, standards) }
  }

  require is_catchment(names, plan, standards)
  claim network.is_catchment(names)

  targets = network.names()

  prove every stage in network.stages {
    every feature in plan.features {
      if stage.name == feature.name {
        overflow_target = feature.overflows_to else feature.drains_to
        main_target = if stage.retains_all() { overflow_target } else { feature.drains_to }
        targets[stage.drains_to] == main_target and targets[stage.overflows_to] == overflow_target
      }
    }
  } by {
    feature_has_two_links(plan, feature, targets[stage.drains_to])
    feature_has_two_links(plan, feature, targets[stage.overflows_to])
  }
}
