// Checks that a plan makes sense, and turns it into a numbered network that water can be routed
// through. A node is a place that water can drain to. The features come first, each before those
// that it drains to, and the outlets follow them.
pub module

part proofs/network

import graph
import ./amounts { Load, Quantity }
import ./catchment { is_catchment }
import ./checks { check_names, checked_rating, kind_of }
import ./drainage { total_areas }
import ./names { Name }
import ./plan { Area, Feature, Plan }
import ./rating { Rating, drainage_area }
import ./refusals { PlanError }
import ./standards { FeatureKind, Standards }

// An area, with its runoff and the node that it drains to.
internal data Source { name: Name, runoff: Load, drains_to: Size }

// A feature, with its rating and the nodes that it drains to.
internal data Stage { name: Name, kind: Name, rating: Rating, drains_to: Size, overflows_to: Size }

internal data Network { sources: List<Source>, stages: List<Stage>, outlets: List<Name> }
  where every source in sources { source.drains_to < stages.size + outlets.size },
    every node, stage in stages {
      node < stage.drains_to < stages.size + outlets.size
        and node < stage.overflows_to < stages.size + outlets.size
    }

internal fn Network.node_count(self) -> Int { @stages.size + @outlets.size }

// The stage is this feature, rated by its own readings and by its own kind's row of the table.
internal spec fn Stage.is_for(self, feature: Feature, standards: Standards) -> Bool {
  @name == feature.name and @kind == feature.kind and @rating.is_fair_to(feature, standards)
}

internal spec fn Stage.retains_all(self) -> Bool { @rating.rates.retention_percent == 100 }

// Each node's name.
internal spec fn Network.names(self) -> [Name] { @stages.map(stage => stage.name) + @outlets }

// The network has every link that the plan has, and no others, except that a feature that retains
// 100% drains to where it overflows.
internal spec fn Network.has_links_of(self, plan: Plan) -> Bool {
  opaque

  every node, target in @names() {
    (every source in @sources {
      plan.drains(source.name, target) == (source.drains_to == node)
    })
      and every stage in @stages {
        overflows = plan.overflows(stage.name, target)
        drains = if stage.retains_all() { overflows } else { plan.drains(stage.name, target) }
        drains == (stage.drains_to == node) and overflows == (stage.overflows_to == node)
      }
  }
}

internal spec fn Network.is_among(self, node: Int, names: [Name]) -> Bool {
  opaque

  @names().get(node) is some(name) and names.has(name)
}

// This is `catchment.is_catchment`, for a network's links.
internal spec fn Network.is_catchment(self, names: [Name]) -> Bool {
  (every source in @sources {
    if @is_among(source.drains_to, names) { names.has(source.name) }
  })
    and every node, stage in @stages {
      is_feeder = @is_among(stage.drains_to, names) or @is_among(stage.overflows_to, names)
      if is_feeder { @is_among(node, names) }
    }
}

// A plan with several faults is refused for the first that's found. So the order of the steps below
// decides which message a user gets, and network.tests holds them to it.
internal fn Network.of(plan: Plan, standards: Standards) -> Network fails PlanError {
  claim if succeeds {
    result.outlets == plan.outlets and result.sources.size == plan.areas.size
  }

  claim if succeeds {
    every index, source in result.sources {
      source.name == plan.areas[index].name and plan.areas[index].sheds(source.runoff, standards)
    }
  }

  claim if succeeds {
    result.stages.size == plan.features.size and result.stages.all_distinct(stage => stage.name)
  }

  claim if succeeds { plan.features.all_distinct(feature => feature.name) }
  claim if succeeds {
    every feature in plan.features {
      any stage in result.stages { stage.is_for(feature, standards) }
    }
  }

  claim if succeeds {
    every stage in result.stages {
      any feature in plan.features { stage.is_for(feature, standards) }
    }
  }

  claim if succeeds {
    plan.names().all_distinct(name => name) and result.has_links_of(plan)
  }

  claim if succeeds { plan.has_usable_rooms() }
  claim if fails problem { problem.is_true_of(plan, standards) }

  // With no areas there's no runoff, so a plan that left them out would pass.
  if plan.areas.is_empty() { fail :no_areas }
  check_names(plan)

  features = upstream_first(plan)
  nodes = number_nodes(features, plan.outlets)
  drained = drainage_areas(plan.areas, features, standards, nodes)
  sources = plan.areas.map(area => source_for(area, standards, nodes))
  stages = features.map(feature => stage_for(feature, drained.get(feature.name), standards, nodes))
  check_total(sources)

  network = Network { sources, stages, outlets: plan.outlets }
  proof links_match(network, plan, features, nodes)
  network
}

fn node_names(features: [Feature], outlets: [Name]) -> List<Name> {
  features.map(feature => feature.name) + outlets
}

fn number_nodes(features: [Feature], outlets: [Name]) -> Map<Text, Size> {
  claim numbers(result, features.map(feature => feature.name) + outlets)
  claim every feature in features { result.has(feature.name) }
  claim every name in outlets { result.has(name) }

  var nodes = Map<Text, Size>()
  for node, name in node_names(features, outlets) { nodes[name] = node }
  nodes
}

fn follow_link(source: Name, target: Name, nodes: Map<Text, Size>) -> Size {
  nodes.get(target) else fail PlanError.unknown_target(source, target)
}

// Returns the nodes that a feature's treated water and its overflow go to.
fn targets(feature: Feature, nodes: Map<Text, Size>) -> (Size, Size) {
  drains_to = follow_link(feature.name, feature.drains_to, nodes)
  overflow_target = feature.overflows_to else return (drains_to, drains_to)
  (drains_to, follow_link(feature.name, overflow_target, nodes))
}

// No water can take the main link of a kind that retains it all, so no credit or area may either.
// That link still counts in `upstream_first`, which refuses circles and puts the features in order.
fn wet_targets(feature: Feature, kind: FeatureKind, nodes: Map<Text, Size>) -> (Size, Size) {
  (main_target, overflows_to) = targets(feature, nodes)
  (if kind.credit.retention_percent == 100 { overflows_to } else { main_target }, overflows_to)
}

fn upstream_first(plan: Plan) -> List<Feature> {
  proved require plan.features.all_distinct(feature => feature.name)
  claim if succeeds {
    result.size == plan.features.size and result.all_distinct(feature => feature.name)
  }

  claim if succeeds {
    every feature in plan.features {
      any placed in result { identical(placed, feature) }
    }
  }

  claim if succeeds {
    every placed in result {
      any feature in plan.features { identical(placed, feature) }
    }
  }

  claim if fails problem {
    every standards: Standards { problem.is_true_of(plan, standards) }
  }

  nodes = number_nodes(plan.features, plan.outlets)
  var feeders = List.filled(plan.features.size, List<Int>())
  for index, feature in plan.features {
    (drains_to, overflows_to) = targets(feature, nodes)
    for target in [drains_to, overflows_to] {
      if target < plan.features.size { feeders[target].push(index) }
    }
  }

  order = graph.Graph.of_lists(feeders).reverse_toposort() catch cycle {
    names = cycle.nodes.reversed().map(index => plan.features[index].name)
    fail PlanError.circular_drainage(names)
  }

  // The order has every feature and is no longer than the list, so it has none twice.
  proof pigeonhole(range_list(0, order.size), index => index, order.map(index => Int(index)))
  order.map(index => plan.features[index])
}

// Returns the drainage area of each feature whose kind has a condition on it. `features` are in the
// network's order.
fn drainage_areas(
  areas: [Area],
  features: [Feature],
  standards: Standards,
  nodes: Map<Text, Size>,
) -> Map<Text, Quantity> {
  var drained = Map<Text, Quantity>()
  if not features.any(feature => needs_drainage_area(feature, standards)) { return drained }

  var direct = List.filled(nodes.size, i128(0))
  for area in areas {
    direct[follow_link(area.name, area.drains_to, nodes)] += area.area_m2.units
  }

  links = features.map(feature => wet_targets(feature, kind_of(feature, standards), nodes))
  totals = total_areas(direct, links)
  for node, feature in features {
    if not needs_drainage_area(feature, standards) { continue }
    units = Int.of(totals[node]) else fail PlanError.reading_too_large(feature.name, drainage_area)
    drained[feature.name] = Quantity.units(units)
  }

  drained
}

fn needs_drainage_area(feature: Feature, standards: Standards) -> Bool {
  standards.feature_kinds.get(feature.kind) is some(kind)
    and kind.siting.any(condition => condition.measurement == drainage_area)
}

fn source_for(area: Area, standards: Standards, nodes: Map<Text, Size>) -> Source {
  claim if succeeds {
    result.name == area.name and area.sheds(result.runoff, standards)
  }

  claim if succeeds { nodes.get(area.drains_to) == result.drains_to }

  surface = standards.surfaces.get(area.surface)
    else fail PlanError.unknown_surface(area.name, area.surface)
  runoff =
    surface.runoff(area.area_m2, standards.storm_depth_mm) else fail PlanError.too_large(area.name)
  Source { name: area.name, runoff, drains_to: follow_link(area.name, area.drains_to, nodes) }
}

fn stage_for(
  feature: Feature,
  drained: Quantity?,
  standards: Standards,
  nodes: Map<Text, Size>,
) -> Stage {
  claim if succeeds {
    result.is_for(feature, standards) and result.is_linked_as(feature, nodes)
  }

  claim if fails problem {
    every plan: Plan {
      is_in_plan = any other in plan.features { identical(other, feature) }
      if is_in_plan and has_nodes_of(nodes, plan) { problem.is_true_of(plan, standards) }
    }
  }

  kind = kind_of(feature, standards)
  rating = checked_rating(feature, drained, kind)
  (drains_to, overflows_to) = wet_targets(feature, kind, nodes)
  Stage { name: feature.name, kind: feature.kind, rating, drains_to, overflows_to }
}

// Every later sum is a part of the site's runoff, so none can overflow if this one doesn't.
fn check_total(sources: [Source]) {
  var liters = 0, sediment_mg = 0
  for source in sources {
    liters = liters.checked_add(source.runoff.liters) else fail PlanError.too_large(source.name)
    sediment_mg =
      sediment_mg.checked_add(source.runoff.sediment_mg) else fail PlanError.too_large(source.name)
  }
}
