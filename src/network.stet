// Checks that a plan makes sense, and turns it into a numbered network that water can be routed
// through. A node is a place that water can drain to. The features come first, each before those
// that it drains to, and the outlets follow them.
pub module

part proofs/network

import ./amounts { Load, Quantity }
import ./catchment { is_catchment }
import ./checks { check_names, checked_rating, kind_of }
import ./drainage { drainage_areas }
import ./links { follow_link, number_nodes, numbers, upstream_first, wet_targets }
import ./names { Name }
import ./plan { Area, Feature, Plan }
import ./rating { Rating }
import ./readings { Subject }
import ./refusals { PlanError }
import ./standards { Standards }

// An area, with its runoff and the node that it drains to.
internal data Source { name: Name, runoff: Load, drains_to: Size }

// A feature, with its rating and the nodes that it drains to.
internal data Stage { name: Name, kind: Name, rating: Rating, drains_to: Size, overflows_to: Size }

internal data Network { sources: List<Source>, stages: List<Stage>, outlets: List<Name> }
  where every source in sources { source.drains_to < stages.size + outlets.size },
    every node, stage in stages {
      node < stage.drains_to < stages.size + outlets.size
        and node < stage.overflows_to < stages.size + outlets.size
    }

internal fn Network.node_count(self) -> Int { @stages.size + @outlets.size }

// The stage is this feature, rated by its own readings and by its own kind's row of the table.
internal spec fn Stage.is_for(self, feature: Feature, standards: Standards) -> Bool {
  @name == feature.name and @kind == feature.kind and @rating.is_fair_to(feature, standards)
}

internal spec fn Stage.retains_all(self) -> Bool { @rating.rates.retention_percent == 100 }

// Each node's name.
internal spec fn Network.names(self) -> [Name] { @stages.map(stage => stage.name) + @outlets }

// The network has every link that the plan has, and no others, except that a feature that retains
// 100% drains to where it overflows.
internal spec fn Network.has_links_of(self, plan: Plan) -> Bool {
  opaque

  every node, target in @names() {
    (every source in @sources {
      plan.drains(source.name, target) == (source.drains_to == node)
    })
      and every stage in @stages {
        overflows = plan.overflows(stage.name, target)
        drains = if stage.retains_all() { overflows } else { plan.drains(stage.name, target) }
        drains == (stage.drains_to == node) and overflows == (stage.overflows_to == node)
      }
  }
}

internal spec fn Network.is_among(self, node: Int, names: [Name]) -> Bool {
  opaque

  @names().get(node) is some(name) and names.has(name)
}

// This is `catchment.is_catchment`, for a network's links.
internal spec fn Network.is_catchment(self, names: [Name]) -> Bool {
  (every source in @sources {
    if @is_among(source.drains_to, names) { names.has(source.name) }
  })
    and every node, stage in @stages {
      is_feeder = @is_among(stage.drains_to, names) or @is_among(stage.overflows_to, names)
      if is_feeder { @is_among(node, names) }
    }
}

// A plan with several faults is refused for the first that's found. So the order of the steps below
// decides which message a user gets, and network.tests holds them to it.
internal fn Network.of(plan: Plan, standards: Standards) -> Network fails PlanError {
  claim if succeeds {
    result.outlets == plan.outlets and result.sources.size == plan.areas.size
  }

  claim if succeeds {
    every index, source in result.sources {
      source.name == plan.areas[index].name and plan.areas[index].sheds(source.runoff, standards)
    }
  }

  claim if succeeds {
    result.stages.size == plan.features.size and result.stages.all_distinct(stage => stage.name)
  }

  claim if succeeds { plan.features.all_distinct(feature => feature.name) }
  claim if succeeds {
    every feature in plan.features {
      any stage in result.stages { stage.is_for(feature, standards) }
    }
  }

  claim if succeeds {
    every stage in result.stages {
      any feature in plan.features { stage.is_for(feature, standards) }
    }
  }

  claim if succeeds {
    plan.names().all_distinct(name => name) and result.has_links_of(plan)
  }

  claim if succeeds { plan.has_usable_rooms() }
  claim if fails problem { problem.is_true_of(plan, standards) }

  // With no areas there's no runoff, so a plan that left them out would pass.
  if plan.areas.is_empty() { fail :no_areas }
  check_names(plan)

  features = upstream_first(plan)
  nodes = number_nodes(features, plan.outlets)
  totals = drainage_areas(plan.areas, features, standards, nodes)
  sources = plan.areas.map(area => source_for(area, standards, nodes))
  stages = features.map(feature => stage_for(feature, totals.get(feature.name), standards, nodes))
  check_total(sources)

  network = Network { sources, stages, outlets: plan.outlets }
  proof links_match(network, plan, features, nodes)
  network
}

fn source_for(area: Area, standards: Standards, nodes: Map<Text, Size>) -> Source {
  claim if succeeds {
    result.name == area.name and area.sheds(result.runoff, standards)
  }

  claim if succeeds { nodes.get(area.drains_to) == result.drains_to }

  surface = standards.surfaces.get(area.surface)
    else fail PlanError.unknown_surface(area.name, area.surface)
  runoff =
    surface.runoff(area.area_m2, standards.storm_depth_mm) else fail PlanError.too_large(area.name)
  Source { name: area.name, runoff, drains_to: follow_link(area.name, area.drains_to, nodes) }
}

fn stage_for(
  feature: Feature,
  drainage_area_m2: Quantity?,
  standards: Standards,
  nodes: Map<Text, Size>,
) -> Stage {
  claim if succeeds {
    result.is_for(feature, standards) and result.is_linked_as(feature, nodes)
  }

  claim if fails problem {
    every plan: Plan {
      is_in_plan = any other in plan.features { identical(other, feature) }
      if is_in_plan and has_nodes_of(nodes, plan) { problem.is_true_of(plan, standards) }
    }
  }

  kind = kind_of(feature, standards)
  rating = checked_rating(Subject { feature, kind, drainage_area_m2 })
  (drains_to, overflows_to) = wet_targets(feature, kind, nodes)
  Stage { name: feature.name, kind: feature.kind, rating, drains_to, overflows_to }
}

// Every later sum is a part of the site's runoff, so none can overflow if this one doesn't.
fn check_total(sources: [Source]) {
  var liters = 0, sediment_mg = 0
  for source in sources {
    liters = liters.checked_add(source.runoff.liters) else fail PlanError.too_large(source.name)
    sediment_mg =
      sediment_mg.checked_add(source.runoff.sediment_mg) else fail PlanError.too_large(source.name)
  }
}
