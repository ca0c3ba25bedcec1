// Totals the areas that drain to each feature, counting each once however many ways lead there.
import ./amounts { Quantity }
import ./checks { kind_of }
import ./links { follow_link, wet_targets }
import ./plan { Area, Feature }
import ./readings { PlanReading }
import ./refusals { PlanError }
import ./standards { Standards }

// A split feature, and the area that has come to it undivided.
type Fork { node: Size, area: i128 }

// A set of this many forks fits in a byte.
const batch_size = 8

// Returns the drainage area of each feature whose kind has a condition on it. `features` are in the
// network's order.
internal fn drainage_areas(
  areas: [Area],
  features: [Feature],
  standards: Standards,
  nodes: Map<Text, Size>,
) -> Map<Text, Quantity> {
  var found = Map<Text, Quantity>()
  if not features.any(feature => is_needed(feature, standards)) { return found }

  var direct = List.filled(nodes.size, i128(0))
  for area in areas {
    direct[follow_link(area.name, area.drains_to, nodes)] += area.area_m2.units
  }

  links = features.map(feature => wet_targets(feature, kind_of(feature, standards), nodes))
  totals = total_areas(direct, links)
  for node, feature in features {
    if not is_needed(feature, standards) { continue }
    units =
      Int.of(totals[node]) else fail PlanError.reading_too_large(feature.name, "drainage_area_m2")
    found[feature.name] = Quantity.units(units)
  }

  found
}

fn is_needed(feature: Feature, standards: Standards) -> Bool {
  standards.feature_kinds.get(feature.kind) is some(kind)
    and PlanReading.drainage_area_m2.is_needed_by(kind)
}

// `direct` is the area that drains straight to each node. `links` has the two nodes that each
// feature drains to, which both come after its own.
fn total_areas(direct: [i128], links: [(Size, Size)]) -> List<i128> {
  // Until an area comes to a fork, it has only one way to go, and can't be counted twice.
  var totals = copy direct, forks = List<Fork>()
  for node, (main, overflow) in links {
    if main == overflow {
      totals[main] += totals[node]
    } else if totals[node] > 0 {
      forks.push(Fork { node, area: totals[node] })
    }
  }

  for batch in forks.chunks(batch_size) { add_below(edit totals, batch, links) }
  totals
}

// Adds each fork's area to every node below it, in one pass for all of them.
fn add_below(edit totals: [i128], forks: [Fork], links: [(Size, Size)]) {
  // For each node, the set of forks above it, with a bit for each. And for each set, its area.
  var above = List.filled(totals.size, u8(0)), areas: List<i128> = [0]
  for bit, fork in forks {
    pass_down(edit above, links[fork.node], u8(1 << bit))
    areas += areas.map(area => area + fork.area)
  }

  for node in forks[0].node..totals.size {
    set = above[node]
    if set == 0 { continue }

    totals[node] += areas[set]
    if node < links.size { pass_down(edit above, links[node], set) }
  }
}

fn pass_down(edit above: [u8], targets: (Size, Size), set: u8) {
  above[targets.0] |= set
  above[targets.1] |= set
}
