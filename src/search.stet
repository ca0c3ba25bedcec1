// Chooses a size for each of a plan's features. A feature's index is its place in the plan, and its
// node is its place in the network.
import ./amounts { Amount }
import ./network { Network }
import ./review { is_passing }
import ./routing { Routing, route }
import ./sizes { Sizes }
import ./standards { Rates }

// A plan's network with the sizes that are being tried, and the flows that they give.
internal type Draft {
  network: Network,
  routing: Routing,
  required: Rates,
  // These three have an item for each feature, by its index.
  sizes: List<Sizes>,
  nodes: List<Size>,
  pub readonly steps: List<Amount>,
}

internal fn Draft.as_drawn(network: Network, sizes: [Sizes], required: Rates) -> Draft {
  var by_name = Map<Text, Size>()
  for node, stage in network.stages { by_name[stage.name] = node }

  Draft {
    network,
    routing: route(network),
    required,
    sizes,
    nodes: sizes.map(each => by_name[each.drawn.name]),
    steps: List.filled(sizes.size, Amount(0)),
  }
}

// Whether each outlet passes, in the plan's order.
internal fn Draft.verdicts(self) -> List<Bool> {
  @routing.discharges.map(discharge => is_passing(discharge, @required))
}

fn Draft.resize(edit self, index: Size, step: Amount) {
  if step == @steps[index] { return }

  @steps[index] = step
  @network.stages[@nodes[index]].rating = @sizes[index].rating_at(step)
  @routing = route(@network)
}

// Takes the features to full size, apart from those that drain to an outlet that this would harm.
internal fn Draft.enlarge(edit self) {
  passed = @verdicts()
  upstream_first = List.filled_by(@steps.size, index => index).sorted_by(index => @nodes[index])
  var is_held = List.filled(@network.node_count(), false)

  // An outlet that's held gets the flow that it got as drawn, so each is harmed at most once.
  loop {
    for index in upstream_first {
      node = @nodes[index]
      inflow = @routing.passages[node].treatment.inflow
      @resize(index, if is_held[node] { 0 } else { @sizes[index].step_to_treat(inflow.liters) })
    }

    var is_harmed = false
    for outlet, passes in @verdicts() {
      if passed[outlet] and not passes {
        is_held[@network.stages.size + outlet] = true
        is_harmed = true
      }
    }

    if not is_harmed { return }
    hold_upstream(edit is_held, @network)
  }
}

// Holds every feature that drains to a node that's held, in the sense of `is_catchment`. The
// network has already moved the main link of a feature that retains 100%.
fn hold_upstream(edit is_held: [Bool], network: Network) {
  for node, stage in reverse network.stages {
    releases_into = stage.rating.violations.is_empty() and is_held[stage.drains_to]
    is_held[node] = releases_into or is_held[stage.overflows_to]
  }
}

// Cuts the enlarged features back, for as long as every outlet that passes now still does.
internal fn Draft.cut_back(edit self) {
  goals = @verdicts()

  // The sort is stable, so ties stay in the plan's order.
  order = List.filled_by(@steps.size, index => index).sorted_by(index => -@gained_units(index))
  loop {
    before = copy @steps
    for index in order { @cut_back_one(index, goals) }
    if @steps == before { return }
  }
}

fn Draft.gained_units(self, index: Size) -> Int {
  sizes = @sizes[index]
  sizes.feature_at(@steps[index]).footprint_m2.units - sizes.drawn.footprint_m2.units
}

fn Draft.cut_back_one(edit self, index: Size, goals: [Bool]) {
  current = @steps[index]
  if current == 0 or @try_size(index, 0, goals) { return }

  // Passing can come and go with size. The search still ends at a step that passes, just above one
  // that fails.
  @resize(index, current.partition_point(step => not @try_size(index, step, goals)))
}

// Resizes a feature, and returns whether every outlet that's a goal passes.
fn Draft.try_size(edit self, index: Size, step: Amount, goals: [Bool]) -> Bool {
  @resize(index, step)
  for outlet, passes in @verdicts() {
    if goals[outlet] and not passes { return false }
  }

  true
}
