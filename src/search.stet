// Tries sizes on a plan's features, for the steps in sizing.stet. A feature's index is its place in
// the plan, and its node is its place in the network.
import ./amounts { Amount }
import ./network { Network }
import ./rerouting { Flows, Reach }
import ./review { is_passing }
import ./sizes { Sizes }
import ./standards { Rates }

// A plan's network with the sizes that are being tried, and the flows that they give.
internal type Draft {
  flows: Flows,
  required: Rates,
  // These three have an item for each feature, by its index.
  pub readonly sizes: [Sizes],
  nodes: List<Size>,
  pub readonly steps: List<Amount>,
}

internal fn Draft.as_drawn(network: Network, sizes: [Sizes], required: Rates) -> Draft {
  from sizes

  var by_name = Map<Text, Size>()
  for node, stage in network.stages { by_name[stage.name] = node }

  Draft {
    flows: Flows.of(network),
    required,
    sizes,
    nodes: sizes.map(each => by_name[each.drawn.name]),
    steps: List.filled(sizes.size, Amount(0)),
  }
}

// Whether each outlet passes, in the plan's order.
fn Draft.verdicts(self) -> List<Bool> {
  @flows.arrivals[@flows.stages.size..].map(discharge => is_passing(discharge, @required))
}

// Returns the nodes of the outlets that pass in the other draft, and fail in this one.
internal fn Draft.losses_since(self, other: Draft) -> List<Size> {
  (before, after) = (other.verdicts(), @verdicts())
  var lost = List<Size>()
  for outlet, passed in before {
    if passed and not after[outlet] { lost.push(@flows.stages.size + outlet) }
  }

  lost
}

// Whether this passes every outlet that the other does, and another too.
internal fn Draft.beats(self, other: Draft) -> Bool {
  @losses_since(other).is_empty() and @verdicts() != other.verdicts()
}

// Returns the names of the features that drain to these nodes, in the sense of `is_catchment`. The
// network has already moved the main link of a feature that retains 100%.
internal fn Draft.features_above(self, outlets: [Size]) -> List<Text> {
  var is_found = List.filled(@flows.arrivals.size, false), names = List<Text>()
  for node in outlets { is_found[node] = true }
  for node, stage in reverse @flows.stages {
    is_found[node] = is_found[stage.drains_to] or is_found[stage.overflows_to]
    if is_found[node] { names.push(stage.name) }
  }

  names
}

// `reach` has to be this feature's.
fn Draft.resize(edit self, index: Size, reach: Reach, step: Amount) {
  @steps[index] = step
  @flows.rerate(reach, @sizes[index].rating_at(step))
}

// From upstream down, sizes each feature for all that now reaches it, whatever size it has now.
// Those that are held get their drawn size.
internal fn Draft.enlarge(edit self, held: Set<Text>) {
  for index in List.filled_by(@steps.size, index => index).sorted_by(index => @nodes[index]) {
    node = @nodes[index]
    liters = @flows.arrivals[node].load.liters
    step = if held.has(@flows.stages[node].name) { 0 } else { @sizes[index].step_to_treat(liters) }
    if step != @steps[index] { @resize(index, @flows.reach(node), step) }
  }
}

// Cuts the enlarged features back, for as long as every outlet that passes now still does.
internal fn Draft.cut_back(edit self) {
  goals = @verdicts()

  // The sort is stable, so ties stay in the plan's order.
  order = List.filled_by(@steps.size, index => index).sorted_by(index => -@gained_units(index))

  // After the first round, a feature can seldom lose more than a few steps. Two that work against
  // each other can take thousands of rounds that way, so those rounds begin with small cuts.
  var first_cut = Int.max_value()
  loop {
    before = copy @steps
    for index in order {
      if @steps[index] > 0 { @cut_back_one(index, first_cut, goals) }
    }

    if @steps == before { return }
    first_cut = 1
  }
}

fn Draft.gained_units(self, index: Size) -> Int {
  sizes = @sizes[index]
  sizes.feature_at(@steps[index]).footprint_m2.units - sizes.drawn.footprint_m2.units
}

// Passing can come and go with size. The feature still ends as drawn, or at a step that passes just
// above one that fails.
fn Draft.cut_back_one(edit self, index: Size, first_cut: Int, goals: [Bool]) {
  reach = @flows.reach(@nodes[index])
  var passing = @steps[index], cut = first_cut
  if @try_size(index, reach, 0, goals) { return }

  while cut < passing and @try_size(index, reach, passing - cut, goals) {
    passing -= cut
    cut *= 2
  }

  // The step below this one is known to fail.
  lowest = if cut < passing { passing - cut + 1 } else { 1 }
  extra =
    (passing - lowest).partition_point(more => not @try_size(index, reach, lowest + more, goals))
  @resize(index, reach, lowest + extra)
}

// Resizes a feature, and returns whether every goal below it passes.
fn Draft.try_size(edit self, index: Size, reach: Reach, step: Amount, goals: [Bool]) -> Bool {
  @resize(index, reach, step)
  reach.outlets.all(node => {
    not goals[node - @flows.stages.size] or is_passing(@flows.arrivals[node], @required)
  })
}
