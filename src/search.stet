// Chooses a size for each of a plan's features. A feature's index is its place in the plan, and its
// node is its place in the network.
import ./amounts { Amount }
import ./network { Network, Stage }
import ./rerouting { Flows, Reach }
import ./review { is_passing }
import ./sizes { Sizes }
import ./standards { Rates }

// A plan's network with the sizes that are being tried, and the flows that they give.
internal type Draft {
  flows: Flows,
  required: Rates,
  // The verdicts on the plan as drawn.
  pub readonly passed: List<Bool> = [],
  // These three have an item for each feature, by its index.
  sizes: List<Sizes>,
  nodes: List<Size>,
  pub readonly steps: List<Amount>,
}

internal fn Draft.as_drawn(network: Network, sizes: [Sizes], required: Rates) -> Draft {
  var by_name = Map<Text, Size>()
  for node, stage in network.stages { by_name[stage.name] = node }

  var draft = Draft {
    flows: Flows.of(network),
    required,
    sizes,
    nodes: sizes.map(each => by_name[each.drawn.name]),
    steps: List.filled(sizes.size, Amount(0)),
  }

  draft.passed = draft.verdicts()
  draft
}

// Whether each outlet passes, in the plan's order.
internal fn Draft.verdicts(self) -> List<Bool> {
  @flows.arrivals[@flows.stages.size..].map(discharge => is_passing(discharge, @required))
}

// Whether every outlet passes that does so in these verdicts.
internal fn Draft.passes_all(self, goals: [Bool]) -> Bool {
  for outlet, passes in @verdicts() {
    if goals[outlet] and not passes { return false }
  }

  true
}

// `reach` has to be this feature's.
fn Draft.resize(edit self, index: Size, reach: Reach, step: Amount) {
  @steps[index] = step
  @flows.rerate(reach, @sizes[index].rating_at(step))
}

// Takes the features to full size, whatever size they have now. Those that are named are as drawn,
// and so are those that drain to an outlet that this would harm.
internal fn Draft.enlarge(edit self, left_out: Set<Text> = Set()) {
  upstream_first = List.filled_by(@steps.size, index => index).sorted_by(index => @nodes[index])
  var is_held = List.filled(@flows.arrivals.size, false)

  // An outlet that's held gets the flow that it got as drawn, so each is harmed at most once.
  loop {
    for index in upstream_first {
      node = @nodes[index]
      inflow = @flows.arrivals[node].load
      is_as_drawn = is_held[node] or left_out.has(@flows.stages[node].name)
      step = if is_as_drawn { 0 } else { @sizes[index].step_to_treat(inflow.liters) }
      if step != @steps[index] { @resize(index, @flows.reach(node), step) }
    }

    var is_harmed = false
    for outlet, passes in @verdicts() {
      if @passed[outlet] and not passes {
        is_held[@flows.stages.size + outlet] = true
        is_harmed = true
      }
    }

    if not is_harmed { return }
    hold_upstream(edit is_held, @flows.stages)
  }
}

// Returns the full size with these features left as drawn, if that passes every outlet that passes
// now, and another too.
internal fn Draft.better_without(self, left_out: Set<Text>) -> Draft? {
  if left_out.is_empty() { return none }

  var second = copy self
  second.enlarge(left_out)
  if second.passes_all(@verdicts()) and second.verdicts() != @verdicts() { second } else { none }
}

// Holds every feature that drains to a node that's held, in the sense of `is_catchment`. The
// network has already moved the main link of a feature that retains 100%.
fn hold_upstream(edit is_held: [Bool], stages: [Stage]) {
  for node, stage in reverse stages {
    is_held[node] = is_held[stage.drains_to] or is_held[stage.overflows_to]
  }
}

// Cuts the enlarged features back, for as long as every outlet that passes now still does.
internal fn Draft.cut_back(edit self) {
  goals = @verdicts()

  // The sort is stable, so ties stay in the plan's order.
  order = List.filled_by(@steps.size, index => index).sorted_by(index => -@gained_units(index))

  // After the first round, a feature can seldom lose more than a few steps. Two that work against
  // each other can take thousands of rounds that way, so those rounds begin with small cuts.
  var first_cut = Int.max_value()
  loop {
    before = copy @steps
    for index in order {
      if @steps[index] > 0 { @cut_back_one(index, first_cut, goals) }
    }

    if @steps == before { return }
    first_cut = 1
  }
}

fn Draft.gained_units(self, index: Size) -> Int {
  sizes = @sizes[index]
  sizes.feature_at(@steps[index]).footprint_m2.units - sizes.drawn.footprint_m2.units
}

// Passing can come and go with size. The feature still ends as drawn, or at a step that passes just
// above one that fails.
fn Draft.cut_back_one(edit self, index: Size, first_cut: Int, goals: [Bool]) {
  reach = @flows.reach(@nodes[index])
  var passing = @steps[index], cut = first_cut
  if @try_size(index, reach, 0, goals) { return }

  while cut < passing and @try_size(index, reach, passing - cut, goals) {
    passing -= cut
    cut *= 2
  }

  // The step below this one is known to fail.
  lowest = if cut < passing { passing - cut + 1 } else { 1 }
  extra =
    (passing - lowest).partition_point(more => not @try_size(index, reach, lowest + more, goals))
  @resize(index, reach, lowest + extra)
}

// Resizes a feature, and returns whether every goal below it passes.
fn Draft.try_size(edit self, index: Size, reach: Reach, step: Amount, goals: [Bool]) -> Bool {
  @resize(index, reach, step)
  reach.outlets.all(node => {
    not goals[node - @flows.stages.size] or is_passing(@flows.arrivals[node], @required)
  })
}
