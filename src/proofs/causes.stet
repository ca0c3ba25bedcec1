// Shows that an outlet can't fall short unless a leak reaches it.
part of causes

// With no rounding, what's kept is at least the required percentage of what there was.
internal spec fn is_enough(left: Int, kept: Int, required: Percent) -> Bool {
  kept * 10_000 >= (left + kept) * required.units
}

internal spec fn is_tight(flow: Flow, measure: Measure, required: Percent) -> Bool {
  opaque

  is_enough(flow.load.amount(measure), flow.credit.amount(measure), required)
}

// All that a feature sends to this node, by either link, would meet the requirement.
spec fn sends_no_leak(
  stage: Stage,
  passage: Passage,
  node: Int,
  measure: Measure,
  required: Percent,
) -> Bool {
  opaque

  is_enough(
    sent(stage, passage, node, :load(measure)),
    sent(stage, passage, node, :credit(measure)),
    required,
  )
}

// An outlet has a leak on record unless all that's sent to it would meet the requirement.
internal spec fn Leaks.is_complete(self, network: Network, passages: [Passage]) -> Bool {
  opaque

  passages.size == network.stages.size and every node: Size {
    if node >= network.stages.size and @reaching(node).is_empty() {
      (every source in network.sources {
        source.drains_to != node or is_tight(Flow { load: source.runoff }, @measure, @required)
      })
        and every index, stage in network.stages {
          sends_no_leak(stage, passages[index], node, @measure, @required)
        }
    }
  }
}

// These are the causes to give for a shortfall at this node.
internal spec fn Leaks.explains(self, node: Size, causes: [Cause]) -> Bool {
  opaque

  @reaching(node).is_empty() or not causes.is_empty()
}

internal proof fn shortfall_has_cause(
  leaks: Leaks,
  network: Network,
  routing: Routing,
  node: Size,
  causes: [Cause],
) {
  require routing.follows(network), leaks.is_complete(network, routing.passages)
  require 0 <= node - network.stages.size < routing.discharges.size
  require leaks.explains(node, causes)
  claim not causes.is_empty()
    or is_tight(routing.discharges[node - network.stages.size], leaks.measure, leaks.required)

  left = Tally.load(leaks.measure)
  kept = Tally.credit(leaks.measure)
  if causes.is_empty() {
    prove every count in 0..network.sources.size + 1 {
      sources = network.sources[..count]
      is_enough(runoff_to(sources, node, left), runoff_to(sources, node, kept), leaks.required)
    }

    prove every count in 0..routing.passages.size + 1 {
      passages = routing.passages[..count]
      is_enough(
        delivered(network, passages, node, left),
        delivered(network, passages, node, kept),
        leaks.required,
      )
    }
  }
}
