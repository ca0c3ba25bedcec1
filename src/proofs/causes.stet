// Shows that an outlet can't fall short unless a leak reaches it, and that every cause is a real
// flow on its way to that outlet.
part of causes

// With no rounding, what's kept is at least the required percentage of what there was.
internal spec fn is_enough(left: Int, kept: Int, required: Percent) -> Bool {
  kept * 10_000 >= (left + kept) * required.units
}

// The flow isn't a leak.
internal spec fn is_tight(flow: Flow, measure: Measure, required: Percent) -> Bool {
  opaque

  is_enough(flow.load.amount(measure), flow.credit.amount(measure), required)
}

// All that a feature sends to this node, by either link, would meet the requirement.
spec fn sends_no_leak(
  stage: Stage,
  passage: Passage,
  node: Int,
  measure: Measure,
  required: Percent,
) -> Bool {
  opaque

  is_enough(
    sent(stage, passage, node, :load(measure)),
    sent(stage, passage, node, :credit(measure)),
    required,
  )
}

// An outlet has a leak on record unless all that's sent to it would meet the requirement.
internal spec fn Leaks.is_complete(self, network: Network, passages: [Passage]) -> Bool {
  opaque

  passages.size == network.stages.size and every node: Size {
    if node >= network.stages.size and @reaching(node).is_empty() {
      (every source in network.sources {
        source.drains_to != node or is_tight(Flow { load: source.runoff }, @measure, @required)
      })
        and every index, stage in network.stages {
          sends_no_leak(stage, passages[index], node, @measure, @required)
        }
    }
  }
}

// These are the causes to give for a shortfall at this node.
internal spec fn Leaks.explains(self, node: Size, causes: [Cause]) -> Bool {
  opaque

  (@reaching(node).is_empty() or not causes.is_empty())
    and any nodes: List<Size> { @is_trail(node, nodes, causes) }
}

// The cause is the leak's own, or else that of its pair.
spec fn Leak.gives(self, cause: Cause) -> Bool {
  cause == @cause or (@pair is some(pair) and cause == Cause { ..@cause, amount: pair.amount })
}

// The nodes were found by following leaks up from the outlet, and each cause reaches one of them.
spec fn Leaks.is_trail(self, outlet: Size, nodes: [Size], causes: [Cause]) -> Bool {
  (every at, node in nodes {
    node == outlet or any earlier in 0..at {
      any leak in @reaching(nodes[earlier]) { leak.node == node }
    }
  })
    and every cause in causes {
      any node in nodes {
        any leak in @reaching(node) { leak.gives(cause) }
      }
    }
}

internal proof fn shortfall_has_cause(
  leaks: Leaks,
  network: Network,
  routing: Routing,
  node: Size,
  causes: [Cause],
) {
  require routing.follows(network), leaks.is_complete(network, routing.passages)
  require 0 <= node - network.stages.size < routing.discharges.size
  require leaks.explains(node, causes)
  claim not causes.is_empty()
    or is_tight(routing.discharges[node - network.stages.size], leaks.measure, leaks.required)

  left = Tally.load(leaks.measure)
  kept = Tally.credit(leaks.measure)
  if causes.is_empty() {
    prove every count in 0..network.sources.size + 1 {
      sources = network.sources[..count]
      is_enough(runoff_to(sources, node, left), runoff_to(sources, node, kept), leaks.required)
    }

    prove every count in 0..routing.passages.size + 1 {
      passages = routing.passages[..count]
      is_enough(
        delivered(network, passages, node, left),
        delivered(network, passages, node, kept),
        leaks.required,
      )
    }
  }
}

// The feature really lets this much through to the target, for this reason.
spec fn Leak.leaves(self, stage: Stage, passage: Passage, target: Int, measure: Measure) -> Bool {
  opaque

  (stage.drains_to == target or stage.overflows_to == target)
    and @cause.name == stage.name
    and @cause.amount > 0
    and @cause.fits_feature(stage.rating, passage.treatment, measure)
    and if @pair is some(pair) {
      pair.amount > 0
        and Cause { ..@cause, amount: pair.amount }.fits_feature(
          stage.rating, passage.treatment, measure,
        )
    }
}

spec fn Cause.is_area_at(self, target: Int, network: Network, measure: Measure) -> Bool {
  any source in network.sources {
    source.drains_to == target and source.name == @name and @fits_area(source.runoff, measure)
  }
}

spec fn Leak.is_real(
  self,
  network: Network,
  passages: [Passage],
  target: Int,
  measure: Measure,
) -> Bool {
  if @node is some(node) {
    node < network.stages.size
      and node < passages.size
      and @leaves(network.stages[node], passages[node], target, measure)
  } else {
    target >= network.stages.size
      and @pair is none
      and @cause.amount > 0
      and @cause.is_area_at(target, network, measure)
  }
}

internal spec fn Leaks.is_sound(self, network: Network, passages: [Passage]) -> Bool {
  every target: Size {
    every leak in @reaching(target) { leak.is_real(network, passages, target, @measure) }
  }
}

// The cause is an area that drains straight to the outlet, or a feature, and fits it.
internal spec fn Cause.is_real(
  self,
  network: Network,
  passages: [Passage],
  outlet: Int,
  measure: Measure,
) -> Bool {
  opaque

  @amount > 0
    and (@is_area_at(outlet, network, measure) or any node, stage in network.stages {
      node < passages.size
        and stage.name == @name
        and @fits_feature(stage.rating, passages[node].treatment, measure)
    })
}

// The causes are real, and are in every catchment that the outlet is in.
internal spec fn are_fair(
  causes: [Cause],
  network: Network,
  passages: [Passage],
  outlet: Int,
  measure: Measure,
) -> Bool {
  opaque

  (every cause in causes { cause.is_real(network, passages, outlet, measure) })
    and every names: List<Name> {
      if network.is_catchment(names) and network.is_among(outlet, names) {
        every cause in causes { names.has(cause.name) }
      }
    }
}

internal proof fn causes_are_fair(
  leaks: Leaks,
  network: Network,
  routing: Routing,
  outlet: Size,
  causes: [Cause],
) {
  require leaks.is_sound(network, routing.passages), leaks.explains(outlet, causes)
  claim are_fair(causes, network, routing.passages, outlet, leaks.measure)

  prove every nodes: List<Size> {
    if leaks.is_trail(outlet, nodes, causes) {
      are_fair(causes, network, routing.passages, outlet, leaks.measure)
    }
  } by {
    prove every node in nodes { node == outlet or node < network.stages.size }

    prove every names: List<Name> {
      if network.is_catchment(names) and network.is_among(outlet, names) {
        every cause in causes { names.has(cause.name) }
      }
    } by {
      prove every node in nodes {
        every leak in leaks.reaching(node) {
          if network.is_among(node, names) {
            names.has(leak.cause.name) and network.is_among(leak.node else node, names)
          }
        }
      }

      prove every count in 0..nodes.size + 1 {
        every at in 0..count { network.is_among(nodes[at], names) }
      }
    }
  }
}
