// Shows that an outlet can't fall short unless a leak reaches it, and that every cause is a real
// flow on its way to that outlet.
part of causes

// With no rounding, what's kept is at least the required percentage of what there was.
internal spec fn is_enough(left: Int, kept: Int, required: Percent) -> Bool {
  kept * 10_000 >= (left + kept) * required.units
}

// The flow isn't a leak.
internal spec fn is_tight(flow: Flow, measure: Measure, required: Percent) -> Bool {
  opaque

  is_enough(flow.load.amount(measure), flow.credit.amount(measure), required)
}

// All that a feature sends to this node, by either link, would meet the requirement.
spec fn sends_no_leak(
  stage: Stage,
  passage: Passage,
  node: Int,
  measure: Measure,
  required: Percent,
) -> Bool {
  opaque

  is_enough(
    sent(stage, passage, node, :load(measure)),
    sent(stage, passage, node, :credit(measure)),
    required,
  )
}

spec fn Culprit.leaks_to(self, target: Int) -> Bool {
  any leak in @leaks { leak.to == target }
}

// Each node's list has just the features that leak into it.
spec fn lists_feeders(feeders: [List<Size>], culprits: [Culprit]) -> Bool {
  every target, listed in feeders {
    (every node in listed { node < culprits.size and culprits[node].leaks_to(target) })
      and every node, each in culprits {
        if each.leaks_to(target) { listed.has(node) }
      }
  }
}

// No leak into this node is on record.
spec fn Leaks.is_spared(self, node: Size) -> Bool {
  causes_at(@untreated, node).is_empty() and every each in @culprits { not each.leaks_to(node) }
}

// An outlet has a leak on record unless all that's sent to it would meet the requirement.
internal spec fn Leaks.is_complete(self, network: Network, passages: [Passage]) -> Bool {
  opaque

  passages.size == network.stages.size and @culprits.size == passages.size and every node: Size {
    if node >= network.stages.size and @is_spared(node) {
      (every source in network.sources {
        source.drains_to != node or is_tight(Flow { load: source.runoff }, @measure, @required)
      })
        and every index, stage in network.stages {
          sends_no_leak(stage, passages[index], node, @measure, @required)
        }
    }
  }
}

// These are the causes to give for a shortfall at this node.
internal spec fn Leaks.explains(self, node: Size, causes: [Cause]) -> Bool {
  opaque

  (node < @culprits.size or @is_spared(node) or not causes.is_empty())
    and any nodes: List<Size> { @is_trail(node, nodes, causes) }
}

// The cause is one of the feature's leaks, or both of them if it's badly sited.
spec fn Culprit.gives(self, cause: Cause) -> Bool {
  is_one = any leak in @leaks { cause.reason == leak.reason and cause.amount == leak.amount }
  is_both = @leaks is [release, overflow]
    and release.reason == :failed_siting
    and cause.reason == :failed_siting
    and cause.amount == release.amount + overflow.amount
  cause.name == @name and (is_one or is_both)
}

// The nodes were found by following leaks up from the outlet.
spec fn Leaks.leads_to(self, outlet: Size, nodes: [Size]) -> Bool {
  every at, node in nodes {
    node == outlet
      or (node < @culprits.size
        and any earlier in 0..at { @culprits[node].leaks_to(nodes[earlier]) })
  }
}

spec fn Leaks.is_given_by(self, nodes: [Size], cause: Cause) -> Bool {
  any node in nodes { node < @culprits.size and @culprits[node].gives(cause) }
}

// Each cause is a feature on the way to the outlet, or an area that leaks straight into it.
spec fn Leaks.is_trail(self, outlet: Size, nodes: [Size], causes: [Cause]) -> Bool {
  @leads_to(outlet, nodes) and every cause in causes {
    causes_at(@untreated, outlet).has(cause) or @is_given_by(nodes, cause)
  }
}

internal proof fn shortfall_has_cause(
  leaks: Leaks,
  network: Network,
  routing: Routing,
  node: Size,
  causes: [Cause],
) {
  require routing.follows(network), leaks.is_complete(network, routing.passages)
  require 0 <= node - network.stages.size < routing.discharges.size
  require leaks.explains(node, causes)
  claim not causes.is_empty()
    or is_tight(routing.discharges[node - network.stages.size], leaks.measure, leaks.required)

  left = Tally.load(leaks.measure)
  kept = Tally.credit(leaks.measure)
  if causes.is_empty() {
    prove every count in 0..network.sources.size + 1 {
      sources = network.sources[..count]
      is_enough(runoff_to(sources, node, left), runoff_to(sources, node, kept), leaks.required)
    }

    prove every count in 0..routing.passages.size + 1 {
      passages = routing.passages[..count]
      is_enough(
        delivered(network, passages, node, left),
        delivered(network, passages, node, kept),
        leaks.required,
      )
    }
  }
}

// The feature's leaks take its own links, and it really lets through what any cause of theirs says.
spec fn Culprit.is_real(self, stage: Stage, passage: Passage, measure: Measure) -> Bool {
  opaque

  @name == stage.name
    and (every leak in @leaks { leak.to == stage.drains_to or leak.to == stage.overflows_to })
    and every cause: Cause {
      if @gives(cause) {
        cause.amount > 0 and cause.fits_feature(stage.rating, passage.treatment, measure)
      }
    }
}

spec fn Cause.is_area_at(self, target: Int, network: Network, measure: Measure) -> Bool {
  any source in network.sources {
    source.drains_to == target and source.name == @name and @fits_area(source.runoff, measure)
  }
}

internal spec fn Leaks.is_sound(self, network: Network, passages: [Passage]) -> Bool {
  @culprits.size == network.stages.size
    and passages.size == network.stages.size
    and (every node, each in @culprits {
      each.is_real(network.stages[node], passages[node], @measure)
    })
    and every outlet: Size {
      every cause in causes_at(@untreated, outlet) {
        cause.amount > 0 and cause.is_area_at(outlet, network, @measure)
      }
    }
}

// The cause is an area that drains straight to the outlet, or a feature, and fits it.
internal spec fn Cause.is_real(
  self,
  network: Network,
  passages: [Passage],
  outlet: Int,
  measure: Measure,
) -> Bool {
  opaque

  @amount > 0
    and (@is_area_at(outlet, network, measure) or any node, stage in network.stages {
      node < passages.size
        and stage.name == @name
        and @fits_feature(stage.rating, passages[node].treatment, measure)
    })
}

// The causes are real, and are in every catchment that the outlet is in.
internal spec fn are_fair(
  causes: [Cause],
  network: Network,
  passages: [Passage],
  outlet: Int,
  measure: Measure,
) -> Bool {
  opaque

  (every cause in causes { cause.is_real(network, passages, outlet, measure) })
    and every names: List<Name> {
      if network.is_catchment(names) and network.is_among(outlet, names) {
        every cause in causes { names.has(cause.name) }
      }
    }
}

internal proof fn causes_are_fair(
  leaks: Leaks,
  network: Network,
  routing: Routing,
  outlet: Size,
  causes: [Cause],
) {
  require leaks.is_sound(network, routing.passages), leaks.explains(outlet, causes)
  claim are_fair(causes, network, routing.passages, outlet, leaks.measure)

  prove every nodes: List<Size> {
    if leaks.is_trail(outlet, nodes, causes) {
      are_fair(causes, network, routing.passages, outlet, leaks.measure)
    }
  } by {
    prove every names: List<Name> {
      if network.is_catchment(names) and network.is_among(outlet, names) {
        every cause in causes { names.has(cause.name) }
      }
    } by {
      prove every count in 0..nodes.size + 1 {
        every at in 0..count { network.is_among(nodes[at], names) }
      }
    }
  }
}
