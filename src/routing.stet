// Carries water and sediment from the areas, through the features, to the outlets.
import ./amounts { Load, Measure, share }
import ./network { Network, Source }
import ./rating { Rating }
import ./treatment { Treatment, treat }

// What moves along a link. `credit` is what features upstream have already kept from this runoff.
// It travels with the water, so that it counts at the outlet where that water ends up.
internal data Flow { load: Load = Load {}, credit: Load = Load {} }

// What the flow was before any treatment.
internal fn Flow.runoff(self) -> Load { @load.plus(@credit) }

internal fn Flow.plus(self, other: Flow) -> Flow {
  Flow { load: @load.plus(other.load), credit: @credit.plus(other.credit) }
}

// What happened at a feature, and the two flows that leave it.
internal data Passage { treatment: Treatment, release: Flow, overflow: Flow }

// There's a passage for each of the network's stages, and a discharge for each of its outlets.
internal data Routing { passages: List<Passage>, discharges: List<Flow> }

// What drains to a node straight from the areas.
internal spec fn runoff_to(sources: [Source], node: Int, measure: Measure) -> Int {
  sources.sum(source => if source.drains_to == node { source.runoff.amount(measure) } else { 0 })
}

// What the areas, and the features that have been passed so far, send to a node.
internal spec fn delivered(
  network: Network,
  passages: [Passage],
  node: Int,
  measure: Measure,
) -> Int {
  passage = passages.last() else return runoff_to(network.sources, node, measure)
  stage = network.stages.get(passages.size - 1) else return 0
  released = if stage.drains_to == node { passage.treatment.released.amount(measure) } else { 0 }
  bypassed = if stage.overflows_to == node { passage.treatment.bypassed.amount(measure) } else { 0 }
  delivered(network, passages[..passages.size - 1], node, measure) + released + bypassed
}

internal spec fn total_runoff(sources: [Source], measure: Measure) -> Int {
  sources.sum(source => source.runoff.amount(measure))
}

internal spec fn total_kept(passages: [Passage], measure: Measure) -> Int {
  passages.sum(passage => passage.treatment.kept.amount(measure))
}

internal spec fn total_load(flows: [Flow], measure: Measure) -> Int {
  flows.sum(flow => flow.load.amount(measure))
}

internal spec fn total_credit(flows: [Flow], measure: Measure) -> Int {
  flows.sum(flow => flow.credit.amount(measure))
}

// Nothing is lost or made up on the way, and what's kept is credited to the outlets just once.
internal spec fn Routing.adds_up(self, network: Network) -> Bool {
  @passages.size == network.stages.size
    and @discharges.size == network.outlets.size
    and every measure: Measure {
      kept = total_kept(@passages, measure)
      kept + total_load(@discharges, measure) == total_runoff(network.sources, measure)
        and total_credit(@discharges, measure) == kept
    }
}

internal fn route(network: Network) -> Routing {
  claim result.adds_up(network)
  claim every node, passage in result.passages {
    passage.treatment.adds_up() and passage.treatment.is_right(network.stages[node].rating)
  }

  // A feature or an outlet gets exactly what its links bring from upstream.
  claim every measure: Measure {
    every node, passage in result.passages {
      passage.treatment.inflow.amount(measure) == delivered(network, result.passages, node, measure)
    }
  }

  claim every measure: Measure {
    every outlet, flow in result.discharges {
      node = network.stages.size + outlet
      flow.load.amount(measure) == delivered(network, result.passages, node, measure)
    }
  }

  var arrivals = collect_runoff(network), passages = List<Passage>()
  for node, stage in network.stages {
    invariant passages.size == node and arrivals.size == network.node_count()
    invariant every measure: Measure {
      kept = total_kept(passages, measure)
      kept + total_load(arrivals, measure) == total_runoff(network.sources, measure)
        and total_credit(arrivals, measure) == kept
    }

    invariant every measure: Measure {
      every other, flow in arrivals {
        load = if other < node { passages[other].treatment.inflow } else { flow.load }
        load.amount(measure) == delivered(network, passages, other, measure)
      }
    }

    invariant every done in 0..node { arrivals[done] == Flow {} }

    passage = pass_through(replace(edit arrivals[node], Flow {}), stage.rating)
    send(edit arrivals, stage.drains_to, passage.release)
    send(edit arrivals, stage.overflows_to, passage.overflow)
    passages.push(passage)
  }

  Routing { passages, discharges: arrivals.split_off(network.stages.size) }
}

// Returns what each node gets straight from the areas.
fn collect_runoff(network: Network) -> List<Flow> {
  claim result.size == network.node_count()
  claim every measure: Measure {
    total_load(result, measure) == total_runoff(network.sources, measure)
      and total_credit(result, measure) == 0
  }

  claim every measure: Measure {
    every node, flow in result {
      flow.load.amount(measure) == runoff_to(network.sources, node, measure)
    }
  }

  var arrivals = List.filled(network.node_count(), Flow {})
  for source in network.sources {
    send(edit arrivals, source.drains_to, Flow { load: source.runoff })
  }

  arrivals
}

fn send(edit arrivals: List<Flow>, node: Size, flow: Flow) {
  arrivals[node] = arrivals[node].plus(flow)
}

// Credit from upstream divides as the water does. The feature's own goes with the water it treated.
fn pass_through(arrival: Flow, rating: Rating) -> Passage {
  claim result.treatment.inflow == arrival.load
  claim result.treatment.adds_up() and result.treatment.is_right(rating)

  treatment = treat(arrival.load, rating)

  // Credit can arrive with no water, if all of that was retained upstream. It then goes where the
  // first liter would have, which is never the main link of a feature that can treat nothing.
  if rating.capacity_liters() == 0 {
    return Passage { treatment, release: Flow {}, overflow: arrival }
  }

  treated_liters = arrival.load.liters - treatment.bypassed.liters
  inherited = Load {
    liters: share(arrival.credit.liters, treated_liters, arrival.load.liters),
    sediment_mg: share(arrival.credit.sediment_mg, treated_liters, arrival.load.liters),
  }

  Passage {
    treatment,
    release: Flow { load: treatment.released, credit: inherited.plus(treatment.kept) },
    overflow: Flow { load: treatment.bypassed, credit: arrival.credit.minus(inherited) },
  }
}
