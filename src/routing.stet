// Carries water and sediment from the areas, through the features, to the outlets.
part proofs/routing

import ./amounts { Load, Measure, share }
import ./names { Name }
import ./network { Network, Source, Stage }
import ./rating { Rating }
import ./treatment { Treatment, treat }

// What moves along a link. `credit` is what features upstream have already kept from this runoff.
// It travels with the water, so that it counts at the outlet where that water ends up.
internal data Flow { load: Load = Load {}, credit: Load = Load {} }

// What the flow was before any treatment.
internal fn Flow.runoff(self) -> Load { @load.plus(@credit) }

internal fn Flow.plus(self, other: Flow) -> Flow {
  Flow { load: @load.plus(other.load), credit: @credit.plus(other.credit) }
}

// What happened at a feature, and the two flows that leave it.
internal data Passage { treatment: Treatment, release: Flow, overflow: Flow }

// There's a passage for each of the network's stages, and a discharge for each of its outlets.
internal data Routing { passages: List<Passage>, discharges: List<Flow> }

// One of the four amounts that a flow has.
internal type Tally = load(Measure) | credit(Measure)

internal spec fn Tally.of(self, flow: Flow) -> Int {
  match self {
    :load(measure) => flow.load.amount(measure)
    :credit(measure) => flow.credit.amount(measure)
  }
}

internal spec fn Tally.of_source(self, source: Source) -> Int { @of(Flow { load: source.runoff }) }

// What a feature keeps leaves the load, and joins the credit.
internal spec fn Tally.gain_at(self, passage: Passage) -> Int {
  match self {
    :load(measure) => -passage.treatment.kept.amount(measure)
    :credit(measure) => passage.treatment.kept.amount(measure)
  }
}

// What drains to a node straight from the areas.
internal spec fn runoff_to(sources: [Source], node: Int, tally: Tally) -> Int {
  sources.sum(source => if source.drains_to == node { tally.of_source(source) } else { 0 })
}

// What one feature sends to a node, by either link.
internal spec fn sent(stage: Stage, passage: Passage, node: Int, tally: Tally) -> Int {
  released = if stage.drains_to == node { tally.of(passage.release) } else { 0 }
  bypassed = if stage.overflows_to == node { tally.of(passage.overflow) } else { 0 }
  released + bypassed
}

// What the areas, and the features that have been passed so far, send to a node.
internal spec fn delivered(network: Network, passages: [Passage], node: Int, tally: Tally) -> Int {
  passage = passages.last() else return runoff_to(network.sources, node, tally)
  stage = network.stages.get(passages.size - 1) else return 0
  delivered(network, passages[..passages.size - 1], node, tally) + sent(stage, passage, node, tally)
}

internal spec fn total_runoff(sources: [Source], measure: Measure) -> Int {
  sources.sum(source => source.runoff.amount(measure))
}

internal spec fn total_kept(passages: [Passage], measure: Measure) -> Int {
  passages.sum(passage => passage.treatment.kept.amount(measure))
}

internal spec fn total_load(flows: [Flow], measure: Measure) -> Int {
  flows.sum(flow => flow.load.amount(measure))
}

internal spec fn total_credit(flows: [Flow], measure: Measure) -> Int {
  flows.sum(flow => flow.credit.amount(measure))
}

// Nothing is lost or made up on the way, and what's kept is credited to the outlets just once.
internal spec fn Routing.adds_up(self, network: Network) -> Bool {
  @passages.size == network.stages.size
    and @discharges.size == network.outlets.size
    and every measure: Measure {
      kept = total_kept(@passages, measure)
      kept + total_load(@discharges, measure) == total_runoff(network.sources, measure)
        and total_credit(@discharges, measure) == kept
    }
}

// The released water and the overflow each take their own link. Nothing, not even credit, takes the
// main link of a feature that can hold nothing.
internal spec fn Passage.is_right(self, rating: Rating) -> Bool {
  @treatment.is_right(rating)
    and @release.load == @treatment.released
    and @overflow.load == @treatment.bypassed
    and (rating.fill_liters() > 0 or @release == Flow {})
}

// What must have reached a feature, given what left it.
internal spec fn Passage.arrived(self, tally: Tally) -> Int {
  tally.of(@release) + tally.of(@overflow) - tally.gain_at(self)
}

// A feature or an outlet gets exactly the water, sediment and credit that its links bring.
internal spec fn Routing.follows(self, network: Network) -> Bool {
  @passages.size == network.stages.size
    and @discharges.size == network.outlets.size
    and (every node, passage in @passages { passage.is_right(network.stages[node].rating) })
    and every tally: Tally {
      (every node, passage in @passages {
        passage.arrived(tally) == delivered(network, @passages, node, tally)
      })
        and every outlet, flow in @discharges {
          tally.of(flow) == delivered(network, @passages, network.stages.size + outlet, tally)
        }
    }
}

internal fn route(network: Network) -> Routing {
  claim result.adds_up(network)
  claim result.follows(network)

  var arrivals = collect_runoff(network), passages = List<Passage>()
  for node, stage in network.stages {
    invariant passages.size == node and arrivals.size == network.node_count()
    invariant every measure: Measure {
      kept = total_kept(passages, measure)
      kept + total_load(arrivals, measure) == total_runoff(network.sources, measure)
        and total_credit(arrivals, measure) == kept
    }

    invariant every tally: Tally {
      every other, flow in arrivals {
        amount = if other < node { passages[other].arrived(tally) } else { tally.of(flow) }
        amount == delivered(network, passages, other, tally)
      }
    }

    invariant every done in 0..node { passages[done].is_right(network.stages[done].rating) }
    invariant every done in 0..node { arrivals[done] == Flow {} }

    passage = pass_through(replace(edit arrivals[node], Flow {}), stage.rating)
    send(edit arrivals, stage.drains_to, passage.release)
    send(edit arrivals, stage.overflows_to, passage.overflow)
    passages.push(passage)
  }

  Routing { passages, discharges: arrivals.split_off(network.stages.size) }
}

// Returns what each node gets straight from the areas.
internal fn collect_runoff(network: Network) -> List<Flow> {
  claim result.size == network.node_count()
  claim every measure: Measure {
    total_load(result, measure) == total_runoff(network.sources, measure)
      and total_credit(result, measure) == 0
  }

  claim every tally: Tally {
    every node, flow in result { tally.of(flow) == runoff_to(network.sources, node, tally) }
  }

  var arrivals = List.filled(network.node_count(), Flow {})
  for source in network.sources {
    send(edit arrivals, source.drains_to, Flow { load: source.runoff })
  }

  arrivals
}

internal fn send(edit arrivals: List<Flow>, node: Size, flow: Flow) {
  arrivals[node] = arrivals[node].plus(flow)
}

// Credit from upstream divides as the water does. The feature's own goes with the water it treated.
internal fn pass_through(arrival: Flow, rating: Rating) -> Passage {
  claim result.treatment.inflow == arrival.load
  claim result.treatment.adds_up() and result.is_right(rating)
  claim every tally: Tally { result.arrived(tally) == tally.of(arrival) }
  claim every measure: Measure {
    from_upstream = result.release.credit.amount(measure) - result.treatment.kept.amount(measure)
    taken = arrival.load.liters - result.overflow.load.liters
    if arrival.load.liters > 0 {
      from_upstream == arrival.credit.amount(measure) * taken / arrival.load.liters
    }
  }

  treatment = treat(arrival.load, rating)

  // Credit can arrive with no water, if all of that was retained upstream. It then goes where the
  // first liter would have, which is never the main link of a feature that can hold nothing.
  if rating.fill_liters() == 0 {
    return Passage { treatment, release: Flow {}, overflow: arrival }
  }

  taken_liters = arrival.load.liters - treatment.bypassed.liters
  inherited = Load {
    liters: share(arrival.credit.liters, taken_liters, arrival.load.liters),
    sediment_mg: share(arrival.credit.sediment_mg, taken_liters, arrival.load.liters),
  }

  Passage {
    treatment,
    release: Flow { load: treatment.released, credit: inherited.plus(treatment.kept) },
    overflow: Flow { load: treatment.bypassed, credit: arrival.credit.minus(inherited) },
  }
}
