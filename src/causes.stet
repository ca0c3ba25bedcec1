// Explains a shortfall. A leak is a flow that would miss the requirement if it were judged by
// itself. An outlet can only fall short if a leak reaches it, so its causes are found by following
// leaks upstream, as far as a feature that makes up for the faults above it.
pub module

part proofs/causes

import graph
import ./amounts { Amount, Load, Measure, Percent, left_after }
import ./names { Name }
import ./network { Network, Stage }
import ./rating { Rating }
import ./routing { Flow, Passage, Routing, Tally, delivered, runoff_to, sent }
import ./standards { Rates }
import ./treatment { Treatment }

pub type Reason =
  | untreated_area  // It drains straight to the outlet.
  | failed_siting
  | undersized
  | weak_treatment  // The city's table credits this kind with too little, whatever its size.

// `amount` is the liters or milligrams that the area or feature lets through for this reason. A
// later feature may catch some of that.
pub data Cause { name: Name, reason: Reason, amount: Amount }

// An untreated area lets all of its runoff through.
pub spec fn Cause.fits_area(self, runoff: Load, measure: Measure) -> Bool {
  @reason == :untreated_area and @amount == runoff.amount(measure)
}

// The reason agrees with the feature's siting, and the amount is just what it lets through that
// way. A badly sited feature may answer for either link or both, and a kind that can't reduce the
// measure at all for its overflow too.
pub spec fn Cause.fits_feature(
  self,
  rating: Rating,
  treatment: Treatment,
  measure: Measure,
) -> Bool {
  opaque

  released = treatment.released.amount(measure)
  bypassed = treatment.bypassed.amount(measure)
  is_useless = rating.rates.retention_percent == 0
    and (measure == :water or rating.rates.sediment_removal_percent == 0)
  match @reason {
    :untreated_area => false
    :failed_siting => not rating.violations.is_empty()
      and (@amount == bypassed or @amount == released or @amount == released + bypassed)
    :undersized => rating.violations.is_empty() and @amount == bypassed
    :weak_treatment => (rating.violations.is_empty() and @amount == released)
      or (is_useless and @amount == released + bypassed)
  }
}

// `node` is the feature that it comes from, or none for an area.
type Leak { node: Size?, cause: Cause, pair: Pair? = none }

// A badly sited feature that leaks by both of its links, and what it lets through in all.
type Pair { drains_to: Size, overflows_to: Size, amount: Amount }

// If both leaks of a pair reach these nodes, each gives the same cause, with their sum.
fn Leak.cause_among(self, nodes: Set<Size>) -> Cause {
  if @pair is some(pair) and nodes.has(pair.drains_to) and nodes.has(pair.overflows_to) {
    Cause { ..@cause, amount: pair.amount }
  } else {
    @cause
  }
}

// A flow on its way to a node, with what's at fault if it's a leak.
type Link { to: Size, flow: Flow, reason: Reason }

fn Link.cause(self, name: Name, measure: Measure) -> Cause {
  Cause { name, reason: @reason, amount: @flow.load.amount(measure) }
}

// The leaks of water, or else of sediment, that reach each node.
internal type Leaks {
  pub readonly measure: Measure,
  pub readonly required: Percent,
  into: Map<Size, List<Leak>> = Map(),
  // Leaks aren't followed upstream past these features.
  adequate: Set<Size>,
}

internal fn Leaks.find(
  network: Network,
  passages: [Passage],
  measure: Measure,
  required: Percent,
) -> Leaks {
  proved require passages.size == network.stages.size
  proved require every node, passage in passages { passage.is_right(network.stages[node].rating) }
  claim result.measure == measure and result.required == required
  claim result.is_complete(network, passages)
  claim result.is_sound(network, passages)

  adequate = adequate_features(network, passages, measure, required)
  var leaks = Leaks { measure, required, adequate }
  for index, source in network.sources {
    invariant every outlet: Size {
      if outlet >= network.stages.size and leaks.reaching(outlet).is_empty() {
        every done in network.sources[..index] {
          done.drains_to != outlet or is_tight(Flow { load: done.runoff }, measure, required)
        }
      }
    }

    flow = Flow { load: source.runoff }
    link = Link { to: source.drains_to, flow, reason: :untreated_area }

    // Once an area drains to a feature, that feature answers for it.
    if link.to >= network.stages.size { leaks.add_if_leaking(source.name, none, link, none) }
  }

  spec from_areas = leaks
  for node, stage in network.stages {
    // Only real leaks are recorded, and a node has none only if none was sent to it.
    invariant leaks.is_sound(network, passages)
    invariant every target: Size {
      if leaks.reaching(target).is_empty() {
        from_areas.reaching(target).is_empty() and every done in 0..node {
          sends_no_leak(network.stages[done], passages[done], target, measure, required)
        }
      }
    }

    leaks.add_feature(node, stage, passages[node])
  }

  leaks
}

fn is_leak(flow: Flow, measure: Measure, required: Percent) -> Bool {
  flow.load.amount(measure) > left_after(flow.runoff().amount(measure), required)
}

// Returns the features that make up for any fault above them, though their overflow may be a leak.
// What leaves such a feature meets the requirement as a whole, and all comes together again.
fn adequate_features(
  network: Network,
  passages: [Passage],
  measure: Measure,
  required: Percent,
) -> Set<Size> {
  // For each node, the last one that all of its water passes through.
  var ends = List.filled_by(network.node_count(), node => node)
  var adequate = Set<Size>()
  for node, stage in reverse network.stages {
    Passage { release, overflow, .. } = passages[node]
    release_end = ends[stage.drains_to]
    overflow_end = ends[stage.overflows_to]
    is_divided = release != Flow {} and overflow != Flow {} and release_end != overflow_end
    if is_divided { continue }

    ends[node] = if overflow == Flow {} { release_end } else { overflow_end }
    if not is_leak(release.plus(overflow), measure, required) { adequate.add(node) }
  }

  adequate
}

fn Leaks.add_feature(edit self, node: Size, stage: Stage, passage: Passage) {
  proved require passage.is_right(stage.rating)
  claim every target: Size {
    every leak in @reaching(target) {
      (old self).reaching(target).has(leak)
        or (leak.node == node and leak.leaves(stage, passage, target, @measure))
    }
  }

  claim every target: Size {
    if @reaching(target).is_empty() {
      (old self).reaching(target).is_empty()
        and sends_no_leak(stage, passage, target, @measure, @required)
    }
  }

  links = links_from(stage, passage, @measure)
  pair = @pair_from(stage, passage)
  for index, link in links {
    invariant every target: Size {
      if @reaching(target).is_empty() {
        (old self).reaching(target).is_empty() and every done in 0..index {
          links[done].to != target or is_tight(links[done].flow, @measure, @required)
        }
      }
    }

    @add_if_leaking(stage.name, node, link, pair)
  }
}

fn Leaks.pair_from(self, stage: Stage, passage: Passage) -> Pair? {
  Passage { release, overflow, .. } = passage
  if stage.rating.violations.is_empty() { return none }
  if not (is_leak(release, @measure, @required) and is_leak(overflow, @measure, @required)) {
    return none
  }

  amount = release.load.amount(@measure) + overflow.load.amount(@measure)
  Pair { drains_to: stage.drains_to, overflows_to: stage.overflows_to, amount }
}

fn links_from(stage: Stage, passage: Passage, measure: Measure) -> List<Link> {
  release = Link { to: stage.drains_to, flow: passage.release, reason: :weak_treatment }
  overflow = Link { to: stage.overflows_to, flow: passage.overflow, reason: :undersized }

  // Enlarging or moving a pond that retains nothing wouldn't save any water, so its size and its
  // site aren't blamed for that, unless they send the water another way.
  if stage.overflows_to == stage.drains_to and not reduces(stage.rating.rates, measure) {
    return [Link { ..release, flow: passage.release.plus(passage.overflow) }]
  }

  if stage.rating.violations.is_empty() { return [release, overflow] }
  [Link { ..release, reason: :failed_siting }, Link { ..overflow, reason: :failed_siting }]
}

fn reduces(rates: Rates, measure: Measure) -> Bool {
  // Retaining water removes its sediment too.
  rates.retention_percent > 0 or rates.percent(measure) > 0
}

fn Leaks.add_if_leaking(edit self, name: Name, node: Size?, link: Link, pair: Pair?) {
  claim every target: Size {
    if @reaching(target).is_empty() {
      (old self).reaching(target).is_empty()
        and (link.to != target or is_tight(link.flow, @measure, @required))
    }
  }

  claim every target: Size {
    every leak in @reaching(target) {
      is_new = target == link.to and leak == Leak { node, cause: link.cause(name, @measure), pair }
      (old self).reaching(target).has(leak) or (is_new and leak.cause.amount > 0)
    }
  }

  if not is_leak(link.flow, @measure, @required) { return }

  cause = link.cause(name, @measure)
  @into.get_or_insert(link.to, []).push(Leak { node, cause, pair })
}

// Returns the causes of a shortfall at a node, largest first. Features that work as well as the
// table allows come after the others.
internal fn Leaks.causes(self, outlet_node: Size) -> List<Cause> {
  claim @explains(outlet_node, result)

  nodes = graph.reachable([outlet_node], node => {
    @reaching(node).filter_map(leak => leak.node).filter(feeder => not @adequate.has(feeder))
  })

  var causes = nodes.keys()
    .flat_map(node => @reaching(node).map(leak => leak.cause_among(nodes)))
    .sorted_by(cause => (cause.reason == :weak_treatment, -cause.amount, cause.name[..]))
  prove @is_trail(outlet_node, nodes.keys(), causes)

  // The two leaks of a pair may have given the same cause.
  causes.dedup()
  prove @is_trail(outlet_node, nodes.keys(), causes)
  causes
}

fn Leaks.reaching(self, node: Size) -> [Leak] {
  leaks = @into.get(node) else return []
  leaks
}
