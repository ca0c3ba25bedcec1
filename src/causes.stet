// Explains a shortfall. A leak is a flow that would miss the requirement if it were judged by
// itself. An outlet can only fall short if a leak reaches it, so its causes are found by following
// leaks upstream, as far as a feature that makes up for the faults above it.
pub module

part proofs/causes

import graph
import ./amounts { Amount, Load, Measure, Percent, left_after }
import ./names { Name }
import ./network { Network, Stage }
import ./rating { Rating }
import ./routing { Flow, Passage, Routing, Tally, delivered, runoff_to, sent }
import ./standards { Rates }
import ./treatment { Treatment }

pub type Reason =
  | untreated_area  // It drains straight to the outlet.
  | failed_siting
  | undersized
  | weak_treatment  // The city's table credits this kind with too little, whatever its size.

// `amount` is the liters or milligrams that the area or feature lets through for this reason. A
// later feature may catch some of that.
pub data Cause { name: Name, reason: Reason, amount: Amount }

// An untreated area lets all of its runoff through.
pub spec fn Cause.fits_area(self, runoff: Load, measure: Measure) -> Bool {
  @reason == :untreated_area and @amount == runoff.amount(measure)
}

// The reason agrees with the feature's siting, and the amount is just what it lets through that
// way. A badly sited feature may answer for either link or both, and a kind that can't reduce the
// measure at all for its overflow too.
pub spec fn Cause.fits_feature(
  self,
  rating: Rating,
  treatment: Treatment,
  measure: Measure,
) -> Bool {
  opaque

  released = treatment.released.amount(measure)
  bypassed = treatment.bypassed.amount(measure)
  is_useless = rating.rates.retention_percent == 0
    and (measure == :water or rating.rates.sediment_removal_percent == 0)
  match @reason {
    :untreated_area => false
    :failed_siting => not rating.violations.is_empty()
      and (@amount == bypassed or @amount == released or @amount == released + bypassed)
    :undersized => rating.violations.is_empty() and @amount == bypassed
    :weak_treatment => (rating.violations.is_empty() and @amount == released)
      or (is_useless and @amount == released + bypassed)
  }
}

// What a feature lets through to one node, and why.
type Leak { to: Size, reason: Reason, amount: Amount }

// A feature, with a leak for each of its links that has one.
type Culprit { name: Name, leaks: List<Leak> }
  claim @leaks.size <= 2

// Returns a cause for each leak that goes to a node on the trail, unless that node makes up for it.
// A badly sited feature is named only once, so if both leaks count, they're one cause with their
// sum.
fn Culprit.causes(self, trail: Set<Size>, adequate: Set<Size>) -> List<Cause> {
  claim every cause in result { @gives(cause) }
  claim every leak in @leaks {
    if trail.has(leak.to) and not adequate.has(leak.to) { not result.is_empty() }
  }

  blamed = @leaks.filter(leak => trail.has(leak.to) and not adequate.has(leak.to))
  if blamed is [release, overflow] and release.reason == :failed_siting {
    return [Cause { name: @name, reason: :failed_siting, amount: release.amount + overflow.amount }]
  }

  blamed.map(leak => Cause { name: @name, reason: leak.reason, amount: leak.amount })
}

// The leaks of water, or else of sediment, in a network.
internal type Leaks {
  pub readonly measure: Measure,
  pub readonly required: Percent,
  // The areas that leak straight into each outlet.
  untreated: Map<Size, List<Cause>>,
  // Each feature, by its node.
  culprits: List<Culprit>,
  // For each node, the features that leak into it.
  feeders: List<List<Size>>,
  // Leaks aren't followed upstream past these features.
  adequate: Set<Size>,
}
  claim @culprits.size <= @feeders.size and lists_feeders(@feeders, @culprits)
  claim every node in @adequate { node < @culprits.size }

internal fn Leaks.find(
  network: Network,
  passages: [Passage],
  measure: Measure,
  required: Percent,
) -> Leaks {
  proved require passages.size == network.stages.size
  proved require every node, passage in passages { passage.is_right(network.stages[node].rating) }
  claim result.measure == measure and result.required == required
  claim result.is_complete(network, passages)
  claim result.is_sound(network, passages)

  culprits = List.filled_by(
    passages.size,
    node => culprit(network.stages[node], passages[node], measure, required),
  )
  Leaks {
    measure,
    required,
    untreated: untreated_areas(network, measure, required),
    feeders: feeders(culprits, network.node_count()),
    culprits,
    adequate: adequate_features(network, passages, measure, required),
  }
}

fn untreated_areas(
  network: Network,
  measure: Measure,
  required: Percent,
) -> Map<Size, List<Cause>> {
  claim every outlet: Size {
    every cause in causes_at(result, outlet) {
      cause.amount > 0 and cause.is_area_at(outlet, network, measure)
    }
  }

  claim every source in network.sources {
    source.drains_to < network.stages.size
      or is_tight(Flow { load: source.runoff }, measure, required)
      or not causes_at(result, source.drains_to).is_empty()
  }

  var found = Map<Size, List<Cause>>()
  for source in network.sources {
    // Once an area drains to a feature, that feature answers for it.
    if source.drains_to < network.stages.size { continue }
    if not is_leak(Flow { load: source.runoff }, measure, required) { continue }

    cause = Cause {
      name: source.name,
      reason: :untreated_area,
      amount: source.runoff.amount(measure),
    }

    found.get_or_insert(source.drains_to, []).push(cause)
  }

  found
}

fn feeders(culprits: [Culprit], node_count: Size) -> List<List<Size>> {
  claim result.size == node_count and lists_feeders(result, culprits)

  var found = List.filled(node_count, List<Size>())
  for node, each in culprits {
    for leak in each.leaks { found[leak.to].push(node) }
  }

  found
}

fn is_leak(flow: Flow, measure: Measure, required: Percent) -> Bool {
  flow.load.amount(measure) > left_after(flow.runoff().amount(measure), required)
}

// Returns the features that make up for any fault above them, though their overflow may be a leak.
// What leaves such a feature meets the requirement as a whole, and all comes together again.
fn adequate_features(
  network: Network,
  passages: [Passage],
  measure: Measure,
  required: Percent,
) -> Set<Size> {
  claim every node in result { node < network.stages.size }

  // For each node, the last one that all of its water passes through.
  var ends = List.filled_by(network.node_count(), node => node)
  var adequate = Set<Size>()
  for node, stage in reverse network.stages {
    Passage { release, overflow, .. } = passages[node]
    release_end = ends[stage.drains_to]
    overflow_end = ends[stage.overflows_to]
    is_divided = release != Flow {} and overflow != Flow {} and release_end != overflow_end
    if is_divided { continue }

    ends[node] = if overflow == Flow {} { release_end } else { overflow_end }
    if not is_leak(release.plus(overflow), measure, required) { adequate.add(node) }
  }

  adequate
}

// A flow on its way to a node, with what's at fault if it's a leak.
type Link { to: Size, flow: Flow, reason: Reason }

fn Link.leak(self, measure: Measure, required: Percent) -> Leak? {
  claim (result is none) == is_tight(@flow, measure, required)

  if not is_leak(@flow, measure, required) { return none }
  Leak { to: @to, reason: @reason, amount: @flow.load.amount(measure) }
}

fn culprit(stage: Stage, passage: Passage, measure: Measure, required: Percent) -> Culprit {
  proved require passage.is_right(stage.rating)
  claim result.is_real(stage, passage, measure)
  claim every target: Size {
    result.leaks_to(target) or sends_no_leak(stage, passage, target, measure, required)
  }

  links = links_from(stage, passage, measure)
  leaks = links.filter_map(link => link.leak(measure, required))
  prove every link in links {
    is_tight(link.flow, measure, required) or any leak in leaks { leak.to == link.to }
  }

  Culprit { name: stage.name, leaks }
}

fn links_from(stage: Stage, passage: Passage, measure: Measure) -> List<Link> {
  release = Link { to: stage.drains_to, flow: passage.release, reason: :weak_treatment }
  overflow = Link { to: stage.overflows_to, flow: passage.overflow, reason: :undersized }

  // Enlarging or moving a pond that retains nothing wouldn't save any water, so its size and its
  // site aren't blamed for that, unless they send the water another way.
  if stage.overflows_to == stage.drains_to and not reduces(stage.rating.rates, measure) {
    return [Link { ..release, flow: passage.release.plus(passage.overflow) }]
  }

  if stage.rating.violations.is_empty() { return [release, overflow] }
  [Link { ..release, reason: :failed_siting }, Link { ..overflow, reason: :failed_siting }]
}

fn reduces(rates: Rates, measure: Measure) -> Bool {
  // Retaining water removes its sediment too.
  rates.retention_percent > 0 or rates.percent(measure) > 0
}

// Returns the causes of a shortfall at a node, largest first. Features that work as well as the
// table allows come after the others.
internal fn Leaks.causes(self, outlet_node: Size) -> List<Cause> {
  claim @explains(outlet_node, result)

  trail = @trail(outlet_node)
  var causes = @causes_along(trail) + causes_at(@untreated, outlet_node)
  causes.sort_by(cause => (cause.reason == :weak_treatment, -cause.amount, cause.name[..]))
  causes
}

// Returns the outlet, and each feature that leaks into it by a way that's followed.
fn Leaks.trail(self, outlet: Size) -> Set<Size> {
  require outlet < @feeders.size
  claim result.has(outlet) and @leads_to(outlet, result.keys())
  claim every node, feature in @culprits {
    if outlet >= @culprits.size and feature.leaks_to(outlet) { result.has(node) }
  }

  graph.reachable([outlet], node => @followed_from(node))
}

fn Leaks.followed_from(self, node: Size) -> List<Size> {
  claim every feeder in result { feeder < @culprits.size and @culprits[feeder].leaks_to(node) }
  claim every feeder, feature in @culprits {
    if node >= @culprits.size and feature.leaks_to(node) { result.has(feeder) }
  }

  if @adequate.has(node) { [] } else { @feeders[node] }
}

fn Leaks.causes_along(self, trail: Set<Size>) -> List<Cause> {
  claim every cause in result { @is_given_by(trail.keys(), cause) }
  claim every node, feature in @culprits {
    every leak in feature.leaks {
      if trail.has(node) and trail.has(leak.to) and leak.to >= @culprits.size {
        not result.is_empty()
      }
    }
  }

  trail.keys().flat_map(node => {
    feature = @culprits.get(node) else return []
    feature.causes(trail, @adequate)
  })
}

fn causes_at(untreated: Map<Size, List<Cause>>, outlet: Size) -> [Cause] {
  causes = untreated.get(outlet) else return []
  causes
}
