// Shows that the outlets of a catchment get no more than its own areas and features supply. What
// all of its nodes receive is added up twice: once by the node, and once by the link.
part of routing

// What those of the first `count` nodes that are in the catchment have been sent.
spec fn received(
  network: Network,
  passages: [Passage],
  names: [Name],
  count: Int,
  tally: Tally,
) -> Int {
  if count <= 0 { return 0 }
  node = count - 1
  own = if network.is_among(node, names) { delivered(network, passages, node, tally) } else { 0 }
  received(network, passages, names, node, tally) + own
}

// What the areas send to those nodes.
spec fn sent_by_areas(
  network: Network,
  sources: [Source],
  names: [Name],
  count: Int,
  tally: Tally,
) -> Int {
  sources.sum(source => if source.drains_to < count and network.is_among(source.drains_to, names) {
    tally.of_source(source)
  } else {
    0
  })
}

proof fn received_from_areas(network: Network, names: [Name], count: Int, tally: Tally) {
  require count >= 0
  claim received(network, [], names, count, tally)
    == sent_by_areas(network, network.sources, names, count, tally)
  decreases count

  if count > 0 {
    node = count - 1
    received_from_areas(network, names, node, tally)
  }
}

proof fn received_from_last(
  network: Network,
  passages: [Passage],
  names: [Name],
  count: Int,
  tally: Tally,
) {
  require count >= 0, 0 < passages.size <= network.stages.size

  spec last = passages.size - 1
  spec stage = network.stages[last]
  spec has_release = stage.drains_to < count and network.is_among(stage.drains_to, names)
  spec has_overflow = stage.overflows_to < count and network.is_among(stage.overflows_to, names)

  claim received(network, passages, names, count, tally)
    == received(network, passages[..last], names, count, tally)
      + (if has_release { tally.of(passages[last].release) } else { 0 })
      + (if has_overflow { tally.of(passages[last].overflow) } else { 0 })

  decreases count

  if count > 0 {
    received_from_last(network, passages, names, count - 1, tally)
  }
}

// What the areas that are in the catchment add to the tally.
internal spec fn shed(sources: [Source], names: [Name], tally: Tally) -> Int {
  sources.sum(source => if names.has(source.name) { tally.of_source(source) } else { 0 })
}

// What those of the first `count` features that are in the catchment add to the tally.
internal spec fn Routing.gained(
  self,
  network: Network,
  names: [Name],
  count: Int,
  tally: Tally,
) -> Int {
  if count <= 0 { return 0 }
  passage = @passages.get(count - 1) else return 0
  own = if network.is_among(count - 1, names) { tally.gain_at(passage) } else { 0 }
  @gained(network, names, count - 1, tally) + own
}

// What leaves by those of the first `count` outlets that are in the catchment.
internal spec fn Routing.discharged(
  self,
  network: Network,
  names: [Name],
  count: Int,
  tally: Tally,
) -> Int {
  if count <= 0 { return 0 }
  flow = @discharges.get(count - 1) else return 0
  own = if network.is_among(network.stages.size + count - 1, names) { tally.of(flow) } else { 0 }
  @discharged(network, names, count - 1, tally) + own
}

// The first `count` features send the catchment no more than those that are in it had to send.
proof fn received_is_limited(
  routing: Routing,
  network: Network,
  names: [Name],
  count: Int,
  tally: Tally,
) {
  require routing.follows(network), network.is_catchment(names), 0 <= count <= routing.passages.size

  spec nodes = network.stages.size + network.outlets.size

  claim received(network, routing.passages[..count], names, nodes, tally)
    <= received(network, [], names, nodes, tally)
      + received(network, routing.passages, names, count, tally)
      + routing.gained(network, names, count, tally)

  decreases count

  if count > 0 {
    received_is_limited(routing, network, names, count - 1, tally)
    received_from_last(network, routing.passages[..count], names, nodes, tally)
  }
}

internal proof fn discharge_is_limited(
  routing: Routing,
  network: Network,
  names: [Name],
  tally: Tally,
) {
  require routing.follows(network), network.is_catchment(names)
  claim routing.discharged(network, names, network.outlets.size, tally)
    <= shed(network.sources, names, tally)
      + routing.gained(network, names, network.stages.size, tally)

  stages = network.stages.size
  nodes = stages + network.outlets.size
  received_is_limited(routing, network, names, stages, tally)
  received_from_areas(network, names, nodes, tally)
  prove every count in 0..network.outlets.size + 1 {
    received(network, routing.passages, names, stages + count, tally)
      == received(network, routing.passages, names, stages, tally)
        + routing.discharged(network, names, count, tally)
  }
}
