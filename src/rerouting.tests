import ./samples { city, paved, plan_of, sited }
import ./sketches { Sketch }

fn check_changes(take network: Network, changes: [(Size, Int)]) {
  var flows = Flows.of(network)
  for (node, storage_liters) in changes {
    network.stages[node].rating.storage_liters = storage_liters
    flows.rerate(flows.reach(node), network.stages[node].rating)

    routing = route(network)
    expect flows.passages == routing.passages
    expect flows.arrivals[network.stages.size..] == routing.discharges
  }
}

test "after any changes, the flows are those of routing the whole network again" (
  sketch: Sketch,
  changes: List<(u8, u16)>,
) {
  network = Network.of(sketch.plan(), sketch.standards())
  if network.stages.is_empty() { return }
  check_changes(
    network,
    changes.map(((node, liters)) => (Size(node % network.stages.size), Int(liters))),
  )
}

test "the most sediment that can be counted can move from one link to the other" {
  plan = plan_of(
    [paved("lot", 9_223_372_036_854_775, "a")],
    [sited("a", "vault", 1, "creek", "b"), sited("b", "vault", 1, "creek")],
  )

  check_changes(Network.of(plan, city()), [(0, Int.max_value()), (0, 1)])
}
