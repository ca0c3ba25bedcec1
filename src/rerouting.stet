// Keeps a network's flows up to date as its features are resized. The flows are those that `route`
// would give, but a change costs only the work downstream of it.
import graph
import ./network { Network, Stage }
import ./rating { Rating }
import ./routing { Flow, Passage, collect_runoff, pass_through, route, send }

internal type Flows {
  pub readonly stages: List<Stage>,
  // What reaches each node.
  pub readonly arrivals: List<Flow>,
  passages: List<Passage>,
}

// A feature's node, and the nodes of the features and outlets below it, from upstream down.
internal type Reach { node: Size, stages: List<Size>, pub readonly outlets: List<Size> }

internal fn Flows.of(network: Network) -> Flows {
  var flows = Flows {
    stages: network.stages,
    arrivals: collect_runoff(network),
    passages: route(network).passages,
  }

  for node in 0..network.stages.size { flows.send_from(node) }
  flows
}

internal fn Flows.reach(self, node: Size) -> Reach {
  below = graph.reachable([node], upper => {
    stage = @stages.get(upper) else return []
    [stage.drains_to, stage.overflows_to]
  })

  var stages = below.keys().sorted()
  outlets = stages.split_off(stages.partition_point(each => each < @stages.size))
  Reach { node, stages, outlets }
}

// Gives a new rating to the feature at the top of the reach.
internal fn Flows.rerate(edit self, reach: Reach, take rating: Rating) {
  // All the old flows are taken out first. If some water were counted twice, a sum could overflow.
  for node in reach.stages { @withdraw_from(node) }

  @stages[reach.node].rating = rating
  for node in reach.stages {
    @passages[node] = pass_through(@arrivals[node], @stages[node].rating)
    @send_from(node)
  }
}

fn Flows.send_from(edit self, node: Size) {
  send(edit @arrivals, @stages[node].drains_to, @passages[node].release)
  send(edit @arrivals, @stages[node].overflows_to, @passages[node].overflow)
}

fn Flows.withdraw_from(edit self, node: Size) {
  withdraw(edit @arrivals[@stages[node].drains_to], @passages[node].release)
  withdraw(edit @arrivals[@stages[node].overflows_to], @passages[node].overflow)
}

fn withdraw(edit arrival: Flow, part: Flow) {
  arrival = Flow { load: arrival.load.minus(part.load), credit: arrival.credit.minus(part.credit) }
}
