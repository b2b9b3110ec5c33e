import ./tests/model
import ./tests/samples

test "an edge carries the loads beyond it, and nothing once its source is lost" {
  var network = Network {}
  north = network.add_source("north", capacity: 99)
  mill = network.add_consumer("mill", load: 10)
  farm = network.add_consumer("farm", load: 3)
  barn = network.add_consumer("barn", load: 1)
  network.add_edge("trunk", north, mill, capacity: 99, position: :closed)
  network.add_edge("lane", farm, mill, capacity: 99, position: :fixed)
  network.add_edge("yard", farm, barn, capacity: 99, position: :open)
  expect Flow.of(network, network.wiring()).edge_loads.items == [13, 3, 0]

  network.nodes[north].is_faulted = true
  expect Flow.of(network, network.wiring()).edge_loads.items == [0, 0, 0]
}

test "the flow agrees with the plain model" (seed: u32) {
  network = samples.any_network(seed)
  flow = Flow.of(network, network.wiring()) catch problem {
    expect match problem {
      :loop_through(_) => model.has_loop(network)
      :joined_sources(_, _) => model.joins_sources(network)
      else => false
    }

    return
  }

  expect not model.has_loop(network) and not model.joins_sources(network)
  expect flow.is_live.items == model.live_nodes(network)
  expect flow.edge_loads.items == model.edge_loads(network)
  for at, load in model.source_loads(network) {
    if network.nodes[at].role is :source(_) { expect flow.node_loads.items[at] == load }
  }
}
