import ./tests/model
import ./tests/samples

test "a node's area has just the nodes that it feeds" (seed: u32) {
  network = samples.radial_network(seed, max_nodes: 20)
  wiring = network.wiring()
  flow = Flow.of(network, wiring)
  (areas, is_live) = (Areas.of(network, wiring, flow), model.live_nodes(network))
  for top: NodeId, _ in network.nodes {
    is_spared = if flow.trees.places[top].link is some(link) {
      model.live_nodes(network, without: Int(link.edge))
    } else {
      model.reach(network, Int(top)).map(is_reached => not is_reached)
    }

    for at, number in areas.numbers.items {
      expect areas.nodes[top].has(number) == (is_live[at] and not is_spared[at])
    }
  }
}
