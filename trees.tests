fn trees_of(network: Network) -> Trees { Trees.of(network, network.wiring()) }

test "each tree is rooted at its source, wherever that was listed" {
  var network = Network {}
  farm = network.add_consumer("farm", load: 1)
  pole = network.add_junction("pole")
  north = network.add_source("north", capacity: 9)
  barn = network.add_consumer("barn", load: 1)
  spur = network.add_edge("spur", farm, pole, capacity: 9, position: :fixed)
  network.add_edge("trunk", north, pole, capacity: 9, position: :closed)
  network.add_edge("tie", farm, barn, capacity: 9, position: :open)

  trees = trees_of(network)
  expect trees.order == [north, pole, farm, barn]
  expect trees.places[farm]
    == Place { root: north, link: Link { edge: spur, parent: pole }, rank: 2 }
  expect trees.places[barn] == Place { root: barn, link: none, rank: 3 }
}

test "two edges between the same nodes are a loop, even with no supply" {
  var network = Network {}
  a = network.add_junction("a")
  b = network.add_junction("b")
  network.add_edge("first", a, b, capacity: 9, position: :fixed)
  second = network.add_edge("second", b, a, capacity: 9, position: :closed)
  expect trees_of(network) fails :loop_through(second)
}

test "an edge from a node to itself is a loop unless it's open" {
  var network = Network {}
  a = network.add_source("a", capacity: 9)
  ring = network.add_edge("ring", a, a, capacity: 9, position: :closed)
  expect trees_of(network) fails :loop_through(ring)
  network.edges[ring].position = :open
  expect trees_of(network) succeeds
}

test "two sources in one tree are refused, even if one is faulted" {
  var network = Network {}
  north = network.add_source("north", capacity: 9)
  south = network.add_source("south", capacity: 9)
  network.add_edge("tie", south, north, capacity: 9, position: :closed)
  network.nodes[south].is_faulted = each(false, true)
  expect trees_of(network) fails :joined_sources(north, south)
}

test "an edge to a node of some other network is refused" {
  var network = Network {}
  a = network.add_junction("a")
  stray = network.add_edge("stray", a, NodeId(1), capacity: 9, position: :open)
  expect trees_of(network) fails :unknown_node(stray)
}

test "loads may add up to the largest Int, and no more" {
  var network = Network {}
  network.add_consumer("smelter", load: Int.max_value())
  expect trees_of(network) succeeds
  network.add_consumer("lamp", load: 1)
  expect trees_of(network) fails :total_load_too_large
}
