// Small random networks, with tight capacities so that the limits matter.

import random
import switching { Edge, Network, NodeId }

// A network that runs as separate trees, with ties between them. It may have faults, overloads,
// and parts with no supply.
pub fn radial_network(seed: Int, max_nodes: Int = 12) -> Network {
  var rng = random.new(seed), network = Network {}
  size = rng.between(2, max_nodes)
  sources = min(rng.between(1, 3), size)
  for at in 0..size {
    if at < sources {
      network.add_source("s{at}", capacity: rng.between(0, 4 * size))
      continue
    }

    node = if rng.chance(0.25) {
      network.add_junction("j{at}")
    } else {
      network.add_consumer("c{at}", load: rng.between(0, 6), priority: rng.between(-1, 1))
    }

    add_edge(edit network, edit rng, NodeId(rng.below(at)), node)
    network.edges[network.edges.size - 1].position = match rng.below(10) {
      0 => :open
      1 | 2 => :fixed
      else => :closed
    }
  }

  for _ in 0..rng.between(0, size / 2) {
    (from, to) = (NodeId(rng.below(size)), NodeId(rng.below(size)))
    add_edge(edit network, edit rng, from, to)
  }

  for edit node in network.nodes { node.is_faulted = rng.chance(0.05) }
  for edit edge in network.edges { edge.is_faulted = rng.chance(0.08) }
  shuffled(network, edit rng)
}

// The same, with some ties closed, so that it may have loops and joined sources.
pub fn any_network(seed: Int) -> Network {
  var rng = random.stream(seed, 1), network = radial_network(seed)
  for edit edge in network.edges {
    if edge.position == :open and rng.chance(0.2) { edge.position = :closed }
  }

  network
}

fn add_edge(edit network: Network, edit rng: random.Rng, from: NodeId, to: NodeId) {
  capacity = rng.between(0, 24)
  network.add_edge("e{network.edges.size}", from, to, capacity, position: :open)
}

// Nothing may depend on sources coming first, or on edges pointing away from them.
fn shuffled(network: Network, edit rng: random.Rng) -> Network {
  var moved_to = List.filled_by(network.nodes.size, at => NodeId(at)), result = copy network
  rng.shuffle(edit moved_to)
  for at, node in network.nodes { result.nodes[moved_to[at]] = node }
  for edit edge in result.edges {
    (from, to) = (moved_to[Int(edge.from)], moved_to[Int(edge.to)])
    edge = if rng.chance(0.5) {
      Edge { ..edge, from, to }
    } else {
      Edge { ..edge, from: to, to: from }
    }
  }

  rng.shuffle(edit result.edges)
  result
}
