// Works out what has supply, and what each edge and source carries.

import ./network { Amount, EdgeId, Network, NodeId, Wiring }
import ./problem { Problem }
import ./trees { Trees }

pub data Flow {
  trees: Trees,
  // Whether the node has a path to a working source.
  is_live: SideTable<NodeId, Bool>,
  // The load that's fed at or through the node. For a source, that's all that it supplies.
  node_loads: SideTable<NodeId, Amount>,
  edge_loads: SideTable<EdgeId, Amount>,
}

pub fn Flow.of(network: Network, wiring: Wiring) -> Flow fails Problem {
  proved require network.is_wired_by(wiring)

  trees = Trees.of(network, wiring)
  is_live = SideTable<NodeId, Bool>.filled_by(
    trees.places.items,
    place => network.nodes[place.root].is_working_source(),
  )
  node_loads = add_up(trees, own_loads(network, is_live))
  edge_loads = loads_on_links(network, trees, node_loads)
  Flow { trees, is_live, node_loads, edge_loads }
}

fn own_loads(network: Network, is_live: SideTable<NodeId, Bool>) -> SideTable<NodeId, Amount> {
  var loads = SideTable<NodeId, Amount>.filled(network.nodes, 0)
  for id: NodeId, node in network.nodes {
    if is_live[id] { loads[id] = node.load() }
  }

  loads
}

// Adds each node's load to all the nodes above it.
fn add_up(trees: Trees, own: SideTable<NodeId, Amount>) -> SideTable<NodeId, Amount> {
  var loads = copy own
  for rank in reverse 0..trees.order.size {
    node = trees.order[rank]
    if trees.places[node].link is some(link) { loads[link.parent] += loads[node] }
  }

  loads
}

fn loads_on_links(
  network: Network,
  trees: Trees,
  node_loads: SideTable<NodeId, Amount>,
) -> SideTable<EdgeId, Amount> {
  var loads = SideTable<EdgeId, Amount>.filled(network.edges, 0)
  for id: EdgeId, edge in network.edges {
    if trees.hangs_by(edge.from, id) {
      loads[id] = node_loads[edge.from]
    } else if trees.hangs_by(edge.to, id) {
      loads[id] = node_loads[edge.to]
    }
  }

  loads
}
