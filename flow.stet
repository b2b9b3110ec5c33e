// Works out what has supply, and what each edge and source carries.

part proofs/sums

import ./network { Amount, EdgeId, Network, NodeId, Part, Wiring }
import ./problem { Problem }
import ./reasons
import ./rules
import ./trees { Trees, nothing_is_under_no_node, supply_follows_the_trees }

pub data Flow {
  trees: Trees,
  // Whether the node has a path to a working source.
  is_live: SideTable<NodeId, Bool>,
  // The load that's fed at or through the node. For a source, that's all that it supplies.
  node_loads: SideTable<NodeId, Amount>,
  edge_loads: SideTable<EdgeId, Amount>,
}

pub fn Flow.of(network: Network, wiring: Wiring) -> Flow fails Problem {
  proved require network.is_wired_by(wiring)
  claim if succeeds {
    rules.has_no_loop(network) and rules.keeps_sources_apart(network)
  }

  claim if succeeds { result.describes(network) and result.trees.span(network) }
  claim if fails problem {
    problem is :loop_through(_) | :joined_sources(_, _) and reasons.is_malformed(network, problem)
  }

  trees = Trees.of(network, wiring)
  is_live = SideTable<NodeId, Bool>.filled_by(
    trees.places.items,
    place => network.nodes[place.root].is_working_source(),
  )
  own = own_loads(network, is_live)
  node_loads = add_up(network, trees, own)
  edge_loads = loads_on_links(network, trees, node_loads)
  flow = Flow { trees, is_live, node_loads, edge_loads }
  proof loads_are_exact(network, flow, own)
  flow
}

// The same for a network that's known to have no loop or joined sources. Opening switches in such a
// network leaves it so.
pub fn Flow.of_well_formed(network: Network, wiring: Wiring) -> Flow {
  proved require network.is_wired_by(wiring)
  claim result.describes(network) and result.trees.span(network)

  Flow.of(network, wiring) catch _ { panic("the network has no loop or joined sources") }
}

pub fn Flow.load_on(self, part: Part) -> Amount {
  match part {
    :node(node) => @node_loads[node]
    :edge(edge) => @edge_loads[edge]
  }
}

pub fn Flow.fed_faults(self, network: Network) -> List<Part> {
  proved require @describes(network)
  claim every part: Part { result.has(part) == rules.is_fed_fault(network, part) }

  var faults = List<Part>()
  for id: NodeId, node in network.nodes {
    if node.is_faulted and @is_live[id] { faults.push(:node(id)) }
  }

  for id: EdgeId, edge in network.edges {
    if edge.is_faulted and edge.conducts() and @is_live[edge.from] { faults.push(:edge(id)) }
  }

  faults
}

pub fn Flow.overloads(self, network: Network) -> List<Part> {
  proved require @describes(network)
  claim every part: Part { result.has(part) == rules.is_overloaded(network, part) }

  var parts = List<Part>()
  for id: NodeId, node in network.nodes {
    if node.role is :source(capacity) and @node_loads[id] > capacity { parts.push(:node(id)) }
  }

  for id: EdgeId, edge in network.edges {
    if @edge_loads[id] > edge.capacity { parts.push(:edge(id)) }
  }

  parts
}

pub fn Flow.unserved(self, network: Network) -> List<NodeId> {
  proved require @describes(network)
  claim every node: NodeId { result.has(node) == rules.is_unserved(network, node) }

  var consumers = List<NodeId>()
  for id: NodeId, node in network.nodes {
    if node.role is :consumer(_, _) and not @is_live[id] { consumers.push(id) }
  }

  consumers
}

// Whether each figure is the one that the rules define.
pub spec fn Flow.describes(self, network: Network) -> Bool {
  @is_live.items.size == network.nodes.size
    and (every node, is_live in @is_live.items { is_live == rules.has_supply(network, node) })
    and rules.are_exact(network, @node_loads.items, @edge_loads.items)
}

fn own_loads(network: Network, is_live: SideTable<NodeId, Bool>) -> SideTable<NodeId, Amount> {
  claim result.items.size == network.nodes.size
  claim if is_live.items.size == network.nodes.size {
    every node, load in result.items {
      load == if is_live.items[node] { rules.demand(network, node) } else { 0 }
    }
  }

  var loads = SideTable<NodeId, Amount>.filled(network.nodes, 0)
  for id: NodeId, node in network.nodes {
    if is_live[id] { loads[id] = node.load() }
  }

  loads
}

// Adds each node's load to all the nodes above it.
fn add_up(
  network: Network,
  trees: Trees,
  own: SideTable<NodeId, Amount>,
) -> SideTable<NodeId, Amount> {
  proved require trees.span(network), own.items.size == network.nodes.size
  claim result.items.size == own.items.size
  claim every top, load in result.items {
    load == total_under(trees, own.items, top, 0, own.items.size)
  }

  var loads = copy own
  prove every top, load in loads.items {
    load == total_under(trees, own.items, top, trees.order.size, own.items.size)
  } by {
    totals_start_alone(network, trees, own.items, top, own.items.size)
  }

  for rank in reverse 0..trees.order.size {
    invariant every top, load in loads.items {
      load == total_under(trees, own.items, top, rank, own.items.size)
    }

    node = trees.order[rank]
    prove every top in 0..own.items.size {
      total_under(trees, own.items, top, rank, own.items.size)
        == total_under(trees, own.items, top, rank + 1, own.items.size)
          + if is_parent(trees, top, node) {
            total_under(trees, own.items, Int(node), rank + 1, own.items.size)
          } else {
            0
          }
    } by {
      one_more_link_adds(network, trees, own.items, top, rank, own.items.size)
    }

    if trees.places[node].link is some(link) { loads[link.parent] += loads[node] }
  }

  loads
}

fn loads_on_links(
  network: Network,
  trees: Trees,
  node_loads: SideTable<NodeId, Amount>,
) -> SideTable<EdgeId, Amount> {
  claim result.items.size == network.edges.size
  claim every at, load in result.items { load == load_below(network, trees, node_loads.items, at) }

  var loads = SideTable<EdgeId, Amount>.filled(network.edges, 0)
  for id: EdgeId, edge in network.edges {
    if trees.hangs_by(edge.from, id) {
      loads[id] = node_loads[edge.from]
    } else if trees.hangs_by(edge.to, id) {
      loads[id] = node_loads[edge.to]
    }
  }

  loads
}
