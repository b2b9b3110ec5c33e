// SPEC.md's rules, in terms of paths through the network. The claims elsewhere are written with
// these definitions, which are never compiled and call none of the package's code.

part proofs/opening, proofs/reserve, proofs/runs

import ./network { Amount, Edge, EdgeId, Network, NodeId, Operation, Part, Position }

// `edges[i]` runs between `nodes[i]` and `nodes[i + 1]`.
pub spec data Path { nodes: List<NodeId>, edges: List<EdgeId> }

pub spec fn has_node(network: Network, node: NodeId) -> Bool { Int(node) < network.nodes.size }

pub spec fn is_source(network: Network, node: NodeId) -> Bool {
  has_node(network, node) and network.nodes[node].role is :source(_)
}

// Whether the edge runs between the two nodes, and isn't open.
pub spec fn connects(network: Network, id: EdgeId, a: NodeId, b: NodeId) -> Bool {
  edge = network.edges.get(Int(id)) else return false
  edge.position is not :open
    and ((edge.from == a and edge.to == b) or (edge.from == b and edge.to == a))
}

// Whether the path leads from one node to the other over edges that conduct, and uses none twice.
pub spec fn leads(network: Network, path: Path, from: NodeId, to: NodeId) -> Bool {
  path.nodes.size == path.edges.size + 1
    and path.nodes[0] == from
    and path.nodes[path.edges.size] == to
    and (every node in path.nodes { has_node(network, node) })
    and (every i, edge in path.edges { connects(network, edge, path.nodes[i], path.nodes[i + 1]) })
    and every j in 0..path.edges.size {
      every i in 0..j { path.edges[i] != path.edges[j] }
    }
}

pub spec fn reaches(network: Network, from: NodeId, to: NodeId) -> Bool {
  any path: Path { leads(network, path, from, to) }
}

pub spec fn has_no_loop(network: Network) -> Bool {
  every path: Path {
    every node: NodeId {
      if leads(network, path, node, node) { path.edges.size == 0 }
    }
  }
}

pub spec fn keeps_sources_apart(network: Network) -> Bool {
  every path: Path {
    every a: NodeId {
      every b: NodeId {
        if is_source(network, a) and is_source(network, b) and leads(network, path, a, b) { a == b }
      }
    }
  }
}

// From here on a node is given by its position, so that loads can be added up over a range.

// Whether the path leads from a working source to the node.
pub spec fn supplies(network: Network, path: Path, node: Int) -> Bool {
  source = path.nodes.first() else return false
  end = path.nodes.last() else return false
  is_source(network, source)
    and not network.nodes[source].is_faulted
    and Int(end) == node
    and leads(network, path, source, end)
}

pub spec fn has_supply(network: Network, node: Int) -> Bool {
  any path: Path { supplies(network, path, node) }
}

// Whether the node's supply comes by way of this part.
pub spec fn feeds(network: Network, part: Part, node: Int) -> Bool {
  any path: Path { supplies(network, path, node) and passes(path, part) }
}

pub spec fn passes(path: Path, part: Part) -> Bool {
  match part {
    :node(node) => path.nodes.has(node)
    :edge(edge) => path.edges.has(edge)
  }
}

pub spec fn demand(network: Network, node: Int) -> Int {
  if network.nodes.get(node) is some(found) and found.role is :consumer(load, _) { load } else { 0 }
}

// The sum of the loads that the part feeds.
pub spec fn load_on(network: Network, part: Part) -> Int {
  range_list(0, network.nodes.size)
    .sum(node => if feeds(network, part, node) { demand(network, node) } else { 0 })
}

pub spec fn are_exact(network: Network, node_loads: [Amount], edge_loads: [Amount]) -> Bool {
  node_loads.size == network.nodes.size
    and edge_loads.size == network.edges.size
    and (every id: NodeId {
      if has_node(network, id) { node_loads[Int(id)] == load_on(network, :node(id)) }
    })
    and every id: EdgeId {
      if Int(id) < network.edges.size { edge_loads[Int(id)] == load_on(network, :edge(id)) }
    }
}

pub spec fn is_fed_fault(network: Network, part: Part) -> Bool {
  match part {
    :node(id) =>
      network.nodes.get(Int(id)) is some(node) and node.is_faulted and has_supply(network, Int(id))
    :edge(id) => network.edges.get(Int(id)) is some(edge)
      and edge.is_faulted
      and edge.position is not :open
      and has_supply(network, Int(edge.from))
  }
}

// Whether the network has no loop, no joined sources and no fault that's fed.
pub spec fn is_in_order(network: Network) -> Bool {
  has_no_loop(network)
    and keeps_sources_apart(network)
    and every part: Part { not is_fed_fault(network, part) }
}

pub spec fn is_overloaded(network: Network, part: Part) -> Bool {
  match part {
    :node(id) => network.nodes.get(Int(id)) is some(node)
      and node.role is :source(capacity)
      and load_on(network, part) > capacity
    :edge(id) => network.edges.get(Int(id)) is some(edge) and load_on(network, part) > edge.capacity
  }
}

pub spec fn is_unserved(network: Network, id: NodeId) -> Bool {
  network.nodes.get(Int(id)) is some(node)
    and node.role is :consumer(_, _)
    and not has_supply(network, Int(id))
}

// Whether the operation moves one switch, and changes nothing else.
pub spec fn is_step(before: Network, operation: Operation, after: Network) -> Bool {
  match operation {
    :open(id) => moves_switch(before, id, :closed, :open, after)
    :close(id) => moves_switch(before, id, :open, :closed, after)
  }
}

spec fn moves_switch(
  before: Network,
  id: EdgeId,
  from: Position,
  to: Position,
  after: Network,
) -> Bool {
  edge = before.edges.get(Int(id)) else return false
  edge.position == from
    and after.nodes == before.nodes
    and after.reserve == before.reserve
    and after.edges == before.edges.with_item_at(Int(id), Edge { ..edge, position: to })
}

// A fault or an overload that was there before may outlast a step. But no step starts one, none
// adds to an overload, and no switch closes while any fault is fed.
pub spec fn is_safe_step(before: Network, operation: Operation, after: Network) -> Bool {
  is_step(before, operation, after)
    and has_no_loop(after)
    and keeps_sources_apart(after)
    and (every part: Part {
      if is_fed_fault(after, part) { operation is :open(_) and is_fed_fault(before, part) }
    })
    and every part: Part {
      if is_overloaded(after, part) { load_on(after, part) <= load_on(before, part) }
    }
}

// Whether the operations lead from one network to the other, and each of them is safe.
pub spec fn is_safe_run(start: Network, operations: [Operation], end: Network) -> Bool {
  decreases operations.size

  last = operations.last() else return start == end
  any before: Network {
    is_safe_run(start, operations[..operations.size - 1], before)
      and is_safe_step(before, last, end)
  }
}

// The network once each closed switch that `should_open` picks has been opened.
pub spec fn with_opened(network: Network, should_open: fn(Edge) -> Bool) -> Network {
  edges = network.edges.map(edge => {
    if edge.position is :closed and should_open(edge) {
      Edge { ..edge, position: :open }
    } else {
      edge
    }
  })

  Network { ..network, edges }
}

pub spec fn with_switches_open(network: Network) -> Network { with_opened(network, _ => true) }

pub spec fn are_fixed_together(network: Network, a: NodeId, b: NodeId) -> Bool {
  reaches(with_switches_open(network), a, b)
}

// Whether the node is faulted, or has a faulted edge that no switch can part it from.
pub spec fn is_fault_site(network: Network, id: NodeId) -> Bool {
  (network.nodes.get(Int(id)) is some(node) and node.is_faulted) or any edge in network.edges {
    edge.is_faulted and edge.position is :fixed and edge.from == id
  }
}

pub spec fn is_fixed_to_fault(network: Network, id: NodeId) -> Bool {
  any site: NodeId {
    is_fault_site(network, site) and are_fixed_together(network, site, id)
  }
}

// Whether the two are the same, except that some closed switches may have been opened.
pub spec fn only_opens(before: Network, after: Network) -> Bool {
  after.nodes == before.nodes
    and after.edges.size == before.edges.size
    and every at, edge in before.edges {
      after.edges[at] == edge
        or (edge.position is :closed and after.edges[at] == Edge { ..edge, position: :open })
    }
}

// Whether there's no overload that opening some switches could reduce.
pub spec fn is_relieved(network: Network) -> Bool {
  every other: Network {
    every part: Part {
      if only_opens(network, other) and is_overloaded(network, part) {
        load_on(other, part) >= load_on(network, part)
      }
    }
  }
}

// A supply is sound if it outlasts these three rounds of opening switches. The first cuts off each
// fault, with all that's fixed to it.
pub spec fn with_faults_isolated(network: Network) -> Network {
  with_opened(network, edge => {
    edge.is_faulted or is_fixed_to_fault(network, edge.from) or is_fixed_to_fault(network, edge.to)
  })
}

// The second opens each switch that's overloaded, or is fed through a part that is.
pub spec fn with_overloads_shed(network: Network) -> Network {
  with_opened(network, edge => {
    is_beyond_overload(network, Int(edge.from)) or is_beyond_overload(network, Int(edge.to))
  })
}

pub spec fn is_beyond_overload(network: Network, node: Int) -> Bool {
  any part: Part { is_overloaded(network, part) and feeds(network, part, node) }
}

// The third cuts off each edge that's still overloaded, with all that's fixed to it, unless that
// includes its source.
pub spec fn with_overloads_cut_off(network: Network) -> Network {
  with_opened(
    network,
    edge => goes_with_overload(network, edge.from) or goes_with_overload(network, edge.to),
  )
}

pub spec fn goes_with_overload(network: Network, id: NodeId) -> Bool {
  not has_supply(with_switches_open(network), Int(id)) and any site: NodeId {
    is_overload_site(network, site) and are_fixed_together(network, site, id)
  }
}

pub spec fn is_overload_site(network: Network, node: NodeId) -> Bool {
  any id: EdgeId {
    network.edges.get(Int(id)) is some(edge)
      and edge.from == node
      and is_overloaded(network, :edge(id))
  }
}

pub spec fn has_sound_supply(network: Network, node: Int) -> Bool {
  has_supply(with_overloads_cut_off(with_overloads_shed(with_faults_isolated(network))), node)
}

pub spec fn keeps_sound_supply(start: Network, end: Network) -> Bool {
  every id: NodeId {
    not (is_unserved(end, id) and has_sound_supply(start, Int(id)))
  }
}

// Whether the part is joined to the source, by edges that conduct.
pub spec fn is_on_feeder(network: Network, source: NodeId, part: Part) -> Bool {
  match part {
    :node(id) => reaches(network, source, id)
    :edge(id) => network.edges.get(Int(id)) is some(edge)
      and edge.position is not :open
      and reaches(network, source, edge.from)
  }
}

pub spec fn is_healthy_feeder(network: Network, source: NodeId) -> Bool {
  is_source(network, source)
    and (every part: Part {
      not (is_on_feeder(network, source, part) and is_overloaded(network, part))
    })
    and (every id: NodeId {
      not (has_node(network, id) and network.nodes[id].is_faulted and reaches(network, source, id))
    })
    and every edge in network.edges {
      not (edge.is_faulted and edge.position is not :open and reaches(network, source, edge.from))
    }
}

// The plainest case of a sound supply, stated without the three rounds: trouble on one feeder never
// costs a consumer on another its supply.
pub spec fn spares_healthy_feeders(start: Network, end: Network) -> Bool {
  every source: NodeId {
    every id: NodeId {
      if is_healthy_feeder(start, source) and reaches(start, source, id) {
        not is_unserved(end, id)
      }
    }
  }
}

pub spec fn is_manual_switch(edge: Edge) -> Bool { edge.is_manual and edge.position is not :fixed }

pub spec fn moves_only_remote_switches(network: Network, operations: [Operation]) -> Bool {
  every operation in operations {
    match operation {
      :open(id) | :close(id) =>
        not (network.edges.get(Int(id)) is some(edge) and is_manual_switch(edge))
    }
  }
}

// The network for the remote stage. A closed manual switch is a fixed edge, and an open one is out
// of use.
pub spec fn without_crew(network: Network) -> Network {
  edges = network.edges.map(edge => {
    if not is_manual_switch(edge) {
      edge
    } else if edge.position is :closed {
      Edge { ..edge, position: :fixed }
    } else {
      Edge { ..edge, is_faulted: true }
    }
  })

  Network { ..network, edges }
}

pub spec fn only_opens_remotely(before: Network, after: Network) -> Bool {
  only_opens(before, after) and every at, edge in before.edges {
    if edge.is_manual { after.edges[at] == edge }
  }
}

// Whether there's no overload that opening some remote switches could reduce.
pub spec fn is_relieved_remotely(network: Network) -> Bool {
  every other: Network {
    every part: Part {
      if only_opens_remotely(network, other) and is_overloaded(network, part) {
        load_on(other, part) >= load_on(network, part)
      }
    }
  }
}

// Whether the end serves someone whom the pause doesn't, or lessens an overload.
pub spec fn is_worth_a_crew(pause: Network, end: Network) -> Bool {
  (any id: NodeId { is_unserved(pause, id) and not is_unserved(end, id) }) or any part: Part {
    is_overloaded(pause, part) and load_on(end, part) < load_on(pause, part)
  }
}

// Whether the load leaves less than this percentage of the capacity free.
pub spec fn leaves_too_little(load: Int, capacity: Int, percent: Int) -> Bool {
  100 * (capacity - load) < percent * capacity
}

pub spec fn is_into_reserve(network: Network, part: Part) -> Bool {
  match part {
    :node(id) => network.nodes.get(Int(id)) is some(node)
      and node.role is :source(capacity)
      and leaves_too_little(load_on(network, part), capacity, network.reserve)
    :edge(id) => network.edges.get(Int(id)) is some(edge)
      and leaves_too_little(load_on(network, part), edge.capacity, network.reserve)
  }
}

// Whether the node has some load, which the part feeds at the end and didn't feed at the start.
pub spec fn is_new_load(start: Network, end: Network, part: Part, node: Int) -> Bool {
  demand(end, node) > 0 and feeds(end, part, node) and not feeds(start, part, node)
}

pub spec fn keeps_reserve(start: Network, end: Network) -> Bool {
  every part: Part {
    every node in 0..end.nodes.size {
      not (is_new_load(start, end, part, node) and is_into_reserve(end, part))
    }
  }
}

// The same harm in terms of totals alone: no load that has gone up ends in the reserve.
pub spec fn fills_no_reserve(start: Network, end: Network) -> Bool {
  every part: Part {
    if is_into_reserve(end, part) { load_on(end, part) <= load_on(start, part) }
  }
}
