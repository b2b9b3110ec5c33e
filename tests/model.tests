// A slow, plain version of SPEC.md's rules. It reads a network's fields, and calls none of the
// package's code.

import switching { Network, Operation }

// Marks the nodes that conducting edges connect to `start`, leaving out the edge `without`.
fn reach(network: Network, start: Int, without: Int? = none) -> List<Bool> {
  var is_reached = List.filled(network.nodes.size, false), is_growing = true
  is_reached[start] = true
  while is_growing {
    is_growing = false
    for at, edge in network.edges {
      (from, to) = (Int(edge.from), Int(edge.to))
      if edge.position != :open and at != without and is_reached[from] != is_reached[to] {
        is_reached[from] = true
        is_reached[to] = true
        is_growing = true
      }
    }
  }

  is_reached
}

pub fn has_loop(network: Network) -> Bool {
  for at, edge in network.edges {
    if edge.position != :open and reach(network, Int(edge.from), at)[Int(edge.to)] { return true }
  }

  false
}

pub fn joins_sources(network: Network) -> Bool {
  for at, node in network.nodes {
    if node.role is not :source(_) { continue }
    for other, is_reached in reach(network, at) {
      if is_reached and other != at and network.nodes[other].role is :source(_) { return true }
    }
  }

  false
}

pub fn live_nodes(network: Network, without: Int? = none) -> List<Bool> {
  var is_live = List.filled(network.nodes.size, false)
  for at, node in network.nodes {
    if node.role is not :source(_) or node.is_faulted { continue }
    for other, is_reached in reach(network, at, without) {
      if is_reached { is_live[other] = true }
    }
  }

  is_live
}

fn total_load(network: Network, is_counted: [Bool]) -> Int {
  var total = 0
  for at, node in network.nodes {
    if is_counted[at] and node.role is :consumer(load, _) { total += load }
  }

  total
}

// An edge feeds the consumers who would lose their supply without it.
pub fn edge_loads(network: Network) -> List<Int> {
  served = total_load(network, live_nodes(network))
  List.filled_by(network.edges.size, at => served - total_load(network, live_nodes(network, at)))
}

// What each node supplies, which is 0 for all but the working sources.
pub fn source_loads(network: Network) -> List<Int> {
  List.filled_by(network.nodes.size, at => {
    node = network.nodes[at]
    if node.role is :source(_) and not node.is_faulted {
      total_load(network, reach(network, at))
    } else {
      0
    }
  })
}

// Whether each node, and then each edge, is faulted and fed.
pub fn fed_faults(network: Network) -> List<Bool> {
  is_live = live_nodes(network)
  nodes = List.filled_by(is_live.size, at => network.nodes[at].is_faulted and is_live[at])
  nodes + network.edges.map(
    edge => edge.is_faulted and edge.position != :open and is_live[Int(edge.to)]
  )
}

// How far each node, and then each edge, is beyond its capacity.
pub fn excesses(network: Network) -> List<Int> {
  var result = List<Int>()
  for at, load in source_loads(network) {
    result.push(
      if network.nodes[at].role is :source(capacity) { max(load - capacity, 0) } else { 0 }
    )
  }

  for at, load in edge_loads(network) { result.push(max(load - network.edges[at].capacity, 0)) }
  result
}

pub fn unserved(network: Network) -> List<Int> {
  var result = List<Int>()
  for at, is_live in live_nodes(network) {
    if not is_live and network.nodes[at].role is :consumer(_, _) { result.push(at) }
  }

  result
}

// Returns the network after a step, or none if the step can't be taken or isn't safe.
pub fn after_step(before: Network, operation: Operation) -> Network? {
  var after = copy before
  match operation {
    :open(edge) if before.edges[edge].position == :closed => after.edges[edge].position = :open
    :close(edge) if before.edges[edge].position == :open => after.edges[edge].position = :closed
    else => return none
  }

  if has_loop(after) or joins_sources(after) { return none }
  if operation is :close(_) and fed_faults(after).has(true) { return none }
  earlier = excesses(before)
  for at, excess in excesses(after) {
    if excess > earlier[at] { return none }
  }

  after
}

// Whether a working source would still feed a fault with every switch open.
pub fn has_inseparable_fault(network: Network) -> Bool {
  var opened = copy network
  for edit edge in opened.edges {
    if edge.position == :closed { edge.position = :open }
  }

  fed_faults(opened).has(true)
}
