// A slow, plain version of SPEC.md's rules. It reads a network's fields, and calls none of the
// package's code.

import switching { Network, Operation }

// Marks the nodes that conducting edges connect to `start`, leaving out the edge `without`.
pub fn reach(network: Network, start: Int, without: Int? = none) -> List<Bool> {
  var is_reached = List.filled(network.nodes.size, false), is_growing = true
  is_reached[start] = true
  while is_growing {
    is_growing = false
    for at, edge in network.edges {
      (from, to) = (Int(edge.from), Int(edge.to))
      if edge.position != :open and at != without and is_reached[from] != is_reached[to] {
        is_reached[from] = true
        is_reached[to] = true
        is_growing = true
      }
    }
  }

  is_reached
}

pub fn has_loop(network: Network) -> Bool {
  for at, edge in network.edges {
    if edge.position != :open and reach(network, Int(edge.from), at)[Int(edge.to)] { return true }
  }

  false
}

pub fn joins_sources(network: Network) -> Bool {
  for at, node in network.nodes {
    if node.role is not :source(_) { continue }
    for other, is_reached in reach(network, at) {
      if is_reached and other != at and network.nodes[other].role is :source(_) { return true }
    }
  }

  false
}

pub fn live_nodes(network: Network, without: Int? = none) -> List<Bool> {
  var is_live = List.filled(network.nodes.size, false)
  for at, node in network.nodes {
    if node.role is not :source(_) or node.is_faulted { continue }
    for other, is_reached in reach(network, at, without) {
      if is_reached { is_live[other] = true }
    }
  }

  is_live
}

fn total_load(network: Network, is_counted: [Bool]) -> Int {
  var total = 0
  for at, node in network.nodes {
    if is_counted[at] and node.role is :consumer(load, _) { total += load }
  }

  total
}

// A random network's priorities are 1, 0 and -1, or else those times the largest Int.
fn rank_of(priority: Int) -> Int {
  require priority.abs() <= 1 or priority.abs() == Int.max_value()

  1 - priority.sign()
}

// The load and the number of the marked consumers at each priority, from the highest down.
pub fn worth(network: Network, is_counted: [Bool]) -> List<Int> {
  var totals = List.filled(6, 0)
  for at, node in network.nodes {
    if is_counted[at] and node.role is :consumer(load, priority) {
      totals[2 * rank_of(priority)] += load
      totals[2 * rank_of(priority) + 1] += 1
    }
  }

  totals
}

pub fn served(network: Network) -> List<Int> { worth(network, live_nodes(network)) }

// An edge feeds the consumers who would lose their supply without it.
pub fn edge_loads(network: Network) -> List<Int> {
  total = total_load(network, live_nodes(network))
  List.filled_by(network.edges.size, at => total - total_load(network, live_nodes(network, at)))
}

// What each node supplies, which is 0 for all but the working sources.
pub fn source_loads(network: Network) -> List<Int> {
  List.filled_by(network.nodes.size, at => {
    node = network.nodes[at]
    if node.role is :source(_) and not node.is_faulted {
      total_load(network, reach(network, at))
    } else {
      0
    }
  })
}

// Whether each node, and then each edge, is faulted and fed.
pub fn fed_faults(network: Network) -> List<Bool> {
  is_live = live_nodes(network)
  nodes = List.filled_by(is_live.size, at => network.nodes[at].is_faulted and is_live[at])
  nodes + network.edges.map(
    edge => edge.is_faulted and edge.position != :open and is_live[Int(edge.to)]
  )
}

// How far each node, and then each edge, is beyond its capacity.
pub fn excesses(network: Network) -> List<Int> {
  var result = List<Int>()
  for at, load in source_loads(network) {
    result.push(
      if network.nodes[at].role is :source(capacity) { max(load - capacity, 0) } else { 0 }
    )
  }

  for at, load in edge_loads(network) { result.push(max(load - network.edges[at].capacity, 0)) }
  result
}

pub fn unserved(network: Network) -> List<Int> {
  var result = List<Int>()
  for at, is_live in live_nodes(network) {
    if not is_live and network.nodes[at].role is :consumer(_, _) { result.push(at) }
  }

  result
}

// Returns the network after a step, or none if the step can't be taken or isn't safe.
pub fn after_step(before: Network, operation: Operation) -> Network? {
  var after = copy before
  match operation {
    :open(edge) if before.edges[edge].position == :closed => after.edges[edge].position = :open
    :close(edge) if before.edges[edge].position == :open => after.edges[edge].position = :closed
    else => return none
  }

  if has_loop(after) or joins_sources(after) { return none }
  if operation is :close(_) and fed_faults(after).has(true) { return none }
  earlier = excesses(before)
  for at, excess in excesses(after) {
    if excess > earlier[at] { return none }
  }

  after
}

pub fn with_switches_open(network: Network) -> Network {
  var opened = copy network
  for edit edge in opened.edges {
    if edge.position == :closed { edge.position = :open }
  }

  opened
}

pub fn has_inseparable_fault(network: Network) -> Bool {
  fed_faults(with_switches_open(network)).has(true)
}

// The network with each closed manual switch as a fixed edge, and without the open ones.
pub fn with_manual_switches_fixed(network: Network) -> Network {
  var result = copy network
  result.edges.retain(edge => not (edge.is_manual and edge.position == :open))
  for edit edge in result.edges {
    if edge.is_manual { edge.position = :fixed }
    edge.is_manual = false
  }

  result
}

pub fn with_no_marks(take network: Network) -> Network {
  for edit edge in network.edges { edge.is_manual = false }
  network
}

// How many of the switches that differ between the two are manual, and how many differ in all.
pub fn effort(start: Network, end: Network) -> (Int, Int) {
  moved = List.filled_by(end.edges.size, at => at).filter(at => end.edges[at] != start.edges[at])
  (moved.count(at => end.edges[at].is_manual), moved.size)
}

pub fn with_only_source(network: Network, source: Int) -> Network {
  var result = copy network
  for at, edit node in result.nodes {
    if at != source and node.role is :source(_) { node.is_faulted = true }
  }

  result
}

// The consumers who still have supply once every fault is cut off, and then every overload.
pub fn soundly_supplied(network: Network) -> List<Int> {
  is_faulted =
    network.nodes.map(node => node.is_faulted) + network.edges.map(edge => edge.is_faulted)
  relieved = cut_beyond_overloads(cut_off(network, is_faulted))
  is_live = live_nodes(cut_off(relieved, excesses(relieved).map(excess => excess > 0)))
  List
    .filled_by(is_live.size, at => at)
    .filter(at => is_live[at] and network.nodes[at].role is :consumer(_, _))
}

fn cut_beyond_overloads(network: Network) -> Network {
  size = network.nodes.size
  is_live = live_nodes(network)
  var result = copy network
  for part, excess in excesses(network) {
    if excess == 0 { continue }
    if part < size {
      open_around(edit result, reach(network, part))
    } else {
      is_spared = live_nodes(network, without: part - size)
      open_around(edit result, List.filled_by(size, at => is_live[at] and not is_spared[at]))
    }
  }

  result
}

// Cuts off each marked node or edge, with all that's fixed to it, unless that has a working source.
fn cut_off(network: Network, is_marked: [Bool]) -> Network {
  size = network.nodes.size
  opened = with_switches_open(network)
  var result = copy network
  for part, is_bad in is_marked {
    if not is_bad { continue }
    if part >= size and network.edges[part - size].position != :fixed {
      result.edges[part - size].position = :open
      continue
    }

    node = if part < size { part } else { Int(network.edges[part - size].from) }
    if not live_nodes(opened)[node] { open_around(edit result, reach(opened, node)) }
  }

  result
}

pub fn open_around(edit network: Network, is_inside: [Bool]) {
  for edit edge in network.edges {
    if edge.position == :closed and (is_inside[Int(edge.from)] or is_inside[Int(edge.to)]) {
      edge.position = :open
    }
  }
}

// Whether each node, and then each edge, feeds each node. Of the nodes, only sources feed any.
fn areas(network: Network) -> List<List<Bool>> {
  is_live = live_nodes(network)
  sources = List.filled_by(is_live.size, at => {
    is_source = network.nodes[at].role is :source(_) and is_live[at]
    reach(network, at).map(is_reached => is_source and is_reached)
  })

  sources + List.filled_by(network.edges.size, edge => {
    is_spared = live_nodes(network, without: edge)
    List.filled_by(is_live.size, at => is_live[at] and not is_spared[at])
  })
}

// Whether some part has load that it doesn't have in `given`, and less than the reserve free.
pub fn uses_reserve(given: Network, end: Network) -> Bool {
  if given.reserve == 0 { return false }
  capacities = given.nodes.map(node => if node.role is :source(capacity) { capacity } else { 0 })
    + given.edges.map(edge => edge.capacity)

  before = areas(given)
  for part, is_fed in areas(end) {
    is_new = List.filled_by(is_fed.size, at => is_fed[at] and not before[part][at])
    (capacity, load) = (i128(capacities[part]), total_load(end, is_fed))
    if total_load(end, is_new) > 0 and (capacity - load) * 100 < capacity * given.reserve {
      return true
    }
  }

  false
}
