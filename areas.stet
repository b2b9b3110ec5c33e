// A part's area is the nodes that it feeds. This numbers the nodes that have supply so that each
// area is one span of numbers, and so it takes no search to tell whether a part feeds a node.

part proofs/spans

import ./flow { Flow }
import ./network { EdgeId, Network, NodeId, Part, Wiring }
import ./rules
import ./trees { Trees, supply_follows_the_trees }

pub data Span { first: Int, last: Int }

// The number of each node that has no supply, and so is in no area.
pub const outside = -1

pub const nowhere = Span { first: Int.max_value(), last: Int.min_value() }
pub const anywhere = Span { first: Int.min_value(), last: Int.max_value() }

pub fn Span.has(self, number: Int) -> Bool { @first <= number <= @last }

pub fn Span.covers(self, other: Span) -> Bool { @first <= other.first and other.last <= @last }

// The smallest span that covers both.
pub fn Span.joined(self, other: Span) -> Span {
  Span { first: min(@first, other.first), last: max(@last, other.last) }
}

pub fn Span.within(self, other: Span) -> Span {
  Span { first: max(@first, other.first), last: min(@last, other.last) }
}

// Each node's number, and the area of each node and edge.
pub data Areas {
  numbers: SideTable<NodeId, Int>,
  nodes: SideTable<NodeId, Span>,
  edges: SideTable<EdgeId, Span>,
}

// Whether each part feeds all the nodes whose numbers are in its area.
pub spec fn Areas.describe(self, network: Network) -> Bool {
  @numbers.items.size == network.nodes.size
    and @nodes.items.size == network.nodes.size
    and @edges.items.size == network.edges.size
    and (every id: NodeId {
      every at, number in @numbers.items {
        if @nodes.get(id) is some(area) and area.has(number) { rules.feeds(network, :node(id), at) }
      }
    })
    and every id: EdgeId {
      every at, number in @numbers.items {
        if @edges.get(id) is some(area) and area.has(number) { rules.feeds(network, :edge(id), at) }
      }
    }
}

pub fn Areas.of(network: Network, wiring: Wiring, flow: Flow) -> Areas {
  proved require flow.describes(network), flow.trees.span(network)
  claim result.describe(network)

  order = depth_first(network, wiring, flow)
  lasts = last_numbers(flow.trees, order)
  var numbers = SideTable<NodeId, Int>.filled(network.nodes, outside)
  var nodes = SideTable<NodeId, Span>.filled(network.nodes, nowhere)
  for number, node in order {
    invariant every at, each in numbers.items {
      each == outside or (0 <= each < order.size and Int(order[each]) == at)
    }

    invariant every at, area in nodes.items {
      area == nowhere
        or (0 <= area.first < order.size
          and Int(order[area.first]) == at
          and area.last == lasts[area.first])
    }

    numbers[node] = number
    nodes[node] = Span { first: number, last: lasts[number] }
  }

  edges = areas_of_links(network, flow.trees, nodes)
  areas = Areas { numbers, nodes, edges }
  proof areas_follow_the_trees(network, flow.trees, areas)
  areas
}

// The nodes that have supply, each just before all those that it feeds.
fn depth_first(network: Network, wiring: Wiring, flow: Flow) -> List<NodeId> {
  claim every node in result { flow.is_live.get(node) == some(true) }

  var order = List<NodeId>(), waiting = List<NodeId>()
  for id: NodeId, node in network.nodes {
    if node.role is :source(_) { waiting.push(id) }
  }

  while waiting.pop() is some(node) {
    if not flow.is_live[node] { continue }
    order.push(node)
    for edge in wiring[node] {
      child = network.edges[edge].other_end(node)
      if flow.trees.hangs_by(child, edge) { waiting.push(child) }
    }
  }

  order
}

// For each place in the order, the last that's in that node's area. An area is the node itself, and
// then its children's areas, one after another.
fn last_numbers(trees: Trees, order: [NodeId]) -> List<Int> {
  proved require are_ranked(trees)
  claim result.size == order.size
  claim every first, last in result { are_under(trees, order, first, last) }

  var lasts = List.filled_by(order.size, number => number)
  for first in reverse 0..order.size {
    invariant every at, last in lasts { are_under(trees, order, at, last) }

    var last = first
    while last + 1 < order.size and trees.places[order[last + 1]].link?.parent == order[first] {
      prove every number in last + 1..lasts[last + 1] + 1 {
        trees.is_under(Int(order[number]), Int(order[first]), 0)
      } by {
        under_the_parent_too(trees, Int(order[number]), order[last + 1], order[first])
      }

      last = lasts[last + 1]
    }

    lasts[first] = last
  }

  lasts
}

// An edge has the area of the end that hangs by it.
fn areas_of_links(
  network: Network,
  trees: Trees,
  nodes: SideTable<NodeId, Span>,
) -> SideTable<EdgeId, Span> {
  claim result.items.size == network.edges.size
  claim every at, area in result.items {
    area == nowhere or nodes.items.get(trees.lower_end(network, at)) == some(area)
  }

  var areas = SideTable<EdgeId, Span>.filled(network.edges, nowhere)
  for id: EdgeId, edge in network.edges {
    if trees.hangs_by(edge.from, id) {
      areas[id] = nodes[edge.from]
    } else if trees.hangs_by(edge.to, id) {
      areas[id] = nodes[edge.to]
    }
  }

  areas
}
