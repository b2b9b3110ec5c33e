// A part's area is the nodes that it feeds. This numbers the nodes that have supply so that each
// area is one span of numbers, and so it takes no search to tell whether a part feeds a node.

import ./flow { Flow }
import ./network { Network, NodeId, Wiring }

pub data Span { first: Int, last: Int }

// The number of each node that has no supply, and so is in no area.
pub const outside = -1

pub const nowhere = Span { first: Int.max_value(), last: Int.min_value() }
pub const anywhere = Span { first: Int.min_value(), last: Int.max_value() }

pub fn Span.has(self, number: Int) -> Bool { @first <= number <= @last }

pub fn Span.covers(self, other: Span) -> Bool { @first <= other.first and other.last <= @last }

// The smallest span that covers both.
pub fn Span.joined(self, other: Span) -> Span {
  Span { first: min(@first, other.first), last: max(@last, other.last) }
}

pub data Areas {
  numbers: SideTable<NodeId, Int>,
  // For each number, the last number in that node's area.
  lasts: List<Int>,
}

pub fn Areas.of(network: Network, wiring: Wiring, flow: Flow) -> Areas {
  order = depth_first(network, wiring, flow)
  var numbers = SideTable<NodeId, Int>.filled(network.nodes, outside)
  for number, node in order { numbers[node] = number }

  // A node's area is the node itself, and then its children's areas, one after another.
  var lasts = List.filled(order.size, outside)
  for number in reverse 0..order.size {
    var last = number
    while order.get(last + 1) is some(next)
        and flow.trees.places[next].link?.parent == order[number] {
      last = lasts[last + 1]
    }

    lasts[number] = last
  }

  Areas { numbers, lasts }
}

// The nodes that have supply, each just before all those that it feeds.
fn depth_first(network: Network, wiring: Wiring, flow: Flow) -> List<NodeId> {
  var order = List<NodeId>(), waiting = List<NodeId>()
  for id: NodeId, node in network.nodes {
    if node.is_working_source() { waiting.push(id) }
  }

  while waiting.pop() is some(node) {
    order.push(node)
    for edge in wiring[node] {
      child = network.edges[edge].other_end(node)
      if flow.trees.hangs_by(child, edge) { waiting.push(child) }
    }
  }

  order
}

// The area of a node, which is also that of the edge that feeds it.
pub fn Areas.under(self, node: NodeId) -> Span {
  first = @numbers[node]
  if first == outside { nowhere } else { Span { first, last: @lasts[first] } }
}
