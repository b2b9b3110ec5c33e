// A network as its user describes it. Its shape is checked when it's given to `plan` or `check`.

import ./problem { Problem }
import ./reasons

pub type NodeId = index of Network.nodes
pub type EdgeId = index of Network.edges

// A load or a capacity, in whatever unit the user chooses for the whole network.
pub type Amount = Int where it >= 0

pub type Percent = Int where 0 <= it <= 100

// A larger priority is more important.
pub type Role = source(capacity: Amount) | consumer(load: Amount, priority: Int) | junction

// A fixed edge has no switch, and always conducts.
pub type Position = fixed | closed | open

// A faulted source is out of service, and supplies nothing.
pub data Node { name: Text, role: Role, is_faulted: Bool = false }

// Supply can flow either way along an edge, so the order of its ends doesn't matter.
pub data Edge {
  name: Text,
  from: NodeId,
  to: NodeId,
  capacity: Amount,
  position: Position,
  is_faulted: Bool = false,
  // A manual switch needs a crew, and any other is remote. It means nothing on a fixed edge.
  is_manual: Bool = false,
}

pub data Network {
  nodes: List<Node> = [],
  edges: List<Edge> = [],
  // The share of its capacity that a plan leaves free on each edge or source that gets new load.
  reserve: Percent = 0,
}

pub fn Network.add_source(edit self, name: Str, capacity: Amount) -> ignorable NodeId {
  @add_node(name, :source(capacity))
}

pub fn Network.add_consumer(
  edit self,
  name: Str,
  load: Amount,
  priority: Int = 0,
) -> ignorable NodeId {
  @add_node(name, :consumer(load, priority))
}

pub fn Network.add_junction(edit self, name: Str) -> ignorable NodeId { @add_node(name, :junction) }

fn Network.add_node(edit self, name: Str, role: Role) -> NodeId {
  @nodes.push(Node { name, role })
  NodeId(@nodes.size - 1)
}

pub fn Network.add_edge(
  edit self,
  name: Str,
  from: NodeId,
  to: NodeId,
  capacity: Amount,
  position: Position,
  is_manual: Bool = false,
) -> ignorable EdgeId {
  @edges.push(Edge { name, from, to, capacity, position, is_manual })
  EdgeId(@edges.size - 1)
}

// The most load that leaves the reserve of this capacity free.
internal fn Network.less_reserve(self, capacity: Amount) -> Amount {
  capacity.mul_div(100 - @reserve, 100, :floor) else never
}

pub fn Node.load(self) -> Amount {
  if @role is :consumer(load, _) { load } else { 0 }
}

pub fn Node.is_working_source(self) -> Bool { @role is :source(_) and not @is_faulted }

pub fn Edge.conducts(self) -> Bool { @position is not :open }

pub fn Edge.needs_crew(self) -> Bool { @is_manual and @position is not :fixed }

pub fn Edge.other_end(self, node: NodeId) -> NodeId {
  if node == @from { @to } else { @from }
}

pub type Part = node(NodeId) | edge(EdgeId)

pub type Operation = open(EdgeId) | close(EdgeId)

pub fn Operation.edge(self) -> EdgeId {
  match self {
    :open(edge) | :close(edge) => edge
  }
}

pub fn Network.name_of(self, part: Part) -> Str {
  match part {
    :node(node) => @nodes[node].name
    :edge(edge) => @edges[edge].name
  }
}

// The operation in words, as in "open north breaker".
pub fn Network.describe(self, operation: Operation) -> Text {
  match operation {
    :open(edge) => "open {@edges[edge].name}"
    :close(edge) => "close {@edges[edge].name}"
  }
}

// The edges that meet at each node, whatever their positions.
internal type Wiring = SideTable<NodeId, List<EdgeId>>

// Returns the wiring, after checking what stays the same however the switches are set.
internal fn Network.wiring(self) -> Wiring fails Problem {
  claim if succeeds {
    @is_wired_by(result) and reasons.total_demand(self) <= Int.max_value()
  }

  claim if fails problem { reasons.is_malformed(self, problem) }

  // With the total in range, no sum of some of the loads can overflow.
  var total = 0
  for node in @nodes {
    total = total.checked_add(node.load()) else fail :total_load_too_large
  }

  var wiring = Wiring.filled(@nodes, [])
  for id: EdgeId, edge in @edges {
    invariant @lists_only_its_edges(wiring)
    invariant every at in 0..Int(id) {
      lists(wiring, @edges[at].from, at) and lists(wiring, @edges[at].to, at)
    }

    if Int(edge.from) >= @nodes.size or Int(edge.to) >= @nodes.size { fail :unknown_node(id) }
    wiring[edge.from].push(id)
    wiring[edge.to].push(id)
  }

  wiring
}

internal spec fn Network.is_wired_by(self, wiring: Wiring) -> Bool {
  @lists_only_its_edges(wiring)
    and (every edge in @edges { Int(edge.from) < @nodes.size and Int(edge.to) < @nodes.size })
    and every at, edge in @edges { lists(wiring, edge.from, at) and lists(wiring, edge.to, at) }
}

spec fn lists(wiring: Wiring, node: NodeId, edge: Int) -> Bool {
  wiring.get(node) is some(edges) and any id in edges { Int(id) == edge }
}

spec fn Network.lists_only_its_edges(self, wiring: Wiring) -> Bool {
  wiring.items.size == @nodes.size and every at, edges in wiring.items {
    every id in edges {
      Int(id) < @edges.size and (Int(@edges[id].from) == at or Int(@edges[id].to) == at)
    }
  }
}
