// Splits a network into districts that can't help each other. Each is planned for as a network of
// its own, so that it gets just the layout that it would get alone.

import graph { UnionFind }
import ../excerpt { Excerpt }
import ../network { Edge, EdgeId, Network, NodeId }
import ./draft { Layout }

// The districts that have a working source. Their nodes and edges keep their order.
pub fn of(network: Network) -> List<Excerpt> {
  var groups = UnionFind.new()
  for edge in network.edges {
    if not is_out_of_use(edge) { _ = groups.union(Int(edge.from), Int(edge.to)) }
  }

  labels = groups.labels(network.nodes.size)
  var members = Map<Size, (Set<NodeId>, Set<EdgeId>)>()
  for at, node in network.nodes {
    if node.is_working_source() { members[labels[at]] = (Set(), Set()) }
  }

  for id: NodeId, _ in network.nodes {
    if edit members.get(labels[Int(id)]) is some(found) { found.0.add(id) }
  }

  for id: EdgeId, edge in network.edges {
    if is_out_of_use(edge) { continue }
    if edit members.get(labels[Int(edge.from)]) is some(found) { found.1.add(id) }
  }

  members.map((_, found) => Excerpt.of(network, found.0, found.1))
}

// In the remote stage, that includes each open manual switch.
fn is_out_of_use(edge: Edge) -> Bool { edge.is_faulted and not edge.conducts() }

// Copies a district's layout into that of the whole network.
pub fn fill_in(edit whole: Layout, district: Excerpt, layout: Layout) {
  for at, id in district.edges { whole[id] = layout.items[at] }
}

// The layout in which each district has the one that `layout_for` gives it.
pub fn each_with(network: Network, layout_for: fn(Network) -> Layout) -> Layout {
  var layout = Layout.filled(network.edges, false)
  for district in of(network) { fill_in(edit layout, district, layout_for(district.network)) }
  layout
}
