// Some of a network's nodes and edges, as a network of their own.

import ./network { Edge, EdgeId, Network, NodeId }
import ./rules

// How many values an id has.
pub const most_ids = 1 << 32

// `nodes` and `edges` have the ids in the whole network, in the order of their ids in this one.
pub data Excerpt { network: Network, nodes: List<NodeId>, edges: List<EdgeId> }

// Both ends of each edge have to be among the nodes.
pub fn Excerpt.of(whole: Network, nodes: Set<NodeId>, edges: Set<EdgeId>) -> Excerpt {
  require nodes.size <= most_ids, edges.size <= most_ids
  claim result.is_from(whole) and result.nodes == nodes.keys() and result.edges == edges.keys()

  var network = Network { reserve: whole.reserve }
  (node_ids, edge_ids) = (nodes.keys(), edges.keys())
  for id in node_ids { network.nodes.push(whole.nodes[id]) }
  for at, id in edge_ids {
    invariant network.edges.size == at

    edge = whole.edges[id]
    network.edges.push(Edge {
      ..edge,
      from: id_among(nodes, edge.from),
      to: id_among(nodes, edge.to),
    })
  }

  Excerpt { network, nodes: node_ids, edges: edge_ids }
}

fn id_among(nodes: Set<NodeId>, node: NodeId) -> NodeId {
  claim nodes.keys().get(Int(result)) == some(node)

  NodeId(nodes.position(node) else panic("an edge leads out of the excerpt"))
}

pub spec fn Excerpt.is_from(self, whole: Network) -> Bool {
  @network.nodes.size == @nodes.size
    and @nodes.size <= most_ids
    and @network.edges.size == @edges.size
    and @edges.size <= most_ids
    and (every j in 0..@nodes.size {
      every i in 0..j { @nodes[i] != @nodes[j] }
    })
    and (every at, id in @nodes {
      rules.has_node(whole, id) and @network.nodes[at] == whole.nodes[id]
    })
    and every at, id in @edges { is_copy(whole, id, @nodes, @network.edges[at]) }
}

spec fn is_copy(whole: Network, id: EdgeId, nodes: [NodeId], edge: Edge) -> Bool {
  from = nodes.get(Int(edge.from)) else return false
  to = nodes.get(Int(edge.to)) else return false
  Int(id) < whole.edges.size and whole.edges[id] == Edge { ..edge, from, to }
}
