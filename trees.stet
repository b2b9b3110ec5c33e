// Finds the trees that a network's conducting edges form, or else a loop or two joined sources.

import ./network { EdgeId, Network, NodeId, Wiring }
import ./problem { Problem }

// The edge from a node toward the root of its tree, and the node at that edge's other end.
pub data Link { edge: EdgeId, parent: NodeId }

// A node's rank is its position in the order. A root has no link.
pub data Place { root: NodeId, link: Link?, rank: Size }

// A tree that has a source is rooted there. In the order, each node comes after its parent.
pub data Trees { places: SideTable<NodeId, Place>, order: List<NodeId> }

// The rank of a node that no tree has reached yet.
const unplaced = 1 << 56

pub fn Trees.of(network: Network, wiring: Wiring) -> Trees fails Problem {
  nowhere = Place { root: NodeId(0), link: none, rank: unplaced }
  var trees = Trees { places: SideTable.filled(network.nodes, nowhere), order: [] }
  for id: NodeId, node in network.nodes {
    if node.role is not :source(_) { continue }
    if trees.has(id) { fail :joined_sources(trees.places[id].root, id) }
    trees.grow(network, wiring, id)
  }

  for id: NodeId, _ in network.nodes {
    if not trees.has(id) { trees.grow(network, wiring, id) }
  }

  // An edge that conducts, and that no tree needed, is a second way between its ends.
  for id: EdgeId, edge in network.edges {
    if edge.conducts() and not trees.hangs_by(edge.from, id) and not trees.hangs_by(edge.to, id) {
      fail :loop_through(id)
    }
  }

  trees
}

fn Trees.has(self, node: NodeId) -> Bool { @places[node].rank != unplaced }

pub fn Trees.hangs_by(self, node: NodeId, edge: EdgeId) -> Bool {
  @places[node].link is some(link) and link.edge == edge
}

// Adds the tree of all the nodes that can be reached from the root, breadth first.
fn Trees.grow(edit self, network: Network, wiring: Wiring, root: NodeId) {
  var next = @order.size
  @add(root, root, none)
  while next < @order.size {
    parent = @order[next]
    for edge in wiring[parent] {
      child = network.edges[edge].other_end(parent)
      if network.edges[edge].conducts() and not @has(child) {
        @add(child, root, Link { edge, parent })
      }
    }

    next += 1
  }
}

fn Trees.add(edit self, node: NodeId, root: NodeId, link: Link?) {
  @places[node] = Place { root, link, rank: @order.size }
  @order.push(node)
}
