// Finds the trees that a network's conducting edges form, or else a loop or two joined sources.

part proofs/paths, proofs/reach, proofs/supply

import ./network { Edge, EdgeId, Network, NodeId, Part, Wiring }
import ./problem { Problem }
import ./reasons
import ./rules { Path }

// The edge from a node toward the root of its tree, and the node at that edge's other end.
pub data Link { edge: EdgeId, parent: NodeId }

// A node's rank is its position in the order. A root has no link.
pub data Place { root: NodeId, link: Link?, rank: Size }

// A tree that has a source is rooted there. In the order, each node comes after its parent.
pub data Trees { places: SideTable<NodeId, Place>, order: List<NodeId> }

// The rank of a node that no tree has reached yet.
const unplaced = 1 << 56

pub fn Trees.of(network: Network, wiring: Wiring) -> Trees fails Problem {
  proved require network.is_wired_by(wiring)
  claim if succeeds { result.span(network) }
  claim if succeeds {
    rules.has_no_loop(network) and rules.keeps_sources_apart(network)
  }

  claim if fails problem {
    problem is :loop_through(_) | :joined_sources(_, _) and reasons.is_malformed(network, problem)
  }

  nowhere = Place { root: NodeId(0), link: none, rank: unplaced }
  var trees = Trees { places: SideTable.filled(network.nodes, nowhere), order: [] }
  for id: NodeId, node in network.nodes {
    invariant every place in trees.places.items {
      place.rank == unplaced or (rules.is_source(network, place.root) and Int(place.root) < Int(id))
    }

    if node.role is not :source(_) { continue }
    if trees.has(id) {
      // The links lead here from an earlier source.
      proof root_reaches(trees, network, id)
      fail :joined_sources(trees.places[id].root, id)
    }

    trees.grow(network, wiring, id)
  }

  for id: NodeId, _ in network.nodes {
    invariant every at, node in network.nodes {
      if node.role is :source(_) {
        trees.places.items[at].rank != unplaced and trees.places.items[at].link is none
      }
    }

    invariant every at in 0..Int(id) { trees.places.items[at].rank != unplaced }

    if not trees.has(id) { trees.grow(network, wiring, id) }
  }

  // An edge that conducts, and that no tree needed, is a second way between its ends.
  for id: EdgeId, edge in network.edges {
    if edge.conducts() and not trees.hangs_by(edge.from, id) and not trees.hangs_by(edge.to, id) {
      proof spare_edge_is_on_a_loop(trees, network, id)
      fail :loop_through(id)
    }
  }

  proof spanning_trees_are_separate(trees, network)
  trees
}

fn Trees.has(self, node: NodeId) -> Bool { @places[node].rank != unplaced }

pub fn Trees.hangs_by(self, node: NodeId, edge: EdgeId) -> Bool {
  @places[node].link is some(link) and link.edge == edge
}

// Adds the tree of all the nodes that can be reached from the root, breadth first.
fn Trees.grow(edit self, network: Network, wiring: Wiring, root: NodeId) {
  proved require network.is_wired_by(wiring), @are_sound(network)
  proved require rules.has_node(network, root), @places[root].rank == unplaced
  proved require @are_grown(network, @order.size)
  claim @are_sound(network) and @extend(old self) and @are_grown(network, @order.size)
  claim every at, place in @places.items {
    place == (old self).places.items[at] or place.root == root
  }

  claim @places[root].rank != unplaced and @places[root].link is none

  spec first = @order.size
  var next = @order.size
  @add(root, root, none)
  while next < @order.size {
    parent = @order[next]
    for done, edge in wiring[parent] {
      invariant next < @order.size and @order[next] == parent and @are_grown(network, next)
      invariant every id in wiring[parent][..done] { @have_followed(network.edges[id], next + 1) }
      invariant @are_sound(network) and @extend(old self)
      invariant every rank in first..@order.size { @places[@order[rank]].root == root }

      child = network.edges[edge].other_end(parent)
      if network.edges[edge].conducts() and not @has(child) {
        @add(child, root, Link { edge, parent })
      }
    }

    next += 1
  }
}

fn Trees.add(edit self, node: NodeId, root: NodeId, link: Link?) {
  @places[node] = Place { root, link, rank: @order.size }
  @order.push(node)
}

// What holds of the nodes that have been placed so far.
spec fn Trees.are_sound(self, network: Network) -> Bool {
  @places.items.size == network.nodes.size
    and (every rank, node in @order {
      rules.has_node(network, node) and @places[node].rank == rank
    })
    and every at, place in @places.items {
      place.rank == unplaced
        or (place.rank < @order.size
          and Int(@order[place.rank]) == at
          and @is_well_placed(network, @order[place.rank]))
    }
}

// Whether the first `count` nodes in the order have all their neighbors in their own trees.
spec fn Trees.are_grown(self, network: Network, count: Int) -> Bool {
  every edge in network.edges { @have_followed(edge, count) }
}

spec fn Trees.have_followed(self, edge: Edge, count: Int) -> Bool {
  from = @places.get(edge.from) else return true
  to = @places.get(edge.to) else return true
  edge.position is :open
    or (from.rank >= count and to.rank >= count)
    or (from.rank != unplaced and to.rank != unplaced and from.root == to.root)
}

pub spec fn Trees.is_well_placed(self, network: Network, node: NodeId) -> Bool {
  place = @places.get(node) else return false
  link = place.link else return place.root == node
  above = @places.get(link.parent) else return false
  rules.connects(network, link.edge, link.parent, node)
    and above.rank < place.rank
    and above.root == place.root
}

spec fn Trees.extend(self, earlier: Trees) -> Bool {
  @places.items.size == earlier.places.items.size and every at, place in earlier.places.items {
    place.rank == unplaced or @places.items[at] == place
  }
}

spec fn Trees.use_edge(self, network: Network, at: Int) -> Bool {
  edge = network.edges.get(at) else return true
  edge.position is :open or @is_linked_by(edge.from, at) or @is_linked_by(edge.to, at)
}

pub spec fn Trees.is_linked_by(self, node: NodeId, edge: Int) -> Bool {
  @places.get(node) is some(place) and place.link is some(link) and Int(link.edge) == edge
}

// Whether these trees have every node and every conducting edge, and each source is a root.
pub spec fn Trees.span(self, network: Network) -> Bool {
  @are_sound(network)
    and (every place in @places.items { place.rank != unplaced })
    and (every at, node in network.nodes {
      if node.role is :source(_) { @places.items[at].link is none }
    })
    and every at in 0..network.edges.size { @use_edge(network, at) }
}

pub spec fn Trees.rank_of(self, node: Int) -> Int {
  claim result >= 0

  if @places.items.get(node) is some(place) { place.rank } else { 0 }
}

// Whether `top` is the node or is above it, by way of the links of nodes that rank at least
// `lowest`.
pub spec fn Trees.is_under(self, node: Int, top: Int, lowest: Int) -> Bool {
  claim if result { node == top or @rank_of(top) < @rank_of(node) }
  decreases @rank_of(node)

  if node == top { return true }
  place = @places.items.get(node) else return false
  link = place.link else return false
  lowest <= place.rank
    and @rank_of(Int(link.parent)) < place.rank
    and @is_under(Int(link.parent), top, lowest)
}
