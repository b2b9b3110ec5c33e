// Why trees that span a network leave no room for a loop, or for a path between two sources.

part of trees

// A conducting edge is the link of whichever end has the larger rank.
proof fn edge_is_a_link(trees: Trees, network: Network, edge: EdgeId, a: NodeId, b: NodeId) {
  require trees.span(network), rules.connects(network, edge, a, b)
  claim rules.has_node(network, a) and rules.has_node(network, b)
  claim trees.places[a].root == trees.places[b].root
    and trees.places[a].rank != trees.places[b].rank
  claim if trees.places[a].rank < trees.places[b].rank {
    trees.places[b].link == some(Link { edge, parent: a })
  } else {
    trees.places[a].link == some(Link { edge, parent: b })
  }
}

proof fn path_stays_in_its_tree(
  trees: Trees,
  network: Network,
  path: Path,
  from: NodeId,
  to: NodeId,
  steps: Int,
) {
  require trees.span(network), rules.leads(network, path, from, to), 0 <= steps <= path.edges.size
  claim trees.places[path.nodes[steps]].root == trees.places[from].root
  decreases steps

  if steps > 0 {
    path_stays_in_its_tree(trees, network, path, from, to, steps - 1)
  }
}

// A path that has taken one step away from the root can't turn back without reusing an edge.
proof fn path_keeps_descending(
  trees: Trees,
  network: Network,
  path: Path,
  from: NodeId,
  to: NodeId,
  start: Int,
) {
  require trees.span(network), rules.leads(network, path, from, to), 0 <= start < path.edges.size
  require trees.places[path.nodes[start]].rank < trees.places[path.nodes[start + 1]].rank
  claim every i in start..path.edges.size {
    trees.places[path.nodes[i + 1]].link
      == some(Link { edge: path.edges[i], parent: path.nodes[i] })
  }

  claim trees.places[path.nodes[start]].rank < trees.places[to].rank
  decreases path.edges.size - start

  edge_is_a_link(trees, network, path.edges[start], path.nodes[start], path.nodes[start + 1])
  if start + 1 < path.edges.size {
    path_keeps_descending(trees, network, path, from, to, start + 1)
  }
}

// So a path whose last step is toward the root has climbed all the way.
proof fn path_has_climbed(
  trees: Trees,
  network: Network,
  path: Path,
  from: NodeId,
  to: NodeId,
  steps: Int,
) {
  require trees.span(network), rules.leads(network, path, from, to), 0 < steps <= path.edges.size
  require trees.places[path.nodes[steps]].rank < trees.places[path.nodes[steps - 1]].rank
  claim trees.places[path.nodes[steps]].rank < trees.places[from].rank
  decreases steps

  if steps > 1 {
    edge_is_a_link(trees, network, path.edges[steps - 1], path.nodes[steps - 1], path.nodes[steps])
    edge_is_a_link(
      trees,
      network,
      path.edges[steps - 2],
      path.nodes[steps - 2],
      path.nodes[steps - 1],
    )
    path_has_climbed(trees, network, path, from, to, steps - 1)
  }
}

// A loop would have to leave its first node by that node's link, and come back by the same one.
proof fn path_is_no_loop(trees: Trees, network: Network, path: Path, node: NodeId) {
  require trees.span(network), rules.leads(network, path, node, node)
  claim path.edges.size == 0

  size = path.edges.size
  if size > 0 {
    if trees.places[node].rank < trees.places[path.nodes[1]].rank {
      path_keeps_descending(trees, network, path, node, node, 0)
    } else if trees.places[node].rank < trees.places[path.nodes[size - 1]].rank {
      path_has_climbed(trees, network, path, node, node, size)
    }
  }
}

proof fn spanning_trees_are_separate(trees: Trees, network: Network) {
  require trees.span(network)
  claim rules.has_no_loop(network) and rules.keeps_sources_apart(network)

  prove every path: Path {
    every node: NodeId {
      if rules.leads(network, path, node, node) { path.edges.size == 0 }
    }
  } by {
    path_is_no_loop(trees, network, path, node)
  }

  prove every path: Path {
    every a: NodeId {
      every b: NodeId {
        if rules.is_source(network, a)
            and rules.is_source(network, b)
            and rules.leads(network, path, a, b) {
          a == b
        }
      }
    }
  } by {
    path_stays_in_its_tree(trees, network, path, a, b, path.edges.size)
  }
}
