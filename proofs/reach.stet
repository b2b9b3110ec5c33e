// Why two nodes of one tree have a path between them, which a refusal relies on to be true.

part of trees

// A path that already has the edge has passed both of its ends, so it can stop short instead.
proof fn path_goes_on(
  network: Network,
  path: Path,
  from: NodeId,
  near: NodeId,
  edge: EdgeId,
  far: NodeId,
) {
  require rules.leads(network, path, from, near)
  require rules.connects(network, edge, near, far), rules.has_node(network, far)
  claim rules.reaches(network, from, far)

  if path.edges.find(edge) is some(i) {
    steps = if path.nodes[i] == far { i } else { i + 1 }
    shorter = Path { nodes: path.nodes[..steps + 1], edges: path.edges[..steps] }
    prove rules.leads(network, shorter, from, far)
  } else {
    longer = Path { nodes: path.nodes + [far], edges: path.edges + [edge] }
    prove rules.leads(network, longer, from, far)
  }
}

pub proof fn reach_goes_on(
  network: Network,
  from: NodeId,
  near: NodeId,
  edge: EdgeId,
  far: NodeId,
) {
  require rules.connects(network, edge, near, far), rules.has_node(network, far)
  claim if rules.reaches(network, from, near) { rules.reaches(network, from, far) }

  prove every path: Path {
    if rules.leads(network, path, from, near) { rules.reaches(network, from, far) }
  } by {
    path_goes_on(network, path, from, near, edge, far)
  }
}

pub proof fn reached_all_along(
  network: Network,
  start: NodeId,
  path: Path,
  from: NodeId,
  to: NodeId,
  steps: Int,
) {
  require rules.leads(network, path, from, to), 0 <= steps <= path.edges.size
  claim rules.reaches(network, start, path.nodes[steps]) == rules.reaches(network, start, from)
  decreases steps

  if steps > 0 {
    reached_all_along(network, start, path, from, to, steps - 1)

    // Supply can cross an edge either way.
    reach_goes_on(network, start, path.nodes[steps - 1], path.edges[steps - 1], path.nodes[steps])
    reach_goes_on(network, start, path.nodes[steps], path.edges[steps - 1], path.nodes[steps - 1])
  }
}

proof fn reached_with_its_root(trees: Trees, network: Network, from: NodeId, node: NodeId) {
  require trees.are_sound(network),
    rules.has_node(network, node),
    trees.places[node].rank != unplaced
  claim rules.reaches(network, from, node) == rules.reaches(network, from, trees.places[node].root)
  decreases trees.rank_of(Int(node))

  if trees.places[node].link is some(link) {
    reached_with_its_root(trees, network, from, link.parent)

    // The link can be crossed downward as well as upward.
    reach_goes_on(network, from, link.parent, link.edge, node)
    reach_goes_on(network, from, node, link.edge, link.parent)
  }
}

proof fn one_tree_is_joined(trees: Trees, network: Network, a: NodeId, b: NodeId) {
  require trees.are_sound(network), rules.has_node(network, a), rules.has_node(network, b)
  require trees.places[a].rank != unplaced, trees.places[b].rank != unplaced
  require trees.places[a].root == trees.places[b].root
  claim rules.reaches(network, a, b)

  prove rules.leads(network, Path { nodes: [a], edges: [] }, a, a)

  reached_with_its_root(trees, network, a, a)

  // So `a` reaches the root, and from there every node of the tree.
  reached_with_its_root(trees, network, a, b)
}

proof fn root_reaches(trees: Trees, network: Network, node: NodeId) {
  require trees.are_sound(network),
    rules.has_node(network, node),
    trees.places[node].rank != unplaced
  require rules.has_node(network, trees.places[node].root)
  claim rules.reaches(network, trees.places[node].root, node)

  root = trees.places[node].root
  prove rules.leads(network, Path { nodes: [root], edges: [] }, root, root)
  reached_with_its_root(trees, network, root, node)
}

// The trees would be the same with the edge open, so there's another way between its ends.
proof fn spare_edge_is_on_a_loop(trees: Trees, network: Network, id: EdgeId) {
  require trees.are_sound(network), Int(id) < network.edges.size

  spec edge = network.edges[id]

  require edge.position is not :open, trees.have_followed(edge, trees.order.size)
  require rules.has_node(network, edge.from), rules.has_node(network, edge.to)
  require trees.places[edge.from].rank != unplaced
  require not trees.is_linked_by(edge.from, Int(id)), not trees.is_linked_by(edge.to, Int(id))

  claim reasons.is_on_loop(network, id)

  cut = Network {
    ..network,
    edges: network.edges.with_item_at(Int(id), Edge { ..edge, position: :open }),
  }

  prove every node: NodeId {
    if trees.is_well_placed(network, node) { trees.is_well_placed(cut, node) }
  }

  one_tree_is_joined(trees, cut, edge.from, edge.to)
  prove every path: Path {
    if rules.leads(cut, path, edge.from, edge.to) { reasons.is_on_loop(network, id) }
  } by {
    ring = Path { nodes: path.nodes + [edge.from], edges: path.edges + [id] }
    prove not path.edges.has(id)
    prove rules.leads(network, path, edge.from, edge.to)
    prove rules.leads(network, ring, edge.from, edge.from)
    prove ring.edges.has(id)
  }
}

pub proof fn trees_are_what_is_joined(trees: Trees, network: Network) {
  require trees.span(network)
  claim every a: NodeId {
    every b: NodeId {
      if rules.has_node(network, a) and rules.has_node(network, b) {
        rules.reaches(network, a, b) == (trees.places[a].root == trees.places[b].root)
      }
    }
  } by {
    joined_in_one_tree(trees, network, a, b)
  }
}

proof fn joined_in_one_tree(trees: Trees, network: Network, a: NodeId, b: NodeId) {
  require trees.span(network), rules.has_node(network, a), rules.has_node(network, b)
  claim rules.reaches(network, a, b) == (trees.places[a].root == trees.places[b].root)

  if trees.places[a].root == trees.places[b].root { one_tree_is_joined(trees, network, a, b) }
  prove every path: Path {
    if rules.leads(network, path, a, b) { trees.places[a].root == trees.places[b].root }
  } by {
    path_stays_in_its_tree(trees, network, path, a, b, path.edges.size)
  }
}
