// Why a switch that closes is safe if its own tree is in order. Each path is either wholly in that
// tree, and has a twin in the excerpt, or else wholly outside it, and was there before.

part of nearby

spec fn node_in(tree: Excerpt, node: NodeId) -> NodeId {
  NodeId(min(tree.nodes.find(node) else 0, most_ids - 1))
}

spec fn edge_in(tree: Excerpt, edge: EdgeId) -> EdgeId {
  EdgeId(min(tree.edges.find(edge) else 0, most_ids - 1))
}

spec fn part_in(tree: Excerpt, part: Part) -> Part {
  match part {
    :node(node) => :node(node_in(tree, node))
    :edge(edge) => :edge(edge_in(tree, edge))
  }
}

spec fn has_part(tree: Excerpt, part: Part) -> Bool {
  match part {
    :node(node) => tree.nodes.has(node)
    :edge(edge) => tree.edges.has(edge)
  }
}

spec fn twin(tree: Excerpt, path: Path) -> Path {
  Path {
    nodes: path.nodes.map(node => node_in(tree, node)),
    edges: path.edges.map(edge => edge_in(tree, edge)),
  }
}

proof fn edge_has_twin(network: Network, tree: Excerpt, id: EdgeId, a: NodeId, b: NodeId) {
  require is_whole_tree(network, tree), rules.connects(network, id, a, b)
  claim tree.nodes.has(a) == tree.edges.has(id) and tree.nodes.has(b) == tree.edges.has(id)
  claim if tree.edges.has(id) {
    rules.connects(tree.network, edge_in(tree, id), node_in(tree, a), node_in(tree, b))
  }
}

proof fn path_keeps_its_side(
  network: Network,
  tree: Excerpt,
  path: Path,
  from: NodeId,
  to: NodeId,
  steps: Int,
) {
  require is_whole_tree(network, tree), rules.leads(network, path, from, to)
  require 0 <= steps <= path.edges.size
  claim every i in 0..steps + 1 { tree.nodes.has(path.nodes[i]) == tree.nodes.has(from) }
  claim every i in 0..steps { tree.edges.has(path.edges[i]) == tree.nodes.has(from) }
  decreases steps

  if steps > 0 {
    path_keeps_its_side(network, tree, path, from, to, steps - 1)
    edge_has_twin(network, tree, path.edges[steps - 1], path.nodes[steps - 1], path.nodes[steps])
  }
}

proof fn path_has_twin(network: Network, tree: Excerpt, path: Path, from: NodeId, to: NodeId) {
  require is_whole_tree(network, tree), rules.leads(network, path, from, to), tree.nodes.has(to)
  claim tree.nodes.has(from)
  claim rules.leads(tree.network, twin(tree, path), node_in(tree, from), node_in(tree, to))

  path_keeps_its_side(network, tree, path, from, to, path.edges.size)
  prove every i, edge in path.edges {
    rules.connects(
      tree.network,
      edge_in(tree, edge),
      node_in(tree, path.nodes[i]),
      node_in(tree, path.nodes[i + 1]),
    )
  }
}

// What `good_tree_is_enough` is given about the step and the tree.
spec fn closes_in(before: Network, switch: EdgeId, after: Network, tree: Excerpt) -> Bool {
  rules.is_step(before, :close(switch), after)
    and is_whole_tree(after, tree)
    and tree.edges.has(switch)
}

// Closing the switch in an excerpt of the network before gives an excerpt of the network after.
proof fn twin_closes_too(
  before: Network,
  switch: EdgeId,
  after: Network,
  open_tree: Excerpt,
  tree: Excerpt,
) {
  require rules.is_step(before, :close(switch), after), is_whole_tree(before, open_tree)
  require open_tree.edges.first() == some(switch), not open_tree.edges[1..].has(switch)
  require tree.nodes == open_tree.nodes, tree.edges == open_tree.edges
  require rules.is_step(open_tree.network, :close(EdgeId(0)), tree.network)
  claim closes_in(before, switch, after, tree)
}

proof fn path_was_there(
  before: Network,
  switch: EdgeId,
  after: Network,
  tree: Excerpt,
  path: Path,
  from: NodeId,
  to: NodeId,
) {
  require closes_in(before, switch, after, tree), rules.leads(after, path, from, to)
  require not tree.nodes.has(to)
  claim rules.leads(before, path, from, to)

  path_keeps_its_side(after, tree, path, from, to, path.edges.size)
}

proof fn supply_has_one_side(
  before: Network,
  switch: EdgeId,
  after: Network,
  tree: Excerpt,
  path: Path,
  node: Int,
  part: Part,
) {
  require closes_in(before, switch, after, tree), rules.supplies(after, path, node)

  spec end = path.nodes[path.edges.size]
  claim if rules.passes(path, part) { has_part(tree, part) == tree.nodes.has(end) }
  claim if tree.nodes.has(end) {
    rules.supplies(tree.network, twin(tree, path), Int(node_in(tree, end)))
      and if rules.passes(path, part) { rules.passes(twin(tree, path), part_in(tree, part)) }
  } else {
    rules.supplies(before, path, node)
  }

  path_keeps_its_side(after, tree, path, path.nodes[0], end, path.edges.size)
  if tree.nodes.has(end) { path_has_twin(after, tree, path, path.nodes[0], end) }
}

// The load that the part feeds at those of the first `count` nodes that are in the list.
spec fn load_among(network: Network, part: Part, nodes: [NodeId], count: Int) -> Int {
  range_list(0, count).sum(node => {
    if rules.feeds(network, part, node) and (any id in nodes { Int(id) == node }) {
      rules.demand(network, node)
    } else {
      0
    }
  })
}

proof fn one_more_node(network: Network, part: Part, nodes: [NodeId], size: Int, count: Int) {
  require 0 <= size < nodes.size, count >= 0

  spec node = Int(nodes[size])
  claim load_among(network, part, nodes[..size + 1], count)
    <= load_among(network, part, nodes[..size], count)
      + if node < count and rules.feeds(network, part, node) {
        rules.demand(network, node)
      } else {
        0
      }

  decreases count

  if count > 0 { one_more_node(network, part, nodes, size, count - 1) }
}

proof fn twin_carries_as_much(network: Network, tree: Excerpt, part: Part, size: Int) {
  require tree.is_from(network), 0 <= size <= tree.nodes.size
  require every at, node in tree.nodes {
    if rules.feeds(network, part, Int(node)) { rules.feeds(tree.network, part_in(tree, part), at) }
  }

  claim load_among(network, part, tree.nodes[..size], network.nodes.size)
    <= range_list(0, size).sum(at => {
      if rules.feeds(tree.network, part_in(tree, part), at) {
        rules.demand(tree.network, at)
      } else {
        0
      }
    })

  decreases size

  if size > 0 {
    twin_carries_as_much(network, tree, part, size - 1)
    one_more_node(network, part, tree.nodes, size - 1, network.nodes.size)
  }
}

proof fn load_inside(before: Network, switch: EdgeId, after: Network, tree: Excerpt, part: Part) {
  require closes_in(before, switch, after, tree), has_part(tree, part)
  claim rules.load_on(after, part) <= rules.load_on(tree.network, part_in(tree, part))

  prove every node in 0..after.nodes.size {
    every path: Path {
      if rules.supplies(after, path, node) and rules.passes(path, part) {
        any at, id in tree.nodes {
          Int(id) == node and rules.feeds(tree.network, part_in(tree, part), at)
        }
      }
    }
  } by {
    supply_has_one_side(before, switch, after, tree, path, node, part)
  }

  prove rules.load_on(after, part) == load_among(after, part, tree.nodes, after.nodes.size)

  twin_carries_as_much(after, tree, part, tree.nodes.size)
}

proof fn load_outside(before: Network, switch: EdgeId, after: Network, tree: Excerpt, part: Part) {
  require closes_in(before, switch, after, tree), not has_part(tree, part)
  claim rules.load_on(after, part) <= rules.load_on(before, part)

  prove every node in 0..after.nodes.size {
    every path: Path {
      if rules.supplies(after, path, node) and rules.passes(path, part) {
        rules.feeds(before, part, node)
      }
    }
  } by {
    supply_has_one_side(before, switch, after, tree, path, node, part)
  }
}

proof fn no_overload_grows(
  before: Network,
  switch: EdgeId,
  after: Network,
  tree: Excerpt,
  part: Part,
) {
  require closes_in(before, switch, after, tree)
  require not rules.is_overloaded(tree.network, part_in(tree, part))
  claim if rules.is_overloaded(after, part) {
    rules.load_on(after, part) <= rules.load_on(before, part)
  }

  if has_part(tree, part) {
    load_inside(before, switch, after, tree, part)
  } else {
    load_outside(before, switch, after, tree, part)
  }
}

proof fn supply_is_twinned_or_old(
  before: Network,
  switch: EdgeId,
  after: Network,
  tree: Excerpt,
  node: NodeId,
) {
  require closes_in(before, switch, after, tree), rules.has_supply(after, Int(node))

  spec is_supplied = if tree.nodes.has(node) {
    rules.has_supply(tree.network, Int(node_in(tree, node)))
  } else {
    rules.has_supply(before, Int(node))
  }

  claim is_supplied

  prove every path: Path {
    if rules.supplies(after, path, Int(node)) { is_supplied }
  } by {
    supply_has_one_side(before, switch, after, tree, path, Int(node), :node(node))
  }
}

proof fn no_fault_is_fed(
  before: Network,
  switch: EdgeId,
  after: Network,
  tree: Excerpt,
  part: Part,
) {
  require closes_in(before, switch, after, tree), not rules.is_fed_fault(before, part)
  require not rules.is_fed_fault(tree.network, part_in(tree, part))
  claim not rules.is_fed_fault(after, part)

  if rules.is_fed_fault(after, part) {
    match part {
      :node(node) => supply_is_twinned_or_old(before, switch, after, tree, node)
      // An edge is fed just if its ends are.
      :edge(id) => supply_is_twinned_or_old(before, switch, after, tree, after.edges[id].from)
    }
  }
}

proof fn trees_stay_apart(
  before: Network,
  switch: EdgeId,
  after: Network,
  tree: Excerpt,
  path: Path,
  from: NodeId,
  to: NodeId,
) {
  require closes_in(before, switch, after, tree), rules.leads(after, path, from, to)
  require rules.has_no_loop(before), rules.keeps_sources_apart(before)
  require rules.has_no_loop(tree.network), rules.keeps_sources_apart(tree.network)
  claim if from == to { path.edges.size == 0 }
  claim if rules.is_source(after, from) and rules.is_source(after, to) { from == to }

  if tree.nodes.has(to) {
    path_has_twin(after, tree, path, from, to)
  } else {
    path_was_there(before, switch, after, tree, path, from, to)
  }
}

proof fn good_tree_is_enough(before: Network, switch: EdgeId, after: Network, tree: Excerpt) {
  require closes_in(before, switch, after, tree), rules.is_in_order(before)
  require rules.is_in_order(tree.network)
  require every part: Part { not rules.is_overloaded(tree.network, part) }
  claim rules.is_safe_step(before, :close(switch), after)

  prove every path: Path {
    every from: NodeId {
      every to: NodeId {
        if rules.leads(after, path, from, to) {
          (from != to or path.edges.size == 0)
            and (from == to or not (rules.is_source(after, from) and rules.is_source(after, to)))
        }
      }
    }
  } by {
    trees_stay_apart(before, switch, after, tree, path, from, to)
  }

  prove every part: Part { not rules.is_fed_fault(after, part) } by {
    no_fault_is_fed(before, switch, after, tree, part)
  }

  prove every part: Part {
    if rules.is_overloaded(after, part) {
      rules.load_on(after, part) <= rules.load_on(before, part)
    }
  } by {
    no_overload_grows(before, switch, after, tree, part)
  }
}
