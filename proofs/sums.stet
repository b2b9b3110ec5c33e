// Why adding each node's total to its parent's, from the last rank to the first, gives exact loads.

part of flow

// The sum of the first `count` loads that have reached `top`, once each node that ranks at least
// `lowest` has passed its total up.
spec fn total_under(trees: Trees, own: [Amount], top: Int, lowest: Int, count: Int) -> Int {
  decreases count

  if count <= 0 { return 0 }
  load = if trees.is_under(count - 1, top, lowest) { own.get(count - 1) else 0 } else { 0 }
  total_under(trees, own, top, lowest, count - 1) + load
}

spec fn is_parent(trees: Trees, top: Int, node: NodeId) -> Bool {
  trees.places.get(node) is some(place) and place.link is some(link) and Int(link.parent) == top
}

spec fn load_below(network: Network, trees: Trees, node_loads: [Amount], edge: Int) -> Int {
  node_loads.get(trees.lower_end(network, edge)) else 0
}

proof fn totals_start_alone(network: Network, trees: Trees, own: [Amount], top: Int, count: Int) {
  require trees.span(network), own.size == network.nodes.size, 0 <= count <= own.size
  claim total_under(trees, own, top, trees.order.size, count)
    == if 0 <= top < count { own[top] } else { 0 }
  decreases count

  if count > 0 { totals_start_alone(network, trees, own, top, count - 1) }
}

proof fn one_more_link(network: Network, trees: Trees, node: Int, top: Int, rank: Int) {
  require trees.span(network), 0 <= rank < trees.order.size

  spec was_under = trees.is_under(node, top, rank + 1)
  spec arrives = is_parent(trees, top, trees.order[rank])
    and trees.is_under(node, Int(trees.order[rank]), rank + 1)
  claim trees.is_under(node, top, rank) == (was_under or arrives) and not (was_under and arrives)

  decreases trees.rank_of(node)

  if trees.places.items.get(node) is some(place)
      and place.link is some(link)
      and trees.rank_of(Int(link.parent)) < place.rank {
    one_more_link(network, trees, Int(link.parent), top, rank)
  }
}

proof fn one_more_link_adds(
  network: Network,
  trees: Trees,
  own: [Amount],
  top: Int,
  rank: Int,
  count: Int,
) {
  require trees.span(network), 0 <= rank < trees.order.size
  claim total_under(trees, own, top, rank, count)
    == total_under(trees, own, top, rank + 1, count)
      + if is_parent(trees, top, trees.order[rank]) {
        total_under(trees, own, Int(trees.order[rank]), rank + 1, count)
      } else {
        0
      }

  decreases count

  if count > 0 {
    one_more_link_adds(network, trees, own, top, rank, count - 1)
    one_more_link(network, trees, count - 1, top, rank)
  }
}

spec fn are_live_loads(network: Network, trees: Trees, own: [Amount]) -> Bool {
  own.size == network.nodes.size and every node, load in own {
    load == if trees.is_powered(network, node) { rules.demand(network, node) } else { 0 }
  }
}

proof fn total_is_what_it_feeds(
  network: Network,
  trees: Trees,
  own: [Amount],
  part: Part,
  count: Int,
) {
  require trees.span(network), are_live_loads(network, trees, own), 0 <= count <= own.size
  claim total_under(trees, own, trees.top_of(network, part), 0, count)
    == range_list(0, count)
      .sum(node => if rules.feeds(network, part, node) { rules.demand(network, node) } else { 0 })
  decreases count

  if count > 0 {
    total_is_what_it_feeds(network, trees, own, part, count - 1)
    supply_follows_the_trees(trees, network, count - 1, part)
  }
}

proof fn no_total_under_no_node(trees: Trees, own: [Amount], count: Int) {
  claim total_under(trees, own, -1, 0, count) == 0
  decreases count

  if count > 0 {
    nothing_is_under_no_node(trees, count - 1)
    no_total_under_no_node(trees, own, count - 1)
  }
}

proof fn loads_are_exact(network: Network, flow: Flow, own: SideTable<NodeId, Amount>) {
  spec trees = flow.trees
  spec size = network.nodes.size

  require trees.span(network), are_live_loads(network, trees, own.items)
  require flow.is_live.items.size == size,
    flow.node_loads.items.size == size,
    flow.edge_loads.items.size == network.edges.size
  require every node, is_live in flow.is_live.items { is_live == trees.is_powered(network, node) }
  require every top, load in flow.node_loads.items {
    load == total_under(trees, own.items, top, 0, size)
  }

  require every at, load in flow.edge_loads.items {
    load == load_below(network, trees, flow.node_loads.items, at)
  }

  claim flow.describes(network)

  no_total_under_no_node(trees, own.items, size)
  prove every node, is_live in flow.is_live.items {
    is_live == rules.has_supply(network, node)
  } by {
    supply_follows_the_trees(trees, network, node, :node(NodeId(0)))
  }

  prove every node: NodeId {
    if rules.has_node(network, node) {
      flow.node_loads[node] == rules.load_on(network, :node(node))
    }
  } by {
    total_is_what_it_feeds(network, trees, own.items, :node(node), size)
  }

  prove every edge: EdgeId {
    if Int(edge) < network.edges.size {
      flow.edge_loads[edge] == rules.load_on(network, :edge(edge))
    }
  } by {
    // An edge feeds just what its lower end does.
    total_is_what_it_feeds(network, trees, own.items, :edge(edge), size)
  }
}
