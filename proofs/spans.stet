// Why a part feeds each node whose number is in its area.

part of areas

spec fn are_ranked(trees: Trees) -> Bool {
  every place in trees.places.items {
    if place.link is some(link) { trees.rank_of(Int(link.parent)) < place.rank }
  }
}

// Whether the nodes from `first` to `last` in the order are all at or under the first.
spec fn are_under(trees: Trees, order: [NodeId], first: Int, last: Int) -> Bool {
  0 <= first <= last < order.size
    and every number in first..last + 1 { trees.is_under(Int(order[number]), Int(order[first]), 0) }
}

proof fn under_the_parent_too(trees: Trees, node: Int, child: NodeId, parent: NodeId) {
  require are_ranked(trees), trees.is_under(node, Int(child), 0)
  require trees.places.get(child) is some(place)
    and place.link is some(link)
    and link.parent == parent
  claim trees.is_under(node, Int(parent), 0)
  decreases trees.rank_of(node)

  if node != Int(child) and trees.places.items[node].link is some(up) {
    under_the_parent_too(trees, Int(up.parent), child, parent)
  }
}

proof fn areas_follow_the_trees(network: Network, trees: Trees, areas: Areas) {
  require trees.span(network), areas.numbers.items.size == network.nodes.size
  require areas.nodes.items.size == network.nodes.size, areas.edges.items.size == network.edges.size
  require every top, area in areas.nodes.items {
    every at, number in areas.numbers.items {
      if area.has(number) { rules.has_supply(network, at) and trees.is_under(at, top, 0) }
    }
  }

  require every at, area in areas.edges.items {
    area == nowhere or areas.nodes.items.get(trees.lower_end(network, at)) == some(area)
  }

  claim areas.describe(network)

  prove every part: Part {
    every at in 0..network.nodes.size {
      if rules.has_supply(network, at) and trees.is_under(at, trees.top_of(network, part), 0) {
        rules.feeds(network, part, at)
      }
    }
  } by {
    supply_follows_the_trees(trees, network, at, part)
  }
}
