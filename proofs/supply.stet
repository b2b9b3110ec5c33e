// Why a node's only path from a source is the one down its own tree.

part of trees

// The path from the node's root down to the node.
spec fn path_down(trees: Trees, node: NodeId) -> Path {
  decreases trees.rank_of(Int(node))

  if trees.places.get(node) is some(place)
      and place.link is some(link)
      and trees.rank_of(Int(link.parent)) < place.rank {
    above = path_down(trees, link.parent)
    Path { nodes: above.nodes + [node], edges: above.edges + [link.edge] }
  } else {
    Path { nodes: [node], edges: [] }
  }
}

proof fn path_down_leads(trees: Trees, network: Network, node: NodeId) {
  require trees.span(network), rules.has_node(network, node)
  claim rules.leads(network, path_down(trees, node), trees.places[node].root, node)
  claim every above in path_down(trees, node).nodes {
    trees.rank_of(Int(above)) <= trees.rank_of(Int(node))
  }

  claim trees.places[trees.places[node].root].link is none
  decreases trees.rank_of(Int(node))

  if trees.places[node].link is some(link) { path_down_leads(trees, network, link.parent) }
}

// The first steps of a path from a root pass the nodes above the one that they reach, and no
// others.
proof fn path_passes_those_above(
  trees: Trees,
  network: Network,
  path: Path,
  from: NodeId,
  to: NodeId,
  top: NodeId,
  steps: Int,
) {
  require trees.span(network), rules.leads(network, path, from, to), trees.places[from].link is none
  require 0 <= steps <= path.edges.size
  claim trees.is_under(Int(path.nodes[steps]), Int(top), 0)
    == any i in 0..steps + 1 { path.nodes[i] == top }
  decreases steps

  if steps > 0 {
    path_descends(trees, network, path, from, to)
    prove trees.is_well_placed(network, path.nodes[steps])
    path_passes_those_above(trees, network, path, from, to, top, steps - 1)
  }
}

proof fn path_descends(trees: Trees, network: Network, path: Path, from: NodeId, to: NodeId) {
  require trees.span(network), rules.leads(network, path, from, to), trees.places[from].link is none
  claim every i, edge in path.edges {
    trees.places[path.nodes[i + 1]].link == some(Link { edge, parent: path.nodes[i] })
  }

  // A root has no link, so the first step has to be away from it.
  if path.edges.size > 0 { path_keeps_descending(trees, network, path, from, to, 0) }
}

// Whether the node's tree is rooted at a working source.
pub spec fn Trees.is_powered(self, network: Network, node: Int) -> Bool {
  @places.items.get(node) is some(place)
    and rules.is_source(network, place.root)
    and not network.nodes[place.root].is_faulted
}

// The end of an edge that hangs by it, or else -1.
pub spec fn Trees.lower_end(self, network: Network, at: Int) -> Int {
  edge = network.edges.get(at) else return -1
  if @is_linked_by(edge.from, at) {
    Int(edge.from)
  } else if @is_linked_by(edge.to, at) {
    Int(edge.to)
  } else {
    -1
  }
}

// The node through which all of a part's load goes, or else -1.
pub spec fn Trees.top_of(self, network: Network, part: Part) -> Int {
  match part {
    :node(node) => Int(node)
    :edge(edge) => @lower_end(network, Int(edge))
  }
}

pub proof fn nothing_is_under_no_node(trees: Trees, node: Int) {
  require node >= 0
  claim not trees.is_under(node, -1, 0)
}

proof fn supply_path_passes(trees: Trees, network: Network, path: Path, node: Int, part: Part) {
  require trees.span(network), rules.supplies(network, path, node)
  claim trees.is_powered(network, node)
  claim rules.passes(path, part) == trees.is_under(node, trees.top_of(network, part), 0)

  size = path.edges.size
  from = path.nodes[0]
  to = path.nodes[size]
  path_stays_in_its_tree(trees, network, path, from, to, size)
  match part {
    :node(top) => path_passes_those_above(trees, network, path, from, to, top, size)
    :edge(id) => {
      path_descends(trees, network, path, from, to)
      nothing_is_under_no_node(trees, node)
      if path.edges.find(id) is some(i) {
        path_passes_those_above(trees, network, path, from, to, path.nodes[i + 1], size)
      } else if network.edges.get(Int(id)) is some(edge)
          and trees.lower_end(network, Int(id)) >= 0 {
        lower = if trees.is_linked_by(edge.from, Int(id)) { edge.from } else { edge.to }
        path_passes_those_above(trees, network, path, from, to, lower, size)
      }
    }
  }
}

pub proof fn supply_follows_the_trees(trees: Trees, network: Network, node: Int, part: Part) {
  require trees.span(network), 0 <= node < network.nodes.size
  claim rules.has_supply(network, node) == trees.is_powered(network, node)
  claim rules.feeds(network, part, node)
    == (trees.is_powered(network, node) and trees.is_under(node, trees.top_of(network, part), 0))

  prove every path: Path {
    if rules.supplies(network, path, node) {
      trees.is_powered(network, node)
        and rules.passes(path, part) == trees.is_under(node, trees.top_of(network, part), 0)
    }
  } by {
    supply_path_passes(trees, network, path, node, part)
  }

  if trees.is_powered(network, node) {
    id = trees.order[trees.rank_of(node)]
    path_down_leads(trees, network, id)
  }
}

// What feeds a node is the node itself, its link, and whatever feeds its parent.
pub proof fn fed_as_its_parent_is(trees: Trees, network: Network, node: NodeId) {
  require trees.span(network), rules.has_node(network, node)
  claim if trees.places[node].link is some(link) {
    rules.has_node(network, link.parent)
      and trees.places[link.parent].rank < trees.places[node].rank
  }

  claim every part: Part {
    rules.feeds(network, part, Int(node))
      == (rules.has_supply(network, Int(node))
        and (part == :node(node)
          or (trees.places[node].link is some(link)
            and (part == :edge(link.edge) or rules.feeds(network, part, Int(link.parent))))))
  } by {
    supply_follows_the_trees(trees, network, Int(node), part)
    if trees.places[node].link is some(link) {
      supply_follows_the_trees(trees, network, Int(link.parent), part)
    }
  }
}
