// Groups the nodes that fixed edges join. No switch can split such a section, so it gets supply
// whole or not at all.

import graph { UnionFind }
import ../areas { Span, nowhere }
import ../network { Amount, EdgeId, Network, NodeId, Wiring }
import ../sound
import ../trees { Link }
import ./limits { Limits }

pub type SectionId = index of Sections.all

// A healthy switch on the edge of a section, with its end in that section and its other end.
pub data Exit { edge: EdgeId, inside: NodeId, outside: NodeId }

// The link that feeds the section by this exit.
pub fn Exit.link(self) -> Link { Link { edge: @edge, parent: @outside } }

// The consumers of one priority: how much they draw, and how many they are.
pub data Share { priority: Int, load: Amount, consumers: Size }

Share is Ordered

// What it's worth to serve some consumers, as their shares from the highest priority down. Worths
// compare with `<`, so no amount at a lower priority makes up for a loss at a higher one.
pub type Worth = List<Share>

pub fn worth_of(network: Network, nodes: [NodeId]) -> Worth {
  var shares = Map<Int, Share>()
  for node in nodes {
    :consumer(load, priority) = network.nodes[node].role else continue
    edit share = shares.get_or_insert(priority, Share { priority, load: 0, consumers: 0 })
    share.load += load
    share.consumers += 1
  }

  shares.values().sorted().reversed()
}

pub data Section {
  nodes: List<NodeId> = [],
  // The switches that lead to other healthy sections.
  exits: List<Exit> = [],
  load: Amount = 0,
  origin: Span = nowhere,
  worth: Worth = [],
  is_faulted: Bool = false,
  // Whether its supply at the start is neither faulted nor overloaded, and so has to be kept.
  is_sound: Bool = false,
}

pub fn Section.has_sound_consumer(self) -> Bool { @is_sound and not @worth.is_empty() }

pub data Sections {
  all: List<Section>,
  of_node: SideTable<NodeId, SectionId>,
  // Whether the edge is a healthy switch between two healthy sections.
  is_usable: SideTable<EdgeId, Bool>,
  // For a fixed edge, the load of the part of its section that's on the side of its `to` end.
  load_beyond_to: SideTable<EdgeId, Amount>,
  // How many fixed edges the section's own load would overload, if its supply came in at this node.
  overloads_from: SideTable<NodeId, Int>,
}

// The network has to be free of loops.
pub fn Sections.of(network: Network, wiring: Wiring, limits: Limits) -> Sections {
  proved require network.is_wired_by(wiring)

  is_sound = sound.supply(network, wiring)
  var sections = grouped(network)
  for id: NodeId, node in network.nodes {
    edit section = sections.all[sections.of_node[id]]
    section.nodes.push(id)
    section.load += node.load()
    section.origin = section.origin.joined(limits.origin_of(id, node.load()))
    section.is_sound = is_sound[id]
    if node.is_faulted { section.is_faulted = true }
  }

  for edit section in sections.all { section.worth = worth_of(network, section.nodes) }

  for edge in network.edges {
    if edge.is_faulted and edge.position is :fixed {
      sections.all[sections.of_node[edge.from]].is_faulted = true
    }
  }

  for id: EdgeId, edge in network.edges {
    (from, to) = (sections.of_node[edge.from], sections.of_node[edge.to])
    if from == to
        or edge.is_faulted
        or sections.all[from].is_faulted
        or sections.all[to].is_faulted {
      continue
    }

    sections.is_usable[id] = true
    sections.all[from].exits.push(Exit { edge: id, inside: edge.from, outside: edge.to })
    sections.all[to].exits.push(Exit { edge: id, inside: edge.to, outside: edge.from })
  }

  sections.weigh_fixed_edges(network, wiring, limits)
  sections
}

fn Sections.weigh_fixed_edges(edit self, network: Network, wiring: Wiring, limits: Limits) {
  var loads = SideTable<NodeId, Amount>.filled_by(network.nodes, node => node.load())
  for section in @all {
    root = section.nodes[0]
    tree = fixed_tree(network, wiring, root)
    for (node, link) in reverse tree {
      (edge, below) = (network.edges[link.edge], loads[node])
      loads[link.parent] += below
      @load_beyond_to[link.edge] = if node == edge.to { below } else { section.load - below }
      @overloads_from[root] += Int(is_too_thin(limits, link.edge, node, below))
    }

    // Moving the way in by one edge turns just that edge round.
    for (node, link) in tree {
      change = Int(is_too_thin(limits, link.edge, link.parent, section.load - loads[node]))
        - Int(is_too_thin(limits, link.edge, node, loads[node]))
      @overloads_from[node] = @overloads_from[link.parent] + change
    }
  }
}

// Whether a fixed edge can't carry the part of its section that's on this end's side. That load is
// all the edge's own if it fed this end at the start, and is all new otherwise.
fn is_too_thin(limits: Limits, edge: EdgeId, end: NodeId, load: Amount) -> Bool {
  load > limits.edges[edge].on(limits.origin_of(end, load))
}

// The other nodes that are fixed to the root, each with its link, and each after its parent.
fn fixed_tree(network: Network, wiring: Wiring, root: NodeId) -> List<(NodeId, Link)> {
  var tree = List<(NodeId, Link)>(), waiting: List<(NodeId, EdgeId?)> = [(root, none)]
  while waiting.pop() is some((parent, way_in)) {
    for edge in wiring[parent] {
      if network.edges[edge].position is not :fixed or edge == way_in { continue }
      node = network.edges[edge].other_end(parent)
      tree.push((node, Link { edge, parent }))
      waiting.push((node, edge))
    }
  }

  tree
}

fn grouped(network: Network) -> Sections {
  var groups = UnionFind.new()
  for edge in network.edges {
    if edge.position is :fixed { _ = groups.union(Int(edge.from), Int(edge.to)) }
  }

  var ids = Map<Int, SectionId>(), of_node = SideTable<NodeId, SectionId>.new()
  for group in groups.labels(network.nodes.size) {
    of_node.push(ids.get_or_insert(group, SectionId(ids.size)))
  }

  Sections {
    all: List.filled(ids.size, Section {}),
    of_node,
    is_usable: SideTable.filled(network.edges, false),
    load_beyond_to: SideTable.filled(network.edges, 0),
    overloads_from: SideTable.filled(network.nodes, 0),
  }
}

pub fn Sections.around(self, node: NodeId) -> read Section { @all[@of_node[node]] }

// One edge of a route through dead sections. A switch picks up the section that it leads to, and a
// fixed edge picks up nothing more. `room` is the most that the sections after that one may draw.
pub data Crossing { picks_up: Amount, origin: Span, room: Amount }

// Returns none if no route can take this link. `after` is the origin of those later sections' load.
pub fn Sections.crossing(
  self,
  network: Network,
  limits: Limits,
  link: Link,
  after: Span,
) -> Crossing? {
  (edge, limit) = (network.edges[link.edge], limits.edges[link.edge])
  node = edge.other_end(link.parent)
  (load, origin) = (@around(node).load, @around(node).origin)
  if edge.position is :fixed {
    beyond_to = @load_beyond_to[link.edge]
    beyond = if node == edge.to { beyond_to } else { load - beyond_to }
    most = limit.on(after.joined(limits.origin_of(node, beyond)))
    return Crossing { picks_up: 0, origin: nowhere, room: try Amount.of(most - beyond) }
  }

  if not @is_usable[link.edge] or @overloads_from[node] > 0 { return none }
  Crossing { picks_up: load, origin, room: try Amount.of(limit.on(after.joined(origin)) - load) }
}
