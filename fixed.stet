// What no switch can change: which nodes are fixed together, and what's fed with every switch open.
// The planner has its own sections, but those aren't trusted, and these are proved.

import ./flow { Flow }
import ./network { Edge, Network, NodeId, Wiring }
import ./rules
import ./trees { trees_are_what_is_joined }

// The flow with every switch open. Each of its trees is a group of nodes that fixed edges join.
pub data Fixed { flow: Flow }

// The network has to be free of loops and joined sources.
pub fn Fixed.of(network: Network, wiring: Wiring) -> Fixed {
  proved require network.is_wired_by(wiring)
  claim result.describes(network)

  var opened = copy network
  open_switches(edit opened, _ => true)
  Fixed { flow: Flow.of_well_formed(opened, wiring) }
}

pub spec fn Fixed.describes(self, network: Network) -> Bool {
  opened = rules.with_switches_open(network)
  @flow.describes(opened) and @flow.trees.span(opened)
}

// Whether each node is fixed to any of these.
pub fn Fixed.joined_to(self, network: Network, nodes: [NodeId]) -> SideTable<NodeId, Bool> {
  proved require @describes(network), every node in nodes { rules.has_node(network, node) }
  claim result.items.size == network.nodes.size
  claim every id: NodeId {
    if rules.has_node(network, id) {
      result[id] == any node in nodes { rules.are_fixed_together(network, node, id) }
    }
  }

  proof trees_are_what_is_joined(@flow.trees, rules.with_switches_open(network))
  places = @flow.trees.places
  roots = Set.of(nodes.map(node => places[node].root))
  SideTable.filled_by(places.items, place => roots.has(place.root))
}

// Whether each node is faulted, or is fixed to a fault.
pub fn Fixed.joined_to_faults(self, network: Network) -> SideTable<NodeId, Bool> {
  proved require @describes(network),
    every edge in network.edges { rules.has_node(network, edge.from) }
  claim result.items.size == network.nodes.size
  claim every id: NodeId {
    if rules.has_node(network, id) { result[id] == rules.is_fixed_to_fault(network, id) }
  }

  @joined_to(network, fault_sites(network))
}

fn fault_sites(network: Network) -> List<NodeId> {
  claim every node: NodeId { result.has(node) == rules.is_fault_site(network, node) }

  var sites = List<NodeId>()
  for id: NodeId, node in network.nodes {
    if node.is_faulted { sites.push(id) }
  }

  for edge in network.edges {
    if edge.is_faulted and edge.position is :fixed { sites.push(edge.from) }
  }

  sites
}

pub fn open_switches(edit network: Network, should_open: pure fn(Edge) -> Bool) {
  for edit edge in network.edges {
    if edge.position is :closed and should_open(edge) { edge.position = :open }
  }
}
