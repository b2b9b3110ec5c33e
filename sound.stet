// Works out whose supply is sound, and so has to be kept, without the planner's help.

part proofs/feeders

import ./fixed { Fixed, open_switches }
import ./flow { Flow }
import ./network { EdgeId, Network, NodeId, Part, Wiring }
import ./rules { Path }
import ./trees { fed_as_its_parent_is, reach_goes_on, reached_all_along }

// Whether each node has supply that's neither faulted nor overloaded.
pub fn supply(network: Network, wiring: Wiring) -> SideTable<NodeId, Bool> {
  proved require network.is_wired_by(wiring)
  claim result.items.size == network.nodes.size
  claim every node, is_sound in result.items { is_sound == rules.has_sound_supply(network, node) }

  fixed = Fixed.of(network, wiring)
  var rest = copy network
  isolate_faults(edit rest, wiring, fixed)
  shed_overloads(edit rest, wiring)
  cut_off_overloads(edit rest, wiring, fixed)
  Flow.of_well_formed(rest, wiring).is_live
}

fn isolate_faults(edit network: Network, wiring: Wiring, fixed: Fixed) {
  proved require network.is_wired_by(wiring), fixed.describes(network)
  claim network == rules.with_faults_isolated(old network)
  claim rules.with_switches_open(network) == rules.with_switches_open(old network)
  claim network.is_wired_by(wiring)

  is_faulted = fixed.joined_to_faults(network)
  open_switches(
    edit network,
    edge => edge.is_faulted or is_faulted[edge.from] or is_faulted[edge.to],
  )
}

fn shed_overloads(edit network: Network, wiring: Wiring) {
  proved require network.is_wired_by(wiring)
  claim network == rules.with_overloads_shed(old network)
  claim rules.with_switches_open(network) == rules.with_switches_open(old network)
  claim network.is_wired_by(wiring)

  is_beyond = beyond_overloads(network, Flow.of_well_formed(network, wiring))
  open_switches(edit network, edge => is_beyond[edge.from] or is_beyond[edge.to])
}

fn cut_off_overloads(edit network: Network, wiring: Wiring, fixed: Fixed) {
  proved require network.is_wired_by(wiring), fixed.describes(network)
  claim network == rules.with_overloads_cut_off(old network)
  claim network.is_wired_by(wiring)

  is_lost = going_with_overloads(network, Flow.of_well_formed(network, wiring), fixed)
  open_switches(edit network, edge => is_lost[edge.from] or is_lost[edge.to])
}

fn beyond_overloads(network: Network, flow: Flow) -> SideTable<NodeId, Bool> {
  proved require flow.describes(network), flow.trees.span(network)
  claim result.items.size == network.nodes.size
  claim every node, is_beyond in result.items {
    is_beyond == rules.is_beyond_overload(network, node)
  }

  overloaded = Set.of(flow.overloads(network))
  var is_beyond = SideTable<NodeId, Bool>.filled(network.nodes, false)
  for rank, node in flow.trees.order {
    invariant is_beyond.items.size == network.nodes.size
    invariant every at, place in flow.trees.places.items {
      if place.rank < rank { is_beyond.items[at] == rules.is_beyond_overload(network, at) }
    }

    proof fed_as_its_parent_is(flow.trees, network, node)
    is_beyond[node] = flow.is_live[node]
      and (overloaded.has(:node(node))
        or (flow.trees.places[node].link is some(link)
          and (overloaded.has(:edge(link.edge)) or is_beyond[link.parent])))
  }

  is_beyond
}

fn going_with_overloads(network: Network, flow: Flow, fixed: Fixed) -> SideTable<NodeId, Bool> {
  proved require flow.describes(network), fixed.describes(network)
  proved require every edge in network.edges { rules.has_node(network, edge.from) }
  claim result.items.size == network.nodes.size
  claim every id: NodeId {
    if rules.has_node(network, id) { result[id] == rules.goes_with_overload(network, id) }
  }

  var is_lost = fixed.joined_to(network, overload_sites(network, flow))
  for id: NodeId, _ in network.nodes {
    if fixed.flow.is_live[id] { is_lost[id] = false }
  }

  is_lost
}

fn overload_sites(network: Network, flow: Flow) -> List<NodeId> {
  proved require flow.describes(network)
  claim every node: NodeId { result.has(node) == rules.is_overload_site(network, node) }

  var sites = List<NodeId>()
  for id: EdgeId, edge in network.edges {
    if flow.edge_loads[id] > edge.capacity { sites.push(edge.from) }
  }

  sites
}
