// The most that each edge and source may carry in a layout. That's its capacity less the reserve,
// except that one which is into its reserve at the start may keep the load that it has.

import ../fixed { flow_after_opening }
import ../network { Amount, EdgeId, Network, NodeId, Wiring }

// A node that isn't a source has a limit of 0, which is never used.
pub data Limits { edges: SideTable<EdgeId, Amount>, sources: SideTable<NodeId, Amount> }

// The limits between steps, where only the capacities count.
pub fn Limits.of_capacities(network: Network) -> Limits {
  Limits {
    edges: SideTable.filled_by(network.edges, edge => edge.capacity),
    sources: SideTable.filled_by(network.nodes, node => if node.role is :source(capacity) {
      capacity
    } else {
      0
    }),
  }
}

// The network is the one that was given, and has to be free of loops and joined sources.
pub fn Limits.of(network: Network, wiring: Wiring) -> Limits {
  proved require network.is_wired_by(wiring)

  var limits = Limits.of_capacities(network)
  if network.reserve == 0 { return limits }
  start = flow_after_opening(network, wiring)
  for at, edit limit in limits.edges.items {
    limit = max(network.less_reserve(limit), min(limit, start.edge_loads.items[at]))
  }

  for at, edit limit in limits.sources.items {
    limit = max(network.less_reserve(limit), min(limit, start.node_loads.items[at]))
  }

  limits
}
