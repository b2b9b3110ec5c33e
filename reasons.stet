// When the reason for a refusal is true, in the terms of rules.stet. Like those, these definitions
// are never compiled and call none of the package's code.

import ./network { EdgeId, Network, NodeId }
import ./problem { Problem }
import ./rules { Path }

// Whether the network has this problem, and so can be neither planned for nor checked.
pub spec fn is_malformed(network: Network, problem: Problem) -> Bool {
  match problem {
    :unknown_node(id) => network.edges.get(Int(id)) is some(edge)
      and not (rules.has_node(network, edge.from) and rules.has_node(network, edge.to))
    :total_load_too_large => total_demand(network) > Int.max_value()
    :loop_through(id) => is_on_loop(network, id)
    :joined_sources(a, b) => a != b
      and rules.is_source(network, a)
      and rules.is_source(network, b)
      and rules.reaches(network, a, b)
    else => false
  }
}

pub spec fn total_demand(network: Network) -> Int {
  network.nodes.sum(node => if node.role is :consumer(load, _) { load } else { 0 })
}

pub spec fn is_on_loop(network: Network, id: EdgeId) -> Bool {
  any path: Path {
    path.nodes.first() is some(node)
      and rules.leads(network, path, node, node)
      and path.edges.has(id)
  }
}
