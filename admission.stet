// Decides whether a plan can be made for a network, or for its remote stage.

import ./fixed { Fixed }
import ./network { Network, NodeId, Wiring }
import ./problem { Problem }
import ./reasons
import ./rules
import ./trees { Trees }

pub fn admit(network: Network) -> Wiring fails Problem {
  claim if succeeds { network.is_wired_by(result) }
  claim if succeeds {
    every problem: Problem { not reasons.stops_plan(network, problem) }
  }

  claim if fails problem { reasons.stops_plan(network, problem) }

  wiring = network.wiring()
  _ = Trees.of(network, wiring)
  is_faulted = Fixed.of(network, wiring).joined_to_faults(network)
  for id: NodeId, node in network.nodes {
    if node.is_working_source() and is_faulted[id] { fail :cannot_isolate(id) }
  }

  wiring
}

// A closed manual switch becomes a fixed edge. An open one is marked as faulted, so that it's never
// closed. Removing it would change the other edges' ids.
pub fn remote_view(network: Network) -> Network {
  claim result == rules.without_crew(network)

  var view = copy network
  for edit edge in view.edges {
    if not edge.needs_crew() { continue }
    if edge.position is :closed { edge.position = :fixed } else { edge.is_faulted = true }
  }

  view
}
