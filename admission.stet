// Decides whether a plan can be made for a network.

import ./fixed { Fixed }
import ./network { Network, NodeId, Wiring }
import ./problem { Problem }
import ./reasons
import ./trees { Trees }

pub fn admit(network: Network) -> Wiring fails Problem {
  claim if succeeds { network.is_wired_by(result) }
  claim if succeeds {
    every problem: Problem { not reasons.stops_plan(network, problem) }
  }

  claim if fails problem { reasons.stops_plan(network, problem) }

  wiring = network.wiring()
  _ = Trees.of(network, wiring)
  is_faulted = Fixed.of(network, wiring).joined_to_faults(network)
  for id: NodeId, node in network.nodes {
    if node.is_working_source() and is_faulted[id] { fail :cannot_isolate(id) }
  }

  wiring
}
