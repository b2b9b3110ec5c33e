// Makes a plan in two stages: what the control room can do by itself, and then what needs a crew.

import ./admission
import ./network { Network, Operation, Wiring }
import ./outcome
import ./planner/planner
import ./replay { Plan }

// The network has to have been admitted.
pub fn plan(network: Network, wiring: Wiring) -> Plan {
  proved require network.is_wired_by(wiring)

  if not network.edges.any(edge => edge.needs_crew()) {
    return checked(network, planner.propose(network, wiring))
  }

  pause = remote_stage(network)
    else return checked(network, planner.propose_for_crew(network, wiring, start: network))

  crew = checked(pause.network, planner.propose_for_crew(network, wiring, start: pause.network))
  if outcome.gains(pause, crew) { pause.followed_by(crew) } else { pause }
}

// Returns none if no remote switch lies between some fault and a working source.
fn remote_stage(network: Network) -> Plan? {
  view = remote_view(network)
  wiring = admission.admit(view) catch _ { return none }
  checked(network, planner.propose(view, wiring))
}

// A closed manual switch becomes a fixed edge. An open one is marked as faulted, so that it's never
// closed. Removing it would change the other edges' ids.
fn remote_view(network: Network) -> Network {
  var view = copy network
  for edit edge in view.edges {
    if not edge.needs_crew() { continue }
    if edge.position is :closed { edge.position = :fixed } else { edge.is_faulted = true }
  }

  view
}

fn checked(start: Network, operations: [Operation]) -> Plan {
  Plan.of(start, operations) catch refusal { panic("the planner has a bug: {refusal}") }
}
