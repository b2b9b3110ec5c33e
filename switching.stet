// Plans switch changes in a network that must run as separate trees.
//
// Describe the network with `Network`'s `add_` methods, mark its faults, and call `plan`. No step
// of the plan closes a loop, joins two sources, feeds a fault or pushes anything beyond its
// capacity.

pub module

import ./admission
import ./network as networks
import ./problem
import ./reasons
import ./replay
import ./rules
import ./stages

pub type Network = networks.Network
pub type Node = networks.Node
pub type NodeId = networks.NodeId
pub type Role = networks.Role
pub type Edge = networks.Edge
pub type EdgeId = networks.EdgeId
pub type Position = networks.Position
pub type Amount = networks.Amount
pub type Percent = networks.Percent
pub type Part = networks.Part
pub type Problem = problem.Problem
pub type Refusal = problem.Refusal
pub type Operation = networks.Operation
pub type Plan = replay.Plan

// Finds a safe list of operations that isolates the faults, relieves the overloads and restores
// supply, highest priority first. Those before its pause need no crew, and the network's reserve is
// kept free of new load. It fails if the network is malformed, already has a loop or joined
// sources, or has a fault that no switch can cut off from a working source.
pub fn plan(network: Network) -> Plan fails Refusal {
  claim if succeeds {
    rules.is_safe_run(network, result.operations, result.network)
  }

  claim if succeeds { rules.keeps_sound_supply(network, result.network) }
  claim if succeeds { rules.spares_healthy_feeders(network, result.network) }
  claim if succeeds { rules.is_relieved(result.network) }
  claim if succeeds {
    result.network.reserve == network.reserve
      and rules.keeps_reserve(network, result.network)
      and rules.fills_no_reserve(network, result.network)
  }

  claim if succeeds and result.pause() is some(pause) {
    pause.network.reserve == network.reserve and rules.fills_no_reserve(network, pause.network)
  }

  claim if succeeds {
    (result.pause() is none) == reasons.has_no_safe_pause(network)
  }

  claim if succeeds and result.pause() is some(pause) {
    stages.is_safe_pause(network, pause) and stages.goes_on_from(pause, result)
  }

  claim if succeeds {
    every reason: Problem { not reasons.stops_plan(network, reason) }
  }

  claim if fails refusal {
    refusal.step is none and reasons.stops_plan(network, refusal.problem)
  }

  wiring = admission.admit(network) catch reason { fail Refusal.of(network, reason) }
  checked = stages.plan(network, wiring)
  proof rules.more_load_is_new_load(network, checked.operations, checked.network)
  spec paused = checked.pause() else checked
  proof rules.more_load_is_new_load(network, paused.operations, paused.network)
  checked
}

// Tries your own list of operations, and returns what it leads to. It fails at the first step that
// isn't safe, or if a fault is still fed at the end. The list isn't split into stages, so its pause
// is at the end if it moves no manual switch, and otherwise it has none.
pub fn check(network: Network, operations: [Operation]) -> Plan fails Refusal {
  claim if succeeds {
    result.operations == operations and rules.is_safe_run(network, operations, result.network)
  }

  claim if succeeds { reasons.is_well_formed(network) }
  claim if fails refusal {
    reasons.stops_run(network, operations, refusal.problem, refusal.step)
  }

  // No safe list is refused.
  claim if fails and reasons.is_well_formed(network) {
    every end: Network {
      if rules.is_safe_run(network, operations, end) {
        any part: Part { rules.is_fed_fault(end, part) }
      }
    }
  }

  Plan.of(network, operations) catch refusal {
    proof reasons.true_refusal_is_needed(network, operations, refusal.problem, refusal.step)
    fail refusal
  }
}
