// Every Plan is made here, by taking its operations on a switchboard and reading off the result.

import ./network { Amount, EdgeId, Network, NodeId, Operation, Part }
import ./problem { Refusal }
import ./reasons
import ./rules
import ./switchboard { Switchboard }

// A safe list of operations, and the state that it leads to.
pub type Plan {
  pub readonly operations: List<Operation>,
  // The network with its switches in their final positions.
  pub readonly network: Network,
  pub readonly edge_loads: SideTable<EdgeId, Amount>,
  // The load that's fed at or through each node. For a source, that's all that it supplies.
  pub readonly node_loads: SideTable<NodeId, Amount>,
  // The consumers who are left with no supply, in the order in which they were added.
  pub readonly unserved: List<NodeId>,
  // The sources and edges that were beyond their capacity at the start, and still are.
  pub readonly overloaded: List<Part>,
  stages: Stages,
}
  claim rules.has_no_loop(@network) and rules.keeps_sources_apart(@network)
  claim every part: Part { not rules.is_fed_fault(@network, part) }
  claim rules.are_exact(@network, @node_loads.items, @edge_loads.items)
  claim every node: NodeId { @unserved.has(node) == rules.is_unserved(@network, node) }
  claim every part: Part { @overloaded.has(part) == rules.is_overloaded(@network, part) }

Plan is Equal

type Stages = remote_only | crew_only | both(remote: Box<Plan>)

// The remote stage, as a plan of its own. Its operations are the first of this one's, and the rest
// of it describes the state in which to wait for a crew. It's none if the plan has no pause.
pub fn Plan.pause(self) -> read Plan? {
  match @stages {
    :remote_only => self
    :crew_only => none
    :both(remote) => remote.value
  }
}

// The plan that pauses after this one, and then goes on with the crew's.
internal fn Plan.followed_by(take self, take crew: Plan) -> Plan {
  Plan { ..crew, operations: @operations + crew.operations, stages: :both(Box.of(self)) }
}

internal fn Plan.load_on(self, part: Part) -> Amount {
  match part {
    :node(node) => @node_loads[node]
    :edge(edge) => @edge_loads[edge]
  }
}

pub fn Plan.of(start: Network, operations: [Operation]) -> Plan fails Refusal {
  claim if succeeds {
    result.operations == operations and rules.is_safe_run(start, operations, result.network)
  }

  claim if succeeds {
    if rules.moves_only_remote_switches(start, operations) {
      result.pause() == some(result)
    } else {
      result.pause() is none
    }
  }

  claim if succeeds { reasons.is_well_formed(start) }
  claim if fails refusal {
    reasons.stops_run(start, operations, refusal.problem, refusal.step)
  }

  var board = Switchboard.of(start) catch problem { fail Refusal.of(start, problem) }
  for step, operation in operations {
    // The steps so far were safe.
    invariant board.is_valid() and rules.is_safe_run(start, operations[..step], board.network)

    board.take_step(operation) catch problem { fail Refusal.of(board.network, problem, step) }
  }

  (network, flow) = board.finish()
  if flow.fed_faults(network).first() is some(fault) { fail Refusal.of(network, :fed_fault(fault)) }

  needs_crew = operations.any(operation => start.edges[operation.edge()].needs_crew())
  Plan {
    operations: copy operations,
    edge_loads: flow.edge_loads,
    node_loads: flow.node_loads,
    unserved: flow.unserved(network),
    overloaded: flow.overloads(network),
    network,
    stages: if needs_crew { :crew_only } else { :remote_only },
  }
}
