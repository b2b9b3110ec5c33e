// Takes operations one at a time, and refuses any that isn't safe. Every Plan is made here, and
// the tree around each switch that closes is worked out afresh, so nothing the planner believed is
// trusted. Opening a switch is proved to be safe, and needs no such check.

import ./flow { Flow }
import ./nearby
import ./network { Amount, EdgeId, Network, NodeId, Operation, Part, Wiring }
import ./problem { Problem, Refusal }
import ./reasons
import ./rules

// A safe list of operations, and the state that it leads to.
pub type Plan {
  pub readonly operations: List<Operation>,
  // The network with its switches in their final positions.
  pub readonly network: Network,
  pub readonly edge_loads: SideTable<EdgeId, Amount>,
  // The load that's fed at or through each node. For a source, that's all that it supplies.
  pub readonly node_loads: SideTable<NodeId, Amount>,
  // The consumers who are left with no supply, in the order in which they were added.
  pub readonly unserved: List<NodeId>,
  // The sources and edges that were beyond their capacity at the start, and still are.
  pub readonly overloaded: List<Part>,
  stages: Stages,
}
  claim rules.has_no_loop(@network) and rules.keeps_sources_apart(@network)
  claim every part: Part { not rules.is_fed_fault(@network, part) }
  claim rules.are_exact(@network, @node_loads.items, @edge_loads.items)
  claim every node: NodeId { @unserved.has(node) == rules.is_unserved(@network, node) }
  claim every part: Part { @overloaded.has(part) == rules.is_overloaded(@network, part) }

Plan is Equal

type Stages = remote_only | crew_only | both(remote: Box<Plan>)

// The remote stage, as a plan of its own. Its operations are the first of this one's, and the rest
// of it describes the state in which to wait for a crew. It's none if the plan has no pause.
pub fn Plan.pause(self) -> read Plan? {
  match @stages {
    :remote_only => self
    :crew_only => none
    :both(remote) => remote.value
  }
}

// The plan that pauses after this one, and then goes on with the crew's.
internal fn Plan.followed_by(take self, take crew: Plan) -> Plan {
  Plan { ..crew, operations: @operations + crew.operations, stages: :both(Box.of(self)) }
}

internal fn Plan.load_on(self, part: Part) -> Amount {
  match part {
    :node(node) => @node_loads[node]
    :edge(edge) => @edge_loads[edge]
  }
}

pub fn Plan.of(start: Network, operations: [Operation]) -> Plan fails Refusal {
  claim if succeeds {
    result.operations == operations and rules.is_safe_run(start, operations, result.network)
  }

  claim if succeeds {
    if rules.moves_only_remote_switches(start, operations) {
      result.pause() == some(result)
    } else {
      result.pause() is none
    }
  }

  claim if succeeds { reasons.is_well_formed(start) }
  claim if fails refusal {
    reasons.stops_run(start, operations, refusal.problem, refusal.step)
  }

  var network = copy start
  wiring = network.wiring() catch problem { fail Refusal.of(network, problem) }
  var known: Flow? = Flow.of(network, wiring) catch problem { fail Refusal.of(network, problem) }
  var has_closed = false
  for step, operation in operations {
    // The steps so far were safe.
    invariant rules.is_safe_run(start, operations[..step], network)
    invariant rules.has_no_loop(network) and rules.keeps_sources_apart(network)

    // Any flow that's known is that of the network they led to.
    invariant if known is some(flow) { flow.describes(network) }

    known = take_step(edit network, wiring, known, has_closed, operation) catch problem {
      fail Refusal.of(network, problem, step)
    }

    if operation is :close(_) { has_closed = true }
  }

  flow = known else Flow.of_well_formed(network, wiring)
  if flow.fed_faults(network).first() is some(fault) { fail Refusal.of(network, :fed_fault(fault)) }

  needs_crew = operations.any(operation => start.edges[operation.edge()].needs_crew())
  Plan {
    operations: copy operations,
    edge_loads: flow.edge_loads,
    node_loads: flow.node_loads,
    unserved: flow.unserved(network),
    overloaded: flow.overloads(network),
    network,
    stages: if needs_crew { :crew_only } else { :remote_only },
  }
}

// Operates one switch, and returns the new flow if it had to be worked out. Once one switch has
// closed, no fault is fed anywhere, so a look at the tree around each later one may be enough.
fn take_step(
  edit network: Network,
  wiring: Wiring,
  take known: Flow?,
  has_closed: Bool,
  operation: Operation,
) -> Flow? fails Problem {
  proved require network.is_wired_by(wiring)
  proved require rules.has_no_loop(network), rules.keeps_sources_apart(network)
  proved require if known is some(flow) { flow.describes(network) }
  proved require if has_closed { rules.is_in_order(network) }
  claim if succeeds { network.is_wired_by(wiring) }
  claim if succeeds and result is some(flow) { flow.describes(network) }
  claim if succeeds { rules.is_safe_step(old network, operation, network) }
  claim if fails problem { reasons.stops_step(old network, operation, problem) }

  operate(edit network, operation)
  :close(switch) = operation else {
    proof rules.opening_is_safe(old network, operation, network)
    return none
  }

  if has_closed and nearby.is_in_good_tree(network, wiring, switch) { return none }

  // The flow from before the step may have to be worked out first.
  network.edges[switch].position = :open
  prove network == old network
  before = known else Flow.of_well_formed(network, wiring)
  network.edges[switch].position = :closed
  after = Flow.of(network, wiring)

  // Opening may take several steps to clear the faults. Nothing may close until it has, since that
  // could send more load through a fault that's already fed.
  if after.fed_faults(network).first() is some(fault) { fail :fed_fault(fault) }
  refuse_added_overloads(network, before, after)
  after
}

fn refuse_added_overloads(network: Network, before: Flow, after: Flow) fails Problem {
  proved require after.describes(network)
  proved require before.node_loads.items.size == network.nodes.size,
    before.edge_loads.items.size == network.edges.size
  claim if succeeds {
    every part: Part {
      if rules.is_overloaded(network, part) { rules.load_on(network, part) <= before.load_on(part) }
    }
  }

  claim if fails problem {
    problem is :overload(part)
      and rules.is_overloaded(network, part)
      and rules.load_on(network, part) > before.load_on(part)
  }

  for part in after.overloads(network) {
    if after.load_on(part) > before.load_on(part) { fail :overload(part) }
  }
}

fn operate(edit network: Network, operation: Operation) fails Problem {
  claim if succeeds { rules.is_step(old network, operation, network) }
  claim if fails problem { reasons.stops_step(old network, operation, problem) }

  id = operation.edge()
  edit edge = network.edges.get(Int(id)) else fail :unknown_edge(id)
  edge.position = match (operation, edge.position) {
    (:open(_), :closed) => :open
    (:close(_), :open) => :closed
    else => fail :cannot_operate(id)
  }
}
