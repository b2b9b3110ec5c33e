// Takes operations one at a time, and refuses any that isn't safe. Every Plan is made here, and
// the whole network is worked out afresh after each step, so nothing the planner believed is
// trusted.

import ./flow { Flow }
import ./network { Amount, EdgeId, Network, NodeId, Operation, Part, Wiring }
import ./problem { Problem, Refusal }

// A safe list of operations, and the state that it leads to.
pub type Plan {
  pub readonly operations: List<Operation>,
  // The network with its switches in their final positions.
  pub readonly network: Network,
  pub readonly edge_loads: SideTable<EdgeId, Amount>,
  // The load that's fed at or through each node. For a source, that's all that it supplies.
  pub readonly node_loads: SideTable<NodeId, Amount>,
  // The consumers who are left with no supply, in the order in which they were added.
  pub readonly unserved: List<NodeId>,
  // The sources and edges that were beyond their capacity at the start, and still are.
  pub readonly overloaded: List<Part>,
}

Plan is Equal

pub fn Plan.of(start: Network, operations: [Operation]) -> Plan fails Refusal {
  var network = copy start
  wiring = network.wiring() catch problem { fail Refusal.of(network, problem) }
  var flow = Flow.of(network, wiring) catch problem { fail Refusal.of(network, problem) }
  for step, operation in operations {
    invariant network.is_wired_by(wiring)

    flow = take_step(edit network, wiring, flow, operation) catch problem {
      fail Refusal.of(network, problem, step)
    }
  }

  if fed_faults(network, flow).first() is some(fault) {
    fail Refusal.of(network, :fed_fault(fault))
  }

  Plan {
    operations: copy operations,
    edge_loads: flow.edge_loads,
    node_loads: flow.node_loads,
    unserved: unserved(network, flow),
    overloaded: overloads(network, flow),
    network,
  }
}

// Operates one switch, and returns the new flow.
fn take_step(edit network: Network, wiring: Wiring, before: Flow, operation: Operation) -> Flow
    fails Problem {
  proved require network.is_wired_by(wiring)
  claim network.is_wired_by(wiring)

  operate(edit network, operation)
  after = Flow.of(network, wiring)

  // Opening may take several steps to clear the faults. Nothing may close until it has, since that
  // could send more load through a fault that's already fed.
  for fault in fed_faults(network, after) {
    if operation is :close(_) or not is_fed(network, before, fault) { fail :fed_fault(fault) }
  }

  for part in overloads(network, after) {
    if load_on(after, part) > load_on(before, part) { fail :overload(part) }
  }

  after
}

fn operate(edit network: Network, operation: Operation) fails Problem {
  id = operation.edge()
  edit edge = network.edges.get(Int(id)) else fail :unknown_edge(id)
  edge.position = match (operation, edge.position) {
    (:open(_), :closed) => :open
    (:close(_), :open) => :closed
    else => fail :cannot_operate(id)
  }
}

fn is_fed(network: Network, flow: Flow, part: Part) -> Bool {
  match part {
    :node(node) => flow.is_live[node]
    :edge(edge) => network.edges[edge].conducts() and flow.is_live[network.edges[edge].from]
  }
}

fn load_on(flow: Flow, part: Part) -> Amount {
  match part {
    :node(node) => flow.node_loads[node]
    :edge(edge) => flow.edge_loads[edge]
  }
}

fn fed_faults(network: Network, flow: Flow) -> List<Part> {
  var faults = List<Part>()
  for id: NodeId, node in network.nodes {
    if node.is_faulted and is_fed(network, flow, :node(id)) { faults.push(:node(id)) }
  }

  for id: EdgeId, edge in network.edges {
    if edge.is_faulted and is_fed(network, flow, :edge(id)) { faults.push(:edge(id)) }
  }

  faults
}

fn overloads(network: Network, flow: Flow) -> List<Part> {
  var parts = List<Part>()
  for id: NodeId, node in network.nodes {
    if node.role is :source(capacity) and flow.node_loads[id] > capacity { parts.push(:node(id)) }
  }

  for id: EdgeId, edge in network.edges {
    if flow.edge_loads[id] > edge.capacity { parts.push(:edge(id)) }
  }

  parts
}

fn unserved(network: Network, flow: Flow) -> List<NodeId> {
  var consumers = List<NodeId>()
  for id: NodeId, node in network.nodes {
    if node.role is :consumer(_, _) and not flow.is_live[id] { consumers.push(id) }
  }

  consumers
}
