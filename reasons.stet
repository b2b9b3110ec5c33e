// When the reason for a refusal is true, in the terms of rules.stet. Like those, these definitions
// are never compiled and call none of the package's code.

part proofs/refusals

import ./network { EdgeId, Network, NodeId, Operation, Part }
import ./problem { Problem }
import ./rules { Path }

// Whether the network has this problem, and so can be neither planned for nor checked.
pub spec fn is_malformed(network: Network, problem: Problem) -> Bool {
  match problem {
    :unknown_node(id) => network.edges.get(Int(id)) is some(edge)
      and not (rules.has_node(network, edge.from) and rules.has_node(network, edge.to))
    :total_load_too_large => total_demand(network) > Int.max_value()
    :loop_through(id) => is_on_loop(network, id)
    :joined_sources(a, b) => a != b
      and rules.is_source(network, a)
      and rules.is_source(network, b)
      and rules.reaches(network, a, b)
    else => false
  }
}

pub spec fn total_demand(network: Network) -> Int {
  network.nodes.sum(node => if node.role is :consumer(load, _) { load } else { 0 })
}

pub spec fn is_on_loop(network: Network, id: EdgeId) -> Bool {
  any path: Path {
    path.nodes.first() is some(node)
      and rules.leads(network, path, node, node)
      and path.edges.has(id)
  }
}

// Whether the network has this problem, and so no plan can be made for it.
pub spec fn stops_plan(network: Network, problem: Problem) -> Bool {
  if problem is :cannot_isolate(source) {
    rules.is_source(network, source)
      and not network.nodes[source].is_faulted
      and rules.is_fixed_to_fault(network, source)
  } else {
    is_malformed(network, problem)
  }
}

// Whether no remote switch lies between some fault and a working source.
pub spec fn has_no_safe_pause(network: Network) -> Bool {
  any source: NodeId {
    stops_plan(rules.without_crew(network), :cannot_isolate(source))
  }
}

// Whether the step can't be taken or isn't safe, because of this problem.
pub spec fn stops_step(before: Network, operation: Operation, problem: Problem) -> Bool {
  match problem {
    :unknown_edge(id) =>
      Int(id) >= before.edges.size and (operation == :open(id) or operation == :close(id))
    :cannot_operate(id) => before.edges.get(Int(id)) is some(edge)
      and ((operation == :open(id) and edge.position is not :closed)
        or (operation == :close(id) and edge.position is not :open))
    else => any after: Network {
      rules.is_step(before, operation, after) and is_unsafe(before, operation, after, problem)
    }
  }
}

pub spec fn is_unsafe(
  before: Network,
  operation: Operation,
  after: Network,
  problem: Problem,
) -> Bool {
  match problem {
    :loop_through(_) | :joined_sources(_, _) => is_malformed(after, problem)
    :fed_fault(part) => rules.is_fed_fault(after, part)
      and (operation is :close(_) or not rules.is_fed_fault(before, part))
    :overload(part) =>
      rules.is_overloaded(after, part) and rules.load_on(after, part) > rules.load_on(before, part)
    else => false
  }
}

// Whether the steps before this one are safe, and it has the problem. With no step, the problem is
// with the network at the start, or is a fault that's still fed after every step.
pub spec fn stops_run(
  start: Network,
  operations: [Operation],
  problem: Problem,
  step: Size?,
) -> Bool {
  if step is some(index) {
    index < operations.size and any before: Network {
      rules.is_safe_run(start, operations[..index], before)
        and stops_step(before, operations[index], problem)
    }
  } else if problem is :fed_fault(part) {
    any end: Network {
      rules.is_safe_run(start, operations, end) and rules.is_fed_fault(end, part)
    }
  } else {
    is_malformed(start, problem)
  }
}

pub spec fn is_well_formed(network: Network) -> Bool {
  (every edge in network.edges {
    rules.has_node(network, edge.from) and rules.has_node(network, edge.to)
  })
    and total_demand(network) <= Int.max_value()
    and rules.has_no_loop(network)
    and rules.keeps_sources_apart(network)
}
