// The reasons for refusing a network or a step.

import ./network { EdgeId, Network, NodeId, Part }

pub type Problem =
  // The edge ends at a node that isn't in this network.
  | unknown_node(EdgeId)
  // The loads add up to more than an Int holds.
  | total_load_too_large
  // The edge is part of a loop of edges that all conduct.
  | loop_through(EdgeId)
  | joined_sources(NodeId, NodeId)
  // No switch lies between this source and a fault. Shut it down, and mark it as faulted.
  | cannot_isolate(NodeId)
  | fed_fault(Part)
  | overload(Part)
  // The operation names an edge that isn't in this network.
  | unknown_edge(EdgeId)
  // The edge has no switch, or its switch is already in the position that was asked for.
  | cannot_operate(EdgeId)

// `step` is the index of the operation that was refused, if the problem is with one of them.
pub data Refusal { problem: Problem, step: Size?, message: Text }

Refusal is Shown {
  fn text(self) -> Text { @message }
}

pub fn Refusal.of(network: Network, problem: Problem, step: Size? = none) -> Refusal {
  reason = describe(network, problem)
  message = if step is some(index) { "step {index + 1} is refused: {reason}" } else { reason }
  Refusal { problem, step, message }
}

fn describe(network: Network, problem: Problem) -> Text {
  match problem {
    :unknown_node(edge) => "{edge.name} ends at a node that isn't in the network"
    :total_load_too_large => "the loads add up to more than {Int.max_value()}"
    :loop_through(edge) => "there's a loop through {edge.name}"
    :joined_sources(one, other) => "the sources {one.name} and {other.name} are joined"
    :cannot_isolate(source) => "no switch lies between {source.name} and a fault, so it has to be shut down and marked as faulted"
    :fed_fault(part) => "the fault at {network.name_of(part)} is fed"
    :overload(part) => "{network.name_of(part)} is pushed beyond its capacity"
    :unknown_edge(edge) => "the network has no edge {Int(edge)}"
    :cannot_operate(edge) => match edge.position {
      :fixed => "{edge.name} has no switch"
      :closed => "{edge.name} is already closed"
      :open => "{edge.name} is already open"
    }
  }
}
