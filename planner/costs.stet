// What operations cost, counted from the network that a draft starts from.

import ../network { EdgeId, Network, Position }

// A manual operation costs more than all the remote ones together, so those count first.
pub fn to_operate(start: Network, switch: EdgeId) -> Size {
  if start.edges[switch].is_manual { start.edges.size + 1 } else { 1 }
}

pub fn needs_crew(start: Network, cost: Size) -> Bool { cost > start.edges.size }

// What a way to a dead section pays to cross this edge.
pub fn to_cross(start: Network, edge: EdgeId) -> Size {
  if start.edges[edge].conducts() { 0 } else { to_operate(start, edge) }
}

// Moving a switch adds an operation, unless that puts it back where it was at the start.
pub fn to_move(start: Network, switch: EdgeId, position: Position) -> Int {
  cost = to_operate(start, switch)
  if start.edges[switch].position == position { -cost } else { cost }
}
