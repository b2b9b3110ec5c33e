// Operates a network's switches one at a time, and refuses any step that isn't safe. The tree
// around each switch that closes is worked out afresh, so nothing the planner believed is trusted.

import ./flow { Flow }
import ./nearby
import ./network { EdgeId, Network, Operation, Part, Position, Wiring }
import ./problem { Problem }
import ./reasons
import ./rules

// The network after the steps so far. The last two fields save time, and never change an answer.
pub type Switchboard {
  pub readonly network: Network,
  wiring: Wiring,
  // The network's flow, if it has been worked out since a switch last moved.
  flow: Flow?,
  // Whether a check has found that no fault is fed. No safe step can feed one after that.
  is_clear_of_faults: Bool = false,
}

// It stays so until a step is refused, and can't be used after that.
pub spec fn Switchboard.is_valid(self) -> Bool {
  @network.is_wired_by(@wiring)
    and rules.has_no_loop(@network)
    and rules.keeps_sources_apart(@network)
    and (if @flow is some(flow) { flow.describes(@network) })
    and if @is_clear_of_faults { rules.is_in_order(@network) }
}

pub fn Switchboard.of(start: Network) -> Switchboard fails Problem {
  claim if succeeds { result.is_valid() and result.network == start }
  claim if succeeds { reasons.is_well_formed(start) }
  claim if fails problem { reasons.is_malformed(start, problem) }

  wiring = start.wiring()
  Switchboard { network: start, flow: Flow.of(start, wiring), wiring }
}

// Opening is proved to be safe, and needs no check. A switch that closes is checked by its own tree
// where that's enough, and otherwise by the whole network.
pub fn Switchboard.take_step(edit self, operation: Operation) fails Problem {
  proved require @is_valid()
  claim if succeeds {
    @is_valid() and rules.is_safe_step(old @network, operation, @network)
  }

  claim if fails problem { reasons.stops_step(old @network, operation, problem) }

  refuse_unless_operable(@network, operation)
  match operation {
    :open(switch) => {
      @move(switch, :open)

      // Each path that's left was there before.
      proof rules.opening_is_safe(old @network, operation, @network)
    }
    :close(switch) if @is_clear_of_faults and nearby.is_safe_to_close(@network, @wiring, switch) =>
      @move(switch, :closed)
    :close(switch) => @close_and_check_whole(switch)
  }
}

// The network that the steps have led to, and its flow.
pub fn Switchboard.finish(take self) -> (Network, Flow) {
  proved require @is_valid()
  claim result.0 == old @network and result.1.describes(result.0)

  flow = @take_flow()
  (@network, flow)
}

fn Switchboard.close_and_check_whole(edit self, switch: EdgeId) fails Problem {
  proved require @is_valid()
  proved require @network.edges.get(Int(switch)) is some(edge) and edge.position is :open
  claim if succeeds {
    @is_valid() and rules.is_safe_step(old @network, :close(switch), @network)
  }

  claim if fails problem { reasons.stops_step(old @network, :close(switch), problem) }

  before = @take_flow()
  @move(switch, :closed)
  after = Flow.of(@network, @wiring)

  // Opening may take several steps to clear the faults. Nothing may close until it has, since that
  // could send more load through a fault that's already fed.
  if after.fed_faults(@network).first() is some(fault) { fail :fed_fault(fault) }
  refuse_added_overloads(@network, before, after)
  @flow = after
  @is_clear_of_faults = true
}

fn Switchboard.take_flow(edit self) -> Flow {
  proved require @is_valid()

  @flow.take() else Flow.of_well_formed(@network, @wiring)
}

fn Switchboard.move(edit self, switch: EdgeId, position: Position) {
  @network.edges[switch].position = position
  @flow = none
}

fn refuse_unless_operable(network: Network, operation: Operation) fails Problem {
  claim if fails problem { reasons.stops_step(network, operation, problem) }

  id = operation.edge()
  edge = network.edges.get(Int(id)) else fail :unknown_edge(id)
  needed: Position = if operation is :open(_) { :closed } else { :open }
  if edge.position != needed { fail :cannot_operate(id) }
}

fn refuse_added_overloads(network: Network, before: Flow, after: Flow) fails Problem {
  proved require after.describes(network)
  proved require before.node_loads.items.size == network.nodes.size,
    before.edge_loads.items.size == network.edges.size
  claim if succeeds {
    every part: Part {
      if rules.is_overloaded(network, part) { rules.load_on(network, part) <= before.load_on(part) }
    }
  }

  claim if fails problem {
    problem is :overload(part)
      and rules.is_overloaded(network, part)
      and rules.load_on(network, part) > before.load_on(part)
  }

  for part in after.overloads(network) {
    if after.load_on(part) > before.load_on(part) { fail :overload(part) }
  }
}
