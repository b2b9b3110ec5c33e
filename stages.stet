// Makes a plan in two stages: what the control room can do by itself, and then what needs a crew.

import ./admission
import ./network { Network, Operation, Wiring }
import ./outcome
import ./planner/planner
import ./problem { Problem }
import ./reasons
import ./replay { Plan }
import ./rules

// Whether the control room can reach this state without a crew, and can wait in it. Like any Plan,
// it also feeds no fault, and its figures are exact.
pub spec fn is_safe_pause(start: Network, pause: Plan) -> Bool {
  rules.is_safe_run(start, pause.operations, pause.network)
    and rules.moves_only_remote_switches(start, pause.operations)
    and rules.is_relieved_remotely(pause.network)
    and rules.keeps_sound_supply(rules.without_crew(start), pause.network)
    and rules.keeps_reserve(start, pause.network)
}

// Whether the plan reaches its end safely, and that has all that's promised of it.
pub spec fn is_good_end(start: Network, whole: Plan) -> Bool {
  rules.is_safe_run(start, whole.operations, whole.network)
    and rules.is_relieved(whole.network)
    and rules.keeps_sound_supply(start, whole.network)
    and rules.spares_healthy_feeders(start, whole.network)
    and rules.keeps_reserve(start, whole.network)
}

// Whether the plan ends at the pause, or else goes on from it with a crew stage that's of some use.
pub spec fn goes_on_from(pause: Plan, whole: Plan) -> Bool {
  count = pause.operations.size
  whole == pause
    or (count <= whole.operations.size
      and whole.operations[..count] == pause.operations
      and rules.is_safe_run(pause.network, whole.operations[count..], whole.network)
      and rules.is_worth_a_crew(pause.network, whole.network))
}

pub fn plan(network: Network, wiring: Wiring) -> Plan {
  proved require network.is_wired_by(wiring)
  proved require every problem: Problem { not reasons.stops_plan(network, problem) }
  claim is_good_end(network, result)
  claim (result.pause() is none) == reasons.has_no_safe_pause(network)
  claim if result.pause() is some(pause) {
    is_safe_pause(network, pause) and goes_on_from(pause, result)
  }

  if not network.edges.any(edge => edge.needs_crew()) {
    prove rules.without_crew(network) == network
    return in_one_stage(network, wiring, planner.propose(network))
  }

  view = admission.remote_view(network)
  view_wiring = admission.admit(view) catch problem {
    if problem is not :cannot_isolate(_) { panic("marks can't make a network malformed") }
    alone = in_one_stage(network, wiring, planner.propose_without_pause(network))
    if alone.pause() is not none { panic("only a manual switch can cut off one of the faults") }
    return alone
  }

  (remote, rest) = planner.propose_stages(network)
  pause = replayed(network, remote)
  if pause.pause() is none {
    panic("the planner has a bug: its remote stage needs a crew")
  }

  outcome.enforce(view, view_wiring, pause, :remote)
  proof rules.marks_make_no_load_new(network, pause.network)

  crew = replayed(pause.network, rest)
  proof rules.safe_runs_join(
    network, pause.operations, pause.network, crew.operations, crew.network,
  )
  whole = if outcome.gains(pause, crew) { pause.followed_by(crew) } else { pause }
  outcome.enforce(network, wiring, whole, :all)
  whole
}

fn in_one_stage(network: Network, wiring: Wiring, operations: [Operation]) -> Plan {
  proved require network.is_wired_by(wiring)

  whole = replayed(network, operations)
  outcome.enforce(network, wiring, whole, :all)
  whole
}

fn replayed(start: Network, operations: [Operation]) -> Plan {
  Plan.of(start, operations) catch refusal { panic("the planner has a bug: {refusal}") }
}
