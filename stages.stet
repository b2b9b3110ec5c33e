// Makes a plan in two stages: what the control room can do by itself, and then what needs a crew.

import ./admission
import ./network { Network, Operation, Wiring }
import ./outcome
import ./planner/planner
import ./problem { Problem }
import ./reasons
import ./replay { Plan }
import ./reserve
import ./rules

// Whether the control room can reach this state without a crew, and can wait in it. Like any Plan,
// it also feeds no fault, and its figures are exact.
pub spec fn is_safe_pause(start: Network, pause: Plan) -> Bool {
  rules.is_safe_run(start, pause.operations, pause.network)
    and rules.moves_only_remote_switches(start, pause.operations)
    and rules.is_relieved_remotely(pause.network)
    and rules.keeps_sound_supply(rules.without_crew(start), pause.network)
    and rules.keeps_reserve(start, pause.network)
}

// Whether the plan ends at the pause, or else goes on from it with a crew stage that's of some use.
pub spec fn goes_on_from(pause: Plan, whole: Plan) -> Bool {
  count = pause.operations.size
  whole == pause
    or (count <= whole.operations.size
      and whole.operations[..count] == pause.operations
      and rules.is_safe_run(pause.network, whole.operations[count..], whole.network)
      and rules.is_worth_a_crew(pause.network, whole.network))
}

// Its caller checks what's promised of the end. With no manual switch, that covers the pause too.
pub fn plan(network: Network, wiring: Wiring) -> Plan {
  proved require network.is_wired_by(wiring)
  proved require every problem: Problem { not reasons.stops_plan(network, problem) }
  claim rules.is_safe_run(network, result.operations, result.network)
  claim (result.pause() is none) == reasons.has_no_safe_pause(network)
  claim if result.pause() is some(pause) { goes_on_from(pause, result) }
  claim if result.pause() is some(pause)
      and rules.keeps_sound_supply(network, result.network)
      and rules.is_relieved(result.network)
      and rules.keeps_reserve(network, result.network) {
    is_safe_pause(network, pause)
  }

  if not network.edges.any(edge => edge.needs_crew()) {
    prove rules.without_crew(network) == network
    return checked(network, planner.propose(network))
  }

  view = admission.remote_view(network)
  view_wiring = admission.admit(view) catch problem {
    if problem is not :cannot_isolate(_) { panic("marks can't make a network malformed") }
    alone = checked(network, planner.propose_without_pause(network))
    if alone.pause() is not none { panic("only a manual switch can cut off one of the faults") }
    return alone
  }

  (remote, rest) = planner.propose_stages(network)
  pause = checked_pause(network, wiring, view, view_wiring, remote)
  crew = checked(pause.network, rest)
  proof rules.safe_runs_join(
    network, pause.operations, pause.network, crew.operations, crew.network,
  )
  if outcome.gains(pause, crew) { pause.followed_by(crew) } else { pause }
}

fn checked_pause(
  network: Network,
  wiring: Wiring,
  view: Network,
  view_wiring: Wiring,
  operations: [Operation],
) -> Plan {
  proved require network.is_wired_by(wiring)
  proved require view == rules.without_crew(network), view.is_wired_by(view_wiring)
  claim is_safe_pause(network, result) and result.pause() == some(result)

  pause = checked(network, operations)
  if pause.pause() is none {
    panic("the planner has a bug: its remote stage needs a crew")
  }

  if outcome.lost_consumer(view, view_wiring, pause) is some(consumer) {
    panic("the planner has a bug: {network.nodes[consumer].name} needn't be off at the pause")
  }

  if outcome.remotely_reducible_overload(pause) is some(part) {
    panic("the planner has a bug: it could have relieved {network.name_of(part)} at the pause")
  }

  if reserve.intruder(network, wiring, pause) is some(consumer) {
    panic(
      "the planner has a bug: it used a reserve for {network.nodes[consumer].name} at the pause"
    )
  }

  pause
}

fn checked(start: Network, operations: [Operation]) -> Plan {
  Plan.of(start, operations) catch refusal { panic("the planner has a bug: {refusal}") }
}
