// Asks every judge in this folder about one network's plan, whatever its switches and its reserve.

import switching { EdgeId, Network, Operation, Plan, Refusal, check, plan }
import ../model
import ../samples
import ./any_route
import ./basics
import ./jobs
import ./one_switch
import ./order

pub type Shape = refused | no_pause | no_crew | two_stages

pub fn expect_every_rule(given: Network) -> Shape {
  if model.has_inseparable_fault(given) {
    expect plan(given) fails Refusal { problem: :cannot_isolate(source), .. }
      and model.has_inseparable_fault(model.with_only_source(given, Int(source)))
    return :refused
  }

  result = plan(given)
  expect_outcome_rules(given, result)
  if not given.edges.any(edge => edge.is_manual) {
    expect result.pause() == result
    expect_stage_rules(given, result)
    return :no_crew
  }

  expect model.served(result.network) >= model.served(plan(model.with_no_marks(given)).network)
  expect (result.pause() is none)
    == model.has_inseparable_fault(model.with_manual_switches_fixed(given))
  pause = result.pause() else {
    expect_stage_rules(given, result)
    _ = jobs.expect_each_job_gains(given, given, result.network)
    return :no_pause
  }

  expect_remote_stage_rules(given, pause)
  if pause == result { return :no_crew }
  expect_crew_stage_rules(given, pause, result)
  :two_stages
}

// The rules for the state that a plan ends in.
fn expect_outcome_rules(given: Network, result: Plan) {
  basics.expect_sound_supply_kept(given, result)
  basics.expect_overloads_relieved(result)
  basics.expect_no_needless_steps(given, result)
  expect not model.uses_reserve(given, result.network)
  one_switch.expect_no_easy_gain(given, result)
  if result.unserved.is_empty() { return }
  one_switch.expect_no_gain_by_one_move(given, result)
  _ = one_switch.expect_no_gain_by_displacing(given, result)
  _ = any_route.expect_priorities_kept(given, result)
}

// The rules for the operations of one stage.
fn expect_stage_rules(start: Network, stage: Plan) {
  basics.expect_safe_and_exact(start, stage)
  basics.expect_dead_switches_left_alone(stage)
  basics.expect_no_idle_branch(start, stage)
  _ = order.expect_stage_in_order(start, stage)
}

// The remote stage is the plan for the network with its manual switches fixed, unless it has taken
// over some of the crew's work. Either way, it has to keep the rules of a plan for that network.
fn expect_remote_stage_rules(given: Network, pause: Plan) {
  fixed = model.with_manual_switches_fixed(given)
  alone = plan(fixed)
  if pause.unserved == alone.unserved {
    expect samples.steps(pause) == samples.steps(alone)
  } else {
    expect model.served(pause.network) >= model.served(alone.network)
  }

  remote = as_remote_plan(given, pause)
  expect_stage_rules(fixed, remote)
  expect_outcome_rules(fixed, remote)
  expect pause.overloaded.size == alone.overloaded.size
  expect pause.operations.all(operation => not given.edges[operation.edge()].is_manual)
  expect pause == check(given, pause.operations)
  basics.expect_safe_and_exact(given, pause)
  expect not model.uses_reserve(given, pause.network)
}

fn expect_crew_stage_rules(given: Network, pause: Plan, result: Plan) {
  crew = check(pause.network, result.operations[pause.operations.size..])
  expect result.operations == pause.operations + crew.operations and result.network == crew.network
  expect result.edge_loads == crew.edge_loads and result.unserved == crew.unserved
  expect_stage_rules(pause.network, crew)
  expect is_worth_a_crew(pause.network, result.network)
  _ = jobs.expect_each_job_gains(given, pause.network, result.network)
  jobs.expect_each_job_needs_a_crew(given, pause.network, result.network)
}

// The pause as a plan for the network in which no switch is manual, and the open ones aren't there.
fn as_remote_plan(network: Network, pause: Plan) -> Plan {
  operations = pause.operations.map(operation => {
    id = Int(operation.edge())
    gone = network.edges[..id].count(edge => edge.is_manual and edge.position == :open)
    if operation is :open(_) {
      Operation.open(EdgeId(id - gone))
    } else {
      :close(EdgeId(id - gone))
    }
  })

  check(model.with_manual_switches_fixed(network), operations)
}

fn is_worth_a_crew(pause: Network, end: Network) -> Bool {
  (unserved, before, after) = (model.unserved(end), model.excesses(pause), model.excesses(end))
  model.unserved(pause).any(at => not unserved.has(at))
    or List.filled_by(before.size, at => after[at] < before[at]).has(true)
}
