// The rules for the two stages, judged by the plain model on random networks with manual switches.

import switching { EdgeId, Network, Operation, Plan, Refusal, check, plan }
import ./judges/any_route
import ./judges/basics
import ./judges/jobs
import ./judges/one_switch
import ./judges/order
import ./model
import ./samples

// The pause as a plan for the network in which no switch is manual, and the open ones aren't there.
fn as_remote_plan(network: Network, pause: Plan) -> Plan {
  operations = pause.operations.map(operation => {
    id = Int(operation.edge())
    gone = network.edges[..id].count(edge => edge.is_manual and edge.position == :open)
    if operation is :open(_) {
      Operation.open(EdgeId(id - gone))
    } else {
      :close(EdgeId(id - gone))
    }
  })

  check(model.with_manual_switches_fixed(network), operations)
}

// The remote stage is the plan for a network with no manual switch, which the other tests judge,
// unless it has taken over some of the crew's work. It then has to keep the same rules.
fn expect_remote_rules(network: Network, pause: Plan) {
  fixed = model.with_manual_switches_fixed(network)
  alone = plan(fixed)
  if pause.unserved == alone.unserved {
    expect samples.steps(pause) == samples.steps(alone)
  } else {
    expect model.served(pause.network) >= model.served(alone.network)
    expect_crew_rules(fixed, as_remote_plan(network, pause))
    expect_rules_at_the_end(fixed, as_remote_plan(network, pause))
  }

  expect pause.overloaded.size == alone.overloaded.size
  expect pause.operations.all(operation => not network.edges[operation.edge()].is_manual)
  expect pause == check(network, pause.operations)
  basics.expect_safe_and_exact(network, pause)
  expect not model.uses_reserve(network, pause.network)
}

fn expect_crew_rules(start: Network, crew: Plan) {
  basics.expect_safe_and_exact(start, crew)
  basics.expect_dead_switches_left_alone(crew)
  basics.expect_no_idle_branch(start, crew)
  _ = order.expect_stage_in_order(start, crew)
}

fn expect_rules_at_the_end(network: Network, result: Plan) {
  basics.expect_sound_supply_kept(network, result)
  basics.expect_overloads_relieved(result)
  expect not model.uses_reserve(network, result.network)
  one_switch.expect_no_easy_gain(network, result)
  _ = any_route.expect_priorities_kept(network, result)
  if not result.unserved.is_empty() { one_switch.expect_no_gain_by_one_move(network, result) }
}

fn is_worth_a_crew(pause: Network, end: Network) -> Bool {
  (unserved, before, after) = (model.unserved(end), model.excesses(pause), model.excesses(end))
  model.unserved(pause).any(at => not unserved.has(at))
    or List.filled_by(before.size, at => after[at] < before[at]).has(true)
}

pub type Shape = refused | no_pause | no_crew | two_stages

pub fn expect_rules(network: Network) -> Shape {
  if model.has_inseparable_fault(network) {
    expect plan(network) fails Refusal { problem: :cannot_isolate(_), .. }
    return :refused
  }

  result = plan(network)
  expect_rules_at_the_end(network, result)
  expect (result.pause() is none)
    == model.has_inseparable_fault(model.with_manual_switches_fixed(network))
  pause = result.pause() else {
    expect_crew_rules(network, result)
    _ = jobs.expect_each_job_gains(network, network, result.network)
    return :no_pause
  }

  expect_remote_rules(network, pause)
  if pause == result { return :no_crew }

  crew = check(pause.network, result.operations[pause.operations.size..])
  expect result.operations == pause.operations + crew.operations and result.network == crew.network
  expect result.edge_loads == crew.edge_loads and result.unserved == crew.unserved
  expect_crew_rules(pause.network, crew)
  expect is_worth_a_crew(pause.network, result.network)
  _ = jobs.expect_each_job_gains(network, pause.network, result.network)
  jobs.expect_each_job_needs_a_crew(network, pause.network, result.network)
  :two_stages
}

fn marked_mesh(seed: Int, max_nodes: Int) -> Network {
  samples.with_marks(samples.meshed_network(seed, max_nodes), seed)
}

test "both stages keep every rule" (seed: u32) {
  _ = expect_rules(samples.with_marks(samples.radial_network(seed, max_nodes: 30), seed))
  _ = expect_rules(marked_mesh(seed, max_nodes: 20))
}

test "so they do in thousands of plans of each shape" {
  set_time_limit(120s)
  shapes = List.filled_by(8000, seed => expect_rules(marked_mesh(seed, max_nodes: 16)))
  expect Shape.all.all(shape => shapes.count(each => each == shape) >= 500)
}

test "so they do when routes have to get round thin fixed edges" {
  set_time_limit(120s)
  for seed in 0..3000 {
    _ = expect_rules(samples.with_marks(samples.tangled_outage(seed), seed))
  }
}

test "so they do in a town that loses a feeder or a substation" {
  set_time_limit(120s)
  for seed in 0..20 {
    _ = expect_rules(samples.with_marks(samples.town_with_a_loss(seed), seed))
  }
}

test "so they do where the remote stage takes over some of the crew's work" {
  set_time_limit(120s)
  for seed in [2773, 5826, 8038, 8164, 16063, 25652, 65903, 66443, 73963, 77833] {
    _ = expect_rules(marked_mesh(seed, max_nodes: 14))
  }

  for seed in [314, 8121, 10302, 15699, 17545, 20885] {
    _ = expect_rules(marked_mesh(seed, max_nodes: 40))
  }
}

test "so they do with the largest amounts and priorities" (seed: u32) {
  network = samples.with_largest_amounts(marked_mesh(seed, max_nodes: 12))
  if model.has_inseparable_fault(network) { return }
  result = plan(network)
  basics.expect_sound_supply_kept(network, result)
  basics.expect_overloads_relieved(result)
  if result.pause() is some(pause) { expect_remote_rules(network, pause) }
}
