// The rules in NOTES.md, judged by the plain model on random networks.

import switching { EdgeId, Network, Plan, Refusal, plan }
import ./model
import ./samples

// `result` is one stage.
pub fn expect_safe_and_exact(start: Network, result: Plan) {
  var network = copy start
  for operation in result.operations {
    network = model.after_step(network, operation) else panic("{operation} isn't safe")
  }

  expect not model.fed_faults(network).has(true)
  expect result.network == network and result.edge_loads.items == model.edge_loads(network)
  expect result.unserved.map(id => Int(id)) == model.unserved(network)

  // No switch is operated twice.
  expect Set.of(result.operations.map(operation => operation.edge())).size == result.operations.size
}

pub fn expect_sound_supply_kept(start: Network, result: Plan) {
  is_live = model.live_nodes(result.network)
  for at in model.soundly_supplied(start) { expect is_live[at] }
}

pub fn expect_overloads_relieved(result: Plan) {
  expect model.excesses(result.network) == model.excesses(model.with_switches_open(result.network))
}

// The plan is allowed to miss a clever layout, but not one that's a single step away.
pub fn expect_no_easy_gain(given: Network, result: Plan) {
  for id: EdgeId, _ in result.network.edges {
    after = model.after_step(result.network, :close(id)) else continue
    expect model.unserved(after).size == result.unserved.size or model.uses_reserve(given, after)
  }
}

fn expect_no_needless_steps(start: Network, result: Plan) {
  is_sound =
    not model.fed_faults(start).has(true) and model.excesses(start).all(excess => excess == 0)
  if is_sound and model.unserved(start) == model.unserved(result.network) {
    expect result.operations.is_empty()
  }
}

pub fn expect_dead_switches_left_alone(result: Plan) {
  is_live = model.live_nodes(result.network)
  for operation in result.operations {
    edge = result.network.edges[operation.edge()]
    expect is_live[Int(edge.from)] or is_live[Int(edge.to)]
  }
}

// Leaving a branch that has no consumers without supply mustn't take less effort.
pub fn expect_no_idle_branch(start: Network, result: Plan) {
  for id: EdgeId, switch in result.network.edges {
    if switch.position != :closed { continue }
    var without = copy result.network
    without.edges[id].position = :open
    if model.unserved(without).size > result.unserved.size { continue }

    is_live = model.live_nodes(without)
    for at, edit edge in without.edges {
      if not is_live[Int(edge.from)] and not is_live[Int(edge.to)] { edge = start.edges[at] }
    }

    expect model.effort(start, without) >= model.effort(start, result.network)
  }
}

pub fn expect_rules(network: Network) {
  if model.has_inseparable_fault(network) {
    expect plan(network) fails Refusal { problem: :cannot_isolate(source), .. }
      and model.has_inseparable_fault(model.with_only_source(network, Int(source)))
    return
  }

  result = plan(network)
  expect_safe_and_exact(network, result)
  expect_sound_supply_kept(network, result)
  expect_overloads_relieved(result)
  expect not model.uses_reserve(network, result.network)
  expect_no_easy_gain(network, result)
  expect_no_needless_steps(network, result)
  expect_dead_switches_left_alone(result)
  expect_no_idle_branch(network, result)
}

test "a plan keeps every rule" (seed: u32) {
  expect_rules(samples.radial_network(seed))
  expect_rules(samples.radial_network(seed, max_nodes: 30))
}

test "a plan keeps every rule when there are many ties" {
  set_time_limit(120s)
  for seed in 0..2000 { expect_rules(samples.meshed_network(seed)) }
}

test "a plan keeps every rule when routes have to get round thin fixed edges" {
  set_time_limit(120s)
  for seed in 0..2000 { expect_rules(samples.tangled_outage(seed)) }
}

test "a plan keeps every rule with the largest amounts and priorities" (seed: u32) {
  expect_rules(samples.with_largest_amounts(samples.meshed_network(seed)))
}
