// The rules about the reserve, each by itself on random networks. every_rule.tests has the rest.

import random
import switching { EdgeId, Network, plan }
import ./judges/one_switch
import ./model
import ./samples

// Returns whether the plan for no reserve would have used it.
fn expect_reserve_kept(network: Network) -> Bool {
  if model.has_inseparable_fault(network) { return false }
  result = plan(network)
  expect not model.uses_reserve(network, result.network)
  if result.pause() is some(pause) { expect not model.uses_reserve(network, pause.network) }
  model.uses_reserve(network, plan(Network { ..network, reserve: 0 }).network)
}

test "no plan uses the reserve to take on new load" {
  set_time_limit(120s)
  var at_stake = 0
  for seed in 0..3000 {
    plain = samples.meshed_network(seed, max_nodes: 20)
    network = samples.with_reserve(plain, seed)
    if expect_reserve_kept(network) { at_stake += 1 }
    if expect_reserve_kept(samples.with_marks(network, seed)) { at_stake += 1 }
  }

  expect at_stake >= 2000
}

test "nobody is left whom one switch and one move would serve outside the reserve" {
  set_time_limit(120s)
  for seed in 0..4000 {
    plain = samples.meshed_network(seed, max_nodes: 16)
    network = samples.with_reserve(plain, seed)
    if model.has_inseparable_fault(network) { continue }
    one_switch.expect_no_gain_by_one_move(network, plan(network))
  }
}

test "if one tie would serve everyone outside the reserve, so does the plan, in no more operations" {
  set_time_limit(120s)
  var tried = 0
  for seed in 0..3000 {
    plain = samples.with_line_fault(samples.well_run_network(seed, size: 24), seed)
    network = samples.with_reserve(plain, seed)
    var isolated = copy network
    for edit edge in isolated.edges {
      if edge.is_faulted { edge.position = :open }
    }

    for id: EdgeId, _ in network.edges {
      after = model.after_step(isolated, :close(id)) else continue
      if not model.unserved(after).is_empty() or model.uses_reserve(network, after) { continue }
      result = plan(network)
      expect result.unserved.is_empty() and result.operations.size <= 2
      tried += 1
    }
  }

  expect tried >= 300
}

// A branch is put on a tie, so the way back is a known answer, unless that would use the reserve.
test "if one move would clear every overload outside the reserve, so does the plan" {
  set_time_limit(120s)
  var tried = 0
  for seed in 0..4000 {
    usual = samples.with_reserve(samples.well_run_network(seed, size: 24), seed)
    var network = copy usual, rng = random.stream(seed, 1)
    all = List.filled_by(network.edges.size, at => at)
    switch = rng.choice(all.filter(at => network.edges[at].position == :closed)) else continue
    network.edges[switch].position = :open
    is_live = model.live_nodes(network)
    ties = all.filter(at => is_live[Int(usual.edges[at].from)] != is_live[Int(usual.edges[at].to)])
    network.edges[rng.choice(ties) else switch].position = :closed
    if model.excesses(network).all(excess => excess == 0) or model.uses_reserve(network, usual) {
      continue
    }

    result = plan(network)
    expect result.unserved.is_empty() and result.overloaded.is_empty()
    expect result.operations.size <= 2
    tried += 1
  }

  expect tried >= 100
}
