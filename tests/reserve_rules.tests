// The rules for a network with a reserve, judged by the plain model on random networks.

import switching { Network, plan }
import ./model
import ./next_door
import ./samples

// Returns whether the plan for no reserve would have used it.
fn expect_reserve_kept(network: Network) -> Bool {
  if model.has_inseparable_fault(network) { return false }
  result = plan(network)
  expect not model.uses_reserve(network, result.network)
  if result.pause() is some(pause) { expect not model.uses_reserve(network, pause.network) }
  model.uses_reserve(network, plan(Network { ..network, reserve: 0 }).network)
}

test "no plan uses the reserve to take on new load" {
  set_time_limit(120s)
  var at_stake = 0
  for seed in 0..3000 {
    plain = samples.with_more_ties(samples.radial_network(seed, max_nodes: 20), seed)
    network = samples.with_reserve(plain, seed)
    if expect_reserve_kept(network) { at_stake += 1 }
    if expect_reserve_kept(samples.with_marks(network, seed)) { at_stake += 1 }
  }

  expect at_stake >= 2000
}

test "nobody is left whom one switch and one move would serve outside the reserve" {
  set_time_limit(120s)
  for seed in 0..4000 {
    plain = samples.with_more_ties(samples.radial_network(seed, max_nodes: 16), seed)
    network = samples.with_reserve(plain, seed)
    if model.has_inseparable_fault(network) { continue }
    next_door.expect_no_gain_by_one_move(network, plan(network))
  }
}
