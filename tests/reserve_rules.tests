// The rules for a network with a reserve, judged by the plain model on random networks.

import switching { Network, plan }
import ./model
import ./samples

// Returns whether the plan for no reserve would have used it.
fn expect_reserve_kept(network: Network) -> Bool {
  if model.has_inseparable_fault(network) { return false }
  result = plan(network)
  expect not model.uses_reserve(network, result.network)
  if result.pause() is some(pause) { expect not model.uses_reserve(network, pause.network) }
  model.uses_reserve(network, plan(Network { ..network, reserve: 0 }).network)
}

test "no plan uses the reserve to take on new load" {
  set_time_limit(120s)
  var at_stake = 0
  for seed in 0..3000 {
    plain = samples.with_more_ties(samples.radial_network(seed, max_nodes: 20), seed)
    network = samples.with_reserve(plain, seed)
    if expect_reserve_kept(network) { at_stake += 1 }
    if expect_reserve_kept(samples.with_marks(network, seed)) { at_stake += 1 }
  }

  expect at_stake >= 2000
}
