// The rules in NOTES.md, judged by the plain model on random networks.

import switching { Network, Refusal, plan }
import ./judges/basics
import ./judges/one_switch
import ./model
import ./samples

pub fn expect_rules(network: Network) {
  if model.has_inseparable_fault(network) {
    expect plan(network) fails Refusal { problem: :cannot_isolate(source), .. }
      and model.has_inseparable_fault(model.with_only_source(network, Int(source)))
    return
  }

  result = plan(network)
  basics.expect_safe_and_exact(network, result)
  basics.expect_sound_supply_kept(network, result)
  basics.expect_overloads_relieved(result)
  expect not model.uses_reserve(network, result.network)
  one_switch.expect_no_easy_gain(network, result)
  basics.expect_no_needless_steps(network, result)
  basics.expect_dead_switches_left_alone(result)
  basics.expect_no_idle_branch(network, result)
}

test "a plan keeps every rule" (seed: u32) {
  expect_rules(samples.radial_network(seed))
  expect_rules(samples.radial_network(seed, max_nodes: 30))
}

test "a plan keeps every rule when there are many ties" {
  set_time_limit(120s)
  for seed in 0..2000 { expect_rules(samples.meshed_network(seed)) }
}

test "a plan keeps every rule when routes have to get round thin fixed edges" {
  set_time_limit(120s)
  for seed in 0..2000 { expect_rules(samples.tangled_outage(seed)) }
}

test "a plan keeps every rule with the largest amounts and priorities" (seed: u32) {
  expect_rules(samples.with_largest_amounts(samples.meshed_network(seed)))
}
