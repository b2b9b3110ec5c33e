// With no reserve, every plan is as it was before there were reserves. The figures here are from
// that planner, so only a change that's meant to alter such plans should touch them.

import switching { Network, plan }
import ./samples

// A hash of the operations, in order, of the plans for the networks with these seeds.
fn fingerprint(count: Int, network_for: fn(Int) -> Network) -> Int {
  var hash = 0
  for seed in 0..count {
    for network in [network_for(seed), samples.with_marks(network_for(seed), seed)] {
      result = plan(network) catch _ { continue }
      for byte in samples.steps(result).bytes { hash = (hash * 257 + byte) % 1_000_000_007 }
    }
  }

  hash
}

test "with no reserve, the plans are the same as ever" {
  set_time_limit(120s)
  expect [
    fingerprint(2000, seed => samples.with_more_ties(samples.radial_network(seed, 30), seed)),
    fingerprint(2000, seed => samples.tangled_outage(seed)),
    fingerprint(100, seed => samples.town_with_a_loss(seed)),
  ] == [929920585, 524861009, 817934904]
}
