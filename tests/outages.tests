// Large outages. These tests are about time: each takes minutes if the planner crosses the whole
// outage again for every consumer that it can't serve.

import random
import switching { Network, NodeId, plan }

const plenty = 1_000_000_000

// One source's tree, in which each consumer hangs from one of the `spread` nodes before it.
fn lost_feeder(seed: Int, size: Int, spread: Int) -> Network {
  var rng = random.new(seed), network = Network {}
  network.add_source("lost", capacity: plenty)
  network.nodes[0].is_faulted = true
  for at in 1..=size {
    added = network.add_consumer("c{at}", load: rng.between(1, 19), priority: rng.below(3))
    network.add_edge("e{at}", NodeId(at - rng.between(1, min(at, spread))), added, plenty, :closed)
  }

  network
}

test "a blackout with no supply left is reported at once" {
  set_time_limit(30s)
  result = plan(lost_feeder(seed: 1, size: 60_000, spread: 20))
  expect result.operations.is_empty() and result.unserved.size == 60_000
}
