// A crew stage falls into jobs that share no source, at the pause or at the end. These tests
// try the rules for each job on networks that have several.

import switching { Network, NodeId, plan }
import ./judges/jobs { expect_each_job_gains, expect_each_job_needs_a_crew }
import ./model
import ./samples

// The network, and a crew's job that's joined to it by a tie with no capacity. The flats have to
// get their room back from a pump.
fn with_job_nearby(take network: Network, seed: Int) -> Network {
  west = network.add_source("west", capacity: 5)
  network.add_edge("pump-west", network.add_consumer("pump", load: 5), west, 50, :open)
  (flats, mast) = (network.add_consumer("flats", load: 4), network.add_junction("mast"))
  network.add_edge("west-flats", west, flats, 50, :closed, is_manual: seed % 5 == 0)
  network.add_edge("flats-mast", flats, mast, 50, :closed, is_manual: true)
  network.add_edge("tie", flats, NodeId(0), 0, :open)
  network.nodes[mast].is_faulted = true
  network
}

fn beside_a_job(seed: Int) -> Network {
  plain = samples.meshed_network(seed, max_nodes: 20)
  marked = samples.with_marks(plain, seed)
  with_job_nearby(if seed % 3 == 0 { samples.with_reserve(marked, seed) } else { marked }, seed)
}

test "no job of a crew's is for nothing" {
  set_time_limit(120s)
  var with_several = 0
  for seed in 0..8000 {
    network = beside_a_job(seed)
    if model.has_inseparable_fault(network) { continue }
    result = plan(network)
    start = result.pause()?.network else network
    if expect_each_job_gains(network, start, result.network) > 1 { with_several += 1 }
  }

  expect with_several >= 3000
}

test "nobody waits for a job that moves only remote switches" {
  set_time_limit(120s)
  crowded = List.filled_by(8000, beside_a_job)

  // The remote stage seldom misses what the crew stage finds, but it does in these towns.
  towns =
    [624, 2362, 3364, 4020].map(seed => samples.with_marks(samples.town_with_a_loss(seed), seed))
  var taken_over = 0
  for network in crowded + towns {
    if model.has_inseparable_fault(network) { continue }
    result = plan(network)
    pause = result.pause() else continue
    expect_each_job_needs_a_crew(network, pause.network, result.network)
    if pause.unserved != plan(model.with_manual_switches_fixed(network)).unserved {
      taken_over += 1
    }
  }

  expect taken_over >= 6
}
