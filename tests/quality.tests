// The planner doesn't promise the best layout. These tests keep it from getting worse, by trying
// every setting of the switches in small networks.

import switching { Network, plan }
import ./model
import ./samples

fn served(network: Network) -> List<Int> { model.worth(network, model.live_nodes(network)) }

// The most that any layout within the rules serves, and the fewest operations that reach that.
fn best_possible(start: Network) -> (List<Int>, Int) {
  switches =
    List.filled_by(start.edges.size, at => at).filter(at => start.edges[at].position != :fixed)
  sound = model.soundly_supplied(start)
  unavoidable = model.excesses(model.with_switches_open(start))
  var best = (List<Int>(), 0), network = copy start
  for setting in 0..1 << switches.size {
    for bit, at in switches {
      network.edges[at].position = if ((setting >> bit) & 1) == 1 { :closed } else { :open }
    }

    score = (served(network), -switches.count(at => network.edges[at] != start.edges[at]))
    if score <= best or model.has_loop(network) or model.joins_sources(network) { continue }
    if model.fed_faults(network).has(true) or model.excesses(network) != unavoidable { continue }
    if not model.unserved(network).any(at => sound.has(at)) { best = score }
  }

  (best.0, -best.1)
}

test "nearly all small networks get the best layout, in the fewest operations" {
  set_time_limit(120s)
  var needing_work = 0, misses = List<Int>()
  for seed in 0..500 {
    network = samples.radial_network(seed, max_nodes: 9)
    if model.has_inseparable_fault(network) { continue }
    result = plan(network)
    if not result.operations.is_empty() { needing_work += 1 }
    if (served(result.network), result.operations.size) != best_possible(network) {
      misses.push(seed)
    }
  }

  expect needing_work >= 250

  // That one has room for 6. Loads of 2 and 4 would fill it, but the load of 5 is served first.
  expect misses == [91]
}

// These networks are too large to try every setting, so the mark is what the planner does today.
// Raise it when the search improves.
test "larger networks are served no worse than before, in no more operations" {
  set_time_limit(120s)
  var totals = List.filled(6, 0), operations = 0
  for seed in 0..5000 {
    network = samples.with_more_ties(samples.radial_network(seed, max_nodes: 40), seed)
    if model.has_inseparable_fault(network) { continue }
    result = plan(network)
    for at, amount in served(result.network) { totals[at] += amount }
    operations += result.operations.size
  }

  expect totals >= [42248, 14701, 36426, 13384, 34125, 12792]
  expect operations <= 41334
}
