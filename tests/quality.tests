// The planner doesn't promise the best layout. These tests keep it from getting worse, by trying
// every setting of the switches in small networks.

import switching { Network, plan }
import ./model
import ./samples

// The most that any layout within the rules serves, and the least effort that reaches that from
// `start`, which is the network as it was given or its pause.
fn best_possible(given: Network, start: Network) -> (List<Int>, (Int, Int)) {
  switches =
    List.filled_by(start.edges.size, at => at).filter(at => start.edges[at].position != :fixed)
  sound = model.soundly_supplied(given)
  unavoidable = model.excesses(model.with_switches_open(start))
  var best = (List<Int>(), 0, 0), network = copy start
  for setting in 0..1 << switches.size {
    for bit, at in switches {
      network.edges[at].position = if ((setting >> bit) & 1) == 1 { :closed } else { :open }
    }

    (manual, all) = model.effort(start, network)
    score = (model.served(network), -manual, -all)
    if score <= best or model.has_loop(network) or model.joins_sources(network) { continue }
    if model.fed_faults(network).has(true) or model.excesses(network) != unavoidable { continue }
    if model.unserved(network).any(at => sound.has(at)) { continue }
    if not model.uses_reserve(given, network) { best = score }
  }

  (best.0, (-best.1, -best.2))
}

test "nearly all small networks get the best layout, in the fewest operations" {
  set_time_limit(120s)
  var needing_work = 0, misses = List<Int>()
  for seed in 0..500 {
    network = samples.radial_network(seed, max_nodes: 9)
    if model.has_inseparable_fault(network) { continue }
    result = plan(network)
    if not result.operations.is_empty() { needing_work += 1 }
    if (model.served(result.network), (0, result.operations.size))
        != best_possible(network, network) {
      misses.push(seed)
    }
  }

  expect needing_work >= 250

  // That one has room for 6. Loads of 2 and 4 would fill it, but the load of 5 is served first.
  expect misses == [91]
}

test "nearly all small networks get the best crew stage, with the least effort" {
  set_time_limit(120s)
  var with_crews = 0, misses = List<Int>()
  for seed in 0..700 {
    network = samples.with_marks(samples.radial_network(seed, max_nodes: 9), seed)
    if model.has_inseparable_fault(network) { continue }
    result = plan(network)
    start = result.pause()?.network else network
    effort = model.effort(start, result.network)
    if effort.1 > 0 { with_crews += 1 }
    if (model.served(result.network), effort) != best_possible(network, start) { misses.push(seed) }
  }

  expect with_crews >= 200

  // Both miss the best packing. In the second, a load of 4 is served in place of a 3 and a 1.
  expect misses == [91, 668]
}

test "nearly all small networks with a reserve get the best layout, in the fewest operations" {
  set_time_limit(120s)
  var needing_work = 0, misses = List<Int>()
  for seed in 0..700 {
    network = samples.with_reserve(samples.radial_network(seed, max_nodes: 9), seed)
    if model.has_inseparable_fault(network) { continue }
    result = plan(network)
    if not result.operations.is_empty() { needing_work += 1 }
    if (model.served(result.network), (0, result.operations.size))
        != best_possible(network, network) {
      misses.push(seed)
    }
  }

  expect needing_work >= 300

  // These two miss the best packing with no reserve as well.
  expect misses == [91, 668]
}

// These networks are too large to try every setting, so the mark is what the planner does today.
// Raise it when the search improves.
test "larger networks are served no worse than before, in no more operations" {
  set_time_limit(120s)
  var totals = List.filled(6, 0), operations = 0
  for seed in 0..5000 {
    network = samples.meshed_network(seed, max_nodes: 40)
    if model.has_inseparable_fault(network) { continue }
    result = plan(network)
    for at, amount in model.served(result.network) { totals[at] += amount }
    operations += result.operations.size
  }

  expect totals >= [42248, 14701, 36426, 13384, 34125, 12792]
  expect operations <= 41301
}

test "towns with manual switches are served no worse than before, in no more manual operations" {
  set_time_limit(120s)
  var totals = List.filled(6, 0), manual = 0
  for seed in 0..500 {
    network = samples.with_marks(samples.town_with_a_loss(seed), seed)
    result = plan(network)
    for at, amount in model.served(result.network) { totals[at] += amount }
    manual += result.operations.count(operation => network.edges[operation.edge()].is_manual)
  }

  expect totals >= [117392, 23458, 112532, 22593, 112009, 22381]
  expect manual <= 2988
}
