// A crew stage falls into parts that share no source, at the pause or at the end. These are the
// rules for each part, judged by the plain model.

import switching { Edge, Network, NodeId, plan }
import ./model
import ./samples

// The switches that a part moves, and the working sources that it takes in.
data Part { switches: List<Int>, sources: Set<Int> }

// The working sources that feed either end of the edge.
fn sources_at(network: Network, edge: Edge) -> List<Int> {
  (from, to) = (model.reach(network, Int(edge.from)), model.reach(network, Int(edge.to)))
  List
    .filled_by(from.size, at => at)
    .filter(at => (from[at] or to[at]) and network.nodes[at].is_working_source())
}

fn parts_of(start: Network, end: Network) -> List<Part> {
  var parts = List<Part>()
  for at, edge in start.edges {
    if edge == end.edges[at] { continue }
    sources = Set.of(sources_at(start, edge) + sources_at(end, edge))
    var part = Part { switches: [at], sources }
    for other in parts.filter(each => each.sources.has_any(sources)) {
      part.switches.extend(other.switches)
      part.sources.add_all(other.sources)
    }

    parts.retain(each => not each.sources.has_any(sources))
    parts.push(part)
  }

  parts
}

// The start, with just this part's switches moved.
fn after_part(start: Network, end: Network, part: Part) -> Network {
  var after = copy start
  for at in part.switches { after.edges[at] = end.edges[at] }
  after
}

// It can only cut off a fault if there was no pause.
fn gains(given: Network, start: Network, after: Network) -> Bool {
  (was_live, is_live) = (model.live_nodes(start), model.live_nodes(after))
  (before, now) = (model.excesses(start), model.excesses(after))
  model.served(after) > model.served(start)
    or model.soundly_supplied(given).any(at => is_live[at] and not was_live[at])
    or List.filled_by(now.size, at => now[at] < before[at]).has(true)
    or model.fed_faults(after) != model.fed_faults(start)
}

// `start` is the pause, or the network as it was given if there's none. Returns how many parts
// there are.
pub fn expect_each_part_gains(given: Network, start: Network, end: Network) -> Int {
  parts = parts_of(start, end)
  for part in parts { expect gains(given, start, after_part(start, end, part)) }
  parts.size
}

// A part that needs no crew may only wait for one if the pause would otherwise lose a supply that's
// sound for the remote stage, or serve less.
pub fn expect_each_part_needs_a_crew(given: Network, pause: Network, end: Network) {
  for part in parts_of(pause, end) {
    if part.switches.any(at => given.edges[at].is_manual) { continue }
    after = after_part(pause, end, part)
    is_live = model.live_nodes(after)
    expect model.served(after) < model.served(pause)
      or model.soundly_supplied(model.with_manual_switches_fixed(given)).any(at => not is_live[at])
  }
}

// The network, and a crew's job that's joined to it by a tie with no capacity. The flats have to
// get their room back from a pump.
fn with_job_nearby(take network: Network, seed: Int) -> Network {
  west = network.add_source("west", capacity: 5)
  network.add_edge("pump-west", network.add_consumer("pump", load: 5), west, 50, :open)
  (flats, mast) = (network.add_consumer("flats", load: 4), network.add_junction("mast"))
  network.add_edge("west-flats", west, flats, 50, :closed, is_manual: seed % 5 == 0)
  network.add_edge("flats-mast", flats, mast, 50, :closed, is_manual: true)
  network.add_edge("tie", flats, NodeId(0), 0, :open)
  network.nodes[mast].is_faulted = true
  network
}

fn beside_a_job(seed: Int) -> Network {
  plain = samples.meshed_network(seed, max_nodes: 20)
  marked = samples.with_marks(plain, seed)
  with_job_nearby(if seed % 3 == 0 { samples.with_reserve(marked, seed) } else { marked }, seed)
}

test "no part of a crew's work is for nothing" {
  set_time_limit(120s)
  var with_several = 0
  for seed in 0..8000 {
    network = beside_a_job(seed)
    if model.has_inseparable_fault(network) { continue }
    result = plan(network)
    start = result.pause()?.network else network
    if expect_each_part_gains(network, start, result.network) > 1 { with_several += 1 }
  }

  expect with_several >= 3000
}

test "nobody waits for a part that moves only remote switches" {
  set_time_limit(120s)
  crowded = List.filled_by(8000, beside_a_job)

  // The remote stage seldom misses what the crew stage finds, but it does in these towns.
  towns =
    [624, 2362, 3364, 4020].map(seed => samples.with_marks(samples.town_with_a_loss(seed), seed))
  var taken_over = 0
  for network in crowded + towns {
    if model.has_inseparable_fault(network) { continue }
    result = plan(network)
    pause = result.pause() else continue
    expect_each_part_needs_a_crew(network, pause.network, result.network)
    if pause.unserved != plan(model.with_manual_switches_fixed(network)).unserved {
      taken_over += 1
    }
  }

  expect taken_over >= 6
}
