// Plans for large networks that have no room to spare. Each time limit is several times what a plan
// takes.

import random
import switching { Network, NodeId }
import ./support/networks { town }
import ./support/trial { Trial }

// Three lines of consumers, each with 5% to spare, but the first source has lost a fifth.
fn three_lines(size: Int, ties: Int) -> Network {
  var network = Network {}, lines = List<List<NodeId>>()
  loads = List.filled_by(size, k => 1 + 7 * k % 20)
  for line, percent in [84, 105, 105] {
    var last = network.add_source("s{line}", loads.sum() * percent / 100), ids = List<NodeId>()
    for k, load in loads {
      next = network.add_consumer("c{line}.{k}", load, priority: k % 3)
      network.add_edge("e{line}.{k}", last, next, loads[k..].sum() * 105 / 100, :closed)
      ids.push(next)
      last = next
    }

    lines.push(ids)
  }

  for t in 0..ties {
    (from, to) = (lines[t % 3][37 * t % size], lines[(t + 1) % 3][101 * t % size])
    network.add_edge("t{t}", from, to, 100_000, :open)
  }

  network
}

// Lines of consumers with ties all over, whose sources are each 5% short.
fn short_feeders(count: Int, size: Int) -> Network {
  var network = Network {}, rng = random.new(count), consumers = List<NodeId>()
  for line in 0..count {
    loads = List.filled_by(size, _ => rng.between(1, 20))
    var last = network.add_source("s{line}", loads.sum() * 95 / 100)
    for at, load in loads {
      next = network.add_consumer("c{line}.{at}", load, priority: rng.below(3))
      network.add_edge("e{line}.{at}", last, next, loads[at..].sum() * 105 / 100, :closed)
      consumers.push(next)
      last = next
    }
  }

  for at in 0..consumers.size / 10 {
    (from, to) = (consumers[rng.below(consumers.size)], consumers[rng.below(consumers.size)])
    network.add_edge("t{at}", from, to, 100_000, :open)
  }

  network
}

fn main() {
  // These loads are 99.5% of what a search with no limit on its work serves.
  Trial.run("three long lines", three_lines(2_000, ties: 400)).expect_load(61_397, limit: 20s)
  Trial.run("a city in a heat wave", town(11, -5)).expect_load(1_081_050, limit: 150s)
  for (count, size) in [(4, 1_500), (20, 500), (200, 100)] {
    network = short_feeders(count, size)
    least_load = network.nodes.sum(node => node.load()) * 94 / 100
    Trial.run("{count} short feeders", network).expect_load(least_load, limit: 30s)
  }
}
