// Large outages. These tests are about time: each takes minutes if the planner crosses the whole
// outage again for every consumer that it can't serve, or every overload that it can't clear.

import random
import switching { Network, NodeId, plan }

const plenty = 1_000_000_000

// One source's tree, in which each consumer hangs from one of the `spread` nodes before it.
fn lost_feeder(seed: Int, size: Int, spread: Int) -> Network {
  var rng = random.new(seed), network = Network {}
  network.add_source("lost", capacity: plenty)
  network.nodes[0].is_faulted = true
  for at in 1..=size {
    added = network.add_consumer("c{at}", load: rng.between(1, 19), priority: rng.below(3))
    network.add_edge("e{at}", NodeId(at - rng.between(1, min(at, spread))), added, plenty, :closed)
  }

  network
}

test "a blackout with no supply left is reported at once" {
  set_time_limit(30s)
  result = plan(lost_feeder(seed: 1, size: 60_000, spread: 20))
  expect result.operations.is_empty() and result.unserved.size == 60_000
}

test "an outage of any shape is planned in time if many ties lead to a neighbor with little room" {
  set_time_limit(60s)
  (size, room) = (5_000, each(0, 200))
  var network = lost_feeder(seed: 2, size: size, spread: each(1, 20, size)), rng = random.new(3)

  // What's short of room is either the neighbor's source or its breaker.
  (supply, breaker) = each((room, plenty), (plenty, room))
  hub = network.add_junction("hub")
  network.add_edge("breaker", network.add_source("neighbor", supply), hub, breaker, :closed)
  for at in 0..size / 20 {
    network.add_edge("tie {at}", hub, NodeId(rng.between(1, size)), plenty, :open)
  }

  expect plan(network).node_loads[hub] == room
}

test "an outage is planned in time if its neighbor only has room for its own consumers" {
  set_time_limit(60s)
  size = 5_000
  var network = lost_feeder(seed: 2, size: size, spread: each(1, 20, size)), rng = random.new(3)
  network.reserve = 10
  hub = network.add_consumer("hub", load: 9_500)
  network.add_edge("breaker", network.add_source("neighbor", 10_000), hub, plenty, :closed)
  lane = network.add_edge("lane", hub, network.add_consumer("mill", each(0, 500)), plenty, :closed)
  network.edges[lane].is_faulted = true
  for at in 0..size / 20 {
    network.add_edge("tie {at}", hub, NodeId(rng.between(1, size)), plenty, :open)
  }

  expect plan(network).node_loads[hub] == 9_500
}

test "an outage behind junctions is planned in time if its full neighbor can't move a branch" {
  set_time_limit(60s)
  size = 3_000
  var network = lost_feeder(seed: 5, size: size, spread: each(1, 20)), rng = random.new(3)
  for at in 1..=size {
    spur = network.add_junction("spur {at}")
    network.nodes[spur].role = replace(edit network.nodes[at].role, :junction)
    network.add_edge("to spur {at}", NodeId(at), spur, plenty, :closed)
  }

  hub = network.add_consumer("hub", load: 50)
  network.add_edge("breaker", network.add_source("neighbor", 50), hub, plenty, :closed)
  network.add_edge("spare", network.add_source("small", 10), hub, plenty, :open)
  for at in 0..size / 20 {
    network.add_edge("tie {at}", hub, NodeId(rng.between(1, size)), plenty, :open)
  }

  expect plan(network).unserved.size == size
}

test "an outage with loads of every size is planned in time if its neighbor can move too little" {
  set_time_limit(120s)
  size = 2_000
  var network = lost_feeder(seed: 5, size: size, spread: each(1, 20)), rng = random.new(3)
  for at in 1..=size {
    network.nodes[at].role = :junction
    spur = network.add_consumer("spur {at}", load: 20 + at)
    network.add_edge("to spur {at}", NodeId(at), spur, plenty, :closed)
  }

  var last = network.add_source("neighbor", size / 20)
  for at in 0..size / 20 {
    next = network.add_consumer("n{at}", load: 1)
    network.add_edge("to n{at}", last, next, plenty, :closed)
    network.add_edge("tie {at}", next, NodeId(rng.between(1, size)), plenty, :open)
    last = next
  }

  network.add_edge("spare", network.add_source("small", 10), last, plenty, :open)
  expect plan(network).unserved.size == size
}

test "an outage is planned in time if its neighbor is beyond a thin fixed edge with no supply" {
  set_time_limit(30s)
  (size, room) = (10_000, each(0, 20))
  var network = lost_feeder(seed: 4, size: size, spread: 20)

  // With loads of 1, the room can always be filled exactly.
  for edit node in network.nodes {
    if node.role is :consumer(_, priority) { node.role = :consumer(1, priority) }
  }

  (pole, mast) = (network.add_junction("pole"), network.add_junction("mast"))
  network.add_edge("breaker", network.add_source("neighbor", plenty), pole, plenty, :open)
  network.add_edge("span", pole, mast, room, :fixed)
  network.add_edge("tie", mast, NodeId(size), plenty, :open)
  expect plan(network).node_loads[mast] == room
}

test "a long line that's overloaded all along is planned in time, with many ties to a full source" {
  set_time_limit(30s)
  size = 2_000
  var network = Network {}, last = network.add_source("north", plenty)
  full = network.add_source("full", capacity: 0)
  for at in 0..size {
    next = network.add_consumer("c{at}", load: 2)
    network.add_edge("e{at}", last, next, capacity: 2 * (size - at) - 1, position: :closed)
    network.add_edge("tie {at}", full, next, plenty, :open)
    last = next
  }

  expect plan(network).unserved.size == 1
}

test "a crew gives supply back at once to a long line that only its breaker could cut off" {
  set_time_limit(30s)
  size = 100_000
  var network = Network {}, last = network.add_source("north", plenty)
  for at in 0..size {
    next = network.add_consumer("c{at}", load: 1)
    network.add_edge("e{at}", last, next, plenty, :closed, is_manual: at > 0)
    last = next
  }

  network.nodes[last].is_faulted = true
  result = plan(network)
  expect result.pause()?.unserved.size == size
  expect result.operations.size == 3 and result.unserved == [last]
}

test "a long line that's full all along gets its own load back at once, whatever the reserve" {
  set_time_limit(30s)
  size = 100_000
  var network = Network { reserve: 10 }, last = network.add_source("north", plenty)
  for at in 0..size {
    next = network.add_consumer("c{at}", load: 1)
    network.add_edge("e{at}", last, next, size - at, if at == 0 { :closed } else { :fixed })
    last = next
  }

  network.edges[0].is_faulted = true
  network.add_edge("tie", network.add_source("south", plenty), NodeId(1), plenty, :open)
  result = plan(network)
  expect result.operations.size == 2 and result.unserved.is_empty()
}
