// Trying a list of one's own with `check`.

import random
import switching { EdgeId, Network, NodeId, Operation, Refusal, check }
import ./model
import ./samples { drawn, edge, node, supplied_by, unserved_names }

fn refusal(network: Network, operations: [Operation]) -> Text {
  _ = check(network, operations) catch e { return "{e}" }
  "accepted"
}

test "a branch may move to a neighbor if it's opened first" {
  network = drawn(["north=50 -- mill:10 -- farm:3 .. shop:5 -- south=8"])
  (lane, tie) = (edge(network, "mill-farm"), edge(network, "farm-shop"))
  plan = check(network, [:open(lane), :close(tie)])
  expect plan.edge_loads.items == [10, 0, 3, 8] and plan.node_loads[node(network, "south")] == 8
  expect plan.unserved.is_empty() and plan.network.edges[tie].position == :closed

  expect unserved_names(check(network, [:open(lane)])) == ["farm"]
  expect refusal(network, [:close(tie), :open(lane)])
    == "step 1 is refused: the sources north and south are joined"
}

test "a loop is refused, even one that the next step would open" {
  network = drawn(["north=50 -- a:1 -- b:1 .. north"])
  expect refusal(network, [:close(edge(network, "b-north")), :open(edge(network, "a-b"))])
    == "step 1 is refused: there's a loop through a-b"
}

test "one unit beyond a capacity is refused" {
  source = drawn(["north=7 -- a:5 .. b:3"])
  expect refusal(source, [:close(EdgeId(1))])
    == "step 1 is refused: north is pushed beyond its capacity"

  line = drawn(["north=50 --7 a:5 .. b:3"])
  expect check(line, [:close(EdgeId(1))]) fails Refusal {
    problem: :overload(:edge(_)),
    step: 0,
    ..,
  }
}

test "an overload may stay, but not grow" {
  network = drawn(["north=50 --4 a:5 .. b:1", "north .. c:1"])
  plan = check(network, [:close(edge(network, "north-c"))])
  expect plan.overloaded == [:edge(edge(network, "north-a"))]
  expect refusal(network, [:close(edge(network, "a-b"))])
    == "step 1 is refused: north-a is pushed beyond its capacity"
}

test "a step is compared with the one before it, and not with the start" {
  heavy = drawn(["north=4 -- homes:3 -- mill:3", "homes .. shop:2"])
  swap: List<Operation> = [:open(edge(heavy, "homes-mill")), :close(edge(heavy, "homes-shop"))]
  expect refusal(heavy, swap) == "step 2 is refused: north is pushed beyond its capacity"

  plan = check(drawn(["north=4 -- homes:3 -- mill:3", "homes .. shop:1"]), swap)
  expect supplied_by(plan, "north") == 4 and plan.overloaded.is_empty()
  expect unserved_names(plan) == ["mill"]
}

test "a switch may close under an overload if it adds no load, in a small network or a large one" {
  var network = drawn(["north=4 -- homes:5 .. sensor:0", "homes .. shop:1", "south=9 .. farm:2"])
  for at in 0..each(0, 100) { network.add_junction("far {at}") }
  harmless: List<Operation> = [
    :close(edge(network, "south-farm")),
    :close(edge(network, "homes-sensor")),
  ]
  plan = check(network, harmless)
  expect supplied_by(plan, "north") == 5 and plan.overloaded == [:node(node(network, "north"))]
  expect unserved_names(plan) == ["shop"]
  expect refusal(network, harmless + [:close(edge(network, "homes-shop"))])
    == "step 3 is refused: north is pushed beyond its capacity"
}

test "no step may feed a faulted node or edge" {
  fault = each("b", "a-b", "b-c")
  network = drawn(["north=50 -- a:1 .. b:1 == c"], faults: [fault])
  expect refusal(network, [:close(edge(network, "a-b"))])
    == "step 1 is refused: the fault at {fault} is fed"
}

test "a fault that's fed has to be cleared, and before anything closes" {
  network = drawn(["north=50 -- a:1 .. b:1"], faults: ["a"])
  (breaker, tie) = (edge(network, "north-a"), edge(network, "a-b"))
  expect refusal(network, []) == "the fault at a is fed"
  expect refusal(network, [:close(tie), :open(breaker)])
    == "step 1 is refused: the fault at a is fed"
  expect refusal(network, [:open(breaker)]) == "accepted"
}

test "only a switch that's there, and in the other position, can be operated" {
  network = drawn(["north=50 == a -- b .. c"])
  expect refusal(network, [:open(EdgeId(0))]) == "step 1 is refused: north-a has no switch"
  expect refusal(network, [:close(EdgeId(1))]) == "step 1 is refused: a-b is already closed"
  expect refusal(network, [:open(EdgeId(1)), :open(EdgeId(1))])
    == "step 2 is refused: a-b is already open"
  expect refusal(network, [:open(EdgeId(3))]) == "step 1 is refused: the network has no edge 3"
}

test "a network that's malformed at the start is refused before any step" {
  expect refusal(drawn(["north=5 -- south=5"]), [:open(EdgeId(0))])
    == "the sources north and south are joined"
  expect refusal(drawn(["a:{Int.max_value()}", "b:1"]), [])
    == "the loads add up to more than 9223372036854775807"

  var network = drawn(["north=5 -- a:1"])
  network.edges[0].to = NodeId(2)
  expect refusal(network, []) == "north-a ends at a node that isn't in the network"
}

// It keeps the steps that are accepted, so that later ones start from many different states.
test "steps are accepted exactly when the plain model finds them safe" (
  seed: u32,
  picks: List<u8>,
) {
  // In a larger network, a step is checked by its own tree alone.
  var start = samples.radial_network(seed)
  for at in 0..each(0, 100) { start.add_junction("far {at}") }
  var network = copy start, accepted = List<Operation>()
  for pick in picks {
    if network.edges.is_empty() { break }
    id = EdgeId(Int(pick) % network.edges.size)
    operation: Operation = if network.edges[id].position == :open { :close(id) } else { :open(id) }
    if model.after_step(network, operation) is some(after) {
      network = after
      accepted.push(operation)
    } else {
      expect (check(start, accepted + [operation]).operations.size catch e { e.step else -1 })
        == accepted.size
    }
  }

  if model.fed_faults(network).has(true) {
    expect check(start, accepted) fails Refusal { problem: :fed_fault(_), step: none, .. }
    return
  }

  plan = check(start, accepted)
  expect plan.network == network and plan.edge_loads.items == model.edge_loads(network)
  expect plan.unserved.map(id => Int(id)) == model.unserved(network)
  expect plan.overloaded.size == model.excesses(network).count(excess => excess > 0)
}

// This would take minutes if the whole network were checked again for every step.
test "a step takes no longer to check for all the feeders that it doesn't touch" {
  set_time_limit(30s)
  var network = Network {}, rng = random.new(6), operations = List<Operation>()
  for at in 0..20_000 {
    homes = network.add_consumer("c{at}", load: rng.between(1, 9))
    breaker = network.add_edge("e{at}", network.add_source("a{at}", 9), homes, 9, :closed)
    tie = network.add_edge("tie {at}", network.add_source("b{at}", 9), homes, 9, :open)
    if rng.chance(0.7) { operations.push(:open(breaker)) } else { continue }
    if rng.chance(0.7) { operations.push(:close(tie)) }
  }

  closes = operations.count(operation => operation is :close(_))
  expect check(network, operations).unserved.size == operations.size - 2 * closes
}
