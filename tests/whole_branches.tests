// Trouble that one tie, or one move of a whole branch, would mend.

import random
import switching { Network, plan }
import ./model
import ./samples { drawn, steps, unserved_names }

test "an overload that one move would clear costs nobody their supply" {
  result = plan(drawn(["north=99 .. a:2 ==5 b:2 --11 north", "a -- mill:7 .. b -- clinic:2!1"]))
  expect steps(result) == "open b-north, close north-a" and result.unserved.is_empty()
}

test "an island that one tie has room for isn't broken up and partly left out" {
  result = plan(drawn([
    "north=99 .. a:3 -- b:4 ..15 north",
    "a -- c:6 -- clinic:7!2 -- mill:9",
    "clinic ..14 north",
  ]))
  expect steps(result) == "close north-a" and result.unserved.is_empty()
}

test "a sound supply isn't moved into a section that has to be cut off, and so lost" {
  result =
    plan(drawn(["x:6!1 .. north=6 -- a:2 ==3 b:1 -- c:3", "south=99 -- pole ==1 d:2", "pole .. b"]))
  expect unserved_names(result) == ["x", "c", "d"]
}

fn expect_everyone_served(network: Network, most_operations: Int) {
  result = plan(network)
  expect result.unserved.is_empty() and result.overloaded.is_empty()
  expect result.operations.size <= most_operations
}

// Each network is made from one that serves everyone, so the way back is a known answer.
test "if one tie or one move would serve everyone, so does the plan, in no more operations" {
  set_time_limit(120s)
  var overloads = 0
  for seed in 0..3000 {
    var rng = random.stream(seed, 1), network = samples.well_run_network(seed, size: 40)
    all = List.filled_by(network.edges.size, at => at)
    switch = rng.choice(all.filter(at => network.edges[at].position == :closed)) else continue
    network.edges[switch].position = :open
    expect_everyone_served(network, most_operations: 1)

    // The branch is put on a tie, which may overload its new feeder, and then that tie fails.
    is_live = model.live_nodes(network)
    ties = all.filter(at => {
      edge = network.edges[at]
      at != switch and is_live[Int(edge.from)] != is_live[Int(edge.to)]
    })

    tie = rng.choice(ties) else continue
    network.edges[tie].position = :closed
    if model.excesses(network).any(excess => excess > 0) { overloads += 1 }
    expect_everyone_served(network, most_operations: 2)
    network.edges[tie].is_faulted = true
    expect_everyone_served(network, most_operations: 2)
  }

  expect overloads >= 1000
}
