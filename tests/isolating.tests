// Cutting off faults, by examples.

import switching { Network, Refusal, plan }
import ./samples { drawn, node, steps, unserved_names }

test "an empty or a sound network needs nothing" {
  expect plan(Network {}).operations.is_empty()
  expect plan(drawn(["north=9 -- a:4 -- b:5 .. pole .. c:1 -- south=9"])).operations.is_empty()
}

test "a fault is cut off at the nearest switch, with all that's fixed to it" {
  result = plan(drawn(["north=50 -- a:1 -- b:2 == c:4 -- d:8"], faults: [each("b", "b-c", "c")]))
  expect steps(result) == "open a-b" and unserved_names(result) == ["b", "c", "d"]
  expect result.edge_loads.items == [1, 0, 0, 0]
}

test "a faulted edge with a switch of its own is just opened" {
  expect steps(plan(drawn(["north=50 -- a:1 -- b:2"], faults: ["a-b"]))) == "open a-b"
}

test "a fault that a breaker has already cleared needs nothing more" {
  expect steps(plan(drawn(["north=50 .. a:1 -- b:2"], faults: ["a"]))) == ""
}

test "a fault with no switch before it is refused until its source is shut down" {
  var network = drawn(["north=50 == a:1 -- b:2"], faults: [each("a", "north-a")])
  expect plan(network) fails Refusal { problem: :cannot_isolate(_), .. }
  network.nodes[node(network, "north")].is_faulted = true
  expect unserved_names(plan(network)) == ["a", "b"]
}

test "the refusal names the source that has to be shut down" {
  network =
    drawn(["a:1 -- north=50", "b:1 == pole == south=50"], faults: ["a", each("b", "b-pole")])
  expect (steps(plan(network)) catch refusal { "{refusal}" })
    == "no switch lies between south and a fault, so it has to be shut down and marked as faulted"
}

test "a network that already has a loop is refused" {
  expect plan(drawn(["north=50 -- a:1 -- b:2 == north"])) fails Refusal {
    problem: :loop_through(_),
    step: none,
    ..,
  }
}
