// The order of the operations.

import switching { Network, plan }
import ./judges/order { expect_stage_in_order }
import ./model
import ./samples { drawn, steps }

test "a fault that's being fed is cut off before anything else" {
  network = drawn(["east=9 .. c:1 -- b:1 -- north=9", "south=1 -- d:2"], faults: ["b"])
  expect steps(plan(network)) == "open b-north, open c-b, open south-d, close east-c"
}

test "each branch of a chain is fed again by the very next step" {
  network = drawn(["a:4 .. one=4 -- b:4 .. two=4 -- c:4 .. three=4"])
  expect steps(plan(network)) == "open two-c, close c-three, open one-b, close b-two, close a-one"
}

test "the highest priority gets its supply back first" {
  network = drawn(["shed:1 .. north=9 .. clinic:1!2", "north .. school:1!1"])
  expect steps(plan(network)) == "close north-clinic, close north-school, close shed-north"
}

test "two full feeders can swap branches, though both have to be off at once" {
  network = drawn(["new:1 .. north=5 -- a:5 .. south=5 -- b:4 .. north"])
  expect steps(plan(network))
    == "open north-a, open south-b, close a-south, close b-north, close new-north"
}

test "a move that a more important one has to wait for is just as urgent" {
  network = drawn(["shed:1 .. north=9 .. pole .. clinic:1!2"])
  expect steps(plan(network)) == "close north-pole, close pole-clinic, close shed-north"
}

test "a move within an overloaded feeder waits until that has room, and so cuts off nobody" {
  network = drawn(["north=9 --3 a:4!1 .. pole -- north", "north -- b:6 .. south=6"])
  expect steps(plan(network)) == "open north-b, close b-south, open north-a, close a-pole"
}

test "of two switches that shed load, the one that also feeds a fault opens first" {
  network = drawn(["south=1 -- d:2", "north=1 -- a:2 -- b:1"], faults: ["b"])
  expect steps(plan(network)) == "open north-a, open south-d"
}

test "a branch is off for one step even if another has to be parted from it" {
  network = drawn(["north=4 --1 a:2!1 -- b:2 .. east=2 -- c:2 .. north", "a .. west=2"])
  expect steps(plan(network))
    == "open a-b, open north-a, close a-west, open east-c, close c-north, close b-east"
}

test "a move that only cuts off an empty junction isn't put off for that" {
  network = drawn(["north=9 --1 a:2!1 -- pole .. c:3", "a .. west=2", "pole .. east=3"])
  expect steps(plan(network))
    == "open a-pole, open north-a, close a-west, close pole-east, close pole-c"
}

test "a consumer with no load counts as somebody who would be cut off" {
  network = drawn(["north=9 --1 a:2!1 -- sensor:0 .. c:3", "a .. west=2", "sensor .. east=3"])
  expect steps(plan(network))
    == "open a-sensor, close sensor-east, open north-a, close a-west, close sensor-c"
}

test "when others have to be cut off to make room, one heavy branch goes and not several" {
  network = drawn([
    "south=6 --1 a:6!1 .. north=10",
    "north --0 b:1 .. south",
    "north --0 c:4 .. south",
    "north --0 d:1 .. south",
  ])
  expect steps(plan(network)).starts_with("open south-a, open north-c, close a-north")
}

test "room is made nearest the tie first, since that makes room further up too" {
  network = drawn([
    "south=7 --1 a:6!1 .. hub --6 north=11",
    "hub --0 b:2 .. south",
    "north --0 c:5 .. south",
  ])
  expect steps(plan(network)).starts_with("open south-a, open hub-b, close a-hub")
}

// Returns how many moves there were.
fn plan_and_judge(start: Network) -> Int {
  if model.has_inseparable_fault(start) { return 0 }
  expect_stage_in_order(start, plan(start))
}

test "the operations come in the promised order" (seed: u32) {
  _ = plan_and_judge(samples.meshed_network(seed, max_nodes: 30))
}

test "the operations come in the promised order in thousands of plans that have several moves" {
  set_time_limit(120s)
  var with_choices = 0
  for seed in 0..10_000 {
    network = samples.meshed_network(seed, max_nodes: 16)
    if plan_and_judge(network) >= 2 { with_choices += 1 }
  }

  expect with_choices >= 3000
}
