// Between layouts that serve the same, fewer manual operations count first, and then fewer in all.
// Each network has a fault behind a manual breaker, so a crew is needed from the first step.

import switching { Plan, plan }
import ./model
import ./samples { drawn, steps, unserved_names }

fn with_faulted_pole(lines: [Str]) -> Plan { plan(drawn(lines, faults: ["pole"])) }

test "a remote tie is closed rather than a manual one" {
  result = with_faulted_pole(["north=30 --m pole -- homes:4 ..m east=20", "homes .. south=20"])
  expect steps(result) == "open north-pole, open pole-homes, close homes-south"
}

test "several remote ties are closed rather than one manual one" {
  result = with_faulted_pole(["north=9 --m pole", "east=9 ..m homes:4 .. mast .. hub .. south=9"])
  expect steps(result) == "open north-pole, close hub-south, close mast-hub, close homes-mast"
}

test "a remote move makes room for a remote tie, rather than a manual tie being closed" {
  result =
    with_faulted_pole(["north=9 --m pole", "east=9 ..m homes:4 .. south=5 -- shop:3 .. west=3"])

  expect steps(result) == "open north-pole, open south-shop, close shop-west, close homes-south"
}

test "a manual switch is operated if that serves more" {
  result = with_faulted_pole(["north=9 --m pole", "east=5 ..m homes:4 --m shop:1 .. south=1"])
  expect unserved_names(result) == [] and steps(result) == "open north-pole, close east-homes"
}

test "a junction is left without supply if that spares a manual operation" {
  result = plan(drawn(["north=9 --m pole", "south=9 -- mast --m hub"], faults: ["pole", "hub"]))
  expect steps(result) == "open north-pole, open south-mast"
}

test "an overload is relieved by a remote move rather than a manual one" {
  result = with_faulted_pole([
    "north=9 --m pole",
    "west=7 --m shop:1 .. south=9",
    "west -- mill:7 .. south",
  ])

  expect steps(result) == "open north-pole, open west-mill, close mill-south"
}

test "the end serves no less than it would with every switch remote" {
  set_time_limit(120s)
  for seed in 0..5000 {
    network = samples.meshed_network(seed, max_nodes: 30)
    if model.has_inseparable_fault(network) { continue }
    marked = samples.with_marks(network, seed)
    expect model.served(plan(marked).network) >= model.served(plan(network).network)
  }
}
