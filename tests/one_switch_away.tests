// The rules for a consumer whom closing just one switch would serve.

import switching { plan }
import ./judges/one_switch { expect_no_gain_by_displacing, expect_no_gain_by_one_move }
import ./model
import ./samples { drawn, steps, unserved_names }

test "a tie that's of no use doesn't hide one for which room can be made" {
  result = plan(drawn(["farm:4 .. north=0 -- pole .. south=9", "farm .. pole"]))
  expect steps(result) == "open north-pole, close pole-south, close farm-pole"
}

test "a consumer who can't be served doesn't keep another from being served" {
  result =
    plan(drawn(["mill:3!1 .. north=7 -- shop:5", "north -- pole .. south=9", "pole .. farm:6"]))
  expect unserved_names(result) == ["mill"]
}

test "a junction that tidying feeds is used to make room" {
  network = drawn([
    "north=9 ==4 a:4 -- pole .. farm:1",
    "south=99 --6 hub -- b:6 == c:6",
    "a .. hub .. pole",
  ])

  expect unserved_names(plan(network)) == ["b", "c"]
}

test "a low priority gives up its room if a way to a high one opens later" {
  network = drawn(["north=11 .. pole .. shop:4 -- shed:4", "pole .. mast ==1 clinic:4!1 .. shop"])
  expect unserved_names(plan(network)) == ["shed"]
}

test "an overload doesn't end with a high priority off, and a low one on in its room" {
  network = drawn([
    "clinic:3!1 .. shop:4 -- mill:6 -- school:3!1",
    "kiosk:1 -- north=16 --9 shop",
    "north .. mill .. clinic",
  ])
  expect unserved_names(plan(network)) == ["shop"]
}

test "a move makes room for a clinic whose tie is beyond a mast" {
  result = plan(
    drawn(
      [
        "north=8 -- shop:4 --5 pole -- kiosk:1 .. south=99",
        "east=9 -- mast -- clinic:5!2",
        "pole .. mast",
      ],
      faults: ["east-mast"],
    )
  )

  expect steps(result) == "open east-mast, open shop-pole, close kiosk-south, close pole-mast"
  expect result.unserved.is_empty()
}

test "nobody is left whom one switch would serve, once one branch had moved to make room" {
  set_time_limit(120s)
  var unserved = 0
  for seed in 0..4000 {
    network = samples.meshed_network(seed, max_nodes: 24)
    if model.has_inseparable_fault(network) { continue }
    result = plan(network)
    if result.unserved.is_empty() { continue }
    unserved += result.unserved.size
    expect_no_gain_by_one_move(network, result)
  }

  expect unserved >= 4000
}

test "nobody is left whom one move and one switch would serve, however far off that switch is" {
  set_time_limit(120s)
  var unserved = 0
  for seed in 0..3000 {
    plain = samples.full_feeder_with_spurs(seed)
    for network in [plain, samples.with_reserve(plain, seed), samples.with_marks(plain, seed)] {
      result = plan(network)
      unserved += result.unserved.size
      if not result.unserved.is_empty() { expect_no_gain_by_one_move(network, result) }
    }
  }

  expect unserved >= 3000
}

test "nobody is left whom one switch would serve, if less important consumers gave up their room" {
  set_time_limit(120s)
  var tried = 0
  for seed in 0..10_000 {
    network = samples.meshed_network(seed, max_nodes: 24)
    if model.has_inseparable_fault(network) { continue }
    tried += expect_no_gain_by_displacing(network, plan(network))
  }

  expect tried >= 10_000
}
