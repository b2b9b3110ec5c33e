import ./switching { check, plan }
import ./tests/model
import ./tests/samples { drawn, edge, node }

test "new load in a reserve is noticed, even if the total goes down, and a part's own load isn't" {
  network = drawn(["north=10 -- homes:7 -- shop:3", "homes .. farm:2"], reserve: each(10, 11))
  wiring = network.wiring()
  expect intruder(network, wiring, check(network, [])) is none

  swapped =
    check(network, [:open(edge(network, "homes-shop")), :close(edge(network, "homes-farm"))])
  expected: NodeId? = if network.reserve == 10 { none } else { node(network, "farm") }
  expect intruder(network, wiring, swapped) == expected
}

test "the reserve's check agrees with the plain model, on plans that were made for no reserve" {
  set_time_limit(120s)
  var caught = 0
  for seed in 0..3000 {
    plain = samples.meshed_network(seed, max_nodes: 16)
    operations = plan(plain).operations catch _ { continue }
    network = samples.with_reserve(plain, seed)
    result = check(network, operations)
    is_caught = intruder(network, network.wiring(), result) is not none
    expect is_caught == model.uses_reserve(network, result.network)
    if is_caught { caught += 1 }
  }

  expect 500 <= caught <= 2500
}
