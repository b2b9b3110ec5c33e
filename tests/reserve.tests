// A network's reserve, by examples.

import random
import switching { EdgeId, Network, Operation, Percent, Plan, Refusal, check, plan }
import ./samples { drawn, edge, steps, supplied_by, unserved_names }

fn with_two_ties() -> Network {
  drawn(["north=30 -- pole -- homes:19 .. east=20", "homes .. south=30"], ["pole"], reserve: 10)
}

test "a reserve is a whole percentage, and is 0 unless it's set" {
  expect Network {}.reserve == 0
  expect Percent.of(each(0, 100)) is not none
  expect Percent.of(each(-1, 101)) is none
}

test "a list of one's own may use the reserve" {
  network = with_two_ties()
  result = check(network, [
    :open(edge(network, "north-pole")),
    :open(edge(network, "pole-homes")),
    :close(edge(network, "homes-east")),
  ])

  expect supplied_by(result, "east") == 19 and result.overloaded.is_empty()
  expect result.network.reserve == 10
}

fn refusal_of(network: Network) -> Refusal? {
  _ = plan(network) catch refusal { return refusal }
  none
}

// All that `check` says, apart from the reserve.
fn report(network: Network, operations: [Operation]) -> Text {
  result = check(network, operations) catch refusal { return "{refusal}" }
  figures = (result.edge_loads.items, result.node_loads.items, result.unserved, result.overloaded)
  "{figures} {result.network.edges} {result.pause() is none}"
}

test "a reserve makes no difference to what's refused, or to what `check` reports" {
  for seed in 0..2000 {
    plain = samples.with_marks(samples.any_network(seed), seed)
    network = samples.with_reserve(plain, seed)
    expect refusal_of(network) == refusal_of(plain)

    // The plan for no reserve, which may well use it, and then one step that may not be safe.
    var operations = plan(plain).operations catch _ { continue }, rng = random.stream(seed, 1)
    expect report(network, operations) == report(plain, operations)
    operations.push(:close(EdgeId(rng.below(network.edges.size + 1))))
    expect report(network, operations) == report(plain, operations)
  }
}

test "a tie that would fit only by using the reserve gives way to another" {
  result = plan(with_two_ties())
  expect steps(result) == "open north-pole, open pole-homes, close homes-south"
  expect result.unserved.is_empty()
}

test "nothing is rounded in the load's favor" {
  lines = ["north=30 -- pole -- homes:13 .. south=15"]
  expect steps(plan(drawn(lines, ["pole"], reserve: 13)))
    == "open north-pole, open pole-homes, close homes-south"

  result = plan(drawn(lines, ["pole"], reserve: 14))
  expect steps(result) == "open north-pole" and unserved_names(result) == ["homes"]
}

test "a load may leave just the reserve free, however large the amounts" {
  (capacity, most) = each((10, 9), (Int.max_value(), 8_301_034_833_169_298_226))
  extra = each(0, 1)
  result = plan(drawn(["homes:{most + extra} ..{capacity} south={capacity}"], reserve: 10))
  expect result.unserved.size == extra
}

test "an edge's reserve is kept free, as a source's is" {
  lines = ["north=30 -- pole -- clinic:6!2 -- mill:4", "clinic ..10 south=100"]
  result = plan(drawn(lines, ["pole"], reserve: 10))
  expect steps(result) == "open north-pole, open pole-clinic, open clinic-mill, close clinic-south"
  expect unserved_names(result) == ["mill"]
  expect result.edge_loads[edge(result.network, "clinic-south")] == 6
}

test "the reserve isn't room, even for a high priority" {
  lines = ["north=30 -- pole -- clinic:10!2 .. south=10", "pole -- shop:5 .. south"]
  result = plan(drawn(lines, ["pole"], reserve: 10))
  expect steps(result) == "open north-pole, open pole-shop, close shop-south"
  expect unserved_names(result) == ["clinic"]
}

test "room is made if the reserve would be used otherwise" {
  lines = ["north=30 -- pole -- clinic:5!2 .. homes:4", "south=20 -- homes -- flats:7 .. east=10"]
  direct = plan(drawn(lines, ["pole"], reserve: 20))
  expect steps(direct) == "open north-pole, open pole-clinic, close clinic-homes"
  expect supplied_by(direct, "south") == 16

  moved = plan(drawn(lines, ["pole"], reserve: 25))
  expect steps(moved)
    == "open north-pole, open pole-clinic, close clinic-homes, open homes-flats, close flats-east"
  expect supplied_by(moved, "south") == 9 and supplied_by(moved, "east") == 7
}

test "a branch isn't moved off an overload into a neighbor's reserve" {
  lines = ["north=10 -- homes:5 -- mill:9 .. south=10"]
  moved = plan(drawn(lines, reserve: 10))
  expect steps(moved) == "open homes-mill, close mill-south" and moved.unserved.is_empty()

  shed = plan(drawn(lines, reserve: 20))
  expect steps(shed) == "open homes-mill" and unserved_names(shed) == ["mill"]
}

test "the reserve holds at the pause and at the end, and both networks keep it" {
  lines = ["north=30 -- pole -- homes:10 .. east=10", "homes ..m south=20"]
  result = plan(drawn(lines, ["pole"], reserve: 10))
  pause = result.pause() else panic("it has no pause")
  expect steps(pause) == "open north-pole" and unserved_names(pause) == ["homes"]
  expect steps(result) == "open north-pole, open pole-homes, close homes-south"
  expect result.unserved.is_empty() and pause.network.reserve == 10 and result.network.reserve == 10
}

test "nobody is moved or shed for being in the reserve already" {
  result = plan(drawn(["north=10 --10 homes:5 -- mill:5 .. south=99"], reserve: each(10, 100)))
  expect steps(result) == "" and result.unserved.is_empty() and result.overloaded.is_empty()
}

test "an overload is only shed down to the capacity" {
  result = plan(drawn(["north=10 -- homes:5 -- shop:5 -- mill:9"], reserve: each(20, 100)))
  expect steps(result) == "open shop-mill" and unserved_names(result) == ["mill"]
}

test "a crew gives a sound supply back to a feeder that was into its reserve" {
  result = plan(drawn(["north=10 -- homes:10 --m pole"], ["pole"], reserve: each(10, 100)))
  expect result.pause()?.unserved.size == 1
  expect steps(result) == "open north-homes, open homes-pole, close north-homes"
}

test "a reserve of 100 still lets a consumer with no load be restored" {
  result = plan(drawn(["kiosk:0 .. north=10 .. homes:1"], reserve: 100))
  expect unserved_names(result) == ["homes"]
}

test "a part that's into its reserve takes on nobody else, even if its total would go down" {
  lines = ["clinic:5!2 .. homes:4", "south=20 == homes -- flats:6 .. east=99", "homes == mill:10"]
  expect unserved_names(plan(drawn(lines, reserve: 5))) == []
  expect steps(plan(drawn(lines, reserve: 10))) == ""
}

test "a part that's into its reserve takes on nobody in place of load that a fault has cut off" {
  lines = ["south=10 -- homes:5 -- shop:5", "homes .. farm:4"]
  expect unserved_names(plan(drawn(lines, ["shop"], reserve: 10))) == ["shop"]
  expect unserved_names(plan(drawn(lines, ["shop"], reserve: 11))) == ["shop", "farm"]
}

test "an edge that's turned round has new load, however much it had before" {
  network = drawn(["north=30 -- pole -- homes:5 --5 shop:5 .. south=30"], ["pole"], reserve: 10)
  expect unserved_names(plan(network)) == ["homes"]
}

test "a part may take its own consumers back by another way" {
  lines = ["north=10 -- homes:4 .. shop:3 --3 farm:3", "north -- pole -- shop"]
  result = plan(drawn(lines, ["pole"], reserve: 10))
  expect steps(result) == "open north-pole, open pole-shop, close homes-shop"
  expect supplied_by(result, "north") == 10
}

test "beyond a faulted source, all load is new" {
  lines = ["north=30 -- homes:4 --3 farm:3", "homes .. south=30"]
  expect unserved_names(plan(drawn(lines, ["north"], reserve: 10))) == ["farm"]
}

test "a smaller reserve gives a full feeder its own consumers back after its breaker trips" {
  lines = ["north=99 ..20 homes:19"]
  expect unserved_names(plan(drawn(lines, reserve: 10))) == ["homes"]
  expect unserved_names(plan(drawn(lines, reserve: 5))) == []
}

test "an overload is moved to a feeder whose full source fed it already" {
  network = drawn(["north=10 --5 homes:4 -- shop:3 .. farm:3 -- north"], reserve: 10)
  expect steps(plan(network)) == "open homes-shop, close shop-farm"
}

test "a full feeder needn't free its reserve if the new load goes to a neighbor" {
  lines = ["north=20 == mill:19 -- shop:1 .. east=10", "shop .. clinic:2"]
  result = plan(drawn(lines, reserve: 25))
  expect steps(result) == "open mill-shop, close shop-east, close shop-clinic"
}
