// Restoring supply and relieving overloads, by examples.

import switching { Network, plan }
import ./samples { drawn, edge, node, steps, unserved_names }

test "the branch beyond a fault moves whole to a neighbor with just enough room" {
  result = plan(drawn(["north=50 -- a:1 -- b:2 -- c:4 -- d:8 .. e:3 -- south=15"], faults: ["b"]))
  expect steps(result) == "open a-b, open b-c, close d-e" and unserved_names(result) == ["b"]
  expect result.edge_loads.items == [1, 0, 0, 4, 12, 15]
}

test "a lost source's consumers are shared between two neighbors" {
  network = drawn(["west=5 .. a:5 -- b:3 -- c:3 .. east=6", "b -- north=50"], faults: ["north"])
  expect plan(network).unserved.is_empty()
}

test "scarce room goes to the highest priority, however small its load" {
  network = drawn(["north=10 .. hub -- mall:10!1", "hub -- clinic:1!2", "hub -- farm:9!-1"])
  expect unserved_names(plan(network)) == ["mall"]
}

test "within a priority, more load is better than more consumers" {
  lines = each(
    ["mill:5 .. north=5 .. a:2 == b:2"],
    ["a:2 == b:2 .. north=5 .. mill:5"],
    ["mill:5 -- north=5 -- a:2 == b:2"],
  )

  expect unserved_names(plan(drawn(lines))) == ["a", "b"]
}

test "for the same load, more consumers are better than fewer operations" {
  network = drawn(["mill:4 -- north=4 .. a:2 == b:2", "north -- big:9"])
  expect steps(plan(network)) == "open mill-north, open north-big, close north-a"
}

test "a section's next priority settles a tie in its highest" {
  network = drawn(["north=6 .. a:2!1 == shed:4!-1", "north .. b:2!1 == farm:1"])
  expect unserved_names(plan(network)) == ["a", "shed"]
}

test "a consumer on the way to a more important one is served too" {
  network = drawn(["north=6 .. shed:5 -- clinic:1!2", "north .. school:5!1"])
  expect unserved_names(plan(network)) == ["school"]
}

test "a sound supply isn't taken away for a higher priority" {
  expect unserved_names(plan(drawn(["north=5 -- shed:5 .. clinic:1!9"]))) == ["clinic"]
}

test "a fixed edge's capacity counts in the direction that it's newly fed" {
  result = plan(drawn(["west=50 .. a:1 ==2 b:9 .. east=50"]))
  expect steps(result) == "close b-east" and result.edge_loads.items == [0, 1, 10]
}

test "a consumer with no load is restored, and an empty junction is left alone" {
  expect steps(plan(drawn(["pole .. north=0 .. sensor:0"]))) == "close north-sensor"
}

test "an overloaded edge is relieved by moving a branch" {
  result = plan(drawn(["north=50 --10 a:6 -- b:4 -- c:3 .. south=3"]))
  expect steps(result) == "open b-c, close c-south" and result.overloaded.is_empty()
}

test "with no room anywhere, an overload sheds its lowest priority" {
  result = plan(drawn(["north=10 -- hub -- mall:6!1", "hub -- clinic:4!2", "hub -- farm:1"]))
  expect steps(result) == "open hub-farm" and unserved_names(result) == ["farm"]
}

test "an overload that no switch can clear is reduced and reported" {
  network = drawn(["north=4 ==3 a:5 -- b:1 .. south=1"])
  result = plan(network)
  expect steps(result) == "open a-b, close b-south"
  expect result.overloaded == [:node(node(network, "north")), :edge(edge(network, "north-a"))]
}

test "a consumer beside an overloaded edge keeps its supply" {
  network = drawn(["north=9 -- shed:5 ==2 pole -- farm:3", "north .. clinic:5!9"])
  expect unserved_names(plan(network)) == ["farm", "clinic"]
}

test "a full neighbor makes room by passing a branch on" {
  result = plan(drawn(["a:4 .. b:3 -- north=8", "b -- c:5 .. south=5"]))
  expect steps(result) == "open b-c, close c-south, close a-b" and result.unserved.is_empty()
}

test "room can be passed along a chain of full feeders" {
  result = plan(drawn(["a:4 .. one=4 -- b:4 .. two=4 -- c:4 .. three=4 -- d:4 .. four=4"]))

  expect result.unserved.is_empty() and result.operations.size == 7
}

// A dead consumer, then feeders that are full and can each pass their one branch to the next, and
// then an empty one.
fn chain_of_full_feeders(count: Int) -> Network {
  links = List.filled_by(count, at => "feeder{at}=4 -- branch{at}:4")
  drawn(["new:4 .. {links.join(" .. ")} .. spare=4"])
}

test "room can be passed along as many as 65 full feeders, each branch being off for one step" {
  count = each(5, 20, 65)
  result = plan(chain_of_full_feeders(count))
  expect result.unserved.is_empty() and result.operations.size == 2 * count + 1
  for at in 0..count {
    step = 2 * (count - 1 - at)
    expect result.operations[step] == :open(edge(result.network, "feeder{at}-branch{at}"))
  }
}

test "a chain that's too long for the search is left as it was" {
  result = plan(chain_of_full_feeders(66))
  expect steps(result) == "" and unserved_names(result) == ["new"]
}

test "transfers that overload no neighbor don't count toward the limit on a chain's length" {
  ties = List.filled_by(100, at => "north -- c{at}:1 .. s{at}=1").join("\n")
  result = plan(drawn("new:100 .. north=100\n{ties}".lines()))
  expect result.unserved.is_empty() and result.operations.size == 201
}

test "a transfer can get round a thin edge within one feeder" {
  result = plan(drawn(["north=50 --5 a:1 -- b:4 .. north", "a .. c:4"]))
  expect result.unserved.is_empty() and result.operations.size == 3
}

test "nothing is moved if that wouldn't make enough room" {
  result = plan(drawn(["a:4 .. b:5 -- north=8", "b -- c:2 .. south=5"]))
  expect steps(result) == "" and unserved_names(result) == ["a"]
}

test "a branch can be passed on through a tie that's open at both ends" {
  result = plan(drawn(["a:4 .. b:3 -- north=8", "b -- c:5 .. line .. south=5"]))
  expect result.unserved.is_empty() and result.operations.size == 4
}

test "a branch can be passed on through several empty junctions" {
  result = plan(drawn(["a:4 .. b:3 -- north=8", "b -- c:5 .. one .. two .. three .. south=5"]))
  expect result.unserved.is_empty() and result.operations.size == 6
}

test "a junction that was only fed in the search for a tie is left without supply" {
  network = drawn(["a:4 .. b:3 -- north=8", "spur .. b -- c:5 .. south=5"])
  expect steps(plan(network)) == "open b-c, close c-south, close a-b"
}

test "a junction keeps its supply if cutting it off would save no operation" {
  expect steps(plan(drawn(["north=9 -- pole -- b:1"], faults: ["b"]))) == "open pole-b"
  expect steps(plan(drawn(["north=1 -- pole -- b:2"]))) == "open pole-b"
}

test "if one full neighbor can't make room, the next is tried" {
  network = drawn(["b:4 -- west=4 .. a:4 .. east=4 -- c:4 .. south=4"])
  expect steps(plan(network)) == "open east-c, close c-south, close a-east"
}

test "a consumer's priority is 0 unless it's given" {
  var network = Network {}
  farm = network.add_consumer("farm", load: 1)
  expect network.nodes[farm].role == :consumer(1, 0)
}

test "an island isn't split if one tie can take it all" {
  expect steps(plan(drawn(["west=5 .. a:5!1 -- b:3 .. east=8"]))) == "close b-east"
}

test "an empty spur on an overloaded feeder isn't opened" {
  expect steps(plan(drawn(["spur -- north=5 -- a:5 -- b:1"]))) == "open a-b"
}

test "one switch that sheds a whole branch is better than several" {
  result = plan(drawn(["north=5 -- a:5!1 -- hub -- b:1", "hub -- c:1"]))
  expect steps(result) == "open a-hub"
}

test "a thin tie to a junction doesn't hide the good way through it" {
  result = plan(drawn(["north=9 ..1 pole -- a:5!1", "north .. b:1 -- pole", "north .. c:4"]))
  expect steps(result) == "close north-b"
}

test "a section that was passed over is served once a way to it opens" {
  network = drawn(["north=10 -- pole:0!1 -- mill:11 -- clinic:1!1 .. pole"])
  expect unserved_names(plan(network)) == ["mill"]
}

test "a low priority isn't picked up on the way if that costs a high one its place" {
  network = drawn(["north=9 .. shed:4 -- clinic:5!1 .. pole .. north .. school:4!1"])
  expect unserved_names(plan(network)) == ["shed"]
}

// A random search found this. Tidying moves a branch off s0, which leaves room there for c8.
test "room that tidying frees is used" {
  network = drawn(
    [
      "c11:5", "s0=17", "s1=39", "c3:6!-1", "c7:0", "j2", "c8:6", "j4", "c6:1", "c5:6", "c10:6!1",
      "c7 --19 j4", "j2 --1 c11", "c10 ..19 c5", "j2 --13 s1", "c10 --24 c8", "j9 ..20 c11",
      "c3 --13 s0", "j4 --5 s1", "j9 --6 s0", "c3 ==5 c6", "s0 --10 c8", "c3 --20 c5", "c5 ..18 s0",
      "c8 ..18 c10", "c8 ..2 c7", "c3 ..19 s1", "c6 ..12 j9", "c5 ..8 c11",
    ],
    faults: ["j4"],
  )

  expect not unserved_names(plan(network)).has("c8")
}
