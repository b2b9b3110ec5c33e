// No district is served worse because of one that isn't connected to it.

import random
import switching { Edge, Network, NodeId, Plan, plan }
import ./model
import ./samples { crew_steps, drawn, pause_of, steps, unserved_names }

test "trouble in one district doesn't shed a shop in another" {
  result = plan(drawn([
    "north=99 .. a:3 -- b:4 ..15 north",
    "a -- c:6 -- clinic:7!2 -- mill:9",
    "clinic ..14 north",
    "east=4 -- d:1 .. west=1",
    "south=4 -- shop:2",
    "south -- e:3 -- f:1!2 .. east",
  ]))

  expect result.unserved.is_empty()
  expect steps(result) == "close north-a, open east-d, close d-west, open south-e, close f-east"
}

test "each stage goes by priority across the districts" {
  result = plan(drawn([
    "north=9 .. shed:1!-1",
    "north ..m school:2!1",
    "south=9 .. farm:3",
    "south ..m clinic:4!2",
  ]))

  expect steps(pause_of(result)) == "close south-farm, close north-shed"
  expect unserved_names(pause_of(result)) == ["school", "clinic"]
  expect crew_steps(result) == "close south-clinic, close north-school"
  expect result.unserved.is_empty()
}

// The districts as one network, and each node's district. Their nodes and edges are mixed up with
// the others', but each district keeps its own order.
fn joined(districts: [Network], seed: Int) -> (Network, List<Int>) {
  var rng = random.stream(seed, 7), whole = Network { reserve: districts[0].reserve }
  var homes = List<Int>(), edge_homes = List<Int>()
  for at, district in districts {
    homes.grow_by(district.nodes.size, at)
    edge_homes.grow_by(district.edges.size, at)
  }

  rng.shuffle(edit homes)
  rng.shuffle(edit edge_homes)
  var ids = List.filled(districts.size, List<NodeId>()), done = List.filled(districts.size, 0)
  for at, home in homes {
    whole.nodes.push(districts[home].nodes[ids[home].size])
    ids[home].push(NodeId(at))
  }

  for home in edge_homes {
    edge = districts[home].edges[done[home]]
    whole.edges.push(Edge { ..edge, from: ids[home][Int(edge.from)], to: ids[home][Int(edge.to)] })
    done[home] += 1
  }

  (whole, homes)
}

// What's served of the district with this number.
fn worth_in(result: Plan, homes: [Int], home: Int) -> List<Int> {
  is_served =
    List.filled_by(homes.size, at => homes[at] == home and not result.unserved.has(NodeId(at)))
  model.worth(result.network, is_served)
}

// Returns whether a district that has a pause of its own had to do without.
fn expect_no_worse_than_alone(districts: [Network], seed: Int) -> Bool {
  (whole, homes) = joined(districts, seed)
  together = plan(whole)
  plans = districts.map(district => plan(district))
  expect (together.pause() is none) == plans.any(alone => alone.pause() is none)
  for home, alone in plans {
    expect worth_in(together, homes, home) >= model.served(alone.network)
    if together.pause() is some(pause) and alone.pause() is some(own) {
      expect worth_in(pause, homes, home) >= model.served(own.network)
    }
  }

  together.pause() is none and plans.any(alone => alone.pause() is not none)
}

// Some have manual switches, and in every third network they all have the same reserve.
fn varied(plain: [Network], seed: Int) -> List<Network> {
  var districts = List<Network>()
  for at, network in plain {
    marked = if (seed + at) % 4 == 0 { network } else { samples.with_marks(network, seed + at) }
    districts.push(if seed % 3 == 0 { samples.with_reserve(marked, seed) } else { marked })
  }

  districts
}

test "no district is served worse than alone, at the end or at the pause" {
  set_time_limit(120s)
  var without_own_pause = 0
  for seed in 0..1500 {
    plain = List
      .filled_by(3, at => 3 * seed + at)
      .map(own => samples.meshed_network(own, max_nodes: 24))
      .filter(network => not model.has_inseparable_fault(network))
    if plain.is_empty() { continue }
    without_own_pause += Int(expect_no_worse_than_alone(varied(plain, seed), seed))
  }

  expect without_own_pause >= 300
}

test "no town is served worse than alone, among several that each lose a feeder or a substation" {
  set_time_limit(120s)
  for seed in 0..20 {
    towns = List.filled_by(5, at => samples.town_with_a_loss(5 * seed + at))
    _ = expect_no_worse_than_alone(varied(towns, seed), seed)
  }
}
