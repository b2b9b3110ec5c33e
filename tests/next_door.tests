// The rules for a consumer whom closing just one switch would serve.

import switching { EdgeId, Network, NodeId, Operation, Plan, check, plan }
import ./model
import ./samples { drawn, steps, unserved_names }

test "a tie that's of no use doesn't hide one for which room can be made" {
  result = plan(drawn(["farm:4 .. north=0 -- pole .. south=9", "farm .. pole"]))
  expect steps(result) == "open north-pole, close pole-south, close farm-pole"
}

test "a consumer who can't be served doesn't keep another from being served" {
  result =
    plan(drawn(["mill:3!1 .. north=7 -- shop:5", "north -- pole .. south=9", "pole .. farm:6"]))
  expect unserved_names(result) == ["mill"]
}

test "a junction that tidying feeds is used to make room" {
  network = drawn([
    "north=9 ==4 a:4 -- pole .. farm:1",
    "south=99 --6 hub -- b:6 == c:6",
    "a .. hub .. pole",
  ])

  expect unserved_names(plan(network)) == ["b", "c"]
}

test "a low priority gives up its room if a way to a high one opens later" {
  network = drawn(["north=11 .. pole .. shop:4 -- shed:4", "pole .. mast ==1 clinic:4!1 .. shop"])
  expect unserved_names(plan(network)) == ["shed"]
}

test "an overload doesn't end with a high priority off, and a low one on in its room" {
  network = drawn([
    "clinic:3!1 .. shop:4 -- mill:6 -- school:3!1",
    "kiosk:1 -- north=16 --9 shop",
    "north .. mill .. clinic",
  ])
  expect unserved_names(plan(network)) == ["shop"]
}

test "a move makes room for a clinic whose tie is beyond a mast" {
  result = plan(
    drawn(
      [
        "north=8 -- shop:4 --5 pole -- kiosk:1 .. south=99",
        "east=9 -- mast -- clinic:5!2",
        "pole .. mast",
      ],
      faults: ["east-mast"],
    )
  )

  expect steps(result) == "open east-mast, open shop-pole, close kiosk-south, close pole-mast"
  expect result.unserved.is_empty()
}

// The drawn tests try steps with `check`, which is proved, and is much faster than the plain model.
fn plan_if_safe(network: Network, operations: [Operation]) -> Plan? {
  check(network, operations) catch _ { return none }
}

fn edge_ids(network: Network) -> List<EdgeId> {
  List.filled_by(network.edges.size, at => EdgeId(at))
}

// Whether closing one switch would serve this dead consumer, and just those who are fixed to them.
fn is_one_switch_away(given: Network, network: Network, consumer: NodeId) -> Bool {
  section = model.reach(model.with_switches_open(network), Int(consumer))
  var parted = copy network
  model.open_around(edit parted, section)
  edge_ids(network).any(id => {
    section[Int(network.edges[id].from)] != section[Int(network.edges[id].to)]
      and plan_if_safe(parted, [:close(id)]) is some(after)
      and not after.unserved.has(consumer)
      and not model.uses_reserve(given, after.network)
  })
}

// The switches that would serve someone if they were closed, wherever that consumer is.
fn useful_switches(given: Network, network: Network, unserved: Size) -> List<EdgeId> {
  is_live = model.live_nodes(network)
  edge_ids(network).filter(id => {
    is_live[Int(network.edges[id].from)] != is_live[Int(network.edges[id].to)]
      and plan_if_safe(network, [:close(id)]) is some(after)
      and after.unserved.size < unserved
      and not model.uses_reserve(given, after.network)
  })
}

// The plan's layout, and each that's reached from it by moving one branch to a live neighbor.
fn within_one_move(result: Plan) -> List<Network> {
  var layouts: List<Network> = [result.network]
  for switch in edge_ids(result.network).filter(id => result.edge_loads[id] > 0) {
    for tie in edge_ids(result.network).filter(id => result.network.edges[id].position == :open) {
      after = plan_if_safe(result.network, [:open(switch), :close(tie)]) else continue
      if after.unserved == result.unserved { layouts.push(after.network) }
    }
  }

  layouts
}

pub fn expect_no_gain_by_one_move(given: Network, result: Plan) {
  for layout in within_one_move(result) {
    expect result.unserved.filter(consumer => is_one_switch_away(given, layout, consumer)) == []
    expect useful_switches(given, layout, result.unserved.size) == []
  }
}

test "nobody is left whom one switch would serve, once one branch had moved to make room" {
  set_time_limit(120s)
  var unserved = 0
  for seed in 0..4000 {
    network = samples.meshed_network(seed, max_nodes: 24)
    if model.has_inseparable_fault(network) { continue }
    result = plan(network)
    if result.unserved.is_empty() { continue }
    unserved += result.unserved.size
    expect_no_gain_by_one_move(network, result)
  }

  expect unserved >= 4000
}

test "nor where the consumer is several closed switches away from that one" {
  set_time_limit(120s)
  var unserved = 0
  for seed in 0..3000 {
    plain = samples.full_feeder_with_spurs(seed)
    for network in [plain, samples.with_reserve(plain, seed), samples.with_marks(plain, seed)] {
      result = plan(network)
      unserved += result.unserved.size
      if not result.unserved.is_empty() { expect_no_gain_by_one_move(network, result) }
    }
  }

  expect unserved >= 3000
}

// The plan's layout, less each branch that has only unsound consumers below this priority, unless
// it feeds the node `kept`.
fn without_lesser_branches(end: Network, sound: [Int], priority: Int, kept: NodeId) -> Network {
  was_live = model.live_nodes(end)
  var network = copy end
  for at, edge in end.edges {
    if edge.position != :closed { continue }
    is_live = model.live_nodes(end, without: at)
    lost = List
      .filled_by(is_live.size, node => node)
      .filter(node => was_live[node] and not is_live[node])
    is_needed = lost.any(node => {
      node == Int(kept)
        or (end.nodes[node].role is :consumer(_, own) and (own >= priority or sound.has(node)))
    })

    if not is_needed { network.edges[at].position = :open }
  }

  network
}

test "nobody is left whom one switch would serve, if less important consumers gave up their room" {
  set_time_limit(120s)
  var tried = 0
  for seed in 0..10_000 {
    network = samples.meshed_network(seed, max_nodes: 24)
    if model.has_inseparable_fault(network) { continue }
    result = plan(network)
    (end, sound) = (result.network, model.soundly_supplied(network))
    is_live = model.live_nodes(end)
    for consumer in result.unserved {
      :consumer(_, priority) = end.nodes[consumer].role else panic("only consumers are unserved")
      section = model.reach(model.with_switches_open(end), Int(consumer))
      for edge in end.edges {
        for (inside, outside) in [(edge.from, edge.to), (edge.to, edge.from)] {
          if not (section[Int(inside)] and is_live[Int(outside)]) { continue }
          tried += 1
          rest = without_lesser_branches(end, sound, priority, outside)
          expect not is_one_switch_away(network, rest, consumer)
        }
      }
    }
  }

  expect tried >= 10_000
}
