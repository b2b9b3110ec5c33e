// Judges whether a plan leaves out a consumer whom closing just one more switch would serve.

import switching { EdgeId, Network, NodeId, Operation, Plan, check }
import ../model

// The plan is allowed to miss a clever layout, but not one that's a single step away.
pub fn expect_no_easy_gain(given: Network, result: Plan) {
  for id: EdgeId, _ in result.network.edges {
    after = model.after_step(result.network, :close(id)) else continue
    expect model.unserved(after).size == result.unserved.size or model.uses_reserve(given, after)
  }
}

// The rest try steps with `check`, which is proved, and is much faster than the plain model.
fn plan_if_safe(network: Network, operations: [Operation]) -> Plan? {
  check(network, operations) catch _ { return none }
}

fn edge_ids(network: Network) -> List<EdgeId> {
  List.filled_by(network.edges.size, at => EdgeId(at))
}

// Whether closing one switch would serve this dead consumer, and just those who are fixed to them.
fn is_one_switch_away(given: Network, network: Network, consumer: NodeId) -> Bool {
  section = model.reach(model.with_switches_open(network), Int(consumer))
  var parted = copy network
  model.open_around(edit parted, section)
  edge_ids(network).any(id => {
    section[Int(network.edges[id].from)] != section[Int(network.edges[id].to)]
      and plan_if_safe(parted, [:close(id)]) is some(after)
      and not after.unserved.has(consumer)
      and not model.uses_reserve(given, after.network)
  })
}

// The switches that would serve someone if they were closed, wherever that consumer is.
fn useful_switches(given: Network, network: Network, unserved: Size) -> List<EdgeId> {
  is_live = model.live_nodes(network)
  edge_ids(network).filter(id => {
    is_live[Int(network.edges[id].from)] != is_live[Int(network.edges[id].to)]
      and plan_if_safe(network, [:close(id)]) is some(after)
      and after.unserved.size < unserved
      and not model.uses_reserve(given, after.network)
  })
}

// The plan's layout, and each that's reached from it by moving one branch to a live neighbor.
fn within_one_move(result: Plan) -> List<Network> {
  var layouts: List<Network> = [result.network]
  for switch in edge_ids(result.network).filter(id => result.edge_loads[id] > 0) {
    for tie in edge_ids(result.network).filter(id => result.network.edges[id].position == :open) {
      after = plan_if_safe(result.network, [:open(switch), :close(tie)]) else continue
      if after.unserved == result.unserved { layouts.push(after.network) }
    }
  }

  layouts
}

// Nobody is left whom one switch would serve, once one branch had moved to make room.
pub fn expect_no_gain_by_one_move(given: Network, result: Plan) {
  for layout in within_one_move(result) {
    expect result.unserved.filter(consumer => is_one_switch_away(given, layout, consumer)) == []
    expect useful_switches(given, layout, result.unserved.size) == []
  }
}

// The plan's layout, less each branch that has only unsound consumers below this priority, unless
// it feeds the node `kept`.
fn without_lesser_branches(end: Network, sound: [Int], priority: Int, kept: NodeId) -> Network {
  was_live = model.live_nodes(end)
  var network = copy end
  for at, edge in end.edges {
    if edge.position != :closed { continue }
    is_live = model.live_nodes(end, without: at)
    lost = List
      .filled_by(is_live.size, node => node)
      .filter(node => was_live[node] and not is_live[node])
    is_needed = lost.any(node => {
      node == Int(kept)
        or (end.nodes[node].role is :consumer(_, own) and (own >= priority or sound.has(node)))
    })

    if not is_needed { network.edges[at].position = :open }
  }

  network
}

// Nobody is left whom one switch would serve, if less important consumers gave up their room.
// Returns how many switches it tried.
pub fn expect_no_gain_by_displacing(given: Network, result: Plan) -> Int {
  (end, sound) = (result.network, model.soundly_supplied(given))
  is_live = model.live_nodes(end)
  var tried = 0
  for consumer in result.unserved {
    :consumer(_, priority) = end.nodes[consumer].role else panic("only consumers are unserved")
    section = model.reach(model.with_switches_open(end), Int(consumer))
    for edge in end.edges {
      for (inside, outside) in [(edge.from, edge.to), (edge.to, edge.from)] {
        if not (section[Int(inside)] and is_live[Int(outside)]) { continue }
        tried += 1
        rest = without_lesser_branches(end, sound, priority, outside)
        expect not is_one_switch_away(given, rest, consumer)
      }
    }
  }

  tried
}
