// Judges a plan's safety, its figures, whom it keeps supplied and whether it wastes operations.

import switching { EdgeId, Network, Plan }
import ../model

// `result` is one stage.
pub fn expect_safe_and_exact(start: Network, result: Plan) {
  var network = copy start
  for operation in result.operations {
    network = model.after_step(network, operation) else panic("{operation} isn't safe")
  }

  expect not model.fed_faults(network).has(true)
  expect result.network == network and result.edge_loads.items == model.edge_loads(network)
  expect result.unserved.map(id => Int(id)) == model.unserved(network)

  // No switch is operated twice.
  expect Set.of(result.operations.map(operation => operation.edge())).size == result.operations.size
}

pub fn expect_sound_supply_kept(start: Network, result: Plan) {
  is_live = model.live_nodes(result.network)
  for at in model.soundly_supplied(start) { expect is_live[at] }
}

pub fn expect_overloads_relieved(result: Plan) {
  expect model.excesses(result.network) == model.excesses(model.with_switches_open(result.network))
}

pub fn expect_no_needless_steps(start: Network, result: Plan) {
  is_sound =
    not model.fed_faults(start).has(true) and model.excesses(start).all(excess => excess == 0)
  if is_sound and model.unserved(start) == model.unserved(result.network) {
    expect result.operations.is_empty()
  }
}

pub fn expect_dead_switches_left_alone(result: Plan) {
  is_live = model.live_nodes(result.network)
  for operation in result.operations {
    edge = result.network.edges[operation.edge()]
    expect is_live[Int(edge.from)] or is_live[Int(edge.to)]
  }
}

// Leaving a branch that has no consumers without supply mustn't take less effort.
pub fn expect_no_idle_branch(start: Network, result: Plan) {
  for id: EdgeId, switch in result.network.edges {
    if switch.position != :closed { continue }
    var without = copy result.network
    without.edges[id].position = :open
    if model.unserved(without).size > result.unserved.size { continue }

    is_live = model.live_nodes(without)
    for at, edit edge in without.edges {
      if not is_live[Int(edge.from)] and not is_live[Int(edge.to)] { edge = start.edges[at] }
    }

    expect model.effort(start, without) >= model.effort(start, result.network)
  }
}
