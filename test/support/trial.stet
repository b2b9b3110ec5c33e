// Plans for a large network, and prints how long that took. If the plan falls short, it panics with
// the trial's title and what was wrong.

import switching { EdgeId, Network, NodeId, Plan, check }
import ./networks

pub type Trial { title: Text, plan: Plan, took: Duration }

// Every plan has to clear the overloads and keep each sound supply.
pub fn Trial.run(title: Str, network: Network) -> Trial {
  start = Clock.monotonic()
  plan = switching.plan(network) catch refusal { panic("{title}: {refusal}") }
  took = Clock.monotonic() - start
  counts = "{plan.operations.size} operations, {plan.unserved.size} unserved"
  Console.print("{title}: {network.nodes.size} nodes, {counts}, in {took}")
  if not plan.overloaded.is_empty() { panic("{title}: an overload is left") }
  is_sound = sound_nodes(network)
  if plan.unserved.any(id => is_sound[Int(id)]) { panic("{title}: a sound supply was cut off") }
  Trial { title, plan, took }
}

// Also plans with manual switches, which has to serve no less. Returns the trial without them.
pub fn Trial.run_both_ways(title: Str, network: Network) -> ignorable Trial {
  all_remote = Trial.run(title, network)
  staged = Trial.run("{title}, with manual switches", networks.with_manual_switches(network))
  if totals_by_priority(staged.plan) < totals_by_priority(all_remote.plan) {
    panic("{title}: less is served with manual switches")
  }

  all_remote
}

pub fn Trial.expect_unserved(self, at_most: Int) {
  count = @plan.unserved.size
  if count > at_most {
    panic("{@title}: {count} are unserved, and at most {at_most} should be")
  }
}

pub fn Trial.expect_operations(self, expected: Int) {
  count = @plan.operations.size
  if count != expected {
    panic("{@title}: it has {count} operations, and should have {expected}")
  }
}

// The share of the working sources' capacity that's in use, in whole percent.
pub fn Trial.expect_utilization(self, at_least: Int, at_most: Int = 100) {
  var used = 0, total = 0
  for id: NodeId, node in @plan.network.nodes {
    if node.role is :source(capacity) and not node.is_faulted {
      used += @plan.node_loads[id]
      total += capacity
    }
  }

  percent = 100 * used / total
  if percent < at_least or percent > at_most {
    panic("{@title}: the sources are {percent}% full, and should be {at_least} to {at_most}%")
  }
}

pub fn Trial.expect_load(self, at_least: Int, limit: Duration) {
  load = totals_by_priority(@plan).sum(each => each.0)
  if load < at_least or @took > limit {
    panic("{@title}: it served {load} in {@took}, and should serve {at_least} in {limit}")
  }
}

// The load that's served at each priority, and the number of consumers, from the highest down.
fn totals_by_priority(result: Plan) -> List<(Int, Int)> {
  unserved = Set.of(result.unserved)
  var totals = List.filled(3, (0, 0))
  for id: NodeId, node in result.network.nodes {
    if node.role is :consumer(load, priority) and not unserved.has(id) {
      totals[2 - priority].0 += load
      totals[2 - priority].1 += 1
    }
  }

  totals
}

// Whether each node has a path from a source with no faulted or overloaded part on it. Only
// switches and sources are faulted in these networks, so no fault takes a neighbor with it.
fn sound_nodes(start: Network) -> List<Bool> {
  var isolated = copy start
  for edit edge in isolated.edges {
    if edge.is_faulted { edge.position = :open }
  }

  overloaded = Set.of((check(isolated, []) catch refusal { panic("{refusal}") }).overloaded)
  var neighbors = List.filled(start.nodes.size, List<NodeId>()), waiting = List<NodeId>()
  for id: EdgeId, edge in isolated.edges {
    if edge.position is :open or overloaded.has(:edge(id)) { continue }
    neighbors[Int(edge.from)].push(edge.to)
    neighbors[Int(edge.to)].push(edge.from)
  }

  for id: NodeId, node in start.nodes {
    if node.role is :source(_) and not node.is_faulted and not overloaded.has(:node(id)) {
      waiting.push(id)
    }
  }

  var is_sound = List.filled(start.nodes.size, false)
  while waiting.pop() is some(node) {
    is_sound[Int(node)] = true
    waiting.extend(neighbors[Int(node)].filter(next => not is_sound[Int(next)]))
  }

  is_sound
}
