// Plans for networks of a real size, and prints how long each took. The package checks each plan's
// safety itself, so this is about whether it finishes, whom it keeps supplied and how much it
// restores.

import random
import switching { EdgeId, Network, NodeId, Percent, Plan, check, plan }

// Each substation feeds about `span` by `span` of a square grid's nodes.
const span = 30
const tie_capacity = 2700
const plenty = 1_000_000_000

// A town of `blocks` by `blocks` substations, whose trunks and sources have `headroom` percent
// spare.
pub fn town(blocks: Int, headroom: Int) -> Network {
  side = blocks * span
  var rng = random.new(1), network = Network {}
  for at in 0..side * side {
    if at % span == span / 2 and at / side % span == span / 2 {
      network.add_source("s{at}", capacity: plenty)
    } else {
      network.add_consumer("c{at}", load: rng.between(1, 20), priority: rng.below(3))
    }
  }

  add_streets(edit network, edit rng, side)
  usual = check(network, []) catch refusal { panic("{refusal}") }
  for at, edit edge in network.edges {
    edge.capacity = max(usual.edge_loads.items[at] * (100 + headroom) / 100, tie_capacity)
  }

  for at, edit node in network.nodes {
    if node.role is :source(_) {
      node.role = :source(usual.node_loads.items[at] * (100 + headroom) / 100)
    }
  }

  network
}

// Grows a random tree from each source, and puts ties on some of the streets that are left.
fn add_streets(edit network: Network, edit rng: random.Rng, side: Int) {
  var is_reached = network.nodes.map(node => node.role is :source(_)), streets = List<(Int, Int)>()
  for at, is_source in is_reached {
    if is_source { streets.extend(streets_from(at, side)) }
  }

  while not streets.is_empty() {
    (from, to) = streets.swap_remove(rng.below(streets.size))
    name = "{from}-{to}"
    if not is_reached[to] {
      is_reached[to] = true
      is_fixed = network.nodes[from].role is not :source(_) and rng.chance(0.5)
      network.add_edge(
        name,
        NodeId(from),
        NodeId(to),
        plenty,
        if is_fixed { :fixed } else { :closed },
      )
      streets.extend(streets_from(to, side).filter(((_, next)) => not is_reached[next]))
    } else if rng.chance(0.15) {
      network.add_edge(name, NodeId(from), NodeId(to), plenty, :open)
    }
  }
}

fn streets_from(at: Int, side: Int) -> List<(Int, Int)> {
  var streets = List<(Int, Int)>()
  if at % side > 0 { streets.push((at, at - 1)) }
  if at % side < side - 1 { streets.push((at, at + 1)) }
  if at >= side { streets.push((at, at - side)) }
  if at + side < side * side { streets.push((at, at + side)) }
  streets
}

pub fn without_middle_source(take network: Network) -> Network {
  sources =
    List.filled_by(network.nodes.size, at => at).filter(at => network.nodes[at].role is :source(_))
  network.nodes[sources[sources.size / 2]].is_faulted = true
  network
}

fn without_any_source(take network: Network) -> Network {
  for edit node in network.nodes { node.is_faulted = node.role is :source(_) }
  network
}

// Faults one closed switch in 200, and takes a fifth of the first source's capacity.
fn after_storm(take network: Network) -> Network {
  var rng = random.new(2)
  for edit edge in network.edges {
    edge.is_faulted = edge.position is :closed and rng.chance(0.005)
  }

  edit first = network.nodes.first_where(node => node.role is :source(_)) else panic("no source")
  if first.role is :source(capacity) { first.role = :source(capacity * 4 / 5) }
  network
}

// One line of consumers between two sources, with a fault at the end that feeds it.
fn long_line(size: Int) -> Network {
  var network = Network {}, last = network.add_source("west", capacity: size)
  for at in 0..size {
    next = network.add_consumer("c{at}", load: 1)
    network.add_edge("e{at}", last, next, capacity: size, position: :closed)
    last = next
  }

  network.add_edge(
    "tie",
    last,
    network.add_source("east", capacity: size),
    capacity: size,
    position: :open,
  )
  network.edges[0].is_faulted = true
  network
}

// Whether each node has a path from a source with no faulted or overloaded part on it. Only
// switches and sources are faulted in these networks, so no fault takes a neighbor with it.
fn sound_nodes(start: Network) -> List<Bool> {
  var isolated = copy start
  for edit edge in isolated.edges {
    if edge.is_faulted { edge.position = :open }
  }

  overloaded = Set.of((check(isolated, []) catch refusal { panic("{refusal}") }).overloaded)
  var neighbors = List.filled(start.nodes.size, List<NodeId>()), waiting = List<NodeId>()
  for id: EdgeId, edge in isolated.edges {
    if edge.position is :open or overloaded.has(:edge(id)) { continue }
    neighbors[Int(edge.from)].push(edge.to)
    neighbors[Int(edge.to)].push(edge.from)
  }

  for id: NodeId, node in start.nodes {
    if node.role is :source(_) and not node.is_faulted and not overloaded.has(:node(id)) {
      waiting.push(id)
    }
  }

  var is_sound = List.filled(start.nodes.size, false)
  while waiting.pop() is some(node) {
    is_sound[Int(node)] = true
    waiting.extend(neighbors[Int(node)].filter(next => not is_sound[Int(next)]))
  }

  is_sound
}

// Marks two switches in three as manual, apart from the breakers at the sources.
fn with_manual_switches(take network: Network) -> Network {
  var rng = random.new(3)
  for edit edge in network.edges {
    edge.is_manual = rng.chance(0.67) and network.nodes[edge.from].role is not :source(_)
  }

  network
}

// The load that's served at each priority, and the number of consumers, from the highest down.
fn served(result: Plan) -> List<(Int, Int)> {
  unserved = Set.of(result.unserved)
  var totals = List.filled(3, (0, 0))
  for id: NodeId, node in result.network.nodes {
    if node.role is :consumer(load, priority) and not unserved.has(id) {
      totals[2 - priority].0 += load
      totals[2 - priority].1 += 1
    }
  }

  totals
}

// Plans for the network as it is, and then with manual switches. Returns the first plan.
pub fn timed_plans(title: Str, network: Network) -> Plan {
  all_remote = timed_plan(title, network)
  staged = timed_plan("{title}, with manual switches", with_manual_switches(network))
  if served(staged) < served(all_remote) { panic("{title}: less is served with manual switches") }
  all_remote
}

pub fn timed_plan(title: Str, network: Network) -> Plan {
  start = Clock.monotonic()
  result = plan(network) catch refusal { panic("{title}: {refusal}") }
  counts = "{network.nodes.size} nodes, {result.operations.size} operations, {result.unserved.size} unserved"
  Console.print("{title}: {counts}, in {Clock.monotonic() - start}")
  if not result.overloaded.is_empty() { panic("{title}: an overload is left") }
  is_sound = sound_nodes(network)
  if result.unserved.any(id => is_sound[Int(id)]) { panic("{title}: a sound supply was cut off") }
  result
}

fn with_reserve(take network: Network, reserve: Percent) -> Network {
  Network { ..network, reserve }
}

// The part of the sources' capacity that's in use, in percent.
fn utilization(result: Plan) -> Int {
  var used = 0, total = 0
  for at, node in result.network.nodes {
    if node.role is :source(capacity) and not node.is_faulted {
      used += result.node_loads.items[at]
      total += capacity
    }
  }

  100 * used / total
}

fn main() -> u8 {
  outcomes = [
    timed_plans("a lost substation", without_middle_source(town(3, 30))).unserved.is_empty(),
    timed_plans("one in a city", without_middle_source(town(11, 30))).unserved.is_empty(),
    timed_plans("a blackout", without_any_source(town(11, 30))).operations.is_empty(),
    // slow/scarce_room.stet tries these two with manual switches.
    utilization(timed_plan("too little room for it", without_middle_source(town(3, 8)))) >= 99,
    utilization(timed_plan("every source overloaded", town(3, -5))) >= 99,
    // The planner leaves 19 today, which may not be the fewest possible.
    timed_plans("a storm", after_storm(town(3, 4))).unserved.size <= 19,
    timed_plans("a long line", long_line(5_000)).operations.size == 2,
    timed_plans(
      "a lost substation, with a reserve",
      with_reserve(without_middle_source(town(3, 30)), 10),
    ).unserved.is_empty(),
    timed_plans(
      "one in a city, with a reserve",
      with_reserve(without_middle_source(town(11, 30)), 10),
    ).unserved.is_empty(),
    // The sources that work start at 77% of their capacity, and may only be filled to 80%.
    utilization(
      timed_plan("too large a reserve for it", with_reserve(without_middle_source(town(3, 30)), 20))
    ) == 79,
    // Each source is into its reserve, and is still filled with its own consumers.
    utilization(
      timed_plan("every source overloaded, with a reserve", with_reserve(town(3, -5), 10))
    ) >= 99,
  ]

  if outcomes.all(is_good => is_good) { return 0 }
  Log.line("some plans restored too little: {outcomes}")
  1
}
