// Networks for the tests. The random ones have tight capacities, so that the limits matter.

import random
import switching { Edge, EdgeId, Network, NodeId, Percent, Plan, Position, check }

// Draws a network from a list of lines such as "north=50 -- mill:10 .. farm:3!2 == barn".
// - `north=50` is a source, `mill:10` a consumer, `farm:3!2` one with a priority, and `barn` a
//   junction. A node that's already there needs only its name.
// - `--` is a closed switch, `..` an open one and `==` a fixed edge. A capacity may follow, as in
//   `--20`, and is otherwise 1000. The edge's name is that of its ends, as in "north-mill".
// - An `m` marks an edge as manual, as in `--m` or `..m20`.
pub fn drawn(lines: [Str], faults: [Str] = [], reserve: Percent = 0) -> Network {
  var network = Network { reserve }
  for line in lines {
    words = line.words().list()
    var from = draw_node(edit network, words[0])
    for at in 1..words.size by 2 {
      to = draw_node(edit network, words[at + 1])
      position: Position = match words[at][..2] {
        "--" => :closed
        ".." => :open
        "==" => :fixed
        else => panic("{words[at]} isn't an edge")
      }

      digits = words[at][2..].trim_prefix("m")
      capacity = if digits.is_empty() { 1000 } else { number(digits) }
      name = "{network.nodes[from].name}-{network.nodes[to].name}"
      network.add_edge(name, from, to, capacity, position, is_manual: words[at].has('m'))
      from = to
    }
  }

  for name in faults {
    if name.has('-') {
      network.edges[edge(network, name)].is_faulted = true
    } else {
      network.nodes[node(network, name)].is_faulted = true
    }
  }

  network
}

fn draw_node(edit network: Network, word: Str) -> NodeId {
  if word.cut('=') is (name, some(capacity)) { return network.add_source(name, number(capacity)) }
  if word.cut(':') is (name, some(rest)) {
    (load, priority) = rest.cut('!')
    return network.add_consumer(name, number(load), number(priority else "0"))
  }

  if network.nodes.any(each => each.name == word) {
    node(network, word)
  } else {
    network.add_junction(word)
  }
}

fn number(text: Str) -> Int { text.to_int() else panic("{text} isn't a number") }

pub fn node(network: Network, name: Str) -> NodeId {
  NodeId(network.nodes.find_where(each => each.name == name) else panic("no node {name}"))
}

pub fn edge(network: Network, name: Str) -> EdgeId {
  EdgeId(network.edges.find_where(each => each.name == name) else panic("no edge {name}"))
}

// The operations in words, as in "open a-b, close b-c".
pub fn steps(plan: Plan) -> Text {
  plan.operations.map(operation => plan.network.describe(operation)).join(", ")
}

pub fn unserved_names(plan: Plan) -> List<Text> {
  plan.unserved.map(id => plan.network.nodes[id].name)
}

pub fn supplied_by(plan: Plan, source: Str) -> Int { plan.node_loads[node(plan.network, source)] }

pub fn pause_of(plan: Plan) -> read Plan { plan.pause() else panic("it has no pause") }

pub fn crew_steps(plan: Plan) -> Text {
  crew = plan.operations[pause_of(plan).operations.size..]
  crew.map(operation => plan.network.describe(operation)).join(", ")
}

// A network that runs as separate trees, with ties between them. It may have faults, overloads,
// and parts with no supply.
pub fn radial_network(seed: Int, max_nodes: Int = 12) -> Network {
  var rng = random.new(seed), network = Network {}
  size = rng.between(2, max_nodes)
  sources = min(rng.between(1, 3), size)
  for at in 0..size {
    if at < sources {
      network.add_source("s{at}", capacity: rng.between(0, 4 * size))
      continue
    }

    added = if rng.chance(0.25) {
      network.add_junction("j{at}")
    } else {
      network.add_consumer("c{at}", load: rng.between(0, 6), priority: rng.between(-1, 1))
    }

    add_edge(edit network, edit rng, NodeId(rng.below(at)), added)
    network.edges[network.edges.size - 1].position = match rng.below(10) {
      0 => :open
      1 | 2 => :fixed
      else => :closed
    }
  }

  for _ in 0..rng.between(0, size / 2) {
    (from, to) = (NodeId(rng.below(size)), NodeId(rng.below(size)))
    add_edge(edit network, edit rng, from, to)
  }

  for edit node in network.nodes { node.is_faulted = rng.chance(0.05) }
  for edit edge in network.edges { edge.is_faulted = rng.chance(0.08) }
  shuffled(network, edit rng)
}

// Long feeders that serve everyone, with open ties between them. The sources and half of the edges
// have little room to spare.
pub fn well_run_network(seed: Int, size: Int) -> Network {
  var rng = random.new(seed), network = Network {}
  (sources, most_spare, plenty) = (rng.between(2, 4), rng.between(0, 12), 10 * size)
  for at in 0..sources { network.add_source("s{at}", capacity: plenty) }
  for at in sources..size {
    added = if rng.chance(0.25) {
      network.add_junction("j{at}")
    } else {
      network.add_consumer("c{at}", load: rng.between(1, 9), priority: rng.between(-1, 1))
    }

    parent = NodeId(at - rng.between(1, min(at, 8)))
    network.add_edge(
      "e{at}",
      parent,
      added,
      plenty,
      if rng.chance(0.25) { :fixed } else { :closed },
    )
  }

  usual = check(network, []) catch refusal { panic("{refusal}") }
  for id: EdgeId, edit edge in network.edges {
    if rng.chance(0.5) {
      edge.capacity = usual.edge_loads[id] + rng.between(0, most_spare)
    }
  }

  for at in 0..sources {
    network.nodes[at].role = :source(usual.node_loads.items[at] + rng.between(0, most_spare))
  }

  for at in 0..rng.between(1, size / 3) {
    (from, to) = (NodeId(rng.below(size)), NodeId(rng.below(size)))
    network.add_edge("t{at}", from, to, rng.between(0, 2 * size), :open)
  }

  shuffled(network, edit rng)
}

// Substations with feeders of 8 to 10 switched sections, two ties for each feeder, and 15 to 40% of
// room to spare. One feeder or substation is lost.
pub fn town_with_a_loss(seed: Int) -> Network {
  var rng = random.new(seed), network = Network {}, feeders = List<List<NodeId>>()
  percent = rng.between(115, 140)
  for at in 0..rng.between(3, 6) {
    source = network.add_source("s{at}", capacity: 0)
    for _ in 0..rng.between(3, 4) { feeders.push(add_feeder(edit network, edit rng, source)) }
  }

  loads = feeders.map(feeder => feeder.sum(id => network.nodes[id].load()))
  rating = (loads.max() else panic("no feeders")) * percent / 100
  for edit edge in network.edges { edge.capacity = rating }
  usual = check(network, []) catch refusal { panic("{refusal}") }
  for id: NodeId, edit node in network.nodes {
    if node.role is :source(_) { node.role = :source(usual.node_loads[id] * percent / 100) }
  }

  for at, feeder in feeders {
    for _ in 0..2 {
      other = feeders[(at + rng.between(1, feeders.size - 1)) % feeders.size]
      (from, to) = (feeder[rng.below(feeder.size)], other[rng.below(other.size)])
      network.add_edge("t{network.edges.size}", from, to, rating, :open)
    }
  }

  breakers = network.edges.filter(edge => network.nodes[edge.from].role is :source(_))
  lost = breakers[rng.below(breakers.size)]
  if rng.chance(0.5) {
    network.nodes[lost.from].is_faulted = true
  } else {
    network.edges[edge(network, lost.name)].is_faulted = true
  }

  shuffled(network, edit rng)
}

fn add_feeder(edit network: Network, edit rng: random.Rng, source: NodeId) -> List<NodeId> {
  var nodes = List<NodeId>()
  for at in 0..rng.between(8, 10) {
    name = "c{network.nodes.size}"
    added = network.add_consumer(name, load: rng.between(1, 9), priority: rng.between(-1, 1))
    parent = if at == 0 { source } else { nodes[at - rng.between(1, min(at, 2))] }
    network.add_edge("to {name}", parent, added, capacity: 0, position: :closed)
    nodes.push(added)
  }

  nodes
}

// A nearly full feeder that can only make room by moving a branch to its neighbor. Beside it are
// some spurs with no supply, whose consumers may be several closed switches away from their ties.
pub fn full_feeder_with_spurs(seed: Int) -> Network {
  var rng = random.new(seed), network = Network {}
  size = rng.between(3, 7)
  loads = List.filled_by(size, _ => rng.between(0, 4))
  network.add_source("north", capacity: loads.sum() + rng.below(6))
  for at, load in loads {
    added = network.add_consumer("c{at}", load)
    network.add_edge("e{at}", NodeId(at), added, loads[at..].sum() + rng.below(8), :closed)
  }

  network.add_edge("tie", NodeId(size), network.add_source("south", rng.below(30)), 99, :open)
  for _ in 0..rng.between(1, 2) {
    first = network.nodes.size
    for at in first..first + rng.between(1, 4) {
      added = if rng.chance(0.5) {
        network.add_junction("j{at}")
      } else {
        network.add_consumer("c{at}", load: rng.between(0, 6), priority: rng.between(-1, 1))
      }

      if at == first {
        add_edge(edit network, edit rng, NodeId(rng.between(1, size)), added)
      } else {
        position: Position = if rng.chance(0.25) { :fixed } else { :closed }
        network.add_edge(
          "e{at}",
          NodeId(rng.between(first, at - 1)),
          added,
          rng.below(24),
          position,
        )
      }
    }
  }

  shuffled(network, edit rng)
}

// An outage beside one source. Half of its edges are fixed and thin, so a route's room depends on
// where it enters and leaves each group of fixed nodes, and there are many ways round.
pub fn tangled_outage(seed: Int) -> Network {
  var rng = random.new(seed), network = Network {}
  size = rng.between(6, 16)
  network.add_source("s", capacity: rng.between(4, 24))
  for at in 1..size {
    added = if rng.chance(0.5) {
      network.add_junction("j{at}")
    } else {
      network.add_consumer("c{at}", load: rng.between(0, 6), priority: rng.between(-1, 1))
    }

    parent = NodeId(at - rng.between(1, min(at, 2)))
    if Int(parent) > 0 and rng.chance(0.5) {
      network.add_edge("e{at}", parent, added, rng.between(0, 8), :fixed)
    } else {
      network.add_edge("e{at}", parent, added, rng.between(4, 24), :open)
    }
  }

  for _ in 0..size / 2 {
    (from, to) = (NodeId(rng.between(1, size - 1)), NodeId(rng.between(1, size - 1)))
    add_edge(edit network, edit rng, from, to)
  }

  shuffled(network, edit rng)
}

// The same tangle with every node fed, and with most of its parts full or nearly so.
pub fn full_tangle(seed: Int) -> Network {
  var rng = random.stream(seed, 5), network = tangled_outage(seed)
  for at in 0..network.edges.size {
    if network.edges[at].position != :open { continue }
    network.edges[at].position = :closed
    _ = check(network, []) catch _ { network.edges[at].position = :open }
  }

  usual = check(network, []) catch refusal { panic("{refusal}") }
  for id: EdgeId, edit edge in network.edges {
    if edge.position != :open {
      edge.capacity = usual.edge_loads[id] + if rng.chance(0.7) { rng.below(3) } else { 24 }
    }
  }

  for id: NodeId, edit node in network.nodes {
    if node.role is :source(_) { node.role = :source(usual.node_loads[id] + rng.below(9)) }
  }

  network
}

// Faults one of the closed switches, if there's any.
pub fn with_line_fault(take network: Network, seed: Int) -> Network {
  var rng = random.stream(seed, 6)
  all = List.filled_by(network.edges.size, at => at)
  if rng.choice(all.filter(at => network.edges[at].position == :closed)) is some(at) {
    network.edges[at].is_faulted = true
  }

  network
}

// A radial network with some ties closed, so that it may have loops and joined sources.
pub fn any_network(seed: Int) -> Network {
  var rng = random.stream(seed, 1), network = radial_network(seed)
  for edit edge in network.edges {
    if edge.position == :open and rng.chance(0.2) { edge.position = :closed }
  }

  network
}

// A radial network with one more open tie for each node, so there are many ways to move a branch.
pub fn meshed_network(seed: Int, max_nodes: Int = 12) -> Network {
  var rng = random.stream(seed, 2), network = radial_network(seed, max_nodes)
  size = network.nodes.size
  for _ in 0..size {
    (from, to) = (NodeId(rng.below(size)), NodeId(rng.below(size)))
    add_edge(edit network, edit rng, from, to)
  }

  network
}

// Marks some of the edges as manual, from a few of them to nearly all.
pub fn with_marks(take network: Network, seed: Int) -> Network {
  var rng = random.stream(seed, 3)
  share = F64(rng.between(1, 9)) / 10.0
  for edit edge in network.edges { edge.is_manual = rng.chance(share) }
  network
}

// Sets a reserve, which is mostly below a half, and now and then the whole capacity.
pub fn with_reserve(take network: Network, seed: Int) -> Network {
  var rng = random.stream(seed, 4)
  network.reserve = match rng.below(20) {
    0 => 100
    1..=5 => rng.between(1, 99)
    else => rng.between(1, 40)
  }

  network
}

// Scales the loads to add up to nearly the largest Int, and the priorities to the ends of its
// range.
pub fn with_largest_amounts(take network: Network) -> Network {
  most = Int.max_value()
  scale = most / max(network.nodes.sum(node => node.load()), 1)
  for edit edge in network.edges { edge.capacity = edge.capacity.checked_mul(scale) else most }
  for edit node in network.nodes {
    node.role = match node.role {
      :source(capacity) => :source(capacity.checked_mul(scale) else most)
      :consumer(load, priority) => :consumer(load * scale, priority * most)
      :junction => :junction
    }
  }

  network
}

fn add_edge(edit network: Network, edit rng: random.Rng, from: NodeId, to: NodeId) {
  capacity = rng.between(0, 24)
  network.add_edge("e{network.edges.size}", from, to, capacity, position: :open)
}

// Nothing may depend on sources coming first, or on edges pointing away from them.
fn shuffled(network: Network, edit rng: random.Rng) -> Network {
  var moved_to = List.filled_by(network.nodes.size, at => NodeId(at)), result = copy network
  rng.shuffle(edit moved_to)
  for at, node in network.nodes { result.nodes[moved_to[at]] = node }
  for edit edge in result.edges {
    (from, to) = (moved_to[Int(edge.from)], moved_to[Int(edge.to)])
    edge = if rng.chance(0.5) {
      Edge { ..edge, from, to }
    } else {
      Edge { ..edge, from: to, to: from }
    }
  }

  rng.shuffle(edit result.edges)
  result
}
