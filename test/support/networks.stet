// Networks of a real size, for the scripts.

import random
import switching { Network, NodeId, Percent, check }

// Each substation feeds about `span` by `span` of a square grid's nodes.
const span = 30
const tie_capacity = 2700
const plenty = 1_000_000_000

// A town of `blocks` by `blocks` substations, whose trunks and sources have `headroom` percent
// spare.
pub fn town(blocks: Int, headroom: Int) -> Network {
  side = blocks * span
  var rng = random.new(1), network = Network {}
  for at in 0..side * side {
    if at % span == span / 2 and at / side % span == span / 2 {
      network.add_source("s{at}", capacity: plenty)
    } else {
      network.add_consumer("c{at}", load: rng.between(1, 20), priority: rng.below(3))
    }
  }

  add_streets(edit network, edit rng, side)
  usual = check(network, []) catch refusal { panic("{refusal}") }
  for at, edit edge in network.edges {
    edge.capacity = max(usual.edge_loads.items[at] * (100 + headroom) / 100, tie_capacity)
  }

  for at, edit node in network.nodes {
    if node.role is :source(_) {
      node.role = :source(usual.node_loads.items[at] * (100 + headroom) / 100)
    }
  }

  network
}

// Grows a random tree from each source, and puts ties on some of the streets that are left.
fn add_streets(edit network: Network, edit rng: random.Rng, side: Int) {
  var is_reached = network.nodes.map(node => node.role is :source(_)), streets = List<(Int, Int)>()
  for at, is_source in is_reached {
    if is_source { streets.extend(streets_from(at, side)) }
  }

  while not streets.is_empty() {
    (from, to) = streets.swap_remove(rng.below(streets.size))
    name = "{from}-{to}"
    if not is_reached[to] {
      is_reached[to] = true
      is_fixed = network.nodes[from].role is not :source(_) and rng.chance(0.5)
      network.add_edge(
        name,
        NodeId(from),
        NodeId(to),
        plenty,
        if is_fixed { :fixed } else { :closed },
      )
      streets.extend(streets_from(to, side).filter(((_, next)) => not is_reached[next]))
    } else if rng.chance(0.15) {
      network.add_edge(name, NodeId(from), NodeId(to), plenty, :open)
    }
  }
}

fn streets_from(at: Int, side: Int) -> List<(Int, Int)> {
  var streets = List<(Int, Int)>()
  if at % side > 0 { streets.push((at, at - 1)) }
  if at % side < side - 1 { streets.push((at, at + 1)) }
  if at >= side { streets.push((at, at - side)) }
  if at + side < side * side { streets.push((at, at + side)) }
  streets
}

pub fn without_middle_source(take network: Network) -> Network {
  sources =
    List.filled_by(network.nodes.size, at => at).filter(at => network.nodes[at].role is :source(_))
  network.nodes[sources[sources.size / 2]].is_faulted = true
  network
}

pub fn without_any_source(take network: Network) -> Network {
  for edit node in network.nodes { node.is_faulted = node.role is :source(_) }
  network
}

// Faults one closed switch in 200, and takes a fifth of the first source's capacity.
pub fn after_storm(take network: Network) -> Network {
  var rng = random.new(2)
  for edit edge in network.edges {
    edge.is_faulted = edge.position is :closed and rng.chance(0.005)
  }

  edit first = network.nodes.first_where(node => node.role is :source(_)) else panic("no source")
  if first.role is :source(capacity) { first.role = :source(capacity * 4 / 5) }
  network
}

// One line of consumers between two sources, with a fault at the end that feeds it.
pub fn long_line(size: Int) -> Network {
  var network = Network {}, last = network.add_source("west", capacity: size)
  for at in 0..size {
    next = network.add_consumer("c{at}", load: 1)
    network.add_edge("e{at}", last, next, capacity: size, position: :closed)
    last = next
  }

  network.add_edge(
    "tie",
    last,
    network.add_source("east", capacity: size),
    capacity: size,
    position: :open,
  )
  network.edges[0].is_faulted = true
  network
}

// Marks two switches in three as manual, apart from the breakers at the sources.
pub fn with_manual_switches(take network: Network) -> Network {
  var rng = random.new(3)
  for edit edge in network.edges {
    edge.is_manual = rng.chance(0.67) and network.nodes[edge.from].role is not :source(_)
  }

  network
}

pub fn with_reserve(take network: Network, reserve: Percent) -> Network {
  Network { ..network, reserve }
}
