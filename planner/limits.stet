// The most that each edge and source may carry in a draft. That's its capacity less the reserve,
// unless it's *tight*, which is to be into its reserve at the start. A tight part may go on
// carrying its own consumers, but has to free its whole reserve to take on anyone else.
//
// So what fits depends on a load's *origin*. That's a span which the area of a tight part covers
// just if the part fed all of that load at the start.

import ../areas { Areas, Span, anywhere, nowhere, outside }
import ../flow { Flow }
import ../network { Amount, EdgeId, Network, NodeId, Wiring }

// A part may carry `own` if all of its load is from its area, and otherwise only `mixed`.
pub data Limit { own: Amount, mixed: Amount, area: Span }

pub fn Limit.flat(most: Amount) -> Limit { Limit { own: most, mixed: most, area: anywhere } }

pub fn Limit.is_tight(self) -> Bool { @own > @mixed }

pub fn Limit.on(self, origin: Span) -> Amount {
  if @area.covers(origin) { @own } else { @mixed }
}

pub data Limits {
  edges: SideTable<EdgeId, Limit>,
  sources: Map<NodeId, Limit>,
  // The first number in the area of the nearest tight part that fed the node, or else `outside`.
  homes: SideTable<NodeId, Int>,
  // For each of those but `outside`, that part's area and the home of the node above it.
  tight: Map<Int, (Span, Int)> = Map(),
}

// The limits between steps, where only the capacities count.
pub fn Limits.of_capacities(network: Network) -> Limits { flat(network, capacity => capacity) }

fn flat(network: Network, most: fn(Amount) -> Amount) -> Limits {
  var sources = Map<NodeId, Limit>()
  for id: NodeId, node in network.nodes {
    if node.role is :source(capacity) { sources[id] = Limit.flat(most(capacity)) }
  }

  edges = SideTable<EdgeId, Limit>.filled_by(network.edges, edge => Limit.flat(most(edge.capacity)))
  Limits { edges, sources, homes: SideTable.filled(network.nodes, outside) }
}

// The network is the one that was given, and has to be free of loops and joined sources.
pub fn Limits.of(network: Network, wiring: Wiring) -> Limits {
  proved require network.is_wired_by(wiring)

  var limits = flat(network, capacity => network.less_reserve(capacity))
  if network.reserve == 0 { return limits }
  start = Flow.of_well_formed(network, wiring)
  areas = Areas.of(network, wiring, start)
  for node in start.trees.order {
    (load, area) = (start.node_loads[node], areas.nodes[node])
    var is_tight = false
    if start.trees.places[node].link is some(link) {
      limits.homes[node] = limits.homes[link.parent]
      is_tight = allow(edit limits.edges[link.edge], load, network.edges[link.edge].capacity, area)
    } else if network.nodes[node].role is :source(capacity) {
      is_tight = allow(edit limits.sources[node], load, capacity, area)
    }

    if is_tight {
      limits.tight[area.first] = (area, limits.homes[node])
      limits.homes[node] = area.first
    }
  }

  limits
}

// Lets a part keep as much of its load as its capacity allows. Returns whether it's tight.
fn allow(edit limit: Limit, load: Amount, capacity: Amount, area: Span) -> Bool {
  own = min(load, capacity)
  if own <= limit.mixed { return false }
  limit = Limit { ..limit, own, area }
  true
}

// The origin of a load that's at this node. No load at all is new to no part.
pub fn Limits.origin_of(self, node: NodeId, load: Amount) -> Span {
  if load == 0 { nowhere } else { Span { first: @homes[node], last: @homes[node] } }
}

// The widest origin that every part treats like this one.
pub fn Limits.widened(self, origin: Span) -> Span {
  if origin == nowhere { return nowhere }
  var home = origin.first
  while @tight.get(home) is some((area, above)) {
    if area.covers(origin) { return area }
    home = above
  }

  anywhere
}
