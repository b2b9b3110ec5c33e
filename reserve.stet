// Checks that a plan hasn't used the reserve to take on new load, without the planner's help.

import ./areas { Areas, Span, anywhere }
import ./flow { Flow }
import ./network { Amount, EdgeId, Network, NodeId, Part, Wiring }
import ./replay { Plan }
import ./rules
import ./trees { fed_as_its_parent_is }

// A consumer who is new load on a part that's left without its reserve, if the plan has one.
pub fn intruder(start: Network, wiring: Wiring, plan: Plan) -> NodeId? {
  proved require start.is_wired_by(wiring)
  claim if result is none { rules.keeps_reserve(start, plan.network) }

  end = plan.network
  full = Set.of(parts_into_reserve(plan))
  if full.is_empty() { return none }
  end_wiring = end.wiring() catch _ { panic("a plan's network is well formed") }
  after = Flow.of_well_formed(end, end_wiring)
  areas = Areas.of(start, wiring, Flow.of_well_formed(start, wiring))
  allowed = allowed_numbers(start, areas, end, after, full)
  for id: NodeId, node in end.nodes {
    if node.load() > 0 and after.is_live[id] and not allowed[id].has(areas.numbers[id]) {
      return id
    }
  }

  none
}

fn parts_into_reserve(plan: Plan) -> List<Part> {
  claim every part: Part {
    result.has(part) == rules.is_into_reserve(plan.network, part)
  }

  network = plan.network
  var parts = List<Part>()
  for id: NodeId, node in network.nodes {
    invariant every part: Part {
      parts.has(part)
        == (part is :node(done) and Int(done) < Int(id) and rules.is_into_reserve(network, part))
    }

    if node.role is :source(capacity) and is_full(network, plan.node_loads[id], capacity) {
      parts.push(:node(id))
    }
  }

  for id: EdgeId, edge in network.edges {
    invariant every part: Part {
      parts.has(part)
        == (rules.is_into_reserve(network, part)
          and not (part is :edge(left) and Int(left) >= Int(id)))
    }

    if is_full(network, plan.edge_loads[id], edge.capacity) { parts.push(:edge(id)) }
  }

  parts
}

fn is_full(network: Network, load: Amount, capacity: Amount) -> Bool {
  claim result == rules.leaves_too_little(load, capacity, network.reserve)

  load > network.less_reserve(capacity)
}

// For each node, a span that's within the old area of every full part that now feeds it.
fn allowed_numbers(
  start: Network,
  areas: Areas,
  end: Network,
  after: Flow,
  full: Set<Part>,
) -> SideTable<NodeId, Span> {
  proved require areas.describe(start), after.trees.span(end)
  claim result.items.size == end.nodes.size
  claim every at, span in result.items { is_allowed(start, areas, end, full, at, span) }

  var allowed = SideTable<NodeId, Span>.filled(end.nodes, anywhere)
  for rank, node in after.trees.order {
    invariant every at, place in after.trees.places.items {
      if place.rank < rank { is_allowed(start, areas, end, full, at, allowed.items[at]) }
    }

    proof fed_as_its_parent_is(after.trees, end, node)
    var span = if full.has(:node(node)) { areas.nodes[node] } else { anywhere }
    if after.trees.places[node].link is some(link) {
      span = span.within(allowed[link.parent])
      if full.has(:edge(link.edge)) { span = span.within(areas.edges[link.edge]) }
    }

    allowed[node] = span
  }

  allowed
}

spec fn is_allowed(
  start: Network,
  areas: Areas,
  end: Network,
  full: Set<Part>,
  node: Int,
  span: Span,
) -> Bool {
  every part: Part {
    every other, number in areas.numbers.items {
      if full.has(part) and rules.feeds(end, part, node) and span.has(number) {
        rules.feeds(start, part, other)
      }
    }
  }
}
