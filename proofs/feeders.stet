// Why a feeder that has no fault and no overload counts as sound, whatever happens on the others.

part of sound

// Whether `now` is `start` with some switches opened, none of which is on this source's feeder.
spec fn spares(start: Network, now: Network, source: NodeId) -> Bool {
  rules.only_opens(start, now) and every id: EdgeId {
    if rules.is_on_feeder(start, source, :edge(id)) { now.edges[id] == start.edges[id] }
  }
}

// Whether none of the three rounds would open the switches at this node.
spec fn is_untouched(now: Network, node: NodeId) -> Bool {
  not (rules.is_fixed_to_fault(now, node)
    or rules.is_beyond_overload(now, Int(node))
    or rules.goes_with_overload(now, node))
}

// A path that's left after some switches have opened is wholly on the feeder, or wholly off it.
proof fn path_keeps_to_feeder(
  start: Network,
  now: Network,
  source: NodeId,
  path: Path,
  from: NodeId,
  to: NodeId,
) {
  require rules.only_opens(start, now), rules.leads(now, path, from, to)
  claim every node in path.nodes {
    rules.reaches(start, source, node) == rules.reaches(start, source, to)
  }

  prove every i in 0..path.nodes.size {
    rules.reaches(start, source, path.nodes[i]) == rules.reaches(start, source, from)
  } by {
    reached_all_along(start, source, path, from, to, i)
  }
}

proof fn fixed_to_the_feeder(start: Network, now: Network, source: NodeId, node: NodeId) {
  require rules.only_opens(start, now), rules.reaches(start, source, node)
  claim every site: NodeId {
    if rules.are_fixed_together(now, site, node) { rules.reaches(start, source, site) }
  }

  opened = rules.with_switches_open(now)
  prove every site: NodeId {
    every path: Path {
      if rules.leads(opened, path, site, node) { rules.reaches(start, source, site) }
    }
  } by {
    path_keeps_to_feeder(start, opened, source, path, site, node)
  }
}

proof fn fed_by_the_feeder(start: Network, now: Network, source: NodeId, node: NodeId, part: Part) {
  require rules.only_opens(start, now), rules.reaches(start, source, node)
  claim if rules.feeds(now, part, Int(node)) { rules.is_on_feeder(start, source, part) }

  prove every path: Path {
    if rules.supplies(now, path, Int(node)) and rules.passes(path, part) {
      rules.is_on_feeder(start, source, part)
    }
  } by {
    path_keeps_to_feeder(start, now, source, path, path.nodes[0], node)
  }
}

proof fn feeder_stays_within_capacity(start: Network, now: Network, source: NodeId, part: Part) {
  require rules.only_opens(start, now), rules.is_healthy_feeder(start, source)
  claim if rules.is_overloaded(now, part) { not rules.is_on_feeder(start, source, part) }

  rules.opening_adds_no_load(start, now, part)
}

proof fn nothing_to_open_at(start: Network, now: Network, source: NodeId, node: NodeId) {
  require rules.only_opens(start, now),
    rules.is_healthy_feeder(start, source),
    rules.reaches(start, source, node)
  claim is_untouched(now, node)

  fixed_to_the_feeder(start, now, source, node)
  prove every part: Part {
    if rules.is_overloaded(now, part) { not rules.feeds(now, part, Int(node)) }
  } by {
    // What's overloaded is off the feeder, and what feeds the node is on it.
    feeder_stays_within_capacity(start, now, source, part)
    fed_by_the_feeder(start, now, source, node, part)
  }

  prove every id: EdgeId {
    if rules.is_overloaded(now, :edge(id)) { not rules.reaches(start, source, now.edges[id].from) }
  } by {
    feeder_stays_within_capacity(start, now, source, :edge(id))
    rules.open_edge_carries_nothing(now, id)
  }
}

proof fn each_round_spares(start: Network, now: Network, source: NodeId) {
  require spares(start, now, source), rules.is_healthy_feeder(start, source)
  require every edge in start.edges { rules.has_node(start, edge.to) }
  claim spares(start, rules.with_faults_isolated(now), source)
  claim spares(start, rules.with_overloads_shed(now), source)
  claim spares(start, rules.with_overloads_cut_off(now), source)

  prove every id: EdgeId {
    if start.edges.get(Int(id)) is some(edge)
        and edge.position is :closed
        and rules.reaches(start, source, edge.from) {
      not edge.is_faulted and is_untouched(now, edge.from) and is_untouched(now, edge.to)
    }
  } by {
    reach_goes_on(start, source, start.edges[id].from, id, start.edges[id].to)
    nothing_to_open_at(start, now, source, start.edges[id].from)

    // The far end is on the feeder too.
    nothing_to_open_at(start, now, source, start.edges[id].to)
  }
}

proof fn path_is_spared(start: Network, now: Network, path: Path, source: NodeId, node: NodeId) {
  require spares(start, now, source), rules.leads(start, path, source, node)
  claim rules.leads(now, path, source, node)

  path_keeps_to_feeder(start, start, source, path, source, node)
}

pub proof fn healthy_feeders_are_sound(start: Network) {
  require every edge in start.edges { rules.has_node(start, edge.to) }
  claim every source: NodeId {
    every node: NodeId {
      if rules.is_healthy_feeder(start, source) and rules.reaches(start, source, node) {
        rules.has_sound_supply(start, Int(node))
      }
    }
  } by {
    isolated = rules.with_faults_isolated(start)
    shed = rules.with_overloads_shed(isolated)
    prove rules.leads(start, Path { nodes: [source], edges: [] }, source, source)
    rest = rules.with_overloads_cut_off(shed)
    each_round_spares(start, start, source)
    each_round_spares(start, isolated, source)
    each_round_spares(start, shed, source)
    prove every path: Path {
      if rules.leads(start, path, source, node) { rules.supplies(rest, path, Int(node)) }
    } by {
      path_is_spared(start, rest, path, source, node)
    }
  }
}
