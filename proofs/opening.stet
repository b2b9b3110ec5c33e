// Why opening switches never adds to a load, so that it's safe, and having them all open gives the
// least.

part of rules

pub proof fn opening_adds_no_load(before: Network, after: Network, part: Part) {
  require only_opens(before, after)
  claim load_on(after, part) <= load_on(before, part)

  prove every node in 0..before.nodes.size {
    if feeds(after, part, node) { feeds(before, part, node) }
  }
}

pub proof fn opening_is_safe(before: Network, operation: Operation, after: Network) {
  require operation is :open(_), is_step(before, operation, after)
  require has_no_loop(before), keeps_sources_apart(before)
  claim is_safe_step(before, operation, after)

  prove only_opens(before, after)
  prove every path: Path {
    every from: NodeId {
      every to: NodeId {
        if leads(after, path, from, to) { leads(before, path, from, to) }
      }
    }
  }

  prove every part: Part { load_on(after, part) <= load_on(before, part) } by {
    opening_adds_no_load(before, after, part)
  }
}

pub proof fn all_open_carries_the_least(network: Network) {
  spec opened = with_switches_open(network)
  claim only_opens(network, opened)
  claim every other: Network {
    every part: Part {
      if only_opens(network, other) { load_on(opened, part) <= load_on(other, part) }
    }
  } by {
    opening_adds_no_load(other, opened, part)
  }
}

pub proof fn remote_open_carries_the_least(network: Network) {
  spec opened = with_opened(network, edge => not edge.is_manual)
  claim only_opens_remotely(network, opened)
  claim every other: Network {
    every part: Part {
      if only_opens_remotely(network, other) { load_on(opened, part) <= load_on(other, part) }
    }
  } by {
    opening_adds_no_load(other, opened, part)
  }
}

pub proof fn open_edge_carries_nothing(network: Network, id: EdgeId) {
  claim if network.edges.get(Int(id)) is some(edge) and edge.position is :open {
    load_on(network, :edge(id)) == 0
  } by {
    prove every node in 0..network.nodes.size { not feeds(network, :edge(id), node) }
  }
}
