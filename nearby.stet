// Checks a switch that has closed by looking at its own tree alone, since nothing else has changed.

part proofs/nearby

import ./excerpt { Excerpt, most_ids }
import ./flow { Flow }
import ./network { EdgeId, Network, NodeId, Operation, Part, Wiring }
import ./rules { Path }

// Whether the tree around this switch has no loop, joined sources, fed fault or overload. It's
// false for a large tree too, since it's then quicker to check the whole network.
pub fn is_in_good_tree(network: Network, wiring: Wiring, switch: EdgeId) -> Bool {
  proved require network.is_wired_by(wiring), Int(switch) < network.edges.size
  claim if result {
    every before: Network {
      if rules.is_step(before, :close(switch), network) and rules.is_in_order(before) {
        rules.is_safe_step(before, :close(switch), network)
      }
    }
  }

  start = network.edges[switch].from
  tree = tree_around(network, wiring, start, most: network.nodes.size / 8) else return false
  tree_wiring = tree.network.wiring() catch _ { panic("a part of a network is well formed") }
  flow = Flow.of(tree.network, tree_wiring) catch _ { return false }
  if not flow.fed_faults(tree.network).is_empty() { return false }
  if not flow.overloads(tree.network).is_empty() { return false }
  prove every before: Network {
    if rules.is_step(before, :close(switch), network) and rules.is_in_order(before) {
      rules.is_safe_step(before, :close(switch), network)
    }
  } by {
    good_tree_is_enough(before, switch, network, tree)
  }

  true
}

// All that conducting edges join to the start, unless that's more than `most` nodes.
fn tree_around(network: Network, wiring: Wiring, start: NodeId, most: Size) -> Excerpt? {
  proved require network.is_wired_by(wiring)
  claim if result is some(tree) { is_whole_tree(network, tree) and tree.nodes.has(start) }

  var nodes = Set.of([start]), edges = Set<EdgeId>(), next = 0
  while next < nodes.size {
    invariant nodes.has(start) and next <= nodes.size
    invariant every node in nodes.keys()[..next] { has_all_of(network, wiring[node], edges) }

    if nodes.size > most { return none }
    node = nodes.key_at(next)
    for done, id in wiring[node] {
      invariant nodes.has(start) and next < nodes.size and nodes.keys()[next] == node
      invariant every earlier in nodes.keys()[..next] {
        has_all_of(network, wiring[earlier], edges)
      }

      invariant has_all_of(network, wiring[node][..done], edges)

      if not network.edges[id].conducts() { continue }
      edges.add(id)
      nodes.add(network.edges[id].other_end(node))
    }

    next += 1
  }

  Excerpt.of(network, nodes, edges)
}

spec fn has_all_of(network: Network, ids: [EdgeId], edges: Set<EdgeId>) -> Bool {
  every id in ids {
    edges.has(id) or (network.edges.get(Int(id)) is some(edge) and edge.position is :open)
  }
}

// Whether the excerpt has every edge that conducts and meets one of its nodes.
spec fn is_whole_tree(network: Network, tree: Excerpt) -> Bool {
  tree.is_from(network) and every id: EdgeId {
    if network.edges.get(Int(id)) is some(edge)
        and edge.position is not :open
        and (tree.nodes.has(edge.from) or tree.nodes.has(edge.to)) {
      tree.edges.has(id)
    }
  }
}
