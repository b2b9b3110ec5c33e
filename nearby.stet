// Checks a switch that's about to close by its own tree alone, since nothing else will change.

part proofs/nearby

import ./excerpt { Excerpt, most_ids }
import ./flow { Flow }
import ./network { EdgeId, Network, NodeId, Operation, Part, Wiring }
import ./rules { Path }

// Whether the tree that closing this switch would make has no loop, joined sources, fed fault or
// overload. It's false for a large tree too, since it's then quicker to check the whole network.
pub fn is_safe_to_close(network: Network, wiring: Wiring, switch: EdgeId) -> Bool {
  proved require network.is_wired_by(wiring), Int(switch) < network.edges.size
  claim if result and rules.is_in_order(network) {
    every after: Network {
      if rules.is_step(network, :close(switch), after) {
        rules.is_safe_step(network, :close(switch), after)
      }
    }
  }

  var tree = tree_around(network, wiring, switch, most: network.nodes.size / 8) else return false
  spec open_tree = tree
  tree.network.edges[0].position = :closed
  tree_wiring = tree.network.wiring() catch _ { panic("an excerpt of a network is well formed") }
  flow = Flow.of(tree.network, tree_wiring) catch _ { return false }
  if not flow.fed_faults(tree.network).is_empty() { return false }
  if not flow.overloads(tree.network).is_empty() { return false }
  prove every after: Network {
    if rules.is_step(network, :close(switch), after) and rules.is_in_order(network) {
      rules.is_safe_step(network, :close(switch), after)
    }
  } by {
    // The excerpt is now one of the network after the step.
    twin_closes_too(network, switch, after, open_tree, tree)
    good_tree_is_enough(network, switch, after, tree)
  }

  true
}

// The switch, as the first edge, and all that conducting edges join to its ends, unless that's more
// than `most` nodes.
fn tree_around(network: Network, wiring: Wiring, switch: EdgeId, most: Size) -> Excerpt? {
  proved require network.is_wired_by(wiring), Int(switch) < network.edges.size
  claim if result is some(tree) {
    is_whole_tree(network, tree)
      and tree.edges.first() == some(switch)
      and not tree.edges[1..].has(switch)
  }

  var nodes = Set.of([network.edges[switch].from, network.edges[switch].to])
  var edges = Set.of([switch]), next = 0
  while next < nodes.size {
    invariant edges.keys().first() == some(switch) and next <= nodes.size
    invariant every node in nodes.keys()[..next] { rules.has_node(network, node) }
    invariant every node in nodes.keys()[..next] { has_all_of(network, wiring[node], edges) }

    if nodes.size > most { return none }
    node = nodes.key_at(next)
    for done, id in wiring[node] {
      invariant edges.keys().first() == some(switch)
      invariant next < nodes.size and nodes.keys()[next] == node
      invariant every earlier in nodes.keys()[..next] {
        has_all_of(network, wiring[earlier], edges)
      }

      invariant has_all_of(network, wiring[node][..done], edges)

      if not network.edges[id].conducts() { continue }
      edges.add(id)
      nodes.add(network.edges[id].other_end(node))
    }

    next += 1
  }

  Excerpt.of(network, nodes, edges)
}

spec fn has_all_of(network: Network, ids: [EdgeId], edges: Set<EdgeId>) -> Bool {
  every id in ids {
    edges.has(id) or (network.edges.get(Int(id)) is some(edge) and edge.position is :open)
  }
}

// Whether the excerpt has every edge that conducts and meets one of its nodes.
spec fn is_whole_tree(network: Network, tree: Excerpt) -> Bool {
  tree.is_from(network) and every id: EdgeId {
    if network.edges.get(Int(id)) is some(edge)
        and edge.position is not :open
        and (tree.nodes.has(edge.from) or tree.nodes.has(edge.to)) {
      tree.edges.has(id)
    }
  }
}
