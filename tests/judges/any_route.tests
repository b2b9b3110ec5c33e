// Judges rule 8 of NOTES.md, by trying every route to those whom a plan leaves out.

import switching { EdgeId, Network, NodeId, Plan, check }
import ../model

// The layout with every switch open that isn't on the path to a sound consumer, or to one of at
// least this priority. It relies on `check`, which is proved.
fn with_only_needed_paths(end: Network, sound: [Int], priority: Int) -> Network {
  // With a load of 1 on each of those, and none on the rest, a switch on such a path has a load.
  var marked = copy end, network = copy end
  for at, edit node in marked.nodes {
    :consumer(_, own) = node.role else continue
    node.role = :consumer(Int(own >= priority or sound.has(at)), own)
  }

  flow = check(marked, []) catch refusal { panic("{refusal}") }
  for id: EdgeId, edit edge in network.edges {
    if edge.position == :closed and flow.edge_loads[id] == 0 { edge.position = :open }
  }

  network
}

// The nodes that some route would serve outside the reserve. It tries every route, a switch at a
// time, going on from the nodes that have supply and didn't have it before the last switch closed.
pub fn within_reach(given: Network, network: Network, was_live: [Bool]) -> Set<NodeId> {
  is_live = model.live_nodes(network)
  var found = Set<NodeId>()
  for id: NodeId, _ in network.nodes {
    if is_live[Int(id)] { found.add(id) }
  }

  for id: EdgeId, edge in network.edges {
    (from, to) = (Int(edge.from), Int(edge.to))
    if is_live[from] == is_live[to] or was_live[from] or was_live[to] { continue }
    after = check(network, [:close(id)]) catch _ { continue }
    if model.uses_reserve(given, after.network) { continue }
    found.add_all(within_reach(given, after.network, is_live))
  }

  found
}

// Returns how many consumers were unserved.
pub fn expect_priorities_kept(given: Network, result: Plan) -> Int {
  if result.unserved.is_empty() { return 0 }
  sound = model.soundly_supplied(given)
  for priority, left_out in result.unserved.group_by(id => priority_of(given, id)) {
    rest = with_only_needed_paths(result.network, sound, priority)
    reached = within_reach(given, rest, was_live: List.filled(given.nodes.size, false))
    expect left_out.filter(id => reached.has(id)) == []
  }

  result.unserved.size
}

fn priority_of(network: Network, consumer: NodeId) -> Int {
  :consumer(_, priority) = network.nodes[consumer].role else panic("only consumers are unserved")
  priority
}
