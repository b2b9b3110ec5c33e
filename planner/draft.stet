// A layout that the planner is trying out: which nodes are live, and by which edge each one is fed.
// It's always a set of trees that stay clear of the faults, but it may be overloaded.

import ../network { Amount, EdgeId, Network, NodeId, Position, Wiring }
import ../trees { Link }
import ./sections { Sections }

// `load` is what's fed at or through the node, and `limit` is the most that its link, or the
// source itself, may carry.
pub data Feed { is_live: Bool = false, link: Link? = none, load: Amount = 0, limit: Amount = 0 }

pub type Draft {
  pub readonly network: read Network,
  pub readonly wiring: read Wiring,
  pub readonly sections: read Sections,
  pub readonly feeds: SideTable<NodeId, Feed>,
}

// The network as it stands, less the faults and all that's fed through them.
pub fn Draft.new(network: Network, wiring: Wiring, sections: Sections) -> Draft {
  var draft = Draft { network, wiring, sections, feeds: SideTable.filled(network.nodes, Feed {}) }
  for id: NodeId, node in network.nodes {
    if node.role is :source(capacity) and not node.is_faulted {
      draft.spread(
        id,
        Feed { is_live: true, limit: capacity },
        (edge, _) => network.edges[edge].conducts(),
      )
    }
  }

  draft
}

pub fn Draft.is_live(self, node: NodeId) -> Bool { @feeds[node].is_live }

fn Draft.hangs_by(self, node: NodeId, edge: EdgeId) -> Bool {
  @feeds[node].link is some(link) and link.edge == edge
}

// Where the switch has to be for this layout. One with no supply at either end is left alone.
pub fn Draft.position(self, id: EdgeId) -> Position {
  edge = @network.edges[id]
  if edge.position is :fixed or not (@is_live(edge.from) or @is_live(edge.to)) {
    return edge.position
  }

  if @hangs_by(edge.from, id) or @hangs_by(edge.to, id) { :closed } else { :open }
}

// Gives `top` its feed, and spreads the supply from there along fixed edges, and through each
// healthy switch to a dead node that `should_cross` accepts.
fn Draft.spread(edit self, top: NodeId, top_feed: Feed, should_cross: fn(EdgeId, NodeId) -> Bool) {
  var reached = List<NodeId>(), waiting = Deque<(NodeId, Feed)>()
  waiting.push_back((top, top_feed))
  while waiting.pop_front() is some((node, feed)) {
    if @is_live(node) { continue }
    @feeds[node] = Feed { ..feed, load: @network.nodes[node].load() }
    reached.push(node)
    for id in @wiring[node] {
      edge = @network.edges[id]
      child = edge.other_end(node)
      if @is_live(child) or edge.is_faulted or @sections.around(child).is_faulted { continue }
      next =
        (child, Feed { is_live: true, link: Link { edge: id, parent: node }, limit: edge.capacity })

      // A section is finished before any switch is crossed, or it could be entered twice.
      if edge.position is :fixed {
        waiting.push_front(next)
      } else if should_cross(id, child) {
        waiting.push_back(next)
      }
    }
  }

  for node in reverse reached {
    if node != top and @feeds[node].link is some(link) {
      @feeds[link.parent].load += @feeds[node].load
    }
  }
}
