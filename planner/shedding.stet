// Decides what to cut off for an overload.

import ../network { NodeId }
import ./draft { Draft }

// Cuts off all that's fed through an overload, so that it can be restored by priority.
pub fn shed_overloads(edit draft: Draft) {
  for top in beyond_overloads(draft) {
    if draft.is_live(top) and draft.is_behind_switch(top) { draft.disconnect(top) }
  }

  // What's left is a section that overloads one of its own fixed edges.
  for node in draft.overloaded.keys() {
    if draft.is_live(node) and section_top(draft, node) is some(top) { draft.disconnect(top) }
  }

  draft.accept_overloads()
}

// The nodes that are overloaded or fed through one that is, each after its parent.
fn beyond_overloads(draft: Draft) -> List<NodeId> {
  var found = Set<NodeId>()
  for source: NodeId, node in draft.network.nodes {
    if not node.is_working_source() { continue }
    for member in draft.branch(source) {
      if draft.overloaded.has(member)
          or (draft.feeds[member].link is some(link) and found.has(link.parent)) {
        found.add(member)
      }
    }
  }

  found.keys()
}

// The node by which the supply enters this one's section, unless that's a source.
fn section_top(draft: Draft, member: NodeId) -> NodeId? {
  try draft.path(member).first_where(node => draft.is_behind_switch(node))
}
