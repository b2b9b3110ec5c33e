// Takes room back from the less important, for consumers who are any number of switches away.
//
// It cuts off all but the sound supplies, and then goes down the priorities. At each one, those who
// were served get their old paths back, and then the rest get any route that has room. The first
// such route only costs lower priorities their room, so the draft is worth more if there is one.

import ../network { NodeId }
import ../trees { Link }
import ./draft { Draft }
import ./needs
import ./routes { Route, Router }
import ./sections { SectionId }

// Returns whether it gained anything. If not, it leaves the draft as it was.
pub fn reclaim(edit draft: Draft) -> Bool {
  if needs.wanted(draft).is_empty() { return false }
  var rebuilt = with_only_sound_supply(draft), router = Router.new(rebuilt)
  wanted = needs.wanted(rebuilt)
  for equals in wanted.chunks_by(id => draft.sections.all[id].worth[0].priority) {
    for id in equals {
      if not draft.serves(id) or rebuilt.serves(id) or router.rules_out(id) { continue }
      _ = router.feed(edit rebuilt, old_route(draft, rebuilt, id))
    }

    for id in equals {
      if rebuilt.serves(id) or router.rules_out(id) { continue }
      route = router.find(rebuilt, id) else continue
      if not router.feed(edit rebuilt, route) { panic("a route that's found has room") }
    }
  }

  if rebuilt.worth() <= draft.worth() { return false }
  draft = rebuilt
  true
}

// Cuts off each branch that has no consumer whose supply was sound.
fn with_only_sound_supply(take draft: Draft) -> Draft {
  var is_needed = SideTable<NodeId, Bool>.filled(draft.network.nodes, false)
  for source: NodeId, node in draft.network.nodes {
    if not node.is_working_source() { continue }
    branch = draft.branch(source)
    for top in reverse branch {
      link = draft.feeds[top].link else continue
      if draft.sections.around(top).has_sound_consumer() { is_needed[top] = true }
      if is_needed[top] { is_needed[link.parent] = true }
    }

    for top in branch {
      if not is_needed[top] and draft.is_behind_switch(top) { draft.disconnect(top) }
      draft.settle()
    }
  }

  draft
}

// The route that fed the section before, from the last node on it that has supply now.
fn old_route(before: Draft, now: Draft, section: SectionId) -> Route {
  var route = List<Link>(), node = before.sections.all[section].nodes[0]
  while not now.is_live(node) {
    link = before.feeds[node].link else panic("a source keeps its supply")
    if before.is_behind_switch(node) { route.push(link) }
    node = link.parent
  }

  route.reversed()
}
