// Serves a dead section by a switch that's next to it, with room taken back from the less
// important.

import ../network { Amount, NodeId }
import ../trees { Link }
import ./draft { Draft }
import ./sections { Section, SectionId }

// What it has found out about the branches under some nodes. That holds only for as long as the
// draft stays as it is, and saves going through a feeder again for each section that it can't take.
pub type Displacer { spares: Map<NodeId, List<Spare>> = Map() }

// A section that may be cut off, and the highest priority that's fed at or through it.
data Spare { top: NodeId, load: Amount, priority: Int }

pub fn Displacer.new() -> Displacer { Displacer {} }

// Returns whether it served the section.
pub fn Displacer.serve(edit self, edit draft: Draft, goal: SectionId) -> Bool {
  section = draft.sections.all[goal]
  for exit in section.exits {
    if not draft.could_feed(exit, section.load, section.origin) { continue }
    if @serve_by(edit draft, section, exit.link()) { return true }
  }

  false
}

// Cuts off sections of a lower priority whose supply wasn't sound, the least important first.
fn Displacer.serve_by(edit self, edit draft: Draft, section: Section, link: Link) -> Bool {
  path = Set.of(draft.path(link.parent))
  var cuts = Set<NodeId>(), freed = 0

  // What's freed lower down on the path is freed further up too.
  for node in path {
    needed = section.load - draft.room_at(node, section.origin)
    if freed >= needed { continue }
    for spare in @spares.get_or_insert_by(node, () => spares_under(draft, node)) {
      if freed >= needed or spare.priority >= section.worth[0].priority { break }
      if path.has(spare.top) or cuts.has(spare.top) { continue }
      cuts.add(spare.top)
      freed += spare.load
    }

    if freed < needed { return false }
  }

  draft.try_out((edit trial) => {
    for top in cuts { trial.disconnect(top) }
    trial.connect_if_room(link, (_, _) => false)
  })
}

// The loaded sections under this node, the least important first, and each before any that it's fed
// through.
fn spares_under(draft: Draft, above: NodeId) -> List<Spare> {
  // A sound supply counts as the highest priority of all.
  var highest = Map<NodeId, Int>(), spares = List<Spare>()
  for node in reverse draft.branch(above) {
    section = draft.sections.around(node)
    if draft.network.nodes[node].role is :consumer(_, own) {
      raise(edit highest, node, if section.is_sound { Int.max_value() } else { own })
    }

    priority = highest.get(node) else continue
    if draft.feeds[node].link is some(link) { raise(edit highest, link.parent, priority) }
    if draft.is_behind_switch(node) and section.load > 0 {
      spares.push(Spare { top: node, load: section.load, priority })
    }
  }

  spares.sorted_by(spare => (spare.priority, draft.feeds[spare.top].load))
}

fn raise(edit highest: Map<NodeId, Int>, node: NodeId, priority: Int) {
  edit known = highest.get_or_insert(node, priority)
  known = max(known, priority)
}
