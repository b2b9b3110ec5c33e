// The last try for a section that closing one switch would feed. The search in restoring.stet
// gives up early to save time, and may have given the room to a less important section. This tries
// each way of making room by one move, and then takes room back from the less important.
// reclaiming.stet would take that room back too, but only once the rest had been given out.

import ../areas { Span }
import ../network { Amount, EdgeId, NodeId }
import ../trees { Link }
import ./draft { Draft }
import ./sections { Exit, Section, SectionId }
import ./transfers

// What it has found out about the branches under some nodes. That holds only for as long as the
// draft stays as it is, and saves going through a feeder again for each section that it can't take.
pub type Squeezer {
  ties: Map<NodeId, List<Link>> = Map(),
  spares: Map<NodeId, List<Spare>> = Map(),
  // The loads, with their origins, that no move makes room for at a live node.
  too_much: Map<NodeId, List<(Amount, Span)>> = Map(),
  // The ways into each empty stretch, which is dead sections with no consumer that closed switches
  // join, and the stretch that each such section is in.
  ways_in: List<List<Exit>> = [],
  stretches: Map<SectionId, Size> = Map(),
}

// A section that may be cut off, and the highest priority that's fed at or through it.
data Spare { top: NodeId, load: Amount, priority: Int }

pub fn Squeezer.new() -> Squeezer { Squeezer {} }

// Returns whether it served the section.
pub fn Squeezer.serve(edit self, edit draft: Draft, goal: SectionId) -> Bool {
  section = draft.sections.all[goal]
  links = links_for(draft, section, section.exits)
  for link in links {
    if @by_moving(edit draft, goal, link) { return true }
  }

  for link in links {
    if @by_cutting(edit draft, section, link) { return true }
  }

  false
}

// The same by one move, where the switch to close isn't next to the section.
pub fn Squeezer.serve_from_afar(edit self, edit draft: Draft, goal: SectionId) -> Bool {
  section = draft.sections.all[goal]
  for link in links_for(draft, section, @ways_from_afar(draft, section)) {
    if @by_moving(edit draft, goal, link) { return true }
  }

  false
}

fn links_for(draft: Draft, section: Section, exits: [Exit]) -> List<Link> {
  exits
    .filter(exit => draft.could_feed(exit, section.load, section.origin))
    .map(exit => exit.link())
}

// The ways into the empty stretches that the section is joined to. A switch that's further off
// would feed some other consumer first, and there's room for that one if there is for both.
fn Squeezer.ways_from_afar(edit self, draft: Draft, section: Section) -> List<Exit> {
  var found = List<Exit>()
  for exit in section.exits {
    if not leads_to_empty(draft, exit.edge, exit.outside) { continue }
    next = draft.sections.of_node[exit.outside]
    if not @stretches.has(next) { @add_stretch(draft, next) }
    found.extend(@ways_in[@stretches[next]])
  }

  found
}

fn Squeezer.add_stretch(edit self, draft: Draft, start: SectionId) {
  var ways = List<Exit>(), waiting: List<SectionId> = [start]
  @stretches[start] = @ways_in.size
  while waiting.pop() is some(id) {
    for exit in draft.sections.all[id].exits {
      next = draft.sections.of_node[exit.outside]
      if draft.is_live(exit.outside) { ways.push(exit) }
      if leads_to_empty(draft, exit.edge, exit.outside) and not @stretches.has(next) {
        @stretches[next] = @ways_in.size
        waiting.push(next)
      }
    }
  }

  @ways_in.push(ways)
}

// Whether the switch is closed, and this end of it is in a dead section that has no consumer.
fn leads_to_empty(draft: Draft, switch: EdgeId, end: NodeId) -> Bool {
  draft.network.edges[switch].conducts()
    and not draft.is_live(end)
    and draft.sections.around(end).worth.is_empty()
}

// Moves one branch, which may be the one that the section joins, to a neighbor that has room.
fn Squeezer.by_moving(edit self, edit draft: Draft, goal: SectionId, link: Link) -> Bool {
  (load, origin) = (draft.sections.all[goal].load, draft.sections.all[goal].origin)
  edit too_much = @too_much.get_or_insert(link.parent, [])
  if too_much.any(((less, narrower)) => less <= load and origin.covers(narrower)) { return false }
  crowded = draft.first_without_room(link.parent, load, origin) else return false
  ties = @ties.get_or_insert_by(crowded, () => ties_with_room(draft, crowded))
  if ties.is_empty() { return false }
  way_up = Set.of(draft.path(link.parent))
  draft.try_out((edit trial) => {
    connect_as_far_as(edit trial, link, goal)
    if not way_up.has_all(trial.overloaded) { return false }
    if transfers.clear_in_one_move(edit trial, ties) and trial.overloaded.is_empty() { return true }
    too_much.push((load, origin))
    false
  })
}

// A tie that can't take any branch now won't be able to once there's more load.
fn ties_with_room(draft: Draft, top: NodeId) -> List<Link> {
  ties = transfers.ties_out_of(draft, draft.branch(top))
  ties.filter(tie => not transfers.through(draft, tie, most_spill: 0).is_empty())
}

// Feeds the goal, and the empty stretch that the link leads into, if it's not at the goal itself.
fn connect_as_far_as(edit draft: Draft, link: Link, goal: SectionId) {
  (network, sections) = (draft.network, draft.sections)
  draft.connect(link, (edge, next) => {
    network.edges[edge].conducts()
      and sections.of_node[network.edges[edge].other_end(next)] != goal
      and (sections.of_node[next] == goal or sections.around(next).worth.is_empty())
  })
}

// Cuts off sections of a lower priority whose supply wasn't sound, the least important first.
fn Squeezer.by_cutting(edit self, edit draft: Draft, section: Section, link: Link) -> Bool {
  path = Set.of(draft.path(link.parent))
  var cuts = Set<NodeId>(), freed = 0

  // What's freed lower down on the path is freed further up too.
  for node in path {
    needed = section.load - draft.room_at(node, section.origin)
    if freed >= needed { continue }
    for spare in @spares.get_or_insert_by(node, () => spares_under(draft, node)) {
      if freed >= needed or spare.priority >= section.worth[0].priority { break }
      if path.has(spare.top) or cuts.has(spare.top) { continue }
      cuts.add(spare.top)
      freed += spare.load
    }

    if freed < needed { return false }
  }

  draft.try_out((edit trial) => {
    for top in cuts { trial.disconnect(top) }
    trial.connect_if_room(link, (_, _) => false)
  })
}

// The loaded sections under this node, the least important first, and each before any that it's fed
// through.
fn spares_under(draft: Draft, above: NodeId) -> List<Spare> {
  // A sound supply counts as the highest priority of all.
  var highest = Map<NodeId, Int>(), spares = List<Spare>()
  for node in reverse draft.branch(above) {
    section = draft.sections.around(node)
    if draft.network.nodes[node].role is :consumer(_, own) {
      raise(edit highest, node, if section.is_sound { Int.max_value() } else { own })
    }

    priority = highest.get(node) else continue
    if draft.feeds[node].link is some(link) { raise(edit highest, link.parent, priority) }
    if draft.is_behind_switch(node) and section.load > 0 {
      spares.push(Spare { top: node, load: section.load, priority })
    }
  }

  spares.sorted_by(spare => (spare.priority, draft.feeds[spare.top].load))
}

fn raise(edit highest: Map<NodeId, Int>, node: NodeId, priority: Int) {
  edit known = highest.get_or_insert(node, priority)
  known = max(known, priority)
}
