// Serves a dead section by closing one switch, once one branch has moved to make room. It tries
// each such move, with no limit on its work.

import ../areas { Span }
import ../network { Amount, EdgeId, NodeId }
import ../trees { Link }
import ./draft { Draft }
import ./needs
import ./sections { Exit, Section, SectionId }
import ./transfers

// What it has found out about the branches under some nodes. That holds only for as long as the
// draft stays as it is, and saves going through a feeder again for each section that it can't take.
pub type Mover {
  ties: Map<NodeId, List<Link>> = Map(),
  // The loads, with their origins, that no move makes room for at a live node.
  too_much: Map<NodeId, List<(Amount, Span)>> = Map(),
}

pub fn Mover.new() -> Mover { Mover {} }

// Serves the section by a switch that's next to it. Returns whether it did.
pub fn Mover.serve(edit self, edit draft: Draft, goal: SectionId) -> Bool {
  @serve_by_any(edit draft, goal, draft.sections.all[goal].exits)
}

// Serves each section that it can by a switch that isn't next to it. Returns whether there were
// any. Within a priority the lightest go first, since one failure rules out the rest.
pub fn serve_from_afar(edit draft: Draft) -> Bool {
  var has_gained = false, mover = Mover.new(), stretches = Stretches {}
  sections = draft.sections
  order = needs.wanted(draft)
    .sorted_by(id => (sections.all[id].worth[0].priority, -sections.all[id].load))
  for goal in reverse order {
    exits = stretches.ways_to(draft, sections.all[goal])
    if not mover.serve_by_any(edit draft, goal, exits) { continue }
    draft.settle()
    has_gained = true
    mover = Mover.new()
    stretches = Stretches {}
  }

  has_gained
}

fn Mover.serve_by_any(edit self, edit draft: Draft, goal: SectionId, exits: [Exit]) -> Bool {
  section = draft.sections.all[goal]
  for exit in exits {
    if not draft.could_feed(exit, section.load, section.origin) { continue }
    if @serve_by(edit draft, goal, exit.link()) { return true }
  }

  false
}

// Moves one branch, which may be the one that the section joins, to a neighbor that has room.
fn Mover.serve_by(edit self, edit draft: Draft, goal: SectionId, link: Link) -> Bool {
  (load, origin) = (draft.sections.all[goal].load, draft.sections.all[goal].origin)
  edit too_much = @too_much.get_or_insert(link.parent, [])
  if too_much.any(((less, narrower)) => less <= load and origin.covers(narrower)) { return false }
  crowded = draft.first_without_room(link.parent, load, origin) else return false
  ties = @ties.get_or_insert_by(crowded, () => ties_with_room(draft, crowded))
  if ties.is_empty() { return false }
  way_up = Set.of(draft.path(link.parent))
  draft.try_out((edit trial) => {
    connect_as_far_as(edit trial, link, goal)
    if not way_up.has_all(trial.overloaded) { return false }
    if transfers.clear_in_one_move(edit trial, ties) and trial.overloaded.is_empty() { return true }
    too_much.push((load, origin))
    false
  })
}

// A tie that can't take any branch now won't be able to once there's more load.
fn ties_with_room(draft: Draft, top: NodeId) -> List<Link> {
  ties = transfers.ties_out_of(draft, draft.branch(top))
  ties.filter(tie => not transfers.through(draft, tie, most_spill: 0).is_empty())
}

// Feeds the goal, and the empty stretch that the link leads into, if it's not at the goal itself.
fn connect_as_far_as(edit draft: Draft, link: Link, goal: SectionId) {
  (network, sections) = (draft.network, draft.sections)
  draft.connect(link, (edge, next) => {
    network.edges[edge].conducts()
      and sections.of_node[network.edges[edge].other_end(next)] != goal
      and (sections.of_node[next] == goal or sections.around(next).worth.is_empty())
  })
}

// An empty stretch is some dead sections with no consumer that closed switches join. This has the
// ways into each one that has been found, for as long as the draft stays as it is.
type Stretches { ways_in: List<List<Exit>> = [], of_section: Map<SectionId, Size> = Map() }

// The ways into the empty stretches that the section is joined to. A switch that's further off
// would feed some other consumer first, and there's room for that one if there is for both.
fn Stretches.ways_to(edit self, draft: Draft, section: Section) -> List<Exit> {
  var found = List<Exit>()
  for exit in section.exits {
    if not leads_to_empty(draft, exit.edge, exit.outside) { continue }
    next = draft.sections.of_node[exit.outside]
    if not @of_section.has(next) { @add(draft, next) }
    found.extend(@ways_in[@of_section[next]])
  }

  found
}

fn Stretches.add(edit self, draft: Draft, start: SectionId) {
  var ways = List<Exit>(), waiting: List<SectionId> = [start]
  @of_section[start] = @ways_in.size
  while waiting.pop() is some(id) {
    for exit in draft.sections.all[id].exits {
      next = draft.sections.of_node[exit.outside]
      if draft.is_live(exit.outside) { ways.push(exit) }
      if leads_to_empty(draft, exit.edge, exit.outside) and not @of_section.has(next) {
        @of_section[next] = @ways_in.size
        waiting.push(next)
      }
    }
  }

  @ways_in.push(ways)
}

// Whether the switch is closed, and this end of it is in a dead section that has no consumer.
fn leads_to_empty(draft: Draft, switch: EdgeId, end: NodeId) -> Bool {
  draft.network.edges[switch].conducts()
    and not draft.is_live(end)
    and draft.sections.around(end).worth.is_empty()
}
