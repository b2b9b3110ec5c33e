// The last try for a section that's one switch away from a supply. The search in restoring.stet
// gives up early to save time. This tries each way of making room by one move.

import ../network { NodeId }
import ../trees { Link }
import ./draft { Draft }
import ./sections { Section, SectionId }
import ./transfers

// What it has found out about the branches under some nodes. That holds only for as long as the
// draft stays as it is, and saves going through a feeder again for each section that it can't take.
pub type Squeezer { ties: Map<NodeId, List<Link>> = Map() }

pub fn Squeezer.new() -> Squeezer { Squeezer {} }

// Returns whether it served the section.
pub fn Squeezer.serve(edit self, edit draft: Draft, goal: SectionId) -> Bool {
  section = draft.sections.all[goal]
  links =
    section.exits.filter(exit => draft.could_feed(exit, section.load)).map(exit => exit.link())
  for link in links {
    if @by_moving(edit draft, section, link) { return true }
  }

  false
}

// Moves one branch, which may be the one that the section joins, to a neighbor that has room.
fn Squeezer.by_moving(edit self, edit draft: Draft, section: Section, link: Link) -> Bool {
  crowded = draft.first_without_room(link.parent, section.load) else return false
  ties = @ties.get_or_insert_by(crowded, () => transfers.ties_out_of(draft, crowded))
  draft.try_out((edit trial) => {
    trial.connect(link, (_, _) => false)
    transfers.clear_in_one_move(edit trial, ties) and trial.overloaded.is_empty()
  })
}
