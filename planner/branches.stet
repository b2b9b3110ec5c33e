// Mends what it can with whole branches, one move each. Restoring a section at a time can split a
// branch that a single tie would have taken, and then find no room for the rest of it.

import ../areas { nowhere }
import ../trees { Link }
import ./costs
import ./draft { Draft }
import ./needs
import ./restoring
import ./sections { SectionId }
import ./shedding
import ./transfers

// Returns a draft with no overload to go on from, or none if it couldn't move any branch.
pub fn moved_whole(take draft: Draft) -> Draft? {
  were_cut_off = Set.of(needs.sound_but_dead(draft))
  has_relieved = relieve_overloads(edit draft)
  shedding.shed_overloads(edit draft)

  // A branch may have moved into a section that then had to be cut off for its own overload.
  if not needs.sound_but_dead(draft).all(id => were_cut_off.has(id)) { return none }
  has_fed = feed_islands(edit draft)
  draft.settle()
  if (has_relieved or has_fed) and restoring.restore_sound(edit draft) { draft } else { none }
}

// Clears each overload that one move can, the lowest first. Returns whether there was any.
fn relieve_overloads(edit draft: Draft) -> Bool {
  // A long path may be overloaded all along, so a tie that was of no use isn't tried again.
  var has_moved = false, useless = Set<Link>()
  for crowded in draft.overloaded.keys().sorted_by(node => draft.feeds[node].load) {
    if draft.excess_at(crowded) == 0 { continue }
    ties = transfers.ties_out_of(draft, draft.branch(crowded)).filter(tie => not useless.has(tie))
    if transfers.clear_in_one_move(edit draft, ties) {
      has_moved = true
    } else {
      useless.extend(ties)
    }
  }

  has_moved
}

// Feeds each dead island that one switch has room for, the one with the worthiest section first.
// Returns whether there was any.
fn feed_islands(edit draft: Draft) -> Bool {
  var has_fed = false, seen = Set<SectionId>()
  for start in needs.wanted(draft) {
    if seen.has(start) { continue }
    island = island_around(draft, start)
    seen.add_all(island)
    if feed_island(edit draft, island) { has_fed = true }
  }

  has_fed
}

fn feed_island(edit draft: Draft, island: Set<SectionId>) -> Bool {
  network = draft.network
  for link in links_with_room(draft, island) {
    if draft.connect_if_room(link, (edge, _) => network.edges[edge].conducts()) { return true }
  }

  false
}

// The dead sections that closed switches join to this one.
fn island_around(draft: Draft, start: SectionId) -> Set<SectionId> {
  var island = Set.of([start]), waiting: List<SectionId> = [start]
  while waiting.pop() is some(id) {
    for exit in draft.sections.all[id].exits {
      next = draft.sections.of_node[exit.outside]
      if draft.network.edges[exit.edge].conducts()
          and not draft.serves(next)
          and not island.has(next) {
        island.add(next)
        waiting.push(next)
      }
    }
  }

  island
}

// The ties that have room for the island, the remote ones first. There's none for one that was
// shed, and so hangs by a closed switch, since priorities have to decide how much of that is fed.
fn links_with_room(draft: Draft, island: Set<SectionId>) -> List<Link> {
  var load = 0, origin = nowhere, links = List<Link>()
  for id in island {
    load += draft.sections.all[id].load
    origin = origin.joined(draft.sections.all[id].origin)
  }

  for id in island {
    for exit in draft.sections.all[id].exits {
      if draft.is_live(exit.outside) and draft.network.edges[exit.edge].conducts() { return [] }
      if draft.could_feed(exit, load, origin)
          and draft.first_without_room(exit.outside, load, origin) is none {
        links.push(exit.link())
      }
    }
  }

  links.sorted_by(link => costs.to_operate(draft.network, link.edge))
}
