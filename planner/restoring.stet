// The ways of serving a dead section, in the order in which they're tried. The rules are
// NOTES.md's, and the promises are README.md's.
//
// `restore_sound` comes first where a sound supply may be off, as at a pause. Rule 5 needs it. It
// rejoins a section by a switch that's closed already, which saves time, or else uses way 1.
//
// `restored` then goes round the dead sections, the worthiest first, and tries three ways for each.
// 1. nearest.stet finds a way to a supply, and may make room by several moves. It does most of the
//    work, but it gives up early to save time, so the rest make up for what it misses.
// 2. one_move.stet closes a switch next to the section, after any one move. It keeps the promise
//    that nobody is left whom one move and one switch would serve.
// 3. displacing.stet closes such a switch in place of less important consumers. No rule needs it,
//    since way 4 would take that room back too, but only once the rest had been given out.
//
// When a tidied draft gains nothing from those, two more ways each look at all the dead sections.
// 4. reclaiming.stet gives the room out again by priority, along any route that routes.stet finds.
//    Rule 8 needs it.
// 5. one_move.stet closes a switch that's further from the section. It keeps the rest of way 2's
//    promise, which holds wherever that switch is.
//
// branches.stet isn't one of these. It makes another draft for them to start from, which keeps the
// promise that everyone is served if one tie or one move would do that.

import ./displacing { Displacer }
import ./draft { Draft }
import ./nearest { Preference }
import ./needs
import ./one_move { Mover }
import ./reach { Reach }
import ./reclaiming
import ./sections { SectionId }
import ./tidying
import ./transfers { Bottlenecks }

// Serves the sections whose supply was sound, before anyone else can take their room. Returns
// whether it served them all.
pub fn restore_sound(edit draft: Draft) -> Bool {
  var bottlenecks = Bottlenecks.new(), reach = Reach.new()
  for section in needs.sound_but_dead(draft) {
    if draft.serves(section) { continue }
    is_served = rejoin(edit draft, section)
      or nearest.serve(edit draft, section, :fewest_closes, edit bottlenecks, edit reach)

    if not is_served { return false }
    draft.settle()
  }

  true
}

// Feeds the section by a switch that's closed already, along with all the sound ones that hang from
// it, if there's room. Serving those one at a time would go along a long line once for each.
fn rejoin(edit draft: Draft, section: SectionId) -> Bool {
  (network, sections) = (draft.network, draft.sections)
  exit = sections.all[section].exits.first_where(
    each => network.edges[each.edge].conducts() and draft.is_live(each.outside)
  ) else return false

  draft.connect_if_room(
    exit.link(),
    (edge, next) => network.edges[edge].conducts() and sections.around(next).is_sound,
  )
}

// Tidying moves branches and feeds junctions, which can open a way to a section that was passed
// over. So it only ends once no way gains anything for a draft that has just been tidied.
pub fn restored(take draft: Draft, preference: Preference) -> Draft {
  var bottlenecks = Bottlenecks.new()
  _ = serve_in_rounds(edit draft, preference, edit bottlenecks)
  loop {
    tidying.tidy(edit draft)
    has_gained = serve_in_rounds(edit draft, preference, edit bottlenecks)
      or reclaiming.reclaim(edit draft)
      or one_move.serve_from_afar(edit draft)

    if not has_gained { return draft }
  }
}

// Serving one section can open a way to another that was passed over, so it goes round again until
// a round gains nothing. Returns whether it served any.
fn serve_in_rounds(
  edit draft: Draft,
  preference: Preference,
  edit bottlenecks: Bottlenecks,
) -> Bool {
  var has_gained = false
  while serve_each(edit draft, preference, edit bottlenecks) { has_gained = true }
  has_gained
}

fn serve_each(edit draft: Draft, preference: Preference, edit bottlenecks: Bottlenecks) -> Bool {
  bottlenecks.forget()
  var has_gained = false, reach = Reach.new(), mover = Mover.new(), displacer = Displacer.new()
  for section in needs.wanted(draft) {
    if draft.serves(section) { continue }
    is_served = nearest.serve(edit draft, section, preference, edit bottlenecks, edit reach)
      or mover.serve(edit draft, section)
      or displacer.serve(edit draft, section)

    draft.settle()
    if is_served {
      // What each way had found out was about the draft as it was.
      reach = Reach.new()
      mover = Mover.new()
      displacer = Displacer.new()
      has_gained = true
    }
  }

  has_gained
}
