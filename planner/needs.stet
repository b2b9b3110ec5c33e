// Which dead sections a draft should serve.

import ./draft { Draft }
import ./sections { SectionId }

// The dead sections that have consumers and no fault, the worthiest first.
pub fn wanted(draft: Draft) -> List<SectionId> {
  var found = List<SectionId>()
  for id: SectionId, section in draft.sections.all {
    if not (section.is_faulted or section.worth.is_empty() or draft.serves(id)) { found.push(id) }
  }

  found.sort_with((a, b) => draft.sections.all[a].worth > draft.sections.all[b].worth)
  found
}

// The sections whose consumers had a sound supply, and have none now, as may be so at a pause.
pub fn sound_but_dead(draft: Draft) -> List<SectionId> {
  var found = List<SectionId>()
  for id: SectionId, section in draft.sections.all {
    if section.has_sound_consumer() and not draft.serves(id) { found.push(id) }
  }

  found
}
