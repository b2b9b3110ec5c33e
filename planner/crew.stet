// Finds one district's layouts for the pause and for the end.

import ../admission
import ../network { Network }
import ./districts
import ./draft { Draft, Links }
import ./parts
import ./search
import ./survey { Survey }

pub data Stages { pause: Links, end: Links }

// The district has to have a safe pause. What the crew would do by remote switches alone is done
// before the pause instead, and then the search goes on for both stages. Each round's pause serves
// more, or else as much with more sound supplies, so it ends.
pub fn stages_for(district: Network) -> Stages {
  view = admission.remote_view(district)
  var pause = districts.each_with(view, search.best_for)
  if not has_manual_switch(district) { return Stages { pause, end: pause } }
  survey = Survey.of(district)
  var paused = survey.draft(district, pause).as_network()
  var end = search.best_for_crew(survey, paused, known: search.best_unmarked(survey, district))
  loop {
    end = without_idle_parts(survey, paused, end)
    pause = with_remote_parts(view, survey.standing(paused), survey.draft(paused, end))
      else return Stages { pause, end }
    paused = survey.draft(district, pause).as_network()
    end = search.improved(survey, paused, end)
  }
}

// The pause with each part of the crew stage that it can take over, or none if there's no such
// part.
fn with_remote_parts(view: Network, pause: Draft, end: Draft) -> Links? {
  var remote = parts.between(pause, end).filter(part => not part.needs_crew(end))
  if remote.is_empty() { return none }

  // The two stages judge sound supply differently, and each has to keep its own.
  survey = Survey.of(view)
  remote.retain(part => {
    part.worth_in(end) >= part.worth_in(pause)
      and part.nodes.all(
        node => end.is_live(node) or not survey.sections.around(node).has_sound_consumer()
      )
  })

  if remote.is_empty() { return none }
  search.improved(survey, view, parts.mixed(pause, end, remote))
}

// It may be another district that leaves the network with no pause. This one is then served no
// worse than by the two stages that it would have had.
pub fn layout_without_pause(district: Network) -> Links {
  if not has_manual_switch(district) { return search.best_for(district) }
  survey = Survey.of(district)
  known = if has_safe_pause(district) {
    stages_for(district).end
  } else {
    search.best_unmarked(survey, district)
  }

  without_idle_parts(survey, district, search.best_for_crew(survey, district, known))
}

fn has_manual_switch(district: Network) -> Bool { district.edges.any(edge => edge.needs_crew()) }

fn has_safe_pause(district: Network) -> Bool {
  _ = admission.admit(admission.remote_view(district)) catch _ { return false }
  true
}

// Leaves each part that gains nothing as the crew finds it. That may leave room for someone, so the
// search goes on from there. Each round serves more, or else as much at less cost, so it ends.
fn without_idle_parts(survey: Survey, start: Network, take links: Links) -> Links {
  standing = survey.standing(start)
  loop {
    end = survey.draft(start, links)
    idle = parts.between(standing, end).filter(part => not part.gains(standing, end))
    if idle.is_empty() { return links }
    links = search.improved(survey, start, parts.mixed(end, standing, idle))
  }
}
