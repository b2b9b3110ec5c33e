// Finds one district's layouts for the pause and for the end.

import ../admission
import ../network { Network }
import ./choosing
import ./districts
import ./draft { Draft, Layout }
import ./parts
import ./survey { Survey }

pub data Stages { pause: Layout, end: Layout }

// The district has to have a safe pause. What the crew would do by remote switches alone is done
// before the pause instead, and then the search goes on for both stages. Each round's pause serves
// more, or else as much with more sound supplies, so it ends.
pub fn stages_for(district: Network) -> Stages {
  view = admission.remote_view(district)
  var pause = districts.each_with(view, choosing.remote_layout)
  if not has_manual_switch(district) { return Stages { pause, end: pause } }
  survey = Survey.of(district)
  var paused = Draft.of(survey, district, pause).as_network()
  var end = choosing.crew_layout(survey, paused, known: choosing.unmarked_layout(survey, district))
  loop {
    end = without_idle_parts(survey, paused, end)
    pause = with_remote_parts(view, Draft.standing(survey, paused), Draft.of(survey, paused, end))
      else return Stages { pause, end }
    paused = Draft.of(survey, district, pause).as_network()
    end = choosing.improved_layout(survey, paused, end)
  }
}

// The pause with each part of the crew stage that it can take over, or none if there's no such
// part.
fn with_remote_parts(view: Network, pause: Draft, end: Draft) -> Layout? {
  var remote = parts.between(pause, end).filter(part => not part.needs_crew(end))
  if remote.is_empty() { return none }

  // The two stages judge sound supply differently, and each has to keep its own.
  survey = Survey.of(view)
  remote.retain(part => {
    part.worth_in(end) >= part.worth_in(pause)
      and part.nodes.all(
        node => end.is_live(node) or not survey.sections.around(node).has_sound_consumer()
      )
  })

  if remote.is_empty() { return none }
  choosing.improved_layout(survey, view, parts.mixed(pause, end, remote))
}

// It may be another district that leaves the network with no pause. This one is then served no
// worse than by the two stages that it would have had.
pub fn layout_without_pause(district: Network) -> Layout {
  if not has_manual_switch(district) { return choosing.remote_layout(district) }
  survey = Survey.of(district)
  known = if has_safe_pause(district) {
    stages_for(district).end
  } else {
    choosing.unmarked_layout(survey, district)
  }

  without_idle_parts(survey, district, choosing.crew_layout(survey, district, known))
}

fn has_manual_switch(district: Network) -> Bool { district.edges.any(edge => edge.needs_crew()) }

fn has_safe_pause(district: Network) -> Bool {
  _ = admission.admit(admission.remote_view(district)) catch _ { return false }
  true
}

// Leaves each part that gains nothing as the crew finds it. That may leave room for someone, so the
// search goes on from there. Each round serves more, or else as much at less cost, so it ends.
fn without_idle_parts(survey: Survey, start: Network, take layout: Layout) -> Layout {
  standing = Draft.standing(survey, start)
  loop {
    end = Draft.of(survey, start, layout)
    idle = parts.between(standing, end).filter(part => not part.gains(standing, end))
    if idle.is_empty() { return layout }
    layout = choosing.improved_layout(survey, start, parts.mixed(end, standing, idle))
  }
}
