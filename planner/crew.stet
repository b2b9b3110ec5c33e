// Finds one district's layouts for the pause and for the end.

import ../admission
import ../network { Network }
import ./choosing
import ./districts
import ./draft { Draft, Layout }
import ./jobs
import ./survey { Survey }

pub data Layouts { pause: Layout, end: Layout }

// The district has to have a safe pause. What the crew would do by remote switches alone is done
// before the pause instead, and then the search goes on for both stages. Each round's pause serves
// more, or else as much with more sound supplies, so it ends.
pub fn layouts_for(district: Network) -> Layouts {
  view = admission.remote_view(district)
  var pause = districts.each_with(view, choosing.remote_layout)
  if not has_manual_switch(district) { return Layouts { pause, end: pause } }
  survey = Survey.of(district)
  var paused = Draft.of(survey, district, pause).as_network()
  var end = choosing.crew_layout(survey, paused, known: choosing.unmarked_layout(survey, district))
  loop {
    end = without_idle_jobs(survey, paused, end)
    pause = with_remote_jobs(view, Draft.standing(survey, paused), Draft.of(survey, paused, end))
      else return Layouts { pause, end }
    paused = Draft.of(survey, district, pause).as_network()
    end = choosing.improved_layout(survey, paused, end)
  }
}

// The pause with each of the crew's jobs that it can take over, or none if there's no such job.
fn with_remote_jobs(view: Network, pause: Draft, end: Draft) -> Layout? {
  var remote = jobs.between(pause, end).filter(job => not job.needs_crew(end))
  if remote.is_empty() { return none }

  // The two stages judge sound supply differently, and each has to keep its own.
  survey = Survey.of(view)
  remote.retain(job => {
    job.worth_in(end) >= job.worth_in(pause)
      and job.nodes.all(
        node => end.is_live(node) or not survey.sections.around(node).has_sound_consumer()
      )
  })

  if remote.is_empty() { return none }
  choosing.improved_layout(survey, view, jobs.mixed(pause, end, remote))
}

// It may be another district that leaves the network with no pause. This one is then served no
// worse than by the two stages that it would have had.
pub fn layout_without_pause(district: Network) -> Layout {
  if not has_manual_switch(district) { return choosing.remote_layout(district) }
  survey = Survey.of(district)
  known = if has_safe_pause(district) {
    layouts_for(district).end
  } else {
    choosing.unmarked_layout(survey, district)
  }

  without_idle_jobs(survey, district, choosing.crew_layout(survey, district, known))
}

fn has_manual_switch(district: Network) -> Bool { district.edges.any(edge => edge.needs_crew()) }

fn has_safe_pause(district: Network) -> Bool {
  _ = admission.admit(admission.remote_view(district)) catch _ { return false }
  true
}

// Leaves each job that gains nothing as the crew finds it. That may leave room for someone, so the
// search goes on from there. Each round serves more, or else as much at less cost, so it ends.
fn without_idle_jobs(survey: Survey, start: Network, take layout: Layout) -> Layout {
  standing = Draft.standing(survey, start)
  loop {
    end = Draft.of(survey, start, layout)
    idle = jobs.between(standing, end).filter(job => not job.gains(standing, end))
    if idle.is_empty() { return layout }
    layout = choosing.improved_layout(survey, start, jobs.mixed(end, standing, idle))
  }
}
