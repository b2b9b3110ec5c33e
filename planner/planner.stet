// Proposes the operations for a plan. It first looks for a good layout for each district, and then
// for an order in which to reach them all. Nothing in this folder is trusted, since replay.stet
// checks what it proposes.
//
// The network has to be well formed, with a switch between each working source and any fault.

import ../admission
import ../network { Network, Operation }
import ./districts
import ./draft { Links }
import ./ordering
import ./search
import ./survey { Survey }

// For a network with no manual switch.
pub fn propose(network: Network) -> List<Operation> {
  operations_for(network, districts.each_with(network, remote_layout))
}

// The remote stage and the crew stage, for a network that has a safe pause.
pub fn propose_stages(network: Network) -> (List<Operation>, List<Operation>) {
  var pause = Links.filled(network.edges, false), end = copy pause
  for district in districts.of(network) {
    stages = stages_for(district.network)
    districts.fill_in(edit pause, district, stages.pause)
    districts.fill_in(edit end, district, stages.end)
  }

  survey = Survey.of(network)
  paused = survey.draft(network, pause).as_network()
  remote = operations_for(admission.remote_view(network), pause)
  (remote, ordering.operations_for(survey.draft(paused, end)))
}

pub fn propose_without_pause(network: Network) -> List<Operation> {
  operations_for(network, districts.each_with(network, layout_without_pause))
}

fn operations_for(network: Network, links: Links) -> List<Operation> {
  survey = Survey.of(network)
  ordering.operations_for(survey.draft(network, links))
}

fn remote_layout(district: Network) -> Links {
  survey = Survey.of(district)
  search.best_layout(survey.standing(district))
}

// The layout that the district would get if every switch were remote.
fn unmarked_layout(survey: Survey, district: Network) -> Links {
  var unmarked = copy district
  for edit edge in unmarked.edges { edge.is_manual = false }
  search.best_layout(survey.standing(unmarked))
}

data Stages { pause: Links, end: Links }

fn stages_for(district: Network) -> Stages {
  pause = districts.each_with(admission.remote_view(district), remote_layout)
  if not district.edges.any(edge => edge.needs_crew()) { return Stages { pause, end: pause } }
  survey = Survey.of(district)
  paused = survey.draft(district, pause).as_network()
  end = search.best_for_crew(survey, paused, [unmarked_layout(survey, district)])
  Stages { pause, end }
}

// It may be another district that leaves the network with no pause. This one is then served no
// worse than by the two stages that it would have had.
fn layout_without_pause(district: Network) -> Links {
  if not district.edges.any(edge => edge.needs_crew()) { return remote_layout(district) }
  survey = Survey.of(district)
  var known: List<Links> = [unmarked_layout(survey, district)]
  if has_safe_pause(district) { known.push(stages_for(district).end) }
  search.best_for_crew(survey, district, known)
}

fn has_safe_pause(district: Network) -> Bool {
  _ = admission.admit(admission.remote_view(district)) catch _ { return false }
  true
}
