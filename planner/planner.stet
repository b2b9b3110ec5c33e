// Proposes the operations for a plan. It first looks for a good layout for each district, and then
// for an order in which to reach them all. Nothing in this folder is trusted, since replay.stet
// checks what it proposes.
//
// The network has to be well formed, with a switch between each working source and any fault.

import ../admission
import ../network { Network, Operation }
import ./choosing
import ./crew
import ./districts
import ./draft { Draft, Layout }
import ./ordering
import ./survey { Survey }

// For a network with no manual switch.
pub fn propose(network: Network) -> List<Operation> {
  operations_for(network, districts.each_with(network, choosing.remote_layout))
}

// The remote stage and the crew stage, for a network that has a safe pause.
pub fn propose_stages(network: Network) -> (List<Operation>, List<Operation>) {
  var pause = Layout.filled(network.edges, false), end = copy pause
  for district in districts.of(network) {
    layouts = crew.layouts_for(district.network)
    districts.fill_in(edit pause, district, layouts.pause)
    districts.fill_in(edit end, district, layouts.end)
  }

  survey = Survey.of(network)
  paused = Draft.of(survey, network, pause).as_network()
  remote = operations_for(admission.remote_view(network), pause)
  (remote, ordering.operations_for(survey, paused, end))
}

pub fn propose_without_pause(network: Network) -> List<Operation> {
  operations_for(network, districts.each_with(network, crew.layout_without_pause))
}

fn operations_for(network: Network, layout: Layout) -> List<Operation> {
  ordering.operations_for(Survey.of(network), network, layout)
}
