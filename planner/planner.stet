// Proposes the operations for a plan. It first looks for a good layout, and then for an order in
// which to reach it. Nothing in this folder is trusted, since replay.stet checks what it proposes.

import ../network { Network, NodeId, Operation }
import ../problem { Problem }
import ../trees { Trees }
import ./draft { Draft }
import ./ordering
import ./restoring { Preference }
import ./sections { Sections }
import ./tidying

pub fn propose(network: Network) -> List<Operation> fails Problem {
  wiring = network.wiring()
  _ = Trees.of(network, wiring)
  sections = Sections.of(network)
  for id: NodeId, node in network.nodes {
    if node.is_working_source() and sections.around(id).is_faulted { fail :cannot_isolate(id) }
  }

  var draft = Draft.new(network, wiring, sections)
  draft.shed_overloads()
  draft.settle()
  ordering.operations_for(best_layout(draft))
}

// Neither preference is always the better one, so both are tried unless the first serves everyone.
fn best_layout(start: Draft) -> Draft {
  first = layout(start, :fewest_closes)
  if restoring.wanted(first).is_empty() { return first }
  second = layout(start, :lightest)
  if (second.worth(), -second.steps) > (first.worth(), -first.steps) { second } else { first }
}

// Tidying moves branches about, which can leave room for a section that was passed over.
fn layout(take draft: Draft, preference: Preference) -> Draft {
  _ = restoring.restore(edit draft, preference)
  while tidying.tidy(edit draft) and restoring.restore(edit draft, preference) {}
  draft
}
