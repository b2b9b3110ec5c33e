// Proposes the operations for a plan. It first looks for a good layout, and then for an order in
// which to reach it. Nothing in this folder is trusted, since replay.stet checks what it proposes.

import ../network { Network, Operation, Wiring }
import ./draft { Draft }
import ./ordering
import ./restoring { Preference }
import ./sections { Sections }
import ./tidying

// The network has to be well formed, with a switch between each working source and any fault.
pub fn propose(network: Network, wiring: Wiring) -> List<Operation> {
  sections = Sections.of(network)
  var draft = Draft.new(network, wiring, sections)
  draft.shed_overloads()
  draft.settle()
  ordering.operations_for(best_layout(draft))
}

// Neither preference is always the better one, so both are tried unless the first serves everyone.
fn best_layout(start: Draft) -> Draft {
  first = layout(start, :fewest_closes)
  if restoring.wanted(first).is_empty() { return first }
  second = layout(start, :lightest)
  if (second.worth(), -second.steps) > (first.worth(), -first.steps) { second } else { first }
}

// Tidying moves branches about, which can leave room for a section that was passed over.
fn layout(take draft: Draft, preference: Preference) -> Draft {
  _ = restoring.restore(edit draft, preference)
  while tidying.tidy(edit draft) and restoring.restore(edit draft, preference) {}
  draft
}
