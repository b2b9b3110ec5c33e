// Proposes the operations for a plan. It first looks for a good layout, and then for an order in
// which to reach it. Nothing in this folder is trusted, since replay.stet checks what it proposes.

import ../network { Network, Operation, Wiring }
import ./branches
import ./draft { Draft }
import ./limits { Limits }
import ./ordering
import ./reclaiming
import ./restoring { Preference }
import ./sections { Sections }
import ./tidying
import ./transfers { Bottlenecks }

// The network has to be well formed, with a switch between each working source and any fault.
pub fn propose(network: Network, wiring: Wiring) -> List<Operation> {
  proved require network.is_wired_by(wiring)

  limits = Limits.of(network, wiring)
  sections = Sections.of(network, wiring, limits)
  ordering.operations_for(best_layout(Draft.new(network, wiring, sections, limits)))
}

// Goes on from `start`, which is the network itself or its pause. Sound supply and new load are
// judged from the network. Starting from the pause, or avoiding manual switches, can lead the
// search astray, so it also goes on from the layout that it finds with every switch remote.
pub fn propose_for_crew(network: Network, wiring: Wiring, start: Network) -> List<Operation> {
  proved require network.is_wired_by(wiring)

  limits = Limits.of(network, wiring)
  sections = Sections.of(network, wiring, limits)
  var unmarked = copy network
  for edit edge in unmarked.edges { edge.is_manual = false }

  all_remote = best_layout(Draft.new(unmarked, wiring, sections, limits))
  standing = Draft.new(start, wiring, sections, limits)
  var best = layout(standing.changed_to(all_remote), :fewest_closes)
  var shed = without_overloads(standing)
  if restoring.restore_sound(edit shed) { best = better(by_sections(shed), best) }
  ordering.operations_for(or_by_branches(best, standing))
}

fn best_layout(standing: Draft) -> Draft {
  or_by_branches(by_sections(without_overloads(standing)), standing)
}

fn without_overloads(take draft: Draft) -> Draft {
  draft.shed_overloads()
  draft.settle()
  draft
}

// Restores a section at a time. Neither preference is always the better one, so both are tried
// unless the first serves everyone.
fn by_sections(take start: Draft) -> Draft {
  first = layout(start, :fewest_closes)
  if restoring.wanted(first).is_empty() { return first }
  better(first, layout(start, :lightest))
}

// The best so far, unless moving whole branches first does better.
fn or_by_branches(take best: Draft, standing: Draft) -> Draft {
  start = branches.moved_whole(standing) else return best
  better(best, layout(start, :fewest_closes))
}

// The one that serves more, or else costs less. The first wins a tie.
fn better(take first: Draft, take second: Draft) -> Draft {
  if (second.worth(), -second.cost) > (first.worth(), -first.cost) { second } else { first }
}

// Tidying moves branches and feeds junctions, which can open a way to a section that was passed
// over. It only ends once the final layout is found to have no room to give, and none to make.
fn layout(take draft: Draft, preference: Preference) -> Draft {
  var bottlenecks = Bottlenecks.new()
  _ = restoring.restore(edit draft, preference, edit bottlenecks)
  loop {
    tidying.tidy(edit draft)
    has_gained = restoring.restore(edit draft, preference, edit bottlenecks)
      or reclaiming.reclaim(edit draft)
      or restoring.restore_from_afar(edit draft)

    if not has_gained { return draft }
  }
}
