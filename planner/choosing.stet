// Chooses a layout for one district, by restoring several drafts and keeping the best.

import ../network { Network }
import ./branches
import ./draft { Draft, Layout }
import ./restoring
import ./shedding
import ./survey { Survey }

// For a district with no manual switch, such as one that the remote stage sees.
pub fn remote_layout(district: Network) -> Layout {
  survey = Survey.of(district)
  best_draft(Draft.standing(survey, district)).layout()
}

// The layout that the district would get if every switch were remote.
pub fn unmarked_layout(survey: Survey, district: Network) -> Layout {
  var unmarked = copy district
  for edit edge in unmarked.edges { edge.is_manual = false }
  best_draft(Draft.standing(survey, unmarked)).layout()
}

// Goes on from `start`, which is the district itself or its pause. Starting from the pause, or
// avoiding manual switches, can lead the search astray, so it also goes on from a layout that's
// known, and serves no less than that.
pub fn crew_layout(survey: Survey, start: Network, known: Layout) -> Layout {
  standing = Draft.standing(survey, start)
  var best = restoring.restored(Draft.of(survey, start, known), :fewest_closes)
  var shed = without_overloads(standing)
  if restoring.restore_sound(edit shed) { best = better(by_sections(shed), best) }
  or_by_branches(best, standing).layout()
}

// A layout that serves more than this one, or else as much at no more cost.
pub fn improved_layout(survey: Survey, start: Network, layout: Layout) -> Layout {
  restoring.restored(Draft.of(survey, start, layout), :fewest_closes).layout()
}

fn best_draft(standing: Draft) -> Draft {
  or_by_branches(by_sections(without_overloads(standing)), standing)
}

fn without_overloads(take draft: Draft) -> Draft {
  shedding.shed_overloads(edit draft)
  draft.settle()
  draft
}

// Restores a section at a time. Neither preference is always the better one, so both are tried.
fn by_sections(take start: Draft) -> Draft {
  better(restoring.restored(start, :fewest_closes), restoring.restored(start, :lightest))
}

// The best so far, unless moving whole branches first does better.
fn or_by_branches(take best: Draft, standing: Draft) -> Draft {
  start = branches.moved_whole(standing) else return best
  better(best, restoring.restored(start, :fewest_closes))
}

// The one that serves more, or else costs less. The first wins a tie.
fn better(take first: Draft, take second: Draft) -> Draft {
  if (second.worth(), -second.cost) > (first.worth(), -first.cost) { second } else { first }
}
