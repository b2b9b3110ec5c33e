// Looks for a good layout for one district.

import ../network { Network }
import ./branches
import ./draft { Draft, Links }
import ./one_move
import ./reclaiming
import ./restoring { Preference }
import ./survey { Survey }
import ./tidying
import ./transfers { Bottlenecks }

// For a district with no manual switch.
pub fn best_for(district: Network) -> Links {
  survey = Survey.of(district)
  best_layout(survey.standing(district))
}

// The layout that the district would get if every switch were remote.
pub fn best_unmarked(survey: Survey, district: Network) -> Links {
  var unmarked = copy district
  for edit edge in unmarked.edges { edge.is_manual = false }
  best_layout(survey.standing(unmarked))
}

// Goes on from `start`, which is the district itself or its pause. Starting from the pause, or
// avoiding manual switches, can lead the search astray, so it also goes on from a layout that's
// known, and serves no less than that.
pub fn best_for_crew(survey: Survey, start: Network, known: Links) -> Links {
  standing = survey.standing(start)
  var best = layout(survey.draft(start, known), :fewest_closes)
  var shed = without_overloads(standing)
  if restoring.restore_sound(edit shed) { best = better(by_sections(shed), best) }
  or_by_branches(best, standing).links()
}

// A layout that serves more than this one, or else as much at no more cost.
pub fn improved(survey: Survey, start: Network, links: Links) -> Links {
  layout(survey.draft(start, links), :fewest_closes).links()
}

fn best_layout(standing: Draft) -> Links {
  or_by_branches(by_sections(without_overloads(standing)), standing).links()
}

fn without_overloads(take draft: Draft) -> Draft {
  draft.shed_overloads()
  draft.settle()
  draft
}

// Restores a section at a time. Neither preference is always the better one, so both are tried.
fn by_sections(take start: Draft) -> Draft {
  better(layout(start, :fewest_closes), layout(start, :lightest))
}

// The best so far, unless moving whole branches first does better.
fn or_by_branches(take best: Draft, standing: Draft) -> Draft {
  start = branches.moved_whole(standing) else return best
  better(best, layout(start, :fewest_closes))
}

// The one that serves more, or else costs less. The first wins a tie.
fn better(take first: Draft, take second: Draft) -> Draft {
  if (second.worth(), -second.cost) > (first.worth(), -first.cost) { second } else { first }
}

// Tidying moves branches and feeds junctions, which can open a way to a section that was passed
// over. It only ends once the final layout is found to have no room to give, and none to make.
fn layout(take draft: Draft, preference: Preference) -> Draft {
  var bottlenecks = Bottlenecks.new()
  _ = restoring.restore(edit draft, preference, edit bottlenecks)
  loop {
    tidying.tidy(edit draft)
    has_gained = restoring.restore(edit draft, preference, edit bottlenecks)
      or reclaiming.reclaim(edit draft)
      or one_move.serve_from_afar(edit draft)

    if not has_gained { return draft }
  }
}
