// Serves a dead section from the nearest supply, through other dead sections, and moves branches to
// make room if it has to. It's quick, and can miss a way in: it enters each section by just one
// switch, whether or not the fixed edges there can carry the load, and its moves have limits.

import ../areas { Span, nowhere }
import ../network { Amount, EdgeId }
import ./costs
import ./draft { Draft }
import ./reach { Reach }
import ./sections { Exit, SectionId }
import ./transfers { Bottlenecks }

// Which approach to try first. The one that's closest to the present draft takes fewer operations,
// and the one that picks up the least load on its way leaves more room for the next section.
pub type Preference = fewest_closes | lightest

// Feeds a dead section by the best approach that has room, or else the best for which room can be
// made. It also makes room if that costs less than an approach with a manual switch.
pub fn serve(
  edit draft: Draft,
  goal: SectionId,
  preference: Preference,
  edit bottlenecks: Bottlenecks,
  edit reach: Reach,
) -> Bool {
  if reach.rules_out(goal) { return false }
  var frontier = Frontier.new(draft, goal, preference), crowded = List<Approach>()
  while frontier.next(draft) is some(approach) {
    way_in = draft.path(approach.exit.outside)
    if way_in.any(node => approach.load > bottlenecks.allowance(draft, node, approach.origin)) {
      continue
    }

    if costs.needs_crew(draft.network, approach.cost)
        and frontier.cost_with(edit draft, approach) is some(cost) {
      cheaper = crowded.filter(other => other.cost < approach.cost)
      if frontier.feed_crowded(edit draft, cheaper, edit bottlenecks, below: cost) { return true }
    }

    if frontier.feed_if_room(edit draft, approach) { return true }
    crowded.push(approach)
  }

  if frontier.feed_crowded(edit draft, crowded, edit bottlenecks) { return true }
  reach.note_failure(
    draft,
    frontier.entered_by.size,
    (node, origin) => bottlenecks.allowance(draft, node, origin),
  )
  false
}

// A way from the section that needs supply, through other dead ones, as far as `exit`. The switch
// there would carry `load`, of this `origin`, and `cost` is that of closing the way's switches.
data Approach { exit: Exit, load: Amount, origin: Span, cost: Size }

// Spreads outward from one dead section, and yields the best approach by each live switch in turn.
type Frontier {
  preference: Preference,
  approaches: Heap<Approach> = Heap(),
  entered_by: Map<SectionId, Exit?> = Map(),
}

fn Frontier.new(draft: Draft, goal: SectionId, preference: Preference) -> Frontier {
  var frontier = Frontier { preference }
  frontier.enter(draft, goal, none)
  frontier
}

fn Frontier.next(edit self, draft: Draft) -> Approach? {
  preference = @preference
  loop {
    approach = try @approaches.pop((a, b) => is_better(preference, a, b))
    section = draft.sections.of_node[approach.exit.outside]
    if draft.serves(section) { return approach }
    if not @entered_by.has(section) { @enter(draft, section, approach) }
  }
}

// Adds the approaches that go on through one more section.
fn Frontier.enter(edit self, draft: Draft, id: SectionId, so_far: Approach?) {
  (preference, section) = (@preference, draft.sections.all[id])
  @entered_by[id] = so_far?.exit
  load = (so_far?.load else 0) + section.load
  origin = (so_far?.origin else nowhere).joined(section.origin)
  for exit in section.exits {
    limit = draft.limits.edges[exit.edge].on(origin)
    if load > limit or @entered_by.has(draft.sections.of_node[exit.outside]) { continue }
    cost = (so_far?.cost else 0) + costs.to_cross(draft.network, exit.edge)
    @approaches.push(Approach { exit, load, origin, cost }, (a, b) => is_better(preference, a, b))
  }
}

fn is_better(preference: Preference, a: Approach, b: Approach) -> Bool {
  match preference {
    :fewest_closes => (a.cost, a.load, a.exit.edge) < (b.cost, b.load, b.exit.edge)
    :lightest => (a.load, a.cost, a.exit.edge) < (b.load, b.cost, b.exit.edge)
  }
}

// The switches between the sections on an approach that this has yielded.
fn Frontier.switches_on(self, draft: Draft, approach: Approach) -> Set<EdgeId> {
  var switches = Set<EdgeId>(), node = approach.exit.inside
  while @entered_by[draft.sections.of_node[node]] is some(exit) {
    switches.add(exit.edge)
    node = exit.inside
  }

  switches
}

fn Frontier.feed_if_room(self, edit draft: Draft, approach: Approach) -> Bool {
  switches = @switches_on(draft, approach)
  draft.connect_if_room(approach.exit.link(), (edge, _) => switches.has(edge))
}

// What the draft would cost with this approach fed, if there's room for it. It changes nothing.
fn Frontier.cost_with(self, edit draft: Draft, approach: Approach) -> Size? {
  var cost: Size? = none
  _ = draft.try_out((edit trial) => {
    if @feed_if_room(edit trial, approach) { cost = trial.cost }
    false
  })

  cost
}

// Feeds the first of these approaches for which room can be made, with the draft's cost kept
// `below`.
fn Frontier.feed_crowded(
  self,
  edit draft: Draft,
  approaches: [Approach],
  edit bottlenecks: Bottlenecks,
  below: Int = Int.max_value(),
) -> Bool {
  for approach in approaches {
    switches = @switches_on(draft, approach)
    fits = draft.try_out((edit trial) => {
      trial.connect(approach.exit.link(), (edge, _) => switches.has(edge))
      transfers.make_room(edit trial, edit bottlenecks) and trial.cost < below
    })

    if fits { return true }
  }

  false
}
