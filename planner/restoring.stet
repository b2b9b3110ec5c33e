// Brings supply to the dead sections, one at a time and the worthiest first.

import ../areas { Span, nowhere }
import ../network { Amount, EdgeId }
import ./displacing { Displacer }
import ./draft { Draft }
import ./needs
import ./one_move { Mover }
import ./reach { Reach }
import ./sections { Exit, SectionId }
import ./transfers { Bottlenecks }

// Which route to try first. The one that's closest to the present layout takes fewer operations,
// and the one that picks up the least load on its way leaves more room for the next section.
pub type Preference = fewest_closes | lightest

// Serving one section can open a way to another that was passed over, so it goes round again until
// a round gains nothing. Returns whether it served any.
pub fn restore(edit draft: Draft, preference: Preference, edit bottlenecks: Bottlenecks) -> Bool {
  var has_gained = false
  while serve_each(edit draft, preference, edit bottlenecks) { has_gained = true }
  has_gained
}

fn serve_each(edit draft: Draft, preference: Preference, edit bottlenecks: Bottlenecks) -> Bool {
  bottlenecks.forget()
  var has_gained = false, reach = Reach.new(), mover = Mover.new(), displacer = Displacer.new()
  for section in needs.wanted(draft) {
    if draft.serves(section) { continue }
    is_served = serve(edit draft, section, preference, edit bottlenecks, edit reach)
      or mover.serve(edit draft, section)
      or displacer.serve(edit draft, section)

    draft.settle()
    if is_served {
      has_gained = true
      reach = Reach.new()
      mover = Mover.new()
      displacer = Displacer.new()
    }
  }

  has_gained
}

// Serves those before anyone else can take their room. Returns whether it served them all.
pub fn restore_sound(edit draft: Draft) -> Bool {
  var bottlenecks = Bottlenecks.new(), reach = Reach.new()
  for section in needs.sound_but_dead(draft) {
    if draft.serves(section) { continue }
    is_served = rejoin(edit draft, section)
      or serve(edit draft, section, :fewest_closes, edit bottlenecks, edit reach)

    if not is_served { return false }
    draft.settle()
  }

  true
}

// Feeds the section by a switch that's closed already, along with all the sound ones that hang from
// it, if there's room. Serving those one at a time would go along a long line once for each.
fn rejoin(edit draft: Draft, section: SectionId) -> Bool {
  (network, sections) = (draft.network, draft.sections)
  exit = sections.all[section].exits.first_where(
    each => network.edges[each.edge].conducts() and draft.is_live(each.outside)
  ) else return false

  draft.connect_if_room(
    exit.link(),
    (edge, next) => network.edges[edge].conducts() and sections.around(next).is_sound,
  )
}

// Feeds a dead section by the best route that has room. Failing that, it takes the best for which
// room can be made. It also makes room if that costs less than a route with a manual switch.
fn serve(
  edit draft: Draft,
  goal: SectionId,
  preference: Preference,
  edit bottlenecks: Bottlenecks,
  edit reach: Reach,
) -> Bool {
  if reach.rules_out(goal) { return false }
  var search = Search.new(draft, goal, preference), crowded = List<Route>()
  while search.next(draft) is some(route) {
    way_in = draft.path(route.exit.outside)
    if way_in.any(node => route.load > bottlenecks.allowance(draft, node, route.origin)) {
      continue
    }

    if draft.needs_crew_for(route.cost) and search.cost_with(edit draft, route) is some(cost) {
      cheaper = crowded.filter(other => other.cost < route.cost)
      if search.feed_crowded(edit draft, cheaper, edit bottlenecks, below: cost) { return true }
    }

    if search.feed_if_room(edit draft, route) { return true }
    crowded.push(route)
  }

  if search.feed_crowded(edit draft, crowded, edit bottlenecks) { return true }
  reach.note_failure(
    draft,
    search.entered_by.size,
    (node, origin) => bottlenecks.allowance(draft, node, origin),
  )
  false
}

// A way from the section that needs supply, through other dead ones, as far as `exit`. The switch
// there would carry `load`, of this `origin`, and `cost` is that of closing the way's switches.
data Route { exit: Exit, load: Amount, origin: Span, cost: Size }

// A search outward from one dead section, which yields the best route to each live switch in turn.
type Search {
  preference: Preference,
  routes: Heap<Route> = Heap(),
  entered_by: Map<SectionId, Exit?> = Map(),
}

fn Search.new(draft: Draft, goal: SectionId, preference: Preference) -> Search {
  var search = Search { preference }
  search.enter(draft, goal, none)
  search
}

fn Search.next(edit self, draft: Draft) -> Route? {
  preference = @preference
  loop {
    route = try @routes.pop((a, b) => is_better(preference, a, b))
    section = draft.sections.of_node[route.exit.outside]
    if draft.serves(section) { return route }
    if not @entered_by.has(section) { @enter(draft, section, route) }
  }
}

// Adds the routes that go on through one more section.
fn Search.enter(edit self, draft: Draft, id: SectionId, so_far: Route?) {
  (preference, section) = (@preference, draft.sections.all[id])
  @entered_by[id] = so_far?.exit
  load = (so_far?.load else 0) + section.load
  origin = (so_far?.origin else nowhere).joined(section.origin)
  for exit in section.exits {
    limit = draft.limits.edges[exit.edge].on(origin)
    if load > limit or @entered_by.has(draft.sections.of_node[exit.outside]) { continue }
    cost = (so_far?.cost else 0) + draft.cost_to_close(exit.edge)
    @routes.push(Route { exit, load, origin, cost }, (a, b) => is_better(preference, a, b))
  }
}

fn is_better(preference: Preference, a: Route, b: Route) -> Bool {
  match preference {
    :fewest_closes => (a.cost, a.load, a.exit.edge) < (b.cost, b.load, b.exit.edge)
    :lightest => (a.load, a.cost, a.exit.edge) < (b.load, b.cost, b.exit.edge)
  }
}

// The switches between the sections on a route that this search has found.
fn Search.switches_on(self, draft: Draft, route: Route) -> Set<EdgeId> {
  var switches = Set<EdgeId>(), node = route.exit.inside
  while @entered_by[draft.sections.of_node[node]] is some(exit) {
    switches.add(exit.edge)
    node = exit.inside
  }

  switches
}

fn Search.feed_if_room(self, edit draft: Draft, route: Route) -> Bool {
  switches = @switches_on(draft, route)
  draft.connect_if_room(route.exit.link(), (edge, _) => switches.has(edge))
}

// What the draft would cost with this route fed, if there's room for it. It changes nothing.
fn Search.cost_with(self, edit draft: Draft, route: Route) -> Size? {
  var cost: Size? = none
  _ = draft.try_out((edit trial) => {
    if @feed_if_room(edit trial, route) { cost = trial.cost }
    false
  })

  cost
}

// Feeds the first of these routes for which room can be made, with the draft's cost kept `below`.
fn Search.feed_crowded(
  self,
  edit draft: Draft,
  routes: [Route],
  edit bottlenecks: Bottlenecks,
  below: Int = Int.max_value(),
) -> Bool {
  for route in routes {
    switches = @switches_on(draft, route)
    fits = draft.try_out((edit trial) => {
      trial.connect(route.exit.link(), (edge, _) => switches.has(edge))
      transfers.make_room(edit trial, edit bottlenecks) and trial.cost < below
    })

    if fits { return true }
  }

  false
}
