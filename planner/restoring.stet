// Brings supply to the dead sections, one at a time and the worthiest first.

import ../network { Amount, EdgeId }
import ../trees { Link }
import ./draft { Draft }
import ./sections { Exit, SectionId }
import ./transfers

pub fn restore(edit draft: Draft) {
  for section in wanted(draft) {
    if not draft.serves(section) { _ = serve(edit draft, section) }
    draft.settle()
  }
}

// The dead sections that have consumers and no fault, the worthiest first.
fn wanted(draft: Draft) -> List<SectionId> {
  var found = List<SectionId>()
  for id: SectionId, section in draft.sections.all {
    if not (section.is_faulted or section.worth.is_empty() or draft.serves(id)) { found.push(id) }
  }

  found.sort_with((a, b) => draft.sections.all[a].worth > draft.sections.all[b].worth)
  found
}

// A way from the section that needs supply, through other dead ones, as far as `exit`. The switch
// there would carry `load`, and `closes` of the way's switches are open at the start.
data Route { exit: Exit, load: Amount, closes: Size }

fn is_better(a: Route, b: Route) -> Bool {
  (a.closes, a.load, a.exit.edge) < (b.closes, b.load, b.exit.edge)
}

// Searches outward from a dead section, and feeds it by the best route that has room. Failing that,
// it takes the best for which room can be made.
fn serve(edit draft: Draft, goal: SectionId) -> Bool {
  var routes = Heap<Route>(), entered_by = Map<SectionId, Exit?>(), crowded = List<Exit>()
  entered_by[goal] = none
  extend(edit routes, draft, goal, load: 0, closes: 0)
  while routes.pop(is_better) is some(route) {
    next = draft.sections.of_node[route.exit.outside]
    if draft.serves(next) {
      fits = draft.try_out((edit trial) => {
        feed_along(edit trial, route.exit, entered_by)
        trial.overloaded.is_empty()
      })

      if fits { return true }
      crowded.push(route.exit)
    } else if not entered_by.has(next) {
      entered_by[next] = route.exit
      extend(edit routes, draft, next, route.load, route.closes)
    }
  }

  for exit in crowded {
    fits = draft.try_out((edit trial) => {
      feed_along(edit trial, exit, entered_by)
      transfers.make_room(edit trial)
    })

    if fits { return true }
  }

  false
}

// Adds the routes that go on through one more section.
fn extend(edit routes: Heap<Route>, draft: Draft, through: SectionId, load: Amount, closes: Size) {
  section = draft.sections.all[through]
  for exit in section.exits {
    edge = draft.network.edges[exit.edge]
    route = Route { exit, load: load + section.load, closes: closes + Int(not edge.conducts()) }
    if route.load <= edge.capacity { routes.push(route, is_better) }
  }
}

// Feeds the route that ends at `last`.
fn feed_along(edit draft: Draft, last: Exit, entered_by: Map<SectionId, Exit?>) {
  var switches = Set<EdgeId>(), node = last.inside
  while entered_by[draft.sections.of_node[node]] is some(exit) {
    switches.add(exit.edge)
    node = exit.inside
  }

  draft.connect(Link { edge: last.edge, parent: last.outside }, (edge, _) => switches.has(edge))
}
