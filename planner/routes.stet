// Finds a route with room to a dead section whenever there is one, within a limit. It moves nobody.
// The search in restoring.stet is no substitute, since it tries just one way into each section,
// whether or not the fixed edges there can carry the load.

import ../areas { anywhere, nowhere }
import ../network { Amount, EdgeId, NodeId }
import ../trees { Link }
import ./draft { Draft }
import ./reach { Reach }
import ./sections { SectionId }

// How many searches one section may take. It only takes a second if a fixed edge is too thin.
const max_searches = 1000

// The switches on the way to a dead section, starting with the one that has supply.
pub type Route = List<Link>

// What it has found out holds only for as long as no branch is moved or cut off.
pub type Router {
  reach: Reach,
  // The sections that it found no route to, and so tries none through.
  dead_ends: Set<SectionId> = Set(),
}

pub fn Router.new(draft: Draft) -> Router {
  Router { reach: Reach.of(draft, node => draft.room_at(node, nowhere)) }
}

pub fn Router.rules_out(self, section: SectionId) -> Bool { @reach.rules_out(section) }

// Feeds the sections on the route if there's room for them, and returns whether there was.
pub fn Router.feed(edit self, edit draft: Draft, route: Route) -> Bool {
  switches = Set.of(route.map(link => link.edge))
  fits = draft.try_out((edit trial) => {
    trial.connect(route[0], (edge, _) => switches.has(edge))
    trial.overloaded.is_empty()
  })

  draft.settle()
  if not fits { @note_failure(draft, crossed: route.size) }
  fits
}

// The lightest way may get round a thin fixed edge by leaving its section and coming back, which
// would close a loop. A route leaves a section at one node at most, so the search is then repeated
// for two cases: that it's the node where this way left for the second time, and that it isn't.
pub fn Router.find(edit self, draft: Draft, goal: SectionId) -> Route? {
  var cases: List<Set<NodeId>> = [Set()], crossed = 0
  for _ in 0..max_searches {
    barred = cases.pop() else break
    search = Search.run(draft, goal, barred, @dead_ends)
    crossed += search.lightest.size
    route = search.route(draft) else continue
    again = second_departure(draft, route) else return route
    others = draft.sections.around(again).nodes.filter(node => node != again)
    cases.push(barred.union(Set.of([again])))
    cases.push(barred.union(Set.of(others)))
  }

  @dead_ends.add(goal)
  @note_failure(draft, crossed)
  none
}

fn Router.note_failure(edit self, draft: Draft, crossed: Size) {
  @reach.note_failure(draft, crossed, node => draft.room_at(node, nowhere))
}

// The first node at which the route leaves a section that it has left before.
fn second_departure(draft: Draft, route: Route) -> NodeId? {
  var left = Set<SectionId>()
  for link in route {
    section = draft.sections.of_node[link.parent]
    if left.has(section) { return link.parent }
    left.add(section)
  }

  none
}

// A way from `node` to the goal, which starts with `edge` unless it's there already. The sections
// after this node's draw `load`, and `cost` is that of closing the way's switches.
data Way { node: NodeId, edge: EdgeId? = none, load: Amount = 0, cost: Size = 0 }

fn is_lighter(a: Way, b: Way) -> Bool { (a.load, a.cost, a.node) < (b.load, b.cost, b.node) }

// The lightest way from each node that a search came to, and the live one that had room for it.
type Search { lightest: Map<NodeId, Way> = Map(), supply: NodeId? = none }

// Goes outward from the goal, a node at a time. No way leaves a section at a barred node.
fn Search.run(
  draft: Draft,
  goal: SectionId,
  barred: Set<NodeId>,
  dead_ends: Set<SectionId>,
) -> Search {
  var search = Search {}, ways = Heap<Way>()
  for node in draft.sections.all[goal].nodes { ways.push(Way { node }, is_lighter) }

  while search.supply is none and ways.pop(is_lighter) is some(way) {
    if search.lightest.has(way.node) { continue }
    search.lightest[way.node] = way
    if draft.is_live(way.node) {
      if draft.first_without_room(
        way.node,
        way.load,
        if way.load == 0 { nowhere } else { anywhere },
      ) is none {
        search.supply = way.node
      }
    } else if not dead_ends.has(draft.sections.of_node[way.node]) {
      for edge in draft.wiring[way.node] {
        if extended(draft, way, edge, barred) is some(longer) { ways.push(longer, is_lighter) }
      }
    }
  }

  search
}

// The way that starts at the other end of this edge, if it may and there's room.
fn extended(draft: Draft, way: Way, id: EdgeId, barred: Set<NodeId>) -> Way? {
  edge = draft.network.edges[id]
  parent = edge.other_end(way.node)
  crossing = try draft.sections.crossing(draft.network, draft.limits, Link { edge: id, parent })
  if way.load > crossing.room or (edge.position is not :fixed and barred.has(parent)) {
    return none
  }

  cost = way.cost + draft.cost_to_close(id)
  Way { node: parent, edge: id, load: way.load + crossing.picks_up, cost }
}

fn Search.route(self, draft: Draft) -> Route? {
  var route = List<Link>(), parent = try @supply
  while @lightest[parent].edge is some(id) {
    edge = draft.network.edges[id]
    if edge.position is not :fixed { route.push(Link { edge: id, parent }) }
    parent = edge.other_end(parent)
  }

  route
}
