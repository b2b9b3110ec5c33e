// Finds a route with room to a dead section whenever there is one, within a limit. It moves nobody.
// Unlike nearest.stet, it goes a node at a time, and so finds the ways round a thin fixed edge.

import ../areas { Span, nowhere }
import ../network { Amount, EdgeId, NodeId }
import ../trees { Link }
import ./costs
import ./draft { Draft }
import ./reach { Reach }
import ./sections { SectionId }

// How many searches one section may take. It only takes a second if a fixed edge is too thin.
const max_searches = 1000

// The switches on the way to a dead section, starting with the one that has supply.
pub type Route = List<Link>

// What it has found out holds only for as long as no branch is moved or cut off.
pub type Router {
  reach: Reach,
  // The sections that it found no route to, and so tries none through.
  dead_ends: Set<SectionId> = Set(),
}

pub fn Router.new(draft: Draft) -> Router {
  Router { reach: Reach.of(draft, (node, origin) => draft.room_at(node, origin)) }
}

pub fn Router.rules_out(self, section: SectionId) -> Bool { @reach.rules_out(section) }

// Feeds the sections on the route if there's room for them, and returns whether there was.
pub fn Router.feed(edit self, edit draft: Draft, route: Route) -> Bool {
  switches = Set.of(route.map(link => link.edge))
  fits = draft.connect_if_room(route[0], (edge, _) => switches.has(edge))
  draft.settle()
  if not fits { @note_failure(draft, crossed: route.size) }
  fits
}

// The lightest way may get round a thin fixed edge by leaving its section and coming back, which
// would close a loop. A route leaves a section at one node at most, so the search is then repeated
// for two cases: that it's the node where this way left for the second time, and that it isn't.
pub fn Router.find(edit self, draft: Draft, goal: SectionId) -> Route? {
  var cases: List<Set<NodeId>> = [Set()], crossed = 0
  for _ in 0..max_searches {
    barred = cases.pop() else break
    search = Search.run(draft, goal, barred, @dead_ends)
    crossed += search.ways.size
    route = search.route(draft) else continue
    again = second_departure(draft, route) else return route
    others = draft.sections.around(again).nodes.filter(node => node != again)
    cases.push(barred.union(Set.of([again])))
    cases.push(barred.union(Set.of(others)))
  }

  @dead_ends.add(goal)
  @note_failure(draft, crossed)
  none
}

fn Router.note_failure(edit self, draft: Draft, crossed: Size) {
  @reach.note_failure(draft, crossed, (node, origin) => draft.room_at(node, origin))
}

// The first node at which the route leaves a section that it has left before.
fn second_departure(draft: Draft, route: Route) -> NodeId? {
  var left = Set<SectionId>()
  for link in route {
    section = draft.sections.of_node[link.parent]
    if left.has(section) { return link.parent }
    left.add(section)
  }

  none
}

// A way from `node` to the goal. Unless it's there already, it starts with an edge, and goes on by
// the search's way of that number. The sections after this node's draw `load`, of this `origin`,
// and `cost` is that of closing the way's switches.
data Way {
  node: NodeId,
  onward: (EdgeId, Size)? = none,
  load: Amount = 0,
  origin: Span = nowhere,
  cost: Size = 0,
}

fn is_lighter(a: Way, b: Way) -> Bool { (a.load, a.cost, a.node) < (b.load, b.cost, b.node) }

// The ways that a search kept, their origins at each node that it came to, and whether the last one
// starts at a live node that has room for it.
type Search {
  ways: List<Way> = [],
  origins: Map<NodeId, List<Span>> = Map(),
  has_supply: Bool = false,
}

// Goes outward from the goal, a node at a time. No way leaves a section at a barred node.
fn Search.run(
  draft: Draft,
  goal: SectionId,
  barred: Set<NodeId>,
  dead_ends: Set<SectionId>,
) -> Search {
  var search = Search {}, ways = Heap<Way>()
  for node in draft.sections.all[goal].nodes { ways.push(Way { node }, is_lighter) }

  while not search.has_supply and ways.pop(is_lighter) is some(way) {
    if not search.keep(way) { continue }
    if draft.is_live(way.node) {
      search.has_supply = draft.first_without_room(way.node, way.load, way.origin) is none
    } else if not dead_ends.has(draft.sections.of_node[way.node]) {
      for edge in draft.wiring[way.node] {
        if search.extended(draft, edge, barred) is some(longer) { ways.push(longer, is_lighter) }
      }
    }
  }

  search
}

// A way is kept if it's the lightest from its node, or if its load might be a tight part's own
// where that of the lighter ones isn't. Returns whether it was.
fn Search.keep(edit self, way: Way) -> Bool {
  edit origins = @origins.get_or_insert(way.node, [])
  if origins.any(lighter => way.origin.covers(lighter)) { return false }
  origins.push(way.origin)
  @ways.push(way)
  true
}

// The last way that was kept, from the other end of this edge, if it may start there and has room.
fn Search.extended(self, draft: Draft, id: EdgeId, barred: Set<NodeId>) -> Way? {
  (edge, last) = (draft.network.edges[id], @ways.size - 1)
  way = @ways[last]
  link = Link { edge: id, parent: edge.other_end(way.node) }
  crossing = try draft.sections.crossing(draft.network, draft.limits, link, way.origin)
  if way.load > crossing.room or (edge.position is not :fixed and barred.has(link.parent)) {
    return none
  }

  Way {
    node: link.parent,
    onward: (id, last),
    load: way.load + crossing.picks_up,
    origin: draft.limits.widened(way.origin.joined(crossing.origin)),
    cost: way.cost + costs.to_cross(draft.network, id),
  }
}

fn Search.route(self, draft: Draft) -> Route? {
  if not @has_supply { return none }
  var route = List<Link>(), way = @ways[@ways.size - 1]
  while way.onward is some((edge, next)) {
    if draft.network.edges[edge].position is not :fixed {
      route.push(Link { edge, parent: way.node })
    }

    way = @ways[next]
  }

  route
}
