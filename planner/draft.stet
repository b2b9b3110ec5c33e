// A draft is what the planner works on: which nodes are live, by which edge each one is fed, and
// what each carries. It's always a set of trees that stay clear of the faults, but it may be
// overloaded. A layout is what's kept of a draft once it's done.

part journal

import ../areas { Span, nowhere }
import ../network { Amount, EdgeId, Network, NodeId, Position, Wiring }
import ../trees { Link }
import ./costs
import ./limits { Limit, Limits }
import ./sections { Exit, SectionId, Sections, Worth, worth_of }
import ./survey { Survey }

// `load` is what's fed at or through the node, and `origin` is that load's. `limit` is that of its
// link, or of the source itself.
pub data Feed {
  is_live: Bool = false,
  link: Link? = none,
  load: Amount = 0,
  origin: Span = nowhere,
  limit: Limit = Limit.flat(0),
}

fn Feed.excess(self) -> Amount { max(@load - @limit.on(@origin), 0) }

// The load that it carries within its limit.
pub fn Feed.allowed_load(self) -> Amount { @load - @excess() }

pub type Draft {
  pub readonly network: read Network,
  pub readonly wiring: read Wiring,
  pub readonly sections: read Sections,
  pub readonly limits: read Limits,
  pub readonly feeds: SideTable<NodeId, Feed>,
  // The nodes whose load is beyond their limit.
  pub readonly overloaded: Set<NodeId> = Set(),
  // What it costs to operate the switches that aren't where they were at the start.
  pub readonly cost: Size = 0,
  // What each change replaced, oldest first, so that an attempt can be undone.
  journal: List<(NodeId, Feed)> = [],
}

// Whether each edge carries supply. That's all that it takes to make a draft again.
pub type Layout = SideTable<EdgeId, Bool>

// The network as it stands, less the faults and all that's fed through them. `start` is the one
// that was surveyed, or the same with some of its switches moved, and costs are counted from it.
// It has the survey's limits, unless it's given others.
pub fn Draft.standing(survey: Survey, start: Network, limits: read Limits? = none) -> Draft {
  layout = Layout.filled_by(start.edges, edge => edge.conducts())
  fed_along(survey, start, limits else survey.limits, layout)
}

// A layout that has been found already, and so has no overload that a switch could reduce.
pub fn Draft.of(survey: Survey, start: Network, layout: Layout) -> Draft {
  from survey, start

  var draft = fed_along(survey, start, survey.limits, layout)
  draft.accept_overloads()
  draft
}

fn fed_along(survey: Survey, network: Network, limits: Limits, layout: Layout) -> Draft {
  from survey, network, limits

  feeds = SideTable<NodeId, Feed>.filled(network.nodes, Feed {})
  var draft = Draft { network, wiring: survey.wiring, sections: survey.sections, limits, feeds }
  for id: NodeId, node in network.nodes {
    if node.is_working_source() {
      draft.spread(id, Feed { is_live: true, limit: limits.sources[id] }, (edge, _) => layout[edge])
      draft.settle()
    }
  }

  draft
}

pub fn Draft.layout(self) -> Layout {
  var layout = Layout.filled(@network.edges, false)
  for feed in @feeds.items {
    if feed.link is some(link) { layout[link.edge] = true }
  }

  layout
}

// The network with its switches where this draft has them.
pub fn Draft.as_network(self) -> Network {
  var network = copy @network
  for id: EdgeId, edit edge in network.edges { edge.position = @position(id) }
  network
}

pub fn Draft.is_live(self, node: NodeId) -> Bool { @feeds[node].is_live }

pub fn Draft.touches_supply(self, id: EdgeId) -> Bool {
  @is_live(@network.edges[id].from) or @is_live(@network.edges[id].to)
}

// How much more load of this origin a live node's link, or a source, can take. It's below 0 if the
// part would have to come out of its reserve first.
pub fn Draft.room_at(self, node: NodeId, origin: Span) -> Int {
  feed = @feeds[node]
  feed.limit.on(feed.origin.joined(origin)) - feed.allowed_load()
}

pub fn Draft.excess_at(self, node: NodeId) -> Amount { @feeds[node].excess() }

// The origin of all that's fed at or through a live node, apart from the branch under one child.
pub fn Draft.origin_at(self, node: NodeId, without: NodeId? = none) -> Span {
  var origin = @limits.origin_of(node, @network.nodes[node].load())
  for edge in @wiring[node] {
    child = @network.edges[edge].other_end(node)
    if child != without and @hangs_by(child, edge) { origin = origin.joined(@feeds[child].origin) }
  }

  origin
}

pub fn Draft.serves(self, section: SectionId) -> Bool { @is_live(@sections.all[section].nodes[0]) }

pub fn Draft.worth(self) -> Worth {
  all = List.filled_by(@network.nodes.size, at => NodeId(at))
  worth_of(@network, all.filter(node => @is_live(node)))
}

pub fn Draft.hangs_by(self, node: NodeId, edge: EdgeId) -> Bool {
  @feeds[node].link is some(link) and link.edge == edge
}

// Where the switch has to be for this draft. One with no supply at either end is left alone.
pub fn Draft.position(self, id: EdgeId) -> Position {
  edge = @network.edges[id]
  if edge.position is :fixed or not @touches_supply(id) { return edge.position }

  if @hangs_by(edge.from, id) or @hangs_by(edge.to, id) { :closed } else { :open }
}

pub fn Draft.has_moved(self, id: EdgeId) -> Bool { @position(id) != @network.edges[id].position }

// Whether the edge is an open switch that could feed either of its ends from the other.
pub fn Draft.is_spare_tie(self, id: EdgeId) -> Bool {
  edge = @network.edges[id]
  @sections.is_usable[id] and @is_live(edge.from) and @is_live(edge.to) and @position(id) is :open
}

// Whether the exit leads to a live node, by a switch that can carry this load.
pub fn Draft.could_feed(self, exit: Exit, load: Amount, origin: Span) -> Bool {
  @is_live(exit.outside) and load <= @limits.edges[exit.edge].on(origin)
}

// The first node on the way up from a live one that hasn't room for this much more.
pub fn Draft.first_without_room(self, from: NodeId, load: Amount, origin: Span) -> NodeId? {
  try @path(from).first_where(node => load > @room_at(node, origin))
}

// Whether the edge is a switch from a live node to a dead section that has no load.
pub fn Draft.leads_to_unloaded(self, edge: EdgeId, from: NodeId) -> Bool {
  to = @network.edges[edge].other_end(from)
  @sections.is_usable[edge]
    and @is_live(from)
    and not @is_live(to)
    and @sections.around(to).load == 0
}

// Feeds the dead section at the far end of the link, and any others that `should_cross` leads to.
pub fn Draft.connect(edit self, link: Link, should_cross: fn(EdgeId, NodeId) -> Bool) {
  top = @network.edges[link.edge].other_end(link.parent)
  @spread(top, Feed { is_live: true, link, limit: @limits.edges[link.edge] }, should_cross)
  @add_load(link.parent, @feeds[top])
}

// Connects likewise, but undoes that if it leaves an overload. Returns whether there was room.
pub fn Draft.connect_if_room(
  edit self,
  link: Link,
  should_cross: fn(EdgeId, NodeId) -> Bool,
) -> Bool {
  @try_out((edit trial) => {
    trial.connect(link, should_cross)
    trial.overloaded.is_empty()
  })
}

// Feeds the branch under `top` through a tie instead. The tie's parent is outside the branch.
pub fn Draft.transfer(edit self, top: NodeId, tie: Link) {
  moved = @feeds[top]
  @lift(top)

  // The edges between the tie and the old top now carry supply the other way.
  var link = tie, left_behind = 0, turned = List<NodeId>()
  loop {
    node = @network.edges[link.edge].other_end(link.parent)
    (before, limit) = (@feeds[node], @limits.edges[link.edge])
    @set(node, Feed { ..moved, link, load: moved.load - left_behind, limit })
    turned.push(node)
    if node == top { break }
    link = Link { edge: before.link?.edge else panic("the tie isn't under the top"), parent: node }
    left_behind = before.load
  }

  for node in reverse turned { @narrow_origin(node) }
  @add_load(tie.parent, moved)
}

// Opens the switch that feeds `top`.
pub fn Draft.disconnect(edit self, top: NodeId) {
  @lift(top)
  for node in @branch(top) { @set(node, Feed {}) }
}

// A live node and all those that are fed through it, each after its parent.
pub fn Draft.branch(self, top: NodeId) -> List<NodeId> {
  var nodes: List<NodeId> = [top], next = 0
  while next < nodes.size {
    node = nodes[next]
    for edge in @wiring[node] {
      child = @network.edges[edge].other_end(node)
      if child != node and @hangs_by(child, edge) { nodes.push(child) }
    }

    next += 1
  }

  nodes
}

pub fn Draft.feeds_a_consumer(self, top: NodeId) -> Bool {
  @feeds[top].load > 0 or @branch(top).any(node => @network.nodes[node].role is :consumer(_, _))
}

// A live node and those above it, up to its source.
pub fn Draft.path(self, from: NodeId) -> List<NodeId> {
  var nodes: List<NodeId> = [from], node = from
  while @feeds[node].link is some(link) {
    node = link.parent
    nodes.push(node)
  }

  nodes
}

// Whether the node is fed by a switch, and so is the top of a branch that can be moved or shed.
pub fn Draft.is_behind_switch(self, node: NodeId) -> Bool {
  @feeds[node].link is some(link) and @network.edges[link.edge].position is not :fixed
}

// No switch can help a source's own section. Its load becomes its limit, so that it can't grow.
pub fn Draft.accept_overloads(edit self) {
  for node in @overloaded.keys() {
    @set(node, Feed { ..@feeds[node], limit: Limit.flat(@feeds[node].load) })
  }
}

// Adds a branch's load to a node, and to all those between it and its source.
fn Draft.add_load(edit self, from: NodeId, branch: Feed) {
  var node = from
  loop {
    @set_load(node, @feeds[node].load + branch.load, @feeds[node].origin.joined(branch.origin))
    node = @feeds[node].link?.parent else return
  }
}

// Takes the load of the branch under `top` off all the nodes above it.
fn Draft.lift(edit self, top: NodeId) {
  load = @feeds[top].load
  var node = @feeds[top].link?.parent else panic("a source can't be moved or cut off")
  loop {
    @set_load(node, @feeds[node].load - load, @feeds[node].origin)
    @narrow_origin(node, without: top)
    node = @feeds[node].link?.parent else return
  }
}

// Works out a node's origin again, after it has lost some load. An origin of one number can only
// go with the last of the load, which spares a look at each child when no part is tight.
fn Draft.narrow_origin(edit self, node: NodeId, without: NodeId? = none) {
  feed = @feeds[node]
  if feed.load > 0 and feed.origin.first == feed.origin.last { return }
  origin = if feed.load == 0 { nowhere } else { @origin_at(node, without) }
  if origin != feed.origin { @set_load(node, feed.load, origin) }
}

// Gives `top` its feed, and spreads the supply from there along fixed edges, and through each
// healthy switch to a dead node that `should_cross` accepts.
fn Draft.spread(edit self, top: NodeId, top_feed: Feed, should_cross: fn(EdgeId, NodeId) -> Bool) {
  var reached = List<NodeId>(), waiting = Deque<(NodeId, Feed)>()
  waiting.push_back((top, top_feed))
  while waiting.pop_front() is some((node, feed)) {
    if @is_live(node) { continue }
    load = @network.nodes[node].load()
    @set(node, Feed { ..feed, load, origin: @limits.origin_of(node, load) })
    reached.push(node)
    for id in @wiring[node] {
      edge = @network.edges[id]
      child = edge.other_end(node)
      if @is_live(child) { continue }
      link = Link { edge: id, parent: node }
      next = (child, Feed { is_live: true, link, limit: @limits.edges[id] })

      // A section is finished before any switch is crossed, or it could be entered twice.
      if edge.position is :fixed {
        waiting.push_front(next)
      } else if @sections.is_usable[id] and should_cross(id, child) {
        waiting.push_back(next)
      }
    }
  }

  for node in reverse reached {
    if node != top and @feeds[node].link is some(link) {
      (parent, child) = (@feeds[link.parent], @feeds[node])
      @set_load(link.parent, parent.load + child.load, parent.origin.joined(child.origin))
    }
  }
}
