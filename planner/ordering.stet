// Puts the operations that lead to a layout in a safe order, which keeps interruptions short.
//
// The faults are isolated and load is shed first. What's left to do is a number of moves, each of
// which lifts a piece of the network off its old feed, and closes the switch to its new one.

import ../areas { anywhere }
import ../network { EdgeId, Network, NodeId, Operation }
import ../trees { Link }
import ./draft { Draft, Layout }
import ./limits { Limits }
import ./sections { Worth, worth_of }
import ./survey { Survey }

// `nodes` are joined by edges that stay closed throughout, and end up being fed by `link`. `opens`
// are the switches around them that have to open.
data Move { link: Link, nodes: List<NodeId>, opens: List<EdgeId>, worth: Worth }

type Sequence {
  // The network after the operations so far.
  now: Draft,
  // The switches that have yet to open.
  to_open: Set<EdgeId> = Set(),
  // Whether the node has yet to get its final feed.
  is_waiting: SideTable<NodeId, Bool>,
  operations: List<Operation> = [],
}

pub fn operations_for(survey: Survey, network: Network, layout: Layout) -> List<Operation> {
  goal = Draft.of(survey, network, layout)
  capacities = Limits.of_capacities(network)
  now = Draft.standing(survey, network, limits: capacities)
  var sequence = Sequence { now, is_waiting: SideTable.filled(network.nodes, false) }
  var cuts = List<EdgeId>(), moves = List<Move>()
  for id: EdgeId, edge in network.edges {
    if is_opened(goal, id) {
      sequence.to_open.add(id)
      if edge.is_faulted or not goal.is_live(edge.from) or not goal.is_live(edge.to) {
        cuts.push(id)
      }
    } else if goal.position(id) != edge.position {
      moves.push(move_by(goal, id))
    }
  }

  // A switch that's feeding a fault comes before one that sheds load, or guards a dead fault.
  for id: EdgeId, edge in network.edges {
    if edge.position is :closed and not survey.sections.is_usable[id] { sequence.stop_feeding(id) }
  }

  for id in cuts { sequence.open(id) }

  urgencies = urgencies_of(goal, moves)
  moves.sort_with((a, b) => urgencies[a.link.edge] > urgencies[b.link.edge])
  for move in moves {
    for node in move.nodes { sequence.is_waiting[node] = true }
  }

  while not moves.is_empty() { sequence.make(moves.remove(sequence.choose(moves))) }
  sequence.operations
}

fn is_opened(goal: Draft, id: EdgeId) -> Bool {
  goal.network.edges[id].conducts() and goal.position(id) is :open
}

fn move_by(goal: Draft, tie: EdgeId) -> Move {
  edge = goal.network.edges[tie]
  top = if goal.hangs_by(edge.from, tie) { edge.from } else { edge.to }
  var nodes: List<NodeId> = [top], opens = List<EdgeId>(), next = 0
  while next < nodes.size {
    node = nodes[next]
    for id in goal.wiring[node] {
      child = goal.network.edges[id].other_end(node)
      if is_opened(goal, id) { opens.push(id) }
      if goal.network.edges[id].conducts() and goal.hangs_by(child, id) { nodes.push(child) }
    }

    next += 1
  }

  Move {
    link: Link { edge: tie, parent: edge.other_end(top) },
    opens,
    worth: worth_of(goal.network, nodes),
    nodes,
  }
}

// For each move's switch, the worth of the best piece that can't be fed until it has closed.
fn urgencies_of(goal: Draft, moves: [Move]) -> Map<EdgeId, Worth> {
  var urgencies = Map.of(moves, move => (move.link.edge, move.worth))
  for move in moves {
    for node in goal.path(move.link.parent) {
      link = goal.feeds[node].link else continue
      edit urgency = urgencies.get(link.edge) else continue
      if move.worth > urgency { urgency = move.worth }
    }
  }

  urgencies
}

// Cuts the supply to a closed switch that leads to a fault. If the branch that it's on is shed, it
// stays closed, and a switch further up opens instead.
fn Sequence.stop_feeding(edit self, id: EdgeId) {
  edge = @now.network.edges[id]
  near = [edge.from, edge.to].first_where(end => @now.is_live(end)) else return
  way_up = [id] + @now.path(near).filter_map(node => @now.feeds[node].link?.edge)
  @open(
    way_up.first_where(each => @to_open.has(each)) else panic("the final layout feeds no fault")
  )
}

// The first move that cuts off nobody else, or failing that the first that can be made at all.
fn Sequence.choose(self, moves: [Move]) -> Size {
  moves.find_where(move => @is_ready(move) and @spares_others(move))
    else moves.find_where(move => @is_ready(move))
    else panic("the waiting piece that's nearest its source is always ready")
}

fn Sequence.is_ready(self, move: Move) -> Bool { not @is_waiting[move.link.parent] }

fn Sequence.spares_others(self, move: Move) -> Bool {
  var lifted: NodeId? = none
  for id in move.opens {
    top = @fed_by(id) else continue
    if move.nodes.has(top) { lifted = top } else if @now.feeds_a_consumer(top) { return false }
  }

  // Where the new path joins the old one, the piece's load is already counted.
  old_path = Set.of(if lifted is some(top) { @now.path(top) } else { [] })
  load = move.nodes.sum(node => @now.network.nodes[node].load())
  load == 0 or @now.path(move.link.parent).all(node => {
    if old_path.has(node) {
      @now.excess_at(node) == 0
    } else {
      load <= @now.room_at(node, anywhere)
    }
  })
}

fn Sequence.make(edit self, move: Move) {
  (network, nodes) = (@now.network, Set.of(move.nodes))

  // The piece's own feed opens last, so that it's off for as few steps as it can be.
  opens = move.opens.sorted_by(id => @fed_by(id) is some(top) and nodes.has(top))
  for id in opens { @open(id) }

  // Only pieces that have yet to move can be in the way, since the final layout has room.
  load = move.nodes.sum(node => network.nodes[node].load())
  for node in @now.path(move.link.parent) {
    while load > @now.room_at(node, anywhere) { @open(@heaviest_waiting(node)) }
  }

  @now.connect(move.link, (id, next) => network.edges[id].conducts() and nodes.has(next))
  @now.settle()
  for node in move.nodes { @is_waiting[node] = false }
  @operations.push(:close(move.link.edge))
}

// Of the switches beyond this node that have yet to open, the one that carries the most.
fn Sequence.heaviest_waiting(self, above: NodeId) -> EdgeId {
  var best: (Int, EdgeId)? = none
  for node in @now.branch(above) {
    feed = @now.feeds[node]
    if feed.link is some(link) and @to_open.has(link.edge) and feed.load > (best?.0 else 0) {
      best = (feed.load, link.edge)
    }
  }

  best?.1 else panic("a load that the final layout doesn't have hangs by a switch that opens")
}

// Opens a switch, unless it has been opened already.
fn Sequence.open(edit self, id: EdgeId) {
  if not @to_open.swap_remove(id) { return }
  if @fed_by(id) is some(top) { @now.disconnect(top) }
  @operations.push(:open(id))
}

// The end of the edge that's now getting supply through it, if either is.
fn Sequence.fed_by(self, id: EdgeId) -> NodeId? {
  edge = @now.network.edges[id]
  try [edge.from, edge.to].first_where(end => @now.hangs_by(end, id))
}
