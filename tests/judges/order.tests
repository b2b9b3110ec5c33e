// Judges the order of a stage's operations, by NOTES.md's rules. It takes the stage's final layout
// as given, and works out afresh which step may come next.

import switching { EdgeId, Network, Operation, Plan }
import ../model

// Closing `tie` feeds the nodes in `piece`, which stay joined from start to end, from `parent`.
data Move { tie: EdgeId, parent: Int, piece: List<Bool> }

fn move_by(start: Network, end: Network, tie: EdgeId) -> Move {
  var unchanged = copy start
  for at, edge in end.edges {
    if edge.position == :open { unchanged.edges[at].position = :open }
  }

  (from, to) = (Int(end.edges[tie].from), Int(end.edges[tie].to))
  (parent, top) = if model.live_nodes(end, without: Int(tie))[from] {
    (from, to)
  } else {
    (to, from)
  }

  Move { tie, parent, piece: model.reach(unchanged, top) }
}

fn touches(network: Network, id: EdgeId, piece: [Bool]) -> Bool {
  piece[Int(network.edges[id].from)] or piece[Int(network.edges[id].to)]
}

fn cuts_off_others(before: Network, after: Network, move: Move) -> Bool {
  were_unserved = model.unserved(before)
  model.unserved(after).any(at => not move.piece[at] and not were_unserved.has(at))
}

// The network after the move, if only the switches around its own piece have to open for it.
fn after_move_alone(now: Network, end: Network, move: Move) -> Network? {
  var lifted = copy now
  for id: EdgeId, edge in end.edges {
    if edge.position == :open and touches(end, id, move.piece) { lifted.edges[id].position = :open }
  }

  model.after_step(lifted, :close(move.tie))
}

// A move is as urgent as the most important piece that can't be fed until it's made.
fn urgency(end: Network, move: Move, waiting: [Move]) -> List<Int> {
  is_spared = model.live_nodes(end, without: Int(move.tie))
  behind = waiting.filter(other => not is_spared[other.piece.find(true) else panic("no nodes")])
  behind.map(other => model.worth(end, other.piece)).max() else panic("it's behind itself")
}

fn expect_right_choice(now: Network, end: Network, move: Move, waiting: [Move]) {
  ready = waiting.filter(each => not waiting.any(other => other.piece[each.parent]))
  sparing = ready.filter(
    each => after_move_alone(now, end, each) is some(after)
      and not cuts_off_others(now, after, each)
  )
  allowed = if sparing.is_empty() { ready } else { sparing }
  expect allowed.has(move)
  expect allowed.all(other => urgency(end, other, waiting) <= urgency(end, move, waiting))
}

// `steps` are the move's openings, and then its closing.
fn expect_short_interruption(now: Network, end: Network, move: Move, steps: [Operation]) {
  alone = after_move_alone(now, end, move) else return
  expect with_switches_moved(now, steps) == alone

  member = move.piece.find(true) else panic("no nodes")
  if model.live_nodes(now)[member] {
    expect model.live_nodes(with_switches_moved(now, steps[..steps.size - 2]))[member]
  }
}

fn with_switches_moved(start: Network, operations: [Operation]) -> Network {
  var network = copy start
  for operation in operations {
    network.edges[operation.edge()].position = if operation is :open(_) { :open } else { :closed }
  }

  network
}

// Returns how many operations isolate a fault or shed load.
fn expect_cuts_first(start: Network, end: Network, operations: [Operation]) -> Int {
  for step in 0..operations.size {
    faults =
      model.fed_faults(with_switches_moved(start, operations[..step])).count(is_fed => is_fed)
    if faults == 0 { break }
    expect model.fed_faults(with_switches_moved(start, operations[..=step])).count(is_fed => is_fed)
      < faults
  }

  is_dead = model.live_nodes(end).map(is_live => not is_live)
  are_cuts = operations.map(
    operation => operation is :open(id) and (end.edges[id].is_faulted or touches(end, id, is_dead))
  )
  count = are_cuts.count(is_cut => is_cut)
  expect not are_cuts[..count].has(false)
  count
}

// Returns how many moves there were.
pub fn expect_stage_in_order(start: Network, result: Plan) -> Int {
  (operations, end) = (result.operations, result.network)
  moves = operations.filter(each => each is :close(_)).map(each => move_by(start, end, each.edge()))

  var done = expect_cuts_first(start, end, operations)
  for at, move in moves {
    now = with_switches_moved(start, operations[..done])
    last = operations.find(:close(move.tie)) else panic("it came from there")
    expect_right_choice(now, end, move, moves[at..])
    expect_short_interruption(now, end, move, operations[done..=last])
    done = last + 1
  }

  expect done == operations.size
  moves.size
}
