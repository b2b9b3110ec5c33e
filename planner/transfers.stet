// Clears a draft's overloads by moving whole branches to their neighbors.

import ../areas { Span, nowhere }
import ../network { Amount, EdgeId, NodeId }
import ../trees { Link }
import ./costs
import ./draft { Draft }
import ./limits { Limit }

// How many of an attempt's transfers may overload a neighbor, which then has to pass load on in its
// turn. It bounds the search, and has no bearing on safety.
const max_spills = 64

// How much work one draft's attempts may take, at 1 for each transfer that's weighed up and 3 for
// each node that's searched for ties. After that, the first attempt to fail under a source is the
// last there. It doesn't limit one_move.stet or reclaiming.stet, on which the rules rely.
const max_work = 30_000_000

// Feeding the branch under `top` through `tie`. `spill` is the most by which that overloads any
// part of the branch's new path, and `added_cost` is what it does to the draft's cost.
// `clears` is how many overloads are on the path that it relieves, if it leaves none there.
pub data Transfer { top: NodeId, tie: Link, spill: Int, added_cost: Int, clears: Size }

// The overloads that couldn't be cleared, and how large each one was. Failing to make room is the
// slowest part of the search, and a large outage would repeat it for each of its sections.
pub type Bottlenecks {
  excesses: Map<NodeId, Amount> = Map(),
  work: Int = 0,
  // The sources under which an attempt has failed since the work passed `max_work`.
  given_up: Set<NodeId> = Set(),
}

pub fn Bottlenecks.new() -> Bottlenecks { Bottlenecks {} }

// Gives each overload another chance, but not the sources that it has given up on.
pub fn Bottlenecks.forget(edit self) { @excesses.clear() }

// An overload is only worth another try once it's at least an eighth smaller. That's a guess, since
// the next load may hang on a branch that can move, so one_move.stet goes on without it.
fn Bottlenecks.most_worth_trying(self, node: NodeId) -> Amount? {
  @excesses.get(node).map(earlier => earlier - earlier.ceil_div(8))
}

fn Bottlenecks.rules_out(self, node: NodeId, excess: Amount) -> Bool {
  @most_worth_trying(node) is some(most) and excess > most
}

// The most load of this origin that's worth trying to add to a live node's link, or to a source.
pub fn Bottlenecks.allowance(self, draft: Draft, node: NodeId, origin: Span) -> Int {
  excess = @most_worth_trying(node) else return Int.max_value()
  draft.room_at(node, origin).saturating_add(excess)
}

// Returns whether it cleared every overload. If not, the caller has to undo what it did.
pub fn make_room(edit draft: Draft, edit bottlenecks: Bottlenecks) -> Bool {
  excesses = Map.of(draft.overloaded.keys(), node => (node, draft.excess_at(node)))
  if excesses.any((node, excess) => bottlenecks.rules_out(node, excess)) { return false }
  first = excesses.keys().first() else return true
  source = draft.path(first).last() else never
  if bottlenecks.given_up.has(source) {
    for node, _ in excesses { bottlenecks.excesses[node] = 0 }
    return false
  }

  // A switch that this attempt has opened isn't closed again, so it can't go round in circles.
  var opened = Set<EdgeId>(), spills = 0, cause: NodeId? = none

  // Load that leaves the lowest overload may leave those above it too.
  while draft.overloaded.keys().min_by(node => draft.feeds[node].load) is some(crowded) {
    if excesses.has(crowded) { cause = crowded }
    branch = with_unloaded_neighbors(edit draft, crowded)
    ties = ties_out_of(draft, branch).filter(tie => not opened.has(tie.edge))
    options = ties.flat_map(tie => through(draft, tie))
    bottlenecks.work += 3 * branch.size + options.size
    transfer = best_relief(draft, crowded, options) else break
    if transfer.spill > 0 { spills += 1 }
    if spills > max_spills { break }
    opened.add(draft.feeds[transfer.top].link?.edge else panic("a branch hangs by a switch"))
    draft.transfer(transfer.top, transfer.tie)
  }

  if draft.overloaded.is_empty() { return true }
  if cause is some(node) { bottlenecks.excesses[node] = excesses[node] }
  if bottlenecks.work > max_work { bottlenecks.given_up.add(source) }
  false
}

// Moves one branch by one of these ties to a neighbor that has room, if that leaves no overload on
// the path that it relieves. It takes the move that clears the most overloads.
pub fn clear_in_one_move(edit draft: Draft, ties: [Link]) -> Bool {
  var options = ties.flat_map(tie => through(draft, tie, most_spill: 0))
  options.retain(option => option.clears > 0)
  best = options.min_by(each => (-each.clears, each.added_cost, draft.feeds[each.top].load))
  transfer = best else return false
  draft.transfer(transfer.top, transfer.tie)
  true
}

// A branch can only be moved through a section that's live. One with no load costs no room, so it's
// fed in case it leads to a tie. Tidying cuts off those that turn out to be of no use. Returns the
// branch under `top`, with them in it.
fn with_unloaded_neighbors(edit draft: Draft, top: NodeId) -> List<NodeId> {
  (sections, branch) = (draft.sections, draft.branch(top))
  var has_grown = false
  for parent in branch {
    for edge in draft.wiring[parent] {
      if draft.leads_to_unloaded(edge, parent) {
        draft.connect(Link { edge, parent }, (_, next) => sections.around(next).load == 0)
        has_grown = true
      }
    }
  }

  if has_grown { draft.branch(top) } else { branch }
}

// The transfer that leaves the least overload, then costs the least, then moves the least.
fn best_relief(draft: Draft, crowded: NodeId, take options: List<Transfer>) -> Transfer? {
  excess = draft.excess_at(crowded)
  options.retain(option => draft.feeds[option.top].load > 0)
  try options.min_by(option => {
    moved = draft.feeds[option.top].load
    (i128(max(excess - moved, 0)) + option.spill, option.added_cost, moved)
  })
}

// The spare ties that could feed a part of this branch from outside it.
pub fn ties_out_of(draft: Draft, branch: [NodeId]) -> List<Link> {
  var ties = List<Link>(), ends = Set<NodeId>()
  for node in branch {
    for edge in draft.wiring[node] {
      if not draft.is_spare_tie(edge) { continue }
      ties.push(Link { edge, parent: draft.network.edges[edge].other_end(node) })
      ends.add(node)
    }
  }

  ties.filter(tie => not ends.has(tie.parent))
}

// Each transfer that closes this tie, whose ends are both live, and spills no more than this.
pub fn through(draft: Draft, tie: Link, most_spill: Int = Int.max_value()) -> List<Transfer> {
  edge = draft.network.edges[tie.edge]
  var giving = draft.path(edge.other_end(tie.parent)), taking = draft.path(tie.parent)

  // Above the node where the two paths meet, no load changes.
  while giving.last() is some(shared_node) and taking.last() == shared_node {
    _ = giving.pop()
    _ = taking.pop()
  }

  var room = Room {}, found = List<Transfer>()
  room.add(draft.limits.edges[tie.edge], load: 0, origin: nowhere)
  for node in taking {
    feed = draft.feeds[node]
    room.add(feed.limit, feed.allowed_load(), feed.origin)
  }

  // A larger branch never spills less.
  if giving.is_empty() or draft.feeds[giving[0]].load - room.most > most_spill { return found }
  excesses = giving.map(node => draft.excess_at(node)).filter(excess => excess > 0)
  needed = excesses.max() else 0
  has_tight_part = giving.any(node => draft.feeds[node].limit.is_tight())
  for at, top in giving {
    feed = draft.feeds[top]
    if not room.only_for_own.is_empty() {
      room.take_in(draft.origin_at(top, without: giving.get(at - 1)))
    }

    if feed.load - room.most > most_spill { break }
    if feed.link is some(link) and draft.is_behind_switch(top) {
      added_cost = costs.to_move(draft.network, tie.edge, :closed)
        + costs.to_move(draft.network, link.edge, :open)
      spill = Int(max(feed.load - room.most, 0))
      is_cleared = feed.load >= needed
        or (has_tight_part and spill == 0 and fits_without_first(draft, giving[at..]))

      clears = if is_cleared { excesses.size } else { 0 }
      found.push(Transfer { top, tie, spill, added_cost, clears })
    }

    // In a larger branch, this node's link is turned round, and carries all but this node's load.
    room.add(feed.limit, -feed.load, nowhere)
  }

  found
}

// The largest branch that a new path has room for. `only_for_own` has the area of each tight part
// on it that would still have only its own load, and what that part has room for otherwise.
type Room { most: i128 = Int.max_value(), only_for_own: List<(Span, i128)> = [] }

// Adds a part that would carry this load as well as the branch's.
fn Room.add(edit self, limit: Limit, load: Int, origin: Span) {
  @most = min(@most, i128(limit.on(origin)) - load)
  for_others = i128(limit.mixed) - load
  if for_others < @most { @only_for_own.push((limit.area, for_others)) }
}

// The branch grows by some load of this origin.
fn Room.take_in(edit self, origin: Span) {
  for (area, for_others) in @only_for_own {
    if not area.covers(origin) { @most = min(@most, for_others) }
  }

  @only_for_own.retain(((_, for_others)) => for_others < @most)
}

// Whether the rest of this way up has no overload once its first node's branch has gone. For a
// tight part, it may be enough that its new load goes.
fn fits_without_first(draft: Draft, path: [NodeId]) -> Bool {
  var origin = nowhere
  for at in 1..path.size {
    feed = draft.feeds[path[at]]
    origin = origin.joined(draft.origin_at(path[at], without: path[at - 1]))
    if feed.load - draft.feeds[path[0]].load > feed.limit.on(origin) { return false }
  }

  true
}
