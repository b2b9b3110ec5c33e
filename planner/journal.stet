// Every change to a draft's feeds is made here. It's noted so that it can be undone, and the
// draft's cost and overloads are kept up to date.

part of draft

// Runs `attempt`, and undoes what it did unless it returns true.
pub fn Draft.try_out(edit self, attempt: fn(edit Draft) -> Bool) -> Bool {
  mark = @journal.size
  if attempt(edit self) { return true }
  for (node, feed) in reverse @journal.split_off(mark) { @write(node, feed) }
  false
}

// Frees the journal. It can't be called inside `try_out`.
pub fn Draft.settle(edit self) { @journal.clear() }

fn Draft.set(edit self, node: NodeId, feed: Feed) {
  @journal.push((node, @feeds[node]))
  @write(node, feed)
}

fn Draft.write(edit self, node: NodeId, feed: Feed) {
  before = @feeds[node]
  is_rewired = before.is_live != feed.is_live or before.link != feed.link
  was_overloaded = before.excess() > 0
  if is_rewired { @cost -= @cost_at(node) }
  @feeds[node] = feed
  if is_rewired { @cost += @cost_at(node) }
  @note_overload(node, was_overloaded)
}

// Like `set`, but in place, since this is done all along a path for each change of a draft.
fn Draft.set_load(edit self, node: NodeId, load: Amount, origin: Span) {
  @journal.push((node, @feeds[node]))
  was_overloaded = @excess_at(node) > 0
  @feeds[node].load = load
  @feeds[node].origin = origin
  @note_overload(node, was_overloaded)
}

inline fn Draft.note_overload(edit self, node: NodeId, was_overloaded: Bool) {
  if @excess_at(node) > 0 {
    @overloaded.add(node)
  } else if was_overloaded {
    _ = @overloaded.swap_remove(node)
  }
}

fn Draft.cost_at(self, node: NodeId) -> Size {
  @wiring[node].sum(edge => if @has_moved(edge) { costs.to_operate(@network, edge) } else { 0 })
}
