// Takes needless operations out of a draft, without losing a consumer or overloading anything.

import ../network { EdgeId, NodeId }
import ../trees { Link }
import ./costs
import ./draft { Draft }
import ./transfers

pub fn tidy(edit draft: Draft) {
  loop {
    cost = draft.cost
    for id: EdgeId, edge in draft.network.edges {
      if edge.position is :closed { feed_unloaded(edit draft, id) }
      if could_save(draft, id) and draft.is_spare_tie(id) { put_back(edit draft, id) }
    }

    cut_off_idle_branches(edit draft)
    draft.settle()
    if draft.cost == cost { return }
  }
}

// Leaves a switch closed to a section that has no load, unless that costs more.
fn feed_unloaded(edit draft: Draft, switch: EdgeId) {
  (network, sections, cost) = (draft.network, draft.sections, draft.cost)
  for parent in [network.edges[switch].from, network.edges[switch].to] {
    if not draft.leads_to_unloaded(switch, parent) { continue }
    _ = draft.try_out((edit trial) => {
      trial.connect(
        Link { edge: switch, parent },
        (edge, next) => network.edges[edge].conducts() and sections.around(next).load == 0,
      )
      trial.cost <= cost
    })
  }
}

// Cuts off each branch that has no consumers, if that costs less than feeding it.
fn cut_off_idle_branches(edit draft: Draft) {
  var has_consumers =
    SideTable<NodeId, Bool>.filled_by(draft.network.nodes, node => node.role is :consumer(_, _))
  for source: NodeId, node in draft.network.nodes {
    if not node.is_working_source() { continue }
    for top in reverse draft.branch(source) {
      link = draft.feeds[top].link else continue
      if has_consumers[top] {
        has_consumers[link.parent] = true
      } else if draft.is_behind_switch(top) {
        cost = draft.cost
        _ = draft.try_out((edit trial) => {
          trial.disconnect(top)
          trial.cost < cost
        })
      }
    }
  }
}

// Whether closing the switch could cost less than what it stands in for: it was closed at the
// start, or it's remote and the draft may have closed a manual one.
fn could_save(draft: Draft, switch: EdgeId) -> Bool {
  edge = draft.network.edges[switch]
  edge.position is :closed or (not edge.is_manual and costs.needs_crew(draft.network, draft.cost))
}

// Closes a spare tie and opens another switch, if there's room and that costs less.
fn put_back(edit draft: Draft, switch: EdgeId) {
  edge = draft.network.edges[switch]
  for parent in [edge.from, edge.to] {
    options = transfers.through(draft, Link { edge: switch, parent }, most_spill: 0)
    if options.first_where(option => option.added_cost < 0) is some(option) {
      draft.transfer(option.top, option.tie)
      return
    }
  }
}
