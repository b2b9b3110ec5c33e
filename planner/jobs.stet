// Splits the change from one draft to another into jobs that share no source in either. Each job
// has whole trees in both, so it can be done or left out whatever becomes of the others.

import graph { UnionFind }
import ../network { NodeId }
import ./draft { Draft, Layout }
import ./sections { Worth, worth_of }

// The nodes that its sources feed, before or after.
pub data Job { nodes: List<NodeId> }

// The jobs in which anything changes.
pub fn between(before: Draft, after: Draft) -> List<Job> {
  var groups = UnionFind.new()
  for node: NodeId, _ in before.network.nodes {
    for link in [before.feeds[node].link, after.feeds[node].link] {
      if link is some(found) { _ = groups.union(Int(node), Int(found.parent)) }
    }
  }

  var jobs = Map<Size, Job>()
  for at, label in groups.labels(before.network.nodes.size) {
    node = NodeId(at)
    if before.is_live(node) or after.is_live(node) {
      jobs.get_or_insert(label, Job { nodes: [] }).nodes.push(node)
    }
  }

  jobs.values()
    .filter(job => job.nodes.any(node => before.feeds[node].link != after.feeds[node].link))
}

// The base's layout, but with the other's in these jobs.
pub fn mixed(base: Draft, other: Draft, jobs: [Job]) -> Layout {
  var layout = base.layout()
  nodes = jobs.flat_map(job => job.nodes)
  for link in nodes.filter_map(node => base.feeds[node].link) { layout[link.edge] = false }
  for link in nodes.filter_map(node => other.feeds[node].link) { layout[link.edge] = true }
  layout
}

pub fn Job.worth_in(self, draft: Draft) -> Worth {
  worth_of(draft.network, @nodes.filter(node => draft.is_live(node)))
}

// Whether it moves a manual switch, from where the draft's network has it.
pub fn Job.needs_crew(self, end: Draft) -> Bool {
  @nodes.any(node => {
    end.wiring[node].any(edge => end.network.edges[edge].is_manual and end.has_moved(edge))
  })
}

// Whether it serves more, gives a sound supply back, lessens an overload or cuts off a fault.
// `standing` is what the crew finds, and `end` has no overload that could be reduced.
pub fn Job.gains(self, standing: Draft, end: Draft) -> Bool {
  @worth_in(end) > @worth_in(standing) or @nodes.any(node => {
    (before, after) = (standing.feeds[node], end.feeds[node])
    if not before.is_live { return standing.sections.around(node).has_sound_consumer() }
    is_relieved =
      standing.excess_at(node) > 0 and (after.link != before.link or after.load < before.load)
    is_relieved or standing.wiring[node].any(edge => standing.has_moved(edge))
  })
}
