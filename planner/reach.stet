// Finds, all at once, the dead sections that no route is worth trying for. Searching outward from
// each in turn would cross a large outage once for every section in it.

import ../areas { nowhere }
import ../network { Amount, NodeId }
import ../trees { Link }
import ./draft { Draft }
import ./sections { SectionId }

// It holds only for as long as no branch is moved or cut off.
pub type Reach {
  // The sections that some route might serve, if they've been worked out.
  hopeful: Set<SectionId>? = none,
  // How many sections the searches have crossed in vain since then.
  wasted: Int = 0,
}

pub fn Reach.new() -> Reach { Reach {} }

// `allowance` is the most load that's worth trying to add to a live node's link, or to a source.
pub fn Reach.of(draft: Draft, allowance: fn(NodeId) -> Amount) -> Reach {
  Reach { hopeful: hopeful_sections(draft, allowance) }
}

pub fn Reach.rules_out(self, section: SectionId) -> Bool {
  @hopeful is some(sections) and not sections.has(section)
}

// Working it out takes a pass over the network, so that waits until the searches have cost as much.
pub fn Reach.note_failure(edit self, draft: Draft, crossed: Size, allowance: fn(NodeId) -> Amount) {
  @wasted += crossed
  if @wasted >= draft.network.nodes.size { self = Reach.of(draft, allowance) }
}

// The most load that some route could take on from a dead node, on top of that node's section.
data Offer { node: NodeId, load: Amount }

fn is_larger(a: Offer, b: Offer) -> Bool { a.load > b.load }

// Spreads outward from the live nodes, taking off each section's load on the way.
fn hopeful_sections(draft: Draft, allowance: fn(NodeId) -> Amount) -> Set<SectionId> {
  var reached = Set<NodeId>(), offers = Heap<Offer>()
  for node, load in allowances(draft, allowance) { pass_on(edit offers, draft, node, load) }

  while offers.pop(is_larger) is some(offer) {
    if reached.has(offer.node) { continue }
    reached.add(offer.node)
    pass_on(edit offers, draft, offer.node, offer.load)
  }

  Set.of(reached.map(node => draft.sections.of_node[node]))
}

// Offers what's left of this load to each dead node that's one edge away.
fn pass_on(edit offers: Heap<Offer>, draft: Draft, parent: NodeId, load: Amount) {
  for edge in draft.wiring[parent] {
    node = draft.network.edges[edge].other_end(parent)
    if draft.is_live(node) { continue }
    crossing = draft.sections.crossing(draft.network, draft.limits, Link { edge, parent }, nowhere)
      else continue
    if crossing.picks_up <= load {
      offers.push(Offer { node, load: min(load - crossing.picks_up, crossing.room) }, is_larger)
    }
  }
}

// For each live node, the least allowance on the way from there to its source.
fn allowances(draft: Draft, allowance: fn(NodeId) -> Amount) -> Map<NodeId, Amount> {
  var found = Map<NodeId, Amount>()
  for source: NodeId, each in draft.network.nodes {
    if not each.is_working_source() { continue }
    for node in draft.branch(source) {
      own = allowance(node)
      found[node] = if draft.feeds[node].link is some(link) {
        min(own, found[link.parent])
      } else {
        own
      }
    }
  }

  found
}
