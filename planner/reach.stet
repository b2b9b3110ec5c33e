// Finds, all at once, the dead sections that no route is worth trying for. Searching outward from
// each in turn would cross a large outage once for every section in it.

import ../network { Amount, NodeId }
import ./draft { Draft }
import ./sections { SectionId }
import ./transfers { Bottlenecks }

// It holds only for as long as the draft stays as it is.
pub type Reach {
  // The sections that some route might serve, if they've been worked out.
  hopeful: Set<SectionId>? = none,
  // How many sections the searches have crossed in vain since then.
  wasted: Int = 0,
}

pub fn Reach.new() -> Reach { Reach {} }

pub fn Reach.rules_out(self, section: SectionId) -> Bool {
  @hopeful is some(sections) and not sections.has(section)
}

// Working it out takes a pass over the network, so that waits until the searches have cost as much.
pub fn Reach.note_failure(edit self, draft: Draft, bottlenecks: Bottlenecks, crossed: Size) {
  @wasted += crossed
  if @wasted >= draft.network.nodes.size {
    self = Reach { hopeful: hopeful_sections(draft, bottlenecks) }
  }
}

// The most load that some route could bring into a dead section.
data Offer { section: SectionId, load: Amount }

fn is_larger(a: Offer, b: Offer) -> Bool { a.load > b.load }

// Spreads outward from the live nodes, taking off each section's load on the way.
fn hopeful_sections(draft: Draft, bottlenecks: Bottlenecks) -> Set<SectionId> {
  var hopeful = Set<SectionId>(), offers = Heap<Offer>()
  for node, allowance in allowances(draft, bottlenecks) {
    pass_on(edit offers, draft, node, allowance)
  }

  while offers.pop(is_larger) is some(offer) {
    section = draft.sections.all[offer.section]
    if section.load > offer.load or hopeful.has(offer.section) { continue }
    hopeful.add(offer.section)
    for node in section.nodes { pass_on(edit offers, draft, node, offer.load - section.load) }
  }

  hopeful
}

// Offers this much load to each dead section that's one switch away from the node.
fn pass_on(edit offers: Heap<Offer>, draft: Draft, node: NodeId, load: Amount) {
  for id in draft.wiring[node] {
    edge = draft.network.edges[id]
    section = draft.sections.of_node[edge.other_end(node)]
    if draft.sections.is_usable[id] and not draft.serves(section) {
      offers.push(Offer { section, load: min(load, edge.capacity) }, is_larger)
    }
  }
}

// For each live node, the most load that's worth trying to add there, given the bottlenecks above
// it.
fn allowances(draft: Draft, bottlenecks: Bottlenecks) -> Map<NodeId, Amount> {
  var found = Map<NodeId, Amount>()
  for source: NodeId, each in draft.network.nodes {
    if not each.is_working_source() { continue }
    for node in draft.branch(source) {
      own = bottlenecks.allowance(draft, node)
      found[node] = if draft.feeds[node].link is some(link) {
        min(own, found[link.parent])
      } else {
        own
      }
    }
  }

  found
}
