// Finds, all at once, the dead sections that no route is worth trying for. Searching outward from
// each in turn would cross a large outage once for every section in it.

import ../areas { Span, anywhere, nowhere }
import ../network { NodeId }
import ../trees { Link }
import ./draft { Draft }
import ./sections { SectionId }

// It holds only for as long as no branch is moved or cut off.
pub type Reach {
  // The sections that some route might serve, if they've been worked out.
  hopeful: Set<SectionId>? = none,
  // How many sections the searches have crossed in vain since then.
  wasted: Int = 0,
}

pub fn Reach.new() -> Reach { Reach {} }

// `allowance` is the most load of some origin that's worth trying to add to a live node's link, or
// to a source.
pub fn Reach.of(draft: Draft, allowance: fn(NodeId, Span) -> Int) -> Reach {
  Reach { hopeful: hopeful_sections(draft, allowance) }
}

pub fn Reach.rules_out(self, section: SectionId) -> Bool {
  @hopeful is some(sections) and not sections.has(section)
}

// Working it out takes a pass over the network, so that waits until the searches have cost as much.
pub fn Reach.note_failure(
  edit self,
  draft: Draft,
  crossed: Size,
  allowance: fn(NodeId, Span) -> Int,
) {
  @wasted += crossed
  if @wasted >= draft.network.nodes.size { self = Reach.of(draft, allowance) }
}

// The most load that some route could take on from a dead node, on top of that node's section, if
// it's all from this area.
data Offer { node: NodeId, load: Int, area: Span }

fn is_larger(a: Offer, b: Offer) -> Bool { a.load > b.load }

// Spreads outward from the live nodes, taking off each section's load on the way.
fn hopeful_sections(draft: Draft, allowance: fn(NodeId, Span) -> Int) -> Set<SectionId> {
  var reached = Map<NodeId, Span>(), offers = Heap<Offer>()
  for node, most in allowances(draft, allowance) {
    pass_on(edit offers, draft, Offer { node, load: most.mixed, area: anywhere })
    if most.own > most.mixed {
      pass_on(edit offers, draft, Offer { node, load: most.own, area: most.area })
    }
  }

  // A smaller offer only goes on if it's for more of the network than the larger ones were.
  while offers.pop(is_larger) is some(offer) {
    edit area = reached.get_or_insert(offer.node, nowhere)
    if area.covers(offer.area) { continue }
    area = area.joined(offer.area)
    pass_on(edit offers, draft, Offer { ..offer, area })
  }

  Set.of(reached.map((node, _) => draft.sections.of_node[node]))
}

// Offers what's left of this load to each dead node that's one edge away.
fn pass_on(edit offers: Heap<Offer>, draft: Draft, offer: Offer) {
  for edge in draft.wiring[offer.node] {
    node = draft.network.edges[edge].other_end(offer.node)
    if draft.is_live(node) { continue }
    link = Link { edge, parent: offer.node }
    crossing = draft.sections.crossing(draft.network, draft.limits, link, nowhere) else continue
    if crossing.picks_up <= offer.load and offer.area.covers(crossing.origin) {
      load = min(offer.load - crossing.picks_up, crossing.room)
      offers.push(Offer { ..offer, node, load }, is_larger)
    }
  }
}

// No more than `own` is worth trying, and no more than `mixed` unless it's all from this area.
data Allowance { own: Int, mixed: Int, area: Span }

// For each live node, the least allowance on the way from there to its source.
fn allowances(draft: Draft, allowance: fn(NodeId, Span) -> Int) -> Map<NodeId, Allowance> {
  var found = Map<NodeId, Allowance>()
  for source: NodeId, each in draft.network.nodes {
    if not each.is_working_source() { continue }
    for node in draft.branch(source) {
      feed = draft.feeds[node]
      (own, mixed) = (allowance(node, nowhere), allowance(node, anywhere))
      here = Allowance { own, mixed, area: feed.limit.area }
      found[node] = if feed.link is some(link) { here.least(found[link.parent]) } else { here }
    }
  }

  found
}

fn Allowance.least(self, other: Allowance) -> Allowance {
  tighter = if @mixed <= other.mixed { self } else { other }
  Allowance { ..tighter, own: min(@own, other.own) }
}
