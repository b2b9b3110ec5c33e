// A plan seldom depends on a way round a thin fixed edge, so this tests that search by itself.

import ../planner/draft { Draft }
import ../planner/limits { Limits }
import ../planner/restoring
import ../planner/routes { Router }
import ../planner/sections { Sections }
import ./priorities { within_reach }
import ./samples

test "a route is found to just the sections that have one, and it has room" {
  set_time_limit(120s)
  var found = 0
  for seed in 0..10_000 {
    network = samples.tangled_outage(seed)
    wiring = network.wiring()
    limits = Limits.of(network, wiring)
    sections = Sections.of(network, wiring, limits)
    draft = Draft.new(network, wiring, sections, limits)
    reached = within_reach(network, was_live: List.filled(network.nodes.size, false))
    var router = Router.new(draft)
    for id in restoring.wanted(draft) {
      route = router.find(draft, id)
      expect (route is not none) == reached.has(sections.all[id].nodes[0])
      switches = route else continue
      var fed = copy draft
      expect not router.rules_out(id) and router.feed(edit fed, switches) and fed.serves(id)
      found += 1
    }
  }

  expect found >= 10_000
}
