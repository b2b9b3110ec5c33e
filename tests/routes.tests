// A plan seldom depends on a way round a thin fixed edge, so this tests that search by itself.

import ../network { Network }
import ../planner/draft { Draft }
import ../planner/needs
import ../planner/routes { Router }
import ../planner/survey { Survey }
import ./judges/any_route { within_reach }
import ./model
import ./samples

// `outage` is the network that was given, with more switches open or just as it is. Returns how
// many routes there were.
fn expect_every_route(given: Network, outage: Network) -> Int {
  survey = Survey.of(given)
  draft = Draft.standing(survey, outage)
  reached = within_reach(given, outage, was_live: List.filled(given.nodes.size, false))
  var router = Router.new(draft), found = 0
  for id in needs.wanted(draft) {
    route = router.find(draft, id)
    expect (route is not none) == reached.has(survey.sections.all[id].nodes[0])
    switches = route else continue
    var fed = copy draft
    expect not router.rules_out(id) and router.feed(edit fed, switches) and fed.serves(id)
    found += 1
  }

  found
}

test "a route is found to just the sections that have one, and it has room" {
  set_time_limit(120s)
  var found = 0
  for seed in 0..10_000 {
    network = samples.tangled_outage(seed)
    found += expect_every_route(network, network)
  }

  expect found >= 10_000
}

test "a route is found to just the sections that have one, where a reserve limits its load" {
  set_time_limit(120s)
  var found = 0
  for seed in 0..5000 {
    network = samples.with_reserve(samples.full_tangle(seed), seed)
    found += expect_every_route(network, model.with_switches_open(network))
  }

  expect found >= 10_000
}

test "a heavier route is found if it picks up only a full feeder's own consumers" {
  given = samples.drawn(
    ["north=20 == mill:14 -- shop:4 -- clinic:2", "mill .. kiosk:1 .. clinic"],
    reserve: 25,
  )

  expect expect_every_route(given, model.with_switches_open(given)) == 3
}
