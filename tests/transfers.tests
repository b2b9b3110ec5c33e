// With a reserve, what a move needs and what it frees depend on whose load it is. A plan seldom
// turns on that, so this tests the forecast for a move by itself.

import random
import ../network { EdgeId }
import ../planner/draft { Draft }
import ../planner/survey { Survey }
import ../planner/transfers { Transfer }
import ../trees { Link }
import ./samples

fn all_transfers(draft: Draft) -> List<Transfer> {
  var found = List<Transfer>()
  for id: EdgeId, edge in draft.network.edges {
    if not draft.is_spare_tie(id) { continue }
    for parent in [edge.from, edge.to] {
      found.extend(transfers.through(draft, Link { edge: id, parent }))
    }
  }

  found
}

test "a move is said to leave no overload just if it leaves none" {
  set_time_limit(120s)
  var cleared = 0
  for seed in 0..4000 {
    network = samples.with_reserve(samples.well_run_network(seed, size: 30), seed)
    survey = Survey.of(network)
    var draft = Draft.standing(survey, network), rng = random.stream(seed, 1)
    for _ in 0..4 {
      options = all_transfers(draft)
      for option in options {
        var after = copy draft
        after.transfer(option.top, option.tie)
        is_clear = option.spill == 0 and option.clears == draft.overloaded.size
        expect is_clear == after.overloaded.is_empty()
        if is_clear and option.clears > 0 { cleared += 1 }
      }

      next = rng.choice(options) else break
      draft.transfer(next.top, next.tie)
    }
  }

  expect cleared >= 2000
}
