// A network's reserve, by examples.

import random
import switching { EdgeId, Network, Operation, Percent, Plan, Refusal, check, plan }
import ./samples { drawn, edge, node }

fn supplied_by(result: Plan, source: Str) -> Int { result.node_loads[node(result.network, source)] }

fn with_two_ties() -> Network {
  drawn(["north=30 -- pole -- homes:19 .. east=20", "homes .. south=30"], ["pole"], reserve: 10)
}

test "a reserve is a whole percentage, and is 0 unless it's set" {
  expect Network {}.reserve == 0
  expect Percent.of(each(0, 100)) is not none
  expect Percent.of(each(-1, 101)) is none
}

test "a list of one's own may use the reserve" {
  network = with_two_ties()
  result = check(network, [
    :open(edge(network, "north-pole")),
    :open(edge(network, "pole-homes")),
    :close(edge(network, "homes-east")),
  ])

  expect supplied_by(result, "east") == 19 and result.overloaded.is_empty()
  expect result.network.reserve == 10
}

fn refusal_of(network: Network) -> Refusal? {
  _ = plan(network) catch refusal { return refusal }
  none
}

// All that `check` says, apart from the reserve.
fn report(network: Network, operations: [Operation]) -> Text {
  result = check(network, operations) catch refusal { return "{refusal}" }
  figures = (result.edge_loads.items, result.node_loads.items, result.unserved, result.overloaded)
  "{figures} {result.network.edges} {result.pause() is none}"
}

test "a reserve makes no difference to what's refused, or to what `check` reports" {
  for seed in 0..2000 {
    plain = samples.with_marks(samples.any_network(seed), seed)
    network = samples.with_reserve(plain, seed)
    expect refusal_of(network) == refusal_of(plain)

    // The plan for no reserve, which may well use it, and then one step that may not be safe.
    var operations = plan(plain).operations catch _ { continue }, rng = random.stream(seed, 1)
    expect report(network, operations) == report(plain, operations)
    operations.push(:close(EdgeId(rng.below(network.edges.size + 1))))
    expect report(network, operations) == report(plain, operations)
  }
}
