// Each test here asks every rule of one kind of random network. Other files ask one rule of more
// networks, or of networks that are made to strain it.

import switching { Network, plan }
import ./judges/every_rule { Shape, expect_every_rule }
import ./model
import ./samples

test "a plan keeps every rule in a radial network" (seed: u32) {
  _ = expect_every_rule(samples.radial_network(seed))
  _ = expect_every_rule(samples.radial_network(seed, max_nodes: 30))
}

test "a plan keeps every rule when there are many ties" {
  set_time_limit(120s)
  for seed in 0..2000 { _ = expect_every_rule(samples.meshed_network(seed)) }
}

test "a plan keeps every rule when routes have to get round thin fixed edges" {
  set_time_limit(120s)
  for seed in 0..2000 { _ = expect_every_rule(samples.tangled_outage(seed)) }
}

test "a plan keeps every rule with the largest amounts and priorities" (seed: u32) {
  _ = expect_every_rule(samples.with_largest_amounts(samples.meshed_network(seed)))
}

fn marked_mesh(seed: Int, max_nodes: Int) -> Network {
  samples.with_marks(samples.meshed_network(seed, max_nodes), seed)
}

test "both stages keep every rule in a radial network, or one with many ties" (seed: u32) {
  _ = expect_every_rule(samples.with_marks(samples.radial_network(seed, max_nodes: 30), seed))
  _ = expect_every_rule(marked_mesh(seed, max_nodes: 20))
}

test "both stages keep every rule in hundreds of plans of each shape" {
  set_time_limit(120s)
  shapes = List.filled_by(8000, seed => expect_every_rule(marked_mesh(seed, max_nodes: 16)))
  expect Shape.all.all(shape => shapes.count(each => each == shape) >= 500)
}

test "both stages keep every rule when routes have to get round thin fixed edges" {
  set_time_limit(120s)
  for seed in 0..3000 {
    _ = expect_every_rule(samples.with_marks(samples.tangled_outage(seed), seed))
  }
}

test "both stages keep every rule in a town that loses a feeder or a substation" {
  set_time_limit(120s)
  for seed in 0..20 {
    _ = expect_every_rule(samples.with_marks(samples.town_with_a_loss(seed), seed))
  }
}

// The pause only serves more than the plan with manual switches fixed if it has taken over a job.
fn expect_every_rule_with_takeover(network: Network) {
  alone = plan(model.with_manual_switches_fixed(network))
  expect model.served(samples.pause_of(plan(network)).network) > model.served(alone.network)
  _ = expect_every_rule(network)
}

// Such networks are rare, so these seeds were found by a search.
test "both stages keep every rule where the pause takes over a job in a small network" {
  seed = each(2773, 5826, 8038, 8164, 16063, 25652, 65903, 66443, 73963, 77833)
  expect_every_rule_with_takeover(marked_mesh(seed, max_nodes: 14))
}

test "both stages keep every rule where the pause takes over a job in a larger network" {
  set_time_limit(120s)
  seed = each(314, 8121, 10302, 15699, 17545, 20885)
  expect_every_rule_with_takeover(marked_mesh(seed, max_nodes: 40))
}

test "both stages keep every rule with the largest amounts and priorities" (seed: u32) {
  _ = expect_every_rule(samples.with_largest_amounts(marked_mesh(seed, max_nodes: 12)))
}

// It gives the network a reserve, and tries it with every switch remote and then with some manual.
fn expect_every_rule_with_reserve(plain: Network, seed: Int) {
  network = samples.with_reserve(plain, seed)
  _ = expect_every_rule(network)
  _ = expect_every_rule(samples.with_marks(network, seed))
}

test "a plan with a reserve keeps every rule when there are many ties" {
  set_time_limit(120s)
  for seed in 0..2000 {
    expect_every_rule_with_reserve(samples.meshed_network(seed, max_nodes: 16), seed)
  }
}

test "a plan with a reserve keeps every rule where most parts are into it at the start" {
  set_time_limit(120s)
  for seed in 0..1000 {
    for full in [samples.full_tangle(seed), samples.well_run_network(seed, size: 16)] {
      expect_every_rule_with_reserve(samples.with_line_fault(full, seed), seed)
    }
  }
}

test "a plan with a reserve keeps every rule in a town that loses a feeder or a substation" {
  set_time_limit(120s)
  for seed in 0..6 {
    expect_every_rule_with_reserve(samples.town_with_a_loss(seed), seed)
  }
}

test "a plan with a reserve keeps every rule with the largest amounts and priorities" (seed: u32) {
  expect_every_rule_with_reserve(samples.with_largest_amounts(samples.meshed_network(seed)), seed)
}
