// Nobody is left without supply for the sake of less important consumers whose supply wasn't sound,
// however many switches lie on the way to them.

import switching { Network, plan }
import ./judges/any_route { expect_priorities_kept }
import ./model
import ./samples { drawn, edge, steps, supplied_by, unserved_names }

test "a pump beyond a shop gets the room, and not a mill" {
  result = plan(
    drawn(
      [
        "north=21 -- homes:5",
        "south=12 -- flats:5",
        "east=30 -- hospital:6!2 -- mill:7",
        "hospital -- shop:4 -- pump:1!2",
        "hospital -- school:3!1 .. north",
        "hospital .. south",
      ],
      faults: ["east"],
    )
  )

  expect unserved_names(result) == ["mill"]
  expect steps(result) == "open east-hospital, open hospital-mill, close school-north"
  expect supplied_by(result, "north") == 19 and supplied_by(result, "south") == 5
}

test "a thin fixed edge on the short way doesn't hide the long way round" {
  result = plan(drawn([
    "north=99 .. pole ==1 mast -- shed:3!-1 -- clinic:3",
    "pole ..8 kiosk:1 .. shed",
    "kiosk .. mill:6!-1",
  ]))

  expect unserved_names(result) == ["mill"]
  expect steps(result) == "open mast-shed, close north-pole, close pole-kiosk, close kiosk-shed"
  expect result.edge_loads[edge(result.network, "pole-kiosk")] == 7
}

test "of two equal loads, the one that leads to a higher priority is served" {
  result = plan(drawn([
    "north=16 -- homes:3",
    "clinic:2!2 -- dairy:7!1",
    "clinic -- school:7!1 -- pump:1!2",
    "clinic -- shop:3 .. homes",
    "clinic .. south=5",
    "shop .. dairy",
  ]))

  expect unserved_names(result) == ["dairy"] and supplied_by(result, "north") == 16
  expect steps(result) == "open clinic-dairy, close shop-homes"
}

test "a top priority that's out of reach doesn't cost the next one its room" {
  result = plan(drawn([
    "east=22 -- homes:3 -- flats:3",
    "dairy:4!1 -- mill:6 -- school:6!1 -- works:7 -- pump:4!2",
    "west=7 .. school .. flats",
  ]))

  expect unserved_names(result) == ["works", "pump"] and supplied_by(result, "east") == 22
  expect steps(result) == "open school-works, close school-flats"
}

test "a middle priority gives way to a top one that's beyond another" {
  result = plan(drawn([
    "north=20 -- homes:4",
    "dairy:6!1 -- hospital:6!2 -- kiosk:1!1 -- mill:6",
    "hospital -- school:4!1 -- pump:3!2",
    "kiosk .. homes",
    "hospital .. south=9",
  ]))

  expect unserved_names(result) == ["dairy", "mill"] and supplied_by(result, "north") == 18
  expect steps(result) == "open dairy-hospital, open kiosk-mill, close kiosk-homes"
}

test "a sound supply isn't taken for a higher priority that's several switches away" {
  result = plan(drawn(["north=10 -- homes:4 -- shed:3!-1", "homes .. pole -- mast -- clinic:5!2"]))
  expect steps(result) == "" and unserved_names(result) == ["clinic"]
}

test "those on the way to a top priority keep their room from one who outranks them" {
  result = plan(drawn([
    "north=12 -- homes:4",
    "homes .. shop:3 -- mill:4 -- clinic:1!2",
    "homes .. farm:7!1",
  ]))

  expect steps(result) == "close homes-shop" and unserved_names(result) == ["farm"]
  expect supplied_by(result, "north") == 12
}

// A line of thin spans to a clinic, where a mill would take all the room. Each span has a bypass
// that would close a loop, and a way round by a kiosk. That starts at the pole, or else before it.
fn line_of_thin_spans(count: Int, room: Int, is_round_from_pole: Bool) -> Network {
  spans = List.filled_by(count, at => {
    start = if is_round_from_pole { "pole{at}" } else { "hub{at}" }
    [
      "hub{at} .. pole{at} ==0 mast{at} .. hub{at + 1}",
      "pole{at} .. bypass{at} .. mast{at}",
      "{start} .. lane{at} .. kiosk{at}:1!-1 .. hub{at + 1}",
    ]
  })

  ends: List<Text> = ["mill:{room} .. north={room} .. hub0", "hub{count} .. clinic:3!1"]
  drawn((ends + spans.flat_map(lines => lines)).map(line => line[..]))
}

// It takes one search, and two more for each span.
test "a route is found that takes up to 1,000 searches, and no further" {
  set_time_limit(120s)
  count = each(1, 20, 499, 500)
  result = plan(line_of_thin_spans(count, room: count + 3, is_round_from_pole: true))
  expect unserved_names(result).has("clinic") == (count == 500)
}

test "a plan is found in time where very many routes interlock, and none has room" {
  set_time_limit(30s)
  result = plan(line_of_thin_spans(40, room: 42, is_round_from_pole: false))
  expect unserved_names(result).has("clinic") and supplied_by(result, "north") == 42
}

// Returns how many consumers were unserved.
fn plan_and_judge(network: Network) -> Int {
  if model.has_inseparable_fault(network) { return 0 }
  expect_priorities_kept(network, plan(network))
}

test "nobody is left whom any route would serve, if less important consumers gave up their room" {
  set_time_limit(120s)
  var unserved = 0
  for seed in 0..6000 {
    network = samples.meshed_network(seed, max_nodes: 20)
    unserved += plan_and_judge(network)
  }

  expect unserved >= 6000
}

test "nobody is left for less important consumers where routes have to get round thin fixed edges" {
  set_time_limit(120s)
  var unserved = 0
  for seed in 0..10_000 { unserved += plan_and_judge(samples.tangled_outage(seed)) }

  expect unserved >= 10_000
}

test "nobody is left for less important consumers in a town that loses a feeder or a substation" {
  set_time_limit(120s)
  var unserved = 0
  for seed in 0..400 { unserved += plan_and_judge(samples.town_with_a_loss(seed)) }

  expect unserved >= 400
}
