// A plan's two stages, and the pause between them.

import switching { Operation, Plan, check, plan }
import ./samples { crew_steps, drawn, edge, node, pause_of, steps, supplied_by, unserved_names }

test "the control room cuts off more than the fault, and the crew gives it back" {
  network = drawn(["north=30 -- homes:4 --m shop:3 --m mill:5 -- farm:6 .. south=20"], ["shop"])
  result = plan(network)
  pause = pause_of(result)
  expect steps(pause) == "open north-homes, open mill-farm, close farm-south"
  expect unserved_names(pause) == ["homes", "shop", "mill"] and supplied_by(pause, "south") == 6
  expect crew_steps(result) == "open homes-shop, open shop-mill, close mill-farm, close north-homes"
  expect unserved_names(result) == ["shop"]
  expect supplied_by(result, "north") == 4 and supplied_by(result, "south") == 11
}

test "there's no crew stage if remote switches serve everyone" {
  result = plan(drawn(["north=30 -- pole -- homes:4 ..m east=20", "homes .. south=20"], ["pole"]))
  expect steps(result) == "open north-pole, open pole-homes, close homes-south"
  expect result.unserved.is_empty() and result.pause() == result
}

test "one whom the remote stage restored gives up the room to a higher priority" {
  result = plan(
    drawn(
      [
        "north=30 -- pole -- clinic:6!2 ..m flats:2",
        "pole -- shop:5 .. flats",
        "south=10 -- flats",
      ],
      faults: ["pole"],
    )
  )

  pause = pause_of(result)
  expect steps(pause) == "open north-pole, open pole-shop, close shop-flats"
  expect unserved_names(pause) == ["clinic"] and supplied_by(pause, "south") == 7
  expect crew_steps(result) == "open pole-clinic, open shop-flats, close clinic-flats"
  expect unserved_names(result) == ["shop"] and supplied_by(result, "south") == 8
}

test "a move that needs a crew isn't begun until the crew is there" {
  result = plan(
    drawn(
      ["north=30 -- pole -- clinic:5!2 .. homes:4", "south=10 -- homes -- flats:4 ..m east=10"],
      faults: ["pole"],
    )
  )

  pause = pause_of(result)
  expect steps(pause) == "open north-pole" and unserved_names(pause) == ["clinic"]
  expect crew_steps(result)
    == "open pole-clinic, open homes-flats, close flats-east, close clinic-homes"
  expect result.unserved.is_empty()
  expect supplied_by(result, "south") == 9 and supplied_by(result, "east") == 4
}

test "the control room sheds more than the overload needs, and the crew gives it back" {
  result = plan(drawn(["north=10 -- clinic:4!2 --m mill:8"]))
  pause = pause_of(result)
  expect steps(pause) == "open north-clinic" and unserved_names(pause) == ["clinic", "mill"]
  expect pause.overloaded.is_empty()
  expect crew_steps(result) == "open clinic-mill, close north-clinic"
  expect unserved_names(result) == ["mill"]
}

test "there's no pause if only a crew can cut off the fault" {
  result = plan(drawn(["north=30 --m pole -- homes:4 ..m east=20", "homes .. south=20"], ["pole"]))
  expect result.pause() is none and result.unserved.is_empty()
  expect steps(result) == "open north-pole, open pole-homes, close homes-south"
}

test "a pause may come after no operations" {
  network = drawn(["north=30 .. pole -- homes:4 ..m east=20"], faults: ["pole"])
  result = plan(network)
  expect pause_of(result).operations.is_empty() and pause_of(result).network == network
  expect crew_steps(result) == "open pole-homes, close homes-east"
}

test "the crew goes on from the pause, and doesn't start afresh" {
  result = plan(
    drawn(
      ["north=30 -- pole --m homes:4 --m shop:3 -- farm:6", "farm ..m east=20", "farm .. south=20"],
      faults: ["pole"],
    )
  )

  pause = pause_of(result)
  expect steps(pause) == "open north-pole, open shop-farm, close farm-south"
  expect unserved_names(pause) == ["homes", "shop"]
  expect crew_steps(result) == "open pole-homes, close shop-farm"
  expect result.unserved.is_empty() and supplied_by(result, "south") == 13
}

test "an overload that only a crew can clear is reduced and reported meanwhile" {
  network = drawn(["north=10 --m homes:6 --m mill:6 -- shed:2", "mill ..m south=10"])
  result = plan(network)
  pause = pause_of(result)
  expect steps(pause) == "open mill-shed" and unserved_names(pause) == ["shed"]
  expect supplied_by(pause, "north") == 12 and pause.overloaded == [:node(node(network, "north"))]
  expect crew_steps(result) == "open homes-mill, close mill-south, close mill-shed"
  expect result.unserved.is_empty() and result.overloaded.is_empty()
  expect supplied_by(result, "north") == 6 and supplied_by(result, "south") == 8
}

test "a sound consumer gets the room back from a higher priority that had it at the pause" {
  result = plan(drawn(["clinic:5!2 .. north=5 -- homes:4 --m pole"], faults: ["pole"]))
  expect unserved_names(pause_of(result)) == ["homes"] and unserved_names(result) == ["clinic"]
}

test "a faulted tie isn't closed at the pause, nor by the crew" {
  network =
    drawn(["north=9 -- pole -- homes:4 .. south=9", "homes ..m east=9"], ["pole", "homes-south"])
  result = plan(network)
  pause = pause_of(result)
  expect steps(pause) == "open north-pole" and unserved_names(pause) == ["homes"]
  expect crew_steps(result) == "open pole-homes, close homes-east" and result.unserved.is_empty()
}

const faulted_mast = "pump:5 .. west=5 -- flats:4 --m mast"

test "a crew that's needed at a mast doesn't cut off a school elsewhere" {
  result = plan(
    drawn(
      [
        "north=6 -- shop:5 .. kiosk:1 -- farm:2",
        "north --m school:4 .. farm",
        "kiosk .. south=6",
        faulted_mast,
        each("flats", "flats .. shop"),
      ],
      faults: ["mast"],
    )
  )

  expect unserved_names(pause_of(result)) == ["flats"] and unserved_names(result) == ["pump"]
  expect crew_steps(result) == "open pump-west, open flats-mast, close west-flats"
}

test "a crew that's needed at a mast doesn't interrupt two consumers, just to serve the same two" {
  result = plan(
    drawn(
      [
        "east=7 ..m kiosk:1 .. north=7 -- homes:7 .. east",
        faulted_mast,
        each("flats", "flats ..0 homes"),
      ],
      faults: ["mast"],
    )
  )

  expect unserved_names(pause_of(result)) == ["flats"] and unserved_names(result) == ["pump"]
  expect crew_steps(result) == "open pump-west, open flats-mast, close west-flats"
}

const thin_manual_span: List<Str> = [
  "north=99 -- pole --m15 homes:11 -- farm:6",
  "north .. mast --16 pole",
  "homes .. mast",
]

test "nobody waits for a crew that would only move remote switches" {
  result = plan(drawn(thin_manual_span))
  expect steps(result) == "open mast-pole, close north-mast, open north-pole, close homes-mast"
  expect result.unserved.is_empty() and supplied_by(result, "north") == 17
  expect result.pause() == result
}

test "nobody whom remote switches would serve waits for a crew that's only needed elsewhere" {
  result = plan(drawn(thin_manual_span + ["west=9 -- flats:4 --m stub", "stub .. farm"], ["stub"]))
  pause = pause_of(result)
  expect steps(pause)
    == "open west-flats, open mast-pole, close north-mast, open north-pole, close homes-mast"
  expect unserved_names(pause) == ["flats"]
  expect crew_steps(result) == "open flats-stub, close west-flats" and result.unserved.is_empty()
}

// With the mill cut off along with the pole, the shop's supply is sound for the remote stage.
test "remote switches wait for the crew if they'd take away a supply that's sound at the pause" {
  result = plan(drawn(["clinic:8!2 .. north=10 -- shop:4", "north -- mill:8 --m pole"], ["pole"]))
  expect unserved_names(pause_of(result)) == ["clinic", "mill"]
  expect crew_steps(result) == "open north-shop, close clinic-north"
}

test "remote switches wait for the crew if they'd give a sound supply back, but serve less" {
  result = plan(
    drawn(
      [
        "north=5 -- pole --m stub",
        "pole -- mast -- homes:4 .. south=5 .. flats:5",
        "pole ..m clinic:5!2",
      ],
      faults: ["stub"],
    )
  )

  expect unserved_names(pause_of(result)) == ["homes", "clinic"]
  expect unserved_names(result) == ["flats"]
}

test "with no manual switch, the pause is at the end" {
  result = plan(drawn([each("north=9 -- pole", "north=9 ==m mast -- pole")], faults: ["pole"]))
  expect result.operations.size == 1 and result.pause() == result
}

test "a list of one's own may move manual switches, and then has no pause" {
  network = drawn(["north=9 -- homes:4 ..m south=9"])
  (breaker, tie) = (edge(network, "north-homes"), edge(network, "homes-south"))
  expect check(network, [:open(breaker), :close(tie)]).pause() is none

  remote = check(network, [:open(breaker)])
  expect remote.pause() == remote
}
