// What README.md says could hurt a user who doesn't know it. These are today's answers, and not
// always the best ones, so that README.md is changed when one of them is.

import switching { plan }
import ./samples { crew_steps, drawn, pause_of, steps, supplied_by, unserved_names }

test "a fault is kept dead, but isn't fenced off for its repair" {
  result = plan(drawn(["north=9 -- pole -- mast -- homes:4"], faults: ["north-pole", "mast"]))
  expect steps(result) == "open north-pole" and unserved_names(result) == ["homes"]
}

test "one fault behind a manual breaker takes away the pause everywhere" {
  (south, faults) = ("south=9 -- mast -- clinic:5!2 .. east=9", ["pole", "mast"])
  manual = plan(drawn(["north=9 --m pole", south], faults))
  expect manual.pause() is none and manual.unserved.is_empty()
  expect steps(manual) == "open north-pole, open south-mast, open mast-clinic, close clinic-east"

  remote = plan(drawn(["north=9 -- pole", south], faults))
  expect steps(remote) == steps(manual) and remote.pause() == remote
}

test "a sound consumer of any priority may be interrupted for a small gain" {
  result = plan(drawn(["north=10 -- homes:5 --m clinic:5!2 ..m south=9", "homes .. shed:1!-1"]))
  expect steps(pause_of(result)) == "" and unserved_names(pause_of(result)) == ["shed"]
  expect crew_steps(result) == "open homes-clinic, close clinic-south, close homes-shed"
  expect result.unserved.is_empty()
  expect supplied_by(result, "north") == 6 and supplied_by(result, "south") == 5
}

test "planning again from the pause, with a reserve, can leave someone off" {
  result = plan(drawn(["north=20 -- homes:19 --m pole"], faults: ["pole"], reserve: 10))
  expect steps(pause_of(result)) == "open north-homes"
  expect crew_steps(result) == "open homes-pole, close north-homes" and result.unserved.is_empty()

  again = plan(pause_of(result).network)
  expect steps(again) == "" and unserved_names(again) == ["homes"]
}

test "a smaller reserve now and then serves less" {
  lines = ["north=11 -- a:1!2 -- clinic:5!2 -- b:6", "north .. mill:6 == pump:5!2"]
  expect unserved_names(plan(drawn(lines, reserve: 10))) == ["b", "mill", "pump"]
  expect unserved_names(plan(drawn(lines, reserve: 0))) == ["a", "clinic", "b"]
}

test "a plan can take three operations where moving one branch takes two" {
  lines = ["east=9 -- pole -- stub", "north=9 .. pole -- homes:1 -- mast .. north"]
  result = plan(drawn(lines, faults: ["east", "stub"]))
  expect steps(result) == "open east-pole, open pole-stub, close north-pole"
}

test "a plan can shed a consumer to serve an equal one" {
  result = plan(drawn(["mill:5 .. north=10 -- shop:5", "north -- farm:5", "north -- homes:5"]))
  expect steps(result) == "open north-farm, open north-homes, close mill-north"
}
