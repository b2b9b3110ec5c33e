// The rules for a consumer who is just one switch away from a supply.

import switching { plan }
import ./samples { drawn, steps, unserved_names }

test "a tie that's of no use doesn't hide one for which room can be made" {
  result = plan(drawn(["farm:4 .. north=0 -- pole .. south=9", "farm .. pole"]))
  expect steps(result) == "open north-pole, close pole-south, close farm-pole"
}

test "a consumer who can't be served doesn't keep another from being served" {
  result =
    plan(drawn(["mill:3!1 .. north=7 -- shop:5", "north -- pole .. south=9", "pole .. farm:6"]))
  expect unserved_names(result) == ["mill"]
}

test "a junction that tidying feeds is used to make room" {
  network = drawn([
    "north=9 ==4 a:4 -- pole .. farm:1",
    "south=99 --6 hub -- b:6 == c:6",
    "a .. hub .. pole",
  ])

  expect unserved_names(plan(network)) == ["b", "c"]
}
