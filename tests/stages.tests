// A plan's two stages, and the pause between them.

import switching { check, plan }
import ./samples { drawn, edge }

test "with no manual switch, the pause is at the end" {
  result = plan(drawn([each("north=9 -- pole", "north=9 ==m mast -- pole")], faults: ["pole"]))
  expect result.operations.size == 1 and result.pause() == result
}

test "a list of one's own may move manual switches, and then has no pause" {
  network = drawn(["north=9 -- homes:4 ..m south=9"])
  (breaker, tie) = (edge(network, "north-homes"), edge(network, "homes-south"))
  expect check(network, [:open(breaker), :close(tie)]).pause() is none

  remote = check(network, [:open(breaker)])
  expect remote.pause() == remote
}
