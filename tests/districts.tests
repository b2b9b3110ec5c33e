// No district is served worse because of one that isn't connected to it.

import switching { plan }
import ./samples { drawn, steps }

test "trouble in one district doesn't shed a shop in another" {
  result = plan(drawn([
    "north=99 .. a:3 -- b:4 ..15 north",
    "a -- c:6 -- clinic:7!2 -- mill:9",
    "clinic ..14 north",
    "east=4 -- d:1 .. west=1",
    "south=4 -- shop:2",
    "south -- e:3 -- f:1!2 .. east",
  ]))

  expect result.unserved.is_empty()
  expect steps(result) == "close north-a, open east-d, close d-west, open south-e, close f-east"
}
