// Trouble that one tie, or one move of a whole branch, would mend.

import switching { plan }
import ./samples { drawn, steps }

test "an overload that one move would clear costs nobody their supply" {
  result = plan(drawn(["north=99 .. a:2 ==5 b:2 --11 north", "a -- mill:7 .. b -- clinic:2!1"]))
  expect steps(result) == "open b-north, close north-a" and result.unserved.is_empty()
}

test "an island that one tie has room for isn't broken up and partly left out" {
  result = plan(drawn([
    "north=99 .. a:3 -- b:4 ..15 north",
    "a -- c:6 -- clinic:7!2 -- mill:9",
    "clinic ..14 north",
  ]))
  expect steps(result) == "close north-a" and result.unserved.is_empty()
}
