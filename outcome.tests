import ./switching { check }
import ./tests/samples { drawn, edge, node }

test "an overload is noticed if opening a switch would reduce it, even without clearing it" {
  network = drawn(["north=4 == a:5 -- b:1", "south=9 --1 c:2"])
  (lane, breaker) = (edge(network, "a-b"), edge(network, "south-c"))
  expect reducible_overload(check(network, [:open(breaker)])) == :node(node(network, "north"))
  expect reducible_overload(check(network, [:open(lane)])) == :edge(breaker)
  expect reducible_overload(check(network, [:open(lane), :open(breaker)])) is none
}
