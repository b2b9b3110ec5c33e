import ./switching { Operation, check }
import ./tests/samples { drawn, edge, node }

test "an overload is noticed if opening a switch would reduce it, even without clearing it" {
  network = drawn(["north=4 == a:5 -- b:1", "south=9 --1 c:2"])
  (lane, breaker) = (edge(network, "a-b"), edge(network, "south-c"))
  expect reducible_overload(check(network, [:open(breaker)]), :all) == :node(node(network, "north"))
  expect reducible_overload(check(network, [:open(lane)]), :all) == :edge(breaker)
  expect reducible_overload(check(network, [:open(lane), :open(breaker)]), :all) is none
}

test "cutting off a sound supply is noticed, and cutting off a faulted or overloaded one isn't" {
  network = drawn(["north=9 -- a:1 -- b:1 -- c:1", "south=1 -- d:2"], faults: ["b"])
  shed = Operation.open(edge(network, "south-d"))
  nearest = check(network, [:open(edge(network, "a-b")), shed])
  expect lost_consumer(network, network.wiring(), nearest) is none

  too_far = check(network, [:open(edge(network, "north-a")), shed])
  expect lost_consumer(network, network.wiring(), too_far) == node(network, "a")
}

test "at a pause, an overload is noticed only if opening a remote switch would reduce it" {
  network = drawn(["north=4 --m a:5 -- b:1"])
  expect reducible_overload(check(network, []), :remote) == :node(node(network, "north"))
  expect reducible_overload(check(network, [:open(edge(network, "a-b"))]), :remote) is none
}
