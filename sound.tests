import ./tests/model
import ./tests/samples

fn sound_consumers(network: Network) -> List<Int> {
  is_sound = supply(network, network.wiring()).items
  List
    .filled_by(is_sound.size, at => at)
    .filter(at => is_sound[at] and network.nodes[at].role is :consumer(_, _))
}

fn sound_names(lines: [Str], faults: [Str] = []) -> List<Text> {
  network = samples.drawn(lines, faults)
  sound_consumers(network).map(at => network.nodes[at].name)
}

test "supply is sound as far as the last switch before a fault" {
  expect sound_names(["north=9 -- a:1 -- b:1 == c:1", "b -- d:1"], faults: ["c"]) == ["a"]
}

test "an overload that isolating a fault clears takes nobody's supply" {
  expect sound_names(["north=3 -- a:3 -- b:1"], faults: ["b"]) == ["a"]
}

test "beyond an overloaded fixed edge, supply is sound only if opening switches clears that" {
  expect sound_names(["north=9 -- a:1 ==2 b:2 -- c:1", "a -- d:1"]) == ["a", "b", "d"]
  expect sound_names(["north=9 -- a:1 ==2 b:3 -- c:1", "a -- d:1"]) == []
  expect sound_names(["north=9 == a:1 ==2 b:3 -- c:1", "a -- d:1"]) == ["a", "b", "d"]
}

test "the sound supply agrees with the plain model" (seed: u32) {
  network = samples.radial_network(seed, max_nodes: 30)
  if model.has_inseparable_fault(network) { return }
  expect sound_consumers(network) == model.soundly_supplied(network)
}
