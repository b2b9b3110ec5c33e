// Why no setting of the switches puts less load on a part than having them all open.

part of outcome

proof fn feeds_with_all_open(network: Network, other: Network, part: Part, node: Int) {
  require rules.only_opens(network, other)

  spec opened = rules.with_switches_open(network)
  claim if rules.feeds(opened, part, node) { rules.feeds(other, part, node) }

  prove every path: Path {
    if rules.supplies(opened, path, node) { rules.supplies(other, path, node) }
  }
}

proof fn load_with_all_open(network: Network, other: Network, part: Part) {
  require rules.only_opens(network, other)

  spec opened = rules.with_switches_open(network)
  claim rules.load_on(opened, part) <= rules.load_on(other, part)

  prove every node in 0..network.nodes.size {
    if rules.feeds(opened, part, node) { rules.feeds(other, part, node) }
  } by {
    feeds_with_all_open(network, other, part, node)
  }
}

proof fn all_open_carries_the_least(network: Network) {
  spec opened = rules.with_switches_open(network)
  claim rules.only_opens(network, opened)
  claim every other: Network {
    every part: Part {
      if rules.only_opens(network, other) {
        rules.load_on(opened, part) <= rules.load_on(other, part)
      }
    }
  } by {
    load_with_all_open(network, other, part)
  }
}
