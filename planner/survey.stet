// What's worked out once from a network as it was given. Sound supply and new load are judged from
// that, even in a draft that starts from the pause.

import ../network { Network, Wiring }
import ./limits { Limits }
import ./sections { Sections }

pub type Survey {
  pub readonly wiring: Wiring,
  pub readonly limits: Limits,
  pub readonly sections: Sections,
}

pub fn Survey.of(network: Network) -> Survey {
  wiring = network.wiring() catch _ { panic("a network that's planned for is well formed") }
  limits = Limits.of(network, wiring)
  Survey { sections: Sections.of(network, wiring, limits), wiring, limits }
}
