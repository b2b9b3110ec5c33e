// What's worked out once from a network as it was given. Sound supply and new load are judged from
// that, even in a draft that starts from the pause.

import ../network { Network, Wiring }
import ./draft { Draft, Layout }
import ./limits { Limits }
import ./sections { Sections }

pub type Survey { wiring: Wiring, limits: Limits, pub readonly sections: Sections }

pub fn Survey.of(network: Network) -> Survey {
  wiring = network.wiring() catch _ { panic("a network that's planned for is well formed") }
  limits = Limits.of(network, wiring)
  Survey { sections: Sections.of(network, wiring, limits), wiring, limits }
}

// `start` is the network itself, or the same with some of its switches moved.
pub fn Survey.standing(self, start: Network) -> Draft {
  Draft.new(start, @wiring, @sections, @limits)
}

// A layout that has been found already, and so has no overload that a switch could reduce.
pub fn Survey.draft(self, start: Network, layout: Layout) -> Draft {
  from self, start

  var draft = Draft.of(start, @wiring, @sections, @limits, layout)
  draft.accept_overloads()
  draft
}
