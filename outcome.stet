// Checks what `plan` promises of its final layout, beyond the safety of the steps that lead there.
// `check` doesn't ask these of a caller's own list.

import ./fixed { Fixed, open_switches }
import ./flow { Flow }
import ./network { Network, NodeId, Part, Wiring }
import ./replay { Plan }
import ./rules
import ./sound

// A consumer whose supply was sound at the start, if the plan leaves one without it.
pub fn lost_consumer(start: Network, wiring: Wiring, plan: Plan) -> NodeId? {
  proved require start.is_wired_by(wiring)
  claim (result is none) == rules.keeps_sound_supply(start, plan.network)
  claim if result is none { rules.spares_healthy_feeders(start, plan.network) }

  proof sound.healthy_feeders_are_sound(start)
  if plan.unserved.is_empty() { return none }
  is_sound = sound.supply(start, wiring)
  try plan.unserved.first_where(consumer => is_sound[consumer])
}

// An overload that would be smaller with more switches open, if the plan leaves one.
pub fn reducible_overload(plan: Plan) -> Part? {
  claim (result is none) == rules.is_relieved(plan.network)

  if plan.overloaded.is_empty() { return none }
  wiring = plan.network.wiring() catch _ { panic("a plan's network is well formed") }
  least = Fixed.of(plan.network, wiring).flow
  proof rules.all_open_carries_the_least(plan.network)
  for at, part in plan.overloaded {
    invariant every earlier in plan.overloaded[..at] {
      rules.load_on(plan.network, earlier)
        <= rules.load_on(rules.with_switches_open(plan.network), earlier)
    }

    if least.load_on(part) < plan.load_on(part) { return part }
  }

  none
}

// The same, with only remote switches to open.
pub fn remotely_reducible_overload(pause: Plan) -> Part? {
  claim if result is none { rules.is_relieved_remotely(pause.network) }

  if pause.overloaded.is_empty() { return none }
  wiring = pause.network.wiring() catch _ { panic("a plan's network is well formed") }
  var opened = copy pause.network
  open_switches(edit opened, edge => not edge.is_manual)
  prove opened == rules.with_opened(pause.network, edge => not edge.is_manual)
  least = Flow.of_well_formed(opened, wiring)
  proof rules.remote_open_carries_the_least(pause.network)
  try pause.overloaded.first_where(part => least.load_on(part) < pause.load_on(part))
}

// Whether the end serves someone whom the pause doesn't, or lessens an overload.
pub fn gains(pause: Plan, end: Plan) -> Bool {
  claim if result { rules.is_worth_a_crew(pause.network, end.network) }

  still_unserved = Set.of(end.unserved)
  pause.unserved.any(consumer => not still_unserved.has(consumer))
    or pause.overloaded.any(part => end.load_on(part) < pause.load_on(part))
}
