// Checks what `plan` promises of its pause and of its end, beyond the safety of the steps that lead
// there. `check` doesn't ask these of a caller's own list.

import ./fixed { open_switches }
import ./flow { Flow }
import ./network { Network, NodeId, Part, Wiring }
import ./replay { Plan }
import ./reserve
import ./rules
import ./sound

// The switches that could have been moved so far.
pub type Switches = remote | all

pub spec fn is_relieved_by(switches: Switches, network: Network) -> Bool {
  match switches {
    :remote => rules.is_relieved_remotely(network)
    :all => rules.is_relieved(network)
  }
}

// Panics unless the plan keeps each promise. For a pause, `start` is the network as the remote
// stage sees it.
pub fn enforce(start: Network, wiring: Wiring, plan: Plan, switches: Switches) {
  proved require start.is_wired_by(wiring)
  claim rules.keeps_sound_supply(start, plan.network)
  claim rules.spares_healthy_feeders(start, plan.network)
  claim is_relieved_by(switches, plan.network)
  claim rules.keeps_reserve(start, plan.network)

  bug = if switches is :remote { "the remote stage has a bug" } else { "the planner has a bug" }
  if lost_consumer(start, wiring, plan) is some(consumer) {
    panic("{bug}: it cut off {start.nodes[consumer].name}, whose supply was sound")
  }

  if reducible_overload(plan, switches) is some(part) {
    panic("{bug}: it could have relieved {start.name_of(part)}")
  }

  if reserve.intruder(start, wiring, plan) is some(consumer) {
    panic("{bug}: it used a reserve for {start.nodes[consumer].name}")
  }
}

// A consumer whose supply was sound at the start, if the plan leaves one without it.
fn lost_consumer(start: Network, wiring: Wiring, plan: Plan) -> NodeId? {
  proved require start.is_wired_by(wiring)
  claim (result is none) == rules.keeps_sound_supply(start, plan.network)
  claim if result is none { rules.spares_healthy_feeders(start, plan.network) }

  proof sound.healthy_feeders_are_sound(start)
  if plan.unserved.is_empty() { return none }
  is_sound = sound.supply(start, wiring)
  try plan.unserved.first_where(consumer => is_sound[consumer])
}

// An overload that would be smaller with more of these switches open, if the plan leaves one.
fn reducible_overload(plan: Plan, switches: Switches) -> Part? {
  claim (result is none) == is_relieved_by(switches, plan.network)

  if plan.overloaded.is_empty() { return none }
  wiring = plan.network.wiring() catch _ { panic("a plan's network is well formed") }
  var opened = copy plan.network
  open_switches(edit opened, edge => switches is :all or not edge.is_manual)
  prove opened
    == if switches is :all {
      rules.with_switches_open(plan.network)
    } else {
      rules.with_opened(plan.network, edge => not edge.is_manual)
    }

  least = Flow.of_well_formed(opened, wiring)
  proof rules.all_open_carries_the_least(plan.network)
  proof rules.remote_open_carries_the_least(plan.network)
  try plan.overloaded.first_where(part => least.load_on(part) < plan.load_on(part))
}

// Whether the end serves someone whom the pause doesn't, or lessens an overload.
pub fn gains(pause: Plan, end: Plan) -> Bool {
  claim if result { rules.is_worth_a_crew(pause.network, end.network) }

  still_unserved = Set.of(end.unserved)
  pause.unserved.any(consumer => not still_unserved.has(consumer))
    or pause.overloaded.any(part => end.load_on(part) < pause.load_on(part))
}
