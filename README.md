# switching

This Stet package plans how to restore supply in a distribution network, such as a town's electricity grid. Such a network has to run as separate trees, so that each consumer is fed along exactly one path, and its spare links stay open until they're needed.

You give the package the sources, loads, capacities, switch positions and faults. It returns a safe, ordered list of switch operations that isolates the faults, relieves overloads and restores supply. It also reports the load on each edge, and the consumers who are still unserved. Read [What could hurt you](#what-could-hurt-you) before you act on a plan.

## Making a plan

Add the package to your project with `stet add PATH/TO/THIS/FOLDER grid/switching`. Then describe the network, mark its faults and call `plan`. In this program, the trunk from the north has failed, and the south has room for the clinic but not for the mill.

```stet
import grid/switching { Network }

fn main() {
  var network = Network {}
  north = network.add_source("north", capacity: 100)
  south = network.add_source("south", capacity: 60)
  clinic = network.add_consumer("clinic", load: 40, priority: 1)
  mill = network.add_consumer("mill", load: 30)

  trunk = network.add_edge("trunk", north, clinic, capacity: 100, position: :closed)
  network.add_edge("mill lane", clinic, mill, capacity: 50, position: :closed)
  tie = network.add_edge("tie", clinic, south, capacity: 80, position: :open)
  network.edges[trunk].is_faulted = true

  plan = switching.plan(network)
  for operation in plan.operations { Console.print(network.describe(operation)) }
  Console.print("the tie carries {plan.edge_loads[tie]}")
  for consumer in plan.unserved { Console.print("unserved: {network.nodes[consumer].name}") }
  for part in plan.overloaded { Console.print("still overloaded: {network.name_of(part)}") }
}
```

It prints this:

```text
open trunk
open mill lane
close tie
the tie carries 40
unserved: mill
```

demo/main.stet is a larger example, in which a full neighbor passes a branch on to make room.

## The words used here

- A **node** is a source, a consumer or a junction, and an **edge** joins two nodes. A **part** is a node or an edge.
- A **tie** is an open switch that could feed one of its ends from the other. A **branch** is all that's fed through one switch. To **move** a branch is to open that switch and then close a tie, and to **shed** it is to leave it without supply.
- A consumer's supply is **sound** if its path from the source has no fault on it, and has no overload once the faults are cut off. Nor is it sound if it has to be cut off along with a fault, or with an overloaded edge, because no switch lies between them. A plan never ends with a sound supply taken away, even for a more important consumer.
- A **remote** switch is moved from the control room, and a **manual** one needs a crew. A plan first does what the control room can, and then has a **pause** in which to wait for the crew.
- A **district** is a piece of the network that no edge joins to the rest.
- One plan **serves more** than another if it serves more load at the highest priority where they differ, or else more consumers there. No amount of a lower priority outweighs that.

## The network and the plan

**A network** is plain data, so you can change its `nodes` and `edges` directly, but don't remove or reorder them, since an id is a position.
- Loads and capacities are whole numbers from 0 up, in any one unit. Loads simply add: voltage, losses and generation aren't modeled.
- A larger priority is more important.
- An edge is `:closed`, `:open`, or `:fixed` if it has no switch. An open switch disconnects its edge at both ends, so give a line with a switch at one end as two edges, with a junction (`add_junction`) between them.
- A switch is remote unless it has `is_manual` set. That mark means nothing on a fixed edge.
- Any node or edge may have `is_faulted` set. A faulted source is out of service.
- Its `reserve` is the percentage of each capacity that a plan keeps free of new load, as [a later section](#keeping-capacity-in-reserve) explains.

**`plan(network)`** returns a `Plan`.

| Field | What it holds |
|-|-|
| `operations` | These are the `:open(edge)` and `:close(edge)` steps, to be carried out in order. |
| `edge_loads[edge]` | This is the load on each edge at the end. |
| `node_loads[node]` | This is the load that's fed at or through each node. For a source, it's all that it supplies. |
| `unserved` | These are the consumers with no supply at the end. |
| `overloaded` | These are the parts with an overload that no switch can clear. |
| `network` | This is the network with its switches in their final positions, to plan from next time. |
| `pause()` | This is the plan as far as its pause, as a `Plan` of its own, or none if there's no pause. |

**`check(network, operations)`** returns the same for a list of your own, or fails at its first unsafe step. With an empty list, it gives the present loads, unless a fault is being fed. It accepts the same lists however the switches are marked, and doesn't split one into stages: its pause is at the end if it moves no manual switch, and otherwise it has none.

Both fail with a `Refusal`, which prints as a sentence, and has the `problem` and the `step` as data. They refuse a network that already has a loop or two joined sources. `plan` also refuses one with no switch between a fault and a working source: shut that source down, mark it as faulted, and plan again.

Each district is planned for by itself, so trouble in one never costs another its supply. Their operations come in one list, by priority, and whether there's a pause is decided for the whole network.

## A plan in two stages

In this program, the shop has a fault, and the switch between it and the homes is manual. So the control room has to cut off the homes too, and the crew gives their supply back.

```stet
import grid/switching { Network }

fn main() {
  var network = Network {}
  north = network.add_source("north", capacity: 30)
  south = network.add_source("south", capacity: 20)
  homes = network.add_consumer("homes", load: 4)
  shop = network.add_consumer("shop", load: 3)
  farm = network.add_consumer("farm", load: 6)

  network.add_edge("breaker", north, homes, capacity: 30, position: :closed)
  network.add_edge("shop lane", homes, shop, capacity: 30, position: :closed, is_manual: true)
  network.add_edge("farm lane", shop, farm, capacity: 30, position: :closed)
  network.add_edge("tie", farm, south, capacity: 20, position: :open)
  network.nodes[shop].is_faulted = true

  plan = switching.plan(network)
  var done = 0
  if plan.pause() is some(pause) {
    for operation in pause.operations { Console.print("remote: {network.describe(operation)}") }
    for consumer in pause.unserved { Console.print("waiting: {network.nodes[consumer].name}") }
    done = pause.operations.size
  }

  for operation in plan.operations[done..] { Console.print("crew: {network.describe(operation)}") }
  for consumer in plan.unserved { Console.print("unserved: {network.nodes[consumer].name}") }
}
```

It prints this:

```text
remote: open breaker
remote: open farm lane
remote: close tie
waiting: homes
waiting: shop
crew: open shop lane
crew: close breaker
unserved: shop
```

**The remote stage** moves only remote switches. It's planned as if each closed manual switch were a fixed edge, and each open one weren't there, so it may cut off more than a crew would have to.

**The pause** is the state that it leaves, which is safe to wait in. `pause.operations.size` says how many of the plan's operations come before it, which may be 0. Its other fields give the loads, the unserved consumers, the overloads and the network at that point. With no manual switch, or nothing for a crew to gain, the pause is at the end.

**The crew stage** is the rest of the operations, and may move any switch, even one that the remote stage moved. It gives supply back to those whose supply was sound, which may cost someone else the room that they had at the pause. Between crew stages that serve the same, it prefers fewer manual operations, and then fewer in all.

The crew's work falls into **jobs** that share no source. Each job gives a sound supply back, lessens an overload or serves more, and the other switches stay as they are at the pause. A job that would move only remote switches is done before the pause instead, unless the pause would then serve less, or lose a supply that's sound with the manual switches fixed.

If no remote switch lies between some fault and a working source that feeds it, there's no safe state to wait in. `plan.pause()` is then none, and every operation is in the crew stage.

## Keeping capacity in reserve

Loads are estimates, and they climb while a repair goes on. Set a network's `reserve`, and a plan puts new load on an edge or a source only if that part is left with at least this share of its capacity free.

```stet
import grid/switching { Network }

fn main() {
  var network = Network { reserve: 10 }
  east = network.add_source("east", capacity: 20)
  south = network.add_source("south", capacity: 30)
  homes = network.add_consumer("homes", load: 19)

  network.add_edge("east tie", homes, east, capacity: 50, position: :open)
  network.add_edge("south tie", homes, south, capacity: 50, position: :open)

  plan = switching.plan(network)
  for operation in plan.operations { Console.print(network.describe(operation)) }
}
```

The east could carry the homes, but not with a tenth to spare, so it prints this:

```text
close south tie
```

- **The reserve is a `Percent`,** a whole number from 0 to 100, and is 0 unless it's set. Any other value fails to compile or panics, so read one from outside with `Percent.of(n)`, which is none if n is out of range. The networks that a plan reports keep it.
- **It holds at the pause and at the end.** Between steps, only the capacity counts. Nothing is rounded in the load's favor: a capacity of 15 takes a load of 13 with a reserve of 13, but not with 14.
- **It isn't room,** for any priority, or for a branch that's moved off an overload. The plan takes another tie, makes room, or leaves the consumer unserved. You can always plan again with a smaller reserve.
- **New load is that of any consumer whom the part doesn't feed in the network that you gave.** A part that's already into its reserve may keep its own consumers, and get them back after an interruption, up to its capacity. That isn't an overload, and nobody is moved or shed for it. But to take on anyone else it has to end with its whole reserve free, even if its total goes down.
- **Nothing is fed beyond an open switch or a faulted source,** so all load that's restored there is new, even on the lines that usually carry it. The same goes for whoever is unserved in `plan.network` when you plan from that again.
- **`check` ignores it,** and it makes no difference to which networks are refused.

**A feeder that runs inside its reserve may not get all of its own consumers back** after its breaker trips or its source is lost, since they're then new load on their own line. If a plan leaves them off, plan again with a smaller reserve.

## What could hurt you

The networks here are written as the tests write them, and tests/hazards.tests runs each one. `north=9` is a source with its capacity, `homes:4` is a consumer with its load, `clinic:5!2` is one with a priority of 2, and a new bare name is a junction. `--` is a closed switch, `..` is an open one and `==` is an edge with no switch. An `m` marks a switch as manual.

- **A fault is kept dead, but isn't fenced off for its repair.** A switch with no supply at either end is left as it is, even next to a fault. In `north=9 -- pole -- mast -- homes:4`, with north-pole and the mast faulted, the plan only opens north-pole. Both of the mast's switches stay closed.
- **One fault behind a manual breaker takes away the pause everywhere,** even in other districts. Take `north=9 --m pole` and `south=9 -- mast -- clinic:5!2 .. east=9`, with the pole and the mast faulted. The plan has no pause, and starts with the manual switch. If you follow it in order, the mast's fault stays fed and the clinic isn't moved until a crew comes, though remote switches could do both.
- **A sound consumer of any priority may be interrupted for a small gain,** since a move opens before it closes. Take `north=10 -- homes:5 --m clinic:5!2 ..m south=9` and `homes .. shed:1!-1`. The clinic is off while the crew goes from one manual switch to the other, just so that the shed can be served.
- **Planning again from the pause, with a reserve, can leave someone off.** In `north=20 -- homes:19 --m pole`, with the pole faulted and a reserve of 10, the homes are off at the pause, and the crew gives their supply back. A new plan from the pause's network counts them as new load, and leaves them off.
- **A smaller reserve now and then serves less,** so compare the two plans. Take `north=11 -- a:1!2 -- clinic:5!2 -- b:6` and `north .. mill:6 == pump:5!2`. With a reserve of 10, the plan serves 6 of the top priority. With none it serves 5, and cuts off the clinic.
- **A plan can take more operations than it needs.** Take `east=9 -- pole -- stub` and `north=9 .. pole -- homes:1 -- mast .. north`, with east and the stub faulted. The plan opens east-pole, opens pole-stub and closes north-pole. Opening pole-homes and closing mast-north would have been enough.
- **A plan can shed a consumer to serve an equal one.** Take `mill:5 .. north=10 -- shop:5`, `north -- farm:5` and `north -- homes:5`. The plan cuts off the farm and the homes, and connects the mill, which had no supply. Opening just one switch would have served as much.

## What's proved

These hold for every `Plan`, from either call, and for its pause. rules.stet states them in terms of paths through the network.
- Each step moves one switch, and the steps lead from your network to `plan.network`.
- No step closes a loop or joins two sources.
- No step feeds a faulted part that wasn't fed already, no switch closes while any fault is fed, and none is fed at the end.
- No step pushes an edge or a source beyond its capacity, or adds to an overload that's already there.
- Each reported load is exactly the sum of the loads that the edge or node feeds. `unserved` has just the consumers with no path to a working source, and `overloaded` has just the parts that are beyond their capacity.

These hold too for a `Plan` from `plan`.
- A consumer with a sound supply still has supply at the end, though a move may interrupt it. In particular, if a source has no fault or overload on any of its feeders, and isn't overloaded itself, none of its consumers is left unserved.
- No overload is left that opening more switches could reduce.
- At the pause and at the end, each edge or source that has new load has at least the reserve's share of its capacity free. So no part that's left in its reserve carries more than it did in the network that you gave. Both reported networks have the reserve that you gave.
- It has a pause unless some fault has no remote switch between it and a working source that feeds it. Then it has none.
- The operations before the pause are the plan's first, and move only remote switches. They leave no overload that opening more remote switches could reduce.
- A consumer whose supply is sound, with closed manual switches taken as fixed edges, has supply at the pause.
- If any operations come after the pause, they serve someone whom the pause doesn't, or lessen an overload. It isn't proved that they need a crew, or that they serve more in all.

No supply beyond an overload is sound, so the proofs would let a plan cut off everyone there, however small the overload. How much it sheds, and whom it puts first, are only tested.

The search itself isn't proved. Its answer is **checked on every call** against all of the rules above, and it's those checks which are proved. If the search ever broke a rule, `plan` would panic rather than return its answer.

These hold for every `Refusal`, and reasons.stet states them.
- Its `problem` is true of the very edge, source or fault that it names. If it has a `step`, which counts from 0, that step has the problem, and the steps before it are safe.
- Neither call accepts a malformed network: one with a loop, joined sources, an edge to an unknown node, or loads that add up to more than an Int holds.
- `plan` refuses just those networks, and the ones with a fault fixed to a working source.
- On a network that isn't malformed, `check` refuses no list that's safe and leaves no fault fed.

The proofs are about calls that return or refuse. They don't say that a call ends, or that it doesn't panic. Indexes and sums are guarded at run time.

## What's only tested

These are tested on random networks, against a slow, plain model or a known answer. The rules that one plan can be judged by are in tests/judges, and tests/every_rule.tests lists the kinds of network that are checked against all of those.
- `plan` finds a plan, without a panic, for any network that it doesn't refuse.
- It restores supply, as far as any reserve allows. The proofs would accept a plan that restored nobody.
  - If closing one tie or moving one branch would serve everyone, the plan does. With no manual switch, it takes no more operations in any of these networks, though [one above](#what-could-hurt-you) shows that it can.
  - No consumer is left whom closing one more switch could serve, wherever that switch is. That holds even if one branch had to move first, or else if lower priorities with no sound supply had to give up their room.
  - Nobody is left without supply for the sake of less important consumers whose supply wasn't sound. If cutting those off would leave a route with room, across any number of switches, the consumer is served, within the limit below. NOTES.md spells this out.
- The remote stage serves no less than the plan for the network with its closed manual switches fixed and its open ones removed. It restores supply by the same rules, and leaves no move half made.
- The end serves no less, by priority and load, than the plan for the same network with every switch remote.
- Each of a crew's jobs gains something by itself. After a pause, it also moves a manual switch, unless the pause would otherwise serve less or lose a sound supply.
- A district is served no worse than when it's planned alone, at the end and at any pause.
- No switch is operated twice in a stage, none with no supply at either end, and none at all if there's nothing to mend.
- The operations of each stage come in the order that NOTES.md gives.

Only examples test who gets scarce room, how far room is passed along, and the wording of a refusal, including the names in it.

A test tries every setting of the switches on several hundred networks of up to 9 nodes. On all but one, the plan serves as much as these rules allow, in the fewest operations. With manual switches, the same goes for the crew stage on all but two, counting manual operations first. With a reserve and no manual switch, it goes for all but two as well. Other tests keep the totals for 5,000 networks of up to 40 nodes, and for 500 towns with manual switches, from getting worse.

## The limits of the search

**The plan isn't always the best possible one,** since the package makes no exact search for that. It may miss the best packing within one priority, as with loads of 6, 5 and 5 on a source of 10. It may also miss a gain that needs those who stay served to be moved. A crew stage may have more manual operations than it needs, mostly when a large outage takes many moves.

**The limit on routes is 1,000 searches for one consumer.** After that, the planner gives up on them, and on routes through them. One search covers any number of switches and routes. More are only needed when the lightest way gets round a fixed edge that's too thin, by leaving that group of fixed nodes and coming back to it, which would close a loop. It takes 500 such edges in a line to reach the limit, and far fewer if each one multiplies the ways to try. A network with no fixed edge that's too thin for a route never needs a second search.

**The limit on making room by several moves is 30 million steps,** or about a second, for each of the few attempts that a district gets. Weighing up one move is a step, and searching one node for ties is three. After that, the first failure to make room under a source is the last try there. In the large networks that were timed, this cost at most 0.3% of the load, and 2% of the top priority's. It doesn't limit the search for one move or for a route, so nothing that's promised above depends on it.

## Speed

test/large.stet and test/heat_wave.stet plan for these networks, and took about this long on one core.

| Network | Nodes | Operations | Time |
|-|-:|-:|-:|
| One of 9 substations lost | 8,100 | 70 | 0.04 s |
| The same, with too little room for its load | 8,100 | 330 | 1.2 s |
| All 9 overloaded | 8,100 | 520 | 2.5 s |
| One switch in 200 faulted, and a substation weakened | 8,100 | 95 | 0.05 s |
| One of 121 substations lost | 108,900 | 50 | 0.6 s |
| All 121 lost | 108,900 | 0 | 0.2 s |
| All 121 overloaded | 108,900 | 6,750 | 16 s |
| Three long lines with 400 ties, one of them overloaded | 6,003 | 320 | 2.5 s |

With two switches in three marked as manual, each plan took 2 to 4 times as long. slow/scarce_room.stet times the second and third that way, and the gate doesn't run it.

A reserve costs little time in itself, and with one of 10, the first, third and fifth of these took at most twice as long. But it makes room scarcer, and the search is then as slow as it is with smaller capacities. With a reserve of 20, the first network has too little room, and takes as long as the second.

The search is slowest when room is scarce: with ten of 100 substations lost and little room, a network of 90,000 nodes took 6 s. Checking a switch that opens takes next to no time. One that closes takes time in proportion to its tree, or to the whole network if that tree is large or has an overload.
