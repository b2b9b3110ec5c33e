# Notes

## Open questions
- Should the pause take over a remote-only part of the crew stage that gives a sound supply back, but serves less in all? The ticket's one exception doesn't name this, but it also says that the remote stage never serves less than with its manual switches fixed. That's taken to come first, so such a part waits for the crew. It has only been seen in a network that was made for it.

## Rules that must always hold
1. No step closes a loop or joins two sources.
2. No step feeds a faulted part, and no fault is still fed at the pause or when the plan ends.
3. No step pushes an edge or a source beyond its capacity. One that's already overloaded never gets more.
4. Each edge's reported load is exactly the sum of the loads that it feeds, and the consumers reported as unserved are exactly those with no path to a working source. That goes for the pause and for the end.
5. A consumer whose supply is neither faulted nor overloaded still has supply when the plan ends. Such a sound supply is never taken away for a more important consumer.
6. The plan leaves no overload that opening a switch could reduce.
7. A refusal's reason is true, and names the part and the step that have the problem.
8. Nobody is left without supply for the sake of less important consumers whose supply wasn't sound, however many switches lie on the way to them, within the limit that README.md gives.
9. The control room can reach the pause without a crew, and can wait there for hours. The remote stage moves only remote switches, leaves no overload that opening one could reduce, leaves nobody off for a move that's half made, and serves no less than the plan for the network with its manual switches fixed.
10. No plan uses the reserve of an edge or a source to take on new load. At the pause and at the end, a part that has any is left with at least the reserve's share of its capacity free, with nothing rounded in the load's favor.
11. No district is served worse, by priority and load, because of one that no edge joins to it. That's at the end, and at the pause if there is one, against its plan alone with its nodes and edges in the same order.
12. No part of a crew's work is for nothing. Where a crew stage falls into parts that share no source, at the pause or at the end, each gives a sound supply back, lessens an overload, or serves more.

## Other rules
- Consumers beyond a fault count as a part's own if closed switches join them to it and to a working source in the network as given. So a full substation may take them back by another feeder.
- New load is judged from the network as it was given, at the end as well as at the pause. So a sound consumer whom the remote stage cut off gets supply back, as rule 5 asks, even on a feeder that's into its reserve.
- Being into the reserve isn't an overload. Nobody is moved or shed for it, it makes no supply unsound, and an overload is only shed down to the capacity.
- Wherever these rules speak of room, they mean what rule 10 allows, except in the order of operations, where only the capacity counts.
- A consumer with no load is never new load.
- The remote stage is a plan in its own right, and keeps every rule here, with each closed manual switch taken as a fixed edge and each open one as absent. So it may cut off or shed more than a crew would have to.
- If a crew stage, or one of its parts, would move only remote switches, the pause already has that layout, or one that serves more. The part only waits if the pause would otherwise serve less, or lose a supply that's sound by the remote stage's reckoning. That can be a supply which is overloaded by the crew's, since the remote stage cuts off more load with a fault.
- At the end, rules 5 and 8 judge sound supply from the network as it was given. So a sound consumer whom the remote stage cut off gets supply back, and one whom it restored may have to give up the room again.
- The end serves no less, by priority and load, than the plan for the same network with every switch remote.
- With no pause, rule 12 is judged from the network as it was given, and cutting off a fault is a gain too.
- A plan has no pause just when no remote switch lies between some fault and a working source that feeds it. All of its operations are then in the crew stage, even those in other districts.
- Wherever these rules count operations, a crew stage counts the manual ones first, and then all of them.
- `check` doesn't split a list of one's own into stages, and there's no threshold on a crew's work: any gain outranks any number of manual operations.
- The rules for the order of operations hold within each stage, and a switch may be operated once in each.
- Rule 8 is judged from the final layout, for each unserved consumer. Everyone of the same or a higher priority who is served, and everyone whose supply was sound, stays fed along the same path, and all else is cut off as far as the switches allow. There must then be no route to that consumer, through parts without supply, that feeds no fault and has room for all that it picks up. It makes no difference whether they were shed or cut off by a fault.
- Those on the route to a more important consumer are served with them, even if someone who outranks them then goes without.
- Load is shed when no neighbor has room.
- An open switch disconnects its edge at both ends.
- The plan needn't be the best possible one, and there's to be no exact search for that. It may miss the best packing within one priority, and a gain that needs those who stay served to be moved.
- A branch is moved by opening first and closing afterward, so its consumers are interrupted, even if their supply was sound. They're off for just one step where the order allows it.
- Switches that feed a fault open first, then the others that isolate a fault or shed load. The moves follow, highest priority first, except that one which cuts off nobody else goes before one that does. A move that another is fed through comes before it, and is at least as urgent.
- Within one priority, serving more load is better than serving more consumers, and the largest loads are placed first, unless moving whole branches does better. Fewer operations only count after that.
- To make room for one consumer, at most 64 branches are moved to neighbors that then have to pass load on in their turn. So room is found along a chain of 65 full feeders, but no further. That search also has a limit on its work, which README.md gives, and on which no rule that must always hold depends.
- A consumer with no load is restored like any other. A junction that serves nobody is only fed if leaving it without supply would take as many operations, or more.
- Nodes that fixed edges join get supply together or not at all. So a consumer who is fixed to a fault, or to an edge that would be overloaded even with every switch beyond it open, goes unserved, and so may those fed through them. Rule 5 doesn't count their supply as sound.
- For rule 5, overloads are judged once the faults are cut off, so one that goes away with a fault costs nobody their supply. Those who are fixed to a working source always keep theirs.
- A switch with no supply at either end is left as it is, even next to a fault. A plan keeps faults dead, but doesn't fence them off for a repair crew.
- A faulted source still counts as a source, so a network that joins it to another one is refused. So is a loop in a part with no supply.
- A network is refused if its loads add up to more than an Int holds.
- The same network always gets the same plan.
