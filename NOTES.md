# Notes

README.md explains the terms, and gives the rules that aren't here.

## Rules that must always hold
1. No step closes a loop or joins two sources.
2. No step feeds a faulted part, and no fault is still fed at the pause or when the plan ends.
3. No step pushes an edge or a source beyond its capacity. One that's already overloaded never gets more.
4. Each edge's reported load is exactly the sum of the loads that it feeds, and the consumers reported as unserved are exactly those with no path to a working source. That goes for the pause and for the end.
5. A consumer whose supply is sound still has supply when the plan ends. Such a supply is never taken away for a more important consumer.
6. The plan leaves no overload that opening a switch could reduce.
7. A refusal's reason is true, and names the part and the step that have the problem.
8. Nobody is left without supply for the sake of less important consumers whose supply wasn't sound, however many switches lie on the way to them, within the limit that README.md gives.
9. The control room can reach the pause without a crew, and can wait there for hours. The remote stage moves only remote switches, leaves no overload that opening one could reduce, leaves nobody off for a move that's half made, and serves no less than the plan for the network with its manual switches fixed. It keeps every rule here as a plan for that network.
10. No plan uses the reserve of an edge or a source to take on new load. At the pause and at the end, a part that has any is left with at least the reserve's share of its capacity free, with nothing rounded in the load's favor.
11. No district is served worse, by priority and load, because of one that no edge joins to it. That's at the end, and at the pause if there is one, against its plan alone with its nodes and edges in the same order.
12. No job of a crew's is for nothing. Where a crew stage falls into jobs that share no source, at the pause or at the end, each gives a sound supply back, lessens an overload, or serves more. With no pause, that's judged from the network as it was given, and cutting off a fault is a gain too.

## Other rules
- Nodes that fixed edges join get supply together or not at all. So a consumer who is fixed to a fault, or to an edge that would be overloaded even with every switch beyond it open, goes unserved, and so may those fed through them. Those who are fixed to a working source always keep their supply.
- At the end, sound supply and new load are judged from the network as it was given, and not from the pause. So a sound consumer whom the remote stage cut off gets supply back, even on a feeder that's into its reserve.
- Consumers beyond a fault count as a part's own if closed switches join them to it and to a working source in the network as given. So a full substation may take them back by another feeder.
- Being into the reserve makes no supply unsound, and an overload is only shed down to the capacity. Load is shed when no neighbor has room.
- A consumer with no load is restored like any other, and is never new load. A junction that serves nobody is only fed if leaving it without supply would take as many operations, or more.
- Rule 8 is judged from the final layout, for each unserved consumer, whether they were shed or cut off by a fault. Everyone of the same or a higher priority who is served, and everyone whose supply was sound, stays fed along the same path, and all else is cut off as far as the switches allow. There must then be no route to that consumer, through parts without supply, that feeds no fault and has room for all that it picks up. Those on such a route are served too, even if someone who outranks them then goes without.
- Within one priority, serving more load is better than serving more consumers, and the largest loads are placed first, unless moving whole branches does better. Fewer operations only count after that, so any gain outranks any number of manual ones.
- A job that moves only remote switches waits for the crew if the pause would otherwise serve less, even where it gives a sound supply back. It also waits if it would take away a supply that's sound with the manual switches fixed. The crew may count that same supply as overloaded, since the remote stage cuts off more load with a fault.
- In each stage, switches that feed a fault open first, then the others that isolate a fault or shed load. The moves follow, highest priority first, except that one which cuts off nobody else goes before one that does. A move that another is fed through comes before it, and is at least as urgent. A move opens first and closes afterward, and its consumers are off for just one step where the order allows it.
- To make room for one consumer, at most 64 branches are moved to neighbors that then have to pass load on in their turn. So room is found along a chain of 65 full feeders, but no further.
- A faulted source still counts as a source, so a network that joins it to another one is refused. So is a loop among nodes with no supply.
- The same network always gets the same plan.
