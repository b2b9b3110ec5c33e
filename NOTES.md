# Notes

## Open questions
- **May a consumer who has a sound supply be cut off for a more important one?** SPEC.md only speaks of "room to spare", so the answer here is no. Priorities decide who gets spare room, and who is shed from an overloaded branch.
- **May the plan shed load?** SPEC.md asks for overloads to be relieved, and doesn't say what happens when no neighbor has room. The answer here is yes, since an overloaded branch that's left alone fails for everyone on it.
- **Where on its edge is a switch?** An open switch is taken to disconnect its edge at both ends. A line with a switch at just one end has to be given as two edges.
- **How close to the best plan must it come?** SPEC.md doesn't say, and the answer here is a quick search that can miss. An overloaded source of 10 with loads of 6, 5 and 5 keeps the 6 and sheds both 5s. A consumer who is several switches from a supply can lose their room to a lower priority. An exact search would mend both, but only for small networks.

## Rules that must always hold
1. No step closes a loop or joins two sources.
2. No step feeds a faulted part, and no fault is still fed when the plan ends.
3. No step pushes an edge or a source beyond its capacity. One that's already overloaded never gets more.
4. Each edge's reported load is exactly the sum of the loads that it feeds, and the consumers reported as unserved are exactly those with no path to a working source.
5. A consumer whose supply is neither faulted nor overloaded still has supply when the plan ends.
6. The plan leaves no overload that opening a switch could reduce.
7. A refusal's reason is true, and names the part and the step that have the problem.

## Other rules
- A branch is moved by opening first and closing afterward, so its consumers are interrupted, even if their supply was sound. They're off for just one step where the order allows it.
- Switches that feed a fault open first, then the others that isolate a fault or shed load. The moves follow, highest priority first, except that one which cuts off nobody else goes before one that does. A move that another is fed through comes before it, and is at least as urgent.
- Within one priority, serving more load is better than serving more consumers, and the largest loads are placed first, unless moving whole branches does better. Fewer operations only count after that.
- To make room for one consumer, at most 64 branches are moved to neighbors that then have to pass load on in their turn. So room is found along a chain of 65 full feeders, but no further.
- A consumer with no load is restored like any other. A junction that serves nobody is only fed if leaving it without supply would take as many operations, or more.
- Nodes that fixed edges join get supply together or not at all. So a consumer who is fixed to a fault, or to an edge that would be overloaded even with every switch beyond it open, goes unserved, and so may those fed through them. Rule 5 doesn't count their supply as sound.
- For rule 5, overloads are judged once the faults are cut off, so one that goes away with a fault costs nobody their supply. Those who are fixed to a working source always keep theirs.
- A switch with no supply at either end is left as it is, even next to a fault. A plan keeps faults dead, but doesn't fence them off for a repair crew.
- A faulted source still counts as a source, so a network that joins it to another one is refused. So is a loop in a part with no supply.
- A network is refused if its loads add up to more than an Int holds.
- The same network always gets the same plan.
