# Notes

## Open questions
- **May a consumer who has a sound supply be cut off for a more important one?** SPEC.md only speaks of "room to spare", so the answer here is no. Priorities decide who gets spare room, and who is shed from an overloaded branch.
- **May the plan shed load?** SPEC.md asks for overloads to be relieved, and doesn't say what happens when no neighbor has room. The answer here is yes, since an overloaded branch that's left alone fails for everyone on it.
- **Where on its edge is a switch?** An open switch is taken to disconnect its edge at both ends. A line with a switch at just one end has to be given as two edges.

## Rules that must always hold
1. No step closes a loop or joins two sources.
2. No step feeds a faulted part, and no fault is still fed when the plan ends.
3. No step pushes an edge or a source beyond its capacity. One that's already overloaded never gets more.
4. Each edge's reported load is exactly the sum of the loads that it feeds, and the consumers reported as unserved are exactly those with no path to a working source.
5. A consumer whose supply is neither faulted nor overloaded still has supply when the plan ends.
6. The plan leaves no overload that opening a switch could reduce.
