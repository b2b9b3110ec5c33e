# Reviews

## 2027-01-09, at e48214b

Four bugs. None is unsafe: no plan broke a safety rule, cut off a sound supply, used a reserve or panicked.

**Tried.** About 9 million drawn networks of up to 80 nodes, judged by a separate model. They had reserves, manual switches, several faults, overloads, ties and zero loads, and some were taken from partway through a plan. Over half were also searched for a missed tie, move or route. Another 30,000 went through the project's own checks of the rules and the order. I timed long lines, stars, meshes and the towns of test/large.stet, with and without a reserve, and ran README.md's examples from another project. The networks below are in the tests' notation.

### Bugs, worst first

**1. A consumer stays dark whom one move and one switch would serve.**
- Input: "north=8 -- shop:4 --5 pole -- kiosk:1 .. south=99", "east=9 -- mast -- clinic:5!2", "pole .. mast", with east-mast faulted.
- Right: open east-mast, move the pole's branch (open shop-pole, close kiosk-south), and close pole-mast. `check` accepts that, and everyone is served. README.md says "No consumer is left whom closing one more switch could serve. That holds even if one branch had to move first".
- It did: open east-mast, and nothing else. The clinic is unserved. With the mast left out, so that the tie ends at the clinic, it serves everyone.
- This was rare: 5 of the 2.2 million networks that I searched for it.

**2. Consumers wait for a crew that has no switch to work.**
- Input: "north=99 -- pole --m15 homes:11 -- farm:6", "north .. mast --16 pole", "homes .. mast".
- Right: no crew stage, with everyone served at the pause. Remote switches do that: open mast-pole and north-pole, and close north-mast and homes-mast. README.md says that "what needs a crew comes after a pause", and that with "nothing for a crew to gain, the pause is at the end". The remote stage may miss a layout, but here `plan` has found it.
- It did: open homes-farm, and pause with the farm unserved. The crew stage is then open mast-pole, close north-mast, open north-pole, close homes-mast and close homes-farm. All five are remote, so the farm is off for hours and a crew is sent for nothing.
- It happens in towns too. `samples.with_marks(samples.town_with_a_loss(seed), seed)` has such a crew stage for the seeds 624, 2362, 3364 and 4020, out of the first 5,000.

**3. A city whose substations are all 5% overloaded takes over five minutes.**
- Input: `town(11, -5)` from test/large.stet, which has 108,900 nodes. README.md times this city, and this overload, but not together.
- Right: a plan in seconds. With its ties removed, the same city is 121 separate substations, and shedding alone leaves 6,104 unserved. Nine such substations take 0.24 s.
- It did: 325 s in a built program, for 6,770 operations that leave 6,068 unserved. A reserve of 10 made little difference, and even with no ties it took about two minutes. README.md warns that scarce room is slow, but the worst time that it gives is 30 s.
- Long lines are slow at a much smaller size. Three lines of 2,000 switches, each edge rated 5% above its load, with 400 ties between them and one source's capacity cut by a fifth, took 58 s for 40 operations. With lines of 400 and 80 ties, it took 0.3 s.

**4. Three operations where moving one branch takes two.**
- Input: "east=9 -- pole -- stub", "north=9 .. pole -- homes:1 -- mast .. north", with east and the stub faulted.
- Right: open pole-homes, and close mast-north. README.md says that if one tie or one move would serve everyone, a plan with no manual switch "takes no more operations".
- It did: open east-pole, open pole-stub, and close north-pole. Everyone is served. Whether it happens depends on the order in which the edges were added.

### For the owner to decide

README.md or NOTES.md names each of these, and each could hurt a user.
- **With a reserve, who is served depends on how an outage is entered.** Take "north=99 -- pole --20 homes:19", "pole .. south=99", with a reserve of 10. With north-pole faulted, the homes are restored. With north faulted, they stay off, since their own line counts them as new load. So do those of "north=99 ..20 homes:19", behind a tripped breaker.
- **Planning again from the pause can strand a sound consumer.** For "north=20 -- homes:19 --m pole", with the pole faulted and a reserve of 10, the crew gives the homes back. A new plan from `pause.network` leaves them off.
- **A part in its reserve refuses a swap that would lighten it.** In "north=100 -- homes:90 -- shop:5 .. south=50", "homes .. clinic:2!2", with a reserve of 10, the clinic stays off. Moving the shop and serving the clinic would take north from 95 down to 92.
- **A reserve can cost much more time than the ticket's "about as fast".** The city with one substation lost takes 1 s with none, 7 s with 20 and 10 s with 22. Some drawn meshes of 1,800 nodes with manual switches went from 0.1 s to 8 s at 10. Smaller capacities slowed those just as much, as README.md says.
- **The crew may cut off a top priority who was restored at the pause.** In "clinic:5!2 .. north=5 -- homes:4 --m pole", with the pole faulted, the clinic is on at the pause and off at the end.
- **A small overload can shed most of what would fit.** "north=10 -- a:6", "north -- b:5", "north -- c:5" serves 6, where 10 would fit. In "north=20 -- clinic:5!2 ==3 shed:4", the clinic is cut off for the shed's thin edge.
- **A fault isn't fenced off for its repair.** In "north=9 -- pole -- mast -- homes:4", with north-pole and the mast faulted, both of the mast's switches stay closed.

## 2027-01-09, at a7fb1d4

Two more bugs, and neither is unsafe. The code hasn't changed since the review above, so its four are still open.

**Tried,** where that review didn't look:
- About 35,000 pairs of unconnected districts, and networks of 5 and 20 towns, each compared with its parts planned alone.
- 128,000 small networks and towns, for operations that could be dropped. Those with no manual switch were also planned again from the end, and with a reserve.
- 35,000 networks of 80 to 1,600 nodes, some with amounts and priorities at an Int's limits. None panicked, and a separate model agreed with every reported load. The slowest took 28 s for 1,414 nodes.
- Rule 8 with 19 priorities, on about 75,000 networks, by the project's own check. It held.
- Equal loads, chains of up to 66 full feeders, an empty network, bad ids and values, and odd lists for `check`.
- Times for towns of 8,100 nodes with up to a million priority levels, thin edges or many ties, which took at most 8 s. With one switch in 20 faulted and little room, 32,400 nodes took 21 s, or 37 s with manual switches.

### Bugs, worst first

**1. A crew that's needed in one district cuts off a consumer in another, for nobody's gain.**
- Input: "north=6 -- shop:5 .. kiosk:1 -- farm:2", "north --m school:4 .. farm", "kiosk .. south=6", and, not connected to those, "pump:5 .. west=5 -- flats:4 --m mast", with the mast faulted.
- Right: everyone in the first district is served at the pause, and stays so. The crew opens flats-mast and pump-west, and closes west-flats. `check` accepts that from the pause, and only the pump is unserved. README.md lets a crew stage take someone's room to give a sound supply back, but the flats can't use any of that district's room. Planned alone, it has no crew stage, and everyone is served.
- It did: the same pause, and then eight operations, five of them in the first district. One opens the manual switch north-school. The school, which had supply as given and at the pause, ends without it. An open tie between the districts, "flats .. shop", changes nothing.
- More often the crew just does needless work. Put "east=7 ..m kiosk:1 .. north=7 -- homes:7 .. east" in place of the first district. It's all served at the pause. The crew stage then interrupts both consumers, and closes the manual east-kiosk, to serve the same two.
- In 9,000 pairs of drawn towns, the first town had manual operations that served nobody new in 31, and only lost consumers in 1.

**2. A consumer who has supply is cut off to serve an equal one who hadn't.**
- Input: "mill:5 .. north=10 -- shop:5", "north -- farm:5", "north -- homes:5".
- Right: open one of the three closed switches. Any two consumers fill the source, and all four have the same load and priority. So NOTES.md's next measure, fewer operations, should decide. This isn't a missed packing, or a gain that needs a move, which are the misses that it allows for.
- It did: open north-farm, open north-homes, and close mill-north. That's three operations, and two consumers lose their supply where one had to. With the mill added last, it only opens north-homes.

### For the owner to decide

README.md or NOTES.md allows each of these, and each could hurt a user.
- **Trouble in one district can leave a consumer dark in another that isn't connected to it.** Take "north=99 .. a:3 -- b:4 ..15 north", "a -- c:6 -- clinic:7!2 -- mill:9", "clinic ..14 north", and also "east=4 -- d:1 .. west=1", "south=4 -- shop:2", "south -- e:3 -- f:1!2 .. east". Each alone is fully served, but together the shop is shed. In networks of 20 unconnected towns, 3% of the towns were served worse than alone, or 7% with manual switches.
- **One fault behind a manual breaker takes away the remote stage everywhere.** In "north=9 --m pole", "south=9 -- mast -- clinic:5!2 .. east=9", with the pole and the mast faulted, there's no pause, and the manual operation comes first. So the mast's fault stays fed until a crew comes, though remote switches could cut it off and restore the clinic.
- **A sound top priority is interrupted for the least gain.** In "north=10 -- homes:5 --m clinic:5!2 ..m south=9", "homes .. shed:1!-1", the clinic is off while the crew goes from one manual switch to the other, so that the shed can be served. In one drawn town, a sound top priority was off for 16 of 52 operations.
- **A smaller reserve can serve less.** "north=11 -- a:1!2 -- clinic:5!2 -- b:6", "north .. mill:6 == pump:5!2" serves 6 of the top priority with a reserve of 10. With none it serves 5, and cuts off the clinic. In 17 of 16,000 towns, no reserve served less than one of 10.
- **The order in which consumers were added can multiply the work.** A source of 90 has ten feeders, each a line of ten loads of 1. Added feeder by feeder, one switch opens. Added with each feeder's first consumer, then each one's second and so on, ten do, even if they're all manual.
