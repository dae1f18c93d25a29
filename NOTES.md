# Notes

## Rules that must always hold
These hold with any settings.

1. An object that I can still reach is never lost or changed, wherever a chore is dropped.
2. Above the reserve, no chore starts while my order is waiting.
3. An optional chore gives way to my order within a fixed number of work units.
4. Predictions use only gaps that have already ended. The collector never sees an order coming.
5. The delay reported for my order is exact, to the tick.
6. I'm told that memory has run out only when no object can be freed.
7. The work left is never understated, and still counts any work that my order was spared. With no more orders, that many units leave the collector with nothing to do.
8. From my own project, I can catch any failure of a replay where I call it, and learn which it was.

## Other rules that a user would notice
SPEC.md and README.md give the rest.

**Orders and time**
- One engine serves orders one at a time, and they may share a tick. Refusing one that's out of order changes nothing.
- An order is waiting from the tick that it arrives, so no optional chore starts on that tick. It's taken up when `begin` returns, which is after any chore has yielded to it.
- Allocating and storing take no ticks of their own.
- Time ends at tick 2^62 - 1, and `finish` fails for an order that would go past it. So does an allocation that would have to start a chore after it. An order that can't finish by the last tick never finishes.
- With no orders, every percentile of delay is 0.

**Gaps and chores**
- A gap runs from an order's finish to the next arrival. The wait for the first order isn't one, and an order that had to queue ends none.
- A gap that has outlasted all the remembered ones is expected to go on for as long again as it has outlasted them.
- If several chores could start equally soon, clearing goes first, then sweeping, then marking.
- A dropped chore keeps the work that it did.
- Besides a unit for each root and each object that it traces, marking takes one for each object that the order being served has made or unlinked, and one to find that nothing is left.

**The heap**
- No cycle begins unless the heap has changed since the last one began, so a long silence costs nothing. Just two things count as a change, and storing a word isn't one of them:
  - An order that made or unlinked an object finishes. Storing a root or a link over the same target counts as unlinking it.
  - While marking is under way, an order stores an object in a root or a link, and it isn't one that this order has made or unlinked.
- After `OutOfMemory` the order is still being served. Its earlier changes are in place, and it still keeps all that it made or unlinked.
- Another collector accepts a Ref if it has an object in the same cell with the same serial.
