# Notes

## Open questions about the spec
- **"Nears a reserve" and "above the reserve".** The spec forces work when free memory *nears* the reserve, yet lets no chore start ahead of a waiting order *above* it. Both are kept. Within a margin above the reserve, chores start in any gap, whatever the prediction, and still yield. Only at or below the reserve does a chore hold an order up on purpose.
- **What is an order's delay?** It's taken to be how much later the order finished than it would have if collecting took no time. So it includes waiting behind an earlier order that the collector delayed, and leaves out queueing that the burst would have caused anyway.
- **Should a long burst override the prediction sooner?** Chores keep out of a burst until free memory is within the margin. A cycle that's under way then has to trace all that the burst linked before it frees anything, so predicting can give a longer worst delay than collecting only at the reserve (README.md has the demo's figures). The margin could instead grow with the work that's left, which would delay more orders a little.
- **How long is a chore of marking expected to be?** It's taken to be `chore_units` long. If that's longer than the lulls, marking waits for the margin, even where it would really take a few ticks. It could instead be predicted from the last cycle.
- **Must a Ref from another collector be refused?** It's accepted if that collector has an object in the same cell with the same serial, as two new collectors do, and then a store changes that object. Refusing it would take an id for each collector, from the caller or from a source of randomness.
- **Should a replay that fails still report?** Now it gives only the failure. It could instead give the waits so far, and say which order failed.

## Rules that must always hold
1. An object that I can still reach is never lost or changed, wherever a chore is dropped.
2. Above the reserve, no chore starts while my order is waiting.
3. An optional chore gives way to my order within a fixed number of work units.
4. Predictions use only gaps that have already ended. The collector never sees an order coming.
5. The delay reported for my order is exact, to the tick.
6. I'm told that memory has run out only when no object can be freed.

## Other rules that a user would notice
- One engine serves orders one at a time. Orders may share a tick, but one that's earlier than the order before it is refused, and changes nothing.
- A gap runs from an order's finish to the next arrival. The wait for the first order isn't one, and an order that had to queue ends none.
- An order is waiting from the tick that it arrives, so no optional chore starts on that tick.
- A gap that has outlasted all the remembered ones is expected to go on for as long again as it has outlasted them.
- Of the chores that are ready, the one that can start soonest is picked. A tie goes to clearing, then sweeping, then marking.
- Besides a unit for each root and each object that it traces, marking takes one for each object that the order being served has made or unlinked, and one to find that nothing is left.
- A dropped chore keeps the work that it did.
- No cycle begins unless the heap has changed since the last one began, so a long silence costs nothing. Storing a root or a link over the same target counts as unlinking it.
- A dead object counts as free only once it has been cleared. Allocating and storing take no ticks of their own.
- After `OutOfMemory` the order is still being served, with its earlier changes in place. In a replay, a failure that the handler doesn't catch ends the replay with no report.
- Time ends at tick 2^62 - 1, and `finish` fails for an order that would go past it. So does an allocation that would have to start a chore after it.
- A Ref belongs to the collector that made it.
