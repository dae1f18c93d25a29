# Notes

## Open questions about the spec
None.

## Rules that must always hold
These hold at any pace, and with any `forced_limit`.

1. An object that I can still reach is never lost or changed, wherever a chore is dropped.
2. Above the reserve, no chore starts while my order is waiting.
3. An optional chore gives way to my order within a fixed number of work units.
4. Predictions use only gaps that have already ended. The collector never sees an order coming.
5. The delay reported for my order is exact, to the tick.
6. I'm told that memory has run out only when no object can be freed.
7. The work left is never understated. With no more orders, that many units leave the collector with nothing to do.
8. With no `forced_limit`, no allocation is spared, so the setting changes no chore or delay.
9. The work that my order is spared is only put off. The work left still counts it.
10. From my own project, I can catch any failure of a replay where I call it, and learn which it was.

## Other rules that a user would notice
- Within a margin above the reserve, chores start in any gap, whatever the prediction, and still yield. Only at or below the reserve does a chore hold an order up on purpose.
- Once an order's own forced chores have taken `forced_limit` ticks or more, its allocations are spared theirs while anything is free. A chore that begins under the limit isn't shortened. Each order starts from 0, and waiting for a chore to yield or behind earlier orders doesn't count.
- With nothing free, `forced_limit` gives way, and that's no failure. The wait may be longer than with no limit.
- An order's delay includes waiting behind an earlier order that the collector delayed, and leaves out queueing that the burst would have caused anyway.
- The work left is the units that it would take to finish any cycle under way, to do one further cycle if one could then begin, and to clear all that's dead. It's exact, except that during marking the further cycle is counted as if every object that isn't free will survive. An order being served counts as if it never finished.
- With a `pace` above 0, the collector is behind when free memory is above the margin and the work left is more than `pace × (free − reserve − margin)`. That's judged before each chore. While it's behind, a `paced` chore starts at once in any gap, and a new cycle is due whatever `collect_after` is.
- An order is taken up when `begin` returns, which is after any chore has yielded to it. Its receipt's lowest free memory is counted from then until it finishes, and a report names the first order that reached the lowest of all.
- A percentile of delay is the least delay that at least that share of all orders didn't exceed, counting those that weren't delayed. With no orders it's 0.
- One engine serves orders one at a time. Orders may share a tick, but one that's earlier than the order before it is refused, and changes nothing.
- A gap runs from an order's finish to the next arrival. The wait for the first order isn't one, and an order that had to queue ends none.
- An order is waiting from the tick that it arrives, so no optional chore starts on that tick.
- A gap that has outlasted all the remembered ones is expected to go on for as long again as it has outlasted them.
- Of the chores that are ready, the one that can start soonest is picked. A tie goes to clearing, then sweeping, then marking.
- Besides a unit for each root and each object that it traces, marking takes one for each object that the order being served has made or unlinked, and one to find that nothing is left.
- A chore isn't shortened to fit a gap. If it's planned to be longer than the lulls, that kind of work waits for the margin or for the collector to fall behind. Marking is always planned at `chore_units`, even where it would really take a few ticks.
- If a finished cycle leaves the collector within the margin, or behind, the next is due as soon as the heap has changed. It isn't put off to save real time, since that could make an order wait.
- A dropped chore keeps the work that it did.
- No cycle begins unless the heap has changed since the last one began, so a long silence costs nothing. Storing a root or a link over the same target counts as unlinking it.
- A dead object counts as free only once it has been cleared. Allocating and storing take no ticks of their own.
- An order keeps all that it made or unlinked until it finishes, even if memory then runs out.
- After `OutOfMemory` the order is still being served, with its earlier changes in place. In a replay, a failure that the handler doesn't catch ends the replay with no report.
- Time ends at tick 2^62 - 1, and `finish` fails for an order that would go past it. So does an allocation that would have to start a chore after it. An order that can't finish by the last tick never finishes.
- A Ref belongs to the collector that made it. Another collector accepts it if it has an object in the same cell with the same serial, and a store then changes that object.
