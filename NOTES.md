# Notes

## Open questions about the spec
- **"Nears a reserve" and "above the reserve".** The spec forces work when free memory *nears* the reserve, yet lets no chore start ahead of a waiting order *above* it. Both are kept. Within a margin above the reserve, chores start in any gap, whatever the prediction, and still yield. Only at or below the reserve does a chore hold an order up on purpose.
- **What is an order's delay?** It's taken to be how much later the order finished than it would have if collecting took no time. So it includes waiting behind an earlier order that the collector delayed, and leaves out queueing that the burst would have caused anyway.

## Rules that must always hold
1. An object that I can still reach is never lost or changed, wherever a chore is dropped.
2. Above the reserve, no chore starts while my order is waiting.
3. An optional chore gives way to my order within a fixed number of work units.
4. Predictions use only gaps that have already ended. The collector never sees an order coming.
5. The delay reported for my order is exact, to the tick.
6. I'm told that memory has run out only when no object can be freed.
