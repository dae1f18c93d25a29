# Reviews

## 2027-01-07, at c7eb643
**No bug was found.**

### What was tried
All but the demo ran in another project that imports the package.
- **30,000 random streams of 80 orders, with settings at their edges:** no links, words or roots, a reserve from 0 to one under the heap, costs and units of 1 and 2^30, confidence from 0 to 100, limits from 0 to the last tick, and arrivals that tie or come within a tick of a finish. They stored into garbage, brought it back, and ran out of memory. Objects, each part of a delay, yields, predicted marking, spared allocations, the work left and percentiles agreed with a model written for this review.
- **One setting changed at a time,** on the demo's million orders: pace, limit, confidence, window, seed, and heaps of 200 to 2^20 pages. README.md's figures for delays came out as it gives them.
- **50 million orders** from a caller's own loop, in under 4 s and 14 MB.
- **The demo** with 0 and 1 orders, the lowest seed, and bad options.

### For the owner to decide
README.md or NOTES.md names each of these, so none is counted as a bug. Each was seen, and could hurt a user. Settings that aren't given are the defaults.
1. **Should a limit be able to make a wait longer?** In the ticket's case 7 with a `forced_limit` of 1,000, a quote of 2,048 objects waits 1,152 ticks. One of 2,049 waits 206,918, against 194,294 with no limit. This is the open question in NOTES.md. The wait with nothing free can also span two cycles, where README.md said one. With a limit of 0, fill the heap at tick 0 with chains of 64 and 65,472 objects from two roots. Drop the short chain in an order at 11, and allocate one object in an order at 12, with 10 ticks of work in each order. That allocation is forced for 790,748 ticks, against 393,334 if the first order drops the chain.
2. **Is a large `window` allowed to take minutes?** Replay a million orders, each of which replaces one object in 40 ticks, with exponential gaps that average 3,000 ticks and a `confidence` of 99. That takes 0.2 s of real time with a window of 128, 6 s with 10,000, 38 s with 100,000 and 195 s with 1,000,000. The demo's million orders take 48 s with that last window, against 0.3 s. The setting goes up to 2^32.
3. **Should one order be able to run out of memory on objects that it has thrown away?** An order that makes 65,537 objects and keeps none gets `OutOfMemory`, "the heap is full of objects that are in use". It has no way to let them go before it finishes. And until it finishes, the work left leaves out collecting them: after 60,000 it's 0, and `finish` makes it 61,041.
4. **Is it enough that a collector fails for good at the end of time?** With `collect_after` and `confidence` of 0, let an order that keeps one object finish one tick before the last, and the next arrive on the last. A chore runs past the last tick, so even `finish(0)` fails, and the order can never be ended. Only a clock near 2^62 gets there.

The owner has already chosen to keep these two, and they're as described:
- **Another collector's Ref changes the wrong object, with no warning.** The first objects of two new collectors have equal Refs, and storing 7 through one's Ref in the other overwrote the other's 100.
- **Marking that's predicted at `chore_units` waits for the margin.** With bursts of 50 orders and lulls of 3,000 ticks, 200,000 orders have no waits at 64 units. At 1,024, 74 orders wait, and free memory falls to 4,094.

### What's called proved
Each of these slips was made in a scratch copy. Every claim was still proved, and tests failed. So README.md now calls these rules only tested.
- An optional chore looks at the coming arrival, and shortens its steps so as to stop in time. README.md had it as proved that the collector can't dodge an order.
- `begin` idles through any gap of under 10 ticks. README.md had it as proved that a chore starts on the first tick that it may, however soon the order comes.
- Finishing an order resets the count of allocations. README.md had it as proved that a cycle is due after `collect_after` of them.

Also, no claim covers `replay.run`, so the proofs are about a `Collector`.
