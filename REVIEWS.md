# Reviews

## 2027-01-07, at c7eb643
**No bug was found.**

### What was tried
All but the demo ran in another project that imports the package.
- **30,000 random streams of 80 orders, with settings at their edges:** no links, words or roots, a reserve from 0 to one under the heap, costs and units of 1 and 2^30, confidence from 0 to 100, limits from 0 to the last tick, and arrivals that tie or come within a tick of a finish. They stored into garbage, brought it back, and ran out of memory. Objects, each part of a delay, yields, predicted marking, spared allocations, the work left and percentiles agreed with a model written for this review.
- **One setting changed at a time,** on the demo's million orders: pace, limit, confidence, window, seed, and heaps of 200 to 2^20 pages. README.md's figures for delays came out as it gives them.
- **50 million orders** from a caller's own loop, in under 4 s and 14 MB.
- **The demo** with 0 and 1 orders, the lowest seed, and bad options.

### For the owner to decide
README.md or NOTES.md names each of these, so none is counted as a bug. Each was seen, and could hurt a user. Settings that aren't given are the defaults.
1. **Should a limit be able to make a wait longer?** In the ticket's case 7 with a `forced_limit` of 1,000, a quote of 2,048 objects waits 1,152 ticks. One of 2,049 waits 206,918, against 194,294 with no limit. This is the open question in NOTES.md. The wait with nothing free can also span two cycles, where README.md said one. With a limit of 0, fill the heap at tick 0 with chains of 64 and 65,472 objects from two roots. Drop the short chain in an order at 11, and allocate one object in an order at 12, with 10 ticks of work in each order. That allocation is forced for 790,748 ticks, against 393,334 if the first order drops the chain.
2. **Is a large `window` allowed to take minutes?** Replay a million orders, each of which replaces one object in 40 ticks, with exponential gaps that average 3,000 ticks and a `confidence` of 99. That takes 0.2 s of real time with a window of 128, 6 s with 10,000, 38 s with 100,000 and 195 s with 1,000,000. The demo's million orders take 48 s with that last window, against 0.3 s. The setting goes up to 2^32.
3. **Should one order be able to run out of memory on objects that it has thrown away?** An order that makes 65,537 objects and keeps none gets `OutOfMemory`, "the heap is full of objects that are in use". It has no way to let them go before it finishes. And until it finishes, the work left leaves out collecting them: after 60,000 it's 0, and `finish` makes it 61,041.
4. **Is it enough that a collector fails for good at the end of time?** With `collect_after` and `confidence` of 0, let an order that keeps one object finish one tick before the last, and the next arrive on the last. A chore runs past the last tick, so even `finish(0)` fails, and the order can never be ended. Only a clock near 2^62 gets there.

The owner has already chosen to keep these two, and they're as described:
- **Another collector's Ref changes the wrong object, with no warning.** The first objects of two new collectors have equal Refs, and storing 7 through one's Ref in the other overwrote the other's 100.
- **Marking that's predicted at `chore_units` waits for the margin.** With bursts of 50 orders and lulls of 3,000 ticks, 200,000 orders have no waits at 64 units. At 1,024, 74 orders wait, and free memory falls to 4,094.

### What's called proved
Each of these slips was made in a scratch copy. Every claim was still proved, and tests failed. So README.md now calls these rules only tested.
- An optional chore looks at the coming arrival, and shortens its steps so as to stop in time. README.md had it as proved that the collector can't dodge an order.
- `begin` idles through any gap of under 10 ticks. README.md had it as proved that a chore starts on the first tick that it may, however soon the order comes.
- Finishing an order resets the count of allocations. README.md had it as proved that a cycle is due after `collect_after` of them.

Also, no claim covers `replay.run`, so the proofs are about a `Collector`.

## 2027-01-07, a second review, at 0d65546
**One small bug was found.** It stops a caller from compiling. No wrong answer or lost object was seen.

### Bug: a caller can't catch a replay's `TimeError` at the call
- **Input.** Take README.md's example, in another project, and import `TimeError` too. Change `2_700` to `3_700`, so that an order is out of order. End the call of `replay.run` with this:

      }) catch TimeError(e) {
        Console.print("caught {e}")
        return
      }

- **The right answer.** It prints "caught an order at tick 76300 follows one at 76900". `run` declares that failure, NOTES.md says that such an order is refused, and a program that replays a recorded stream has to be able to say what's wrong with it. The same caller does print that against the commit before edd27df.
- **What it did.** It doesn't compile: "type-shape: A call before this `catch` can fail with `local/lull.TimeError` by itself or through the function passed to it". Nor does a plain `catch e`, or `catch :out_of_order(a, b)`. `catch _` compiles, but loses the reason. A caller can get around it by moving the call into a function of its own and catching that, which README.md doesn't mention.

### What was tried
All but the demo and the package's own release ran in other projects that import the package.
- **A search tree on the heap,** with allocations in the middle of its rotations, on 4,000 streams of 10,000 orders with random settings. Orders were forced to collect in 244 of them. Each tree ended with the right keys, and left room for exactly the rest of the heap.
- **The same streams run in other ways:** starting at tick 1.8 × 10^18, with refused orders in between, on a copy of the Collector made halfway, and through `replay.run`. The receipts agreed, and so did the reports.
- **Failures and misuse in a released program:** a handler's own failure, `OutOfMemory` caught in mid replay, calls out of turn, bad indexes and a collected Ref. Each failed or panicked as it should. Four replays in tasks gave what they give one at a time.
- **The largest layouts:** 65,535 links and words, 100 million roots, and 2^22 pages. 2^26 pages need more memory than the machine had, and stop with a message that says so.
- **README.md's way to choose a pace,** on unbroken bursts of 1 to 3 million orders with 10,000 to 500,000 objects in use. It kept each clear of the reserve. "paced" also kept the demo's longest delay at 47 on 60 seeds.
- **`stet release`** of the package, and `stet prove deps` in a project that imports it. Both pass.

### For the owner to decide
Each follows from a rule in README.md or NOTES.md, so none is counted as a bug. Settings that aren't given are the defaults. In the first two, the heap holds a queue, and each order adds one object to it and drops one, in 40 ticks.
1. **Should a collector that can't get clear of the margin, or catch up, run a whole cycle for every order?** Send 200,000 orders, a million ticks apart. With 61,000 objects in the queue that takes 0.4 s of real time. With 61,500 it takes 150 s, since each order is followed by a cycle that frees one object. A pace does the same to a heap that's half empty: with 32,000 objects it takes 0.05 s with a pace of 0, and 92 s with a pace of 1. No order waits in any of these, and README.md doesn't warn of the time.
2. **Should clearing wait for the margin when a whole page doesn't fit in a lull?** Send a million orders 100 ticks apart, with 3,000 more after every 50, and 1,000 objects in the queue. With a `clear` cost of 40 no order waits. With 50, 321,270 do, and free memory falls to 4,096, though each lull has room for 61 of a page's 64 objects. You kept this rule for marking, and README.md warns of it for marking alone.
3. **Should a Ref that has just passed `is_live` last until its order finishes?** With one page and a reserve of 4, let order 0 make 60 objects and keep none, in 10 ticks. In an order at tick 10, `is_live` is true of the first. Allocate an object and link it to that one, and the program panics. An engine that keeps Refs in an index of its own can only meet this at or below the reserve, so it may pass every test on a quiet stream.
