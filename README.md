# lull

A garbage collector that works between bursts of orders. It manages a simulated heap in simulated ticks, and splits marking, sweeping and page clearing into separately timed chores. It learns the lengths of recent gaps, starts the chores that are likely to fit, and drops one when an order arrives. Given a pace, it also sees when it's falling behind a long burst, and catches up in the short gaps. Replaying a stream shows which orders waited for it, and for how long.

## Using it
Add it with `stet add DIR local/lull`. This engine keeps only its latest order, so the others become garbage.

```stet
import local/lull { Settings, Ticks }
import local/lull/replay

data Order { arrival: Ticks, shares: Int }

fn main() {
  // Bursts of 50 orders, 100 ticks apart. Every tenth lull is cut short.
  orders = List.filled_by(20_000, i => Order {
    arrival: i * 100 + i / 50 * 3_000 - i / 500 * 2_700,
    shares: i,
  })

  report = replay.run(Settings {}, orders, order => order.arrival, (edit heap, order) => {
    object = heap.allocate()
    heap.set_word(object, 0, order.shares)
    heap.set_root(0, object)
    40  // The ticks that the order's own work took.
  })

  for wait in report.waits {
    Console.print("order {wait.order} waited {wait.receipt.delay()} ticks")
  }
}
```

A replay ends at its first failure, with no report. That's a `TimeError` if an order is earlier than the one before it or would finish after the last tick, `OutOfMemory` if the heap is full, or whatever your handler failed with. Catch it on the call of `replay.run`, with `catch e`, `catch TimeError(e)` or `catch :out_of_order(arrival, previous)`.

To drive it from your own loop, make a `Collector`, and for each order call `begin(arrival)`, use the heap, and call `finish(service)`. That returns the order's `Receipt`, and `collector.chores` then lists the chores in the gap before it and those that it forced. Pass both to `Report.add` to get the report that a replay would give.

- **The heap** has pages of 64 objects. All objects have the same number of links (`link`, `set_link`) and of Ints (`word`, `set_word`), so chain several for anything larger.
- **An object is kept** while a root (`root`, `set_root`) leads to it, and until the end of the order that made or unlinked it. Using a `Ref` whose object was collected is a panic, and `is_live` tests for that. It doesn't keep the object, which the next `allocate` may collect.
- **Two Refs are equal** if they're for the same object, and a Ref can be the key of a Map or a Set.
- **Use a Ref only with the collector that made it.** Another collector may accept it, and a store then changes the wrong object.
- **A receipt's `delay()`** is how much later the order finished than it would have if collecting took no time. It's the sum of `overrun` (a chore was yielding), `forced` (its own allocations had to collect) and `inherited` (it was behind a delayed order).
- **A receipt's `lowest_free`** is the fewest objects that were free from when the order was taken up until it finished. A report's `lowest_free` has the lowest of those and the first order that reached it, or is none if there were no orders.
- **A report's `delay_percentile(share)`** is the least delay that at least that share of all orders didn't exceed, in parts per million. So 999,000 gives the 99.9th percentile. Orders that weren't delayed count, as 0.
- **A report's `tally(work)`** counts the chores of one kind, how many were `dropped` or `paced`, and their optional and forced ticks.

## When chores run
| Free objects | In a gap | While an order waits |
|-|-|-|
| More than `reserve + margin` | Chores that are likely to fit | None |
| The same, but the collector is behind | Any chore, at once | None |
| Up to `reserve + margin` | Any chore, at once | None |
| Up to `reserve` | Any chore, at once | One for each allocation, until the order has reached its `forced_limit` |
| 0 | Any chore, at once | As many as it takes to free an object, whatever the limit |

A chore is likely to fit if, of the remembered gaps that lasted longer than this one has so far, `confidence` percent had room for it. So the collector sits out the short gaps inside a burst, and starts once the silence has outlasted them.

| Setting | Default | Meaning |
|-|-|-|
| `layout` | 1,024 `pages`, 2 `links`, 4 `words`, 16 `roots` | The heap's size, and the shape of an object |
| `costs` | `mark` 6, `sweep` 4, `clear` 3 | Ticks for a work unit: tracing one root or object, sweeping one page, or zeroing one object |
| `reserve`, `margin` | 2,048 each | As above. The reserve has to be smaller than the heap |
| `collect_after` | 4,096 | Allocations from the start of one cycle until the next is due |
| `chore_units` | 64 | The most units in a chore of any kind. See "Choosing `chore_units`" |
| `yield_units` | 8 | The units between an optional chore's looks for an order |
| `window` | 128 | How many gaps are remembered. The real time for an order can grow in proportion |
| `confidence` | 90 | With 0, every gap is used, without predicting |
| `pace` | 0 | The units that you trust a burst's gaps to give for each allocation, up to 2^30. With 0, the collector is never behind |
| `forced_limit` | none | The ticks of forced chores that one order has to put up with, from 0 to the last tick. It trades free memory for a shorter wait |

Size the heap for your longest burst. Once a burst reaches the reserve, delays pile up from order to order, and a cycle that spans the burst also has to trace all that was linked during it. Size it for the objects in use too, or a replay can take minutes. See "Avoiding a cycle for every order".

## Choosing `chore_units`
**Any kind of chore can be too long for your lulls,** since a chore isn't shortened to fit. Marking is always planned at `chore_units` units. Sweeping is planned at the unswept pages, and clearing at one page's dead objects, each up to `chore_units`. Work that doesn't fit waits for the margin, or for the collector to fall behind, and then runs in the bursts. So does work that piles up because too few chores fit in each lull.

**To see it in a report,** look for a `lowest_free` that has come down to `reserve + margin`, though the heap has room. The kind of work to blame has many `dropped` chores in its `tally`. With a pace, free memory stops falling sooner, and many of those chores are `paced`. A chore of `yield_units` or fewer is never dropped, so then go by the waits' `overrun`.

Take a million orders, 100 ticks apart with 3,000 more after every 50, each of which replaces one object in 40 ticks. With a `clear` cost of 40 none waits. With 50, a page takes 3,200 ticks to clear, and each burst leaves 50 objects:

| `chore_units` | Objects whose chores fit in a lull | Orders that wait | Lowest free |
|-|-|-|-|
| 64 | 0 | 369,398 | 4,096 |
| 32 | 32 | 117,712 | 4,096 |
| 16 | 48 | 0 | 22,571 |
| 8 | 56 | 0 | 61,391 |

At 64, 67,519 of the 82,410 chores of clearing are dropped. 16 only puts the trouble off: in two million orders, 4,951 wait.

**To choose a value,** make the chores that fit in a lull add up to a burst's work. It isn't enough that one fits. Up to a chore's length of each lull goes unused, so take the ticks of collecting for one burst from a short lull, and divide what's left by the slowest of the `costs`. The tallies' ticks, divided by the number of bursts, give that collecting. Here it's about 2,550 of 3,000 ticks, and 450 / 50 suggests 9 or less. If nothing is left, no value helps. Check your choice in a replay, where the lowest free memory should stay clear of the margin, and not go on falling in a longer stream.

**Too low a value costs waits too,** so use the highest that keeps up, and don't lower one that already does.
- **Short chores fill a lull up to its predicted end,** so an order that comes early is likelier to meet one. With a `clear` cost of 40, and lulls that vary evenly by up to 500 ticks either way, about 1,700 of those orders wait at 64, and about 22,000 at 8.
- **A forced chore does less for each allocation,** so a burst can use up the reserve. With 30,000 objects in use and no gaps, the most that one order is forced for is 384 ticks at 64, and 83,710 at 8.

## Limiting what one order is forced to collect
At or below the reserve each allocation forces a chore, so an order that makes hundreds of objects waits for hundreds of chores. A `forced_limit` trades free memory for a shorter wait. Once an order has spent that many ticks in forced chores, its allocations are *spared*: they take their objects from the reserve, in no ticks. The work is only put off. `work_left()` still counts it, and urgent chores catch up in the gaps that follow.

- **A chore that begins under the limit isn't cut short,** so an order can go past the limit. With a limit of 0, an order is spared from its first allocation.
- **Each order starts again from 0.** Only its receipt's `forced` ticks count, and not `overrun` or `inherited`.
- **With nothing free, the limit gives way.** That allocation collects until an object is free, which can take the rest of one cycle and most of another. So make the reserve large enough for all that a burst may take from it, and check the lowest free memory in a replay.

With the other settings at their defaults, and 30,000 objects in use, an order that makes 200 objects at the reserve waits 76,800 ticks. With a limit of 1,000 it waits 1,152. But one that makes 2,049 uses up the reserve, and waits 206,918 ticks with that limit, against 194,294 with none.

## Keeping pace with a long burst
Predicting alone keeps chores out of a burst until free memory is within the margin, and by then a cycle may not finish in time. With a `pace`, the collector is *behind* when free memory is above the margin and

    work left > pace × (free − reserve − margin)

While it's behind, a chore starts at once in any gap, with the reason `paced`, and a new cycle is due whatever `collect_after` is. A paced chore yields like any other. Once the collector has caught up it predicts again, even in the same gap.

`collector.work_left()` gives the work left at any time. It's the units that it would take to finish any cycle under way, to do one further cycle if one could then begin, and to clear all that's dead. An order being served counts as if it never finished. The number is exact, except that during marking the further cycle is counted as if every object that isn't free will survive.

**To choose a pace,** take the idle ticks for each order inside a burst, and divide them by the slowest of the `costs` and by the allocations for each order. The demo's bursts have about 46 idle ticks and 1.3 allocations for each order, and marking costs 6, which suggests 6. Its pace of 8 holds too, since even a short gap gives `yield_units` units, though the next order then waits for them. Check your choice in a replay, where the lowest free memory should stay clear of the reserve. On the demo's million orders:
- **Too low a pace delays many orders a little,** because chores go into short gaps sooner than they have to. A pace of 1 delays 32,685 orders, against 17,634 at 8, and none by more than 47 ticks. With more objects in use it can also make a replay very slow, as the next section says.
- **Too high a pace starts too late.** At 32 a burst reaches the reserve, and the longest delay is 43,403.
- **No pace helps if the gaps can't hold the work.** A long enough burst then reaches the reserve anyway, so it takes a larger heap or fewer allocations.

## Avoiding a cycle for every order
**A replay can take minutes if a finished cycle still leaves the collector within the margin, or behind.** It then runs another after every order that allocates or unlinks anything, if the gap that follows is long enough. Each cycle traces all the objects in use, and that takes real time even when no order waits. The cycles aren't put off, because that could make an order wait.

Here the heap holds a queue, and each of 200,000 orders, a million ticks apart, adds one object and drops one. No order waits in any of these.

| Objects in use | `pace` | Cycles | Real time |
|-|-|-|-|
| 61,000 | 0 | 455 | Under a second |
| 61,500 | 0 | One for each order | 1.5 to 2.5 minutes |
| 32,000 | 2 | 49 | Under a second |
| 32,000 | 1 | One for each order | 1 to 1.5 minutes |

**To see it coming,** replay the first part of a stream, up to a little after the heap has filled, and count the cycles. That's the ticks in `tally(:sweep)`, divided by `pages` times the `sweep` cost. There should be about one for each `collect_after` allocations. They come more and more often as the objects in use near the point where there's one for every order.

**To avoid it,** let *peak* be the most objects that you ever have in use, plus `collect_after`. Choose `pages` and `pace` so that

    room = 64 × pages − peak − reserve − margin
    room ≥ 0
    pace × room > peak + pages + roots    (unless the pace is 0)

A finished cycle then leaves `collect_after` allocations before the collector can be hurried into the next. That's only a minimum, and your longest burst needs room too. If it takes a higher pace than your bursts can give, add pages instead, since too high a pace starts too late. With the other settings at their defaults:

| `pace` | Most objects in use that meet those conditions | A cycle for every order from about |
|-|-|-|
| 0 | 57,344 | 61,440 |
| 1 | 26,103 | 30,200 |
| 2 | 36,517 | 40,600 |

## The demo
demo/ is a matching engine with its order book on this heap. `stet build demo/main.stet -o tmp/demo && tmp/demo` replays one stream under four policies, and then lists the chores and the longest waits of "predicted gaps". "paced" is the same with a pace of 8. It takes `--orders N` and `--seed N`.

```
Collecting        orders delayed   longest delay     total delay    99.9% within     lowest free
at the reserve            10,193          66,098     139,527,684          56,610           1,862
in every gap              66,854              47       1,471,133              47          47,585
predicted gaps             4,001           3,670         246,818              40           2,036
paced                      4,489              47          80,634              39           8,834
```

That stream has a burst that's long enough to reach the reserve, which is why waiting for a likely gap has a worse longest delay than using them all. It can be far worse: with `--orders 1000000`, one burst takes the longest delay to 154,214 and the total to 320,955,398, against 47 and 3,695,885 in every gap, and 47 and 340,210 when paced. A replay takes about 0.2 µs of real time for each order, including the matching.

## What's proved
These hold for a `Collector` with any settings, and for every call that returns or fails. That a replay drives its Collector properly is only tested.

An object is *reachable* if the order being served has made or unlinked it, or if links lead to it from such an object or from a root. heap_rules.stet has the exact words.

**The heap**
- No reachable object is lost or changed, wherever a chore is dropped.
- A store reads back as it was stored, and changes nothing else in the roots or the reachable objects.
- A new object is blank, and is none of the reachable ones.
- An allocation that has to collect comes to an end. It runs out of memory only when the heap is full of reachable objects.
- `begin` and `finish` never panic when they're called in turn, and nor do the chores that an allocation forces.

**Waiting**
- No chore starts while an order is waiting, unless the order being served allocates at or below the reserve. Above the reserve, an allocation succeeds and takes no ticks.
- An optional chore looks for an order at least every `yield_units` units. So unless an order is behind another, it's taken up in less time than `yield_units` units of the slowest kind take.
- All collecting is done in chores, and the clock is charged for each unit at its cost. A unit follows one root or one object, ends the marking, sweeps one page or frees one object. That limits ticks, and not real time.
- A receipt's delay is exactly how much later the order finished than it would have on an engine that never collects.

**The limit on forced chores**
- Each order's count starts from 0, and only the ticks that its own allocations take are added to it.
- Under the limit, or with none, an allocation at or below the reserve waits for a chore if there's work to do, unless time has run out.
- Once the order has reached its limit, an allocation is spared if anything is free. It takes one object and no ticks, does no collecting, and takes nothing off the work left.
- While anything is free, an order goes past its limit by less than `chore_units` units of the slowest kind. With nothing free, the limit doesn't bound the wait.

**The work left, and reports**
- The work left is never understated: that many units leave nothing to do, and it's 0 just when there's nothing to do. Using the heap can add to it, and so can `finish`, which lets go of the order's objects.
- It's exact, except during marking with a further cycle to come.
- A receipt's lowest free memory is the least that was free from when the order was taken up until it finished.
- A percentile is the least delay that at least that share of a report's orders didn't exceed, going by the waits that the report lists.

**Predicting and pacing**
- The predictor remembers just the last `window` gaps, and is never shown a gap that hasn't ended.
- It gives the first tick at which a chore is likely to fit, with your `confidence`. "When chores run" has that rule, and NOTES.md has the one for a gap that outlasts all the others.
- A cycle's remaining work is always due. Once there may be garbage, a new cycle is due when the count of allocations reaches `collect_after`, when free memory is within the margin, or when the collector is behind. With a pace of 0 it's never behind.
- A chore that's due may start at once within the margin (`urgent`) or when the collector is behind (`paced`), and otherwise when it's likely to fit.
- Each time that the collector chooses a chore in a gap, it takes the one that may start soonest. It starts it on that tick, unless the order has come by then.

## What's only tested
- **The collector doesn't dodge an order that it hasn't seen.** It starts choosing chores as soon as a gap begins, and doesn't cut one short ahead of an arrival. So the chores that start before an arrival are the same whenever it comes.
- **The rest of the schedule,** which is compared with a plain one that goes a tick at a time:
  - The count for `collect_after` has every allocation since the last cycle began.
  - A chore is planned at the right length, and goes on until it's done or dropped. A limit doesn't shorten it.
  - Ties go by the kind of work.
  - An allocation with something free forces at most one chore.
  - `collector.chores` lists what was done, and why.
- **All garbage is found in the end.** Heaps of many shapes are compared with a graph that frees nothing, and so are Collectors that are filled until memory runs out.
- **How much the work left counts for the further cycle** during marking. It's compared with doing all the work on a copy of the heap.
- **Proper use doesn't panic** when reading, storing or allocating, and a Ref to a collected object stays dead after its cell is used again.
- **The split of a delay** into its three parts, and a report's list of waits, totals, tallies and lowest free memory.
- **The figures for choosing `chore_units`, and the conditions that avoid a cycle for every order.** Those are tried on queues, with random settings. The real times were measured by hand.
- **The demo's figures,** by default and with a million orders.
- **Any failure of a replay can be caught at the call,** from another project, and comes through unchanged.
- **The example above** works in another project, and Refs can be compared there.

Indexes and Refs are checked at run time, and so is that the heap is changed only between `begin` and `finish`. A Ref from another collector may pass that check.
