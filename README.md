# lull

## What it's for
lull is a garbage collector that works in the quiet gaps between bursts of orders, like those of an exchange's matching engine. Its heap is simulated, and so is its time, which is counted in *ticks*. You replay a stream of orders on it, and learn which of them waited for the collector, and for how long.

- A **cycle** is one whole round of collecting. It *marks* the objects in use, and then *sweeps* each page of the heap to find the dead ones. Those are free once they've been *cleared*.
- A **work unit** is the smallest step of that work, such as marking one object, sweeping one page or clearing one object. You say how many ticks each kind takes.
- A **chore** is a short run of units of one kind. One that starts in a gap is *optional*: if an order arrives, it yields within a few units, and is *dropped*.
- The **reserve** is a number of free objects. With that many or fewer, an order that allocates is *forced* to wait for a chore.
- The **margin** is a further number above the reserve. Once free memory has fallen into it, chores are *urgent*, and start in any gap, however short.

With more free than that, the collector learns from recent gaps, and starts only the chores that are likely to fit. So it sits out the short gaps inside a burst, and works in the *lull* that follows.

## Replaying a stream
Make a project and add the package, where DIR is this folder:

```sh
stet new orders tool empty
cd orders
stet add DIR local/lull
```

Put this in src/main.stet. Its engine keeps only the latest order, so the others become garbage.

```stet
import local/lull { Settings, Ticks }
import local/lull/replay

data Order { arrival: Ticks, shares: Int }

fn main() {
  // Bursts of 50 orders, 100 ticks apart. Every tenth lull is cut short.
  orders = List.filled_by(20_000, i => Order {
    arrival: i * 100 + i / 50 * 3_000 - i / 500 * 2_700,
    shares: i,
  })

  report = replay.run(Settings {}, orders, order => order.arrival, (edit heap, order) => {
    object = heap.allocate()
    heap.set_word(object, 0, order.shares)
    heap.set_root(0, object)
    40  // The ticks that the order's own work took.
  })

  for wait in report.waits {
    Console.print("order {wait.order} waited {wait.receipt.delay()} ticks")
  }
}
```

Then `stet run` prints this:

```text
order 12500 waited 12 ticks
order 16500 waited 12 ticks
```

### Using the heap
The last argument of `replay.run` is your *handler*, which serves one order. Its `heap` is a `Collector`.

- `allocate` returns a `Ref` to a new object. All objects have the same number of links (`link`, `set_link`) and of Ints (`word`, `set_word`), so chain several for anything larger.
- An object is kept while a root (`root`, `set_root`) leads to it, and until the end of the order that made or unlinked it.
- Using the Ref of a collected object is a panic. `is_live` tests for that, but doesn't keep the object, which the next `allocate` may collect.
- Two Refs are equal if they're for the same object, and a Ref can be the key of a Map or a Set.
- Use a Ref only with the collector that made it. Another may accept it, and a store then changes the wrong object.

To write your own loop, make a `Collector`, and for each order call `begin(arrival)`, use the heap, and call `finish(service)`. Pass the receipt that it returns, and `collector.chores`, to `Report.add`. You can read the heap between orders, but changing it then is a panic, and so is calling `begin` or `finish` out of turn.

### Reading the report
- `waits` has a receipt for each delayed order. Its `delay()` is how much later the order finished than it would have if collecting took no time. That's the sum of `overrun` (a chore was yielding), `forced` (its own allocations had to collect) and `inherited` (it was behind a delayed order).
- `delay_percentile(share)` is the least delay that at least that share of all orders didn't exceed, counting the undelayed ones as 0. The share is in parts per million, so 999,000 gives the 99.9th percentile.
- `lowest_free` has the fewest objects that were free while any order was served, and the first order that got that low. It's none if there were no orders. Each receipt has its own order's figure.
- `tally(work)` counts the chores of one kind, how many were `dropped` or `paced`, and their optional and forced ticks.

### Catching a failure
A replay ends at its first failure, with no report. That's a `TimeError` if an order is earlier than the one before it or would finish after the last tick, `OutOfMemory` if the heap is full, or whatever your handler failed with. Catch it on the call, with `catch e`, `catch TimeError(e)` or `catch :out_of_order(arrival, previous)`.

Leave the call without type arguments, since they can stop a `catch` or a `fail` from compiling. If you wrap it in a generic function, give that function's handler `fails E | TimeError`.

### The demo
demo/ is a matching engine with its order book on this heap. `stet build demo/main.stet -o tmp/demo && tmp/demo` replays one stream under four policies, and then lists the chores and the longest waits of "predicted gaps", which is the default policy. It takes `--orders N` and `--seed N`.

```
Collecting        orders delayed   longest delay     total delay    99.9% within     lowest free
at the reserve            10,193          66,098     139,527,684          56,610           1,862
in every gap              66,854              47       1,471,133              47          47,585
predicted gaps             4,001           3,670         246,818              40           2,036
paced                      4,489              47          80,634              39           8,834
```

One long burst reaches the reserve, so predicting has a worse longest delay than using every gap. With `--orders 1000000` it's far worse, at 154,214 ticks. "paced" avoids that with a `pace` of 8, which step 3 below explains.

## Choosing settings
| Setting | Default | Meaning |
|-|-|-|
| `layout` | 1,024 `pages`, 2 `links`, 4 `words`, 16 `roots` | The heap's size, in pages of 64 objects, and the shape of an object |
| `costs` | `mark` 6, `sweep` 4, `clear` 3 | The ticks for a work unit of each kind |
| `reserve`, `margin` | 2,048 each | As above. A reserve that isn't smaller than the heap is a panic |
| `collect_after` | 4,096 | The allocations from the start of one cycle until the next is due |
| `chore_units` | 64 | The most units in a chore |
| `yield_units` | 8 | The units between an optional chore's looks for an order |
| `window` | 128 | How many gaps are remembered. The real time for an order can grow in proportion |
| `confidence` | 90 | A chore is likely to fit if, of the remembered gaps that lasted longer than this one has so far, this percent had room for it. With 0, every gap is used |
| `pace` | 0 | The units that you trust a burst's gaps to give for each allocation, up to 2^30. With 0, there's no pacing |
| `forced_limit` | none | The ticks of forced chores after which an order is spared any more |

Start from the defaults, and replay your stream after each of these steps. The lowest free memory should stay clear of the reserve, and not go on falling in a longer stream.

### 1. Size the heap
Let *peak* be the most objects that you ever have in use, plus `collect_after`. Choose `pages` so that

    room = 64 × pages − peak − reserve − margin
    room ≥ 0
    pace × room > peak + pages + roots    (unless the pace is 0)

The default heap then holds 57,344 objects in use with no pace, 26,103 with a pace of 1, and 36,517 with a pace of 2.

**With too little room, a replay can take minutes,** even if no order waits. If a finished cycle leaves the collector within the margin, or behind its pace, it runs another after every order that changes the heap, where the gap allows. Putting those off could make an order wait. To see it coming, replay until a little after the heap has filled, and count the cycles: that's the ticks in `tally(:sweep)`, divided by `pages` times the `sweep` cost. There should be about one for each `collect_after` allocations.

**Add room for your longest burst too.** Once a burst reaches the reserve, delays pile up from order to order, and a cycle that spans the burst has to mark all that was linked during it.

### 2. Fit the chores to your lulls
**A chore of any kind can be too long for your lulls,** since it isn't shortened to fit. Marking is always planned at `chore_units` units. Sweeping is planned at the unswept pages, and clearing at one page's dead objects, each up to `chore_units`. Work that doesn't fit waits for the margin or the pace, and then runs in the bursts.

The sign is a `lowest_free` that comes down to `reserve + margin` though the heap has room, and a kind of work with many `dropped` chores. With a pace, free memory stops falling sooner, and many of them are `paced`. A chore of `yield_units` or fewer is never dropped, so then go by the waits' `overrun`.

**It isn't enough that one chore fits.** Those in a lull have to add up to a burst's work, and even a small shortfall makes orders wait in a long enough stream. So divide the tallies' ticks by the number of bursts, take that from a short lull, and divide what's left by the slowest of the `costs`. For example, 2,550 ticks of collecting, a lull of 3,000 and a cost of 50 suggest a `chore_units` of 9 or less. If nothing is left, no value helps. With a good one, the lowest free memory stays clear of the margin.

**Use the highest value that keeps up.** Short chores fill a lull to its predicted end, so an early order is likelier to meet one. They also do less for each forced allocation, so a burst can use up the reserve.

### 3. Set a pace if your bursts are long
Predicting keeps chores out of a burst until the margin, and by then a cycle may not finish in time. With a `pace`, the collector is *behind* when free memory is above the margin and

    work left > pace × (free − reserve − margin)

That's judged before each chore. While it's behind, a `paced` chore starts at once in any gap, and a new cycle is due whatever `collect_after` is.

The *work left*, which `collector.work_left()` gives, is the units that it would take to finish any cycle under way, to do one further cycle if one could then begin, and to clear all that's dead. An order being served counts as if it never finished. During marking, the further cycle is counted as if every object that isn't free will survive.

To choose a pace, divide the idle ticks for each order in a burst by its allocations and by the slowest of the `costs`. The demo's 46 ticks, 1.3 allocations and cost of 6 suggest 6. Then check step 1 again, and if it asks for a higher pace, add pages instead.
- **Too low a pace delays many orders a little,** because chores go into short gaps sooner than they have to.
- **Too high a pace starts too late,** and a burst reaches the reserve.
- **No pace helps if the gaps can't hold the work.** That takes a larger heap or fewer allocations.

### 4. Set a limit if one order makes many objects
At or below the reserve, each allocation forces one chore. Once an order's own `forced` ticks have reached the `forced_limit`, its allocations are *spared*: they take their objects from the reserve, and the work is put off. Each order starts again from 0. With 30,000 objects in use, a limit of 1,000 cuts the wait for 200 objects at the reserve from 76,800 ticks to 1,152.

- **An order can go past the limit,** since a chore that begins under it isn't cut short.
- **With nothing free, the limit gives way.** The allocation collects until an object is free, which can take the rest of one cycle and most of another, and be longer than with no limit. So make the reserve large enough for all that a burst may take from it.

## What's proved
These hold for a `Collector` with any settings, and for every call that returns or fails. That a replay drives its Collector properly is only tested.

An object is *reachable* if the order being served has made or unlinked it, or if links lead to it from such an object or from a root. heap_rules.stet and lull_rules.stet have the exact words.

**The heap**
- No reachable object is lost or changed, wherever a chore is dropped.
- A store reads back as it was stored, and changes nothing else in the roots or the reachable objects.
- A new object is blank, and is none of the reachable ones.
- An allocation that has to collect comes to an end. It runs out of memory only when the heap is full of reachable objects.
- `begin` and `finish` never panic when they're called in turn, and nor do the chores that an allocation forces.

**Waiting**
- No chore starts while an order is waiting, unless the order being served allocates at or below the reserve. Above the reserve, an allocation succeeds and takes no ticks.
- An optional chore looks for an order at least every `yield_units` units. So unless an order is behind another, it's taken up in less time than `yield_units` units of the slowest kind take.
- All collecting is done in chores, and the clock is charged for each unit at its cost. A unit follows one root or one object, ends the marking, sweeps one page or frees one object. That limits ticks, and not real time.
- A receipt's delay is exactly how much later the order finished than it would have on an engine that never collects.

**The limit on forced chores**
- Each order's count starts from 0, and only the ticks that its own allocations take are added to it.
- Under the limit, or with none, an allocation at or below the reserve waits for a chore if there's work to do, unless time has run out.
- Once the order has reached its limit, an allocation is spared if anything is free. It takes one object and no ticks, does no collecting, and takes nothing off the work left.
- While anything is free, an order goes past its limit by less than `chore_units` units of the slowest kind. With nothing free, the limit doesn't bound the wait.

**The work left, and reports**
- The work left is never understated: that many units leave nothing to do, and it's 0 just when there's nothing to do. Using the heap can add to it, and so can `finish`, which lets go of the order's objects.
- It's exact, except during marking with a further cycle to come.
- A receipt's lowest free memory is the least that was free from when the order was taken up until it finished.
- A percentile is the least delay that at least that share of a report's orders didn't exceed, going by the waits that the report lists.

**Predicting and pacing**
- The predictor remembers just the last `window` gaps, and is never shown a gap that hasn't ended.
- It gives the first tick at which a chore is likely to fit, with your `confidence`. The table of settings has that rule, and NOTES.md has the one for a gap that outlasts all the others.
- A cycle's remaining work is always due. Once there may be garbage, a new cycle is due when the count of allocations reaches `collect_after`, when free memory is within the margin, or when the collector is behind. With a pace of 0 it's never behind.
- A chore that's due may start at once within the margin (`urgent`) or when the collector is behind (`paced`), and otherwise when it's likely to fit.
- Each time that the collector chooses a chore in a gap, it takes the one that may start soonest. It starts it on that tick, unless the order has come by then.

## What's only tested
- The collector doesn't dodge an order that it hasn't seen, so the chores that start before an arrival are the same whenever it comes.
- The rest of the schedule is compared with a plain one that goes a tick at a time. That covers the count for `collect_after`, the length of each chore, ties, forcing at most one chore while anything is free, and the list in `collector.chores`.
- All garbage is found in the end. Heaps of many shapes, and Collectors that run out of memory, are compared with a graph that frees nothing.
- The work left for the further cycle during marking is compared with doing all the work on a copy of the heap.
- Proper use doesn't panic when reading, storing or allocating, and a Ref to a collected object stays dead after its cell is used again.
- Worked cases show what counts as a change to the heap, and how a delay is split in three. A report's waits, totals, tallies and lowest free memory are also tried on random streams.
- The conditions of step 1 are tried on queues with random settings, and steps 2 and 4 and the demo's figures on fixed streams. The advice on choosing a pace, and the real times, were tried only by hand.
- In another project, the example prints what's shown, Refs can be compared, and any failure of a replay can be caught at the call.

Indexes and Refs are checked at run time, and so is that the heap is changed only between `begin` and `finish`. A Ref from another collector may pass that check.
