// The lowest free memory, in a receipt and in a report.

import ./helpers { after_one_order, pacing, replay_garbage, serve }
import ./lull { Collector }
import ./random_helpers { any_replay }
import ./replay { LowPoint, Report }

test "the lowest free memory may be in the middle of an order" {
  var collector = Collector.new(pacing), report = Report.new()
  first = serve(edit collector, 0, 60)
  report.add(first, collector.chores)
  second = serve(edit collector, 10, 3)
  report.add(second, collector.chores)
  expect collector.chores.map(chore => chore.work) == [:mark, :sweep, :clear]
  expect second.delay() == 196 and collector.free() == 61
  expect first.lowest_free == 4 and second.lowest_free == 2
  expect report.lowest_free == LowPoint { order: 1, free: 2 }
}

test "what a chore frees while it yields is free by the time that the order is taken up" {
  // Clearing starts at 56 with 16 free, and first looks for an order after 8 objects.
  var collector = after_one_order(pacing, made: 48, kept: 5)
  receipt = serve(edit collector, 57, 0)
  expect receipt.overrun == 23 and receipt.lowest_free == 24
}

test "an order that ran out of memory had none free" {
  var collector = Collector.new(pacing)
  expect serve(edit collector, 0, 65) fails lull.OutOfMemory {}
  expect collector.finish(10).lowest_free == 0
}

test "an empty stream has no lowest free memory" { expect replay_garbage([]).lowest_free is none }

test "of the orders that tie for the lowest free memory, the report names the first" {
  expect replay_garbage([(0, 0), (0, 0)]).lowest_free == LowPoint { order: 0, free: 64 }
  expect replay_garbage([(0, 1), (0, 2), (0, 0)]).lowest_free == LowPoint { order: 1, free: 61 }
}

test "any stream's report names the first order that had the least free" (seed: u32) {
  (report, observed) = any_replay(seed)
  expect report.lowest_free is some(lowest)
    and observed.lowest_free.min() == lowest.free
    and observed.lowest_free.find(lowest.free) == lowest.order
}
