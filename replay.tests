// A report's waits, totals and tallies, and how a replay fails.

import ./helpers { Order, replay_garbage, replay_orders }
import ./lull { Costs, Layout, OutOfMemory }
import ./random_helpers { any_replay }

test "the report names each order that waited, and for how long" {
  // Marking starts at 105, having seen no gap. Order 1 cuts it off, and order 2 is behind that one.
  // Order 3 reaches the reserve and is forced to mark.
  report = replay_garbage([(0, 1), (110, 0), (128, 0), (135, 60)])
  expect report.orders == 4
  expect report.waits.map(wait => (wait.order, wait.receipt.delay())) == [(1, 15), (2, 2), (3, 100)]
  expect report.total_delay() == 117 and report.longest_delay() == 100
  expect report.tally(:mark)
    == Tally { chores: 2, dropped: 1, optional_ticks: 20, forced_ticks: 100 }
  expect report.tally(:sweep) == Tally {}
}

test "an empty stream has no waits" {
  report = replay_garbage([])
  expect report.orders == 0 and report.total_delay() == 0 and report.longest_delay() == 0
}

test "the total delay may be more than an Int holds" {
  settings = Settings {
    layout: Layout { pages: 1, roots: 1 << 22 },
    costs: Costs { mark: 1 << 30 },
    reserve: 63,
    chore_units: 1 << 30,
  }

  orders = List.filled_by(4_097, i => Order { arrival: 0, made: if i < 2 { 1 } else { 0 } })
  report = replay_orders(settings, orders)
  expect report.waits.size == 4_096
  expect report.waits.all(wait => wait.receipt.delay() == 4_503_600_701_112_320)
  expect report.total_delay() == 18_446_748_471_756_062_720
}

test "a replay fails on a stream that's out of order, or that fills the heap" {
  expect replay_garbage([(9, 0), (8, 0)]) fails TimeError.out_of_order(8, 9)
  expect replay_garbage([(0, 65)]) fails OutOfMemory {}
}

test "any stream's report has each order that finished late, and each chore" (seed: u32) {
  (report, observed) = any_replay(seed)
  var late = List<(Size, Int)>()
  for order, delay in observed.delays {
    if delay != 0 { late.push((order, delay)) }
  }

  expect report.waits.map(wait => (wait.order, wait.receipt.delay())) == late
  expect report.total_delay() == observed.delays.sum()
  expect report.longest_delay() == observed.delays.max()

  for work in Work.all {
    done = observed.chores.filter(chore => chore.work == work)
    forced_ticks =
      done.filter(chore => chore.reason is :forced).sum(chore => chore.end - chore.start)
    expect report.tally(work) == Tally {
      chores: done.size,
      dropped: done.count(chore => chore.was_dropped),
      paced: done.count(chore => chore.reason is :paced),
      optional_ticks: done.sum(chore => chore.end - chore.start) - forced_ticks,
      forced_ticks,
    }
  }
}
