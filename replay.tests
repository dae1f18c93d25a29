import ./lull { Costs, Layout, OutOfMemory }

data Order { arrival: Ticks, objects: Int }

const small = Settings {
  layout: Layout { pages: 1, roots: 9 },
  costs: Costs { mark: 10, sweep: 1, clear: 1 },
  reserve: 4,
  margin: 0,
  collect_after: 1,
  chore_units: 10,
  yield_units: 2,
}

fn replay(stream: [(Ticks, Int)]) -> Report {
  orders = stream.map(((arrival, objects)) => Order { arrival, objects })
  run(
    small,
    orders,
    order => order.arrival,
    (edit collector, order) => {
      for _ in 0..order.objects { _ = collector.allocate() }
      5
    },
  )
}

test "the report names each order that waited, and for how long" {
  // Marking starts at 105, having seen no gap. Order 1 cuts it off, and order 2 is behind that one.
  // Order 3 reaches the reserve and is forced to mark.
  report = replay([(0, 1), (110, 0), (128, 0), (135, 60)])
  expect report.orders == 4
  expect report.waits.map(wait => (wait.order, wait.receipt.delay())) == [(1, 15), (2, 2), (3, 100)]
  expect report.total_delay() == 117 and report.longest_delay() == 100
  expect report.tally(:mark)
    == Tally { chores: 2, dropped: 1, optional_ticks: 20, forced_ticks: 100 }
  expect report.tally(:sweep) == Tally {}
}

test "an empty stream has no waits" {
  report = replay([])
  expect report.orders == 0 and report.total_delay() == 0 and report.longest_delay() == 0
}

test "a replay fails on a stream that's out of order, or that fills the heap" {
  expect replay([(9, 0), (8, 0)]) fails TimeError.out_of_order(8, 9)
  expect replay([(0, 65)]) fails OutOfMemory {}
}
