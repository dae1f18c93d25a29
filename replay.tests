import random
import ./helpers { Order, make_objects, replay_orders, replay_replacements }
import ./lull { Costs, Layout, OutOfMemory }

const small = Settings {
  layout: Layout { pages: 1, roots: 9 },
  costs: Costs { mark: 10, sweep: 1, clear: 1 },
  reserve: 4,
  margin: 0,
  collect_after: 1,
  chore_units: 10,
  yield_units: 2,
}

// Each order is its arrival and how much garbage it makes, and takes 5 ticks.
fn replay(stream: [(Ticks, Int)]) -> Report {
  replay_orders(small, stream.map(((arrival, made)) => Order { arrival, made, service: 5 }))
}

test "the report names each order that waited, and for how long" {
  // Marking starts at 105, having seen no gap. Order 1 cuts it off, and order 2 is behind that one.
  // Order 3 reaches the reserve and is forced to mark.
  report = replay([(0, 1), (110, 0), (128, 0), (135, 60)])
  expect report.orders == 4
  expect report.waits.map(wait => (wait.order, wait.receipt.delay())) == [(1, 15), (2, 2), (3, 100)]
  expect report.total_delay() == 117 and report.longest_delay() == 100
  expect report.tally(:mark)
    == Tally { chores: 2, dropped: 1, optional_ticks: 20, forced_ticks: 100 }
  expect report.tally(:sweep) == Tally {}
}

test "an empty stream has no waits" {
  report = replay([])
  expect report.orders == 0 and report.total_delay() == 0 and report.longest_delay() == 0
  expect report.lowest_free is none and report.delay_percentile(each(1, 500_000, million)) == 0
}

test "of the orders that tie for the lowest free memory, the report names the first" {
  expect replay([(0, 0), (0, 0)]).lowest_free == LowPoint { order: 0, free: 64 }
  expect replay([(0, 1), (0, 2), (0, 0)]).lowest_free == LowPoint { order: 1, free: 61 }
}

test "two waits in README.md's 20,000 orders show only above 999,900 parts per million" {
  arrivals: List<Ticks> = List.filled_by(20_000, i => i * 100 + i / 50 * 3_000 - i / 500 * 2_700)
  report = replay_replacements(Settings {}, arrivals)
  expect report.waits.map(wait => wait.receipt.delay()) == [12, 12]
  expect report.delay_percentile(999_900) == 0 and report.delay_percentile(999_901) == 12
}

test "a replay fails on a stream that's out of order, or that fills the heap" {
  expect replay([(9, 0), (8, 0)]) fails TimeError.out_of_order(8, 9)
  expect replay([(0, 65)]) fails OutOfMemory {}
}

test "any stream's report has each order that finished late, and each chore" (seed: u32) {
  var rng = random.new(seed)
  settings = Settings {
    ..small,
    costs: Costs { mark: rng.between(1, 3), sweep: rng.between(1, 3), clear: rng.between(1, 3) },
    reserve: rng.below(40),
    margin: rng.below(20),
    pace: rng.below(4),
    forced_limit: if rng.chance(0.5) { none } else { rng.below(40) },
  }

  // The stream is made up while a Collector serves it, beside an engine that never collects.
  var collector = Collector.new(settings), orders = List<Order>(), chores = List<Chore>()
  var late = List<(Size, Int)>(), arrival = 0, undisturbed = 0, lows = List<Size>()
  for index in 0..100 {
    arrival += rng.below(30)
    (made, service) = (rng.below(12), 5)
    orders.push(Order { arrival, made, service })
    collector.begin(arrival)
    make_objects(edit collector, made)
    lows.push(collector.finish(service).lowest_free)
    chores.extend(collector.chores)
    undisturbed = max(undisturbed, arrival) + service
    if collector.now() != undisturbed { late.push((index, collector.now() - undisturbed)) }
  }

  report = replay_orders(settings, orders)
  expect report.waits.map(wait => (wait.order, wait.receipt.delay())) == late
  expect report.total_delay() == late.sum(((_, delay)) => delay)
  expect report.longest_delay() == (late.map(((_, delay)) => delay).max() else 0)
  expect report.lowest_free is some(lowest)
    and lows.min() == lowest.free
    and lows.find(lowest.free) == lowest.order

  // There are 100 orders, so each is 10,000 parts per million.
  delays = (List.filled(100 - late.size, 0) + late.map(((_, delay)) => delay)).sorted()
  for rank, delay in delays {
    expect report.delay_percentile(rank * 10_000 + 1) == delay
    expect report.delay_percentile((rank + 1) * 10_000) == delay
  }

  for work in Work.all {
    done = chores.filter(chore => chore.work == work)
    forced_ticks =
      done.filter(chore => chore.reason is :forced).sum(chore => chore.end - chore.start)
    expect report.tally(work) == Tally {
      chores: done.size,
      dropped: done.count(chore => chore.was_dropped),
      paced: done.count(chore => chore.reason is :paced),
      optional_ticks: done.sum(chore => chore.end - chore.start) - forced_ticks,
      forced_ticks,
    }
  }
}
