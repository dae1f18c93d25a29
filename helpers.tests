// The settings and the orders that several files of tests share.

import ./lull { Collector, Costs, Layout, Reason, Receipt, Settings, Ticks, Work }
import ./replay { Report }

// The whole heap is within the default margin, so every optional chore is urgent.
pub const one_page = Settings { layout: Layout { pages: 1, roots: 1 }, reserve: 4 }

// The same heap, with a margin that leaves room to be behind. Only the pace or the margin makes a
// cycle due.
pub const pacing = Settings { ..one_page, margin: 11, collect_after: 1000, pace: 1 }

// Marking an empty graph takes 100 ticks, and a cycle is due after any allocation.
pub const slow_marking = Settings {
  layout: Layout { pages: 1, roots: 9 },
  costs: Costs { mark: 10, sweep: 1, clear: 1 },
  reserve: 4,
  margin: 0,
  collect_after: 1,
  chore_units: 10,
  yield_units: 2,
}

// Makes some objects. The first `kept` go on the front of the list that root 0 leads to, and the
// others are garbage.
pub fn make_objects(edit collector: Collector, made: Int, kept: Int = 0) {
  for index in 0..made {
    object = collector.allocate()
    if index < kept {
      collector.set_link(object, 0, collector.root(0))
      collector.set_root(0, object)
    }
  }
}

// Serves an order that makes those objects, and takes 10 ticks.
pub fn serve(edit collector: Collector, arrival: Ticks, made: Int, kept: Int = 0) -> Receipt {
  collector.begin(arrival)
  make_objects(edit collector, made, kept)
  collector.finish(10)
}

// A collector at tick 10, which has served one such order.
pub fn after_one_order(settings: Settings, made: Int, kept: Int = 0) -> Collector {
  var collector = Collector.new(settings)
  _ = serve(edit collector, 0, made, kept)
  collector
}

// The kind, start and end of each of the latest order's chores that had this reason.
pub fn chores_for(collector: Collector, reason: Reason) -> List<(Work, Int, Int)> {
  collector.chores
    .filter(chore => chore.reason == reason)
    .map(chore => (chore.work, chore.start, chore.end))
}

// An order for a replay. `made` and `kept` are as in `make_objects`.
pub data Order { arrival: Ticks, made: Int, kept: Int = 0, service: Ticks = 10 }

pub fn replay_orders(settings: Settings, orders: [Order]) -> Report {
  replay.run(
    settings,
    orders,
    order => order.arrival,
    (edit collector, order) => {
      make_objects(edit collector, order.made, order.kept)
      order.service
    },
  )
}

// Replays orders of 5 ticks with `slow_marking`. Each is its arrival and how much garbage it makes.
pub fn replay_garbage(stream: [(Ticks, Int)]) -> Report {
  replay_orders(slow_marking, stream.map(((arrival, made)) => Order { arrival, made, service: 5 }))
}

// Replays orders like those of README.md's example. Each replaces the one object that's kept, and
// takes 40 ticks.
pub fn replay_replacements(settings: Settings, arrivals: [Ticks]) -> Report {
  replay.run(
    settings,
    arrivals,
    arrival => arrival,
    (edit collector, _) => {
      collector.set_root(0, collector.allocate())
      40
    },
  )
}
