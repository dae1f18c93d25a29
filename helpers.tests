// The settings and the orders that several files of tests share.

import ./lull { Collector, Layout, Reason, Receipt, Settings, Ticks, Work }
import ./replay { Report }

// The whole heap is within the default margin, so every optional chore is urgent.
pub const one_page = Settings { layout: Layout { pages: 1, roots: 1 }, reserve: 4 }

// Makes some objects. The first `kept` go on the front of the list that root 0 leads to, and the
// others are garbage.
pub fn make_objects(edit collector: Collector, made: Int, kept: Int = 0) {
  for index in 0..made {
    object = collector.allocate()
    if index < kept {
      collector.set_link(object, 0, collector.root(0))
      collector.set_root(0, object)
    }
  }
}

// Serves an order that makes those objects, and takes 10 ticks.
pub fn serve(edit collector: Collector, arrival: Ticks, made: Int, kept: Int = 0) -> Receipt {
  collector.begin(arrival)
  make_objects(edit collector, made, kept)
  collector.finish(10)
}

// A collector at tick 10, which has served one such order.
pub fn after_one_order(settings: Settings, made: Int, kept: Int = 0) -> Collector {
  var collector = Collector.new(settings)
  _ = serve(edit collector, 0, made, kept)
  collector
}

// The kind, start and end of each of the latest order's chores that had this reason.
pub fn chores_for(collector: Collector, reason: Reason) -> List<(Work, Int, Int)> {
  collector.chores
    .filter(chore => chore.reason == reason)
    .map(chore => (chore.work, chore.start, chore.end))
}

// An order for a replay. `made` and `kept` are as in `make_objects`.
pub data Order { arrival: Ticks, made: Int, kept: Int = 0, service: Ticks = 10 }

pub fn replay_orders(settings: Settings, orders: [Order]) -> Report {
  replay.run(
    settings,
    orders,
    order => order.arrival,
    (edit collector, order) => {
      make_objects(edit collector, order.made, order.kept)
      order.service
    },
  )
}

// Replays orders like those of README.md's example. Each replaces the one object that's kept, and
// takes 40 ticks.
pub fn replay_replacements(settings: Settings, arrivals: [Ticks]) -> Report {
  replay.run(
    settings,
    arrivals,
    arrival => arrival,
    (edit collector, _) => {
      collector.set_root(0, collector.allocate())
      40
    },
  )
}
