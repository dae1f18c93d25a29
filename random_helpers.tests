// What the tests on random streams share.

import random
import ./helpers { Order, make_objects, replay_orders, slow_marking }
import ./lull { Chore, Collector, Costs, Layout, Settings }
import ./replay { Report }

pub fn any_settings(edit rng: random.Rng) -> Settings {
  Settings {
    layout: Layout { pages: rng.between(2, 4), roots: 4 },
    costs: Costs { mark: rng.between(1, 9), sweep: rng.between(1, 9), clear: rng.between(1, 9) },
    reserve: rng.below(100),
    margin: rng.below(40),
    collect_after: rng.below(150),
    chore_units: rng.between(1, 30),
    yield_units: rng.between(1, 8),
    window: rng.between(1, 20),
    confidence: rng.between(0, 100),
    pace: if rng.chance(0.4) { 0 } else { rng.between(1, 8) },
    forced_limit: if rng.chance(0.4) { none } else { rng.below(1 << rng.below(10)) },
  }
}

pub fn any_gap(edit rng: random.Rng) -> Int {
  if rng.chance(0.1) { rng.below(1500) } else { rng.below(25) }
}

// What was seen of a stream without a report.
pub data Observed {
  delays: List<Int> = [],        // For each order.
  lowest_free: List<Size> = [],  // For each order.
  chores: List<Chore> = [],
}

// Makes up 100 orders while a Collector serves them, beside an engine that never collects, and then
// replays them.
pub fn any_replay(seed: u32) -> (Report, Observed) {
  var rng = random.new(seed)
  settings = Settings {
    ..slow_marking,
    costs: Costs { mark: rng.between(1, 3), sweep: rng.between(1, 3), clear: rng.between(1, 3) },
    reserve: rng.below(40),
    margin: rng.below(20),
    pace: rng.below(4),
    forced_limit: if rng.chance(0.5) { none } else { rng.below(40) },
  }

  var collector = Collector.new(settings), orders = List<Order>(), observed = Observed {}
  var arrival = 0, undisturbed = 0
  for _ in 0..100 {
    arrival += rng.below(30)
    order = Order { arrival, made: rng.below(12), service: 5 }
    orders.push(order)
    collector.begin(arrival)
    make_objects(edit collector, order.made)
    observed.lowest_free.push(collector.finish(order.service).lowest_free)
    observed.chores.extend(collector.chores)
    undisturbed = max(undisturbed, arrival) + order.service
    observed.delays.push(collector.now() - undisturbed)
  }

  (replay_orders(settings, orders), observed)
}
