// Orders that are out of order, or that go past the last tick.

import ./helpers { make_objects, serve }
import ./lull { Collector, Costs, Layout, Settings, TimeError }
import ./ticks

test "an order that's out of order is refused, and the next one is served" {
  var collector = Collector.new()
  _ = serve(edit collector, 50, 1)
  expect collector.begin(49) fails :out_of_order(49, 50)
  expect serve(edit collector, 50, 1).finished() == 70
}

// Serves orders from just before the end of time. The last forces one long cycle after another.
fn outlast_the_clock() {
  slowest = 1 << 30
  var collector = Collector.new(Settings {
    layout: Layout { pages: 128, roots: 1 << 22 },
    costs: Costs { mark: slowest, sweep: slowest, clear: slowest },
    reserve: 128 * 64 - 1,
    chore_units: 1 << 22,
  })

  collector.begin(ticks.last_tick - 1)
  make_objects(edit collector, 1, kept: 1)
  _ = collector.finish(1)
  collector.begin(ticks.last_tick)
  for _ in 0..8000 {
    collector.set_link(collector.allocate(), 0, collector.root(0))
  }

  _ = collector.finish(1)
}

test "an order that forces chores far past the last tick fails, and doesn't overflow the clock" {
  expect outlast_the_clock() fails TimeError.past_last_tick
}
