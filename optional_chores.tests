// Which chores start in a gap and when, and how they yield, with no pace.

import ./helpers { serve }
import ./lull { Chore, Collector, Costs, Layout, Receipt, Settings, Ticks }

// Marking an empty graph takes 31 ticks, and a cycle is always due.
const roomy = Settings {
  layout: Layout { pages: 4, roots: 30 },
  costs: Costs { mark: 1, sweep: 1, clear: 1 },
  reserve: 8,
  margin: 8,
  collect_after: 1,
  chore_units: 32,
  yield_units: 4,
}

// Serves an order that arrives `gap` ticks after the last one finished.
fn after_gap(edit collector: Collector, gap: Ticks, objects: Int) -> Receipt {
  serve(edit collector, collector.now() + gap, objects)
}

// A collector that has seen these gaps, and has nothing to collect.
fn trained(settings: Settings, gaps: [Ticks]) -> Collector {
  var collector = Collector.new(settings)
  _ = serve(edit collector, 0, 0)
  for gap in gaps { _ = after_gap(edit collector, gap, 0) }
  collector
}

test "chores stay out of a burst, and are done in the lull after it" {
  var collector = trained(roomy, [3, 5, 4, 500, 5, 2, 600])
  for gap in [4, 5, 3] {
    expect after_gap(edit collector, gap, 10).delay() == 0 and collector.chores.is_empty()
  }

  lull_began = collector.now()
  expect after_gap(edit collector, 400, 0).delay() == 0
  expect collector.chores.map(chore => chore.work) == [:mark, :sweep, :clear]
  expect collector.chores[0].start == lull_began + 5 and collector.free() == 256
}

test "an order that comes too soon drops the chore, which a later gap takes up" {
  var collector = trained(roomy, [500, 500])
  _ = after_gap(edit collector, 500, 10)
  start = collector.now()
  expect after_gap(edit collector, 9, 0).overrun == 3
  dropped = Chore { work: :mark, reason: :predicted, start, end: start + 12, units: 12, free: 246 }
  expect collector.chores == [Chore { ..dropped, was_dropped: true }]

  _ = after_gap(edit collector, 500, 0)
  expect collector.chores[0].units == 31 - 12 and collector.free() == 256
}

test "a chore doesn't start on the tick that an order arrives" {
  var collector = trained(roomy, [5, 500])
  _ = after_gap(edit collector, 0, 1)
  expect after_gap(edit collector, 5, 0).delay() == 0 and collector.chores.is_empty()
}

test "a chore that wouldn't fit is passed over for one that would" {
  var collector = trained(Settings { ..roomy, costs: Costs { ..roomy.costs, clear: 20 } }, [35, 35])
  _ = after_gap(edit collector, 35, 3)

  // Clearing comes first by rights, but three objects would take 60 ticks.
  for _ in 0..2 {
    expect after_gap(edit collector, 35, 1).delay() == 0
    expect collector.chores.map(chore => chore.work) == [:mark, :sweep]
  }
}

test "near the reserve a chore starts in a gap that's too short, and still yields" {
  var collector = trained(roomy, [2, 2, 2])
  _ = after_gap(edit collector, 2, 256 - 17)
  expect after_gap(edit collector, 2, 1).delay() == 0 and collector.chores.is_empty()
  expect after_gap(edit collector, 2, 0).overrun == 2 and collector.chores[0].reason == :urgent
}

test "no cycle begins until one is due, and an endless gap gets just one" {
  var collector = trained(Settings { ..roomy, collect_after: 10 }, [500])
  _ = after_gap(edit collector, 500, 9)
  _ = after_gap(edit collector, 500, 1)
  expect collector.chores.is_empty()
  _ = after_gap(edit collector, 1 << 61, 0)
  expect collector.chores.size == 3
}
