// Worked cases of the limit on an order's forced chores. They use only the public interface.

import ./helpers { Order, after_one_order, chores_for, one_page, replay_orders, serve }
import ./lull { Collector, Settings, Ticks, Work }
import ./replay
import ./ticks { last_tick }

// One page at tick 10, with 60 dead objects and 4 free.
fn at_the_reserve(forced_limit: Ticks?) -> Collector {
  after_one_order(Settings { ..one_page, forced_limit }, made: 60)
}

test "an order that's under the limit is forced as if there were none" {
  var collector = at_the_reserve(each(none, 17, last_tick))
  expect serve(edit collector, 10, 3).delay() == 196 and collector.free() == 61
  expect chores_for(collector, :forced) == [(:mark, 10, 22), (:sweep, 22, 26), (:clear, 26, 206)]
}

test "an order that has reached the limit takes its object from the reserve" {
  var collector = at_the_reserve(each(16, 13))
  receipt = serve(edit collector, 10, 3)
  expect chores_for(collector, :forced) == [(:mark, 10, 22), (:sweep, 22, 26)]
  expect receipt.delay() == 16 and receipt.lowest_free == 1
  expect collector.free() == 1 and collector.work_left() == 66
}

test "a chore that begins under the limit isn't cut short" {
  var collector = at_the_reserve(each(12, 1))
  expect serve(edit collector, 10, 3).delay() == 12
  expect chores_for(collector, :forced) == [(:mark, 10, 22)]
  expect collector.free() == 1 and collector.work_left() == 67
}

test "a limit of 0 spares the first allocation, and urgent chores catch up" {
  var collector = at_the_reserve(0)
  expect serve(edit collector, 10, 3).delay() == 0 and collector.chores.is_empty()
  expect collector.free() == 1 and collector.work_left() == 66

  collector.begin(1000)
  expect chores_for(collector, :urgent) == [(:mark, 20, 32), (:sweep, 32, 36), (:clear, 36, 225)]
  expect collector.free() == 64
}

test "each order starts again from 0, however long it was behind another" {
  var collector = at_the_reserve(12)
  _ = serve(edit collector, 10, 2)
  expect chores_for(collector, :forced) == [(:mark, 10, 22)]

  receipt = serve(edit collector, 20, 1)
  expect chores_for(collector, :forced) == [(:sweep, 32, 36)]
  expect receipt.delay() == 16 and receipt.inherited == 12 and receipt.forced == 4
}

test "waiting for a chore to yield doesn't count toward the limit" {
  var collector = at_the_reserve(10)
  receipt = serve(edit collector, 11, 2)
  expect chores_for(collector, :urgent) == [(:mark, 10, 22)]
  expect chores_for(collector, :forced) == [(:sweep, 22, 26), (:clear, 26, 206)]
  expect receipt.delay() == 195 and receipt.overrun == 11 and receipt.forced == 184
}

test "with nothing free the limit gives way, and then holds again" {
  var collector = at_the_reserve(0)
  collector.begin(10)
  for _ in 0..4 { _ = collector.allocate() }
  expect collector.free() == 0 and collector.chores.is_empty()

  // Marking takes 10 units: the root, two for each of the four new objects, and one to finish.
  _ = collector.allocate()
  expect chores_for(collector, :forced) == [(:mark, 10, 70), (:sweep, 70, 74), (:clear, 74, 254)]

  for _ in 0..59 { _ = collector.allocate() }
  expect collector.allocate() fails lull.OutOfMemory {}
  expect collector.finish(10).forced == 244
}

test "a spared allocation starts no chore, so it succeeds even after the last tick" {
  var collector = Collector.new(Settings { reserve: 65_535, forced_limit: 1 })
  _ = serve(edit collector, last_tick - 10, 1)
  collector.begin(last_tick)
  _ = collector.allocate()
  expect collector.now() > last_tick
  expect collector.allocate() succeeds
  expect collector.finish(0) fails :past_last_tick
}

// Replays an order that takes the default heap to its reserve, and then a mass quote.
fn mass_quote(settings: Settings, quoted: Int) -> replay.Report {
  orders = [Order { arrival: 0, made: 63_488, kept: 30_000 }, Order { arrival: 10, made: quoted }]
  replay_orders(settings, orders)
}

test "a limit shortens a mass quote's wait in a replay, and by default there's none" {
  (settings, forced, delay) =
    each((Settings {}, 200, 76_800), (Settings { forced_limit: 1000 }, 3, 1152))

  report = mass_quote(settings, 200)
  expect report.waits.map(wait => (wait.order, wait.receipt.delay())) == [(1, delay)]
  expect Work.all.sum(work => report.tally(work).chores) == forced
  expect report.lowest_free == replay.LowPoint { order: 1, free: 1848 }
}

test "a quote that uses up the reserve can wait longer with a limit than with none" {
  limited = Settings { forced_limit: 1000 }
  expect mass_quote(limited, 2048).longest_delay() == 1152
  expect mass_quote(limited, 2049).longest_delay() == 206_918
  expect mass_quote(Settings {}, 2049).longest_delay() == 194_294
}
