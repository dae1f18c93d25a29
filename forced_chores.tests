// The chores that an allocation forces, when there's no limit on them.

import ./helpers { chores_for, one_page, serve }
import ./lull { Chore, Collector, Settings }

test "work is forced from the reserve down, one chore for each allocation" {
  var collector = Collector.new(Settings { ..one_page, reserve: 8 })
  expect serve(edit collector, 0, 56).delay() == 0 and collector.free() == 8

  receipt = serve(edit collector, 0, 4)
  expect collector.chores == [
    Chore { work: :mark, reason: :forced, start: 10, end: 22, units: 2, free: 8 },
    Chore { work: :sweep, reason: :forced, start: 22, end: 26, units: 1, free: 7 },
    Chore { work: :clear, reason: :forced, start: 26, end: 194, units: 56, free: 6 },
  ]

  expect receipt.forced == 184 and receipt.queued == 10 and receipt.finished() == 204
}

test "with nothing free, an allocation waits for a whole cycle" {
  var collector = Collector.new(Settings { ..one_page, reserve: 0 })
  _ = serve(edit collector, 0, 64)
  _ = serve(edit collector, 0, 1)
  expect collector.chores.map(chore => chore.work) == [:mark, :sweep, :clear]
}

test "garbage that was live a moment ago is dead once an allocation has forced marking" {
  var collector = Collector.new(Settings { ..one_page, reserve: 63 })
  collector.begin(0)
  garbage = collector.allocate()
  _ = collector.finish(10)

  collector.begin(10)
  expect collector.is_live(garbage)
  _ = collector.allocate()
  expect chores_for(collector, :forced) == [(:mark, 10, 22)]
  expect not collector.is_live(garbage) and collector.free() == 62
}
