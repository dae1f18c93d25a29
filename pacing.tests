// Worked cases of pacing and of seeing what it bought, on one page. They use only the public
// interface.

import ./helpers { after_one_order, one_page, serve }
import ./lull { Chore, Collector, Settings, Work }
import ./replay { LowPoint, Report, Tally }

const pacing = Settings { ..one_page, margin: 11, collect_after: 1000, pace: 1 }

test "a collector whose work just matches its pace isn't behind" {
  expect Collector.new(pacing).work_left() == 0
  var collector = after_one_order(pacing, made: 23, kept: 5)
  expect collector.work_left() == 26 and collector.free() == 41
  collector.begin(1000)
  expect collector.chores.is_empty()
}

test "a collector that's behind starts at once, and predicts again when it has caught up" {
  var collector = after_one_order(pacing, made: 24, kept: 5), report = Report.new()
  expect collector.work_left() == 27 and collector.free() == 40
  receipt = serve(edit collector, 1000, 0)
  expect collector.chores == [
    Chore { work: :mark, reason: :paced, start: 10, end: 52, units: 7, free: 40 },
    Chore { work: :sweep, reason: :predicted, start: 52, end: 56, units: 1, free: 40 },
    Chore { work: :clear, reason: :predicted, start: 67, end: 124, units: 19, free: 40 },
  ]

  expect collector.work_left() == 0 and collector.free() == 59
  report.add(receipt, collector.chores)
  expect report.tally(:mark) == Tally { chores: 1, paced: 1, optional_ticks: 42 }
  expect report.tally(:sweep).paced == 0 and report.tally(:clear).paced == 0
}

test "with a pace of 0, the collector is never behind" {
  var collector = after_one_order(Settings { ..pacing, pace: 0 }, made: 24, kept: 5)
  collector.begin(1000)
  expect collector.chores.is_empty() and collector.work_left() == 27
}

test "a paced chore yields" {
  var collector = after_one_order(pacing, made: 24, kept: 24)
  collector.begin(20)
  dropped = Chore { work: :mark, reason: :paced, start: 10, end: 58, units: 8, free: 40 }
  expect collector.chores == [Chore { ..dropped, was_dropped: true }]
  expect collector.work_left() == 19

  // The new object calls for a further cycle only once its order has finished.
  _ = collector.allocate()
  expect collector.work_left() == 21
  receipt = collector.finish(10)
  expect receipt.delay() == 38 and receipt.overrun == 38
  expect collector.work_left() == 20 + 28
}

test "a paced chore doesn't start on the tick that an order arrives" {
  var collector = after_one_order(pacing, made: 24, kept: 24)
  expect serve(edit collector, 10, 1).delay() == 0 and collector.chores.is_empty()
}

test "a chore is paced just above the margin, and urgent within it" {
  (made, reason, end) = each((48, lull.Reason.paced, 185), (49, lull.Reason.urgent, 188))
  var collector = after_one_order(pacing, made, kept: 5)
  collector.begin(1000)
  expect collector.chores.map(chore => (chore.work, chore.start, chore.end))
    == [(Work.mark, 10, 52), (Work.sweep, 52, 56), (Work.clear, 56, end)]
  expect collector.chores.all(chore => chore.reason == reason)
}

test "the highest pace and the widest margin don't overflow" {
  margin = each(0, 1 << 56)
  var collector = after_one_order(Settings { ..pacing, margin, pace: 1 << 30 }, made: 24, kept: 5)
  collector.begin(1000)
  expect collector.chores.size == if margin == 0 { 0 } else { 3 }
}

test "the lowest free memory may be in the middle of an order" {
  var collector = Collector.new(pacing), report = Report.new()
  first = serve(edit collector, 0, 60)
  report.add(first, collector.chores)
  second = serve(edit collector, 10, 3)
  report.add(second, collector.chores)
  expect collector.chores.map(chore => chore.work) == [:mark, :sweep, :clear]
  expect second.delay() == 196 and collector.free() == 61
  expect first.lowest_free == 4 and second.lowest_free == 2
  expect report.lowest_free == LowPoint { order: 1, free: 2 }
}

test "a percentile counts the orders that weren't delayed" {
  var collector = Collector.new(pacing), report = Report.new()
  for (arrival, made) in [(0, 60), (10, 3)] {
    receipt = serve(edit collector, arrival, made)
    report.add(receipt, collector.chores)
  }

  expect report.delay_percentile(1) == 0 and report.delay_percentile(500_000) == 0
  expect report.delay_percentile(500_001) == 196 and report.delay_percentile(1_000_000) == 196
}

test "what a chore frees while it yields is free by the time that the order is taken up" {
  // Clearing starts at 56 with 16 free, and first looks for an order after 8 objects.
  var collector = after_one_order(pacing, made: 48, kept: 5)
  receipt = serve(edit collector, 57, 0)
  expect receipt.overrun == 23 and receipt.lowest_free == 24
}

test "an order that ran out of memory had none free" {
  var collector = Collector.new(pacing)
  expect serve(edit collector, 0, 65) fails lull.OutOfMemory {}
  expect collector.finish(10).lowest_free == 0
}
