// Worked cases of pacing, and of the work left that it goes by.

import ./helpers { after_one_order, pacing, serve }
import ./lull { Chore, Collector, Settings, Work }
import ./replay { Report, Tally }

test "a collector whose work just matches its pace isn't behind" {
  expect Collector.new(pacing).work_left() == 0
  var collector = after_one_order(pacing, made: 23, kept: 5)
  expect collector.work_left() == 26 and collector.free() == 41
  collector.begin(1000)
  expect collector.chores.is_empty()
}

test "a collector that's behind starts at once, and predicts again when it has caught up" {
  var collector = after_one_order(pacing, made: 24, kept: 5), report = Report.new()
  expect collector.work_left() == 27 and collector.free() == 40
  receipt = serve(edit collector, 1000, 0)
  expect collector.chores == [
    Chore { work: :mark, reason: :paced, start: 10, end: 52, units: 7, free: 40 },
    Chore { work: :sweep, reason: :predicted, start: 52, end: 56, units: 1, free: 40 },
    Chore { work: :clear, reason: :predicted, start: 67, end: 124, units: 19, free: 40 },
  ]

  expect collector.work_left() == 0 and collector.free() == 59
  report.add(receipt, collector.chores)
  expect report.tally(:mark) == Tally { chores: 1, paced: 1, optional_ticks: 42 }
  expect report.tally(:sweep).paced == 0 and report.tally(:clear).paced == 0
}

test "with a pace of 0, the collector is never behind" {
  var collector = after_one_order(Settings { ..pacing, pace: 0 }, made: 24, kept: 5)
  collector.begin(1000)
  expect collector.chores.is_empty() and collector.work_left() == 27
}

test "a paced chore yields" {
  var collector = after_one_order(pacing, made: 24, kept: 24)
  collector.begin(20)
  dropped = Chore { work: :mark, reason: :paced, start: 10, end: 58, units: 8, free: 40 }
  expect collector.chores == [Chore { ..dropped, was_dropped: true }]
  expect collector.work_left() == 19

  // The new object calls for a further cycle only once its order has finished.
  _ = collector.allocate()
  expect collector.work_left() == 21
  receipt = collector.finish(10)
  expect receipt.delay() == 38 and receipt.overrun == 38
  expect collector.work_left() == 20 + 28
}

test "a paced chore doesn't start on the tick that an order arrives" {
  var collector = after_one_order(pacing, made: 24, kept: 24)
  expect serve(edit collector, 10, 1).delay() == 0 and collector.chores.is_empty()
}

test "a chore is paced just above the margin, and urgent within it" {
  (made, reason, end) = each((48, lull.Reason.paced, 185), (49, lull.Reason.urgent, 188))
  var collector = after_one_order(pacing, made, kept: 5)
  collector.begin(1000)
  expect collector.chores.map(chore => (chore.work, chore.start, chore.end))
    == [(Work.mark, 10, 52), (Work.sweep, 52, 56), (Work.clear, 56, end)]
  expect collector.chores.all(chore => chore.reason == reason)
}

test "the highest pace and the widest margin don't overflow" {
  margin = each(0, 1 << 56)
  var collector = after_one_order(Settings { ..pacing, margin, pace: 1 << 30 }, made: 24, kept: 5)
  collector.begin(1000)
  expect collector.chores.size == if margin == 0 { 0 } else { 3 }
}
