test "a forced chore delays the orders behind it, until a gap absorbs it" {
  var timeline = Timeline.new()
  timeline.begin(100, free: 64)
  timeline.spend_on_chore(30)
  expect timeline.finish(10) == Receipt {
    arrival: 100,
    queued: 0,
    inherited: 0,
    overrun: 0,
    forced: 30,
    service: 10,
    lowest_free: 64,
  }

  // This one would have queued for 5 ticks anyway.
  timeline.begin(105, free: 64)
  second = timeline.finish(10)
  expect second.queued == 5 and second.delay() == 30 and second.finished() == 150

  timeline.begin(143, free: 64)
  third = timeline.finish(10)
  expect third.queued == 0 and third.delay() == 7

  timeline.begin(160, free: 64)
  expect timeline.finish(10).delay() == 0
}

test "a chore between orders costs only the ticks after the next arrival" {
  var timeline = Timeline.new()
  timeline.spend_on_chore(12)
  timeline.begin(9, free: 64)
  receipt = timeline.finish(1)
  expect receipt.overrun == 3 and receipt.delay() == 3
}

test "orders may arrive together, but not backward" {
  var timeline = Timeline.new()
  timeline.begin(7, free: 64)
  expect timeline.check_arrival(7) succeeds
  expect timeline.check_arrival(6) fails :out_of_order(6, 7)
}

test "an order can finish on the last tick, and no later" {
  var timeline = Timeline.new()
  timeline.begin(last_tick - 1, free: 64)
  expect timeline.finish(last_tick) fails :past_last_tick
  expect timeline.finish(1).finished() == last_tick
}
