// The mistakes that are a panic: a reserve that's too large, and a call out of turn.

import sim
import tasks
import ./helpers { one_page }
import ./lull { Collector, Ref, Settings }

fn with_reserve(reserve: Size) -> Settings { Settings { ..one_page, reserve } }

test "the reserve has to be smaller than the heap" {
  expect with_reserve(63).reserve == 63
  sim.allow_panics(1)
  expect tasks.isolated(() => with_reserve(64)) fails tasks.StopReport { .. }
}

// A collector between orders, and the object in its root, which holds a 7.
fn between_orders() -> (Collector, Ref) {
  var collector = Collector.new(one_page)
  collector.begin(0)
  object = collector.allocate()
  collector.set_root(0, object)
  collector.set_word(object, 0, 7)
  _ = collector.finish(10)
  (collector, object)
}

test "the heap can be read between orders" {
  (collector, object) = between_orders()
  expect collector.root(0) == object
  expect collector.link(object, 0) is none and collector.word(object, 0) == 7
}

type Call = begin | allocate | set_root | set_link | set_word | finish

fn make_call(call: Call, during_order: Bool) {
  var (collector, object) = between_orders()
  if during_order { collector.begin(10) }
  match call {
    :begin => collector.begin(20)
    :allocate => _ = collector.allocate()
    :set_root => collector.set_root(0, object)
    :set_link => collector.set_link(object, 0, object)
    :set_word => collector.set_word(object, 0, 8)
    :finish => _ = collector.finish(10)
  }
}

test "`begin` is a panic during an order, and any other change is one between orders" {
  call = each(Call.all)
  expect make_call(call, during_order: call is not :begin) succeeds

  sim.allow_panics(1)
  expect tasks.isolated(
    () => make_call(call, during_order: call is :begin)
  ) fails tasks.StopReport { .. }
}
