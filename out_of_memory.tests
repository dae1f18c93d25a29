// Worked cases of a full heap. random_out_of_memory.tests tries the same rule on any stream.

import ./helpers { make_objects, one_page, serve }
import ./lull { Collector, OutOfMemory, Settings, Ticks, heap_of }

test "memory runs out only when every object is in use, and comes back when they aren't" {
  forced_limit: Ticks? = each(none, 0, 13)
  var collector = Collector.new(Settings { ..one_page, reserve: each(0, 8, 63), forced_limit })
  for _ in 0..63 {
    collector.begin(0)
    _ = collector.allocate()
    _ = collector.finish(1)
    collector.begin(0)
    make_objects(edit collector, 1, kept: 1)
    _ = collector.finish(1)
  }

  collector.begin(0)
  make_objects(edit collector, 1, kept: 1)
  expect collector.allocate() fails OutOfMemory {}

  // The order could still be using what it has unlinked.
  collector.set_root(0, none)
  expect collector.allocate() fails OutOfMemory {}
  _ = collector.finish(1)
  expect serve(edit collector, 0, 64) succeeds
}

test "garbage that an order stores in other garbage doesn't make its memory run out" {
  var collector = Collector.new(Settings { ..one_page, reserve: 0, yield_units: 1 })
  collector.begin(0)
  (a, b) = (collector.allocate(), collector.allocate())
  _ = collector.finish(1)

  // This order arrives while marking is under way.
  collector.begin(2)
  expect heap_of(collector).phase is :marking
  collector.set_link(a, 0, b)
  for _ in 0..64 { expect collector.allocate() succeeds }
}
