fn one_page(reserve: Size) -> Settings {
  Settings { layout: Layout { pages: 1, roots: 1 }, reserve }
}

// Serves an order that makes some garbage, and takes 10 ticks.
fn Collector.litter(edit self, arrival: Ticks, objects: Int) -> Receipt {
  @begin(arrival)
  for _ in 0..objects { _ = @allocate() }
  @finish(10)
}

// Puts a new object at the front of the list that root 0 leads to.
fn Collector.keep_one(edit self) {
  object = @allocate()
  @set_link(object, 0, @root(0))
  @set_root(0, object)
}

test "work is forced from the reserve down, one chore for each allocation" {
  var collector = Collector.new(one_page(reserve: 8))
  expect collector.litter(0, 56).delay() == 0 and collector.free() == 8

  receipt = collector.litter(0, 4)
  expect collector.chores == [
    Chore { work: :mark, reason: :forced, start: 10, end: 22, units: 2, free: 8 },
    Chore { work: :sweep, reason: :forced, start: 22, end: 26, units: 1, free: 7 },
    Chore { work: :clear, reason: :forced, start: 26, end: 194, units: 56, free: 6 },
  ]

  expect receipt.forced == 184 and receipt.queued == 10 and receipt.finished() == 204
}

test "with nothing free, an allocation waits for a whole cycle" {
  var collector = Collector.new(one_page(reserve: 0))
  _ = collector.litter(0, 64)
  _ = collector.litter(0, 1)
  expect collector.chores.map(chore => chore.work) == [:mark, :sweep, :clear]
}

test "memory runs out only when every object is in use, and comes back when they aren't" {
  var collector = Collector.new(one_page(reserve: each(0, 8, 63)))
  for _ in 0..63 {
    collector.begin(0)
    _ = collector.allocate()
    _ = collector.finish(1)
    collector.begin(0)
    collector.keep_one()
    _ = collector.finish(1)
  }

  collector.begin(0)
  collector.keep_one()
  expect collector.allocate() fails OutOfMemory {}

  // The order could still be using what it has unlinked.
  collector.set_root(0, none)
  expect collector.allocate() fails OutOfMemory {}
  _ = collector.finish(1)
  expect collector.litter(0, 64) succeeds
}

test "an order that's out of order is refused, and the next one is served" {
  var collector = Collector.new()
  _ = collector.litter(50, 1)
  expect collector.begin(49) fails :out_of_order(49, 50)
  expect collector.litter(50, 1).finished() == 70
}
