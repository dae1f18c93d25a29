// What counts as a change to the heap, which a new cycle waits for.

import ./helpers { after_one_order, chores_for, one_page }
import ./lull { Collector }

test "storing a word isn't a change, but storing a root over the same object is" {
  var collector = Collector.new(one_page)
  collector.begin(0)
  object = collector.allocate()
  collector.set_root(0, object)
  _ = collector.finish(10)

  collector.begin(1000)
  expect chores_for(collector, :urgent) == [(:mark, 10, 28), (:sweep, 28, 32)]
  collector.set_word(object, 0, 7)
  _ = collector.finish(10)

  collector.begin(2000)
  expect collector.chores.is_empty() and collector.work_left() == 0
  collector.set_root(0, object)
  _ = collector.finish(10)

  collector.begin(3000)
  expect chores_for(collector, :urgent) == [(:mark, 2010, 2028), (:sweep, 2028, 2032)]
}

test "storing an older object in an empty link is a change only during marking" {
  // The first cycle's marking begins at tick 10, and is dropped for an order at 11.
  arrival = each(11, 1000)
  var collector = after_one_order(one_page, made: 20, kept: 20)
  collector.begin(arrival)
  object = collector.root(0) else panic("the list isn't empty")
  collector.set_link(object, 1, object)
  _ = collector.finish(10)

  collector.begin(2000)
  work = collector.chores.map(chore => chore.work)
  if arrival == 11 { expect work == [:mark, :sweep, :mark, :sweep] } else { expect work.is_empty() }
}
