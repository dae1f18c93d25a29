// When chores run and what they cost an order, in random streams with random settings.

import random
import ./lull { Collector, Ref }
import ./plain_schedule { Schedule, work_left_by_trial }
import ./random_helpers { any_gap, any_settings }

// Replaces the list at one root with up to 12 objects, each of which holds the list's size.
fn replace_a_list(edit collector: Collector, edit rng: random.Rng) {
  size = rng.below(13)
  var head: Ref? = none
  for _ in 0..size {
    object = collector.allocate()
    collector.set_link(object, 0, head)
    collector.set_word(object, 0, size)
    head = object
  }

  collector.set_root(rng.below(4), head)
}

fn has_whole_lists(collector: Collector) -> Bool {
  for root in 0..4 {
    var sizes = List<Int>(), next = collector.root(root)
    while next is some(object) {
      sizes.push(collector.word(object, 0))
      next = collector.link(object, 0)
    }

    if sizes.any(size => size != sizes.size) { return false }
  }

  true
}

test "any stream keeps the rules on waiting, yielding and exact delays" (seed: u32) {
  var rng = random.new(seed)
  settings = any_settings(edit rng)
  var collector = Collector.new(settings), arrival = 0

  // When the engine is next free, going by the chores alone, and when it would be with none.
  var busy_until = 0, undisturbed = 0
  for _ in 0..150 {
    arrival += any_gap(edit rng)
    service = rng.below(15)
    collector.begin(arrival)
    replace_a_list(edit collector, edit rng)
    receipt = collector.finish(service)
    expect has_whole_lists(collector)

    for chore in collector.chores {
      ticks_per_unit = match chore.work {
        :mark => settings.costs.mark
        :sweep => settings.costs.sweep
        :clear => settings.costs.clear
      }

      expect chore.start >= busy_until and 1 <= chore.units <= settings.chore_units
      expect chore.end - chore.start == chore.units * ticks_per_unit
      if chore.reason is :forced {
        expect chore.free <= settings.reserve and chore.start == max(arrival, busy_until)
      } else {
        expect chore.start < arrival and chore.end - arrival < settings.yield_units * ticks_per_unit
        expect (chore.reason is :urgent) == (chore.free <= settings.reserve + settings.margin)
        if chore.reason is :paced { expect settings.pace > 0 }
      }

      if chore.was_dropped { expect chore.end >= arrival }
      busy_until = chore.end
    }

    busy_until = max(busy_until, arrival) + service
    undisturbed = max(undisturbed, arrival) + service
    expect receipt.finished() == busy_until and receipt.delay() == busy_until - undisturbed
  }
}

test "until an order arrives, the chores are the same whenever it will" (seed: u32) {
  var rng = random.new(seed)
  var collector = Collector.new(any_settings(edit rng)), arrival = 0
  for _ in 0..150 {
    arrival += any_gap(edit rng)
    var later = copy collector
    later.begin(arrival + 1 + any_gap(edit rng))
    collector.begin(arrival)
    expect collector.chores.map(chore => (chore.work, chore.start))
      == later.chores.filter(chore => chore.start < arrival).map(chore => (chore.work, chore.start))

    replace_a_list(edit collector, edit rng)
    _ = collector.finish(rng.below(15))
  }
}

test "any stream gets the chores that the plain schedule does" (seed: u32) {
  var rng = random.new(seed)
  settings = any_settings(edit rng)
  var collector = Collector.new(settings), plain = Schedule.new(settings)
  var arrival = any_gap(edit rng)
  for _ in 0..150 {
    collector.begin(arrival)
    plain.begin(arrival)
    expect collector.chores == plain.chores and collector.now() == plain.now

    // Each new object replaces the one at some root.
    for _ in 0..rng.below(13) {
      root = rng.below(4)
      collector.set_root(root, collector.allocate())
      plain.heap.set_root(root, plain.allocate())
      expect collector.work_left() == work_left_by_trial(plain.heap)
    }

    service = rng.below(15)
    plain.finish(service)
    receipt = collector.finish(service)
    expect receipt.finished() == plain.now and collector.chores == plain.chores
    expect receipt.lowest_free == plain.free_counts.min()

    // Now and then an order arrives on the very tick that the last one finished.
    arrival = if rng.chance(0.1) { plain.now } else { arrival + any_gap(edit rng) }
  }
}
