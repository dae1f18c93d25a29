// These use only the public interface. import.sh runs them again from another package.

import lull { Collector, Layout, Ref, Settings }
import random

test "a caller can tell when a walk around a ring is back where it began" {
  var collector = Collector.new()
  collector.begin(0)
  (first, second) = (collector.allocate(), collector.allocate())
  collector.set_link(first, 0, second)
  collector.set_link(second, 0, first)
  expect collector.link(first, 0) != first
  expect collector.link(second, 0) == first
}

// The objects that the roots lead to.
fn reachable(collector: Collector) -> Set<Ref> {
  layout = collector.settings.layout
  var found = Set<Ref>()
  var pending = List.filled_by(Int(layout.roots), index => collector.root(index))
  while pending.pop() is some(target) {
    if target is some(object) and found.add(object) {
      for index in 0..Int(layout.links) { pending.push(collector.link(object, index)) }
    }
  }

  found
}

test "a Ref stands for one object for good, however often its cell is used again" (seed: u32) {
  var rng = random.new(seed)
  settings = Settings { layout: Layout { pages: 1, links: 1, roots: 3 }, reserve: rng.below(32) }
  var collector = Collector.new(settings), ids = Map<Ref, Int>(), collected = Set<Ref>()
  for id in 0..600 {
    collector.begin(collector.now() + rng.below(40))
    object = collector.allocate()
    expect not ids.has(object)
    ids[object] = id
    collector.set_word(object, 0, id)
    collector.set_root(rng.below(3), object)
    if rng.chance(0.3) { collector.set_link(object, 0, collector.root(rng.below(3))) }
    _ = collector.finish(1)

    for kept in reachable(collector) { expect ids.get(kept) == collector.word(kept, 0) }
    if id % 20 != 0 { continue }
    for made, _ in ids {
      if collector.is_live(made) { expect not collected.has(made) } else { collected.add(made) }
    }
  }

  expect collected.size > 500
}
