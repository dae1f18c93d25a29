import random
import sim
import tasks
import ./plain_graph { Graph }
import ./plain_schedule { work_left_by_trial }

test "a new object is blank, and keeps what's stored in it" {
  var heap = Heap.new(Layout {})
  a = heap.allocate()
  b = heap.allocate()
  expect heap.link(a, 1) is none and heap.word(a, 3) == 0 and heap.root(0) is none

  heap.set_root(0, a)
  heap.set_link(a, 1, b)
  heap.set_word(a, 3, -7)
  expect heap.root(0) == a and heap.link(a, 1) == b and heap.word(a, 3) == -7
  expect heap.link(a, 0) is none and heap.link(b, 0) is none and heap.word(b, 0) == 0
}

test "every cell of every page can be allocated" {
  var heap = Heap.new(Layout { pages: 3 }), cells = Set<u32>()
  while heap.free > 0 { cells.add(heap.allocate().cell) }
  expect cells.size == 3 * 64
}

test "a slot past an object's end can't reach its neighbor" {
  var heap = Heap.new(Layout { links: 2, words: 4 })
  object = heap.allocate()
  (link, word) = each((-1, -1), (2, 4))
  sim.allow_panics(2)
  expect tasks.isolated(() => heap.link(object, link)) fails tasks.StopReport { .. }
  expect tasks.isolated(() => heap.word(object, word)) fails tasks.StopReport { .. }
}

// Works until there's nothing left to do.
fn Heap.settle(edit self) {
  while Work.all.sum(work => @work(work, 1000)) > 0 {}
}

test "a ring is kept while a root leads to it, and collected afterward" {
  var heap = Heap.new(Layout { pages: 1 })
  a = heap.allocate()
  b = heap.allocate()
  heap.set_link(a, 0, b)
  heap.set_link(b, 0, a)
  heap.set_root(3, a)
  heap.release()
  heap.settle()
  expect heap.is_live(a) and heap.is_live(b) and heap.free == 62

  heap.set_root(3, none)
  heap.release()
  heap.settle()
  expect not heap.is_live(a) and not heap.is_live(b) and heap.free == 64
}

test "a collected object's cell comes back blank, and its Ref stays dead" {
  var heap = Heap.new(Layout { pages: 1 })
  first = heap.allocate()
  heap.set_word(first, 0, 9)
  heap.set_link(first, 0, first)
  heap.release()
  heap.settle()
  second = heap.allocate()
  expect second.cell == first.cell and heap.word(second, 0) == 0 and heap.link(second, 0) is none
  expect not heap.is_live(first)

  sim.allow_panics(1)
  expect tasks.isolated(() => heap.word(first, 0)) fails tasks.StopReport { .. }
}

test "an object that's moved behind the marker survives, wherever marking stopped" {
  var heap = Heap.new(Layout { pages: 1, roots: 2 })
  (early, late, moved) = (heap.allocate(), heap.allocate(), heap.allocate())
  heap.set_root(0, early)
  heap.set_root(1, late)
  heap.set_link(late, 0, moved)
  heap.release()

  _ = heap.work(:mark, each(0..8))
  heap.set_link(late, 0, none)
  if each(true, false) { heap.set_link(early, 0, moved) } else { heap.set_link(moved, 0, early) }
  if heap.link(early, 0) is none { heap.set_root(0, moved) }
  heap.release()
  heap.settle()
  expect heap.is_live(moved) and heap.is_live(early) and heap.free == 61
}

test "what was made or unlinked since the last release outlives a whole cycle" {
  var heap = Heap.new(Layout { pages: 1 })
  unlinked = heap.allocate()
  heap.set_root(0, unlinked)
  heap.release()
  heap.set_root(0, none)
  made = heap.allocate()
  heap.settle()
  expect heap.is_live(unlinked) and heap.is_live(made)
}

test "the work left is a unit for each root, held object, page and object, and one more" {
  var heap = Heap.new(Layout { pages: 2, roots: 3 })
  expect heap.work_left() == 0
  heap.set_root(0, heap.allocate())
  _ = heap.allocate()
  heap.release()
  _ = heap.allocate()
  expect heap.work_left() == 3 + 1 + 2 + 3 + 1

  // The held object outlives the cycle, and calls for another only once it's released.
  heap.settle()
  expect heap.work_left() == 0
  heap.release()
  expect heap.work_left() == 3 + 0 + 2 + 2 + 1
}

// Takes random steps on a heap and on a graph that frees nothing, with work cut off anywhere.
fn expect_to_agree_with_a_graph(layout: Layout, edit rng: random.Rng) {
  var heap = Heap.new(layout), plain = Graph.new(layout)
  for _ in 0..500 {
    reachable = plain.reachable()
    plain.expect_same(heap, reachable)
    expect heap.work_left() == work_left_by_trial(heap)

    // Now and then the target is garbage that hasn't been found yet, which brings it back.
    var target = if rng.chance(0.1) { none } else { rng.choice(reachable) }
    if rng.chance(0.2) and not plain.objects.is_empty() {
      id = rng.below(plain.objects.size)
      if heap.is_live(plain.objects[id].ref) { target = id }
    }

    match rng.below(10) {
      0 | 1 => for _ in 0..min(rng.between(1, 8), heap.free) {
        id = plain.add(heap.allocate())
        plain.expect_same(heap, [id])
        for index, edit word in plain.objects[id].words { word = id * 10 + index + 1 }
        object = plain.objects[id]
        for index, word in object.words { heap.set_word(object.ref, index, word) }
      }
      2 | 3 | 4 => if layout.links > 0 and rng.choice(reachable) is some(id) {
        index = rng.below(Int(layout.links))
        heap.set_link(plain.objects[id].ref, index, plain.ref(target))
        plain.set_link(id, index, target)
      }
      5 => if layout.roots > 0 {
        index = rng.below(Int(layout.roots))
        heap.set_root(index, plain.ref(target))
        plain.set_root(index, target)
      }
      6 => {
        heap.release()
        plain.held.clear()
      }
      else => {
        _ = heap.work(:mark, rng.below(12))
        _ = heap.work(:sweep, rng.below(2))
        _ = heap.work(:clear, rng.below(12))
      }
    }
  }

  // No garbage is left behind, either.
  heap.release()
  plain.held.clear()
  heap.settle()
  plain.expect_same(heap, plain.reachable())
  expect heap.free == layout.pages * 64 - plain.reachable().size
}

test "with work cut off anywhere, the heap agrees with a graph that frees nothing" (seed: u32) {
  var rng = random.new(seed)
  expect_to_agree_with_a_graph(Layout { pages: 3, links: 2, words: 1, roots: 3 }, edit rng)
}

test "so does a heap of any other shape" (seed: u32) {
  var rng = random.new(seed)
  layout = Layout {
    pages: rng.between(1, 4),
    links: u16(rng.below(7)),
    words: u16(rng.below(4)),
    roots: u32(rng.below(7)),
  }

  expect_to_agree_with_a_graph(layout, edit rng)
}

test "an object's last link keeps its target, and a word that looks like a link doesn't" {
  links: u16 = each(1, 2, 3, 65, 65_535)
  var heap = Heap.new(Layout { pages: 1, links, words: 1 })
  (parent, child, garbage) = (heap.allocate(), heap.allocate(), heap.allocate())
  heap.set_root(15, parent)
  heap.set_link(parent, Int(links) - 1, child)
  heap.set_word(parent, 0, Int(garbage.cell) + 1)
  heap.release()
  heap.settle()
  expect heap.is_live(child) and not heap.is_live(garbage)
}

test "garbage that was marked by being stored in other garbage is found by the next cycle" {
  var heap = Heap.new(Layout { pages: 1 })
  (a, b) = (heap.allocate(), heap.allocate())
  heap.release()
  _ = heap.work(:mark, 1)
  heap.set_link(a, 0, b)
  heap.release()
  heap.settle()
  expect heap.free == 64
}

test "a cycle takes a unit for each root, object and page, in pieces of any size" (seed: u32) {
  var rng = random.new(seed)
  layout = Layout {
    pages: rng.between(1, 5),
    links: u16(rng.between(1, 5)),
    roots: u32(rng.between(1, 5)),
  }

  var heap = Heap.new(layout), plain = Graph.new(layout)
  made = rng.between(1, layout.pages * 64)
  for _ in 0..made { _ = plain.add(heap.allocate()) }
  for id in 0..made {
    for index in 0..Int(layout.links) {
      if rng.chance(0.5) { continue }
      target = rng.below(made)
      heap.set_link(plain.objects[id].ref, index, plain.ref(target))
      plain.set_link(id, index, target)
    }
  }

  heap.set_root(0, plain.ref(0))
  plain.set_root(0, 0)
  heap.release()
  plain.held.clear()
  reachable = plain.reachable().size

  // Marking's extra unit is the one that finds nothing left.
  for (work, units) in [
    (Work.mark, Int(layout.roots) + reachable + 1),
    (Work.sweep, layout.pages),
    (Work.clear, made - reachable),
  ] {
    var left = units
    while left > 0 {
      limit = rng.between(1, 4)
      expect heap.work(work, limit) == min(limit, left)
      left -= min(limit, left)
    }

    expect heap.work(work, 1) == 0
  }
}
