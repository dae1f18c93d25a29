import sim
import tasks

test "a new object is blank, and keeps what's stored in it" {
  var heap = Heap.new(Layout {})
  a = heap.allocate()
  b = heap.allocate()
  expect heap.link(a, 1) is none and heap.word(a, 3) == 0 and heap.root(0) is none

  heap.set_root(0, a)
  heap.set_link(a, 1, b)
  heap.set_word(a, 3, -7)
  expect heap.root(0) == a and heap.link(a, 1) == b and heap.word(a, 3) == -7
  expect heap.link(a, 0) is none and heap.link(b, 0) is none and heap.word(b, 0) == 0
}

test "every cell of every page can be allocated" {
  var heap = Heap.new(Layout { pages: 3 }), cells = Set<u32>()
  while heap.free > 0 { cells.add(heap.allocate().cell) }
  expect cells.size == 3 * 64
}

test "a slot past an object's end can't reach its neighbor" {
  var heap = Heap.new(Layout { links: 2, words: 4 })
  object = heap.allocate()
  (link, word) = each((-1, -1), (2, 4))
  sim.allow_panics(2)
  expect tasks.isolated(() => heap.link(object, link)) fails tasks.StopReport { .. }
  expect tasks.isolated(() => heap.word(object, word)) fails tasks.StopReport { .. }
}
