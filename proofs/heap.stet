// Lemmas for the heap's proofs.

part of heap

proof fn cells_are_apart(size: Int, a: Int, b: Int) {
  require size >= 1
  claim if a < b { a * size + size <= b * size }
  claim if b < a { b * size + size <= a * size }
}

// A change to one cell's memory leaves the others alone.
proof fn one_cell_changed(before: [Int], after: [Int], layout: Layout, cell: Int) {
  spec size = 1 + layout.links + layout.words

  require before.size == after.size
  require every at in 0..before.size {
    cell * size <= at < cell * size + size or after[at] == before[at]
  }

  claim every other in 0..layout.pages * 64 {
    every slot in 0..size {
      other == cell or slot_at(after, layout, other, slot) == slot_at(before, layout, other, slot)
    }
  } by {
    cells_are_apart(size, cell, other)
    unfold slot_at(after, layout, other, slot)
    unfold slot_at(before, layout, other, slot)
  }
}

proof fn counts_down(pages: [u32]) {
  require every at, index in pages { index == pages.size - 1 - at }
  claim every index in 0..pages.size { pages.count(each => each == index) == 1 }
  claim every index: Int {
    if index >= pages.size { pages.count(each => each == index) == 0 }
  }

  if pages.size > 0 { counts_down(pages[1..]) }
}

proof fn one_slot_changed(
  before: [Int],
  after: [Int],
  layout: Layout,
  cell: Int,
  slot: Int,
  value: Int,
) {
  spec size = 1 + layout.links + layout.words

  require 0 <= slot < size, 0 <= cell * size + slot < before.size
  require after == before.with_item_at(cell * size + slot, value)

  claim every other in 0..layout.pages * 64 {
    every at in 0..size {
      slot_at(after, layout, other, at)
        == if other == cell and at == slot { value } else { slot_at(before, layout, other, at) }
    }
  } by {
    cells_are_apart(size, cell, other)
    unfold slot_at(after, layout, other, at)
    unfold slot_at(before, layout, other, at)
  }
}
