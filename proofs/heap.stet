// Lemmas for the heap's proofs.

part of heap

proof fn cells_are_apart(size: Int, a: Int, b: Int) {
  require size >= 1
  claim if a < b { a * size + size <= b * size }
  claim if b < a { b * size + size <= a * size }
}

// A change to one cell's memory leaves the others alone.
proof fn one_cell_changed(before: [Int], after: [Int], layout: Layout, cell: Int) {
  spec size = 1 + layout.links + layout.words

  require before.size == after.size
  require every at in 0..before.size {
    cell * size <= at < cell * size + size or after[at] == before[at]
  }

  claim every other in 0..layout.pages * 64 {
    every slot in 0..size {
      other == cell or slot_at(after, layout, other, slot) == slot_at(before, layout, other, slot)
    }
  } by {
    cells_are_apart(size, cell, other)
    unfold slot_at(after, layout, other, slot)
    unfold slot_at(before, layout, other, slot)
  }
}

proof fn counts_down(pages: [u32]) {
  require every at, index in pages { index == pages.size - 1 - at }
  claim every index in 0..pages.size { pages.count(each => each == index) == 1 }
  claim every index: Int {
    if index >= pages.size { pages.count(each => each == index) == 0 }
  }

  if pages.size > 0 { counts_down(pages[1..]) }
}

proof fn one_slot_changed(
  before: [Int],
  after: [Int],
  layout: Layout,
  cell: Int,
  slot: Int,
  value: Int,
) {
  spec size = 1 + layout.links + layout.words

  require 0 <= slot < size, 0 <= cell * size + slot < before.size
  require after == before.with_item_at(cell * size + slot, value)

  claim every other in 0..layout.pages * 64 {
    every at in 0..size {
      slot_at(after, layout, other, at)
        == if other == cell and at == slot { value } else { slot_at(before, layout, other, at) }
    }
  } by {
    cells_are_apart(size, cell, other)
    unfold slot_at(after, layout, other, at)
    unfold slot_at(before, layout, other, at)
  }
}

proof fn live_within(heap: Heap, steps: Int) {
  require heap.has_no_dangling_link()
  decreases steps
  claim every cell in 0..heap.cells() {
    if heap.graph().reaches_within(cell, steps) { heap.is_live_cell(cell) }
  }

  if steps > 0 { live_within(heap, steps - 1) }
}

proof fn reachable_cells_are_live(heap: Heap) {
  require heap.has_no_dangling_link()
  claim every cell in 0..heap.cells() {
    if heap.graph().reaches(cell) { heap.is_live_cell(cell) }
  } by {
    unfold heap.graph().reaches(cell)
    prove every steps: Steps {
      if heap.graph().reaches_within(cell, steps.count) { heap.is_live_cell(cell) }
    } by {
      live_within(heap, steps.count)
    }
  }
}

proof fn still_within(before: Heap, after: Heap, steps: Int) {
  require after.has_no_dangling_link() and after.drops_no_target_of(before)
  decreases steps
  claim every cell in 0..after.cells() {
    if before.graph().reaches_within(cell, steps) { after.graph().reaches_within(cell, steps) }
  }

  if steps > 0 {
    still_within(before, after, steps - 1)
    live_within(after, steps - 1)
  }
}

proof fn still_reachable(before: Heap, after: Heap) {
  require after.has_no_dangling_link() and after.drops_no_target_of(before)
  claim every cell in 0..after.cells() {
    if before.graph().reaches(cell) { after.graph().reaches(cell) and after.is_live_cell(cell) }
  } by {
    reachable_cells_are_live(after)
    unfold before.graph().reaches(cell)
    unfold after.graph().reaches(cell)
    prove every steps: Steps {
      if before.graph().reaches_within(cell, steps.count) {
        after.graph().reaches_within(cell, steps.count)
      }
    } by {
      still_within(before, after, steps.count)
    }
  }
}

proof fn starts_are_reached(graph: Graph, cell: Int) {
  require cell >= 0 and graph.starts_at(cell)
  claim graph.reaches(cell)

  spec none_at_all = Steps { count: 0 }
  prove graph.reaches_within(cell, none_at_all.count)
  reached_in(graph, cell, none_at_all)
}

proof fn reached_in(graph: Graph, cell: Int, steps: Steps) {
  require graph.reaches_within(cell, steps.count)
  claim graph.reaches(cell) by { unfold graph.reaches(cell) }
}

proof fn links_are_followed(graph: Graph, parent: Int, child: Int) {
  require 0 <= parent < graph.layout.pages * 64 and child >= 0
  require graph.reaches(parent) and graph.links(parent, child)
  claim graph.reaches(child)

  unfold graph.reaches(parent)
  prove every steps: Steps {
    if graph.reaches_within(parent, steps.count) { graph.reaches(child) }
  } by {
    prove graph.reaches_within(parent, max(steps.count, 0))
    reached_in(graph, child, Steps { count: max(steps.count, 0) + 1 })
  }
}
