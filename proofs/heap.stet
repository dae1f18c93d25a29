// Lemmas for the heap's proofs.

part of heap

// Memory and pages.

// A change to one cell's memory leaves the others alone.
proof fn one_cell_changed(before: [Int], after: [Int], layout: Layout, cell: Int) {
  spec size = 1 + layout.links + layout.words

  require before.size == after.size
  require every at in 0..before.size {
    cell * size <= at < cell * size + size or after[at] == before[at]
  }

  claim every other in 0..layout.pages * objects_per_page {
    every slot in 0..size {
      other == cell or slot_at(after, layout, other, slot) == slot_at(before, layout, other, slot)
    }
  }
}

proof fn one_slot_changed(
  before: [Int],
  after: [Int],
  layout: Layout,
  cell: Int,
  slot: Int,
  value: Int,
) {
  spec size = 1 + layout.links + layout.words

  require 0 <= slot < size, 0 <= cell * size + slot < before.size
  require after == before.with_item_at(cell * size + slot, value)

  claim every other in 0..layout.pages * objects_per_page {
    every at in 0..size {
      slot_at(after, layout, other, at)
        == if other == cell and at == slot { value } else { slot_at(before, layout, other, at) }
    }
  }
}

// A new heap lists each page once.
proof fn counts_down(pages: [u32]) {
  require every at, index in pages { index == pages.size - 1 - at }
  claim every index in 0..pages.size { pages.count(each => each == index) == 1 }
  claim every index: Int {
    if index >= pages.size { pages.count(each => each == index) == 0 }
  }

  if pages.size > 0 { counts_down(pages[1..]) }
}

proof fn all_are_free(pages: [Page]) {
  require every page in pages { page.used == 0 and page.dirty == 0 }
  claim count_free(pages) == cells_in(pages) and count_live(pages, cells_in(pages)) == 0

  prove every cell in 0..cells_in(pages) { is_free_at(pages, cell) }
}

// If at most this one cell became free or stopped being free, the count follows it.
proof fn recount_free(before: [Page], after: [Page], cell: Int) {
  require before.size == after.size and 0 <= cell < cells_in(before)
  require every other in 0..cells_in(before) {
    other == cell or is_free_at(after, other) == is_free_at(before, other)
  }

  claim count_free(after) - Int(is_free_at(after, cell))
    == count_free(before) - Int(is_free_at(before, cell))

  count_differs_at(
    range_list(0, cells_in(before)),
    cell,
    each => is_free_at(after, each),
    each => is_free_at(before, each),
  )
}

// The same, for the count of marked cells.
proof fn recount_marked(before: [Page], after: [Page], cell: Int) {
  require before.size == after.size and 0 <= cell < cells_in(before)
  require every other in 0..cells_in(before) {
    other == cell or bits_at(after, other).is_marked == bits_at(before, other).is_marked
  }

  claim count_marked(after) - Int(bits_at(after, cell).is_marked)
    == count_marked(before) - Int(bits_at(before, cell).is_marked)

  count_differs_at(
    range_list(0, cells_in(before)),
    cell,
    each => bits_at(after, each).is_marked,
    each => bits_at(before, each).is_marked,
  )
}

// And for the count of live cells.
proof fn recount_live(before: Heap, after: Heap, cell: Int) {
  require before.layout == after.layout and 0 <= cell < before.cells()
  require every other in 0..before.cells() {
    other == cell or after.is_live_cell(other) == before.is_live_cell(other)
  }

  claim after.live_cells() - Int(after.is_live_cell(cell))
    == before.live_cells() - Int(before.is_live_cell(cell))

  count_differs_at(
    range_list(0, before.cells()),
    cell,
    each => is_live_at(after.pages, after.first_unswept(), each),
    each => is_live_at(before.pages, before.first_unswept(), each),
  )
}

// If no cell changed, neither did these three counts.
proof fn free_count_is_unchanged(before: [Page], after: [Page]) {
  require before.size == after.size
  require every cell in 0..cells_in(before) { is_free_at(after, cell) == is_free_at(before, cell) }
  claim count_free(after) == count_free(before)
}

proof fn marked_count_is_unchanged(before: [Page], after: [Page]) {
  require before.size == after.size
  require every cell in 0..cells_in(before) {
    bits_at(after, cell).is_marked == bits_at(before, cell).is_marked
  }

  claim count_marked(after) == count_marked(before)
}

proof fn live_count_is_unchanged(before: Heap, after: Heap) {
  require before.layout == after.layout
  require every cell in 0..before.cells() { after.is_live_cell(cell) == before.is_live_cell(cell) }
  claim after.live_cells() == before.live_cells()

  count_same(
    range_list(0, before.cells()),
    each => is_live_at(after.pages, after.first_unswept(), each),
    each => is_live_at(before.pages, before.first_unswept(), each),
  )
}

proof fn none_are_marked(pages: [Page]) {
  require every cell in 0..cells_in(pages) { not bits_at(pages, cell).is_marked }
  claim count_marked(pages) == 0
}

// Before any page is swept, the live cells are the marked ones.
proof fn the_marked_survive(heap: Heap) {
  claim count_live(heap.pages, 0) == count_marked(heap.pages)

  count_same(
    range_list(0, heap.cells()),
    each => is_live_at(heap.pages, 0, each),
    each => bits_at(heap.pages, each).is_marked,
  )
}

// No survivor is in a free cell.
proof fn survivors_take_room(heap: Heap) {
  require heap.is_sound()
  claim heap.survivors + heap.free <= heap.cells()

  unswept = if heap.phase is :marking { 0 } else { heap.first_unswept() }
  the_marked_survive(heap)
  counts_overlap(
    range_list(0, heap.cells()),
    each => is_live_at(heap.pages, unswept, each),
    each => is_free_at(heap.pages, each),
  )
}

// Between cycles, a cell that's neither live nor free is waiting to be cleared.
proof fn the_rest_are_dirty(heap: Heap) {
  require heap.is_sound() and heap.phase is :resting
  claim (heap.survivors + heap.free == heap.cells()) == heap.dirty_pages.is_empty()

  cells = range_list(0, heap.cells())
  cells_are_counted(heap.pages, heap.cells())
  unfold count_live(heap.pages, heap.cells())
  unfold count_free(heap.pages)
  if heap.dirty_pages.last() is some(index) {
    prove heap.pages[index].dirty != 0
    cell = index * objects_per_page + heap.pages[index].dirty.trailing_zeros()
    prove heap.bits(cell).is_dirty
    prove cells[cell] == cell
    count_range(cells, each => bits_at(heap.pages, each).is_dirty)
  } else {
    prove every page in heap.pages { page.dirty == 0 }
    prove every cell in 0..heap.cells() { not heap.bits(cell).is_dirty }
  }
}

// Each of the first `cells` cells is just one of live, dirty and free.
proof fn cells_are_counted(pages: [Page], cells: Int) {
  require 0 <= cells <= cells_in(pages)
  decreases cells
  claim range_list(0, cells).count(each => is_live_at(pages, cells_in(pages), each))
      + range_list(0, cells).count(each => bits_at(pages, each).is_dirty)
      + range_list(0, cells).count(each => is_free_at(pages, each))
    == cells

  if cells > 0 {
    cells_are_counted(pages, cells - 1)
    prove range_list(0, cells) == range_list(0, cells - 1) + [cells - 1]
    unfold bits_at(pages, cells - 1)
  }
}

proof fn used_a_cell(before: [Page], after: [Page], index: Int, cell: u32, is_marked: Bool) {
  require 0 <= index < before.size and after.size == before.size and before[index].free_cells() != 0

  spec page = before[index]

  require cell == index * objects_per_page + page.free_cells().trailing_zeros()
  require every other in 0..before.size { other == index or after[other] == before[other] }
  require after[index].used == (page.used | bit_of(cell))
  require after[index].marked == if is_marked { page.marked | bit_of(cell) } else { page.marked }
  require after[index].dirty == page.dirty and after[index].held == page.held

  claim cell / objects_per_page == index and is_free_at(before, cell)
  claim every other in 0..cells_in(before) {
    bits_at(after, other)
      == if other == cell {
        Bits { ..bits_at(before, cell), is_used: true, is_marked }
      } else {
        bits_at(before, other)
      }
  }
}

proof fn marked_a_cell(before: [Page], after: [Page], cell: u32) {
  spec index = cell / objects_per_page

  require index < before.size and after.size == before.size
  require every other in 0..before.size { other == index or after[other] == before[other] }
  require after[index].marked == (before[index].marked | bit_of(cell))
  require after[index].used == before[index].used
    and after[index].dirty == before[index].dirty
    and after[index].held == before[index].held

  claim every other in 0..cells_in(before) {
    bits_at(after, other)
      == if other == cell {
        Bits { ..bits_at(before, cell), is_marked: true }
      } else {
        bits_at(before, other)
      }
  }

  claim count_marked(after) == count_marked(before) + Int(not bits_at(before, cell).is_marked)

  recount_marked(before, after, cell)
}

spec fn Bits.swept(self) -> Bits {
  Bits {
    ..self,
    is_used: @is_marked,
    is_dirty: @is_dirty or (@is_used and not @is_marked),
    is_marked: false,
  }
}

// Reachability.

proof fn starts_are_reached(graph: ObjectGraph, cell: Int) {
  require cell >= 0 and graph.starts_at(cell)
  claim graph.reaches(cell)
}

proof fn reached_in(graph: ObjectGraph, cell: Int, steps: Steps) {
  require graph.reaches_within(cell, steps.count)
  claim graph.reaches(cell)
}

proof fn links_are_followed(graph: ObjectGraph, parent: Int, child: Int) {
  require 0 <= parent < graph.layout.pages * objects_per_page and child >= 0
  require graph.reaches(parent) and graph.links(parent, child)
  claim graph.reaches(child)

  unfold graph.reaches(parent)
  prove every steps: Steps {
    if graph.reaches_within(parent, steps.count) { graph.reaches(child) }
  } by {
    prove graph.reaches_within(parent, max(steps.count, 0))
    reached_in(graph, child, Steps { count: max(steps.count, 0) + 1 })
  }
}

proof fn live_within(heap: Heap, steps: Int) {
  require heap.has_no_dangling_link()
  decreases steps
  claim every cell in 0..heap.cells() {
    if heap.graph().reaches_within(cell, steps) { heap.is_live_cell(cell) }
  }

  if steps > 0 { live_within(heap, steps - 1) }
}

proof fn reachable_cells_are_live(heap: Heap) {
  require heap.has_no_dangling_link()
  claim every cell in 0..heap.cells() {
    if heap.graph().reaches(cell) { heap.is_live_cell(cell) }
  } by {
    prove every steps: Steps {
      if heap.graph().reaches_within(cell, steps.count) { heap.is_live_cell(cell) }
    } by {
      live_within(heap, steps.count)
    }
  }
}

// Each root, held cell and link of a live object is still there, or else its target is now held.
spec fn Heap.drops_no_target_of(self, before: Heap) -> Bool {
  @layout == before.layout
    and (every cell in before.held {
      any each in @held { each == cell }
    })
    and (every index, link in before.roots {
      link == no_link or @roots[index] == link or any each in @held { each == link - 1 }
    })
    and every cell in 0..@cells() {
      if @is_live_cell(cell) {
        every slot in 1..1 + @layout.links {
          before.slot(cell, slot) == no_link
            or @slot(cell, slot) == before.slot(cell, slot)
            or any each in @held { each == before.slot(cell, slot) - 1 }
        }
      }
    }
}

proof fn still_within(before: Heap, after: Heap, steps: Int) {
  require after.has_no_dangling_link() and after.drops_no_target_of(before)
  decreases steps
  claim every cell in 0..after.cells() {
    if before.graph().reaches_within(cell, steps) { after.graph().reaches_within(cell, steps) }
  }

  if steps > 0 {
    still_within(before, after, steps - 1)
    live_within(after, steps - 1)
  }
}

// Whatever was reachable stays so, since a chain that was cut goes on from a held cell.
proof fn still_reachable(before: Heap, after: Heap) {
  require after.has_no_dangling_link() and after.drops_no_target_of(before)
  claim every cell in 0..after.cells() {
    if before.graph().reaches(cell) { after.graph().reaches(cell) and after.is_live_cell(cell) }
  } by {
    reachable_cells_are_live(after)
    prove every steps: Steps {
      if before.graph().reaches_within(cell, steps.count) {
        after.graph().reaches_within(cell, steps.count)
      }
    } by {
      still_within(before, after, steps.count)
    }
  }
}

// The steps that keep the heap sound.

// Some objects may have died since `before`, and the others are as they were.
spec fn Heap.only_collected_since(self, before: Heap) -> Bool {
  @layout == before.layout
    and @roots == before.roots
    and @held == before.held
    and every cell in 0..@cells() {
      if @is_live_cell(cell) {
        before.is_live_cell(cell)
          and every slot in 0..@slots() { @slot(cell, slot) == before.slot(cell, slot) }
      }
    }
}

// All that has happened since `before` is that some cells were marked, and are waiting to be
// traced.
spec fn Heap.only_marked_since(self, before: Heap) -> Bool {
  identical(self, Heap { ..before, pages: @pages, untraced: @untraced })
    and lists_pages(@pages, @open_pages, @dirty_pages)
      == lists_pages(before.pages, @open_pages, @dirty_pages)
    and (every cell in 0..@cells() {
      @bits(cell) == before.bits(cell)
        or (@bits(cell) == Bits { ..before.bits(cell), is_marked: true }
          and @bits(cell).is_used
          and any each in @untraced { each == cell })
    })
    and @traced() == before.traced()
    and @untraced.size >= before.untraced.size
    and (every at, cell in @untraced {
      if at < before.untraced.size {
        cell == before.untraced[at]
      } else {
        cell < @cells() and @bits(cell).is_marked
      }
    })
}

// Marking keeps the heap sound if it misses nothing, and marks only what's reachable.
proof fn marked_well(before: Heap, after: Heap) {
  require before.is_sound() and before.phase is :marking
  require identical(after, Heap {
    ..before,
    pages: after.pages,
    untraced: after.untraced,
    survivors: after.survivors,
  })

  require after.survivors == after.traced()
  require after.lists_its_pages() and after.marking_misses_nothing()
  require every cell in 0..before.cells() {
    after.bits(cell) == before.bits(cell)
      or (after.bits(cell) == Bits { ..before.bits(cell), is_marked: true }
        and (before.may_have_garbage or before.graph().reaches(cell)))
  }

  claim after.is_sound() and after.only_collected_since(before)

  free_count_is_unchanged(before.pages, after.pages)
  prove every cell in 0..before.cells() { after.is_live_cell(cell) == before.is_live_cell(cell) }
  prove after.has_clean_cells()
  prove after.has_no_dangling_link()
}

// This is a unit of marking that follows a root or a held cell.
proof fn marked_a_start(before: Heap, after: Heap, link: Int) {
  require before.is_sound() and before.phase is :marking and after.only_marked_since(before)
  require link == no_link or (link > no_link and before.graph().starts_at(link - 1))
  require every cell in 0..before.cells() {
    cell == link - 1 or after.bits(cell) == before.bits(cell)
  }

  claim after.is_sound() and after.only_collected_since(before)

  if link != no_link { starts_are_reached(before.graph(), link - 1) }
  prove every at, cell in before.untraced { after.untraced[at] == cell }
  prove after.marking_misses_nothing()
  marked_well(before, after)
}

// This is one that follows an object's links, after taking it from `untraced`.
proof fn traced_a_cell(before: Heap, popped: Heap, after: Heap, cell: u32) {
  require before.is_sound() and before.phase is :marking and before.untraced.last() == cell
  require identical(popped, Heap {
    ..before,
    untraced: before.untraced[..before.untraced.size - 1],
    survivors: popped.survivors,
  })

  require popped.survivors == before.survivors + 1 and after.only_marked_since(popped)
  require every slot in 1..1 + before.layout.links { after.is_marked_link(after.slot(cell, slot)) }
  require every other in 0..before.cells() {
    after.bits(other) == before.bits(other) or before.graph().links(cell, other)
  }

  claim after.is_sound() and after.only_collected_since(before)

  prove before.is_live_cell(cell) and before.bits(cell).is_marked
  prove every child in 0..before.cells() {
    if not before.may_have_garbage and before.graph().links(cell, child) {
      before.graph().reaches(child)
    }
  } by {
    links_are_followed(before.graph(), cell, child)
  }

  prove every at, other in before.untraced { other == cell or after.untraced[at] == other }
  prove after.marking_misses_nothing()

  marked_well(before, after)
}

proof fn allocated_a_cell(before: Heap, after: Heap, cell: u32) {
  require before.is_sound() and cell < before.cells() and is_free_at(before.pages, cell)
  require identical(after, Heap {
    ..before,
    memory: after.memory,
    pages: after.pages,
    open_pages: after.open_pages,
    held: after.held,
    free: after.free,
    allocated: after.allocated,
    survivors: after.survivors,
  })

  require after.lists_its_pages() and after.free == before.free - 1
  require after.survivors == before.survivors + Int(before.phase is not :marking)
  require after.held == if before.bits(cell).is_held { before.held } else { before.held + [cell] }
  require every other in 0..before.cells() {
    after.bits(other)
      == if other == cell {
        Bits {
          is_used: true,
          is_dirty: false,
          is_marked: before.phase is :sweeping and cell >= before.next_page * objects_per_page,
          is_held: true,
        }
      } else {
        before.bits(other)
      }
  }

  require every other in 0..before.cells() {
    every slot in 0..before.slots() {
      after.slot(other, slot) == before.slot(other, slot) or (other == cell and slot == 0)
    }
  }

  claim after.is_sound() and after.keeps_all_but(before, :nowhere)
  claim after.graph().reaches(cell) and after.is_live_cell(cell)
  claim every slot in 1..after.slots() { after.slot(cell, slot) == 0 }

  prove after.held == before.held + [cell] and after.held[before.held.size] == cell
  prove every at, each in before.held { after.held[at] == each }
  prove every other in 0..before.cells() {
    after.is_live_cell(other) == (other == cell or before.is_live_cell(other))
  }

  prove after.has_clean_cells()
  prove after.has_no_dangling_link()
  prove every other in 0..before.cells() {
    after.bits(other).is_marked == before.bits(other).is_marked or before.phase is not :marking
  }

  prove after.marking_misses_nothing()

  recount_free(before.pages, after.pages, cell)
  recount_live(before, after, cell)
  if before.phase is :marking { recount_marked(before.pages, after.pages, cell) }
  still_reachable(before, after)
  reachable_cells_are_live(before)
  starts_are_reached(after.graph(), cell)
  prove after.knows_of_its_garbage()
}

// Apart from the roots and the memory, this is all that has happened since `before`: the target of
// `old_link` is held, and if marking is under way, that of `new_link` is marked.
spec fn Heap.has_noted_store(self, before: Heap, old_link: Int, new_link: Int) -> Bool {
  marks = new_link != no_link and before.phase is :marking
  holds_another = old_link != no_link and not before.bits(old_link - 1).is_held
  marks_another = marks and not before.bits(new_link - 1).is_marked

  identical(self, Heap {
    ..before,
    roots: @roots,
    memory: @memory,
    pages: @pages,
    untraced: @untraced,
    held: @held,
    may_have_garbage: @may_have_garbage,
  })
    and (not lists_pages(before.pages, @open_pages, @dirty_pages)
      or lists_pages(@pages, @open_pages, @dirty_pages))
    and (every cell in 0..@cells() {
      @bits(cell) == Bits {
        ..before.bits(cell),
        is_marked: before.bits(cell).is_marked or (marks and cell == new_link - 1),
        is_held: before.bits(cell).is_held or cell == old_link - 1,
      }
    })
    and @held == (if holds_another { before.held + [u32(old_link - 1)] } else { before.held })
    and @untraced
      == (if marks_another { before.untraced + [u32(new_link - 1)] } else { before.untraced })
    and @traced() == before.traced()
    and (@may_have_garbage
      or (not before.may_have_garbage and (not marks or @bits(new_link - 1).is_held)))
}

// A store keeps the heap sound if it leaves nothing dangling, and hides nothing from marking.
proof fn stored_well(before: Heap, after: Heap, old_link: Int, new_link: Int) {
  require before.is_sound() and before.is_live_link(old_link) and before.is_live_link(new_link)
  require after.has_noted_store(before, old_link, new_link) and after.has_clean_cells()
  require after.has_no_dangling_link() and after.marking_misses_nothing()
  require after.drops_no_target_of(before)

  claim after.is_sound()
  claim every cell in 0..after.cells() {
    if before.graph().reaches(cell) { after.graph().reaches(cell) }
  }

  still_reachable(before, after)
  free_count_is_unchanged(before.pages, after.pages)
  live_count_is_unchanged(before, after)
  if new_link != no_link and after.graph().starts_at(new_link - 1) {
    starts_are_reached(after.graph(), new_link - 1)
  }
}

proof fn stored_a_root(before: Heap, after: Heap, index: Int, link: Int) {
  require before.is_sound() and 0 <= index < before.roots.size and before.is_live_link(link)
  require after.roots == before.roots.with_item_at(index, link) and after.memory == before.memory
  require after.has_noted_store(before, before.roots[index], link)
  claim after.is_sound() and after.keeps_all_but(before, :root(index))

  // The cells that were waiting to be traced still are, so marking has finished with no new one.
  prove every at, cell in before.untraced { after.untraced[at] == cell }
  prove every cell in 0..after.cells() {
    if after.bits(cell).is_marked and not (any each in after.untraced { each == cell }) {
      before.bits(cell).is_marked and not (any each in before.untraced { each == cell })
    }
  }

  prove every other: Int {
    if before.is_marked_link(other) { after.is_marked_link(other) }
  }

  prove if after.phase is :marking {
    every at in 0..after.next_root { after.is_marked_link(after.roots[at]) }
  }

  prove after.marking_misses_nothing()

  stored_well(before, after, before.roots[index], link)
}

// The memory is as it was `before`, but for one slot of one live object.
spec fn Heap.has_stored(self, before: Heap, object: Ref, slot: Int, value: Int) -> Bool {
  address = object.cell * before.slots() + slot
  before.is_live_cell(object.cell)
    and before.slot(object.cell, 0) == object.serial
    and 0 <= address < before.memory.size
    and @memory == before.memory.with_item_at(address, value)
}

proof fn stored_a_link(before: Heap, after: Heap, object: Ref, index: Int, link: Int) {
  require before.is_sound() and 0 <= index < before.layout.links and before.is_live_link(link)
  require after.has_stored(before, object, 1 + index, link) and after.roots == before.roots
  require after.has_noted_store(before, before.slot(object.cell, 1 + index), link)
  claim after.is_sound() and after.keeps_all_but(before, :link(object, index))
  claim after.slot(object.cell, 1 + index) == link
  claim every cell in 0..after.cells() { after.slot(cell, 0) == before.slot(cell, 0) }

  one_slot_changed(before.memory, after.memory, before.layout, object.cell, 1 + index, link)
  prove after.has_no_dangling_link()
  prove after.marking_misses_nothing()
  stored_well(before, after, before.slot(object.cell, 1 + index), link)
}

proof fn stored_a_word(before: Heap, after: Heap, object: Ref, index: Int, value: Int) {
  spec slot = 1 + before.layout.links + index

  require before.is_sound() and 0 <= index < before.layout.words
  require identical(after, Heap { ..before, memory: after.memory })
  require after.has_stored(before, object, slot, value)

  claim after.is_sound() and after.keeps_all_but(before, :word(object, index))
  claim after.slot(object.cell, slot) == value

  one_slot_changed(before.memory, after.memory, before.layout, object.cell, slot, value)
  still_reachable(before, after)
}

// Each page has kept its `held` bits or lost them all, and the pages of these cells have lost them.
spec fn only_let_go(before: [Page], after: [Page], cells: [u32]) -> Bool {
  after.size == before.size
    and (every index, page in after {
      page == before[index] or page == Page { ..before[index], held: 0 }
    })
    and every cell in cells {
      cell < cells_in(after) and after[cell / objects_per_page].held == 0
    }
}

proof fn released_every_cell(before: Heap, after: Heap) {
  require before.is_sound() and only_let_go(before.pages, after.pages, before.held)
  require after.may_have_garbage == (before.may_have_garbage or not before.held.is_empty())
  require identical(after, Heap {
    ..before,
    pages: after.pages,
    held: [],
    next_held: 0,
    may_have_garbage: after.may_have_garbage,
  })

  claim after.is_sound() and after.traced() == before.traced()

  prove every cell in 0..after.cells() {
    after.bits(cell) == Bits { ..before.bits(cell), is_held: false }
  } by {
    unfold bits_at(after.pages, cell)
    unfold bits_at(before.pages, cell)
  }

  free_count_is_unchanged(before.pages, after.pages)
  marked_count_is_unchanged(before.pages, after.pages)
  live_count_is_unchanged(before, after)
}

proof fn swept_a_page(before: Heap, after: Heap) {
  require before.is_sound() and before.phase is :sweeping
  require identical(after, Heap {
    ..before,
    pages: after.pages,
    dirty_pages: after.dirty_pages,
    phase: after.phase,
    next_page: after.next_page,
  })

  spec index = before.next_page
  spec page = before.pages[index]
  spec dead = page.used & ~page.marked

  require after.next_page == index + 1
  require after.phase == if after.next_page == after.pages.size { :resting } else { before.phase }
  require every other in 0..before.pages.size {
    other == index or after.pages[other] == before.pages[other]
  }

  require after.pages[index].used == page.marked and after.pages[index].dirty == (page.dirty | dead)
  require after.pages[index].marked == 0 and after.pages[index].held == page.held
  require after.dirty_pages
    == if page.dirty == 0 and dead != 0 {
      before.dirty_pages + [u32(index)]
    } else {
      before.dirty_pages
    }

  claim after.is_sound() and after.only_collected_since(before)

  prove every cell in 0..after.cells() {
    after.bits(cell)
      == if cell / objects_per_page == index {
        before.bits(cell).swept()
      } else {
        before.bits(cell)
      }
  } by {
    unfold bits_at(after.pages, cell)
    unfold bits_at(before.pages, cell)
  }

  prove (after.pages[index].used | after.pages[index].dirty) == (page.used | page.dirty)
  prove lists_pages(after.pages, after.open_pages, after.dirty_pages)
  prove every cell in 0..after.cells() { after.is_live_cell(cell) == before.is_live_cell(cell) }
  prove after.has_clean_cells()
  free_count_is_unchanged(before.pages, after.pages)
  live_count_is_unchanged(before, after)
}

proof fn cleared_a_cell(before: Heap, after: Heap, index: u32, cell: u32) {
  require before.is_sound() and before.dirty_pages.last() == index
  require identical(after, Heap {
    ..before,
    memory: after.memory,
    pages: after.pages,
    open_pages: after.open_pages,
    dirty_pages: after.dirty_pages,
    free: after.free,
  })

  spec page = before.pages[index]
  spec start = cell * before.slots()

  require cell == index * objects_per_page + page.dirty.trailing_zeros()
  require after.lists_its_pages() and after.free == before.free + 1
  require every other in 0..before.pages.size {
    other == index or after.pages[other] == before.pages[other]
  }

  require after.pages[index].dirty == (page.dirty & ~bit_of(cell))
  require after.pages[index].used == page.used
    and after.pages[index].marked == page.marked
    and after.pages[index].held == page.held

  require every at, value in after.memory {
    value == if start <= at < start + before.slots() { 0 } else { before.memory[at] }
  }

  claim after.is_sound() and after.only_collected_since(before)
  claim every other in 0..after.cells() {
    after.bits(other).is_marked == before.bits(other).is_marked
  }

  one_cell_changed(before.memory, after.memory, before.layout, cell)
  prove cell / objects_per_page == index and before.bits(cell).is_dirty
  prove every other in 0..after.cells() {
    after.bits(other)
      == if other == cell {
        Bits { ..before.bits(cell), is_dirty: false }
      } else {
        before.bits(other)
      }
  } by {
    unfold bits_at(after.pages, other)
  }

  prove not before.bits(cell).is_used and not before.bits(cell).is_marked
  recount_free(before.pages, after.pages, cell)
  recount_live(before, after, cell)
  marked_count_is_unchanged(before.pages, after.pages)
  prove every other in 0..after.cells() { after.is_live_cell(other) == before.is_live_cell(other) }
  prove after.has_clean_cells()
  prove after.has_no_dangling_link()
  prove every other: Int { after.is_marked_link(other) == before.is_marked_link(other) }
  prove after.marking_misses_nothing()
  still_reachable(before, after)
}
