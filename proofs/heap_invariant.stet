// The invariant that the heap's proofs rest on.

part of heap

// This holds between any two work units, and any two calls.
pub spec fn Heap.is_sound(self) -> Bool {
  @lists_its_pages()
    and @has_clean_cells()
    and @has_no_dangling_link()
    and @marking_misses_nothing()
    and @free == count_free(@pages)
    and @knows_of_its_garbage()
    and @survivors == if @phase is :marking { @traced() } else { @live_cells() }
}

// `open_pages` and `dirty_pages` list just the pages that they should, once each.
spec fn Heap.lists_its_pages(self) -> Bool {
  lists_pages(@pages, @open_pages, @dirty_pages)
    and (@phase is not :sweeping or @next_page < @pages.size)
}

spec fn lists_pages(pages: [Page], open: [u32], dirty: [u32]) -> Bool {
  (every index in open { index < pages.size })
    and (every index in dirty { index < pages.size })
    and every index, page in pages {
      open.count(each => each == index) == Int((page.used | page.dirty) != u64.max_value())
        and dirty.count(each => each == index) == Int(page.dirty != 0)
    }
}

// A free cell holds only zeros, no mark outlasts its sweep, and a cell whose `held` bit is set is
// in `held`.
spec fn Heap.has_clean_cells(self) -> Bool {
  (every cell in 0..@cells() {
    if is_free_at(@pages, cell) {
      every slot in 0..@slots() { @slot(cell, slot) == 0 }
    }
  })
    and (every cell in 0..@cells() {
      if @bits(cell).is_marked {
        @phase is :marking or (@phase is :sweeping and cell >= @next_page * objects_per_page)
      }
    })
    and every cell in 0..@cells() {
      if @bits(cell).is_held {
        any each in @held { each == cell }
      }
    }
}

// The roots, the held cells and the links of live objects all lead to live objects.
spec fn Heap.has_no_dangling_link(self) -> Bool {
  (every link in @roots { @is_live_link(link) })
    and (every cell in @held { @is_live_cell(cell) })
    and every cell in 0..@cells() {
      if @is_live_cell(cell) {
        every slot in 1..1 + @layout.links { @is_live_link(@slot(cell, slot)) }
      }
    }
}

// Nothing that marking has finished with leads to an unmarked cell.
spec fn Heap.marking_misses_nothing(self) -> Bool {
  if @phase is not :marking { return @untraced.is_empty() }

  @next_root <= @roots.size
    and @next_held <= @held.size
    and (every index in 0..@next_root { @is_marked_link(@roots[index]) })
    and (every index in 0..@next_held { @bits(@held[index]).is_marked })
    and (every cell in @untraced { cell < @cells() and @bits(cell).is_marked })
    and every cell in 0..@cells() {
      if @bits(cell).is_marked and not (any each in @untraced { each == cell }) {
        every slot in 1..1 + @layout.links { @is_marked_link(@slot(cell, slot)) }
      }
    }
}

spec fn count_free(pages: [Page]) -> Int {
  opaque

  range_list(0, cells_in(pages)).count(cell => is_free_at(pages, cell))
}

// Of the cells from `unswept` on, only the marked ones are live.
spec fn count_live(pages: [Page], unswept: Int) -> Int {
  opaque

  claim 0 <= result <= cells_in(pages)

  range_list(0, cells_in(pages)).count(cell => is_live_at(pages, unswept, cell))
}

spec fn is_live_at(pages: [Page], unswept: Int, cell: Int) -> Bool {
  bits_at(pages, cell).is_used and (bits_at(pages, cell).is_marked or cell < unswept)
}

spec fn Heap.first_unswept(self) -> Int {
  if @phase is :sweeping { @next_page * objects_per_page } else { @cells() }
}

spec fn Heap.live_cells(self) -> Int { count_live(@pages, @first_unswept()) }

// Unless another cycle is called for, all that the latest one keeps is reachable.
spec fn Heap.knows_of_its_garbage(self) -> Bool {
  @may_have_garbage or every cell in 0..@cells() {
    if @is_live_cell(cell) and (@bits(cell).is_marked or @phase is not :marking) {
      @graph().reaches(cell)
    }
  }
}

spec fn is_free_at(pages: [Page], cell: Int) -> Bool {
  not bits_at(pages, cell).is_used and not bits_at(pages, cell).is_dirty
}

spec fn Heap.is_live_link(self, link: Int) -> Bool { link == no_link or @is_live_cell(link - 1) }

spec fn Heap.is_marked_link(self, link: Int) -> Bool {
  link == no_link or @bits(link - 1).is_marked
}
