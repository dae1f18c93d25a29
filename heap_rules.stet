// The words that the heap's claims are written in. None of this is compiled.

part of heap

// What a page says about one of its cells.
spec data Bits { is_used: Bool, is_dirty: Bool, is_marked: Bool, is_held: Bool }

spec fn Bits.swept(self) -> Bits {
  Bits {
    ..self,
    is_used: @is_marked,
    is_dirty: @is_dirty or (@is_used and not @is_marked),
    is_marked: false,
  }
}

spec fn bits_at(pages: [Page], cell: Int) -> Bits {
  opaque

  if not (0 <= cell < pages.size * 64) {
    return Bits { is_used: false, is_dirty: false, is_marked: false, is_held: false }
  }

  page = pages[cell / 64]
  Bits {
    is_used: has_bit(page.used, cell % 64),
    is_dirty: has_bit(page.dirty, cell % 64),
    is_marked: has_bit(page.marked, cell % 64),
    is_held: has_bit(page.held, cell % 64),
  }
}

spec fn slot_at(memory: [Int], layout: Layout, cell: Int, slot: Int) -> Int {
  opaque

  memory.get(cell * (1 + layout.links + layout.words) + slot) else 0
}

spec fn Heap.cells(self) -> Int { @layout.pages * 64 }

spec fn Heap.slots(self) -> Int { 1 + @layout.links + @layout.words }

spec fn Heap.bits(self, cell: Int) -> Bits { bits_at(@pages, cell) }

// Slot 0 of a cell is its serial, and its links come next.
spec fn Heap.slot(self, cell: Int, slot: Int) -> Int { slot_at(@memory, @layout, cell, slot) }

spec fn Heap.is_free_cell(self, cell: Int) -> Bool {
  not @bits(cell).is_used and not @bits(cell).is_dirty
}

spec fn Heap.is_live_cell(self, cell: Int) -> Bool {
  0 <= cell < @cells()
    and @bits(cell).is_used
    and (@bits(cell).is_marked or @phase is not :sweeping or cell < @next_page * 64)
}

spec fn Heap.is_live_link(self, link: Int) -> Bool { link == 0 or @is_live_cell(link - 1) }

spec fn Heap.is_marked_link(self, link: Int) -> Bool { link == 0 or @bits(link - 1).is_marked }

// This holds between any two work units, and any two calls.
pub spec fn Heap.is_sound(self) -> Bool {
  @lists_its_pages()
    and @has_clean_cells()
    and @has_no_dangling_link()
    and @marking_misses_nothing()
}

// `open_pages` and `dirty_pages` list just the pages that they should, once each.
spec fn Heap.lists_its_pages(self) -> Bool {
  lists_pages(@pages, @open_pages, @dirty_pages)
    and (@phase is not :sweeping or @next_page < @pages.size)
}

spec fn lists_pages(pages: [Page], open: [u32], dirty: [u32]) -> Bool {
  (every index in open { index < pages.size })
    and (every index in dirty { index < pages.size })
    and every index, page in pages {
      open.count(each => each == index) == Int((page.used | page.dirty) != u64.max_value())
        and dirty.count(each => each == index) == Int(page.dirty != 0)
    }
}

// A free cell holds only zeros, no mark outlasts its sweep, and a cell whose `held` bit is set is
// in `held`.
spec fn Heap.has_clean_cells(self) -> Bool {
  (every cell in 0..@cells() {
    if @is_free_cell(cell) {
      every slot in 0..@slots() { @slot(cell, slot) == 0 }
    }
  })
    and (every cell in 0..@cells() {
      if @bits(cell).is_marked {
        @phase is :marking or (@phase is :sweeping and cell >= @next_page * 64)
      }
    })
    and every cell in 0..@cells() {
      if @bits(cell).is_held {
        any each in @held { each == cell }
      }
    }
}

// The roots, the held cells and the links of live objects all lead to live objects.
spec fn Heap.has_no_dangling_link(self) -> Bool {
  (every link in @roots { @is_live_link(link) })
    and (every cell in @held { @is_live_cell(cell) })
    and every cell in 0..@cells() {
      if @is_live_cell(cell) {
        every slot in 1..1 + @layout.links { @is_live_link(@slot(cell, slot)) }
      }
    }
}

// Nothing that marking has finished with leads to an unmarked cell.
spec fn Heap.marking_misses_nothing(self) -> Bool {
  if @phase is not :marking { return @untraced.is_empty() }

  @next_root <= @roots.size
    and @next_held <= @held.size
    and (every index in 0..@next_root { @is_marked_link(@roots[index]) })
    and (every index in 0..@next_held { @bits(@held[index]).is_marked })
    and (every cell in @untraced { cell < @cells() and @bits(cell).is_marked })
    and every cell in 0..@cells() {
      if @bits(cell).is_marked and not (any each in @untraced { each == cell }) {
        every slot in 1..1 + @layout.links { @is_marked_link(@slot(cell, slot)) }
      }
    }
}

// All that has happened since `before` is that some cells were marked, and are waiting to be
// traced.
spec fn Heap.only_marked_since(self, before: Heap) -> Bool {
  identical(self, Heap { ..before, pages: @pages, untraced: @untraced })
    and lists_pages(@pages, @open_pages, @dirty_pages)
      == lists_pages(before.pages, @open_pages, @dirty_pages)
    and (every cell in 0..@cells() {
      @bits(cell) == before.bits(cell)
        or (@bits(cell) == Bits { ..before.bits(cell), is_marked: true }
          and @bits(cell).is_used
          and any each in @untraced { each == cell })
    })
    and @untraced.size >= before.untraced.size
    and (every at, cell in @untraced {
      if at < before.untraced.size {
        cell == before.untraced[at]
      } else {
        cell < @cells() and @bits(cell).is_marked
      }
    })
}
