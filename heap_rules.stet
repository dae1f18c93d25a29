// The words that the heap's claims are written in, and laws that say what they mean to a caller.
// None of this is compiled.
//
// The claims work out addresses, and a link's cell, without the code's helpers, so that a slip in
// one of those can't change the claims too.

part of heap

// The heap, read one cell at a time.

// What a page says about one of its cells.
spec data Bits { is_used: Bool, is_dirty: Bool, is_marked: Bool, is_held: Bool }

spec fn cells_in(pages: [Page]) -> Int { pages.size * objects_per_page }

spec fn bits_at(pages: [Page], cell: Int) -> Bits {
  opaque

  if not (0 <= cell < cells_in(pages)) {
    return Bits { is_used: false, is_dirty: false, is_marked: false, is_held: false }
  }

  page = pages[cell / objects_per_page]
  Bits {
    is_used: has_bit(page.used, cell % objects_per_page),
    is_dirty: has_bit(page.dirty, cell % objects_per_page),
    is_marked: has_bit(page.marked, cell % objects_per_page),
    is_held: has_bit(page.held, cell % objects_per_page),
  }
}

spec fn slot_at(memory: [Int], layout: Layout, cell: Int, slot: Int) -> Int {
  opaque

  memory.get(cell * (1 + layout.links + layout.words) + slot) else 0
}

spec fn Heap.cells(self) -> Int { @layout.pages * objects_per_page }

spec fn Heap.slots(self) -> Int { 1 + @layout.links + @layout.words }

spec fn Heap.bits(self, cell: Int) -> Bits { bits_at(@pages, cell) }

// Slot 0 of a cell is its serial, and its links come next.
spec fn Heap.slot(self, cell: Int, slot: Int) -> Int { slot_at(@memory, @layout, cell, slot) }

spec fn Heap.is_live_cell(self, cell: Int) -> Bool {
  0 <= cell < @cells()
    and @bits(cell).is_used
    and (@bits(cell).is_marked or @phase is not :sweeping or cell < @next_page * objects_per_page)
}

// Whether a stored root or link means this target.
spec fn Heap.stands_for(self, link: Int, target: Ref?) -> Bool {
  object = target else return link == no_link
  link == object.cell + 1 and @slot(object.cell, 0) == object.serial
}

// What's reachable, and what it means to keep it.

// All that decides what's reachable.
spec data ObjectGraph { layout: Layout, roots: [Int], held: [u32], memory: [Int] }

// An `any` over an Int would stop at 64 bits.
spec data Steps { count: Int }

spec fn Heap.graph(self) -> ObjectGraph {
  ObjectGraph { layout: @layout, roots: @roots, held: @held, memory: @memory }
}

spec fn ObjectGraph.starts_at(self, cell: Int) -> Bool {
  (any link in @roots { link == cell + 1 }) or any each in @held { each == cell }
}

spec fn ObjectGraph.links(self, parent: Int, child: Int) -> Bool {
  any slot in 1..1 + @layout.links { slot_at(@memory, @layout, parent, slot) == child + 1 }
}

spec fn ObjectGraph.reaches_within(self, cell: Int, steps: Int) -> Bool {
  decreases steps

  if cell < 0 { return false }
  if @starts_at(cell) { return true }
  steps > 0 and any parent in 0..@layout.pages * objects_per_page {
    @reaches_within(parent, steps - 1) and @links(parent, cell)
  }
}

// Some chain of links leads to the cell, from a root or a held cell.
spec fn ObjectGraph.reaches(self, cell: Int) -> Bool {
  opaque

  any steps: Steps { @reaches_within(cell, steps.count) }
}

pub spec fn Heap.can_reach(self, object: Ref) -> Bool {
  object.cell < @cells()
    and @graph().reaches(object.cell)
    and @slot(object.cell, 0) == object.serial
}

// Every cell has a reachable object.
pub spec fn Heap.is_full(self) -> Bool {
  every cell in 0..@cells() { @graph().reaches(cell) }
}

// Something that a caller can store to.
pub spec type Place = nowhere | root(Int) | link(Ref, Int) | word(Ref, Int)

spec fn Heap.is_slot(self, place: Place, cell: Int, slot: Int) -> Bool {
  match place {
    :nowhere | :root(_) => false
    :link(object, index) =>
      @stands_for(cell + 1, object) and slot == 1 + index and 0 <= index < @layout.links
    :word(object, index) =>
      @stands_for(cell + 1, object) and slot == 1 + @layout.links + index and index >= 0
  }
}

// Whatever was reachable still is, and none of it has changed but this one place.
pub spec fn Heap.keeps_all_but(self, before: Heap, changed: Place) -> Bool {
  @layout == before.layout
    and (every index in 0..@roots.size {
      @roots[index] == before.roots[index] or (changed is :root(root) and root == index)
    })
    and every cell in 0..@cells() {
      if before.graph().reaches(cell) {
        @graph().reaches(cell) and every slot in 0..@slots() {
          @slot(cell, slot) == before.slot(cell, slot) or @is_slot(changed, cell, slot)
        }
      }
    }
}

// Nothing has come to be held since `before`, except perhaps this object.
pub spec fn Heap.holds_no_more_than(self, before: Heap, object: Ref?) -> Bool {
  @held == before.held or (object is some(newest) and @held == before.held + [newest.cell])
}

// Nothing that was reachable has changed, and nothing more is held.
pub spec fn Heap.only_lost_garbage_since(self, before: Heap) -> Bool {
  @keeps_all_but(before, :nowhere) and @holds_no_more_than(before, none)
}

// The roots and all the objects are as they were, but nothing is held.
pub spec fn Heap.only_released_since(self, before: Heap) -> Bool {
  @graph() == ObjectGraph { ..before.graph(), held: [] }
}

// What a work unit is.

spec fn count_marked(pages: [Page]) -> Int {
  opaque

  claim 0 <= result <= cells_in(pages)

  range_list(0, cells_in(pages)).count(cell => bits_at(pages, cell).is_marked)
}

// How many objects have had their links followed.
spec fn Heap.traced(self) -> Int { count_marked(@pages) - @untraced.size }

// One for each object, root and held cell that marking has followed, and one for finishing.
spec fn Heap.marking_progress(self) -> Int {
  match @phase {
    :resting => @traced()
    :marking => @traced() + @next_root + @next_held
    :sweeping => @traced() + @next_root + @next_held + 1
  }
}

// Since `before`, the heap has moved on by exactly this many units, going by its state alone, and
// by no work of another kind.
pub spec fn Heap.has_worked(self, before: Heap, work: Work, units: Int) -> Bool {
  match work {
    :mark => @marking_progress() == before.marking_progress() + units
      and @free == before.free
      and every cell in 0..@cells() { @bits(cell).is_used == before.bits(cell).is_used }
    :sweep => @next_page == before.next_page + units
      and @free == before.free
      and (@phase is :marking) == (before.phase is :marking)
      and (@untraced, @next_root, @next_held)
        == (before.untraced, before.next_root, before.next_held)
      and every index, page in @pages {
        before.next_page <= index < @next_page or before.pages.get(index) == page
      }
    :clear => @free == before.free + units
      and (@phase, @next_page) == (before.phase, before.next_page)
      and (@untraced, @next_root, @next_held)
        == (before.untraced, before.next_root, before.next_held)
      and every cell in 0..@cells() { @bits(cell).is_marked == before.bits(cell).is_marked }
  }
}

// Only while it's marking, with a further cycle to come, may the work left be overstated.
spec fn Heap.knows_its_work_left(self) -> Bool { @phase is not :marking or not @may_have_garbage }

// Since `before`, the work left has fallen by at least this many units. If it was known then, it
// has fallen by exactly that many, and is still known.
pub spec fn Heap.has_less_work_left(self, before: Heap, units: Int) -> Bool {
  if before.knows_its_work_left() {
    @work_left() == before.work_left() - units and @knows_its_work_left()
  } else {
    @work_left() <= before.work_left() - units
  }
}

// Since `before`, the heap has done no marking, sweeping or clearing, and has begun no cycle.
pub spec fn Heap.has_not_worked(self, before: Heap) -> Bool {
  (@phase, @next_root, @next_page) == (before.phase, before.next_root, before.next_page)
    and @next_held <= before.next_held
    and (@phase is not :marking or @traced() == before.traced())
    and @dirty_pages == before.dirty_pages
    and @free <= before.free
}

pub spec fn Heap.has_work(self, work: Work) -> Bool {
  match work {
    :mark => @phase is :marking or (@phase is :resting and @may_have_garbage)
    :sweep => @phase is :sweeping
    :clear => not @dirty_pages.is_empty()
  }
}

pub spec fn Heap.is_settled(self) -> Bool {
  not @has_work(:mark) and not @has_work(:sweep) and not @has_work(:clear)
}

// The laws, which are stated by the methods that read the heap.

// A root's target is reachable, and so is whatever a reachable object links to.
pub proof fn roots_are_reachable(heap: Heap, index: Int) {
  require heap.is_sound() and 0 <= index < heap.layout.roots
  claim if heap.root(index) is some(target) { heap.can_reach(target) }

  if heap.roots[index] != no_link { starts_are_reached(heap.graph(), heap.roots[index] - 1) }
}

pub proof fn links_are_reachable(heap: Heap, object: Ref, index: Int) {
  require heap.is_sound() and heap.can_reach(object) and 0 <= index < heap.layout.links
  claim if heap.link(object, index) is some(target) { heap.can_reach(target) }

  reachable_cells_are_live(heap)
  link = heap.slot(object.cell, 1 + index)
  if link != no_link { links_are_followed(heap.graph(), object.cell, link - 1) }
}

// A reachable object hasn't been collected.
pub proof fn reachable_objects_are_live(heap: Heap, object: Ref) {
  require heap.is_sound() and heap.can_reach(object)
  claim heap.is_live(object)

  reachable_cells_are_live(heap)
}

// A kept object is still reachable by the same Ref, and has the same links and words.
pub proof fn kept_objects_read_the_same(
  before: Heap,
  after: Heap,
  changed: Place,
  object: Ref,
  index: Int,
) {
  require before.is_sound() and after.is_sound() and after.keeps_all_but(before, changed)
  require before.can_reach(object)
  claim after.can_reach(object)
  claim if 0 <= index < before.layout.links and changed != :link(object, index) {
    after.link(object, index) == before.link(object, index)
  }

  claim if 0 <= index < before.layout.words and changed != :word(object, index) {
    after.word(object, index) == before.word(object, index)
  }

  if 0 <= index < before.layout.links { links_are_reachable(before, object, index) }
}

pub proof fn kept_roots_read_the_same(before: Heap, after: Heap, changed: Place, index: Int) {
  require before.is_sound() and after.is_sound() and after.keeps_all_but(before, changed)
  require 0 <= index < before.layout.roots and changed != :root(index)
  claim after.root(index) == before.root(index)

  roots_are_reachable(before, index)
}

// The work left is 0 just when there's nothing to do. With Heap.work's claim that each unit comes
// off it, that means that it's never understated.
pub proof fn no_work_left_is_settled(heap: Heap) {
  require heap.is_sound()
  claim heap.work_left() >= 0 and (heap.work_left() == 0) == heap.is_settled()

  survivors_take_room(heap)
  if heap.phase is :resting { the_rest_are_dirty(heap) }
}

// With no work ready and nothing free, every object is reachable.
pub proof fn settled_and_out_of_room(heap: Heap) {
  require heap.is_sound() and heap.is_settled() and heap.free == 0
  claim heap.is_full()

  prove every cell in 0..heap.cells() { not is_free_at(heap.pages, cell) }
}
