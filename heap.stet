// The simulated heap: pages of equal objects, each with some links and some words. It knows nothing
// of time or of orders.
//
// A cycle marks what's reachable and then sweeps the rest. A swept cell is dirty until it's
// cleared, and only then is it free. All of that is done in work units, and the heap is usable
// between any two of them, because while marking goes on, storing a reference marks its target.

part heap_rules, proofs/heap, proofs/heap_invariant

// One u64 has a bit for each object of a page.
pub const objects_per_page = 64

// An object's number has to fit in a u32.
pub type PageCount = Int where 1 <= it <= 1 << 26

// The heap's size, and the shape that all of its objects have.
pub data Layout {
  pages: PageCount = 1024,
  links: u16 = 2,  // References in each object.
  words: u16 = 4,  // Ints in each object.
  roots: u32 = 16,
}

// Refers to one object of one heap. No two objects get the same serial, so a Ref to an object that
// was collected is never mistaken for the one that took its place.
pub type Ref { cell: u32, serial: Int }

Ref is Equal

// The kinds of work. One unit of marking follows one root, one held object (which the order being
// served has made or unlinked) or all the links of one object, and a cycle's marking ends with a
// unit that finds nothing left. One unit of sweeping sorts one page into live and dead, and one
// unit of clearing zeroes one dead object.
pub type Work = mark | sweep | clear

pub type Phase = resting | marking | sweeping

// A cell that's neither used nor dirty is free, and holds only zeros.
type Page { used: u64 = 0, dirty: u64 = 0, marked: u64 = 0, held: u64 = 0 }
  claim (@used & @dirty) == 0 and (@marked & ~@used) == 0

// A root or a link is stored as its target's cell plus one, so that a cleared cell links to
// nothing.
const no_link = 0

fn link_to(cell: u32) -> Int { Int(cell) + 1 }

fn target_of(link: Int) -> u32? {
  if link == no_link { none } else { u32(link - 1) }
}

pub type Heap {
  pub readonly layout: Layout,
  memory: List<Int>,  // Each cell has a serial, then its links, and then its words.
  pages: List<Page>,
  roots: List<Int>,
  open_pages: List<u32>,  // The pages that have a free cell.
  dirty_pages: List<u32> = [],
  untraced: List<u32> = [],  // The marked cells whose links haven't been followed yet.

  // The cells that were made or unlinked since `release`. They count as roots, since the caller may
  // have them in local variables, where marking can't look.
  held: List<u32> = [],

  pub readonly phase: Phase = :resting,
  next_root: Size = 0,
  next_held: Size = 0,
  next_page: Size = 0,  // While sweeping, the pages before this one are done.
  pub readonly free: Size,
  pub readonly allocated: Int = 0,  // How many objects have ever been made.
  allocated_before_cycle: Int = 0,

  // How many objects are known to outlast the latest cycle: those that it has traced, and those
  // that were made after its marking ended.
  survivors: Size = 0,

  // If this is false, a new cycle would find nothing that the latest one doesn't.
  pub readonly may_have_garbage: Bool = false,
}
  claim @pages.size == @layout.pages and @roots.size == @layout.roots
  claim @memory.size == @layout.pages * objects_per_page * (1 + @layout.links + @layout.words)
  claim 0 <= @allocated_before_cycle <= @allocated

  // Only `work` collects, so nothing can hide from whoever counts its units.
  claim every pub method except [work] { @has_not_worked(old self) }

pub fn Layout.capacity(self) -> Size { @pages * objects_per_page }

fn Layout.cell_size(self) -> Int { 1 + Int(@links) + Int(@words) }

fn page_of(cell: u32) -> u32 { cell / objects_per_page }

fn bit_of(cell: u32) -> u64 { u64(1) << Int(cell % objects_per_page) }

fn first_cell(page: u32, cells: u64) -> u32 {
  u32(Int(page) * objects_per_page + cells.trailing_zeros())
}

fn Page.free_cells(self) -> u64 { ~(@used | @dirty) }

pub fn Heap.new(layout: Layout) -> Heap {
  claim result.is_sound()
    and result.layout == layout
    and result.free == layout.pages * objects_per_page

  open_pages = List.filled_by(layout.pages, i => u32(layout.pages - 1 - i))
  pages = List.filled(layout.pages, Page {})
  proof counts_down(open_pages)
  proof all_are_free(pages)
  Heap {
    layout,
    memory: List.filled(layout.capacity() * layout.cell_size(), 0),
    pages,
    roots: List.filled(Int(layout.roots), no_link),
    open_pages,
    free: layout.capacity(),
  }
}

// Returns an object whose links are none and whose words are 0.
pub fn Heap.allocate(edit self) -> Ref {
  require @free > 0
  proved require @is_sound()
  claim @is_sound()
  claim @holds_no_more_than(old self, result)
  claim @allocated_since_cycle_began() == (old self).allocated_since_cycle_began() + 1
  claim @keeps_all_but(old self, :nowhere)
  claim @can_reach(result) and not (old self).is_live(result)
  claim every index in 0..@layout.links { @link(result, index) is none }
  claim every index in 0..@layout.words { @word(result, index) == 0 }

  index = @open_pages.last() else panic("a free cell is on an open page")
  is_unswept = @is_unswept(index)
  edit page = @pages[index]
  cell = first_cell(index, page.free_cells())
  page.used |= bit_of(cell)
  if is_unswept { page.marked |= bit_of(cell) }
  if page.free_cells() == 0 { @open_pages.pop() }
  proof used_a_cell(old @pages, @pages, index, cell, is_unswept)
  @hold(cell)
  @free -= 1
  @allocated += 1
  if @phase is not :marking { @survivors += 1 }
  @memory[@address(cell)] = @allocated
  proof one_slot_changed(old @memory, @memory, @layout, cell, 0, @allocated)
  proof allocated_a_cell(old self, self, cell)
  Ref { cell, serial: @allocated }
}

// An object that marking didn't reach is dead from then on, even before its page is swept, since
// what it links to may be gone already.
pub fn Heap.is_live(self, object: Ref) -> Bool {
  claim result == (@is_live_cell(object.cell) and @slot(object.cell, 0) == object.serial)

  index = page_of(object.cell)
  page = @pages.get(index) else return false
  live = if @is_unswept(index) { page.marked } else { page.used }
  (live & bit_of(object.cell)) != 0 and @memory[@address(object.cell)] == object.serial
}

pub fn Heap.root(self, index: Int) -> Ref? { @decode(@roots[index]) }

pub fn Heap.set_root(edit self, index: Int, target: Ref?) {
  proved require @is_sound()
  claim @is_sound()
  claim @holds_no_more_than(old self, (old self).root(index))
  claim @root(index) == target and @keeps_all_but(old self, :root(index))

  link = @encode(target)
  @note_store(replace(edit @roots[index], link), link)
  proof stored_a_root(old self, self, index, link)
}

pub fn Heap.link(self, object: Ref, index: Int) -> Ref? {
  claim @stands_for(@slot(object.cell, 1 + index), result)

  @decode(@memory[@link_address(object, index)])
}

pub fn Heap.set_link(edit self, object: Ref, index: Int, target: Ref?) {
  proved require @is_sound()
  claim @is_sound()
  claim @holds_no_more_than(old self, (old self).link(object, index))
  claim @link(object, index) == target and @keeps_all_but(old self, :link(object, index))

  link = @encode(target)
  address = @link_address(object, index)
  @note_store(replace(edit @memory[address], link), link)
  proof stored_a_link(old self, self, object, index, link)
}

pub fn Heap.word(self, object: Ref, index: Int) -> Int {
  claim result == @slot(object.cell, 1 + @layout.links + index)

  @memory[@word_address(object, index)]
}

pub fn Heap.set_word(edit self, object: Ref, index: Int, value: Int) {
  proved require @is_sound()
  claim @is_sound()
  claim @holds_no_more_than(old self, none)
  claim @word(object, index) == value and @keeps_all_but(old self, :word(object, index))

  @memory[@word_address(object, index)] = value
  proof stored_a_word(old self, self, object, index, value)
}

// Says that the caller now needs only what the roots lead to.
pub fn Heap.release(edit self) {
  proved require @is_sound()
  claim @is_sound()
  claim @only_released_since(old self)

  if not @held.is_empty() { @may_have_garbage = true }
  for at, cell in @held {
    // Every held cell is let go, so a page's bits can all go at once.
    invariant only_let_go(old @pages, @pages, @held[..at])

    @pages[page_of(cell)].held = 0
  }

  @held.clear()
  @next_held = 0
  proof released_every_cell(old self, self)
}

pub fn Heap.allocated_since_cycle_began(self) -> Int { @allocated - @allocated_before_cycle }

// The units that it would take to finish any cycle under way, to do one more if one could then
// begin, and to clear all that's dead. That's exact, except that during marking the further cycle
// is counted as if every object that isn't free will survive.
pub fn Heap.work_left(self) -> Int {
  claim never panics

  // Until marking ends, every object is counted as live. One that turns out to be dead takes a unit
  // to clear, in place of the unit to trace it.
  dead = if @phase is :marking { 0 } else { @layout.capacity() - @free - @survivors }
  live = @layout.capacity() - @free - dead

  // Marking takes one more unit to find that nothing is left.
  whole_cycle = @roots.size + @held.size + live + 1 + @pages.size

  rest_of_cycle = match @phase {
    :resting => 0
    :marking => whole_cycle - @next_root - @next_held - @survivors
    :sweeping => @pages.size - @next_page
  }

  further_cycle = if @may_have_garbage { whole_cycle } else { 0 }
  rest_of_cycle + further_cycle + dead
}

// The most units that a piece of this work could take now: all the unswept pages, the dead objects
// of one page, or for marking, whose size isn't known, `limit`. It's never more than `limit`.
pub fn Heap.units_ready(self, work: Work, limit: Size) -> Size {
  proved require @is_sound()
  claim never panics
  claim result <= limit
  claim if limit > 0 { (result > 0) == @has_work(work) }

  match work {
    :mark => if @phase is :marking or (@phase is :resting and @may_have_garbage) {
      limit
    } else {
      0
    }
    :sweep => if @phase is :sweeping { min(@pages.size - @next_page, limit) } else { 0 }
    :clear => if @dirty_pages.last() is some(index) {
      min(@pages[index].dirty.count_ones(), limit)
    } else {
      0
    }
  }
}

// Does `limit` units of work, or fewer if that kind runs out, and returns how many. Marking begins
// a cycle if none is under way.
pub fn Heap.work(edit self, work: Work, limit: Size) -> Size {
  proved require @is_sound()
  claim @is_sound()
  claim @only_lost_garbage_since(old self)
  claim never panics

  // The count of units is true.
  claim result <= limit and @has_worked(old self, work, result)

  // Allocations are counted from when the latest cycle began.
  claim if work is :mark and old @phase is :resting and old @may_have_garbage {
    @allocated_since_cycle_began() == 0
  } else {
    @allocated_since_cycle_began() == (old self).allocated_since_cycle_began()
  }

  // Each unit comes off the work left, so work can't go on for ever.
  claim @work_left() >= 0 and @has_less_work_left(old self, result)

  // It stops short only if that kind of work has run out.
  claim result == limit or not @has_work(work)
  claim result > 0 or limit == 0 or not (old self).has_work(work)

  if work is :mark and @phase is :resting and @may_have_garbage { @begin_cycle() }

  // The invariants say what each unit keeps: a sound heap, the live objects, and a true count.
  var done = 0
  match work {
    :mark => while done < limit and @phase is :marking {
      invariant @is_sound() and @only_collected_since(old self)
      invariant @has_worked(old self, :mark, done)
      invariant @phase is not :resting or not @may_have_garbage
      invariant @has_less_work_left(old self, done)
      invariant done > 0 or @has_work(work) == (old self).has_work(work)

      @mark_one()
      done += 1
    }
    :sweep => while done < limit and @phase is :sweeping {
      invariant @is_sound() and @only_collected_since(old self)
      invariant @has_worked(old self, :sweep, done)
      invariant @has_less_work_left(old self, done)
      invariant done > 0 or @has_work(work) == (old self).has_work(work)

      @sweep_one()
      done += 1
    }
    :clear => while done < limit and @dirty_pages.last() is some(index) {
      invariant @is_sound() and @only_collected_since(old self)
      invariant @has_worked(old self, :clear, done)
      invariant @has_less_work_left(old self, done)
      invariant done > 0 or @has_work(work) == (old self).has_work(work)

      @clear_one(index)
      done += 1
    }
  }

  proof still_reachable(old self, self)
  proof no_work_left_is_settled(self)
  done
}

// The last sweep left every mark off, so this takes no work.
fn Heap.begin_cycle(edit self) {
  proved require @is_sound() and @phase is :resting and @may_have_garbage
  claim @is_sound()
  claim @has_worked(old self, :mark, 0) and @has_less_work_left(old self, 0)
  claim @only_collected_since(old self)

  @phase = :marking
  @next_root = 0
  @next_held = 0
  @allocated_before_cycle = @allocated
  @survivors = 0
  @may_have_garbage = false
  proof none_are_marked(@pages)
}

// The last unit of a cycle's marking is the one that finds nothing left.
fn Heap.mark_one(edit self) {
  proved require @is_sound() and @phase is :marking
  claim @is_sound()
  claim @has_worked(old self, :mark, 1) and @phase is not :resting
  claim @has_less_work_left(old self, 1)
  claim @only_collected_since(old self)

  if @untraced.pop() is some(cell) {
    @survivors += 1
    spec popped = self
    @mark_links(cell)
    proof traced_a_cell(old self, popped, self, cell)
  } else if @next_root < @roots.size {
    @mark_target(@roots[@next_root])
    proof marked_a_start(old self, self, @roots[@next_root])
    @next_root += 1
  } else if @next_held < @held.size {
    @mark(@held[@next_held])
    proof marked_a_start(old self, self, @held[@next_held] + 1)
    @next_held += 1
  } else {
    @phase = :sweeping
    @next_page = 0
    proof the_marked_survive(self)
    proof survivors_take_room(old self)
  }
}

fn Heap.mark_links(edit self, cell: u32) {
  proved require cell < @cells()
  proved require every slot in 1..1 + @layout.links { @is_live_link(@slot(cell, slot)) }
  claim @only_marked_since(old self)
  claim every slot in 1..1 + @layout.links { @is_marked_link(@slot(cell, slot)) }

  claim every other in 0..@cells() {
    @bits(other) == (old self).bits(other) or @graph().links(cell, other)
  }

  start = @address(cell)
  for slot in 1..1 + Int(@layout.links) {
    prove @memory[start + slot] == @slot(cell, slot)
    @mark_target(@memory[start + slot])
  }
}

// Makes the next page's unmarked objects dirty, and takes the marks off the others.
fn Heap.sweep_one(edit self) {
  proved require @is_sound() and @phase is :sweeping
  claim @is_sound()
  claim @has_worked(old self, :sweep, 1) and @has_less_work_left(old self, 1)
  claim @only_collected_since(old self)

  edit page = @pages[@next_page]
  dead = page.used & ~page.marked
  if page.dirty == 0 and dead != 0 { @dirty_pages.push(u32(@next_page)) }
  page.dirty |= dead
  page.used = page.marked
  page.marked = 0
  @next_page += 1
  if @next_page == @pages.size { @phase = :resting }
  proof swept_a_page(old self, self)
}

// Zeroes the first dirty cell of this page, which makes it free.
fn Heap.clear_one(edit self, index: u32) {
  proved require @is_sound() and @dirty_pages.last() == index
  claim @is_sound()
  claim @has_worked(old self, :clear, 1) and @has_less_work_left(old self, 1)
  claim @only_collected_since(old self)

  cell = first_cell(index, @pages[index].dirty)
  start = @address(cell)
  @memory[start..start + @layout.cell_size()].fill(0)

  edit page = @pages[index]
  if page.free_cells() == 0 { @open_pages.push(index) }
  page.dirty &= ~bit_of(cell)
  if page.dirty == 0 { @dirty_pages.pop() }
  @free += 1
  proof cleared_a_cell(old self, self, index, cell)
}

// Every store of a root or a link ends here. What it unlinked is held, and while marking goes on,
// its new target is marked.
fn Heap.note_store(edit self, old_link: Int, new_link: Int) {
  proved require @is_live_link(old_link) and @is_live_link(new_link)
  claim @has_noted_store(old self, old_link, new_link)
  claim @roots == old @roots and @memory == old @memory

  if target_of(old_link) is some(unlinked) { @hold(unlinked) }
  if @phase is :marking and target_of(new_link) is some(cell) {
    // Marking may have passed this slot already, and won't come back to it.
    @mark(cell)

    // The slot may belong to garbage, and then it takes another cycle to undo that mark. For a held
    // cell, that can wait for `release`.
    if (@pages[page_of(cell)].held & bit_of(cell)) == 0 { @may_have_garbage = true }
  }
}

fn Heap.hold(edit self, cell: u32) {
  claim identical(self, Heap { ..old self, pages: @pages, held: @held })
  claim every other in 0..@cells() {
    @bits(other)
      == Bits { ..(old self).bits(other), is_held: other == cell or (old self).bits(other).is_held }
  }

  claim @held == if (old self).bits(cell).is_held { old @held } else { old @held + [cell] }
  claim @traced() == (old self).traced()

  claim if lists_pages(old @pages, @open_pages, @dirty_pages) {
    lists_pages(@pages, @open_pages, @dirty_pages)
  }

  edit page = @pages[page_of(cell)]
  if (page.held & bit_of(cell)) != 0 { return }
  page.held |= bit_of(cell)
  @held.push(cell)
}

fn Heap.mark_target(edit self, link: Int) {
  proved require @is_live_link(link)
  claim @only_marked_since(old self) and @is_marked_link(link)
  claim every cell in 0..@cells() { cell == link - 1 or @bits(cell) == (old self).bits(cell) }

  if target_of(link) is some(cell) { @mark(cell) }
}

fn Heap.mark(edit self, cell: u32) {
  proved require @bits(cell).is_used
  claim @only_marked_since(old self)
  claim every other in 0..@cells() {
    @bits(other) == Bits {
      ..(old self).bits(other),
      is_marked: other == cell or (old self).bits(other).is_marked,
    }
  }

  claim @untraced
    == if (old self).bits(cell).is_marked { old @untraced } else { old @untraced + [cell] }

  edit page = @pages[page_of(cell)]
  if (page.marked & bit_of(cell)) != 0 { return }
  page.marked |= bit_of(cell)
  @untraced.push(cell)
  proof marked_a_cell(old @pages, @pages, cell)
}

fn Heap.is_unswept(self, page: u32) -> Bool { @phase is :sweeping and page >= @next_page }

fn Heap.address(self, cell: u32) -> Int { Int(cell) * @layout.cell_size() }

fn Heap.live_cell(self, object: Ref) -> u32 {
  if not @is_live(object) { panic("this Ref's object has been collected") }
  object.cell
}

fn Heap.link_address(self, object: Ref, index: Int) -> Int {
  require 0 <= index < @layout.links
  claim @is_live_cell(object.cell) and result == object.cell * @slots() + 1 + index

  @address(@live_cell(object)) + 1 + index
}

fn Heap.word_address(self, object: Ref, index: Int) -> Int {
  require 0 <= index < @layout.words
  claim @is_live_cell(object.cell) and result == object.cell * @slots() + 1 + @layout.links + index

  @address(@live_cell(object)) + 1 + Int(@layout.links) + index
}

fn Heap.encode(self, target: Ref?) -> Int {
  claim @is_live_link(result)
  claim @stands_for(result, target)

  if target is some(object) { link_to(@live_cell(object)) } else { no_link }
}

fn Heap.decode(self, link: Int) -> Ref? {
  claim @stands_for(link, result)

  cell = try target_of(link)
  Ref { cell, serial: @memory[@address(cell)] }
}
