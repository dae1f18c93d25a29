// The simulated heap: pages of equal objects, each with some links and some words. It knows nothing
// of time or of orders.

// One u64 has a bit for each object of a page.
pub const objects_per_page = 64

// An object's number has to fit in a u32.
pub type PageCount = Int where 1 <= it <= 1 << 26

// The heap's size, and the shape that all of its objects have.
pub data Layout {
  pages: PageCount = 1024,
  links: u16 = 2,  // References in each object.
  words: u16 = 4,  // Ints in each object.
  roots: u32 = 16,
}

// Refers to one object of one heap. No two objects get the same serial, so a Ref to an object that
// was collected is never mistaken for the one that took its place.
pub type Ref { cell: u32, serial: Int }

// A cell that isn't used is free, and holds only zeros.
type Page { used: u64 = 0 }

// A root or a link is stored as its target's cell plus one, so that a cleared cell links to
// nothing.
const no_link = 0

pub type Heap {
  pub readonly layout: Layout,
  memory: List<Int>,  // Each cell has a serial, then its links, and then its words.
  pages: List<Page>,
  roots: List<Int>,
  open_pages: List<u32>,  // The pages that have a free cell.
  pub readonly free: Size,
  pub readonly allocated: Int = 0,  // How many objects have ever been made.
}

pub fn Layout.capacity(self) -> Size { @pages * objects_per_page }

fn Layout.cell_size(self) -> Int { 1 + Int(@links) + Int(@words) }

fn page_of(cell: u32) -> u32 { cell / objects_per_page }

fn bit_of(cell: u32) -> u64 { u64(1) << Int(cell % objects_per_page) }

fn first_cell(page: u32, cells: u64) -> u32 {
  u32(Int(page) * objects_per_page + cells.trailing_zeros())
}

pub fn Heap.new(layout: Layout) -> Heap {
  Heap {
    layout,
    memory: List.filled(layout.capacity() * layout.cell_size(), 0),
    pages: List.filled(layout.pages, Page {}),
    roots: List.filled(Int(layout.roots), no_link),
    open_pages: List.filled_by(layout.pages, i => u32(layout.pages - 1 - i)),
    free: layout.capacity(),
  }
}

// Returns an object whose links are none and whose words are 0.
pub fn Heap.allocate(edit self) -> Ref {
  require @free > 0

  index = @open_pages.last() else panic("a free cell is on an open page")
  edit page = @pages[index]
  cell = first_cell(index, ~page.used)
  page.used |= bit_of(cell)
  if ~page.used == 0 { @open_pages.pop() }
  @free -= 1
  @allocated += 1
  @memory[@address(cell)] = @allocated
  Ref { cell, serial: @allocated }
}

pub fn Heap.is_live(self, object: Ref) -> Bool {
  page = @pages.get(page_of(object.cell)) else return false
  (page.used & bit_of(object.cell)) != 0 and @memory[@address(object.cell)] == object.serial
}

pub fn Heap.root(self, index: Int) -> Ref? { @decode(@roots[index]) }

pub fn Heap.set_root(edit self, index: Int, target: Ref?) { @roots[index] = @encode(target) }

pub fn Heap.link(self, object: Ref, index: Int) -> Ref? {
  @decode(@memory[@link_address(object, index)])
}

pub fn Heap.set_link(edit self, object: Ref, index: Int, target: Ref?) {
  @memory[@link_address(object, index)] = @encode(target)
}

pub fn Heap.word(self, object: Ref, index: Int) -> Int { @memory[@word_address(object, index)] }

pub fn Heap.set_word(edit self, object: Ref, index: Int, value: Int) {
  @memory[@word_address(object, index)] = value
}

fn Heap.address(self, cell: u32) -> Int { Int(cell) * @layout.cell_size() }

fn Heap.live_cell(self, object: Ref) -> u32 {
  if not @is_live(object) { panic("this Ref's object has been collected") }
  object.cell
}

fn Heap.link_address(self, object: Ref, index: Int) -> Int {
  require 0 <= index < @layout.links

  @address(@live_cell(object)) + 1 + index
}

fn Heap.word_address(self, object: Ref, index: Int) -> Int {
  require 0 <= index < @layout.words

  @address(@live_cell(object)) + 1 + Int(@layout.links) + index
}

fn Heap.encode(self, target: Ref?) -> Int {
  if target is some(object) { Int(@live_cell(object)) + 1 } else { no_link }
}

fn Heap.decode(self, link: Int) -> Ref? {
  if link == no_link { return none }
  cell = u32(link - 1)
  Ref { cell, serial: @memory[@address(cell)] }
}
