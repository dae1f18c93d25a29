// The plain version of a heap, for tests: a graph that never frees anything. An object's id is its
// position in `objects`.

import ./heap { Heap, Layout, Ref }

pub data Graph {
  layout: Layout,
  objects: List<Object> = [],
  roots: List<Int?>,
  held: List<Int> = [],  // What was made or unlinked since the last release.
}

pub data Object { ref: Ref, links: List<Int?>, words: List<Int> }

pub fn Graph.new(layout: Layout) -> Graph {
  Graph { layout, roots: List.filled(Int(layout.roots), none) }
}

// Adds a blank object, and returns its id.
pub fn Graph.add(edit self, ref: Ref) -> Int {
  id = @objects.size
  @objects.push(Object {
    ref,
    links: List.filled(Int(@layout.links), none),
    words: List.filled(Int(@layout.words), 0),
  })

  @held.push(id)
  id
}

pub fn Graph.set_root(edit self, index: Int, target: Int?) {
  if replace(edit @roots[index], target) is some(unlinked) { @held.push(unlinked) }
}

pub fn Graph.set_link(edit self, id: Int, index: Int, target: Int?) {
  if replace(edit @objects[id].links[index], target) is some(unlinked) { @held.push(unlinked) }
}

pub fn Graph.ref(self, id: Int?) -> Ref? { @objects[try id].ref }

pub fn Graph.reachable(self) -> List<Int> {
  var found = Set.of(@held), pending = found.keys()
  for root in @roots {
    if root is some(id) and found.add(id) { pending.push(id) }
  }

  while pending.pop() is some(id) {
    for link in @objects[id].links {
      if link is some(next) and found.add(next) { pending.push(next) }
    }
  }

  found.keys()
}

// Expects the heap to have the same roots, and the same objects with these ids.
pub fn Graph.expect_same(self, heap: Heap, ids: [Int]) {
  for index, root in @roots { expect heap.root(index) == @ref(root) }
  for id in ids {
    object = @objects[id]
    expect heap.is_live(object.ref)
    for index, link in object.links { expect heap.link(object.ref, index) == @ref(link) }
    for index, word in object.words { expect heap.word(object.ref, index) == word }
  }
}
