// Random streams that fill the heap, compared with a graph that frees nothing.

import random
import ./lull { Collector, Layout, OutOfMemory, Settings, heap_of }
import ./plain_graph { Graph }
import ./random_helpers { any_gap, any_settings }

// Any reachable object, or now and then any other that's yet to be collected.
fn any_object(collector: Collector, plain: Graph, reachable: [Int], edit rng: random.Rng) -> Int? {
  if rng.chance(0.3) and not plain.objects.is_empty() {
    id = rng.below(plain.objects.size)
    if collector.is_live(plain.objects[id].ref) { return id }
  }

  rng.choice(reachable)
}

// Puts up to `count` new objects at the front of a root's list, and returns whether memory ran out.
fn grow_a_list(edit collector: Collector, edit plain: Graph, root: Int, count: Int) -> Bool {
  room = plain.layout.capacity() - plain.reachable().size
  for made in 0..count {
    object = collector.allocate() catch OutOfMemory {} {
      expect made == room
      return true
    }

    expect made < room
    id = plain.add(object)
    collector.set_word(object, 0, id)
    plain.objects[id].words[0] = id
    collector.set_link(object, 0, collector.root(root))
    plain.set_link(id, 0, plain.roots[root])
    collector.set_root(root, object)
    plain.set_root(root, id)
  }

  false
}

test "in any stream, an allocation fails exactly when every object is reachable" (seed: u32) {
  var rng = random.new(seed)
  layout = Layout { pages: rng.between(2, 3), links: u16(rng.between(1, 4)), words: 1, roots: 4 }
  var collector = Collector.new(Settings { ..any_settings(edit rng), layout })
  var plain = Graph.new(layout), arrival = 0, times_full = 0
  while times_full < 12 {
    arrival += any_gap(edit rng)
    collector.begin(arrival)
    for _ in 0..rng.below(6) {
      reachable = plain.reachable()
      plain.expect_same(heap_of(collector), reachable)
      match rng.below(8) {
        0 | 1 | 2 => if grow_a_list(edit collector, edit plain, rng.below(4), rng.below(40)) {
          times_full += 1
        }
        3 => {
          root = rng.below(4)
          collector.set_root(root, none)
          plain.set_root(root, none)
        }
        else => if any_object(collector, plain, reachable, edit rng) is some(id) {
          index = rng.below(Int(layout.links))
          target = any_object(collector, plain, reachable, edit rng)
          collector.set_link(plain.objects[id].ref, index, plain.ref(target))
          plain.set_link(id, index, target)
        }
      }
    }

    _ = collector.finish(rng.below(15))
    plain.held.clear()
  }
}
