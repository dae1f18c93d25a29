import random
import ./helpers { make_objects, one_page, serve }
import ./plain_graph { Graph }
import ./plain_schedule { Schedule, work_left_by_trial }

test "work is forced from the reserve down, one chore for each allocation" {
  var collector = Collector.new(Settings { ..one_page, reserve: 8 })
  expect serve(edit collector, 0, 56).delay() == 0 and collector.free() == 8

  receipt = serve(edit collector, 0, 4)
  expect collector.chores == [
    Chore { work: :mark, reason: :forced, start: 10, end: 22, units: 2, free: 8 },
    Chore { work: :sweep, reason: :forced, start: 22, end: 26, units: 1, free: 7 },
    Chore { work: :clear, reason: :forced, start: 26, end: 194, units: 56, free: 6 },
  ]

  expect receipt.forced == 184 and receipt.queued == 10 and receipt.finished() == 204
}

test "with nothing free, an allocation waits for a whole cycle" {
  var collector = Collector.new(Settings { ..one_page, reserve: 0 })
  _ = serve(edit collector, 0, 64)
  _ = serve(edit collector, 0, 1)
  expect collector.chores.map(chore => chore.work) == [:mark, :sweep, :clear]
}

test "memory runs out only when every object is in use, and comes back when they aren't" {
  forced_limit: Ticks? = each(none, 0, 13)
  var collector = Collector.new(Settings { ..one_page, reserve: each(0, 8, 63), forced_limit })
  for _ in 0..63 {
    collector.begin(0)
    _ = collector.allocate()
    _ = collector.finish(1)
    collector.begin(0)
    make_objects(edit collector, 1, kept: 1)
    _ = collector.finish(1)
  }

  collector.begin(0)
  make_objects(edit collector, 1, kept: 1)
  expect collector.allocate() fails OutOfMemory {}

  // The order could still be using what it has unlinked.
  collector.set_root(0, none)
  expect collector.allocate() fails OutOfMemory {}
  _ = collector.finish(1)
  expect serve(edit collector, 0, 64) succeeds
}

test "garbage that an order stores in other garbage doesn't make its memory run out" {
  var collector = Collector.new(Settings { ..one_page, reserve: 0, yield_units: 1 })
  collector.begin(0)
  (a, b) = (collector.allocate(), collector.allocate())
  _ = collector.finish(1)

  // This order arrives while marking is under way.
  collector.begin(2)
  expect collector.heap.phase is :marking
  collector.set_link(a, 0, b)
  for _ in 0..64 { expect collector.allocate() succeeds }
}

test "an order that's out of order is refused, and the next one is served" {
  var collector = Collector.new()
  _ = serve(edit collector, 50, 1)
  expect collector.begin(49) fails :out_of_order(49, 50)
  expect serve(edit collector, 50, 1).finished() == 70
}

// Serves orders from just before the end of time. The last forces one long cycle after another.
fn outlast_the_clock() {
  slowest = 1 << 30
  var collector = Collector.new(Settings {
    layout: Layout { pages: 128, roots: 1 << 22 },
    costs: Costs { mark: slowest, sweep: slowest, clear: slowest },
    reserve: 128 * 64 - 1,
    chore_units: 1 << 22,
  })

  collector.begin(ticks.last_tick - 1)
  make_objects(edit collector, 1, kept: 1)
  _ = collector.finish(1)
  collector.begin(ticks.last_tick)
  for _ in 0..8000 {
    collector.set_link(collector.allocate(), 0, collector.root(0))
  }

  _ = collector.finish(1)
}

test "an order that forces chores far past the last tick fails, and doesn't overflow the clock" {
  expect outlast_the_clock() fails TimeError.past_last_tick
}

// Marking an empty graph takes 31 ticks, and a cycle is always due.
const roomy = Settings {
  layout: Layout { pages: 4, roots: 30 },
  costs: Costs { mark: 1, sweep: 1, clear: 1 },
  reserve: 8,
  margin: 8,
  collect_after: 1,
  chore_units: 32,
  yield_units: 4,
}

// Serves an order that arrives `gap` ticks after the last one finished.
fn Collector.after_gap(edit self, gap: Ticks, objects: Int) -> Receipt {
  serve(edit self, @now() + gap, objects)
}

fn trained(settings: Settings, gaps: [Ticks]) -> Collector {
  var collector = Collector.new(settings)
  _ = serve(edit collector, 0, 0)
  for gap in gaps { _ = collector.after_gap(gap, 0) }
  collector
}

test "chores stay out of a burst, and are done in the lull after it" {
  var collector = trained(roomy, [3, 5, 4, 500, 5, 2, 600])
  for gap in [4, 5, 3] {
    expect collector.after_gap(gap, 10).delay() == 0 and collector.chores.is_empty()
  }

  lull_began = collector.now()
  expect collector.after_gap(400, 0).delay() == 0
  expect collector.chores.map(chore => chore.work) == [:mark, :sweep, :clear]
  expect collector.chores[0].start == lull_began + 5 and collector.free() == 256
}

test "an order that comes too soon drops the chore, which a later gap takes up" {
  var collector = trained(roomy, [500, 500])
  _ = collector.after_gap(500, 10)
  start = collector.now()
  expect collector.after_gap(9, 0).overrun == 3
  dropped = Chore { work: :mark, reason: :predicted, start, end: start + 12, units: 12, free: 246 }
  expect collector.chores == [Chore { ..dropped, was_dropped: true }]

  _ = collector.after_gap(500, 0)
  expect collector.chores[0].units == 31 - 12 and collector.free() == 256
}

test "a chore doesn't start on the tick that an order arrives" {
  var collector = trained(roomy, [5, 500])
  _ = collector.after_gap(0, 1)
  expect collector.after_gap(5, 0).delay() == 0 and collector.chores.is_empty()
}

test "a chore that wouldn't fit is passed over for one that would" {
  var collector = trained(Settings { ..roomy, costs: Costs { ..roomy.costs, clear: 20 } }, [35, 35])
  _ = collector.after_gap(35, 3)

  // Clearing comes first by rights, but three objects would take 60 ticks.
  for _ in 0..2 {
    expect collector.after_gap(35, 1).delay() == 0
    expect collector.chores.map(chore => chore.work) == [:mark, :sweep]
  }
}

test "near the reserve a chore starts in a gap that's too short, and still yields" {
  var collector = trained(roomy, [2, 2, 2])
  _ = collector.after_gap(2, 256 - 17)
  expect collector.after_gap(2, 1).delay() == 0 and collector.chores.is_empty()
  expect collector.after_gap(2, 0).overrun == 2 and collector.chores[0].reason == :urgent
}

test "no cycle begins until one is due, and an endless gap gets just one" {
  var collector = trained(Settings { ..roomy, collect_after: 10 }, [500])
  _ = collector.after_gap(500, 9)
  _ = collector.after_gap(500, 1)
  expect collector.chores.is_empty()
  _ = collector.after_gap(1 << 61, 0)
  expect collector.chores.size == 3
}

fn any_settings(edit rng: random.Rng) -> Settings {
  Settings {
    layout: Layout { pages: rng.between(2, 4), roots: 4 },
    costs: Costs { mark: rng.between(1, 9), sweep: rng.between(1, 9), clear: rng.between(1, 9) },
    reserve: rng.below(100),
    margin: rng.below(40),
    collect_after: rng.below(150),
    chore_units: rng.between(1, 30),
    yield_units: rng.between(1, 8),
    window: rng.between(1, 20),
    confidence: rng.between(0, 100),
    pace: if rng.chance(0.4) { 0 } else { rng.between(1, 8) },
    forced_limit: if rng.chance(0.4) { none } else { rng.below(1 << rng.below(10)) },
  }
}

fn any_gap(edit rng: random.Rng) -> Int {
  if rng.chance(0.1) { rng.below(1500) } else { rng.below(25) }
}

// Replaces the list at one root with up to 12 objects, each of which holds the list's size.
fn Collector.replace_a_list(edit self, edit rng: random.Rng) {
  size = rng.below(13)
  var head: Ref? = none
  for _ in 0..size {
    object = @allocate()
    @set_link(object, 0, head)
    @set_word(object, 0, size)
    head = object
  }

  @set_root(rng.below(4), head)
}

fn Collector.has_whole_lists(self) -> Bool {
  for root in 0..4 {
    var sizes = List<Int>(), next = @root(root)
    while next is some(object) {
      sizes.push(@word(object, 0))
      next = @link(object, 0)
    }

    if sizes.any(size => size != sizes.size) { return false }
  }

  true
}

test "any stream keeps the rules on waiting, yielding and exact delays" (seed: u32) {
  var rng = random.new(seed)
  settings = any_settings(edit rng)
  var collector = Collector.new(settings), arrival = 0

  // When the engine is next free, going by the chores alone, and when it would be with none.
  var busy_until = 0, undisturbed = 0
  for _ in 0..150 {
    arrival += any_gap(edit rng)
    service = rng.below(15)
    collector.begin(arrival)
    collector.replace_a_list(edit rng)
    receipt = collector.finish(service)
    expect collector.has_whole_lists()

    for chore in collector.chores {
      ticks_per_unit = match chore.work {
        :mark => settings.costs.mark
        :sweep => settings.costs.sweep
        :clear => settings.costs.clear
      }

      expect chore.start >= busy_until and 1 <= chore.units <= settings.chore_units
      expect chore.end - chore.start == chore.units * ticks_per_unit
      if chore.reason is :forced {
        expect chore.free <= settings.reserve and chore.start == max(arrival, busy_until)
      } else {
        expect chore.start < arrival and chore.end - arrival < settings.yield_units * ticks_per_unit
        expect (chore.reason is :urgent) == (chore.free <= settings.reserve + settings.margin)
        if chore.reason is :paced { expect settings.pace > 0 }
      }

      if chore.was_dropped { expect chore.end >= arrival }
      busy_until = chore.end
    }

    busy_until = max(busy_until, arrival) + service
    undisturbed = max(undisturbed, arrival) + service
    expect receipt.finished() == busy_until and receipt.delay() == busy_until - undisturbed
  }
}

test "until an order arrives, the chores are the same whenever it will" (seed: u32) {
  var rng = random.new(seed)
  var collector = Collector.new(any_settings(edit rng)), arrival = 0
  for _ in 0..150 {
    arrival += any_gap(edit rng)
    var later = copy collector
    later.begin(arrival + 1 + any_gap(edit rng))
    collector.begin(arrival)
    expect collector.chores.map(chore => (chore.work, chore.start))
      == later.chores.filter(chore => chore.start < arrival).map(chore => (chore.work, chore.start))

    collector.replace_a_list(edit rng)
    _ = collector.finish(rng.below(15))
  }
}

// Any reachable object, or now and then any other that's yet to be collected.
fn Collector.any_object(self, plain: Graph, reachable: [Int], edit rng: random.Rng) -> Int? {
  if rng.chance(0.3) and not plain.objects.is_empty() {
    id = rng.below(plain.objects.size)
    if @is_live(plain.objects[id].ref) { return id }
  }

  rng.choice(reachable)
}

// Puts up to `count` new objects at the front of a root's list, and returns whether memory ran out.
fn Collector.grow_a_list(edit self, edit plain: Graph, root: Int, count: Int) -> Bool {
  room = plain.layout.capacity() - plain.reachable().size
  for made in 0..count {
    object = @allocate() catch OutOfMemory {} {
      expect made == room
      return true
    }

    expect made < room
    id = plain.add(object)
    @set_word(object, 0, id)
    plain.objects[id].words[0] = id
    @set_link(object, 0, @root(root))
    plain.set_link(id, 0, plain.roots[root])
    @set_root(root, object)
    plain.set_root(root, id)
  }

  false
}

test "in any stream, an allocation fails exactly when every object is reachable" (seed: u32) {
  var rng = random.new(seed)
  layout = Layout { pages: rng.between(2, 3), links: u16(rng.between(1, 4)), words: 1, roots: 4 }
  var collector = Collector.new(Settings { ..any_settings(edit rng), layout })
  var plain = Graph.new(layout), arrival = 0, times_full = 0
  while times_full < 12 {
    arrival += any_gap(edit rng)
    collector.begin(arrival)
    for _ in 0..rng.below(6) {
      reachable = plain.reachable()
      plain.expect_same(collector.heap, reachable)
      match rng.below(8) {
        0 | 1 | 2 => if collector.grow_a_list(edit plain, rng.below(4), rng.below(40)) {
          times_full += 1
        }
        3 => {
          root = rng.below(4)
          collector.set_root(root, none)
          plain.set_root(root, none)
        }
        else => if collector.any_object(plain, reachable, edit rng) is some(id) {
          index = rng.below(Int(layout.links))
          target = collector.any_object(plain, reachable, edit rng)
          collector.set_link(plain.objects[id].ref, index, plain.ref(target))
          plain.set_link(id, index, target)
        }
      }
    }

    _ = collector.finish(rng.below(15))
    plain.held.clear()
  }
}

test "any stream gets the chores that the plain schedule does" (seed: u32) {
  var rng = random.new(seed)
  settings = any_settings(edit rng)
  var collector = Collector.new(settings), plain = Schedule.new(settings)
  var arrival = any_gap(edit rng)
  for _ in 0..150 {
    collector.begin(arrival)
    plain.begin(arrival)
    expect collector.chores == plain.chores and collector.now() == plain.now

    // Each new object replaces the one at some root.
    for _ in 0..rng.below(13) {
      root = rng.below(4)
      collector.set_root(root, collector.allocate())
      plain.heap.set_root(root, plain.allocate())
      expect collector.work_left() == work_left_by_trial(plain.heap)
    }

    service = rng.below(15)
    plain.finish(service)
    receipt = collector.finish(service)
    expect receipt.finished() == plain.now and collector.chores == plain.chores
    expect receipt.lowest_free == plain.free_counts.min()

    // Now and then an order arrives on the very tick that the last one finished.
    arrival = if rng.chance(0.1) { plain.now } else { arrival + any_gap(edit rng) }
  }
}
