// A garbage collector that works in the quiet gaps between bursts of orders, on a simulated heap
// and in simulated time.
//
// Serve each order by calling `begin`, using the heap, and calling `finish`, whose Receipt says how
// long the collector held the order up.

pub module

import ./heap { Heap }
import ./policy { Plan }
import ./ticks
import ./timeline { Timeline }

pub type PageCount = heap.PageCount

pub type TicksPerUnit = policy.TicksPerUnit

pub type Units = policy.Units

pub type Ticks = ticks.Ticks
pub type Settings = policy.Settings
pub type Costs = policy.Costs
pub type Reason = policy.Reason
pub type Layout = heap.Layout
pub type Ref = heap.Ref
pub type Work = heap.Work
pub type Receipt = timeline.Receipt
pub type TimeError = timeline.TimeError

// A chore that was done.
pub data Chore {
  work: Work,
  reason: Reason,
  start: Int,
  end: Int,
  units: Size,
  free: Size,  // How many objects were free when it started.
}

// Every object is reachable, or was made or unlinked by the order that's being served.
pub data OutOfMemory {}

OutOfMemory is Shown {
  fn text(self) -> Text { "the heap is full of objects that are in use" }
}

pub type Collector {
  pub readonly settings: Settings,
  heap: Heap,
  timeline: Timeline,

  // The chores of the latest order: those in the gap before it, and then those that it forced.
  pub readonly chores: List<Chore> = [],
}

pub fn Collector.new(settings: Settings = Settings {}) -> Collector {
  Collector { settings, heap: Heap.new(settings.layout), timeline: Timeline.new() }
}

pub fn Collector.now(self) -> Int { @timeline.now }

// How many objects could be allocated with no more collecting.
pub fn Collector.free(self) -> Size { @heap.free }

// Whether an order has begun and not yet finished. Only then may the heap be changed.
pub fn Collector.is_serving(self) -> Bool { @timeline.order is not none }

// Lets time pass until the engine can turn to an order that arrives at `arrival`. It fails, and
// changes nothing, if that's before the previous order's arrival.
pub fn Collector.begin(edit self, arrival: Ticks) fails TimeError {
  require not @is_serving()

  @timeline.check_arrival(arrival)
  @chores.clear()
  @timeline.begin(arrival)
}

// Ends the order, whose own work took `service` ticks. From here on, an object is kept only if a
// root leads to it.
pub fn Collector.finish(edit self, service: Ticks) -> Receipt fails TimeError {
  require @is_serving()

  receipt = @timeline.finish(service)
  @heap.release()
  receipt
}

// Returns an object whose links are none and whose words are 0. At or below the reserve it first
// does one chore, and with nothing free, as many as it takes. After a failure the order is still
// being served, and has to be finished.
pub fn Collector.allocate(edit self) -> Ref fails OutOfMemory {
  require @is_serving()

  while policy.forced_chore(@settings, @heap) is some(plan) {
    @force(plan)
    if @heap.free > 0 { break }
  }

  if @heap.free == 0 { fail OutOfMemory {} }
  @heap.allocate()
}

// Whether an object is yet to be collected. Any other use of one that has been is a panic, and so
// is the index of a root, a link or a word that the Layout doesn't have.
pub fn Collector.is_live(self, object: Ref) -> Bool { @heap.is_live(object) }

pub fn Collector.root(self, index: Int) -> Ref? { @heap.root(index) }

pub fn Collector.link(self, object: Ref, index: Int) -> Ref? { @heap.link(object, index) }

pub fn Collector.word(self, object: Ref, index: Int) -> Int { @heap.word(object, index) }

pub fn Collector.set_root(edit self, index: Int, target: Ref?) {
  require @is_serving()

  @heap.set_root(index, target)
}

pub fn Collector.set_link(edit self, object: Ref, index: Int, target: Ref?) {
  require @is_serving()

  @heap.set_link(object, index, target)
}

pub fn Collector.set_word(edit self, object: Ref, index: Int, value: Int) {
  require @is_serving()

  @heap.set_word(object, index, value)
}

fn Collector.force(edit self, plan: Plan) {
  (start, free) = (@timeline.now, @heap.free)
  units = @heap.work(plan.work, plan.units)
  @timeline.spend_on_chore(units * @settings.costs.of(plan.work))
  @chores.push(Chore { work: plan.work, reason: :forced, start, end: @timeline.now, units, free })
}
