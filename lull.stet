// A garbage collector that works in the quiet gaps between bursts of orders, on a simulated heap
// and in simulated time.
//
// Serve each order by calling `begin`, using the heap, and calling `finish`, whose Receipt says how
// long the collector held the order up.

pub module

part lull_rules

import ./gaps { Gaps }
import ./heap { Heap }
import ./policy { Plan }
import ./ticks
import ./timeline { Timeline }

pub type Ticks = ticks.Ticks

// What a caller chooses.
pub type Settings = policy.Settings
pub type Layout = heap.Layout
pub type PageCount = heap.PageCount
pub type Costs = policy.Costs
pub type TicksPerUnit = policy.TicksPerUnit
pub type Units = policy.Units
pub type Pace = policy.Pace
pub type Window = gaps.Window
pub type Percent = gaps.Percent

// What a caller gets back.
pub type Ref = heap.Ref
pub type Receipt = timeline.Receipt
pub type Work = heap.Work
pub type Reason = policy.Reason
pub type TimeError = timeline.TimeError

// A chore that was done.
pub data Chore {
  work: Work,
  reason: Reason,
  start: Int,
  end: Int,
  units: Size,
  free: Size,                 // How many objects were free when it started.
  was_dropped: Bool = false,  // It stopped short for an order. The work that it did is kept.
}

// Every object is reachable, or was made or unlinked by the order that's being served.
pub data OutOfMemory {}

OutOfMemory is Shown {
  fn text(self) -> Text { "the heap is full of objects that are in use" }
}

pub type Collector {
  pub readonly settings: Settings,
  heap: Heap,
  gaps: Gaps,
  timeline: Timeline,

  // The chores of the latest order: those in the gap before it, and then those that it forced.
  pub readonly chores: List<Chore> = [],
}
  // Wherever a chore was dropped, no root or link leads to an object that has been collected.
  claim @heap.is_sound()

  // The settings are the caller's, and the heap and the predictor follow them.
  claim @heap.layout == @settings.layout and @gaps.window == @settings.window
  claim every pub method { @settings == old @settings }

  // A receipt misses no low point, since only collecting or allocating changes what's free.
  claim if @timeline.order is some(order) { order.lowest_free <= @heap.free }
  claim every pub method except [begin, allocate] { @free() == old @free() }

  // Only an arrival ends a gap.
  claim every pub method except [begin] { identical(@gaps, old @gaps) }

  // Only these two ever collect, so their claims cover all chores.
  claim every pub method except [begin, allocate] { Heap.work never called }

  // Only the collector's work, an arrival or an order's own work moves the clock.
  claim every pub method except [begin, allocate, finish] { identical(@timeline, old @timeline) }

pub fn Collector.new(settings: Settings = Settings {}) -> Collector {
  claim result.settings == settings and result.gaps.remembered().is_empty()

  Collector {
    settings,
    heap: Heap.new(settings.layout),
    gaps: Gaps.new(settings.window),
    timeline: Timeline.new(),
  }
}

pub fn Collector.now(self) -> Int { @timeline.now }

// How many objects could be allocated with no more collecting.
pub fn Collector.free(self) -> Size { @heap.free }

// How many work units it would take to finish any cycle under way, to do one more if one could then
// begin, and to clear all that's dead. An order that's being served counts as if it never finished.
// It's exact, except that during marking the further cycle is counted as if every object that isn't
// free will survive. It takes the same time on a heap of any size.
pub fn Collector.work_left(self) -> Int {
  claim result == @heap.work_left() and result >= 0 and (result == 0) == @heap.is_settled()

  proof heap.no_work_left_is_settled(@heap)
  @heap.work_left()
}

// Whether an order has begun and not yet finished. Only then may the heap be changed.
pub fn Collector.is_serving(self) -> Bool { @timeline.order is not none }

// Lets time pass until the engine can turn to an order that arrives at `arrival`, and does chores
// in the gap. It fails, and changes nothing, if that's before the previous order's arrival.
pub fn Collector.begin(edit self, arrival: Ticks) fails TimeError {
  require not @is_serving()
  claim never panics

  // No work starts once the order is waiting, and each piece is short enough to yield.
  claim before Collector.work(collector, _, _) { collector.timeline.now < arrival }
  claim before Heap.work(_, _, limit) { limit <= old @settings.yield_units }
  claim all_work_is_on_the_clock()

  // So the order gets the engine soon after it arrives, unless it's behind another order.
  claim if succeeds {
    if arrival > old @now() {
      arrival <= @now() < arrival + most_ticks(@settings, @settings.yield_units)
    } else {
      @now() == old @now()
    }
  }

  // Every gap is offered to the policy.
  claim if old @timeline.last_arrival is not none and arrival > old @timeline.last_finish {
    fails or Collector.use_gap(arrival: arrival) called
  }

  // This gap plays no part in its own predictions, apart from how long it has lasted so far.
  claim before Gaps.first_fit(seen, quiet, _, _) {
    identical(seen, old @gaps) and old @timeline.last_finish + quiet < arrival
  }

  // It's asked with the caller's confidence.
  claim before Gaps.first_fit(_, _, _, confidence) { confidence == old @settings.confidence }

  // A gap runs from an order's finish to the next arrival, and is remembered once it has ended.
  claim if succeeds
      and old @timeline.last_arrival is not none
      and arrival > old @timeline.last_finish {
    @gaps.remembered() == (old @gaps).remembered_after(arrival - old @timeline.last_finish)
  } else {
    identical(@gaps, old @gaps)
  }

  // No reachable object is lost or changed.
  claim @heap.only_lost_garbage_since(old @heap)

  // Each order's forced ticks start again from 0, whatever it has waited for so far.
  claim if succeeds { @timeline.forced_ticks() == 0 }

  claim if succeeds { @is_serving() and @timeline.last_arrival == arrival }
  claim if succeeds { @lowest_free() == @free() }
  claim fails == (old @timeline.last_arrival is some(previous) and arrival < previous)
  claim if fails { identical(self, old self) }

  @timeline.check_arrival(arrival)
  @chores.clear()

  // The wait for the first order isn't a gap, and nor is there one if the order had to queue.
  if @timeline.last_arrival is not none and arrival > @timeline.last_finish {
    @use_gap(arrival)
    @gaps.record(arrival - @timeline.last_finish)
  }

  @timeline.begin(arrival, @heap.free)
}

// Ends the order, whose own work took `service` ticks. From here on, an object is kept only if a
// root leads to it.
pub fn Collector.finish(edit self, service: Ticks) -> Receipt fails TimeError {
  require @is_serving()
  claim never panics

  // The delay is exact: it's measured against an engine that got the same orders and never
  // collects.
  claim if succeeds {
    @timeline.served == old @timeline.served + [timeline.Job { arrival: result.arrival, service }]
      and old @timeline.last_arrival == result.arrival
      and result.delay() == @now() - timeline.finish_with_no_collector(@timeline.served)
  }

  claim if succeeds {
    result.finished() == @now()
      and @now() == old @now() + service
      and @timeline.last_finish == @now()
  }

  claim if succeeds { result.delay() >= 0 and result.queued >= 0 }
  claim if succeeds { result.lowest_free == (old self).lowest_free() }
  claim fails == (old @now() + service > ticks.last_tick)
  claim if succeeds { @heap.only_released_since(old @heap) } else { identical(self, old self) }

  receipt = @timeline.finish(service)
  @heap.release()
  receipt
}

// Returns an object whose links are none and whose words are 0. At or below the reserve it first
// does one chore, unless the order has reached its `forced_limit`. With nothing free it does as
// many as it takes, whatever the limit. It fails if one would have to start after the last tick.
// After a failure the order is still being served.
pub fn Collector.allocate(edit self) -> Ref fails OutOfMemory | TimeError {
  require @is_serving()
  claim never panics except [Heap.allocate]
  claim terminates

  // Waiting. There's none above the reserve, and no order is let off a chore that it owes.
  claim before Heap.work(memory, _, _) { memory.free <= old @settings.reserve }
  claim if old @free() > @settings.reserve { succeeds and @now() == old @now() }
  claim if (old self).owes_a_chore() { fails TimeError or @now() > old @now() }

  // The limit.
  claim @has_kept_to_its_limit_since(old self)
  claim if (old self).is_spared() {
    succeeds and Heap.work never called and @only_put_off_work_since(old self)
  }

  // The clock and the receipt.
  claim all_work_is_on_the_clock() and @has_kept_its_receipt_since(old self)

  // Running out. It fails only if no object could be freed, or the order could never finish.
  claim if fails OutOfMemory { @free() == 0 and @heap.is_full() }
  claim if fails TimeError { @now() > ticks.last_tick }

  // The heap. No reachable object is lost or changed, and the new one is blank and is none of them.
  claim @heap.keeps_all_but(old @heap, :nowhere)
  claim @heap.holds_no_more_than(old @heap, if succeeds { result } else { none })
  claim if succeeds {
    @heap.can_reach(result)
      and not (old @heap).can_reach(result)
      and (every index in 0..@heap.layout.links { @link(result, index) is none })
      and every index in 0..@heap.layout.words { @word(result, index) == 0 }
  }

  if @forced_chore() is some(plan) { @force(plan) }
  if @heap.free == 0 { @collect_until_free() }
  @take_object()
}

// Whether an object is yet to be collected. Any other use of one that has been is a panic, and so
// is the index of a root, a link or a word that the Layout doesn't have.
//
// The claims on these four carry the laws in heap_rules.stet over to a Collector.
pub fn Collector.is_live(self, object: Ref) -> Bool {
  claim result == @heap.is_live(object)

  @heap.is_live(object)
}

pub fn Collector.root(self, index: Int) -> Ref? {
  claim result == @heap.root(index)

  @heap.root(index)
}

pub fn Collector.link(self, object: Ref, index: Int) -> Ref? {
  claim result == @heap.link(object, index)

  @heap.link(object, index)
}

pub fn Collector.word(self, object: Ref, index: Int) -> Int {
  claim result == @heap.word(object, index)

  @heap.word(object, index)
}

pub fn Collector.set_root(edit self, index: Int, target: Ref?) {
  require @is_serving()
  claim @root(index) == target and @heap.keeps_all_but(old @heap, :root(index))
  claim @heap.holds_no_more_than(old @heap, (old self).root(index))

  @heap.set_root(index, target)
}

pub fn Collector.set_link(edit self, object: Ref, index: Int, target: Ref?) {
  require @is_serving()
  claim @link(object, index) == target and @heap.keeps_all_but(old @heap, :link(object, index))
  claim @heap.holds_no_more_than(old @heap, (old self).link(object, index))

  @heap.set_link(object, index, target)
}

pub fn Collector.set_word(edit self, object: Ref, index: Int, value: Int) {
  require @is_serving()
  claim @word(object, index) == value and @heap.keeps_all_but(old @heap, :word(object, index))
  claim @heap.holds_no_more_than(old @heap, none)

  @heap.set_word(object, index, value)
}

// The simulation knows when the gap ends, but uses that only to say whether the order has come yet.
fn Collector.use_gap(edit self, arrival: Ticks) {
  proved require not @is_serving()
  claim not @is_serving() and @has_yielded(old @now(), arrival)
  claim @heap.only_lost_garbage_since(old @heap)

  // Each chore that's waited for is started at once, and the waiting goes on until the order comes.
  claim before Collector.try_chore(collector, plan, _) {
    last Collector.wait_for_chore returned some(plan)
      and last Timeline.idle_until(time: collector.timeline.now) returned _
  }

  claim last Collector.wait_for_chore(arrival: arrival) returned none
  claim Collector.try_chore.calls.size == Collector.wait_for_chore.calls.size - 1
  claim Timeline.idle_until.calls.size == Collector.try_chore.calls.size

  while @wait_for_chore(arrival) is some(plan) {
    invariant @heap.only_lost_garbage_since(old @heap)

    @try_chore(plan, arrival)
  }
}

// Idles until a chore may start, and returns it. It returns none if the order comes first.
fn Collector.wait_for_chore(edit self, arrival: Ticks) -> Plan? {
  proved require not @is_serving()
  claim identical(self, Collector { ..old self, timeline: @timeline }) and not @is_serving()

  // The tick is the first at which the policy allows a chore, however soon the order then comes.
  claim if result is some(plan) {
    old @now() <= @now() < arrival
      and policy.may_start(@settings, @heap, @gaps, plan.work, @now() - @timeline.last_finish)
  } else {
    @now() == old @now()
  }

  claim every tick in old @now()..if result is none { arrival } else { @now() } {
    policy.none_may_start(@settings, @heap, @gaps, tick - @timeline.last_finish)
  }

  if @timeline.now >= arrival { return none }
  began = @timeline.last_finish
  (plan, wait) = try policy.optional_chore(@settings, @heap, @gaps, @timeline.now - began)
  if wait >= arrival - began { return none }
  @timeline.idle_until(began + wait)
  plan
}

// Does an optional chore, but drops it at the first look that finds an order waiting.
fn Collector.try_chore(edit self, plan: Plan, arrival: Ticks) {
  claim if old @now() < arrival { Heap.work(work: plan.work) called }
  claim @is_serving() == old @is_serving() and @has_yielded(old @now(), arrival)
  claim @heap.only_lost_garbage_since(old @heap)

  (start, free) = (@timeline.now, @heap.free)
  var units = 0, has_more = true
  while has_more and @timeline.now < arrival {
    invariant @has_yielded(old @now(), arrival)
    invariant @heap.only_lost_garbage_since(old @heap)

    units += @work(plan.work, min(@settings.yield_units, plan.units - units))
    has_more = units < plan.units and @heap.units_ready(plan.work, 1) > 0
  }

  (work, reason, end) = (plan.work, plan.reason, @timeline.now)
  @chores.push(Chore { work, reason, start, end, units, free, was_dropped: has_more })
}

// The chore that the order's next allocation has to wait for, if there is one.
fn Collector.forced_chore(self) -> Plan? {
  proved require @is_serving()

  policy.forced_chore(@settings, @heap, @timeline.forced_ticks())
}

// With nothing free, the order waits for as many chores as it takes to free an object.
fn Collector.collect_until_free(edit self) fails OutOfMemory | TimeError {
  proved require @is_serving()

  while @heap.free == 0 {
    invariant @has_only_forced_chores_since(old self)
    decreases @heap.work_left()

    plan = @forced_chore() else {
      proof heap.settled_and_out_of_room(@heap)
      fail OutOfMemory {}
    }

    @force(plan)
  }
}

// Hands a free object to the order.
fn Collector.take_object(edit self) -> Ref {
  proved require @heap.free > 0

  object = @heap.allocate()
  @timeline.note_free(@heap.free)
  proof if (old @heap).can_reach(object) { heap.reachable_objects_are_live(old @heap, object) }
  object
}

// Does a whole chore while the order waits, unless it would start after the last tick.
fn Collector.force(edit self, plan: Plan) fails TimeError {
  proved require @is_serving() and @heap.has_work(plan.work) and plan.units <= @settings.chore_units
  claim @has_only_forced_chores_since(old self)
  claim fails == (old @now() > ticks.last_tick)
  claim if succeeds {
    0 <= @heap.work_left() < (old @heap).work_left()
      and old @now() < @now() <= old @now() + most_ticks(@settings, @settings.chore_units)
  } else {
    identical(self, old self)
  }

  if @timeline.now > ticks.last_tick { fail TimeError.past_last_tick }
  (start, free) = (@timeline.now, @heap.free)
  units = @work(plan.work, plan.units)
  @chores.push(Chore { work: plan.work, reason: :forced, start, end: @timeline.now, units, free })
}

// All of the collector's work is done here, so none of it escapes the clock.
fn Collector.work(edit self, work: Work, limit: Units) -> Size {
  claim @heap.only_lost_garbage_since(old @heap)
  claim result <= limit and @heap.has_worked(old @heap, work, result)
  claim result > 0 or not (old @heap).has_work(work)
  claim @heap.work_left() >= 0 and @heap.has_less_work_left(old @heap, result)
  claim @is_serving() == old @is_serving() and @free() >= old @free()
  claim if @is_serving() { @lowest_free() == (old self).lowest_free() }
  claim @now() == old @now() + result * ticks_per_unit(@settings, work)

  units = @heap.work(work, limit)
  @timeline.spend_on_chore(units * @settings.costs.of(work))
  units
}
