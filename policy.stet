// Decides which chore to do. Nothing here is told when the next order will arrive.

import ./gaps { Gaps, Percent, Window }
import ./heap { Heap, Layout, Work }
import ./ticks { Ticks }

// With both of these at their limits, a chore's length is still a Ticks.
pub type Units = Int where 1 <= it <= 1 << 30
pub type TicksPerUnit = Int where 1 <= it <= 1 << 30

// Work units for each allocation. Times the size of the largest heap, it still fits in an Int.
pub type Pace = Int where 0 <= it <= 1 << 30

// How long one work unit of each kind takes.
pub data Costs {
  // Following one root, one object that the order being served has made or unlinked, or all the
  // links of one object. Finding that nothing is left to follow is a unit too.
  mark: TicksPerUnit = 6,

  sweep: TicksPerUnit = 4,  // Finding the dead objects of one page.
  clear: TicksPerUnit = 3,  // Zeroing one dead object.
}

// Amounts of memory are counted in objects.
pub data Settings {
  layout: Layout = Layout {},
  costs: Costs = Costs {},

  // With this much free or less, each allocation is forced to do a chore, unless its order has
  // reached `forced_limit`. With nothing free it's forced to do as many as it takes, even then.
  reserve: Size = 2048,

  margin: Size = 2048,  // This close to the reserve, a chore starts in any gap.
  collect_after: Size = 4096,  // Further from it, a cycle is due after this many allocations.
  chore_units: Units = 64,  // The most work in one chore.
  yield_units: Units = 8,  // An optional chore looks for an order after this many units.
  window: Window = 128,  // How many gaps are remembered.
  confidence: Percent = 90,  // How sure a chore has to be of fitting. With 0, any gap will do.
  pace: Pace = 0,  // The units that a burst's gaps give for each allocation. 0 turns pacing off.
  forced_limit: Ticks? = none,  // After this long in forced chores, an order is spared any more.
} where reserve < layout.capacity(), "the reserve has to be smaller than the heap"

// Why a chore was started. All but a forced one are optional, and yield to an order.
pub type Reason =
  | predicted  // It was likely to fit in the gap.
  | urgent     // No order was waiting, and free memory was within the margin of the reserve.
  | forced     // An order allocated at or below the reserve.
  | paced      // No order was waiting, and there was more work left than the pace could make up.

// A chore that's yet to be done. It may turn out to need fewer units.
pub data Plan { work: Work, reason: Reason, units: Units }

// The nearer that work is to giving memory back, the sooner it comes.
const by_preference: [Work; 3] = [:clear, :sweep, :mark]

pub fn Costs.of(self, work: Work) -> TicksPerUnit {
  match work {
    :mark => @mark
    :sweep => @sweep
    :clear => @clear
  }
}

// The chore that an allocation has to wait for, when its order has `spent` ticks in forced chores.
// There's none above the reserve, if the order is spared, or if no work could free anything.
pub fn forced_chore(settings: Settings, heap: Heap, spent: Int) -> Plan? {
  proved require heap.is_sound()
  claim (result is none)
    == (heap.free > settings.reserve or is_spared(settings, heap, spent) or heap.is_settled())
  claim if result is some(plan) {
    heap.has_work(plan.work) and plan.units <= settings.chore_units
  }

  if heap.free > settings.reserve { return none }

  // With nothing free the limit gives way, or memory would run out while there was garbage.
  if settings.forced_limit is some(limit) and spent >= limit and heap.free > 0 { return none }

  for work in by_preference {
    units = heap.units_ready(work, settings.chore_units)
    if units > 0 { return Plan { work, reason: :forced, units } }
  }

  none
}

// The next chore for a gap that has lasted `quiet` ticks, and how long the gap has to have lasted
// before it starts. It's the chore that can start soonest.
pub fn optional_chore(settings: Settings, heap: Heap, gaps: Gaps, quiet: Ticks) -> (Plan, Int)? {
  proved require heap.is_sound()

  // It picks a chore whenever one is due, and never one that isn't.
  claim match result {
    some((plan, _)) => is_due(settings, heap, plan.work)
    none => not is_due(settings, heap, :mark)
      and not is_due(settings, heap, :sweep)
      and not is_due(settings, heap, :clear)
  }

  // Within the margin or when behind it starts at once, and otherwise when it's likely to fit.
  claim if result is some((plan, wait)) {
    plan.units <= settings.chore_units
      and if is_within_margin(settings, heap) {
        plan.reason is :urgent and wait == quiet
      } else if is_behind(settings, heap) {
        plan.reason is :paced and wait == quiet
      } else {
        plan.reason is :predicted
          and wait
            == gaps.first_fit(quiet, plan.units * settings.costs.of(plan.work), settings.confidence)
      }
  }

  // No chore could start any sooner.
  claim if result is some((plan, wait)) {
    wait >= quiet
      and may_start(settings, heap, gaps, plan.work, wait)
      and every earlier in quiet..wait { none_may_start(settings, heap, gaps, earlier) }
  } else {
    every later: Int { none_may_start(settings, heap, gaps, later) }
  }

  hurry = reason_to_hurry(settings, heap)
  may_begin_cycle =
    hurry is not none or heap.allocated_since_cycle_began() >= settings.collect_after

  var soonest: (Plan, Int)? = none
  for work in by_preference {
    if work is :mark and heap.phase is :resting and not may_begin_cycle { continue }
    units = heap.units_ready(work, settings.chore_units)
    if units == 0 { continue }
    if hurry is some(reason) { return (Plan { work, reason, units }, quiet) }

    wait = gaps.first_fit(quiet, units * settings.costs.of(work), settings.confidence)
    if soonest is some((_, shortest)) and shortest <= wait { continue }
    soonest = (Plan { work, reason: :predicted, units }, wait)
    if wait == quiet { break }
  }

  soonest
}

// Why chores can't wait for a gap that they're likely to fit in, or none if they can.
fn reason_to_hurry(settings: Settings, heap: Heap) -> Reason? {
  headroom = heap.free - settings.reserve - settings.margin
  if headroom <= 0 { return :urgent }
  if settings.pace > 0 and heap.work_left() > settings.pace * headroom { return :paced }
  none
}

// The order has reached its limit, and there's an object for it to take.
pub spec fn is_spared(settings: Settings, heap: Heap, spent: Int) -> Bool {
  limit = settings.forced_limit else return false
  limit <= spent and heap.free != 0
}

spec fn is_within_margin(settings: Settings, heap: Heap) -> Bool {
  heap.free <= settings.reserve + settings.margin
}

// At this pace, the allocations from here to the margin wouldn't bring enough gaps for the work.
spec fn is_behind(settings: Settings, heap: Heap) -> Bool {
  settings.pace != 0
    and not is_within_margin(settings, heap)
    and heap.work_left() > settings.pace * (heap.free - settings.reserve - settings.margin)
}

// Work that's ready is due, but a new cycle waits for enough allocations, for the margin, or for
// the collector to fall behind.
spec fn is_due(settings: Settings, heap: Heap, work: Work) -> Bool {
  if work is not :mark or heap.phase is not :resting { return heap.has_work(work) }

  heap.may_have_garbage
    and (is_within_margin(settings, heap)
      or is_behind(settings, heap)
      or heap.allocated_since_cycle_began() >= settings.collect_after)
}

// Whether a chore of this kind may start once a gap has lasted `quiet` ticks.
pub spec fn may_start(settings: Settings, heap: Heap, gaps: Gaps, work: Work, quiet: Int) -> Bool {
  if not heap.is_sound() or not is_due(settings, heap, work) { return false }
  if is_within_margin(settings, heap) or is_behind(settings, heap) { return true }
  length = heap.units_ready(work, settings.chore_units) * settings.costs.of(work)
  gaps.is_likely_to_fit(quiet, length, settings.confidence)
}

pub spec fn none_may_start(settings: Settings, heap: Heap, gaps: Gaps, quiet: Int) -> Bool {
  not may_start(settings, heap, gaps, :mark, quiet)
    and not may_start(settings, heap, gaps, :sweep, quiet)
    and not may_start(settings, heap, gaps, :clear, quiet)
}
