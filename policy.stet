// Decides which chore to do. Nothing here is told when the next order will arrive.

import ./heap { Heap, Layout, Work }

// With both of these at their limits, a chore's length is still a Ticks.
pub type Units = Int where 1 <= it <= 1 << 30
pub type TicksPerUnit = Int where 1 <= it <= 1 << 30

// How long one work unit of each kind takes.
pub data Costs {
  mark: TicksPerUnit = 6,   // Following one root, or all the links of one object.
  sweep: TicksPerUnit = 4,  // Finding the dead objects of one page.
  clear: TicksPerUnit = 3,  // Zeroing one dead object.
}

// Amounts of memory are counted in objects.
pub data Settings {
  layout: Layout = Layout {},
  costs: Costs = Costs {},
  reserve: Size = 2048,     // With this much free or less, each allocation is forced to do a chore.
  chore_units: Units = 64,  // The most work in one chore.
} where reserve < layout.capacity(), "the reserve has to be smaller than the heap"

pub type Reason = forced

// A chore that's yet to be done. It may turn out to need fewer units.
pub data Plan { work: Work, reason: Reason, units: Units }

// The nearer that work is to giving memory back, the sooner it comes.
const by_preference: [Work; 3] = [:clear, :sweep, :mark]

pub fn Costs.of(self, work: Work) -> TicksPerUnit {
  match work {
    :mark => @mark
    :sweep => @sweep
    :clear => @clear
  }
}

// The chore that an allocation has to wait for. There's none above the reserve, or if no work could
// free anything.
pub fn forced_chore(settings: Settings, heap: Heap) -> Plan? {
  if heap.free > settings.reserve { return none }

  for work in by_preference {
    units = heap.units_ready(work, settings.chore_units)
    if units > 0 { return Plan { work, reason: :forced, units } }
  }

  none
}
