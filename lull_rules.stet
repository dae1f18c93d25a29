// The words that a Collector's claims are written in. None of this is compiled.

part of lull

// What the receipt of the order being served says so far.
spec fn Collector.lowest_free(self) -> Int {
  if @timeline.order is some(order) { order.lowest_free } else { @heap.free }
}

spec fn Collector.forced_ticks(self) -> Int {
  if @timeline.order is some(order) { order.forced } else { 0 }
}

// The heap worked only through `Collector.work`, which charged the clock once each time.
spec fn all_work_is_on_the_clock() -> Bool {
  Heap.work.calls.size == Collector.work.calls.size
    and Timeline.spend_on_chore.calls.size == Collector.work.calls.size
}

spec fn ticks_per_unit(settings: Settings, work: Work) -> Int {
  match work {
    :mark => settings.costs.mark
    :sweep => settings.costs.sweep
    :clear => settings.costs.clear
  }
}

// The longest that this many units can take, whatever their kind.
spec fn most_ticks(settings: Settings, units: Int) -> Int {
  units * max(settings.costs.mark, max(settings.costs.sweep, settings.costs.clear))
}

// Optional work that began at `start` has run only a little past the arrival, if it ran at all.
spec fn Collector.has_yielded(self, start: Int, arrival: Int) -> Bool {
  if start < arrival {
    start <= @now() < arrival + most_ticks(@settings, @settings.yield_units)
  } else {
    @now() == start
  }
}

// The order has reached its limit, and there's an object for it to take.
spec fn Collector.is_spared(self) -> Bool { policy.is_spared(@settings, @heap, @forced_ticks()) }

// Free memory is at or below the reserve, the order isn't spared, and there's work to do.
spec fn Collector.owes_a_chore(self) -> Bool {
  @free() <= @settings.reserve and not @is_spared() and not @heap.is_settled()
}

// The order has taken one object in no ticks, and nothing has come off the work left.
spec fn Collector.only_put_off_work_since(self, before: Collector) -> Bool {
  @now() == before.now()
    and @free() == before.free() - 1
    and @heap.work_left() >= before.heap.work_left()
}

// If anything was free `before`, the order has gone past its limit by less than one chore, or no
// further than it already had.
spec fn Collector.has_kept_to_its_limit_since(self, before: Collector) -> Bool {
  limit = @settings.forced_limit else return true
  furthest = limit - 1 + most_ticks(@settings, @settings.chore_units)
  before.free() == 0 or @forced_ticks() <= max(before.forced_ticks(), furthest)
}

// The order is still being served, and just the ticks since `before` were added to its forced ones.
// Chores only add to what's free, so its low point is the one that it had, or else the present.
spec fn Collector.has_kept_its_receipt_since(self, before: Collector) -> Bool {
  @is_serving()
    and @forced_ticks() == before.forced_ticks() + @now() - before.now()
    and @lowest_free() == min(before.lowest_free(), @free())
}

// Since `before`, the order has waited for any number of chores, and has made nothing.
spec fn Collector.has_only_forced_chores_since(self, before: Collector) -> Bool {
  @has_kept_its_receipt_since(before)
    and @now() >= before.now()
    and @lowest_free() == before.lowest_free()
    and @heap.only_lost_garbage_since(before.heap)
}
