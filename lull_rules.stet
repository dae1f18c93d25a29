// The words that a Collector's claims are written in. None of this is compiled.

part of lull

// What the receipt of the order being served says so far.
spec fn Collector.lowest_free(self) -> Int {
  if @timeline.order is some(order) { order.lowest_free } else { @heap.free }
}

spec fn ticks_per_unit(settings: Settings, work: Work) -> Int {
  match work {
    :mark => settings.costs.mark
    :sweep => settings.costs.sweep
    :clear => settings.costs.clear
  }
}

// The longest that this many units can take, whatever their kind.
spec fn most_ticks(settings: Settings, units: Int) -> Int {
  units * max(settings.costs.mark, max(settings.costs.sweep, settings.costs.clear))
}

// Optional work that began at `start` has run only a little past the arrival, if it ran at all.
spec fn Collector.has_yielded(self, start: Int, arrival: Int) -> Bool {
  if start < arrival {
    start <= @now() < arrival + most_ticks(@settings, @settings.yield_units)
  } else {
    @now() == start
  }
}
