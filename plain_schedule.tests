// The plain version of when chores run, for tests. It follows README.md and NOTES.md one tick and
// one work unit at a time, on a heap of its own, and shares nothing with gaps.stet or policy.stet
// but their types.

import ./heap { Heap, Ref, Work }
import ./lull { Chore, Reason, Settings }

pub data Schedule {
  settings: Settings,
  heap: Heap,
  now: Int = 0,
  has_served: Bool = false,
  gaps: List<Int> = [],
  made_since_cycle_began: Int = 0,
  chores: List<Chore> = [],
  free_counts: List<Size> = [],  // At each moment since the latest order was taken up.
}

pub fn is_likely_to_fit(seen: [Int], quiet: Int, length: Int, confidence: Int) -> Bool {
  if confidence == 0 { return true }
  longer = seen.filter(gap => gap > quiet)
  if longer.is_empty() { return quiet - (seen.max() else 0) >= length }
  longer.count(gap => gap - quiet >= length) * 100 >= longer.size * confidence
}

// Does all the work on a copy of the heap, and counts the units.
pub fn work_left_by_trial(heap: Heap) -> Int {
  var trial = copy heap, units = 0
  all = 1 << 40
  if trial.phase is :marking { units += trial.work(:mark, all) }
  units += trial.work(:sweep, all) + trial.work(:clear, all)

  // Each object that was just cleared would have cost the further cycle a unit if it had survived.
  if heap.phase is :marking and trial.may_have_garbage { units += trial.free - heap.free }
  for work in [Work.mark, :sweep, :clear] { units += trial.work(work, all) }
  expect Work.all.all(work => trial.units_ready(work, 1) == 0)
  units
}

pub fn Schedule.new(settings: Settings) -> Schedule {
  Schedule { settings, heap: Heap.new(settings.layout) }
}

pub fn Schedule.begin(edit self, arrival: Int) {
  @chores.clear()
  last_finish = @now
  if @has_served and arrival > last_finish {
    var is_behind = @is_behind()
    while @now < arrival {
      if @chore_to_start(@now - last_finish, is_behind) is some((work, reason)) {
        @do_chore(work, reason, arrival)
        is_behind = @is_behind()
      } else {
        @now += 1
      }
    }

    @gaps.push(arrival - last_finish)
  }

  @now = max(@now, arrival)
  @free_counts = [@heap.free]
}

pub fn Schedule.allocate(edit self) -> Ref {
  if @heap.free == 0 or (@heap.free <= @settings.reserve and not @has_reached_limit()) {
    while @ready().first() is some(work) {
      @do_chore(work, :forced, none)
      if @heap.free > 0 { break }
    }
  }

  @made_since_cycle_began += 1
  object = @heap.allocate()
  @free_counts.push(@heap.free)
  object
}

pub fn Schedule.finish(edit self, service: Int) {
  @now += service
  @has_served = true
  @heap.release()
}

fn Schedule.has_reached_limit(self) -> Bool {
  limit = @settings.forced_limit else return false
  @chores.filter(chore => chore.reason is :forced).sum(chore => chore.end - chore.start) >= limit
}

fn Schedule.ready(self) -> List<Work> {
  [Work.clear, :sweep, :mark].filter(work => @heap.units_ready(work, 1) > 0)
}

fn Schedule.ticks_per_unit(self, work: Work) -> Int {
  match work {
    :mark => @settings.costs.mark
    :sweep => @settings.costs.sweep
    :clear => @settings.costs.clear
  }
}

fn Schedule.is_behind(self) -> Bool {
  (reserve, margin, pace) = (@settings.reserve, @settings.margin, @settings.pace)
  if pace == 0 or @heap.free <= reserve + margin { return false }
  work_left_by_trial(@heap) > pace * (@heap.free - reserve - margin)
}

fn Schedule.chore_to_start(self, quiet: Int, is_behind: Bool) -> (Work, Reason)? {
  for work in @ready() {
    if @heap.free <= @settings.reserve + @settings.margin { return (work, :urgent) }
    if is_behind { return (work, :paced) }
    if work is :mark and @heap.phase is :resting {
      if @made_since_cycle_began < @settings.collect_after { continue }
    }

    length = @heap.units_ready(work, @settings.chore_units) * @ticks_per_unit(work)
    if is_likely_to_fit(@gaps.last_items(@settings.window), quiet, length, @settings.confidence) {
      return (work, :predicted)
    }
  }

  none
}

fn Schedule.do_chore(edit self, work: Work, reason: Reason, yield_to: Int?) {
  var chore = Chore { work, reason, start: @now, end: @now, units: 0, free: @heap.free }
  if work is :mark and @heap.phase is :resting { @made_since_cycle_began = 0 }
  planned = @heap.units_ready(work, @settings.chore_units)
  while chore.units < planned and @ready().has(work) {
    if chore.units % @settings.yield_units == 0 and yield_to is some(arrival) and @now >= arrival {
      chore.was_dropped = true
      break
    }

    expect @heap.work(work, 1) == 1
    @free_counts.push(@heap.free)
    chore.units += 1
    @now += @ticks_per_unit(work)
  }

  @chores.push(Chore { ..chore, end: @now })
}
