// The engine's clock, and the account of where each order's time went.
//
// The engine serves one order at a time, in order of arrival. Beside its clock runs that of an
// engine whose collector takes no time, and an order's delay is the difference between the two.

import ./ticks { Ticks, last_tick }

// Accounts for every tick from an order's arrival until it was finished, and says how low memory
// got.
pub data Receipt {
  arrival: Ticks,
  queued: Int,         // Behind earlier orders, as it would have been with no collector.
  inherited: Int,      // Behind earlier orders for longer than that, because they were delayed.
  overrun: Int,        // Waiting for an optional chore to yield.
  forced: Int = 0,     // In chores that its own allocations forced.
  service: Ticks = 0,  // In its own work.

  // The fewest objects that were free, from when it was taken up until it finished.
  lowest_free: Size,
}

// How much later the order finished than it would have if collecting took no time.
pub fn Receipt.delay(self) -> Int { @inherited + @overrun + @forced }

pub fn Receipt.finished(self) -> Int { @arrival + @queued + @delay() + @service }

pub type TimeError = out_of_order(arrival: Ticks, previous: Ticks) | past_last_tick

TimeError is Shown {
  fn text(self) -> Text {
    match self {
      :out_of_order(arrival, previous) => "an order at tick {arrival} follows one at {previous}"
      :past_last_tick => "an order would finish after tick {last_tick}"
    }
  }
}

pub type Timeline {
  pub readonly now: Int = 0,
  pub readonly last_arrival: Ticks? = none,
  pub readonly last_finish: Ticks = 0,
  pub readonly undisturbed_finish: Ticks = 0,  // `last_finish`, if collecting took no time.
  pub readonly order: Receipt? = none,         // The one that's being served, as far as it has got.
  pub readonly served: ProofOnly<List<Job>> = proof_only([]),
}
  claim @undisturbed_finish == finish_with_no_collector(@served)
  claim @undisturbed_finish <= @last_finish <= @now
  claim if @order is some(order) {
    order.arrival + order.queued == max(order.arrival, @undisturbed_finish)
      and order.arrival + order.queued + order.inherited + order.overrun + order.forced == @now
      and order.inherited >= 0
      and order.overrun >= 0
      and order.forced >= 0
      and @last_arrival == order.arrival
  }

// An order, with nothing that the collector could affect.
pub data Job { arrival: Ticks, service: Ticks }

// When an engine that never collects would finish the last of these orders.
pub spec fn finish_with_no_collector(jobs: [Job]) -> Int {
  job = jobs.last() else return 0
  max(finish_with_no_collector(jobs[..jobs.size - 1]), job.arrival) + job.service
}

pub fn Timeline.new() -> Timeline { Timeline {} }

pub fn Timeline.check_arrival(self, arrival: Ticks) {
  if @last_arrival is some(previous) and arrival < previous {
    fail TimeError.out_of_order(arrival, previous)
  }
}

pub fn Timeline.idle_until(edit self, time: Ticks) {
  require @order is none, time >= @now

  @now = time
}

// Moves the clock on for a chore. If an order is being served, it pays.
pub fn Timeline.spend_on_chore(edit self, ticks: Ticks) {
  @now += ticks
  if edit @order is some(order) { order.forced += ticks }
}

// The ticks that the order being served has spent in forced chores so far.
pub fn Timeline.forced_ticks(self) -> Int {
  order = @order else panic("no order is being served")
  order.forced
}

// Takes up an order, with this many objects free.
pub fn Timeline.begin(edit self, arrival: Ticks, free: Size) {
  require @order is none

  undisturbed_start = max(arrival, @undisturbed_finish)
  turn = max(arrival, @last_finish)
  @now = max(@now, turn)
  @last_arrival = arrival
  @order = Receipt {
    arrival,
    queued: undisturbed_start - arrival,
    inherited: turn - undisturbed_start,
    overrun: @now - turn,
    lowest_free: free,
  }
}

// Says that the order being served has left this many objects free.
pub fn Timeline.note_free(edit self, free: Size) {
  if edit @order is some(order) { order.lowest_free = min(order.lowest_free, free) }
}

pub fn Timeline.finish(edit self, service: Ticks) -> Receipt {
  order = @order else panic("no order is being served")
  if @now > last_tick - service { fail TimeError.past_last_tick }

  @now += service
  @last_finish = @now
  @undisturbed_finish = order.arrival + order.queued + service
  @order = none
  @served = proof_only(@served + [Job { arrival: order.arrival, service }])
  Receipt { ..order, service }
}
