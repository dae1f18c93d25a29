// Replays a stream of orders, and reports which of them waited for the collector.

pub module

part proofs/replay

import ./lull { Chore, Collector, Receipt, Settings, Ticks, TimeError, Work }

const million = 1_000_000

// A share of the orders.
pub type PartsPerMillion = Int where 1 <= it <= million

// An order that the collector delayed, by its position in the stream.
pub data Wait { order: Size, receipt: Receipt }

// The fewest objects that were free during any order, and the first order that got that low.
pub data LowPoint { order: Size, free: Size }

// What the chores of one kind came to.
pub data Tally {
  chores: Size = 0,
  dropped: Size = 0,
  paced: Size = 0,
  optional_ticks: Int = 0,
  forced_ticks: Int = 0,
}

pub type Report {
  pub readonly orders: Size = 0,
  pub readonly waits: List<Wait> = [],         // In the stream's order.
  pub readonly lowest_free: LowPoint? = none,  // There's none without an order.
  tallies: [Tally; 3] = [Tally {}; 3],
}
  claim @waits.size <= @orders and every wait in @waits { delay_of(wait) > 0 }

// Serves each order on a new Collector. `serve` does the order's work on the heap, and returns how
// many ticks that work takes. It mustn't call `begin` or `finish`. If it fails, so does the replay.
//
// `serve` lists TimeError beside E because `allocate` can fail with one too, and a caller can't
// catch a type that's both part of E and one of the replay's own failures.
pub fn run<Order, E>(
  settings: Settings,
  orders: [Order],
  arrival_of: fn(Order) -> Ticks,
  serve: fn(edit Collector, Order) -> Ticks fails E | TimeError,
) -> Report fails E | TimeError {
  var collector = Collector.new(settings), report = Report.new()
  for order in orders {
    collector.begin(arrival_of(order))
    service = serve(edit collector, order)
    receipt = collector.finish(service)
    report.add(receipt, collector.chores)
  }

  report
}

pub fn Report.new() -> Report { Report {} }

// Counts the next order. Call this after each `finish` if you drive a Collector yourself.
pub fn Report.add(edit self, receipt: Receipt, chores: [Chore]) {
  if receipt.delay() > 0 { @waits.push(Wait { order: @orders, receipt }) }
  if @lowest_free is not some(lowest) or receipt.lowest_free < lowest.free {
    @lowest_free = LowPoint { order: @orders, free: receipt.lowest_free }
  }

  @orders += 1

  for chore in chores {
    edit tally = @tallies[Int(chore.work)]
    tally.chores += 1
    if chore.was_dropped { tally.dropped += 1 }
    if chore.reason is :paced { tally.paced += 1 }
    match chore.reason {
      :predicted | :urgent | :paced => tally.optional_ticks += chore.end - chore.start
      :forced => tally.forced_ticks += chore.end - chore.start
    }
  }
}

pub fn Report.tally(self, work: Work) -> Tally { @tallies[Int(work)] }

// One pause can be counted in many orders' delays, so their sum may not fit in an Int.
pub fn Report.total_delay(self) -> i128 { @waits.sum(wait => i128(wait.receipt.delay())) }

pub fn Report.longest_delay(self) -> Int { @waits.map(wait => wait.receipt.delay()).max() else 0 }

// The least delay that at least this share of all orders didn't exceed. Those that weren't delayed
// count, as 0. With no orders it's 0.
pub fn Report.delay_percentile(self, share: PartsPerMillion) -> Int {
  claim result >= 0 and @orders_within(result) * million >= @orders * share
  claim every less in 0..result { @orders_within(less) * million < @orders * share }

  within = @orders.mul_div(share, million, :ceiling) else never
  undelayed = @orders - @waits.size
  if within <= undelayed { return 0 }

  var delays = @waits.map(wait => wait.receipt.delay())
  delays.sort()
  proof ranks_the_waits(@waits, delays, within - undelayed - 1)
  delays[within - undelayed - 1]
}

spec fn delay_of(wait: Wait) -> Int {
  wait.receipt.inherited + wait.receipt.overrun + wait.receipt.forced
}

// How many orders had no more than this delay.
spec fn Report.orders_within(self, delay: Int) -> Int {
  @orders - @waits.count(wait => delay_of(wait) > delay)
}
