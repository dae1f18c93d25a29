// A caller catches a replay's failure at the call. import.sh runs these again from another package,
// so they can't use helpers.tests.

import lull { Collector, Layout, OutOfMemory, Settings, Ticks, TimeError }
import random
import lull/replay

const last_tick = (1 << 62) - 1
const tiny_heap = Settings { layout: Layout { pages: 1 }, reserve: 4 }

// A handler's own failure.
data Rejected { arrival: Ticks }

test "a catch of the out-of-order case gets both arrivals" {
  _ = replay.run(
    Settings {},
    [0, 100, 50],
    at => at,
    (edit heap, _) => {
      _ = heap.allocate()
      40
    },
  ) catch :out_of_order(arrival, previous) {
    expect arrival == 50 and previous == 100
    return
  }

  panic("nothing was caught")
}

test "a TimeError is caught when the handler never allocates" {
  _ = replay.run(Settings {}, [0, 100, 50], at => at, (edit _heap, _) => 40) catch TimeError(e) {
    expect "{e}" == "an order at tick 50 follows one at 100"
    return
  }

  panic("nothing was caught")
}

test "an order at the last tick is caught" {
  _ = replay.run(
    Settings {},
    [0, last_tick],
    at => at,
    (edit heap, _) => {
      _ = heap.allocate()
      40
    },
  ) catch TimeError(e) {
    expect "{e}" == "an order would finish after tick 4611686018427387903"
    return
  }

  panic("nothing was caught")
}

test "a catch of any failure gets a full heap" {
  _ = replay.run(
    tiny_heap,
    [0],
    at => at,
    (edit heap, _) => {
      for _ in 0..65 { _ = heap.allocate() }
      40
    },
  ) catch e {
    expect "{e}" == "the heap is full of objects that are in use"
    return
  }

  panic("nothing was caught")
}

test "a catch of any failure gets the handler's own, and isn't entered if there's none" {
  rejects = each(true, false)
  report = replay.run(
    Settings {},
    [0, 100, 200],
    at => at,
    (edit heap, arrival) => {
      _ = heap.allocate()
      if rejects and arrival == 100 { fail Rejected { arrival } }
      40
    },
  ) catch e {
    expect rejects and e is Rejected { arrival: 100 }
    return
  }

  expect not rejects and report.orders == 3
}

// A generic wrapper, written as README.md says.
fn replay_at<E>(
  arrivals: [Ticks],
  handler: fn(edit Collector, Ticks) -> Ticks fails E | TimeError,
) -> replay.Report fails E | TimeError {
  replay.run(Settings {}, arrivals, at => at, handler)
}

test "a failure is caught at the call of a generic wrapper" {
  _ = replay_at([0, 100, 50], (edit heap, _) => {
    _ = heap.allocate()
    40
  }) catch TimeError(e) {
    expect e == :out_of_order(50, 100)
    return
  }

  panic("nothing was caught")
}

// What an order makes its handler do.
type Job = allocate | fill_the_heap | reject | outlast_the_clock | replay_backwards

data Order { arrival: Ticks, job: Job }

type Outcome = served(Size) | bad_time(TimeError) | full | rejected(Ticks)

// This runs a replay of its own, so it shares every type of failure that a replay may come to have.
// Such a handler is the hardest for a catch to compile with.
fn do_job(edit heap: Collector, order: Order) -> Ticks {
  match order.job {
    :allocate => _ = heap.allocate()
    :fill_the_heap => for _ in 0..65 { _ = heap.allocate() }
    :reject => fail Rejected { arrival: order.arrival }
    :outlast_the_clock => return last_tick
    :replay_backwards => _ = replay.run(tiny_heap, [2, 1], at => at, (edit _inner, _) => 40)
  }

  40
}

// How a replay should end, going by its orders alone. None of them may arrive at tick 0.
fn first_failure(orders: [Order]) -> Outcome {
  var previous: Ticks = 0
  for order in orders {
    if order.arrival < previous { return :bad_time(:out_of_order(order.arrival, previous)) }
    match order.job {
      :allocate => previous = order.arrival
      :fill_the_heap => return :full
      :reject => return :rejected(order.arrival)
      :outlast_the_clock => return :bad_time(:past_last_tick)
      :replay_backwards => return :bad_time(:out_of_order(1, 2))
    }
  }

  :served(orders.size)
}

fn catch_any(orders: [Order]) -> Outcome {
  report = replay.run(tiny_heap, orders, order => order.arrival, do_job) catch e {
    return match e {
      TimeError(error) => :bad_time(error)
      OutOfMemory(_) => :full
      Rejected { arrival } => :rejected(arrival)
    }
  }

  :served(report.orders)
}

fn catch_time_error(orders: [Order]) -> TimeError? {
  _ = replay.run(tiny_heap, orders, order => order.arrival, do_job) catch TimeError(e) { return e }
  none
}

fn catch_out_of_order(orders: [Order]) -> TimeError? {
  _ = replay.run(
    tiny_heap,
    orders,
    order => order.arrival,
    do_job,
  ) catch :out_of_order(at, previous) {
    return TimeError.out_of_order(at, previous)
  }

  none
}

test "each catch gets any stream's first failure if it names it, and else passes it on" (
  seed: u32,
) {
  var rng = random.new(seed)
  orders = List.filled_by(rng.below(12), index => Order {
    arrival: 1_000 + index * 100 - rng.below(4) * rng.below(4) * 20,
    job: if rng.chance(0.85) { :allocate } else { Job.all[rng.below(Job.all.size)] },
  })

  expected = first_failure(orders)
  expect catch_any(orders) == expected
  match expected {
    :served(_) => expect catch_time_error(orders) is none and catch_out_of_order(orders) is none
    :bad_time(:past_last_tick) => {
      expect catch_time_error(orders) == TimeError.past_last_tick
      expect catch_out_of_order(orders) fails TimeError.past_last_tick
    }
    :bad_time(error) => {
      expect catch_time_error(orders) == error and catch_out_of_order(orders) == error
    }
    :full => {
      expect catch_time_error(orders) fails OutOfMemory {}
      expect catch_out_of_order(orders) fails OutOfMemory {}
    }
    :rejected(at) => {
      expect catch_time_error(orders) fails Rejected { arrival } and arrival == at
      expect catch_out_of_order(orders) fails Rejected { arrival } and arrival == at
    }
  }
}
