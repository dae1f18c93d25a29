// A caller catches a replay's failure at the call. import.sh runs these again from another package.

import lull { Layout, Settings, Ticks, TimeError }
import lull/replay

const last_tick = (1 << 62) - 1
const one_page = Settings { layout: Layout { pages: 1 }, reserve: 4 }

// A handler's own failure.
data Rejected { arrival: Ticks }

test "a catch of the out-of-order case gets both arrivals" {
  _ = replay.run(
    Settings {},
    [0, 100, 50],
    at => at,
    (edit heap, _) => {
      _ = heap.allocate()
      40
    },
  ) catch :out_of_order(arrival, previous) {
    expect arrival == 50 and previous == 100
    return
  }

  panic("nothing was caught")
}

test "a TimeError is caught when the handler never allocates" {
  _ = replay.run(Settings {}, [0, 100, 50], at => at, (edit _heap, _) => 40) catch TimeError(e) {
    expect "{e}" == "an order at tick 50 follows one at 100"
    return
  }

  panic("nothing was caught")
}

test "an order at the last tick is caught" {
  _ = replay.run(
    Settings {},
    [0, last_tick],
    at => at,
    (edit heap, _) => {
      _ = heap.allocate()
      40
    },
  ) catch TimeError(e) {
    expect "{e}" == "an order would finish after tick 4611686018427387903"
    return
  }

  panic("nothing was caught")
}

test "a catch of any failure gets a full heap" {
  _ = replay.run(
    one_page,
    [0],
    at => at,
    (edit heap, _) => {
      for _ in 0..65 { _ = heap.allocate() }
      40
    },
  ) catch e {
    expect "{e}" == "the heap is full of objects that are in use"
    return
  }

  panic("nothing was caught")
}

test "a catch of any failure gets the handler's own, and isn't entered if there's none" {
  rejects = each(true, false)
  report = replay.run(
    Settings {},
    [0, 100, 200],
    at => at,
    (edit heap, arrival) => {
      _ = heap.allocate()
      if rejects and arrival == 100 { fail Rejected { arrival } }
      40
    },
  ) catch e {
    expect rejects and e is Rejected { arrival: 100 }
    return
  }

  expect not rejects and report.orders == 3
}
