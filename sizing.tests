// The figures behind README.md's advice on choosing settings. They use only the public interface.

import random
import ./helpers { Order, replay_orders, replay_replacements }
import ./lull { Costs, Layout, Settings, Ticks }
import ./replay { Report }

// Bursts of 50 orders, 100 ticks apart. Each is followed by 3,000 ticks more, give or take
// `spread`.
fn replay_bursts(settings: Settings, orders: Size = 1_000_000, spread: Size = 0) -> Report {
  var rng = random.new(1), arrivals = List<Ticks>(), next = 0
  for order in 1..=orders {
    arrivals.push(next)
    next += 100
    if order % 50 == 0 { next += 3_000 + rng.between(-spread, spread) }
  }

  replay_replacements(settings, arrivals)
}

fn lowest_free(report: Report) -> Size { report.lowest_free?.free else panic("no orders") }

const slow_clearing = Settings { costs: Costs { clear: 50 } }

test "no order waits if clearing a page fits in a lull" {
  expect replay_bursts(Settings { costs: Costs { clear: 40 } }).waits.is_empty()
}

test "clearing that doesn't fit in a lull waits for the margin, and is dropped in the bursts" {
  report = replay_bursts(slow_clearing)
  expect report.waits.size == 369_398 and lowest_free(report) == 4_096
  expect report.tally(:clear).chores == 82_410 and report.tally(:clear).dropped == 67_519
  expect report.tally(:mark).dropped == 0 and report.tally(:sweep).dropped == 0
}

test "with a pace, it waits until the collector is behind instead" {
  report = replay_bursts(Settings { ..slow_clearing, pace: 8 })
  expect not report.waits.is_empty() and lowest_free(report) > 4_096
  expect report.tally(:clear).paced * 2 > report.tally(:clear).chores
  expect report.tally(:clear).dropped * 2 > report.tally(:clear).chores
}

test "marking or sweeping that doesn't fit in a lull waits for the margin too" {
  (work, costs) = each((lull.Work.mark, Costs { mark: 50 }), (lull.Work.sweep, Costs { sweep: 50 }))
  report = replay_bursts(Settings { costs })
  expect not report.waits.is_empty() and lowest_free(report) <= 4_096
  expect report.tally(work).dropped * 2 > report.tally(work).chores
}

test "shorter chores keep up only if those that fit in a lull do a burst's work" {
  (chore_units, waits, lowest) = each((32, 117_712, 4_096), (16, 0, 22_571), (8, 0, 61_391))
  report = replay_bursts(Settings { ..slow_clearing, chore_units })
  expect report.waits.size == waits and lowest_free(report) == lowest
}

test "a small shortfall in each lull makes orders wait in a longer stream" {
  (chore_units, waits, lowest) = each((16, 4_951, 4_096), (8, 0, 61_391))
  report = replay_bursts(Settings { ..slow_clearing, chore_units }, orders: 2_000_000)
  expect report.waits.size == waits and lowest_free(report) == lowest
}

test "shorter chores make more orders wait when the lulls vary" {
  (chore_units, waits) = each((64, 1_699), (8, 21_981))
  settings = Settings { costs: Costs { clear: 40 }, chore_units }
  expect replay_bursts(settings, spread: 500).waits.size == waits
}

test "chores that are too short let a burst use up the reserve" {
  (chore_units, lowest, most_forced) = each((64, 1_570, 384), (8, 0, 83_710))
  orders = List.filled_by(200_000, i => Order {
    arrival: i * 40,
    made: 1,
    kept: if i < 30_000 { 1 } else { 0 },
    service: 40,
  })

  report = replay_orders(Settings { chore_units }, orders)
  expect lowest_free(report) == lowest
  expect report.waits.map(wait => wait.receipt.forced).max() == most_forced
}

// The first order makes a queue of `length` objects. Each of `orders` more, a million ticks apart,
// adds one and drops one. Root 0 is the queue's front, and root 1 its back.
fn replay_queue(settings: Settings, length: Size, orders: Size) -> Report {
  arrivals = List.filled_by(orders + 1, i => i * 1_000_000)
  replay.run(
    settings,
    arrivals,
    arrival => arrival,
    (edit heap, arrival) => {
      for _ in 0..if arrival == 0 { length } else { 1 } {
        object = heap.allocate()
        if heap.root(1) is some(back) {
          heap.set_link(back, 0, object)
        } else {
          heap.set_root(0, object)
        }

        heap.set_root(1, object)
      }

      if arrival > 0 and heap.root(0) is some(front) { heap.set_root(0, heap.link(front, 0)) }
      40
    },
  )
}

// How many cycles a replay ran, as README.md says to count them.
fn cycles(settings: Settings, report: Report) -> Int {
  sweeping = report.tally(:sweep)
  (sweeping.optional_ticks + sweeping.forced_ticks) / (settings.layout.pages * settings.costs.sweep)
}

test "a collector that a cycle leaves within the margin, or behind, runs one in every gap" {
  (length, pace) = each((61_440, 0), (61_500, 0), (30_200, 1), (32_000, 1), (40_613, 2))
  settings = Settings { pace }
  report = replay_queue(settings, length, orders: 100)
  expect cycles(settings, report) == 100 and report.waits.is_empty()
}

test "cycles come more often as that point gets nearer" {
  (length, pace, expected) = each((32_000, 2, 49), (61_000, 0, 455))
  settings = Settings { pace }
  expect cycles(settings, replay_queue(settings, length, orders: 200_000)) == expected
}

// The most objects in use that meet both of README.md's conditions.
fn most_in_use(settings: Settings) -> Int {
  layout = settings.layout
  var in_use = 0
  loop {
    peak = in_use + 1 + settings.collect_after
    room = layout.pages * 64 - peak - settings.reserve - settings.margin
    if room < 0
        or (settings.pace > 0 and settings.pace * room <= peak + layout.pages + layout.roots) {
      return in_use
    }

    in_use += 1
  }
}

test "README.md's limits for the default settings follow from its conditions" {
  expect [0, 1, 2].map(pace => most_in_use(Settings { pace })) == [57_344, 26_103, 36_517]
}

test "a heap that's sized as README.md says runs no more cycles than `collect_after` asks for" (
  seed: u32,
) {
  var rng = random.new(seed)
  settings = Settings {
    layout: Layout { pages: rng.between(12, 30), roots: u32(rng.between(2, 40)) },
    reserve: rng.below(64),
    margin: rng.below(64),
    collect_after: rng.between(1, 100),
    pace: rng.below(5),
  }

  // The first order calls for a cycle, and so does each `collect_after` of those after it.
  report = replay_queue(settings, most_in_use(settings), orders: 300)
  expect cycles(settings, report) == 1 + 299 / settings.collect_after
}
