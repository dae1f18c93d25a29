// A report's percentiles of delay.

import ./helpers { pacing, replay_garbage, replay_replacements, serve }
import ./lull { Collector, Settings, Ticks }
import ./random_helpers { any_replay }
import ./replay { Report }

test "a percentile counts the orders that weren't delayed" {
  var collector = Collector.new(pacing), report = Report.new()
  for (arrival, made) in [(0, 60), (10, 3)] {
    receipt = serve(edit collector, arrival, made)
    report.add(receipt, collector.chores)
  }

  expect report.delay_percentile(1) == 0 and report.delay_percentile(500_000) == 0
  expect report.delay_percentile(500_001) == 196 and report.delay_percentile(1_000_000) == 196
}

test "every percentile of an empty stream is 0" {
  expect replay_garbage([]).delay_percentile(each(1, 500_000, 1_000_000)) == 0
}

test "two waits in README.md's 20,000 orders show only above 999,900 parts per million" {
  arrivals: List<Ticks> = List.filled_by(20_000, i => i * 100 + i / 50 * 3_000 - i / 500 * 2_700)
  report = replay_replacements(Settings {}, arrivals)
  expect report.waits.map(wait => wait.receipt.delay()) == [12, 12]
  expect report.delay_percentile(999_900) == 0 and report.delay_percentile(999_901) == 12
}

test "any stream's percentiles are its delays in order" (seed: u32) {
  (report, observed) = any_replay(seed)

  // There are 100 orders, so each is 10,000 parts per million.
  for rank, delay in observed.delays.sorted() {
    expect report.delay_percentile(rank * 10_000 + 1) == delay
    expect report.delay_percentile((rank + 1) * 10_000) == delay
  }
}
