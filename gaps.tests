import ./plain_schedule { is_likely_to_fit }
import ./ticks { Ticks, last_tick }

fn having_seen(lengths: [Ticks], window: Window = 100) -> Gaps {
  var gaps = Gaps.new(window)
  for length in lengths { gaps.record(length) }
  gaps
}

test "a chore waits until the gap has outlasted those inside a burst" {
  gaps = having_seen([5, 9, 7, 1000, 6, 8, 5, 1200])
  expect gaps.first_fit(0, 100, 90) == 9
  expect gaps.first_fit(900, 100, 90) == 900

  // This is too near the end of the shorter lull, but if that passes, it's the longer one.
  expect gaps.first_fit(901, 100, 90) == 1000
}

test "with no gap to go by, a chore waits for as long as it would take" {
  expect having_seen([]).first_fit(0, 40, 90) == 40
  expect having_seen([10, 30]).first_fit(0, 40, 90) == 70
}

test "old gaps are forgotten" {
  expect having_seen([1000, 1000, 5], window: 2).first_fit(0, 100, 50) == 0
  expect having_seen([1000, 1000, 5, 5], window: 2).first_fit(0, 100, 50) == 105
}

test "the longest times don't overflow" {
  expect having_seen([last_tick]).first_fit(last_tick, last_tick, 100) == 2 * last_tick
}

type Short = Int where 1 <= it <= 40

test "it picks the first tick at which the rule holds" (
  history: List<Short>,
  window: Short,
  quiet: Short,
  length: Short,
  confidence: Percent,
) {
  var gaps = Gaps.new(window), seen = List<Int>()
  for gap in history {
    gaps.record(gap)
    seen.push(gap)

    var first: Int = quiet - 1
    while not is_likely_to_fit(seen.last_items(window), first, length, confidence) { first += 1 }
    expect gaps.first_fit(quiet - 1, length, confidence) == first
  }
}
