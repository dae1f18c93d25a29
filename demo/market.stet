// Makes up a bursty stream of orders.

import random
import ./book { Order, Side, prices }

pub fn orders(count: Size, seed: Int) -> List<Order> {
  var rng = random.new(seed), stream = List<Order>(), arrival = 0, left_in_burst = 0
  for _ in 0..count {
    if left_in_burst == 0 {
      arrival += rng.between(5_000, 60_000)

      // Now and then a burst is long enough to use up the heap.
      left_in_burst = if rng.below(5000) == 0 { 60_000 } else { rng.between(10, 120) }
    }

    left_in_burst -= 1
    arrival += rng.between(20, 160)

    // Most orders rest on their own side of the middle, and about one in six crosses it.
    side: Side = if rng.chance(0.5) { :buy } else { :sell }
    reach = rng.between(-prices / 2, 5)
    price = if side is :buy { prices / 2 + reach } else { prices / 2 - 1 - reach }
    stream.push(Order { arrival, side, price, shares: rng.between(1, 100) })
  }

  stream
}
