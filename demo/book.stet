// A small matching engine whose book is on the collector's heap. Each price has a root, which leads
// to a level, which has a queue of resting orders.

import lull { Collector, Layout, Ref, Ticks }

pub const prices = 64

// A level with more orders than this drops its oldest, as if it had been canceled.
const depth = 200

pub const layout = Layout { pages: 1024, links: 2, words: 1, roots: prices }

// A level links to the two ends of its queue, and its word is the queue's length.
const oldest = 0
const newest = 1
const count = 0

// A resting order links to the one behind it in the queue. A trade links to nothing.
const next = 0

// The word of a resting order is the shares that it has left, and that of a trade is those traded.
const shares = 0

pub type Price = Int where 0 <= it < prices
pub type Side = buy | sell
pub data Order { arrival: Ticks, side: Side, price: Price, shares: Int }

// Levels below `boundary` hold bids, and the others hold offers.
pub type Book { boundary: Int = prices / 2, pub readonly traded: Int = 0 }

pub fn Book.new() -> Book { Book {} }

// Matches an order, rests what's left of it, and returns the ticks that took.
pub fn Book.serve(edit self, edit heap: Collector, order: Order) -> Ticks {
  incoming = heap.allocate()
  var left = order.shares, trades = 0
  while left > 0 and @best_opposite(order) is some(price) {
    level = heap.root(price) else {
      @boundary = if order.side is :buy { price + 1 } else { price }
      continue
    }

    resting = heap.link(level, oldest) else panic("a level is never empty")
    size = min(left, heap.word(resting, shares))
    trade = heap.allocate()  // It's reported at once, and is garbage from then on.
    heap.set_word(trade, shares, size)
    heap.set_word(resting, shares, heap.word(resting, shares) - size)
    if heap.word(resting, shares) == 0 { remove_oldest(edit heap, price, level) }
    left -= size
    trades += 1
    @traded += size
  }

  heap.set_word(incoming, shares, left)
  if left > 0 { rest(edit heap, order.price, incoming) }
  40 + 15 * trades
}

// The nearest price on the other side, if the order's limit reaches it.
fn Book.best_opposite(self, order: Order) -> Int? {
  match order.side {
    :buy => if @boundary <= order.price { @boundary } else { none }
    :sell => if @boundary > order.price { @boundary - 1 } else { none }
  }
}

fn rest(edit heap: Collector, price: Int, order: Ref) {
  level = heap.root(price) else heap.allocate()
  heap.set_root(price, level)
  if heap.link(level, newest) is some(last) {
    heap.set_link(last, next, order)
  } else {
    heap.set_link(level, oldest, order)
  }

  heap.set_link(level, newest, order)
  heap.set_word(level, count, heap.word(level, count) + 1)
  if heap.word(level, count) > depth { remove_oldest(edit heap, price, level) }
}

fn remove_oldest(edit heap: Collector, price: Int, level: Ref) {
  first = heap.link(level, oldest) else panic("a level is never empty")
  heap.set_link(level, oldest, heap.link(first, next))
  heap.set_word(level, count, heap.word(level, count) - 1)
  if heap.word(level, count) == 0 { heap.set_root(price, none) }
}
