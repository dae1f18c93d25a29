import lull { Settings }
import lull/replay
import ./market

// The same matching, on ordinary lists. Returns how many shares were traded.
fn plain_traded(orders: [Order]) -> Int {
  var levels = List.filled(prices, List<Order>()), traded = 0
  for order in orders {
    var left = order.shares
    for step in 0..prices {
      price = if order.side is :buy { step } else { prices - 1 - step }
      edit level = levels[price]
      while left > 0 and not level.is_empty() and level[0].side != order.side {
        size = min(left, level[0].shares)
        level[0].shares -= size
        if level[0].shares == 0 { level.remove(0) }
        left -= size
        traded += size
      }

      if price == order.price { break }
    }

    if left > 0 { levels[order.price].push(Order { ..order, shares: left }) }
    if levels[order.price].size > depth { levels[order.price].remove(0) }
  }

  traded
}

test "a book on a crowded heap trades as one on ordinary lists does" {
  orders = market.orders(20_000, 7)
  var book = Book.new()
  settings = Settings { layout: Layout { ..layout, pages: 180 }, reserve: 600, margin: 50 }
  report = replay.run(
    settings,
    orders,
    order => order.arrival,
    (edit heap, order) => { book.serve(edit heap, order) },
  )

  expect book.traded == plain_traded(orders) and book.traded > 0
  expect report.tally(:mark).dropped > 0 and report.tally(:mark).forced_ticks > 0
}
