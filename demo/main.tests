test "predicting gaps delays far fewer orders than using them all" {
  orders = market.orders(30_000, 1)
  settings = Settings { layout: book.layout }
  predicted = trade(settings, orders)
  expect predicted.tally(:clear).chores > 0
  expect predicted.waits.size * 10
    < trade(Settings { ..settings, confidence: 0 }, orders).waits.size
}
