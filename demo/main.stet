// Replays one made-up trading session under four policies, and shows who waited for the collector.

import cli
import lull { Settings, Work }
import lull/replay { Report }
import ./book { Book, Order }
import ./market

// Replays a bursty order stream through a matching engine.
data Options {
  orders: Size = 500_000,  // how many orders to make up
  seed: Int = 1,           // which stream to make up
}

Options is cli.Cli

fn trade(settings: Settings, orders: [Order]) -> Report {
  var engine = Book.new()
  replay.run(
    settings,
    orders,
    order => order.arrival,
    (edit heap, order) => { engine.serve(edit heap, order) },
  )
}

fn print_row(name: Str, cells: [Text]) {
  Console.print(name.pad_end(16) + cells.map(cell => cell.pad_start(16)).join(""))
}

fn print_numbers(name: Str, numbers: [Int]) { print_row(name, numbers.map(n => n.with_commas())) }

fn print_delays(policy: Str, report: Report) {
  print_row(policy, [
    report.waits.size.with_commas(),
    report.longest_delay().with_commas(),
    "{report.total_delay()}".with_commas(),
    report.delay_percentile(999_000).with_commas(),
    report.lowest_free.map(lowest => lowest.free.with_commas()) else "none",
  ])
}

fn print_chores(report: Report) {
  print_row("Predicted gaps", ["chores", "dropped", "optional ticks", "forced ticks"])
  for work in Work.all {
    tally = report.tally(work)
    print_numbers(work.name, [
      tally.chores,
      tally.dropped,
      tally.optional_ticks,
      tally.forced_ticks,
    ])
  }
}

fn print_longest_waits(report: Report) {
  print_row("Longest waits", ["delay", "chore yielding", "forced chores", "earlier orders"])
  for wait in report.waits.sorted_by(wait => -wait.receipt.delay()).first_items(5) {
    receipt = wait.receipt
    parts = [receipt.delay(), receipt.overrun, receipt.forced, receipt.inherited]
    print_numbers("order {wait.order}", parts)
  }
}

fn main() -> u8 {
  options = cli.read<Options>("demo") catch e { return cli.report(e) }
  orders = market.orders(options.orders, options.seed)
  settings = Settings { layout: book.layout }
  predicted = trade(settings, orders)

  // With no margin, no pace and a count of allocations that's never reached, nothing makes a cycle
  // due until free memory is down to the reserve.
  never_due = Settings { ..settings, margin: 0, collect_after: 1 << 56 }

  Console.print("{orders.size.with_commas()} orders. Times are in ticks.\n")
  print_row("Collecting", [
    "orders delayed", "longest delay", "total delay", "99.9% within", "lowest free",
  ])
  print_delays("at the reserve", trade(never_due, orders))
  print_delays("in every gap", trade(Settings { ..settings, confidence: 0 }, orders))
  print_delays("predicted gaps", predicted)
  print_delays("paced", trade(Settings { ..settings, pace: 8 }, orders))
  Console.print("")
  print_chores(predicted)
  Console.print("")
  print_longest_waits(predicted)
  0
}
