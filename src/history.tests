import ./samples { noon, purchase }
import ./money { Amount }

// Returns the hour's total for the last of these purchases, while they're all in progress.
fn last_total(total: Total, purchases: [Purchase]) -> Range {
  var history = History.new()
  for number, each_one in purchases { history.add(number, each_one) }
  last = purchases.size - 1
  history.total(total, Window { number: last, at: purchases[last].at, length: 1h })
}

test "a purchase in progress widens a total until it's settled" {
  var history = History.new()
  for number, amount in [Amount.units(100), 20.00, 300.00] {
    history.add(number, purchase("p", amount))
  }

  window = Window { number: 2, at: noon, length: 1h }
  expect history.total(:spend, window) == Range { low: 30000, high: 32100 }
  expect history.total(:purchases, window) == Range { low: 1, high: 3 }

  history.settle(1, went_through: true)
  expect history.total(:spend, window) == Range { low: 32000, high: 32100 }
  history.settle(0, went_through: false)
  expect history.total(:spend, window) == Range.exactly(32000)
}

test "a purchase doesn't count those that arrived after it" {
  var history = History.new()
  history.add(0, purchase("a", 1))
  history.add(1, purchase("b", 20, after: -1m))
  history.settle(1, went_through: true)
  expect history.total(:spend, Window { number: 0, at: noon, length: 1h }) == Range.exactly(100)
}

test "a window stops just short of its length, on both sides" {
  side = each(1, -1)
  expect last_total(:purchases, [purchase("a", 1, (1h - 1us) * side), purchase("b", 1)]).high == 2
  expect last_total(:purchases, [purchase("a", 1, 1h * side), purchase("b", 1)]).high == 1
}

test "a date far in the future hides nothing" {
  purchases = [purchase("a", 1), purchase("b", 20, after: 24h * 100_000), purchase("c", 300)]
  expect last_total(:spend, purchases).high == 30100
}

test "a town counts once, however it's spelled" {
  purchases = ["Ashby", "Brill", " ASHBY "].map(town => purchase("p", 1, town: town))
  expect last_total(:towns, purchases) == Range { low: 1, high: 2 }
}

test "a window can be longer than all of time" {
  var history = History.new()
  history.add(0, purchase("a", 1))
  length = Duration.from_ms(Int.max_value())
  expect history.total(:purchases, Window { number: 0, at: noon, length }) == Range.exactly(1)
}
