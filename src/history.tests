import random
import ./samples { noon, purchase }
import ./money { Amount }

// Returns the hour's total for the last of these purchases, while they're all in progress.
fn last_total(total: Total, purchases: [Purchase]) -> Range {
  var history = History.new()
  for number, each_one in purchases { history.add(number, each_one) }
  last = purchases.size - 1
  history.total(total, Sliding { number: last, at: purchases[last].at, length: 1h })
}

test "a purchase in progress widens a total until it's settled" {
  var history = History.new()
  for number, amount in [Amount.units(100), 20.00, 300.00] {
    history.add(number, purchase("p", amount))
  }

  sliding = Sliding { number: 2, at: noon, length: 1h }
  expect history.total(:spend, sliding) == Range { low: 30000, high: 32100 }
  expect history.total(:purchases, sliding) == Range { low: 1, high: 3 }

  history.settle(1, went_through: true)
  expect history.total(:spend, sliding) == Range { low: 32000, high: 32100 }
  history.settle(0, went_through: false)
  expect history.total(:spend, sliding) == Range.exactly(32000)
}

test "a purchase doesn't count those that arrived after it" {
  var history = History.new()
  history.add(0, purchase("a", 1))
  history.add(1, purchase("b", 20, after: -1m))
  history.settle(1, went_through: true)
  expect history.total(:spend, Sliding { number: 0, at: noon, length: 1h }) == Range.exactly(100)
}

test "a window stops just short of its length, on both sides" {
  side = each(1, -1)
  expect last_total(:purchases, [purchase("a", 1, (1h - 1us) * side), purchase("b", 1)]).high == 2
  expect last_total(:purchases, [purchase("a", 1, 1h * side), purchase("b", 1)]).high == 1
}

type Tick = Int where 0 <= it <= 12

test "a total is that of the busiest window, to the microsecond" (
  earlier: List<(Tick, Tick, Bool)>,
  at: Tick,
  reach: Tick,
  total: Total,
) {
  var history = History.new(), all = List<Purchase>(), sure = List<Purchase>()
  for number, (tick, cents, is_settled) in earlier + [(at, 1, false)] {
    next = purchase("p", Amount.units(cents), 1us * tick, town: "town {cents}")
    history.tidy()
    history.add(number, next)
    all.push(next)
    if is_settled { history.settle(number, went_through: true) }
    if is_settled or number == earlier.size { sure.push(next) }
  }

  sliding = Sliding { number: earlier.size, at: noon + 1us * at, length: 1us * (reach + 1) }
  expect history.total(total, sliding)
    == Range { low: busiest(total, sure, sliding), high: busiest(total, all, sliding) }
}

// A history, and the purchase in it that's being looked at. `all` has the purchases that may count
// for that one, and `sure` those that have to.
data Drawn { history: History, sliding: Sliding, all: List<Purchase>, sure: List<Purchase> }

// Many purchases are settled, and then a few may be in progress. Their times are in no order.
fn draw_history(seed: u32, most_archived: Int, most_towns: Int, most_later: Int) -> Drawn {
  var rng = random.new(seed), history = History.new()
  var all = List<Purchase>(), sure = List<Purchase>()
  archived = rng.below(most_archived)
  last = archived + rng.below(8)
  (ticks, towns) = (rng.between(1, 60), rng.between(1, most_towns))

  // Those that arrive after the last one don't count.
  for number in 0..=last + rng.between(0, most_later) {
    amount = Amount.units(rng.below(100))
    next = purchase("p", amount, 1us * rng.below(ticks), town: "town {rng.below(towns)}")
    history.tidy()
    history.add(number, next)
    is_settled = number < archived or (number != last and rng.chance(0.5))
    if is_settled { history.settle(number, went_through: true) }
    if number <= last { all.push(next) }
    if (is_settled and number < last) or number == last { sure.push(next) }
  }

  sliding = Sliding { number: last, at: all[last].at, length: 1us * rng.between(1, 30) }
  Drawn { history, sliding, all, sure }
}

test "so it is for a late purchase, with many in the archive and a few in progress" (
  seed: u32,
  total: Total,
) {
  Drawn { history, sliding, all, sure } =
    draw_history(seed, most_archived: 150, most_towns: 60, most_later: 0)
  expect history.total(total, sliding)
    == Range { low: busiest(total, sure, sliding), high: busiest(total, all, sliding) }
}

test "the tallies are those of real windows, and cover all the others" (seed: u32) {
  Drawn { history, sliding, all, sure } =
    draw_history(seed, most_archived: 80, most_towns: 20, most_later: 2)
  plain = List.filled_by(sliding.length.micros(), back => {
    window = sliding.window(sliding.at - 1us * back)
    Tally { least: totals_in(window, sure), most: totals_in(window, all) }
  })

  in_reach = all.count(other => sliding.reaches(other.at))
  has_all = plain.any(tally => tally.most.purchases == in_reach)
  found = history.tallies(sliding) else {
    expect has_all
    return
  }

  expect not has_all and found.all(tally => plain.has(tally))
  expect plain.all(tally => found.any(other => other.covers(tally)))
}

fn totals_in(window: Window, purchases: [Purchase]) -> Totals {
  held = purchases.filter(other => window.from <= other.at < window.from + window.length)
  Totals {
    spend: held.sum(other => other.amount.units),
    purchases: held.size,
    towns: Set.of(held.map(other => other.town)).size,
  }
}

fn busiest(total: Total, purchases: [Purchase], sliding: Sliding) -> Int {
  var highest = 0
  for back in 0..sliding.length.micros() {
    from = sliding.at - 1us * back
    held = purchases.filter(other => from <= other.at < from + sliding.length)
    highest = max(highest, match total {
      :spend => held.sum(other => other.amount.units)
      :purchases => held.size
      :towns => Set.of(held.map(other => other.town)).size
    })
  }

  highest
}

test "the archive catches up after a purchase that was stuck" {
  var history = History.new()
  for number in 0..200 {
    history.tidy()
    history.add(number, purchase("p", 1))
    if number > 0 { history.settle(number, went_through: true) }
    if number == 99 { history.settle(0, went_through: true) }
  }

  expect history.recent.size == 1 and history.archive.entries.size == 199
}

test "a date far in the future hides nothing" {
  purchases = [purchase("a", 1), purchase("b", 20, after: 24h * 100_000), purchase("c", 300)]
  expect last_total(:spend, purchases).high == 30100
}

test "a town counts once, however it's spelled" {
  purchases = ["Ashby", "Brill", " ASHBY "].map(town => purchase("p", 1, town: town))
  expect last_total(:towns, purchases) == Range { low: 1, high: 2 }
}

test "a window can be longer than all of time" {
  var history = History.new()
  history.add(0, purchase("a", 1))
  length = Duration.from_ms(Int.max_value())
  total = each(Total.purchases, Total.towns)
  expect history.total(total, Sliding { number: 0, at: noon, length }) == Range.exactly(1)
}
