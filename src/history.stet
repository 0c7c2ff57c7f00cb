// One card's purchases, and their sliding totals.
//
// A purchase is entered as it arrives, before anything is known about it, and stays unless it's
// declined. While it's in progress it may or may not go through, so a total is a range.
import unicode
import ./measures { Total }
import ./money { Amount }
import ./purchases { Purchase }
import ./ranges { Range }

pub data Entry {
  number: Int,  // Purchases are numbered in the order that they arrive.
  at: Moment,
  amount: Amount,
  town: Text,
  is_in_progress: Bool,
}

pub type History { pub readonly entries: List<Entry> = [] }
  claim every i in 0..@entries.size {
    every j in 0..i { @entries[j].at <= @entries[i].at }
  }

// The purchase whose totals are wanted, and how far around it they reach.
pub data Window { number: Int, at: Moment, length: Duration }

// A window reaches forward in time too. Otherwise two purchases that arrived out of order would
// each miss the other.
pub spec fn may_count(entry: Entry, window: Window) -> Bool {
  entry.number <= window.number
    and window.at - entry.at < window.length
    and entry.at - window.at < window.length
}

pub spec fn must_count(entry: Entry, window: Window) -> Bool {
  may_count(entry, window) and (entry.number == window.number or not entry.is_in_progress)
}

spec fn is_in_stretch(entry: Entry, from: Moment, window: Window) -> Bool {
  entry.number <= window.number and from <= entry.at and entry.at - from < window.length
}

pub fn History.new() -> History { History {} }

pub fn History.add(edit self, number: Int, purchase: Purchase) {
  // The purchase counts from now on, and no other is lost.
  claim @entries.size == (old @entries).size + 1
  claim every entry in old @entries { @entries.has(entry) }
  claim any entry in @entries {
    entry.number == number and entry.at == purchase.at and entry.amount == purchase.amount
  }

  Purchase { at, amount, town, .. } = purchase
  entry = Entry { number, at, amount, town: unicode.name_key(town), is_in_progress: true }
  @entries.insert(@entries.partition_point(other => other.at <= at), entry)
}

// Records how a purchase ended.
pub fn History.settle(edit self, number: Int, at: Moment, went_through: Bool) {
  // Only a decline takes a purchase out of the totals, and it takes out no other.
  claim @entries.size == (old @entries).size - if went_through { 0 } else { 1 }
  claim every entry in old @entries { entry.number == number or @entries.has(entry) }

  start = @entries.partition_point(entry => entry.at < at)
  offset = @entries[start..].find_where(entry => entry.number == number)
    else panic("a purchase is added before it's settled")
  if went_through {
    @entries[start + offset].is_in_progress = false
  } else {
    @entries.remove(start + offset)
  }
}

// The total is at its lowest if all the earlier purchases that are still in progress are declined,
// and at its highest if they all go through.
pub fn History.total(self, total: Total, window: Window) -> Range {
  claim if total is :spend {
    result.low
        == @entries.sum(entry => if must_count(entry, window) { entry.amount.units } else { 0 })
      and result.high
        == @entries.sum(entry => if may_count(entry, window) { entry.amount.units } else { 0 })
  }

  claim if total is :purchases {
    result.low == @entries.count(entry => must_count(entry, window))
      and result.high == @entries.count(entry => may_count(entry, window))
  }

  // Nothing slips under a limit: take any stretch of time that has this purchase in it, and all
  // that has arrived for that stretch, whether it's in progress or not.
  claim every from: Moment {
    if total is :spend and from <= window.at and window.at - from < window.length {
      result.high >= @entries.sum(entry => if is_in_stretch(entry, from, window) {
        entry.amount.units
      } else {
        0
      })
    }
  }

  claim every from: Moment {
    if total is :purchases and from <= window.at and window.at - from < window.length {
      result.high >= @entries.count(entry => is_in_stretch(entry, from, window))
    }
  }

  start = @entries.partition_point(entry => window.at - entry.at >= window.length)
  size = @entries[start..].partition_point(entry => entry.at - window.at < window.length)
  nearby = @entries[start..start + size]
  Range {
    low: add_up(total, nearby, entry => is_certain(entry, window.number)),
    high: add_up(total, nearby, entry => entry.number <= window.number),
  }
}

fn is_certain(entry: Entry, number: Int) -> Bool {
  entry.number == number or (entry.number < number and not entry.is_in_progress)
}

fn add_up(total: Total, entries: [Entry], counts: fn(Entry) -> Bool) -> Int {
  match total {
    :spend => entries.sum(entry => if counts(entry) { entry.amount.units } else { 0 })
    :purchases => entries.count(counts)
    :towns => {
      var towns = Set<Text>()
      for entry in entries {
        if counts(entry) { towns.add(entry.town) }
      }

      towns.size
    }
  }
}
