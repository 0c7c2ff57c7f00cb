// One card's purchases, and their sliding totals.
//
// A purchase is entered as it arrives, before anything is known about it, and stays unless it's
// declined. While it's in progress it may or may not go through, so a total is a range.
import unicode
import ./measures { Total }
import ./money { Amount }
import ./purchases { Purchase }
import ./ranges { Range }

pub data Entry {
  number: Int,  // Purchases are numbered in the order that they arrive.
  at: Moment,
  amount: Amount,
  town: Text,
  is_in_progress: Bool,
}

pub type History { pub readonly entries: List<Entry> = [] }
  claim every i in 0..@entries.size {
    every j in 0..i { @entries[j].at <= @entries[i].at }
  }

// The purchase whose totals are wanted, and how far around it they reach.
pub data Window { number: Int, at: Moment, length: Duration }

// A window reaches forward in time too. Otherwise two purchases that arrived out of order would
// each miss the other.
pub spec fn may_count(entry: Entry, window: Window) -> Bool {
  entry.number <= window.number and window.at - window.length < entry.at < window.at + window.length
}

pub spec fn must_count(entry: Entry, window: Window) -> Bool {
  may_count(entry, window) and (entry.number == window.number or not entry.is_in_progress)
}

pub fn History.new() -> History { History {} }

pub fn History.add(edit self, number: Int, purchase: Purchase) {
  Purchase { at, amount, town, .. } = purchase
  entry = Entry { number, at, amount, town: unicode.name_key(town), is_in_progress: true }
  @entries.insert(@entries.partition_point(other => other.at <= at), entry)
}

// Records how a purchase ended.
pub fn History.settle(edit self, number: Int, at: Moment, went_through: Bool) {
  start = @entries.partition_point(entry => entry.at < at)
  offset = @entries[start..].find_where(entry => entry.number == number)
    else panic("a purchase is added before it's settled")
  if went_through {
    @entries[start + offset].is_in_progress = false
  } else {
    @entries.remove(start + offset)
  }
}

// The total is at its lowest if all the earlier purchases that are still in progress are declined,
// and at its highest if they all go through.
pub fn History.total(self, total: Total, window: Window) -> Range {
  start = @entries.partition_point(entry => entry.at <= window.at - window.length)
  size = @entries[start..].partition_point(entry => entry.at < window.at + window.length)
  nearby = @entries[start..start + size]
  Range {
    low: add_up(total, nearby, entry => is_certain(entry, window.number)),
    high: add_up(total, nearby, entry => entry.number <= window.number),
  }
}

fn is_certain(entry: Entry, number: Int) -> Bool {
  entry.number == number or (entry.number < number and not entry.is_in_progress)
}

fn add_up(total: Total, entries: [Entry], counts: fn(Entry) -> Bool) -> Int {
  match total {
    :spend => entries.sum(entry => if counts(entry) { entry.amount.units } else { 0 })
    :purchases => entries.count(counts)
    :towns => {
      var towns = Set<Text>()
      for entry in entries {
        if counts(entry) { towns.add(entry.town) }
      }

      towns.size
    }
  }
}
