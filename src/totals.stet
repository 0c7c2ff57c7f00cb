// The three totals of a card's purchases, and what each means in the claims about its history.
import ./archive { Entry }
import ./measures { Total }

pub data Totals { spend: Int = 0, purchases: Int = 0, towns: Int = 0 }

pub fn Totals.of(self, total: Total) -> Int {
  match total {
    :spend => @spend
    :purchases => @purchases
    :towns => @towns
  }
}

pub fn Totals.plus(self, other: Totals) -> Totals {
  Totals {
    spend: @spend + other.spend,
    purchases: @purchases + other.purchases,
    towns: @towns + other.towns,
  }
}

pub fn Totals.minus(self, other: Totals) -> Totals {
  Totals {
    spend: @spend - other.spend,
    purchases: @purchases - other.purchases,
    towns: @towns - other.towns,
  }
}

pub fn Totals.covers(self, other: Totals) -> Bool {
  @spend >= other.spend and @purchases >= other.purchases and @towns >= other.towns
}

// The total of the entries that count.
pub spec fn total_of(total: Total, entries: [Entry], counts: fn(Entry) -> Bool) -> Int {
  match total {
    :spend => entries.sum(entry => if counts(entry) { entry.amount.units } else { 0 })
    :purchases => entries.count(counts)
    :towns => towns_of(entries, counts).size()
  }
}

pub spec fn towns_of(entries: [Entry], counts: fn(Entry) -> Bool) -> SpecSet<Text> {
  opaque

  claim every town: Text {
    result.has(town) == any entry in entries { counts(entry) and entry.town == town }
  }

  SpecSet.of(entries.filter(counts).map(entry => entry.town))
}

// Counting more of the same entries never lowers a total.
pub proof fn counting_more(
  total: Total,
  entries: [Entry],
  fewer: fn(Entry) -> Bool,
  more: fn(Entry) -> Bool,
) {
  require every entry in entries {
    if fewer(entry) { more(entry) }
  }

  claim total_of(total, entries, fewer) <= total_of(total, entries, more)
}

pub proof fn reordering(total: Total, before: [Entry], after: [Entry], counts: fn(Entry) -> Bool) {
  require is_permutation(after, before)
  claim total_of(total, after, counts) == total_of(total, before, counts)

  prove towns_of(after, counts).same_as(towns_of(before, counts))
}

pub proof fn removing(total: Total, entries: [Entry], at: Int, counts: fn(Entry) -> Bool) {
  require 0 <= at < entries.size
  claim total_of(total, entries.without(at), counts) <= total_of(total, entries, counts)
  claim counts(entries[at])
    or total_of(total, entries.without(at), counts) == total_of(total, entries, counts)

  prove counts(entries[at])
    or towns_of(entries, counts).same_as(towns_of(entries.without(at), counts))
}

// An entry's part in a total depends only on its amount, its town and whether it counts.
pub proof fn replacing(
  total: Total,
  entries: [Entry],
  at: Int,
  entry: Entry,
  counts: fn(Entry) -> Bool,
) {
  require 0 <= at < entries.size, entry.amount == entries[at].amount, entry.town == entries[at].town
  claim if counts(entry) or not counts(entries[at]) {
    total_of(total, entries.with_item_at(at, entry), counts) >= total_of(total, entries, counts)
  }

  claim if counts(entries[at]) or not counts(entry) {
    total_of(total, entries.with_item_at(at, entry), counts) <= total_of(total, entries, counts)
  }

  spec changed = entries.with_item_at(at, entry)
  prove if counts(entry) or not counts(entries[at]) {
    towns_of(changed, counts).has_all(towns_of(entries, counts))
  }

  prove if counts(entries[at]) or not counts(entry) {
    towns_of(entries, counts).has_all(towns_of(changed, counts))
  }
}
