// What a total means, for the claims about a card's history. None of this is built.
import ./archive { Entry }
import ./measures { Total }

// The total of the entries that count.
pub spec fn total_of(total: Total, entries: [Entry], counts: fn(Entry) -> Bool) -> Int {
  match total {
    :spend => entries.sum(entry => if counts(entry) { entry.amount.units } else { 0 })
    :purchases => entries.count(counts)
    :towns => towns_of(entries, counts).size()
  }
}

pub spec fn towns_of(entries: [Entry], counts: fn(Entry) -> Bool) -> SpecSet<Text> {
  opaque

  claim every town: Text {
    result.has(town) == any entry in entries { counts(entry) and entry.town == town }
  }

  SpecSet.of(entries.filter(counts).map(entry => entry.town))
}

pub proof fn set_counts_towns(towns: Set<Text>, entries: [Entry], counts: fn(Entry) -> Bool) {
  require every town: Text {
    towns.has(town) == any entry in entries { counts(entry) and entry.town == town }
  }

  claim towns.size == total_of(:towns, entries, counts)

  prove SpecSet.of(towns.keys()).size() == towns.size
  prove SpecSet.of(towns.keys()).same_as(towns_of(entries, counts))
}

// Counting more of the same entries never lowers a total.
pub proof fn counting_more(
  total: Total,
  entries: [Entry],
  fewer: fn(Entry) -> Bool,
  more: fn(Entry) -> Bool,
) {
  require every entry in entries {
    if fewer(entry) { more(entry) }
  }

  claim total_of(total, entries, fewer) <= total_of(total, entries, more)

  prove towns_of(entries, more).has_all(towns_of(entries, fewer))
}
