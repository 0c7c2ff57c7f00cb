// How the totals change as a window slides, and as purchases are settled.
part of history

spec fn is_within(past: History, inner: Window, outer: Window) -> Bool {
  every entry in past.entries() {
    if may_count(entry, inner) { may_count(entry, outer) }
  }
}

// A window is no busier than one that has all of its purchases.
proof fn holding_less(past: History, known: Range, total: Total, sliding: Sliding, from: Moment) {
  require past.is_at_most(known, total, sliding.window(from))

  claim every other: Moment {
    if is_within(past, sliding.window(other), sliding.window(from)) {
      past.is_at_most(known, total, sliding.window(other))
    }
  } by {
    if is_within(past, sliding.window(other), sliding.window(from)) {
      counting_less(past, total, sliding.window(other), sliding.window(from))
    }
  }
}

proof fn counting_less(past: History, total: Total, inner: Window, outer: Window) {
  require inner.number == outer.number, is_within(past, inner, outer)

  claim past.least(total, inner) <= past.least(total, outer)
  claim past.most(total, inner) <= past.most(total, outer)

  totals.counting_more(
    total,
    past.entries(),
    entry => must_count(entry, inner),
    entry => must_count(entry, outer),
  )
  totals.counting_more(
    total,
    past.entries(),
    entry => may_count(entry, inner),
    entry => may_count(entry, outer),
  )
}

// Settling one purchase can only narrow the totals of the others.
proof fn settling_narrows(
  total: Total,
  window: Window,
  before: [Entry],
  at: Int,
  went_through: Bool,
) {
  require 0 <= at < before.size and before[at].is_in_progress

  spec after = if went_through {
    before.with_item_at(at, Entry { ..before[at], is_in_progress: false })
  } else {
    before.without(at)
  }

  claim total_of(total, after, entry => may_count(entry, window))
    <= total_of(total, before, entry => may_count(entry, window))
  claim window.number == before[at].number
    or total_of(total, after, entry => must_count(entry, window))
      >= total_of(total, before, entry => must_count(entry, window))

  if went_through {
    settled = Entry { ..before[at], is_in_progress: false }
    totals.replacing(total, before, at, settled, entry => must_count(entry, window))
  } else {
    totals.removing(total, before, at, entry => must_count(entry, window))
  }
}

spec fn has_same_recent(past: History, one: Window, other: Window) -> Bool {
  every entry in past.recent { may_count(entry, one) == may_count(entry, other) }
}

// Of two windows that have the same recent purchases, the busier is the one with more archived.
proof fn archive_decides(past: History, total: Total, less: Window, more: Window) {
  require total is :spend | :purchases
  require less.number == more.number, has_same_recent(past, less, more)
  require past.recent.first() is some(oldest) and oldest.number <= less.number
  require past.archive.total(total, less) <= past.archive.total(total, more)

  claim past.least(total, less) <= past.least(total, more)
  claim past.most(total, less) <= past.most(total, more)

  prove every entry in past.archive.entries {
    entry.number < less.number and not entry.is_in_progress
  }
}

spec fn has_added(towns: Towns, before: Towns, entries: [Entry], in_doubt: Bool) -> Bool {
  sliding = before.sliding
  towns.sliding == sliding and every town: Text {
    every from: Moment {
      if sliding.can_start(from) {
        towns.has(town, from)
          == (before.has(town, from) or any entry in entries {
            is_in_doubt(entry, sliding.number) == in_doubt
              and entry.town == town
              and sliding.window(from).has(entry.at)
          })
      }
    }
  }
}

spec fn town_count(past: History, window: Window, with_doubts: Bool) -> Int {
  if with_doubts { past.most(:towns, window) } else { past.least(:towns, window) }
}

// If each window has the towns of the entries that count in it, the busiest has their highest
// total.
proof fn counting_towns(past: History, towns: Towns, most: Int, with_doubts: Bool) {
  spec sliding = towns.sliding

  require towns.is_busiest(most)
  require every town: Text {
    every from: Moment {
      if sliding.can_start(from) {
        towns.has(town, from) == any entry in past.entries() {
          entry.town == town
            and if with_doubts {
              may_count(entry, sliding.window(from))
            } else {
              must_count(entry, sliding.window(from))
            }
        }
      }
    }
  }

  claim any from: Moment {
    sliding.can_start(from) and most == town_count(past, sliding.window(from), with_doubts)
  }

  claim every from: Moment {
    if sliding.can_start(from) { town_count(past, sliding.window(from), with_doubts) <= most }
  }

  prove every from: Moment {
    if sliding.can_start(from) {
      towns.count(from) == town_count(past, sliding.window(from), with_doubts)
    }
  } by {
    if sliding.can_start(from) {
      window = sliding.window(from)
      if with_doubts {
        counts_each_once(
          towns,
          from,
          totals.towns_of(past.entries(), entry => may_count(entry, window)),
        )
      } else {
        counts_each_once(
          towns,
          from,
          totals.towns_of(past.entries(), entry => must_count(entry, window)),
        )
      }
    }
  }
}
