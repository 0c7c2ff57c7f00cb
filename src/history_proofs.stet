// How the totals change as a window slides, and as purchases are settled.
part of history

spec fn is_within(past: History, inner: Window, outer: Window) -> Bool {
  every entry in past.entries() {
    if may_count(entry, inner) { may_count(entry, outer) }
  }
}

// A window is no busier than one that has all of its purchases.
proof fn holding_less(past: History, known: Range, total: Total, sliding: Sliding, from: Moment) {
  require past.is_at_most(known, total, sliding.window(from))

  claim every other: Moment {
    if is_within(past, sliding.window(other), sliding.window(from)) {
      past.is_at_most(known, total, sliding.window(other))
    }
  } by {
    if is_within(past, sliding.window(other), sliding.window(from)) {
      counting_less(past, total, sliding.window(other), sliding.window(from))
    }
  }
}

proof fn counting_less(past: History, total: Total, inner: Window, outer: Window) {
  require inner.number == outer.number, is_within(past, inner, outer)

  claim past.least(total, inner) <= past.least(total, outer)
  claim past.most(total, inner) <= past.most(total, outer)

  totals.counting_more(
    total,
    past.entries(),
    entry => must_count(entry, inner),
    entry => must_count(entry, outer),
  )
  totals.counting_more(
    total,
    past.entries(),
    entry => may_count(entry, inner),
    entry => may_count(entry, outer),
  )
}

pub proof fn least_is_at_most_most(past: History) {
  claim every total: Total {
    every window: Window { past.least(total, window) <= past.most(total, window) }
  } by {
    totals.counting_more(
      total,
      past.entries(),
      entry => must_count(entry, window),
      entry => may_count(entry, window),
    )
  }
}

// Settling one purchase can only narrow the totals of the others.
proof fn settling_narrows(
  total: Total,
  window: Window,
  before: [Entry],
  at: Int,
  went_through: Bool,
) {
  require 0 <= at < before.size and before[at].is_in_progress

  spec after = if went_through {
    before.with_item_at(at, Entry { ..before[at], is_in_progress: false })
  } else {
    before.without(at)
  }

  claim total_of(total, after, entry => may_count(entry, window))
    <= total_of(total, before, entry => may_count(entry, window))
  claim window.number == before[at].number
    or total_of(total, after, entry => must_count(entry, window))
      >= total_of(total, before, entry => must_count(entry, window))

  if went_through {
    settled = Entry { ..before[at], is_in_progress: false }
    totals.replacing(total, before, at, settled, entry => must_count(entry, window))
  } else {
    totals.removing(total, before, at, entry => must_count(entry, window))
  }
}

spec fn has_same_recent(past: History, one: Window, other: Window) -> Bool {
  every entry in past.recent { may_count(entry, one) == may_count(entry, other) }
}

// Of two windows that have the same recent purchases, the busier is the one with more archived.
proof fn archive_decides(past: History, total: Total, less: Window, more: Window) {
  require total is :spend | :purchases
  require less.number == more.number, has_same_recent(past, less, more)
  require past.recent.first() is some(oldest) and oldest.number <= less.number
  require past.archive.total(total, less) <= past.archive.total(total, more)

  claim past.least(total, less) <= past.least(total, more)
  claim past.most(total, less) <= past.most(total, more)

  prove every entry in past.archive.entries {
    entry.number < less.number and not entry.is_in_progress
  }
}

spec fn has_added(towns: Towns, before: Towns, entries: [Entry], in_doubt: Bool) -> Bool {
  sliding = before.sliding
  towns.sliding == sliding and every town: Text {
    every from: Moment {
      if sliding.can_start(from) {
        towns.has(town, from)
          == (before.has(town, from) or any entry in entries {
            is_in_doubt(entry, sliding.number) == in_doubt
              and entry.town == town
              and sliding.window(from).has(entry.at)
          })
      }
    }
  }
}

spec fn town_count(past: History, window: Window, with_doubts: Bool) -> Int {
  if with_doubts { past.most(:towns, window) } else { past.least(:towns, window) }
}

// Each window has the towns of the entries that count in it.
spec fn has_towns(past: History, towns: Towns, with_doubts: Bool) -> Bool {
  sliding = towns.sliding
  every town: Text {
    every from: Moment {
      if sliding.can_start(from) {
        towns.has(town, from) == any entry in past.entries() {
          entry.town == town
            and if with_doubts {
              may_count(entry, sliding.window(from))
            } else {
              must_count(entry, sliding.window(from))
            }
        }
      }
    }
  }
}

proof fn counting_each_window(past: History, towns: Towns, with_doubts: Bool) {
  spec sliding = towns.sliding

  require has_towns(past, towns, with_doubts)

  claim every from: Moment {
    if sliding.can_start(from) {
      towns.count(from) == town_count(past, sliding.window(from), with_doubts)
    }
  } by {
    if sliding.can_start(from) {
      window = sliding.window(from)
      if with_doubts {
        counts_each_once(
          towns,
          from,
          totals.towns_of(past.entries(), entry => may_count(entry, window)),
        )
      } else {
        counts_each_once(
          towns,
          from,
          totals.towns_of(past.entries(), entry => must_count(entry, window)),
        )
      }
    }
  }
}

// So the busiest has their highest total.
proof fn counting_towns(past: History, towns: Towns, most: Int, with_doubts: Bool) {
  spec sliding = towns.sliding

  require towns.is_busiest(most), has_towns(past, towns, with_doubts)

  claim any from: Moment {
    sliding.can_start(from) and most == town_count(past, sliding.window(from), with_doubts)
  }

  claim every from: Moment {
    if sliding.can_start(from) { town_count(past, sliding.window(from), with_doubts) <= most }
  }

  counting_each_window(past, towns, with_doubts)
}

// And each has a mark for each of them.
proof fn marking_towns(past: History, towns: Towns, marks: [Moment], with_doubts: Bool) {
  spec sliding = towns.sliding

  require has_towns(past, towns, with_doubts)
  require every from: Moment {
    if sliding.can_start(from) {
      marks.count(mark => sliding.window(from).has(mark)) == towns.count(from)
    }
  }

  claim every from: Moment {
    if sliding.can_start(from) {
      marks.count(mark => sliding.window(from).has(mark))
        == town_count(past, sliding.window(from), with_doubts)
    }
  }

  counting_each_window(past, towns, with_doubts)
}

spec fn is_merged(
  marks: [Mark],
  recent: [Entry],
  sure: [Moment],
  all: [Moment],
  window: Window,
) -> Bool {
  tallies.marked(marks, window, :spend, false)
      == recent.sum(entry => if is_sure(entry, window) { entry.amount.units } else { 0 })
    and tallies.marked(marks, window, :spend, true)
      == recent.sum(entry => if window.has(entry.at) { entry.amount.units } else { 0 })
    and tallies.marked(marks, window, :purchases, false)
      == recent.count(entry => is_sure(entry, window))
    and tallies.marked(marks, window, :purchases, true)
      == recent.count(entry => window.has(entry.at))
    and tallies.marked(marks, window, :towns, false) == sure.count(mark => window.has(mark))
    and tallies.marked(marks, window, :towns, true) == all.count(mark => window.has(mark))
}

// The archive and the marks add up to the window's totals.
spec fn marks_add_up(past: History, marks: [Mark], window: Window) -> Bool {
  every total: Total {
    tallies.total_in(past.archive, marks, window, total, false) == past.least(total, window)
      and tallies.total_in(past.archive, marks, window, total, true) == past.most(total, window)
  }
}

spec fn are_marks(past: History, marks: [Mark], sliding: Sliding) -> Bool {
  every from: Moment {
    if sliding.can_start(from) { marks_add_up(past, marks, sliding.window(from)) }
  }
}

proof fn merging_adds_up(
  past: History,
  recent: [Entry],
  sure: [Moment],
  all: [Moment],
  marks: [Mark],
  window: Window,
) {
  require past.recent.first() is some(oldest) and oldest.number <= window.number
  require recent.is_prefix_of(past.recent)
  require every i in 0..past.recent.size {
    (past.recent[i].number <= window.number) == (i < recent.size)
  }

  require is_merged(marks, recent, sure, all, window)
  require sure.count(mark => window.has(mark)) == past.least(:towns, window)
  require all.count(mark => window.has(mark)) == past.most(:towns, window)

  claim marks_add_up(past, marks, window)

  prove every entry in past.archive.entries {
    entry.number < window.number and not entry.is_in_progress
  }

  prove past.recent.sum(entry => if must_count(entry, window) { entry.amount.units } else { 0 })
    == recent.sum(entry => if is_sure(entry, window) { entry.amount.units } else { 0 })
  prove past.recent.sum(entry => if may_count(entry, window) { entry.amount.units } else { 0 })
    == recent.sum(entry => if window.has(entry.at) { entry.amount.units } else { 0 })
  prove past.recent.count(entry => must_count(entry, window))
    == recent.count(entry => is_sure(entry, window))
  prove past.recent.count(entry => may_count(entry, window))
    == recent.count(entry => window.has(entry.at))

  adding_archive(past, window)
}

proof fn adding_archive(past: History, window: Window) {
  require every entry in past.archive.entries {
    entry.number < window.number and not entry.is_in_progress
  }

  claim past.least(:spend, window)
    == past.archive.total(:spend, window)
      + past.recent.sum(entry => if must_count(entry, window) { entry.amount.units } else { 0 })
  claim past.most(:spend, window)
    == past.archive.total(:spend, window)
      + past.recent.sum(entry => if may_count(entry, window) { entry.amount.units } else { 0 })
  claim past.least(:purchases, window)
    == past.archive.total(:purchases, window)
      + past.recent.count(entry => must_count(entry, window))
  claim past.most(:purchases, window)
    == past.archive.total(:purchases, window) + past.recent.count(entry => may_count(entry, window))
}

proof fn tallying(past: History, marks: [Mark], found: [Tally], sliding: Sliding) {
  require are_marks(past, marks, sliding)
  require every tally in found {
    any from: Moment {
      sliding.can_start(from) and tallies.is_tally(tally, past.archive, marks, sliding.window(from))
    }
  }

  require every from: Moment {
    if sliding.can_start(from) {
      any tally in found {
        tallies.is_bound(tally, past.archive, marks, sliding.window(from))
      }
    }
  }

  claim past.are_tallies(found, sliding)

  prove every tally: Tally {
    every from: Moment {
      window = sliding.window(from)
      if sliding.can_start(from) {
        (if tallies.is_tally(tally, past.archive, marks, window) { past.is_tally(tally, window) })
          and if tallies.is_bound(tally, past.archive, marks, window) {
            past.is_bound(tally, window)
          }
      }
    }
  }
}
