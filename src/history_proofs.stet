// How the totals change as a window slides, and as purchases are settled.
part of history

spec fn is_within(past: History, inner: Window, outer: Window) -> Bool {
  every entry in past.entries() {
    if may_count(entry, inner) { may_count(entry, outer) }
  }
}

// A window is no busier than one that has all of its purchases.
proof fn holding_less(past: History, known: Range, total: Total, sliding: Sliding, from: Moment) {
  require past.is_at_most(known, total, sliding.window(from))

  claim every other: Moment {
    if is_within(past, sliding.window(other), sliding.window(from)) {
      past.is_at_most(known, total, sliding.window(other))
    }
  } by {
    if is_within(past, sliding.window(other), sliding.window(from)) {
      counting_less(past, total, sliding.window(other), sliding.window(from))
    }
  }
}

proof fn counting_less(past: History, total: Total, inner: Window, outer: Window) {
  require inner.number == outer.number, is_within(past, inner, outer)

  claim past.least(total, inner) <= past.least(total, outer)
  claim past.most(total, inner) <= past.most(total, outer)

  totals.counting_more(
    total,
    past.entries(),
    entry => must_count(entry, inner),
    entry => must_count(entry, outer),
  )
  totals.counting_more(
    total,
    past.entries(),
    entry => may_count(entry, inner),
    entry => may_count(entry, outer),
  )
}

// Settling one purchase can only narrow the totals of the others.
proof fn settling_narrows(
  total: Total,
  window: Window,
  before: [Entry],
  at: Int,
  went_through: Bool,
) {
  require 0 <= at < before.size and before[at].is_in_progress

  spec after = if went_through {
    before.with_item_at(at, Entry { ..before[at], is_in_progress: false })
  } else {
    before.without(at)
  }

  claim total_of(total, after, entry => may_count(entry, window))
    <= total_of(total, before, entry => may_count(entry, window))
  claim window.number == before[at].number
    or total_of(total, after, entry => must_count(entry, window))
      >= total_of(total, before, entry => must_count(entry, window))

  if went_through {
    settled = Entry { ..before[at], is_in_progress: false }
    totals.replacing(total, before, at, settled, entry => may_count(entry, window))
    totals.replacing(total, before, at, settled, entry => must_count(entry, window))
  } else {
    totals.removing(total, before, at, entry => may_count(entry, window))
    totals.removing(total, before, at, entry => must_count(entry, window))
  }
}
