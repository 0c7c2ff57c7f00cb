// One card's purchases, and their sliding totals.
//
// A purchase is entered as it arrives, before anything is known about it, and stays unless it's
// declined. While it's in progress it may or may not go through, so a total is a range.
part history_proofs

import unicode
import ./archive { Archive, Entry }
import ./measures { Total }
import ./purchases { Purchase }
import ./ranges { Range }
import ./tallies { Mark, Tally }
import ./totals { Totals, total_of }
import ./towns { Towns, counts_each_once }
import ./windows { Sliding, Window }

// A purchase can move to the archive once it and all that arrived before it are settled. From then
// on it counts for every purchase that can still ask, so only the few recent ones are added up one
// by one.
pub type History {
  archive: Archive = Archive.new(),
  recent: List<Entry> = [],
  newest: Int = -1,  // the number of the last purchase that was added
}
  claim every entry in @entries() { entry.number <= @newest }
  // No purchase is entered twice.
  claim @entries().all_distinct(entry => entry.number)
  claim every i in 0..@recent.size {
    every j in 0..i { @recent[j].number < @recent[i].number }
  }
  claim every past in @archive.entries {
    not past.is_in_progress and every entry in @recent { past.number < entry.number }
  }

pub spec fn History.entries(self) -> [Entry] { @archive.entries + @recent }

pub spec fn is_entry_for(entry: Entry, purchase: Purchase) -> Bool {
  entry.at == purchase.at
    and entry.amount == purchase.amount
    and unicode.name_key(purchase.town) returns _
    and entry.town == unicode.name_key(purchase.town)
}

pub spec fn may_count(entry: Entry, window: Window) -> Bool {
  entry.number <= window.number
    and window.from <= entry.at
    and entry.at - window.from < window.length
}

pub spec fn must_count(entry: Entry, window: Window) -> Bool {
  may_count(entry, window) and (entry.number == window.number or not entry.is_in_progress)
}

pub spec fn History.least(self, total: Total, window: Window) -> Int {
  total_of(total, @entries(), entry => must_count(entry, window))
}

pub spec fn History.most(self, total: Total, window: Window) -> Int {
  total_of(total, @entries(), entry => may_count(entry, window))
}

// A purchase's total is that of the busiest window that has it: nothing slips under a limit, and
// nothing is counted that wasn't spent within one window.
pub spec fn History.is_total(self, known: Range, total: Total, sliding: Sliding) -> Bool {
  @is_reached(known, total, sliding) and every from: Moment {
    if sliding.can_start(from) { @is_at_most(known, total, sliding.window(from)) }
  }
}

spec fn History.is_reached(self, known: Range, total: Total, sliding: Sliding) -> Bool {
  (any from: Moment {
    sliding.can_start(from) and known.low == @least(total, sliding.window(from))
  })
    and any from: Moment {
      sliding.can_start(from) and known.high == @most(total, sliding.window(from))
    }
}

spec fn History.is_at_most(self, known: Range, total: Total, window: Window) -> Bool {
  @least(total, window) <= known.low and @most(total, window) <= known.high
}

pub spec fn History.is_tally(self, tally: Tally, window: Window) -> Bool {
  every total: Total {
    tally.least.of(total) == @least(total, window) and tally.most.of(total) == @most(total, window)
  }
}

pub spec fn History.is_bound(self, tally: Tally, window: Window) -> Bool {
  every total: Total {
    tally.least.of(total) >= @least(total, window) and tally.most.of(total) >= @most(total, window)
  }
}

// Each is the tally of one of the purchase's windows, and no window is busier than all of them.
pub spec fn History.are_tallies(self, found: [Tally], sliding: Sliding) -> Bool {
  (every tally in found {
    any from: Moment {
      sliding.can_start(from) and @is_tally(tally, sliding.window(from))
    }
  })
    and every from: Moment {
      if sliding.can_start(from) {
        any tally in found { @is_bound(tally, sliding.window(from)) }
      }
    }
}

// One of the purchase's windows has all the purchases that any of them does.
pub spec fn History.has_covering_window(self, sliding: Sliding) -> Bool {
  any from: Moment {
    sliding.can_start(from) and every other: Moment {
      if sliding.can_start(other) { is_within(self, sliding.window(other), sliding.window(from)) }
    }
  }
}

pub fn History.new() -> History { History {} }

pub fn History.size(self) -> Size { @archive.entries.size + @recent.size }

pub fn History.add(edit self, number: Int, purchase: Purchase) {
  require number > @newest

  // The purchase counts from now on, and no other is lost.
  claim @entries().last() is some(entry)
    and @entries() == (old self).entries() + [entry]
    and entry.number == number
    and entry.is_in_progress
    and is_entry_for(entry, purchase)

  // It doesn't count for those that came before it.
  claim every total: Total {
    every window: Window {
      if window.number < number { @most(total, window) == (old self).most(total, window) }
    }
  } by {
    totals.removing(total, @entries(), @entries().size - 1, entry => may_count(entry, window))
  }

  Purchase { at, amount, town, .. } = purchase
  entry = Entry { number, at, amount, town: unicode.name_key(town), is_in_progress: true }
  @recent.push(entry)
  @newest = number
}

// Records how a purchase ended.
pub fn History.settle(edit self, number: Int, went_through: Bool) {
  // Time may be nearly up, and archiving even one purchase can take long.
  claim @archive.entries.size == (old @archive).entries.size

  // Only a decline takes a purchase out of the totals, and it takes out no other.
  claim @entries().size == (old self).entries().size - if went_through { 0 } else { 1 }
  claim every entry in (old self).entries() { entry.number == number or @entries().has(entry) }
  claim every entry in (old self).entries() {
    if went_through and entry.number == number {
      @entries().has(Entry { ..entry, is_in_progress: false })
    }
  }

  // And nothing else comes in.
  claim every entry in @entries() {
    if entry.number == number {
      went_through
        and not entry.is_in_progress
        and any was in (old self).entries() { entry == Entry { ..was, is_in_progress: false } }
    } else {
      (old self).entries().has(entry)
    }
  }

  // The totals of the others stay within what they were, so waiting brings no surprise.
  claim every total: Total {
    every window: Window {
      @most(total, window) <= (old self).most(total, window)
        and (window.number == number or @least(total, window) >= (old self).least(total, window))
    }
  }

  position = @recent.partition_point(entry => entry.number < number)
  if not (@recent.get(position) is some(entry)
      and entry.number == number
      and entry.is_in_progress) {
    panic("a purchase is added before it's settled, and is settled once")
  }

  spec before = @entries()
  spec place = @archive.entries.size + position
  if went_through { @recent[position].is_in_progress = false } else { @recent.remove(position) }

  prove every total: Total {
    every window: Window {
      @most(total, window) <= (old self).most(total, window)
        and (window.number == number or @least(total, window) >= (old self).least(total, window))
    }
  } by {
    settling_narrows(total, window, before, place, went_through)
  }
}

// Archives a little more than one new purchase adds, so that it catches up without a long pause.
pub fn History.tidy(edit self) {
  claim is_permutation(@entries(), (old self).entries())
  claim every total: Total {
    every window: Window { @most(total, window) == (old self).most(total, window) }
  } by {
    totals.reordering(total, (old self).entries(), @entries(), entry => may_count(entry, window))
  }

  for _ in 0..2 {
    invariant is_permutation(@entries(), (old self).entries())

    if @recent.first() is some(oldest) and not oldest.is_in_progress { @archive_oldest() }
  }
}

// Archives everything at once, if nothing is in progress. Going in order of time, that's quick
// however the purchases arrived. One or two are left for the next `tidy`, which saves memory.
pub fn History.archive_all(edit self) {
  claim is_permutation(@entries(), (old self).entries())
  claim every total: Total {
    every window: Window { @most(total, window) == (old self).most(total, window) }
  } by {
    totals.reordering(total, (old self).entries(), @entries(), entry => may_count(entry, window))
  }

  if @recent.size <= 2 or @recent.any(entry => entry.is_in_progress) { return }

  var settled = replace(edit @recent, [])
  settled.sort_by_int(entry => entry.at.micros())
  for done, entry in settled {
    invariant is_permutation(@archive.entries, (old @archive).entries + settled[..done])

    @archive.add(entry)
  }
}

fn History.archive_oldest(edit self) {
  require @recent.first() is some(oldest) and not oldest.is_in_progress

  claim is_permutation(@entries(), (old self).entries())

  @archive.add(@recent.remove(0))
}

// The total is at its lowest if all the earlier purchases that are still in progress are declined,
// and at its highest if they all go through.
//
// If purchases arrive in order, only the window that ends with this one is tried. One that's late
// is also in windows that end after it, and it would slip under a limit if those were left out.
pub fn History.total(self, total: Total, sliding: Sliding) -> Range {
  require @recent.first() is some(oldest) and oldest.number <= sliding.number

  claim @is_total(result, total, sliding)

  if total is :towns { return @towns(sliding) }

  var from = @start_for(sliding, sliding.at)
  var busiest = @total_in(total, sliding.window(from))
  proof holding_less(self, busiest, total, sliding, from)
  loop {
    invariant sliding.can_start(from) and @is_reached(busiest, total, sliding)
    invariant every other: Moment {
      if sliding.can_start(other) and other <= from {
        @is_at_most(busiest, total, sliding.window(other))
      }
    }

    // Sliding on can't raise the total until another purchase comes into the window.
    proof holding_less(self, busiest, total, sliding, from)
    next = @first_time(sliding.number, from, sliding.length) else return busiest
    if next - sliding.at >= sliding.length { return busiest }

    // For as long as the window has the same recent purchases, only the archive makes a difference.
    window = sliding.window(@start_for(sliding, next))
    from = @last_start_like(window, sliding.at)
    best = sliding.window(@archive.busiest_start(total, window, from))
    known = @total_in(total, best)
    busiest = Range { low: max(busiest.low, known.low), high: max(busiest.high, known.high) }
    prove every other: Moment {
      if window.from <= other <= from { @is_at_most(busiest, total, sliding.window(other)) }
    } by {
      if window.from <= other <= from { archive_decides(self, total, sliding.window(other), best) }
    }

    proof holding_less(self, busiest, total, sliding, window.from)
  }
}

// Returns the tallies of some of a purchase's windows, which between them cover all the others.
// It's none if one window has all the purchases that any does, as it has unless the purchase is
// late.
pub fn History.tallies(self, sliding: Sliding) -> List<Tally>? {
  require @recent.first() is some(oldest) and oldest.number <= sliding.number

  claim if result is some(found) {
    @are_tallies(found, sliding)
  } else {
    @has_covering_window(sliding)
  }

  from = @start_for(sliding, sliding.at)
  next = @first_time(sliding.number, from, sliding.length)
  if not (next is some(time) and time - sliding.at < sliding.length) { return none }

  marks = @marks(sliding)
  found = tallies.busiest(@archive, marks, sliding)
  proof tallying(self, marks, found, sliding)
  found
}

// Returns what the recent purchases and all the towns add to a window, in order of time.
fn History.marks(self, sliding: Sliding) -> List<Mark> {
  require @recent.first() is some(oldest) and oldest.number <= sliding.number

  claim every i in 0..result.size {
    every j in 0..i { result[j].at <= result[i].at }
  }

  claim are_marks(self, result, sliding)

  recent = @recent_up_to(sliding.number)
  var towns = @archive.towns(sliding)
  add_towns(edit towns, recent, in_doubt: false)
  sure = towns.marks()
  proof marking_towns(self, towns, sure, with_doubts: false)

  add_towns(edit towns, recent, in_doubt: true)
  all = towns.marks()
  proof marking_towns(self, towns, all, with_doubts: true)

  marks = merge_marks(recent, sliding.number, sure, all)
  prove are_marks(self, marks, sliding) by {
    prove every from: Moment {
      if sliding.can_start(from) { marks_add_up(self, marks, sliding.window(from)) }
    } by {
      if sliding.can_start(from) {
        merging_adds_up(self, recent, sure, all, marks, sliding.window(from))
      }
    }
  }

  marks
}

// `sure` has the marks of the towns that are sure to count, and `all` of those that may.
fn merge_marks(recent: [Entry], number: Int, sure: [Moment], all: [Moment]) -> List<Mark> {
  claim every i in 0..result.size {
    every j in 0..i { result[j].at <= result[i].at }
  }

  claim every window: Window {
    if window.number == number { is_merged(result, recent, sure, all, window) }
  }

  own = recent.map(entry => mark_for(entry, number))
  fewest = sure.map(at => Mark { at, adds: Tally { least: Totals { towns: 1 } } })
  most = all.map(at => Mark { at, adds: Tally { most: Totals { towns: 1 } } })
  prove every window: Window {
    if window.number == number { is_merged(own + fewest + most, recent, sure, all, window) }
  } by {
    if window.number == number {
      prove is_merged(own, recent, [], [], window)
      prove is_merged(fewest, [], sure, [], window)
      prove is_merged(most, [], [], all, window)
      prove every total: Total {
        every with_doubts: Bool {
          tallies.marked(own + fewest + most, window, total, with_doubts)
            == tallies.marked(own, window, total, with_doubts)
              + tallies.marked(fewest, window, total, with_doubts)
              + tallies.marked(most, window, total, with_doubts)
        }
      }
    }
  }

  tallies.in_order(own + fewest + most)
}

fn mark_for(entry: Entry, number: Int) -> Mark {
  most = Totals { spend: entry.amount.units, purchases: 1 }
  Mark {
    at: entry.at,
    adds: Tally { least: if is_in_doubt(entry, number) { Totals {} } else { most }, most },
  }
}

// Returns the start of the window that reaches `last`, and slides on as far as it can without
// losing a purchase.
fn History.start_for(self, sliding: Sliding, last: Moment) -> Moment {
  proved require last - sliding.at < sliding.length

  claim result <= sliding.at and last - result < sliding.length
  claim every entry in @entries() {
    if entry.number <= sliding.number and last - entry.at < sliding.length { result <= entry.at }
  }

  first = @first_time(sliding.number, last, 1us - sliding.length)
  if first is some(time) and time < sliding.at { time } else { sliding.at }
}

// Returns how far the window can slide, up to `limit`, before a recent purchase leaves or enters
// it.
fn History.last_start_like(self, window: Window, limit: Moment) -> Moment {
  proved require window.from <= limit

  claim window.from <= result <= limit
  claim every other: Moment {
    if window.from <= other <= result {
      has_same_recent(self, window, Window { ..window, from: other })
    }
  }

  var last = limit
  for entry in @recent_up_to(window.number) {
    if entry.at < window.from { continue }
    last = min(last, if window.has(entry.at) { entry.at } else { entry.at - window.length })
  }

  last
}

// Returns the first time that's at least `gap` after `base`, among the purchases up to this number.
fn History.first_time(self, number: Int, base: Moment, gap: Duration) -> Moment? {
  claim if result is some(time) { time - base >= gap }
  claim every entry in @entries() {
    if entry.number <= number and entry.at - base >= gap {
      result is some(time) and time <= entry.at
    }
  }

  recent = @recent_up_to(number)
  var first = @archive.first_time(base, gap)
  spec archived = first
  for done, entry in recent {
    invariant if archived is some(bound) { first is some(time) and time <= bound }
    invariant every other in recent[..done] {
      if other.at - base >= gap { first is some(time) and time <= other.at }
    }

    if entry.at - base >= gap { first = min(first else entry.at, entry.at) }
  }

  first
}

fn History.total_in(self, total: Total, window: Window) -> Range {
  proved require total is :spend | :purchases
  require @recent.first() is some(oldest) and oldest.number <= window.number

  claim result.low == @least(total, window) and result.high == @most(total, window)

  if total is :spend { @spend(window) } else { @purchases(window) }
}

fn History.spend(self, window: Window) -> Range {
  claim result.low
    == @archive.spend(window)
      + @recent.sum(entry => if must_count(entry, window) { entry.amount.units } else { 0 })
  claim result.high
    == @archive.spend(window)
      + @recent.sum(entry => if may_count(entry, window) { entry.amount.units } else { 0 })

  past = @archive.spend(window)
  recent = @recent_up_to(window.number)
  Range {
    low: past + recent.sum(entry => if is_sure(entry, window) { entry.amount.units } else { 0 }),
    high: past + recent.sum(entry => if window.has(entry.at) { entry.amount.units } else { 0 }),
  }
}

fn History.purchases(self, window: Window) -> Range {
  claim result.low == @archive.purchases(window) + @recent.count(entry => must_count(entry, window))
  claim result.high == @archive.purchases(window) + @recent.count(entry => may_count(entry, window))

  past = @archive.purchases(window)
  recent = @recent_up_to(window.number)
  Range {
    low: past + recent.count(entry => is_sure(entry, window)),
    high: past + recent.count(entry => window.has(entry.at)),
  }
}

fn History.towns(self, sliding: Sliding) -> Range {
  require @recent.first() is some(oldest) and oldest.number <= sliding.number

  claim @is_total(result, :towns, sliding)

  recent = @recent_up_to(sliding.number)
  var towns = @archive.towns(sliding)
  add_towns(edit towns, recent, in_doubt: false)
  low = towns.busiest()
  proof counting_towns(self, towns, low, with_doubts: false)

  var high = low
  if recent.any(entry => is_in_doubt(entry, sliding.number)) {
    add_towns(edit towns, recent, in_doubt: true)
    high = towns.busiest()
  }

  proof counting_towns(self, towns, high, with_doubts: true)
  Range { low, high }
}

// Adds the towns of the entries that are in doubt, or of those that aren't.
fn add_towns(edit towns: Towns, entries: [Entry], in_doubt: Bool) {
  claim has_added(towns, old towns, entries, in_doubt)

  for entry in entries {
    if is_in_doubt(entry, towns.sliding.number) == in_doubt { towns.add(entry.town, entry.at) }
  }
}

fn History.recent_up_to(self, number: Int) -> [Entry] {
  @recent[..@recent.partition_point(entry => entry.number <= number)]
}

fn is_sure(entry: Entry, window: Window) -> Bool {
  window.has(entry.at) and not is_in_doubt(entry, window.number)
}

// A purchase always counts itself.
fn is_in_doubt(entry: Entry, number: Int) -> Bool {
  entry.is_in_progress and entry.number != number
}
