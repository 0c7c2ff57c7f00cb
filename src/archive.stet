// The purchases that have gone through on one card, kept so that the totals for a window take a few
// binary searches, however many purchases are in it.
import ./measures { Total }
import ./money { Amount }
import ./totals
import ./towns { Towns }
import ./windows { Sliding, Span, Window }

pub data Entry {
  number: Int,  // Purchases are numbered in the order that they arrive.
  at: Moment,
  amount: Amount,
  town: Text,
  is_in_progress: Bool,
}

pub type Archive {
  pub readonly entries: List<Entry> = [],
  spent_before: List<Int> = [0],  // the cents before each position in `entries`, and at its end
  visits: Map<Text, List<Moment>> = Map(),  // each town's times, in order
}
  claim every i in 0..@entries.size {
    every j in 0..i { @entries[j].at <= @entries[i].at }
  }
  claim @spent_before.size == @entries.size + 1
  claim every i in 0..=@entries.size {
    @spent_before[i] == @entries[..i].sum(entry => entry.amount.units)
  }
  claim every _, times in @visits {
    every i in 0..times.size {
      every j in 0..i { times[j] <= times[i] }
    }
  }
  claim every entry in @entries {
    @visits.get(entry.town) is some(times) and times.has(entry.at)
  }
  claim every town, times in @visits {
    every time in times {
      any entry in @entries { entry.town == town and entry.at == time }
    }
  }

pub fn Archive.new() -> Archive { Archive {} }

pub fn Archive.add(edit self, entry: Entry) {
  claim is_permutation(@entries, old @entries + [entry])

  place = @entries.partition_point(other => other.at <= entry.at)
  @entries.insert(place, entry)
  @spent_before.insert(place + 1, @spent_before[place])
  for i in place + 1..@spent_before.size { @spent_before[i] += entry.amount.units }

  edit times = @visits.get_or_insert(entry.town, [])
  times.insert(times.partition_point(time => time <= entry.at), entry.at)
}

// Returns the time of the first entry that's at least `gap` after `base`.
pub fn Archive.first_time(self, base: Moment, gap: Duration) -> Moment? {
  claim if result is some(time) { time - base >= gap }
  claim every entry in @entries {
    if entry.at - base >= gap { result is some(time) and time <= entry.at }
  }

  @entries.get(@entries.partition_point(entry => entry.at - base < gap))?.at
}

fn Archive.span(self, window: Window) -> Span {
  claim result.start <= result.end <= @entries.size
  claim every i in 0..@entries.size {
    window.has(@entries[i].at) == (result.start <= i < result.end)
  }

  Span {
    start: @entries.partition_point(entry => entry.at < window.from),
    end: @entries.partition_point(entry => entry.at - window.from < window.length),
  }
}

pub fn Archive.spend(self, window: Window) -> Int {
  claim result == @entries.sum(entry => if window.has(entry.at) { entry.amount.units } else { 0 })

  @spend_in(@span(window))
}

pub fn Archive.spend_in(self, span: Span) -> Int {
  proved require span.start <= span.end <= @entries.size

  claim result == @entries[span.start..span.end].sum(entry => entry.amount.units)

  @spent_before[span.end] - @spent_before[span.start]
}

pub fn Archive.purchases(self, window: Window) -> Int {
  claim result == @entries.count(entry => window.has(entry.at))

  Span { start, end } = @span(window)
  end - start
}

pub spec fn Archive.total(self, total: Total, window: Window) -> Int {
  totals.total_of(total, @entries, entry => window.has(entry.at))
}

proof fn adding_up_in_order(archive: Archive, total: Total, window: Window) {
  require total is :spend | :purchases
  claim archive.total(total, window) == windows.total_from(
    archive.entries,
    entry => entry.at,
    position => if total is :spend { archive.spent_before[position] } else { position },
    window.from,
    window.length,
  )

  spec start = windows.count_before(archive.entries, entry => entry.at < window.from)
  spec end = windows.count_before(archive.entries, entry => entry.at - window.from < window.length)
  prove start <= end
  prove every i in 0..archive.entries.size {
    window.has(archive.entries[i].at) == (start <= i < end)
  }

  prove archive.entries.count(entry => window.has(entry.at)) == end - start
  prove archive.entries.sum(entry => if window.has(entry.at) { entry.amount.units } else { 0 })
    == archive.spent_before[end] - archive.spent_before[start]
}

// Slides a window on until it starts at `last`, and returns where it starts when it's busiest.
pub fn Archive.busiest_start(self, total: Total, window: Window, last: Moment) -> Moment {
  proved require total is :spend | :purchases and window.from <= last

  claim window.from <= result <= last
  claim every other: Moment {
    if window.from <= other <= last {
      @total(total, Window { ..window, from: other })
        <= @total(total, Window { ..window, from: result })
    }
  } by {
    adding_up_in_order(self, total, Window { ..window, from: other })
    adding_up_in_order(self, total, Window { ..window, from: result })
  }

  windows.busiest_start(
    @entries,
    entry => entry.at,
    position => if total is :spend { @spent_before[position] } else { position },
    window,
    last,
  )
}

pub spec fn is_visited(entries: [Entry], town: Text, window: Window) -> Bool {
  any entry in entries { entry.town == town and window.has(entry.at) }
}

pub fn Archive.towns(self, sliding: Sliding) -> Towns {
  claim result.sliding == sliding
  claim every town: Text {
    every from: Moment {
      if sliding.can_start(from) {
        result.has(town, from) == is_visited(@entries, town, sliding.window(from))
      }
    }
  }

  start = @entries.partition_point(entry => sliding.at - entry.at >= sliding.length)
  end = @entries.partition_point(entry => entry.at - sliding.at < sliding.length)

  // It goes through the entries that are in reach, or else the card's towns if those are fewer.
  var towns = Towns.new(sliding)
  if end - start <= @visits.size {
    for done in start..end {
      invariant towns.sliding == sliding and every town: Text {
        every from: Moment {
          if sliding.can_start(from) {
            towns.has(town, from) == any i in 0..done {
              @entries[i].town == town and sliding.window(from).has(@entries[i].at)
            }
          }
        }
      }

      towns.add(@entries[done].town, @entries[done].at)
    }

    return towns
  }

  for town, times in @visits {
    invariant towns.sliding == sliding and every other: Text {
      every from: Moment {
        if sliding.can_start(from) {
          towns.has(other, from)
            == (not _rest.has(other)
              and @visits.get(other) is some(all)
              and any time in all { sliding.window(from).has(time) })
        }
      }
    }

    next = times.partition_point(time => time <= sliding.at)
    if next > 0 { towns.add(town, times[next - 1]) }
    if next < times.size { towns.add(town, times[next]) }
  }

  towns
}

test "the totals are those of a plain list" (spent: List<(u8, u8, Bool)>, minute: u8, length: u8) {
  var archive = Archive.new()
  entries = spent.map(((at, cents, is_home)) => Entry {
    number: 0,
    at: Moment.epoch() + 1m * Int(at),
    amount: Amount.units(cents),
    town: if is_home { "home" } else { "town {cents % 4}" },
    is_in_progress: false,
  })

  for entry in entries { archive.add(entry) }

  window = Window {
    number: 1,
    from: Moment.epoch() + 1m * Int(minute),
    length: 1m * (Int(length) + 1),
  }

  near = entries.filter(entry => window.from <= entry.at < window.from + window.length)
  expect archive.spend(window) == near.sum(entry => entry.amount.units)
  expect archive.purchases(window) == near.size

  sliding = Sliding { number: 1, at: window.from, length: window.length }
  towns_from = List.filled_by(Int(length) + 1, back => {
    held = entries.filter(entry => sliding.window(sliding.at - 1m * back).has(entry.at))
    Set.of(held.map(entry => entry.town)).size
  })

  expect archive.towns(sliding).busiest() == towns_from.max()
}
