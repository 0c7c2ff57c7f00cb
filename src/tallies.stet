// All three totals of one window, and how to find them for each window around a purchase in one
// pass.
part tallies_proofs

import ./archive { Archive }
import ./measures { Total }
import ./ranges { Range }
import ./windows { Sliding, Span, Window }
import ./totals { Totals }

// A window's totals if the purchases in progress are all declined, and if they all go through.
pub data Tally { least: Totals = Totals {}, most: Totals = Totals {} }

pub fn Tally.range(self, total: Total) -> Range {
  Range { low: @least.of(total), high: @most.of(total) }
}

fn Tally.plus(self, other: Tally) -> Tally {
  Tally { least: @least.plus(other.least), most: @most.plus(other.most) }
}

fn Tally.minus(self, other: Tally) -> Tally {
  Tally { least: @least.minus(other.least), most: @most.minus(other.most) }
}

pub fn Tally.covers(self, other: Tally) -> Bool {
  @least.covers(other.least) and @most.covers(other.most)
}

pub spec fn Tally.of(self, total: Total, with_doubts: Bool) -> Int {
  if with_doubts { @most.of(total) } else { @least.of(total) }
}

// What's added to each window that has this time.
pub data Mark { at: Moment, adds: Tally } where adds.covers(Tally {})

pub spec fn marked(marks: [Mark], window: Window, total: Total, with_doubts: Bool) -> Int {
  marks.sum(mark => if window.has(mark.at) { mark.adds.of(total, with_doubts) } else { 0 })
}

pub fn in_order(take marks: List<Mark>) -> List<Mark> {
  claim every i in 0..result.size {
    every j in 0..i { result[j].at <= result[i].at }
  }

  claim every window: Window {
    every total: Total {
      every with_doubts: Bool {
        marked(result, window, total, with_doubts) == marked(old marks, window, total, with_doubts)
      }
    }
  }

  marks.sort_by_int(mark => mark.at.micros())
  marks
}

// A window has its marks, and the spending and the purchases in the archive.
pub spec fn total_in(
  archive: Archive,
  marks: [Mark],
  window: Window,
  total: Total,
  with_doubts: Bool,
) -> Int {
  marked(marks, window, total, with_doubts)
    + if total is :towns { 0 } else { archive.total(total, window) }
}

pub spec fn is_tally(tally: Tally, archive: Archive, marks: [Mark], window: Window) -> Bool {
  every total: Total {
    every with_doubts: Bool {
      tally.of(total, with_doubts) == total_in(archive, marks, window, total, with_doubts)
    }
  }
}

pub spec fn is_bound(tally: Tally, archive: Archive, marks: [Mark], window: Window) -> Bool {
  every total: Total {
    every with_doubts: Bool {
      tally.of(total, with_doubts) >= total_in(archive, marks, window, total, with_doubts)
    }
  }
}

// Returns the tallies of some of the windows, which between them cover all the others.
pub fn busiest(archive: Archive, marks: [Mark], sliding: Sliding) -> List<Tally> {
  proved require every i in 0..marks.size {
    every j in 0..i { marks[j].at <= marks[i].at }
  }

  claim every tally in result {
    any from: Moment {
      sliding.can_start(from) and is_tally(tally, archive, marks, sliding.window(from))
    }
  }

  claim every from: Moment {
    if sliding.can_start(from) {
      any tally in result { is_bound(tally, archive, marks, sliding.window(from)) }
    }
  }

  before = running_tallies(marks)
  var found = List<Tally>(), from = sliding.first_start()
  var in_archive = Span {}, in_marks = Span {}
  loop {
    invariant sliding.can_start(from)
    invariant in_archive.can_reach(archive.entries, entry => entry.at, sliding.window(from))
    invariant in_marks.can_reach(marks, mark => mark.at, sliding.window(from))
    invariant every tally in found {
      any start: Moment {
        sliding.can_start(start) and is_tally(tally, archive, marks, sliding.window(start))
      }
    }

    invariant every start: Moment {
      if sliding.can_start(start) and start < from {
        any tally in found { is_bound(tally, archive, marks, sliding.window(start)) }
      }
    }

    window = sliding.window(from)
    in_archive = in_archive.slide(archive.entries, entry => entry.at, window)
    in_marks = in_marks.slide(marks, mark => mark.at, window)
    past = Totals {
      spend: archive.spend_in(in_archive),
      purchases: in_archive.end - in_archive.start,
    }

    tally =
      before[in_marks.end].minus(before[in_marks.start]).plus(Tally { least: past, most: past })
    prove is_tally(tally, archive, marks, window) by {
      adding_up(archive, marks, before, window, in_archive, in_marks, tally)
    }

    keep(edit found, tally)

    // Sliding on can't raise a total until something else comes into the window.
    next = earlier(archive.entries.get(in_archive.end)?.at, marks.get(in_marks.end)?.at)
    prove every start: Moment {
      if from <= start and (next is none or next is some(time) and time - start >= sliding.length) {
        is_bound(tally, archive, marks, sliding.window(start))
      }
    } by {
      if from <= start and (next is none or next is some(time) and time - start >= sliding.length) {
        bounding_inner_window(tally, archive, marks, sliding.window(start), window)
      }
    }

    prove every start: Moment {
      if sliding.can_start(start)
          and (next is none or next is some(time) and time - start >= sliding.length) {
        any kept in found { is_bound(kept, archive, marks, sliding.window(start)) }
      }
    } by {
      cases start < from
    }

    time = next else return found
    if time - sliding.at >= sliding.length { return found }
    from = time - (sliding.length - 1us)
  }
}

// Returns what the marks before each position add up to.
fn running_tallies(marks: [Mark]) -> List<Tally> {
  claim are_running(result, marks)

  var before: List<Tally> = [Tally {}]
  for done, mark in marks {
    invariant are_running(before, marks[..done])

    before.push(before[done].plus(mark.adds))
  }

  before
}

// Adds a tally. Dropping those that a neighbor covers usually keeps the list short.
fn keep(edit found: List<Tally>, tally: Tally) {
  claim every kept in found { kept == tally or (old found).has(kept) }
  claim any kept in found { kept.covers(tally) }
  claim every other in old found {
    any kept in found { kept.covers(other) }
  }

  if found.last() is some(last) and last.covers(tally) { return }
  while found.last() is some(last) and tally.covers(last) { found.pop() }

  found.push(tally)
}

fn earlier(one: Moment?, other: Moment?) -> Moment? {
  first = one else return other
  min(first, other else first)
}
