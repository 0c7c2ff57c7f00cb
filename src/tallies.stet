// All three totals of one window, and how to find them for each window around a purchase in one
// pass.
import ./archive { Archive }
import ./measures { Total }
import ./ranges { Range }
import ./windows { Sliding, Span, Window }

pub data Totals { spend: Int = 0, purchases: Int = 0, towns: Int = 0 }

pub fn Totals.of(self, total: Total) -> Int {
  match total {
    :spend => @spend
    :purchases => @purchases
    :towns => @towns
  }
}

fn Totals.plus(self, other: Totals) -> Totals {
  Totals {
    spend: @spend + other.spend,
    purchases: @purchases + other.purchases,
    towns: @towns + other.towns,
  }
}

fn Totals.minus(self, other: Totals) -> Totals {
  Totals {
    spend: @spend - other.spend,
    purchases: @purchases - other.purchases,
    towns: @towns - other.towns,
  }
}

pub fn Totals.covers(self, other: Totals) -> Bool {
  @spend >= other.spend and @purchases >= other.purchases and @towns >= other.towns
}

// A window's totals if the purchases in progress are all declined, and if they all go through.
pub data Tally { least: Totals = Totals {}, most: Totals = Totals {} }

pub fn Tally.range(self, total: Total) -> Range {
  Range { low: @least.of(total), high: @most.of(total) }
}

fn Tally.plus(self, other: Tally) -> Tally {
  Tally { least: @least.plus(other.least), most: @most.plus(other.most) }
}

fn Tally.minus(self, other: Tally) -> Tally {
  Tally { least: @least.minus(other.least), most: @most.minus(other.most) }
}

pub fn Tally.covers(self, other: Tally) -> Bool {
  @least.covers(other.least) and @most.covers(other.most)
}

// What's added to each window that has this time.
pub data Mark { at: Moment, adds: Tally } where adds.covers(Tally {})

// Returns the tallies of some of the windows, which between them cover all the others. Each has the
// spending and the purchases in the archive, and the marks, which are in order of time.
pub fn busiest(archive: Archive, marks: [Mark], sliding: Sliding) -> List<Tally> {
  before = running_tallies(marks)
  var found = List<Tally>(), from = sliding.first_start(), archived = Span {}, marked = Span {}
  loop {
    window = sliding.window(from)
    archived = archived.slide(archive.entries, entry => entry.at, window)
    marked = marked.slide(marks, mark => mark.at, window)
    past = Totals { spend: archive.spend_in(archived), purchases: archived.end - archived.start }
    keep(edit found, before[marked.end].minus(before[marked.start])
      .plus(Tally { least: past, most: past }))

    // Sliding on can't raise a total until something else comes into the window.
    next =
      earlier(archive.entries.get(archived.end)?.at, marks.get(marked.end)?.at) else return found
    if next - sliding.at >= sliding.length { return found }
    from = next - (sliding.length - 1us)
  }
}

// Returns what the marks before each position add up to.
fn running_tallies(marks: [Mark]) -> List<Tally> {
  var before: List<Tally> = [Tally {}]
  for done, mark in marks { before.push(before[done].plus(mark.adds)) }
  before
}

// Adds a tally. Dropping those that a neighbor covers usually keeps the list short.
fn keep(edit found: List<Tally>, tally: Tally) {
  if found.last() is some(last) and last.covers(tally) { return }
  while found.last() is some(last) and tally.covers(last) { found.pop() }
  found.push(tally)
}

fn earlier(one: Moment?, other: Moment?) -> Moment? {
  first = one else return other
  min(first, other else first)
}
