// Whether one window meets all of a rule's conditions on totals of one length.
//
// Only the lower bounds are looked at. Each total's busiest window has to meet its condition too,
// and if that one is under an upper bound, they all are.
import ./history { History }
import ./measures { Total }
import ./ranges { Range }
import ./tallies { Tally }
import ./windows { Sliding, Window }
import ./totals { Totals }

pub data Floor { total: Total, least: Int }

// The floors are in the order that the rule names their totals.
pub data Goal { length: Duration, floors: List<Floor> } where length > 0s

// The window meets the goal even if the purchases in progress are all declined.
pub spec fn Goal.must_be_met(self, past: History, window: Window) -> Bool {
  every floor in @floors { past.least(floor.total, window) >= floor.least }
}

// It does if they all go through.
pub spec fn Goal.may_be_met(self, past: History, window: Window) -> Bool {
  every floor in @floors { past.most(floor.total, window) >= floor.least }
}

pub spec fn Goal.is_evidence(self, known: Range, past: History, sliding: Sliding) -> Bool {
  0 <= known.low
    and known.high <= 1
    and (known.low == 1) == (any from: Moment {
      sliding.can_start(from) and @must_be_met(past, sliding.window(from))
    })
    and (known.high == 1) == any from: Moment {
      sliding.can_start(from) and @may_be_met(past, sliding.window(from))
    }
}

pub fn Goal.is_met(self, totals: Totals) -> Bool {
  @floors.all(floor => totals.of(floor.total) >= floor.least)
}

// Returns 1 if one of these windows meets the goal and 0 if none does, or both if that depends on
// purchases in progress.
pub fn Goal.evidence(self, tallies: [Tally]) -> Range {
  claim every past: History {
    every sliding: Sliding {
      if past.are_tallies(tallies, sliding) { @is_evidence(result, past, sliding) }
    }
  } by {
    history.least_is_at_most_most(past)
  }

  if tallies.any(tally => @is_met(tally.least)) { return Range.exactly(1) }
  Range { low: 0, high: if tallies.any(tally => @is_met(tally.most)) { 1 } else { 0 } }
}

// Returns the busiest of the windows that are sure to meet the goal.
pub fn Goal.busiest(self, tallies: [Tally]) -> Tally? {
  claim if result is some(tally) { tallies.has(tally) and @is_met(tally.least) }

  var best: Tally? = none
  for tally in tallies {
    if @is_met(tally.least) and not (best is some(other) and @is_as_busy(other, tally)) {
      best = tally
    }
  }

  best
}

fn Goal.is_as_busy(self, one: Tally, other: Tally) -> Bool {
  for (mine, theirs) in [(one.least, other.least), (one.most, other.most)] {
    for Floor { total, .. } in @floors {
      if mine.of(total) != theirs.of(total) { return mine.of(total) > theirs.of(total) }
    }
  }

  true
}
