// The one-window rule: a rule's totals of one length have to come from one window.
//
// A late purchase is in several windows, and each of its totals is that of that total's busiest. So
// "spend 1h > 500 and towns 1h >= 3" could be met by one hour's spending and another's towns. To
// prevent that, a rule has a *goal* for each length of which it names several totals, and a window
// meets the goal if it meets all their lower bounds. Upper bounds are left to the rule's other
// conditions, since if the busiest window is under one, they all are.
//
// 1. The parser makes each goal a measure, and gives the rule a condition on it if it needs one.
// 2. Whenever a purchase is looked at, `check_all` finds each goal's verdict. That's the measure's
//    evidence, so the judge treats it like any other.
// 3. The reason gives the totals of the busiest window that met the goal, from `tally_for_reason`.
import ./evidence { has_totals }
import ./history { History }
import ./judge { Rule }
import ./measures { Measure, Total }
import ./ranges { Range }
import ./tallies { Tally }
import ./totals { Totals }
import ./windows { Sliding, Window }

pub data Floor { total: Total, least: Int }

// The floors are in the order that the rule names their totals.
pub data Goal { length: Duration, floors: List<Floor> } where length > 0s

// What a purchase's windows say of a goal.
type Verdict =
  | met(Tally)  // One is sure to meet it, and this is the tally of the busiest such.
  | in_doubt    // It's up to purchases in progress.
  | missed      // None can meet it.
  | moot        // One window covers the others, so the totals all come from that one anyway.

// The position of each goal's measure, by its rule's name and then by its length.
pub type RuleGoals = Map<Text, Map<Duration, Size>>

// The tally of each goal that was met, by the position of its measure.
pub type MetGoals = Map<Size, Tally>

// What a rule's condition on a goal allows. Like a limit's other conditions, it has no upper end.
pub const lets_rule_match = Range { low: 1, high: Int.max_value() }

// The window meets the goal even if the purchases in progress are all declined.
spec fn Goal.must_be_met(self, past: History, window: Window) -> Bool {
  every floor in @floors { past.least(floor.total, window) >= floor.least }
}

// It does if they all go through.
spec fn Goal.may_be_met(self, past: History, window: Window) -> Bool {
  every floor in @floors { past.most(floor.total, window) >= floor.least }
}

// The range says exactly whether any window meets the goal.
spec fn Goal.is_exact(self, known: Range, past: History, sliding: Sliding) -> Bool {
  0 <= known.low
    and known.high <= 1
    and (known.low == 1) == (any from: Moment {
      sliding.can_start(from) and @must_be_met(past, sliding.window(from))
    })
    and (known.high == 1) == any from: Moment {
      sliding.can_start(from) and @may_be_met(past, sliding.window(from))
    }
}

// A goal lets its rule match just if a window meets it, unless it's moot.
spec fn Goal.is_evidence(self, known: Range, past: History, number: Int, at: Moment) -> Bool {
  sliding = Sliding { number, at, length: @length }
  @is_exact(known, past, sliding)
    or (known.low == 1 and known.high == 1 and past.has_covering_window(sliding))
}

pub spec fn are_checked(
  evidence: [Range],
  measures: [Measure],
  past: History,
  number: Int,
  at: Moment,
) -> Bool {
  evidence.size == measures.size and every position, known in evidence {
    if measures[position] is :goal(goal) { goal.is_evidence(known, past, number, at) }
  }
}

// Returns the goal for the least that a rule allows of its totals of one length, if it has several.
pub fn Goal.of(length: Duration, floors: Map<Total, Int>) -> Goal? {
  if floors.size < 2 { return none }
  Goal { length, floors: floors.map((total, least) => Floor { total, least }) }
}

// If a window could only fall short in one of the totals, that total's own condition is enough.
pub fn Goal.needs_condition(self) -> Bool {
  @floors.count(floor => floor.least > Measure.total(floor.total, @length).domain().low) > 1
}

// Puts each goal's verdict in the evidence, once the totals have been counted.
pub fn check_all(
  edit evidence: [Range],
  measures: [Measure],
  past: History,
  number: Int,
  at: Moment,
) -> MetGoals {
  proved require has_totals(evidence, measures, past, number, at)

  claim are_checked(evidence, measures, past, number, at)
  claim every position, measure in measures {
    measure is :goal(_) or evidence[position] == (old evidence)[position]
  }

  var met = Map<Size, Tally>(), by_length = Map<Duration, List<Tally>?>()
  for position, measure in measures {
    invariant every length, found in by_length {
      length > 0s and is_found(found, past, Sliding { number, at, length })
    }

    invariant every other, kind in measures {
      if kind is :goal(goal) {
        other >= position or goal.is_evidence(evidence[other], past, number, at)
      } else {
        evidence[other] == (old evidence)[other]
      }
    }

    :goal(goal) = measure else continue
    sliding = Sliding { number, at, length: goal.length }
    verdict: Verdict = if goal.is_out_of_reach(evidence, measures) {
      proof out_of_reach(goal, past, sliding)
      :missed
    } else {
      if not by_length.has(goal.length) { by_length[goal.length] = past.tallies(sliding) }
      if by_length[goal.length] is some(tallies) { goal.verdict(tallies) } else { :moot }
    }

    evidence[position] = verdict.evidence()
    if verdict is :met(tally) { met[position] = tally }
  }

  met
}

// Returns the tally whose totals of this length the rule's reason gives. If there's none, each
// total's own will do.
pub fn tally_for_reason(met: MetGoals, goals: RuleGoals, rule: Rule, length: Duration) -> Tally? {
  if met.is_empty() { return none }  // It only has any for a late purchase.
  met.get(try (try goals.get(rule.name)).get(length))
}

// A moot goal leaves the rule to its other conditions. If it were in doubt whenever those are, that
// would hide what several rules settle between them.
fn Verdict.evidence(self) -> Range {
  match self {
    :met(_) | :moot => Range.exactly(1)
    :in_doubt => Range { low: 0, high: 1 }
    :missed => Range.exactly(0)
  }
}

// Whether some total is too low even in its own busiest window, which saves looking at the others.
fn Goal.is_out_of_reach(self, evidence: [Range], measures: [Measure]) -> Bool {
  @floors.any(floor => {
    measures.find(:total(floor.total, @length)) is some(position)
      and evidence[position].high < floor.least
  })
}

fn Goal.verdict(self, tallies: [Tally]) -> Verdict {
  claim every past: History {
    every sliding: Sliding {
      if past.are_tallies(tallies, sliding) { @is_exact(result.evidence(), past, sliding) }
    }
  } by {
    history.least_is_at_most_most(past)
  }

  if @busiest(tallies) is some(tally) { return :met(tally) }
  if tallies.any(tally => @is_met(tally.most)) { :in_doubt } else { :missed }
}

// Returns the busiest of the windows that are sure to meet the goal.
fn Goal.busiest(self, tallies: [Tally]) -> Tally? {
  claim if result is some(tally) { tallies.has(tally) and @is_met(tally.least) }
  claim every tally in tallies {
    if @is_met(tally.least) { result is not none }
  }

  var best: Tally? = none
  for tally in tallies {
    if @is_met(tally.least) and not (best is some(other) and @is_as_busy(other, tally)) {
      best = tally
    }
  }

  best
}

fn Goal.is_met(self, totals: Totals) -> Bool {
  @floors.all(floor => totals.of(floor.total) >= floor.least)
}

fn Goal.is_as_busy(self, one: Tally, other: Tally) -> Bool {
  for (mine, theirs) in [(one.least, other.least), (one.most, other.most)] {
    for Floor { total, .. } in @floors {
      if mine.of(total) != theirs.of(total) { return mine.of(total) > theirs.of(total) }
    }
  }

  true
}

spec fn is_found(found: List<Tally>?, past: History, sliding: Sliding) -> Bool {
  if found is some(tallies) {
    past.are_tallies(tallies, sliding)
  } else {
    past.has_covering_window(sliding)
  }
}

proof fn out_of_reach(goal: Goal, past: History, sliding: Sliding) {
  require any floor in goal.floors {
    every from: Moment {
      window = sliding.window(from)
      if sliding.can_start(from) {
        past.least(floor.total, window) < floor.least
          and past.most(floor.total, window) < floor.least
      }
    }
  }

  claim goal.is_exact(Range { low: 0, high: 0 }, past, sliding)
}
