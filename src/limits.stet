// What it means for a card to stay under a limit, and why it does. None of this is built.
import ./archive { Entry }
import ./history { History }
import ./judge { Condition, Rule }
import ./measures { Measure, Total }
import ./policy { Policy }
import ./totals { total_of }
import ./windows { Window }

// A limit declines a purchase once some totals are high enough, as "spend 1h > 1500" and
// "spend 1h > 500 and towns 1h >= 3" do. The second also needs one window to have both.
pub spec fn is_limit(rule: Rule, measures: [Measure]) -> Bool {
  rule.outcome is :decline and every condition in rule.conditions {
    condition.allowed.high == Int.max_value() and match measures.get(condition.measure) {
      some(:total(_, _)) => true
      some(:goal(_)) => condition.allowed.low <= 1
      else => false
    }
  }
}

// One of the rule's conditions fails in every window that has this purchase, even if all before it
// go through.
pub spec fn is_under(
  past: History,
  rule: Rule,
  measures: [Measure],
  number: Int,
  at: Moment,
) -> Bool {
  any condition in rule.conditions {
    measures.get(condition.measure) is some(measure)
      and length_of(measure) > 0s
      and every from: Moment {
        if from <= at and at - from < length_of(measure) {
          falls_short(condition, measure, total => past.most(total, Window {
            number,
            from,
            length: length_of(measure),
          }))
        }
      }
  }
}

spec fn length_of(measure: Measure) -> Duration {
  match measure {
    :total(_, length) => length
    :goal(goal) => goal.length
    :amount | :fact(_) => 0s
  }
}

// These totals are too low for the condition.
spec fn falls_short(condition: Condition, measure: Measure, value: fn(Total) -> Int) -> Bool {
  match measure {
    :total(total, _) => value(total) < condition.allowed.low
    :goal(goal) => any floor in goal.floors { value(floor.total) < floor.least }
    :amount | :fact(_) => false
  }
}

// Every purchase that has gone through, from the number `first` on, is under the limit.
pub spec fn keeps(past: History, first: Int, rule: Rule, measures: [Measure]) -> Bool {
  every entry in past.entries() {
    entry.number < first
      or entry.is_in_progress
      or is_under(past, rule, measures, entry.number, entry.at)
  }
}

pub spec fn keeps_limits(past: History, first: Int, policy: Policy) -> Bool {
  every rule in policy.rules {
    if is_limit(rule, policy.measures) { keeps(past, first, rule, policy.measures) }
  }
}

pub spec fn is_under_limits(past: History, policy: Policy, number: Int, at: Moment) -> Bool {
  every rule in policy.rules {
    if is_limit(rule, policy.measures) { is_under(past, rule, policy.measures, number, at) }
  }
}

// When a purchase is settled no total rises, so only that purchase has to be looked at.
pub proof fn settling_keeps(before: History, after: History, first: Int, policy: Policy) {
  require keeps_limits(before, first, policy)
  require every total: Total {
    every window: Window { after.most(total, window) <= before.most(total, window) }
  }

  require every entry in after.entries() {
    entry.number < first
      or before.entries().has(entry)
      or is_under_limits(before, policy, entry.number, entry.at)
  }

  claim keeps_limits(after, first, policy)
}

// A new purchase is in progress, and doesn't count for those before it.
pub proof fn adding_keeps(
  before: History,
  after: History,
  first: Int,
  number: Int,
  policy: Policy,
) {
  require keeps_limits(before, first, policy)
  require every total: Total {
    every window: Window {
      if window.number < number { after.most(total, window) == before.most(total, window) }
    }
  }

  require every entry in after.entries() {
    entry.is_in_progress or (entry.number < number and before.entries().has(entry))
  }

  claim keeps_limits(after, first, policy)
}

spec fn went_through_in(entry: Entry, from: Moment, span: Duration) -> Bool {
  not entry.is_in_progress and from <= entry.at and entry.at - from < span
}

// Take any stretch of time that's no longer than the rule's windows. If any purchase in it has gone
// through from the number `first` on, then all that ever have don't reach the limit together.
pub spec fn holds_in_stretch(
  past: History,
  first: Int,
  rule: Rule,
  measures: [Measure],
  from: Moment,
  span: Duration,
) -> Bool {
  if (any entry in past.entries() { entry.number >= first and went_through_in(entry, from, span) })
      and every condition in rule.conditions {
        measures.get(condition.measure) is some(measure) and span <= length_of(measure)
      } {
    any condition in rule.conditions {
      measures.get(condition.measure) is some(measure)
        and falls_short(
          condition,
          measure,
          total => total_of(total, past.entries(), entry => went_through_in(entry, from, span)),
        )
    }
  } else {
    true
  }
}

// The last of them to arrive had all the others in its windows.
pub proof fn last_arrival_saw_all(
  past: History,
  first: Int,
  rule: Rule,
  measures: [Measure],
  from: Moment,
  span: Duration,
) {
  require keeps(past, first, rule, measures)
  claim holds_in_stretch(past, first, rule, measures, from, span)

  entries = past.entries()
  if last_to_arrive(entries, from, span) is some(last) {
    prove every total: Total {
      every length: Duration {
        if span <= length and length > 0s {
          total_of(total, entries, entry => went_through_in(entry, from, span))
            <= past.most(total, Window { number: last.number, from, length })
        }
      }
    } by {
      if span <= length and length > 0s {
        window = Window { number: last.number, from, length }
        totals.counting_more(
          total,
          entries,
          entry => went_through_in(entry, from, span),
          entry => history.may_count(entry, window),
        )
      }
    }
  }
}

spec fn last_to_arrive(entries: [Entry], from: Moment, span: Duration) -> Entry? {
  claim if result is some(last) { entries.has(last) and went_through_in(last, from, span) }
  claim every entry in entries {
    if went_through_in(entry, from, span) { result is some(last) and entry.number <= last.number }
  }

  entry = try entries.last()
  best = last_to_arrive(entries[..entries.size - 1], from, span)
  if not went_through_in(entry, from, span) { return best }
  if best is some(other) and other.number > entry.number { other } else { entry }
}
