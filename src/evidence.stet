// What's known about one purchase while it's in progress: its amount, its card's totals and the
// facts that have been looked up.
import ./goals { MetGoals }
import ./history { History }
import ./measures { Fact, Measure }
import ./purchases { Purchase }
import ./ranges { Range }
import ./requests { Lookup }
import ./windows { Sliding }

// A purchase that's in progress. Its evidence has a range for each of the policy's measures.
pub data Case {
  purchase: Purchase,
  arrived: MonotonicTime,
  evidence: List<Range>,
  met_goals: MetGoals = Map(),
}

pub spec fn has_own_facts(case: Case, measures: [Measure], found: [(Lookup, Int)]) -> Bool {
  case.evidence.size == measures.size and every position, known in case.evidence {
    match measures[position] {
      :amount => known.low == case.purchase.amount.units and known.high == known.low
      :total(_, _) | :goal(_) => true
      :fact(fact) => (known.low == 0 and known.high == fact.highest)
        or any (lookup, value) in found {
          lookup.fact == fact
            and lookup.is_about(case.purchase)
            and known.low == value
            and known.high == value
        }
    }
  }
}

pub spec fn has_totals(
  evidence: [Range],
  measures: [Measure],
  past: History,
  number: Int,
  at: Moment,
) -> Bool {
  evidence.size == measures.size and every position, known in evidence {
    if measures[position] is :total(total, length) {
      length > 0s and past.is_total(known, total, Sliding { number, at, length })
    }
  }
}

// The case's totals and goals are those that this history gives the purchase with this number.
pub spec fn Case.is_counted(self, measures: [Measure], past: History, number: Int) -> Bool {
  has_totals(@evidence, measures, past, number, @purchase.at)
    and goals.are_checked(@evidence, measures, past, number, @purchase.at)
}

// Only the amount is known at first.
pub fn Case.new(purchase: Purchase, arrived: MonotonicTime, measures: [Measure]) -> Case {
  Case { purchase, arrived, evidence: measures.map(measure => first_evidence(measure, purchase)) }
}

fn first_evidence(measure: Measure, purchase: Purchase) -> Range {
  if measure is :amount { Range.exactly(purchase.amount.units) } else { measure.domain() }
}

pub fn Case.learn(edit self, measures: [Measure], fact: Fact, value: Int) {
  position = measures.find(:fact(fact)) else panic("a rule asked for the fact")
  @evidence[position] = Range.exactly(value)
}

pub fn Case.recount(edit self, measures: [Measure], past: History, number: Int) {
  proved require @evidence.size == measures.size

  claim @is_counted(measures, past, number)
  claim @purchase == old @purchase and @arrived == old @arrived
  claim every position, measure in measures {
    measure is :total(_, _) | :goal(_) or @evidence[position] == (old @evidence)[position]
  }

  count_totals(edit @evidence, measures, past, number, @purchase.at)
  @met_goals = goals.check_all(edit @evidence, measures, past, number, @purchase.at)
}

fn count_totals(
  edit evidence: [Range],
  measures: [Measure],
  past: History,
  number: Int,
  at: Moment,
) {
  proved require evidence.size == measures.size

  claim has_totals(evidence, measures, past, number, at)
  claim every position, measure in measures {
    measure is :total(_, _) or evidence[position] == (old evidence)[position]
  }

  for position, measure in measures {
    :total(total, length) = measure else continue
    evidence[position] = past.total(total, Sliding { number, at, length })
  }
}
