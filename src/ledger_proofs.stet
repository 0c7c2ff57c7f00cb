// Why a decision keeps its card under the limits.
part of ledger

proof fn oldest_has_exact_totals(ledger: Ledger, number: Int, case: Case) {
  require ledger.is_current(number, case), ledger.is_oldest(number)
  claim every position, known in case.evidence {
    if ledger.policy.measures[position] is :total(_, _) | :one_window(_) { known.low == known.high }
  }

  Card { history: past, .. } = ledger.cards.get(case.purchase.card) else return

  // Everything that it counts has been settled.
  prove every entry in past.entries() { entry.number >= number or not entry.is_in_progress }
  prove every total: Total {
    every window: Window {
      if window.number == number { past.most(total, window) <= past.least(total, window) }
    }
  } by {
    totals.counting_more(
      total,
      past.entries(),
      entry => history.may_count(entry, window),
      entry => history.must_count(entry, window),
    )
  }
}

proof fn out_of_reach(goal: Goal, past: History, sliding: Sliding) {
  require any floor in goal.floors {
    every from: Moment {
      window = sliding.window(from)
      if sliding.can_start(from) {
        past.least(floor.total, window) < floor.least
          and past.most(floor.total, window) < floor.least
      }
    }
  }

  claim goal.is_evidence(Range { low: 0, high: 0 }, past, sliding)
}

// What's let through is under every limit, even at the top of its totals.
proof fn passing_is_under_limits(ledger: Ledger, number: Int, case: Case, outcome: Outcome) {
  require ledger.is_current(number, case)
  require every rule in ledger.policy.rules {
    if limits.is_limit(rule, ledger.policy.measures) and every condition in rule.conditions {
      case.evidence[condition.measure].high >= condition.allowed.low
    } {
      outcome is :decline
    }
  }

  claim outcome is :decline or ledger.is_under_limits(number, case.purchase)
}
