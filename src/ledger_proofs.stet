// Why a decision keeps its card under the limits.
part of ledger

proof fn oldest_has_exact_totals(ledger: Ledger, number: Int, case: Case) {
  require ledger.is_current(number, case), ledger.is_oldest(number)
  claim every position, known in case.evidence {
    if ledger.policy.measures[position] is :total(_, _) | :goal(_) { known.low == known.high }
  }

  Card { history: past, .. } = ledger.cards.get(case.purchase.card) else return

  // Everything that it counts has been settled.
  prove every entry in past.entries() { entry.number >= number or not entry.is_in_progress }
  prove every total: Total {
    every window: Window {
      if window.number == number { past.most(total, window) <= past.least(total, window) }
    }
  } by {
    totals.counting_more(
      total,
      past.entries(),
      entry => history.may_count(entry, window),
      entry => history.must_count(entry, window),
    )
  }
}

// What's let through is under every limit, even at the top of its totals.
proof fn passing_is_under_limits(ledger: Ledger, number: Int, case: Case, outcome: Outcome) {
  require ledger.is_current(number, case)
  require every rule in ledger.policy.rules {
    if limits.is_limit(rule, ledger.policy.measures) and every condition in rule.conditions {
      case.evidence[condition.measure].high >= condition.allowed.low
    } {
      outcome is :decline
    }
  }

  claim outcome is :decline or ledger.is_under_limits(number, case.purchase)
}
