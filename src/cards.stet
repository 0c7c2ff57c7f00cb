// One card's history, and which of its purchases are in progress. Each change here says that it
// keeps the card under any limits that it was under, so the ledger needn't show that again.
import ./archive { Entry }
import ./history { History }
import ./limits { is_under_limits, keeps_limits }
import ./policy { Policy }
import ./purchases { Purchase }

pub type Card {
  pub readonly history: History = History.new(),
  in_progress: List<Int> = [],  // their numbers, in order
}

pub fn Card.new() -> Card { Card {} }

// The history has gained this purchase, and nothing else has changed.
pub spec fn has_gained(after: History, before: History, number: Int, purchase: Purchase) -> Bool {
  (every entry in before.entries() { after.entries().has(entry) })
    and (any entry in after.entries() { entry.number == number })
    and every entry in after.entries() {
      before.entries().has(entry)
        or (entry.number == number
          and entry.is_in_progress
          and history.is_entry_for(entry, purchase))
    }
}

pub fn Card.admit(edit self, number: Int, purchase: Purchase) {
  claim has_gained(@history, old @history, number, purchase)
  claim every first: Int {
    every policy: Policy {
      if keeps_limits(old @history, first, policy) { keeps_limits(@history, first, policy) }
    }
  } by {
    if keeps_limits(old @history, first, policy) {
      limits.adding_keeps(old @history, @history, first, number, policy)
    }
  }

  @history.tidy()  // This is done as purchases are read, which is paced by the time that it takes.
  @history.add(number, purchase)
  @in_progress.push(number)
}

// Enters a purchase that an earlier run decided. Call `finish_remembering` after the last.
pub fn Card.remember(edit self, number: Int, purchase: Purchase, went_through: Bool) {
  claim every entry in (old @history).entries() { @history.entries().has(entry) }
  claim if went_through {
    any entry in @history.entries() { entry.number == number }
  }

  claim every entry in @history.entries() {
    (old @history).entries().has(entry)
      or (went_through
        and entry.number == number
        and not entry.is_in_progress
        and history.is_entry_for(entry, purchase))
  }

  @history.add(number, purchase)
  @history.settle(number, went_through)
}

pub fn Card.finish_remembering(edit self) {
  claim is_permutation(@history.entries(), (old @history).entries())
  claim every first: Int {
    every policy: Policy {
      if keeps_limits(old @history, first, policy) { keeps_limits(@history, first, policy) }
    }
  } by {
    if keeps_limits(old @history, first, policy) {
      limits.settling_keeps(old @history, @history, first, policy)
    }
  }

  @history.archive_all()
}

// The purchase is under every limit, even if all before it go through.
pub spec fn may_go_through(past: History, policy: Policy, number: Int) -> Bool {
  every entry in past.entries() {
    if entry.number == number { is_under_limits(past, policy, number, entry.at) }
  }
}

pub fn Card.settle(edit self, number: Int, went_through: Bool) {
  claim every entry in (old @history).entries() {
    (entry.number == number and not went_through)
      or any kept in @history.entries() { kept.number == entry.number }
  }

  claim every entry in @history.entries() {
    if entry.number == number {
      went_through
        and any was in (old @history).entries() { entry == Entry { ..was, is_in_progress: false } }
    } else {
      (old @history).entries().has(entry)
    }
  }

  claim every first: Int {
    every policy: Policy {
      if keeps_limits(old @history, first, policy)
          and (not went_through or may_go_through(old @history, policy, number)) {
        keeps_limits(@history, first, policy)
      }
    }
  } by {
    if keeps_limits(old @history, first, policy)
        and (not went_through or may_go_through(old @history, policy, number)) {
      limits.settling_keeps(old @history, @history, first, policy)
    }
  }

  @history.settle(number, went_through)
  @in_progress.remove(@in_progress.partition_point(other => other < number))
}

// Returns the first purchase after this one that's still in progress.
pub fn Card.next_after(self, number: Int) -> Int? {
  @in_progress.get(@in_progress.partition_point(other => other <= number))
}
