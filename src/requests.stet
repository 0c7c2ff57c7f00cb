// Which lookups the purchases in progress are waiting for, and which to start next. Purchases that
// need the same fact at the same time share one lookup.
import sorted { SortedSet }
import ./measures { Fact }
import ./purchases { Purchase }

// One fact about one merchant or device.
pub data Lookup { fact: Fact, subject: Text }

pub spec fn Lookup.is_about(self, purchase: Purchase) -> Bool {
  match @fact {
    :merchant_risk | :merchant_age => @subject == purchase.merchant
    :device_age | :device_cards => @subject == purchase.device
  }
}

pub fn Lookup.about(purchase: Purchase, fact: Fact) -> Lookup {
  claim result.fact == fact and result.is_about(purchase)

  match fact.subject {
    :merchant => Lookup { fact, subject: purchase.merchant }
    :device => Lookup { fact, subject: purchase.device }
  }
}

// Purchases are known here by their numbers.
pub type Requests {
  needs: Map<Int, List<Lookup>> = Map(),
  askers: Map<Lookup, Set<Int>> = Map(),  // the same pairs as `needs`, from the other side
  running: Set<Lookup> = Set(),
  unserved: SortedSet<Int> = SortedSet.new(),  // those that may need a lookup that isn't running
}
  claim every lookup, numbers in @askers {
    every number in numbers { @is_needed_by(lookup, number) }
  }

pub spec fn Requests.is_needed_by(self, lookup: Lookup, number: Int) -> Bool {
  @needs.get(number) is some(lookups) and lookups.has(lookup)
}

pub fn Requests.new() -> Requests { Requests {} }

// Replaces what a purchase is waiting for. A purchase that's decided waits for nothing.
pub fn Requests.set_needs(edit self, number: Int, take lookups: List<Lookup>) {
  claim every lookup: Lookup { @is_needed_by(lookup, number) == (old lookups).has(lookup) }
  claim every other: Int {
    other == number or @needs.get(other) == (old @needs).get(other)
  }

  earlier = @needs.swap_remove(number) else []
  for done, lookup in earlier {
    invariant every wanted, numbers in @askers {
      every other in numbers {
        if other == number {
          earlier[done..].has(wanted)
        } else {
          (old self).is_needed_by(wanted, other)
        }
      }
    }

    edit askers = @askers.get(lookup) else panic("every need has its asker")
    askers.swap_remove(number)
    if askers.is_empty() { @askers.swap_remove(lookup) }
  }

  for lookup in lookups {
    invariant every wanted, numbers in @askers {
      every other in numbers {
        if other == number { lookups.has(wanted) } else { (old self).is_needed_by(wanted, other) }
      }
    }

    @askers.get_or_insert(lookup, Set()).add(number)
  }

  if lookups.all(lookup => @running.has(lookup)) {
    _ = @unserved.remove(number)
  } else {
    _ = @unserved.add(number)
  }

  if not lookups.is_empty() { @needs[number] = lookups }
}

pub fn Requests.is_wanted(self, lookup: Lookup) -> Bool { @askers.has(lookup) }

// The newest purchase goes first. If a backlog were served in order, every lookup would start just
// before its deadline, and none would finish in time.
pub fn Requests.next_asker(self) -> Int? { @unserved.last() }

// Marks one of a purchase's lookups as running and returns it, unless they're all running already.
pub fn Requests.start_for(edit self, number: Int) -> Lookup? {
  claim if result is some(lookup) {
    @needs[number].has(lookup) and not (old @running).has(lookup)
  }

  idle = (try @needs.get(number)).filter(lookup => not @running.has(lookup))
  if idle.size <= 1 { _ = @unserved.remove(number) }
  lookup = try idle.first()
  @running.add(lookup)
  lookup
}

// Ends a lookup, and returns the purchases that were waiting for it, oldest first. Unless their
// needs are then changed, it will be started again.
pub fn Requests.finish(edit self, lookup: Lookup) -> List<Int> {
  claim every number in result { @is_needed_by(lookup, number) }

  @running.swap_remove(lookup)
  askers = @askers.get(lookup) else return []
  for number in askers { _ = @unserved.add(number) }
  askers.keys().sorted()
}
