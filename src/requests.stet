// Which lookups the purchases in progress are waiting for, and which to start next. Purchases that
// need the same fact at the same time share one lookup.
import sorted { SortedSet }
import ./measures { Fact }
import ./purchases { Purchase }

// One fact about one merchant or device.
pub data Lookup { fact: Fact, subject: Text }

pub spec fn Lookup.is_about(self, purchase: Purchase) -> Bool {
  match @fact {
    :merchant_risk | :merchant_age => @subject == purchase.merchant
    :device_age | :device_cards => @subject == purchase.device
  }
}

pub fn Lookup.about(purchase: Purchase, fact: Fact) -> Lookup {
  claim result.fact == fact and result.is_about(purchase)

  match fact.subject {
    :merchant => Lookup { fact, subject: purchase.merchant }
    :device => Lookup { fact, subject: purchase.device }
  }
}

// The highest goes first. If a backlog were served oldest first, every lookup would start just
// before its deadline, and none would finish in time.
data Turn { is_first_try: Bool, number: Int }

Turn is Ordered

data Rest { lookup: Lookup, until: MonotonicTime }

fn ends_sooner(one: Rest, other: Rest) -> Bool { one.until < other.until }

// Purchases are known here by their numbers.
pub type Requests {
  needs: Map<Int, List<Lookup>> = Map(),
  askers: Map<Lookup, Set<Int>> = Map(),  // the same pairs as `needs`, from the other side
  running: Set<Lookup> = Set(),
  tried: Set<Lookup> = Set(),  // those that have been started since they were last unwanted
  // those that have failed, and can't start until then
  resting: Map<Lookup, MonotonicTime> = Map(),
  rests: Heap<Rest> = Heap(),                // the same, along with some that have been forgotten
  turns: SortedSet<Turn> = SortedSet.new(),  // Sharing a lookup may have left a turn too high.
}
  claim every lookup, numbers in @askers {
    every number in numbers { @is_needed_by(lookup, number) }
  }

pub spec fn Requests.is_needed_by(self, lookup: Lookup, number: Int) -> Bool {
  @needs.get(number) is some(lookups) and lookups.has(lookup)
}

pub fn Requests.new() -> Requests { Requests {} }

// Replaces what a purchase is waiting for. A purchase that's decided waits for nothing.
pub fn Requests.set_needs(edit self, number: Int, take lookups: List<Lookup>) {
  claim every lookup: Lookup { @is_needed_by(lookup, number) == (old lookups).has(lookup) }
  claim every other: Int {
    other == number or @needs.get(other) == (old @needs).get(other)
  }

  earlier = @needs.swap_remove(number) else []
  for done, lookup in earlier {
    invariant every wanted, numbers in @askers {
      every other in numbers {
        if other == number {
          earlier[done..].has(wanted)
        } else {
          (old self).is_needed_by(wanted, other)
        }
      }
    }

    edit askers = @askers.get(lookup) else panic("every need has its asker")
    askers.swap_remove(number)
    if askers.is_empty() { @askers.swap_remove(lookup) }
  }

  for lookup in lookups {
    invariant every wanted, numbers in @askers {
      every other in numbers {
        if other == number { lookups.has(wanted) } else { (old self).is_needed_by(wanted, other) }
      }
    }

    @askers.get_or_insert(lookup, Set()).add(number)
  }

  for lookup in earlier {
    if @askers.has(lookup) { continue }
    @tried.swap_remove(lookup)
    @resting.swap_remove(lookup)
  }

  if not lookups.is_empty() { @needs[number] = lookups }
  @line_up(number)
}

// Returns the lookup that this purchase would start next.
fn Requests.next_for(self, number: Int) -> Lookup? {
  (try @needs.get(number))
    .filter(lookup => not @running.has(lookup) and not @resting.has(lookup))
    .min_by(lookup => @tried.has(lookup))
}

// Gives a purchase the turn that it should have now, if any.
fn Requests.line_up(edit self, number: Int) {
  for is_first_try in [false, true] { _ = @turns.remove(Turn { is_first_try, number }) }
  if @next_for(number) is some(lookup) {
    _ = @turns.add(Turn { is_first_try: not @tried.has(lookup), number })
  }
}

pub fn Requests.is_wanted(self, lookup: Lookup) -> Bool { @askers.has(lookup) }

pub fn Requests.has_asker(self) -> Bool { @next_asker() is not none }

pub fn Requests.next_asker(self) -> Int? { @turns.last()?.number }

// Marks one of a purchase's lookups as running and returns it, if it's really that purchase's turn.
pub fn Requests.start_lookup(edit self, number: Int) -> Lookup? {
  claim if result is some(lookup) {
    @needs[number].has(lookup) and not (old @running).has(lookup)
  }

  @line_up(number)
  if @next_asker() != number { return none }

  lookup = try @next_for(number)
  @running.add(lookup)
  @tried.add(lookup)
  @line_up(number)
  lookup
}

// Ends a lookup that found its fact, and returns the purchases that were waiting for it, oldest
// first. Unless their needs are then changed, it will be started again.
pub fn Requests.finish_lookup(edit self, lookup: Lookup) -> List<Int> {
  claim every number in result { @is_needed_by(lookup, number) }

  @running.swap_remove(lookup)
  @tried.swap_remove(lookup)
  @line_up_askers(lookup)
  (@askers.get(lookup) else return []).keys().sorted()
}

// Ends a lookup that brought nothing. If it's still wanted, it rests until this time.
pub fn Requests.fail_lookup(edit self, lookup: Lookup, until: MonotonicTime) {
  @running.swap_remove(lookup)

  // One that was dropped as unwanted may have new askers, for whom it hasn't been tried.
  if not @tried.has(lookup) { return @line_up_askers(lookup) }

  @resting[lookup] = until
  @rests.push(Rest { lookup, until }, ends_sooner)
}

pub fn Requests.next_retry(self) -> MonotonicTime? { @rests.peek()?.until }

pub fn Requests.allow_retries(edit self, now: MonotonicTime) {
  while @next_retry() is some(time) and time <= now {
    Rest { lookup, until } = @rests.pop(ends_sooner) else panic("there's a next one")
    if @resting.get(lookup) != until { continue }
    @resting.swap_remove(lookup)
    @line_up_askers(lookup)
  }
}

fn Requests.line_up_askers(edit self, lookup: Lookup) {
  for number in (@askers.get(lookup) else return).keys() { @line_up(number) }
}
