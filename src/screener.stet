// Chooses which purchase to look at next, and what to look up for it. It never waits and has no
// clock, so the worker tells it what has happened and takes the answers that follow.
import ./backlog { Backlog }
import ./decisions { Decision }
import ./disk_times { DiskTimes, Save }
import ./evidence { Case }
import ./judge
import ./ledger { Ledger, Settled }
import ./policy { Policy }
import ./purchases { Purchase }
import ./requests { Lookup, Requests }

pub data Answer { purchase: Purchase, decision: Decision, arrived: MonotonicTime, is_resend: Bool }

// A purchase came with the id of a different one.
pub data IdInUse {}

pub type Screener {
  ledger: Ledger,
  stale: Deque<Int> = Deque(),  // the cases whose evidence may have changed
  marked: Set<Int> = Set(),     // the same cases, to find them quickly
  requests: Requests = Requests.new(),
  answers: List<Answer> = [],
  backlog: Backlog,
  disk: DiskTimes = DiskTimes.new(),
  left_open: Int? = none,  // the case that was just looked at, unless that decided it
}
  // A purchase only waits for facts about its own merchant and device, and so gets no others.
  claim every number: Int {
    every lookup: Lookup {
      if @requests.is_needed_by(lookup, number) {
        @ledger.admitted.get(number) is some(purchase) and lookup.is_about(purchase)
      }
    }
  }
  // Every answer, first or resent, is the one decision that's recorded for that very purchase.
  claim every answer in @answers {
    @ledger.register.holds(answer.purchase)
      and @ledger.register.decision(answer.purchase.id) == answer.decision
  }
  claim every method except [finish_lookup] { @ledger.found == (old @ledger).found }
  // A purchase keeps the time of its arrival.
  claim every method {
    every number: Int {
      if (old @ledger).cases.get(number) is some(before)
          and @ledger.cases.get(number) is some(after) {
        after.arrived == before.arrived
      }
    }
  }
  // Only `step` can call time.
  claim every method except [step, consider, remember] { has_no_new_fallback(old @ledger, @ledger) }
  // A new decision is never recorded without an answer to send.
  claim every method except [remember] {
    every id: Text {
      @ledger.register.decision(id) == (old @ledger).register.decision(id)
        or any answer in @answers { answer.purchase.id == id }
    }
  }

spec fn has_no_new_fallback(before: Ledger, after: Ledger) -> Bool {
  every id: Text {
    if after.register.decision(id) is some(decision) and decision.basis is :fallback {
      before.register.decision(id) == decision
    }
  }
}

spec fn is_needed(policy: Policy, case: Case, lookup: Lookup) -> Bool {
  lookup.is_about(case.purchase) and any position in 0..policy.measures.size {
    policy.measures[position] == :fact(lookup.fact)
      and judge.has_effect(policy.rules, case.evidence, position)
  }
}

// Going by its current evidence, this lookup could change the purchase's outcome.
spec fn could_change(ledger: Ledger, number: Int, lookup: Lookup) -> Bool {
  ledger.cases.get(number) is some(case)
    and ledger.is_current(number, case)
    and is_needed(ledger.policy, case, lookup)
}

pub fn Screener.new(take policy: Policy) -> Screener {
  Screener { backlog: Backlog.new(policy), ledger: Ledger.new(policy) }
}

// Takes in a purchase that an earlier run decided, before any new one. Returns false if its id is
// in use.
pub fn Screener.remember(edit self, purchase: Purchase, decision: Decision) -> Bool {
  claim result == not (old @ledger).register.records.has(purchase.id)
  claim if result {
    @ledger.admitted == (old @ledger).admitted + [purchase]
      and @ledger.register.decision(purchase.id) == decision
  }

  // It's neither answered nor looked up, and no other purchase is decided.
  claim @answers == old @answers and identical(@requests, old @requests)
  claim every id: Text {
    id == purchase.id or @ledger.register.decision(id) == (old @ledger).register.decision(id)
  }

  @ledger.remember(purchase, decision)
}

pub fn Screener.finish_remembering(edit self) { @ledger.finish_remembering() }

// A guess at the time that a late purchase would take on the busiest card.
pub fn Screener.time_if_late(self) -> Duration {
  backlog.time_if_late(@ledger.policy, @ledger.longest_history())
}

// Takes in a purchase. Each has to have arrived no earlier than the last.
pub fn Screener.receive(edit self, take purchase: Purchase, arrived: MonotonicTime) {
  // A new purchase is always entered in the ledger.
  claim if not (old @ledger).register.records.has((old purchase).id) {
    succeeds and @ledger.admitted == (old @ledger).admitted + [old purchase]
  }

  // If it has to wait, its deadline runs from when it arrived.
  claim if @ledger.cases.get((old @ledger).next_number) is some(case) { case.arrived == arrived }

  // A resend is never refused, and is answered at once if the original has been.
  claim if (old @ledger).register.holds(old purchase) {
    succeeds
      and if (old @ledger).register.decision((old purchase).id) is some(decision) {
        @answers.last() is some(answer)
          and answer.purchase == old purchase
          and answer.decision == decision
      }
  }

  // A resent purchase doesn't count again, or start anything.
  claim if (old @ledger).register.records.has((old purchase).id) {
    @ledger.has_same_cards(old @ledger) and identical(@requests, old @requests)
  }

  number = @ledger.next_number
  match @ledger.admit(purchase, arrived) {
    :first => {
      @backlog.owe_answer()
      @consider(number)
    }
    :in_progress => @backlog.owe_resend()
    :decided(decision) => @answers.push(Answer { purchase, decision, arrived, is_resend: true })
    :conflict => fail IdInUse {}
  }
}

pub fn Screener.has_asker(self) -> Bool { @requests.has_asker() }

// Turns to the next purchase that has asked for a lookup, and returns one to start if it still
// needs it. The lookup's end has to be reported to `finish_lookup` or `fail_lookup`.
pub fn Screener.start_lookup(edit self) -> Lookup? {
  claim if result is some(lookup) {
    any number: Int { could_change(@ledger, number, lookup) }
  }

  number = try @requests.next_asker()
  @consider(number)  // What's been learned since it asked may have made the lookup needless.
  @requests.start_lookup(number)
}

pub fn Screener.is_wanted(self, lookup: Lookup) -> Bool { @requests.is_wanted(lookup) }

pub fn Screener.finish_lookup(edit self, lookup: Lookup, value: Int) {
  // Nothing is learned but what this lookup brought.
  claim every fact in @ledger.found {
    (old @ledger).found.has(fact) or (fact.0 == lookup and value == fact.1)
  }

  for number in @requests.finish_lookup(lookup) {
    @ledger.learn(number, lookup, value)
    @mark_stale(number)
  }
}

// If it's still wanted, it can be started again once `allow_retries` has been given this time.
pub fn Screener.fail_lookup(edit self, lookup: Lookup, retry_at: MonotonicTime) {
  @requests.fail_lookup(lookup, retry_at)
}

pub fn Screener.next_retry(self) -> MonotonicTime? { @requests.next_retry() }

pub fn Screener.allow_retries(edit self, now: MonotonicTime) { @requests.allow_retries(now) }

// Notes how long the last call of `receive`, `start_lookup` or `step` took. That depends on the
// rules, the card and the machine, and shows how much time to keep for the purchase's last look.
pub fn Screener.note_effort(edit self, took: Duration) {
  if @left_open.take() is some(number) { @backlog.note_effort(number, took) }
}

pub fn Screener.note_save(edit self, save: Save) { @disk.note_save(save) }

// Returns when the disk has to be timed again. That's only needed while a purchase is waiting, and
// not if a new decision is about to be saved.
pub fn Screener.timing_due(self) -> MonotonicTime? {
  if @is_idle() or @answers.any(answer => not answer.is_resend) { return none }
  @disk.timing_due()
}

// Returns when the oldest purchase has to be decided, or none if nothing is in progress. The last
// tenth of the deadline is kept for sending answers, or up to half if the backlog or the disk needs
// it.
pub fn Screener.next_cutoff(self, now: MonotonicTime) -> MonotonicTime? {
  oldest = try @ledger.cases.first()
  deadline = @ledger.policy.deadline
  needed = max(deadline / 10, @backlog.time_needed()) + @disk.time_for_saving(now)
  oldest.value.arrived + (deadline - max(deadline / 10, min(needed, deadline / 2)))
}

// Whether more input may be read. The backlog has to be answerable in the time that's kept for it.
pub fn Screener.has_room(self) -> Bool { @backlog.time_needed() < @ledger.policy.deadline / 2 }

pub fn Screener.is_idle(self) -> Bool { @ledger.cases.is_empty() }

pub fn Screener.has_work(self, now: MonotonicTime) -> Bool {
  @is_overdue(now) or not @stale.is_empty()
}

pub fn Screener.is_overdue(self, now: MonotonicTime) -> Bool {
  // Time is up by nine tenths of the deadline, at the latest.
  claim if @ledger.cases.first() is some(oldest)
      and now >= oldest.value.arrived + (@ledger.policy.deadline - @ledger.policy.deadline / 10) {
    result
  }

  // Whatever else is going on, a purchase gets half of it for its lookups.
  claim if result {
    @ledger.cases.first() is some(oldest)
      and now >= oldest.value.arrived + @ledger.policy.deadline / 2
  }

  @next_cutoff(now) is some(cutoff) and cutoff <= now
}

// Looks again at one purchase, so that a long backlog can't keep answers from being sent.
pub fn Screener.step(edit self, now: MonotonicTime) {
  // There's no fallback before time is up, and once it is, the oldest purchase is decided.
  claim if (old self).is_overdue(now) {
    (old @ledger).cases.first() is some(oldest) and not @ledger.cases.has(oldest.key)
  } else {
    has_no_new_fallback(old @ledger, @ledger)
  }

  // Only the oldest is ever forced to a decision. Nothing before it is in progress, so even a
  // fallback is decided on exact totals.
  if @is_overdue(now) and @ledger.cases.first() is some(oldest) {
    return @consider(oldest.key, is_time_up: true)
  }

  number = @stale.pop_front() else return
  @marked.swap_remove(number)
  case = @ledger.cases.get(number) else return  // It was decided while it waited in line.
  @mark_next_stale(copy case.purchase.card, number)
  @consider(number)
}

pub fn Screener.has_answers(self) -> Bool { not @answers.is_empty() }

pub fn Screener.take_answers(edit self) -> List<Answer> { replace(edit @answers, []) }

// Answers a purchase, or else notes what it's waiting for.
fn Screener.consider(edit self, number: Int, is_time_up: Bool = false) {
  proved require if is_time_up { @ledger.is_oldest(number) }

  claim if is_time_up {
    not @ledger.cases.has(number)
  } else {
    has_no_new_fallback(old @ledger, @ledger)
  }

  claim every lookup: Lookup {
    if @requests.is_needed_by(lookup, number) { could_change(@ledger, number, lookup) }
  }

  settled = @ledger.consider(number, is_time_up) else {
    @requests.set_needs(number, needed_lookups(@ledger.policy, @ledger.case(number)))
    @left_open = number
    return
  }

  @requests.set_needs(number, [])
  @left_open = none
  @backlog.note_answered(number, settled.resends)
  add_answers(edit @answers, settled)
  @mark_next_stale(settled.case.purchase.card, number)
}

// Adds the purchase's answer, and a copy for each resend that was waiting.
fn add_answers(edit answers: List<Answer>, settled: Settled) {
  claim answers.size == (old answers).size + 1 + settled.resends
    and (old answers).is_prefix_of(answers)
  claim every answer in answers[(old answers).size..] {
    answer.purchase == settled.case.purchase and answer.decision == settled.decision
  }

  Case { purchase, arrived, .. } = settled.case
  for sent in 0..=settled.resends {
    answers.push(Answer { purchase, decision: settled.decision, arrived, is_resend: sent > 0 })
  }
}

fn needed_lookups(policy: Policy, case: Case) -> List<Lookup> {
  claim every lookup in result { is_needed(policy, case, lookup) }

  var needed = List<Lookup>()
  for position, measure in policy.measures {
    if measure is :fact(fact) and judge.matters(policy.rules, case.evidence, position) {
      needed.push(Lookup.about(case.purchase, fact))
    }
  }

  needed
}

// A decision changes the totals of all the card's later purchases. Only the next is marked here,
// and `step` passes the mark along, so that a run of decisions doesn't recount them all each time.
fn Screener.mark_next_stale(edit self, card: Str, number: Int) {
  if @ledger.next_on_card(card, number) is some(next) { @mark_stale(next) }
}

fn Screener.mark_stale(edit self, number: Int) {
  if @marked.add(number) { @stale.push_back(number) }
}
