// The state of all the purchases and cards. It never waits and has no clock, so the worker tells it
// what has happened and takes the answers that follow.
//
// A purchase's totals count only what arrived before it. So the answers are those that screening
// one purchase at a time would give, and no two purchases can wait for each other.
import sorted { SortedMap }
import ./archive { Window }
import ./backlog { Backlog }
import ./decisions { Decision }
import ./history { History }
import ./measures { Measure }
import ./policy { Policy }
import ./purchases { Purchase }
import ./ranges { Range }
import ./register { Register }
import ./requests { Lookup, Requests }

pub data Answer { purchase: Purchase, decision: Decision, arrived: MonotonicTime, is_resend: Bool }

// A purchase came with the id of a different one.
pub data IdInUse {}

// A purchase that's in progress. Its evidence has a range for each of the policy's measures.
data Case {
  purchase: Purchase,
  arrived: MonotonicTime,
  evidence: List<Range>,
  is_stale: Bool = false,
}

// `in_progress` has the numbers of the card's cases, in order.
data Card { history: History = History.new(), in_progress: List<Int> = [] }

pub type Screener {
  policy: Policy,
  register: Register = Register.new(),
  next_number: Int = 0,
  cases: SortedMap<Int, Case> = SortedMap.new(),
  cards: Map<Text, Card> = Map(),
  stale: Deque<Int> = Deque(),  // the cases whose evidence may have changed
  requests: Requests = Requests.new(),
  answers: List<Answer> = [],
  backlog: Backlog = Backlog.new(),
  left_open: Int? = none,  // the case that was just looked at, unless that decided it
}

pub fn Screener.new(take policy: Policy) -> Screener { Screener { policy } }

// Takes in a purchase. Each has to have arrived no earlier than the last.
pub fn Screener.receive(edit self, take purchase: Purchase, arrived: MonotonicTime) {
  // A resent purchase doesn't count again, or start anything.
  claim if (old @register).records.has((old purchase).id) {
    identical(@cards, old @cards) and identical(@requests, old @requests)
  }

  match @register.admit(purchase) {
    :first => @open_case(purchase, arrived)
    :in_progress => @backlog.owe_answer()
    :decided(decision) => @answers.push(Answer { purchase, decision, arrived, is_resend: true })
    :conflict => fail IdInUse {}
  }
}

fn Screener.open_case(edit self, take purchase: Purchase, arrived: MonotonicTime) {
  number = @next_number
  @next_number += 1

  edit card = @cards.get_or_insert(purchase.card, Card {})
  card.history.add(number, purchase)
  card.in_progress.push(number)

  evidence = @policy.measures.map(measure => first_evidence(measure, purchase))
  _ = @cases.put(number, Case { purchase, arrived, evidence })
  @backlog.owe_answer()
  @consider(number)
}

fn first_evidence(measure: Measure, purchase: Purchase) -> Range {
  if measure is :amount { Range.exactly(purchase.amount.units) } else { measure.domain() }
}

pub fn Screener.has_asker(self) -> Bool { @requests.next_asker() is not none }

// Turns to the next purchase that has asked for a lookup, and returns one to start if it still
// needs it. The lookup's end has to be reported to `finish_lookup`.
pub fn Screener.start_lookup(edit self) -> Lookup? {
  number = try @requests.next_asker()
  @consider(number)  // What's been learned since it asked may have made the lookup needless.
  @requests.start_for(number)
}

pub fn Screener.is_wanted(self, lookup: Lookup) -> Bool { @requests.is_wanted(lookup) }

// `value` is none if the lookup brought nothing, and then it's started again while it's wanted.
pub fn Screener.finish_lookup(edit self, lookup: Lookup, value: Int?) {
  askers = @requests.finish(lookup)
  found = value else return
  position = @policy.measures.find(:fact(lookup.fact)) else panic("a rule asked for the fact")
  for number in askers {
    edit case = @cases.get(number) else panic("an asker is in progress")
    case.evidence[position] = Range.exactly(found)
    @mark_stale(number)
  }
}

// Notes how long the last call of `receive`, `start_lookup` or `step` took. That depends on the
// rules, the card and the machine, and shows how much time to keep for the purchase's last look.
pub fn Screener.note_effort(edit self, took: Duration) {
  if @left_open.take() is some(number) { @backlog.note_effort(number, took) }
}

// Returns when the oldest purchase has to be decided, or none if nothing is in progress. The last
// tenth of the deadline is kept for sending answers, or more if that's too short for the backlog.
pub fn Screener.next_cutoff(self) -> MonotonicTime? {
  oldest = try @cases.first()
  reserve = max(@policy.deadline / 10, @backlog.time_needed())
  oldest.value.arrived + (@policy.deadline - reserve)
}

pub fn Screener.has_work(self, now: MonotonicTime) -> Bool {
  @is_overdue(now) or not @stale.is_empty()
}

pub fn Screener.is_overdue(self, now: MonotonicTime) -> Bool {
  @next_cutoff() is some(cutoff) and cutoff <= now
}

// Looks again at one purchase, so that a long backlog can't keep answers from being sent.
pub fn Screener.step(edit self, now: MonotonicTime) {
  // Only the oldest is ever forced to a decision. Nothing before it is in progress, so even a
  // fallback is decided on exact totals.
  if @is_overdue(now) and @cases.first() is some(oldest) {
    return @consider(oldest.key, is_time_up: true)
  }

  number = @stale.pop_front() else return
  edit case = @cases.get(number) else return  // It was decided while it waited in line.
  case.is_stale = false
  @mark_next_stale(copy case.purchase.card, number)
  @consider(number)
}

pub fn Screener.take_answers(edit self) -> List<Answer> { replace(edit @answers, []) }

// Recounts a purchase's totals, and then decides it or notes what it's waiting for.
fn Screener.consider(edit self, number: Int, is_time_up: Bool = false) {
  edit case = @cases.get(number) else panic("the purchase is in progress")
  history = @cards[case.purchase.card].history
  for position, measure in @policy.measures {
    :total(total, length) = measure else continue
    case.evidence[position] = history.total(total, Window { number, at: case.purchase.at, length })
  }

  match decisions.decide(@policy, case.evidence, is_time_up) {
    some(decision) => @settle(number, decision)
    none => {
      @requests.set_needs(number, needed_lookups(@policy, case))
      @left_open = number
    }
  }
}

fn needed_lookups(policy: Policy, case: Case) -> List<Lookup> {
  decisions.missing_measures(policy, case.evidence)
    .filter_map(measure => if measure is :fact(fact) {
      Lookup.about(case.purchase, fact)
    } else {
      none
    })
}

fn Screener.settle(edit self, number: Int, take decision: Decision) {
  Case { purchase, arrived, .. } = @cases.remove(number) else panic("the purchase is in progress")
  edit card = @cards[purchase.card]
  card.history.settle(number, went_through: decision.outcome is not :decline)
  card.in_progress.remove(card.in_progress.partition_point(other => other < number))

  @requests.set_needs(number, [])
  @mark_next_stale(purchase.card, number)

  resends = @register.record(purchase.id, decision)
  @backlog.clear(number, resends)
  @left_open = none
  for sent in 0..=resends {
    @answers.push(Answer { purchase, decision, arrived, is_resend: sent > 0 })
  }
}

// A decision changes the totals of all the card's later purchases. Only the next is marked here,
// and `step` passes the mark along, so that a run of decisions doesn't recount them all each time.
fn Screener.mark_next_stale(edit self, card: Str, number: Int) {
  line = @cards[card].in_progress
  if line.get(line.partition_point(other => other <= number)) is some(next) { @mark_stale(next) }
}

fn Screener.mark_stale(edit self, number: Int) {
  edit case = @cases.get(number) else panic("the purchase is in progress")
  if not replace(edit case.is_stale, true) { @stale.push_back(number) }
}
