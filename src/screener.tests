import random
import ./judge { Outcome }
import ./model
import ./samples { purchase }

const rules = """
  deadline 100ms
  fallback approve
  decline "Limit" if spend 1h > 500
  decline "Bad merchant" if amount > 100 and merchant.risk >= 90
  review "New device" if amount > 100 and device.age < 2
  """

const cafe_risk = Lookup { fact: :merchant_risk, subject: "cafe" }
const till_age = Lookup { fact: :device_age, subject: "till" }

// Does all the work that's due, and describes the answers.
fn Screener.settled(edit self, now: MonotonicTime) -> List<Text> {
  while @has_work(now) { @step(now) }
  @take_answers().map(a => "{a.purchase.id} {a.decision.outcome.name} {a.decision.basis.name}")
}

fn Screener.start_lookups(edit self) -> List<Lookup> {
  var started = List<Lookup>()
  while @has_asker() {
    if @start_lookup() is some(lookup) { started.push(lookup) }
  }

  started
}

test "a purchase that no fact could change is decided with no lookup" {
  var screener = Screener.new(policy.parse(rules)), now = Clock.monotonic()
  screener.receive(purchase("small", 20), now)
  screener.receive(purchase("huge", 900), now)
  expect screener.settled(now) == ["small approve early", "huge decline early"]
  expect screener.start_lookups().is_empty()
}

test "one fact can make another needless" {
  var screener = Screener.new(policy.parse(rules)), now = Clock.monotonic()
  screener.receive(purchase("a", 300), now)
  expect screener.start_lookups() == [cafe_risk, till_age]

  screener.finish_lookup(cafe_risk, 95)
  expect screener.settled(now) == ["a decline early"]
  expect not screener.is_wanted(till_age)
}

test "a purchase near a limit waits to see whether an earlier one goes through" {
  var screener = Screener.new(policy.parse(rules)), now = Clock.monotonic()
  screener.receive(purchase("a", 450), now)
  screener.receive(purchase("over", 60), now)
  screener.receive(purchase("other card", 60, card: "bob"), now)
  expect screener.settled(now) == ["other card approve early"]

  (risk, answers) = each(
    (5, "a approve complete, over decline early"),
    (95, "a decline complete, over approve early"),
  )
  _ = screener.start_lookups()
  screener.finish_lookup(cafe_risk, risk)
  screener.finish_lookup(till_age, 400)
  expect screener.settled(now).join(", ") == answers
}

test "a purchase that fits either way doesn't wait" {
  var screener = Screener.new(policy.parse(rules)), now = Clock.monotonic()
  screener.receive(purchase("a", 450), now)
  screener.receive(purchase("fits", 50), now)
  expect screener.settled(now) == ["fits approve early"]
}

test "the fallback comes just before the deadline, and lets nothing under a limit" {
  var screener = Screener.new(policy.parse(rules)), now = Clock.monotonic()
  for id in ["a", "b", "c"] { screener.receive(purchase(id, 200), now) }
  expect screener.settled(now + 89ms).is_empty()
  expect screener.settled(now + 90ms)
    == ["a approve fallback", "b approve fallback", "c decline early"]
  expect screener.next_cutoff() is none
}

test "a resend gets the same answer and counts once, during and after the original" {
  var screener = Screener.new(policy.parse(rules)), now = Clock.monotonic()
  screener.receive(purchase("a", 450), now)
  screener.receive(purchase("a", 450), now)
  expect screener.settled(now + 1s) == ["a approve fallback", "a approve fallback"]

  screener.receive(purchase("a", 450), now + 1s)
  screener.receive(purchase("fits", 50), now + 1s)
  expect screener.settled(now + 1s) == ["a approve fallback", "fits approve early"]
}

test "a different purchase with a used id is refused, and doesn't count" {
  var screener = Screener.new(policy.parse(rules)), now = Clock.monotonic()
  screener.receive(purchase("a", 20), now)
  expect screener.receive(purchase("a", 480), now) fails IdInUse {}
  screener.receive(purchase("b", 20), now)
  expect screener.settled(now) == ["a approve early", "b approve early"]
}

// Drives a screener through random events, and keeps what's needed to check it.
type Trial {
  screener: Screener,
  rng: random.Rng,
  now: MonotonicTime,
  sent: List<Purchase> = [],
  running: List<Lookup> = [],
  unanswered: Int = 0,
  decided: Map<Text, Decision> = Map(),
}

fn Trial.act(edit self) {
  match @rng.below(10) {
    0 | 1 => {
      next = model.draw_purchase(edit @rng, "p{@sent.size}")
      @sent.push(next)
      @send(next)
    }
    2 => if @rng.choice(@sent) is some(again) { @send(again) }
    3 | 4 => if @screener.start_lookup() is some(lookup) { @start(lookup) }
    5 | 6 => if not @running.is_empty() {
      lookup = @running.remove(@rng.below(@running.size))
      value: Int? = if @rng.chance(0.8) { model.true_fact(lookup.subject) } else { none }
      @screener.finish_lookup(lookup, value)
    }
    7 => @now += 1ms * @rng.below(20)
    else => @screener.step(@now)
  }

  @collect()
}

fn Trial.send(edit self, next: Purchase) {
  @screener.receive(next, @now)
  @unanswered += 1
}

fn Trial.start(edit self, lookup: Lookup) {
  expect not @running.has(lookup)
  @running.push(lookup)

  // In the model's rules, a merchant's risk can't matter for $50 or less.
  waiting = @sent.filter(other => not @decided.has(other.id))
  expect waiting.any(other => match lookup.fact.subject {
    :merchant => other.merchant == lookup.subject and other.amount > 50
    :device => other.device == lookup.subject
  })
}

fn Trial.collect(edit self) {
  for Answer { purchase: answered, decision, arrived, is_resend } in @screener.take_answers() {
    @unanswered -= 1
    expect is_resend == @decided.has(answered.id)
    expect @decided.get_or_insert(answered.id, decision) == decision
    if decision.basis is :fallback and not is_resend { expect @now - arrived >= 90ms }
  }
}

test "whatever the order of events, the answers are the model's" (seed: u32, fallback: Outcome) {
  screener = Screener.new(policy.parse(model.model_rules(fallback)))
  var trial = Trial { screener, rng: random.new(seed), now: Clock.monotonic() }
  for _ in 0..200 { trial.act() }

  trial.now += 90ms
  while trial.screener.has_work(trial.now) { trial.screener.step(trial.now) }
  trial.collect()
  expect trial.unanswered == 0
  model.check_decisions(trial.sent, trial.decided, fallback)
}

test "with every lookup answered, nothing waits for the deadline" (seed: u32) {
  var screener = Screener.new(policy.parse(model.model_rules(:approve)))
  var rng = random.new(seed), now = Clock.monotonic()
  for number in 0..30 {
    screener.receive(model.draw_purchase(edit rng, "p{number}"), now)
  }

  var running = screener.start_lookups()
  rng.shuffle(edit running)
  for lookup in running {
    screener.finish_lookup(lookup, model.true_fact(lookup.subject))
    while screener.has_work(now) { screener.step(now) }
  }

  expect screener.take_answers().size == 30
}

test "a large backlog starts to fall back sooner, so that all of it is answered in time" {
  var screener = Screener.new(policy.parse(rules)), now = Clock.monotonic()
  for i in 0..1000 {
    screener.receive(purchase("p{i}", 200, card: "card {i}"), now)
  }

  expect screener.settled(now + 79ms).is_empty()
  expect screener.settled(now + 85ms).size == 251
  expect screener.settled(now + 90ms).size == 749
}

test "a lookup that became needless while it waited for its turn isn't started" {
  var screener = Screener.new(policy.parse(rules)), now = Clock.monotonic()
  screener.receive(purchase("a", 300), now)
  expect screener.start_lookups() == [cafe_risk, till_age]

  // This one's own facts only matter if the first is declined.
  screener.receive(purchase("b", 300, merchant: "pub", device: "phone"), now)
  screener.finish_lookup(cafe_risk, 5)
  screener.finish_lookup(till_age, 400)
  screener.step(now)
  expect screener.start_lookups().is_empty()
  expect screener.settled(now) == ["a approve complete", "b decline early"]
}
