import json
import random
import ./judge { Outcome }
import ./measures { Fact }
import ./model
import ./money { Amount }
import ./samples { purchase }

const rules = """
  deadline 100ms
  fallback approve
  decline "Limit" if spend 1h > 500
  decline "Bad merchant" if amount > 100 and merchant.risk >= 90
  review "New device" if amount > 100 and device.age < 2
  """

const cafe_risk = Lookup { fact: :merchant_risk, subject: "cafe" }
const till_age = Lookup { fact: :device_age, subject: "till" }

// Does all the work that's due, and describes the answers.
fn Screener.settled(edit self, now: MonotonicTime) -> List<Text> {
  while @has_work(now) { @step(now) }
  @take_answers().map(a => "{a.purchase.id} {a.decision.outcome.name} {a.decision.basis.name}")
}

fn Screener.start_lookups(edit self) -> List<Lookup> {
  var started = List<Lookup>()
  while @has_asker() {
    if @start_lookup() is some(lookup) { started.push(lookup) }
  }

  started
}

test "a purchase that no fact could change is decided with no lookup" {
  var screener = Screener.new(policy.parse(rules)), now = Clock.monotonic()
  screener.receive(purchase("small", 20), now)
  screener.receive(purchase("huge", 900), now)
  expect screener.settled(now) == ["small approve early", "huge decline early"]
  expect screener.start_lookups().is_empty()
}

test "one fact can make another needless" {
  var screener = Screener.new(policy.parse(rules)), now = Clock.monotonic()
  screener.receive(purchase("a", 300), now)
  expect screener.start_lookups() == [cafe_risk, till_age]

  screener.finish_lookup(cafe_risk, 95)
  expect screener.settled(now) == ["a decline early"]
  expect not screener.is_wanted(till_age)
}

test "a purchase near a limit waits to see whether an earlier one goes through" {
  var screener = Screener.new(policy.parse(rules)), now = Clock.monotonic()
  screener.receive(purchase("a", 450), now)
  screener.receive(purchase("over", 60), now)
  screener.receive(purchase("other card", 60, card: "bob"), now)
  expect screener.settled(now) == ["other card approve early"]

  (risk, answers) = each(
    (5, "a approve complete, over decline early"),
    (95, "a decline complete, over approve early"),
  )
  _ = screener.start_lookups()
  screener.finish_lookup(cafe_risk, risk)
  screener.finish_lookup(till_age, 400)
  expect screener.settled(now).join(", ") == answers
}

test "a purchase that fits either way doesn't wait" {
  var screener = Screener.new(policy.parse(rules)), now = Clock.monotonic()
  screener.receive(purchase("a", 450), now)
  screener.receive(purchase("fits", 50), now)
  expect screener.settled(now) == ["fits approve early"]
}

test "the fallback comes just before the deadline, and lets nothing under a limit" {
  var screener = Screener.new(policy.parse(rules)), now = Clock.monotonic()
  for id in ["a", "b", "c"] { screener.receive(purchase(id, 200), now) }
  expect screener.settled(now + 89ms).is_empty()
  expect screener.settled(now + 90ms)
    == ["a approve fallback", "b approve fallback", "c decline early"]
  expect screener.next_cutoff(now) is none
}

test "a resend gets the same answer and counts once, during and after the original" {
  var screener = Screener.new(policy.parse(rules)), now = Clock.monotonic()
  screener.receive(purchase("a", 450), now)
  screener.receive(purchase("a", 450), now)
  expect screener.settled(now + 1s) == ["a approve fallback", "a approve fallback"]

  screener.receive(purchase("a", 450), now + 1s)
  screener.receive(purchase("fits", 50), now + 1s)
  expect screener.settled(now + 1s) == ["a approve fallback", "fits approve early"]
}

test "a different purchase with a used id is refused, and doesn't count" {
  var screener = Screener.new(policy.parse(rules)), now = Clock.monotonic()
  screener.receive(purchase("a", 20), now)
  expect screener.receive(purchase("a", 480), now) fails IdInUse {}
  screener.receive(purchase("b", 20), now)
  expect screener.settled(now) == ["a approve early", "b approve early"]
}

test "a purchase that's a little late isn't charged for more than an hour's spending" {
  var screener = Screener.new(policy.parse(rules)), now = Clock.monotonic()
  screener.receive(purchase("an hour ago", 300, after: 30s), now)
  screener.receive(purchase("just now", 300, after: 1h + 40s), now)
  screener.receive(purchase("late", 10, after: 1h + 20s), now)
  expect screener.settled(now + 1s).has("late approve early")
}

test "a late purchase waits if one in progress decides whether a window meets a rule" {
  spree = """
    deadline 100ms
    fallback approve
    decline "Spree" if spend 1h > 500 and towns 1h >= 3
    decline "Bad merchant" if amount = 550 and merchant.risk >= 90
    """
  var screener = Screener.new(policy.parse(spree)), now = Clock.monotonic()
  screener.receive(purchase("early hour", 600, -50m), now)
  screener.receive(purchase("in doubt", 550, 40m, town: "Brill"), now)
  screener.receive(purchase("Brill", 1, 45m, town: "Brill"), now)
  screener.receive(purchase("Colne", 1, 50m, town: "Colne"), now)
  expect screener.settled(now).size == 3

  // Each total's busiest window is already known: 601 in one hour, and three towns in the other.
  screener.receive(purchase("late", 1), now)
  expect screener.settled(now).is_empty() and screener.start_lookups() == [cafe_risk]

  (risk, answer) = each((5, "late decline early"), (95, "late approve early"))
  screener.finish_lookup(cafe_risk, risk)
  expect screener.settled(now).last() == answer
}

test "remembered decisions stand and count, even over a limit, unless they're declines" {
  var screener = Screener.new(policy.parse(rules)), now = Clock.monotonic()
  passed = Decision { outcome: :review, basis: :fallback, reasons: [] }
  declined = Decision { outcome: :decline, basis: :complete, reasons: [] }
  expect screener.remember(purchase("over", 900), passed)
  expect screener.remember(purchase("no", 490, card: "bob"), declined)
  expect not screener.remember(purchase("over", 900), declined)

  screener.receive(purchase("over", 900), now)
  screener.receive(purchase("more", 1, after: -59m), now)
  screener.receive(purchase("later", 1, after: 1h), now)
  screener.receive(purchase("yes", 20, card: "bob"), now)
  expect screener.receive(purchase("no", 491, card: "bob"), now) fails IdInUse {}
  expect screener.settled(now)
    == ["over review fallback", "more decline early", "later approve early", "yes approve early"]
  expect screener.start_lookups().is_empty()
}

// Drives a screener through random events, and keeps what's needed to check it.
type Trial {
  book: model.Rulebook,
  screener: Screener,
  rng: random.Rng,
  now: MonotonicTime,
  sent: List<Purchase> = [],
  running: List<Lookup> = [],
  unanswered: Int = 0,
  decided: Map<Text, Decision> = Map(),
  learned: Set<(Text, Fact)> = Set(),  // the facts that came in while each purchase was waiting
}

fn Trial.waiting(self) -> List<Purchase> { @sent.filter(other => not @decided.has(other.id)) }

fn Trial.view(self, this: Purchase) -> model.View {
  earlier = @sent[..@sent.find(this) else panic("it was sent")]
  model.View {
    this,
    through: earlier.filter(other => @decided.get(other.id)?.outcome is some(:approve | :review)),
    undecided: earlier.filter(other => not @decided.has(other.id)),
    known: Fact.all.filter(fact => @learned.has((this.id, fact))),
  }
}

fn Trial.needs(self, this: Purchase, lookup: Lookup) -> Bool {
  model.lookup_for(this, lookup.fact) == lookup and @book.matters(@view(this), lookup.fact)
}

fn Trial.act(edit self) {
  match @rng.below(11) {
    0 | 1 => {
      next = model.draw_purchase(edit @rng, "p{@sent.size}")
      @sent.push(next)
      @send(next)
    }
    2 => if @rng.choice(@sent) is some(again) { @send(again) }
    3 | 4 => if @screener.start_lookup() is some(lookup) { @start(lookup) }
    5 | 6 => if not @running.is_empty() { @finish(@running.remove(@rng.below(@running.size))) }
    7 => @now += 1ms * @rng.below(20)
    8 | 9 => @screener.step(@now)
    else => if @rng.chance(0.3) { @check_at_rest() }
  }

  @collect()
}

fn Trial.send(edit self, next: Purchase) {
  @screener.receive(next, @now)
  @unanswered += 1
}

fn Trial.start(edit self, lookup: Lookup) {
  expect not @running.has(lookup)
  expect @waiting().any(this => @needs(this, lookup))
  @running.push(lookup)
}

fn Trial.finish(edit self, lookup: Lookup) {
  if @rng.chance(0.2) {
    @screener.fail_lookup(lookup, retry_at: @now + 1ms * @rng.below(25))
    return @screener.allow_retries(@now)
  }

  @screener.finish_lookup(lookup, model.true_fact(lookup))
  for this in @waiting() {
    if model.lookup_for(this, lookup.fact) == lookup { @learned.add((this.id, lookup.fact)) }
  }
}

fn Trial.collect(edit self) {
  for Answer { purchase: answered, decision, arrived, is_resend } in @screener.take_answers() {
    @unanswered -= 1
    expect is_resend == @decided.has(answered.id)
    if not is_resend {
      @check_decision(@view(answered), decision, waited: @now - arrived)
    }

    expect @decided.get_or_insert(answered.id, decision) == decision
  }
}

fn Trial.check_decision(self, view: model.View, decision: Decision, waited: Duration) {
  if decision.basis is :fallback {
    expect waited >= 90ms and view.undecided.is_empty()
    expect @book.fallback_for(view) == decision.outcome
  } else {
    expect @book.possible(view) == [decision.outcome]
  }
}

// Once the screener has nothing to do, no purchase is waiting in vain, and the lookups that are
// wanted are just those that could change an answer.
fn Trial.check_at_rest(edit self) {
  @screener.allow_retries(@now + 25ms)
  while @screener.has_work(@now) or @screener.has_asker() {
    if @screener.has_work(@now) {
      @screener.step(@now)
    } else if @screener.start_lookup() is some(lookup) {
      @start(lookup)
    }

    @collect()
  }

  var needed = Set<Lookup>()
  for this in @waiting() {
    view = @view(this)
    expect @book.possible(view).size > 1
    for fact in Fact.all {
      if @book.matters(view, fact) { needed.add(model.lookup_for(this, fact)) }
    }
  }

  expect Set.of(@running.filter(lookup => @screener.is_wanted(lookup))) == needed
}

// The next run remembers what was decided, in that order, and the rest is sent again in any order.
fn Trial.restart(edit self) {
  var lost = @waiting()
  @rng.shuffle(edit lost)
  @sent = @sent.filter(other => @decided.has(other.id)) + lost
  @screener = Screener.new(policy.parse(@book.text()))
  for id, decision in @decided {
    earlier = @sent.first_where(other => other.id == id) else panic("it was sent")
    expect @screener.remember(earlier, decision)
  }

  @screener.finish_remembering()
  (@running, @learned, @unanswered) = ([], Set(), 0)
  for again in lost {
    @send(again)
    @collect()
  }
}

fn run_trial(book: model.Rulebook, rng: random.Rng, restarts: Int = 0) {
  screener = Screener.new(policy.parse(book.text()))
  var trial = Trial { book, screener, rng, now: Clock.monotonic() }
  for _ in 0..restarts {
    for _ in 0..trial.rng.below(40) { trial.act() }
    trial.restart()
  }

  for _ in 0..220 - 20 * restarts { trial.act() }

  trial.now += 90ms
  trial.check_at_rest()
  expect trial.unanswered == 0 and trial.screener.backlog.time_needed() == 0s
  book.check_decisions(trial.sent, trial.decided)
}

test "whatever the order of events, the answers are the model's" (seed: u32, fallback: Outcome) {
  run_trial(model.usual_rules(fallback), random.new(seed))
}

test "whatever the rules, the answers are the model's" (seed: u32, fallback: Outcome) {
  var rng = random.new(seed)
  book = model.draw_rules(edit rng, fallback)
  run_trial(book, rng)
}

test "so they are when a rule has several totals of one length" (seed: u32, fallback: Outcome) {
  var rng = random.new(seed)
  book = model.draw_window_rules(edit rng, [:merchant_risk], fallback)
  run_trial(book, rng)
}

test "a rule only matches if one window meets it, and its reason is the busiest such" (seed: u32) {
  var rng = random.new(seed), through = List<Purchase>(), now = Clock.monotonic()
  book = model.draw_window_rules(edit rng, [], :review)
  var screener = Screener.new(policy.parse(book.text()))
  for number in 0..16 {
    this = model.draw_purchase(edit rng, "p{number}")
    screener.receive(this, now)
    decision = screener.take_answers()[0].decision
    expect decision.reasons.filter(reason => reason != "no rule matches")
      == book.reasons(this, through)
    if decision.outcome is not :decline { through.push(this) }
  }
}

test "however often it's restarted, the answers are the model's" (seed: u32, fallback: Outcome) {
  var rng = random.new(seed)
  book = if rng.chance(0.5) {
    model.usual_rules(fallback)
  } else {
    model.draw_rules(edit rng, fallback)
  }

  run_trial(book, rng, restarts: 8)
}

test "with every lookup answered, nothing waits for the deadline" (seed: u32) {
  var screener = Screener.new(policy.parse(model.usual_rules(:approve).text()))
  var rng = random.new(seed), now = Clock.monotonic()
  for number in 0..30 {
    screener.receive(model.draw_purchase(edit rng, "p{number}"), now)
  }

  var running = screener.start_lookups()
  rng.shuffle(edit running)
  for lookup in running {
    screener.finish_lookup(lookup, model.true_fact(lookup))
    while screener.has_work(now) { screener.step(now) }
  }

  expect screener.take_answers().size == 30
}

test "a large backlog starts to fall back sooner, so that all of it is answered in time" {
  var screener = Screener.new(policy.parse(rules)), now = Clock.monotonic()
  for i in 0..1000 {
    screener.receive(purchase("p{i}", 200, card: "card {i}"), now)
  }

  expect screener.settled(now + 79ms).is_empty()
  expect screener.settled(now + 85ms).size == 251
  expect screener.settled(now + 90ms).size == 749
}

test "resends that are waiting count toward the backlog, until they're answered" {
  var screener = Screener.new(policy.parse(rules)), now = Clock.monotonic()
  for _ in 0..1000 { screener.receive(purchase("a", 200), now) }
  expect screener.settled(now + 77ms).is_empty()
  expect screener.settled(now + 78ms).size == 1000

  screener.receive(purchase("b", 200), now + 1s)
  expect screener.next_cutoff(now + 1s) == now + 1090ms
}

test "more time is kept for purchases that were slow to judge" {
  var screener = Screener.new(policy.parse(rules)), now = Clock.monotonic()
  for (id, amount) in [("a", Amount(200)), ("b", 200), ("decided at once", 20)] {
    screener.receive(purchase(id, amount, card: id), now)
    screener.note_effort(5ms)
  }

  // A quicker look doesn't make up for a slow one.
  _ = screener.start_lookup()
  screener.note_effort(1ms)

  expect screener.settled(now + 59ms) == ["decided at once approve early"]
  expect screener.settled(now + 79ms) == ["a approve fallback"]
  expect screener.settled(now + 80ms) == ["b approve fallback"]
  expect screener.backlog.time_needed() == 0s
}

test "time is kept for two saves, up to half the deadline, and a stall counts for 10 s" {
  var screener = Screener.new(policy.parse(rules)), now = Clock.monotonic()
  screener.receive(purchase("a", 200), now)
  screener.note_save(Save { ended: now, took: 5ms })
  expect screener.next_cutoff(now) == now + 80ms

  screener.note_save(Save { ended: now, took: 1s })
  expect screener.next_cutoff(now) == now + 50ms and screener.has_room()

  screener.note_save(Save { ended: now + 9s, took: 5ms })
  expect screener.next_cutoff(now + 9s) == now + 50ms
  expect screener.next_cutoff(now + 10s) == now + 80ms
  expect screener.next_cutoff(now + 19s) == now + 90ms
}

test "a lookup that became needless while it waited for its turn isn't started" {
  var screener = Screener.new(policy.parse(rules)), now = Clock.monotonic()
  screener.receive(purchase("a", 300), now)
  expect screener.start_lookups() == [cafe_risk, till_age]

  // This one's own facts only matter if the first is declined.
  screener.receive(purchase("b", 300, merchant: "pub", device: "phone"), now)
  screener.finish_lookup(cafe_risk, 5)
  screener.finish_lookup(till_age, 400)
  screener.step(now)
  expect screener.start_lookups().is_empty()
  expect screener.settled(now) == ["a approve complete", "b decline early"]
}

test "the time that's kept for resends is enough to write them at 50 MB a second" {
  count = each(1, 30, 1000)
  many = List.filled_by(count, i => "decline \"The rule with number {i}\" if merchant.risk > 50\n")
  var screener = Screener.new(policy.parse("deadline 1h\nfallback review\n" + many.join("")))
  now = Clock.monotonic()
  for _ in 0..100 { screener.receive(purchase("a", 200), now) }
  kept = screener.backlog.time_needed()

  screener.finish_lookup(cafe_risk, 90)
  screener.step(now)
  resends = screener.take_answers().filter(answer => answer.is_resend)
  expect resends.size == 99
  expect resends.sum(answer => json.encode(answer.decision).size) <= 50 * kept.micros()
}

test "the disk is due to be timed 5 s after a save, if a purchase waits and nothing is to be saved" {
  var screener = Screener.new(policy.parse(rules)), now = Clock.monotonic()
  screener.receive(purchase("waits", 200), now)
  expect screener.timing_due() is none

  screener.note_save(Save { ended: now, took: 5ms })
  expect screener.timing_due() == now + 5s

  screener.receive(purchase("small", 5, card: "bob"), now)
  expect screener.timing_due() is none
  _ = screener.take_answers()

  screener.receive(purchase("small", 5, card: "bob"), now)
  expect screener.timing_due() == now + 5s
  _ = screener.settled(now + 1s)
  expect screener.timing_due() is none
}
