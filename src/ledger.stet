// What's known about every purchase: its place in its card's history, its evidence and its
// decision. When to look at a purchase, and what to look up for it, is left to the screener.
//
// A purchase's totals count only what arrived before it. So the answers are those that screening
// one purchase at a time would give, and no two purchases can wait for each other.
part ledger_proofs

import sorted { SortedMap }
import ./cards { Card, may_go_through }
import ./decisions { Decision }
import ./evidence { Case, has_own_facts }
import ./history { History }
import ./judge { Outcome, Rule }
import ./limits { keeps_limits }
import ./measures { Total }
import ./policy { Policy }
import ./purchases { Purchase }
import ./register { Arrival, Register }
import ./requests { Lookup }
import ./totals
import ./windows { Window }

// A case that was just decided, and how many resends were waiting for that.
pub data Settled { case: Case, decision: Decision, resends: Size }

pub type Ledger {
  pub readonly policy: Policy,
  pub readonly register: Register = Register.new(),
  pub readonly next_number: Int = 0,
  pub readonly remembered: Int = 0,  // Purchases with lower numbers were decided by earlier runs.
  pub readonly cases: SortedMap<Int, Case> = SortedMap.new(),
  cards: SortedMap<Text, Card> = SortedMap.new(),  // A hash map would pause each time that it grew.
  // each purchase, by its number
  pub readonly admitted: ProofOnly<List<Purchase>> = proof_only([]),
  // every value that a lookup has brought
  pub readonly found: ProofOnly<List<(Lookup, Int)>> = proof_only([]),
}
  claim @cases.is_valid() and @cards.is_valid() and @admitted.size == @next_number
  claim every method except [admit, remember] { @admitted == old @admitted }
  claim every method except [remember] { @remembered == old @remembered }
  // Each id is admitted once, and is in progress until its decision is recorded.
  claim @admitted.all_distinct(purchase => purchase.id)
  claim every number, purchase in @admitted {
    @register.holds(purchase) and @cases.has(number) == (@register.decision(purchase.id) is none)
  }
  claim every number: Int {
    if @cases.get(number) is some(case) { @admitted.get(number) == case.purchase }
  }
  // Every purchase is in its card's history, unless it has been declined.
  claim every number, purchase in @admitted {
    @is_declined(purchase)
      or (@cards.get(purchase.card) is some(card)
        and any entry in card.history.entries() { entry.number == number })
  }
  // A history has nothing else, and has each purchase's own time, amount and town.
  claim every name: Text {
    if @cards.get(name) is some(card) {
      every entry in card.history.entries() {
        @admitted.get(entry.number) is some(purchase)
          and purchase.card == name
          and history.is_entry_for(entry, purchase)
          and entry.is_in_progress == @cases.has(entry.number)
          and not @is_declined(purchase)
      }
    }
  }
  // A case has its own amount, and its facts are unknown or were found for its merchant or device.
  claim every number: Int {
    if @cases.get(number) is some(case) { has_own_facts(case, @policy.measures, @found) }
  }
  // Every purchase that this run has let through is under every limit, counting the remembered
  // ones.
  claim every name: Text {
    if @cards.get(name) is some(card) { keeps_limits(card.history, @remembered, @policy) }
  }
  // Nothing is decided in any other way than `consider` says, or an earlier run did.
  claim every method except [consider, settle, remember] {
    every id: Text { @register.decision(id) == (old @register).decision(id) }
  }
  // A purchase's deadline never moves.
  claim every method {
    every number: Int {
      if (old @cases).get(number) is some(before) and @cases.get(number) is some(after) {
        after.arrived == before.arrived
      }
    }
  }
  claim every method except [learn] { @found == old @found }
  claim every method { @policy == old @policy }
  // Nothing is forgotten, and a decision never changes.
  claim every method {
    every purchase: Purchase {
      if (old @register).holds(purchase) {
        @register.holds(purchase)
          and if (old @register).decision(purchase.id) is some(given) {
            @register.decision(purchase.id) == given
          }
      }
    }
  }

// The case is this purchase's, with its own facts and with the totals that its card has now.
pub spec fn Ledger.is_current(self, number: Int, case: Case) -> Bool {
  @admitted.get(number) == case.purchase
    and has_own_facts(case, @policy.measures, @found)
    and @cards.get(case.purchase.card) is some(card)
    and case.is_counted(@policy.measures, card.history, number)
}

pub spec fn Ledger.is_declined(self, purchase: Purchase) -> Bool {
  @register.decision(purchase.id) is some(decision) and decision.outcome is :decline
}

pub spec fn Ledger.has_same_cards(self, other: Ledger) -> Bool { identical(@cards, other.cards) }

spec fn Ledger.has_changed_one_card(self, earlier: Ledger, name: Text, past: History) -> Bool {
  @cards.get(name) is some(card) and identical(card.history, past) and every other: Text {
    other == name or identical(@cards.get(other), earlier.cards.get(other))
  }
}

pub spec fn Ledger.is_oldest(self, number: Int) -> Bool {
  every other: Int {
    if @cases.has(other) { number <= other }
  }
}

// Purchases on one card never slip under a limit that they exceed together. The remembered ones may
// exceed it by themselves, if they had other rules, and then no more go through with them.
pub proof fn nothing_slips_under(
  ledger: Ledger,
  card: Text,
  rule: Rule,
  from: Moment,
  span: Duration,
) {
  require ledger.cards.has(card)
  require ledger.policy.rules.has(rule) and limits.is_limit(rule, ledger.policy.measures)

  claim ledger.cards.get(card) is some(Card { history: past, .. })
    and limits.holds_in_stretch(past, ledger.remembered, rule, ledger.policy.measures, from, span)

  if ledger.cards.get(card) is some(Card { history: past, .. }) {
    limits.last_arrival_saw_all(past, ledger.remembered, rule, ledger.policy.measures, from, span)
  }
}

spec fn Ledger.is_under_limits(self, number: Int, purchase: Purchase) -> Bool {
  @cards.get(purchase.card) is some(card) and may_go_through(card.history, @policy, number)
}

pub fn Ledger.new(take policy: Policy) -> Ledger { Ledger { policy } }

// Takes in a purchase. If it's the first with its id, it gets the next number.
pub fn Ledger.admit(edit self, purchase: Purchase, arrived: MonotonicTime) -> Arrival {
  claim (result is :first) == not (old @register).records.has(purchase.id)
  claim if result is :first {
    @admitted == old @admitted + [purchase] and @cases.get(old @next_number)?.arrived == arrived
  } else {
    @admitted == old @admitted and @has_same_cards(old self) and identical(@cases, old @cases)
  }

  arrival = @register.admit(purchase)
  if arrival is not :first { return arrival }

  number = @next_number
  @next_number += 1
  @admitted = proof_only(@admitted + [purchase])

  edit card = @cards.get_or_insert(purchase.card, Card.new())
  card.admit(number, purchase)
  spec after = card.history
  prove @has_changed_one_card(old self, purchase.card, after)

  _ = @cases.put(number, Case.new(purchase, arrived, @policy.measures))
  :first
}

// Takes in a purchase that an earlier run decided, before any new one. Returns false if its id is
// in use.
pub fn Ledger.remember(edit self, purchase: Purchase, decision: Decision) -> Bool {
  require @remembered == @next_number

  claim result == not (old @register).records.has(purchase.id)
  claim @admitted == if result { old @admitted + [purchase] } else { old @admitted }
  claim @remembered == @next_number

  // Its decision stands, whatever the rules are now, and no other is made.
  claim if result {
    @register.holds(purchase) and @register.decision(purchase.id) == decision
  }

  claim every id: Text {
    id == purchase.id or @register.decision(id) == (old @register).decision(id)
  }

  if @register.admit(purchase) is not :first { return false }
  _ = @register.record(purchase.id, decision)

  number = @next_number
  @next_number += 1
  @remembered += 1
  @admitted = proof_only(@admitted + [purchase])

  edit card = @cards.get_or_insert(purchase.card, Card.new())
  card.remember(number, purchase, went_through: decision.outcome is not :decline)
  spec after = card.history
  prove @has_changed_one_card(old self, purchase.card, after)
  true
}

// Call this after the last `remember`, or else each card's totals are slow to count.
pub fn Ledger.finish_remembering(edit self) {
  for name in @cards.keys() { @archive_card(name) }
}

pub fn Ledger.longest_history(self) -> Size {
  var longest: Size = 0
  for entry in @cards.iter() { longest = max(longest, entry.value.history.size()) }
  longest
}

fn Ledger.archive_card(edit self, name: Text) {
  claim identical(@register, old @register) and identical(@cases, old @cases)

  edit card = @cards.get(name) else panic("it's one of the keys")
  card.finish_remembering()
}

// Adds what a lookup found to a purchase's evidence.
pub fn Ledger.learn(edit self, number: Int, lookup: Lookup, value: Int) {
  proved require @admitted.get(number) is some(purchase) and lookup.is_about(purchase)

  claim @found == old @found + [(lookup, value)]

  @found = proof_only(@found + [(lookup, value)])
  edit case = @cases.get(number) else panic("the purchase is in progress")
  case.learn(@policy.measures, lookup.fact, value)
}

// Recounts a purchase's totals, and then decides it if it can.
pub fn Ledger.consider(edit self, number: Int, is_time_up: Bool) -> Settled? {
  // Only the oldest may be forced. Nothing before it is in progress, so its totals are exact.
  proved require if is_time_up { @is_oldest(number) }

  // The decision is the one for this purchase's current evidence, and it's recorded.
  claim if result is some(Settled { case, decision, .. }) {
    (old self).is_current(number, case)
      and decisions.decide(@policy, case.evidence, is_time_up, case.met_goals) == decision
  }

  claim if result is some(Settled { case, decision, .. }) {
    @register.holds(case.purchase)
      and @register.decision(case.purchase.id) == decision
      and not @cases.has(number)
      and (is_time_up or decision.basis is not :fallback)
  }

  // It's only left open if there's time, and that evidence leaves the outcome in doubt.
  claim if result is none {
    not is_time_up
      and @cases.get(number) is some(case)
      and @is_current(number, case)
      and decisions.is_in_doubt(@policy.rules, case.evidence)
  }

  // No other purchase is decided.
  claim every id: Text {
    @register.decision(id) == (old @register).decision(id) or result?.case.purchase.id == id
  }

  claim every other: Int {
    other == number or identical(@cases.get(other), (old @cases).get(other))
  }

  @recount(number)
  case = @case(number)
  decision = try decisions.decide(@policy, case.evidence, is_time_up, case.met_goals)

  proof if is_time_up { oldest_has_exact_totals(self, number, case) }
  prove judge.fits(case.evidence.map(known => known.high), case.evidence)
  proof passing_is_under_limits(self, number, case, decision.outcome)
  @settle(number, decision)
}

pub fn Ledger.case(self, number: Int) -> read Case {
  @cases.get(number) else panic("the purchase is in progress")
}

fn Ledger.recount(edit self, number: Int) {
  claim @cases.get(number) is some(case) and @is_current(number, case)
  claim @has_same_cards(old self) and @found == old @found
  claim every other: Int {
    other == number or identical(@cases.get(other), (old @cases).get(other))
  }

  claim (old @cases).has(number)

  edit case = @cases.get(number) else panic("the purchase is in progress")
  card = @cards.get(case.purchase.card) else panic("every purchase has its card")
  case.recount(@policy.measures, card.history, number)
}

fn Ledger.settle(edit self, number: Int, take decision: Decision) -> Settled {
  proved require decision.outcome is :decline
    or (@admitted.get(number) is some(purchase) and @is_under_limits(number, purchase))

  claim (old @cases).get(number) is some(case)
    and identical(case, result.case)
    and result.decision == old decision
  claim @register.decision(result.case.purchase.id) == result.decision
  claim every id: Text {
    id == result.case.purchase.id or @register.decision(id) == (old @register).decision(id)
  }

  claim every other: Int {
    other == number or identical(@cases.get(other), (old @cases).get(other))
  }

  case = @cases.remove(number) else panic("the purchase is in progress")
  edit card = @cards.get(case.purchase.card) else panic("every purchase has its card")
  card.settle(number, went_through: decision.outcome is not :decline)
  spec after = card.history
  prove @cards.is_valid() and @has_changed_one_card(old self, case.purchase.card, after)

  resends = @register.record(case.purchase.id, decision)
  Settled { case, decision, resends }
}

// Returns the card's first purchase after this one that's still in progress.
pub fn Ledger.next_on_card(self, card: Str, number: Int) -> Int? {
  (@cards.get(card) else panic("every purchase has its card")).next_after(number)
}
