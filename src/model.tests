// A slow and obvious screener, written from the spec, to check the real one's answers against. It
// has its own form of the rules, and finds what's possible by trying every case.
import random { Rng }
import ./decisions { Decision }
import ./judge { Outcome }
import ./measures { Fact }
import ./money { Amount, Money }
import ./purchases { Purchase }
import ./requests { Lookup }
import ./samples { purchase }

// A window is in minutes.
type Quantity =
  | amount
  | spend(Int)
  | purchases(Int)
  | towns(Int)
  | fact(Fact)
  | together(List<Check>)  // 1 if a single window meets all of these, and 0 if not

table Sign | text: Str {
  below    | "<"
  at_most  | "<="
  equal    | "="
  at_least | ">="
  above    | ">"
}

// Money is in cents.
type Check = (Quantity, Sign, Int)
type PlainRule = (Outcome, List<Check>)

// `judged` has the same rules, with the checks that one window meets them.
pub type Rulebook { fallback: Outcome, rules: List<PlainRule>, judged: List<PlainRule> }

fn Rulebook.new(fallback: Outcome, take rules: List<PlainRule>) -> Rulebook {
  judged = rules.map(((outcome, checks)) => (outcome, with_windows(checks)))
  Rulebook { fallback, rules, judged }
}

pub fn usual_rules(fallback: Outcome) -> Rulebook {
  rules: List<PlainRule> = [
    (:decline, [(:spend(60), :above, 500_00)]),
    (:decline, [(:spend(60), :above, 300_00), (:towns(30), :at_least, 3)]),
    (:decline, [(:amount, :above, 100_00), (:fact(:merchant_risk), :at_least, 90)]),
    (:review, [(:purchases(10), :at_least, 3), (:fact(:device_age), :below, 2)]),
    (:review, [(:amount, :above, 50_00), (:fact(:merchant_risk), :at_least, 70)]),
  ]
  Rulebook.new(fallback, rules)
}

// Draws rules about a few quantities, so that they often overlap.
pub fn draw_rules(edit rng: Rng, fallback: Outcome) -> Rulebook {
  own: List<Quantity> = [
    :amount,
    :spend(20),
    :spend(60),
    :purchases(10),
    :purchases(60),
    :towns(30),
    :towns(60),
  ]
  quantities = rng.sample(own, 2) + rng.sample(Fact.all, 2).map(fact => Quantity.fact(fact))
  draw_rules_about(edit rng, quantities, fallback)
}

// Most of these rules have several totals of one length.
pub fn draw_window_rules(edit rng: Rng, facts: [Fact], fallback: Outcome) -> Rulebook {
  totals: List<Quantity> = [:spend(60), :purchases(60), :towns(60), :towns(30)]
  draw_rules_about(edit rng, totals + facts.map(fact => Quantity.fact(fact)), fallback)
}

fn draw_rules_about(edit rng: Rng, quantities: [Quantity], fallback: Outcome) -> Rulebook {
  var rules = List<PlainRule>()
  for _ in 0..rng.between(1, 5) {
    var checks = List<Check>()
    for quantity in rng.sample(quantities, rng.between(1, 3)) {
      numbers = quantity.edges()
      checks.push((quantity, Sign.all[rng.below(Sign.all.size)], numbers[rng.below(numbers.size)]))
    }

    rules.push((if rng.chance(0.5) { :decline } else { :review }, checks))
  }

  Rulebook.new(fallback, rules)
}

// The numbers that the drawn purchases can land on.
fn Quantity.edges(self) -> List<Int> {
  match self {
    :amount => [20_00, 50_00, 100_00, 200_00]
    :spend(_) => [100_00, 200_00, 300_00, 500_00]
    :purchases(_) | :towns(_) => [2, 3]
    :fact(:merchant_risk) => [69, 70, 90]
    :fact(_) => [1, 2, 3]
    :together(_) => panic("a rule doesn't name this")
  }
}

pub fn Rulebook.text(self) -> Text {
  var text = "deadline 100ms\nfallback {@fallback.name}\n"
  for index, (outcome, checks) in @rules {
    text.add("{outcome.name} \"Rule {index}\" if {checks.map(check_text).join(" and ")}\n")
  }

  text
}

fn check_text(check: Check) -> Text {
  (quantity, sign, number) = check
  "{quantity.text()} {sign.text} {quantity.number_text(number)}"
}

fn Quantity.text(self) -> Text {
  length = if @minutes() == 60 { "1h" } else { "{@minutes() else 0}m" }
  match self {
    :amount => "amount"
    :spend(_) => "spend {length}"
    :purchases(_) => "purchases {length}"
    :towns(_) => "towns {length}"
    :fact(fact) => fact.label
    :together(_) => panic("a rule doesn't name this")
  }
}

fn Quantity.number_text(self, number: Int) -> Text {
  if self is :amount | :spend(_) { "{Money.units(number)}" } else { "{number}" }
}

fn Quantity.minutes(self) -> Int? {
  if self is :spend(minutes) | :purchases(minutes) | :towns(minutes) { minutes } else { none }
}

// A merchant's name is its risk, and a device's name is its age. Their other facts differ from
// those, so that one can't stand in for another.
pub fn true_fact(lookup: Lookup) -> Int {
  name = lookup.subject.to_int() else panic("the name is a number")
  match lookup.fact {
    :merchant_risk | :device_age => name
    :merchant_age => name % 4
    :device_cards => name + 1
  }
}

pub fn lookup_for(this: Purchase, fact: Fact) -> Lookup {
  Lookup {
    fact,
    subject: if fact.label.starts_with("merchant") { this.merchant } else { this.device },
  }
}

// Draws from few values, so that purchases often meet each other and the edges of the rules.
pub fn draw_purchase(edit rng: Rng, id: Str) -> Purchase {
  amounts: List<Amount> = [0, 20, 50, 50.01, 100, 100.01, 150, 200, 300]
  purchase(
    id,
    amounts[rng.below(amounts.size)],
    after: 10m * rng.below(12),
    town: ["Ashby", "Brill", "Colne"][rng.below(3)],
    card: ["ann", "bob"][rng.below(2)],
    merchant: ["0", "69", "70", "89", "90"][rng.below(5)],
    device: ["1", "2"][rng.below(2)],
  )
}

// What's known about a purchase at some moment.
pub data View {
  this: Purchase,
  through: List<Purchase>,         // the earlier purchases that have gone through, on any card
  undecided: List<Purchase> = [],  // the earlier ones that still may
  known: List<Fact>,
}

// Returns the least and the most that a quantity can be.
fn View.bounds(self, quantity: Quantity) -> (Int, Int) {
  if quantity is :fact(fact) and not @known.has(fact) {
    return (0, if fact is :merchant_risk { 100 } else { 1_000_000 })
  }

  // If one window holds all that the others do, the totals can't come from different ones.
  if quantity is :together(checks) {
    all = windows(checks[0].0, @this, @through + @undecided)
    if all.any(outer => all.all(inner => inner.all(held => outer.has(held)))) { return (1, 1) }
  }

  (value_of(quantity, @this, @through), value_of(quantity, @this, @through + @undecided))
}

fn value_of(quantity: Quantity, this: Purchase, earlier: [Purchase]) -> Int {
  match quantity {
    :amount => this.amount.units
    :spend(_) | :purchases(_) | :towns(_) =>
      windows(quantity, this, earlier).map(held => total_in(quantity, held)).max() else 0
    :fact(fact) => true_fact(lookup_for(this, fact))
    :together(checks) => if windows_meeting(checks, this, earlier).is_empty() { 0 } else { 1 }
  }
}

// Slides a total's window over the purchase, and returns what it holds at each step. Times and
// windows are drawn in steps of ten minutes.
fn windows(total: Quantity, this: Purchase, earlier: [Purchase]) -> List<List<Purchase>> {
  minutes = total.minutes() else panic("it's a total")
  on_card = earlier.filter(other => other.card == this.card) + [this]
  List.filled_by(minutes / 10, back => {
    from = this.at - 10m * back
    on_card.filter(other => from <= other.at < from + 1m * minutes)
  })
}

fn total_in(total: Quantity, held: [Purchase]) -> Int {
  match total {
    :spend(_) => held.sum(other => other.amount.units)
    :purchases(_) => held.size
    else => Set.of(held.map(other => other.town)).size
  }
}

// The checks are on totals of one length.
fn windows_meeting(checks: [Check], this: Purchase, earlier: [Purchase]) -> List<List<Purchase>> {
  windows(checks[0].0, this, earlier).filter(held => {
    checks.all(check => holds(check, changed(Map(), check.0, total_in(check.0, held))))
  })
}

// Returns the least that a check allows. If the busiest window is under an upper bound, all are.
fn lower_bound(check: Check) -> Check {
  (quantity, sign, number) = check
  (
    quantity,
    :at_least,
    match sign {
      :below | :at_most => 0
      :equal | :at_least => number
      :above => number + 1
    },
  )
}

// Adds a check that one window meets the lower bounds of each length, if there are several.
fn with_windows(checks: [Check]) -> List<Check> {
  var all = copy checks
  for minutes in Set.of(checks.filter_map(check => check.0.minutes())) {
    bounds = checks.filter(check => check.0.minutes() == minutes).map(lower_bound)
    if bounds.count(bound => bound.2 > 0) > 1 { all.push((:together(bounds), :at_least, 1)) }
  }

  all
}

// Returns the rules that match and why, strictest first, once everything is known.
pub fn Rulebook.reasons(self, this: Purchase, through: [Purchase]) -> List<Text> {
  var reasons = List<(Outcome, Text)>()
  for index, (outcome, checks) in @rules {
    findings = checks.filter_map(check => finding(check, checks, this, through))
    if findings.size == checks.size {
      reasons.push((outcome, "Rule {index}: {findings.join(", ")}"))
    }
  }

  reasons.sorted_by(reason => -reason.0.severity).map(reason => reason.1)
}

// Returns what the reason says of one of a rule's checks, or none if it isn't met.
fn finding(check: Check, rule: [Check], this: Purchase, through: [Purchase]) -> Text? {
  quantity = check.0
  var value = value_of(quantity, this, through)
  if not holds(check, changed(Map(), quantity, value)) { return none }

  if quantity.minutes() is some(minutes) {
    alike = rule.filter(other => other.0.minutes() == minutes)
    meeting = windows_meeting(alike, this, through)
    value = total_in(quantity, try meeting.max_by(held => alike.map(one => total_in(one.0, held))))
  }

  "{quantity.text()} is {quantity.number_text(value)}"
}

// One way that things could turn out.
type World = Map<Quantity, Int>

// A comparison can only change at its number or just above it, so other values add nothing.
fn Rulebook.worlds(self, view: View) -> List<World> {
  checks = @judged.flat_map(rule => rule.1)
  var worlds: List<World> = [Map()]
  for quantity in Set.of(checks.map(check => check.0)) {
    (low, high) = view.bounds(quantity)
    edges = checks.filter(check => check.0 == quantity).flat_map(check => [check.2, check.2 + 1])
    var wider = List<World>()
    for value in Set.of(edges.filter(edge => low < edge <= high) + [low]) {
      for world in worlds { wider.push(changed(world, quantity, value)) }
    }

    worlds = wider
  }

  worlds
}

fn changed(take world: World, quantity: Quantity, value: Int) -> World {
  world[quantity] = value
  world
}

fn Rulebook.outcome(self, world: World) -> Outcome {
  matched = @judged.filter_map(((outcome, checks)) => {
    if checks.all(check => holds(check, world)) { outcome } else { none }
  })

  if matched.has(:decline) { :decline } else if matched.has(:review) { :review } else { :approve }
}

fn holds(check: Check, world: World) -> Bool {
  (quantity, sign, number) = check
  value = world[quantity]
  match sign {
    :below => value < number
    :at_most => value <= number
    :equal => value == number
    :at_least => value >= number
    :above => value > number
  }
}

// Returns the outcomes that are still possible, mildest first.
pub fn Rulebook.possible(self, view: View) -> List<Outcome> {
  outcomes = @worlds(view).map(world => @outcome(world))
  [Outcome.approve, :review, :decline].filter(outcome => outcomes.has(outcome))
}

// Whether this fact alone changes the outcome, for some way that the rest could turn out.
pub fn Rulebook.matters(self, view: View, fact: Fact) -> Bool {
  (low, _) = view.bounds(:fact(fact))
  @worlds(view).any(world => @outcome(world) != @outcome(changed(world, :fact(fact), low)))
}

// Returns what the fallback has to be, or none if the outcome is certain without one.
pub fn Rulebook.fallback_for(self, view: View) -> Outcome? {
  match @possible(view) {
    [:approve, :review] if @fallback is :decline => :review
    [:review, :decline] if @fallback is :approve => :review
    [_] => none
    else => @fallback
  }
}

// Takes the purchases one at a time. `sent` has each once, in the order that they first arrived.
pub fn Rulebook.check_decisions(self, sent: [Purchase], decided: Map<Text, Decision>) {
  var through = List<Purchase>()
  for this in sent {
    Decision { outcome, basis, .. } = decided[this.id]
    if basis is :fallback {
      // Any of the lookups may have come in time.
      expect fact_subsets().any(known => @fallback_for(View { this, through, known }) == outcome)
    } else {
      expect @possible(View { this, through, known: Fact.all }) == [outcome]
    }

    if outcome is not :decline { through.push(this) }
  }

  @check_limits(through)
}

fn fact_subsets() -> List<List<Fact>> {
  var subsets: List<List<Fact>> = [[]]
  for fact in Fact.all { subsets = subsets + subsets.map(subset => subset + [fact]) }
  subsets
}

// However the decisions were worked out, no stretch of time on any card is over a limit.
fn Rulebook.check_limits(self, through: [Purchase]) {
  for rule in @rules {
    (:decline, checks) = rule else continue
    minutes = checks[0].0.minutes() else continue
    if not checks.all(check => check.0.minutes() == minutes and check.1 is :above | :at_least) {
      continue
    }

    for index, first in through {
      others = (through[..index] + through[index + 1..]).filter(other => other.at >= first.at)
      expect windows_meeting(checks, first, others).is_empty()
    }
  }
}
