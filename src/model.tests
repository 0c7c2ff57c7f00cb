// A slow and obvious screener, written from the spec, to check the real one's answers against. It
// has its own form of the rules, and finds what's possible by trying every case.
import random { Rng }
import ./decisions { Decision }
import ./judge { Outcome }
import ./measures { Fact }
import ./money { Amount, Money }
import ./purchases { Purchase }
import ./requests { Lookup }
import ./samples { purchase }

// A window is in minutes.
type Quantity = amount | spend(Int) | purchases(Int) | towns(Int) | fact(Fact)

table Sign | text: Str {
  below    | "<"
  at_most  | "<="
  equal    | "="
  at_least | ">="
  above    | ">"
}

// Money is in cents.
type Check = (Quantity, Sign, Int)
type PlainRule = (Outcome, List<Check>)

pub type Rulebook { fallback: Outcome, rules: List<PlainRule> }

pub fn usual_rules(fallback: Outcome) -> Rulebook {
  rules: List<PlainRule> = [
    (:decline, [(:spend(60), :above, 500_00)]),
    (:decline, [(:spend(60), :above, 300_00), (:towns(30), :at_least, 3)]),
    (:decline, [(:amount, :above, 100_00), (:fact(:merchant_risk), :at_least, 90)]),
    (:review, [(:purchases(10), :at_least, 3), (:fact(:device_age), :below, 2)]),
    (:review, [(:amount, :above, 50_00), (:fact(:merchant_risk), :at_least, 70)]),
  ]
  Rulebook { fallback, rules }
}

// Draws rules about a few quantities, so that they often overlap.
pub fn draw_rules(edit rng: Rng, fallback: Outcome) -> Rulebook {
  own: List<Quantity> = [
    :amount,
    :spend(20),
    :spend(60),
    :purchases(10),
    :purchases(60),
    :towns(30),
    :towns(60),
  ]
  quantities = rng.sample(own, 2) + rng.sample(Fact.all, 2).map(fact => Quantity.fact(fact))

  var rules = List<PlainRule>()
  for _ in 0..rng.between(1, 5) {
    var checks = List<Check>()
    for quantity in rng.sample(quantities, rng.between(1, 3)) {
      numbers = quantity.edges()
      checks.push((quantity, Sign.all[rng.below(Sign.all.size)], numbers[rng.below(numbers.size)]))
    }

    rules.push((if rng.chance(0.5) { :decline } else { :review }, checks))
  }

  Rulebook { fallback, rules }
}

// The numbers that the drawn purchases can land on.
fn Quantity.edges(self) -> List<Int> {
  match self {
    :amount => [20_00, 50_00, 100_00, 200_00]
    :spend(_) => [100_00, 200_00, 300_00, 500_00]
    :purchases(_) | :towns(_) => [2, 3]
    :fact(:merchant_risk) => [69, 70, 90]
    :fact(_) => [1, 2, 3]
  }
}

pub fn Rulebook.text(self) -> Text {
  var text = "deadline 100ms\nfallback {@fallback.name}\n"
  for index, (outcome, checks) in @rules {
    text.add("{outcome.name} \"Rule {index}\" if {checks.map(check_text).join(" and ")}\n")
  }

  text
}

fn check_text(check: Check) -> Text {
  (quantity, sign, number) = check
  match quantity {
    :amount => "amount {sign.text} {Money.units(number)}"
    :spend(minutes) => "spend {minutes}m {sign.text} {Money.units(number)}"
    :purchases(minutes) => "purchases {minutes}m {sign.text} {number}"
    :towns(minutes) => "towns {minutes}m {sign.text} {number}"
    :fact(fact) => "{fact.label} {sign.text} {number}"
  }
}

// A merchant's name is its risk, and a device's name is its age. Their other facts differ from
// those, so that one can't stand in for another.
pub fn true_fact(lookup: Lookup) -> Int {
  name = lookup.subject.to_int() else panic("the name is a number")
  match lookup.fact {
    :merchant_risk | :device_age => name
    :merchant_age => name % 4
    :device_cards => name + 1
  }
}

pub fn lookup_for(this: Purchase, fact: Fact) -> Lookup {
  Lookup {
    fact,
    subject: if fact.label.starts_with("merchant") { this.merchant } else { this.device },
  }
}

// Draws from few values, so that purchases often meet each other and the edges of the rules.
pub fn draw_purchase(edit rng: Rng, id: Str) -> Purchase {
  amounts: List<Amount> = [0, 20, 50, 50.01, 100, 100.01, 150, 200, 300]
  purchase(
    id,
    amounts[rng.below(amounts.size)],
    after: 10m * rng.below(12),
    town: ["Ashby", "Brill", "Colne"][rng.below(3)],
    card: ["ann", "bob"][rng.below(2)],
    merchant: ["0", "69", "70", "89", "90"][rng.below(5)],
    device: ["1", "2"][rng.below(2)],
  )
}

// What's known about a purchase at some moment.
pub data View {
  this: Purchase,
  through: List<Purchase>,         // the earlier purchases that have gone through, on any card
  undecided: List<Purchase> = [],  // the earlier ones that still may
  known: List<Fact>,
}

// Returns the least and the most that a quantity can be.
fn View.bounds(self, quantity: Quantity) -> (Int, Int) {
  if quantity is :fact(fact) and not @known.has(fact) {
    return (0, if fact is :merchant_risk { 100 } else { 1_000_000 })
  }

  (value_of(quantity, @this, @through), value_of(quantity, @this, @through + @undecided))
}

fn value_of(quantity: Quantity, this: Purchase, earlier: [Purchase]) -> Int {
  match quantity {
    :amount => this.amount.units
    :spend(minutes) =>
      busiest(this, earlier, minutes, near => near.sum(other => other.amount.units))
    :purchases(minutes) => busiest(this, earlier, minutes, near => near.size)
    :towns(minutes) =>
      busiest(this, earlier, minutes, near => Set.of(near.map(other => other.town)).size)
    :fact(fact) => true_fact(lookup_for(this, fact))
  }
}

// Slides a window over the purchase, and returns the highest total that it has. Times and windows
// are drawn in steps of ten minutes.
fn busiest(this: Purchase, earlier: [Purchase], minutes: Int, total: fn([Purchase]) -> Int) -> Int {
  on_card = earlier.filter(other => other.card == this.card) + [this]
  var highest = 0
  for back in 0..minutes by 10 {
    from = this.at - 1m * back
    highest = max(highest, total(on_card.filter(other => from <= other.at < from + 1m * minutes)))
  }

  highest
}

// One way that things could turn out.
type World = Map<Quantity, Int>

// A comparison can only change at its number or just above it, so other values add nothing.
fn Rulebook.worlds(self, view: View) -> List<World> {
  checks = @rules.flat_map(rule => rule.1)
  var worlds: List<World> = [Map()]
  for quantity in Set.of(checks.map(check => check.0)) {
    (low, high) = view.bounds(quantity)
    edges = checks.filter(check => check.0 == quantity).flat_map(check => [check.2, check.2 + 1])
    var wider = List<World>()
    for value in Set.of(edges.filter(edge => low < edge <= high) + [low]) {
      for world in worlds { wider.push(changed(world, quantity, value)) }
    }

    worlds = wider
  }

  worlds
}

fn changed(take world: World, quantity: Quantity, value: Int) -> World {
  world[quantity] = value
  world
}

fn Rulebook.outcome(self, world: World) -> Outcome {
  matched = @rules.filter_map(((outcome, checks)) => {
    if checks.all(check => holds(check, world)) { outcome } else { none }
  })

  if matched.has(:decline) { :decline } else if matched.has(:review) { :review } else { :approve }
}

fn holds(check: Check, world: World) -> Bool {
  (quantity, sign, number) = check
  value = world[quantity]
  match sign {
    :below => value < number
    :at_most => value <= number
    :equal => value == number
    :at_least => value >= number
    :above => value > number
  }
}

// Returns the outcomes that are still possible, mildest first.
pub fn Rulebook.possible(self, view: View) -> List<Outcome> {
  outcomes = @worlds(view).map(world => @outcome(world))
  [Outcome.approve, :review, :decline].filter(outcome => outcomes.has(outcome))
}

// Whether this fact alone changes the outcome, for some way that the rest could turn out.
pub fn Rulebook.matters(self, view: View, fact: Fact) -> Bool {
  (low, _) = view.bounds(:fact(fact))
  @worlds(view).any(world => @outcome(world) != @outcome(changed(world, :fact(fact), low)))
}

// Returns what the fallback has to be, or none if the outcome is certain without one.
pub fn Rulebook.fallback_for(self, view: View) -> Outcome? {
  match @possible(view) {
    [:approve, :review] if @fallback is :decline => :review
    [:review, :decline] if @fallback is :approve => :review
    [_] => none
    else => @fallback
  }
}

// Takes the purchases one at a time. `sent` has each once, in the order that they first arrived.
pub fn Rulebook.check_decisions(self, sent: [Purchase], decided: Map<Text, Decision>) {
  var through = List<Purchase>()
  for this in sent {
    Decision { outcome, basis, .. } = decided[this.id]
    if basis is :fallback {
      // Any of the lookups may have come in time.
      expect fact_subsets().any(known => @fallback_for(View { this, through, known }) == outcome)
    } else {
      expect @possible(View { this, through, known: Fact.all }) == [outcome]
    }

    if outcome is not :decline { through.push(this) }
  }

  @check_limits(through)
}

fn fact_subsets() -> List<List<Fact>> {
  var subsets: List<List<Fact>> = [[]]
  for fact in Fact.all { subsets = subsets + subsets.map(subset => subset + [fact]) }
  subsets
}

// However the decisions were worked out, no stretch of time on any card is over a limit.
fn Rulebook.check_limits(self, through: [Purchase]) {
  for rule in @rules {
    (:decline, [check]) = rule else continue
    (quantity, :above | :at_least, _) = check else continue
    if quantity is :amount | :fact(_) { continue }
    for index, first in through {
      others = (through[..index] + through[index + 1..]).filter(other => other.at >= first.at)
      expect not holds(check, changed(Map(), quantity, value_of(quantity, first, others)))
    }
  }
}
