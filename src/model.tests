// A slow and obvious screener, written from the spec, to check the real one's answers against. It
// knows every fact, and takes the purchases one at a time.
import random { Rng }
import ./decisions { Decision }
import ./judge { Outcome }
import ./money { Amount, Money }
import ./purchases { Purchase }
import ./samples { purchase }

// `outcome_for` says the same in code.
pub fn model_rules(fallback: Outcome) -> Text {
  """
    deadline 100ms
    fallback {fallback.name}
    decline "Limit" if spend 1h > 500
    decline "Spree" if spend 1h > 300 and towns 30m >= 3
    decline "Bad merchant" if amount > 100 and merchant.risk >= 90
    review "Busy new device" if purchases 10m >= 3 and device.age < 2
    review "Risky" if amount > 50 and merchant.risk >= 70
    """
}

// A merchant's name is its risk, and a device's name is its age.
pub fn true_fact(subject: Str) -> Int { subject.to_int() else panic("the name is a number") }

// Draws from few values, so that purchases often meet each other and the edges of the rules.
pub fn draw_purchase(edit rng: Rng, id: Str) -> Purchase {
  amounts: List<Amount> = [0, 20, 50, 50.01, 100, 100.01, 150, 200, 300]
  purchase(
    id,
    amounts[rng.below(amounts.size)],
    after: 10m * rng.below(12),
    town: ["Ashby", "Brill", "Colne"][rng.below(3)],
    card: ["ann", "bob"][rng.below(2)],
    merchant: ["0", "69", "70", "89", "90"][rng.below(5)],
    device: ["1", "2"][rng.below(2)],
  )
}

// `spent` is what went through on the card, with this purchase at its end.
fn outcome_for(spent: [Purchase], risk: Int, age: Int) -> Outcome {
  this = spent[spent.size - 1]
  spend = near(spent, this.at, 1h).sum(other => Money(other.amount))
  towns = Set.of(near(spent, this.at, 30m).map(other => other.town)).size
  if spend > 500 or (spend > 300 and towns >= 3) or (this.amount > 100 and risk >= 90) {
    return :decline
  }

  is_busy = near(spent, this.at, 10m).size >= 3
  if (is_busy and age < 2) or (this.amount > 50 and risk >= 70) { :review } else { :approve }
}

fn near(spent: [Purchase], at: Moment, length: Duration) -> List<Purchase> {
  spent.filter(other => at - length < other.at < at + length)
}

// `sent` has each purchase once, in the order that they first arrived.
pub fn check_decisions(sent: [Purchase], decided: Map<Text, Decision>, fallback: Outcome) {
  var through = List<Purchase>()
  for this in sent {
    spent = through.filter(other => other.card == this.card) + [this]
    Decision { outcome, basis, .. } = decided[this.id]
    if basis is :fallback {
      // It's the stated fallback, or else something that the facts could have led to.
      possible = [0, 70, 90].flat_map(risk => [1, 2].map(age => outcome_for(spent, risk, age)))
      expect possible.any(other => other != possible[0])
      expect outcome == fallback or possible.has(outcome)
    } else {
      expect outcome == outcome_for(spent, true_fact(this.merchant), true_fact(this.device))
    }

    if outcome is not :decline { through.push(this) }
  }

  // However that was worked out, no hour on any card is over the limit.
  for first in through {
    hour =
      through.filter(other => other.card == first.card and first.at <= other.at < first.at + 1h)
    expect hour.sum(other => Money(other.amount)) <= 500
  }
}
