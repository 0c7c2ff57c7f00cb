import random

// The measures are the hour's spending, and then the merchant's risk.
fn sample_policy(fallback: Str, more_rules: Str = "") -> Policy {
  policy.parse("""
    deadline 200ms
    fallback {fallback}
    review "Large" if spend 1h > 100
    review "Risky" if merchant.risk >= 70
    decline "Large and risky" if spend 1h > 50 and merchant.risk >= 90
    decline "Limit" if spend 1h > 500
    {more_rules}
    """)
}

const any_risk = Range { low: 0, high: 100 }

fn dollars(n: Int) -> Range { Range.exactly(n * 100) }

test "a decision with all the evidence is complete" {
  expect decide(sample_policy("review"), [dollars(10), Range.exactly(5)], false)
    == Decision { outcome: :approve, basis: :complete, reasons: ["no rule matches"] }
}

test "an early decision gives the rules that match, strictest first" {
  spend = Range { low: 60000, high: 70000 }
  expect decide(sample_policy("approve"), [spend, any_risk], each(false, true)) == Decision {
    outcome: :decline,
    basis: :early,
    reasons: [
      "Limit: spend 1h is 600.00 to 700.00 with purchases in progress",
      "Large: spend 1h is 600.00 to 700.00 with purchases in progress",
    ],
  }
}

test "an early decision can rest on several rules, though none is sure to match" {
  rules = sample_policy("approve", `review "Too safe" if merchant.risk < 70`)
  expect decide(rules, [dollars(10), any_risk], false) == Decision {
    outcome: :review,
    basis: :early,
    reasons: ["one of these has to match: Risky, Too safe"],
  }
}

test "an open question waits until time is up, and then gets the stated fallback" {
  fallback = each(Outcome.all)
  rules = sample_policy(fallback.name)
  expect decide(rules, [dollars(60), any_risk], false) is none
  expect decide(rules, [dollars(60), any_risk], true) == Decision {
    outcome: fallback,
    basis: :fallback,
    reasons: ["time ran out waiting for merchant.risk, to check Risky, Large and risky"],
  }
}

test "the fallback stays within what the missing facts could have shown" {
  expect decide(sample_policy("decline"), [dollars(10), any_risk], true)?.outcome == :review
  expect decide(sample_policy("approve"), [dollars(200), any_risk], true) == Decision {
    outcome: :review,
    basis: :fallback,
    reasons: [
      "Large: spend 1h is 200.00",
      "time ran out waiting for merchant.risk, to check Large and risky",
    ],
  }
}

test "the score adds up the rules that are known to match" {
  rules = sample_policy(
    "review",
    """
      review "A" score 1 if spend 1h > 1
      review "B" score 10 if spend 1h > 2
      review "Open" score 100 if merchant.risk > 5
      """,
  )
  expect decide(rules, [dollars(10), any_risk], false)?.score == 11
}

test "rules that leave no way out are noticed, however many others come first" {
  others =
    List.filled_by(30, i => "review \"{i}\" if spend {i + 1}m > 100 and purchases {i + 1}m > 5\n")
  rules = policy.parse(
    "deadline 200ms\nfallback approve\n" + others.join("") + """
      review "New" if device.age < 30
      review "Old" if device.age >= 30
      """
  )
  expect decide(rules, rules.measures.map(measure => measure.domain()), false)?.outcome == :review
}

// A search that tried each way of missing each rule would never finish these.
test "many totals, each compared in one direction, are judged in any order" (seed: u32) {
  var rng = random.new(seed), lines = List<Text>()
  totals = List.filled_by(80, i => "spend {i + 1}m {if rng.chance(0.5) { "<" } else { ">" }}")
  for i in 0..40 {
    conditions = rng.sample(totals, rng.between(2, 3)).map(total => "{total} {rng.between(1, 99)}")
    lines.push("review \"{i}\" if {conditions.join(" and ")}\n")
  }

  // Between them, these match every purchase, and come after most of the others.
  for i in 0..4 {
    (age, cards) = (["<", ">="][i % 2], ["<", ">="][i / 2])
    lines.insert(
      rng.between(30, 40),
      "review \"All {i}\" if device.age {age} 30 and device.cards {cards} 3\n",
    )
  }

  lines.push(`decline "Risky" if merchant.risk > 90`)
  rules = policy.parse("deadline 200ms\nfallback approve\n" + lines.join(""))
  evidence = rules.measures.map(measure => measure.domain())
  expect decide(rules, evidence, true)?.outcome == :review
  expect missing_measures(rules, evidence) == [:fact(:merchant_risk)]
}
