// When a purchase can be decided, how, and with what reasons.
import bytes { Bytes }
import json { Json }
import ./goals { MetGoals }
import ./judge { Outcome, Outlook, Rule }
import ./measures { Measure }
import ./policy { Policy }
import ./ranges { Range }

pub type Basis =
  | complete  // All the evidence was in.
  | early     // Some was missing, but it couldn't have changed the outcome.
  | fallback  // Time ran out.

pub data Decision {
  outcome: Outcome,
  basis: Basis,
  reasons: List<Text>,
  score: Int = 0,  // the total for the rules that are known to match, which only the analyst sees
}

pub Decision is Json {
  outcome as "decision"
  skip score
}

pub Decision is Bytes  // The score is saved, though it isn't sent.

pub spec fn is_in_doubt(rules: [Rule], evidence: [Range]) -> Bool {
  any one: Outcome {
    any other: Outcome {
      one != other
        and judge.is_possible(rules, evidence, one)
        and judge.is_possible(rules, evidence, other)
    }
  }
}

// Returns none if it's worth waiting for more evidence.
pub fn decide(
  policy: Policy,
  evidence: [Range],
  is_time_up: Bool,
  met_goals: MetGoals = Map(),
) -> Decision? {
  // Unless it's the fallback, no missing evidence could change it.
  claim every values: List<Int> {
    if result is some(decision)
        and decision.basis is not :fallback
        and judge.fits(values, evidence) {
      decision.outcome == judge.full_outcome(policy.rules, values)
    }
  }

  // There's always a decision once time is up, and never a fallback before.
  claim if is_time_up { result is not none }
  claim if result is some(decision) and decision.basis is :fallback { is_time_up }

  // Not even the fallback is milder than a rule that's known to match.
  claim every rule in policy.rules {
    if result is some(decision) and rule.must_match(evidence) {
      decision.outcome.severity >= rule.outcome.severity
    }
  }

  // Nor is it milder than every way that the evidence could turn out, or stricter than every way.
  claim if result is some(decision) {
    (any outcome: Outcome {
      judge.is_possible(policy.rules, evidence, outcome)
        and outcome.severity <= decision.outcome.severity
    })
      and any outcome: Outcome {
        judge.is_possible(policy.rules, evidence, outcome)
          and outcome.severity >= decision.outcome.severity
      }
  }

  // It's the stated fallback, unless it had to be moved to stay within those bounds.
  claim every values: List<Int> {
    if result is some(decision) and judge.fits(values, evidence) {
      given = decision.outcome.severity
      full = judge.full_outcome(policy.rules, values).severity
      (if given > policy.fallback.severity { full >= given })
        and (if given < policy.fallback.severity { full <= given })
    }
  }

  // It only waits, or falls back, if the outcome is really in doubt.
  claim if result is none or result?.basis is some(:fallback) {
    is_in_doubt(policy.rules, evidence)
  }

  // A decision is only called complete if nothing was missing.
  claim if result?.basis is some(:complete) {
    every range in evidence { range.low == range.high }
  }

  outlook = judge.outlook(policy.rules, evidence)
  is_settled = outlook.mildest == outlook.strictest
  if not is_settled and not is_time_up { return none }

  is_complete = evidence.all(range => range.is_exact())
    and met_goals.all((_, tally) => tally.least == tally.most)
  Decision {
    outcome: nearest_possible(policy.fallback, outlook),
    basis: if not is_settled { :fallback } else if is_complete { :complete } else { :early },
    reasons: explain(policy, evidence, met_goals, outlook),
    score: policy.rules.sum(rule => if rule.must_match(evidence) { rule.score } else { 0 }),
  }
}

// The fallback stands in for the missing evidence, so it can't go beyond what that could have
// shown.
fn nearest_possible(fallback: Outcome, outlook: Outlook) -> Outcome {
  if fallback.severity < outlook.mildest.severity { return outlook.mildest }
  if fallback.severity > outlook.strictest.severity { outlook.strictest } else { fallback }
}

fn explain(policy: Policy, evidence: [Range], met_goals: MetGoals, outlook: Outlook) -> List<Text> {
  if outlook.strictest is :approve { return ["no rule matches"] }

  matched =
    policy.rules.filter(rule => rule.must_match(evidence)).sorted_by(rule => -rule.outcome.severity)
  var reasons = matched.map(rule => explain_match(policy, evidence, met_goals, rule))

  open = policy.rules.filter(rule => rule.may_match(evidence) and not rule.must_match(evidence))
  if outlook.mildest is not :approve and not matched.any(rule => rule.outcome == outlook.mildest) {
    suspects = open.filter(rule => rule.outcome.severity >= outlook.mildest.severity)
    reasons.push("one of these has to match: {names(suspects)}")
  }

  if outlook.mildest != outlook.strictest {
    missing = missing_measures(policy, evidence).map(measure => measure.label())
    suspects = open.filter(rule => rule.outcome.severity > outlook.mildest.severity)
    reasons.push("time ran out waiting for {missing.join(", ")}, to check {names(suspects)}")
  }

  reasons
}

// Returns the measures that could still change the outcome.
pub fn missing_measures(policy: Policy, evidence: [Range]) -> List<Measure> {
  claim every measure in result {
    any position in 0..policy.measures.size {
      policy.measures[position] == measure and judge.has_effect(policy.rules, evidence, position)
    }
  }

  claim every position, measure in policy.measures {
    if judge.has_effect(policy.rules, evidence, position) { result.has(measure) }
  }

  var missing = List<Measure>()
  for position, measure in policy.measures {
    if judge.matters(policy.rules, evidence, position) { missing.push(measure) }
  }

  missing
}

fn names(rules: [Rule]) -> Text { rules.map(rule => rule.name).join(", ") }

fn explain_match(policy: Policy, evidence: [Range], met_goals: MetGoals, rule: Rule) -> Text {
  findings = rule.conditions.filter_map(condition => {
    (measure, known) = (policy.measures[condition.measure], evidence[condition.measure])
    match measure {
      :goal(_) => none
      :total(total, length) => {
        tally = goals.tally_for_reason(met_goals, policy.goals, rule, length)
        finding(measure, tally?.range(total) else known)
      }
      :amount | :fact(_) => finding(measure, known)
    }
  })

  "{rule.name}: {findings.join(", ")}"
}

fn finding(measure: Measure, known: Range) -> Text {
  low = measure.value_text(known.low)
  if known.is_exact() { return "{measure.label()} is {low}" }
  if measure is :fact(_) { return "{measure.label()} is unknown" }
  "{measure.label()} is {low} to {measure.value_text(known.high)} with purchases in progress"
}
