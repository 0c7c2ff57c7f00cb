// Works out what the rules say about a purchase when only some of the evidence is in.
//
// Each thing that the rules measure has a position. *Evidence* is a range for each position, and
// *values* are one way that the evidence could turn out: an exact number for each position.
import json { Json }
import ./ranges { Range }

pub table Outcome | severity: Int {
  approve         | 0
  review          | 1
  decline         | 2
}

pub Outcome is Json

pub data Condition { measure: Size, allowed: Range }

// How far a match moves a purchase up the review list. It has no effect on the outcome.
pub type Score = Int where 0 <= it <= 100

// A rule matches when all of its conditions hold. It has at most one for each measure.
pub data Rule { name: Text, outcome: Outcome, conditions: List<Condition>, score: Score = 0 }
  where every i in 0..conditions.size {
    every j in 0..i { conditions[i].measure != conditions[j].measure }
  }

// The mildest and the strictest outcome that are still possible.
pub data Outlook { mildest: Outcome, strictest: Outcome }

pub spec fn fits(values: [Int], evidence: [Range]) -> Bool {
  values.size == evidence.size
    and every i in 0..values.size { evidence[i].low <= values[i] <= evidence[i].high }
}

pub spec fn matches(rule: Rule, values: [Int]) -> Bool {
  every condition in rule.conditions {
    condition.measure < values.size
      and condition.allowed.low <= values[condition.measure] <= condition.allowed.high
  }
}

spec fn reaches(rules: [Rule], values: [Int], outcome: Outcome) -> Bool {
  any rule in rules {
    rule.outcome.severity >= outcome.severity and matches(rule, values)
  }
}

// What the rules say once everything is known: the strictest rule that matches wins.
pub spec fn full_outcome(rules: [Rule], values: [Int]) -> Outcome {
  if any rule in rules { rule.outcome is :decline and matches(rule, values) } { return :decline }
  if any rule in rules { rule.outcome is :review and matches(rule, values) } { return :review }
  :approve
}

// Whether the evidence could turn out so that the rules give this outcome.
pub spec fn is_possible(rules: [Rule], evidence: [Range], outcome: Outcome) -> Bool {
  any values: List<Int> {
    fits(values, evidence) and full_outcome(rules, values) == outcome
  }
}

pub fn Rule.must_match(self, evidence: [Range]) -> Bool {
  claim every values: List<Int> {
    if result and fits(values, evidence) { matches(self, values) }
  }

  @conditions.all(condition => condition.allowed.covers(evidence[condition.measure]))
}

pub fn Rule.may_match(self, evidence: [Range]) -> Bool {
  claim every values: List<Int> {
    if fits(values, evidence) and matches(self, values) { result }
  }

  claim if result {
    any values: List<Int> { fits(values, evidence) and matches(self, values) }
  }

  spec example = range_list(0, evidence.size).map(
    position => max(
      evidence[position].low,
      @conditions.first_where(condition => condition.measure == position)?.allowed.low
        else evidence[position].low,
    )
  )
  prove if every condition in @conditions {
    condition.measure < evidence.size
      and condition.allowed.overlap(evidence[condition.measure]) is not none
  } {
    fits(example, evidence) and matches(self, example)
  }

  @conditions.all(condition => condition.allowed.overlap(evidence[condition.measure]) is not none)
}

fn narrowed(evidence: [Range], measure: Size, range: Range) -> List<Range> {
  var narrower = copy evidence
  narrower[measure] = range
  narrower
}

// Finds values for which the rules are milder than `outcome`. Looking at one rule at a time isn't
// enough, since "risk > 50" and "risk <= 50" leave no way out, though neither has to match.
// allow(deep-input): each call settles one condition, so the rule file limits the depth.
fn find_milder(rules: [Rule], evidence: [Range], outcome: Outcome) -> List<Int>? {
  claim if result is some(values) {
    fits(values, evidence) and not reaches(rules, values, outcome)
  }

  claim every values: List<Int> {
    if result is none and fits(values, evidence) { reaches(rules, values, outcome) }
  }

  if rules.any(rule => rule.outcome.severity >= outcome.severity and rule.must_match(evidence)) {
    return none
  }

  open = rules.first_where(
    rule => rule.outcome.severity >= outcome.severity and rule.may_match(evidence)
  ) else return evidence.map(range => range.low)
  Condition { measure, allowed } = open.conditions.first_where(
    condition => not condition.allowed.covers(evidence[condition.measure])
  ) else panic("a rule that needn't match has a condition that needn't hold")

  // Most measures are only compared in one direction. Trying just their harmless end keeps the time
  // from doubling with each of them.
  known = evidence[measure]
  end = if allowed.has(known.low) { known.high } else { known.low }
  if is_harmless(rules, evidence, outcome, measure, end) {
    prove every values: List<Int> {
      if fits(values, evidence) {
        fits(values.with_item_at(measure, end), narrowed(evidence, measure, Range.exactly(end)))
          and (reaches(rules, values, outcome)
            or not reaches(rules, values.with_item_at(measure, end), outcome))
      }
    }

    return find_milder_in(rules, evidence, outcome, measure, Range.exactly(end))
  }

  find_milder_in(rules, evidence, outcome, measure, known.below(allowed))
    else find_milder_in(rules, evidence, outcome, measure, known.above(allowed))
    else find_milder_in(rules, evidence, outcome, measure, known.overlap(allowed))
}

// Whether moving this measure to `value` can never make a rule match that's as strict as `outcome`.
fn is_harmless(
  rules: [Rule],
  evidence: [Range],
  outcome: Outcome,
  measure: Size,
  value: Int,
) -> Bool {
  rules.all(
    rule => rule.outcome.severity < outcome.severity
      or rule.conditions.all(
        c => c.measure != measure or not c.allowed.has(value) or c.allowed.covers(evidence[measure])
      )
      or not rule.may_match(evidence)
  )
}

// The same search, with one measure kept to a part of its range.
fn find_milder_in(
  rules: [Rule],
  evidence: [Range],
  outcome: Outcome,
  measure: Size,
  part: Range?,
) -> List<Int>? {
  find_milder(rules, narrowed(evidence, measure, try part), outcome)
}

pub fn outlook(rules: [Rule], evidence: [Range]) -> Outlook {
  // However the missing evidence turns out, the full outcome is within the outlook.
  claim every values: List<Int> {
    if fits(values, evidence) {
      result.mildest.severity <= full_outcome(rules, values).severity <= result.strictest.severity
    }
  }

  // And both of its ends can really happen.
  claim is_possible(rules, evidence, result.mildest)
  claim is_possible(rules, evidence, result.strictest)

  // If the rules can only decline, any values will do as the example.
  prove fits(evidence.map(range => range.low), evidence)

  Outlook {
    mildest: mildest_outcome(rules, evidence),
    strictest: strictest_outcome(rules, evidence),
  }
}

fn mildest_outcome(rules: [Rule], evidence: [Range]) -> Outcome {
  if find_milder(rules, evidence, :review) is not none { return :approve }
  if find_milder(rules, evidence, :decline) is not none { :review } else { :decline }
}

fn strictest_outcome(rules: [Rule], evidence: [Range]) -> Outcome {
  if rules.any(rule => rule.outcome is :decline and rule.may_match(evidence)) { return :decline }
  if rules.any(rule => rule.outcome is :review and rule.may_match(evidence)) { return :review }
  :approve
}

// Two ways that the evidence could turn out, which shows that one measure can change the outcome.
data Contrast { milder: List<Int>, stricter: List<Int> }

spec fn shows_effect(rules: [Rule], evidence: [Range], measure: Size, a: [Int], b: [Int]) -> Bool {
  fits(a, evidence)
    and fits(b, evidence)
    and (every i in 0..evidence.size { i == measure or a[i] == b[i] })
    and full_outcome(rules, a).severity < full_outcome(rules, b).severity
}

// There are two ways for the evidence to turn out that differ only in this measure, and have
// different outcomes.
pub spec fn has_effect(rules: [Rule], evidence: [Range], measure: Size) -> Bool {
  any a: List<Int> {
    any b: List<Int> { shows_effect(rules, evidence, measure, a, b) }
  }
}

// Whether learning this measure could change the outcome.
pub fn matters(rules: [Rule], evidence: [Range], measure: Size) -> Bool {
  claim if result { has_effect(rules, evidence, measure) }
  claim if not result { not has_effect(rules, evidence, measure) }

  if evidence[measure].is_exact() { return false }

  // If a review is certain, only a rule that declines can make a difference. Finding that out again
  // for each of the others would be by far the slowest part.
  can_approve = find_milder(rules, evidence, :review) is not none
  for rule in rules {
    if rule.outcome is :review and not can_approve { continue }
    if find_contrast(rules, evidence, measure, rule) is not none { return true }
  }

  false
}

// Looks for values where this measure alone keeps `rule` from matching, and no other rule that's as
// strict makes up for it.
fn find_contrast(rules: [Rule], evidence: [Range], measure: Size, rule: Rule) -> Contrast? {
  claim if result is some(contrast) and rules.has(rule) {
    shows_effect(rules, evidence, measure, contrast.milder, contrast.stricter)
  }

  claim every a: List<Int> {
    every b: List<Int> {
      if shows_effect(rules, evidence, measure, a, b)
          and rules.has(rule)
          and matches(rule, b)
          and rule.outcome == full_outcome(rules, b) {
        result is not none
      }
    }
  }

  known = evidence[measure]
  could_fail = rule.conditions.any(c => c.measure == measure and not c.allowed.covers(known))
  if rule.outcome is :approve or not could_fail or not rule.may_match(evidence) { return none }

  matching = try rule.narrow(evidence)
  allowed = matching[measure]
  milder = try (find_milder_in(rules, matching, rule.outcome, measure, known.below(allowed))
    else find_milder_in(rules, matching, rule.outcome, measure, known.above(allowed)))

  var stricter = milder
  stricter[measure] = allowed.low
  Contrast { milder, stricter }
}

// Returns the part of the evidence in which the rule matches, if there is one.
fn Rule.narrow(self, evidence: [Range]) -> List<Range>? {
  claim every values: List<Int> {
    if result is some(matching) and fits(values, matching) {
      fits(values, evidence) and matches(self, values)
    }
  }

  claim every values: List<Int> {
    if fits(values, evidence) and matches(self, values) {
      result is some(matching) and fits(values, matching)
    }
  }

  var matching = copy evidence
  for Condition { measure, allowed } in @conditions {
    matching[measure] = try matching[measure].overlap(allowed)
  }

  matching
}
