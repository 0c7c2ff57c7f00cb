// These tests use three measures with four values each, so they can try every way that the evidence
// could turn out.
type Small = Int where 0 <= it <= 3
data Span { a: Small, b: Small }
data SmallRule { is_decline: Bool, spans: [Span?; 3] }

fn Span.range(self) -> Range { Range { low: min(@a, @b), high: max(@a, @b) } }

fn SmallRule.rule(self) -> Rule {
  var conditions = List<Condition>()
  for measure, span in @spans {
    if span is some(given) {
      conditions.push(Condition { measure, allowed: given.range() })
    }
  }

  Rule { name: "rule", outcome: if @is_decline { :decline } else { :review }, conditions }
}

fn all_values(evidence: [Range]) -> List<[Int; 3]> {
  var all = List<[Int; 3]>()
  for x in evidence[0].low..=evidence[0].high {
    for y in evidence[1].low..=evidence[1].high {
      for z in evidence[2].low..=evidence[2].high { all.push([x, y, z]) }
    }
  }

  all
}

fn plain_severity(rules: [Rule], values: [Int]) -> Int {
  var severity = 0
  for rule in rules {
    if rule.conditions.all(c => c.allowed.low <= values[c.measure] <= c.allowed.high) {
      severity = max(severity, rule.outcome.severity)
    }
  }

  severity
}

test "the outlook is exactly what's still possible" (small: List<SmallRule>, spans: [Span; 3]) {
  rules = small.map(rule => rule.rule())
  evidence = spans.map(span => span.range())
  possible = all_values(evidence).map(values => plain_severity(rules, values))
  Outlook { mildest, strictest } = outlook(rules, evidence)
  expect possible.min() == mildest.severity
  expect possible.max() == strictest.severity
}

const unknown: List<Range> = [Range { low: 0, high: 3 }; 3]

test "with no rules, everything is approved" {
  expect outlook([], unknown) == Outlook { mildest: :approve, strictest: :approve }
}

test "two rules that leave no way out settle the outcome together" {
  low = SmallRule { is_decline: true, spans: [Span { a: 0, b: 1 }, none, none] }.rule()
  high = SmallRule { is_decline: true, spans: [Span { a: 2, b: 3 }, none, none] }.rule()
  expect outlook([low], unknown) == Outlook { mildest: :approve, strictest: :decline }
  expect outlook([low, high], unknown) == Outlook { mildest: :decline, strictest: :decline }
}

test "a measure matters exactly when it alone could change the outcome" (
  small: List<SmallRule>,
  spans: [Span; 3],
) {
  rules = small.map(rule => rule.rule())
  evidence = spans.map(span => span.range())
  for measure in 0..3 {
    changes_outcome = all_values(evidence).any(values => {
      var other = values
      other[measure] = evidence[measure].low
      plain_severity(rules, values) != plain_severity(rules, other)
    })

    expect matters(rules, evidence, measure) == changes_outcome
  }
}

test "a measure doesn't matter if a wider rule makes its rule needless" {
  high = Span { a: 2, b: 3 }
  narrow = SmallRule { is_decline: true, spans: [high, high, none] }.rule()
  wide = SmallRule { is_decline: true, spans: [high, none, none] }.rule()
  expect matters([narrow], unknown, 1)
  expect matters([narrow, wide], unknown, 0) and not matters([narrow, wide], unknown, 1)
}
