import ./goals { Floor }

const settings = "deadline 200ms\nfallback review\n"

// Returns the message for a mistake in these rules, with its line and column.
fn mistake(rules: Str) -> Text {
  _ = parse(settings + rules) catch e { return "{e.line}:{e.column} {e.message}" }
  "none"
}

fn allowed_by(conditions: Str) -> Range {
  [condition] = parse("{settings} review \"r\" if {conditions}").rules[0].conditions
    else panic("there's one condition")
  condition.allowed
}

test "a rule file is read, and its rules share their measures" {
  policy = parse("""
    deadline 2s  # a comment
    decline "Spree" score 80 if spend 1h > 500.50
      and towns 1h >= 3
    review "Risky" if merchant.risk>80 and spend 60m <= 20
    fallback approve
    """)
  expect policy.deadline == 2s and policy.fallback == :approve
  floors: List<Floor> = [Floor { total: :spend, least: 50051 }, Floor { total: :towns, least: 3 }]
  expect policy.measures == [
    :total(:spend, 1h),
    :total(:towns, 1h),
    :goal(Goal { length: 1h, floors }),
    :fact(:merchant_risk),
  ]
  expect policy.rules.map(rule => "{rule.outcome.name} {rule.name}")
    == ["decline Spree", "review Risky"]
  expect policy.rules.map(rule => rule.score) == [80, 0]
  expect policy.rules[0].conditions[0].allowed.low == 50051
  expect policy.rules[1].conditions == [
    Condition { measure: 3, allowed: Range { low: 81, high: 100 } },
    Condition { measure: 0, allowed: Range { low: 0, high: 2000 } },
  ]
}

test "each comparison has the right edge" {
  expect allowed_by("merchant.risk < 50") == Range { low: 0, high: 49 }
  expect allowed_by("merchant.risk <= 50") == Range { low: 0, high: 50 }
  expect allowed_by("merchant.risk = 50") == Range { low: 50, high: 50 }
  expect allowed_by("merchant.risk >= 50") == Range { low: 50, high: 100 }
  expect allowed_by("merchant.risk > 50") == Range { low: 51, high: 100 }
  expect allowed_by("amount > 1 and amount < 2") == Range { low: 101, high: 199 }
}

// The claims about limits only cover a rule whose conditions have no upper end.
test "a lower bound on a total is read as a limit" {
  condition = "{each(Total.all).name} 1h {each(">", ">=")} 3"
  expect allowed_by(condition).high == Int.max_value()
}

// Nor do they cover one whose window has an upper end, or a lower one above 1.
test "so are several, with a condition that one window meets them" {
  rule = parse(settings + `decline "r" if spend 1h > 5 and towns 1h >= 3`).rules[0]
  expect rule.conditions.last()?.allowed == Range { low: 1, high: Int.max_value() }
}

test "with one lower bound, a rule has its goal for the reason, and no condition on it" {
  bound = each("towns 1h < 3", "towns 1h >= 1")
  policy = parse(settings + "decline \"r\" if spend 1h > 5 and {bound}")
  expect policy.rules[0].conditions.map(condition => condition.measure) == [0, 1]
  expect policy.goals["r"][1h] == 2 and policy.measures[2] is :goal(_)
}

test "a mistake is reported where it is" {
  expect mistake("deadline 1s") == "3:1 this is already set"
  expect mistake("approve") == "3:1 expected deadline, fallback, review or decline"
  expect mistake("review r") == "3:8 expected the rule's name, in double quotes"
  expect mistake(`review "r`) == "3:8 expected the rule's name, in double quotes"
  expect mistake(`review "r" score 101`) == "3:18 expected a score from 0 to 100"
  expect mistake(`review "r" amount`) == "3:12 expected 'if'"
  expect mistake(`review "r" if amount != 1`) == "3:22 expected <, <=, =, >= or >"
  expect mistake(`review "r" if amount > 1.005`) == "3:24 expected an amount, such as 49.99"
  expect mistake(`review "r" if towns 1h > 1.5`) == "3:26 expected a whole number"
  expect mistake(`review "r" if amount > 1 or`) == "3:26 write a second rule in place of 'or'"
  expect mistake(`review "r" if amount > 1 review "r"`) == "3:33 another rule has this name"
  expect mistake(`review "r" if merchant.size > 1`)
    .starts_with("3:15 expected one of amount, spend")
  window = each("0h", "1", "h", "1w", "9223372036854775807d")
  expect mistake("review \"r\" if spend {window} > 1").starts_with("3:21 expected a length of time")
}

test "a rule that can never match is a mistake" {
  conditions = each("merchant.risk > 100", "towns 1h < 1", "amount > 5 and amount <= 5")
  expect mistake("review \"r\" if {conditions}").ends_with("the rule can never match")
}

test "the deadline and the fallback have to be stated" {
  expect parse(each("deadline 1s", "fallback review", "")) fails scan.ParseError { .. }
}

test "a byte-order mark is ignored" { expect parse("\u{feff}" + settings) == parse(settings) }

test "a damaged file is read or refused" (position: u16, new_byte: u8?) {
  var text = concat([settings, `decline "Spree" if spend 1h > 500.50 and device.age <= 3`])
  index = Int(position) % text.size
  if new_byte is some(byte) { text[index] = byte } else { text.truncate(index) }
  _ = parse(text.utf8_lossy()) catch e {
    expect e.line >= 1
    return
  }
}
