// Reads the analyst's rule file. README.md describes its language.
import scan { Scanner }
import ./goals { Goal, RuleGoals, lets_rule_match }
import ./judge { Condition, Outcome, Rule, Score }
import ./measures { Fact, Measure, TimeUnit, Total }
import ./money { Money }
import ./ranges { Range }

pub data Policy {
  deadline: Duration,
  fallback: Outcome,
  measures: List<Measure>,  // A condition names its measure by its position here.
  rules: List<Rule>,
  goals: RuleGoals,  // The judge has no use for these, and goes through smaller rules faster.
} where deadline > 0s

// A word is a keyword, a measure, a number or a duration.
const word_bytes = ascii_set_where(c => c is 'a'..='z' | 'A'..='Z' | '0'..='9' | '.' | '_')
const digits = ascii_set("0123456789")
const sign_bytes = ascii_set("<>=!")
const name_ends = ascii_set("\"\n")

type Parser {
  input: Scanner,
  measures: List<Measure> = [],
  rules: List<Rule> = [],
  goals: RuleGoals = Map(),
}

// Fails with a scan.ParseError at the first mistake.
pub fn parse(text: Str) -> Policy {
  source = text.trim_prefix("\u{feff}")  // Some editors start a file with a byte-order mark.
  var parser = Parser { input: scan.new(source, scan.Comments { line: "#" }) }
  var deadline: Duration? = none, fallback: Outcome? = none
  while parser.input.skip_to_token() is not none {
    start = parser.input.offset()
    match parser.input.eat_word(word_bytes) {
      "deadline" if deadline is none => deadline = parser.duration()
      "fallback" if fallback is none => fallback = parser.outcome()
      "deadline" | "fallback" => fail parser.input.error_at(start, "this is already set")
      "review" => parser.add_rule(:review)
      "decline" => parser.add_rule(:decline)
      "or" => fail parser.input.error_at(start, "write a second rule in place of 'or'")
      else => fail parser.input.error_at(start, "expected deadline, fallback, review or decline")
    }
  }

  Policy {
    deadline: deadline else fail parser.input.error("add a deadline, such as 'deadline 200ms'"),
    fallback: fallback else fail parser.input.error("add a fallback, such as 'fallback review'"),
    measures: parser.measures,
    rules: parser.rules,
    goals: parser.goals,
  }
}

// Skips spaces and comments, and returns where the next token starts.
fn Parser.token_start(edit self) -> Size {
  _ = @input.skip_to_token()
  @input.offset()
}

fn Parser.outcome(edit self) -> Outcome {
  start = @token_start()
  Outcome.from_name(@input.eat_word(word_bytes))
    else fail @input.error_at(start, "expected approve, review or decline")
}

fn Parser.duration(edit self) -> Duration {
  start = @token_start()
  read_duration(@input.eat_word(word_bytes))
    else fail @input.error_at(start, "expected a length of time, such as 200ms, 30s, 10m, 1h or 7d")
}

fn read_duration(word: Str) -> Duration? {
  unit_start = word.skip(0, digits)
  count = try word[..unit_start].to_int()
  unit = try TimeUnit.from_name(word[unit_start..])
  if count == 0 { return none }
  Duration.from_ms(try count.checked_mul(unit.length.ms()))
}

fn Parser.add_rule(edit self, outcome: Outcome) {
  name = @rule_name()
  score: Score = if @input.eat_keyword("score", word_bytes) { @score() } else { 0 }
  if not @input.eat_keyword("if", word_bytes) { fail @input.error("expected 'if'") }

  var conditions = List<Condition>(), floors = Map<Duration, Map<Total, Int>>()
  loop {
    Condition { measure, allowed } = @add_condition(edit conditions)
    if @measures[measure] is :total(total, length) {
      floors.get_or_insert(length, Map()).put(total, allowed.low)
    }

    if not @input.eat_keyword("and", word_bytes) { break }
  }

  for length, by_total in floors {
    goal = Goal.of(length, by_total) else continue
    measure = @position_of(:goal(goal))
    @goals.get_or_insert(name, Map()).put(length, measure)
    if goal.needs_condition() {
      conditions.push(Condition { measure, allowed: lets_rule_match })
    }
  }

  @rules.push(Rule { name, outcome, conditions, score })
}

fn Parser.position_of(edit self, measure: Measure) -> Size {
  if @measures.find(measure) is some(position) { return position }
  @measures.push(measure)
  @measures.size - 1
}

fn Parser.rule_name(edit self) -> Text {
  start = @token_start()
  is_opened = @input.eat("\"")
  name: Text = @input.eat_until_one_of(name_ends)
  if not is_opened or name.is_blank() or not @input.eat("\"") {
    fail @input.error_at(start, "expected the rule's name, in double quotes")
  }

  if @rules.any(rule => rule.name == name) {
    fail @input.error_at(start, "another rule has this name")
  }

  name
}

fn Parser.score(edit self) -> Score {
  start = @token_start()
  if @input.eat_word(word_bytes).to_int() is some(number) and Score.of(number) is some(score) {
    return score
  }

  fail @input.error_at(start, "expected a score from 0 to 100")
}

// Two comparisons of one measure become one condition, as the judge expects. Returns it.
fn Parser.add_condition(edit self, edit conditions: List<Condition>) -> Condition {
  start = @token_start()
  measure = @measure()
  position = @position_of(measure)

  earlier = conditions.find_where(condition => condition.measure == position)
  so_far = if earlier is some(at) { conditions.remove(at).allowed } else { measure.domain() }
  allowed = @comparison(measure, so_far)
    else fail @input.error_at(start, "with this condition, the rule can never match")
  condition = Condition { measure: position, allowed }
  conditions.push(condition)
  condition
}

fn Parser.measure(edit self) -> Measure {
  start = @token_start()
  word = @input.eat_word(word_bytes)
  if word == "amount" { return :amount }
  if Fact.from_label(word) is some(fact) { return :fact(fact) }
  if Total.from_name(word) is some(total) { return :total(total, @duration()) }

  names = Total.all.map(total => total.name) + Fact.all.map(fact => fact.label)
  fail @input.error_at(start, "expected one of amount, {names.join(", ")}")
}

// Reads a comparison such as "> 500", and returns the part of `range` that meets it, if any does.
fn Parser.comparison(edit self, measure: Measure, range: Range) -> Range? {
  start = @token_start()
  match @input.eat_word(sign_bytes) {
    "<" => range.below(Range.exactly(@number(measure)))
    "<=" => range.overlap(Range { low: Int.min_value(), high: @number(measure) })
    "=" => range.overlap(Range.exactly(@number(measure)))
    ">=" => range.overlap(Range { low: @number(measure), high: Int.max_value() })
    ">" => range.above(Range.exactly(@number(measure)))
    else => fail @input.error_at(start, "expected <, <=, =, >= or >")
  }
}

fn Parser.number(edit self, measure: Measure) -> Int {
  start = @token_start()
  word = @input.eat_word(word_bytes)
  if not measure.is_money() {
    return word.to_int() else fail @input.error_at(start, "expected a whole number")
  }

  amount = Money.read(word) else fail @input.error_at(start, "expected an amount, such as 49.99")
  amount.units
}
