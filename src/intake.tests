fn intake_for(deadline: Str, rule_count: Int) -> Intake {
  rules = List.filled_by(rule_count, i => "review \"{i}\" if amount > {i}\n")
  Intake.new(policy.parse("deadline {deadline}\nfallback review\n" + rules.join("")))
}

test "the first piece is small, and the next is what fits in an eighth of the deadline" {
  var intake = intake_for("200ms", 0)
  expect intake.next_size == 100

  intake.note_pace(100, took: 1ms)
  expect intake.next_size == 2500
  intake.note_pace(2500, took: 50ms)
  expect intake.next_size == 1250
  intake.note_pace(1250, took: 1h)
  expect intake.next_size == 100
}

test "after a quick piece, no more is read than the rules are likely to allow" {
  var intake = intake_for("20ms", 380)
  intake.note_pace(5000, took: each(0s, 1us))
  expect intake.next_size == 5000
}

test "a deadline can be longer than all of time" {
  var intake = intake_for("100000000000d", 1)
  intake.note_pace(65536, took: 1us)
  expect intake.next_size >= 65536
}
