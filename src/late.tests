// These tests run the real main on purchases that arrive out of order.
import server/scenarios { run_command, write_file }
import ./money { Amount }
import ./samples { lines, purchase }
import ./tool { answer, approval, no_facts, with_tool }

const spree = `decline "Spree" score 80 if spend 1h > 500 and towns 1h >= 3`

// Each purchase is its minutes after noon, which are also its id, its amount and its town. The
// folder remembers them.
fn screen(rules: Str, sent: [(Int, Amount, Str)]) -> Text {
  write_file("rules", "deadline 400ms\nfallback review\n{rules}")
  input =
    lines(sent.map(((minutes, amount, town)) => purchase("{minutes}", amount, 1m * minutes, town)))
  result = run_command("run rules --facts facts --state kept", input: input)
  expect result.exit_code == 0
  result.stdout
}

fn approvals(minutes: [Int]) -> Text { minutes.map(id => approval("{id}", "complete")).join("") }

const files: [(Str, [u8])] = [("facts", no_facts)]

// The hour with 601 has one town, and the hour with three towns has 3.
const two_hours: List<(Int, Amount, Str)> = [
  (-50, 600, "Ashby"),
  (40, 1, "Brill"),
  (50, 1, "Colne"),
  (0, 1, "Ashby"),
]

test "a rule that no one hour meets doesn't match, and one that an hour does still holds"
    with scenarios {
  with_tool(files, () => {
    reason = "Spree: spend 1h is 500.01, towns 1h is 3"
    expect screen(spree, two_hours + [(55, 497.01, "Colne")])
      == approvals([-50, 40, 50, 0]) + answer("55", "decline", "complete", [reason])
    expect screen(spree, [(5, 497, "Ashby"), (6, 0.01, "Ashby")])
      == approvals([5]) + answer("6", "decline", "complete", [reason])
  })
}

test "each rule's reason has the totals of its own window" with scenarios {
  with_tool(files, () => {
    rules = "{spree}\nreview \"Busy hour\" score 10 if spend 1h > 905"
    expect screen(rules, [
      (-50, 900, "Ashby"),
      (30, 500, "Brill"),
      (50, 1, "Colne"),
      (0, 10, "Ashby"),
    ])
      == approvals([-50, 30, 50]) + answer("0", "decline", "complete", [
        "Spree: spend 1h is 511.00, towns 1h is 3",
        "Busy hour: spend 1h is 910.00",
      ])
  })
}

test "the busiest window goes by the order in which the rule first names its totals"
    with scenarios {
  with_tool(files, () => {
    (conditions, reason) = each(
      ("spend 1h > 100 and purchases 1h >= 2", "spend 1h is 360.00, purchases 1h is 2"),
      ("purchases 1h >= 2 and spend 1h > 100", "purchases 1h is 3, spend 1h is 110.00"),
      (
        "purchases 1h < 9 and spend 1h < 900 and spend 1h > 100",
        "purchases 1h is 3, spend 1h is 110.00",
      ),
      (
        "spend 1h > 100 and purchases 1h >= 2 and spend 1h < 900",
        "purchases 1h is 2, spend 1h is 360.00",
      ),
    )
    sent: List<(Int, Amount, Str)> = [
      (-50, 300, "Ashby"),
      (40, 20, "Ashby"),
      (50, 30, "Ashby"),
      (0, 60, "Ashby"),
    ]
    expect screen("review \"R\" if {conditions}", sent)
      .ends_with(answer("0", "review", "complete", ["R: {reason}"]))
  })
}

test "an upper bound still has to hold in the busiest window" with scenarios {
  with_tool(files, () => {
    expect screen(`review "R" if spend 1h > 600 and towns 1h < 3`, two_hours)
      == approvals([-50, 40, 50, 0])
  })
}

test "totals of one length go together however it's spelled, and others don't" with scenarios {
  with_tool(files, () => {
    rules = """
      decline "Same length" if spend 60m > 500 and towns 1h = 3
      review "Two lengths" if spend 1h > 500 and towns 55m >= 3
      """
    expect screen(rules, two_hours)
      == approvals([-50, 40, 50])
        + answer("0", "review", "complete", ["Two lengths: spend 1h is 601.00, towns 55m is 3"])
  })
}
