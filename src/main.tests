// These tests run the real main on a simulated machine.
import sim
import server/scenarios {
  CommandResult, read_file, remove_file, run_command, start_command, wait, write_file,
}
import ./samples { lines, purchase }
import ./tool { answer, approval, examples, no_facts, run_example, with_tool }

test "check accepts the example, and says where a mistake is" with scenarios {
  with_tool(examples, () => {
    expect run_command("check rules")
      == CommandResult { stdout: "8 rules, deadline 200ms, fallback review\n" }

    write_file("bad", "deadline 1s\nfallback maybe\n")
    expect run_command("check bad") == CommandResult {
      exit_code: 2,
      stderr: "screen: bad:2:10: expected approve, review or decline\n",
    }

    expect run_command("check gone")
      == CommandResult { exit_code: 2, stderr: "screen: gone: no such file or folder\n" }
  })
}

test "check takes the settings last, and refuses a rule that can never match" with scenarios {
  with_tool(examples, () => {
    write_file(
      "rules",
      """
        # The settings can come last.
        review "Middling" score 5 if amount > 100
          and amount <= 200
        fallback decline
        deadline 120s
        """,
    )
    expect run_command("check rules")
      == CommandResult { stdout: "1 rule, deadline 2m, fallback decline\n" }

    write_file("rules", `deadline 200ms fallback review decline "Too risky" if merchant.risk > 100`)
    expect run_command("check rules") == CommandResult {
      exit_code: 2,
      stderr: "screen: rules:1:55: with this condition, the rule can never match\n",
    }
  })
}

test "each purchase is answered as soon as it can be" with scenarios {
  with_tool(examples, () => {
    input = lines([
      purchase("slow", 80, card: "a", merchant: "offshore-games"),
      purchase("bad", 150, card: "b", merchant: "coin-swap"),
      purchase("coffee", 4.50, card: "c"),
    ])
    result = run_command(run_example, input: input)
    expect result.exit_code == 0
    expect result.stdout
      == approval("coffee", "early")
        + answer("bad", "decline", "early", [
          "Bad merchant: amount is 150.00, merchant.risk is 95",
          "Risky merchant: amount is 150.00, merchant.risk is 95",
        ])
        + answer("slow", "review", "fallback", [
          "time ran out waiting for merchant.risk, to check Risky merchant",
        ])
    expect result.stderr.contains(
      "screen: 1 approved, 1 for review, 1 declined; 1 by fallback, 0 resent, 0 refused; slowest answer 18"
    )
  })
}

test "a purchase that some rule has to match overtakes one that waits, and its resend"
    with scenarios {
  with_tool(examples, () => {
    write_file("facts", no_facts)
    write_file(
      "rules",
      """
        deadline 1s
        fallback decline
        review "New" if amount > 100 and device.age < 30
        review "Old" if amount > 100 and device.age >= 30
        review "Risky" if amount < 50 and merchant.risk >= 70
        """,
    )
    input = lines([purchase("small", 20), purchase("small", 20), purchase("large", 200)])
    result = run_command(run_example, input: input)
    to_small = answer("small", "review", "fallback", [
      "time ran out waiting for merchant.risk, to check Risky",
    ])
    expect result.exit_code == 0
    expect result.stdout
      == answer("large", "review", "early", ["one of these has to match: New, Old"])
        + to_small
        + to_small
  })
}

test "a purchase only waits for one in progress if that decides its limit" with scenarios {
  with_tool(examples, () => {
    write_file("facts", "{no_facts}merchant.risk,coin-swap,95,600\nmerchant.risk,*,10,1500\n")
    write_file(
      "rules",
      """
        deadline 5s
        fallback approve
        decline "Limit" if spend 1h > 500
        decline "Bad" if amount > 400 and merchant.risk >= 90
        """,
    )
    result = run_command(run_example, input: lines([
      purchase("a1", 450, merchant: "coin-swap"),
      purchase("a2", 60),
      purchase("b1", 450, card: "bob"),
      purchase("b2", 60, card: "bob"),
      purchase("b3", 600, card: "bob"),
    ]))
    expect result.exit_code == 0
    expect result.stdout
      == answer("b3", "decline", "early", [
        "Limit: spend 1h is 600.00 to 1110.00 with purchases in progress",
      ])
        + answer("a1", "decline", "complete", ["Bad: amount is 450.00, merchant.risk is 95"])
        + approval("a2", "early")
        + approval("b1", "complete")
        + answer("b2", "decline", "early", ["Limit: spend 1h is 510.00"])
  })
}

const hourly_limit = `deadline 2s fallback review decline "Limit" if spend 1h > 500`

test "a window's edges are exact, and cards too, however the lines are laid out" with scenarios {
  with_tool(examples, () => {
    write_file("rules", hourly_limit)
    input = "\u{feff}"
      + lines([purchase("p1", 500)]).replace("\n", "\r\n\r\n")
      + lines([purchase("p2", 0.01, 1h - 1ms)]).replace("}\n", `,"note":"ignored"}` + "\r\n")
      + lines([purchase("p3", 500, 1h)])
      + "  \n"
      + lines([
        purchase("p4", 0.01, 1ms - 1h),
        purchase("p5", 500, -1h),
        purchase("p6", 500, card: "Ann"),
      ]).trim_end()
    result = run_command(run_example, input: input)
    expect result.exit_code == 0
    expect result.stdout
      == approval("p1", "complete")
        + answer("p2", "decline", "complete", ["Limit: spend 1h is 500.01"])
        + approval("p3", "complete")
        + answer("p4", "decline", "complete", ["Limit: spend 1h is 500.01"])
        + approval("p5", "complete")
        + approval("p6", "complete")
  })
}

// Returns the answers to a burst in which only the merchant of the purchase "x" has a risk to find.
fn screen_among_failures(deadline: Str, before: Int, after: Int, options: Str = "") -> Text {
  write_file("rules", "deadline {deadline} fallback approve decline \"Bad\" if merchant.risk > 90")
  failing = List.filled_by(before + after, i => purchase("f{i}", 5, card: "{i}", merchant: "{i}"))
  input = lines(failing[..before] + [purchase("x", 5, merchant: "coin-swap")] + failing[before..])
  result = run_command(run_example + options, input: input)
  expect result.exit_code == 0
  result.stdout
}

test "lookups that fail don't crowd out one that works" with scenarios {
  with_tool(examples, () => {
    sim.set_max_delay(0ms)
    (deadline, before, after, options, others) = each(
      ("200ms", 300, 300, "", ""),
      ("2s", 5, 5, " --lookups 1", ""),
      ("2s", 1, 5, " --lookups 1", "merchant.risk,*,,150\n"),
    )
    write_file("facts", "{no_facts}merchant.risk,coin-swap,95,30\n{others}")

    declined = answer("x", "decline", "complete", ["Bad: merchant.risk is 95"])
    fallbacks = List.filled_by(before + after, i => {
      answer("f{i}", "approve", "fallback", [
        "time ran out waiting for merchant.risk, to check Bad",
      ])
    })

    expect screen_among_failures(deadline, before, after, options) == declined + fallbacks.join("")
  })
}

test "a bad line is refused, and the rest are screened" with scenarios {
  with_tool(examples, () => {
    input = "nonsense\n\n" + lines([purchase("a", 5), purchase("a", 6)]) + `{"id":"b"}`
    result = run_command(run_example, input: input)
    expect result.exit_code == 1
    expect result.stdout.lines().sorted() == [
      approval("a", "early").trim_end(),
      `{"line":1,"error":"must be JSON, but has a syntax error at byte 0"}`,
      `{"line":4,"id":"a","error":"a different purchase has this id"}`,
      `{"line":5,"id":"b","error":"\"card\": is needed"}`,
    ]
  })
}

test "a refused line's id can still be used" with scenarios {
  with_tool(examples, () => {
    write_file("rules", hourly_limit)
    input = "nonsense\n\n" + `{"id":"b"}` + "\n" + lines([purchase("b", 500)])
    result = run_command(run_example, input: input)
    expect result.exit_code == 1
    expect result.stdout.lines() == [
      `{"line":1,"error":"must be JSON, but has a syntax error at byte 0"}`,
      `{"line":3,"id":"b","error":"\"card\": is needed"}`,
      approval("b", "complete").trim_end(),
    ]
  })
}

test "a line of more than 64 KB is refused, and the rest are screened" with scenarios {
  with_tool(examples, () => {
    input =
      lines([purchase("long", 5, town: "X"), purchase("a", 5)]).replace("X", "É".repeat(40_000))
    result = run_command(run_example, input: input)
    expect result.exit_code == 1
    expect result.stdout.lines().sorted() == [
      approval("a", "early").trim_end(),
      `{"line":1,"error":"a line can be at most 65536 bytes"}`,
    ]
  })
}

test "a bad facts file stops the run from starting" with scenarios {
  with_tool(examples, () => {
    write_file("facts", "{no_facts}risk,cafe,1,1\n")
    expect run_command(run_example)
      == CommandResult { exit_code: 2, stderr: "screen: facts: line 2: there's no such fact\n" }

    write_file("facts", "{no_facts}merchant.risk,cafe,101,5\n")
    expect run_command(run_example, input: lines([purchase("p1", 5)])) == CommandResult {
      exit_code: 2,
      stderr: "screen: facts: line 2: merchant.risk is at most 100\n",
    }
  })
}

test "the run stops if nobody is reading its answers" with scenarios {
  with_tool(examples, () => {
    process = start_command(run_example)
    process.close_output()
    process.type_text(lines([purchase("a", 5)]))
    expect process.wait_for_exit(1s) == 3
    expect process.stderr().starts_with("screen: can't send the answers")
  })
}

test "a flagged purchase is listed even if its answer may not have got through" with scenarios {
  with_tool(examples, () => {
    process = start_command("{run_example} --review list")
    process.close_output()
    process.type_text(lines([purchase("large", 1600)]))
    expect process.wait_for_exit(1s) == 3
    expect read_file("list") is some(page) and page.contains("purchase large")
  })
}

test "the review list is printed at the end, ranked and cut to size" with scenarios {
  with_tool(examples, () => {
    input = lines([
      purchase("risky", 60, card: "a", merchant: "gift-card-hut"),
      purchase("fine", 1000, card: "b"),
      purchase("new", 300, card: "c", merchant: "pop-up-gadgets", device: "new-laptop"),
      purchase("large", 1600, card: "d"),
    ])
    printed = run_command("{run_example} --top 2", input: input).stderr.lines()
    expect printed.filter(line => line.contains(". Card"))
      == ["1. Card c, score 60: review", "2. Card d, score 40: decline"]
  })
}

test "the review list can have up to 1,000 cards" with scenarios {
  with_tool(examples, () => {
    expect run_command("{run_example} --top 1000").exit_code == 0
    expect run_command("{run_example} --top 1001").exit_code == 2
  })
}

test "the review file is kept current while the run goes on, and at its end" with scenarios {
  with_tool(examples, () => {
    process = start_command("{run_example} --review list")
    process.type_text(lines([purchase("first", 1600)]))
    wait(2s)
    expect read_file("list") is some(page) and page.contains("purchase first")

    process.type_text(lines([purchase("last", 80, card: "bob", merchant: "offshore-games")]))
    wait(50ms)
    process.signal(:int)
    expect process.wait_for_exit(1s) == 130
    expect read_file("list") is some(last_page) and last_page.contains("purchase last")
  })
}

test "a review file that can't be saved stops no answer, and the list is printed" with scenarios {
  with_tool(examples, () => {
    process = start_command("{run_example} --review list")
    wait(1s)
    remove_file("list")
    write_file("list/in the way", "")
    process.type_text(lines([purchase("first", 1600)]))
    wait(5s)
    process.type_text(lines([purchase("second", 5)]))
    process.close_input()

    expect process.wait_for_exit(1s) == 3
    expect process.stdout().lines().size == 2
    expect process.stderr().contains("purchase first")
  })
}

test "the review file can't replace an input" with scenarios {
  with_tool(examples, () => {
    expect run_command("{run_example} --review ./rules", input: lines([purchase("p1", 5)]))
      == CommandResult { exit_code: 2, stderr: "screen: --review names one of the inputs\n" }
  })
}

test "made-up purchases come in bursts, and repeat for a seed" with scenarios {
  with_tool(examples, () => {
    process = start_command("make-up --count 25 --burst 10 --pause 10s")
    wait(15s)
    expect process.stdout().lines().size == 20
    expect process.wait_for_exit(10s) == 0
    expect process.stdout() == run_command("make-up --count 25").stdout
    expect process.stdout() != run_command("make-up --count 25 --seed 2").stdout
  })
}

test "the made-up purchases set off each kind of example rule" with scenarios {
  with_tool(examples, () => {
    result = run_command(run_example, input: run_command("make-up").stdout)
    expect result.exit_code == 0 and result.stdout.lines().size == 1000
    for reason in [
      "Hourly limit:", "Spree:", "Card testing:", "Bad merchant:", "All new:", "time ran out",
    ] {
      expect result.stdout.contains(reason)
    }
  })
}
