// These tests run the real main on a simulated machine, several times on one state folder.
import random
import tasks
import server/scenarios { CommandResult, read_file, run_command, start_command, wait, write_file }
import ./money { Amount }
import ./samples { lines, purchase }
import ./tool { answer, approval, disk_contents, no_facts, with_tool }

const old_rules = """
  deadline 400ms
  fallback review
  decline "Limit" score 40 if spend 1h > 1000
  decline "Bad merchant" score 40 if amount > 700 and merchant.risk >= 90
  review "Large" score 10 if amount > 300
  """

const new_rules = """
  deadline 400ms
  fallback decline
  decline "Weekly" score 60 if spend 7d > 900
  review "Travel" score 5 if towns 1d >= 2
  """

const run_old = "run old --facts facts --state kept"
const run_new = "run new --facts facts --state kept"

const files: [(Str, [u8])] = [("old", old_rules), ("new", new_rules), ("facts", no_facts)]

test "each run goes on from the earlier ones, whatever its rules" with scenarios {
  with_tool(files, () => {
    a1 = purchase("a1", 600, -50m)
    a2 = purchase("a2", 600, -30m, town: "Brill")
    a4 = purchase("a4", 400, -5m)
    e1 = purchase("e1", 800, -20m, card: "eve")
    to_a1 = answer("a1", "review", "early", ["Large: amount is 600.00"])
    to_a2 =
      answer("a2", "decline", "early", ["Limit: spend 1h is 1200.00", "Large: amount is 600.00"])
    to_a4 = answer("a4", "review", "early", ["Large: amount is 400.00"])
    to_e1 = answer("e1", "review", "fallback", [
      "Large: amount is 800.00",
      "time ran out waiting for merchant.risk, to check Bad merchant",
    ])

    first = run_command("{run_old} --top 1", input: lines([
      purchase("b1", 200, -3h, card: "bob"),
      purchase("d1", 400, -1h, card: "dee"),
      a1,
      a2,
      e1,
    ]))
    expect first.exit_code == 0
    expect first.stdout
      == approval("b1", "early")
        + answer("d1", "review", "early", ["Large: amount is 400.00"])
        + to_a1
        + to_a2
        + to_e1

    second = run_command("{run_old} --top 1", input: lines([
      a1,
      purchase("a3", 400.01, -10m),
      a4,
      purchase("c1", 400, -2h, card: "cy"),
    ]))
    expect second.exit_code == 0
    expect second.stdout
      == to_a1
        + answer("a3", "decline", "early", [
          "Limit: spend 1h is 1000.01",
          "Large: amount is 400.01",
        ])
        + to_a4
        + answer("c1", "review", "early", ["Large: amount is 400.00"])
    expect second.stderr.contains("0 approved, 2 for review, 1 declined; 0 by fallback, 1 resent")

    third = run_command("{run_new} --top 1", input: lines([
      a2,
      a4,
      e1,
      purchase("a5", 1, 68h),
      purchase("b2", 5, 8h, town: " ASHBY ", card: "bob"),
      purchase("b3", 5, 9h, town: "Colne", card: "bob"),
    ]))
    expect third.exit_code == 0
    expect third.stdout
      == to_a2
        + to_a4
        + to_e1
        + answer("a5", "decline", "complete", ["Weekly: spend 7d is 1001.00"])
        + approval("b2", "complete")
        + answer("b3", "review", "complete", ["Travel: towns 1d is 2"])

    other = run_command(run_new, input: lines([purchase("a1", 601, -50m)]))
    expect other.exit_code == 1
    expect other.stdout == `{"line":1,"id":"a1","error":"a different purchase has this id"}` + "\n"

    afresh = run_command("run new --facts facts", input: lines([a1]))
    expect afresh.exit_code == 0
    expect afresh.stdout == approval("a1", "complete")

    page = """
      1. Card ann, score 60: decline
         1.00 at cafe in Ashby, 2027-01-12T08:00:00.000Z, purchase a5
         - Weekly: spend 7d is 1001.00
      2. Card eve, score 10: review
         800.00 at cafe in Ashby, 2027-01-09T11:40:00.000Z, purchase e1
         - Large: amount is 800.00
         - time ran out waiting for merchant.risk, to check Bad merchant
      3. Card dee, score 10: review
         400.00 at cafe in Ashby, 2027-01-09T11:00:00.000Z, purchase d1
         - Large: amount is 400.00
      4. Card cy, score 10: review
         400.00 at cafe in Ashby, 2027-01-09T10:00:00.000Z, purchase c1
         - Large: amount is 400.00
      5. Card bob, score 5: review
         5.00 at cafe in Colne, 2027-01-09T21:00:00.000Z, purchase b3
         - Travel: towns 1d is 2
      """
    expect run_command("list --state kept") == CommandResult { stdout: "{page}\n" }
    expect run_command("list --state kept --top 2").stdout.lines() == page.lines()[..7]
  })
}

test "the review file has the remembered list from the start, at this run's size" with scenarios {
  with_tool(files, () => {
    input = lines([purchase("first", 400), purchase("second", 500, card: "bob")])
    expect not run_command("{run_old} --top 1", input: input).stderr.contains("purchase first")

    process = start_command("{run_new} --review page")
    wait(100ms)
    expect read_file("page") is some(page)
      and page.lines().filter(line => line.contains("Card"))
        == ["1. Card bob, score 10: review", "2. Card ann, score 10: review"]
    process.close_input()
    expect process.wait_for_exit(1s) == 0
  })
}

test "a first run makes the folder, and those above it" with scenarios {
  with_tool(files, () => {
    expect run_command("run old --facts facts --state made/below/kept").exit_code == 0
    expect run_command("list --state made/below/kept").exit_code == 0
  })
}

test "a refused line isn't remembered, and doesn't affect a later exit code" with scenarios {
  with_tool(files, () => {
    expect run_command(run_old, input: `{"id":"a"}`).exit_code == 1
    result = run_command(run_old, input: lines([purchase("a", 5)]))
    expect result.exit_code == 0
    expect result.stdout == approval("a", "early")
  })
}

test "a folder that can't be made stops the run from starting" with scenarios {
  with_tool(files, () => {
    write_file("kept", "This is a file, and not a folder.\n")
    expect run_command(run_old, input: lines([purchase("a1", 600)]))
      == CommandResult { exit_code: 2, stderr: "screen: kept: it isn't a folder\n" }
  })
}

test "the list has each answer as soon as it's written, and changes nothing" with scenarios {
  with_tool(files, () => {
    process = start_command(run_old)
    wait(1s)
    expect run_command("list --state kept") == CommandResult { stdout: "Nothing to review.\n" }

    process.type_text(lines([purchase("large", 400)]))
    expect scenarios.becomes_true(1s, () => process.stdout() != "")
    expect run_command("list --state kept").stdout.contains("purchase large")

    process.signal(:kill)
    _ = process.wait_for_exit(1s)
    before = disk_contents()
    expect run_command("list --state kept").stdout.contains("purchase large")
    expect disk_contents() == before
  })
}

test "list needs its folder, though that may be empty" with scenarios {
  with_tool(files, () => {
    expect run_command("list --state nowhere")
      == CommandResult { exit_code: 2, stderr: "screen: nowhere: no such file or folder\n" }
    expect run_command("list --state old")
      == CommandResult { exit_code: 2, stderr: "screen: old: it isn't a folder\n" }

    write_file("kept/notes", "Nothing has run here yet.")
    expect run_command("list --state kept") == CommandResult { stdout: "Nothing to review.\n" }
    expect run_command("list --state kept --top 1001").exit_code == 2
  })
}

test "several runs give the answers and the list that one run does, ties and all" (seed: u32)
    with scenarios {
  with_tool(files, () => {
    var rng = random.new(seed)
    sent = List.filled_by(
      24,
      i => purchase(
        "p{i}",
        Amount.units(200_00 * rng.between(1, 3)),
        20m * rng.below(9),
        card: "card {rng.below(6)}",
      ),
    )
    top = rng.between(1, 7)
    whole = run_command("run old --facts facts --review page --top {top}", input: lines(sent))

    var answers = ""
    for part in sent.chunks(rng.between(6, 12)) {
      answers.add(run_command("{run_old} --top {rng.between(1, 3)}", input: lines(part)).stdout)
    }

    expect answers == whole.stdout
    expect read_file("page") == run_command("list --state kept --top {top}").stdout
  })
}

// Expects the command to exit with 2 and this message, and to change no file.
fn expect_refusal(command: Str, message: Str) {
  before = disk_contents()
  expect run_command(command, input: lines([purchase("new", 5)]))
    == CommandResult { exit_code: 2, stderr: "screen: {message}\n" }
  expect disk_contents() == before
}

test "a second run is kept out of the folder, and leaves the first one's list alone"
    with scenarios {
  with_tool(files, () => {
    first = start_command("{run_old} --review page")
    first.type_text(lines([purchase("a", 600)]))
    wait(2s)
    expect_refusal("{run_new} --review page", "kept: another run is using it")

    first.close_input()
    expect first.wait_for_exit(1s) == 0
    expect run_command(run_new).exit_code == 0
  })
}

test "of two runs that start together, each answer is remembered" with scenarios {
  with_tool(files, () => {
    sent = [lines([purchase("a", 600)]), lines([purchase("b", 600)])]
    results = simulate(only: [], () => tasks.map(sent, line => run_command(run_old, input: line)))
    expect results.all(result => result.exit_code is 0 | 2)
    expect results.count(result => result.stdout.contains(`"review"`)) == 1
    for index, result in results {
      if result.exit_code == 0 {
        expect run_command(run_new, input: sent[index]).stdout == result.stdout
      }
    }
  })
}

test "the review file can't be in the folder, even before that's made" with scenarios {
  with_tool(files, () => {
    if each(false, true) { _ = run_command(run_old, input: lines([purchase("a", 600)])) }
    name = each("kept/page", "./kept/decisions.0", "kept/below/page", "kept")
    expect_refusal("{run_old} --review {name}", "kept: --review names a file inside it")
    expect run_command("{run_old} --review kept.txt").exit_code == 0
  })
}

test "damage is reported by every command, and left as it is" with scenarios {
  with_tool(files, () => {
    input = lines([purchase("first", 600), purchase("last", 400, card: "bob")])
    expect run_command("{run_old} --review page", input: input).exit_code == 0

    log = scenarios.read_file_bytes("kept/decisions.0") else panic("the first run writes this one")
    (first, last) =
      (log.find_bytes("first") else panic("saved"), log.find_bytes("last") else panic("saved"))
    match each(0..7) {
      0 => write_file("kept/decisions.0", log.replace("first", "worst"))
      1 => write_file("kept/decisions.0", log.replace("last", "lost"))
      2 => write_file("kept/decisions.0", log[..first])
      3 => write_file("kept/decisions.0", log[..last])
      4 => scenarios.remove_file("kept/decisions.0")
      5 => for name in ["0", "1"] { scenarios.remove_file("kept/decisions.{name}") }
      else => for name in ["0", "1", "end"] { write_file("kept/decisions.{name}", "") }
    }

    command = each("{run_old} --review page", "list --state kept", "clear --state kept ann")
    expect_refusal(command, "kept: what's remembered there is damaged")
  })
}

// Under the old rules, only one of the first two can go through, and the last has to wait.
fn contenders() -> List<Text> {
  [purchase("a", 600), purchase("b", 600), purchase("c", 800, card: "cy")].map(one => lines([one]))
}

// Runs once more on the folder, and checks it against every whole line that was written before.
fn expect_nothing_forgotten(written: Str) {
  answered = written[..(written.find_last('\n') else -1) + 1].lines()
  listed = run_command("list --state kept")
  expect listed.exit_code == 0 or (answered.is_empty() and listed.stderr.contains("no such file"))
  if answered.any(line => line.contains(`"id":"c"`)) { expect listed.stdout.contains("purchase c") }

  // They come the other way around, so a decision that's made afresh is a different one.
  again = run_command(run_old, input: contenders().reversed().join(""))
  expect again.exit_code == 0
  expect answered.all(line => again.stdout.lines().has(line))
  expect again.stdout.count(`"decision":"decline"`) == 1

  // Exactly 600 has been counted.
  total = run_command(run_old, input: lines([purchase("probe", 401)]))
  expect total.stdout.contains("spend 1h is 1001.00")
}

test "whatever fails during a run, what it answered is remembered, and the next one starts"
    with scenarios {
  set_time_limit(120s)
  with_tool(files, () => {
    var written = ""
    match each("first", "after a clean end", "after a kill") {
      "first" => {}
      "after a clean end" => written = run_command(run_old, input: contenders()[0]).stdout
      else => {
        process = start_command(run_old)
        process.type_text(contenders()[0])
        wait(1s)
        process.signal(:kill)
        _ = process.wait_for_exit(1s)
        written = process.stdout()
      }
    }

    written.add(simulate(() => run_command(run_old, input: contenders().join("")).stdout))
    if each(false, true) { scenarios.power_loss() }
    expect_nothing_forgotten(written)
  })
}

test "a resend is only answered once its decision would outlast a power cut" with scenarios {
  with_tool(files, () => {
    // The first run is killed after its write, and before its sync.
    first = start_command(run_old)
    wait(1s)
    scenarios.set_disk_fault(:slow(10s))
    first.type_text(contenders()[0])
    wait(1s)
    first.signal(:kill)
    _ = first.wait_for_exit(20s)
    expect first.stdout() == ""
    scenarios.set_disk_fault(:ok)

    second = start_command(run_old)
    second.type_text(contenders()[0])
    expect scenarios.becomes_true(1s, () => second.stdout() != "")
    scenarios.power_loss()
    expect_nothing_forgotten(second.stdout())
  })
}

test "if saving fails, the run says so, and neither answers nor lists the purchase" with scenarios {
  with_tool(files, () => {
    process = start_command("{run_old} --review page")
    process.type_text(contenders()[0])
    wait(1s)
    scenarios.set_disk_fault(each(:full, :error))
    process.type_text(lines([purchase("unsaved", 400, card: "bob")]))
    expect scenarios.becomes_true(1m, () => process.exit_code() is not none)
    scenarios.set_disk_fault(:ok)

    expect process.exit_code() == 3
    expect process.stdout() == answer("a", "review", "early", ["Large: amount is 600.00"])
    expect process.stderr().contains("screen: can't save the decisions: ")
    expect process.stderr().contains("purchase a") and not process.stderr().contains("unsaved")
    expect_nothing_forgotten(process.stdout())
  })
}

test "with a very slow disk, the answer is late, and the run goes on" with scenarios {
  with_tool(files, () => {
    process = start_command(run_old)
    wait(1s)
    delay = each(20s, 100s)
    scenarios.set_disk_fault(:slow(delay))
    process.type_text(contenders()[0])
    wait(delay - 1s)
    expect process.stdout() == ""
    scenarios.set_disk_fault(:ok)
    wait(2s)
    expect process.stdout() == answer("a", "review", "early", ["Large: amount is 600.00"])

    process.close_input()
    expect process.wait_for_exit(1s) == 0
    slowest = process.stderr().cut_text("slowest answer ").1?.trim_suffix("ms\n").to_int()
    expect slowest is some(ms) and ms >= delay.ms()
  })
}

test "the deadline includes saving, from the first answer on" with scenarios {
  with_tool(files, () => {
    scenarios.set_disk_fault(:slow(each(30ms, 90ms)))
    process = start_command(run_old)
    wait(10s)

    for round in 0..3 {
      before = process.stdout().lines().size
      for card in ["a", "b"] {
        process.type_text(lines([purchase("{card}{round}", 800, 2h * round, card: card)]))
        wait(10ms)
      }

      wait(175ms)
      expect process.stdout().lines().size == before
      wait(204ms)
      expect process.stdout().lines().size == before + 2

      // Resends need no sync, so they say nothing of the disk's speed.
      for _ in 0..20 {
        process.type_text(lines([purchase("a0", 800, card: "a")]))
        wait(1s)
      }
    }

    process.close_input()
    expect process.wait_for_exit(10s) == 0
  })
}

// The risk of the merchant "cafe" takes 120 ms to find, and any other's can't be found.
fn start_risk_check() -> scenarios.HostProcess {
  write_file("risk", `deadline 200ms fallback approve decline "Bad" if merchant.risk > 90`)
  write_file("facts", "{no_facts}merchant.risk,cafe,95,120\n")
  start_command("run risk --facts facts --state kept")
}

test "a slow save doesn't count after an idle minute" with scenarios {
  with_tool(files, () => {
    scenarios.set_disk_fault(:slow(60ms))
    process = start_risk_check()
    wait(3s)
    scenarios.set_disk_fault(:ok)
    wait(1m)

    process.type_text(lines([purchase("a", 5)]))
    process.close_input()
    expect process.wait_for_exit(1s) == 0
    expect process.stdout() == answer("a", "decline", "complete", ["Bad: merchant.risk is 95"])
  })
}

// The disk's speed changes now and then, and each change is left for a while before a purchase.
test "time is kept for the disk as it is, and not as it was long ago" (seed: u32) with scenarios {
  set_time_limit(120s)
  with_tool(files, () => {
    var rng = random.new(seed), is_slow = rng.chance(0.5)
    if is_slow { scenarios.set_disk_fault(:slow(40ms)) }
    process = start_risk_check()
    wait(3s)

    for round in 0..6 {
      if rng.chance(0.5) {
        is_slow = not is_slow
        scenarios.set_disk_fault(if is_slow { :slow(40ms) } else { :ok })
        wait(11s)
      }

      wait([0s, 1s, 4s, 9s, 9700ms, 1m][rng.below(6)])
      process.type_text(lines([
        purchase("p{round}", 5, merchant: if is_slow { "unknown" } else { "cafe" }),
      ]))

      // A slow disk makes no answer late, and a quick one leaves the lookup its time.
      wait(200ms)
      expect process.stdout().lines().get(round) is some(line)
        and (is_slow or line.contains("merchant.risk is 95"))
    }

    process.close_input()
    expect process.wait_for_exit(1s) == 0
  })
}
