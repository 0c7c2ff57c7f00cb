// These tests run the real main on a simulated machine, and clear cards in its state folder.
import random
import tasks
import server/scenarios { CommandResult, read_file, run_command, start_command, wait, write_file }
import ./money { Amount }
import ./purchases { Purchase }
import ./samples { lines, purchase }
import ./tool { answer, approval, disk_contents, no_facts, with_tool }

const rules = """
  deadline 400ms
  fallback review
  decline "Limit" score 40 if spend 1h > 1000
  review "Large" score 10 if amount > 300
  """

const run = "run rules --facts facts --state kept"
const list = "list --state kept"
const cleared = CommandResult { stdout: "Cleared.\n" }
const nothing_to_clear = CommandResult { exit_code: 1, stdout: "Nothing to clear.\n" }

const files: [(Str, [u8])] = [("rules", rules), ("facts", no_facts)]

fn clear(card: Str) -> CommandResult { run_command("clear --state kept {card}") }

// Returns the ids of the purchases on a review page.
fn ids(page: Str) -> List<Text> {
  page.lines().filter_map(line => copy (try line.cut_text(", purchase ").1))
}

fn listed() -> List<Text> {
  result = run_command(list)
  expect result.exit_code == 0
  ids(result.stdout)
}

// Three cards are flagged, and rank in the order of their names.
fn flagged() -> Text {
  lines([purchase("a", 900), purchase("b", 800, card: "bob"), purchase("c", 700, card: "cy")])
}

test "a cleared card leaves the list, comes back by later decisions alone, and keeps its totals"
    with scenarios {
  with_tool(files, () => {
    a2 = purchase("a2", 600, -30m)
    to_a2 =
      answer("a2", "decline", "complete", ["Limit: spend 1h is 1200.00", "Large: amount is 600.00"])
    first = run_command(run, input: lines([
      purchase("b1", 400, -1h, card: "bob"),
      purchase("a1", 600, -50m),
      a2,
      purchase("c1", 20, -20m, card: "cy"),
    ]))
    expect first.exit_code == 0
    expect first.stdout
      == answer("b1", "review", "complete", ["Large: amount is 400.00"])
        + answer("a1", "review", "complete", ["Large: amount is 600.00"])
        + to_a2
        + approval("c1", "complete")

    bob = """
      Card bob, score 10: review
         400.00 at cafe in Ashby, 2027-01-09T11:00:00.000Z, purchase b1
         - Large: amount is 400.00
      """
    expect clear("ann") == cleared
    expect run_command(list) == CommandResult { stdout: "1. {bob}\n" }
    expect clear("ann") == nothing_to_clear

    second =
      run_command(run, input: lines([a2, purchase("a3", 350, -55m), purchase("a4", 60, -15m)]))
    expect second.exit_code == 0
    expect second.stdout
      == to_a2
        + answer("a3", "review", "complete", ["Large: amount is 350.00"])
        + answer("a4", "decline", "complete", ["Limit: spend 1h is 1010.00"])

    ann = """
      Card ann, score 40: decline
         60.00 at cafe in Ashby, 2027-01-09T11:45:00.000Z, purchase a4
         - Limit: spend 1h is 1010.00
      """
    expect run_command(list) == CommandResult { stdout: "1. {ann}\n2. {bob}\n" }
    expect second.stderr.starts_with("1. {ann}\n2. {bob}\nscreen: ")
    expect clear("cy") == nothing_to_clear
    expect run_command("clear --state nowhere ann")
      == CommandResult { exit_code: 2, stderr: "screen: nowhere: no such file or folder\n" }
  })
}

test "with nothing to clear, no file changes, and no later decision is hidden" with scenarios {
  with_tool(files, () => {
    write_file("kept/notes", "Nothing has run here yet.")
    if each(false, true) {
      _ = run_command(run, input: flagged() + lines([purchase("d", 5, card: "dee")]))
      expect clear("bob") == cleared
    }

    before = disk_contents()
    for card in ["bob", "dee", "eve", "Ann", "an", "'ann '", "''"] {
      expect clear(card) == nothing_to_clear
    }

    expect disk_contents() == before
    _ = run_command(run, input: lines([purchase("e", 400, card: "eve")]))
    expect listed().has("e")
  })
}

test "a fallback's approval can be cleared, and so can a card that looks like an option"
    with scenarios {
  with_tool(files, () => {
    write_file("rules", "deadline 400ms\nfallback approve\nreview \"Risky\" if merchant.risk > 70")
    _ = run_command(run, input: lines([purchase("a", 5, card: "--help")]))
    expect listed() == ["a"]
    expect clear("-- --help") == cleared
    expect run_command(list) == CommandResult { stdout: "Nothing to review.\n" }
  })
}

test "damaged clearings, or a log that has lost their run, are reported by every command"
    with scenarios {
  with_tool(files, () => {
    _ = run_command(run)
    earlier = disk_contents()
    _ = run_command(run, input: flagged())
    expect clear("ann") == cleared

    saved = scenarios.read_file_bytes("kept/cleared") else panic("it was just saved")
    match each(0..5) {
      0 => write_file("kept/cleared", saved.replace("ann", "bob"))
      1 => write_file("kept/cleared", saved[..saved.size - 1])
      2 => write_file("kept/cleared", "")
      3 => for name in ["0", "1", "end"] { scenarios.remove_file("kept/decisions.{name}") }
      else => for name, contents in earlier { write_file(name, contents) }
    }

    for command in [list, "clear --state kept bob", "clear --state kept nobody", run, run] {
      expect run_command(command, input: flagged()) == CommandResult {
        exit_code: 2,
        stderr: "screen: kept: what's remembered there is damaged\n",
      }
    }
  })
}

fn in_review_file() -> List<Text> { ids(read_file("page") else panic("a run has saved it")) }

test "a run's review file drops a cleared card, and takes in those that it had left off"
    with scenarios {
  with_tool(files, () => {
    is_remembered = each(false, true)
    if is_remembered { _ = run_command(run, input: flagged()) }
    process = start_command("{run} --review page --top 1")
    process.type_text(flagged())
    wait(2s)
    expect in_review_file() == ["a"]

    expect clear("bob") == cleared and clear("ann") == cleared
    expect listed() == ["c"]
    wait(3s)
    expect in_review_file() == ["c"]

    process.type_text(flagged())
    wait(3s)
    expect in_review_file() == ["c"] and listed() == ["c"]

    process.type_text(lines([purchase("old", 750, -1000h)]))
    wait(3s)
    expect in_review_file() == ["old"] and listed() == ["old", "c"]
    process.close_input()
    expect process.wait_for_exit(1s) == 0
  })
}

test "a run's last list has a clearing that came just before its end" with scenarios {
  with_tool(files, () => {
    has_file = each(false, true)
    process = start_command(if has_file { "{run} --top 2 --review page" } else { "{run} --top 2" })
    process.type_text(flagged())
    wait(100ms)
    expect clear("ann") == cleared and clear("bob") == cleared

    // The run decides this lower one before it has heard of the clearing.
    process.type_text(lines([purchase("later", 400, 2h)]))
    wait(10ms)
    is_signaled = each(false, true)
    if is_signaled { process.signal(:term) } else { process.close_input() }
    expect process.wait_for_exit(100ms) == if is_signaled { 143 } else { 0 }
    expect (if has_file { in_review_file() } else { ids(process.stderr()) }) == ["c", "later"]
  })
}

test "a purchase that's in progress when its card is cleared puts the card back" with scenarios {
  with_tool(files, () => {
    write_file("rules", "{rules}\ndecline \"Risky\" if amount < 100 and merchant.risk > 70")
    process = start_command(run)
    process.type_text(lines([purchase("a", 900), purchase("slow", 50)]))
    wait(100ms)
    expect clear("ann") == cleared and listed() == []
    process.close_input()
    expect process.wait_for_exit(1s) == 0
    expect ids(process.stderr()) == ["slow"] and listed() == ["slow"]
  })
}

test "a run and a clear agree on what's later, however often the disk has been timed"
    with scenarios {
  with_tool(files, () => {
    write_file("rules", "{rules}\ndecline \"Risky\" if amount < 100 and merchant.risk > 70")
    process = start_command("{run} --review page")
    for id in ["first", "second"] {
      wait(1m)
      process.type_text(lines([purchase(id, 50)]))
      wait(3s)
      expect listed() == [id] and read_file("page").map(page => ids(page)) == [id]
      expect clear("ann") == cleared
      wait(3s)
      expect listed() == [] and read_file("page") == "Nothing to review.\n"
    }

    process.close_input()
    expect process.wait_for_exit(1s) == 0
  })
}

test "a run that can't read the clearings says so, and goes on answering" with scenarios {
  with_tool(files, () => {
    process = start_command("{run} --review page")
    process.type_text(lines([purchase("a", 900)]))
    wait(100ms)
    write_file("kept/cleared", "nonsense")
    process.type_text(lines([purchase("b", 800, card: "bob")]))
    wait(5s)
    expect process.stdout().lines().size == 2 and in_review_file() == ["a", "b"]
    expect process.stderr().count("screen: can't read the clearings: ") == 1

    is_mended = each(false, true)
    if is_mended {
      scenarios.remove_file("kept/cleared")
      expect clear("ann") == cleared
      wait(3s)
      expect in_review_file() == ["b"]
    }

    process.close_input()
    expect process.wait_for_exit(1s) == if is_mended { 0 } else { 3 }
  })
}

test "clearing changes no answer, and every list is that of the decisions since" (seed: u32)
    with scenarios {
  with_tool(files, () => {
    var rng = random.new(seed), sent = List<Purchase>(), answers = ""

    // The score, amount, id and card of each flagged decision that hasn't been cleared.
    var waiting = List<(Int, Int, Text, Text)>()
    for _ in 0..3 {
      top = rng.between(1, 4)
      process = start_command("{run} --review page --top {top}")
      wait(100ms)
      for _ in 0..10 {
        card = "card{rng.below(4)}"
        if rng.below(4) == 0 {
          is_waiting = waiting.any(entry => entry.3 == card)
          expect clear(card) == if is_waiting { cleared } else { nothing_to_clear }
          waiting.retain(entry => entry.3 != card)
          continue
        }

        (id, cents) = ("p{sent.size}", 200_00 * rng.between(1, 3))
        is_resend = rng.below(4) == 0 and not sent.is_empty()
        next = if is_resend {
          copy sent[rng.below(sent.size)]
        } else {
          purchase(id, Amount.units(cents), 20m * rng.below(9), card: card)
        }

        process.type_text(lines([next]))
        sent.push(next)
        wait(100ms * rng.between(1, 6))
        line = copy (process.stdout().lines().last() else panic("it has been answered"))
        score = 40 * line.count("Limit") + 10 * line.count("Large")
        if score > 0 and not is_resend { waiting.push((score, cents, id, card)) }
      }

      var cards = Set<Text>(), best = List<Text>()
      for entry in waiting.sorted_by(other => (-other.0, -other.1)) {
        if cards.add(entry.3) { best.push(entry.2) }
      }

      expect listed() == best
      wait(3s)
      expect in_review_file() == best.first_items(top)
      if rng.below(2) == 0 { process.signal(:kill) } else { process.close_input() }
      _ = process.wait_for_exit(1s)
      answers.add(process.stdout())
    }

    expect answers == run_command("run rules --facts facts", input: lines(sent)).stdout
  })
}

test "whatever fails during a clear, it's whole or not at all, and it lasts once it's printed"
    with scenarios {
  with_tool(files, () => {
    _ = run_command(run, input: flagged())
    has_earlier = each(false, true)
    if has_earlier { expect clear("cy") == cleared }
    others: List<Text> = if has_earlier { ["b"] } else { ["b", "c"] }

    result = simulate(() => clear("ann"))
    is_cut = each(false, true)
    if is_cut { scenarios.power_loss() }
    after = listed()
    expect after == others or (result.stdout == "" and after == ["a"] + others)
    expect (result.exit_code == 0) == (result == cleared) and result.exit_code != 1

    // The simulation may still cut the power, and undo a clearing that was never confirmed.
    may_be_undone = result.stdout == "" and not is_cut
    next = run_command(run, input: flagged())
    expect next.exit_code == 0
    expect ids(next.stderr) == after or (may_be_undone and ids(next.stderr) == ["a"] + others)

    again = clear("ann")
    expect again == (if ids(next.stderr) == others { nothing_to_clear } else { cleared })
      or (may_be_undone and again == cleared)
  })
}

test "if a clearing can't be saved, the command says so, and the card stays" with scenarios {
  with_tool(files, () => {
    _ = run_command(run, input: flagged())
    scenarios.set_disk_fault(:full)
    result = clear("ann")
    scenarios.set_disk_fault(:ok)
    expect result.exit_code == 3 and result.stdout == ""
    expect result.stderr.starts_with("screen: can't save the clearing: ")
    expect listed() == ["a", "b", "c"]
  })
}

test "of clears at the same time as each other and a run's start, each card is cleared once"
    with scenarios {
  with_tool(files, () => {
    _ = run_command(run, input: flagged())
    commands = ["ann", "ann", "bob"].map(card => "clear --state kept {card}") + [run]
    input = lines([purchase("d", 400, card: "dee")])
    results =
      simulate(only: [], () => tasks.map(commands, command => run_command(command, input: input)))
    expect results[..2].sorted_by(result => result.exit_code) == [cleared, nothing_to_clear]
    expect results[2] == cleared and results[3].exit_code == 0
    expect listed() == ["c", "d"]
  })
}

test "a clearing of decisions that a power cut loses doesn't hide those made afterward"
    with scenarios {
  with_tool(files, () => {
    // They're in the log, but are neither synced nor answered.
    process = start_command(run)
    wait(1s)
    scenarios.set_disk_fault(:slow(10s))
    process.type_text(flagged())
    wait(1s)
    scenarios.set_disk_fault(:ok)
    expect clear("ann") == cleared and process.stdout() == ""
    scenarios.power_loss()
    expect listed() == []

    again = run_command(run, input: flagged())
    expect again.exit_code == 0 and ids(again.stderr) == ["a", "b", "c"]
    expect listed() == ["a", "b", "c"]
  })
}

test "a run hears of a clearing before it lists the decision that it covers" with scenarios {
  with_tool(files, () => {
    process = start_command("{run} --review page")
    wait(1s)
    scenarios.set_disk_fault(:slow(5s))
    process.type_text(lines([purchase("a", 900)]))
    wait(1s)
    scenarios.set_disk_fault(:ok)
    expect clear("ann") == cleared and process.stdout() == ""
    for _ in 0..20 {
      wait(500ms)
      expect in_review_file() == []
    }

    expect process.stdout().lines().size == 1 and listed() == []
    process.close_input()
    expect process.wait_for_exit(1s) == 0
  })
}
