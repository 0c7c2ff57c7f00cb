// These tests run the real main on a simulated machine, and clear cards in its state folder.
import server/scenarios { CommandResult, run_command, write_file }
import ./main
import ./samples { lines, purchase }

const rules = """
  deadline 400ms
  fallback review
  decline "Limit" score 40 if spend 1h > 1000
  review "Large" score 10 if amount > 300
  """

const run = "run rules --facts facts --state kept"
const list = "list --state kept"
const cleared = CommandResult { stdout: "Cleared.\n" }
const nothing_to_clear = CommandResult { exit_code: 1, stdout: "Nothing to clear.\n" }

// Every lookup fails.
fn with_tool(scene: fn()) {
  scenarios.run(
    main.main,
    autostart: false,
    files: [("rules", rules), ("facts", "fact,subject,value,delay_ms\n")],
    scene,
  )
}

fn clear(card: Str) -> CommandResult { run_command("clear --state kept {card}") }

// Returns the ids of the purchases on a review page.
fn ids(page: Str) -> List<Text> {
  page.lines().filter_map(line => copy (try line.cut_text(", purchase ").1))
}

fn listed() -> List<Text> {
  result = run_command(list)
  expect result.exit_code == 0
  ids(result.stdout)
}

// Three cards are flagged, and rank in the order of their names.
fn flagged() -> Text {
  lines([purchase("a", 900), purchase("b", 800, card: "bob"), purchase("c", 700, card: "cy")])
}

test "a cleared card leaves the list, comes back by later decisions alone, and keeps its totals"
    with scenarios {
  with_tool(() => {
    a2 = purchase("a2", 600, -30m)
    to_a2 = `{"id":"a2","decision":"decline","basis":"complete","reasons":`
      + `["Limit: spend 1h is 1200.00","Large: amount is 600.00"]}`
    first = run_command(run, input: lines([
      purchase("b1", 400, -1h, card: "bob"),
      purchase("a1", 600, -50m),
      a2,
      purchase("c1", 20, -20m, card: "cy"),
    ]))
    expect first.exit_code == 0
    expect first.stdout.lines() == [
      `{"id":"b1","decision":"review","basis":"complete","reasons":["Large: amount is 400.00"]}`,
      `{"id":"a1","decision":"review","basis":"complete","reasons":["Large: amount is 600.00"]}`,
      to_a2,
      `{"id":"c1","decision":"approve","basis":"complete","reasons":["no rule matches"]}`,
    ]

    bob = """
      Card bob, score 10: review
         400.00 at cafe in Ashby, 2027-01-09T11:00:00.000Z, purchase b1
         - Large: amount is 400.00
      """
    expect clear("ann") == cleared
    expect run_command(list) == CommandResult { stdout: "1. {bob}\n" }
    expect clear("ann") == nothing_to_clear

    second =
      run_command(run, input: lines([a2, purchase("a3", 350, -55m), purchase("a4", 60, -15m)]))
    expect second.exit_code == 0
    expect second.stdout.lines() == [
      to_a2,
      `{"id":"a3","decision":"review","basis":"complete","reasons":["Large: amount is 350.00"]}`,
      `{"id":"a4","decision":"decline","basis":"complete","reasons":["Limit: spend 1h is 1010.00"]}`,
    ]

    ann = """
      Card ann, score 40: decline
         60.00 at cafe in Ashby, 2027-01-09T11:45:00.000Z, purchase a4
         - Limit: spend 1h is 1010.00
      """
    expect run_command(list) == CommandResult { stdout: "1. {ann}\n2. {bob}\n" }
    expect second.stderr.starts_with("1. {ann}\n2. {bob}\nscreen: ")
    expect clear("cy") == nothing_to_clear
    expect run_command("clear --state nowhere ann")
      == CommandResult { exit_code: 2, stderr: "screen: nowhere: no such file or folder\n" }
  })
}

fn disk_contents() -> Map<Text, List<u8>> {
  scenarios.main_host().edit_disk(disk => copy disk.files)
}

test "with nothing to clear, no file changes, and no later decision is hidden" with scenarios {
  with_tool(() => {
    write_file("kept/notes", "Nothing has run here yet.")
    if each(false, true) {
      _ = run_command(run, input: flagged() + lines([purchase("d", 5, card: "dee")]))
      expect clear("bob") == cleared
    }

    before = disk_contents()
    for card in ["bob", "dee", "eve", "Ann", "an", "'ann '", "''"] {
      expect clear(card) == nothing_to_clear
    }

    expect disk_contents() == before
    _ = run_command(run, input: lines([purchase("e", 400, card: "eve")]))
    expect listed().has("e")
  })
}

test "a fallback's approval can be cleared, and so can a card that looks like an option"
    with scenarios {
  with_tool(() => {
    write_file("rules", "deadline 400ms\nfallback approve\nreview \"Risky\" if merchant.risk > 70")
    _ = run_command(run, input: lines([purchase("a", 5, card: "--help")]))
    expect listed() == ["a"]
    expect clear("-- --help") == cleared
    expect run_command(list) == CommandResult { stdout: "Nothing to review.\n" }
  })
}

test "damaged clearings, or a log that has lost their run, are reported by every command"
    with scenarios {
  with_tool(() => {
    _ = run_command(run)
    earlier = disk_contents()
    _ = run_command(run, input: flagged())
    expect clear("ann") == cleared

    saved = scenarios.read_file_bytes("kept/cleared") else panic("it was just saved")
    match each(0..5) {
      0 => write_file("kept/cleared", saved.replace("ann", "bob"))
      1 => write_file("kept/cleared", saved[..saved.size - 1])
      2 => write_file("kept/cleared", "")
      3 => for name in ["0", "1", "end"] { scenarios.remove_file("kept/decisions.{name}") }
      else => for name, contents in earlier { write_file(name, contents) }
    }

    for command in [list, "clear --state kept bob", "clear --state kept nobody", run, run] {
      expect run_command(command, input: flagged()) == CommandResult {
        exit_code: 2,
        stderr: "screen: kept: what's remembered there is damaged\n",
      }
    }
  })
}
