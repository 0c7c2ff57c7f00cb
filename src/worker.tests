// These tests run the worker's tasks together, against fake streams and a fake lookup service.
import random
import sim
import system { FakeDisk, FakeStdin, FakeStdout }
import ./fake_run { FakeLookups, screen }
import ./judge { Outcome }
import ./model
import ./samples { lines, purchase }
import ./summary { Summary }

with Lookups = FakeLookups {},
  Stdin = FakeStdin.new([]),
  Stdout = FakeStdout.new(),
  Fs, Disk, FileInfo, FileControl = FakeDisk.new()

// A purchase that needs just the risk of its merchant, whose name is also that risk.
fn needs_risk(id: Str, risk: Int) -> Purchase {
  purchase(id, 200, card: id, merchant: "{risk}", device: "2")
}

fn answers() -> List<AnswerLine> {
  Stdout.out.utf8_lossy().lines().map(line => json.decode<AnswerLine>(line))
}

fn outcomes() -> List<Text> {
  answers().map(a => "{a.id} {a.decision.value.outcome.name} {a.decision.value.basis.name}")
}

test "a burst on one card is approved only up to its limit" {
  Lookups.usual = each(:answers_after(20ms), :hangs, :breaks)
  burst = List.filled_by(40, i => purchase("p{i}", 120, merchant: "{i}", device: "2"))
  Stdin.after(0s, lines(burst))
  summary = screen(fallback: :approve, max_lookups: 40)
  expect summary.approved + summary.for_review == 4 and summary.declined == 36
}

test "a purchase is answered in time, whatever its lookup does" {
  sim.set_max_delay(0ms)
  Lookups.usual = each(:answers_after(91ms), :hangs, :breaks)
  Stdin.after(0s, lines([needs_risk("a", 0)]))
  Stdin.after(30ms, lines([needs_risk("b", 1)]))
  expect screen().slowest == 90ms
  expect outcomes() == ["a review fallback", "b review fallback"]
}

test "a burst at one merchant shares one lookup, and small purchases need none" {
  sim.set_max_delay(0ms)
  Stdin.after(0s, lines(List.filled_by(50, i => needs_risk("p{i}", 90))))
  Stdin.after(1s, lines([purchase("small", 5, merchant: "0")]))
  expect screen() == Summary { approved: 1, declined: 50, slowest: 20ms }
  expect Lookups.ask.calls.size == 1
}

test "a lookup that fails is tried again" {
  sim.set_max_delay(0ms)
  Lookups.script = Deque.of([:breaks])
  Stdin.after(0s, lines([needs_risk("a", 0)]))
  expect screen() == Summary { approved: 1, slowest: 45ms }
}

test "a stuck lookup is given up, though new purchases keep joining it" {
  sim.set_max_delay(0ms)
  Lookups.script = Deque.of([:hangs])
  Stdin.after(0s, lines([needs_risk("a", 0)]))
  Stdin.after(80ms, lines([needs_risk("b", 0)]))
  _ = screen()
  expect outcomes() == ["a review fallback", "b approve early"]
}

test "a lookup that nobody needs any more makes room for another" {
  sim.set_max_delay(0ms)
  Lookups.script = Deque.of([:hangs])
  Stdin.after(0s, lines([needs_risk("a", 0)]))
  Stdin.after(25ms, lines([needs_risk("b", 1)]))
  _ = screen(max_lookups: 1)
  expect outcomes() == ["a review fallback", "b approve early"]
}

test "with too many lookups to run, some finish and the rest fall back in time" {
  sim.set_max_delay(0ms)
  Stdin.after(0s, lines(List.filled_by(60, i => needs_risk("p{i}", i))))
  expect screen(max_lookups: 2)
    == Summary { approved: 8, for_review: 52, fallbacks: 52, slowest: 90ms }
}

// One call of a lookup, for the purchase with this number. Times are from the start of the run.
data Call { number: Int, start: Duration, end: Duration, is_found: Bool }

// Returns the purchases whose lookups could start at this time, with the one that goes first last.
fn ready(arrivals: [Duration], calls: [Call], time: Duration) -> List<(Bool, Int)> {
  var ranks = List<(Bool, Int)>()
  for number, arrival in arrivals {
    last = calls.last_where(call => call.number == number and call.start < time)
    is_due = last.map(call => not call.is_found and call.end + 25ms < time) else true
    if is_due and arrival < time < arrival + 90ms { ranks.push((last is none, number)) }
  }

  ranks.sorted()
}

test "a lookup only waits for those that are running, and first tries and the newest go first" (
  seed: u32,
) {
  sim.set_max_delay(0ms)
  var rng = random.new(seed)
  max_lookups = rng.between(1, 3)
  arrivals = List.filled_by(12, _ => 1ms * rng.below(60)).sorted()
  for number, arrival in arrivals {
    Stdin.after(arrival, lines([needs_risk("p{number}", number)]))
  }

  plan = List.filled_by(60, _ => (1ms * rng.between(1, 12), rng.chance(0.25)))
  for (took, is_found) in plan {
    Lookups.script.push_back(if is_found { :answers_after(took) } else { :breaks_after(took) })
  }

  began = Clock.monotonic()
  _ = screen(max_lookups: max_lookups)

  var calls = List<Call>()
  for index, (lookup, time) in Lookups.started {
    (number, start, (took, is_found)) = (model.true_fact(lookup), time - began, plan[index])
    calls.push(Call { number, start, end: min(start + took, arrivals[number] + 90ms), is_found })
  }

  // Everything happens on a whole millisecond, so this looks between them.
  for tick in 0..150 {
    time = 1ms * tick + 500us
    running = calls.count(call => call.start < time < call.end)
    waiting = ready(arrivals, calls, time)
    expect running == max_lookups or (running < max_lookups and waiting.is_empty())

    for call in calls.filter(call => call.start == 1ms * tick and call.end > call.start) {
      earlier = calls.last_where(other => other.number == call.number and other.start < call.start)
      expect earlier.map(other => call.start >= other.end + 25ms) else true

      passed_over = ready(arrivals, calls, time - 1ms).filter(rank => waiting.has(rank))
      expect passed_over.all(rank => rank < (earlier is none, call.number))
    }
  }
}

test "a flood of resends doesn't get a risky purchase approved before its lookup is back" {
  sim.set_max_delay(0ms)
  Stdin.after(0s, lines([needs_risk("risky", 90)] + List.filled(5000, needs_risk("again", 0))))
  expect screen(fallback: :approve)
    == Summary { approved: 1, declined: 1, resends: 4999, slowest: 20ms }
}

test "in an overload, the rest of the input waits, and each purchase gets half its deadline" {
  sim.set_max_delay(0ms)
  Lookups.usual = :answers_after(49ms)
  Stdin.after(0s, lines(List.filled_by(4000, i => needs_risk("p{i}", 0))))
  summary = screen()
  expect summary.approved == 4000 and summary.fallbacks == 0 and summary.slowest < 100ms
  expect Lookups.ask.calls.size == 2  // Those that were read later came too late for the first.
}

test "whatever is lost or late, each copy gets the model's answer" {
  fallback = each(Outcome.approve, Outcome.decline)
  var rng = random.new(7)
  sent = List.filled_by(12, i => model.draw_purchase(edit rng, "p{i}"))
  Stdin.after(0s, lines(sent[..8] + sent[..4]))
  Stdin.after(50ms, lines(sent[4..] + sent[8..]))
  is_cut_off = simulate(() => {
    _ = screen(fallback, max_lookups: 3) catch _ { return true }
    false
  })

  var decided = Map<Text, Decision>()
  for AnswerLine { id, decision } in answers() {
    expect decided.get_or_insert(id, decision.value) == decision.value
  }

  // If a standard stream broke, the worker has said so, and what it did send still has to be right.
  if not is_cut_off {
    expect answers().map(answer => answer.id).sorted() == (sent + sent).map(p => p.id).sorted()
  }

  answered = sent.find_where(p => not decided.has(p.id)) else sent.size
  model.usual_rules(fallback).check_decisions(sent[..answered], decided)
}

test "a line is screened if it's within 64 KB, whatever is in it" {
  extra = each(0, 1)
  (start, padding, end) = each((`{"note":"`, "x", `",`), ("\{", " ", ""))
  fields = lines([purchase("long", 5)])[1..]
  line = start + padding.repeat(65_536 + extra - start.size - end.size - fields.size) + end + fields
  Stdin.after(0s, line + lines([purchase("next", 5)]))
  summary = screen()
  expect summary.approved == 2 - extra and summary.refusals == extra
}

test "a byte-order mark, CR LF and an unfinished last line are all read" {
  Stdin.after(
    0s,
    "\u{feff}" + lines([purchase("a", 5), purchase("b", 5)]).replace("\n", "\r\n").trim(),
  )
  expect screen().refusals == 0
  expect outcomes() == ["a approve early", "b approve early"]
}
