// These tests stop a run: while purchases are in progress, in the middle of a line, and while its
// answers are being read slowly or not at all.
import json
import random
import sim
import sockets { FakeSignals }
import system { FakeDisk, FakeEnv, FakeLog, FakeStdin, FakeStdout, FsError }
import tasks
import unix { FakeStderr }
import server/scenarios { start_command, wait }
import ./desk { Refusal }
import ./fake_run { FakeLookups, screen }
import ./lookups { Lookups }
import ./main
import ./model
import ./money { Amount }
import ./purchases
import ./samples { lines, purchase }
import ./tool { answer, approval, examples, no_facts, run_example, with_tool }
import ./worker { AnswerLine }

test "at a signal, the purchases in progress are still answered" with scenarios {
  with_tool(examples, () => {
    process = start_command(run_example)
    process.type_text(lines([purchase("slow", 80, merchant: "offshore-games")]))
    wait(100ms)
    expect process.stdout() == ""

    process.signal(:term)
    expect process.wait_for_exit(1s) == 143
    expect process.stdout() == answer("slow", "review", "fallback", [
      "time ran out waiting for merchant.risk, to check Risky merchant",
    ])
  })
}

test "at a signal, a line that's half read is finished, and the next is left" with scenarios {
  with_tool(examples, () => {
    process = start_command(run_example)
    input = lines([purchase("begun", 5), purchase("later", 5)])
    process.type_text(input[..20])
    wait(100ms)
    process.signal(:term)
    wait(900ms)
    process.type_text(input[20..])

    expect process.wait_for_exit(1s) == 143
    expect process.stdout() == approval("begun", "early")
  })
}

test "if its rest doesn't come within a second, that line is refused" with scenarios {
  with_tool(examples, () => {
    process = start_command(run_example)
    process.type_text("\n\n" + each(`{"id":"begun"`, "x".repeat(70_000)))
    wait(10s)
    process.signal(:term)

    expect process.wait_for_exit(1100ms) == 143
    expect process.stdout().lines()
      == [`{"line":3,"error":"the run was stopped before the rest of this line came"}`]
    expect process.stderr().contains("1 refused")
  })
}

test "a line that drips in gets one second in all" with scenarios {
  with_tool(examples, () => {
    process = start_command(run_example)
    for drip in 0..22 {
      process.type_text(" ")
      wait(100ms)
      if drip == 10 { process.signal(:term) }
    }

    expect process.exit_code() == 143 and process.stdout().starts_with(`{"line":1,"error"`)
  })
}

// Returns the id that each line of output answers, or else the number of the line that it refuses.
fn replied_to(output: [u8]) -> List<Text> {
  output.utf8_lossy().lines().map(line => {
    if json.try_decode<Refusal>(line) is some(refusal) { return "line {refusal.line}" }
    json.decode<AnswerLine>(line).id
  })
}

test "whenever a run is stopped, each line gets one reply or is left whole" (seed: u32)
    with Lookups = FakeLookups {},
      Stdin = FakeStdin.new([]),
      Stdout = FakeStdout.new(),
      Fs, Disk, FileInfo, FileControl = FakeDisk.new() {
  sim.set_max_delay(0ms)
  var rng = random.new(seed)
  sent = List.filled_by(8, i => model.draw_purchase(edit rng, "p{i}"))
  input = lines(sent).replace("\n", if rng.chance(0.5) { "\n" } else { "\r\n" })

  // The input comes in pieces, which are cut anywhere. `times` has each byte's.
  var times = List<Duration>()
  while times.size < input.size {
    time = (times.last() else 0s) + [0ms, 30ms, 400ms, 1200ms][rng.below(4)]
    end = min(times.size + rng.between(1, 300), input.size)
    Stdin.after(time, input[times.size..end])
    times.grow_to(end, time)
  }

  stop = times[rng.below(times.size)] + [5ms, 255ms][rng.below(2)]
  _ = screen(stop: stop)

  taken = input.size - Stdin.input.size - Stdin.scheduled.sum(piece => piece.1.size)
  whole = input[..taken].count("\n")
  var expected: List<Text> = sent[..whole].map(one => one.id)
  if taken > 0 and input[taken - 1] != '\n' {
    expect times[taken + input[taken..].find_or_end('\n')] > stop + 1s
    expected.push("line {whole + 1}")
  }

  expect replied_to(Stdout.out).sorted() == expected.sorted()

  // No line is begun after the stop.
  last_start = (input[..max(taken - 1, 0)].find_last('\n') else -1) + 1
  expect times[last_start] < stop
}

// A pipe that starts full, and whose reader takes a page at each of these times. As in a real
// one, a write that fits in a page is never split.
type Pipe { takes: List<MonotonicTime> }

const page = 4096

Pipe is Stdout {
  fn write(self, _data: [u8]) { panic("that would block the worker") }

  fn flush(self) -> Stdout.flush { :done }

  fn write_unbuffered(self, data: [u8], _more_ms: Int) -> Stdout.write_unbuffered {
    for start in 0..data.size by page {
      pause = @takes.get(Stdout.write.calls.size).map(time => time - Clock.monotonic()) else 24h
      if pause > 0s and tasks.sleep(pause) is not :woke {
        return if start > 0 { :torn(start) } else { :canceled }
      }

      Stdout.write(data[start..min(start + page, data.size)])
    }

    :done
  }
}

// A large purchase waits for a lookup that fails. The highest on the list is the last to be sent.
const rules = """
  deadline 200ms
  fallback review
  review "Any" if amount > 0
  decline "Risky" if amount > 900 and merchant.risk > 90
  """

fn disk() -> FakeDisk {
  var disk = FakeDisk.new()
  disk.files["rules"] = copy rules.bytes
  disk.files["facts"] = copy no_facts.bytes
  disk
}

test "a stopped run writes every answer, or says that it didn't, and then reports" (seed: u32)
    with Env = FakeEnv {
      arguments: run_example.words().map(word => Text(word)),
      trusts_arguments: true,
    },
      Fs, Disk, FileInfo, FileControl = disk(),
      Stdin = FakeStdin { input: [], stays_open: true },
      Stdout = FakeStdout.new(),
      Stderr = FakeStderr.new(),
      Log = FakeLog.new(),
      Signals = FakeSignals.new() {
  sim.set_max_delay(0ms)
  var rng = random.new(seed)
  sent = List.filled_by(300, i => purchase("p{i}", Amount.units(4_00 * (i + 1)), card: "{i}"))
  Stdin.after(0s, lines(sent))
  Stdin.stays_open = rng.chance(0.5)

  start = Clock.monotonic()
  stop = start + [50ms, 3050ms, 20_050ms][rng.below(3)]
  Signals.after(stop - start, :term)

  // The reader may pause for any time before the stop. After it, one pause may be too long.
  var takes = [if rng.chance(0.5) { start + 10ms } else { stop + 10ms }].map(time => time)
  for _ in 0..20 {
    takes.push(max(takes[takes.size - 1], stop) + [10ms, 1s, 4900ms][rng.below(3)])
  }

  is_stalled = rng.chance(0.5)
  if is_stalled { takes.truncate(rng.below(5)) }

  with Stdout = Pipe { takes } { _ = main.main() }

  written = Stdout.out.utf8_lossy()
  expect written.is_empty() or written.ends_with("\n")
  answered = written.lines().map(line => purchases.find_id(line) else panic("it's a whole answer"))
  if is_stalled {
    idle = Clock.monotonic() - max(takes.last() else stop, stop)
    expect 5s <= idle < 6s and answered.size < sent.size
  } else {
    expect answered.sorted() == sent.map(one => Text(one.id)).sorted()
  }

  loss = "screen: answers were lost, since nobody read them for 5s of the stop\n"
  expect Stderr.bytes.starts_with("{if is_stalled { loss } else { "" }}1. Card 299,")
  expect Log.lines.last() is some(summary)
    and summary.contains("0 approved, {answered.size} for review")
  expect Signals.exit_signal == :term
}
