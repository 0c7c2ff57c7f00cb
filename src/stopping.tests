// These tests stop the real main while its answers are being read slowly, or not at all.
import random
import sim
import sockets { FakeSignals }
import system { FakeDisk, FakeEnv, FakeLog, FakeStdin, FakeStdout, FsError }
import tasks
import unix { FakeStderr }
import ./main
import ./money { Amount }
import ./purchases
import ./samples { lines, purchase }

// A pipe that starts full, and whose reader takes a page at each of these times. As in a real
// one, a write that fits in a page is never split.
type Pipe { takes: List<MonotonicTime> }

const page = 4096

Pipe is Stdout {
  fn write(self, _data: [u8]) { panic("that would block the worker") }

  fn flush(self) -> Stdout.flush { :done }

  fn write_unbuffered(self, data: [u8], _more_ms: Int) -> Stdout.write_unbuffered {
    for start in 0..data.size by page {
      pause = @takes.get(Stdout.write.calls.size).map(time => time - Clock.monotonic()) else 24h
      if pause > 0s and tasks.sleep(pause) is not :woke {
        return if start > 0 { :torn(start) } else { :canceled }
      }

      Stdout.write(data[start..min(start + page, data.size)])
    }

    :done
  }
}

// A large purchase waits for a lookup that fails. The highest on the list is the last to be sent.
const rules = """
  deadline 200ms
  fallback review
  review "Any" if amount > 0
  decline "Risky" if amount > 900 and merchant.risk > 90
  """

fn disk() -> FakeDisk {
  var disk = FakeDisk.new()
  disk.files["rules"] = copy rules.bytes
  disk.files["facts"] = copy "fact,subject,value,delay_ms\n".bytes
  disk
}

with Env = FakeEnv {
  arguments: "run rules --facts facts".words().map(word => Text(word)),
  trusts_arguments: true,
},
  Fs, Disk, FileInfo, FileControl = disk(),
  Stdin = FakeStdin { input: [], stays_open: true },
  Stdout = FakeStdout.new(),
  Stderr = FakeStderr.new(),
  Log = FakeLog.new(),
  Signals = FakeSignals.new()

test "a stopped run writes every answer, or says that it didn't, and then reports" (seed: u32) {
  sim.set_max_delay(0ms)
  var rng = random.new(seed)
  sent = List.filled_by(300, i => purchase("p{i}", Amount.units(4_00 * (i + 1)), card: "{i}"))
  Stdin.after(0s, lines(sent))
  Stdin.stays_open = rng.chance(0.5)

  start = Clock.monotonic()
  stop = start + [50ms, 3050ms, 20_050ms][rng.below(3)]
  Signals.after(stop - start, :term)

  // The reader may pause for any time before the stop. After it, one pause may be too long.
  var takes = [if rng.chance(0.5) { start + 10ms } else { stop + 10ms }].map(time => time)
  for _ in 0..20 {
    takes.push(max(takes[takes.size - 1], stop) + [10ms, 1s, 4900ms][rng.below(3)])
  }

  is_stalled = rng.chance(0.5)
  if is_stalled { takes.truncate(rng.below(5)) }

  with Stdout = Pipe { takes } { _ = main.main() }

  written = Stdout.out.utf8_lossy()
  expect written.is_empty() or written.ends_with("\n")
  answered = written.lines().map(line => purchases.find_id(line) else panic("it's a whole answer"))
  if is_stalled {
    idle = Clock.monotonic() - max(takes.last() else stop, stop)
    expect 5s <= idle < 6s and answered.size < sent.size
  } else {
    expect answered.sorted() == sent.map(one => Text(one.id)).sorted()
  }

  loss = "screen: answers were lost, since nobody read them for 5s of the stop\n"
  expect Stderr.bytes.starts_with("{if is_stalled { loss } else { "" }}1. Card 299,")
  expect Log.lines.last() is some(summary)
    and summary.contains("0 approved, {answered.size} for review")
  expect Signals.exit_signal == :term
}
