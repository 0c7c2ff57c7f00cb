// Screens the purchases on standard input. Reading, deciding, looking up and replying all go on at
// once, in tasks that meet at the desk.
import format
import io
import json { Json }
import streams { LineReader }
import tasks
import ./decisions { Decision }
import ./desk { Desk, Refusal, Replies, changed, stopped }
import ./intake { Intake, LineCutOff, max_line_bytes }
import ./lookups { Lookups }
import ./outlet { Outlet }
import ./policy { Policy }
import ./purchases { Purchase }
import ./requests { Lookup }
import ./screener { Answer }
import ./state_folder { SaveFailed }

pub data InputLost { cause: io.Error }
pub data OutputLost { cause: io.Error }

// The run was stopping, and gave up on answers that nobody was reading.
pub data ReaderStalled {}

pub data AnswerLine { id: Text, decision: format.Flat<Decision> }

pub AnswerLine is Json

// Runs until the input ends or the desk is stopped, and then until all that was read is answered.
// No answer is written until `save` has returned for it. `time_disk` is called when the desk says
// that it's due. `alongside` runs for as long as the rest, and is then canceled.
pub fn run(
  policy: Policy,
  max_lookups: Int,
  save: concurrent fn([Answer]) fails SaveFailed,
  time_disk: concurrent fn() fails SaveFailed,
  alongside: concurrent fn(),
) {
  claim never uses Stdout except [send, save, alongside]

  _ = tasks.all(
    () => tasks.cancel_when(
      () => read_purchases(policy),
      () => { _ = stopped.wait_until(forever, () => Desk.is_stopping()) },
    ),
    () => tasks.uncanceled(forever, () => {
      tasks.cancel_when(
        () => send_replies(save, time_disk),
        () => {
          _ = tasks.all(make_decisions, () => run_lookups(policy.deadline, max_lookups), alongside)
        },
      )
    }),
  )
}

fn read_purchases(policy: Policy) {
  read_lines(policy) catch e {
    Desk.close_input()
    if e.reason is :canceled { return }
    fail InputLost { cause: e }
  }

  Desk.close_input()
}

fn read_lines(policy: Policy) {
  var intake = Intake.new(policy, Desk.slowest_line()), lines = LineReader.new(max_line_bytes)
  loop {
    has_line = lines.next(() => intake.read()) catch e {
      match e {
        streams.LineTooLong(long) => {
          refuse_line(long.number, "a line can be at most {max_line_bytes} bytes")
          catch_up()
          continue
        }
        LineCutOff(_) => return refuse_line(
          lines.number + 1,
          "the run was stopped before the rest of this line came",
        )
        io.Error(cause) => fail cause
      }
    }

    if not has_line { return }

    line = if lines.number == 1 { without_mark(lines.line()) } else { lines.line() }
    if not line.trim().is_empty() { hand_in(line, lines.number, arrived: intake.note_line()) }
    catch_up()
  }
}

fn refuse_line(line: Int, error: Str) { Desk.refuse(Refusal { line, id: none, error }) }

// Some editors start a file with a byte-order mark.
fn without_mark(line: [u8]) -> [u8] { line.strip_prefix("\u{feff}") else line }

// Gives the other tasks a turn, and decides the purchases whose time is up before any new one is
// taken in. It goes on after a cancel, since the lines that were read still have to be answered.
fn catch_up() {
  loop {
    _ = tasks.yield_now()
    now = Clock.monotonic()
    if not Desk.is_overdue(now) { return }
    Desk.step(now)
  }
}

fn hand_in(line: [u8], line_number: Int, arrived: MonotonicTime) {
  purchase = json.decode<Purchase>(line) catch e {
    return Desk.refuse(Refusal { line: line_number, id: purchases.find_id(line), error: "{e}" })
  }

  Desk.receive(line_number, purchase, arrived)
}

fn make_decisions() {
  while tasks.yield_now() {
    now = Clock.monotonic()
    if Desk.has_work(now) {
      Desk.step(now)
      continue
    }

    cutoff = Desk.next_cutoff(now)
    _ = changed.wait_until(
      time_until(cutoff, now),
      () => Desk.has_work(now) or Desk.next_cutoff(now) != cutoff,
    )
  }
}

fn run_lookups(deadline: Duration, max_lookups: Int) {
  tasks.workers(max_tasks: max_lookups, next_lookup, lookup => look_up(lookup, deadline))
}

fn next_lookup() -> tasks.Next<Lookup> {
  while tasks.yield_now() {
    now = Clock.monotonic()
    Desk.allow_retries(now)
    if Desk.has_asker() { return :ok(Desk.start_lookup() else continue) }

    retry = Desk.next_retry()
    _ = changed.wait_until(
      time_until(retry, now),
      () => Desk.has_asker() or Desk.next_retry() != retry,
    )
  }

  :done
}

// The pause after a failure is left to the desk, so that it takes up no place in the pool.
fn look_up(lookup: Lookup, deadline: Duration) {
  start = Clock.monotonic()
  match ask_while_wanted(lookup, deadline) {
    :found(value) => Desk.finish_lookup(lookup, value)
    else =>
      Desk.fail_lookup(lookup, retry_at: min(Clock.monotonic() + deadline / 4, start + deadline))
  }
}

fn ask_while_wanted(lookup: Lookup, deadline: Duration) -> Lookups.ask {
  // Without a limit, a stuck lookup would last for as long as new purchases kept joining it.
  tasks.limit_waits(
    deadline,
    () => tasks.cancel_when(
      () => Lookups.ask(lookup),
      () => {
        _ = changed.wait_until(forever, () => not Desk.is_wanted(lookup))
      },
    ),
  )
}

// The disk is timed here too, between saves, so that the desk learns of the log's records in order.
fn send_replies(save: fn([Answer]) fails SaveFailed, time_disk: fn() fails SaveFailed) {
  output = Outlet.new()
  while not Desk.is_finished() {
    (now, due) = (Clock.monotonic(), Desk.timing_due())
    if due is some(time) and time <= now {
      time_disk()
    } else if Desk.has_replies() {
      send(Desk.take_replies(), save, output) catch ReaderStalled(stalled) {
        // What was decided meanwhile still belongs on the list, and can be had by resending.
        if Desk.has_replies() { record(Desk.take_replies(), save) }
        fail stalled
      }
    } else {
      if tasks.is_canceled() { return }
      _ = changed.wait_until(
        time_until(due, now),
        () => Desk.has_replies() or Desk.is_finished() or Desk.timing_due() != due,
      )
    }
  }
}

fn time_until(time: MonotonicTime?, now: MonotonicTime) -> Duration {
  (time else return forever) - now
}

fn send(replies: Replies, save: fn([Answer]) fails SaveFailed, output: Outlet) {
  claim before Stdout.write_unbuffered(_, _) {
    save_answers(replies, _) returned _ and Desk.offer_for_review(replies) called
  }

  claim before Desk.offer_for_review(_) { save_answers(replies, _) returned _ }

  record(replies, save)
  lines = reply_lines(replies).bytes
  written = output.write(lines) catch e { fail OutputLost { cause: e } }
  if written < lines.size {
    Desk.note_sent(replies.first(lines[..written].count(byte => byte == '\n')), Clock.monotonic())
    fail ReaderStalled {}
  }

  Desk.note_sent(replies, Clock.monotonic())
}

// A decision that wasn't saved may be made differently next time, so it isn't listed either.
fn record(replies: Replies, save: fn([Answer]) fails SaveFailed) {
  claim before Desk.offer_for_review(_) { save_answers(replies, _) returned _ }

  save_answers(replies, save)
  Desk.offer_for_review(replies)
}

// A claim can name this, but not a function that's passed in.
fn save_answers(replies: Replies, save: fn([Answer]) fails SaveFailed) { save(replies.answers) }

fn reply_lines(replies: Replies) -> Text {
  var lines = ""
  for refusal in replies.refusals { lines.add("{json.encode(refusal)}\n") }
  for answer in replies.answers {
    line = AnswerLine { id: answer.purchase.id, decision: format.Flat(answer.decision) }
    lines.add("{json.encode(line)}\n")
  }

  lines
}
