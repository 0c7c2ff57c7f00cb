// Screens the purchases on standard input. Reading, deciding, looking up and replying all go on at
// once, in tasks that meet at the desk.
import format
import io
import json { Json }
import tasks
import ./decisions { Decision }
import ./desk { Desk, Refusal, Replies, changed }
import ./lookups { Lookups }
import ./purchases { Purchase }
import ./requests { Lookup }

pub data InputLost { cause: io.Error }
pub data OutputLost { cause: io.Error }

data AnswerLine { id: Text, decision: format.Flat<Decision> }

AnswerLine is Json

// Runs until the input ends or this task is canceled, and then until all that was read is answered.
// `alongside` runs for the same time, and is then canceled.
pub fn run(deadline: Duration, max_lookups: Int, alongside: concurrent fn()) {
  _ = tasks.all(read_purchases, () => tasks.uncanceled(forever, () => {
    tasks.cancel_when(send_replies, () => {
      _ = tasks.all(make_decisions, () => run_lookups(deadline, max_lookups), alongside)
    })
  }))
}

fn read_purchases() {
  read_lines() catch e {
    Desk.close_input()
    if e.reason is :canceled { return }
    fail InputLost { cause: e }
  }

  Desk.close_input()
}

fn read_lines() {
  var input = io.stdin(), line_number = 0, arrived = Clock.monotonic()
  loop {
    // A line's deadline runs from when it was read, and not from when its turn came.
    was_already_read = input.buffered().has('\n')
    line = input.read_line() else return
    if not was_already_read { arrived = Clock.monotonic() }

    line_number += 1
    if not line.trim().is_empty() { hand_in(line, line_number, arrived) }
    catch_up()
  }
}

// Gives the other tasks a turn, and decides the purchases whose time is up before any new one is
// taken in. It goes on after a cancel, since the lines that were read still have to be answered.
fn catch_up() {
  loop {
    _ = tasks.yield_now()
    now = Clock.monotonic()
    if not Desk.is_overdue(now) { return }
    Desk.step(now)
  }
}

fn hand_in(line: [u8], line_number: Int, arrived: MonotonicTime) {
  purchase = json.decode<Purchase>(line) catch e {
    return Desk.refuse(Refusal { line: line_number, id: purchases.find_id(line), error: "{e}" })
  }

  Desk.receive(line_number, purchase, arrived)
}

fn make_decisions() {
  while tasks.yield_now() {
    now = Clock.monotonic()
    if Desk.has_work(now) {
      Desk.step(now)
      continue
    }

    cutoff = Desk.next_cutoff()
    time_left = if cutoff is some(time) { time - now } else { forever }
    _ = changed.wait_until(time_left, () => Desk.has_work(now) or Desk.next_cutoff() != cutoff)
  }
}

fn run_lookups(deadline: Duration, max_lookups: Int) {
  tasks.workers(
    max_tasks: max_lookups,
    next_lookup,
    lookup => Desk.finish_lookup(lookup, ask_while_wanted(lookup, deadline)),
  )
}

fn next_lookup() -> tasks.Next<Lookup> {
  while tasks.yield_now() and changed.wait_until(forever, () => Desk.has_asker()) {
    if Desk.start_lookup() is some(lookup) { return :ok(lookup) }
  }

  :done
}

fn ask_while_wanted(lookup: Lookup, deadline: Duration) -> Int? {
  // Without a limit, a stuck lookup would last for as long as new purchases kept joining it.
  tasks.limit_waits(
    deadline,
    () => tasks.cancel_when(
      () => ask(lookup, pause_after_failure: deadline / 4),
      () => {
        _ = changed.wait_until(forever, () => not Desk.is_wanted(lookup))
      },
    ),
  )
}

fn ask(lookup: Lookup, pause_after_failure: Duration) -> Int? {
  if Lookups.ask(lookup) is :found(value) { return value }
  _ = tasks.sleep(pause_after_failure)
  none
}

fn send_replies() {
  loop {
    var next: tasks.Next<Replies> = :not_yet
    _ = changed.wait_until(forever, () => {
      next = Desk.take_replies()
      next is not :not_yet
    })

    :ok(replies) = next else return

    io.write_stdout(reply_lines(replies)) catch e { fail OutputLost { cause: e } }
    Desk.note_sent(replies, Clock.monotonic())
  }
}

fn reply_lines(replies: Replies) -> Text {
  var lines = ""
  for refusal in replies.refusals { lines.add("{json.encode(refusal)}\n") }
  for answer in replies.answers {
    line = AnswerLine { id: answer.purchase.id, decision: format.Flat(answer.decision) }
    lines.add("{json.encode(line)}\n")
  }

  lines
}
