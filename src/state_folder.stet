// The folder where every decided purchase is remembered from one run to the next. It holds a log,
// with a record for each decision in the order that they were made, and an empty one for each
// time that the disk was timed, as it is at a start. Beside that are the clearings, which name
// decisions by their places in the log.
import bytes
import error
import file_details
import io
import tasks
import server/wal
import ./clearings { Clearing, Clearings, Place }
import ./clearings_file
import ./desk { Desk }
import ./review { Item, Shortlist }
import ./review_queue { Queue }
import ./screener { Answer }

const log_name = "decisions"
const damaged = "what's remembered there is damaged"

// The folder can't be used, and what's remembered in it hasn't been touched.
pub data Unusable { reason: Text }

pub data ClearingFailed { reason: Text }

pub data SaveFailed { reason: Text }

pub fn SaveFailed.message(self) -> Text { "can't save the decisions: {@reason}" }

// Makes the folder if it's missing, keeps other runs out of it, and tells the desk what's
// remembered.
pub fn open(folder: Path, review_path: Path?) -> wal.Writer {
  io.make_folders(folder) catch e { fail Unusable { reason: "{e.reason}" } }
  if review_path is some(path) and is_inside(path, folder) {
    fail Unusable { reason: "--review names a file inside it" }
  }

  cleared = read_clearings(folder)
  if not has_log(folder) { check_timings(cleared, Place {}) }  // Opening it would make a new one.
  Desk.clear(cleared.beyond(Clearings.new()))

  var last = Place {}
  var log = wal.open_existing(
    folder,
    log_name,
    record => replay(record, edit last, (item, place) => Desk.remember(item, place)),
  ) catch e {
    fail unusable(e)
  }

  check_timings(cleared, last)
  Desk.finish_remembering(last)
  catch_up(folder)           // A long log takes seconds to replay.
  log.disable_checkpoints()  // No record ever goes out of date.
  log
}

// A save follows a link, even to a file that isn't there yet. A link to the folder can only be
// followed once that's made.
fn is_inside(path: Path, folder: Path) -> Bool {
  io.is_within(file_details.resolve_link(path), folder) catch e {
    fail Unusable { reason: "can't tell whether --review is inside it: {e.unquoted()}" }
  }
}

// Returns the review list for all that's remembered and hasn't been cleared. It changes nothing,
// and a run may be under way.
pub fn read_list(folder: Path, capacity: review.Capacity) -> Shortlist {
  claim never uses files except [files.read]

  cleared = read_clearings(folder)
  queue = read_flagged(folder, cleared, Queue.new(capacity, cleared), (edit found, item, place) => {
    found.offer(item, place)
  })

  queue.shortlist
}

// Marks the card's decisions so far as dealt with, for good, or returns false if none was waiting.
// A run may be under way.
pub fn clear(folder: Path, card: Str) -> Bool {
  claim if succeeds and result { clearings_file.add returned true }

  // It leaves the log alone, which is all that a later run's answers and totals come from.
  claim never uses files except [files.read, clearings_file.add]

  cleared = read_clearings(folder)
  newest = read_flagged<Place?>(folder, cleared, none, (edit found, item, place) => {
    if item.purchase.card == card { found = place }
  })

  through = newest else return false
  if cleared.covers(card, through) { return false }

  clearings_file.add(folder, Clearing { card, through }) catch e {
    match e {
      clearings_file.Damaged(_) => fail Unusable { reason: damaged }
      io.Error(cause) => fail ClearingFailed { reason: "{cause.reason}" }
    }
  }
}

// Tells the desk of any cards that have been cleared since it was last told.
pub fn catch_up(folder: Path) {
  news = or_unusable(() => clearings_file.read_news(folder, Desk.clearings())) else return
  if not news.is_empty() { Desk.clear(news) }
}

fn read_clearings(folder: Path) -> Clearings { or_unusable(() => clearings_file.read(folder)) }

fn or_unusable<T: Owned>(reading: fn() -> T fails clearings_file.Damaged | io.Error) -> T {
  reading() catch e {
    fail Unusable {
      reason: match e {
        clearings_file.Damaged(_) => damaged
        io.Error(cause) => "{cause.reason}"
      },
    }
  }
}

// Goes through the decisions that deserve review, cleared or not, and returns what `note` has made
// of `initial`.
fn read_flagged<T: Copy>(
  folder: Path,
  cleared: Clearings,
  initial: T,
  note: fn(edit T, Item, Place),
) -> T {
  loop {
    var found = copy initial, last = Place {}
    if has_log(folder) {
      wal.read(folder, log_name, record => replay(record, edit last, (item, place) => {
        if review.deserves_review(item.decision) { note(edit found, item, place) }
        true
      })) catch e {
        if e.cause is not :busy { fail unusable(e) }

        // A run that's starting has moved the log to its other file.
        _ = tasks.sleep(10ms)
        continue
      }
    }

    check_timings(cleared, last)
    return found
  }
}

// A timing is synced before any later decision is saved, so no crash loses one that a clearing
// names. If that were let pass, the clearing would hide the next runs' decisions. The clearings
// have to have been read before the log.
fn check_timings(cleared: Clearings, last: Place) {
  if cleared.by_card.any((_, through) => through.timing > last.timing) {
    fail Unusable { reason: damaged }
  }
}

// A first run may have been killed before it had written anything. But the ".end" file is only made
// as a log is closed, so then the log has been lost, and the library would just start a new one.
fn has_log(folder: Path) -> Bool {
  files = io.list(folder) catch e { fail Unusable { reason: "{e.reason}" } }
  halves = files.filter(file => file.name == "{log_name}.0" or file.name == "{log_name}.1")
  is_written = halves.any(file => file.stat.size > 0)
  if files.any(file => file.name == "{log_name}.end") and not (is_written and halves.size == 2) {
    fail Unusable { reason: damaged }
  }

  is_written
}

fn replay(record: [u8], edit last: Place, remember: fn(Item, Place) -> Bool) -> Bool {
  last = if record.is_empty() { last.next_timing() } else { last.next_decision() }
  record.is_empty() or (bytes.try_decode<Item>(record) is some(item) and remember(item, last))
}

fn unusable(failure: error.Error) -> Unusable {
  Unusable {
    reason: match failure.cause {
      :busy => "another run is using it"
      :damaged | :missing => damaged
      else => "{failure}"
    },
  }
}

// Syncs what's saved until this task is canceled, and then closes the log.
pub fn keep_syncing() { wal.run_writer(dump: _ => false, can_replay: _ => false) }

// Returns once these answers would outlast a power cut. A resend isn't saved again, but it waits
// too, since the run that saved it may have been killed before its sync.
pub fn save(answers: [Answer]) {
  claim if succeeds {
    every answer in answers { answer.is_resend or write(record_of(answer)) returned _ }
  }

  claim if succeeds {
    after write(_) returned _ { wait_for_disk returned _ }
  }

  claim if succeeds { wait_for_disk returned _ }

  start = Clock.monotonic()
  for answer in answers {
    if not answer.is_resend { write(record_of(answer)) }
  }

  wait_for_disk()
  if answers.any(answer => not answer.is_resend) { Desk.note_save(start) }
}

// Saves an empty record, so that even the first purchase, or the first in a while, has enough of
// its deadline kept for saving. A run has to start with this, since its decisions' places depend on
// it.
pub fn time_disk() {
  wait_for_disk()  // What the start itself left to sync says nothing of a save.
  start = Clock.monotonic()
  write([])
  wait_for_disk()
  Desk.note_timing(start)
}

fn record_of(answer: Answer) -> List<u8> {
  // It reads back whole, score and all.
  claim not result.is_empty()
    and bytes.try_decode<Item>(result)
      == Item { purchase: answer.purchase, decision: answer.decision }

  bytes.encode(Item { purchase: answer.purchase, decision: answer.decision })
}

fn write(record: [u8]) {
  claim if succeeds { wal.write(record) returned _ }

  _ = wal.write(record) catch e { fail SaveFailed { reason: "{e}" } }
}

fn wait_for_disk() {
  claim if succeeds {
    any wal.last_seq() returned newest { wal.wait_synced(newest) returned true }
  }

  loop {
    // Left to itself, the log gives the same answer after 30 s of a slow disk as for a broken one.
    match tasks.within(10s, () => wal.wait_synced(wal.last_seq())) {
      :whole(true) | :cut_short(true) => return
      :whole(false) => fail SaveFailed { reason: "the disk couldn't sync" }
      :cut_short(false) => if tasks.is_canceled() { fail SaveFailed { reason: "it was canceled" } }
    }
  }
}
