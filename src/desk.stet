// The state that the worker's tasks share. No method waits, so each is atomic, and one that changes
// something wakes the tasks that are waiting for a change.
import json { Json }
import tasks
import ./backlog
import ./clearings { Clearing, Clearings, Place }
import ./disk_times { Save }
import ./policy { Policy }
import ./purchases { Purchase }
import ./requests { Lookup }
import ./review
import ./review_queue { Offer, Queue }
import ./screener { Answer, Screener }
import ./summary { Summary }

pub const changed = tasks.Notify.new()

// This is only woken by `stop`.
pub const stopped = tasks.Notify.new()

// A line of input that wasn't screened.
pub data Refusal { line: Int, id: Text?, error: Text }

pub Refusal is Json

pub data Replies { answers: List<Answer>, refusals: List<Refusal> }

// Returns the first few of them. The refusals are sent first.
pub fn Replies.first(self, count: Size) -> Replies {
  refusals = @refusals.first_items(count)
  Replies { refusals, answers: @answers.first_items(count - refusals.size) }
}

pub shared port Desk = State {
  // Taking in what earlier runs decided, before anything else (state_folder.stet)
  remember,
  finish_remembering,
  slowest_line,

  // Reading the input (intake.stet, and `read_purchases` in worker.stet)
  has_room,
  receive,
  refuse,
  close_input,

  // Deciding (`make_decisions`)
  next_cutoff,
  is_overdue,
  has_work,
  step,

  // Looking up (`run_lookups`). Screener and Requests have these under the same names.
  has_asker,
  start_lookup,
  is_wanted,
  finish_lookup,
  fail_lookup,
  next_retry,
  allow_retries,

  // Replying (`send_replies`)
  has_replies,
  take_replies,
  offer_for_review,
  note_sent,
  is_finished,

  // Timing the disk (disk_times.stet)
  timing_due,
  note_save,
  note_timing,

  // Keeping the review list (review_file.stet)
  clearings,
  clear,
  review_page,

  // Ending the run (stopping.stet and session.stet)
  stop,
  is_stopping,
  summary,
}

pub type State {
  screener: Screener,
  refusals: List<Refusal> = [],
  is_input_closed: Bool = false,
  is_stopping: Bool = false,
  summary: Summary = Summary {},
  queue: Queue,
  last_place: Place = Place {},  // that of the last record that was saved
  slowest_line: Duration = 0s,   // the most time that what's remembered could make a line take
}
  // Nothing drops off the review list unless it's outranked or cleared.
  claim every method except [clear] {
    every item: review.Item {
      if review.accounts_for((old @queue).shortlist, item) {
        review.accounts_for(@queue.shortlist, item)
      }
    }
  }
  claim every method { (old @queue).offers.is_prefix_of(@queue.offers) }
  claim every method except [remember, offer_for_review] { @queue.offers == (old @queue).offers }
  claim every method except [clear] { identical(@queue.clearings, (old @queue).clearings) }

pub fn State.new(
  take policy: Policy,
  review_size: review.Capacity,
  is_clearable: Bool = false,
) -> State {
  queue = if is_clearable { Queue.clearable(review_size) } else { Queue.new(review_size) }
  State { screener: Screener.new(policy), queue }
}

// Takes in a decision of an earlier run, before any new purchase. Returns false if its id is in
// use.
pub fn State.remember(edit self, item: review.Item, place: Place) -> Bool {
  claim if result and (item.decision.outcome is not :approve or item.decision.basis is :fallback) {
    @queue.offers == (old @queue).offers + [Offer { item, place }]
  } else {
    @queue.offers == (old @queue).offers
  }

  if not @screener.remember(item.purchase, item.decision) { return false }
  if review.deserves_review(item.decision) { @queue.offer(item, place) }
  @slowest_line = max(@slowest_line, backlog.time_to_resend(item.decision))
  true
}

// `last` is the place of the last record that's remembered.
pub fn State.finish_remembering(edit self, last: Place) {
  @last_place = last
  @screener.finish_remembering()
  @slowest_line = max(@slowest_line, @screener.time_if_late())
}

pub fn State.slowest_line(self) -> Duration { @slowest_line }

pub fn State.has_room(self) -> Bool { @screener.has_room() }

pub fn State.receive(edit self, line: Int, purchase: Purchase, arrived: MonotonicTime) {
  start = Clock.monotonic()
  @screener.receive(purchase, arrived) catch screener.IdInUse(_) {
    @refuse(Refusal { line, id: purchase.id, error: "a different purchase has this id" })
  }

  @screener.note_effort(Clock.monotonic() - start)
  changed.wake_all()
}

pub fn State.refuse(edit self, take refusal: Refusal) {
  @refusals.push(refusal)
  changed.wake_all()
}

pub fn State.close_input(edit self) {
  @is_input_closed = true
  changed.wake_all()
}

pub fn State.next_cutoff(self, now: MonotonicTime) -> MonotonicTime? { @screener.next_cutoff(now) }

pub fn State.is_overdue(self, now: MonotonicTime) -> Bool { @screener.is_overdue(now) }

pub fn State.has_work(self, now: MonotonicTime) -> Bool { @screener.has_work(now) }

pub fn State.step(edit self, now: MonotonicTime) {
  @screener.step(now)
  @screener.note_effort(Clock.monotonic() - now)
  changed.wake_all()
}

pub fn State.has_asker(self) -> Bool { @screener.has_asker() }

pub fn State.start_lookup(edit self) -> Lookup? {
  start = Clock.monotonic()
  lookup = @screener.start_lookup()
  @screener.note_effort(Clock.monotonic() - start)
  changed.wake_all()
  lookup
}

pub fn State.is_wanted(self, lookup: Lookup) -> Bool { @screener.is_wanted(lookup) }

pub fn State.finish_lookup(edit self, lookup: Lookup, value: Int) {
  @screener.finish_lookup(lookup, value)
  changed.wake_all()
}

pub fn State.fail_lookup(edit self, lookup: Lookup, retry_at: MonotonicTime) {
  @screener.fail_lookup(lookup, retry_at)
  changed.wake_all()
}

pub fn State.next_retry(self) -> MonotonicTime? { @screener.next_retry() }

// This wakes nobody, since it's only called by the task that starts lookups.
pub fn State.allow_retries(edit self, now: MonotonicTime) { @screener.allow_retries(now) }

pub fn State.has_replies(self) -> Bool { @screener.has_answers() or not @refusals.is_empty() }

// Returns what's ready to save and send.
pub fn State.take_replies(edit self) -> Replies {
  Replies { answers: @screener.take_answers(), refusals: replace(edit @refusals, []) }
}

pub fn State.offer_for_review(edit self, replies: Replies) {
  // Each first answer is offered, unless it's a plain approval.
  claim every answer in replies.answers {
    Answer { purchase, decision, is_resend, .. } = answer
    if not is_resend and (decision.outcome is not :approve or decision.basis is :fallback) {
      any offer in @queue.offers {
        offer.item == review.Item { purchase, decision } and offer.place > old @last_place
      }
    }
  }

  // Nothing else is, so a resend can't put a cleared card back.
  claim every offer in @queue.offers {
    (old @queue).offers.has(offer) or any answer in replies.answers {
      not answer.is_resend
        and offer.item == review.Item { purchase: answer.purchase, decision: answer.decision }
    }
  }

  for answer in replies.answers {
    if answer.is_resend { continue }
    @last_place = @last_place.next_decision()
    if review.deserves_review(answer.decision) {
      @queue.offer(
        review.Item { purchase: answer.purchase, decision: answer.decision },
        @last_place,
      )
    }
  }
}

pub fn State.note_sent(edit self, replies: Replies, now: MonotonicTime) {
  @summary.refusals += replies.refusals.size
  for answer in replies.answers { @summary.add(answer, now) }
}

// Whether every line that will ever be read has had its reply taken.
pub fn State.is_finished(self) -> Bool {
  @is_input_closed and @screener.is_idle() and not @has_replies()
}

pub fn State.timing_due(self) -> MonotonicTime? { @screener.timing_due() }

// Notes a save that has just ended.
pub fn State.note_save(edit self, began: MonotonicTime) {
  ended = Clock.monotonic()
  @screener.note_save(Save { ended, took: ended - began })
  changed.wake_all()
}

// Notes that the disk has just been timed, which also put a record in the log.
pub fn State.note_timing(edit self, began: MonotonicTime) {
  @last_place = @last_place.next_timing()
  @note_save(began)
}

pub fn State.clearings(self) -> Frozen<Clearings> { @queue.clearings }

pub fn State.clear(edit self, news: [Clearing]) {
  // No answer, total or count is touched.
  claim identical(self, State { ..old self, queue: @queue })

  @queue.clear(news)
}

pub fn State.review_page(self) -> Text { @queue.shortlist.page() }

// Asks the worker to take in no more, and to end once it has answered what it has.
pub fn State.stop(edit self) {
  @is_stopping = true
  stopped.wake_all()
}

pub fn State.is_stopping(self) -> Bool { @is_stopping }

pub fn State.summary(self) -> Summary { @summary }
