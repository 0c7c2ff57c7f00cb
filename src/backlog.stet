// How long it would take to answer everything that's in progress, if time were called now.
import ./decisions { Decision }
import ./policy { Policy }

// A generous guess at how long it takes to send one answer, and to decide it under a few rules.
const time_to_answer = 20us

// And at what each rule adds, since it has to be checked and may be named in the reasons.
const time_per_rule = 1us
const bytes_per_rule = 50

// And at how fast a card's history is gone through.
const purchases_per_us = 10

// The last look at a purchase is the slowest, since it gives reasons, and other tasks take turns.
const safety_factor = 4

// The guess for a line of input that hasn't been timed.
pub fn time_per_line(policy: Policy) -> Duration {
  time_to_answer + time_per_rule * policy.rules.size
}

// The same for a resend of a remembered decision, which may name more rules than there are now.
pub fn time_to_resend(decision: Decision) -> Duration {
  time_to_answer + time_per_rule * (decision.reasons.sum(reason => reason.size) / bytes_per_rule)
}

// The same for a late purchase on a card with this many, which are gone through for each total and
// once more to archive it.
pub fn time_if_late(policy: Policy, purchases: Size) -> Duration {
  passes = policy.measures.count(measure => measure is :total(_, _)) + 1
  time_per_line(policy) + 1us * (purchases / purchases_per_us) * passes
}

// Purchases are known here by their numbers.
pub type Backlog {
  time_per_resend: Duration,
  answers_owed: Int = 0,
  resends_owed: Int = 0,
  efforts: Map<Int, Duration> = Map(),  // the longest that a look at each purchase has taken
  total_effort: Duration = 0s,
}

pub fn Backlog.new(policy: Policy) -> Backlog { Backlog { time_per_resend: time_per_line(policy) } }

// Notes a purchase that has to wait for its answer.
pub fn Backlog.owe_answer(edit self) { @answers_owed += 1 }

pub fn Backlog.owe_resend(edit self) { @resends_owed += 1 }

// Each purchase has a time of its own, so that one stall of the machine isn't multiplied by the
// size of the backlog.
pub fn Backlog.note_effort(edit self, number: Int, took: Duration) {
  edit effort = @efforts.get_or_insert(number, 0s)
  if took > effort { @total_effort += took - replace(edit effort, took) }
}

// Notes that a purchase was answered, along with its resends.
pub fn Backlog.note_answered(edit self, number: Int, resends: Int) {
  @answers_owed -= 1
  @resends_owed -= resends
  @total_effort -= @efforts.swap_remove(number) else 0s
}

pub fn Backlog.time_needed(self) -> Duration {
  time_to_answer * @answers_owed + @time_per_resend * @resends_owed + @total_effort * safety_factor
}
