// How long it would take to answer everything that's in progress, if time were called now.

// A generous guess at how long it takes to send one answer, and to decide it under a few rules.
pub const time_to_answer = 20us

// The last look at a purchase is the slowest, since it gives reasons, and other tasks take turns.
const safety_factor = 4

// Purchases are known here by their numbers.
pub type Backlog {
  answers_owed: Int = 0,
  efforts: Map<Int, Duration> = Map(),  // the longest that a look at each purchase has taken
  total_effort: Duration = 0s,
}

pub fn Backlog.new() -> Backlog { Backlog {} }

// Notes a purchase that has to wait for its answer, or a resend of one.
pub fn Backlog.owe_answer(edit self) { @answers_owed += 1 }

// Each purchase has a time of its own, so that one stall of the machine isn't multiplied by the
// size of the backlog.
pub fn Backlog.note_effort(edit self, number: Int, took: Duration) {
  edit effort = @efforts.get_or_insert(number, 0s)
  if took > effort { @total_effort += took - replace(edit effort, took) }
}

// Notes that a purchase was answered, along with its resends.
pub fn Backlog.clear(edit self, number: Int, resends: Int) {
  @answers_owed -= 1 + resends
  @total_effort -= @efforts.swap_remove(number) else 0s
}

pub fn Backlog.time_needed(self) -> Duration {
  time_to_answer * @answers_owed + @total_effort * safety_factor
}
