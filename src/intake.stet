// Reads standard input no faster than it can be answered. A line's deadline runs from when it's
// read, so a piece that takes too long to judge would make its last lines late.
import io
import system
import ./backlog
import ./policy { Policy }

// About the size of the shortest purchase.
const line_bytes = 100

pub type Intake {
  deadline: Duration,
  largest: Int,                              // the most bytes to read at once, going by guesses
  pub readonly next_size: Int = line_bytes,  // and going by how long the last piece took
}

// `slowest_line` allows for what's remembered, which the rules say nothing of.
pub fn Intake.new(policy: Policy, slowest_line: Duration = 0s) -> Intake {
  time_per_line = max(backlog.time_per_line(policy), slowest_line)
  Intake { deadline: policy.deadline, largest: scaled(line_bytes, policy.deadline, time_per_line) }
}

// Notes how long it took to hand in a piece. The next one gets an eighth of the deadline, so
// that deciding its purchases fits in the half that can be kept for that.
pub fn Intake.note_pace(edit self, bytes: Int, took: Duration) {
  @next_size = min(scaled(bytes, @deadline / 8, took), @largest)
}

// Returns how many bytes fit in `time`, if `bytes` of them take `took`, and at least a line's
// worth.
fn scaled(bytes: Int, time: Duration, took: Duration) -> Int {
  // There's no limit if they take no time, or if more would fit than can be counted.
  max(bytes.mul_div(time.micros(), took.micros(), :floor) else Int.max_value(), line_bytes)
}

// Returns the next piece, or none at the end of the input.
pub fn Intake.read(self) -> List<u8>? {
  reason: system.FsError = match Stdin.read(@next_size) {
    :ok(piece) => return piece
    :closed => return none
    :failed(cause) => cause
    :canceled => :canceled
    :timed_out => :busy
    :malformed => :other
  }

  fail io.Error { path: "standard input", reason }
}
