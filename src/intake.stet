// Reads standard input no faster than it can be answered. A line's deadline runs from when it's
// read, so a piece that takes too long to judge would make its last lines late.
import io
import system
import tasks
import ./backlog
import ./desk { Desk, changed }
import ./policy { Policy }

// About the size of the shortest purchase.
const line_bytes = 100

// Nothing else runs while a line is decoded, so a very long one would make other answers late.
pub const max_line_bytes = 65_536

const time_to_finish_line = 1s

// Enough to read a byte that has already come.
const time_for_byte = 5ms

// The run was stopped in the middle of a line, and the rest of it didn't come in time.
pub data LineCutOff {}

// A piece with no line to hand in, such as a blank one, says nothing of the pace.
data Piece { bytes: Int, arrived: MonotonicTime, has_handed_in: Bool = false }

pub type Intake {
  deadline: Duration,
  largest: Int,                              // the most bytes to read at once, going by guesses
  pub readonly next_size: Int = line_bytes,  // and going by how long the last piece took
  last_piece: Piece? = none,
  is_mid_line: Bool = false,
}

// `slowest_line` allows for what's remembered, which the rules say nothing of.
pub fn Intake.new(policy: Policy, slowest_line: Duration = 0s) -> Intake {
  time_per_line = max(backlog.time_per_line(policy), slowest_line)
  Intake { deadline: policy.deadline, largest: scaled(line_bytes, policy.deadline, time_per_line) }
}

// Notes how long it took to hand in a piece. The next one gets an eighth of the deadline, so
// that deciding its purchases fits in the half that can be kept for that.
fn Intake.note_pace(edit self, bytes: Int, took: Duration) {
  @next_size = min(scaled(bytes, @deadline / 8, took), @largest)
}

// Returns how many bytes fit in `time`, if `bytes` of them take `took`, and at least a line's
// worth.
fn scaled(bytes: Int, time: Duration, took: Duration) -> Int {
  // There's no limit if they take no time, or if more would fit than can be counted.
  max(bytes.mul_div(time.micros(), took.micros(), :floor) else Int.max_value(), line_bytes)
}

// Waits until the backlog leaves room, and returns the next piece, or none at the end of the input.
// If this task is canceled, it first finishes any line that it has begun, and then fails.
pub fn Intake.read(edit self) -> List<u8>? {
  if @last_piece.take() is some(last) and last.has_handed_in {
    @note_pace(last.bytes, took: Clock.monotonic() - last.arrived)
  }

  _ = changed.wait_until(forever, () => Desk.has_room())  // The read notices a cancel too.
  piece = read_up_to(@next_size) catch e {
    if e.reason is not :canceled or not @is_mid_line { fail e }
    tasks.uncanceled(forever, read_rest_of_line)
  }

  @last_piece = Piece { bytes: piece?.size else 0, arrived: Clock.monotonic() }
  if piece is some(bytes) { @is_mid_line = bytes.last() != '\n' }
  piece
}

// Notes that a line of the last piece is being handed in, and returns when that was read. Its
// deadline runs from then, and not from when its turn came.
pub fn Intake.note_line(edit self) -> MonotonicTime {
  edit piece = @last_piece else panic("a line comes from a piece")
  piece.has_handed_in = true
  piece.arrived
}

// It reads a byte at a time, since the next line is for whoever reads the input next. That's slow
// in a busy run, so when time is up it still takes what has come, if that could be a purchase.
fn read_rest_of_line() -> List<u8>? {
  end = Clock.monotonic() + time_to_finish_line
  var rest = List<u8>()
  while rest.last() != '\n' {
    least = if rest.size < max_line_bytes { time_for_byte } else { 0s }
    byte = tasks.limit_waits(max(end - Clock.monotonic(), least), () => read_up_to(1)) catch e {
      if e.reason is :busy | :canceled { fail LineCutOff {} }
      fail e
    }

    rest.append(byte else break)
  }

  if rest.is_empty() { none } else { rest }
}

fn read_up_to(max_bytes: Int) -> List<u8>? {
  reason: system.FsError = match Stdin.read(max_bytes) {
    :ok(piece) => return piece
    :closed => return none
    :failed(cause) => cause
    :canceled => :canceled
    :timed_out => :busy
    :malformed => :other
  }

  fail io.Error { path: "standard input", reason }
}
