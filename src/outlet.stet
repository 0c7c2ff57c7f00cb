// Writes standard output as slowly as it's read. Only a run that's stopping ever gives up on that.
import io
import system
import tasks
import ./desk { Desk, stopped }

pub const patience = 5s

// A pipe takes this much whole or not at all, so giving up leaves no shorter line cut off.
const piece_bytes = 4096

// A socket can have room again long before it says so.
const retry_interval = 250ms

// Other tasks run between pieces. A file has no reader to wait for, so it's written in one go,
// which keeps the input from being read faster than a slow disk takes the answers.
pub type Outlet { is_file: Bool }

pub fn Outlet.new() -> Outlet {
  // Pieces will do for an output that can't be looked at.
  Outlet { is_file: (io.stat("/dev/stdout") catch _ { none })?.kind is some(:file) }
}

// Returns how many bytes were written. That's all of them, unless the reader has taken nothing for
// too long of a stop.
pub fn Outlet.write(self, lines: [u8]) -> Size {
  var written: Size = 0, idle_since = Clock.monotonic()
  while written < lines.size {
    piece = if @is_file { lines[written..] } else { first_piece(lines[written..]) }
    is_stopping = Desk.is_stopping()
    taken = if is_stopping {
      tasks.limit_waits(retry_interval, () => write_some(piece))
    } else {
      tasks.cancel_on_wake(stopped, () => write_some(piece))
    }

    written += taken
    if taken > 0 or not is_stopping {
      idle_since = Clock.monotonic()
    } else if Clock.monotonic() - idle_since >= patience {
      break
    }
  }

  written
}

// Returns the whole lines that fit in a piece, or else the first line.
fn first_piece(lines: [u8]) -> [u8] {
  end = lines.first_items(piece_bytes).find_last('\n') else lines.find_or_end('\n')
  lines.first_items(end + 1)
}

// Returns how many bytes were written before this task was canceled.
fn write_some(piece: [u8]) -> Size {
  reason: system.FsError = match Stdout.write_unbuffered(piece, 0) {
    :done => return piece.size
    :torn(count) => return count
    :canceled | :timed_out => return 0
    :failed(cause) => cause
    :malformed => :other
  }

  fail io.Error { path: "standard output", reason }
}
