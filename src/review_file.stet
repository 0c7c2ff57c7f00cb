// Gets the review list to the analyst.
import cli
import cores
import io
import system
import tasks
import ./desk { Desk }
import ./setup { BadSetup }
import ./state_folder

const save_interval = 1s

// Refuses a file that the run is using for something else.
pub fn check_path(path: Path, inputs: [cli.File]) {
  {
    if inputs.any(input => io.is_same_file(input.path(), path)) {
      fail BadSetup { message: "--review names one of the inputs" }
    }

    if is_standard_stream(path) {
      fail BadSetup { message: "--review names the file of a standard stream" }
    }
  } catch io.Error(e) {
    fail BadSetup { message: "{e.unquoted()}" }
  }
}

// Saving replaces a file, so what was in it would be lost, along with all that's written to it
// later.
fn is_standard_stream(path: Path) -> Bool {
  streams: List<Path> = ["/dev/stdin", "/dev/stdout", "/dev/stderr"]
  io.stat(path)?.kind is some(:file) and streams.any(stream => io.is_same_file(stream, path))
}

// Saves the list as a run starts, so that a bad path is found before any purchase is screened.
pub fn save_first(path: Path) {
  io.save(path, Desk.review_page()) catch e { fail BadSetup { message: "{e.unquoted()}" } }
}

// Saves the list whenever it has changed, until this task is canceled. A slow or full disk holds up
// no purchase.
pub fn keep_current(path: Path, state: Path?) {
  var saved = Desk.review_page(), is_failing = false, knows_clearings = true
  while tasks.sleep(save_interval) is :woke {
    knows_clearings = take_in_clearings(state, should_report: knows_clearings)
    page = Desk.review_page()
    if page == saved { continue }

    // A save that was abandoned at the end of the run would leave its temporary file behind.
    as_cleanup(() => cores.without_blocking(() => io.save(path, page, durable: false))) catch e {
      if not is_failing and not tasks.is_canceled() {
        Log.line("screen: can't save the review list, and will keep trying: {e}")
      }

      is_failing = true
      continue
    }

    (saved, is_failing) = (page, false)
  }
}

// Returns false if the list may still have cards that have been cleared.
pub fn take_in_clearings(state: Path?, should_report: Bool = true) -> Bool {
  folder = state else return true
  state_folder.catch_up(folder) catch e {
    if should_report {
      Log.line("screen: can't read the clearings: {system.unquoted_line(e.reason)}")
    }

    return false
  }

  true
}

// Saves the final list, or else prints it. Returns false if it should have been saved and wasn't.
pub fn hand_over(path: Path?) -> Bool {
  page = Desk.review_page()
  file = path else {
    io.print_error(page.trim_end())
    return true
  }

  io.save(file, page) catch e {
    Log.line("screen: can't save the review list: {e}")
    io.print_error(page.trim_end())
    return false
  }

  true
}
