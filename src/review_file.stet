// Gets the review list to the analyst.
import cores
import io
import tasks
import ./desk { Desk }

const save_interval = 1s

// Saves the list whenever it has changed, until this task is canceled. A slow or full disk holds up
// no purchase.
pub fn keep_current(path: Path) {
  var saved = Desk.review_page(), is_failing = false
  while tasks.sleep(save_interval) is :woke {
    page = Desk.review_page()
    if page == saved { continue }

    // A save that was abandoned at the end of the run would leave its temporary file behind.
    as_cleanup(() => cores.without_blocking(() => io.save(path, page, durable: false))) catch e {
      if not is_failing and not tasks.is_canceled() {
        Log.line("screen: can't save the review list, and will keep trying: {e}")
      }

      is_failing = true
      continue
    }

    (saved, is_failing) = (page, false)
  }
}

// Saves the final list, or else prints it. Returns false if it should have been saved and wasn't.
pub fn hand_over(path: Path?) -> Bool {
  page = Desk.review_page()
  file = path else {
    io.print_error(page.trim_end())
    return true
  }

  io.save(file, page) catch e {
    Log.line("screen: can't save the review list: {e}")
    io.print_error(page.trim_end())
    return false
  }

  true
}
