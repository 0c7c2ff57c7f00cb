// The life of one run: setting it up, screening until the input ends or a signal comes, and
// reporting the results.
//
// `run` gives the worker its two ports. Its tasks (worker.stet) meet at the Desk (desk.stet), where
// the screener (screener.stet) works out which facts are needed and puts them in line
// (requests.stet). The worker takes each from there, and asks Lookups (lookups.stet) for it.
import cli
import io
import system
import tasks
import unix
import server/wal
import ./desk { Desk }
import ./lookups { Lookups }
import ./outlet
import ./policy { Policy }
import ./review
import ./review_file
import ./screener { Answer }
import ./setup
import ./state_folder { SaveFailed }
import ./stopping
import ./worker

pub data Settings { review: Path?, state: Path?, top: review.Capacity, max_lookups: Int }

// A run that was stopped by a signal ends with that signal.
data Ending { exit_code: u8, signal: unix.SignalKind? }

// Returns the exit code, or fails if the run couldn't start.
pub fn run(rules_file: cli.File, facts_file: cli.File, settings: Settings) -> u8 {
  rules = setup.read_policy(rules_file)
  with Lookups = setup.read_directory(facts_file),
      Desk = desk.State.new(rules, settings.top, is_clearable: settings.state is not none) {
    if settings.review is some(path) { review_file.check_path(path, [rules_file, facts_file]) }

    ending = if settings.state is some(folder) {
      open_folder_and_screen(folder, rules, settings)
    } else {
      screen(rules, settings, save: _ => {}, time_disk: () => {})
    }

    if ending.signal is some(signal) { Signals.exit_with_signal(signal) }
    ending.exit_code
  }
}

fn open_folder_and_screen(folder: Path, rules: Policy, settings: Settings) -> Ending {
  var log = state_folder.open(folder, settings.review)
  with wal.Wal = edit log {
    tasks.cancel_when(() => {
      state_folder.time_disk() catch e {
        exit_code = io.report(3, "screen: {system.unquoted_line(e.message())}")
        return Ending { exit_code, signal: none }
      }

      screen(rules, settings, state_folder.save, state_folder.time_disk)
    }, state_folder.keep_syncing)
  }
}

// Runs the worker to its end, and reports the results.
fn screen(
  rules: Policy,
  settings: Settings,
  save: concurrent fn([Answer]) fails SaveFailed,
  time_disk: concurrent fn() fails SaveFailed,
) -> Ending {
  if settings.review is some(path) { review_file.save_first(path) }

  (signal, is_whole) = tasks.race(stopping.stop_at_signal, () => {
    _ = tasks.sleep(0s)  // Nothing may be read until signals are being caught.
    ends_well(() => worker.run(rules, settings.max_lookups, save, time_disk, alongside: () => {
      if settings.review is some(path) { review_file.keep_current(path, settings.state) }
    }))
  })

  Ending { exit_code: report_results(settings, is_whole), signal }
}

// Says why and returns false if the input, the output or the saving broke.
fn ends_well(
  work: fn() fails worker.InputLost | worker.OutputLost | worker.ReaderStalled | SaveFailed,
) -> Bool {
  work() catch e {
    match e {
      worker.InputLost(lost) => Log.line("screen: can't read the purchases: {lost.cause}")
      worker.OutputLost(lost) => Log.line("screen: can't send the answers: {lost.cause}")

      // A log line would be dropped if standard error had the same reader.
      worker.ReaderStalled(_) => io.print_error(
        "screen: answers were lost, since nobody read them for {outlet.patience} of the stop"
      )
      SaveFailed(failed) => Log.line("screen: {system.unquoted_line(failed.message())}")
    }

    return false
  }

  true
}

// Gives the final review list and the summary, and returns the exit code.
fn report_results(settings: Settings, is_whole: Bool) -> u8 {
  knows_clearings = review_file.take_in_clearings(settings.state)
  is_saved = review_file.hand_over(settings.review)
  summary = Desk.summary()
  Log.line("screen: {system.unquoted_line(summary.line())}")

  if not is_whole or not knows_clearings or not is_saved { return 3 }
  if summary.refusals > 0 { 1 } else { 0 }
}
