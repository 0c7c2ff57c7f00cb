// The command line. README.md shows how to use it.
import cli
import io
import json
import sockets
import system
import tasks
import unix
import server/wal
import ./desk { Desk }
import ./lookups { Directory, Lookups }
import ./made_up
import ./measures
import ./outlet
import ./policy { Policy }
import ./review
import ./review_file
import ./screener { Answer }
import ./state_folder { SaveFailed }
import ./worker

// Screens card purchases against an analyst's rules.
type Command =
  | run(rules: cli.File, RunOptions)  // screen the purchases on standard input
  | list(ListOptions)                 // print the review list that a state folder remembers
  | clear(card: Text, ClearOptions)   // take a card off that list, until its next flagged purchase
  | check(rules: cli.File)            // look for mistakes in a rule file
  | make_up(MakeUpOptions)            // print made-up purchases, in bursts

type Positive = Int where it >= 1

data RunOptions {
  facts: cli.File,            // what the lookups find, and how long they take
  review: cli.File?,          // keep the review list here, and don't print it at the end
  state: cli.File?,           // remember every purchase in this folder, from one run to the next
  top: review.Capacity = 10,  // list at most N cards for review
  lookups: Positive = 256,    // run at most N lookups at once
}

data ListOptions {
  state: cli.File,            // the folder that runs were given
  top: review.Capacity = 10,  // list at most N cards
}

data ClearOptions {
  state: cli.File,  // the folder that runs were given
}

type Pause = Duration where it >= 0s, "can't be negative"

data MakeUpOptions {
  count: Positive = 1000,  // print N purchases
  burst: Positive = 50,    // print N at once
  pause: Pause = 100ms,    // wait this long between bursts
  seed: Int = 1,           // the same seed gives the same purchases
}

Command is cli.Cli
ListOptions is cli.Cli { state as "--state DIR" }
ClearOptions is cli.Cli { state as "--state DIR" }
MakeUpOptions is cli.Cli

RunOptions is cli.Cli {
  facts as "--facts FILE", review as "--review FILE", state as "--state DIR"
}

// The command couldn't start, because of a file that it was given.
data BadSetup { message: Text }

fn read_text(file: cli.File) -> Text {
  io.read_text(file.path()) catch e { fail BadSetup { message: "{e.unquoted()}" } }
}

fn read_policy(file: cli.File) -> Policy {
  text = read_text(file)
  policy.parse(text) catch e {
    fail BadSetup { message: "{file}:{e.line}:{e.column}: {e.message}" }
  }
}

fn read_directory(file: cli.File) -> Directory {
  text = read_text(file)
  Directory.parse(text) catch e { fail BadSetup { message: "{file}: {e}" } }
}

// A run that was stopped by a signal ends with that signal.
data Ending { exit_code: u8, signal: unix.SignalKind? }

fn run(rules_file: cli.File, options: RunOptions) -> u8 {
  rules = read_policy(rules_file)
  is_clearable = options.state is not none
  with Lookups = read_directory(options.facts),
      Desk = desk.State.new(rules, options.top, is_clearable) {
    if options.review is some(file) { check_review_path(file.path(), [rules_file, options.facts]) }

    ending = if options.state is some(folder) {
      run_remembering(rules, options, folder)
    } else {
      run_to_end(rules, options, save: _ => {}, time_disk: () => {})
    }

    if ending.signal is some(signal) { Signals.exit_with_signal(signal) }
    ending.exit_code
  }
}

fn run_remembering(rules: Policy, options: RunOptions, folder: cli.File) -> Ending {
  var log = state_folder.open(folder.path(), options.review?.path()) catch e {
    fail BadSetup { message: "{folder}: {e.reason}" }
  }

  with wal.Wal = edit log {
    tasks.cancel_when(() => {
      state_folder.time_disk() catch e {
        return Ending { exit_code: report(3, e.message()), signal: none }
      }

      run_to_end(rules, options, state_folder.save, state_folder.time_disk)
    }, state_folder.keep_syncing)
  }
}

fn run_to_end(
  rules: Policy,
  options: RunOptions,
  save: concurrent fn([Answer]) fails SaveFailed,
  time_disk: concurrent fn() fails SaveFailed,
) -> Ending {
  // The list is saved now, so that a bad path is found before any purchase is screened.
  (review_path, state_path) = (options.review?.path(), options.state?.path())
  if review_path is some(path) {
    io.save(path, Desk.review_page()) catch e { fail BadSetup { message: "{e.unquoted()}" } }
  }

  (signal, is_whole) = tasks.race(stop_at_signal, () => {
    _ = tasks.sleep(0s)  // Nothing may be read until signals are being caught.
    screen(rules, options.lookups, review_path, state_path, save, time_disk)
  })

  knows_clearings = review_file.take_in_clearings(state_path)
  is_saved = review_file.hand_over(review_path)
  summary = Desk.summary()
  Log.line("screen: {system.unquoted_line(summary.line())}")

  exit_code: u8 = if not is_whole or not knows_clearings or not is_saved {
    3
  } else if summary.refusals > 0 {
    1
  } else {
    0
  }

  Ending { exit_code, signal }
}

// Stops the worker at a signal, and returns that once this task is canceled. A second Ctrl-C ends
// the program. The worker doesn't run inside `until_signal`, where each read after a signal takes a
// millisecond.
fn stop_at_signal() -> unix.SignalKind? {
  (_, signal) = sockets.until_signal([:int, :term, :hup], forever, () => tasks.sleep(forever))
  if signal is not none {
    Desk.stop()
    _ = sockets.ignore_signals([:term, :hup], () => tasks.sleep(forever))
  }

  signal
}

fn check_review_path(path: Path, inputs: [cli.File]) {
  {
    if inputs.any(input => io.is_same_file(input.path(), path)) {
      fail BadSetup { message: "--review names one of the inputs" }
    }

    if is_standard_stream(path) {
      fail BadSetup { message: "--review names the file of a standard stream" }
    }
  } catch io.Error(e) {
    fail BadSetup { message: "{e.unquoted()}" }
  }
}

// Saving replaces a file, so what was in it would be lost, along with all that's written to it
// later.
fn is_standard_stream(path: Path) -> Bool {
  streams: List<Path> = ["/dev/stdin", "/dev/stdout", "/dev/stderr"]
  io.stat(path)?.kind is some(:file) and streams.any(stream => io.is_same_file(stream, path))
}

// Returns false if the input, the output or the saving broke.
fn screen(
  rules: Policy,
  max_lookups: Int,
  review_path: Path?,
  state_path: Path?,
  save: concurrent fn([Answer]) fails SaveFailed,
  time_disk: concurrent fn() fails SaveFailed,
) -> Bool {
  worker.run(rules, max_lookups, save, time_disk, alongside: () => {
    if review_path is some(path) { review_file.keep_current(path, state_path) }
  }) catch e {
    match e {
      worker.InputLost(lost) => Log.line("screen: can't read the purchases: {lost.cause}")
      worker.OutputLost(lost) => Log.line("screen: can't send the answers: {lost.cause}")

      // A log line would be dropped if standard error had the same reader.
      worker.ReaderStalled(_) => io.print_error(
        "screen: answers were lost, since nobody read them for {outlet.patience} of the stop"
      )
      SaveFailed(failed) => Log.line("screen: {system.unquoted_line(failed.message())}")
    }

    return false
  }

  true
}

fn list(options: ListOptions) -> u8 {
  shortlist = state_folder.read_list(options.state.path(), options.top) catch e {
    return report(2, "{options.state}: {e.reason}")
  }

  io.write_stdout(shortlist.page()) catch e { return report(3, "can't print the list: {e}") }
  0
}

fn clear(card: Str, options: ClearOptions) -> u8 {
  claim if result == 0 { state_folder.clear returned true }

  is_cleared = state_folder.clear(options.state.path(), card) catch e {
    return match e {
      state_folder.Unusable(cause) => report(2, "{options.state}: {cause.reason}")
      state_folder.ClearingFailed(cause) => report(3, "can't save the clearing: {cause.reason}")
    }
  }

  line = if is_cleared { "Cleared." } else { "Nothing to clear." }
  io.write_stdout("{line}\n") catch e { return report(3, "can't print \"{line}\": {e}") }
  if is_cleared { 0 } else { 1 }
}

fn check(file: cli.File) -> u8 {
  Policy { deadline, fallback, rules, .. } = read_policy(file)
  time = measures.duration_text(deadline)
  Console.print(
    "{rules.size.with_noun("rule", "rules")}, deadline {time}, fallback {fallback.name}"
  )
  0
}

fn make_up(options: MakeUpOptions) -> u8 {
  var stream = made_up.Stream.new(options.seed)
  for index in 0..options.count {
    // Printed lines are held until a wait, so each burst leaves together.
    if index > 0 and index % options.burst == 0 { _ = tasks.sleep(options.pause) }
    Console.print(json.encode(stream.next_purchase()))
  }

  0
}

fn report(exit_code: u8, message: Str) -> u8 {
  io.report(exit_code, "screen: {system.unquoted_line(message)}")
}

fn main() -> u8 {
  command = cli.read<Command>("screen") catch e { return cli.report(e) }
  match command {
    :run(rules, options) => run(rules, options) catch e { report(2, e.message) }
    :list(options) => list(options)
    :clear(card, options) => clear(card, options)
    :make_up(options) => make_up(options)
    :check(rules) => check(rules) catch e { report(2, e.message) }
  }
}
