// The command line. README.md shows how to use it, and session.stet has the life of a run.
import cli
import io
import json
import system
import tasks
import ./made_up
import ./measures
import ./policy { Policy }
import ./review
import ./session { Settings }
import ./setup
import ./state_folder

// Screens card purchases against an analyst's rules.
type Command =
  | run(rules: cli.File, RunOptions)  // screen the purchases on standard input
  | list(ListOptions)                 // print the review list that a state folder remembers
  | clear(card: Text, ClearOptions)   // take a card off the review list, until it's flagged again
  | check(rules: cli.File)            // look for mistakes in a rule file
  | make_up(MakeUpOptions)            // print made-up purchases, in bursts

type Positive = Int where it >= 1

data RunOptions {
  facts: cli.File,            // what the lookups find, and how long they take
  review: cli.File?,          // keep the review list here, and don't print it at the end
  state: cli.File?,           // remember every purchase in this folder, from one run to the next
  top: review.Capacity = 10,  // list at most N cards for review
  lookups: Positive = 256,    // run at most N lookups at once
}

data ListOptions {
  state: cli.File,            // the folder that runs were given
  top: review.Capacity = 10,  // list at most N cards
}

data ClearOptions {
  state: cli.File,  // the folder that runs were given
}

type Pause = Duration where it >= 0s, "can't be negative"

data MakeUpOptions {
  count: Positive = 1000,  // print N purchases
  burst: Positive = 50,    // print N at once
  pause: Pause = 100ms,    // wait this long between bursts
  seed: Int = 1,           // the same seed gives the same purchases
}

Command is cli.Cli
ListOptions is cli.Cli { state as "--state DIR" }
ClearOptions is cli.Cli { state as "--state DIR" }
MakeUpOptions is cli.Cli

RunOptions is cli.Cli {
  facts as "--facts FILE", review as "--review FILE", state as "--state DIR"
}

fn run(rules: cli.File, options: RunOptions) -> u8 {
  // Taking the paths here lets the compiler see that only these two options name what's edited.
  settings = Settings {
    review: options.review?.path(),
    state: options.state?.path(),
    top: options.top,
    max_lookups: options.lookups,
  }

  session.run(rules, options.facts, settings) catch e {
    match e {
      setup.BadSetup(cause) => report(2, cause.message)
      state_folder.Unusable(cause) => {
        folder = options.state else panic("only a run with --state has a folder")
        report(2, "{folder}: {cause.reason}")
      }
    }
  }
}

fn list(options: ListOptions) -> u8 {
  shortlist = state_folder.read_list(options.state.path(), options.top) catch e {
    return report(2, "{options.state}: {e.reason}")
  }

  io.write_stdout(shortlist.page()) catch e { return report(3, "can't print the list: {e}") }
  0
}

fn clear(card: Str, options: ClearOptions) -> u8 {
  claim if result == 0 { state_folder.clear returned true }

  is_cleared = state_folder.clear(options.state.path(), card) catch e {
    return match e {
      state_folder.Unusable(cause) => report(2, "{options.state}: {cause.reason}")
      state_folder.ClearingFailed(cause) => report(3, "can't save the clearing: {cause.reason}")
    }
  }

  line = if is_cleared { "Cleared." } else { "Nothing to clear." }
  io.write_stdout("{line}\n") catch e { return report(3, "can't print \"{line}\": {e}") }
  if is_cleared { 0 } else { 1 }
}

fn check(file: cli.File) -> u8 {
  Policy { deadline, fallback, rules, .. } = setup.read_policy(file)
  time = measures.duration_text(deadline)
  Console.print(
    "{rules.size.with_noun("rule", "rules")}, deadline {time}, fallback {fallback.name}"
  )
  0
}

fn make_up(options: MakeUpOptions) -> u8 {
  var stream = made_up.Stream.new(options.seed)
  for index in 0..options.count {
    // Printed lines are held until a wait, so each burst leaves together.
    if index > 0 and index % options.burst == 0 { _ = tasks.sleep(options.pause) }
    Console.print(json.encode(stream.next_purchase()))
  }

  0
}

fn report(exit_code: u8, message: Str) -> u8 {
  io.report(exit_code, "screen: {system.unquoted_line(message)}")
}

fn main() -> u8 {
  command = cli.read<Command>("screen") catch e { return cli.report(e) }
  match command {
    :run(rules, options) => run(rules, options)
    :list(options) => list(options)
    :clear(card, options) => clear(card, options)
    :make_up(options) => make_up(options)
    :check(rules) => check(rules) catch e { report(2, e.message) }
  }
}
