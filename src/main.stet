// The command line. README.md shows how to use it.
import cli
import io
import sockets
import system
import ./lookups { Directory, Lookups }
import ./measures
import ./policy { Policy }
import ./worker

// Screens card purchases against an analyst's rules.
type Command =
  | run(rules: cli.File, RunOptions)  // screen the purchases on standard input
  | check(rules: cli.File)            // look for mistakes in a rule file

type Positive = Int where it >= 1

data RunOptions {
  facts: cli.File,          // what the lookups find, and how long they take
  lookups: Positive = 256,  // run at most N lookups at once
}

Command is cli.Cli
RunOptions is cli.Cli { facts as "--facts FILE" }

// The command couldn't start, because of a file that it was given.
data BadSetup { message: Text }

fn read_text(file: cli.File) -> Text {
  io.read_text(file.path()) catch e { fail BadSetup { message: "{e.unquoted()}" } }
}

fn read_policy(file: cli.File) -> Policy {
  text = read_text(file)
  policy.parse(text) catch e {
    fail BadSetup { message: "{file}:{e.line}:{e.column}: {e.message}" }
  }
}

fn read_directory(file: cli.File) -> Directory {
  text = read_text(file)
  Directory.parse(text) catch e { fail BadSetup { message: "{file}: {e}" } }
}

fn run(rules: cli.File, options: RunOptions) -> u8 {
  policy_in_force = read_policy(rules)
  with Lookups = read_directory(options.facts) {
    // A signal ends the input, and the purchases in progress are still answered.
    grace = policy_in_force.deadline + 5s
    (exit_code, received) =
      sockets.until_signal([:int, :term, :hup], grace, () => screen(policy_in_force, options))
    if received is some(signal) { Signals.exit_with_signal(signal) }
    exit_code
  }
}

fn screen(rules: Policy, options: RunOptions) -> u8 {
  summary = worker.run(rules, options.lookups) catch e {
    return match e {
      worker.InputLost(lost) => report(3, "can't read the purchases: {lost.cause.unquoted()}")
      worker.OutputLost(lost) => report(3, "can't send the answers: {lost.cause.unquoted()}")
    }
  }

  report(if summary.refusals > 0 { 1 } else { 0 }, summary.line())
}

fn check(file: cli.File) -> u8 {
  Policy { deadline, fallback, rules, .. } = read_policy(file)
  time = measures.duration_text(deadline)
  Console.print(
    "{rules.size.with_noun("rule", "rules")}, deadline {time}, fallback {fallback.name}"
  )
  0
}

fn report(exit_code: u8, message: Str) -> u8 {
  io.report(exit_code, "screen: {system.unquoted_line(message)}")
}

fn main() -> u8 {
  command = cli.read<Command>("screen") catch e { return cli.report(e) }
  match command {
    :run(rules, options) => run(rules, options) catch e { report(2, e.message) }
    :check(rules) => check(rules) catch e { report(2, e.message) }
  }
}
