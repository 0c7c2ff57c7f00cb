// The command line. README.md shows how to use it.
import cli
import io
import system
import ./measures
import ./policy { Policy }

// Screens card purchases against an analyst's rules.
type Command =
  | check(rules: cli.File)  // look for mistakes in a rule file

Command is cli.Cli

// The command couldn't start, because of a file that it was given.
data BadSetup { message: Text }

fn read_policy(file: cli.File) -> Policy {
  text = io.read_text(file.path()) catch e { fail BadSetup { message: "{e.unquoted()}" } }
  policy.parse(text) catch e {
    fail BadSetup { message: "{file}:{e.line}:{e.column}: {e.message}" }
  }
}

fn check(file: cli.File) -> u8 {
  Policy { deadline, fallback, rules, .. } = read_policy(file)
  time = measures.duration_text(deadline)
  Console.print(
    "{rules.size.with_noun("rule", "rules")}, deadline {time}, fallback {fallback.name}"
  )
  0
}

fn report(exit_code: u8, message: Str) -> u8 {
  io.report(exit_code, "screen: {system.unquoted_line(message)}")
}

fn main() -> u8 {
  command = cli.read<Command>("screen") catch e { return cli.report(e) }
  match command {
    :check(rules) => check(rules) catch e { report(2, e.message) }
  }
}
