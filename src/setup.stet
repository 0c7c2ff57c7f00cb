// Reads the rule file and the facts file that a command is given.
import cli
import io
import ./lookups { Directory }
import ./policy { Policy }

// The command couldn't start, because of a file that it was given.
pub data BadSetup { message: Text }

pub fn read_policy(file: cli.File) -> Policy {
  text = read_text(file)
  policy.parse(text) catch e {
    fail BadSetup { message: "{file}:{e.line}:{e.column}: {e.message}" }
  }
}

pub fn read_directory(file: cli.File) -> Directory {
  text = read_text(file)
  Directory.parse(text) catch e { fail BadSetup { message: "{file}: {e}" } }
}

fn read_text(file: cli.File) -> Text {
  io.read_text(file.path()) catch e { fail BadSetup { message: "{e.unquoted()}" } }
}
