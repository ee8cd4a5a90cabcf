// The command line, the files and the exit codes.
import cli
import io
import scan
import ./rules { Rules }

// Checks alarm rules for solar inverters.
type Command =
  | check(rules: cli.File)  // check a rule file

Command is cli.Cli

table Cause  | exit_code: u8 {
  bad_rules  | 1
  unreadable | 2
}

data Failure { cause: Cause, message: Text }

fn load_rules(file: cli.File) -> Rules {
  text = io.read_text(file.path()) catch e {
    fail Failure { cause: :unreadable, message: "alarms: {e}" }
  }

  source = text.trim_prefix("\u{feff}")  // Some editors start a file with a byte-order mark.
  rules.load(source) catch rejected {
    lines = scan.LineIndex.new(source)
    messages = rejected.problems.map(problem => {
      position = lines.position(problem.offset)
      "{file.text()}:{position.line}:{position.column}: {problem.message}"
    })

    fail Failure { cause: :bad_rules, message: messages.join("\n") }
  }
}

fn check(file: cli.File) {
  count = load_rules(file).alarms.size
  Console.print("{count.with_noun("alarm", "alarms")}, and no problems.")
}

fn main() -> u8 {
  command = cli.read<Command>("alarms") catch e { return cli.report(e) }
  match command {
    :check(file) => check(file)
  } catch failure {
    io.print_error(failure.message)
    return failure.cause.exit_code
  }

  0
}
