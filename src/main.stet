// The command line, the files and the exit codes.
import cli
import io
import printf
import scan
import streams
import ./condition { Measurement }
import ./peers
import ./readings { BadReadings, Readings }
import ./report
import ./rules { Rules }

// Checks alarm rules for solar inverters, and runs them over readings.
type Command =
  | check(rules: cli.File)                                      // check a rule file
  | run(rules: cli.File, readings: cli.FileOrDash, RunOptions)  // report the alarms in a CSV file

data RunOptions {
  max_gap: MaxGap?,  // how far apart readings may be, in place of the rule file's `max gap`
}

type MaxGap = Duration where it > 0s, "has to be more than 0s"

Command is cli.Cli
RunOptions is cli.Cli

table Cause    | exit_code: u8 {
  bad_rules    | 1
  unreadable   | 2
  bad_readings | 3
}

data Failure { cause: Cause, message: Text }

fn unreadable(error: io.Error) -> Failure {
  Failure { cause: :unreadable, message: "alarms: {error}" }
}

fn bad_readings(file: cli.FileOrDash, bad: BadReadings) -> Failure {
  Failure {
    cause: :bad_readings,
    message: "{file.text()}:{bad.line}: {printf.replace_control_chars(bad.message)}",
  }
}

fn load_rules(file: cli.File) -> Rules {
  text = io.read_text(file.path()) catch e { fail unreadable(e) }

  // Some editors start a file with a byte-order mark, and some end its lines with just a CR.
  source = text.trim_prefix("\u{feff}").replace("\r\n", "\n").replace("\r", "\n")
  rules.load(source) catch rejected {
    lines = scan.LineIndex.new(source)
    messages = rejected.problems.map(problem => {
      position = lines.position(problem.offset)
      "{file.text()}:{position.line}:{position.column}: {problem.message}"
    })

    fail Failure { cause: :bad_rules, message: messages.join("\n") }
  }
}

fn load_readings(file: cli.FileOrDash, measurements: [Measurement]) -> Readings {
  var collector = readings.Collector(measurements)
  {
    var input = io.reader_or_stdin(file.path())
    var lines = streams.LineReader.new_fail_fast(readings.max_line_bytes)
    while lines.next(() => input.next()) {
      // The CSV reader drops one byte-order mark, but a file that was saved twice can have two.
      var line = lines.line()
      if lines.number == 1 { line = line.strip_prefix("\u{feff}") else line }
      collector.add_line(line, has_ending: lines.line_with_ending().ends_with("\n"))
    }

    collector.finish()
  } catch e {
    fail match e {
      io.Error(error) => unreadable(error)
      streams.LineTooLong(long) => bad_readings(file, readings.too_long(long.number))
      BadReadings(bad) => bad_readings(file, bad)
    }
  }
}

fn check(file: cli.File) {
  count = load_rules(file).alarms.size
  Console.print("{count.with_noun("alarm", "alarms")}, and no problems.")
}

fn run(rules_file: cli.File, readings_file: cli.FileOrDash, options: RunOptions) {
  // No reading is looked at unless the rules were accepted.
  claim before load_readings(_, _) { rules.load returned _ }

  // What's printed is the report on those rules and readings, with the peers' medians filled in,
  // and with the limit that the user chose.
  claim before load_readings(_, wanted) {
    last rules.load returned accepted and wanted == accepted.measurements
  }

  claim before report.write(used, input, max_gap) {
    last rules.load returned accepted
      and used == accepted
      and last load_readings returned loaded
      and peers.are_filled_in(input.inverters, loaded.inverters, accepted, max_gap)
      and input.unended_row == loaded.unended_row
      and max_gap == (options.max_gap else accepted.max_gap)
  }

  claim before Console.print(text) { last report.write returned written and text == written }
  claim if succeeds { Console.print.calls.size == 1 }

  checked = load_rules(rules_file)
  max_gap = options.max_gap else checked.max_gap
  var input = load_readings(readings_file, checked.measurements)
  peers.fill_in_medians(edit input.inverters, checked, max_gap)
  Console.print(report.write(checked, input, max_gap))
}

fn main() -> u8 {
  command = cli.read<Command>("alarms") catch e { return cli.report(e) }
  match command {
    :check(file) => check(file)
    :run(rules_file, readings_file, options) => run(rules_file, readings_file, options)
  } catch failure {
    io.print_error(failure.message)
    return failure.cause.exit_code
  }

  0
}
