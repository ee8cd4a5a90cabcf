// These tests run the real main on a simulated machine. This file has the helpers that they share,
// and the tests of the command line. The rest are in end_to_end/, with a file for each subject.
import server/scenarios { CommandResult, run_command, write_file }

pub const hot_rules: Str = """
  measurements temperature, voltage
  max gap 5m
  alarm hot
    when temperature > 80
    for 10m
    clear when temperature < 75
  """

// A is hot before and after a gap, and then hovers. B is only hot for 9m30s.
const hot_rows: List<Text> = [
  "00:00 A,81,", "00:00 B,90,", "05:00 A,82,", "05:00 B,90,", "09:30 B,90,", "30:00 A,83,",
  "35:00 A,81,", "36:00 A,79,", "37:00 A,81,", "38:00 A,75,", "39:00 A,74.9,",
]

pub const instant_rules: Str =
  "measurements t\nmax gap 5m\nalarm hot when t > 80 clear when t < 75\n"

// Returns readings of the measurements in `hot_rules`.
pub fn hot_readings(rows: [Text] = hot_rows) -> Text { readings_csv("temperature,voltage", rows) }

// Each row is the minutes and seconds past noon, a space, and then the other cells.
pub fn readings_csv(measurements: Str, rows: [Text]) -> Text {
  lines = rows.map(row => "2027-06-01T12:{row.replace(" ", "Z,")}\n")
  "time,inverter,{measurements}\n{lines.join("")}"
}

// Returns rows for `readings_csv`, which start at noon and are this many minutes apart.
pub fn spaced_rows(minutes: Int, inverter: Str, values: [Int]) -> List<Text> {
  List.filled_by(values.size, at => "{(at * minutes).zero_pad(2)}:00 {inverter},{values[at]}")
}

// Returns the time that's this many minutes past midnight.
pub fn clock_text(minutes: Int) -> Text {
  "2027-06-01T{(minutes / 60).zero_pad(2)}:{(minutes % 60).zero_pad(2)}:00Z"
}

// Runs a test's commands on a machine that has a file named rules.
pub fn with_rules(rules_text: Str, scene: fn()) {
  scenarios.run(main, autostart: false, files: [("rules", rules_text)], scene)
}

// Expects the same of these readings in a file, and on standard input.
pub fn expect_run(rules_text: Str, input: Str, expected: CommandResult, options: Str = "") {
  with_rules(rules_text, () => {
    write_file("readings.csv", input)
    expect run_command("run rules readings.csv {options}") == expected
    expect run_command("run rules - {options}", input: input)
      == CommandResult { ..expected, stderr: expected.stderr.replace("readings.csv", "-") }
  })
}

pub fn printed(text: Str) -> CommandResult { CommandResult { stdout: text } }

pub fn refusal(line: Int, message: Str) -> CommandResult {
  CommandResult { exit_code: 3, stderr: "readings.csv:{line}: {message}\n" }
}

pub fn expect_rejection(rules_text: Str, part_of_message: Str) {
  with_rules(rules_text, () => {
    ran = run_command("check rules")
    expect ran.exit_code == 1 and ran.stdout == "" and ran.stderr.contains(part_of_message)
  })
}

test "a missing file or a wrong command line exits with 2" with scenarios {
  with_rules(hot_rules, () => {
    expect run_command("check x")
      == CommandResult { exit_code: 2, stderr: "alarms: \"x\": no such file or folder\n" }
    expect run_command(each("", "check", "rules")).exit_code == 2
    expect run_command("--help").stdout.contains("usage")
  })
}

test "run reports when alarms fired and cleared, from a file or standard input" with scenarios {
  expected = CommandResult {
    stdout: """
      INVERTER  ALARM  FIRED                 CLEARED
      A         hot    2027-06-01T12:35:00Z  2027-06-01T12:39:00Z

      hot is pending on B, with 9m30s of 10m counted.
      B has no readings after 2027-06-01T12:09:30Z.
      11 readings from 2 inverters, with 1 gap of more than 5m.

      """,
  }

  with_rules(hot_rules, () => {
    write_file("readings", "\u{feff}{hot_readings().replace("\n", "\r\n")}")
    expect run_command("run rules readings") == expected
    expect run_command("run rules -", input: hot_readings(hot_rows.reversed())) == expected
  })
}

test "--max-gap replaces the rule file's limit" with scenarios {
  with_rules(hot_rules, () => {
    stdout = run_command("run rules - --max-gap 1h", input: hot_readings()).stdout
    expect stdout.contains("hot    2027-06-01T12:30:00Z")
      and stdout.ends_with("0 gaps of more than 1h.\n")
    expect run_command("run rules - --max-gap 0s").exit_code == 2
  })
}
