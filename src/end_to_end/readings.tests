// How a run reads its CSV file: bad rows, quotes, and a last row that may have been cut short.
import server/scenarios { CommandResult, run_command }
import ../main {
  clock_text, expect_run, hot_readings, hot_rules, instant_rules, printed, refusal, with_rules,
}

table Remark | cell: Str {
  empty      | ""
  word       | "x"
  commas     | `"a, b,"`
  quotes     | `"""a"" b"""`
}

type Blanks = Int where 0 <= it <= 2
type Column = Int where 0 <= it <= 3
type DrawnLine { blanks_before: Blanks, has_cr: Bool, remark: Remark }
type DrawnLog = List<DrawnLine> where 1 <= it.size <= 6

// Line 0 is the header. Each row fires or clears the alarm, so none can be lost unseen. A stray
// quote opens the cell in its column, and nothing on the line closes it.
fn DrawnLine.text(self, at: Int, stray_quote: Column? = none) -> Text {
  var cells: List<Text> = if at == 0 {
    ["time", "inverter", "t", @remark.cell]
  } else {
    [clock_text(at), "A", if at % 2 == 1 { "90" } else { "60" }, @remark.cell]
  }

  if stray_quote is some(column) {
    cells[3] = cells[3].replace(`"`, `""`)
    cells[column] = "\"{cells[column]}"
  }

  ending = if @has_cr { "\r\n" } else { "\n" }
  "{ending.repeat(@blanks_before)}{cells.join(",")}{ending}"
}

fn log_text(log: DrawnLog) -> Text { List.filled_by(log.size, at => log[at].text(at)).join("") }

test "a header alone is a run with no alarms, and needs no unused measurement" with scenarios {
  with_rules(hot_rules, () => {
    expect run_command("run rules -", input: "time,inverter,temperature").stdout
      == "No alarms fired.\n\n0 readings from 0 inverters, with 0 gaps of more than 5m.\n"
  })
}

test "nothing is reported from readings that have a mistake" with scenarios {
  with_rules(hot_rules, () => {
    expect run_command("run rules -", input: "time,inverter,voltage\n")
      == CommandResult { exit_code: 3, stderr: "-:1: no column is named `temperature`\n" }
    expect run_command("run rules -", input: "{hot_readings()}oops")
      == CommandResult { exit_code: 3, stderr: "-:13: expected 4 cells, but found 1\n" }
    expect run_command("run rules x")
      == CommandResult { exit_code: 2, stderr: "alarms: \"x\": no such file or folder\n" }
  })
}

test "rows with the same inverter and time are one reading, with exact values" with scenarios {
  rules_text = """
    measurements a, b
    max gap 5m
    alarm skew when a - b > 0.2
    """

  input = """
    time,inverter,a,b
    2027-06-01T12:00:00Z,A,230.3,
    2027-06-01T12:00:00Z,A,,230.1
    2027-06-01T12:05:00Z,A,230.31,230.1
    2027-06-01T12:05:00Z,A,230.310,
    2027-06-01T12:10:00Z,A,230.3,230.1

    """

  expected = """
    INVERTER  ALARM  FIRED                 CLEARED
    A         skew   2027-06-01T12:05:00Z  2027-06-01T12:10:00Z

    3 readings from 1 inverter, with 0 gaps of more than 5m.

    """

  expect_run(rules_text, input, printed(expected))
}

test "rows for the same instant can't disagree, even in different zones" with scenarios {
  input = """
    time,inverter,t
    2027-06-01T12:00:00Z,A,85
    2027-06-01T12:05:00Z,A,85
    2027-06-01 14:00:00+02:00,A,58

    """

  expect_run(
    "measurements t\nmax gap 5m\nalarm hot when t > 80\n",
    input,
    refusal(4, "t is 58, but an earlier row for the same inverter and time says 85"),
  )
}

test "a leap second is a bad row, and so is a time with no seconds" with scenarios {
  advice = "a time needs seconds from 00 to 59, as in 2027-06-01T12:00:00Z"
  leap = """
    time,inverter,t
    2016-12-31T23:59:59.9Z,A,90
    2016-12-31T23:59:60.9Z,A,90
    2017-01-01T00:00:00.8Z,A,60
    2017-01-01T00:00:01.8Z,A,60

    """

  (input, line, written) = each(
    (leap, 3, "2016-12-31T23:59:60.9Z"),
    ("time,inverter,t\n2027-06-01T12:00Z,A,90\n", 2, "2027-06-01T12:00Z"),
  )

  expect_run(instant_rules, input, refusal(line, "`{written}` can't be used: {advice}"))
}

test "two stray quotes don't hide the rows between them" with scenarios {
  input = """
    time,inverter,t,note
    2027-06-01T12:00:00Z,A,60,"
    2027-06-01T12:05:00Z,A,90,x
    2027-06-01T12:10:00Z,A,90,"

    """
  expect_run(instant_rules, input, refusal(2, "a quote isn't closed"))
}

test "a quote has to close on its own line, in a row or in the header" with scenarios {
  (input, line) = each(
    (
      "time,inverter,t,note\r\n2027-06-01T12:00:00Z,A,60,ok\r\n\r\n2027-06-01T12:05:00Z,A,90,\"fan is noisy\r\nsee the log\"\r\n",
      4,
    ),
    ("time,inverter,t,\"field\nnotes\"\n2027-06-01T12:00:00Z,A,90,x\n", 1),
  )
  expect_run(instant_rules, input, refusal(line, "a quote isn't closed"))
}

test "a quoted cell may hold commas and doubled quotes" with scenarios {
  lines = [
    "time,inverter,t,note",
    `2027-06-01T12:00:00Z,"A, east",90,"fan ""B"", noisy"`,
    `2027-06-01T12:05:00Z,"A, east","9",""""`,
  ]

  expected = """
    INVERTER  ALARM  FIRED                 CLEARED
    A, east   hot    2027-06-01T12:00:00Z  2027-06-01T12:05:00Z

    2 readings from 1 inverter, with 0 gaps of more than 5m.

    """

  expect_run(instant_rules, "{lines.join("\r\n")}\r\n", printed(expected))
}

test "each line under the header that isn't blank is a row of its own" (log: DrawnLog)
    with scenarios {
  with_rules(instant_rules, () => {
    stdout = run_command("run rules -", input: log_text(log)).stdout
    for at in 1..log.size { expect stdout.contains(clock_text(at)) }
    expect stdout.contains("\n{(log.size - 1).with_noun("reading", "readings")} from")
  })
}

test "the first line with an open quote stops the run, whatever comes after it" (
  log: DrawnLog,
  stray_quotes: [Column?; 6],
) with scenarios {
  var input = "", first_open: Int? = none
  for at, line in log {
    input.add(line.text(at, stray_quotes[at]))
    if first_open is none and stray_quotes[at] is not none { first_open = input.count("\n") }
  }

  if first_open is some(line) {
    expect_run(instant_rules, input, refusal(line, "a quote isn't closed"))
  }
}

test "a last row with no line ending is used, and the report says so" with scenarios {
  input = "time,inverter,t\n2027-06-01T12:00:00Z,A,90\n2027-06-01T12:05:00Z,A,9"
  expected = """
    INVERTER  ALARM  FIRED                 CLEARED
    A         hot    2027-06-01T12:00:00Z  2027-06-01T12:05:00Z

    The last row, on line 3, has no line ending, so it may have been cut short.
    2 readings from 1 inverter, with 0 gaps of more than 5m.

    """

  expect_run(instant_rules, input, printed(expected))
}

test "the note on the last row comes after the others, and counts blank lines" with scenarios {
  input = "time,inverter,t\n2027-06-01T12:00:00Z,A,90\n\n2027-06-01T12:05:00Z,A,90\n2027-06-01T12:10:00Z,A,"
  expected = """
    No alarms fired.

    hot is pending on A, with 5m of 10m counted.
    hot skipped 1 reading, for an empty cell or a division by zero.
    The last row, on line 5, has no line ending, so it may have been cut short.
    3 readings from 1 inverter, with 0 gaps of more than 5m.

    """

  expect_run(instant_rules.replace("80", "80 for 10m"), input, printed(expected))
}

test "a header with no line ending gets no note" with scenarios {
  input = "{each("", "\n", "\u{feff}", "\u{feff}\u{feff}")}time,inverter,t"
  expected = "No alarms fired.\n\n0 readings from 0 inverters, with 0 gaps of more than 5m.\n"
  expect_run(instant_rules, input, printed(expected))
}

test "a cut that leaves a bad row stops the run" with scenarios {
  (rest, message) = each(
    ("", "expected 3 cells, but found 2"),
    (`,"9`, "a quote isn't closed"),
    (",90\r", "a CR isn't followed by an LF"),
  )

  input = "time,inverter,t\n2027-06-01T12:00:00Z,A,90\n2027-06-01T12:05:00Z,A{rest}"
  expect_run(instant_rules, input, refusal(3, message))
}

test "a log that's cut anywhere near its end gets the note exactly if it used an unended row" (
  log: DrawnLog,
  blanks_after: Blanks,
) with scenarios {
  set_time_limit(120s)
  whole = "{log_text(log)}{"\r\n".repeat(blanks_after)}"
  with_rules(instant_rules, () => {
    for cut in 0..=12 {
      input = whole.first_bytes(whole.size - cut)
      ran = run_command("run rules -", input: input)
      if input.ends_with("\r") {
        expect ran.exit_code == 3 and ran.stdout == ""
        continue
      }

      // But for the note, it's as if the last line had been ended.
      ended = run_command("run rules -", input: "{input}\n")
      expect not ended.stdout.contains("cut short")
      has_rows = input.lines().count(line => line != "") > 1
      if ended.exit_code != 0 or input.ends_with("\n") or not has_rows {
        expect ran == ended
        continue
      }

      line = input.count("\n") + 1
      note = "The last row, on line {line}, has no line ending, so it may have been cut short."
      var lines = ended.stdout.lines()
      lines.insert(lines.size - 1, note)
      expect ran == CommandResult { stdout: "{lines.join("\n")}\n" }
    }
  })
}
