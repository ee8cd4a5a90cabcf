// These tests run the real main on a simulated machine.
import server/scenarios { CommandResult, run_command, write_file }
import ./farm_model { Farm }

pub const hot_rules: Str = """
  measurements temperature, voltage
  max gap 5m
  alarm hot
    when temperature > 80
    for 10m
    clear when temperature < 75
  """

// A is hot before and after a gap, and then hovers. B is only hot for 9m30s.
const hot_rows: List<Text> = [
  "00:00 A,81,", "00:00 B,90,", "05:00 A,82,", "05:00 B,90,", "09:30 B,90,", "30:00 A,83,",
  "35:00 A,81,", "36:00 A,79,", "37:00 A,81,", "38:00 A,75,", "39:00 A,74.9,",
]

pub const instant_rules: Str =
  "measurements t\nmax gap 5m\nalarm hot when t > 80 clear when t < 75\n"

// Returns readings of the measurements in `hot_rules`.
pub fn hot_readings(rows: [Text] = hot_rows) -> Text { readings_csv("temperature,voltage", rows) }

// Each row is the minutes and seconds past noon, a space, and then the other cells.
pub fn readings_csv(measurements: Str, rows: [Text]) -> Text {
  lines = rows.map(row => "2027-06-01T12:{row.replace(" ", "Z,")}\n")
  "time,inverter,{measurements}\n{lines.join("")}"
}

// Returns rows for `readings_csv`, which start at noon and are this many minutes apart.
pub fn spaced_rows(minutes: Int, inverter: Str, values: [Int]) -> List<Text> {
  List.filled_by(values.size, at => "{(at * minutes).zero_pad(2)}:00 {inverter},{values[at]}")
}

// Returns the time that's this many minutes past midnight.
pub fn clock_text(minutes: Int) -> Text {
  "2027-06-01T{(minutes / 60).zero_pad(2)}:{(minutes % 60).zero_pad(2)}:00Z"
}

// Runs a test's commands on a machine that has a file named rules.
pub fn with_rules(rules_text: Str, scene: fn()) {
  scenarios.run(main, autostart: false, files: [("rules", rules_text)], scene)
}

// Expects the same of these readings in a file, and on standard input.
pub fn expect_run(rules_text: Str, input: Str, expected: CommandResult, options: Str = "") {
  with_rules(rules_text, () => {
    write_file("readings.csv", input)
    expect run_command("run rules readings.csv {options}") == expected
    expect run_command("run rules - {options}", input: input)
      == CommandResult { ..expected, stderr: expected.stderr.replace("readings.csv", "-") }
  })
}

pub fn printed(text: Str) -> CommandResult { CommandResult { stdout: text } }

pub fn refusal(line: Int, message: Str) -> CommandResult {
  CommandResult { exit_code: 3, stderr: "readings.csv:{line}: {message}\n" }
}

pub fn expect_rejection(rules_text: Str, part_of_message: Str) {
  with_rules(rules_text, () => {
    ran = run_command("check rules")
    expect ran.exit_code == 1 and ran.stdout == "" and ran.stderr.contains(part_of_message)
  })
}

test "check accepts good rules, even from a Windows editor" with scenarios {
  with_rules(each(hot_rules, "\u{feff}{hot_rules.replace("\n", "\r\n")}"), () => {
    expect run_command("check rules") == CommandResult { stdout: "1 alarm, and no problems.\n" }
  })
}

test "check says where each problem is" with scenarios {
  with_rules(hot_rules.replace("when temperature", "when temp"), () => {
    expect run_command("check rules") == CommandResult {
      exit_code: 1,
      stderr: """
        rules:4:8: unknown measurement `temp`: the measurements are temperature, voltage
        rules:6:14: unknown measurement `temp`: the measurements are temperature, voltage

        """,
    }
  })
}

test "a missing file or a wrong command line exits with 2" with scenarios {
  with_rules(hot_rules, () => {
    expect run_command("check x")
      == CommandResult { exit_code: 2, stderr: "alarms: \"x\": no such file or folder\n" }
    expect run_command(each("", "check", "rules")).exit_code == 2
    expect run_command("--help").stdout.contains("usage")
  })
}

test "run reports when alarms fired and cleared, from a file or standard input" with scenarios {
  expected = CommandResult {
    stdout: """
      INVERTER  ALARM  FIRED                 CLEARED
      A         hot    2027-06-01T12:35:00Z  2027-06-01T12:39:00Z

      hot is pending on B, with 9m30s of 10m counted.
      B has no readings after 2027-06-01T12:09:30Z.
      11 readings from 2 inverters, with 1 gap of more than 5m.

      """,
  }

  with_rules(hot_rules, () => {
    write_file("readings", "\u{feff}{hot_readings().replace("\n", "\r\n")}")
    expect run_command("run rules readings") == expected
    expect run_command("run rules -", input: hot_readings(hot_rows.reversed())) == expected
  })
}

test "--max-gap replaces the rule file's limit" with scenarios {
  with_rules(hot_rules, () => {
    stdout = run_command("run rules - --max-gap 1h", input: hot_readings()).stdout
    expect stdout.contains("hot    2027-06-01T12:30:00Z")
      and stdout.ends_with("0 gaps of more than 1h.\n")
    expect run_command("run rules - --max-gap 0s").exit_code == 2
  })
}

test "alarms are listed by inverter and time, and skipped readings are counted" with scenarios {
  with_rules(
    "{hot_rules} alarm weak when 100 / voltage > 1 alarm warm when temperature > 50",
    () => {
      input =
        hot_readings(["00:00 B,60,200", "01:00 B,60,50", "02:00 B,,0", "00:00.25 A\u{1b},,50"])
      expect run_command("run rules -", input: input).stdout == """
        INVERTER  ALARM  FIRED                    CLEARED
        A\u{fffd}        weak   2027-06-01T12:00:00.25Z  still active
        B         warm   2027-06-01T12:00:00Z     still active
        B         weak   2027-06-01T12:01:00Z     still active

        hot skipped 2 readings, for an empty cell or a division by zero.
        hot never had a value for temperature on A\u{fffd}.
        weak is active on B, but undecided since 2027-06-01T12:02:00Z.
        weak skipped 1 reading, for an empty cell or a division by zero.
        warm is active on B, but undecided since 2027-06-01T12:02:00Z.
        warm skipped 2 readings, for an empty cell or a division by zero.
        warm never had a value for temperature on A\u{fffd}.
        4 readings from 2 inverters, with 0 gaps of more than 5m.

        """
    },
  )
}

test "nothing runs on contradictory rules" with scenarios {
  with_rules(hot_rules.replace("75", "85"), () => {
    expect run_command("run rules -", input: hot_readings()) == CommandResult {
      exit_code: 1,
      stderr: "rules:6:14: alarm `hot` contradicts itself: it would both fire and clear when temperature is 81\n",
    }
  })
}

// The model works in minutes and whole degrees. Its alarm is met above 2, and clears below 2, or
// with no band, at 2 or less.
type Minutes = Int where 1 <= it <= 4
type Degrees = Int where 1 <= it <= 6
type Row { is_b: Bool, wait: Minutes, degrees: Degrees?, place_in_file: u8, is_repeated: Bool }
type Rows = List<Row> where it.size <= 200
type Hold = Int where 0 <= it <= 6

// Returns the report's rows for one inverter. It has no timer: at each reading, it walks back to
// add up how long the condition has lasted.
fn model(
  name: Str,
  known: [(Int, Degrees)],
  hold: Hold,
  max_gap: Minutes,
  has_band: Bool,
) -> List<Text> {
  var lines = List<Text>(), fired: Int? = none
  for at, (now, degrees) in known {
    var lasted = 0, back = at
    while back > 0 and known[back - 1].1 > 2 {
      apart = known[back].0 - known[back - 1].0
      if apart <= max_gap { lasted += apart }
      back -= 1
    }

    if fired is some(since) {
      if degrees < 2 or (degrees == 2 and not has_band) {
        lines.push("{name} hot {clock_text(since)} {clock_text(now)}")
        fired = none
      }
    } else if degrees > 2 and lasted >= hold {
      fired = now
    }
  }

  if fired is some(since) { lines.push("{name} hot {clock_text(since)} still active") }
  lines
}

test "two inverters' shuffled and repeated rows give what a model does for each alone" (
  rows: Rows,
  hold: Hold,
  max_gap: Minutes,
  has_band: Bool,
) with scenarios {
  var lines = List<(u8, Text)>(), expected = List<Text>()
  for name in ["A", "B"] {
    var now = 0, known = List<(Int, Degrees)>()
    for row in rows.filter(each => each.is_b == (name == "B")) {
      now += row.wait
      line = "{clock_text(now)},{name},{row.degrees.map(degrees => "{degrees}") else ""}\n"
      lines.push((row.place_in_file, line))
      if row.is_repeated { lines.push((255 - row.place_in_file, line)) }
      if row.degrees is some(degrees) { known.push((now, degrees)) }
    }

    expected.append(model(name, known, hold, max_gap, has_band))
  }

  input = "time,inverter,t\n{lines.sorted_by(line => line.0).map(line => line.1).join("")}"
  band = if has_band { "clear when t < 2" } else { "" }
  with_rules("measurements t max gap {max_gap}m alarm hot when t > 2 for {hold}m {band}", () => {
    ran = run_command("run rules -", input: input)
    (firings, _) = ran.stdout.cut_text("\n\n")
    listed = firings.lines().filter(line => line.starts_with("A ") or line.starts_with("B "))
    expect ran.exit_code == 0 and listed.map(line => line.words().list().join(" ")) == expected
  })
}

test "text from the readings can't put control characters on the terminal" with scenarios {
  with_rules(hot_rules, () => {
    expect run_command("run rules -", input: hot_readings(["00:00 A\u{1b},81,"])).stdout
      .contains("hot is pending on A\u{fffd}, with")
    expect run_command("run rules -", input: hot_readings([
      "00:00 A\u{1b},1,",
      "06:00 B,1,",
    ])).stdout.contains("\nA\u{fffd} has no readings after")
    input = hot_readings([
      "00:00 A\u{1b},81,",
      "05:00 A\u{1b},81,",
      "10:00 A\u{1b},81,",
      "15:00 A\u{1b},,",
    ])
    expect run_command("run rules -", input: input).stdout
      .contains("hot is active on A\u{fffd}, but")
    expect run_command("run rules -", input: hot_readings(["00:00 A,\"8\r1\","])).stderr
      .starts_with("-:2: `8\u{fffd}1` isn't a number.")
  })
}

test "a farm's whole report is what a model gives" (farm: Farm) with scenarios {
  with_rules(farm.rules(), () => {
    ran = run_command("run rules - {farm.options()}", input: farm.csv())
    expect ran.stderr == "" and ran.exit_code == 0
    expect farm_model.normalized(ran.stdout) == farm.report()
  })
}

const readme: [u8] = embed "../README.md"
const examples = embed "../examples/"

// Returns what's in the first fenced block after README.md shows a command.
fn shown_after(command: Str) -> Text {
  text = readme.utf8() else panic("README.md is UTF-8")
  (_, some(rest)) = text.cut_text("tmp/alarms {command}\n") else panic("README.md shows it")
  rest.split_text("```\n").get(1) else panic("README.md shows what it prints")
}

fn with_examples(scene: fn()) {
  with_rules("", () => {
    for (name, contents) in examples { write_file("examples/{name}", contents) }
    scene()
  })
}

test "each example in the README prints the report that's shown" with scenarios {
  command = each(
    "run examples/farm.rules examples/readings.csv",
    "run examples/clearing.rules examples/clearing.csv",
    "run examples/peers.rules examples/peers.csv",
    "run examples/dead.rules examples/dead.csv",
  )
  with_examples(() => { expect run_command(command) == printed(shown_after(command)) })
}

test "the README's first example passes the check" with scenarios {
  with_examples(() => {
    expect run_command("check examples/farm.rules") == printed("3 alarms, and no problems.\n")
  })
}

test "a comment ends at a lone CR, and doesn't hide the alarms after it" with scenarios {
  with_rules(
    "{hot_rules}\n# The worst case\nalarm fire when temperature > 120".replace("\n", "\r"),
    () => {
      expect run_command("check rules") == CommandResult { stdout: "2 alarms, and no problems.\n" }
    },
  )
}

table LineEnd | text: Str {
  lf          | "\n"
  cr_lf       | "\r\n"
  cr          | "\r"
}

test "line ends and comments change neither the rules nor the line of a problem" (
  endings: [(LineEnd, Bool); 7],
  has_mistake: Bool,
) with scenarios {
  last_line = "alarm fire when {if has_mistake { "heat" } else { "temperature" }} > 89"
  var plain = "", drawn = ""
  for at, line in "{hot_rules}\n{last_line}".lines() {
    (ending, has_comment) = endings[at]
    plain.add("{line}\n")
    drawn.add("{line}{if has_comment { " # for 1h" } else { "" }}{ending.text}")
  }

  with_rules(plain, () => {
    expected = run_command("run rules -", input: hot_readings())
    expect expected.exit_code == if has_mistake { 1 } else { 0 }
    write_file("rules", drawn)
    expect run_command("run rules -", input: hot_readings()) == expected
  })
}

test "listed inverters with no rows are noted, in the rule file's order" with scenarios {
  groups = "group west \"Z\", \"A\", \"a\" group east \" A\", \"B\", \"C\u{1b}\""
  expected = """
    No alarms fired.

    hot skipped 1 reading, for an empty cell or a division by zero.
    hot never had a value for t on B.
    Group west lists Z, which has no readings.
    Group west lists a, which has no readings.
    Group east lists  A, which has no readings.
    Group east lists C\u{fffd}, which has no readings.
    The last row, on line 3, has no line ending, so it may have been cut short.
    2 readings from 2 inverters, with 0 gaps of more than 5m.

    """

  input = "time,inverter,t\n2027-06-01T12:00:00Z,B,\n2027-06-01T12:00:00Z, A,1"
  expect_run("{instant_rules}\n{groups}", input, printed(expected))
}

test "a bad or repeated clearing time is rejected, and a good one excuses no contradiction"
    with scenarios {
  start = "measurements t\nmax gap 5m\nalarm hot\n  when t > 80\n"
  (rest, part_of_message) = each(
    ("  clear when t < 75\n  for 10m\n  for 5m\n", "rules:7:3:"),
    ("  clear when t < 75\n  for 10\n", "rules:6:7:"),
    ("  clear when t < 85\n  for 10m\n", "contradicts"),
  )

  expect_rejection("{start}{rest}", part_of_message)
}

test "an alarm that's partway to clearing is still active, and is noted among the pending ones"
    with scenarios {
  rules_text = """
    measurements t
    max gap 5m
    alarm hot when t > 80 for 4m clear when t < 75 for 10m
    """

  rows = spaced_rows(4, "D", [85, 85, 70, 78])
    + spaced_rows(4, "C", [85, 85, 85, 70])
    + spaced_rows(4, "B", [70, 70, 70, 85])
    + spaced_rows(4, "A", [85, 85, 70, 70])
  input = readings_csv("t", rows)
  expected = """
    INVERTER  ALARM  FIRED                 CLEARED
    A         hot    2027-06-01T12:04:00Z  still active
    C         hot    2027-06-01T12:04:00Z  still active
    D         hot    2027-06-01T12:04:00Z  still active

    hot is clearing on A, with 4m of 10m counted.
    hot is pending on B, with 0s of 4m counted.
    hot is clearing on C, with 0s of 10m counted.
    16 readings from 4 inverters, with 0 gaps of more than 5m.

    """

  expect_run(rules_text, input, printed(expected))
}

test "an inverter that has gone silent is named, whatever cells its last reading has"
    with scenarios {
  rules_text = """
    measurements t
    max gap 1h
    group east "B", "Z"
    alarm hot when t > 80
    """

  input = """
    time,inverter,t
    2027-06-01T08:00:00Z,A,20
    2027-06-01T08:10:00Z,A,
    2027-06-01T08:04:59Z,D,90
    2027-06-01T08:05:00Z,C,20
    2027-06-01T08:00:00Z,B,20
    """

  expected = """
    INVERTER  ALARM  FIRED                 CLEARED
    D         hot    2027-06-01T08:04:59Z  still active

    hot skipped 1 reading, for an empty cell or a division by zero.
    Group east lists Z, which has no readings.
    B has no readings after 2027-06-01T08:00:00Z.
    D has no readings after 2027-06-01T08:04:59Z.
    The last row, on line 6, has no line ending, so it may have been cut short.
    5 readings from 4 inverters, with 1 gap of more than 5m.

    """

  expect_run(rules_text, input, printed(expected), "--max-gap 5m")
}

test "an alarm's notes end with each value that it never had on an inverter" with scenarios {
  rules_text = """
    measurements sun, p, t
    max gap 5m
    group small "F"
    min peers 1
    alarm weak when sun > 200 and p < 0.8 * peers( p )
    alarm hot when t > 80
    alarm heatwave when peers(t) > 80 and 0 <= abs(sun) < 5
    """

  input = """
    time,inverter,sun,p,t
    2027-06-01T08:00:00Z,A,0,0,20
    2027-06-01T08:00:00Z,B,0,0,
    2027-06-01T08:00:00Z,F,0,,
    2027-06-01T08:05:00Z,A,800,100,20
    2027-06-01T08:05:00Z,B,800,100,
    2027-06-01T08:05:00Z,F,800,,20

    """

  expected = """
    No alarms fired.

    weak skipped 1 reading, for an empty cell, a division by zero or too few peers.
    weak never had a value for p on F.
    weak never had a value for peers(p) on F.
    hot skipped 3 readings, for an empty cell or a division by zero.
    hot never had a value for t on B.
    heatwave skipped 2 readings, for an empty cell, a division by zero or too few peers.
    heatwave never had a value for peers(t) on A.
    heatwave never had a value for peers(t) on F.
    6 readings from 3 inverters, with 0 gaps of more than 5m.

    """

  expect_run(rules_text, input, printed(expected))
}

test "values that were never had are ordered by their bytes, even if nothing was skipped"
    with scenarios {
  rules_text = """
    measurements t, z, a, Z, inside
    max gap 5m
    alarm hot when t > 80 and z > 0 and peers(inside) > 0 clear when t < 75 and a > Z
    """

  expected = """
    No alarms fired.

    hot never had a value for Z on A.
    hot never had a value for a on A.
    hot never had a value for peers(inside) on A.
    hot never had a value for z on A.
    1 reading from 1 inverter, with 0 gaps of more than 5m.

    """

  input = "time,inverter,t,z,a,Z,inside\n2027-06-01T08:00:00Z,A,20,,,,\n"
  expect_run(rules_text, input, printed(expected))
}

test "an active alarm that can't be told to clear says since when, even across a gap"
    with scenarios {
  rules_text = """
    measurements t, v
    max gap 5m
    alarm hot when t > 80 clear when t < 75 and v > 0 for 10m
    """

  input = """
    time,inverter,t,v
    2027-06-01T08:00:00Z,A,85,
    2027-06-01T08:05:00Z,A,20,
    2027-06-01T08:15:00Z,A,20,
    2027-06-01T08:00:00Z,B,85,1
    2027-06-01T08:02:00Z,B,20,
    2027-06-01T08:05:00Z,B,20,1
    2027-06-01T08:10:00Z,B,20,1
    2027-06-01T08:15:00Z,B,20,
    2027-06-01T08:05:00Z,C,85,1
    2027-06-01T08:10:00Z,C,20,
    2027-06-01T08:15:00Z,C,78,

    """

  expected = """
    INVERTER  ALARM  FIRED                 CLEARED
    A         hot    2027-06-01T08:00:00Z  still active
    B         hot    2027-06-01T08:00:00Z  still active
    C         hot    2027-06-01T08:05:00Z  still active

    hot is active on A, but undecided since 2027-06-01T08:05:00Z.
    hot is clearing on B, with 5m of 10m counted.
    hot is active on B, but undecided since 2027-06-01T08:15:00Z.
    hot never had a value for v on A.
    11 readings from 3 inverters, with 1 gap of more than 5m.

    """

  expect_run(rules_text, input, printed(expected))
}

test "with no `clear when`, an active alarm is undecided if its `when` is" with scenarios {
  input = """
    time,inverter,t
    2027-06-01T08:00:00Z,A,90
    2027-06-01T08:05:00Z,A,
    2027-06-01T08:10:00Z,A,
    2027-06-01T08:00:00Z,B,90
    2027-06-01T08:05:00Z,B,60
    2027-06-01T08:10:00Z,B,

    """

  expected = """
    INVERTER  ALARM  FIRED                 CLEARED
    A         hot    2027-06-01T08:00:00Z  still active
    B         hot    2027-06-01T08:00:00Z  2027-06-01T08:05:00Z

    hot is active on A, but undecided since 2027-06-01T08:05:00Z.
    hot skipped 3 readings, for an empty cell or a division by zero.
    6 readings from 2 inverters, with 0 gaps of more than 5m.

    """

  expect_run("measurements t\nmax gap 5m\nalarm hot when t > 80\n", input, printed(expected))
}

test "swapped signs are rejected, even in one part of a condition" with scenarios {
  (rules_text, position) = each(
    (
      "measurements p, f\nmax gap 5m\nalarm a\n  when p > 1000 and (f > 49.5 or f < 50.5)\n",
      "4:22",
    ),
    (
      "measurements t, code\nmax gap 5m\nalarm a\n  when t > 80\n  clear when t < 75 and (code != 3 or code != 4)\n",
      "5:26",
    ),
  )

  expect_rejection(
    rules_text,
    "rules:{position}: alarm `a` contradicts itself: this condition is always true\n",
  )
}
