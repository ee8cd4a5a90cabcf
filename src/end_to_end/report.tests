// The report's table, and then its notes, in the order that it gives them.
import server/scenarios { run_command }
import ../main {
  expect_run, hot_readings, hot_rules, instant_rules, printed, readings_csv, spaced_rows,
  with_rules,
}

test "alarms are listed by inverter and time, and skipped readings are counted" with scenarios {
  with_rules(
    "{hot_rules} alarm weak when 100 / voltage > 1 alarm warm when temperature > 50",
    () => {
      input =
        hot_readings(["00:00 B,60,200", "01:00 B,60,50", "02:00 B,,0", "00:00.25 A\u{1b},,50"])
      expect run_command("run rules -", input: input).stdout == """
        INVERTER  ALARM  FIRED                    CLEARED
        A\u{fffd}        weak   2027-06-01T12:00:00.25Z  still active
        B         warm   2027-06-01T12:00:00Z     still active
        B         weak   2027-06-01T12:01:00Z     still active

        hot skipped 2 readings, for an empty cell or a division by zero.
        hot never had a value for temperature on A\u{fffd}.
        weak is active on B, but undecided since 2027-06-01T12:02:00Z.
        weak skipped 1 reading, for an empty cell or a division by zero.
        warm is active on B, but undecided since 2027-06-01T12:02:00Z.
        warm skipped 2 readings, for an empty cell or a division by zero.
        warm never had a value for temperature on A\u{fffd}.
        4 readings from 2 inverters, with 0 gaps of more than 5m.

        """
    },
  )
}

test "text from the readings can't put control characters on the terminal" with scenarios {
  with_rules(hot_rules, () => {
    expect run_command("run rules -", input: hot_readings(["00:00 A\u{1b},81,"])).stdout
      .contains("hot is pending on A\u{fffd}, with")
    expect run_command("run rules -", input: hot_readings([
      "00:00 A\u{1b},1,",
      "06:00 B,1,",
    ])).stdout.contains("\nA\u{fffd} has no readings after")
    input = hot_readings([
      "00:00 A\u{1b},81,",
      "05:00 A\u{1b},81,",
      "10:00 A\u{1b},81,",
      "15:00 A\u{1b},,",
    ])
    expect run_command("run rules -", input: input).stdout
      .contains("hot is active on A\u{fffd}, but")
    expect run_command("run rules -", input: hot_readings(["00:00 A,\"8\r1\","])).stderr
      .starts_with("-:2: `8\u{fffd}1` isn't a number.")
  })
}

test "an alarm that's partway to clearing is still active, and is noted among the pending ones"
    with scenarios {
  rules_text = """
    measurements t
    max gap 5m
    alarm hot when t > 80 for 4m clear when t < 75 for 10m
    """

  rows = spaced_rows(4, "D", [85, 85, 70, 78])
    + spaced_rows(4, "C", [85, 85, 85, 70])
    + spaced_rows(4, "B", [70, 70, 70, 85])
    + spaced_rows(4, "A", [85, 85, 70, 70])
  input = readings_csv("t", rows)
  expected = """
    INVERTER  ALARM  FIRED                 CLEARED
    A         hot    2027-06-01T12:04:00Z  still active
    C         hot    2027-06-01T12:04:00Z  still active
    D         hot    2027-06-01T12:04:00Z  still active

    hot is clearing on A, with 4m of 10m counted.
    hot is pending on B, with 0s of 4m counted.
    hot is clearing on C, with 0s of 10m counted.
    16 readings from 4 inverters, with 0 gaps of more than 5m.

    """

  expect_run(rules_text, input, printed(expected))
}

test "an active alarm that can't be told to clear says since when, even across a gap"
    with scenarios {
  rules_text = """
    measurements t, v
    max gap 5m
    alarm hot when t > 80 clear when t < 75 and v > 0 for 10m
    """

  input = """
    time,inverter,t,v
    2027-06-01T08:00:00Z,A,85,
    2027-06-01T08:05:00Z,A,20,
    2027-06-01T08:15:00Z,A,20,
    2027-06-01T08:00:00Z,B,85,1
    2027-06-01T08:02:00Z,B,20,
    2027-06-01T08:05:00Z,B,20,1
    2027-06-01T08:10:00Z,B,20,1
    2027-06-01T08:15:00Z,B,20,
    2027-06-01T08:05:00Z,C,85,1
    2027-06-01T08:10:00Z,C,20,
    2027-06-01T08:15:00Z,C,78,

    """

  expected = """
    INVERTER  ALARM  FIRED                 CLEARED
    A         hot    2027-06-01T08:00:00Z  still active
    B         hot    2027-06-01T08:00:00Z  still active
    C         hot    2027-06-01T08:05:00Z  still active

    hot is active on A, but undecided since 2027-06-01T08:05:00Z.
    hot is clearing on B, with 5m of 10m counted.
    hot is active on B, but undecided since 2027-06-01T08:15:00Z.
    hot never had a value for v on A.
    11 readings from 3 inverters, with 1 gap of more than 5m.

    """

  expect_run(rules_text, input, printed(expected))
}

test "with no `clear when`, an active alarm is undecided if its `when` is" with scenarios {
  input = """
    time,inverter,t
    2027-06-01T08:00:00Z,A,90
    2027-06-01T08:05:00Z,A,
    2027-06-01T08:10:00Z,A,
    2027-06-01T08:00:00Z,B,90
    2027-06-01T08:05:00Z,B,60
    2027-06-01T08:10:00Z,B,

    """

  expected = """
    INVERTER  ALARM  FIRED                 CLEARED
    A         hot    2027-06-01T08:00:00Z  still active
    B         hot    2027-06-01T08:00:00Z  2027-06-01T08:05:00Z

    hot is active on A, but undecided since 2027-06-01T08:05:00Z.
    hot skipped 3 readings, for an empty cell or a division by zero.
    6 readings from 2 inverters, with 0 gaps of more than 5m.

    """

  expect_run("measurements t\nmax gap 5m\nalarm hot when t > 80\n", input, printed(expected))
}

test "an alarm's notes end with each value that it never had on an inverter" with scenarios {
  rules_text = """
    measurements sun, p, t
    max gap 5m
    group small "F"
    min peers 1
    alarm weak when sun > 200 and p < 0.8 * peers( p )
    alarm hot when t > 80
    alarm heatwave when peers(t) > 80 and 0 <= abs(sun) < 5
    """

  input = """
    time,inverter,sun,p,t
    2027-06-01T08:00:00Z,A,0,0,20
    2027-06-01T08:00:00Z,B,0,0,
    2027-06-01T08:00:00Z,F,0,,
    2027-06-01T08:05:00Z,A,800,100,20
    2027-06-01T08:05:00Z,B,800,100,
    2027-06-01T08:05:00Z,F,800,,20

    """

  expected = """
    No alarms fired.

    weak skipped 1 reading, for an empty cell, a division by zero or too few peers.
    weak never had a value for p on F.
    weak never had a value for peers(p) on F.
    hot skipped 3 readings, for an empty cell or a division by zero.
    hot never had a value for t on B.
    heatwave skipped 2 readings, for an empty cell, a division by zero or too few peers.
    heatwave never had a value for peers(t) on A.
    heatwave never had a value for peers(t) on F.
    6 readings from 3 inverters, with 0 gaps of more than 5m.

    """

  expect_run(rules_text, input, printed(expected))
}

test "values that were never had are ordered by their bytes, even if nothing was skipped"
    with scenarios {
  rules_text = """
    measurements t, z, a, Z, inside
    max gap 5m
    alarm hot when t > 80 and z > 0 and peers(inside) > 0 clear when t < 75 and a > Z
    """

  expected = """
    No alarms fired.

    hot never had a value for Z on A.
    hot never had a value for a on A.
    hot never had a value for peers(inside) on A.
    hot never had a value for z on A.
    1 reading from 1 inverter, with 0 gaps of more than 5m.

    """

  input = "time,inverter,t,z,a,Z,inside\n2027-06-01T08:00:00Z,A,20,,,,\n"
  expect_run(rules_text, input, printed(expected))
}

test "listed inverters with no rows are noted, in the rule file's order" with scenarios {
  groups = "group west \"Z\", \"A\", \"a\" group east \" A\", \"B\", \"C\u{1b}\""
  expected = """
    No alarms fired.

    hot skipped 1 reading, for an empty cell or a division by zero.
    hot never had a value for t on B.
    Group west lists Z, which has no readings.
    Group west lists a, which has no readings.
    Group east lists  A, which has no readings.
    Group east lists C\u{fffd}, which has no readings.
    The last row, on line 3, has no line ending, so it may have been cut short.
    2 readings from 2 inverters, with 0 gaps of more than 5m.

    """

  input = "time,inverter,t\n2027-06-01T12:00:00Z,B,\n2027-06-01T12:00:00Z, A,1"
  expect_run("{instant_rules}\n{groups}", input, printed(expected))
}

test "an inverter that has gone silent is named, whatever cells its last reading has"
    with scenarios {
  rules_text = """
    measurements t
    max gap 1h
    group east "B", "Z"
    alarm hot when t > 80
    """

  input = """
    time,inverter,t
    2027-06-01T08:00:00Z,A,20
    2027-06-01T08:10:00Z,A,
    2027-06-01T08:04:59Z,D,90
    2027-06-01T08:05:00Z,C,20
    2027-06-01T08:00:00Z,B,20
    """

  expected = """
    INVERTER  ALARM  FIRED                 CLEARED
    D         hot    2027-06-01T08:04:59Z  still active

    hot skipped 1 reading, for an empty cell or a division by zero.
    Group east lists Z, which has no readings.
    B has no readings after 2027-06-01T08:00:00Z.
    D has no readings after 2027-06-01T08:04:59Z.
    The last row, on line 6, has no line ending, so it may have been cut short.
    5 readings from 4 inverters, with 1 gap of more than 5m.

    """

  expect_run(rules_text, input, printed(expected), "--max-gap 5m")
}

test "a row from the future makes the others silent, and a sensor that died isn't named"
    with scenarios {
  rules_text = """
    measurements t
    max gap 5m
    alarm hot when t > 80
    """

  input = """
    time,inverter,t
    2027-06-01T12:00:00Z,A,60
    2027-06-01T12:00:00Z,B,60
    2027-06-01T12:00:00Z,C,60
    2027-06-01T12:05:00Z,A,60
    2027-06-01T12:05:00Z,B,
    2027-06-01T12:10:00Z,A,60
    2027-06-01T12:10:00Z,B,
    2072-06-01T12:05:00Z,C,60

    """

  expected = """
    No alarms fired.

    hot skipped 2 readings, for an empty cell or a division by zero.
    A has no readings after 2027-06-01T12:10:00Z.
    B has no readings after 2027-06-01T12:10:00Z.
    8 readings from 3 inverters, with 1 gap of more than 5m.

    """

  expect_run(rules_text, input, printed(expected))
}
