// Hold times, gaps and clearing times.
import server/scenarios { run_command }
import ../main {
  clock_text, expect_run, hot_readings, hot_rules, printed, readings_csv, spaced_rows, with_rules,
}

test "a hold time of days is kept to the microsecond" with scenarios {
  with_rules("measurements t max gap 2d alarm hot when t > 80 for 3d", () => {
    times = ["01T00:00:00", "03T00:00:00", "03T23:59:59.999999", "04T00:00:00"]
    input = "time,inverter,t\n{times.map(time => "2027-06-{time}Z,A,81\n").join("")}"
    expect run_command("run rules -", input: input).stdout.contains("2027-06-04T00:00:00Z  still")
  })
}

test "a limit of seconds is kept to the microsecond, from the file or the option" with scenarios {
  (limit, option) = each(("10s", ""), ("1h", "--max-gap 10s"), ("1s", "--max-gap 10s"))
  with_rules(hot_rules.replace("5m", limit), () => {
    input = hot_readings(["00:00 A,81,", "00:10 A,81,", "00:20.000001 A,81,"])
    expect run_command("run rules - {option}", input: input).stdout == """
      No alarms fired.

      hot is pending on A, with 10s of 10m counted.
      3 readings from 1 inverter, with 1 gap of more than 10s.

      """
  })
}

test "the first and last times that there are, and the longest lengths" with scenarios {
  with_rules("measurements t max gap 10000y alarm hot when t > 80 for 9999y", () => {
    input = "time,inverter,t\n9999-12-31T23:59:59.999999Z,A,81\n0000-01-01T00:00:00Z,A,81\n"
    expect run_command("run rules - --max-gap 30000y", input: input).stdout
      .contains("9999-12-31T23:59:59.999999Z  still active")
    expect run_command("run rules -", input: input).stdout.contains("is pending on A, with 0s of")
  })
}

test "an alarm waits for its clearing time, and then needs its whole hold time" with scenarios {
  rules_text = """
    measurements t
    max gap 5m
    alarm hot
      when t > 80
      for 5m
      clear when t < 75
      for 10m
    """

  input = readings_csv("t", spaced_rows(5, "A", [85, 85, 70, 70, 70, 85, 85, 70, 70, 70]))
  expected = """
    INVERTER  ALARM  FIRED                 CLEARED
    A         hot    2027-06-01T12:05:00Z  2027-06-01T12:20:00Z
    A         hot    2027-06-01T12:30:00Z  2027-06-01T12:45:00Z

    10 readings from 1 inverter, with 0 gaps of more than 5m.

    """

  expect_run(rules_text, input, printed(expected))
}

test "the clearing count is reset, even between the two thresholds" with scenarios {
  rules_text = """
    measurements t
    max gap 5m
    alarm hot when t > 80 clear when t < 75 for 10m
    """

  input = readings_csv("t", spaced_rows(5, "A", [85, 70, 70, 75, 70, 70, 85, 70, 70, 70]))
  expected = """
    INVERTER  ALARM  FIRED                 CLEARED
    A         hot    2027-06-01T12:00:00Z  2027-06-01T12:45:00Z

    10 readings from 1 inverter, with 0 gaps of more than 5m.

    """

  expect_run(rules_text, input, printed(expected))
}

test "each alarm has its own clearing time, and 0s clears at once" with scenarios {
  rules_text = """
    measurements t
    max gap 5m
    alarm hot when t > 80 clear when t < 75 for 0s
    alarm warm when t > 76 clear when t < 75 for 7m30s
    """

  input = readings_csv("t", spaced_rows(5, "A", [78, 85, 70, 70, 70]))
  expected = """
    INVERTER  ALARM  FIRED                 CLEARED
    A         warm   2027-06-01T12:00:00Z  2027-06-01T12:20:00Z
    A         hot    2027-06-01T12:05:00Z  2027-06-01T12:10:00Z

    5 readings from 1 inverter, with 0 gaps of more than 5m.

    """

  expect_run(rules_text, input, printed(expected))
}

test "the edge of a cloud doesn't clear a weak inverter" with scenarios {
  rules_text = """
    measurements p
    max gap 5m
    min peers 2
    alarm weak
      when peers(p) > 4000 and p < 0.8 * peers(p)
      for 5m
      clear when p > 0.9 * peers(p)
      for 10m
    """

  rows = spaced_rows(5, "A", [6000, 6000, 9500, 6000, 6000, 9500, 9500, 9500])
    + spaced_rows(5, "B", [10000, 10000, 10000, 10000, 10000, 10000, 10000, 10000])
    + spaced_rows(5, "C", [10200, 10200, 10200, 10200, 10200, 10200, 10200, 10200])
  input = readings_csv("p", rows)
  expected = """
    INVERTER  ALARM  FIRED                 CLEARED
    A         weak   2027-06-01T12:05:00Z  2027-06-01T12:35:00Z

    24 readings from 3 inverters, with 0 gaps of more than 5m.

    """

  expect_run(rules_text, input, printed(expected))
}

test "an empty cell pauses the clearing count, unless the reading still rules out clearing"
    with scenarios {
  (clear, cells, counted) = each(
    ("t < 75 and v < 5", ",", "5m"),
    ("t < 75 and v < 5", "70,", "5m"),
    ("t < 75 and v < 5", ",9", "0s"),  // Only `when` is undecided.
    ("t + abs(v) < 75", "85,", "0s"),  // `clear when` is undecided, but `when` is true.
  )

  var input = "time,inverter,t,v\n"
  for at, row in ["85,1", "70,1", "70,1", cells, "70,1"] {
    input.add("{clock_text(5 * at)},A,{row}\n")
  }

  with_rules(
    "measurements t, v max gap 5m alarm hot when t > 80 clear when {clear} for 10m",
    () => {
      stdout = run_command("run rules -", input: input).stdout
      expect stdout.contains(
        "still active\n\nhot is clearing on A, with {counted} of 10m counted.\n"
      )
      expect stdout.contains("hot skipped 1 reading") == cells.starts_with(",")
    },
  )
}

test "a night pauses the hold time and the clearing time, whatever the order of the rows"
    with scenarios {
  rules_text = """
    measurements t
    max gap 5m
    alarm hot when t > 80 for 10m clear when t < 75 for 10m
    """

  input = """
    time,inverter,t
    2027-06-03T06:05:00Z,A,70
    2027-06-02 08:05:00+02:00,A,85
    2027-06-01T17:55:00Z,A,85
    2027-06-02T18:00:00Z,A,70
    2027-06-01T18:00:00Z,A,85
    2027-06-03T06:00:00Z,A,70
    2027-06-02T06:00:00Z,A,85
    2027-06-02T17:55:00Z,A,70

    """

  expected = """
    INVERTER  ALARM  FIRED                 CLEARED
    A         hot    2027-06-02T06:05:00Z  2027-06-03T06:05:00Z

    8 readings from 1 inverter, with 3 gaps of more than 5m.

    """

  expect_run(rules_text, input, printed(expected))
}

test "a measurement that comes less often than max gap never moves the timer" with scenarios {
  rules_text = """
    measurements t
    max gap 5m
    alarm hot when t > 80 for 10m
    """

  input = """
    time,inverter,t
    2027-06-01T12:00:00Z,A,95
    2027-06-01T12:05:00Z,A,
    2027-06-01T12:10:00Z,A,95
    2027-06-01T12:15:00Z,A,
    2027-06-01T12:20:00Z,A,95

    """

  expected = """
    No alarms fired.

    hot is pending on A, with 0s of 10m counted.
    hot skipped 2 readings, for an empty cell or a division by zero.
    5 readings from 1 inverter, with 0 gaps of more than 5m.

    """

  expect_run(rules_text, input, printed(expected))
}
