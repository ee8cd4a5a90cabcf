// Alarms that compare an inverter with its peers.
import server/scenarios
import ../main { expect_rejection, expect_run, printed }

test "a weak inverter stands out from its peers, whatever the weather" with scenarios {
  rules_text = """
    measurements p
    max gap 5m
    alarm weak
      when peers(p) > 10 and p < 0.8 * peers(p)
      for 10m
      clear when p > 0.9 * peers(p)
    """

  input = """
    time,inverter,p
    2027-06-01T12:00:00Z,A,100
    2027-06-01T12:00:00Z,B,98
    2027-06-01T12:00:00Z,C,102
    2027-06-01T12:00:00Z,D,66
    2027-06-01T12:05:00Z,A,20
    2027-06-01T12:05:00Z,B,21
    2027-06-01T12:05:00Z,C,19
    2027-06-01T12:05:00Z,D,13
    2027-06-01T12:10:00Z,A,100
    2027-06-01T12:10:00Z,B,98
    2027-06-01T12:10:00Z,C,900
    2027-06-01T12:10:00Z,D,66
    2027-06-01T12:15:00Z,A,100
    2027-06-01T12:15:00Z,B,98
    2027-06-01T12:15:00Z,C,102
    2027-06-01T12:15:00Z,D,90
    2027-06-01T12:20:00Z,A,100
    2027-06-01T12:20:00Z,B,98
    2027-06-01T12:20:00Z,C,102
    2027-06-01T12:20:00Z,D,91

    """

  expected = """
    INVERTER  ALARM  FIRED                 CLEARED
    D         weak   2027-06-01T12:10:00Z  2027-06-01T12:20:00Z

    20 readings from 4 inverters, with 0 gaps of more than 5m.

    """

  expect_run(rules_text, input, printed(expected))
}

test "the median of two is exact, and peers and group can still be names" with scenarios {
  rules_text = """
    measurements peers
    max gap 5m
    min peers 2
    alarm group
      when peers(peers) == 0.15
    """

  input = """
    time,inverter,peers
    2027-06-01T12:00:00Z,A,7
    2027-06-01T12:00:00Z,B,0.1
    2027-06-01T12:00:00Z,C,0.2

    """

  expected = """
    INVERTER  ALARM  FIRED                 CLEARED
    A         group  2027-06-01T12:00:00Z  still active

    3 readings from 3 inverters, with 0 gaps of more than 5m.

    """

  expect_run(rules_text, input, printed(expected))
}

test "an alarm that a negative median would both fire and clear is rejected" with scenarios {
  rules_text = """
    measurements p
    max gap 5m
    alarm weak when p < 0.8 * peers(p) clear when p > 0.9 * peers(p)
    """

  expect_rejection(rules_text, "peers(p) is -")
}

test "an inverter can't be in two groups" with scenarios {
  rules_text = """
    measurements p
    max gap 5m
    group east "A", "B"
    group west "C", "A"
    alarm low when p < peers(p)
    """

  expect_rejection(rules_text, "rules:4:17:")
}

test "a peer's reading counts for as long as --max-gap says, and not before its time"
    with scenarios {
  rules_text = """
    measurements p
    max gap 1h
    min peers 1
    alarm low
      when p < peers(p)
    """

  input = """
    time,inverter,p
    2027-06-01T12:06:01Z,A,200
    2027-06-01T12:01:00Z,B,100
    2027-06-01T12:00:00Z,A,50
    2027-06-01T12:08:00Z,A,200
    2027-06-01T12:06:00Z,A,50
    2027-06-01T12:07:00Z,B,200

    """

  expected = """
    INVERTER  ALARM  FIRED                 CLEARED
    A         low    2027-06-01T12:06:00Z  2027-06-01T12:08:00Z

    low skipped 2 readings, for an empty cell, a division by zero or too few peers.
    6 readings from 2 inverters, with 2 gaps of more than 5m.

    """

  expect_run(rules_text, input, printed(expected), "--max-gap 5m")
}

test "a peer contributes the latest value that can be worked out" with scenarios {
  rules_text = """
    measurements ac, dc
    max gap 5m
    min peers 1
    alarm lossy
      when peers(ac / dc) - ac / dc == 0.1
    alarm idle
      when dc < 0
    """

  input = """
    time,inverter,ac,dc
    2027-06-01T12:00:00Z,B,50,100
    2027-06-01T12:01:00Z,B,95,100
    2027-06-01T12:02:00Z,B,10,0
    2027-06-01T12:03:00Z,B,20,
    2027-06-01T12:04:00Z,A,85,100

    """

  expected = """
    INVERTER  ALARM  FIRED                 CLEARED
    A         lossy  2027-06-01T12:04:00Z  still active

    lossy skipped 4 readings, for an empty cell, a division by zero or too few peers.
    lossy skipped every reading of B.
    lossy never had a value for peers(ac/dc) on B.
    idle skipped 1 reading, for an empty cell or a division by zero.
    5 readings from 2 inverters, with 0 gaps of more than 5m.

    """

  expect_run(rules_text, input, printed(expected))
}

test "an inverter's peers are the others in its group" with scenarios {
  rules_text = """
    measurements p
    max gap 5m
    group small "S #1", "S ""2\"\"\", "b"
    group odd "X", "Y"
    min peers 1
    alarm low
      when p < peers(p)
    """

  input = """
    time,inverter,p
    2027-06-01T12:00:00Z,A,100
    2027-06-01T12:00:00Z,B,100
    2027-06-01T12:00:00Z,S #1,50
    2027-06-01T12:00:00Z,"S ""2\"\"\",40
    2027-06-01T12:00:00Z,X,1
    """

  expected = """
    INVERTER  ALARM  FIRED                 CLEARED
    S "2"     low    2027-06-01T12:00:00Z  still active

    low skipped 1 reading, for an empty cell, a division by zero or too few peers.
    low skipped every reading of X.
    low never had a value for peers(p) on X.
    Group small lists b, which has no readings.
    Group odd lists Y, which has no readings.
    The last row, on line 6, has no line ending, so it may have been cut short.
    5 readings from 5 inverters, with 0 gaps of more than 5m.

    """

  expect_run(rules_text, input, printed(expected))
}

test "too few peers pause the timer" with scenarios {
  rules_text = """
    measurements p
    max gap 5m
    min peers 1
    alarm low
      when p < peers(p)
      for 10m
    """

  input = """
    time,inverter,p
    2027-06-01T12:00:00Z,A,50
    2027-06-01T12:05:00Z,A,50
    2027-06-01T12:10:00Z,A,50
    2027-06-01T12:15:00Z,A,50
    2027-06-01T12:20:00Z,A,50
    2027-06-01T12:25:00Z,A,50
    2027-06-01T12:00:00Z,B,100
    2027-06-01T12:20:00Z,B,100

    """

  expected = """
    INVERTER  ALARM  FIRED                 CLEARED
    A         low    2027-06-01T12:25:00Z  still active

    low skipped 2 readings, for an empty cell, a division by zero or too few peers.
    8 readings from 2 inverters, with 1 gap of more than 5m.

    """

  expect_run(rules_text, input, printed(expected))
}

test "an alarm that only clears by peers gets their notes, and one without doesn't" with scenarios {
  rules_text = """
    measurements t max gap 5m
    alarm plain when t > 90
    alarm hot when t > 80 for 1m clear when t < 75 and t < peers(t)
    """

  rows = ["C\u{1b},", "B,81", "A,"].map(row => "2027-06-01T12:00:00Z,{row}\n")
  expected = """
    No alarms fired.

    plain skipped 2 readings, for an empty cell or a division by zero.
    plain never had a value for t on A.
    plain never had a value for t on C\u{fffd}.
    hot is pending on B, with 0s of 1m counted.
    hot skipped 2 readings, for an empty cell, a division by zero or too few peers.
    hot skipped every reading of A.
    hot skipped every reading of C\u{fffd}.
    hot never had a value for peers(t) on A.
    hot never had a value for t on A.
    hot never had a value for peers(t) on B.
    hot never had a value for peers(t) on C\u{fffd}.
    hot never had a value for t on C\u{fffd}.
    3 readings from 3 inverters, with 0 gaps of more than 5m.

    """

  expect_run(rules_text, "time,inverter,t\n{rows.join("")}", printed(expected))
}
