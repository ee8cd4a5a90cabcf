fn minute(n: Int) -> Moment { Moment.epoch() + 1m * n }

// Follows an alarm whose readings may be up to 5 minutes apart.
fn follow_minutes(
  hold: Duration,
  readings: [(Int, Signal)],
  clearing_time: Duration = 0s,
) -> History {
  samples = readings.map(((at, signal)) => Sample { time: minute(at), signal })
  follow(samples, Timing { hold, clearing_time, max_gap: 5m })
}

test "an alarm with no hold time fires at once" {
  expect follow_minutes(0s, [(0, :neither), (1, :met)]).state == :active(minute(1))
}

test "an alarm fires when its hold time is reached, and not before" {
  expect follow_minutes(10m, [(0, :met), (5, :met), (9, :met)]).state == :pending(9m, minute(9))
  expect follow_minutes(10m, [(0, :met), (5, :met), (10, :met)]).state == :active(minute(10))
}

test "a reading that doesn't meet the condition starts the timer again" {
  history =
    follow_minutes(10m, [(0, :met), (5, :met), (6, each(:neither, :clearing, :not_met)), (7, :met)])
  expect history.state == :pending(0s, minute(7))
}

test "a gap keeps the time that was counted, and adds none" {
  expect follow_minutes(10m, [(0, :met), (5, :met), (11, :met)]).state == :pending(5m, minute(11))
  expect follow_minutes(10m, [(0, :met), (5, :met), (600, :met), (605, :met)]).state
    == :active(minute(605))
}

test "the reading after a gap counts like any other" {
  expect follow_minutes(10m, [(0, :met), (5, :met), (600, :neither)]).state == :idle
  expect follow_minutes(0s, [(0, :neither), (600, :met), (1200, :clearing)]).episodes
    == [Episode { fired: minute(600), cleared: minute(1200) }]
}

test "unknown readings don't bridge a gap" {
  silent = each(Signal.unknown, Signal.not_clearing)
  expect follow_minutes(10m, [(0, :met), (4, silent), (8, :met)]).state == :pending(0s, minute(8))
  expect follow_minutes(10m, [(0, :met), (2, silent), (4, :met)]).state == :pending(4m, minute(4))
}

test "an active alarm stays on through gaps and its hysteresis band" {
  history = follow_minutes(0s, [(0, :met), (1, :neither), (600, :unknown), (1200, :met)])
  expect history == History { episodes: [], state: :active(minute(0)) }
}

test "an alarm that has cleared needs its whole hold time again" {
  history = follow_minutes(5m, [(0, :met), (5, :met), (6, :clearing), (7, :met), (11, :met)])
  expect history.episodes == [Episode { fired: minute(5), cleared: minute(6) }]
  expect history.state == :pending(4m, minute(11))
}

test "with no readings, nothing happens" {
  expect follow_minutes(0s, []) == History { episodes: [], state: :idle }
}

// Follows an alarm that fired at minute 0, and has a clearing time of 10 minutes.
fn after_firing(readings: [(Int, Signal)]) -> History {
  follow_minutes(0s, [(0, Signal.met)] + readings, clearing_time: 10m)
}

fn still_clearing(counted: Duration, last_met: Int) -> History {
  History { episodes: [], state: :clearing(minute(0), counted, minute(last_met)) }
}

fn cleared_at(at: Int) -> History {
  History { episodes: [Episode { fired: minute(0), cleared: minute(at) }], state: :idle }
}

test "an alarm clears when its clearing time is reached, and not before" {
  expect after_firing([(1, :clearing), (6, :clearing), (10, :clearing)]) == still_clearing(9m, 10)
  expect after_firing([(1, :clearing), (6, :clearing), (11, :clearing)]) == cleared_at(11)
}

test "a reading on which the clearing condition is false starts its count again" {
  expect after_firing([
    (1, :clearing),
    (6, :clearing),
    (7, each(:met, :neither, :not_clearing)),
    (11, :clearing),
  ]) == still_clearing(0s, 11)
}

test "a gap keeps the clearing time that was counted, and adds none" {
  expect after_firing([(1, :clearing), (6, :clearing), (12, :clearing)]) == still_clearing(5m, 12)
  expect after_firing([(1, :clearing), (6, :clearing), (600, :clearing), (605, :clearing)])
    == cleared_at(605)
}

test "a clearing time doesn't keep a pending alarm's timer from being reset" {
  expect follow_minutes(10m, [(0, :met), (5, :met), (6, :clearing)], clearing_time: 10m)
    == History { episodes: [], state: :idle }
}

test "an undecided clearing condition is silence to its count" {
  silent = each(Signal.unknown, Signal.not_met)
  expect after_firing([(1, :clearing), (6, :clearing), (11, silent)]) == still_clearing(5m, 6)
  expect after_firing([(1, :clearing), (6, :clearing), (9, silent), (11, :clearing)])
    == cleared_at(11)
  expect after_firing([(1, :clearing), (6, :clearing), (9, silent), (12, :clearing)])
    == still_clearing(5m, 12)
}
