fn minute(n: Int) -> Moment { Moment.epoch() + 1m * n }

// Follows an alarm whose readings may be up to 5 minutes apart.
fn follow_minutes(
  hold: Duration,
  readings: [(Int, Signal)],
  clearing_time: Duration = 0s,
) -> History {
  observations = readings.map(((at, signal)) => Observation { time: minute(at), signal })
  follow(observations, Timing { hold, clearing_time, max_gap: 5m })
}

test "an alarm with no hold time fires at once" {
  expect follow_minutes(0s, [(0, :both_false), (1, :when_true)]).state == :active(minute(1))
}

test "an alarm fires when its hold time is reached, and not before" {
  expect follow_minutes(10m, [(0, :when_true), (5, :when_true), (9, :when_true)]).state
    == :pending(9m, minute(9))
  expect follow_minutes(10m, [(0, :when_true), (5, :when_true), (10, :when_true)]).state
    == :active(minute(10))
}

test "a reading that doesn't meet the condition starts the timer again" {
  history = follow_minutes(10m, [
    (0, :when_true),
    (5, :when_true),
    (6, each(:both_false, :clear_true, :only_clear_undecided)),
    (7, :when_true),
  ])
  expect history.state == :pending(0s, minute(7))
}

test "a gap keeps the time that was counted, and adds none" {
  expect follow_minutes(10m, [(0, :when_true), (5, :when_true), (11, :when_true)]).state
    == :pending(5m, minute(11))
  expect follow_minutes(10m, [
    (0, :when_true),
    (5, :when_true),
    (600, :when_true),
    (605, :when_true),
  ]).state == :active(minute(605))
}

test "the reading after a gap counts like any other" {
  expect follow_minutes(10m, [(0, :when_true), (5, :when_true), (600, :both_false)]).state == :idle
  expect follow_minutes(0s, [(0, :both_false), (600, :when_true), (1200, :clear_true)]).episodes
    == [Episode { fired: minute(600), cleared: minute(1200) }]
}

test "skipped readings don't bridge a gap" {
  undecided = each(Signal.both_undecided, Signal.only_when_undecided)
  expect follow_minutes(10m, [(0, :when_true), (4, undecided), (8, :when_true)]).state
    == :pending(0s, minute(8))
  expect follow_minutes(10m, [(0, :when_true), (2, undecided), (4, :when_true)]).state
    == :pending(4m, minute(4))
}

test "an active alarm stays on through gaps and its hysteresis band" {
  history = follow_minutes(0s, [
    (0, :when_true),
    (1, :both_false),
    (600, :both_undecided),
    (1200, :when_true),
  ])
  expect history == History { episodes: [], state: :active(minute(0)) }
}

test "an alarm that has cleared needs its whole hold time again" {
  history = follow_minutes(5m, [
    (0, :when_true),
    (5, :when_true),
    (6, :clear_true),
    (7, :when_true),
    (11, :when_true),
  ])
  expect history.episodes == [Episode { fired: minute(5), cleared: minute(6) }]
  expect history.state == :pending(4m, minute(11))
}

test "with no readings, nothing happens" {
  expect follow_minutes(0s, []) == History { episodes: [], state: :idle }
}

// Follows an alarm that fired at minute 0, and has a clearing time of 10 minutes.
fn after_firing(readings: [(Int, Signal)]) -> History {
  follow_minutes(0s, [(0, Signal.when_true)] + readings, clearing_time: 10m)
}

fn still_clearing(counted: Duration, last_met: Int) -> History {
  History { episodes: [], state: :clearing(minute(0), counted, minute(last_met)) }
}

fn cleared_at(at: Int) -> History {
  History { episodes: [Episode { fired: minute(0), cleared: minute(at) }], state: :idle }
}

test "an alarm clears when its clearing time is reached, and not before" {
  expect after_firing([(1, :clear_true), (6, :clear_true), (10, :clear_true)])
    == still_clearing(9m, 10)
  expect after_firing([(1, :clear_true), (6, :clear_true), (11, :clear_true)]) == cleared_at(11)
}

test "a reading on which the clearing condition is false starts its count again" {
  expect after_firing([
    (1, :clear_true),
    (6, :clear_true),
    (7, each(:when_true, :both_false, :only_when_undecided)),
    (11, :clear_true),
  ]) == still_clearing(0s, 11)
}

test "a gap keeps the clearing time that was counted, and adds none" {
  expect after_firing([(1, :clear_true), (6, :clear_true), (12, :clear_true)])
    == still_clearing(5m, 12)
  expect after_firing([(1, :clear_true), (6, :clear_true), (600, :clear_true), (605, :clear_true)])
    == cleared_at(605)
}

test "a clearing time doesn't keep a pending alarm's timer from being reset" {
  expect follow_minutes(
    10m,
    [(0, :when_true), (5, :when_true), (6, :clear_true)],
    clearing_time: 10m,
  ) == History { episodes: [], state: :idle }
}

test "the clearing count ignores a reading on which its condition is undecided" {
  undecided = each(Signal.both_undecided, Signal.only_clear_undecided)
  expect after_firing([(1, :clear_true), (6, :clear_true), (11, undecided)])
    == still_clearing(5m, 6)
  expect after_firing([(1, :clear_true), (6, :clear_true), (9, undecided), (11, :clear_true)])
    == cleared_at(11)
  expect after_firing([(1, :clear_true), (6, :clear_true), (9, undecided), (12, :clear_true)])
    == still_clearing(5m, 12)
}
