// Runs an alarm over one inverter's readings.
import ./condition { Truth }
import ./readings { Reading }
import ./rule_file { Alarm }
import ./timer { History, Observation, Signal, Timing }

// `skipped` counts the readings that this alarm's hold timer ignored.
pub data Outcome { history: History, skipped: Size }

pub fn outcome(alarm: Alarm, series: [Reading], max_gap: Duration) -> Outcome {
  claim is_outcome_of(result, alarm, series, max_gap)

  observations =
    series.map(reading => Observation { time: reading.time, signal: signal_from(alarm, reading) })
  prove observations == observations_in(alarm, series)
  Outcome {
    history: timer.follow(observations, Timing {
      hold: alarm.hold,
      clearing_time: alarm.clearing_time,
      max_gap,
    }),
    skipped: observations.count(observation => observation.signal.is_skipped),
  }
}

// Returns none unless the last reading leaves it undecided whether the alarm should clear.
pub fn start_of_undecided_run(alarm: Alarm, series: [Reading]) -> Moment? {
  claim result == undecided_since(alarm, series)

  var since: Moment? = none
  for at, reading in reverse series {
    invariant undecided_since(alarm, series) == (undecided_since(alarm, series[..at]) else since)

    if not signal_from(alarm, reading).leaves_clearing_undecided { break }
    since = reading.time
  }

  since
}

pub fn count_gaps(series: [Reading], max_gap: Duration) -> Int {
  claim result == gaps_in(series, max_gap)

  var count = 0
  for at in 1..series.size {
    if timer.is_gap(series[at - 1].time, series[at].time, max_gap) { count += 1 }
  }

  count
}

fn signal_from(alarm: Alarm, reading: Reading) -> Signal {
  claim result == signal_in(alarm, reading)

  when = alarm.when.truth(reading.values)
  signal(when, alarm.clear?.truth(reading.values) else condition.opposite(when))
}

// Rules in which both could be :yes have been rejected.
table signal(when: Truth, clear: Truth) -> Signal {
  _        | :yes     => :clear_true
  :yes     | _        => :when_true
  :no      | :no      => :both_false
  :no      | :unknown => :only_clear_undecided
  :unknown | :no      => :only_when_undecided
  :unknown | :unknown => :both_undecided
}

// The rest of this file says what the functions above have to return.

// The timer goes by this alarm's own conditions and times, and by the limit that's given.
pub spec fn is_outcome_of(
  found: Outcome,
  alarm: Alarm,
  series: [Reading],
  max_gap: Duration,
) -> Bool {
  (observations, timing) = (observations_in(alarm, series), timing_of(alarm, max_gap))
  found.history.episodes == timer.episodes_in(observations, timing)
    and timer.is_state_after(found.history.state, observations, timing)
    and found.skipped == skipped_in(alarm, series)
}

pub spec fn timing_of(alarm: Alarm, max_gap: Duration) -> Timing {
  Timing { hold: alarm.hold, clearing_time: alarm.clearing_time, max_gap }
}

// Only the clearing condition clears an alarm, and only its own condition counts toward firing.
spec fn signal_in(alarm: Alarm, reading: Reading) -> Signal {
  if alarm.is_cleared_by(reading.values) { return :clear_true }
  if alarm.is_met_by(reading.values) { return :when_true }

  is_clear_false = alarm.clear is some(clear) and clear.is_surely(false, reading.values)
  if alarm.when.is_surely(false, reading.values) {
    if is_clear_false { :both_false } else { :only_clear_undecided }
  } else {
    if is_clear_false { :only_when_undecided } else { :both_undecided }
  }
}

pub spec fn observations_in(alarm: Alarm, series: [Reading]) -> [Observation] {
  series.map(reading => Observation { time: reading.time, signal: signal_in(alarm, reading) })
}

pub spec fn skipped_in(alarm: Alarm, series: [Reading]) -> Int {
  observations_in(alarm, series).count(observation => counts_as_skipped(observation.signal))
}

// A reading is skipped if `when` is undecided, and the clearing condition isn't true.
spec fn counts_as_skipped(signal: Signal) -> Bool {
  signal is :only_when_undecided | :both_undecided
}

// When the final unbroken run of undecided readings began, if the last reading is undecided.
pub spec fn undecided_since(alarm: Alarm, series: [Reading]) -> Moment? {
  last = try series.last()
  if not is_undecided(alarm, last) { return none }
  undecided_since(alarm, series[..series.size - 1]) else last.time
}

spec fn is_undecided(alarm: Alarm, reading: Reading) -> Bool {
  deciding = alarm.clear else alarm.when
  not deciding.is_surely(true, reading.values)
    and not deciding.is_surely(false, reading.values)
    and not alarm.is_met_by(reading.values)
}

pub spec fn gaps_in(series: [Reading], max_gap: Duration) -> Int {
  range_list(1, series.size).count(at => series[at].time - series[at - 1].time > max_gap)
}
