// Runs an alarm over one inverter's readings.
import ./condition { Truth }
import ./readings { Reading }
import ./rule_file { Alarm }
import ./timer { History, Sample, Signal, Timing }

// `undecided` counts the readings that were silence to this alarm.
pub data Outcome { history: History, undecided: Size }

pub fn outcome(alarm: Alarm, series: [Reading], max_gap: Duration) -> Outcome {
  samples =
    series.map(reading => Sample { time: reading.time, signal: signal_from(alarm, reading) })
  Outcome {
    history: timer.follow(samples, Timing { hold: alarm.hold, max_gap }),
    undecided: samples.count(sample => sample.signal is :unknown),
  }
}

pub fn count_gaps(series: [Reading], max_gap: Duration) -> Int {
  var count = 0
  for at in 1..series.size {
    if timer.is_gap(series[at - 1].time, series[at].time, max_gap) { count += 1 }
  }

  count
}

fn signal_from(alarm: Alarm, reading: Reading) -> Signal {
  // Only the clearing condition clears an alarm, and only its own condition counts toward firing.
  claim (result is :clearing) == match alarm.clear {
    some(clear) => clear.truth(reading.values) is :yes
    none => alarm.when.truth(reading.values) is :no
  }

  claim (result is :met) == (alarm.when.truth(reading.values) is :yes and result is not :clearing)
  claim (result is :unknown)
    == (alarm.when.truth(reading.values) is :unknown and result is not :clearing)

  when = alarm.when.truth(reading.values)
  signal(when, alarm.clear?.truth(reading.values) else condition.opposite(when))
}

// Rules in which both could be :yes have been rejected.
table signal(when: Truth, clear: Truth) -> Signal {
  _        | :yes => :clearing
  :yes     | _    => :met
  :no      | _    => :neither
  :unknown | _    => :unknown
}
