// Decides when one alarm fires and clears on one inverter, from what each reading says about it.

// What one reading says about an alarm.
pub type Signal =
  | met       // Its condition is true.
  | clearing  // Its clearing condition is true.
  | neither   // Its condition is false, but that's not enough to clear it, as in a hysteresis band.
  | unknown   // A value that it needs is missing, so the reading counts as silence.

pub data Sample { time: Moment, signal: Signal }

pub data Timing { hold: Duration, max_gap: Duration }

pub type State = idle | pending(counted: Duration, last_met: Moment) | active(fired: Moment)

// Returns an alarm's state after one more reading.
pub fn step(state: State, sample: Sample, timing: Timing) -> State {
  // A gap pauses the timer: what was counted is kept, nothing is added, and nothing fires.
  claim if state is :pending(counted, last_met) and counted < timing.hold {
    if sample.signal is :met and sample.time - last_met > timing.max_gap {
      result == :pending(counted, sample.time)
    }
  }

  // An active alarm stays on, with the same firing time, until its clearing condition is met.
  claim if state is :active(_) {
    result == if sample.signal is :clearing { :idle } else { state }
  }

  // Only a reading that meets the condition fires an alarm.
  claim if state is not :active(_) and result is :active(fired) {
    sample.signal is :met and fired == sample.time
  }

  claim if sample.signal is :unknown { result == state }

  match (state, sample.signal) {
    (_, :clearing) => :idle
    (_, :unknown) | (:active(_), _) => state
    (_, :neither) => :idle
    (:idle, :met) => after_counting(0s, sample.time, timing)
    (:pending(counted, last_met), :met) => {
      added = if is_gap(last_met, sample.time, timing.max_gap) {
        0s
      } else {
        sample.time - last_met
      }

      after_counting(counted + added, sample.time, timing)
    }
  }
}

// Readings that are exactly `max_gap` apart are still close enough.
pub fn is_gap(earlier: Moment, later: Moment, max_gap: Duration) -> Bool {
  later - earlier > max_gap
}

fn after_counting(counted: Duration, now: Moment, timing: Timing) -> State {
  if counted >= timing.hold { :active(now) } else { :pending(counted, now) }
}

// A time for which an alarm was on, and which has ended.
pub data Episode { fired: Moment, cleared: Moment }

// `state` is where the readings left the alarm, which may still be active.
pub data History { episodes: List<Episode>, state: State }

// Follows an alarm through all of an inverter's readings, which have to be in order of time.
pub fn follow(samples: [Sample], timing: Timing) -> History {
  require every i in 1..samples.size { samples[i - 1].time < samples[i].time }

  var episodes = List<Episode>(), state = State.idle
  for sample in samples {
    next = step(state, sample, timing)
    if state is :active(fired) and next is not :active(_) {
      episodes.push(Episode { fired, cleared: sample.time })
    }

    state = next
  }

  History { episodes, state }
}
