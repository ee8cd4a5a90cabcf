// Decides when one alarm fires and clears on one inverter, from what each reading says about it.

// What one reading says about an alarm.
pub type Signal =
  | met       // Its condition is true.
  | clearing  // Its clearing condition is true.
  | neither   // Its condition is false, but that's not enough to clear it, as in a hysteresis band.
  | unknown   // A value that it needs is missing, so the reading counts as silence.

pub data Sample { time: Moment, signal: Signal }

pub data Timing { hold: Duration, max_gap: Duration }

pub type State = idle | pending(counted: Duration, last_met: Moment) | active(fired: Moment)

// Returns an alarm's state after one more reading.
pub fn step(state: State, sample: Sample, timing: Timing) -> State {
  // A gap pauses the timer: what was counted is kept, nothing is added, and nothing fires.
  claim if state is :pending(counted, last_met) and counted < timing.hold {
    if sample.signal is :met and sample.time - last_met > timing.max_gap {
      result == :pending(counted, sample.time)
    }
  }

  // An active alarm stays on, with the same firing time, until its clearing condition is met.
  claim if state is :active(_) {
    result == if sample.signal is :clearing { :idle } else { state }
  }

  // Only a reading that meets the condition fires an alarm.
  claim if state is not :active(_) and result is :active(fired) {
    sample.signal is :met and fired == sample.time
  }

  claim if sample.signal is :unknown { result == state }

  match (state, sample.signal) {
    (_, :clearing) => :idle
    (_, :unknown) | (:active(_), _) => state
    (_, :neither) => :idle
    (:idle, :met) => after_counting(0s, sample.time, timing)
    (:pending(counted, last_met), :met) => {
      added = if is_gap(last_met, sample.time, timing.max_gap) {
        0s
      } else {
        sample.time - last_met
      }

      after_counting(counted + added, sample.time, timing)
    }
  }
}

// Readings that are exactly `max_gap` apart are still close enough.
pub fn is_gap(earlier: Moment, later: Moment, max_gap: Duration) -> Bool {
  later - earlier > max_gap
}

fn after_counting(counted: Duration, now: Moment, timing: Timing) -> State {
  if counted >= timing.hold { :active(now) } else { :pending(counted, now) }
}

// A time for which an alarm was on, and which has ended.
pub data Episode { fired: Moment, cleared: Moment }

// `state` is where the readings left the alarm, which may still be active.
pub data History { episodes: List<Episode>, state: State }

// Follows an alarm through all of an inverter's readings, which have to be in order of time.
pub fn follow(samples: [Sample], timing: Timing) -> History {
  require every i in 1..samples.size { samples[i - 1].time < samples[i].time }

  claim is_state_after(result.state, samples, timing)
  claim result.episodes == episodes_in(samples, timing)

  // Whatever the gaps are, no alarm fires before its hold time has passed on the clock.
  claim if result.state is :active(fired) { is_late_enough(fired, samples, timing) }
  claim every episode in result.episodes { is_late_enough(episode.fired, samples, timing) }

  // An alarm clears after it fired, and is never on twice at once.
  claim every episode in result.episodes { episode.fired < episode.cleared }
  claim every i in 1..result.episodes.size {
    result.episodes[i - 1].cleared < result.episodes[i].fired
  }

  var episodes = List<Episode>(), state = State.idle
  for at, sample in samples {
    // The state is all that the timer needs to remember of the readings so far.
    invariant is_state_after(state, samples[..at], timing)

    invariant if state is :pending(counted, last_met) {
      at > 0 and last_met <= samples[at - 1].time and counted <= last_met - samples[0].time
    }

    invariant if state is :active(fired) {
      at > 0 and fired <= samples[at - 1].time and is_late_enough(fired, samples, timing)
    }

    invariant every episode in episodes {
      at > 0
        and episode.fired < episode.cleared <= samples[at - 1].time
        and is_late_enough(episode.fired, samples, timing)
    }

    invariant if state is :active(fired) {
      every episode in episodes { episode.cleared < fired }
    }

    next = step(state, sample, timing)
    if state is :active(fired) and next is not :active(_) {
      episodes.push(Episode { fired, cleared: sample.time })
    }

    state = next
  }

  History { episodes, state }
}

// The rest of this file says what `follow` has to return. It looks back over the readings, and
// shares no code with the timer.

// The latest reading that said anything about the alarm.
spec fn last_known(samples: [Sample]) -> Sample? {
  last = try samples.last()
  if last.signal is :unknown { last_known(samples[..samples.size - 1]) } else { last }
}

// How many microseconds the condition has lasted for since it was last false, leaving out gaps.
spec fn lasted(samples: [Sample], max_gap: Duration) -> Int {
  last = samples.last() else return 0
  earlier = samples[..samples.size - 1]
  if last.signal is :unknown { return lasted(earlier, max_gap) }
  previous = last_known(earlier) else return 0
  if last.signal is not :met or previous.signal is not :met { return 0 }

  apart = last.time.micros() - previous.time.micros()
  lasted(earlier, max_gap) + if apart > max_gap.micros() { 0 } else { apart }
}

// When the alarm fired, if it's on after these readings.
pub spec fn on_since(samples: [Sample], timing: Timing) -> Moment? {
  last = try samples.last()
  if last.signal is :clearing { return none }
  if on_since(samples[..samples.size - 1], timing) is some(fired) { return fired }

  if last.signal is :met and lasted(samples, timing.max_gap) >= timing.hold.micros() {
    last.time
  } else {
    none
  }
}

// How much of the hold time has been counted, if the alarm is waiting for the rest.
pub spec fn pending_for(samples: [Sample], timing: Timing) -> Duration? {
  if on_since(samples, timing) is not none or (try last_known(samples)).signal is not :met {
    return none
  }

  Duration.checked_from_micros(try Int.of(lasted(samples, timing.max_gap)))
}

pub spec fn episodes_in(samples: [Sample], timing: Timing) -> [Episode] {
  last = samples.last() else return []
  earlier = samples[..samples.size - 1]
  if last.signal is :clearing and on_since(earlier, timing) is some(fired) {
    episodes_in(earlier, timing) + [Episode { fired, cleared: last.time }]
  } else {
    episodes_in(earlier, timing)
  }
}

pub spec fn is_state_after(state: State, samples: [Sample], timing: Timing) -> Bool {
  if on_since(samples, timing) is some(fired) { return state == :active(fired) }
  known = last_known(samples) else return state is :idle
  if known.signal is not :met { return state is :idle }

  state is :pending(counted, last_met)
    and counted.micros() == lasted(samples, timing.max_gap)
    and 0s <= counted < timing.hold
    and last_met == known.time
}

spec fn is_late_enough(fired: Moment, samples: [Sample], timing: Timing) -> Bool {
  samples.first() is some(first) and fired - first.time >= timing.hold
}
