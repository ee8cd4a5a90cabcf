// Decides when one alarm fires and clears on one inverter, from what each reading says about it.

// What one reading says about an alarm's two conditions, `when` and `clear when`. If either is
// true, the other can't be, so it doesn't matter whether that one is false or undecided.
//
// The hold timer ignores a reading that `is_skipped`, and the clearing count ignores one that
// `leaves_clearing_undecided`. The report has a note on each kind.
pub table Signal       | is_skipped: Bool | leaves_clearing_undecided: Bool {
  when_true            | false            | false
  clear_true           | false            | false
  both_false           | false            | false
  only_when_undecided  | true             | false
  only_clear_undecided | false            | true
  both_undecided       | true             | true
}

// What one reading says about an alarm, and when.
pub data Observation { time: Moment, signal: Signal }

pub data Timing { hold: Duration, clearing_time: Duration, max_gap: Duration }

// `last_met` is the latest reading that met the condition whose time is being counted.
pub type State =
  | idle
  | pending(counted: Duration, last_met: Moment)
  | active(fired: Moment)
  | clearing(fired: Moment, counted: Duration, last_met: Moment)

// Returns when the alarm fired, if it's on. One that's clearing is still on.
pub fn State.fired(self) -> Moment? {
  match self {
    :idle | :pending(..) => none
    :active(fired) | :clearing(fired, _, _) => fired
  }
}

// Returns an alarm's state after one more reading.
pub fn step(state: State, observation: Observation, timing: Timing) -> State {
  // A gap pauses the timer: what was counted is kept, nothing is added, and nothing fires.
  claim if state is :pending(counted, last_met) and counted < timing.hold {
    if observation.signal is :when_true and observation.time - last_met > timing.max_gap {
      result == :pending(counted, observation.time)
    }
  }

  // It pauses the count toward clearing in the same way, so nothing clears either.
  claim if state is :clearing(fired, counted, last_met) and counted < timing.clearing_time {
    if observation.signal is :clear_true and observation.time - last_met > timing.max_gap {
      result == :clearing(fired, counted, observation.time)
    }
  }

  // An alarm that's on keeps its firing time, and only its clearing condition can turn it off.
  claim if state.fired() is some(fired) {
    result.fired() == fired or (observation.signal is :clear_true and result is :idle)
  }

  // With no clearing time, the first reading that meets that condition does.
  claim if state is :active(_) and timing.clearing_time == 0s {
    result == if observation.signal is :clear_true { :idle } else { state }
  }

  // Only a reading that meets the condition fires an alarm.
  claim if state.fired() is none and result.fired() is some(fired) {
    observation.signal is :when_true and fired == observation.time
  }

  claim if observation.signal is :both_undecided { result == state }

  now = observation.time
  match (state, observation.signal) {
    (_, :both_undecided)
      | (:idle | :pending(..), :only_when_undecided)
      | (:active(_) | :clearing(..), :only_clear_undecided) => state
    (:idle, :when_true) => toward_firing(0s, now, timing)
    (:pending(counted, last_met), :when_true) =>
      toward_firing(counted + time_to_add(last_met, now, timing.max_gap), now, timing)
    (:idle | :pending(..), :clear_true | :both_false | :only_clear_undecided) => :idle
    (:active(fired), :clear_true) => toward_clearing(fired, 0s, now, timing)
    (:clearing(fired, counted, last_met), :clear_true) =>
      toward_clearing(fired, counted + time_to_add(last_met, now, timing.max_gap), now, timing)
    (:active(fired) | :clearing(fired, _, _), :when_true | :both_false | :only_when_undecided) =>
      :active(fired)
  }
}

// Readings that are exactly `max_gap` apart are still close enough.
pub fn is_gap(earlier: Moment, later: Moment, max_gap: Duration) -> Bool {
  later - earlier > max_gap
}

fn time_to_add(last_met: Moment, now: Moment, max_gap: Duration) -> Duration {
  if is_gap(last_met, now, max_gap) { 0s } else { now - last_met }
}

fn toward_firing(counted: Duration, now: Moment, timing: Timing) -> State {
  if counted >= timing.hold { :active(now) } else { :pending(counted, now) }
}

fn toward_clearing(fired: Moment, counted: Duration, now: Moment, timing: Timing) -> State {
  if counted >= timing.clearing_time { :idle } else { :clearing(fired, counted, now) }
}

// A time for which an alarm was on, and which has ended.
pub data Episode { fired: Moment, cleared: Moment }

// `state` is where the readings left the alarm, which may still be active.
pub data History { episodes: List<Episode>, state: State }

// Follows an alarm through all of an inverter's readings, which have to be in order of time.
pub fn follow(observations: [Observation], timing: Timing) -> History {
  require every i in 1..observations.size { observations[i - 1].time < observations[i].time }

  claim is_state_after(result.state, observations, timing)
  claim result.episodes == episodes_in(observations, timing)

  // Whatever the gaps are, no alarm fires before its hold time has passed on the clock.
  claim if result.state.fired() is some(fired) { is_late_enough(fired, observations, timing) }
  claim every episode in result.episodes { is_late_enough(episode.fired, observations, timing) }

  // An alarm clears after it fired, and is never on twice at once.
  claim every episode in result.episodes { episode.fired < episode.cleared }
  claim every i in 1..result.episodes.size {
    result.episodes[i - 1].cleared < result.episodes[i].fired
  }

  var episodes = List<Episode>(), state = State.idle
  for at, observation in observations {
    // The state is all that the timer needs to remember of the readings so far.
    invariant is_state_after(state, observations[..at], timing)

    invariant if state is :pending(counted, last_met) {
      at > 0
        and last_met <= observations[at - 1].time
        and counted <= last_met - observations[0].time
    }

    invariant if state is :clearing(_, _, last_met) {
      at > 0 and last_met <= observations[at - 1].time
    }

    invariant if state.fired() is some(fired) {
      at > 0 and fired <= observations[at - 1].time and is_late_enough(fired, observations, timing)
    }

    invariant every episode in episodes {
      at > 0
        and episode.fired < episode.cleared <= observations[at - 1].time
        and is_late_enough(episode.fired, observations, timing)
    }

    invariant if state.fired() is some(fired) {
      every episode in episodes { episode.cleared < fired }
    }

    next = step(state, observation, timing)
    if state.fired() is some(fired) and next.fired() is none {
      episodes.push(Episode { fired, cleared: observation.time })
    }

    state = next
  }

  History { episodes, state }
}

// The rest of this file says what `follow` has to return. It looks back over the readings, and
// shares no code with the timer.

// Here and below, `wanted` is :when_true for the alarm's condition, or :clear_true for its clearing
// condition.
spec fn says_nothing_of(wanted: Signal, signal: Signal) -> Bool {
  signal is :both_undecided
    or (wanted, signal) is (:when_true, :only_when_undecided) | (:clear_true, :only_clear_undecided)
}

// The latest reading that said anything about a condition.
spec fn last_known(observations: [Observation], wanted: Signal) -> Observation? {
  last = try observations.last()
  if says_nothing_of(wanted, last.signal) {
    last_known(observations[..observations.size - 1], wanted)
  } else {
    last
  }
}

// How many microseconds a condition has lasted for since it was last false, leaving out gaps.
spec fn lasted(observations: [Observation], wanted: Signal, max_gap: Duration) -> Int {
  last = observations.last() else return 0
  earlier = observations[..observations.size - 1]
  if says_nothing_of(wanted, last.signal) { return lasted(earlier, wanted, max_gap) }
  previous = last_known(earlier, wanted) else return 0
  if last.signal != wanted or previous.signal != wanted { return 0 }

  apart = last.time.micros() - previous.time.micros()
  lasted(earlier, wanted, max_gap) + if apart > max_gap.micros() { 0 } else { apart }
}

// Whether the last of these readings clears an alarm that's on.
spec fn clears(observations: [Observation], timing: Timing) -> Bool {
  observations.last() is some(last)
    and last.signal is :clear_true
    and lasted(observations, :clear_true, timing.max_gap) >= timing.clearing_time.micros()
}

// When the alarm fired, if it's on after these readings.
pub spec fn on_since(observations: [Observation], timing: Timing) -> Moment? {
  last = try observations.last()
  if clears(observations, timing) { return none }
  if on_since(observations[..observations.size - 1], timing) is some(fired) { return fired }

  if last.signal is :when_true
      and lasted(observations, :when_true, timing.max_gap) >= timing.hold.micros() {
    last.time
  } else {
    none
  }
}

// How much of the hold time has been counted, if the alarm is waiting for the rest.
pub spec fn pending_for(observations: [Observation], timing: Timing) -> Duration? {
  if on_since(observations, timing) is not none
      or (try last_known(observations, :when_true)).signal is not :when_true {
    return none
  }

  Duration.checked_from_micros(try Int.of(lasted(observations, :when_true, timing.max_gap)))
}

// How much of the clearing time has been counted, if the alarm is on and waiting for the rest.
pub spec fn clearing_for(observations: [Observation], timing: Timing) -> Duration? {
  if on_since(observations, timing) is none
      or (try last_known(observations, :clear_true)).signal is not :clear_true {
    return none
  }

  Duration.checked_from_micros(try Int.of(lasted(observations, :clear_true, timing.max_gap)))
}

pub spec fn episodes_in(observations: [Observation], timing: Timing) -> [Episode] {
  last = observations.last() else return []
  earlier = observations[..observations.size - 1]
  if clears(observations, timing) and on_since(earlier, timing) is some(fired) {
    episodes_in(earlier, timing) + [Episode { fired, cleared: last.time }]
  } else {
    episodes_in(earlier, timing)
  }
}

pub spec fn is_state_after(state: State, observations: [Observation], timing: Timing) -> Bool {
  match on_since(observations, timing) {
    none => is_off_after(state, observations, timing)
    some(fired) => state.fired() == fired and is_on_after(state, observations, timing)
  }
}

spec fn is_off_after(state: State, observations: [Observation], timing: Timing) -> Bool {
  known = last_known(observations, :when_true) else return state is :idle
  if known.signal is not :when_true { return state is :idle }

  state is :pending(counted, last_met)
    and counted.micros() == lasted(observations, :when_true, timing.max_gap)
    and 0s <= counted < timing.hold
    and last_met == known.time
}

spec fn is_on_after(state: State, observations: [Observation], timing: Timing) -> Bool {
  known = last_known(observations, :clear_true) else return state is :active(_)
  if known.signal is not :clear_true { return state is :active(_) }

  state is :clearing(_, counted, last_met)
    and counted.micros() == lasted(observations, :clear_true, timing.max_gap)
    and 0s <= counted < timing.clearing_time
    and last_met == known.time
}

spec fn is_late_enough(fired: Moment, observations: [Observation], timing: Timing) -> Bool {
  observations.first() is some(first) and fired - first.time >= timing.hold
}

// A short spell of good readings never turns an alarm off. Whatever the gaps are, more than the
// clearing time has passed on the clock since each reading that ruled out clearing.
pub proof fn never_clears_early(observations: [Observation], timing: Timing) {
  require observations.size > 0,
    every i in 1..observations.size { observations[i - 1].time < observations[i].time }
  require on_since(observations[..observations.size - 1], timing) is not none,
    on_since(observations, timing) is none
  claim every observation in observations {
    if observation.signal is :when_true | :both_false | :only_when_undecided {
      observations[observations.size - 1].time - observation.time > timing.clearing_time
    }
  }

  count_fits_the_clock(observations, timing.max_gap)
}

proof fn count_fits_the_clock(observations: [Observation], max_gap: Duration) {
  require every i in 1..observations.size { observations[i - 1].time < observations[i].time }
  claim lasted(observations, :clear_true, max_gap) >= 0
  claim every observation in observations {
    observation.time <= observations[observations.size - 1].time
  }

  claim if last_known(observations, :clear_true) is some(known) and known.signal is :clear_true {
    known.time <= observations[observations.size - 1].time and every observation in observations {
      if observation.signal is :when_true | :both_false | :only_when_undecided {
        lasted(observations, :clear_true, max_gap) < known.time.micros() - observation.time.micros()
      }
    }
  }

  if observations.size > 0 {
    count_fits_the_clock(observations[..observations.size - 1], max_gap)
  }
}

// With no clearing time, one reading clears an alarm, and it's never left partway to clearing.
pub proof fn clears_at_once_by_default(observations: [Observation], timing: Timing) {
  require every i in 1..observations.size { observations[i - 1].time < observations[i].time }
  require timing.clearing_time == 0s
  claim clears(observations, timing) == (observations.last()?.signal == :clear_true)
  claim if on_since(observations, timing) is not none {
    last_known(observations, :clear_true)?.signal != :clear_true
  }

  claim clearing_for(observations, timing) is none

  count_fits_the_clock(observations, timing.max_gap)
  if observations.size > 0 {
    clears_at_once_by_default(observations[..observations.size - 1], timing)
  }
}
