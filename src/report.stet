// Runs checked rules over every inverter, and writes up what happened.
import printf
import time
import unicode
import ./condition { Measurement }
import ./evaluate { Outcome }
import ./readings { Inverter, Readings }
import ./rule_file { Alarm, Group }
import ./rules { Rules }
import ./timer

// One time that an alarm was on. `cleared` is none if it still is.
data Firing { inverter: Text, alarm: Text, fired: Moment, cleared: Moment? }

// An inverter's name can be any text, so a note only ever shows it with no control characters.
data InverterName { raw: Text }

InverterName is Shown {
  fn text(self) -> Text { printf.replace_control_chars(@raw) }
}

type Note =
  | pending(alarm: Text, inverter: InverterName, counted: Duration, hold: Duration)
  | clearing(alarm: Text, inverter: InverterName, counted: Duration, clearing_time: Duration)
  | undecided(alarm: Text, inverter: InverterName, since: Moment)
  | skipped(alarm: Text, readings: Int, uses_peers: Bool)
  | never_judged(alarm: Text, inverter: InverterName)
  | never_had(alarm: Text, inverter: InverterName, spelling: Text)
  | absent(group: Text, inverter: InverterName)
  | silent(inverter: InverterName, last_heard: Moment)
  | unended_row(line: Int)

data Findings { firings: List<Firing>, notes: List<Note> }

pub fn write(checked: Rules, input: Readings, max_gap: Duration) -> Text {
  // What's laid out is what the timers found, with these alarms and this limit.
  claim any lay_out(found, counted, limit) returned text {
    result == text
      and are_findings_of(found, checked, input, max_gap)
      and counted == input
      and limit == max_gap
  }

  lay_out(findings(checked, input, max_gap), input, max_gap)
}

// The notes are in the report's order: each alarm's in turn, and then those on the readings.
fn findings(checked: Rules, input: Readings, max_gap: Duration) -> Findings {
  claim are_findings_of(result, checked, input, max_gap)

  (alarms, inverters) = (checked.alarms, input.inverters)
  var found = Findings { firings: [], notes: [] }
  for done, alarm in alarms {
    invariant found.firings
      == alarms[..done].flat_map(each => all_firings_of(each, inverters, max_gap))
    invariant found.notes
      == alarms[..done].flat_map(each => notes_on(each, checked, inverters, max_gap))

    found.add_alarm(alarm, checked, inverters, max_gap)
  }

  found.notes.append(absent_notes(checked.groups, inverters))
  found.notes.append(silent_notes(inverters, max_gap))
  if input.unended_row is some(line) { found.notes.push(:unended_row(line)) }

  found.firings.sort_by(firing => (firing.inverter[..], firing.fired))
  found
}

// Adds one alarm's firings and its notes, which are in the report's order here too.
fn Findings.add_alarm(
  edit self,
  alarm: Alarm,
  checked: Rules,
  inverters: [Inverter],
  max_gap: Duration,
) {
  claim @firings == old @firings + all_firings_of(alarm, inverters, max_gap)
  claim @notes == old @notes + notes_on(alarm, checked, inverters, max_gap)

  uses_peers = alarm.uses_peers(checked.measurements)
  var skipped = 0, never_judged = List<Note>()
  for at, inverter in inverters {
    invariant @firings == old @firings + all_firings_of(alarm, inverters[..at], max_gap)
    invariant @notes
      == old @notes + inverters[..at].flat_map(each => status_of(alarm, each, max_gap))
    invariant skipped == inverters[..at].sum(each => evaluate.skipped_in(alarm, each.readings))
    invariant never_judged
      == if uses_peers {
        inverters[..at].flat_map(each => never_judged_on(alarm, each))
      } else {
        []
      }

    evaluation = Evaluation(alarm, inverter, max_gap)
    @firings.append(evaluation.firings())
    @notes.append(evaluation.status_notes())
    skipped += evaluation.outcome.skipped
    if uses_peers { never_judged.append(evaluation.never_judged_notes()) }
  }

  @notes.append(skipped_notes(alarm, skipped, uses_peers))
  @notes.append(never_judged)
  @notes.append(never_had_notes(alarm, inverters, checked.measurements))
}

// What came of one alarm on one inverter.
type Evaluation { alarm: read Alarm, inverter: read Inverter, max_gap: Duration, outcome: Outcome }
  claim evaluate.is_outcome_of(@outcome, @alarm, @inverter.readings, @max_gap)

fn Evaluation.new(alarm: Alarm, inverter: Inverter, max_gap: Duration) -> Evaluation {
  Evaluation {
    alarm,
    inverter,
    max_gap,
    outcome: evaluate.outcome(alarm, inverter.readings, max_gap),
  }
}

fn Evaluation.inverter_name(self) -> InverterName { InverterName { raw: @inverter.name } }

fn Evaluation.firings(self) -> List<Firing> {
  claim result == firings_of(@alarm, @inverter, @max_gap)

  (alarm, inverter) = (@alarm.name.text, @inverter.name)
  var firings = @outcome.history.episodes.map(episode => Firing {
    inverter,
    alarm,
    fired: episode.fired,
    cleared: episode.cleared,
  })

  if @outcome.history.state.fired() is some(fired) {
    firings.push(Firing { inverter, alarm, fired, cleared: none })
  }

  firings
}

// Notes what the alarm was still waiting for when the inverter's readings ended.
fn Evaluation.status_notes(self) -> List<Note> {
  claim result == status_of(@alarm, @inverter, @max_gap)

  (alarm, state) = (@alarm.name.text, @outcome.history.state)
  var notes: List<Note> = match state {
    :idle | :active(_) => []
    :pending(counted, _) => [:pending(alarm, @inverter_name(), counted, @alarm.hold)]
    :clearing(_, counted, _) => [:clearing(alarm, @inverter_name(), counted, @alarm.clearing_time)]
  }

  if state.fired() is not none
      and evaluate.start_of_undecided_run(@alarm, @inverter.readings) is some(since) {
    notes.push(:undecided(alarm, @inverter_name(), since))
  }

  notes
}

fn Evaluation.never_judged_notes(self) -> List<Note> {
  claim result == never_judged_on(@alarm, @inverter)

  if @outcome.skipped != @inverter.readings.size { return [] }
  [:never_judged(@alarm.name.text, @inverter_name())]
}

fn skipped_notes(alarm: Alarm, skipped: Int, uses_peers: Bool) -> List<Note> {
  if skipped > 0 { [:skipped(alarm.name.text, skipped, uses_peers)] } else { [] }
}

// Notes each value that an alarm uses, and that's missing at every one of an inverter's readings.
fn never_had_notes(alarm: Alarm, inverters: [Inverter], measurements: [Measurement]) -> List<Note> {
  claim result == inverters.flat_map(inverter => never_had_on(alarm, inverter, measurements))

  indexes = List.filled_by(measurements.size, index => index)
  prove indexes == range_list(0, measurements.size)
  used = indexes.filter(index => alarm.uses_measurement(index))
  prove used == range_list(0, measurements.size).filter(index => alarm.refers_to(index))
  var notes = List<Note>()
  for done, inverter in inverters {
    invariant notes == inverters[..done].flat_map(each => never_had_on(alarm, each, measurements))

    missing = used.filter(index => inverter.readings.all(reading => reading.values[index] is none))
    prove missing == used.filter(
      index => inverter.readings.all(reading => reading.values.get(index) is some(none))
    )
    spellings = missing.map(index => measurements[index].text()).sorted()
    notes.append(
      spellings.map(
        spelling => Note.never_had(alarm.name.text, InverterName { raw: inverter.name }, spelling)
      )
    )
  }

  notes
}

fn absent_notes(groups: [Group], inverters: [Inverter]) -> List<Note> {
  claim result == groups.flat_map(group => absent_from(group, inverters))

  present = Set.of(inverters.map(inverter => inverter.name))
  prove every name: Text {
    present.has(name) == inverters.any(inverter => inverter.name == name)
  }

  var notes = List<Note>()
  for done, group in groups {
    invariant notes == groups[..done].flat_map(each => absent_from(each, inverters))

    absent = group.inverters.filter(listed => not present.has(listed.text))
    prove absent == group.inverters.filter(
      listed => not inverters.any(inverter => inverter.name == listed.text)
    )
    notes.append(absent.map(listed => Note.absent(group.name.text, InverterName {
      raw: listed.text,
    })))
  }

  notes
}

fn silent_notes(inverters: [Inverter], max_gap: Duration) -> List<Note> {
  claim result == inverters.flat_map(inverter => silence_of(inverter, inverters, max_gap))

  latest = inverters.filter_map(inverter => inverter.readings.last()?.time).max() else return []
  var notes = List<Note>()
  for inverter in inverters {
    if inverter.readings.last() is some(last) and timer.is_gap(last.time, latest, max_gap) {
      notes.push(:silent(InverterName { raw: inverter.name }, last.time))
    }
  }

  notes
}

fn lay_out(found: Findings, input: Readings, max_gap: Duration) -> Text {
  var lines = found.notes.map(show_note)
  lines.push(summary(input.inverters, max_gap))
  "{firings_table(found.firings)}\n{lines.join("\n")}"
}

fn firings_table(firings: [Firing]) -> Text {
  if firings.is_empty() { return "No alarms fired.\n" }

  var rows: List<List<Text>> = [["INVERTER", "ALARM", "FIRED", "CLEARED"]]
  for firing in firings {
    cleared = firing.cleared.map(show_time) else "still active"
    rows.push([firing.inverter, firing.alarm, show_time(firing.fired), cleared])
  }

  unicode.format_table(rows, [])
}

fn show_note(note: Note) -> Text {
  match note {
    :pending(alarm, inverter, counted, hold) =>
      "{alarm} is pending on {inverter}, with {show_count(counted, hold)}."
    :clearing(alarm, inverter, counted, clearing_time) =>
      "{alarm} is clearing on {inverter}, with {show_count(counted, clearing_time)}."
    :undecided(alarm, inverter, since) =>
      "{alarm} is active on {inverter}, but undecided since {show_time(since)}."
    :skipped(alarm, count, uses_peers) => {
      skipped = count.with_noun("reading", "readings")
      if uses_peers {
        "{alarm} skipped {skipped}, for an empty cell, a division by zero or too few peers."
      } else {
        "{alarm} skipped {skipped}, for an empty cell or a division by zero."
      }
    }
    :never_judged(alarm, inverter) => "{alarm} skipped every reading of {inverter}."
    :never_had(alarm, inverter, spelling) =>
      "{alarm} never had a value for {spelling} on {inverter}."
    :absent(group, inverter) => "Group {group} lists {inverter}, which has no readings."
    :silent(inverter, last_heard) => "{inverter} has no readings after {show_time(last_heard)}."
    :unended_row(line) =>
      "The last row, on line {line}, has no line ending, so it may have been cut short."
  }
}

fn show_count(counted: Duration, needed: Duration) -> Text {
  "{show_duration(counted)} of {show_duration(needed)} counted"
}

// The count of gaps shows whether the limit is so short that the timers hardly ever run.
fn summary(inverters: [Inverter], max_gap: Duration) -> Text {
  total = inverters.sum(inverter => inverter.readings.size).with_noun("reading", "readings")
  sources = inverters.size.with_noun("inverter", "inverters")
  gaps = inverters
    .sum(inverter => evaluate.count_gaps(inverter.readings, max_gap))
    .with_noun("gap", "gaps")
  "{total} from {sources}, with {gaps} of more than {show_duration(max_gap)}."
}

fn show_time(moment: Moment) -> Text { "{time.Timestamp.of(moment)}" }

// Shows 1h rather than 1h0m0s, as a rule would have it.
fn show_duration(duration: Duration) -> Text {
  time.format_duration(duration).replace("m0s", "m").replace("h0m", "h")
}

// The rest of this file says what `findings` has to return.

// Each time that an alarm was on is listed once, by inverter and then by time, and nothing else is.
spec fn are_findings_of(
  found: Findings,
  checked: Rules,
  input: Readings,
  max_gap: Duration,
) -> Bool {
  (alarms, inverters) = (checked.alarms, input.inverters)
  is_permutation(found.firings, alarms.flat_map(alarm => all_firings_of(alarm, inverters, max_gap)))
    and every i in 1..found.firings.size { is_in_order(found.firings[i - 1], found.firings[i]) }
    and found.notes
      == alarms.flat_map(alarm => notes_on(alarm, checked, inverters, max_gap))
        + checked.groups.flat_map(group => absent_from(group, inverters))
        + inverters.flat_map(inverter => silence_of(inverter, inverters, max_gap))
        + (if input.unended_row is some(line) { [Note.unended_row(line)] } else { [] })
}

spec fn is_in_order(a: Firing, b: Firing) -> Bool {
  a.inverter < b.inverter or (a.inverter == b.inverter and a.fired <= b.fired)
}

spec fn all_firings_of(alarm: Alarm, inverters: [Inverter], max_gap: Duration) -> [Firing] {
  inverters.flat_map(inverter => firings_of(alarm, inverter, max_gap))
}

// These depend on no other alarm, and on other inverters only through the readings' `peers(…)`.
spec fn firings_of(alarm: Alarm, inverter: Inverter, max_gap: Duration) -> [Firing] {
  observations = evaluate.observations_in(alarm, inverter.readings)
  timing = evaluate.timing_of(alarm, max_gap)
  ended = timer.episodes_in(observations, timing).map(episode => Firing {
    inverter: inverter.name,
    alarm: alarm.name.text,
    fired: episode.fired,
    cleared: episode.cleared,
  })

  fired = timer.on_since(observations, timing) else return ended
  ended + [Firing { inverter: inverter.name, alarm: alarm.name.text, fired, cleared: none }]
}

spec fn notes_on(alarm: Alarm, checked: Rules, inverters: [Inverter], max_gap: Duration) -> [Note] {
  statuses = inverters.flat_map(inverter => status_of(alarm, inverter, max_gap))
  skipped = Int.of(inverters.sum(inverter => evaluate.skipped_in(alarm, inverter.readings)))
    else return statuses
  uses_peers = alarm.refers_to_peers(checked.measurements)
  statuses
    + (if skipped > 0 { [Note.skipped(alarm.name.text, skipped, uses_peers)] } else { [] })
    + (if uses_peers { inverters.flat_map(each => never_judged_on(alarm, each)) } else { [] })
    + inverters.flat_map(inverter => never_had_on(alarm, inverter, checked.measurements))
}

spec fn never_had_on(alarm: Alarm, inverter: Inverter, measurements: [Measurement]) -> [Note] {
  range_list(0, measurements.size)
    .filter(index => alarm.refers_to(index))
    .filter(index => inverter.readings.all(reading => reading.values.get(index) is some(none)))
    .map(index => measurements[index].text())
    .sorted()
    .map(spelling => Note.never_had(alarm.name.text, InverterName { raw: inverter.name }, spelling))
}

spec fn never_judged_on(alarm: Alarm, inverter: Inverter) -> [Note] {
  if evaluate.skipped_in(alarm, inverter.readings) != inverter.readings.size { return [] }
  [Note.never_judged(alarm.name.text, InverterName { raw: inverter.name })]
}

spec fn status_of(alarm: Alarm, inverter: Inverter, max_gap: Duration) -> [Note] {
  waits_on(alarm, inverter, max_gap) + undecided_on(alarm, inverter, max_gap)
}

spec fn undecided_on(alarm: Alarm, inverter: Inverter, max_gap: Duration) -> [Note] {
  observations = evaluate.observations_in(alarm, inverter.readings)
  if timer.on_since(observations, evaluate.timing_of(alarm, max_gap)) is none { return [] }
  since = evaluate.undecided_since(alarm, inverter.readings) else return []
  [Note.undecided(alarm.name.text, InverterName { raw: inverter.name }, since)]
}

spec fn waits_on(alarm: Alarm, inverter: Inverter, max_gap: Duration) -> [Note] {
  observations = evaluate.observations_in(alarm, inverter.readings)
  timing = evaluate.timing_of(alarm, max_gap)
  if timer.clearing_for(observations, timing) is some(counted) {
    return [
      Note.clearing(
        alarm.name.text,
        InverterName { raw: inverter.name },
        counted,
        alarm.clearing_time,
      ),
    ]
  }

  counted = timer.pending_for(observations, timing) else return []
  [Note.pending(alarm.name.text, InverterName { raw: inverter.name }, counted, alarm.hold)]
}

spec fn absent_from(group: Group, inverters: [Inverter]) -> [Note] {
  group.inverters
    .filter(listed => not inverters.any(inverter => inverter.name == listed.text))
    .map(listed => Note.absent(group.name.text, InverterName { raw: listed.text }))
}

// An inverter has gone silent if any other was heard from more than `max_gap` after it last was.
spec fn silence_of(inverter: Inverter, inverters: [Inverter], max_gap: Duration) -> [Note] {
  last = inverter.readings.last() else return []
  is_outlasted = any other in inverters {
    other.readings.last() is some(later) and later.time - last.time > max_gap
  }

  if is_outlasted {
    [Note.silent(InverterName { raw: inverter.name }, last.time)]
  } else {
    []
  }
}
