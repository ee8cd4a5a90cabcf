// Runs checked rules over every inverter, and writes up what happened.
import printf
import time
import unicode
import ./evaluate
import ./readings { Inverter }
import ./rule_file { Alarm }
import ./rules { Rules }

// One time that an alarm was on. `cleared` is none if it still is.
data Firing { inverter: Text, alarm: Text, fired: Moment, cleared: Moment? }

pub fn write(checked: Rules, inverters: [Inverter], max_gap: Duration) -> Text {
  var firings = List<Firing>(), notes = List<Text>()
  for alarm in checked.alarms {
    var undecided = 0
    for inverter in inverters {
      outcome = evaluate.outcome(alarm, inverter.readings, max_gap)
      undecided += outcome.undecided
      for episode in outcome.history.episodes {
        firings.push(Firing {
          inverter: inverter.name,
          alarm: alarm.name.text,
          fired: episode.fired,
          cleared: episode.cleared,
        })
      }

      match outcome.history.state {
        :idle => {}
        :active(fired) => firings.push(Firing {
          inverter: inverter.name,
          alarm: alarm.name.text,
          fired,
          cleared: none,
        })
        :pending(counted, _) => notes.push(pending_note(alarm, inverter, counted))
      }
    }

    if undecided > 0 { notes.push(undecided_note(alarm, undecided)) }
  }

  firings.sort_by(firing => (firing.inverter[..], firing.fired))
  notes.push(summary(inverters, max_gap))
  "{firings_table(firings)}\n{notes.join("\n")}"
}

fn firings_table(firings: [Firing]) -> Text {
  if firings.is_empty() { return "No alarms fired.\n" }

  var rows: List<List<Text>> = [["INVERTER", "ALARM", "FIRED", "CLEARED"]]
  for firing in firings {
    cleared = firing.cleared.map(show_time) else "still active"
    rows.push([firing.inverter, firing.alarm, show_time(firing.fired), cleared])
  }

  unicode.format_table(rows, [])
}

fn pending_note(alarm: Alarm, inverter: Inverter, counted: Duration) -> Text {
  name = printf.replace_control_chars(inverter.name)
  "{alarm.name.text} is pending on {name}, with {show_duration(counted)} of {show_duration(alarm.hold)} counted."
}

fn undecided_note(alarm: Alarm, count: Int) -> Text {
  skipped = count.with_noun("reading", "readings")
  "{alarm.name.text} skipped {skipped}, for an empty cell or a division by zero."
}

// The count of gaps shows whether the limit is so short that the timers hardly ever run.
fn summary(inverters: [Inverter], max_gap: Duration) -> Text {
  total = inverters.sum(inverter => inverter.readings.size).with_noun("reading", "readings")
  sources = inverters.size.with_noun("inverter", "inverters")
  gaps = inverters
    .sum(inverter => evaluate.count_gaps(inverter.readings, max_gap))
    .with_noun("gap", "gaps")
  "{total} from {sources}, with {gaps} of more than {show_duration(max_gap)}."
}

fn show_time(moment: Moment) -> Text { "{time.Timestamp.of(moment)}" }

// Shows 1h rather than 1h0m0s, as a rule would have it.
fn show_duration(duration: Duration) -> Text {
  time.format_duration(duration).replace("m0s", "m").replace("h0m", "h")
}
