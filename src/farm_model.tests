// A drawn farm: its rule file, its readings, and the report that README.md promises for them. This
// shares no code with the program.
import time

// The model has each kind's conditions again, in `verdict`.
table Kind | when: Str         | clear: Str {
  plain    | "t > 2"           | ""
  banded   | "t > 2"           | "clear when t < 2"
  latched  | "t > 2"           | "clear when v > 1 and t <= 2"
  either   | "v > 2 or t > 2"  | "clear when t < 2 and v < 2"
  both     | "t > 2 and v > 0" | "clear when v == 0"
  ratio    | "not t / v < 1.5" | ""
  distance | "abs(v - t) > 1"  | "clear when t == v"
  padded   | "t > 2"           | "clear when t + abs(v) <= 2"
  weak     | "t < peers(t)"    | "clear when t > peers(t)"
  lagging  | "t > 2"           | "clear when t <= 2 and v >= peers(t)"
}

// Every length of time in a run is a few of one of these.
table Unit | symbol: Str | length: Duration {
  minute   | "m"         | 1m
  second   | "s"         | 1s
  hour     | "h"         | 1h
  day      | "d"         | 24h
  milli    | "ms"        | 1ms
}

table Zone | suffix: Str | offset: Duration {
  utc      | "Z"         | 0s
  east     | "+05:30"    | 330m
  west     | "-08:00"    | -8h
}

// Their order by bytes isn't their order in a dictionary, or as numbers.
table Inverter | label: Str {
  ten          | "B10"
  nine         | "B9"
  small        | "a"
}

type Few = Int where 0 <= it <= 4
type Units = Int where 1 <= it <= 4
type Nudge = on_time | late | early  // A reading may be a microsecond off.
type MinPeers = Int where 1 <= it <= 2
type Alarm { kind: Kind, hold: Few, clearing_time: Few? }
type Line { zone: Zone, place_in_file: u8 }

// A reading's cells are on one row, on a row each, or on one row and then partly on another.
type Layout = whole | split(Line) | repeated(Line)

type Reading {
  inverter: Inverter,
  wait: Units,
  nudge: Nudge,
  t: Few?,
  v: Few?,
  line: Line,
  layout: Layout,
}

type Readings = List<Reading> where it.size <= 200
type Alarms = List<Alarm> where it.size <= 3

pub type Farm {
  first_alarm: Alarm,
  other_alarms: Alarms,
  readings: Readings,
  unit: Unit,
  max_gap: Units,
  max_gap_option: Units?,
  min_peers: MinPeers,
  loner: Inverter?,  // This one is in a group of its own.
}

// A clearing time needs a `clear when`.
fn Alarm.clearing_units(self) -> Few? {
  if @kind.clear == "" { none } else { @clearing_time }
}

fn Farm.hold(self, alarm: Alarm) -> Duration { @unit.length * alarm.hold }

fn Farm.clearing_time(self, alarm: Alarm) -> Duration {
  @unit.length * (alarm.clearing_units() else 0)
}

// How far apart readings may be in this run.
fn Farm.limit(self) -> Duration { @unit.length * (@max_gap_option else @max_gap) }

// The names go against the order of the file.
fn Farm.alarms(self) -> List<(Text, Alarm)> {
  alarms = [@first_alarm] + @other_alarms
  List.filled_by(alarms.size, at => ("alarm_{alarms.size - at}", alarms[at]))
}

pub fn Farm.rules(self) -> Text {
  alarms = @alarms().map(((name, alarm)) => {
    wait = alarm.clearing_units().map(units => "for {units}{@unit.symbol}") else ""
    "alarm {name} when {alarm.kind.when} for {alarm.hold}{@unit.symbol} {alarm.kind.clear} {wait}"
  })

  group = @loner.map(inverter => "group apart \"{inverter.label}\"") else ""
  limits = "max gap {@max_gap}{@unit.symbol}\nmin peers {@min_peers}"
  "measurements unused, t, v\n{limits}\n{group}\n{alarms.join("\n")}"
}

pub fn Farm.options(self) -> Text {
  @max_gap_option.map(units => "--max-gap {units}{@unit.symbol}") else ""
}

// All the inverters start together, just before a new year, so they often share a time.
fn Farm.series(self, inverter: Inverter) -> List<(Moment, Reading)> {
  var now = time.parse("2027-12-31T23:59:50Z") else panic("that's a time")
  @readings.filter(reading => reading.inverter == inverter).map(reading => {
    now += @unit.length * reading.wait
    nudge = match reading.nudge {
      :on_time => 0us
      :late => 1us
      :early => -1us
    }

    (now + nudge, reading)
  })
}

pub fn Farm.csv(self) -> Text {
  var rows = List<(u8, Text)>()
  for inverter in Inverter.all {
    for (moment, reading) in @series(inverter) {
      parts: List<(Line, Few?, Few?)> = match reading.layout {
        :whole => [(reading.line, reading.t, reading.v)]
        :split(other) => [(reading.line, reading.t, none), (other, none, reading.v)]
        :repeated(other) => [(reading.line, reading.t, reading.v), (other, reading.t, none)]
      }

      for (line, t, v) in parts {
        local = show_time(moment + line.zone.offset).replace("Z", line.zone.suffix)
        rows.push((line.place_in_file, "{cell(v)},{inverter.label},{local},{cell(t)}\n"))
      }
    }
  }

  "v,inverter,time,t\n{rows.sorted_by(row => row.0).map(row => row.1).join("")}"
}

fn cell(value: Few?) -> Text { value.map(n => "{n}") else "" }

fn show_time(moment: Moment) -> Text { "{time.Timestamp.of(moment)}" }

// Returns twice `peers(t)`. There are at most two peers, so there's nothing to sort.
fn Farm.twice_median(self, own: Inverter, now: Moment) -> Int? {
  peers = Inverter.all.filter(other => other != own and @loner != other and @loner != own)
  values = peers.filter_map(peer => {
    recent = @series(peer).filter(each => now - @limit() <= each.0 <= now)
    recent.filter_map(each => each.1.t).last()
  })

  if values.size < @min_peers { none } else { values[0] + values[values.size - 1] }
}

fn both(a: Bool?, b: Bool?) -> Bool? {
  if a == false or b == false { false } else if a is none or b is none { none } else { true }
}

// Returns whether `when` and the clearing condition are true. Each is none if it's undecided.
fn verdict(kind: Kind, t: Few?, v: Few?, twice_median: Int?) -> (Bool?, Bool?) {
  is_hot = t.map(n => n > 2)
  is_cool = t.map(n => n <= 2)
  match kind {
    :plain => (is_hot, is_cool)
    :banded => (is_hot, t.map(n => n < 2))
    :latched => (is_hot, both(v.map(n => n > 1), is_cool))
    :either => {
      clear = both(t.map(n => n < 2), v.map(n => n < 2))
      if is_hot == true or v is some(3..=4) { return (true, clear) }
      if t is none or v is none { (none, clear) } else { (false, clear) }
    }
    :both => (both(is_hot, v.map(n => n > 0)), v.map(n => n == 0))
    :ratio => {
      (some(top), some(bottom)) = (t, v) else return (none, none)
      if bottom == 0 { (none, none) } else { (2 * top >= 3 * bottom, 2 * top < 3 * bottom) }
    }
    :distance => {
      (some(a), some(b)) = (t, v) else return (none, none)
      (a > b + 1 or b > a + 1, a == b)
    }
    :padded => {
      (some(a), some(b)) = (t, v) else return (is_hot, none)
      (is_hot, a + b <= 2)
    }
    :weak => {
      (some(own), some(twice)) = (t, twice_median) else return (none, none)
      (2 * own < twice, 2 * own > twice)
    }
    :lagging => {
      (some(own), some(twice)) = (v, twice_median) else return (is_hot, both(is_cool, none))
      (is_hot, both(is_cool, 2 * own >= twice))
    }
  }
}

type Heard { time: Moment, is_met: Bool }

// There's no timer here. This walks back from the last reading, to add up how long it has lasted.
fn lasted(heard: [Heard], max_gap: Duration) -> Duration {
  var total = 0s, back = heard.size - 1
  while back > 0 and heard[back - 1].is_met {
    apart = heard[back].time - heard[back - 1].time
    if apart <= max_gap { total += apart }
    back -= 1
  }

  total
}

// One time that an alarm was on. `cleared` is none if it still is.
type Spell { fired: Moment, cleared: Moment? }

// All that one alarm made of one inverter's readings.
type Trace {
  inverter: Inverter,
  spells: List<Spell> = [],
  heard: List<Heard> = [],       // What's been heard of `when`, on the readings not skipped.
  recovery: List<Heard> = [],    // What's been heard of the clearing condition since it fired.
  undecided: List<Moment> = [],  // The readings since the last one that wasn't undecided.
  skipped: Int = 0,
}

fn Trace.is_on(self) -> Bool { @spells.last() is some(spell) and spell.cleared is none }

fn Farm.trace(self, alarm: Alarm, inverter: Inverter) -> Trace {
  var trace = Trace { inverter }
  for (now, reading) in @series(inverter) {
    (when, clear) = verdict(alarm.kind, reading.t, reading.v, @twice_median(inverter, now))
    is_undecided = clear is none and when != true
    if is_undecided { trace.undecided.push(now) } else { trace.undecided.clear() }
    if when is none and clear != true {
      trace.skipped += 1
    } else {
      trace.heard.push(Heard { time: now, is_met: when == true })
    }

    if trace.is_on() {
      if is_undecided { continue }
      trace.recovery.push(Heard { time: now, is_met: clear == true })
      if clear != true or lasted(trace.recovery, @limit()) < @clearing_time(alarm) { continue }
      trace.spells[trace.spells.size - 1].cleared = now
      trace.recovery.clear()
    } else if when == true and lasted(trace.heard, @limit()) >= @hold(alarm) {
      trace.spells.push(Spell { fired: now, cleared: none })
    }
  }

  trace
}

// Returns the report's lines, in the form that `normalized` gives.
pub fn Farm.report(self) -> List<Text> {
  var rows = List<(Int, Moment, Text)>(), notes = List<Text>()
  for (name, alarm) in @alarms() {
    traces = Inverter.all.map(inverter => @trace(alarm, inverter))
    rows.append(traces.flat_map(trace => table_rows(name, trace)))
    notes.append(traces.flat_map(trace => @status_notes(name, alarm, trace)))
    notes.append(skipped_notes(name, alarm.kind, traces))
    notes.append(Inverter.all.flat_map(inverter => @never_had_notes(name, alarm.kind, inverter)))
  }

  heading = if rows.is_empty() { "No alarms fired" } else { "INVERTER ALARM FIRED CLEARED" }
  listed = rows.sorted_by(each => (each.0, each.1)).map(each => each.2)
  [heading] + listed + [""] + notes + @inverter_notes() + [@summary()]
}

// Each row comes after what it's sorted by.
fn table_rows(name: Str, trace: Trace) -> List<(Int, Moment, Text)> {
  trace.spells.map(spell => {
    cleared = spell.cleared.map(show_time) else "still active"
    row = "{trace.inverter.label} {name} {show_time(spell.fired)} {cleared}"
    (Int(trace.inverter), spell.fired, row)
  })
}

fn Farm.status_notes(self, name: Str, alarm: Alarm, trace: Trace) -> List<Text> {
  label = trace.inverter.label
  var notes = List<Text>()
  if trace.is_on() {
    if @progress(trace.recovery, @clearing_time(alarm)) is some(counted) {
      notes.push("{name} is clearing on {label}, with {counted} counted")
    }

    if trace.undecided.first() is some(first) {
      notes.push("{name} is active on {label}, but undecided since {show_time(first)}")
    }
  } else if @progress(trace.heard, @hold(alarm)) is some(counted) {
    notes.push("{name} is pending on {label}, with {counted} counted")
  }

  notes
}

// Returns none unless the condition was met when it was last heard of.
fn Farm.progress(self, heard: [Heard], needed: Duration) -> Text? {
  if not (try heard.last()).is_met { return none }
  "{lasted(heard, @limit()).micros()}us of {needed.micros()}us"
}

fn skipped_notes(name: Str, kind: Kind, traces: [Trace]) -> List<Text> {
  skipped = traces.sum(trace => trace.skipped)
  if skipped == 0 { return [] }

  count = skipped.with_noun("reading", "readings")
  if kind is not :weak | :lagging {
    return ["{name} skipped {count}, for an empty cell or a division by zero"]
  }

  unheard = traces.filter(trace => trace.skipped > 0 and trace.heard.is_empty())
  ["{name} skipped {count}, for an empty cell, a division by zero or too few peers"]
    + unheard.map(trace => "{name} skipped every reading of {trace.inverter.label}")
}

// Names the values that this kind of alarm uses and the inverter never had, in order of bytes.
fn Farm.never_had_notes(self, name: Str, kind: Kind, inverter: Inverter) -> List<Text> {
  series = @series(inverter)
  if series.is_empty() { return [] }

  var spellings = List<Text>()
  if kind is :weak | :lagging and series.all(each => @twice_median(inverter, each.0) is none) {
    spellings.push("peers(t)")
  }

  if series.all(each => each.1.t is none) { spellings.push("t") }
  if kind is not :plain | :banded | :weak and series.all(each => each.1.v is none) {
    spellings.push("v")
  }

  spellings.map(spelling => "{name} never had a value for {spelling} on {inverter.label}")
}

// These notes belong to no alarm.
fn Farm.inverter_notes(self) -> List<Text> {
  var notes = List<Text>()
  if @loner is some(listed) and @series(listed).is_empty() {
    notes.push("Group apart lists {listed.label}, which has no readings")
  }

  for inverter in Inverter.all {
    (last, _) = @series(inverter).last() else continue
    if Inverter.all.any(other => @series(other).any(each => each.0 > last + @limit())) {
      notes.push("{inverter.label} has no readings after {show_time(last)}")
    }
  }

  notes
}

fn Farm.summary(self) -> Text {
  var inverter_count = 0, gap_count = 0
  for inverter in Inverter.all {
    times = @series(inverter).map(each => each.0)
    if not times.is_empty() { inverter_count += 1 }
    for at in 1..times.size {
      if times[at] > times[at - 1] + @limit() { gap_count += 1 }
    }
  }

  readings = @readings.size.with_noun("reading", "readings")
  inverters = inverter_count.with_noun("inverter", "inverters")
  gaps = gap_count.with_noun("gap", "gaps")
  "{readings} from {inverters}, with {gaps} of more than {@limit().micros()}us"
}

// Takes the padding and the periods out of a report, and puts its lengths of time in microseconds.
pub fn normalized(report: Str) -> List<Text> {
  report.lines().map(line => line.trim_suffix(".").words().map(in_microseconds).join(" "))
}

fn in_microseconds(word: Str) -> Text {
  if word != "0" and time.parse_duration(word) is some(length) {
    "{length.micros()}us"
  } else {
    word
  }
}
