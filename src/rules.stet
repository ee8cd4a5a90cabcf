// Checks a rule file. Only this module can make a Rules, so nothing runs on rules that it rejected.
import printf
import scan
import ./condition { Condition, Measurement }
import ./number { Number }
import ./parser { Count, Name }
import ./rule_file { Alarm, Given, Group, RuleFile }
import ./search

const default_min_peers = 3

pub type Rules {
  // The ones that alarms use, in the order of a reading's values.
  pub readonly measurements: List<Measurement>,
  pub readonly max_gap: Duration,
  pub readonly min_peers: Count,
  pub readonly groups: List<Group>,
  pub readonly alarms: List<Alarm>,
}
  claim @max_gap > 0s
  claim every alarm in @alarms { never_fires_and_clears(alarm) }

// `offset` is a position in the rule file, in bytes.
pub data Problem { offset: Size, message: Text }

// The problems are in the order of the file.
pub data Rejected { problems: List<Problem> }

pub fn load(source: Str) -> Rules {
  claim if succeeds {
    any rule_file.parse(text) returned file {
      text == source and result.are_those_in(file) and every used in result.measurements {
        if used is :column(wanted) { file.declared.any(name => name.text == wanted) }
      }
    }
  }

  file = rule_file.parse(source) catch scan.ParseError(e) {
    fail Rejected { problems: [Problem { offset: e.offset, message: e.message }] }
  }

  checked(file)
}

fn checked(take file: RuleFile) -> Rules {
  claim if succeeds {
    every mention in (old file).mentions {
      (old file).declared.any(name => name.text == mention.text)
    }
  }

  claim if succeeds { result.are_those_in(old file) }
  claim if succeeds {
    every alarm in result.alarms {
      every part in parts_in(alarm) { may_go_either_way(part, result.measurements.size) }
    }
  }

  var problems = unknown_measurements(file.mentions, file.declared)

  // A misspelled name would make its thresholds look unrelated to the others.
  if problems.is_empty() {
    problems = file.alarms.flat_map(alarm => problems_with(alarm, file.used))
  }

  problems.append(reserved_measurements(file.declared))
  problems.append(declared_twice(file.declared, "measurement"))
  problems.append(declared_twice(file.alarms.map(alarm => alarm.name), "alarm"))
  problems.append(max_gap_problems(file.max_gaps))
  problems.append(declared_twice(file.groups.map(group => group.name), "group"))
  problems.append(listing_problems(file.groups.flat_map(group => group.inverters)))
  problems.append(given_twice(file.min_peers, "min peers"))
  if file.alarms.is_empty() {
    problems.push(Problem { offset: 0, message: "there are no alarms" })
  }

  if not problems.is_empty() {
    fail Rejected { problems: problems.sorted_by(each => each.offset) }
  }

  Rules {
    measurements: file.used,
    max_gap: file.max_gaps[0].value,
    min_peers: file.min_peers.first()?.value else default_min_peers,
    groups: file.groups,
    alarms: file.alarms,
  }
}

fn unknown_measurements(mentions: [Name], declared: [Name]) -> List<Problem> {
  claim result.is_empty()
    == every mention in mentions { declared.any(name => name.text == mention.text) }

  hint = if declared.is_empty() {
    "no `measurements` line declares any"
  } else {
    "the measurements are {declared.map(name => name.text).join(", ")}"
  }

  mentions
    .filter(mention => not declared.any(name => name.text == mention.text))
    .map(name => Problem {
      offset: name.offset,
      message: "unknown measurement `{name.text}`: {hint}",
    })
}

fn reserved_measurements(declared: [Name]) -> List<Problem> {
  declared.filter(name => name.text is "time" | "inverter").map(name => Problem {
    offset: name.offset,
    message: "`{name.text}` is a column of every reading, so it can't be a measurement",
  })
}

// Returns each use of a name after its first.
fn repeats_in(names: [Name]) -> List<Name> {
  var seen = Set<Text>(), repeats = List<Name>()
  for name in names {
    if seen.has(name.text) { repeats.push(name) }
    seen.add(name.text)
  }

  repeats
}

fn declared_twice(names: [Name], kind: Str) -> List<Problem> {
  repeats_in(names)
    .map(name => Problem { offset: name.offset, message: "{kind} `{name.text}` is declared twice" })
}

fn listing_problems(inverters: [Name]) -> List<Problem> {
  empty = inverters
    .filter(name => name.text.is_empty())
    .map(name => Problem { offset: name.offset, message: "an inverter's name can't be empty" })

  repeated = repeats_in(inverters).filter(name => not name.text.is_empty()).map(name => Problem {
    offset: name.offset,
    message: "inverter `{printf.replace_control_chars(name.text)}` is listed twice",
  })

  empty + repeated
}

// Only the first repeat is reported.
fn given_twice<T>(values: [Given<T>], statement: Str) -> List<Problem> {
  repeat = values.get(1) else return []
  [Problem { offset: repeat.offset, message: "`{statement}` is given twice" }]
}

// There's no default, since a wrong guess would quietly stop every timer, or count every gap.
fn max_gap_problems(max_gaps: [Given<Duration>]) -> List<Problem> {
  match max_gaps {
    [] => [
      Problem {
        offset: 0,
        message: "say how far apart readings may be, with a line such as `max gap 5m`",
      },
    ]
    [only] if only.value <= 0s => [
      Problem { offset: only.offset, message: "`max gap` has to be more than 0s" },
    ]
    else => given_twice(max_gaps, "max gap")
  }
}

fn problems_with(alarm: Alarm, measurements: [Measurement]) -> List<Problem> {
  claim if result.is_empty() { never_fires_and_clears(alarm) }
  claim if result.is_empty() {
    every part in parts_in(alarm) { may_go_either_way(part, measurements.size) }
  }

  var flawed = flawed_parts(alarm.when, measurements.size, is_whole: true)
  if alarm.clear is some(clear) {
    flawed.append(flawed_parts(clear, measurements.size, is_whole: true))
  }

  if not flawed.is_empty() { return flawed.map(part => part.problem_in(alarm)) }

  clear = alarm.clear else {
    proof condition.has_one_answer(alarm.when)
    return []
  }

  message = match search.reading_that_meets([alarm.when, clear], measurements.size) {
    :impossible => return []
    :too_hard => return [too_hard(alarm, clear.offset)]
    :example(values) =>
      "it would both fire and clear {describe(values, [alarm.when, clear], measurements)}"
    :unsure => "one reading might both fire and clear it. Compare the same product or ratio in both conditions, with thresholds that don't overlap"
  }

  [contradiction(alarm, clear.offset, message)]
}

fn contradiction(alarm: Alarm, offset: Size, message: Str) -> Problem {
  Problem { offset, message: "alarm `{alarm.name.text}` contradicts itself: {message}" }
}

fn too_hard(alarm: Alarm, offset: Size) -> Problem {
  Problem {
    offset,
    message: "alarm `{alarm.name.text}` is too complicated to check for contradictions. Split it into smaller alarms, or compare the same quantity in `when` and `clear when`",
  }
}

// Why one part of a condition is rejected on its own.
type Flaw = never_true | always_true | too_hard

// `is_whole` is true if the part is all of a `when` or a `clear when`.
data FlawedPart { offset: Size, flaw: Flaw, is_whole: Bool }

// Returns the smallest parts that have a flaw. One side of an `or` or an `and` counts, since the
// alarm would quietly miss what that side was meant to catch, or to rule out.
fn flawed_parts(written: Condition, measurement_count: Size, is_whole: Bool) -> List<FlawedPart> {
  claim if result.is_empty() {
    every part in parts_of(written) { may_go_either_way(part, measurement_count) }
  }

  inside: List<FlawedPart> = match written.form {
    :comparison(..) | :range(_) => []
    :negation(inner) => flawed_parts(inner, measurement_count, is_whole: false)
    :all(parts) | :any(parts) =>
      parts.flat_map(part => flawed_parts(part, measurement_count, is_whole: false))
  }

  prove if inside.is_empty() and written.form is :all(parts) | :any(parts) {
    every part in parts {
      every each in parts_of(part) { may_go_either_way(each, measurement_count) }
    }
  }

  if not inside.is_empty() { return inside }

  flaw = flaw_of(written, measurement_count) else return []
  [FlawedPart { offset: written.offset, flaw, is_whole }]
}

fn flaw_of(part: Condition, measurement_count: Size) -> Flaw? {
  match search.reading_that_meets([part], measurement_count) {
    :example(_) | :unsure => {}
    :impossible => return :never_true
    :too_hard => return :too_hard
  }

  match search.reading_that_breaks(part, measurement_count) {
    :example(_) | :unsure => none
    :impossible => :always_true
    :too_hard => :too_hard
  }
}

fn FlawedPart.problem_in(self, alarm: Alarm) -> Problem {
  match @flaw {
    :never_true => contradiction(alarm, @offset, "this condition can never be true")
    :always_true if @is_whole and alarm.clear is none =>
      contradiction(alarm, @offset, "this condition is always true, so it would never clear")
    :always_true => contradiction(alarm, @offset, "this condition is always true")
    :too_hard => too_hard(alarm, @offset)
  }
}

// Describes a reading by the values that these conditions use.
fn describe(values: [Number], conditions: [Condition], measurements: [Measurement]) -> Text {
  var shown = List<Text>()
  for index, measurement in measurements {
    if conditions.any(each => each.uses_measurement(index)) {
      shown.push("{measurement} is {values[index]}")
    }
  }

  "when {shown.join(" and ")}"
}

// The rest of this file has the terms that its claims use.

// Steady readings could switch such an alarm on and off. This covers missing values too.
spec fn never_fires_and_clears(alarm: Alarm) -> Bool {
  every reading: List<Number?> {
    not (alarm.is_met_by(reading) and alarm.is_cleared_by(reading))
  }
}

// The searches for a reading on which it's true, and for one on which it's false, both finished
// without ruling one out.
spec fn may_go_either_way(part: Condition, measurement_count: Size) -> Bool {
  search.reading_that_meets([part], measurement_count) is :example(_) | :unsure
    and search.reading_that_breaks(part, measurement_count) is :example(_) | :unsure
}

spec fn parts_in(alarm: Alarm) -> [Condition] {
  parts_of(alarm.when) + if alarm.clear is some(clear) { parts_of(clear) } else { [] }
}

spec fn parts_of(whole: Condition) -> [Condition] {
  match whole.form {
    :comparison(..) | :range(_) => [whole]
    :negation(inner) => [whole] + parts_of(inner)
    :all(parts) | :any(parts) => [whole] + parts.flat_map(part => parts_of(part))
  }
}

spec fn Rules.are_those_in(self, file: RuleFile) -> Bool {
  @alarms == file.alarms
    and @measurements == file.used
    and @groups == file.groups
    and (if file.min_peers is [given] {
      @min_peers == given.value
    } else {
      file.min_peers.is_empty() and @min_peers == 3
    })
    and file.max_gaps is [only]
    and @max_gap == only.value
}
