// A rule file as it was written, before anything but its syntax has been checked.
import ./condition { Condition, Measurement }
import ./number { Number }
import ./parser { Count, Name, Parser }

pub data RuleFile {
  declared: List<Name>,
  used: List<Measurement>,  // The conditions' measurements are indexes into this list.
  mentions: List<Name>,     // Every place where a condition uses a measurement.
  max_gaps: List<Given<Duration>>,
  min_peers: List<Given<Count>>,
  groups: List<Group>,
  alarms: List<Alarm>,
}

// The value of a statement such as `max gap`, and where that value is in the file.
pub data Given<T> { value: T, offset: Size }

pub data Group { name: Name, inverters: List<Name> }

// With no `clear`, an alarm clears as soon as `when` is false.
pub data Alarm {
  name: Name,
  when: Condition,
  hold: Duration,
  clear: Condition?,
  clearing_time: Duration,
}

pub fn Alarm.uses_peers(self, measurements: [Measurement]) -> Bool {
  claim result == @refers_to_peers(measurements)

  for index, measurement in measurements {
    if measurement is :peers(..) and @uses_measurement(index) { return true }
  }

  false
}

// A measurement that's only inside a `peers(…)` doesn't count.
pub fn Alarm.uses_measurement(self, index: Size) -> Bool {
  claim result == @refers_to(index)

  @when.uses_measurement(index) or @clear?.uses_measurement(index) == true
}

pub spec fn Alarm.refers_to_peers(self, measurements: [Measurement]) -> Bool {
  any index, measurement in measurements { measurement is :peers(..) and @refers_to(index) }
}

pub spec fn Alarm.refers_to(self, index: Int) -> Bool {
  @when.refers_to(index) or (@clear is some(clear) and clear.refers_to(index))
}

pub spec fn Alarm.is_met_by(self, values: [Number?]) -> Bool { @when.is_surely(true, values) }

pub spec fn Alarm.is_cleared_by(self, values: [Number?]) -> Bool {
  match @clear {
    some(clear) => clear.is_surely(true, values)
    none => @when.is_surely(false, values)
  }
}

// Fails with a scan.ParseError at the first mistake.
pub fn parse(source: Str) -> RuleFile {
  claim if succeeds {
    every used in result.used {
      if used is :column(name) { result.mentions.any(mention => mention.text == name) }
    }
  }

  var input = Parser(source)
  var declared = List<Name>(), max_gaps = List<Given<Duration>>(), alarms = List<Alarm>()
  var min_peers = List<Given<Count>>(), groups = List<Group>()
  while input.offset() < source.size {
    if input.eat_keyword("measurements") {
      loop {
        declared.push(input.name("a measurement's name"))
        if not input.eat_symbol(",") { break }
      }
    } else if input.eat_keyword("max") {
      input.expect_keyword("gap")
      offset = input.offset()
      max_gaps.push(Given { value: input.duration(), offset })
    } else if input.eat_keyword("min") {
      input.expect_keyword("peers")
      offset = input.offset()
      min_peers.push(Given { value: input.count(), offset })
    } else if input.eat_keyword("group") {
      groups.push(parse_group(edit input))
    } else if input.eat_keyword("alarm") {
      alarms.push(parse_alarm(edit input))
    } else {
      fail input.expected("`alarm`, `group`, `min peers`, `measurements` or `max gap`")
    }
  }

  RuleFile {
    declared,
    used: input.used,
    mentions: input.mentions,
    max_gaps,
    min_peers,
    groups,
    alarms,
  }
}

fn parse_group(edit input: Parser) -> Group {
  name = input.name("the group's name")
  var inverters = List<Name>()
  loop {
    inverters.push(input.quoted_name("an inverter's name in quotes"))
    if not input.eat_symbol(",") { return Group { name, inverters } }
  }
}

fn parse_alarm(edit input: Parser) -> Alarm {
  name = input.name("the alarm's name")
  input.expect_keyword("when")
  when = input.condition()
  hold = parse_wait(edit input)
  if not input.eat_keyword("clear") {
    return Alarm { name, when, hold, clear: none, clearing_time: 0s }
  }

  input.expect_keyword("when")
  clear = input.condition()
  Alarm { name, when, hold, clear, clearing_time: parse_wait(edit input) }
}

// Returns how long the condition that was just parsed has to last.
fn parse_wait(edit input: Parser) -> Duration {
  if input.eat_keyword("for") { input.duration() } else { 0s }
}
