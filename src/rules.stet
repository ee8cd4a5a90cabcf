// Checks a rule file. Only this module can make a Rules, so nothing runs on rules that it rejected.
import scan
import ./parser { Name }
import ./rule_file { Alarm, MaxGap, RuleFile }

pub type Rules {
  // The ones that alarms use, in the order of a reading's values.
  pub readonly measurements: List<Text>,
  pub readonly max_gap: Duration,
  pub readonly alarms: List<Alarm>,
}

// `offset` is a position in the rule file, in bytes.
pub data Problem { offset: Size, message: Text }

// The problems are in the order of the file.
pub data Rejected { problems: List<Problem> }

pub fn load(source: Str) -> Rules {
  file = rule_file.parse(source) catch scan.ParseError(e) {
    fail Rejected { problems: [Problem { offset: e.offset, message: e.message }] }
  }

  checked(file)
}

fn checked(take file: RuleFile) -> Rules {
  claim if succeeds {
    every mention in (old file).mentions {
      (old file).declared.any(name => name.text == mention.text)
    }
  }

  var problems = unknown_measurements(file.mentions, file.declared)
  problems.append(reserved_measurements(file.declared))
  problems.append(repeated_names(file.declared, "measurement"))
  problems.append(repeated_names(file.alarms.map(alarm => alarm.name), "alarm"))
  problems.append(max_gap_problems(file.max_gaps))
  if file.alarms.is_empty() {
    problems.push(Problem { offset: 0, message: "there are no alarms" })
  }

  if not problems.is_empty() {
    fail Rejected { problems: problems.sorted_by(each => each.offset) }
  }

  Rules { measurements: file.used, max_gap: file.max_gaps[0].length, alarms: file.alarms }
}

fn unknown_measurements(mentions: [Name], declared: [Name]) -> List<Problem> {
  claim result.is_empty()
    == every mention in mentions { declared.any(name => name.text == mention.text) }

  hint = if declared.is_empty() {
    "no `measurements` line declares any"
  } else {
    "the measurements are {declared.map(name => name.text).join(", ")}"
  }

  mentions
    .filter(mention => not declared.any(name => name.text == mention.text))
    .map(name => Problem {
      offset: name.offset,
      message: "unknown measurement `{name.text}`: {hint}",
    })
}

fn reserved_measurements(declared: [Name]) -> List<Problem> {
  declared.filter(name => name.text is "time" | "inverter").map(name => Problem {
    offset: name.offset,
    message: "`{name.text}` is a column of every reading, so it can't be a measurement",
  })
}

fn repeated_names(names: [Name], kind: Str) -> List<Problem> {
  var seen = Set<Text>(), problems = List<Problem>()
  for name in names {
    if seen.has(name.text) {
      problems.push(Problem {
        offset: name.offset,
        message: "{kind} `{name.text}` is declared twice",
      })
    }

    seen.add(name.text)
  }

  problems
}

// There's no default, since a wrong guess would quietly stop every timer, or count every silence.
fn max_gap_problems(max_gaps: [MaxGap]) -> List<Problem> {
  match max_gaps {
    [] => [
      Problem {
        offset: 0,
        message: "say how far apart readings may be, with a line such as `max gap 5m`",
      },
    ]
    [only] if only.length > 0s => []
    [only] => [Problem { offset: only.offset, message: "`max gap` has to be more than 0s" }]
    else => [Problem { offset: max_gaps[1].offset, message: "`max gap` is given twice" }]
  }
}
