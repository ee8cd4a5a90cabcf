import ./condition { Relation }
import ./panel_strings { for_each_string, string_count }

// Returns each problem as "LINE:COLUMN: MESSAGE".
fn problems_in(source: Str) -> List<Text> {
  _ = load(source) catch e {
    return e.problems.map(problem => {
      position = scan.position(source, problem.offset)
      "{position.line}:{position.column}: {problem.message}"
    })
  }

  []
}

test "statements may come in any order" {
  rules = load("alarm hot when t > 80\nmax gap 5m\nmeasurements unused, t")
  expect rules.measurements == [:column("t")] and rules.max_gap == 5m and rules.alarms.size == 1
}

test "every use of an unknown measurement is reported" {
  expect problems_in(
    "measurements t, v max gap 5m\nalarm a when T > 1\nclear when abs(2 * x) < 0 + 1 and T < 0"
  )
    == [
      "2:14: unknown measurement `T`: the measurements are t, v",
      "3:20: unknown measurement `x`: the measurements are t, v",
      "3:35: unknown measurement `T`: the measurements are t, v",
    ]
  expect problems_in("max gap 5m\nalarm a when t > 1")
    == ["2:14: unknown measurement `t`: no `measurements` line declares any"]
}

test "contradictions aren't looked for until every measurement is known" {
  expect problems_in("measurements t max gap 5m\nalarm a when t > 80 clear when T < 75")
    == ["2:32: unknown measurement `T`: the measurements are t"]
}

test "names can't be repeated, or be those of the fixed columns" {
  expect problems_in("max gap 5m\nalarm a when t > 1\nalarm a when t > 2\nmeasurements t, t, time")
    == [
      "3:7: alarm `a` is declared twice",
      "4:17: measurement `t` is declared twice",
      "4:20: `time` is a column of every reading, so it can't be a measurement",
    ]
  expect problems_in("max gap 5m alarm a when inverter > 1\nmeasurements inverter")
    == ["2:14: `inverter` is a column of every reading, so it can't be a measurement"]
}

test "a file needs an alarm, and one max gap that's above zero" {
  expect problems_in("") == [
    "1:1: say how far apart readings may be, with a line such as `max gap 5m`",
    "1:1: there are no alarms",
  ]

  start = "measurements t alarm a when t > 1\n"
  expect problems_in("{start}max gap 0s") == ["2:9: `max gap` has to be more than 0s"]
  expect problems_in("{start}max gap 1m max gap 1m") == ["2:20: `max gap` is given twice"]
}

// The statements start on the second line of a file that's otherwise sound.
fn problems_in_statements(statements: Str) -> List<Text> {
  problems_in("measurements t max gap 5m alarm a when t > 1\n{statements}")
}

test "a group's name can't be repeated, but may be an alarm's or a measurement's" {
  expect problems_in_statements(`group g "A" group g "B"`) == ["2:19: group `g` is declared twice"]
  expect problems_in_statements(`group a "A" group t "a", "A "`) == []
}

test "an inverter is listed at most once, and has a name" {
  expect problems_in_statements(`group g "A", "A"`) == ["2:14: inverter `A` is listed twice"]
  expect problems_in_statements(`group g "A" group h "", "A"`)
    == ["2:21: an inverter's name can't be empty", "2:25: inverter `A` is listed twice"]
}

test "min peers is 3 unless it's given, and has no upper limit" {
  (statement, count) = each(
    ("", 3),
    ("min peers 1", 1),
    ("min # Two will do.\npeers 0000000000000000000002", 2),
    ("min peers 99999999999999999999", Int.max_value()),
  )
  expect load("measurements t max gap 5m alarm a when t > 1 {statement}").min_peers == count
}

test "min peers takes a whole number from 1 up, once" {
  (text, found) =
    each(("0", "0"), ("00", "00"), ("-1", "-"), ("2.5", "2.5"), ("1e1", "1e1"), ("two", "two"))
  expect problems_in_statements("min peers {text}")
    == ["2:11: expected a whole number from 1 up, but found `{found}`"]
  expect problems_in_statements("min 2") == ["2:5: expected `peers`, but found `2`"]
  expect problems_in_statements("min peers 2 min peers 2") == ["2:23: `min peers` is given twice"]
}

test "peers, group and min can be names, even just before the statements that they start" {
  word = each("peers", "group", "min")
  next = each("", "min peers 2", "group {word} \"A\"")
  (declaration, alarm) = ("measurements {word}", "alarm {word} when 1 < {word}")
  expect problems_in_statements("{declaration} {alarm} {next}") == []
  expect problems_in_statements("{alarm} {declaration} {next}") == []
}

fn problems_in_alarm(clauses: Str) -> List<Text> {
  problems_in(
    "measurements t, v, i, other max gap 5m alarm first when other > 0 alarm a\n{clauses}"
  ).map(problem => problem.replace(" alarm `a` contradicts itself:", ""))
}

test "thresholds that leave a band, or just touch, are accepted" {
  clauses = each(
    "when t > 80 clear when t < 75",
    "when t > 80 clear when t <= 80",
    "when v < 200 clear when v > 210",
    "when t > 80 and v > 10 clear when t < 75",
    "when t > 80 or v > 10 clear when t < 75 and v < 9",
    "when abs(v - 230) > 20 clear when 220 < v < 240",
    "when v * i > 5000 clear when i * v / 1000 < 4.5",
    "when v * i > 5000 clear when t < 40 and not v * i > 5000",
  )
  expect problems_in_alarm(clauses) == []
}

test "a clearing threshold on the wrong side is rejected, with an example" {
  expect problems_in_alarm("when t > 80 clear when t < 85")
    == ["2:24: it would both fire and clear when t is 81"]
  expect problems_in_alarm("when t >= 80 clear when t <= 80")
    == ["2:25: it would both fire and clear when t is 80"]
  expect problems_in_alarm("when t > 80 or v > 10 clear when t < 75")
    == ["2:34: it would both fire and clear when t is 0 and v is 11"]
}

test "products that can't be kept apart are rejected" {
  expect problems_in_alarm("when v * i > 5000 clear when {each("v * i < 6000", "i < 1")}")
      is [problem]
    and problem.starts_with("2:30: one reading might both fire and clear it.")
}

test "a factor in a divisor moves the threshold the right way" {
  expect problems_in_alarm("when i / (2 * v) < 1 clear when i / v > 1.5") is [problem]
    and problem.starts_with("2:33: one reading might both fire and clear it.")
  expect problems_in_alarm("when i / (2 * v) < 1 clear when i / v >= 2") == []
  expect problems_in_alarm("when i / (2 * v) > 1 clear when i / v < 1.5") == []
}

test "an example names each measurement that the alarm uses, and no other" {
  expect problems_in_alarm("when not abs(t) != 0 clear when 1 == 1 + v and i - 1 == 0")
    == ["2:33: it would both fire and clear when t is 0 and v is 0 and i is 1"]
}

test "the check takes peers for a measurement that could be any number" {
  clear = "clear when v > 0.9 * peers( v )"
  expect problems_in_alarm("when peers(v) > 4000 and v < 0.8 * peers(v) {clear}") == []
  expect problems_in_alarm("when v < 0.8 * peers(v) {clear}") is [problem]
    and problem.starts_with("2:36: it would both fire and clear when v is -")
    and problem.contains(" and peers(v) is -")
  expect problems_in_alarm(each("when peers(abs(v)) < 0", "when peers(1) > 2")) == []
  expect problems_in_alarm("when 2 < peers(v) < 1") == ["2:6: this condition can never be true"]
  expect problems_in_alarm("when peers(v * i) > 80 clear when peers(i * v) < 75")
    == ["2:35: it would both fire and clear when peers(v*i) is 81 and peers(i*v) is 0"]
}

test "a measurement inside peers has to be declared" {
  expect problems_in_statements("alarm b when t < peers(x)")
    == ["2:24: unknown measurement `x`: the measurements are t"]
}

test "each alarm is checked, wherever it is in the file" {
  bad = each(0..3)
  alarms =
    [0, 1, 2].map(n => "alarm a{n} when t > 80 clear when t < {if n == bad { 85 } else { 75 }}")
  expect problems_in("{alarms.join("\n")} measurements t max gap 5m") == [
    "{bad + 1}:33: alarm `a{bad}` contradicts itself: it would both fire and clear when t is 81",
  ]
}

test "a syntax error is a rejection too" {
  expect problems_in("measurements t max gap 5m alarm a when t > 1\nalarm b when x >")
    == ["2:17: expected a measurement or a number, but found the end of the file"]
}

test "a condition, or a part of one, that can never be true is rejected" {
  expect problems_in_alarm("when t > 80 and t < 70") == ["2:6: this condition can never be true"]
  expect problems_in_alarm("when v > 1 or 80 < t < 70")
    == ["2:15: this condition can never be true"]
  expect problems_in_alarm("when t > 80 clear when t < 70 and t > 75")
    == ["2:24: this condition can never be true"]
  expect problems_in_alarm("when v > 1 and not (t > 80 and t < 70)")
    == ["2:21: this condition can never be true"]
  expect problems_in_alarm("when t > 80 clear when t < 70 or 2 < v < 1")
    == ["2:34: this condition can never be true"]
}

test "an alarm that could never clear is rejected" {
  expect problems_in_alarm("when t > 70 or t < 80")
    == ["2:6: this condition is always true, so it would never clear"]
}

test "a part that's always true is rejected, in either condition" {
  expect problems_in_alarm("when 1 > 0 clear when 2 > 0")
    == ["2:6: this condition is always true", "2:23: this condition is always true"]
  expect problems_in_alarm("when t > 1 and not (v > 70 or v < 80)")
    == ["2:21: this condition is always true"]
  expect problems_in_alarm("when t > 1 and (peers(v) > 1 or peers(v) < 2)")
    == ["2:17: this condition is always true"]
}

test "a range is one part, but the same comparisons joined by `and` are two" {
  expect problems_in_alarm(each("when 0 <= abs(v) < 5", "when t > 1 and not (5 > abs(v) >= 0)"))
    == []
  expect problems_in_alarm("when 0 <= abs(v) and abs(v) < 5")
    == ["2:6: this condition is always true"]
  expect problems_in_alarm("when t > 1 and -1 < 0 <= abs(v)")
    == ["2:16: this condition is always true"]
}

test "a product or a ratio is always true only if any value of its own would be" {
  expect problems_in_alarm("when t > 1 and {each("v * v >= 0", "v / v == 1")}") == []
  expect problems_in_alarm(
    "when t > 1 and ({each("v * i > 1 or i * v < 2", "v / i > 1 or v / i < 2")})"
  ) == ["2:17: this condition is always true"]
}

test "a part that always divides by zero is never true, and isn't also called always true" {
  expect problems_in_alarm("when t > 1 or v / 0 > 1") == ["2:15: this condition can never be true"]
}

table Subject | text: Str {
  t           | "t"
  v           | "v"
  size        | "abs(v)"
}

type Threshold = Int where -1 <= it <= 1

type Part =
  | compared(Subject, Relation, Threshold)
  | range(Threshold, Subject, Threshold)
  | negated(Part)
  | both(Part, Part)
  | either(Part, Part)

fn Part.text(self) -> Text {
  match self {
    :compared(subject, relation, threshold) => "{subject.text} {relation.symbol} {threshold}"
    :range(low, subject, high) => "{low} <= {subject.text} < {high}"
    :negated(inner) => "not ({inner.text()})"
    :both(left, right) => "({left.text()}) and ({right.text()})"
    :either(left, right) => "({left.text()}) or ({right.text()})"
  }
}

// Readings are counted in halves, so that they can fall between the thresholds.
table halves_of(subject: Subject, t: Int, v: Int) -> Int {
  :t    | _ | _ => t
  :v    | _ | _ => v
  :size | _ | _ => v.abs()
}

fn Part.holds(self, t: Int, v: Int) -> Bool {
  match self {
    :compared(subject, relation, threshold) => {
      excess = halves_of(subject, t, v) - 2 * threshold
      [relation.if_less, relation.if_equal, relation.if_greater][excess.sign() + 1]
    }
    :range(low, subject, high) => 2 * low <= halves_of(subject, t, v) < 2 * high
    :negated(inner) => not inner.holds(t, v)
    :both(left, right) => left.holds(t, v) and right.holds(t, v)
    :either(left, right) => left.holds(t, v) or right.holds(t, v)
  }
}

// Returns the smallest parts that have the same answer on every reading, if this one is at
// `column`.
fn Part.problems(self, column: Int) -> List<Text> {
  inside: List<Text> = match self {
    :compared(..) | :range(..) => []
    :negated(inner) => inner.problems(column + "not (".size)
    :both(left, right) | :either(left, right) =>
      left.problems(column + 1) + right.problems(column + @text().size - right.text().size - 1)
  }

  if not inside.is_empty() { return inside }

  halves = [-3, -2, -1, 0, 1, 2, 3]
  answers = halves.flat_map(t => halves.map(v => @holds(t, v)))
  if not answers.has(true) { return ["2:{column}: this condition can never be true"] }
  if not answers.has(false) { return ["2:{column}: this condition is always true"] }
  []
}

test "an alarm is rejected for just the parts that no reading could change" (
  part: Part,
  is_in_clear: Bool,
) {
  (before, after) = if is_in_clear {
    ("when i > 0 clear when i < 0 and (", ")")
  } else {
    ("when i > 0 and (", ") clear when i < 0")
  }

  expect problems_in_alarm("{before}{part.text()}{after}") == part.problems(before.size + 1)
}

fn problems_with_strings(when: Str, clear: Str) -> List<Text> {
  measurements = "t, v, {for_each_string("i#").join(", ")}"
  problems_in("measurements {measurements} max gap 5m\nalarm a when {when} clear when {clear}")
}

test "an alarm for every string being out of range, which clears when one is back, is accepted" {
  expect problems_with_strings(
    for_each_string("(i# < 7 or i# > 9)").join(" and "),
    for_each_string("abs(i# - 8) < 0.5").join(" or "),
  ) == []
}

test "an alarm on the strings' total deviation, which clears when all are in range, is accepted" {
  expect problems_with_strings(
    "{for_each_string("abs(i# - 8)").join(" + ")} > {string_count}",
    for_each_string("7.5 < i# < 8.5").join(" and "),
  ) == []
}

test "an alarm on a list of 600 status codes is accepted, in either order" {
  codes = List.filled_by(600, n => n)
  listed = each(codes, codes.reversed())
  is_one = listed.map(code => "t == {code}").join(" or ")
  is_none = listed.map(code => "t != {code}").join(" and ")
  expect problems_in_alarm(each("when {is_one}", "when {is_none} clear when {is_one}")) == []
}

test "a list of 3,000 codes is accepted as one part of a condition" {
  first = each(0, 1000)
  codes = List.filled_by(3000, n => "t == {first + n}").join(" or ")
  others = each("", "v != 1 or", "t < {first} or t > 9999 or")
  expect problems_in_alarm("when i > 0 and ({others} {codes}) clear when i < 0") == []
}

test "an alarm for any two strings reading nearly the same is accepted" {
  strings = List.filled_by(string_count, n => n)
  pairs = strings.flat_map(n => for_each_string("abs(i{n} - i#) < 0.1", count: n))
  expect problems_with_strings("t > 1 and ({pairs.join(" or ")})", "t < 0") == []
}

test "an alarm that also asks for each string to be in one of three modes is accepted" {
  modes = for_each_string("(i# == 1 or i# == 2 or i# == 5)").join(" and ")
  expect problems_with_strings(
    "{modes} and (v > 1 and t < 5 or abs(t) == 1) and (abs(t - v) == 4 or abs(v) < 2)"
      + " and abs(t - 1) == 4 and (t > 2 or abs(t - v) > 3)",
    "v > 2 or v - t == 2",
  ) == []
}
