import ./condition { Relation }
import ./parser { Parser }

fn answer_for(source: Str) -> Answer {
  var input = Parser(source)
  parsed = input.condition()
  reading_that_meets([parsed], input.used.size)
}

test "conditions that no reading meets" {
  source = each(
    "t > 80 and t < 70",
    "t > 80 and t <= 80",
    "80 < t < 70",
    "t == 1 and t != 1",
    "1 > 2",
    "t > t",
    "not (t > 70 or t < 80)",
    "a > b and b > 5 and a < 3",
    "a + b > 10 and a < 2 and b < 2",
    "t * 9 / 5 + 32 > 212 and t <= 100",
    "abs(t) < 0",
    "abs(f - 50) > 0.5 and 49.5 <= f <= 50.5",
    "abs(2 * b - 2 * a) > 20 and abs(a - b) < 5",
    "t / 0 > 1",
    "not t / (t - t) > 1",
    "v * i / 1000 > 5 and i * v < 4000",
    "100 * ac / dc < 90 and ac / dc > 0.95",
  )
  expect answer_for(source) == :impossible
}

test "conditions that only just have a reading" {
  expect answer_for("t >= 80 and t <= 80") == :example([whole(80)])
  expect answer_for("abs(f - 50) >= 1 and 49 <= f < 51") == :example([whole(49)])
  expect answer_for("t * 3 == 1") is :example([third]) and "{third}" == "1/3"
  expect answer_for("t > 80 and t < 80.0000000000000000000001") is :example(_)
}

test "a product of measurements is never ruled out by guesswork" {
  expect answer_for(each("v * i > 1000", "v * v < 0", "a / b > 1 and b / a > 0")) == :unsure
}

test "rules about many strings of panels are quick" {
  strings = List.filled_by(24, n => n)
  average = "({strings.map(n => "i{n}").join(" + ")}) / 24"
  (failing, healthy) = each(
    ("i# < 0.5 and v# > 100", "(i# > 1 or v# < 50)"),
    ("i# < 0.8 * {average}", "i# > 0.9 * {average}"),
    ("abs(i# - {average}) > 2", "abs(i# - {average}) < 1"),
  )
  any_fails = strings.map(n => failing.replace("#", "{n}")).join(" or ")
  all_healthy = strings.map(n => healthy.replace("#", "{n}")).join(" and ")

  expect answer_for(any_fails) is :example(_) and answer_for(all_healthy) is :example(_)
  expect answer_for("({any_fails}) and {all_healthy}") == :impossible
}

test "choices that have nothing to do with a contradiction don't slow the search" {
  unrelated = List.filled_by(40, n => "i{n} != 0").join(" and ")
  contradiction = each(
    "(t > 80 or v > 1000) and (t < 75 and v < 900 or t < 60 and v < 950)",
    "(a > 1 or b > 1) and (a < 0 or b > 1) and (a > 1 or b < 0) and (a < 0 or b < 0)",
    "abs(a - b) > 10 and (abs(a) < 1 and abs(b) < 1 or abs(a - 9) < 1 and abs(b - 9) < 1)",
  )
  expect answer_for("{unrelated} and {contradiction}") == :impossible
}

table Subject | text: Str {
  x           | "x"
  y           | "y"
  difference  | "x - y"
  distance    | "abs(y - x)"
  size        | "abs(-2 * x) / 2"
  product     | "x * y"
  quotient    | "x / y"
}

type Threshold = Int where -2 <= it <= 2
type Join = both | either | not_both | neither
type Clause { join: Join, subject: Subject, relation: Relation, threshold: Threshold }
type Clauses = List<Clause> where it.size <= 7

// The linear subjects' boundaries cut the plane into pieces, which each have a point on this grid.
test "the search agrees with trying a grid of readings" (clauses: Clauses) {
  var source = "x + y == y + x"
  for clause in clauses {
    comparison = "{clause.subject.text} {clause.relation.symbol} {clause.threshold}"
    source = match clause.join {
      :both => "({source}) and {comparison}"
      :either => "({source}) or {comparison}"
      :not_both => "not (({source}) and {comparison})"
      :neither => "not (({source}) or {comparison})"
    }
  }

  var input = Parser(source)
  parsed = input.condition()
  grid = List.filled_by(31, n => whole(i32(n - 15)).divided_by(whole(3)))
  is_met = grid.any(x => grid.any(y => parsed.truth([x, y]) is :yes))
  answer = answer_for(source)
  if clauses.all(clause => clause.subject is not :product | :quotient) {
    expect answer != :unsure and (answer is :example(_)) == is_met
  }

  if is_met { expect answer != :impossible }
}
