import ./condition { Operator, Relation }
import ./panel_strings { for_each_string, string_count }
import ./parser { Parser }

fn answer_for(source: Str) -> Answer {
  var input = Parser(source)
  parsed = input.condition()
  reading_that_meets([parsed], input.used.size)
}

test "conditions that no reading meets" {
  source = each(
    "t > 80 and t < 70",
    "t > 80 and t <= 80",
    "80 < t < 70",
    "t == 1 and t != 1",
    "1 > 2",
    "t > t",
    "not (t > 70 or t < 80)",
    "a > b and b > 5 and a < 3",
    "a + b > 10 and a < 2 and b < 2",
    "t * 9 / 5 + 32 > 212 and t <= 100",
    "abs(t) < 0",
    "abs(f - 50) > 0.5 and 49.5 <= f <= 50.5",
    "abs(2 * b - 2 * a) > 20 and abs(a - b) < 5",
    "t / 0 > 1",
    "1 > t / 0",
    "abs(-2) < 2",
    "not t / (t - t) > 1",
    "v * i / 1000 > 5 and i * v < 4000",
    "100 * ac / dc < 90 and ac / dc > 0.95",
  )
  expect answer_for(source) == :impossible
}

test "conditions that only just have a reading" {
  expect answer_for("t >= 80 and t <= 80") == :example([whole(80)])
  expect answer_for("abs(f - 50) >= 1 and 49 <= f < 51") == :example([whole(49)])
  expect answer_for("t * 3 == 1") is :example([third]) and "{third}" == "1/3"
  expect answer_for("t > 80 and t < 80.0000000000000000000001") is :example(_)
}

test "a product of measurements is never ruled out by guesswork" {
  expect answer_for(each("v * i > 1000", "v * v < 0", "a / b > 1 and b / a > 0")) == :unsure
}

test "rules about many strings of panels are quick" {
  average = "({for_each_string("i#").join(" + ")}) / {string_count}"
  (failing, healthy) = each(
    ("i# < 0.5 and v# > 100", "(i# > 1 or v# < 50)"),
    ("i# < 0.8 * {average}", "i# > 0.9 * {average}"),
    ("abs(i# - {average}) > 2", "abs(i# - {average}) < 1"),
  )
  any_fails = for_each_string(failing).join(" or ")
  all_healthy = for_each_string(healthy).join(" and ")

  expect answer_for(any_fails) is :example(_) and answer_for(all_healthy) is :example(_)
  expect answer_for("({any_fails}) and {all_healthy}") == :impossible
}

test "choices that have nothing to do with a contradiction don't slow the search" {
  unrelated = for_each_string("i# != 0", count: 40).join(" and ")
  contradiction = each(
    "(t > 80 or v > 1000) and (t < 75 and v < 900 or t < 60 and v < 950)",
    "(a > 1 or b > 1) and (a < 0 or b > 1) and (a > 1 or b < 0) and (a < 0 or b < 0)",
    "abs(a - b) > 10 and (abs(a) < 1 and abs(b) < 1 or abs(a - 9) < 1 and abs(b - 9) < 1)",
  )
  expect answer_for("{unrelated} and {contradiction}") == :impossible
}

table Subject | text: Str {
  x           | "x"
  y           | "y"
  difference  | "x - y"
  distance    | "abs(y - x)"
  size        | "abs(-2 * x) / 2"
  product     | "x * y"
  quotient    | "x / y"
}

type Threshold = Int where -2 <= it <= 2
type Join = both | either | not_both | neither
type Clause { join: Join, subject: Subject, relation: Relation, threshold: Threshold }
type Clauses = List<Clause> where it.size <= 7

// The linear subjects' boundaries cut the plane into pieces, which each have a point on this grid.
test "the search agrees with trying a grid of readings" (clauses: Clauses) {
  var source = "x + y == y + x"
  for clause in clauses {
    comparison = "{clause.subject.text} {clause.relation.symbol} {clause.threshold}"
    source = match clause.join {
      :both => "({source}) and {comparison}"
      :either => "({source}) or {comparison}"
      :not_both => "not (({source}) and {comparison})"
      :neither => "not (({source}) or {comparison})"
    }
  }

  var input = Parser(source)
  parsed = input.condition()
  grid = List.filled_by(31, n => whole(i32(n - 15)).divided_by(whole(3)))
  is_met = grid.any(x => grid.any(y => parsed.truth([x, y]) is :yes))
  answer = answer_for(source)
  if clauses.all(clause => clause.subject is not :product | :quotient) {
    expect answer != :unsure and (answer is :example(_)) == is_met
  }

  if is_met { expect answer != :impossible }
}

// A factor has to come out of a product or a ratio just as it would in arithmetic. Then `==` can be
// met, and `!=` can't.
test "a product or a ratio is the same one, however its sides are scaled" {
  (p, q) = (each("1", "2", "-3", "0.5"), each("1", "2", "-3", "0.5"))
  (written, plain) = each(
    ("({p} * x) * ({q} * y)", "{p} * {q} * (y * x)"),
    ("({p} * x) / ({q} * y)", "{p} / {q} * (x / y)"),
    ("{p} / ({q} * y)", "{p} / {q} * (1 / y)"),
    ("({p} * x + {p}) / (y / {q} - 1)", "{p} * {q} * ((x + 1) / (y - {q}))"),
    ("abs({p} * x - {p} * y) / {q}", "abs({p}) / {q} * abs(y - x)"),
  )
  expect answer_for("{written} != {plain}") == :impossible
  expect answer_for("{written} == {plain} and {plain} != 0") != :impossible
}

test "a ratio isn't confused with its inverse, or with the product" {
  expect answer_for("x / y > 2 and {each("y / x", "x * y", "x / z", "abs(x)")} < 1") != :impossible
}

type Small = Int where -3 <= it <= 3
type Earlier { pick: u8, factor: Small }
type Step = joined(Earlier, Operator, Earlier) | distance(Earlier, Earlier)
type Steps = List<Step> where it.size <= 5

// Each step makes a quantity from earlier ones, both with and without factors. The condition says
// just what each of them comes to on one reading, so that reading meets it.
test "the search never rules out a reading that exists" (
  steps: Steps,
  x: Small,
  y: Small,
  is_negated: Bool,
) {
  var quantities: List<Text> = ["x", "y", "2"]
  for step in steps {
    (left, right) = match step {
      :joined(left, _, right) | :distance(left, right) => (left, right)
    }

    (a, b) = (quantities[left.pick % quantities.size], quantities[right.pick % quantities.size])
    for (p, q) in [(left.factor, right.factor), (1, 1)] {
      quantities.push(match step {
        :joined(_, operator, _) => "(({p} * {a}) {operator.symbol} ({q} * {b}))"
        :distance(..) => "abs({p} * {a} - {q} * {b})"
      })
    }
  }

  reading: List<Number?> = [whole(i32(x)), whole(i32(y)).divided_by(whole(2))]
  var facts = List<Text>()
  for quantity in quantities {
    var input = Parser("x + y > {quantity}")
    :comparison(_, _, parsed) = input.condition().form else panic("that's a comparison")
    value = parsed.value(reading) else continue
    facts.push(
      if is_negated {
        "not ({quantity} < {value} or {value} < {quantity})"
      } else {
        "{quantity} == {value}"
      }
    )
  }

  expect answer_for(facts.join(" and ")) != :impossible
}

// Ways to say that string # is more than 1 away from 8, and that it's less than WIDTH away.
const failing_spellings: [Str] = ["abs(i# - 8) > 1", "(i# < 7 or i# > 9)"]
const healthy_spellings: [Str] = ["abs(i# - 8) < WIDTH", "8 - WIDTH < i# < 8 + WIDTH"]

type Shape = any_fails | all_fail | neighbors_fail | total_deviation | total_of_two_levels

// Whatever the shape, the two conditions overlap just when a string can be failing and healthy at
// once. The work on them mustn't double with each string, or this would take days.
test "a rule about 24 strings is settled as it would be for a few, however it's written" {
  width = each("0.5", "1.5")
  healthy = for_each_string(each(healthy_spellings).replace("WIDTH", width))
  failing = for_each_string(each(failing_spellings))
  neighbors = List.filled_by(string_count - 1, n => (n, n + 1))

  (when, clear) = match each(Shape.all) {
    :any_fails => (failing.join(" or "), healthy.join(" and "))
    :all_fail => (failing.join(" and "), healthy.join(" or "))
    :neighbors_fail => (
      neighbors.map(((a, b)) => "{failing[a]} and {failing[b]}").join(" or "),
      neighbors.map(((a, b)) => "({healthy[a]} or {healthy[b]})").join(" and "),
    )
    :total_deviation =>
      ("{for_each_string("abs(i# - 8)").join(" + ")} > {string_count}", healthy.join(" and "))
    :total_of_two_levels => (
      "{for_each_string("i#").join(" + ")} > {string_count} * 9",
      for_each_string("(i# == 0 or i# == 8 + {width})").join(" and "),
    )
  }

  answer =
    answer_for(each("({when}) and ({clear})", "(sun < 100 or {clear}) and sun > 200 and ({when})"))
  expect if width == "0.5" { answer == :impossible } else { answer is :example(_) }
}

// Each clause rules out one way for some measurements to be high or low, so it takes all of them to
// make a contradiction, and no one choice is to blame.
test "choices about 24 other strings neither stall a case split nor change its answer" {
  count = each(1..=3)
  (high, low) = each(("x# > 1", "x# < 0"), ("abs(x# - 8) > 2", "abs(x# - 8) + abs(y) < 1"))
  clauses = List.filled_by(1 << count, bits => {
    options = List.filled_by(
      count,
      n => (if ((bits >> n) & 1) == 1 { high } else { low }).replace("#", "{n}"),
    )
    "({options.join(" or ")})"
  })

  others = for_each_string(each("i# != 0", "(i# == 1 or i# == 2 or i# == 5)"))
  expect answer_for((others + clauses).join(" and ")) == :impossible
  expect answer_for((others + clauses[1..]).join(" and ")) is :example(_)
}

test "a search that runs out of work says so, wherever it was, and never guesses" {
  var input = Parser(
    each(
      "abs(a) + abs(b) > 2 and -1 < a < 1 and -1 < b < 1",
      "abs(a) + abs(b) > 2 and -1 < a < 1 and -1 < b < 2 and a != 0",
    )
  )
  parsed = input.condition()
  answer = reading_that_meets([parsed], 2)
  var limit = 0
  while reading_that_meets([parsed], 2, limit) == :too_hard { limit += 5 }
  expect limit > 0 and reading_that_meets([parsed], 2, limit) == answer
}
