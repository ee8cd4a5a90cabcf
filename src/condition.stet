// The conditions of the language, and whether a reading meets one.
import ./number { Number }
import ./rational { Rational }

// What one of a reading's values is. Conditions and the check treat both kinds alike.
pub type Measurement =
  | column(name: Text)
  | peers(spelling: Text, value: Quantity)  // The spelling has no spacing or comments.

pub Measurement is Shown {
  fn text(self) -> Text {
    match self {
      :column(name) => name
      :peers(spelling, _) => spelling
    }
  }
}

pub type Quantity =
  | constant(Number)
  | measurement(index: Size)  // This is its position in a reading's values.
  | abs(Quantity)
  | chain(first: Quantity, rest: List<(Operator, Quantity)>)  // It's worked out from left to right.

pub table Operator | symbol: Str {
  plus             | "+"
  minus            | "-"
  times            | "*"
  divided_by       | "/"
}

// A symbol comes before any other that it starts with, so that the parser can try them in order.
pub table Relation | symbol: Str | if_less: Bool | if_equal: Bool | if_greater: Bool {
  at_most          | "<="        | true          | true           | false
  below            | "<"         | true          | false          | false
  at_least         | ">="        | false         | true           | true
  above            | ">"         | false         | false          | true
  equal            | "=="        | false         | true           | false
  unequal          | "!="        | true          | false          | true
}

// `offset` is where the condition starts in the rule file, in bytes.
pub data Condition { offset: Size, form: Form }

// A range, such as `a < b < c`, holds its comparisons. It means `a < b and b < c`, but the check
// takes it as one part.
pub type Form =
  | comparison(Quantity, Relation, Quantity)
  | range(List<Condition>)
  | negation(Condition)
  | all(List<Condition>)
  | any(List<Condition>)

pub type Truth = yes | no | unknown

// Returns none if the quantity needs a value that's missing, or divides by zero.
pub fn Quantity.value(self, values: [Number?]) -> Number? {
  claim result?.exact() == @meaning(values)

  match self {
    :constant(constant) => constant
    :measurement(index) => values[index]
    :abs(inner) => (try inner.value(values)).abs()
    :chain(first, rest) => {
      var total = try first.value(values)
      for at, (operator, operand) in rest {
        invariant chain_meaning(total.exact(), rest, at, values) == @meaning(values)

        total = try operator.apply(total, try operand.value(values))
      }

      total
    }
  }
}

fn Operator.apply(self, left: Number, right: Number) -> Number? {
  claim result?.exact() == @meaning(left.exact(), right.exact())

  match self {
    :plus => left.plus(right)
    :minus => left.minus(right)
    :times => left.times(right)
    :divided_by => left.divided_by(right)
  }
}

fn Relation.holds(self, left: Number, right: Number) -> Bool {
  claim result == @meaning(left.exact(), right.exact())

  order = left.compare(right)
  if order < 0 { @if_less } else if order == 0 { @if_equal } else { @if_greater }
}

// A comparison with no value is unknown, but the other side of an `and` or an `or` can still
// decide.
pub fn Condition.truth(self, values: [Number?]) -> Truth {
  claim (result is :yes) == @is_surely(true, values)
  claim (result is :no) == @is_surely(false, values)

  match @form {
    :comparison(left, relation, right) => {
      a = left.value(values) else return :unknown
      b = right.value(values) else return :unknown
      if relation.holds(a, b) { :yes } else { :no }
    }
    :negation(inner) => opposite(inner.truth(values))
    :range(parts) | :all(parts) => joined_truth(parts, values, decisive: :no)
    :any(parts) => joined_truth(parts, values, decisive: :yes)
  }
}

pub table opposite(truth: Truth) -> Truth {
  :yes     => :no
  :no      => :yes
  :unknown => :unknown
}

// One part that has the `decisive` answer settles the whole.
fn joined_truth(parts: [Condition], values: [Number?], decisive: Truth) -> Truth {
  proved require decisive is not :unknown
  claim (result == decisive) == any part in parts { part.is_surely(decisive is :yes, values) }
  claim (result == opposite(decisive))
    == every part in parts { part.is_surely(decisive is :no, values) }

  var answer = opposite(decisive)
  for part in parts {
    truth = part.truth(values)
    if truth == decisive { return decisive }
    if truth is :unknown { answer = :unknown }
  }

  answer
}

pub fn Condition.uses_measurement(self, index: Size) -> Bool {
  claim result == @refers_to(index)

  match @form {
    :comparison(left, _, right) => left.uses_measurement(index) or right.uses_measurement(index)
    :negation(inner) => inner.uses_measurement(index)
    :range(parts) | :all(parts) | :any(parts) => parts.any(part => part.uses_measurement(index))
  }
}

fn Quantity.uses_measurement(self, index: Size) -> Bool {
  claim result == @refers_to(index)

  match self {
    :constant(_) => false
    :measurement(used) => used == index
    :abs(inner) => inner.uses_measurement(index)
    :chain(first, rest) =>
      first.uses_measurement(index) or rest.any(((_, operand)) => operand.uses_measurement(index))
  }
}

// The rest of this file says what a condition means, in rational numbers. It shares no code with
// the evaluation above.

// Says whether a reading settles that this condition is `answer`.
pub spec fn Condition.is_surely(self, answer: Bool, values: [Number?]) -> Bool {
  match @form {
    :comparison(left, relation, right) => left.meaning(values) is some(a)
      and right.meaning(values) is some(b)
      and relation.meaning(a, b) == answer
    :negation(inner) => inner.is_surely(not answer, values)
    :range(parts) | :all(parts) => if answer {
      every part in parts { part.is_surely(true, values) }
    } else {
      any part in parts { part.is_surely(false, values) }
    }
    :any(parts) => if answer {
      any part in parts { part.is_surely(true, values) }
    } else {
      every part in parts { part.is_surely(false, values) }
    }
  }
}

pub proof fn has_one_answer(whole: Condition) {
  claim every values: List<Number?> {
    not (whole.is_surely(true, values) and whole.is_surely(false, values))
  }

  if whole.form is :negation(inner) { has_one_answer(inner) }
  if whole.form is :range(parts) | :all(parts) | :any(parts) {
    prove every part in parts {
      every values: List<Number?> {
        not (part.is_surely(true, values) and part.is_surely(false, values))
      }
    } by {
      has_one_answer(part)
    }
  }
}

pub spec fn Relation.meaning(self, left: Rational, right: Rational) -> Bool {
  excess = left.minus(right).sign()
  match self {
    :at_most => excess <= 0
    :below => excess < 0
    :at_least => excess >= 0
    :above => excess > 0
    :equal => excess == 0
    :unequal => excess != 0
  }
}

pub spec fn Quantity.meaning(self, values: [Number?]) -> Rational? {
  match self {
    :constant(constant) => constant.exact()
    :measurement(index) => (try values.get(index))?.exact()
    :abs(inner) => inner.meaning(values)?.abs()
    :chain(first, rest) => chain_meaning(try first.meaning(values), rest, 0, values)
  }
}

// What a chain comes to, if the steps before `at` came to `total`.
pub spec fn chain_meaning(
  total: Rational,
  steps: [(Operator, Quantity)],
  at: Int,
  values: [Number?],
) -> Rational? {
  if not 0 <= at < steps.size { return total }
  (operator, operand) = steps[at]
  chain_meaning(try operator.meaning(total, try operand.meaning(values)), steps, at + 1, values)
}

pub spec fn Operator.meaning(self, left: Rational, right: Rational) -> Rational? {
  match self {
    :plus => left.plus(right)
    :minus => left.minus(right)
    :times => left.times(right)
    :divided_by => if right.sign() == 0 { none } else { left.times(right.inverse()) }
  }
}

pub spec fn Condition.refers_to(self, index: Int) -> Bool {
  match @form {
    :comparison(left, _, right) => left.refers_to(index) or right.refers_to(index)
    :negation(inner) => inner.refers_to(index)
    :range(parts) | :all(parts) | :any(parts) => any part in parts { part.refers_to(index) }
  }
}

spec fn Quantity.refers_to(self, index: Int) -> Bool {
  match self {
    :constant(_) => false
    :measurement(used) => used == index
    :abs(inner) => inner.refers_to(index)
    :chain(first, rest) => first.refers_to(index) or any step in rest { step.1.refers_to(index) }
  }
}

// A condition can't tell two readings apart by values that it doesn't refer to.
pub proof fn same_answers(whole: Condition, a: [Number?], b: [Number?]) {
  require every index: Size {
    if whole.refers_to(index) { identical(a.get(index), b.get(index)) }
  }

  claim every answer: Bool { whole.is_surely(answer, a) == whole.is_surely(answer, b) }

  match whole.form {
    :comparison(left, _, right) => {
      same_meaning(left, a, b)
      same_meaning(right, a, b)
    }
    :negation(inner) => same_answers(inner, a, b)
    :range(parts) | :all(parts) | :any(parts) => {
      prove every part in parts {
        every answer: Bool { part.is_surely(answer, a) == part.is_surely(answer, b) }
      } by {
        same_answers(part, a, b)
      }
    }
  }
}

proof fn same_meaning(whole: Quantity, a: [Number?], b: [Number?]) {
  require every index: Size {
    if whole.refers_to(index) { identical(a.get(index), b.get(index)) }
  }

  claim whole.meaning(a) == whole.meaning(b)

  if whole is :abs(inner) { same_meaning(inner, a, b) }
  if whole is :chain(first, rest) {
    same_meaning(first, a, b)
    prove every step in rest { step.1.meaning(a) == step.1.meaning(b) } by {
      same_meaning(step.1, a, b)
    }

    if first.meaning(a) is some(total) { same_chain(total, rest, 0, a, b) }
  }
}

proof fn same_chain(
  total: Rational,
  steps: [(Operator, Quantity)],
  at: Int,
  a: [Number?],
  b: [Number?],
) {
  require every step in steps { step.1.meaning(a) == step.1.meaning(b) }
  decreases max(steps.size - at, 0)
  claim chain_meaning(total, steps, at, a) == chain_meaning(total, steps, at, b)

  if not 0 <= at < steps.size { return }
  (operator, operand) = steps[at]
  if operand.meaning(a) is some(value) and operator.meaning(total, value) is some(next) {
    same_chain(next, steps, at + 1, a, b)
  }
}
