// The conditions of the language, and whether a reading meets one.
import ./number { Number }

pub type Quantity =
  | constant(Number)
  | measurement(index: Size)  // This is its position in a reading's values.
  | abs(Quantity)
  | chain(first: Quantity, rest: List<(Operator, Quantity)>)  // It's worked out from left to right.

pub table Operator | symbol: Str {
  plus             | "+"
  minus            | "-"
  times            | "*"
  divided_by       | "/"
}

// A symbol comes before any other that it starts with, so that the parser can try them in order.
pub table Relation | symbol: Str | if_less: Bool | if_equal: Bool | if_greater: Bool {
  at_most          | "<="        | true          | true           | false
  below            | "<"         | true          | false          | false
  at_least         | ">="        | false         | true           | true
  above            | ">"         | false         | false          | true
  equal            | "=="        | false         | true           | false
  unequal          | "!="        | true          | false          | true
}

// `offset` is where the condition starts in the rule file, in bytes.
pub data Condition { offset: Size, form: Form }

pub type Form =
  | comparison(Quantity, Relation, Quantity)
  | negation(Condition)
  | all(List<Condition>)
  | any(List<Condition>)

pub type Truth = yes | no | unknown

// Returns none if the quantity needs a value that's missing, or divides by zero.
pub fn Quantity.value(self, values: [Number?]) -> Number? {
  match self {
    :constant(constant) => constant
    :measurement(index) => values[index]
    :abs(inner) => (try inner.value(values)).abs()
    :chain(first, rest) => {
      var total = try first.value(values)
      for (operator, operand) in rest {
        total = try operator.apply(total, try operand.value(values))
      }

      total
    }
  }
}

fn Operator.apply(self, left: Number, right: Number) -> Number? {
  match self {
    :plus => left.plus(right)
    :minus => left.minus(right)
    :times => left.times(right)
    :divided_by => left.divided_by(right)
  }
}

fn Relation.holds(self, left: Number, right: Number) -> Bool {
  order = left.compare(right)
  if order < 0 { @if_less } else if order == 0 { @if_equal } else { @if_greater }
}

// A comparison with no value is unknown, but the other side of an `and` or an `or` can still
// decide.
pub fn Condition.truth(self, values: [Number?]) -> Truth {
  match @form {
    :comparison(left, relation, right) => {
      a = left.value(values) else return :unknown
      b = right.value(values) else return :unknown
      if relation.holds(a, b) { :yes } else { :no }
    }
    :negation(inner) => opposite(inner.truth(values))
    :all(parts) => joined_truth(parts, values, decisive: :no)
    :any(parts) => joined_truth(parts, values, decisive: :yes)
  }
}

pub table opposite(truth: Truth) -> Truth {
  :yes     => :no
  :no      => :yes
  :unknown => :unknown
}

// One part that has the `decisive` answer settles the whole.
fn joined_truth(parts: [Condition], values: [Number?], decisive: Truth) -> Truth {
  var answer = opposite(decisive)
  for part in parts {
    truth = part.truth(values)
    if truth == decisive { return decisive }
    if truth is :unknown { answer = :unknown }
  }

  answer
}

pub fn Condition.uses_measurement(self, index: Size) -> Bool {
  match @form {
    :comparison(left, _, right) => left.uses_measurement(index) or right.uses_measurement(index)
    :negation(inner) => inner.uses_measurement(index)
    :all(parts) | :any(parts) => parts.any(part => part.uses_measurement(index))
  }
}

fn Quantity.uses_measurement(self, index: Size) -> Bool {
  match self {
    :constant(_) => false
    :measurement(used) => used == index
    :abs(inner) => inner.uses_measurement(index)
    :chain(first, rest) =>
      first.uses_measurement(index) or rest.any(((_, operand)) => operand.uses_measurement(index))
  }
}
