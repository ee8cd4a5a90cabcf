// Linear expressions, such as 2x - y + 5, and a solver for inequalities between them.
part proofs/linear

import ./number { Number, whole }
import ./rational { Rational, integer }

// Variables are numbered from 0. No coefficient is zero, so `==` compares meanings.
pub type Linear { coefficients: Map<Size, Number>, constant: Number }

// A value for each variable, for claims.
pub spec data Point { values: [Rational] }

// What the expression comes to. Any variable that the point has no value for is left out.
pub spec fn Linear.at(self, point: Point) -> Rational {
  opaque
  @sum_below(point.values.size, point)
}

spec fn Linear.sum_below(self, count: Int, point: Point) -> Rational {
  if not 0 < count <= point.values.size { return @constant.exact() }
  @sum_below(count - 1, point).plus(@weight(count - 1).times(point.values[count - 1]))
}

spec fn Linear.weight(self, index: Int) -> Rational {
  @coefficients.get(index)?.exact() else integer(0)
}

// Every variable in the expression is below this one.
pub spec fn Linear.width(self) -> Int {
  opaque

  claim result >= 0 and every index, _ in @coefficients { index < result }
  claim result == 0 or @coefficients.has(result - 1)

  last = @coefficients.entry_list().map(entry => Int(entry.key)).max() else return 0
  last + 1
}

pub fn constant(value: Number) -> Linear {
  claim result.width() == 0
  claim every point: Point { result.at(point) == value.exact() } by { constant_at(result, point) }

  Linear { coefficients: Map(), constant: value }
}

pub fn variable(index: Size) -> Linear {
  claim result.width() == index + 1
  claim every point: Point {
    if index < point.values.size { result.at(point) == point.values[index] }
  } by {
    variable_below(result, index, point.values.size, point)
  }

  Linear { coefficients: Map.of_pairs([(index, whole(1))]), constant: whole(0) }
}

// Returns none if the expression has a variable.
pub fn Linear.as_constant(self) -> Number? {
  claim every point: Point {
    if result is some(value) { @at(point) == value.exact() }
  } by {
    constant_at(self, point)
  }

  if @coefficients.is_empty() { @constant } else { none }
}

pub fn Linear.scaled(self, factor: Number) -> Linear {
  claim result.width() <= @width()
  claim every point: Point { result.at(point) == @at(point).times(factor.exact()) }

  constant(whole(0)).plus(self, factor)
}

// Adds `factor` times the other expression.
pub fn Linear.plus(take self, other: Linear, factor: Number) -> Linear {
  claim result.width() <= max(@width(), other.width())
  claim every point: Point {
    result.at(point) == @at(point).plus(other.at(point).times(factor.exact()))
  } by {
    sum_adds_up(result, self, other, factor.exact(), point.values.size, point)
  }

  for index, coefficient in other.coefficients {
    invariant @constant == old @constant
    invariant every each, _ in @coefficients {
      (old @coefficients).has(each) or other.coefficients.has(each)
    }

    invariant every each: Size {
      @weight(each)
        == if _rest.has(each) {
          (old self).weight(each)
        } else {
          (old self).weight(each).plus(other.weight(each).times(factor.exact()))
        }
    }

    total = @coefficient(index).plus(coefficient.times(factor))
    proof rational.only_zero(total.exact())
    if total.sign() == 0 {
      _ = @coefficients.swap_remove(index)
    } else {
      @coefficients[index] = total
    }
  }

  @constant = @constant.plus(other.constant.times(factor))
  self
}

// Splits off a factor, so that all the multiples of an expression leave the same one behind.
pub fn Linear.factored(self) -> (Number, Linear) {
  claim result.1.width() <= @width()
  claim every point: Point { @at(point) == result.1.at(point).times(result.0.exact()) } by {
    if @coefficients.is_empty() {
      constant_at(self, point)
    } else {
      rational.regroup_product(@at(point), result.0.exact().inverse(), result.0.exact())
    }
  }

  first = @coefficients.keys().min() else return (@constant, constant(whole(1)))
  factor = @coefficient(first)
  (factor, @scaled(whole(1).divided_by(factor) else panic("no coefficient is zero")))
}

fn Linear.coefficient(self, index: Size) -> Number { @coefficients.get(index) else whole(0) }

pub fn Linear.last_variable(self) -> Size? { @coefficients.keys().max() }

pub fn Linear.value(self, point: [Number]) -> Number {
  var total = @constant
  for index, coefficient in @coefficients { total = total.plus(coefficient.times(point[index])) }
  total
}

// This says that the expression is at least 0, or if it's strict, more than 0.
pub data Inequality { expression: Linear, is_strict: Bool }

pub fn Inequality.holds(self, point: [Number]) -> Bool {
  @expression.value(point).sign() >= if @is_strict { 1 } else { 0 }
}

pub fn Inequality.opposite(self) -> Inequality {
  claim every point: Point {
    if @expression.width() <= point.values.size { result.is_true_at(point) != @is_true_at(point) }
  }

  Inequality { expression: @expression.scaled(whole(-1)), is_strict: not @is_strict }
}

pub spec fn Inequality.is_true_at(self, point: Point) -> Bool {
  @expression.width() <= point.values.size
    and if @is_strict {
      @expression.at(point).sign() > 0
    } else {
      @expression.at(point).sign() >= 0
    }
}

// How much more work the solver may do. That's counted in terms that it writes, and not in seconds,
// so that rules get the same answer on every machine.
pub data Budget { left: Int }

pub data OverBudget {}

pub fn Budget.spend(edit self, work: Int) {
  if work > @left { fail OverBudget {} }
  @left -= work
}

// Returns a value for each variable that meets all the inequalities, or none if there isn't one. It
// meets the strict ones by `step`, where there's room.
pub fn solve(
  inequalities: [Inequality],
  variable_count: Size,
  step: Number,
  edit budget: Budget,
) -> List<Number>? {
  claim if succeeds and result is some(values) { values.size == variable_count }

  // It never misses a solution. That the one it returns is right is only tested.
  claim every point: Point {
    if succeeds
        and point.values.size == variable_count
        and inequalities.all(each => each.is_true_at(point)) {
      result is not none
    }
  }

  rows = try solved_rows(inequalities, variable_count, edit budget)
  margin = variable_count
  size = margin_that_fits(rows, margin, step)
  var point = List.filled(variable_count, whole(0))
  for row in rows {
    if row.defines < margin {
      point[row.defines] = row.equals.constant.plus(row.equals.coefficient(margin).times(size))
    }
  }

  point
}

pub fn has_solution(inequalities: [Inequality], variable_count: Size, edit budget: Budget) -> Bool {
  claim every point: Point {
    if succeeds
        and point.values.size == variable_count
        and inequalities.all(each => each.is_true_at(point)) {
      result
    }
  }

  solved_rows(inequalities, variable_count, edit budget) is not none
}

pub type Ceiling = no_solution | unlimited | at(Number)

// Returns the highest that a variable times `sign` gets in any solution. A strict inequality may
// keep it from quite getting there.
pub fn ceiling(
  index: Size,
  sign: Number,
  inequalities: [Inequality],
  variable_count: Size,
  edit budget: Budget,
) -> Ceiling {
  var rows = solved_rows(inequalities, variable_count, edit budget) else return :no_solution
  margin = variable_count
  loop {
    height =
      (rows.first_where(row => row.defines == index)?.equals else variable(index)).scaled(sign)
    entering = height.helpers(margin).min() else return :at(height.constant)

    // That variable can move until the first slack variable runs out.
    is_rising = height.coefficient(entering).sign() > 0
    var first: (Size, Number)? = none
    for at, row in rows {
      rate = row.equals.coefficient(entering)
      if row.defines < margin or rate.sign() != if is_rising { -1 } else { 1 } { continue }
      room = row.equals.constant.divided_by(rate.abs()) else panic("the rate isn't zero")
      if first is some((other, least))
          and (least.compare(room), rows[other].defines) < (0, row.defines) {
        continue
      }

      first = (at, room)
    }

    (at, _) = first else return :unlimited
    budget.spend(pivot_cost(rows, at, entering))
    pivot(edit rows, at, entering)
  }
}

// This is the simplex method. Each inequality gets a slack variable, which equals its expression
// and mustn't be negative. A strict one first has a margin taken off, which stands for a positive
// number that's as small as it needs to be. Each row defines one variable in terms of those with no
// row, which are all 0, apart from the margin. Always choosing the lowest variable keeps it from
// cycling.
fn solved_rows(
  inequalities: [Inequality],
  variable_count: Size,
  edit budget: Budget,
) -> List<Row>? {
  claim every point: Point {
    if succeeds
        and point.values.size == variable_count
        and inequalities.all(each => each.is_true_at(point)) {
      result is not none
    }
  }

  margin = variable_count  // The slack variables come after it.
  var rows = List<Row>()
  for at, inequality in inequalities {
    invariant follow_from(rows, inequalities, margin)

    equals =
      inequality.expression.plus(variable(margin), whole(if inequality.is_strict { -1 } else { 0 }))
    budget.spend(row_cost + equals.coefficients.size)
    rows.push(Row { defines: margin + 1 + at, equals })
  }

  while lowest_broken(rows, margin) is some(at) {
    helpers = rows[at].equals.helpers(margin)
    proof if helpers.is_empty() { dead_end(rows[at], inequalities, margin) }
    entering = try helpers.min()
    budget.spend(pivot_cost(rows, at, entering))
    pivot(edit rows, at, entering)
  }

  rows
}

const row_cost = 10  // Making a row takes about as long as writing this many terms.

type Row { defines: Size, equals: Linear }

// Returns the variables that could raise this expression. A slack variable can only rise from 0,
// but the caller's variables can move either way.
fn Linear.helpers(self, margin: Size) -> List<Size> {
  @coefficients.filter_map((index, coefficient) => {
    if index < margin or (index > margin and coefficient.sign() > 0) { some(index) } else { none }
  })
}

// Returns the position of the row for the lowest slack variable that's negative.
fn lowest_broken(rows: [Row], margin: Size) -> Size? {
  claim if result is some(at) { at < rows.size and rows[at].is_broken(margin) }

  var lowest: Size? = none
  for at, row in rows {
    is_negative = (row.equals.constant.sign(), row.equals.coefficient(margin).sign()) < (0, 0)
    if row.defines < margin or not is_negative { continue }
    if lowest is some(other) and rows[other].defines < row.defines { continue }
    lowest = at
  }

  lowest
}

fn pivot_cost(rows: [Row], at: Size, entering: Size) -> Int {
  changed = rows.count(row => row.equals.coefficients.has(entering))
  rows.size + changed * rows[at].equals.coefficients.size
}

// Makes a row define `entering`, and takes that variable out of all the other rows.
fn pivot(edit rows: List<Row>, at: Size, entering: Size) {
  claim every point: Point {
    if all_hold(old rows, point) { all_hold(rows, point) }
  }

  factor = whole(-1).divided_by(rows[at].equals.coefficient(entering))
    else panic("the variable is in the row")

  // This always equals 0, and has -1 as the coefficient of `entering`.
  zero = rows[at].equals.plus(variable(rows[at].defines), whole(-1)).scaled(factor)
  prove every point: Point {
    if all_hold(rows, point) {
      zero.at(point) == integer(0)
        and zero.width() <= point.values.size
        and entering < point.values.size
    }
  } by {
    rational.sign_of_difference(rows[at].equals.at(point), rows[at].equals.at(point))
  }

  rows[at] = Row { defines: entering, equals: variable(entering) }
  for edit row in rows {
    coefficient = row.equals.coefficient(entering)
    if coefficient.sign() != 0 { row.equals = row.equals.plus(zero, coefficient) }
  }
}

// Returns the largest margin, up to `step`, that leaves no slack variable negative.
fn margin_that_fits(rows: [Row], margin: Size, step: Number) -> Number {
  var size = step
  for row in rows {
    cost = row.equals.coefficient(margin).negated()
    if row.defines < margin or cost.sign() <= 0 { continue }
    most = row.equals.constant.divided_by(cost) else panic("the cost is positive")
    if most.compare(size) < 0 { size = most }
  }

  size
}
