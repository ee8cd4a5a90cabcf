// Lemmas for the claims in linear.stet.
part of linear

proof fn constant_at(line: Linear, point: Point) {
  require line.coefficients.is_empty()
  claim line.at(point) == line.constant.exact()

  no_weights(line, point.values.size, point)
}

proof fn no_weights(line: Linear, count: Int, point: Point) {
  require every index in 0..count { line.weight(index) == integer(0) }
  claim line.sum_below(count, point) == line.constant.exact()

  if count > 0 { no_weights(line, count - 1, point) }
}

proof fn variable_below(line: Linear, index: Int, count: Int, point: Point) {
  require 0 <= index < count <= point.values.size, line.constant.exact() == integer(0)
  require every each in 0..count {
    line.weight(each) == integer(if each == index { 1 } else { 0 })
  }

  claim line.sum_below(count, point) == point.values[index]

  if index < count - 1 {
    variable_below(line, index, count - 1, point)
  } else {
    no_weights(line, index, point)
  }
}

proof fn sum_adds_up(
  sum: Linear,
  a: Linear,
  b: Linear,
  factor: Rational,
  count: Int,
  point: Point,
) {
  require sum.constant.exact() == a.constant.exact().plus(b.constant.exact().times(factor))
  require every index: Size {
    sum.weight(index) == a.weight(index).plus(b.weight(index).times(factor))
  }

  claim sum.sum_below(count, point)
    == a.sum_below(count, point).plus(b.sum_below(count, point).times(factor))

  if 0 < count <= point.values.size {
    last = count - 1
    (p, q, x) = (a.weight(last), b.weight(last), point.values[last])
    sum_adds_up(sum, a, b, factor, last, point)
    prove sum.weight(last) == p.plus(q.times(factor))
    rational.distribute(p, q.times(factor), x)
    rational.distribute(b.sum_below(last, point), q.times(x), factor)
    rational.regroup_product(q, factor, x)
    rational.regroup_product(q, x, factor)
    rational.swap_sums(
      a.sum_below(last, point),
      b.sum_below(last, point).times(factor),
      p.times(x),
      q.times(x).times(factor),
    )
  }
}

// Variables that an expression doesn't use make no difference to it.
pub proof fn more_variables(line: Linear, point: Point, longer: Point) {
  require line.width() <= point.values.size, point.values.is_prefix_of(longer.values)
  claim line.at(longer) == line.at(point)

  same_sums(line, longer.values.size, point, longer)
}

proof fn same_sums(line: Linear, count: Int, point: Point, longer: Point) {
  require line.width() <= point.values.size, point.values.is_prefix_of(longer.values)
  require 0 <= count <= longer.values.size
  claim line.sum_below(count, longer) == line.sum_below(min(count, point.values.size), point)

  if count > 0 { same_sums(line, count - 1, point, longer) }
}

// The order of an expression's variables makes no difference to it.
pub proof fn equal_expressions(a: Linear, b: Linear, point: Point) {
  require a == b
  claim a.at(point) == b.at(point) and a.width() == b.width()

  equal_sums(a, b, point.values.size, point)
}

proof fn equal_sums(a: Linear, b: Linear, count: Int, point: Point) {
  require a == b
  claim a.sum_below(count, point) == b.sum_below(count, point)

  if count > 0 { equal_sums(a, b, count - 1, point) }
}

// What a slack variable equals.
spec fn slack(inequality: Inequality, point: Point, margin: Rational) -> Rational {
  inequality.expression.at(point)
    .plus(margin.times(integer(if inequality.is_strict { -1 } else { 0 })))
}

// Says whether a point has the caller's variables, then the margin, and then the slack variables.
spec fn has_slack(full: Point, inequalities: [Inequality], margin: Size) -> Bool {
  full.values.size == margin + 1 + inequalities.size and every at, each in inequalities {
    each.expression.width() <= margin
      and full.values[margin + 1 + at] == slack(each, full, full.values[margin])
  }
}

spec fn Row.holds(self, full: Point) -> Bool {
  @defines < full.values.size
    and @equals.width() <= full.values.size
    and full.values[@defines] == @equals.at(full)
}

spec fn all_hold(rows: [Row], full: Point) -> Bool {
  every row in rows { row.holds(full) }
}

// The rows only ever say what follows from the meanings of the slack variables.
spec fn follow_from(rows: [Row], inequalities: [Inequality], margin: Size) -> Bool {
  every full: Point {
    if has_slack(full, inequalities, margin) { all_hold(rows, full) }
  }
}

spec fn Row.is_broken(self, margin: Size) -> Bool {
  sign = @equals.constant.exact().sign()
  @defines >= margin and (sign < 0 or (sign == 0 and @equals.weight(margin).sign() < 0))
}

// Says whether no variable could make this row's slack variable any larger.
spec fn Row.is_stuck(self, margin: Size) -> Bool {
  every index, coefficient in @equals.coefficients {
    index == margin or (index > margin and coefficient.exact().sign() <= 0)
  }
}

// If there were a solution, a small enough margin would leave no slack variable negative. But this
// row says that its own is.
proof fn dead_end(row: Row, inequalities: [Inequality], margin: Size) {
  require row.is_broken(margin), row.is_stuck(margin)
  require every full: Point {
    if has_slack(full, inequalities, margin) { row.holds(full) }
  }

  claim every point: Point {
    if point.values.size == margin { not inequalities.all(each => each.is_true_at(point)) }
  } by {
    not_a_solution(point, row, inequalities, margin)
  }
}

proof fn not_a_solution(point: Point, row: Row, inequalities: [Inequality], margin: Size) {
  require row.is_broken(margin), row.is_stuck(margin), point.values.size == margin
  require every full: Point {
    if has_slack(full, inequalities, margin) { row.holds(full) }
  }

  claim not inequalities.all(each => each.is_true_at(point))

  if not inequalities.all(each => each.is_true_at(point)) { return }
  (start, rate) = (row.equals.constant.exact(), row.equals.weight(margin))
  most = if rate.top > 0 { rational.half_way(start, rate) } else { integer(1) }
  size = small_margin(inequalities, point, most)
  rational.stays_negative(start, rate, size)
  full = Point {
    values: point.values + [size] + inequalities.map(each => slack(each, point, size)),
  }

  prove every each in inequalities { each.expression.at(full) == each.expression.at(point) } by {
    more_variables(each.expression, point, full)
  }

  prove has_slack(full, inequalities, margin)

  // No slack variable is negative here, and yet the row for one of them adds up to less than 0.
  prove every index in margin..full.values.size { full.values[index].top >= 0 }
  stuck_sum(row, margin, full.values.size, full)
}

spec fn small_margin(inequalities: [Inequality], point: Point, most: Rational) -> Rational {
  require most.top > 0, every each in inequalities { each.is_true_at(point) }
  claim result.top > 0 and most.minus(result).top >= 0
  claim every each in inequalities { slack(each, point, result).top >= 0 }

  proof rational.sign_of_difference(most, most)

  if inequalities.is_empty() { return most }
  room = inequalities[0].expression.at(point)
  limit = if inequalities[0].is_strict and most.minus(room).top > 0 { room } else { most }
  size = small_margin(inequalities[1..], point, limit)
  proof {
    rational.sign_of_difference(most, room)
    rational.sign_of_difference(room, most)
    rational.sign_of_difference(room, room)
    rational.in_order(size, limit, most)
    if inequalities[0].is_strict { rational.in_order(size, limit, room) }
  }

  size
}

proof fn stuck_sum(row: Row, margin: Size, count: Int, full: Point) {
  require row.is_stuck(margin), margin < count <= full.values.size
  require every index in margin..full.values.size { full.values[index].top >= 0 }
  require row.equals.constant.exact().plus(row.equals.weight(margin).times(full.values[margin])).top
    < 0
  claim row.equals.sum_below(count, full).top < 0

  if count - 1 > margin {
    stuck_sum(row, margin, count - 1, full)
  } else {
    no_weights(row.equals, margin, full)
  }
}
