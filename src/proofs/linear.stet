// Lemmas for the claims in linear.stet.
part of linear

proof fn constant_at(line: Linear, point: Point) {
  require line.coefficients.is_empty()
  claim line.at(point) == line.constant.exact()

  unfold line.at(point)
  no_weights(line, point.values.size, point)
}

proof fn no_weights(line: Linear, count: Int, point: Point) {
  require every index in 0..count { line.weight(index) == integer(0) }
  claim line.sum_below(count, point) == line.constant.exact()

  if count > 0 { no_weights(line, count - 1, point) }
}

proof fn variable_below(line: Linear, index: Int, count: Int, point: Point) {
  require 0 <= index < count <= point.values.size, line.constant.exact() == integer(0)
  require every each in 0..count {
    line.weight(each) == integer(if each == index { 1 } else { 0 })
  }

  claim line.sum_below(count, point) == point.values[index]

  if index < count - 1 {
    variable_below(line, index, count - 1, point)
  } else {
    no_weights(line, index, point)
  }
}

proof fn sum_adds_up(
  sum: Linear,
  a: Linear,
  b: Linear,
  factor: Rational,
  count: Int,
  point: Point,
) {
  require sum.constant.exact() == a.constant.exact().plus(b.constant.exact().times(factor))
  require every index: Size {
    sum.weight(index) == a.weight(index).plus(b.weight(index).times(factor))
  }

  claim sum.sum_below(count, point)
    == a.sum_below(count, point).plus(b.sum_below(count, point).times(factor))

  if 0 < count <= point.values.size {
    last = count - 1
    (p, q, x) = (a.weight(last), b.weight(last), point.values[last])
    sum_adds_up(sum, a, b, factor, last, point)
    prove sum.weight(last) == p.plus(q.times(factor))
    rational.distribute(p, q.times(factor), x)
    rational.distribute(b.sum_below(last, point), q.times(x), factor)
    rational.regroup_product(q, factor, x)
    rational.regroup_product(q, x, factor)
    rational.swap_sums(
      a.sum_below(last, point),
      b.sum_below(last, point).times(factor),
      p.times(x),
      q.times(x).times(factor),
    )
  }
}
