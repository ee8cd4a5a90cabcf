// The rational numbers of mathematics, which claims use to say what a Number stands for. None of
// this is built into the program.

// It's in lowest terms, so `==` compares values.
pub spec type Rational { pub readonly top: Int, pub readonly bottom: Int }
  claim @bottom > 0 and smaller_bottom(@top, @bottom, @bottom) is none

// Looks below `limit` for another bottom with which the same fraction can be written.
spec fn smaller_bottom(top: Int, bottom: Int, limit: Int) -> Int? {
  opaque

  require bottom > 0
  decreases max(limit, 0)
  claim if result is some(other) { 0 < other < limit and top * other % bottom == 0 }

  if limit <= 1 { return none }
  if top * (limit - 1) % bottom == 0 { limit - 1 } else { smaller_bottom(top, bottom, limit - 1) }
}

pub spec fn fraction(top: Int, bottom: Int) -> Rational {
  opaque

  require bottom > 0
  decreases bottom
  claim result.top * bottom == top * result.bottom

  other = smaller_bottom(top, bottom, bottom) else return Rational { top, bottom }
  prove top * other / bottom * bottom == top * other
  reduced = fraction(top * other / bottom, other)
  proof crosswise(reduced.top, reduced.bottom, top * other / bottom, other, top, bottom)
  reduced
}

pub spec fn integer(n: Int) -> Rational {
  claim result.top == n and result.bottom == 1

  Rational { top: n, bottom: 1 }
}

pub spec fn Rational.plus(self, other: Rational) -> Rational {
  opaque
  fraction(@top * other.bottom + other.top * @bottom, @bottom * other.bottom)
}

pub spec fn Rational.times(self, other: Rational) -> Rational {
  opaque
  fraction(@top * other.top, @bottom * other.bottom)
}

pub spec fn Rational.inverse(self) -> Rational {
  opaque

  require @top != 0

  if @top > 0 { fraction(@bottom, @top) } else { fraction(-@bottom, -@top) }
}

pub spec fn Rational.negated(self) -> Rational { @times(integer(-1)) }

pub spec fn Rational.minus(self, other: Rational) -> Rational { @plus(other.negated()) }

pub spec fn Rational.abs(self) -> Rational {
  if @top < 0 { @negated() } else { self }
}

pub spec fn Rational.sign(self) -> Int {
  if @top < 0 { -1 } else if @top == 0 { 0 } else { 1 }
}

proof fn crosswise(a: Int, b: Int, c: Int, d: Int, e: Int, f: Int) {
  require d > 0, a * d == c * b, c * f == e * d
  claim a * f == e * b
}

proof fn none_smaller(top: Int, bottom: Int, limit: Int, other: Int) {
  require bottom > 0, 0 < other < limit, top * other % bottom == 0
  decreases limit
  claim smaller_bottom(top, bottom, limit) is not none

  if other < limit - 1 { none_smaller(top, bottom, limit - 1, other) }
}

proof fn is_unique(a: Rational, b: Rational) {
  require a.top * b.bottom == b.top * a.bottom
  claim a == b

  if a.bottom < b.bottom { none_smaller(b.top, b.bottom, b.bottom, a.bottom) }
  if b.bottom < a.bottom { none_smaller(a.top, a.bottom, a.bottom, b.bottom) }
}

pub proof fn same_fraction(a: Int, b: Int, c: Int, d: Int) {
  require b > 0, d > 0, a * d == c * b
  claim fraction(a, b) == fraction(c, d)

  (x, y) = (fraction(a, b), fraction(c, d))
  is_unique(x, y)
}

pub proof fn own_fraction(a: Rational) { claim fraction(a.top, a.bottom) == a }

pub proof fn sign_of_fraction(a: Int, b: Int) {
  require b > 0
  claim (fraction(a, b).top > 0) == (a > 0), (fraction(a, b).top < 0) == (a < 0)
}

pub proof fn sum_of_fractions(a: Int, b: Int, c: Int, d: Int) {
  require b > 0, d > 0
  claim fraction(a, b).plus(fraction(c, d)) == fraction(a * d + c * b, b * d)

  (x, y) = (fraction(a, b), fraction(c, d))
  same_fraction(x.top * y.bottom + y.top * x.bottom, x.bottom * y.bottom, a * d + c * b, b * d)
}

pub proof fn product_of_fractions(a: Int, b: Int, c: Int, d: Int) {
  require b > 0, d > 0
  claim fraction(a, b).times(fraction(c, d)) == fraction(a * c, b * d)

  (x, y) = (fraction(a, b), fraction(c, d))
  same_fraction(x.top * y.top, x.bottom * y.bottom, a * c, b * d)
}

proof fn inverse_of_fraction(a: Int, b: Int) {
  require a != 0, b > 0
  claim fraction(a, b).top != 0
  claim fraction(a, b).inverse() == if a > 0 { fraction(b, a) } else { fraction(-b, -a) }

  x = fraction(a, b)
  if a > 0 {
    same_fraction(x.bottom, x.top, b, a)
  } else {
    same_fraction(-x.bottom, -x.top, -b, -a)
  }
}

pub proof fn quotient_of_fractions(a: Int, b: Int, c: Int, d: Int) {
  require b > 0, c != 0, d > 0
  claim fraction(c, d).top != 0
  claim fraction(a, b).times(fraction(c, d).inverse())
    == if c > 0 { fraction(a * d, b * c) } else { fraction(-(a * d), -(b * c)) }

  inverse_of_fraction(c, d)
  if c > 0 { product_of_fractions(a, b, d, c) } else { product_of_fractions(a, b, -d, -c) }
}

// The laws of arithmetic. The prover uses those that have an `about` by itself.

proof fn laws_of_sums(a: Rational, b: Rational) {
  about a.plus(b)
  claim a.plus(b) == b.plus(a)
  claim if b.top == 0 { a.plus(b) == a }
  claim if a.top >= 0 and b.top >= 0 {
    a.plus(b).top >= 0 and (a.plus(b).top == 0) == (a.top == 0 and b.top == 0)
  }

  claim if a.top <= 0 and b.top <= 0 {
    a.plus(b).top <= 0 and (a.plus(b).top == 0) == (a.top == 0 and b.top == 0)
  }
}

proof fn laws_of_products(a: Rational, b: Rational) {
  about a.times(b)
  claim a.times(b) == b.times(a)
  claim if b == integer(1) { a.times(b) == a }
  claim if b.top == 0 { a.times(b) == integer(0) }
  claim (a.times(b).top > 0) == ((a.top > 0 and b.top > 0) or (a.top < 0 and b.top < 0))
  claim (a.times(b).top == 0) == (a.top == 0 or b.top == 0)
}

proof fn laws_of_inverses(a: Rational) {
  require a.top != 0

  about a.inverse()
  claim a.times(a.inverse()) == integer(1)

  own_fraction(a)
  quotient_of_fractions(a.top, a.bottom, a.top, a.bottom)
  same_fraction(a.top.abs() * a.bottom, a.bottom * a.top.abs(), 1, 1)
}

pub proof fn only_zero(a: Rational) { claim (a.top == 0) == (a == integer(0)) }

pub proof fn regroup_sum(a: Rational, b: Rational, c: Rational) {
  claim a.plus(b).plus(c) == a.plus(b.plus(c))

  own_fraction(a)
  sum_of_fractions(a.top * b.bottom + b.top * a.bottom, a.bottom * b.bottom, c.top, c.bottom)
  sum_of_fractions(a.top, a.bottom, b.top * c.bottom + c.top * b.bottom, b.bottom * c.bottom)
}

pub proof fn regroup_product(a: Rational, b: Rational, c: Rational) {
  claim a.times(b).times(c) == a.times(b.times(c))

  own_fraction(a)
  product_of_fractions(a.top * b.top, a.bottom * b.bottom, c.top, c.bottom)
  product_of_fractions(a.top, a.bottom, b.top * c.top, b.bottom * c.bottom)
}

pub proof fn distribute(a: Rational, b: Rational, c: Rational) {
  claim a.plus(b).times(c) == a.times(c).plus(b.times(c))

  own_fraction(c)
  sum = a.top * b.bottom + b.top * a.bottom
  product_of_fractions(sum, a.bottom * b.bottom, c.top, c.bottom)
  sum_of_fractions(a.top * c.top, a.bottom * c.bottom, b.top * c.top, b.bottom * c.bottom)
  same_fraction(
    sum * c.top,
    a.bottom * b.bottom * c.bottom,
    a.top * c.top * (b.bottom * c.bottom) + b.top * c.top * (a.bottom * c.bottom),
    a.bottom * c.bottom * (b.bottom * c.bottom),
  )
}

// A difference has the sign that multiplying crosswise gives.
pub proof fn sign_of_difference(a: Rational, b: Rational) {
  claim (a.minus(b).top > 0) == (a.top * b.bottom > b.top * a.bottom)
  claim (a.minus(b).top < 0) == (a.top * b.bottom < b.top * a.bottom)

  own_fraction(a)
  sum_of_fractions(a.top, a.bottom, -b.top, b.bottom)
  sign_of_fraction(a.top * b.bottom - b.top * a.bottom, a.bottom * b.bottom)
}

pub proof fn swap_sums(a: Rational, b: Rational, c: Rational, d: Rational) {
  claim a.plus(b).plus(c.plus(d)) == a.plus(c).plus(b.plus(d))

  regroup_sum(b, c, d)
  regroup_sum(c, b, d)
}

pub proof fn swap_products(a: Rational, b: Rational, c: Rational, d: Rational) {
  claim a.times(b).times(c.times(d)) == a.times(c).times(b.times(d))

  regroup_product(c, b, d)
}

pub proof fn in_order(a: Rational, b: Rational, c: Rational) {
  require b.minus(a).top >= 0, c.minus(b).top >= 0
  claim c.minus(a).top >= 0

  sign_of_difference(b, a)
  sign_of_difference(c, b)
  sign_of_difference(c, a)
}

// Half of the size at which start + rate * size would reach 0.
pub spec fn half_way(start: Rational, rate: Rational) -> Rational {
  require start.top < 0, rate.top > 0
  claim result.top > 0

  proof sign_of_fraction(-start.top * rate.bottom, 2 * start.bottom * rate.top)

  fraction(-start.top * rate.bottom, 2 * start.bottom * rate.top)
}

pub proof fn stays_negative(start: Rational, rate: Rational, size: Rational) {
  require start.top < 0 or (start.top == 0 and rate.top < 0), size.top > 0
  require rate.top <= 0 or half_way(start, rate).minus(size).top >= 0
  claim start.plus(rate.times(size)).top < 0

  if rate.top <= 0 { return }
  most = half_way(start, rate)
  sign_of_difference(most, size)

  // This is what `half_way` is, multiplied out.
  prove most.top * (2 * start.bottom * rate.top) == -start.top * rate.bottom * most.bottom
  prove most.top * size.bottom * (2 * start.bottom * rate.top)
    >= size.top * most.bottom * (2 * start.bottom * rate.top)
  prove -start.top * rate.bottom * size.bottom >= size.top * 2 * start.bottom * rate.top
  own_fraction(start)
  sum_of_fractions(start.top, start.bottom, rate.top * size.top, rate.bottom * size.bottom)
  sign_of_fraction(
    start.top * (rate.bottom * size.bottom) + rate.top * size.top * start.bottom,
    start.bottom * (rate.bottom * size.bottom),
  )
}

pub proof fn swap_quotients(a: Rational, b: Rational, c: Rational, d: Rational) {
  claim if c.times(d).top != 0 {
    a.times(b).times(c.times(d).inverse()) == a.times(c.inverse()).times(b.times(d.inverse()))
  }

  if c.times(d).top == 0 { return }
  swap_products(c, d, c.inverse(), d.inverse())
  regroup_product(c.times(d).inverse(), c.times(d), c.inverse().times(d.inverse()))
  swap_products(a, b, c.inverse(), d.inverse())
}

pub proof fn size_of_product(a: Rational, b: Rational) {
  claim a.times(b).abs() == a.abs().times(b.abs())

  minus_one = integer(-1)
  swap_products(a, minus_one, b, minus_one)
  regroup_product(b, a, minus_one)
}
