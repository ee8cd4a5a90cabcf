// Exact fractions of any size. With floats, 230.3 - 230.1 would be above 0.2, and a reading that's
// exactly on a threshold could fire an alarm.
import big { Integer }
import ./rational { Rational, integer }

// A Number is always in lowest terms, and is only large if it can't be small. So `==` compares
// values, and ordinary readings need no allocation.
pub type Number { form: Form }

type Form = small(Numerator, Denominator) | large(Box<Fraction>)
type Numerator = Int where it > Int.min_value()
type Denominator = Int where it > 0

type Fraction { numerator: Integer, denominator: Integer }
  claim @denominator.value() > 0

// The rational number that this stands for.
pub spec fn Number.exact(self) -> Rational {
  opaque
  rational.fraction(@top(), @bottom())
}

pub fn whole(n: i32) -> Number {
  claim result.exact() == integer(n)

  Number { form: :small(n, 1) }
}

const digits = ascii_set("0123456789")
const max_exponent_digits = 3  // That covers every float, and keeps a short text a short number.

// Reads a decimal such as 12, -0.5 or 1.2e-05.
pub fn parse(text: Str) -> Number? {
  (mantissa, exponent) = try split_exponent(text)
  (is_negative, unsigned) = split_sign(mantissa)
  (before_point, after_point) = unsigned.cut('.')
  places = after_point else ""
  all_digits = "{before_point}{places}"
  if all_digits.is_empty() or not all_digits.bytes.all(byte => digits.has(byte)) { return none }

  magnitude = scaled(all_digits, exponent - places.size)
  if is_negative { magnitude.negated() } else { magnitude }
}

fn split_sign(text: Str) -> (Bool, Str) {
  if text.strip_prefix("-") is some(rest) { (true, rest) } else { (false, text.trim_prefix("+")) }
}

fn split_exponent(text: Str) -> (Str, Int)? {
  at = text.find('e') else text.find('E') else return (text, 0)
  (is_negative, unsigned) = split_sign(text[at + 1..])
  if unsigned.size > max_exponent_digits { return none }
  exponent = try unsigned.parse_digits(10)
  (text[..at], if is_negative { -exponent } else { exponent })
}

// Returns the number with these digits, times ten to the power `exponent`.
fn scaled(all_digits: Str, exponent: Int) -> Number {
  if -18 <= exponent <= 0 and all_digits.parse_digits(10) is some(units) {
    return of_wide(units, Int(10).pow(-exponent))
  }

  big_units = Integer.parse_decimal(all_digits, all_digits.size) else panic("those are digits")
  ten = Integer.from_int(10)
  of_big(big_units.mul(ten.pow(max(exponent, 0))), ten.pow(max(-exponent, 0)))
}

fn of_wide(numerator: i128, denominator: i128) -> Number {
  require denominator > 0
  claim result.exact() == rational.fraction(numerator, denominator)

  if Int.of(numerator) is some(top)
      and top > Int.min_value()
      and Int.of(denominator) is some(bottom) {
    common = top.gcd(bottom)
    proof cancel(top / common, bottom / common, common, top, bottom)
    return Number { form: :small(top / common, bottom / common) }
  }

  of_big(Integer.from_i128(numerator), Integer.from_i128(denominator))
}

fn of_big(numerator: Integer, denominator: Integer) -> Number {
  proved require denominator.value() != 0
  claim result.exact()
    == if denominator.value() > 0 {
      rational.fraction(numerator.value(), denominator.value())
    } else {
      rational.fraction(-numerator.value(), -denominator.value())
    }

  common = Integer.from_sign_and_magnitude(
    denominator.negative,
    numerator.magnitude.gcd(denominator.magnitude),
  )
  top = divided_exactly(numerator, common)
  bottom = divided_exactly(denominator, common)
  proof if denominator.negative {
    cancel(top.value(), bottom.value(), -common.value(), -numerator.value(), -denominator.value())
  } else {
    cancel(top.value(), bottom.value(), common.value(), numerator.value(), denominator.value())
  }

  if top.to_int() is some(a) and a > Int.min_value() and bottom.to_int() is some(b) {
    return Number { form: :small(a, b) }
  }

  Number { form: :large(Box.of(Fraction { numerator: top, denominator: bottom })) }
}

// big's `gcd` isn't proved, so this checks that it gave a factor.
fn divided_exactly(multiple: Integer, factor: Integer) -> Integer {
  claim result.value() * factor.value() == multiple.value()

  division = multiple.div_rem_truncated(factor) else panic("a factor is never zero")
  if not division.remainder.is_zero() { panic("a factor leaves no remainder") }
  division.quotient
}

proof fn cancel(a: Int, b: Int, common: Int, top: Int, bottom: Int) {
  require common >= 0, bottom > 0, a * common == top, b * common == bottom
  claim b > 0 and rational.fraction(a, b) == rational.fraction(top, bottom)

  rational.same_fraction(a, b, top, bottom)
}

fn Number.fraction(self) -> Fraction {
  claim result.numerator.value() == @top() and result.denominator.value() == @bottom()

  match @form {
    :small(a, b) => Fraction { numerator: Integer.from_int(a), denominator: Integer.from_int(b) }
    :large(fraction) => fraction.value
  }
}

spec fn Number.top(self) -> Int {
  match @form {
    :small(numerator, _) => numerator
    :large(fraction) => fraction.numerator.value()
  }
}

spec fn Number.bottom(self) -> Int {
  claim result > 0

  match @form {
    :small(_, denominator) => denominator
    :large(fraction) => fraction.denominator.value()
  }
}

// Returns -1, 0 or 1.
pub fn Number.sign(self) -> Int {
  claim result == @exact().sign()

  proof rational.sign_of_fraction(@top(), @bottom())
  match @form {
    :small(numerator, _) => numerator.sign()
    :large(fraction) => fraction.numerator.sign()
  }
}

// Returns -1, 0 or 1, as this number is less than, equal to or greater than the other.
pub fn Number.compare(self, other: Number) -> Int {
  spec difference = @top() * other.bottom() - other.top() * @bottom()
  claim result == if difference < 0 { -1 } else if difference == 0 { 0 } else { 1 }
  claim result == @exact().minus(other.exact()).sign()

  proof {
    rational.product_of_fractions(other.top(), other.bottom(), -1, 1)
    rational.sum_of_fractions(@top(), @bottom(), -other.top(), other.bottom())
    rational.sign_of_fraction(difference, @bottom() * other.bottom())
  }

  if @form is :small(a, b) and other.form is :small(c, d) {
    (left, right) = (i128(a) * d, i128(c) * b)
    return if left < right { -1 } else if left == right { 0 } else { 1 }
  }

  (x, y) = (@fraction(), other.fraction())
  x.numerator.mul(y.denominator).compare(y.numerator.mul(x.denominator))
}

pub fn Number.negated(self) -> Number {
  claim result.exact() == @exact().negated()

  @times(whole(-1))
}

pub fn Number.abs(self) -> Number {
  claim result.exact() == @exact().abs()

  if @sign() < 0 { @negated() } else { self }
}

pub fn Number.plus(self, other: Number) -> Number {
  claim result.exact() == @exact().plus(other.exact())

  proof rational.sum_of_fractions(@top(), @bottom(), other.top(), other.bottom())
  if @form is :small(a, b) and other.form is :small(c, d) {
    return of_wide(i128(a) * d + i128(c) * b, i128(b) * d)
  }

  (x, y) = (@fraction(), other.fraction())
  of_big(
    x.numerator.mul(y.denominator).add(y.numerator.mul(x.denominator)),
    x.denominator.mul(y.denominator),
  )
}

pub fn Number.minus(self, other: Number) -> Number {
  claim result.exact() == @exact().minus(other.exact())

  @plus(other.negated())
}

pub fn Number.times(self, other: Number) -> Number {
  claim result.exact() == @exact().times(other.exact())

  proof rational.product_of_fractions(@top(), @bottom(), other.top(), other.bottom())
  if @form is :small(a, b) and other.form is :small(c, d) {
    return of_wide(i128(a) * c, i128(b) * d)
  }

  (x, y) = (@fraction(), other.fraction())
  of_big(x.numerator.mul(y.numerator), x.denominator.mul(y.denominator))
}

// Returns none if the divisor is zero.
pub fn Number.divided_by(self, divisor: Number) -> Number? {
  claim (result is none) == (divisor.exact().sign() == 0)
  claim if result is some(quotient) {
    quotient.exact() == @exact().times(divisor.exact().inverse())
  }

  if divisor.sign() == 0 { return none }
  proof rational.quotient_of_fractions(@top(), @bottom(), divisor.top(), divisor.bottom())
  if @form is :small(a, b) and divisor.form is :small(c, d) {
    return of_wide(i128(a) * d * c.sign(), i128(b) * c.abs())
  }

  (x, y) = (@fraction(), divisor.fraction())
  of_big(x.numerator.mul(y.denominator), x.denominator.mul(y.numerator))
}

// A number is shown as a decimal if it has one, and otherwise as a fraction, such as 1/3.
pub Number is Shown {
  fn text(self) -> Text {
    fraction = @fraction()
    places = fraction.denominator.magnitude.bit_length()  // It has fewer twos or fives than bits.
    shifted = fraction.numerator.abs().mul(Integer.from_int(10).pow(places))
    division = shifted.div_rem_truncated(fraction.denominator) else panic("it's never zero")
    if not division.remainder.is_zero() { return "{fraction.numerator}/{fraction.denominator}" }

    padded = division.quotient.decimal().pad_start(places + 1, '0')
    point = padded.size - places
    decimal = "{padded[..point]}.{padded[point..]}".without_trailing_zeros()
    if @sign() < 0 { "-{decimal}" } else { decimal }
  }
}
