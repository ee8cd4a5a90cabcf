fn of(text: Str) -> Number { parse(text) else panic("the test gives a number") }

test "decimals are read and shown exactly" {
  text = each("0", "100", "-0.5", "79.99999999999999", "-123456789012345678901234567890.000000001")
  expect "{of(text)}" == text
}

test "every spelling of a number is equal" {
  expect of(each("2.5", "+2.50", "002.5", "25e-1", ".25E+1", "2.500000000000000000000000"))
    == of("2.5")
  expect of("-0") == whole(0) and of("1e3") == whole(1000) and of("7.") == whole(7)
}

test "other text isn't a number" {
  expect parse(
    each("", "-", ".", "e5", "1e", "1.2.3", "1,5", "--1", "-+1", "NaN", "inf", "1e1000", " 1")
  ) is none
}

test "sums that floats would round are exact" {
  expect of("0.1").plus(of("0.2")) == of("0.3")
  expect of("230.3").minus(of("230.1")).compare(of("0.2")) == 0
  expect of("1e999").plus(of("1e-999")).compare(of("1e999")) == 1
}

test "a quotient with no decimal is shown as a fraction, and zero has no quotient" {
  expect "{whole(2).divided_by(whole(-6)) else whole(0)}" == "-1/3"
  expect whole(1).divided_by(whole(0)) is none
}

test "the lowest Int can be negated" {
  expect of("-9223372036854775808").negated() == of("9223372036854775808")
  expect of("-9223372036854775807").minus(whole(1)) == of("-9223372036854775808")
}

// Says whether a number equals top / bottom, and is in the one form that it should have.
fn is_fraction(number: Number, top: Integer, bottom: Integer) -> Bool {
  Fraction { numerator, denominator } = number.fraction()
  fits = numerator.abs().to_int() is not none and denominator.to_int() is not none
  numerator.mul(bottom) == top.mul(denominator)
    and denominator.sign() > 0
    and numerator.magnitude.gcd(denominator.magnitude).to_u64() == 1
    and fits == (number.form is :small(..))
}

test "arithmetic agrees with school fractions, on both sides of an Int's limits" (
  x: Int,
  x_places: u8,
  y: Int,
  y_places: u8,
) {
  (left, right) = (of("{x}e-{x_places % 22}"), of("{y}e-{y_places % 22}"))
  (a, b) = (Integer.from_int(x), Integer.from_int(10).pow(x_places % 22))
  (c, d) = (Integer.from_int(y), Integer.from_int(10).pow(y_places % 22))

  expect is_fraction(left, a, b) and of("{left}") == left
  expect left.compare(right) == a.mul(d).compare(c.mul(b))
  expect is_fraction(left.abs(), a.abs(), b)
  expect is_fraction(left.plus(right), a.mul(d).add(c.mul(b)), b.mul(d))
  expect is_fraction(left.minus(right), a.mul(d).sub(c.mul(b)), b.mul(d))
  expect is_fraction(left.times(right), a.mul(c), b.mul(d))
  match left.divided_by(right) {
    some(quotient) => expect is_fraction(quotient, a.mul(d), b.mul(c))
    none => expect y == 0
  }
}

type Digit = Int where 0 <= it <= 9
type Zeros = Int where 0 <= it <= 60
type Runs = List<(Zeros, Digit)> where it.size <= 4
type Exponent = Int where -999 <= it <= 999

fn digits_in(runs: [(Zeros, Digit)]) -> Text {
  runs.map(((zeros, digit)) => "{"0".repeat(zeros)}{digit}").join("")
}

// The model goes a digit at a time, and uses only the arithmetic that's proved.
test "a decimal of any length is read exactly" (
  before: Runs,
  after: Runs,
  exponent: Exponent,
  is_negative: Bool,
) {
  (units, places) = ("0{digits_in(before)}", digits_in(after))
  var expected = whole(0)
  for byte in "{units}{places}".bytes {
    expected = expected.times(whole(10)).plus(whole(i32(byte - '0')))
  }

  shift = exponent - places.size
  var power = whole(if is_negative { -1 } else { 1 })
  for _ in 0..shift.abs() { power = power.times(whole(10)) }
  expect parse("{if is_negative { "-" } else { "" }}{units}.{places}e{exponent}")
    == if shift < 0 { expected.divided_by(power) } else { expected.times(power) }
}
