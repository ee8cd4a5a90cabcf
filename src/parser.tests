import ./condition { Truth }

// Evaluates a condition on a reading in which a is 2, b is 3 and everything else is missing.
fn truth_of(source: Str) -> Truth {
  var parser = Parser(source)
  parsed = parser.condition()
  expect parser.offset() == source.size
  parsed.truth(parser.used.map(name => match name {
    "a" => some(number.whole(2))
    "b" => some(number.whole(3))
    else => none
  }))
}

fn error_in(source: Str) -> Text {
  var parser = Parser(source)
  _ = parser.condition() catch e { return "{e.column}: {e.message}" }
  "no error"
}

test "arithmetic has its usual precedence" {
  source = each(
    "a + b * 4 == 14",
    "(a + b) * 4 == 20",
    "10 - a - b == 5",
    "12 / a / b == 2",
    "12 / a * b == 18",
    "-a + b == 1",
    "a - -b == 5",
    "abs(a - b) == 1",
    "a*.5==1",
    "a * 1e-3 == 0.002",
  )
  expect truth_of(source) == :yes
}

test "not is tighter than and, which is tighter than or" {
  expect truth_of("a == 2 or a == 0 and b == 0") == :yes
  expect truth_of("(a == 2 or a == 0) and b == 0") == :no
  expect truth_of("not a == 0 and b == 0") == :no
  expect truth_of("not (a == 0 and b == 0)") == :yes
}

test "each symbol is its own relation" {
  expect truth_of(each("a < b", "a <= 2", "b > a", "a >= 2", "a == 2", "a != b")) == :yes
  expect truth_of(each("a < 2", "b <= a", "a > 2", "a >= b", "a == b", "a != 2")) == :no
}

test "comparisons chain" {
  expect truth_of("1 < a < b <= 3") == :yes and truth_of("1 < b < a") == :no
}

test "a name may start with a keyword, and a comment may follow anything" {
  expect truth_of("notch > 1 # or a > 1\n or order > 1 and absent > 1") == :unknown
}

test "an error says where it is, and what was expected" {
  expect error_in("a = 1") == "3: expected one of < <= > >= == !=, but found `=`"
  expect error_in("a and b > 1") == "3: expected one of < <= > >= == !=, but found `and`"
  expect error_in("a >") == "4: expected a measurement or a number, but found the end of the file"
  expect error_in("a > for") == "5: expected a measurement or a number, but found `for`"
  expect error_in("a > 80C") == "5: `80C` isn't a plain number"
  expect error_in("(a > 1 é") == "8: expected `)`, but found `é`"
  expect error_in("abs a > 1") == "5: expected `(`, but found `a`"
  expect error_in("(a > 1) + 1 > 0") == "2: expected a value, but found a condition"
}

test "deep nesting is refused, but a long condition isn't" {
  expect error_in(each("(", "-", "not ", "abs(").repeat(10_000))
    == "1: this condition is nested too deeply"
  expect truth_of("a{" + a".repeat(9_999)} == 20000{" and b == 3".repeat(10_000)}") == :yes
}
