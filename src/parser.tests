import ./condition { Truth }
import ./number { Number }

// Evaluates a condition on a reading in which a is 2, b is 3 and everything else is missing.
fn truth_of(source: Str) -> Truth {
  var parser = Parser(source)
  parsed = parser.condition()
  expect parser.offset() == source.size
  parsed.truth(parser.used.map(used => match "{used}" {
    "a" => some(number.whole(2))
    "b" => some(number.whole(3))
    else => none
  }))
}

fn error_in(source: Str) -> Text {
  var parser = Parser(source)
  _ = parser.condition() catch e { return "{e.column}: {e.message}" }
  "no error"
}

test "arithmetic has its usual precedence" {
  source = each(
    "a + b * 4 == 14",
    "(a + b) * 4 == 20",
    "10 - a - b == 5",
    "12 / a / b == 2",
    "12 / a * b == 18",
    "-a + b == 1",
    "a - -b == 5",
    "abs(a - b) == 1",
    "a*.5==1",
    "a * 1e-3 == 0.002",
  )
  expect truth_of(source) == :yes
}

test "not is tighter than and, which is tighter than or" {
  expect truth_of("a == 2 or a == 0 and b == 0") == :yes
  expect truth_of("(a == 2 or a == 0) and b == 0") == :no
  expect truth_of("not a == 0 and b == 0") == :no
  expect truth_of("not (a == 0 and b == 0)") == :yes
}

test "each symbol is its own relation" {
  expect truth_of(each("a < b", "a <= 2", "b > a", "a >= 2", "a == 2", "a != b")) == :yes
  expect truth_of(each("a < 2", "b <= a", "a > 2", "a >= b", "a == b", "a != 2")) == :no
}

test "comparisons chain" {
  expect truth_of("1 < a < b <= 3") == :yes and truth_of("1 < b < a") == :no
}

test "a name may start with a keyword, and a comment may follow anything" {
  expect truth_of("notch > 1 # or a > 1\n or order > 1 and absent > 1") == :unknown
}

test "an error says where it is, and what was expected" {
  expect error_in("a = 1") == "3: expected one of < <= > >= == !=, but found `=`"
  expect error_in("a and b > 1") == "3: expected one of < <= > >= == !=, but found `and`"
  expect error_in("a >") == "4: expected a measurement or a number, but found the end of the file"
  expect error_in("a > for") == "5: expected a measurement or a number, but found `for`"
  expect error_in("a > 80C") == "5: `80C` isn't a plain number"
  expect error_in("(a > 1 é") == "8: expected `)`, but found `é`"
  expect error_in("abs a > 1") == "5: expected `(`, but found `a`"
  expect error_in("(a > 1) + 1 > 0") == "2: expected a value, but found a condition"
}

test "deep nesting is refused, but a long condition isn't" {
  expect error_in(each("(", "-", "not ", "abs(").repeat(10_000))
    == "1: this condition is nested too deeply"
  expect truth_of("a{" + a".repeat(9_999)} == 20000{" and b == 3".repeat(10_000)}") == :yes
}

test "a condition may be 100 levels deep, counting itself" {
  (open, inner, close, rest) = each(
    ("(", "a > 1", ")", ""),
    ("not ", "a > 1", "", ""),
    ("-", "a", "", " > 1"),
    ("abs(", "a", ")", " > 1"),
  )
  expect error_in("{open.repeat(99)}{inner}{close.repeat(99)}{rest}") == "no error"
  expect error_in("{open.repeat(100)}{inner}{close.repeat(100)}{rest}")
    == "1: this condition is nested too deeply"
}

test "an exponent may have a sign, which isn't taken for a sum" {
  expect truth_of(each("a * 1e+3 == 2000", "a * 1E-3 == 0.002", "1e1+a == 12", "1e1-a == 8"))
    == :yes
}

test "a name is taken whole, and its case matters" {
  var parser = Parser("_dc.string_2 > A + a - A")
  _ = parser.condition()
  expect parser.used == [:column("_dc.string_2"), :column("A"), :column("a")]
  expect parser.mentions.map(name => name.offset) == [0, 15, 19, 23]
}

test "a keyword isn't a name, and nor is a word that starts like a number" {
  word = each(
    "abs",
    "alarm",
    "and",
    "clear",
    "for",
    "max",
    "measurements",
    "not",
    "or",
    "when",
    "2a",
    ".a",
    "é",
  )
  var parser = Parser(word)
  expect parser.name("a name") fails ParseError { .. }
}

fn measurements_in(source: Str) -> List<Text> {
  var parser = Parser(source)
  _ = parser.condition()
  parser.used.map(used => "{used}")
}

test "two uses of peers are the same if they only differ in spacing and comments" {
  expect measurements_in("peers(a/b) > peers # one (\n ( a # two )\n\t/ b )")
    == ["a", "b", "peers(a/b)"]
  expect measurements_in("peers(a) + peers((a)) > peers(1) + peers(1.0)")
    == ["a", "peers(a)", "peers((a))", "peers(1)", "peers(1.0)"]
}

test "peers is a measurement's name unless a parenthesis follows it" {
  expect measurements_in("peers > -abs(peers(peers))") == ["peers", "peers(peers)"]
}

test "peers takes one value, with no peers in it" {
  expect error_in("peers(peers(a)) > 1") == "7: one `peers(…)` can't be inside another"
  expect error_in("peers(1 + abs(peers (a))) > 1") == "15: one `peers(…)` can't be inside another"
  expect error_in("peers(a > 1) > 1") == "7: expected a value, but found a condition"
  expect error_in("peers() > 1") == "7: expected a measurement or a number, but found `)`"
  expect error_in("peers(a, b) > 1") == "8: expected `)`, but found `,`"
}

// Some text, and what it comes to. It needs parentheses inside anything that binds more tightly.
type Written<T> { text: Text, binding: Int, value: T }

fn Written.inside(self, binding: Int) -> Text {
  if @binding < binding { "({@text})" } else { @text }
}

type Leaf = a | b | missing | zero | half
type Sum = leaf(Leaf) | minus(Sum) | size(Sum) | joined(Sum, Operator, Sum)

fn written_sum(sum: Sum) -> Written<Number?> {
  match sum {
    :leaf(leaf) => {
      (text, value): (Text, Text) = match leaf {
        :a => ("a", "2")
        :b => ("b", "3")
        :missing => ("c", "")
        :zero => ("0", "0")
        :half => ("0.5", "0.5")
      }

      Written { text, binding: 2, value: number.parse(value) }
    }
    :minus(inner) => {
      part = written_sum(inner)
      Written { text: "-{part.inside(2)}", binding: 2, value: part.value?.negated() }
    }
    :size(inner) => {
      part = written_sum(inner)
      Written { text: "abs({part.text})", binding: 2, value: part.value?.abs() }
    }
    :joined(first, operator, second) => {
      (left, right) = (written_sum(first), written_sum(second))
      (symbol, binding) = match operator {
        :plus => ("+", 0)
        :minus => ("-", 0)
        :times => ("*", 1)
        :divided_by => ("/", 1)
      }

      text = "{left.inside(binding)}{symbol}{right.inside(binding + 1)}"
      (some(x), some(y)) = (left.value, right.value)
        else return Written { text, binding, value: none }
      value: Number? = match operator {
        :plus => x.plus(y)
        :minus => x.minus(y)
        :times => x.times(y)
        :divided_by => x.divided_by(y)
      }

      Written { text, binding, value }
    }
  }
}

test "any arithmetic, with as few parentheses as it needs, has its value" (sum: Sum) {
  written = written_sum(sum)
  match written.value {
    some(value) => expect truth_of("{written.text} == {value}") == :yes
    none => expect truth_of("0 == {written.text}") == :unknown
  }
}

type Logic = plain(Truth) | negated(Logic) | both(Logic, Logic) | either(Logic, Logic)

// The value is 0 for no, 1 for unknown and 2 for yes.
fn written_logic(logic: Logic) -> Written<Int> {
  match logic {
    :plain(:no) => Written { text: "0 < b < a", binding: 2, value: 0 }
    :plain(:unknown) => Written { text: "(a) < c", binding: 2, value: 1 }
    :plain(:yes) => Written { text: "a < b <= 3", binding: 2, value: 2 }
    :negated(inner) => {
      part = written_logic(inner)
      Written { text: "not {part.inside(2)}", binding: 2, value: 2 - part.value }
    }
    :both(first, second) => {
      (left, right) = (written_logic(first), written_logic(second))
      Written {
        text: "{left.inside(1)} and {right.inside(1)}",
        binding: 1,
        value: min(left.value, right.value),
      }
    }
    :either(first, second) => {
      (left, right) = (written_logic(first), written_logic(second))
      Written {
        text: "{left.text} or {right.text}",
        binding: 0,
        value: max(left.value, right.value),
      }
    }
  }
}

test "any logic, with as few parentheses as it needs, has its truth" (logic: Logic) {
  written = written_logic(logic)
  expect truth_of(written.text) == [Truth.no, Truth.unknown, Truth.yes][written.value]
}
