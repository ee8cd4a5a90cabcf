// Parses the conditions of a rule file, and the words around them. From loosest to tightest:
// `or`, `and`, `not`, comparisons, + and -, * and /, and a leading minus.
import scan { ParseError, Scanner }
import time
import ./condition { Condition, Measurement, Operator, Quantity, Relation }
import ./number

pub data Name { text: Text, offset: Size }

pub type Count = Int where it >= 1

pub type Parser {
  input: Scanner,
  // The measurements that the conditions have used so far. A Quantity has an index into this list.
  pub readonly used: List<Measurement> = [],
  // Every place where one was used.
  pub readonly mentions: List<Name> = [],
  is_inside_peers: Bool = false,
}
  claim every used in @used {
    if used is :column(name) { @mentions.any(mention => mention.text == name) }
  }

const word_bytes = ascii_set_where(c => c is 'a'..='z' | 'A'..='Z' | '0'..='9' | '_' | '.')
const quote_or_line_end = ascii_set("\"\n")
const comments = scan.Comments { line: "#" }

const keywords: List<Text> = [
  "abs", "alarm", "and", "clear", "for", "max", "measurements", "not", "or", "when",
]

pub fn Parser.new(source: Str) -> Parser { Parser { input: scan.new(source, comments) } }

// Returns where the next token starts.
pub fn Parser.offset(edit self) -> Size {
  _ = @input.skip_to_token()
  @input.offset()
}

// Returns the word that comes next, if any, without consuming it.
fn Parser.next_word(self) -> Text {
  var ahead = copy @input
  ahead.eat_word(word_bytes)
}

// Returns an error at the next token, which says what should have been there.
pub fn Parser.expected(edit self, what: Str) -> ParseError {
  start = @offset()
  word = @next_word()
  found = match @input.peek() {
    none => "the end of the file"
    some(char) => if word.is_empty() { "`{char}`" } else { "`{word}`" }
  }

  @input.error_at(start, "expected {what}, but found {found}")
}

pub fn Parser.eat_keyword(edit self, keyword: Str) -> Bool {
  @input.eat_keyword(keyword, word_bytes)
}

pub fn Parser.expect_keyword(edit self, keyword: Str) {
  if not @eat_keyword(keyword) { fail @expected("`{keyword}`") }
}

pub fn Parser.eat_symbol(edit self, symbol: Str) -> Bool { @input.eat_token(symbol) }

// `what` describes the name, for the error.
pub fn Parser.name(edit self, what: Str) -> Name {
  offset = @offset()
  word = @next_word()
  if word.is_empty() or word[0].is_digit() or word[0] == '.' or keywords.any(each => each == word) {
    fail @expected(what)
  }

  Name { text: @input.eat_word(word_bytes), offset }
}

// A `""` stands for a quote.
pub fn Parser.quoted_name(edit self, what: Str) -> Name {
  offset = @offset()
  if not @eat_symbol(`"`) { fail @expected(what) }

  var text = ""
  loop {
    text.add(@input.eat_until_one_of(quote_or_line_end))
    if not @input.eat(`"`) {
      fail @input.error_at(offset, "this quote isn't closed on its line")
    }

    if not @input.eat(`"`) { return Name { text, offset } }
    text.push('"')
  }
}

pub fn Parser.duration(edit self) -> Duration {
  duration = time.parse_duration(@next_word())
    else fail @expected("a length of time such as 30s, 10m or 1h30m")
  _ = @input.eat_word(word_bytes)
  duration
}

// Returns a whole number from 1 up. Nothing can be counted as far as the largest Int, so that
// stands for any number that's larger.
pub fn Parser.count(edit self) -> Count {
  word = @next_word()
  if not word.bytes.all(byte => byte.is_digit()) or word.bytes.all(byte => byte == '0') {
    fail @expected("a whole number from 1 up")
  }

  @input.eat_word(word_bytes).parse_digits(10) else Int.max_value()
}

pub fn Parser.condition(edit self) -> Condition {
  offset = @offset()
  term = @alternatives() catch TooDeep(_) {
    fail @input.error_at(offset, "this condition is nested too deeply")
  }

  @as_condition(term)
}

// Parentheses may hold either of these, so which one it is only shows once it has been parsed.
type Term = quantity(Quantity) | condition(Condition)

// Call this just after the term was parsed, so that the error points at what follows it.
fn Parser.as_condition(edit self, take term: Term) -> Condition {
  :condition(parsed) = take term else fail @expected("one of < <= > >= == !=")
  parsed
}

fn Parser.as_quantity(self, take term: Term) -> Quantity {
  match take term {
    :quantity(quantity) => quantity
    :condition(parsed) =>
      fail @input.error_at(parsed.offset, "expected a value, but found a condition")
  }
}

fn Parser.alternatives(edit self) -> Term {
  offset = @offset()
  first = @conjunction()
  if @next_word() != "or" { return first }

  var parts: List<Condition> = [@as_condition(first)]
  while @eat_keyword("or") { parts.push(@as_condition(@conjunction())) }
  :condition(Condition { offset, form: :any(parts) })
}

fn Parser.conjunction(edit self) -> Term {
  offset = @offset()
  first = @negation()
  if @next_word() != "and" { return first }

  var parts: List<Condition> = [@as_condition(first)]
  while @eat_keyword("and") { parts.push(@as_condition(@negation())) }
  :condition(Condition { offset, form: :all(parts) })
}

fn Parser.negation(edit self) -> Term {
  max_depth 100

  offset = @offset()
  if not @eat_keyword("not") { return @comparison() }
  :condition(Condition { offset, form: :negation(@as_condition(@negation())) })
}

// `a < b < c` means `a < b and b < c`.
fn Parser.comparison(edit self) -> Term {
  offset = @offset()
  var left = @sum(), links = List<Condition>()
  while Relation.all.first_where(each => @eat_symbol(each.symbol)) is some(relation) {
    right = @sum()
    links.push(Condition {
      offset,
      form: :comparison(@as_quantity(left), relation, @as_quantity(right)),
    })

    left = right
  }

  match links {
    [] => left
    [only] => :condition(only)
    else => :condition(Condition { offset, form: :range(links) })
  }
}

fn Parser.sum(edit self) -> Term {
  first = @product()
  var rest = List<(Operator, Quantity)>()
  while @eat_operator([:plus, :minus]) is some(operator) {
    rest.push((operator, @as_quantity(@product())))
  }

  if rest.is_empty() { first } else { :quantity(:chain(@as_quantity(first), rest)) }
}

fn Parser.product(edit self) -> Term {
  first = @operand()
  var rest = List<(Operator, Quantity)>()
  while @eat_operator([:times, :divided_by]) is some(operator) {
    rest.push((operator, @as_quantity(@operand())))
  }

  if rest.is_empty() { first } else { :quantity(:chain(@as_quantity(first), rest)) }
}

fn Parser.eat_operator(edit self, choices: [Operator]) -> Operator? {
  choices.first_where(operator => @eat_symbol(operator.symbol))
}

fn Parser.operand(edit self) -> Term {
  max_depth 100

  if @eat_symbol("-") {
    return :quantity(:chain(:constant(number.whole(0)), [(:minus, @as_quantity(@operand()))]))
  }

  if @eat_symbol("(") { return @rest_of_parentheses() }
  if @eat_keyword("abs") {
    if not @eat_symbol("(") { fail @expected("`(`") }
    return :quantity(:abs(@as_quantity(@rest_of_parentheses())))
  }

  if @input.skip_to_token() is '0'..='9' | '.' { return :quantity(@constant()) }

  name = @name("a measurement or a number")

  // `peers` isn't a keyword, so that it can still be a measurement's name.
  if name.text == "peers" and @eat_symbol("(") { return :quantity(@rest_of_peers(name.offset)) }

  @mentions.push(name)
  :quantity(@quantity_for(:column(name.text)))
}

fn Parser.quantity_for(edit self, measurement: Measurement) -> Quantity {
  proved require if measurement is :column(name) { @mentions.any(mention => mention.text == name) }

  @used.push_unique(measurement)
  :measurement(@used.find(measurement) else panic("it was just added"))
}

fn Parser.rest_of_peers(edit self, start: Size) -> Quantity {
  if @is_inside_peers {
    fail @input.error_at(start, "one `peers(…)` can't be inside another")
  }

  @is_inside_peers = true
  value = @as_quantity(@rest_of_parentheses())
  @is_inside_peers = false
  @quantity_for(:peers(tokens_in(@input.text_since(start)), value))
}

// Takes out the spacing and the comments.
fn tokens_in(source: Str) -> Text {
  var input = scan.new(source, comments), tokens = ""
  while input.skip_to_token() is not none and input.next() is some(char) { tokens.push_char(char) }
  tokens
}

fn Parser.rest_of_parentheses(edit self) -> Term {
  inner = @alternatives()
  if not @eat_symbol(")") { fail @expected("`)`") }
  inner
}

fn Parser.constant(edit self) -> Quantity {
  offset = @offset()
  word = @input.eat_word(word_bytes)
  if word.lower_ascii().ends_with("e") and (@input.eat("-") or @input.eat("+")) {
    @input.skip_while(word_bytes)
  }

  text = @input.text_since(offset)
  :constant(number.parse(text) else fail @input.error_at(offset, "`{text}` isn't a plain number"))
}
