// Terms and lemmas for the claims in translation.stet.
part of translation

pub spec fn Translation.is_solved_by(self, point: Point) -> Bool {
  point.values.size == @variable_count and every formula in @formulas { formula.is_true_at(point) }
}

proof fn shows_a_solution(translated: Translation, solution: Point) {
  require translated.is_solved_by(solution)
  claim any point: Point { translated.is_solved_by(point) }
}

pub spec fn Formula.is_true_at(self, point: Point) -> Bool {
  match self {
    :inequality(inequality) => inequality.is_true_at(point)
    :all(parts) => every part in parts { part.is_true_at(point) }
    :any(parts) => any part in parts { part.is_true_at(point) }
  }
}

// No comparison that divides by zero is met, so it doesn't matter what such a quotient comes to.
spec fn Term.at(self, point: Point) -> Rational {
  match self {
    :product(x, y) => x.at(point).times(y.at(point))
    :quotient(x, y) => if y.at(point).sign() == 0 {
      integer(0)
    } else {
      x.at(point).times(y.at(point).inverse())
    }
    :abs(x) => x.at(point).abs()
  }
}

spec fn Term.width(self) -> Int {
  match self {
    :product(x, y) | :quotient(x, y) => max(x.width(), y.width())
    :abs(x) => x.width()
  }
}

spec fn Translator.variable_count(self) -> Int { @measurement_count + @terms.size }

spec fn Translator.covers(self, line: Linear) -> Bool { line.width() <= @variable_count() }

spec fn Translator.extends(self, earlier: Translator) -> Bool {
  @measurement_count == earlier.measurement_count
    and earlier.terms.size <= @terms.size
    and every at, term in earlier.terms { identical(@terms[at], term) }
}

// Says whether each term's variable has that term's true value.
spec fn Translator.fits(self, point: Point) -> Bool {
  point.values.size >= @variable_count()
    and every at, term in @terms { point.values[@measurement_count + at] == term.at(point) }
}

// A value that's missing from the reading can be anything at the point.
spec fn Translator.describes(self, point: Point, reading: [Number?]) -> Bool {
  @fits(point) and every index in 0..min(@measurement_count, reading.size) {
    if reading[index] is some(value) { point.values[index] == value.exact() }
  }
}

spec fn Translator.leads_to(self, formulas: [Formula], conditions: [Condition]) -> Bool {
  every reading: List<Number?> {
    every point: Point {
      if @describes(point, reading) and conditions.all(each => each.is_surely(true, reading)) {
        every formula in formulas { formula.is_true_at(point) }
      }
    }
  }
}

spec fn Translator.point_for(self, reading: [Number?]) -> Point {
  opaque

  claim result.values.size == @variable_count() and @describes(result, reading)

  measured = range_list(0, @measurement_count).map(index => if index < reading.size {
    reading[index]?.exact() else integer(0)
  } else {
    integer(0)
  })

  with_terms(measured, @terms)
}

// Works out each term in turn, from the variables before it.
spec fn with_terms(measured: [Rational], terms: [Term]) -> Point {
  require every at, term in terms { term.width() <= measured.size + at }
  claim result.values.size == measured.size + terms.size and measured.is_prefix_of(result.values)
  claim every at, term in terms { result.values[measured.size + at] == term.at(result) }

  last = terms.last() else return Point { values: measured }
  earlier = with_terms(measured, terms[..terms.size - 1])
  point = Point { values: earlier.values + [last.at(earlier)] }
  prove every term in terms { term.at(point) == term.at(earlier) } by {
    more_variables(term, earlier, point)
  }

  point
}

proof fn more_variables(term: Term, point: Point, longer: Point) {
  require term.width() <= point.values.size, point.values.is_prefix_of(longer.values)
  claim term.at(longer) == term.at(point)

  if term is :abs(x) { linear.more_variables(x, point, longer) }
  if term is :product(x, y) | :quotient(x, y) {
    linear.more_variables(x, point, longer)
    linear.more_variables(y, point, longer)
  }
}

proof fn equal_terms(a: Term, b: Term) {
  require a == b
  claim every point: Point { a.at(point) == b.at(point) } by {
    if a is :abs(x) and b is :abs(y) { linear.equal_expressions(x, y, point) }
  }
}
