// Turns conditions into formulas over linear inequalities, which are what the search works on.
part proofs/translation

import ./condition { Condition, Operator, Quantity }
import ./linear { Inequality, Linear, Point }
import ./number { Number, whole }
import ./rational { Rational, integer }

// The first variables are the measurements. The rest stand for products, quotients and `abs`.
pub data Translation { formulas: List<Formula>, variable_count: Size }

pub fn translate(conditions: [Condition], measurement_count: Size) -> Translation {
  // If a reading meets the conditions, even with missing values, the formulas have a solution.
  claim every reading: List<Number?> {
    if conditions.all(each => each.is_surely(true, reading)) {
      any point: Point { result.is_solved_by(point) }
    }
  }

  var translator = Translator { measurement_count }, formulas = List<Formula>()
  for each in conditions {
    invariant translator.leads_to(formulas, conditions)

    formulas.push(translator.formula(each, is_negated: false))
  }

  formulas.extend(translator.definitions)
  translated = Translation { formulas, variable_count: measurement_count + translator.terms.size }
  prove every reading: List<Number?> {
    if conditions.all(each => each.is_surely(true, reading)) {
      any point: Point { translated.is_solved_by(point) }
    }
  } by {
    shows_a_solution(translated, translator.point_for(reading))
  }

  translated
}

pub type Formula = inequality(Inequality) | all(List<Formula>) | any(List<Formula>)

pub fn Formula.holds(self, point: [Number]) -> Bool {
  match self {
    :inequality(inequality) => inequality.holds(point)
    :all(parts) => parts.all(part => part.holds(point))
    :any(parts) => parts.any(part => part.holds(point))
  }
}

pub fn last_variable_in(formulas: [Formula]) -> Size? {
  formulas
    .filter_map(formula => match formula {
      :inequality(inequality) => inequality.expression.last_variable()
      :all(parts) | :any(parts) => last_variable_in(parts)
    })
    .max()
}

fn above_zero(expression: Linear) -> Formula {
  :inequality(Inequality { expression, is_strict: true })
}

fn at_least_zero(expression: Linear) -> Formula {
  :inequality(Inequality { expression, is_strict: false })
}

fn is_zero(expression: Linear) -> Formula {
  :all([at_least_zero(expression), at_least_zero(expression.scaled(whole(-1)))])
}

// A part of a quantity that isn't linear. Each has a variable, which comes after the measurements'.
type Term = product(Linear, Linear) | quotient(Linear, Linear) | abs(Linear)

// Turns conditions into formulas, which are true of every reading that meets them.
type Translator { measurement_count: Size, terms: List<Term> = [], definitions: List<Formula> = [] }
  // A term only uses the variables before its own, so they can all be worked out from a reading.
  claim every at, term in @terms { term.width() <= @measurement_count + at }
  claim every point: Point {
    if @fits(point) {
      every definition in @definitions { definition.is_true_at(point) }
    }
  }
  claim every method { @extends(old self) }

fn Translator.formula(edit self, written: Condition, is_negated: Bool) -> Formula {
  claim every reading: List<Number?> {
    every point: Point {
      if @describes(point, reading) and written.is_surely(not is_negated, reading) {
        result.is_true_at(point)
      }
    }
  }

  match written.form {
    :negation(inner) => @formula(inner, not is_negated)
    :range(parts) | :all(parts) | :any(parts) => {
      var formulas = List<Formula>()
      for at, part in parts {
        invariant @extends(old self) and formulas.size == at
        invariant every reading: List<Number?> {
          every point: Point {
            every i in 0..at {
              if @describes(point, reading) and parts[i].is_surely(not is_negated, reading) {
                formulas[i].is_true_at(point)
              }
            }
          }
        }

        formulas.push(@formula(part, is_negated))
      }

      if (written.form is :any(_)) != is_negated { :any(formulas) } else { :all(formulas) }
    }
    :comparison(left, relation, right) => {
      // A comparison that always divides by zero is never true, and nor is its negation.
      a = @expression(left) else return :any([])
      b = @expression(right) else return :any([])
      prove every point: Point {
        b.at(point).minus(a.at(point)).sign() == -a.at(point).minus(b.at(point)).sign()
      } by {
        rational.sign_of_difference(a.at(point), b.at(point))
        rational.sign_of_difference(b.at(point), a.at(point))
      }

      (excess, shortfall) = (a.plus(b, whole(-1)), b.plus(a, whole(-1)))
      allows_equal = relation.if_equal != is_negated
      match (relation.if_less != is_negated, relation.if_greater != is_negated) {
        (true, true) => :any([above_zero(excess), above_zero(shortfall)])
        (false, false) => is_zero(excess)
        (true, false) => if allows_equal { at_least_zero(shortfall) } else { above_zero(shortfall) }
        (false, true) => if allows_equal { at_least_zero(excess) } else { above_zero(excess) }
      }
    }
  }
}

// Returns none if the quantity always divides by zero.
fn Translator.expression(edit self, quantity: Quantity) -> Linear? {
  claim if result is some(line) { @covers(line) }
  claim every reading: List<Number?> {
    every point: Point {
      if @describes(point, reading) and quantity.meaning(reading) is some(value) {
        result?.at(point) == value
      }
    }
  }

  match quantity {
    :constant(value) => linear.constant(value)
    :measurement(index) => {
      if index >= @measurement_count { panic("the parser lists each measurement that's used") }
      linear.variable(index)
    }
    :abs(inner) => @absolute(try @expression(inner))
    :chain(first, rest) => {
      var total = try @expression(first)
      for at, (operator, operand) in rest {
        invariant every reading: List<Number?> {
          every point: Point {
            if @describes(point, reading) and quantity.meaning(reading) is some(value) {
              condition.chain_meaning(total.at(point), rest, at, reading) == value
            }
          }
        }

        total = try @combined(total, operator, try @expression(operand))
      }

      total
    }
  }
}

fn Translator.combined(edit self, left: Linear, operator: Operator, right: Linear) -> Linear? {
  proved require @covers(left) and @covers(right)
  claim if result is some(line) { @covers(line) }
  claim every point: Point {
    if @fits(point) and operator.meaning(left.at(point), right.at(point)) is some(value) {
      result?.at(point) == value
    }
  }

  match operator {
    :plus => left.plus(right, whole(1))
    :minus => left.plus(right, whole(-1))
    :times => {
      if left.as_constant() is some(factor) { return right.scaled(factor) }
      if right.as_constant() is some(factor) { return left.scaled(factor) }
      ((p, x), (q, y)) = (left.factored(), right.factored())
      prove every point: Point {
        left.at(point).times(right.at(point))
          == x.at(point).times(y.at(point)).times(p.exact().times(q.exact()))
      } by {
        rational.swap_products(x.at(point), p.exact(), y.at(point), q.exact())
      }

      term: Term = if @terms.has(:product(y, x)) { :product(y, x) } else { :product(x, y) }
      @variable_for(term).scaled(p.times(q))
    }
    :divided_by => {
      if right.as_constant() is some(divisor) {
        return left.scaled(try whole(1).divided_by(divisor))
      }

      ((p, x), (q, y)) = (left.factored(), right.factored())
      prove every point: Point {
        if right.at(point).sign() != 0 {
          left.at(point).times(right.at(point).inverse())
            == x.at(point).times(y.at(point).inverse()).times(p.exact().times(q.exact().inverse()))
        }
      } by {
        rational.swap_quotients(x.at(point), p.exact(), y.at(point), q.exact())
      }

      @variable_for(:quotient(x, y)).scaled(try p.divided_by(q))
    }
  }
}

fn Translator.absolute(edit self, inner: Linear) -> Linear {
  proved require @covers(inner)
  claim @covers(result)
  claim every point: Point {
    if @fits(point) { result.at(point) == inner.at(point).abs() }
  }

  if inner.as_constant() is some(value) { return linear.constant(value.abs()) }

  (factor, x) = inner.factored()
  prove every point: Point {
    inner.at(point).abs() == x.at(point).abs().times(factor.exact().abs())
  } by {
    rational.size_of_product(x.at(point), factor.exact())
  }

  is_new = not @terms.has(:abs(x))
  size = @variable_for(:abs(x))
  if is_new {
    // |x| is at least x and at least -x, and is no more than one of them.
    margins = [size.plus(x, whole(-1)), size.plus(x, whole(1))]
    prove every point: Point {
      if @fits(point) {
        margins[0].at(point).sign() >= 0
          and margins[1].at(point).sign() >= 0
          and (margins[0].at(point).sign() == 0 or margins[1].at(point).sign() == 0)
      }
    } by {
      rational.sign_of_difference(x.at(point), x.at(point))
    }

    @definitions.push(:all(margins.map(at_least_zero)))
    @definitions.push(:any(margins.map(margin => at_least_zero(margin.scaled(whole(-1))))))
  }

  size.scaled(factor.abs())
}

fn Translator.variable_for(edit self, term: Term) -> Linear {
  proved require term.width() <= @variable_count()
  claim @covers(result)
  claim every point: Point {
    if @fits(point) { result.at(point) == term.at(point) }
  }

  @terms.push_unique(term)
  prove every each in @terms {
    if each == term {
      every point: Point { each.at(point) == term.at(point) }
    }
  } by {
    equal_terms(each, term)
  }

  linear.variable(@measurement_count + (@terms.find(term) else panic("it was just added")))
}
