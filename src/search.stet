// Searches for a reading that meets some conditions, or shows that there can't be one.
part proofs/search

import ./condition { Condition, Operator, Quantity }
import ./linear { Budget, Inequality, Linear, Point }
import ./number { Number, whole }
import ./rational { Rational, integer }

// The answer can only be :unsure if a measurement is multiplied or divided by another. It's
// :too_hard if the search gave up.
pub type Answer = impossible | example(values: List<Number>) | unsure | too_hard

// Some conditions would take years. This is several times what any rule in the tests needs.
const max_work = 400_000_000

// A goal is copied for each option that's tried, and that memory is held while it's searched.
const choice_cost = 100

pub fn reading_that_meets(
  conditions: [Condition],
  measurement_count: Size,
  work_limit: Int = max_work,
  step: Number = whole(1),  // How far past a threshold an example goes, where there's room.
) -> Answer {
  // It never rules out a reading that exists, even one with missing values.
  claim every reading: List<Number?> {
    if conditions.all(each => each.is_surely(true, reading)) { result is not :impossible }
  }

  // An example is a real one, because it's tried before it's returned.
  claim if result is :example(values) {
    conditions.all(each => each.is_surely(true, values.map(value => some(value))))
  }

  var translator = Translator { measurement_count }, goal = Goal { step }
  for each in conditions {
    invariant translator.leads_to(goal, conditions)

    goal.add(translator.formula(each, is_negated: false))
  }

  for definition in translator.definitions { goal.add(definition) }

  prove every reading: List<Number?> {
    if conditions.all(each => each.is_surely(true, reading)) {
      goal.is_true_at(translator.point_for(reading))
    }
  }

  var culprits = List<List<Formula>>(), budget = Budget { left: work_limit }
  found = goal.solution(
    measurement_count + translator.terms.size,
    [],
    edit culprits,
    edit budget,
  ) catch linear.OverBudget(_) {
    return :too_hard
  }

  point = found else return :impossible

  // The solver's value for a product needn't be the product of its values, so try the reading.
  values: List<Number?> = point[..measurement_count].map(value => some(value))
  if conditions.all(each => each.truth(values) is :yes) {
    :example(copy point[..measurement_count])
  } else {
    :unsure
  }
}

// Searches for a reading on which a condition is false. Nobody is shown the example, so it can be
// an odd one, which is much quicker to find for an `or` of many parts.
pub fn reading_that_breaks(written: Condition, measurement_count: Size) -> Answer {
  // A condition that some reading makes false is never called always true.
  claim every reading: List<Number?> {
    if written.is_surely(false, reading) { result is not :impossible }
  }

  claim if result is :example(values) { written.is_surely(false, values.map(value => some(value))) }

  // The search starts with every value at 0, and would take too long to part each pair of 24.
  far_apart = List.filled_by(measurement_count, index => whole(i32(index)).times(whole(1000)))
  if written.truth(far_apart.map(value => some(value))) is :no { return :example(far_apart) }

  // In whole steps it would land on each of a list's codes in turn, and this one goes between them.
  step = whole(1).divided_by(whole(7)) else panic("7 isn't zero")
  reading_that_meets(
    [Condition { offset: written.offset, form: :negation(written) }],
    measurement_count,
    step: step,
  )
}

type Formula = inequality(Inequality) | all(List<Formula>) | any(List<Formula>)

fn Formula.holds(self, point: [Number]) -> Bool {
  match self {
    :inequality(inequality) => inequality.holds(point)
    :all(parts) => parts.all(part => part.holds(point))
    :any(parts) => parts.any(part => part.holds(point))
  }
}

fn last_variable_in(formulas: [Formula]) -> Size? {
  formulas
    .filter_map(formula => match formula {
      :inequality(inequality) => inequality.expression.last_variable()
      :all(parts) | :any(parts) => last_variable_in(parts)
    })
    .max()
}

fn above_zero(expression: Linear) -> Formula {
  :inequality(Inequality { expression, is_strict: true })
}

fn at_least_zero(expression: Linear) -> Formula {
  :inequality(Inequality { expression, is_strict: false })
}

fn is_zero(expression: Linear) -> Formula {
  :all([at_least_zero(expression), at_least_zero(expression.scaled(whole(-1)))])
}

// A part of a quantity that isn't linear. Each has a variable, which comes after the measurements'.
type Term = product(Linear, Linear) | quotient(Linear, Linear) | abs(Linear)

// Turns conditions into formulas, which are true of every reading that meets them.
type Translator { measurement_count: Size, terms: List<Term> = [], definitions: List<Formula> = [] }
  // A term only uses the variables before its own, so they can all be worked out from a reading.
  claim every at, term in @terms { term.width() <= @measurement_count + at }
  claim every point: Point {
    if @fits(point) {
      every definition in @definitions { definition.is_true_at(point) }
    }
  }
  claim every method { @extends(old self) }

fn Translator.formula(edit self, written: Condition, is_negated: Bool) -> Formula {
  claim every reading: List<Number?> {
    every point: Point {
      if @describes(point, reading) and written.is_surely(not is_negated, reading) {
        result.is_true_at(point)
      }
    }
  }

  match written.form {
    :negation(inner) => @formula(inner, not is_negated)
    :all(parts) | :any(parts) => {
      var formulas = List<Formula>()
      for at, part in parts {
        invariant @extends(old self) and formulas.size == at
        invariant every reading: List<Number?> {
          every point: Point {
            every i in 0..at {
              if @describes(point, reading) and parts[i].is_surely(not is_negated, reading) {
                formulas[i].is_true_at(point)
              }
            }
          }
        }

        formulas.push(@formula(part, is_negated))
      }

      if (written.form is :all(_)) != is_negated { :all(formulas) } else { :any(formulas) }
    }
    :comparison(left, relation, right) => {
      // A comparison that always divides by zero is never true, and nor is its negation.
      a = @expression(left) else return :any([])
      b = @expression(right) else return :any([])
      prove every point: Point {
        b.at(point).minus(a.at(point)).sign() == -a.at(point).minus(b.at(point)).sign()
      } by {
        rational.sign_of_difference(a.at(point), b.at(point))
        rational.sign_of_difference(b.at(point), a.at(point))
      }

      (excess, shortfall) = (a.plus(b, whole(-1)), b.plus(a, whole(-1)))
      allows_equal = relation.if_equal != is_negated
      match (relation.if_less != is_negated, relation.if_greater != is_negated) {
        (true, true) => :any([above_zero(excess), above_zero(shortfall)])
        (false, false) => is_zero(excess)
        (true, false) => if allows_equal { at_least_zero(shortfall) } else { above_zero(shortfall) }
        (false, true) => if allows_equal { at_least_zero(excess) } else { above_zero(excess) }
      }
    }
  }
}

// Returns none if the quantity always divides by zero.
fn Translator.expression(edit self, quantity: Quantity) -> Linear? {
  claim if result is some(line) { @covers(line) }
  claim every reading: List<Number?> {
    every point: Point {
      if @describes(point, reading) and quantity.meaning(reading) is some(value) {
        result?.at(point) == value
      }
    }
  }

  match quantity {
    :constant(value) => linear.constant(value)
    :measurement(index) => {
      if index >= @measurement_count { panic("the parser lists each measurement that's used") }
      linear.variable(index)
    }
    :abs(inner) => @absolute(try @expression(inner))
    :chain(first, rest) => {
      var total = try @expression(first)
      for at, (operator, operand) in rest {
        invariant every reading: List<Number?> {
          every point: Point {
            if @describes(point, reading) and quantity.meaning(reading) is some(value) {
              condition.chain_meaning(total.at(point), rest, at, reading) == value
            }
          }
        }

        total = try @combined(total, operator, try @expression(operand))
      }

      total
    }
  }
}

fn Translator.combined(edit self, left: Linear, operator: Operator, right: Linear) -> Linear? {
  proved require @covers(left) and @covers(right)
  claim if result is some(line) { @covers(line) }
  claim every point: Point {
    if @fits(point) and operator.meaning(left.at(point), right.at(point)) is some(value) {
      result?.at(point) == value
    }
  }

  match operator {
    :plus => left.plus(right, whole(1))
    :minus => left.plus(right, whole(-1))
    :times => {
      if left.as_constant() is some(factor) { return right.scaled(factor) }
      if right.as_constant() is some(factor) { return left.scaled(factor) }
      ((p, x), (q, y)) = (left.factored(), right.factored())
      prove every point: Point {
        left.at(point).times(right.at(point))
          == x.at(point).times(y.at(point)).times(p.exact().times(q.exact()))
      } by {
        rational.swap_products(x.at(point), p.exact(), y.at(point), q.exact())
      }

      term: Term = if @terms.has(:product(y, x)) { :product(y, x) } else { :product(x, y) }
      @variable_for(term).scaled(p.times(q))
    }
    :divided_by => {
      if right.as_constant() is some(divisor) {
        return left.scaled(try whole(1).divided_by(divisor))
      }

      ((p, x), (q, y)) = (left.factored(), right.factored())
      prove every point: Point {
        if right.at(point).sign() != 0 {
          left.at(point).times(right.at(point).inverse())
            == x.at(point).times(y.at(point).inverse()).times(p.exact().times(q.exact().inverse()))
        }
      } by {
        rational.swap_quotients(x.at(point), p.exact(), y.at(point), q.exact())
      }

      @variable_for(:quotient(x, y)).scaled(try p.divided_by(q))
    }
  }
}

fn Translator.absolute(edit self, inner: Linear) -> Linear {
  proved require @covers(inner)
  claim @covers(result)
  claim every point: Point {
    if @fits(point) { result.at(point) == inner.at(point).abs() }
  }

  if inner.as_constant() is some(value) { return linear.constant(value.abs()) }

  (factor, x) = inner.factored()
  prove every point: Point {
    inner.at(point).abs() == x.at(point).abs().times(factor.exact().abs())
  } by {
    rational.size_of_product(x.at(point), factor.exact())
  }

  is_new = not @terms.has(:abs(x))
  size = @variable_for(:abs(x))
  if is_new {
    // |x| is at least x and at least -x, and is no more than one of them.
    margins = [size.plus(x, whole(-1)), size.plus(x, whole(1))]
    prove every point: Point {
      if @fits(point) {
        margins[0].at(point).sign() >= 0
          and margins[1].at(point).sign() >= 0
          and (margins[0].at(point).sign() == 0 or margins[1].at(point).sign() == 0)
      }
    } by {
      rational.sign_of_difference(x.at(point), x.at(point))
    }

    @definitions.push(:all(margins.map(at_least_zero)))
    @definitions.push(:any(margins.map(margin => at_least_zero(margin.scaled(whole(-1))))))
  }

  size.scaled(factor.abs())
}

fn Translator.variable_for(edit self, term: Term) -> Linear {
  proved require term.width() <= @variable_count()
  claim @covers(result)
  claim every point: Point {
    if @fits(point) { result.at(point) == term.at(point) }
  }

  @terms.push_unique(term)
  prove every each in @terms {
    if each == term {
      every point: Point { each.at(point) == term.at(point) }
    }
  } by {
    equal_terms(each, term)
  }

  linear.variable(@measurement_count + (@terms.find(term) else panic("it was just added")))
}

// A solution has to meet all of the inequalities, and one option from each choice.
type Goal {
  inequalities: List<Inequality> = [],
  choices: List<List<Formula>> = [],
  bounded: Set<Size> = Set(),  // Each variable gets just one bound, or they could tighten forever.
  step: Number = whole(1),
}

fn Goal.add(edit self, formula: Formula) {
  claim every point: Point {
    if (old self).is_true_at(point) and formula.is_true_at(point) { @is_true_at(point) }
  }

  match formula {
    // The newest is usually the tightest, and the solver starts at the front.
    :inequality(inequality) => @inequalities.insert(0, inequality)
    :all(parts) => for part in parts { @add(part) }
    :any(options) => @choices.push(options)
  }
}

// Trying every combination would take too long for a rule about 24 strings of panels. So this stops
// once its current point breaks no choice, or breaks a hopeless one. It branches on the widest
// choice, even one that the point meets, since that's the one that ties the strings together.
//
// At a dead end, the `latest` choice to be made and any hopeless one become `culprits`. Those go
// first, newest first, so the choices that had nothing to do with it are soon left out.
fn Goal.solution(
  take self,
  variable_count: Size,
  latest: [Formula],
  edit culprits: List<List<Formula>>,
  edit budget: Budget,
) -> List<Number>? {
  // None of those shortcuts loses a solution.
  claim every any_point: Point {
    if succeeds and any_point.values.size == variable_count and @is_true_at(any_point) {
      result is not none
    }
  }

  point = linear.solve(@inequalities, variable_count, edit budget, @step) else {
    blame(edit culprits, latest)
    return none
  }

  broken = @choices.filter(options => not options.any(option => option.holds(point)))
  if broken.is_empty() { return point }

  for options in broken {
    if @has_room_for(options, variable_count, edit budget) { continue }
    blame(edit culprits, latest)
    blame(edit culprits, options)
    return none
  }

  // A sum over the strings can only be ruled out once each of its terms has a bound.
  if @next_bound(broken, point, edit budget) is some((index, bound)) {
    @bounded.add(index)
    @add(:inequality(bound))
    return @solution(variable_count, latest, edit culprits, edit budget)
  }

  chosen = @choices.max_by(options => {
    is_broken = not options.any(option => option.holds(point))
    (culprits.find(options) else -1, options.size, is_broken)
  }) else panic("one of them is broken")

  @choices.retain(options => options != chosen)
  for at, option in chosen {
    invariant every any_point: Point {
      if any_point.values.size == variable_count and @is_true_at(any_point) {
        every tried in chosen[..at] { not tried.is_true_at(any_point) }
      }
    }

    budget.spend(choice_cost * @choices.size)
    var narrower = copy self
    narrower.add(option)
    if narrower.solution(variable_count, chosen, edit culprits, edit budget) is some(found) {
      return found
    }
  }

  none
}

fn blame(edit culprits: List<List<Formula>>, choice: [Formula]) {
  culprits.retain(each => each != choice)
  culprits.push(choice)
}

// Returns false if the inequalities rule out all of these options.
fn Goal.has_room_for(self, options: [Formula], variable_count: Size, edit budget: Budget) -> Bool {
  claim every point: Point {
    if succeeds and not result and point.values.size == variable_count and @is_true_at(point) {
      every option in options { not option.is_true_at(point) }
    }
  }

  for option in options {
    if linear.solve(@inequalities_with(option), variable_count, edit budget) is not none {
      return true
    }
  }

  false
}

// This leaves out any choices that the option has.
fn Goal.inequalities_with(self, option: Formula) -> List<Inequality> {
  var narrower = Goal { inequalities: @inequalities }
  narrower.add(option)
  narrower.inequalities
}

// A choice's last variable is the one that it's about, such as the value of an `abs`.
fn Goal.next_bound(
  self,
  broken: [List<Formula>],
  point: [Number],
  edit budget: Budget,
) -> (Size, Inequality)? {
  claim every any_point: Point {
    if succeeds
        and result is some((_, bound))
        and any_point.values.size == point.size
        and @is_true_at(any_point)
        and every options in broken {
          any option in options { option.is_true_at(any_point) }
        } {
      bound.is_true_at(any_point)
    }
  }

  for options in broken {
    index = last_variable_in(options) else continue
    if @bounded.has(index) { continue }
    if @bound_on(index, options, point, edit budget) is some(bound) { return (index, bound) }
  }

  none
}

// Looks for a bound on a variable that `point` breaks, and that holds whichever option is taken.
fn Goal.bound_on(
  self,
  index: Size,
  options: [Formula],
  point: [Number],
  edit budget: Budget,
) -> Inequality? {
  require index < point.size

  // The ceiling isn't trusted: the solver has to show that no option goes past it.
  claim every any_point: Point {
    if succeeds
        and result is some(bound)
        and any_point.values.size == point.size
        and @is_true_at(any_point) {
      every option in options {
        if option.is_true_at(any_point) { bound.is_true_at(any_point) }
      }
    }
  }

  for sign in [whole(1), whole(-1)] {
    top = @ceiling_of(index, sign, options, point, edit budget) else continue
    for is_strict in [true, false] {
      bound = Inequality {
        expression: linear.constant(top).plus(linear.variable(index), sign.negated()),
        is_strict,
      }

      if bound.holds(point) { continue }

      beyond = Goal { inequalities: [bound.opposite()] + copy @inequalities }
      if not beyond.has_room_for(options, point.size, edit budget) { return bound }
    }
  }

  none
}

// Returns the highest that any option lets a variable times `sign` get, or none if that's higher
// than it is at `point`.
fn Goal.ceiling_of(
  self,
  index: Size,
  sign: Number,
  options: [Formula],
  point: [Number],
  edit budget: Budget,
) -> Number? {
  var top: Number? = none
  for option in options {
    match linear.ceiling(index, sign, @inequalities_with(option), point.size, edit budget) {
      :no_solution => {}
      :unlimited => return none
      :at(height) => {
        if height.compare(point[index].times(sign)) > 0 { return none }
        if top is some(higher) and higher.compare(height) > 0 { continue }
        top = height
      }
    }
  }

  top
}
