// Searches for a reading that meets some conditions, or shows that there can't be one.
import ./condition { Condition }
import ./linear { Budget, Inequality, Point }
import ./number { Number, whole }
import ./translation { Formula }

// The answer can only be :unsure if a measurement is multiplied or divided by another. It's
// :too_hard if the search gave up.
pub type Answer = impossible | example(values: List<Number>) | unsure | too_hard

// Some conditions would take years. This is several times what any rule in the tests needs.
const max_work = 400_000_000

// A goal is copied for each option that's tried, and that memory is held while it's searched.
const choice_cost = 100

// A search goes one step past a strict threshold, where there's room. Whole steps give examples
// that are easy to read, such as 81 for `t > 80`.
const readable_step = whole(1)

// To get clear of a list of codes, whole steps would land on each code in turn. A seventh past
// a code is never another one, whether they're whole numbers or decimals.
const odd_step = whole(1).divided_by(whole(7)) else panic("7 isn't zero")

// A rule that asks whether two measurements are close hardly ever allows this much between them.
const wide_spacing = whole(1000)

pub fn reading_that_meets(
  conditions: [Condition],
  measurement_count: Size,
  work_limit: Int = max_work,
) -> Answer {
  // It never rules out a reading that exists, even one with missing values.
  claim every reading: List<Number?> {
    if conditions.all(each => each.is_surely(true, reading)) { result is not :impossible }
  }

  // An example is a real one, because it's tried before it's returned.
  claim if result is :example(values) {
    conditions.all(each => each.is_surely(true, values.map(value => some(value))))
  }

  Search(readable_step, work_limit).answer(conditions, measurement_count)
}

// Searches for a reading on which a condition is false. Nobody is shown the example, so it can be
// an odd one, which is much quicker to find for an `or` of many parts.
pub fn reading_that_breaks(written: Condition, measurement_count: Size) -> Answer {
  // A condition that some reading makes false is never called always true.
  claim every reading: List<Number?> {
    if written.is_surely(false, reading) { result is not :impossible }
  }

  claim if result is :example(values) { written.is_surely(false, values.map(value => some(value))) }

  // A condition such as `abs(a - b) < 1 or abs(a - c) < 1 or …` is false only if all its values are
  // apart. A search starts with them all at 0, and would take too long to separate them a
  // pair at a time. So first try a reading on which they already are.
  far_apart = List.filled_by(measurement_count, index => whole(i32(index)).times(wide_spacing))
  if written.truth(far_apart.map(value => some(value))) is :no { return :example(far_apart) }

  negation = Condition { offset: written.offset, form: :negation(written) }
  Search(odd_step, max_work).answer([negation], measurement_count)
}

// What all the branches of one search share. Its `culprits` are the choices that have led to dead
// ends, with the newest last.
type Search { step: Number, budget: Budget, culprits: List<List<Formula>> }

fn Search.new(step: Number, work_limit: Int) -> Search {
  Search { step, budget: Budget { left: work_limit }, culprits: [] }
}

fn Search.answer(take self, conditions: [Condition], measurement_count: Size) -> Answer {
  claim every reading: List<Number?> {
    if conditions.all(each => each.is_surely(true, reading)) { result is not :impossible }
  }

  claim if result is :example(values) {
    conditions.all(each => each.is_surely(true, values.map(value => some(value))))
  }

  translated = translation.translate(conditions, measurement_count)
  var goal = Goal {}
  for formula in translated.formulas {
    invariant every point: Point {
      if translated.is_solved_by(point) { goal.is_true_at(point) }
    }

    goal.add(formula)
  }

  found = goal.solution(translated.variable_count, [], edit self) catch linear.OverBudget(_) {
    return :too_hard
  }

  point = found else return :impossible

  // The solver's value for a product needn't be the product of its values, so try the reading.
  values: List<Number?> = point[..measurement_count].map(value => some(value))
  if conditions.all(each => each.truth(values) is :yes) {
    :example(copy point[..measurement_count])
  } else {
    :unsure
  }
}

fn Search.blame(edit self, choice: [Formula]) {
  @culprits.retain(each => each != choice)
  @culprits.push(choice)
}

// A solution has to meet all of the inequalities, and one option from each choice.
type Goal {
  inequalities: List<Inequality> = [],
  choices: List<List<Formula>> = [],
  bounded: Set<Size> = Set(),  // Each variable gets just one bound, or they could tighten forever.
}

fn Goal.add(edit self, formula: Formula) {
  claim every point: Point {
    if (old self).is_true_at(point) and formula.is_true_at(point) { @is_true_at(point) }
  }

  match formula {
    // The newest is usually the tightest, and the solver starts at the front.
    :inequality(inequality) => @inequalities.insert(0, inequality)
    :all(parts) => for part in parts { @add(part) }
    :any(options) => @choices.push(options)
  }
}

// Trying every combination would take too long for a rule about 24 strings of panels. So this stops
// once its current point breaks no choice, or breaks a hopeless one. It branches on the widest
// choice, even one that the point meets, since that's the one that ties the strings together.
//
// At a dead end, the `latest` choice to be made and any hopeless one become `culprits`. Those go
// first, newest first, so the choices that had nothing to do with it are soon left out.
fn Goal.solution(
  take self,
  variable_count: Size,
  latest: [Formula],
  edit search: Search,
) -> List<Number>? {
  // None of those shortcuts loses a solution.
  claim every any_point: Point {
    if succeeds and any_point.values.size == variable_count and @is_true_at(any_point) {
      result is not none
    }
  }

  point = linear.solve(@inequalities, variable_count, search.step, edit search.budget) else {
    search.blame(latest)
    return none
  }

  broken = @choices.filter(options => not options.any(option => option.holds(point)))
  if broken.is_empty() { return point }

  for options in broken {
    if @has_room_for(options, variable_count, edit search.budget) { continue }
    search.blame(latest)
    search.blame(options)
    return none
  }

  // A sum over the strings can only be ruled out once each of its terms has a bound.
  if @next_bound(broken, point, edit search.budget) is some((index, bound)) {
    @bounded.add(index)
    @add(:inequality(bound))
    return @solution(variable_count, latest, edit search)
  }

  chosen = @choices.max_by(options => {
    is_broken = not options.any(option => option.holds(point))
    (search.culprits.find(options) else -1, options.size, is_broken)
  }) else panic("one of them is broken")

  @choices.retain(options => options != chosen)
  for at, option in chosen {
    invariant every any_point: Point {
      if any_point.values.size == variable_count and @is_true_at(any_point) {
        every tried in chosen[..at] { not tried.is_true_at(any_point) }
      }
    }

    search.budget.spend(choice_cost * @choices.size)
    var narrower = copy self
    narrower.add(option)
    if narrower.solution(variable_count, chosen, edit search) is some(found) { return found }
  }

  none
}

// Returns false if the inequalities rule out all of these options.
fn Goal.has_room_for(self, options: [Formula], variable_count: Size, edit budget: Budget) -> Bool {
  claim every point: Point {
    if succeeds and not result and point.values.size == variable_count and @is_true_at(point) {
      every option in options { not option.is_true_at(point) }
    }
  }

  for option in options {
    if linear.has_solution(@inequalities_with(option), variable_count, edit budget) { return true }
  }

  false
}

// This leaves out any choices that the option has.
fn Goal.inequalities_with(self, option: Formula) -> List<Inequality> {
  var narrower = Goal { inequalities: @inequalities }
  narrower.add(option)
  narrower.inequalities
}

// A choice's last variable is the one that it's about, such as the value of an `abs`.
fn Goal.next_bound(
  self,
  broken: [List<Formula>],
  point: [Number],
  edit budget: Budget,
) -> (Size, Inequality)? {
  claim every any_point: Point {
    if succeeds
        and result is some((_, bound))
        and any_point.values.size == point.size
        and @is_true_at(any_point)
        and every options in broken {
          any option in options { option.is_true_at(any_point) }
        } {
      bound.is_true_at(any_point)
    }
  }

  for options in broken {
    index = translation.last_variable_in(options) else continue
    if @bounded.has(index) { continue }
    if @bound_on(index, options, point, edit budget) is some(bound) { return (index, bound) }
  }

  none
}

// Looks for a bound on a variable that `point` breaks, and that holds whichever option is taken.
fn Goal.bound_on(
  self,
  index: Size,
  options: [Formula],
  point: [Number],
  edit budget: Budget,
) -> Inequality? {
  require index < point.size

  // The ceiling isn't trusted: the solver has to show that no option goes past it.
  claim every any_point: Point {
    if succeeds
        and result is some(bound)
        and any_point.values.size == point.size
        and @is_true_at(any_point) {
      every option in options {
        if option.is_true_at(any_point) { bound.is_true_at(any_point) }
      }
    }
  }

  for sign in [whole(1), whole(-1)] {
    top = @ceiling_of(index, sign, options, point, edit budget) else continue
    for is_strict in [true, false] {
      bound = Inequality {
        expression: linear.constant(top).plus(linear.variable(index), sign.negated()),
        is_strict,
      }

      if bound.holds(point) { continue }

      beyond = Goal { inequalities: [bound.opposite()] + copy @inequalities }
      if not beyond.has_room_for(options, point.size, edit budget) { return bound }
    }
  }

  none
}

// Returns the highest that any option lets a variable times `sign` get, or none if that's higher
// than it is at `point`.
fn Goal.ceiling_of(
  self,
  index: Size,
  sign: Number,
  options: [Formula],
  point: [Number],
  edit budget: Budget,
) -> Number? {
  var top: Number? = none
  for option in options {
    match linear.ceiling(index, sign, @inequalities_with(option), point.size, edit budget) {
      :no_solution => {}
      :unlimited => return none
      :at(height) => {
        if height.compare(point[index].times(sign)) > 0 { return none }
        if top is some(higher) and higher.compare(height) > 0 { continue }
        top = height
      }
    }
  }

  top
}

spec fn Goal.is_true_at(self, point: Point) -> Bool {
  (every inequality in @inequalities { inequality.is_true_at(point) })
    and every options in @choices {
      any option in options { option.is_true_at(point) }
    }
}
