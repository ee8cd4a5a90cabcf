// ax + by + cz + d > 0, or >= 0.
type Plain { terms: [Int; 4], is_strict: Bool }

fn as_inequality(plain: Plain) -> Inequality {
  var expression = constant(whole(i32(plain.terms[3])))
  for index in 0..3 {
    expression = expression.plus(variable(index), whole(i32(plain.terms[index])))
  }

  Inequality { expression, is_strict: plain.is_strict }
}

fn positive(terms: [Int; 4]) -> Inequality { as_inequality(Plain { terms, is_strict: true }) }

fn not_negative(terms: [Int; 4]) -> Inequality { as_inequality(Plain { terms, is_strict: false }) }

fn solution(inequalities: [Inequality], variable_count: Size) -> List<Number>? {
  var budget = Budget { left: Int.max_value() }
  solve(inequalities, variable_count, whole(1), edit budget)
}

test "bounds that touch leave room only if neither is strict" {
  expect solution([not_negative([1, 0, 0, -80]), not_negative([-1, 0, 0, 80])], 1) == [whole(80)]
  expect solution([positive([1, 0, 0, -80]), not_negative([-1, 0, 0, 80])], 1) is none
}

test "a narrow opening is found" {
  point =
    solution([positive([1000, 0, 0, -1]), positive([-1000, 0, 0, 2])], 1) else panic("it has one")
  expect "{point[0]}" == "0.0015"
}

test "a cycle of differences has no solution" {
  expect solution(
    [positive([1, -1, 0, 0]), not_negative([0, 1, -1, 0]), not_negative([-1, 0, 1, 0])],
    3,
  ) is none
}

test "terms that cancel leave a constant" {
  expect variable(0).plus(variable(0), whole(-1)) == constant(whole(0))
}

// Fourier-Motzkin elimination, which is slow but plain: pair each lower bound with each upper one.
fn is_solvable(plains: [Plain]) -> Bool {
  var left = copy plains
  for index in 0..3 {
    var next = left.filter(plain => plain.terms[index] == 0)
    for low in left.filter(plain => plain.terms[index] > 0) {
      for high in left.filter(plain => plain.terms[index] < 0) {
        var terms = [0; 4]
        for at in 0..4 {
          terms[at] = low.terms[at] * -high.terms[index] + high.terms[at] * low.terms[index]
        }

        next.push(Plain { terms, is_strict: low.is_strict or high.is_strict })
      }
    }

    left = next
  }

  left.all(plain => if plain.is_strict { plain.terms[3] > 0 } else { plain.terms[3] >= 0 })
}

type Term = Int where -3 <= it <= 3
type System = List<(Term, Term, Term, Term, Bool)> where it.size <= 8

test "the solver agrees with elimination, and its solutions are real" (system: System) {
  plains = system.map(((a, b, c, d, is_strict)) => Plain { terms: [a, b, c, d], is_strict })
  inequalities = plains.map(as_inequality)
  found = solution(inequalities, 3)
  expect (found is not none) == is_solvable(plains)
  var budget = Budget { left: Int.max_value() }
  expect has_solution(inequalities, 3, edit budget) == is_solvable(plains)
  if found is some(point) {
    expect inequalities.all(inequality => inequality.holds(point))
  }
}

type Index = Int where 0 <= it <= 2

test "no solution goes past a ceiling, and some come as close to it as you like" (
  system: System,
  index: Index,
  is_up: Bool,
) {
  inequalities =
    system.map(((a, b, c, d, is_strict)) => as_inequality(Plain { terms: [a, b, c, d], is_strict }))
  sign = whole(if is_up { 1 } else { -1 })
  million = whole(1_000_000)
  var budget = Budget { left: Int.max_value() }
  top = match ceiling(index, sign, inequalities, 3, edit budget) {
    :no_solution => {
      expect solution(inequalities, 3) is none
      return
    }
    :unlimited => million
    :at(top) => {
      expect solution(inequalities + [beyond(top, index, sign)], 3) is none
      top
    }
  }

  nearly = top.minus(whole(1).divided_by(million) else panic("that isn't zero"))
  expect solution(inequalities + [beyond(nearly, index, sign)], 3) is not none
}

fn beyond(top: Number, index: Size, sign: Number) -> Inequality {
  Inequality { expression: constant(top.negated()).plus(variable(index), sign), is_strict: true }
}
