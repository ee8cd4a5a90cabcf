fn constant(n: i32) -> Quantity { :constant(number.whole(n)) }

fn compared(left: Quantity, relation: Relation, right: Quantity) -> Condition {
  Condition { offset: 0, form: :comparison(left, relation, right) }
}

test "each relation, just below, on and just above its threshold" {
  (relation, expected) = each(
    (Relation.below, [true, false, false]),
    (Relation.at_most, [true, true, false]),
    (Relation.equal, [false, true, false]),
    (Relation.unequal, [true, false, true]),
    (Relation.at_least, [false, true, true]),
    (Relation.above, [false, false, true]),
  )
  for at, text in ["79.9999999999999999999", "80", "80.0000000000000000001"] {
    truth = compared(:measurement(0), relation, constant(80)).truth([number.parse(text)])
    expect truth == if expected[at] { :yes } else { :no }
  }
}

test "a chain is worked out from left to right" {
  chain = Quantity.chain(constant(2), [(:minus, constant(8)), (:divided_by, constant(3))])
  expect chain.value([]) == number.whole(-2) and Quantity.abs(chain).value([]) == number.whole(2)
}

test "a division by zero is unknown" {
  ratio = Quantity.chain(constant(1), [(:divided_by, :measurement(0))])
  expect compared(ratio, each(Relation.all), constant(0)).truth([number.whole(0)]) == :unknown
}

test "and, or and not answer whenever the missing value couldn't matter" {
  // With 0 for no, 1 for unknown and 2 for yes, `and` is the minimum and `or` is the maximum.
  truths = [Truth.no, Truth.unknown, Truth.yes]
  inputs: List<Number?> = [number.whole(0), none, number.whole(1)]
  (a, b) = (each(0..3), each(0..3))
  values = [inputs[a], inputs[b]]
  parts = [0, 1].map(index => compared(:measurement(index), :above, constant(0)))

  expect Condition { offset: 0, form: :all(parts) }.truth(values) == truths[min(a, b)]
  expect Condition { offset: 0, form: :any(parts) }.truth(values) == truths[max(a, b)]
  expect Condition { offset: 0, form: :negation(parts[0]) }.truth(values) == truths[2 - a]
}
