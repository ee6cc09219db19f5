fn joined(take first: Outcome, take second: Outcome) -> Outcome {
  first.join(second)
  first
}

test "accepted parts pool their credit" {
  expect joined(accepted().earning(1), accepted().earning(2)) == accepted().earning(1).earning(2)
}

test "a rejection earns nothing from the parts that passed" {
  expect joined(accepted().earning(1), rejected([2])) == rejected([2])
  expect joined(rejected([2]), accepted().earning(1)).earning(3) == rejected([2])
}

test "two reasons cancel out, but one reason may come up twice" {
  expect joined(rejected([1]), rejected([2])).is_settled()
  expect joined(rejected([1]), rejected([1])) == rejected([1])
}

test "only the one alternative that matched is credited" {
  expect any_of([rejected([1]), accepted().earning(2)]) == accepted().earning(2)
  expect any_of([accepted().earning(1), accepted().earning(2)]) == accepted()
}

test "the order of the parts makes no difference" (a: Outcome, b: Outcome, c: Outcome) {
  expect joined(joined(a, b), c) == joined(joined(c, a), b)
  expect any_of([a, b, c]) == any_of([c, a, b])
}
