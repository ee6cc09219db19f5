import ./helpers { goals, invalid, valid }

const fare = `{"if": {"minimum": 18}, "then": {"maximum": 99}, "else": {"multipleOf": 2}}`

test "a condition has goals for both ways, and none for a rejection" {
  expect goals(fare) == [
    "# accepted",
    "#/else/multipleOf broken",
    "#/if met",
    "#/if unmet",
    "#/if/minimum reached",
    "#/then/maximum reached",
    "#/then/maximum broken",
  ]
}

test "a valid document earns the way that it went" {
  expect valid(fare, "18") == ["#/if met", "#/if/minimum reached"]
  expect valid(fare, "2") == ["#/if unmet"]
  expect valid(`{"if": {"minimum": 1, "maximum": 0}, "then": false}`, "1") == ["#/if unmet"]
}

test "a rejection is put down to the branch, and not to the condition" {
  expect invalid(fare, "3") == ["#/else/multipleOf broken"]
  expect invalid(fare, "100") == ["#/then/maximum broken"]
}

test "half of a conditional has no effect" {
  expect goals(each(`{"if": {"minimum": 1}}`, `{"then": false, "else": false}`)) == ["# accepted"]
}

test "a field can be a condition" {
  card = `{"dependentSchemas": {"card": {"minProperties": 2}}}`
  expect valid(card, `{}`) == ["#/dependentSchemas/card unmet"] and valid(card, "1") == []
  expect valid(card, `{"card": 1, "a": 1, "b": 1}`) == ["#/dependentSchemas/card met"]
  expect invalid(card, `{"card": 1}`) == ["#/dependentSchemas/card/minProperties broken"]
}

test "a `not` is one constraint, with no goals inside it" {
  outside = `{"not": {"minimum": 1, "maximum": 2}}`
  expect goals(outside) == ["# accepted", "#/not broken"]
  expect valid(outside, "3") == [] and invalid(outside, "1") == ["#/not broken"]
}

test "a `contains` credits its matches only if it needs them all" {
  high = `{"contains": {"minimum": 5}}`
  expect valid(high, "[1, 5]") == ["#/contains/minimum reached"]
  expect valid(high, "[5, 6]") == []
  expect invalid(high, each("[]", "[1]")) == ["#/contains broken"]
}

test "the number of matches can be limited" {
  few = `{"contains": {"const": 1}, "minContains": 2, "maxContains": 3}`
  expect valid(few, "[1, 0, 1]") == ["#/minContains reached"]
  expect valid(few, "[1, 1, 1]") == ["#/maxContains reached"]
  expect invalid(few, "[1]") == ["#/minContains broken"]
  expect invalid(few, "[1, 1, 1, 1]") == ["#/maxContains broken"]
}
