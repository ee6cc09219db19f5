// A subschema that's judged twice at each level of a schema would take exponential time.
import untested { Schema }
import ./helpers { starters, survey_of }

const levels = 60

test "a field with a const and fields of its own is judged once" {
  var schema = "true", document = "1"
  for _ in 0..levels {
    document = "\{\"a\": {document}}"
    schema = "\{\"const\": {document}, \"properties\": \{\"a\": {schema}}}"
  }

  expect Schema.parse(schema).evaluate(document).is_valid
}

// Each of these accepts the value that its subschema does, inside the brackets.
table Wrapper | before: Str                   | after: Str | brackets: Str {
  all_of      | `"allOf": [`                  | "]"        | "_"
  any_of      | `"anyOf": [false, `           | "]"        | "_"
  one_of      | `"oneOf": [false, `           | "]"        | "_"
  condition   | `"else": false, "if": `       | ""         | "_"
  branch      | `"if": true, "then": `        | ""         | "_"
  negation    | `"not": {"not": `             | "}"        | "_"
  field       | `"properties": {"a": `        | "}"        | `{"a": _}`
  patterned   | `"patternProperties": {"a": ` | "}"        | `{"a": _}`
  item        | `"items": `                   | ""         | "[_]"
  contained   | `"contains": `                | ""         | "[_]"
}

test "no two keywords take exponential time when they're nested in turn" {
  wrappers = [each(Wrapper.all), each(Wrapper.all)]
  beside = each("", `"unevaluatedItems": true, "unevaluatedProperties": true, `)
  var schema = "true", document = "1"
  for level in 0..levels {
    wrapper = wrappers[level % 2]
    document = wrapper.brackets.replace("_", document)
    schema = "\{{beside}\"const\": {document}, {wrapper.before}{schema}{wrapper.after}}"
  }

  expect Schema.parse(schema).evaluate(document).is_valid
}

test "screening a change doesn't take exponential time where each level has leftovers" {
  wrapper = each(Wrapper.all)
  var schema = `{"properties": {"b": {"maximum": 9}}}`, document = `{"b": 1}`
  for _ in 0..levels / 2 {
    document = wrapper.brackets.replace("_", document)
    beside = `"unevaluatedItems": true, "unevaluatedProperties": true, `
    schema = "\{{beside}{wrapper.before}{schema}{wrapper.after}}"
  }

  advice = survey_of(schema, [document]).suggest(starters([document]))
  expect not advice.unfilled.any(goal => goal.path.ends_with("/maximum"))
}
