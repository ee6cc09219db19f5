// A subschema that's judged twice at each level of a schema would take exponential time.
import untested { Schema }

const levels = 60

test "a field with a const and fields of its own is judged once" {
  var schema = "true", document = "1"
  for _ in 0..levels {
    document = "\{\"a\": {document}}"
    schema = "\{\"const\": {document}, \"properties\": \{\"a\": {schema}}}"
  }

  expect Schema.parse(schema).evaluate(document).is_valid
}
