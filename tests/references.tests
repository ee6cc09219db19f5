import untested { BadDocument, Schema }
import ./helpers { goals, invalid, refused_at, valid }

const span = `
  {
    "required": ["from", "to"],
    "properties": {"from": {"$ref": "#/$defs/day"}, "to": {"$ref": "#/$defs/day"}},
    "$defs": {"day": {"minimum": 1}, "unused": {"minimum": 0}}
  }
  `

test "a definition's goals are listed once, and only if it's used" {
  expect goals(span).filter(goal => goal.contains("$defs"))
    == ["#/$defs/day/minimum reached", "#/$defs/day/minimum broken"]
  expect valid(span, `{"from": 1, "to": 1}`) == ["#/$defs/day/minimum reached"]
  expect invalid(span, `{"from": 0, "to": 0}`) == ["#/$defs/day/minimum broken"]
}

test "a definition earns nothing from its use in a failed alternative" {
  schema = `
    {
      "anyOf": [{"$ref": "#/$defs/low", "type": "string"}, {"type": "number"}],
      "$defs": {"low": {"maximum": 1}}
    }
    `
  expect valid(schema, "1") == ["#/anyOf/1 chosen"]
}

test "a shared constraint isn't the sole reason if the document would then match twice" {
  schema = `
    {"oneOf": [{"$ref": "#/$defs/a"}, {"$ref": "#/$defs/a"}], "$defs": {"a": {"minimum": 1}}}
    `
  expect invalid(schema, "0") == []
}

test "a pointer may be escaped, and may lead into an array" {
  escaped = `{"$ref": "#/$defs/a~1b%20c/0", "$defs": {"a/b c": [false]}}`
  expect invalid(escaped, "1") == ["#/$defs/a~1b c/0 broken"]
}

test "an index in a pointer has only one spelling" {
  index = each("00", "+0", "-0", "1")
  expect refused_at("\{\"$ref\": \"#/allOf/{index}\", \"allOf\": [true]}") == "#/$ref"
}

test "a name isn't confused with its value" {
  schema = `
    {
      "propertyNames": {"$ref": "#/$defs/short"},
      "additionalProperties": {"$ref": "#/$defs/short"},
      "$defs": {"short": {"maxLength": 1}}
    }
    `
  expect invalid(schema, each(`{"a": "bb"}`, `{"aa": "b"}`)) == ["#/$defs/short/maxLength broken"]
}

test "a reference that leads nowhere, or in a circle, is refused" {
  expect refused_at(each(`{"$ref": "#/missing"}`, `{"$ref": "other.json"}`)) == "#/$ref"
  expect refused_at(`{"$ref": "#"}`) == "#"
  expect refused_at(`{"anyOf": [true, {"not": {"$ref": "#"}}]}`) is not none
}

test "alternatives that recurse don't take exponential time" {
  tree =
    `{"oneOf": [{"items": {"$ref": "#"}, "maxItems": 1}, {"items": {"$ref": "#"}, "minItems": 2}]}`
  expect valid(tree, "[".repeat(500) + "]".repeat(500))
    == ["#/oneOf/0 chosen", "#/oneOf/0/maxItems reached"]
}

test "a document that would exhaust the stack is refused" {
  wrapped = `{"anyOf": [`.repeat(20) + `{"items": {"$ref": "#"}}` + `]}`.repeat(20)
  expect Schema.parse(wrapped).evaluate("[".repeat(500) + "]".repeat(500)) fails BadDocument { .. }
}

// A search for leftovers has the longest way from one subschema to the next.
test "a document that would exhaust the stack in a search for leftovers is refused" {
  wrapped =
    `{"if": `.repeat(20) + `{"items": {"$ref": "#"}}` + `, "unevaluatedItems": true}`.repeat(20)
  expect Schema.parse(wrapped).evaluate("[".repeat(500) + "]".repeat(500)) fails BadDocument { .. }
}

test "a fault in a definition's rules only matters if it's used" {
  definitions = `"$defs": {"a": {"properties": []}}`
  expect goals("\{{definitions}}") == ["# accepted"]
  expect refused_at(`{"$ref": "#/$defs/a", ` + definitions + `}`) == "#/$defs/a/properties"
}

test "a reference to a keyword's `false` doesn't give two goals one path and kind" {
  expect goals(`{"not": false, "items": {"$ref": "#/not"}}`) == ["# accepted", "#/not broken"]

  // Without that `false`, the `not` would reject the document instead.
  expect invalid(`{"not": false, "items": {"$ref": "#/not"}}`, "[1]") == []

  // Here both constraints can be broken, and the report couldn't say which one was.
  keyword = each("contains", "const")
  expect refused_at("\{\"{keyword}\": false, \"items\": \{\"$ref\": \"#/{keyword}\"}}")
    == "#/{keyword}"
}
