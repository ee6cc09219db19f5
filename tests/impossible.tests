import ./helpers { goals, survey_of }

test "nothing is shorter than 0" {
  expect goals(`{"minItems": 0}`) == ["# accepted", "#/minItems reached"]
}

test "a type can't be broken alone if another rule implies it" {
  expect not goals(`{"type": "number", "enum": [1, 1.5]}`).has("#/type broken")
  expect goals(`{"type": "integer", "enum": [1, 1.5]}`).has("#/type broken")
  expect goals(`{"type": "number", "allOf": [{"type": "integer"}]}`)
    == ["# accepted", "#/allOf/0/type broken"]
}

test "a field can't be absent if it's required elsewhere, or present if it's forbidden" {
  expect goals(`{"properties": {"a": {}}, "allOf": [{"required": ["a"]}]}`)
    == ["# accepted", "#/allOf/0/required/0 broken", "#/properties/a present"]
  expect goals(`{"required": ["a"], "anyOf": [{"properties": {"a": {}}}]}`)
    == ["# accepted", "#/anyOf/0 chosen", "#/anyOf/0/properties/a present", "#/required/0 broken"]
  expect goals(`{"properties": {"a": false}}`)
    == ["# accepted", "#/properties/a absent", "#/properties/a broken"]
}

test "a definition that's also used elsewhere keeps its goals" {
  schema = `
    {
      "required": ["a"],
      "$ref": "#/$defs/d",
      "properties": {"b": {"$ref": "#/$defs/d"}},
      "$defs": {"d": {"required": ["a"], "properties": {"a": {}}}}
    }
    `
  expect goals(schema).has("#/$defs/d/required/0 broken")
  expect not goals(schema).has("#/required/0 broken")
}

fn can_overlap(members: Str) -> Bool { goals("\{{members}}").has("#/oneOf overlap") }

test "alternatives of different types or values can't overlap" {
  expect not can_overlap(`"oneOf": [{"type": "null"}, {"const": 1}, {"enum": [2, 3]}]`)
  expect can_overlap(`"oneOf": [{"type": "number"}, {"type": "integer"}]`)
}

test "alternatives that are objects with different tags can't overlap" {
  tagged = `"oneOf": [{"properties": {"k": {"const": 1}}}, {"properties": {"k": {"const": 2}}}]`
  expect not can_overlap(`"type": "object", "required": ["k"], ` + tagged)
  expect can_overlap(each(`"type": "object", `, `"required": ["k"], `) + tagged)
}

test "a `contains` that needs no match can't have too few, and credits none" {
  expect goals(`{"contains": {"minimum": 5}, "minContains": 0, "maxContains": 1}`)
    == ["# accepted", "#/maxContains reached", "#/maxContains broken", "#/minContains reached"]
}

test "every goal of a limit on a count can be earned" {
  members = [`"a": 0`, `"b": 0`, `"c": 0`]
  documents = List.filled_by(4, size => size).flat_map(size => [
    "\"{"a".repeat(size)}\"",
    "[{List.filled(size, "5").join(", ")}]",
    "\{{members[..size].join(", ")}}",
  ])

  counted = each("Length", "Items", "Properties", "Contains")
  limit = "\"{each("min", "max")}{counted}\": {each(0..=2)}"
  contains = `"contains": {"minimum": 5}, `
  beside = if counted != "Contains" {
    ""
  } else if limit.starts_with(`"max`) {
    contains + `"minContains": 0, `
  } else {
    contains
  }

  survey = survey_of("\{{beside}{limit}}", documents.map(document => document[..]))
  expect survey.report().uncovered.is_empty()
}
