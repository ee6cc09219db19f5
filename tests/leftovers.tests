import ./helpers { goals, invalid, valid }

const closed = `
  {
    "allOf": [{"required": ["id"], "properties": {"id": {"minimum": 1}}}],
    "oneOf": [
      {"required": ["card"], "properties": {"card": {"minLength": 2}}},
      {"required": ["iban", "bic"], "properties": {"iban": true, "bic": true}}
    ],
    "unevaluatedProperties": false
  }
  `

test "a field is evaluated by an allOf, or by an alternative that matched" {
  expect valid(closed, `{"id": 2, "card": "abc"}`) == ["#/oneOf/0 chosen"]
  expect invalid(closed, `{"id": 2, "card": "abc", "iban": 1}`)
    == ["#/unevaluatedProperties broken"]
}

test "a field that breaks its own constraint isn't also a leftover" {
  expect invalid(closed, `{"id": 0, "card": "abc"}`) == ["#/allOf/0/properties/id/minimum broken"]
  expect invalid(closed, `{"id": 2, "card": "a"}`) == ["#/oneOf/0/properties/card/minLength broken"]
}

test "if no alternative matches, a field that any of them evaluates isn't a leftover" {
  expect invalid(closed, `{"id": 2, "iban": 1}`) == ["#/oneOf/1/required/1 broken"]
}

test "a leftover that shows only once the fault is cured is still a second reason" {
  expect invalid(closed, `{"id": 2, "card": "a", "iban": 1}`) == []
}

test "a condition evaluates fields only if it's met" {
  schema = `{"if": {"properties": {"a": {"const": 1}}}, "unevaluatedProperties": false}`
  expect valid(schema, `{"a": 1}`) == []
  expect invalid(schema, `{"a": 2}`) == ["#/unevaluatedProperties broken"]
}

test "items are evaluated by a prefix or a contains" {
  schema = `
    {
      "prefixItems": [true],
      "contains": {"type": "null"},
      "unevaluatedItems": {"minimum": 1, "type": "number"}
    }
    `
  expect valid(schema, "[0, null, 1]") == ["#/unevaluatedItems/minimum reached"]
  expect invalid(schema, "[0, null, 0]") == ["#/unevaluatedItems/minimum broken"]
}

test "an inner unevaluatedItems leaves nothing over, and doesn't see what's outside it" {
  schema = `
    {
      "allOf": [{"unevaluatedItems": {"minimum": 1}}],
      "prefixItems": [true],
      "unevaluatedItems": false
    }
    `
  expect valid(schema, "[2, 2]") == []
  expect invalid(schema, "[0]") == ["#/allOf/0/unevaluatedItems/minimum broken"]
}

test "groups of optional fields that all match earn nothing, even if the verdict needs them" {
  groups = `
    {
      "anyOf": [{"properties": {"a": true}}, {"properties": {"b": true}}],
      "unevaluatedProperties": false
    }
    `
  expect goals(groups).has("#/anyOf/0/properties/a present")
  expect valid(groups, each(`{}`, `{"a": 1}`, `{"b": 1}`, `{"a": 1, "b": 1}`)) == []
}
