// The values that are made for a field, an alternative, a type or an enum.
import ./helpers { advice_on, brief, suggested, unfilled }

test "each enum value is put in" {
  schema = `{"enum": ["a", "b"], "minLength": 1}`
  advice = advice_on(schema, [`"a"`], [`"a"`])
  expect advice.suggestions.map(made => (made.text[..], made.is_valid))
    == [(`"b"`, true), (`"!"`, false)]
  expect brief(advice.unfilled) == ["#/minLength broken"]
}

test "a value is made for each type" {
  expect suggested(`{"type": ["null", "boolean", "string", "array", "object"]}`, "null")
    == [`""`, "0", "[]", "false", `{}`]
  expect not unfilled(`{"type": ["integer", "number"], "minimum": 3}`, "5").has("#/type/1 chosen")
}

test "an optional field is put in, and then changed in its turn" {
  advice = advice_on(`{"properties": {"a": {"type": "string", "default": "hi"}}}`, [`{}`], [`{}`])
  expect advice.suggestions.map(made => (made.text[..], made.changed.join(" ")))
    == [(`{"a": "hi"}`, "/a"), (`{"a": null}`, "/a")]
}

test "each of a field's values is tried, until the rest of the document allows one" {
  schema = `
    {"properties": {"a": {"examples": [1, 2], "default": 3}},
     "allOf": [{"additionalProperties": {"not": {"enum": [1, 2]}}}]}
    `
  expect suggested(schema, `{}`).has(`{"a": 3}`)
}

test "a field that a failed alternative rejects gets a new value" {
  schema = `{"oneOf": [{"properties": {"a": {"const": 1}}}, {"properties": {"a": {"const": 2}}}]}`
  expect suggested(schema, `{"b": 0, "a": 1}`).has(`{"b": 0, "a": 2}`)
}

test "the changes reach inside a field that no sample has" {
  schema = `
    {"properties": {"gift": {"type": "object", "required": ["to"],
      "properties": {"to": {"type": "string", "maxLength": 3}}}}}
    `
  advice = advice_on(schema, [`{}`], [`{}`])
  expect advice.suggestions.size == 5 and advice.unfilled.is_empty()

  valid = advice.suggestions.filter(made => made.is_valid)
  expect valid.map(made => made.text) == [`{"gift": {"to": "aaa"}}`]
  expect valid[0].changed == ["/gift", "/gift/to"]
  expect brief(valid[0].needed_for)
    == ["#/properties/gift present", "#/properties/gift/properties/to/maxLength reached"]
  expect "{valid[0]}".starts_with(`From {}, changed at /gift, then /gift/to: valid`)
}

test "the changes reach inside an alternative that no sample has" {
  schema = `
    {"oneOf": [
      {"type": "object", "required": ["kind"], "properties": {"kind": {"const": "card"}}},
      {"type": "object", "required": ["kind", "days"],
       "properties": {"kind": {"const": "invoice"}, "days": {"type": "integer", "minimum": 7}}}]}
    `
  advice = advice_on(schema, [`{"kind": "card"}`], [`{"kind": "card"}`])
  expect advice.unfilled.is_empty()
  expect advice.suggestions.filter(made => made.is_valid).map(made => made.text)
    == [`{"kind": "invoice", "days": 7}`]

  short = try advice.suggestions.first_where(made => made.text == `{"kind": "invoice", "days": 6}`)
  expect not short.is_valid and "{short}".contains("changed at the top, then /days: invalid")
}

test "an alternative's value has what the subschemas around it require" {
  schema = `
    {"allOf": [
      {"required": ["id"], "type": "object", "properties": {"iban": {"type": "string"}}},
      {"oneOf": [{"required": ["card"]}, {"required": ["iban"]}]}]}
    `
  expect suggested(schema, `{"id": 7, "card": 1}`).has(`{"iban": "", "id": null}`)
}

test "an example that its own subschema rejects may be what earns a goal" {
  schema = `{"contains": {"anyOf": [{"type": "integer", "examples": ["x"]}]}}`
  expect suggested(schema, "[1, 2]").has(`["x", 2]`)
}
