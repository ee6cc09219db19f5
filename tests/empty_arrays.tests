// An empty array is tried with one item.
import ./helpers { advice_on, brief, suggested, unfilled }

test "the changes reach inside an array that no sample has" {
  schema = `
    {"properties": {"tags": {"type": "array", "maxItems": 3,
      "items": {"type": "string", "maxLength": 2}}}}
    `
  advice = advice_on(schema, [`{}`], [`{}`])
  expect advice.unfilled.is_empty()

  long = try advice.suggestions.first_where(
    made => brief(made.needed_for).has("#/properties/tags/items/maxLength broken")
  )
  expect long.text == `{"tags": ["aaa"]}` and long.changed == ["/tags", "/tags/0"]

  full = try advice.suggestions.first_where(
    made => brief(made.needed_for).has("#/properties/tags/maxItems reached")
  )
  expect full.text == `{"tags": ["","",""]}` and full.changed == ["/tags"]
}

test "an array of its own kind doesn't grow without end" {
  schema = `{"type": "array", "items": {"$ref": "#"}, "maxItems": 2, "uniqueItems": true}`
  advice = advice_on(schema, ["[]"], ["[]"])
  expect advice.suggestions.map(made => (made.text[..], made.is_valid, brief(made.needed_for)))
    == [("null", false, ["#/type broken"]), ("[[],[]]", false, ["#/uniqueItems broken"])]
  expect brief(advice.unfilled) == ["#/maxItems reached", "#/maxItems broken"]
}

test "an item is made for any subschema that may be applied to an array's first item" {
  schema = each(
    `{"items": _}`,
    `{"prefixItems": [_, false]}`,
    `{"items": [_]}`,
    `{"unevaluatedItems": _}`,
    `{"$ref": "#/$defs/list", "$defs": {"list": {"items": _}}}`,
    `{"anyOf": [{"type": "null"}, {"items": _}]}`,
    `{"if": {"minItems": 1}, "then": {"items": _}}`,
  )

  expect suggested(schema.replace("_", `{"default": "ab", "maxLength": 3}`), "[]").has(`["abb"]`)
}

test "an empty array's item is made for a contains" {
  schema = `{"contains": {"const": 7}, "minContains": 0, "maxContains": 2}`
  expect suggested(schema, "[]") == ["[7,7,7]", "[7,7]"]
}

test suggested {
  `{"uniqueItems": true}`, "[]"                => ["[null,null]"]
  `{"maxItems": 0}`, "[]"                      => ["[null]"]
  `{"maxItems": 1}`, "[]"                      => ["[null,null]", "[null]"]
  `{"items": false}`, "[]"                     => ["[null]"]
  `{"const": []}`, "[ ]"                       => ["[null]"]
  `{"items": {"maxItems": 2}}`, "[]"           => ["[[null,null,null]]", "[[null,null]]"]
  `{"items": {"items": {"minimum": 5}}}`, "[]" => ["[[4]]", "[[5]]"]
}

test "each of an item's values is tried, until the rest of the document allows one" {
  schema = `{"items": {"examples": [1, 2], "default": 3}, "not": {"contains": {"maximum": 2}}, "maxItems": 2}`
  expect suggested(schema, "[]").has("[3,3]")
}

test "a subschema's first value gets the turn, though another subschema's was tried before it" {
  schema = `{"allOf": [{"items": true}, {"items": {"maxLength": 2}}]}`
  expect suggested(schema, "[]") == [`["aa"]`, `["aaa"]`]
}

test "a document that fails an alternative doesn't use up the turn of that alternative's items" {
  option = `{"required": ["kind", "tags"], "properties": {"kind": {"const": _}, "tags": {"items": {"type": "string"}, "maxItems": 3}}}`
  options = ["1", "2", "3"].map(tag => option.replace("_", tag)).join(", ")
  schema = "\{\"type\": \"object\", \"oneOf\": [{options}]}"
  expect unfilled(schema, `{"kind": 1, "tags": []}`)
    .filter(goal => goal.contains("/tags"))
    .is_empty()
}

test "failing an alternative by a leftover field doesn't use up the turn of its items" {
  schema = `
    {"oneOf": [
      {"required": ["id"], "properties": {"id": {}, "tags": {}}, "unevaluatedProperties": false},
      {"properties": {"tags": {"items": {"maxLength": 2}}}, "unevaluatedProperties": false}]}
    `
  documents =
    each([`{"id": 1, "tags": []}`, `{"tags": []}`], [`{"tags": []}`, `{"id": 1, "tags": []}`])
  advice = advice_on(schema, documents, documents)
  texts = advice.suggestions.map(made => made.text)
  expect texts.has(`{"tags": ["aa"]}`) and texts.has(`{"tags": ["aaa"]}`)
  expect brief(advice.unfilled) == ["#/oneOf overlap"]
}

test "no way of failing an alternative uses up the turn of its items" {
  obstacle = each(
    `"additionalProperties": false`,
    `"maxProperties": 1`,
    `"propertyNames": {"const": "tags"}`,
    `"not": {"required": ["id"]}`,
    `"enum": [{"tags": [""]}, {"tags": ["aa"]}, {"tags": ["aaa"]}]`,
    `"anyOf": [{"properties": {"id": {}, "tags": {"maxItems": 0}}}, {}], "unevaluatedProperties": false`,
    `"dependentSchemas": {"id": {"properties": {"tags": {"maxItems": 0}}}}`,
    `"if": {"required": ["id"]}, "then": {"properties": {"tags": {"items": {"type": "integer"}}}}`,
  )

  items = `"properties": {"tags": {"items": {"default": "", "maxLength": 2}}}`
  with_id = `{"required": ["id"], "properties": {"tags": {"type": "array"}}}`
  schema = "\{\"anyOf\": [{with_id}, \{{items}, {obstacle}}]}"
  documents = [`{"id": 1, "tags": []}`, `{"tags": []}`]
  advice = advice_on(schema, documents, documents)
  expect not brief(advice.unfilled).any(goal => goal.contains("maxLength"))
}

test "an empty array only grows for the goals that the other changes leave" {
  schema = `
    {"items": {"enum": [1, 2]},
     "if": {"allOf": [{"contains": {"const": 1}}, {"contains": {"const": 2}}]},
     "then": {"maxItems": 3}}
    `
  advice = advice_on(schema, ["[]", "[2,2]"], ["[]", "[2,2]"])
  expect advice.suggestions.map(made => made.text) == ["[1,2,2]", "[1,2,2,2]"]
}

test "an empty array that isn't the first grows for any goal that it earns" {
  schema = `
    {"additionalProperties": {"items": {"type": "string"}},
     "allOf": [{"dependentSchemas": {"b": {"not": {"properties": {"b": {"const": [""]}}}}}}]}
    `
  advice = advice_on(schema, [], [`{"a": []}`, `{"a": [], "b": []}`])
  expect advice.suggestions.map(made => made.text).has(`{"a": [], "b": [""]}`)
}

test "an item that would make a document too long or too deep is passed over" {
  (length, is_filled) = each((999_998, true), (999_999, false))
  schema = "\{\"maxItems\": 1, \"items\": \{\"type\": \"string\", \"minLength\": {length}}}"
  expect unfilled(schema, "[]").has("#/maxItems reached") != is_filled

  deepest = "[".repeat(500) + "]".repeat(500)
  expect unfilled(`{"items": {"$ref": "#"}, "maxItems": 1}`, deepest).is_empty()
}

test "an empty array grows into the first of its prefixItems, and only a starter reaches the rest" {
  schema = `{"prefixItems": [{"type": "string"}, {"type": "integer"}]}`
  grown = advice_on(schema, ["[]"], ["[]"])
  expect grown.suggestions.map(made => made.text) == ["[null]"]
  expect grown.suggestions[0].changed == ["", "/0"]
  expect brief(grown.unfilled) == ["#/prefixItems/1/type broken"]

  full = advice_on(schema, [`["a", 1]`], [`["a", 1]`])
  expect full.suggestions.map(made => made.text) == ["[null, 1]", `["a", null]`]
  expect full.unfilled.is_empty()
}
