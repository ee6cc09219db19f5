import ./helpers { goals, invalid, refused_at, valid }

const draft4 = "http://json-schema.org/draft-04/schema#"
const draft7 = "http://json-schema.org/draft-07/schema#"
const draft2020 = "https://json-schema.org/draft/2020-12/schema"

fn under(draft: Str, members: Str) -> Text { "\{\"$schema\": \"{draft}\", {members}}" }

test "up to draft 7, a reference hides what's beside it" {
  members = `"$ref": "#/definitions/any", "minimum": 1, "definitions": {"any": {}}`
  expect valid(under(draft7, members), "0") == []
  expect invalid(under(draft2020, members), "0") == ["#/minimum broken"]
}

test "a keyword from another draft is ignored" {
  expect goals(under(draft7, `"prefixItems": [false]`)) == ["# accepted"]
  expect goals(under(draft2020, `"dependencies": {"a": ["b"]}`)) == ["# accepted"]
}

test "the old spelling of a tuple" {
  pair = `{"items": [{"minimum": 1}], "additionalItems": false}`
  expect valid(pair, "[1]") == ["#/items/0/minimum reached"]
  expect invalid(pair, "[1, 1]") == ["#/additionalItems broken"]
  expect goals(`{"items": {}, "additionalItems": false}`) == ["# accepted"]
}

test "the old spelling of dependencies" {
  schema = under(draft7, `"dependencies": {"a": ["b"], "c": {"maxProperties": 1}}`)
  expect invalid(schema, `{"a": 1}`) == ["#/dependencies/a/0 broken"]
  expect valid(schema, `{"c": 1}`)
    == ["#/dependencies/c met", "#/dependencies/c/maxProperties reached"]
}

test "draft 4's exclusive flags" {
  schema =
    under(draft4, `"minimum": 0, "exclusiveMinimum": true, "maximum": 9, "exclusiveMaximum": false`)
  expect invalid(schema, "0") == ["#/minimum broken", "#/minimum broken_at_limit"]
  expect valid(schema, "9") == ["#/maximum reached"]
}

test "draft 4's ids" {
  schema = under(draft4, `"$ref": "#low", "definitions": {"a": {"id": "#low", "maximum": 1}}`)
  expect invalid(schema, "2") == ["#/definitions/a/maximum broken"]
}

test "a dialect that isn't known is refused" {
  expect refused_at(`{"$schema": "http://json-schema.org/draft-03/schema#"}`) == "#/$schema"
}
