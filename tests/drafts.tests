import untested { BadDocument, BadSchema }
import ./helpers {
  draft2019, draft2020, draft4, draft6, draft7, goals, invalid, refused_at, under, valid,
}

test "up to draft 7, a reference hides what's beside it" {
  members = `"$ref": "#/definitions/any", "minimum": 1, "definitions": {"any": {}}`
  expect valid(under(each(draft4, draft6, draft7), members), "0") == []
  expect invalid(under(each(draft2019, draft2020), members), "0") == ["#/minimum broken"]
}

// Lists the drafts in which a schema with these members passes a test, as in "4 6 7".
fn drafts_where(members: Str, holds: fn(Str) -> Bool fails BadSchema | BadDocument) -> Text {
  drafts = [("4", draft4), ("6", draft6), ("7", draft7), ("2019", draft2019), ("2020", draft2020)]
  drafts.filter(draft => holds(under(draft.1, members))).map(draft => draft.0).join(" ")
}

fn rejected_by(members: Str, document: Str) -> Text {
  drafts_where(members, schema => valid(schema, document) is none)
}

// Each keyword that only some drafts have.
test rejected_by {
  `"const": 1`, "2"                                         => "6 7 2019 2020"
  `"contains": {"enum": [1]}`, "[2]"                        => "6 7 2019 2020"
  `"propertyNames": {"maxLength": 0}`, `{"a": 1}`           => "6 7 2019 2020"
  `"if": {}, "then": {"not": {}}`, "1"                      => "7 2019 2020"
  `"if": {"not": {}}, "else": {"not": {}}`, "1"             => "7 2019 2020"
  `"dependencies": {"a": ["b"]}`, `{"a": 1}`                => "4 6 7"
  `"dependencies": {"a": {"not": {}}}`, `{"a": 1}`          => "4 6 7"
  `"dependentRequired": {"a": ["b"]}`, `{"a": 1}`           => "2019 2020"
  `"dependentSchemas": {"a": {"not": {}}}`, `{"a": 1}`      => "2019 2020"
  `"contains": {}, "minContains": 2`, "[1]"                 => "2019 2020"
  `"contains": {}, "minContains": 0`, "[]"                  => "6 7"
  `"contains": {}, "maxContains": 0`, "[1]"                 => "2019 2020"
  `"unevaluatedItems": {"not": {}}`, "[1]"                  => "2019 2020"
  `"unevaluatedProperties": {"not": {}}`, `{"a": 1}`        => "2019 2020"
  `"contains": {}, "unevaluatedItems": {"not": {}}`, "[1]"  => "2019"
  `"prefixItems": [{"not": {}}]`, "[1]"                     => "2020"
  `"prefixItems": [{}], "items": {"not": {}}`, "[1]"        => "4 6 7 2019"
  `"prefixItems": [{}], "additionalItems": false`, "[1, 2]" => ""
  `"items": {}, "additionalItems": false`, "[1]"            => ""
}

test "in 2019-09, a tuple evaluates its items, and additionalItems the rest" {
  closed = `"items": [{}], "unevaluatedItems": false`
  expect valid(under(draft2019, closed), "[1]") == []
  expect invalid(under(draft2019, closed), "[1, 2]") == ["#/unevaluatedItems broken"]
  expect valid(under(draft2019, closed + `, "additionalItems": {}`), "[1, 2]") == []
}

fn found_by(keyword: Str, name: Str) -> Text {
  members = "\"$ref\": \"{name}\", \"definitions\": \{\"a\": \{{keyword}}}"
  drafts_where(members, schema => refused_at(schema) is none)
}

test found_by {
  `"id": "a.json"`, "a.json"    => "4"
  `"$id": "a.json"`, "a.json"   => "6 7 2019 2020"
  `"$anchor": "a"`, "#a"        => "2019 2020"
  `"$dynamicAnchor": "a"`, "#a" => "2020"
}

test "a keyword from another draft is ignored" {
  expect goals(under(draft7, `"prefixItems": [false]`)) == ["# accepted"]
  expect goals(under(draft2020, `"dependencies": {"a": ["b"]}`)) == ["# accepted"]
}

test "a tuple may have its old spelling, with items and additionalItems" {
  pair = `{"items": [{"minimum": 1}], "additionalItems": false}`
  expect valid(pair, "[1]") == ["#/items/0/minimum reached"]
  expect invalid(pair, "[1, 1]") == ["#/additionalItems broken"]
  expect goals(`{"items": {}, "additionalItems": false}`) == ["# accepted"]
}

test "draft 7's dependencies may hold names or subschemas" {
  schema = under(draft7, `"dependencies": {"a": ["b"], "c": {"maxProperties": 1}}`)
  expect invalid(schema, `{"a": 1}`) == ["#/dependencies/a/0 broken"]
  expect valid(schema, `{"c": 1}`)
    == ["#/dependencies/c met", "#/dependencies/c/maxProperties reached"]
}

test "draft 4's flags make a limit exclusive" {
  schema =
    under(draft4, `"minimum": 0, "exclusiveMinimum": true, "maximum": 9, "exclusiveMaximum": false`)
  expect invalid(schema, "0") == ["#/minimum broken", "#/minimum broken_at_limit"]
  expect valid(schema, "9") == ["#/maximum reached"]
}

test "draft 4's id may name an anchor" {
  schema = under(draft4, `"$ref": "#low", "definitions": {"a": {"id": "#low", "maximum": 1}}`)
  expect invalid(schema, "2") == ["#/definitions/a/maximum broken"]
}

test "a dialect that isn't known is refused" {
  expect refused_at(`{"$schema": "http://json-schema.org/draft-03/schema#"}`) == "#/$schema"
}

test "an exclusive limit is a flag in draft 4 alone, and a number in the others" {
  (limit, exclusive) = each(("minimum", "exclusiveMinimum"), ("maximum", "exclusiveMaximum"))
  flag = "\"{limit}\": 1, \"{exclusive}\": {each(true, false)}"
  number = "\"{exclusive}\": 1"
  later = each(draft6, draft7, draft2019, draft2020)
  expect refused_at(under(later, flag)) == "#/{exclusive}"
  expect refused_at(under(draft4, number)) == "#/{exclusive}"
  expect refused_at(each(under(draft4, flag), under(later, number))) is none
}

test "2020-12 refuses the old spelling of a tuple, and doesn't obey half of it" {
  pair = `"items": [{"minimum": 1}], "additionalItems": false`
  expect refused_at(under(draft2020, pair)) == "#/items"
  expect invalid(under(each(draft4, draft6, draft7, draft2019), pair), "[1, 2]")
    == ["#/additionalItems broken"]
}

test "an $id names an anchor only in drafts 6 and 7" {
  members = `"allOf": [{"$ref": "#low"}], "definitions": {"a": {"$id": "#low", "maximum": 1}}`
  expect invalid(under(each(draft6, draft7), members), "2") == ["#/definitions/a/maximum broken"]
  expect refused_at(under(each(draft2019, draft2020), members)) == "#/definitions/a/$id"
  expect refused_at(under(draft2020, `"$id": "https://example.com/a#"`)) is none
}

test "draft 4 has true and false only for what's additional" {
  expect refused_at(under(draft4, `"items": false`)) == "#/items"
  expect refused_at(under(draft4, `"properties": {"additionalItems": true}`))
    == "#/properties/additionalItems"
  expect invalid(under(draft4, `"additionalProperties": false`), `{"a": 1}`)
    == ["#/additionalProperties broken"]
  expect invalid(under(draft6, `"items": false`), "[1]") == ["#/items broken"]
}

test "a form isn't refused where its keyword is ignored" {
  members = `"$ref": "#/definitions/any", "exclusiveMinimum": true, "definitions": {"any": {}}`
  expect valid(under(draft7, members), "0") == []
}

test "with no $schema, each form has the meaning that its own draft gives it" {
  expect invalid(`{"minimum": 1, "exclusiveMinimum": true}`, "1")
    == ["#/minimum broken", "#/minimum broken_at_limit"]
  expect refused_at(`{"prefixItems": [true], "items": [true]}`) == "#/items"
}

test "1.0 is an integer in every draft" {
  expect rejected_by(`"type": "integer"`, "1.0") == ""
  expect rejected_by(`"type": "integer"`, "1.5") == "4 6 7 2019 2020"
}

test "what's inside a keyword from another draft is ignored" {
  expect goals(under(draft7, `"dependentSchemas": []`)) == ["# accepted"]
  named_twice = `"prefixItems": [{"$id": "a.json"}], "definitions": {"a": {"$id": "a.json"}}`
  expect goals(under(draft7, named_twice)) == ["# accepted"]
}

// Settings that a reader of subschemas would trip over.
fn awkward_setting() -> Text {
  subschema = each("1", "[]", `{"$ref": "nowhere"}`, `{"id": "a.json", "$id": "a.json"}`)
  each(subschema, "[{subschema}]", "\{\"a\": {subschema}}")
}

test "nothing in a keyword that the draft lacks makes a difference" {
  (draft, keywords) = each(
    (draft4, "contains propertyNames if then else dependentSchemas prefixItems unevaluatedItems"),
    (draft6, "if then else dependentSchemas prefixItems unevaluatedItems unevaluatedProperties"),
    (draft7, "dependentSchemas prefixItems unevaluatedItems unevaluatedProperties"),
    (draft2019, "dependencies prefixItems"),
    (draft2020, "dependencies additionalItems"),
  )

  setting = awkward_setting()
  own =
    `"definitions": {"a": {"id": "a.json", "$id": "a.json", "not": {}}}, "not": {"$ref": "a.json"}`
  for keyword in keywords.words() {
    expect goals(under(draft, "{own}, \"{keyword}\": {setting}")) == ["# accepted", "#/not broken"]
  }
}

test "no rule of an unused definition makes a difference" {
  keywords = "properties patternProperties dependentSchemas dependencies $defs allOf items not type"
  setting = awkward_setting()
  for keyword in keywords.words() {
    expect goals("\{\"$defs\": \{\"a\": \{\"{keyword}\": {setting}}}}") == ["# accepted"]
  }
}
