// The change that each kind of goal calls for, and where it's tried.
import untested { BadStarter }
import ./helpers { advice_on, brief, starters, suggested, survey_of, unfilled }

test "a field is removed to break a required name, or to be absent" {
  schema = `{"required": ["a"], "properties": {"b": true}, "dependentRequired": {"b": ["c"]}}`
  expect suggested(schema, `{"c": 1, "b": 2, "a": 3}`)
    == [`{"b": 2, "a": 3}`, `{"c": 1, "a": 3}`, `{"c": 1, "b": 2}`]
}

test "a type is broken by the first value that breaks nothing else" {
  expect suggested(`{"type": "string"}`, `"a"`) == ["null"]
  expect suggested(`{"type": "integer", "not": {"enum": [null, false]}}`, "1").has("0.5")
  expect suggested(`{"type": "null", "not": {"enum": [false, 0, 0.5, "", []]}}`, "null") == [`{}`]
}

test "a string's first character is replaced" {
  schema = each(`{"const": "😀b"}`, `{"enum": ["😀b"]}`, `{"pattern": "^😀"}`)
  expect suggested(schema, `"😀b"`) == [`"!b"`]
  expect suggested(`{"pattern": "^a*$"}`, `""`) == [`"!"`]
}

test "one document breaks an exclusive limit in both ways" {
  schema = each(`{"exclusiveMinimum": 0}`, `{"minimum": 0, "exclusiveMinimum": true}`)
  expect suggested(schema, "5") == ["0"] and unfilled(schema, "5").is_empty()
}

test "a number goes to each limit, and to the nearest multiple beyond it" {
  schema = `{"exclusiveMinimum": 0, "maximum": 10, "multipleOf": 0.01}`
  advice = advice_on(schema, ["5"], ["5"])
  expect advice.suggestions.map(made => (made.text[..], made.is_valid)).sorted()
    == [("0", false), ("10", true), ("10.01", false), ("5.005", false)]
  expect brief((try advice.suggestions.first_where(made => made.text == "0")).needed_for)
    == ["#/exclusiveMinimum broken", "#/exclusiveMinimum broken_at_limit"]
}

test suggested {
  `{"minimum": -2.5, "maximum": 2.5}`, "0" => ["-2.5", "-3", "2.5", "3"]
  `{"minimum": 7, "multipleOf": 5}`, "10"  => ["12.5", "5"]
  `{"minimum": 0}`, `"a"`                  => ["-1", "0"]
  `{"maximum": 18446744073709551615}`, "0" => ["18446744073709551615", "18446744073709551616"]
  `{"minimum": 1e-2000000000}`, "1"        => ["0", "1e-2000000000"]
}

test "a number that would take billions of digits isn't written" {
  expect unfilled(`{"maximum": 1e2000000000}`, "1") == ["#/maximum broken"]
  expect unfilled(`{"multipleOf": 1e-2000000000}`, "1") == ["#/multipleOf broken"]
}

test "a string is cut or grown by characters" {
  advice = advice_on(`{"minLength": 2, "maxLength": 4}`, [`"é😀x"`], [`"é😀x"`])
  expect advice.suggestions.map(made => (made.text[..], made.is_valid))
    == [(`"é😀"`, true), (`"é"`, false), (`"é😀xx"`, true), (`"é😀xxx"`, false)]
  expect suggested(`{"maxLength": 2}`, `""`) == [`"aa"`, `"aaa"`]
  expect suggested(`{"maxLength": 2}`, `"😀"`) == [`"😀😀"`, `"😀😀😀"`]
}

test "an array is cut, or its last item is repeated" {
  expect suggested(`{"minItems": 1, "maxItems": 3}`, "[ 1.0, [2e0, 3] ]")
    == ["[ 1.0 ]", "[ 1.0, [2e0, 3],[2e0,3] ]", "[ 1.0, [2e0, 3],[2e0,3],[2e0,3] ]", "[]"]
  expect suggested(`{"uniqueItems": true}`, "[1, 2]") == ["[1, 2,2]"]
  expect suggested(`{"contains": true, "maxContains": 2}`, "[1]") == ["[1,1,1]", "[1,1]"]
}

test "a limit in the billions is left unfilled" {
  limit = each("2000000000", "9223372036854775807", "1e30")
  (keyword, document) = each(("maxLength", `"a"`), ("maxItems", "[1]"))
  expect unfilled("\{\"{keyword}\": {limit}}", document)
    == ["#/{keyword} reached", "#/{keyword} broken"]
}

test "a suggestion may be a million bytes longer than its starter, and no more" {
  expect unfilled(`{"maxLength": 1000001}`, `"a"`) == ["#/maxLength broken"]
}

test "the million bytes are counted from the starter, however many changes there are" {
  schema = `
    {"properties": {"a": {"maxLength": _}},
     "if": {"required": ["a"], "properties": {"a": {"not": {"const": ""}}}},
     "then": {"properties": {"b": {"maxLength": _}}}}
    `
  (limit, is_filled) = each(("400000", true), ("600000", false))
  missed = unfilled(schema.replace("_", limit), `{"a": "", "b": ""}`)
  expect not missed.has("#/properties/a/maxLength reached")
  expect missed.has("#/then/properties/b/maxLength reached") != is_filled
}

test "a closed object gets a field with a new name" {
  keyword = each("additionalProperties", "unevaluatedProperties")
  (beside, document, expected) = each(
    (`"title": ""`, `{}`, `{"extra": null}`),
    (`"patternProperties": {"^extra$": true}`, `{"extra": 1}`, `{"extra": 1, "extraextra": null}`),
    (`"patternProperties": {"^[a-z]": true}`, `{}`, `{"X": null}`),
    (`"patternProperties": {".": true}`, `{}`, `{"": null}`),
    (`"propertyNames": {"pattern": "^[0-9]+$"}`, `{}`, `{"0": null}`),
    (`"propertyNames": {"minLength": 7}`, `{}`, `{"aaaaaaa": null}`),
    (`"propertyNames": {"enum": ["a", "b"]}, "properties": {"a": true}`, `{}`, `{"b": null}`),
    (`"not": {"required": ["extra"], "properties": {"extra": true}}`, `{}`, `{"x": null}`),
  )

  expect suggested("\{\"{keyword}\": false, {beside}}", document).has(expected)
}

test "a new field gets a value that the other subschemas allow" {
  schema = `{"additionalProperties": false, "allOf": [{"additionalProperties": {"type": "array"}}]}`
  expect suggested(schema, `{}`) == [`{"extra": []}`]
}

test "a change is tried wherever its subschema is applied" {
  limit = `{"exclusiveMaximum": 9}`
  (schema, document, pointer) = each(
    (`{"properties": {"a/b": _}, "required": ["a/b"]}`, `{"a/b": 1}`, "/a~1b"),
    (`{"patternProperties": {"^b": _}}`, `{"a": 1, "b": 1}`, "/b"),
    (`{"additionalProperties": _}`, `{"": 1}`, "/"),
    (
      `{"allOf": [{"properties": {"a": true}}], "unevaluatedProperties": _}`,
      `{"a": 1, "b": 1}`,
      "/b",
    ),
    (`{"prefixItems": [true, _]}`, "[1, 1]", "/1"),
    (`{"prefixItems": [true], "items": _}`, "[1, 1]", "/1"),
    (`{"prefixItems": [true], "unevaluatedItems": _}`, "[1, 1]", "/1"),
    (`{"items": {"items": {"$ref": "#/$defs/x"}}, "$defs": {"x": _}}`, "[[], [1]]", "/1/0"),
    (`{"if": true, "then": _}`, "1", ""),
    (`{"if": false, "else": _}`, "1", ""),
    (`{"dependentSchemas": {"a": {"additionalProperties": _}}}`, `{"a": 1}`, "/a"),
  )

  advice = advice_on(schema.replace("_", limit), [document], [document])
  broken =
    advice.suggestions.filter(made => made.needed_for.any(goal => goal.kind == :broken_at_limit))
  expect broken.map(made => made.changed) == [[pointer]]
}

test "a change is tried even where its alternative, condition or contains fails" {
  (schema, document, goal) = each(
    (`{"anyOf": [{"maximum": 5}, {"minimum": 9}]}`, "1", "#/anyOf/1/minimum reached"),
    (`{"if": {"minimum": 9}, "then": true}`, "1", "#/if/minimum reached"),
    (`{"contains": {"minimum": 9}}`, "[1, 10]", "#/contains/minimum reached"),
  )

  expect not unfilled(schema, document).has(goal)
}

test "a later place or starter is tried if the change earns nothing at the first" {
  schema = `{"items": {"exclusiveMaximum": 9}, "prefixItems": [true], "contains": {"const": 1}}`
  advice = advice_on(schema, [], ["[0, 1]", "[0, 1, 2]", "[1, 3]"])
  expect advice.suggestions.filter(made => not made.is_valid).map(made => made.text)
    == ["[0, 1, 9]"]
}

test "a valid document that filled a goal is changed in its turn" {
  schema = `
    {"properties": {"a": {"maximum": 9}, "b": true}, "required": ["a", "b"],
     "if": {"properties": {"a": {"const": 9}}},
     "then": {"properties": {"b": {"exclusiveMinimum": 0}}}}
    `
  advice = advice_on(schema, [`{"a": 1, "b": 1}`], [`{"a": 1, "b": 1}`])
  made = try advice.suggestions.first_where(made => made.text == `{"a": 9, "b": 0}`)
  expect made.changed == ["/a", "/b"] and made.starter == `{"a": 1, "b": 1}`
  expect brief(made.needed_for).has("#/then/properties/b/exclusiveMinimum broken")
}

test "outside the change, a suggestion is spelled as its starter is" {
  starter = `{ "z": 1.50, "cut": "\ud83d", "n": 1E2, "id": 9007199254740993, "a": [-0.0] }`
  schema = `{"additionalProperties": {"items": {"exclusiveMaximum": 1}}}`
  expect suggested(schema, starter) == [starter.replace("-0.0", "1")]
}

// The links lead from the root, through this many references, to the last subschema.
fn chain(links: Int, last: Str) -> Text {
  definitions = List.filled_by(links, at => "\"{at}\": \{\"$ref\": \"#/$defs/{at + 1}\"}")
  "\{\"$ref\": \"#/$defs/0\", \"$defs\": \{{definitions.join(", ")}, \"{links}\": {last}}}"
}

test "a change is tried as deep as a document can be judged" {
  limit = `{"items": {"$ref": "#"}, "exclusiveMaximum": 9}`
  deepest = "[".repeat(500) + "1" + "]".repeat(500)
  expect suggested(chain(5, limit), deepest).has("9")
  expect suggested(chain(2_000, `{"items": {"$ref": "#"}, "minItems": 1}`), "[1]") == ["[]"]

  inner = `{"items": {"$ref": "#"}, "if": {"type": "number"}, "then": {"exclusiveMaximum": 9}}`
  expect suggested(chain(5, inner), deepest).has(deepest.replace("1", "9"))
}

test "a change is tried through a long chain of conditions that decide what's left over" {
  var links = ""
  for at in 0..2_040 {
    links.add("\"{at}\": \{\"if\": \{\"$ref\": \"#/$defs/{at + 1}\"}}, ")
  }

  definitions = "\{{links}\"2040\": \{\"properties\": \{\"a\": \{\"const\": \"x\"}}}}"
  schema = "\{\"unevaluatedProperties\": false, \"$ref\": \"#/$defs/0\", \"$defs\": {definitions}}"
  expect suggested(schema, `{"a": "x"}`) == [`{"a": "x", "extra": null}`]
}

test "a change that can't be judged is passed over" {
  schema = chain(4_090, `{"properties": {"a": {"$ref": "#"}}}`)
  expect unfilled(schema, `{}`) == ["#/$defs/4090/properties/a present"]
}

test "a starter that can't be judged fails the request" {
  survey = survey_of(chain(3_000, `{"items": {"$ref": "#"}}`), [])
  expect survey.suggest(starters(["[1]"])) fails BadStarter { name: "[1]", .. }
}

test "no change is made for a limit on the fields' names, or on their number" {
  schema = `{"propertyNames": {"maxLength": 3}, "maxProperties": 2}`
  expect suggested(schema, `{"a": 1}`).is_empty()
  expect unfilled(schema, `{"a": 1}`) == [
    "#/maxProperties reached",
    "#/maxProperties broken",
    "#/propertyNames/maxLength reached",
    "#/propertyNames/maxLength broken",
  ]
}

test "a change that would repeat an item is made in a later starter instead" {
  schema = `
    {"uniqueItems": true, "prefixItems": [true],
     "items": {"required": ["n"], "properties": {"n": {"minimum": 1}}}}
    `
  documents = [`[{"n": 1.0}, {"n": 5}]`, `[{"n": 2}, {"n": 5}]`]
  advice = advice_on(schema, documents, documents)
  reaching = try advice.suggestions.first_where(
    made => brief(made.needed_for).has("#/items/properties/n/minimum reached")
  )
  expect reaching.text == `[{"n": 2}, {"n": 1}]` and reaching.starter == documents[1]
  expect advice.suggestions.size == 4 and advice.unfilled.is_empty()
}
