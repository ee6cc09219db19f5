// A file with no $schema is read in the draft that the root's file declares.
import untested { BadSchema, Schema, SchemaFile }
import ./helpers { brief, draft2019, draft2020, draft4, draft6, draft7, file, object, under }

const unversioned = "http://json-schema.org/schema#"

fn order(draft: Str?, reference: Str) -> SchemaFile {
  member = "\"$ref\": \"{reference}\""
  file("order.json", if draft is some(address) { under(address, member) } else { object([member]) })
}

const code = `"definitions": {"text": {"type": "string"}, "code": {"$ref": "#/definitions/text", "maxLength": 3}}`

test "under a root in draft 7, a shared file's reference hides what's beside it" {
  files = [order(draft7, "common.json#/definitions/code"), file("common.json", object([code]))]
  schema = Schema.from_files(files, "order.json")
  expect schema.evaluate(`"abcd"`).is_valid
  expect not schema.evaluate("5").is_valid
  expect brief(schema.goals())
    == ["common.json#/definitions/text/type broken", "order.json# accepted"]
}

test "a shared file's reference hides nothing under a root with no draft, or in 2020-12" {
  reference = "common.json#/definitions/code"
  files = each(
    [order(none, reference), file("common.json", object([code]))],
    [order(draft7, reference), file("common.json", under(draft2020, code))],
  )

  evaluation = Schema.from_files(files, "order.json").evaluate(`"abcd"`)
  expect not evaluation.is_valid
  expect brief(evaluation.earned) == ["common.json#/definitions/code/maxLength broken"]
}

test "a shared file has the keywords of the root's draft" {
  common = file("common.json", `{"dependencies": {"card": ["cvc"]}}`)
  newer = Schema.from_files([order(draft2020, "common.json"), common], "order.json")
  expect newer.evaluate(`{"card": 1}`).is_valid

  older = Schema.from_files([order(draft7, "common.json"), common], "order.json")
  evaluation = older.evaluate(`{"card": 1}`)
  expect not evaluation.is_valid
  expect brief(evaluation.earned) == ["common.json#/dependencies/card/0 broken"]
}

test "a shared file has the identifiers of the root's draft, whichever is given first" {
  root = order(draft4, "common.json#low")
  common = file("common.json", `{"definitions": {"a": {"id": "#low", "maximum": 3}}}`)
  evaluation = Schema.from_files(each([root, common], [common, root]), "order.json").evaluate("3")
  expect evaluation.is_valid
  expect brief(evaluation.earned)
    == ["common.json#/definitions/a/maximum reached", "order.json# accepted"]
}

test "a shared file is refused for a form that the root's draft doesn't have" {
  common = file("common.json", `{"minimum": 0, "exclusiveMinimum": true}`)
  expect Schema.from_files([order(draft7, "common.json"), common], "order.json") fails BadSchema {
    path: "common.json#/exclusiveMinimum",
    reason: "this form belongs to another draft than the one that $schema names",
  }
}

test "a shared file takes the root's draft, and not that of the file that refers to it" {
  files = [
    order(draft7, "money.json"),
    file("money.json", under(draft2020, `"$ref": "base.json"`)),
    file("base.json", `{"dependentRequired": {"card": ["cvc"]}}`),
  ]

  expect Schema.from_files(files, "order.json").evaluate(`{"card": 1}`).is_valid
}

// Says all that a caller can see: why the schema is refused, or else its goals and its verdicts.
fn outcome(files: [SchemaFile], root: Str) -> Text {
  schema = Schema.from_files(files, root) catch e { return "{e}" }
  evaluations = ["0", "3", `"abcd"`, "[1]", `{"card": 1}`].map(text => schema.evaluate(text))
  "{schema.goals()} {evaluations}"
}

// The members of a file whose meaning depends on its draft, and a part of it to refer to.
fn draft_dependent() -> (Text, Text) {
  each(
    (code, "#/definitions/code"),
    (`"const": 3, "if": {}, "then": {"minimum": 1}`, ""),
    (`"dependencies": {"card": ["cvc"]}, "dependentRequired": {"card": ["name"]}`, ""),
    (`"contains": {}, "unevaluatedItems": {"not": {}}`, ""),
    (`"minimum": 0, "exclusiveMinimum": true`, ""),
    (`"items": [false]`, ""),
    (`"components": {"a": {"const": 3}}`, "#/components/a"),
    (`"components": {"a": {"id": "v2/a.json", "$ref": "money.json"}}`, "#/components/a"),
    ("\"const\": 0, \"not\": \{\"$schema\": \"{draft7}\", \"const\": 3}", ""),
    (`"definitions": {"a": {"id": "#a", "maximum": 3}}`, "#a"),
    (`"definitions": {"a": {"$id": "#a", "maximum": 3}}`, "#a"),
    (`"definitions": {"a": {"$anchor": "a", "maximum": 3}}`, "#a"),
    (`"definitions": {"a": {"$anchor": "a"}, "b": {"$anchor": "a"}}`, ""),
    (`"$id": 1`, ""),
    (`"$id": "order.json"`, ""),
    (`"$id": "order-v1"`, ""),
  )
}

test "writing the root's $schema in a file that has none changes nothing" {
  draft = each(draft4, draft6, draft7, draft2019, draft2020, unversioned)
  (members, part) = draft_dependent()

  // The root's file has a name and an identifier, and so does a part that's in another draft.
  line = [
    "\"$schema\": \"{draft2019}\"",
    `"$id": "line-v1"`,
    "\"allOf\": [\{\"$ref\": \"common.json{part}\"}]",
  ]

  order_members = [
    `"id": "order-v1", "$id": "order-v1", "allOf": [{"$ref": "money.json"}]`,
    "\"definitions\": \{\"line\": \{{line.join(", ")}}}",
  ].join(", ")
  root_file = file("order.json", under(draft, order_members))
  money = file("money.json", under(draft2020, "\"$ref\": \"common.json{part}\""))
  shared = file("common.json", object([members]))
  declared = file("common.json", under(draft, members))

  for root in [
    "order.json",
    "./order.json#/definitions/line",
    "/order.json",
    "order.json#/missing",
    "order-v1",
    "line-v1",
  ] {
    expect outcome([root_file, money, shared], root) == outcome([root_file, money, declared], root)
    expect outcome([shared, money, root_file], root) == outcome([declared, money, root_file], root)
  }
}

test "if the root's file declares no draft at its top, no other $schema is taken for it" {
  draft = each(draft4, draft7, draft2020)
  (members, part) = draft_dependent()
  line = "\{\"$schema\": \"{draft}\", \"allOf\": [\{\"$ref\": \"/money.json\"}]}"
  root_file = file("/shop.json", object(["\"$id\": \"/shop-v1\", \"allOf\": [{line}]"]))

  // The last of these would be the root's file if nothing were named /shop.json.
  others = [
    file("money.json", under(draft, "\"$ref\": \"common.json{part}\"")),
    file("shop.json", under(draft, `"type": "null"`)),
  ]

  for root in ["/shop.json", "/shop.json#/allOf/0", "/shop-v1"] {
    expect outcome(others + [file("common.json", object([members])), root_file], root)
      == outcome(others + [file("common.json", under(unversioned, members)), root_file], root)
  }
}

test "a file that's only true or false is in the root's draft too" {
  anything = file("any.json", "true")
  expect Schema.from_files([order(draft7, "any.json"), anything], "order.json") succeeds
  expect Schema.from_files([order(draft4, "any.json"), anything], "order.json") fails BadSchema {
    path: "any.json#",
    ..,
  }
}

test "a fault that's met while looking for the root's draft is still refused, in its turn" {
  common = file("common.json", `{"type": "null"}`)
  broken = file("broken.json", "[")
  unknown = order("http://json-schema.org/draft-03/schema#", "common.json")
  root = each("order.json", "./order.json")
  expect Schema.from_files([common, unknown, broken], root) fails BadSchema {
    path: "order.json#/$schema",
    ..,
  }

  expect Schema.from_files([broken, unknown, common], root) fails BadSchema {
    path: "broken.json#",
    ..,
  }
}
