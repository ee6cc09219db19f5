import untested { BadSchema, Schema }
import ./helpers { brief, draft4, draft7, file, invalid, refused_at, under }

test "a reference is relative to its file, whose name begins each path" {
  files = [
    file("shop/order.json", `{"items": {"$ref": "../common/money.json#/$defs/price"}}`),
    file(
      "common/money.json",
      `{"$defs": {"price": {"$ref": "#/$defs/any"}, "any": {"minimum": 0}}}`,
    ),
  ]

  schema = Schema.from_files(files, "shop/order.json")
  expect brief(schema.evaluate("[0]").earned)
    == ["common/money.json#/$defs/any/minimum reached", "shop/order.json# accepted"]
}

test "the root can be a part of a file" {
  api = file("my api.json", `{"components": {"schemas": {"Pet": {"type": "object"}}}}`)
  expect brief(Schema.from_files([api], "my api.json#/components/schemas/Pet").goals()) == [
    "my api.json#/components/schemas/Pet accepted",
    "my api.json#/components/schemas/Pet/type broken",
  ]
}

test "an $id starts a new base, and an anchor names a subschema within one" {
  bundle = `
    {
      "$id": "https://example.com/a/order",
      "$ref": "../b/money",
      "$defs": {
        "decoy": {"$anchor": "price"},
        "money": {
          "$id": "/b/money",
          "$ref": "#price",
          "$defs": {"p": {"$anchor": "price", "minimum": 0}}
        }
      }
    }
    `
  expect invalid(bundle, "-1") == ["#/$defs/money/$defs/p/minimum broken"]
}

test "an $id may be a URN" {
  schema = `{"$id": "urn:example:a", "$ref": "urn:example:a#/$defs/no", "$defs": {"no": false}}`
  expect invalid(schema, "1") == ["#/$defs/no broken"]
}

test "an $id in an example names nothing" {
  expect refused_at(`{"$ref": "x.json", "examples": [{"$id": "x.json"}]}`) == "#/$ref"
}

test "a name has to mean one thing" {
  expect refused_at(`{"$defs": {"a": {"$anchor": "x"}, "b": {"$anchor": "x"}}}`) == "#/$defs/b"
  twice = [file("a.json", "true"), file("a.json", "false")]
  expect Schema.from_files(twice, "a.json") fails BadSchema { path: "a.json#", .. }
  expect Schema.from_files(twice[..1], "b.json") fails BadSchema { path: "b.json", .. }
}

test "each file is read in its own draft" {
  files = [
    file("new.json", `{"$ref": "old.json", "const": 2}`),
    file("old.json", under(draft4, `"const": 1`)),
  ]

  schema = Schema.from_files(files, "new.json")
  expect brief(schema.goals()) == ["new.json# accepted", "new.json#/const broken"]
}

test "a subschema is read in the draft that it declares, with an $id or without" {
  id = each("", `"id": "old.json", `)
  old_part = under(draft4, id + `"items": {"const": 1}`)
  schema = under(draft7, `"allOf": [` + old_part + `], "items": {"const": 2}`)
  expect invalid(schema, "[1]") == ["#/items/const broken"]
  expect Schema.parse(schema).evaluate("[2]").is_valid
}

test "a subschema outside the standard's keywords is read in the draft that it declares" {
  pet = under(draft7, `"items": {"minimum": 1, "exclusiveMinimum": true}`)
  api = file("api.json", `{"components": {"Pet": ` + pet + `}}`)
  expect Schema.from_files(
    [api],
    each("api.json#/components/Pet", "api.json#/components/Pet/items"),
  ) fails BadSchema { path: "api.json#/components/Pet/items/exclusiveMinimum", .. }
}

test "a field that's called $schema declares nothing" {
  expect invalid(`{"properties": {"$schema": {"const": 1}}}`, `{"$schema": 2}`)
    == ["#/properties/$schema/const broken"]
}

test "an $id may spell out the address that its anchor is in" {
  part = `{"$id": "https://example.com/a.json#low", "maximum": 1}`
  members =
    `"$id": "https://example.com/a.json", "not": {"$ref": "#low"}, "definitions": {"a": ` + part
  expect invalid(under(draft7, members + `}`), "1") == ["#/not broken"]
}

test "an anchor can be found by its file's name, even if the file has an $id" {
  money = `{"$id": "https://example.com/money", "$defs": {"p": {"$anchor": "price", "minimum": 0}}}`
  files = [file("order.json", `{"$ref": "money.json#price"}`), file("money.json", money)]
  expect brief(Schema.from_files(files, "order.json").evaluate("-1").earned)
    == ["money.json#/$defs/p/minimum broken"]
}

test "a reference isn't guessed at under an $id that only some validators would see" {
  pet = `{"$id": "v2/pet.json", "$ref": "name.json"}`
  files = [
    file("api.json", `{"components": {"schemas": {"Pet": ` + pet + `}}}`),
    file("name.json", `{"type": "string"}`),
    file("v2/name.json", `{"type": "object"}`),
  ]

  expect Schema.from_files(files, "api.json#/components/schemas/Pet") fails BadSchema {
    path: "api.json#/components/schemas/Pet/$ref",
    ..,
  }
}

test "an $id that only names an anchor doesn't get in the way of one inside it" {
  inner = `{"$id": "b.json", "items": {"$ref": "#"}, "maxItems": 1}`
  outer = `{"$id": "https://example.com/a.json#x", "items": ` + inner + `}`
  schema = under(draft7, `"$id": "https://example.com/a.json", "allOf": [` + outer + `]`)
  expect invalid(schema, "[[[1, 2]]]") == ["#/allOf/0/items/maxItems broken"]
}

test "a file in the folder above isn't mistaken for one with its name here" {
  files = [
    file("order.json", `{"$ref": "../money.json"}`),
    file("money.json", `{"minimum": 0}`),
    file("../money.json", `{"minimum": 1}`),
  ]

  expect Schema.from_files(files[..2], "order.json") fails BadSchema {
    path: "order.json#/$ref",
    ..,
  }

  expect brief(Schema.from_files(files, "order.json").evaluate("0").earned)
    == ["../money.json#/minimum broken"]
}

test "a file that wasn't given is named by the address that was looked for" {
  order = file("order.json", `{"$id": "https://shop.example/order.json", "$ref": "money.json"}`)
  unnamed = file("money.json", `{"maximum": 3}`)
  expect Schema.from_files([order, unnamed], "order.json") fails BadSchema {
    path: "order.json#/$ref",
    reason: "https://shop.example/money.json isn't in the files that were given",
  }

  named = file("money.json", `{"$id": "https://shop.example/money.json", "maximum": 3}`)
  expect not Schema.from_files([order, named], "order.json").evaluate("9").is_valid
}
