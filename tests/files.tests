import untested { BadSchema, Schema, SchemaFile }
import ./helpers { brief, invalid, refused_at }

fn file(name: Str, source: Str) -> SchemaFile { SchemaFile { name, source: source.bytes } }

test "a reference is relative to its file, whose name begins each path" {
  files = [
    file("shop/order.json", `{"items": {"$ref": "../common/money.json#/$defs/price"}}`),
    file(
      "common/money.json",
      `{"$defs": {"price": {"$ref": "#/$defs/any"}, "any": {"minimum": 0}}}`,
    ),
  ]

  schema = Schema.from_files(files, "shop/order.json")
  expect brief(schema.evaluate("[0]").earned)
    == ["common/money.json#/$defs/any/minimum reached", "shop/order.json# accepted"]
}

test "the root can be a part of a file" {
  api = file("my api.json", `{"components": {"schemas": {"Pet": {"type": "object"}}}}`)
  expect brief(Schema.from_files([api], "my api.json#/components/schemas/Pet").goals()) == [
    "my api.json#/components/schemas/Pet accepted",
    "my api.json#/components/schemas/Pet/type broken",
  ]
}

test "an $id starts a new base, and an anchor names a subschema within one" {
  bundle = `
    {
      "$id": "https://example.com/a/order",
      "$ref": "../b/money",
      "$defs": {
        "decoy": {"$anchor": "price"},
        "money": {
          "$id": "/b/money",
          "$ref": "#price",
          "$defs": {"p": {"$anchor": "price", "minimum": 0}}
        }
      }
    }
    `
  expect invalid(bundle, "-1") == ["#/$defs/money/$defs/p/minimum broken"]
}

test "an $id may be a URN" {
  schema = `{"$id": "urn:example:a", "$ref": "urn:example:a#/$defs/no", "$defs": {"no": false}}`
  expect invalid(schema, "1") == ["#/$defs/no broken"]
}

test "an $id in an example names nothing" {
  expect refused_at(`{"$ref": "x.json", "examples": [{"$id": "x.json"}]}`) == "#/$ref"
}

test "a name has to mean one thing" {
  expect refused_at(`{"$defs": {"a": {"$anchor": "x"}, "b": {"$anchor": "x"}}}`) == "#/$defs/b"
  twice = [file("a.json", "true"), file("a.json", "false")]
  expect Schema.from_files(twice, "a.json") fails BadSchema { path: "a.json#", .. }
  expect Schema.from_files(twice[..1], "b.json") fails BadSchema { path: "b.json", .. }
}
