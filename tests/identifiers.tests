// Tries the ways of naming a subschema and of referring to it, in every combination.
import untested { Schema, SchemaFile }
import ./helpers { brief }

table Dialect | address: Str                                   | id: Str | has_anchor: Bool {
  draft4      | "http://json-schema.org/draft-04/schema#"      | "id"    | false
  draft6      | "http://json-schema.org/draft-06/schema#"      | "$id"   | false
  draft7      | "http://json-schema.org/draft-07/schema#"      | "$id"   | false
  draft2019   | "https://json-schema.org/draft/2019-09/schema" | "$id"   | true
  draft2020   | "https://json-schema.org/draft/2020-12/schema" | "$id"   | true
}

fn member(name: Str, text: Str) -> Text { "\"{name}\": \"{text}\"" }

fn file(name: Str, members: [Text]) -> SchemaFile {
  SchemaFile { name, source: "\{{members.join(", ")}}".bytes }
}

// Returns why -1 is rejected, which tells which minimum a reference led to.
fn reasons(files: [SchemaFile], root: Str) -> List<Text> {
  brief(Schema.from_files(files, root).evaluate("-1").earned)
}

test "each address of a file leads to its subschema, by a pointer or by an anchor" {
  dialect = each(Dialect.all)
  address = each("money.json", "v2/money", "https://example.com/money", "urn:example:money")
  name = if dialect.has_anchor {
    member("$anchor", "price")
  } else {
    // Inside the file, a relative address is relative to the file's own.
    member(dialect.id, each("", if address == "v2/money" { "money" } else { address }) + "#price")
  }

  money = file("money.json", [
    member("$schema", dialect.address),
    member(dialect.id, address + each("", "#")),
    "\"definitions\": \{\"p\": \{{name}, \"minimum\": 0}}",
  ])

  reference = each("money.json", address) + each("#price", "#/definitions/p")
  order = file("order.json", [member("$ref", reference)])
  expect reasons([order, money], each("order.json", reference))
    == ["money.json#/definitions/p/minimum broken"]
}
