// Tries the ways of naming a subschema and of referring to it, in every combination.
import untested { BadSchema, Schema, SchemaFile }
import ./helpers { brief, draft2019, draft2020, draft4, draft6, draft7, file, object }

table Dialect | address: Str | id: Str | has_anchor: Bool {
  draft4      | draft4       | "id"    | false
  draft6      | draft6       | "$id"   | false
  draft7      | draft7       | "$id"   | false
  draft2019   | draft2019    | "$id"   | true
  draft2020   | draft2020    | "$id"   | true
}

fn member(name: Str, text: Str) -> Text { "\"{name}\": \"{text}\"" }

// Returns why -1 is rejected, which tells which minimum a reference led to.
fn reasons(files: [SchemaFile], root: Str) -> List<Text> {
  brief(Schema.from_files(files, root).evaluate("-1").earned)
}

test "each address of a file leads to its subschema, by a pointer or by an anchor" {
  dialect = each(Dialect.all)
  address = each("money.json", "v2/money", "https://example.com/money", "urn:example:money")
  name = if dialect.has_anchor {
    member("$anchor", "price")
  } else {
    // Inside the file, a relative address is relative to the file's own.
    member(dialect.id, each("", if address == "v2/money" { "money" } else { address }) + "#price")
  }

  money = file("money.json", object([
    member("$schema", dialect.address),
    member(dialect.id, address + each("", "#")),
    "\"definitions\": \{\"p\": \{{name}, \"minimum\": 0}}",
  ]))

  reference = each("money.json", address) + each("#price", "#/definitions/p")
  order = file("order.json", object([member("$ref", reference)]))
  expect reasons([order, money], each("order.json", reference))
    == ["money.json#/definitions/p/minimum broken"]
}

// Returns the limits that a reference leads to, or none if it's refused. It's in a subschema that's
// kept under the holder, and the root is that subschema or a part of it.
fn target(holder: Str, dialect: Dialect, id: Str, reference: Str, is_inside: Bool) -> Text? {
  refers = "\"allOf\": [\{{member("$ref", reference)}}]"
  pet = [
    member(dialect.id, id),
    `"minimum": -1, "definitions": {"both": {"maximum": 1}, "inner": {"maximum": 2}}`,
    "\"items\": \{{refers}}",
  ]

  api = file("api.json", object([
    member("$schema", dialect.address),
    `"maximum": 3, "definitions": {"both": {"maximum": 4}, "outer": {"maximum": 5}}`,
    "\"{holder}\": \{\"Pet\": \{{pet.join(", ")}}}",
  ]))

  files = [api, file("name.json", `{"maximum": 6}`), file("v2/name.json", `{"maximum": 7}`)]
  root = "api.json#/{holder}/Pet{if is_inside { "/items" } else { "" }}"
  schema = Schema.from_files(files, root) catch _ { return none }
  schema.goals().filter(goal => goal.kind == :reached).map(goal => goal.detail).sorted().join(" ")
}

test "a reference under an $id in an unknown keyword is followed if it has just one meaning" {
  dialect = each(Dialect.all)
  id = each("", "pet.json", "v2/pet.json", "https://example.com/pet")
  pointer = "#/definitions/{each("both", "inner", "outer")}"
  reference = each("#", pointer, "api.json{pointer}", "name.json", "v2/name.json")
  is_inside = each(false, true)

  found = target("components", dialect, id, reference, is_inside)
  if_ignored = target("$defs", dialect, "", reference, is_inside)
  if_obeyed = target("$defs", dialect, id, reference, is_inside)

  // A pointer that leads nowhere inside the subschema can only be meant for the file, as is common
  // in OpenAPI 3.0. A file that isn't found may just not have been passed.
  is_for_file = if_obeyed is none and reference == pointer
  expect found == if if_obeyed == if_ignored or is_for_file { if_ignored } else { none }
}

// Follows a relative path from a folder, as a file system does.
fn walked(from: Str, path: Str) -> List<Text> {
  var steps = from.split('/').map(step => copy step)
  for step in path.split('/') {
    if step == ".." { _ = steps.pop() } else if step != "." { steps.push(step) }
  }

  steps
}

test "a reference leads to the file that it would on a disk, or is refused" {
  names: List<Text> = ["m", "a/m", "a/b/m", "../m", "../a/m", "../../m"]
  passed = names[..each(1..=6)]
  folder = each(".", "a", "a/b", "..", "../a")
  reference = each("", "./", "../", "../../", "../../../") + each("m", "a/m", "b/m")
  root = "{folder}/order"
  files = passed.map(name => file(name, `{"minimum": 0}`))
    + [file(root, object([member("$ref", reference)]))]

  here = "deep/in/some/other/tree"
  meant = passed.first_where(name => walked(here, name) == walked(here, "{folder}/{reference}"))
  if meant is some(name) {
    expect reasons(files, root) == ["{name}#/minimum broken"]
  } else {
    expect Schema.from_files(files, root) fails BadSchema { .. }
  }
}

test "a reference may begin with a slash, for the folder that the names are relative to" {
  order = file("shop/order.json", object([member("$ref", "/common/money.json")]))
  name = each("", "/") + "common/money.json"
  expect reasons([order, file(name, `{"minimum": 0}`)], "shop/order.json")
    == ["{name}#/minimum broken"]
}

// Returns what a refused reference is said to be looking for, or none if the schema is read.
fn missing(files: [SchemaFile], root: Str) -> Text? {
  _ = Schema.from_files(files, root) catch e {
    return e.reason.trim_suffix(" isn't in the files that were given")
  }

  none
}

test "a reference is cured by giving a file the address that its refusal names" {
  root = each("order", "shop/order", "../order", "/srv/order", "https://shop.example/v1/order")
  id = each("", "v2/order", "../../order", "/order", "file:///srv/order", "https://example.com/a/b")
  folder = each("", "./", "a/", "../", "../../../", "%2e%2e/%2e%2e/", "/", "//host/", "urn:a:")
  reference = folder + each("m", "my m", "é", "%6d", "m?v=1", "m/.")
  order = file(root, object([member("$id", id), member("$ref", reference)]))

  address = missing([order], root) else panic("no other file was given")
  expect not address.contains("(folder)")
  expect reasons([order, file(address, `{"minimum": 0}`)], root) == ["{address}#/minimum broken"]
}

fn looked_for(root: Str, reference: Str) -> Text? {
  missing([file(root, object([member("$ref", reference)])), file("given", `{}`)], root)
}

// An address in the files' own folder is spelled as their names are.
test looked_for {
  "order", "money"                      => "money"
  "order", "my monéy"                   => "my monéy"
  "order", "../../money"                => "../../money"
  "order", "."                          => "./"
  "shop/order", "money#/$defs/price"    => "shop/money#/$defs/price"
  "shop/order", "../common/money"       => "common/money"
  "shop/order", "../../../money"        => "../../money"
  "shop/order", "file:///money"         => "file:///money"
  "shop/order", "/common/money"         => "/common/money"
  "../shop/order", "money"              => "../shop/money"
  "shop/order", "https://a.example/m#p" => "https://a.example/m#p"
  "https://a.example/b/order", "/money" => "https://a.example/money"
  "shop/order", "../given#/missing"     => "../given#/missing"
}
