import ../helpers { rules_of }

// Returns how many goals a pass is still holding when it has accepted the document.
fn goals_held(source: Str, text: Str) -> Int {
  rules = rules_of(source)
  document = Document.parse(text)
  var run = Run.new(rules, :verdict, document.parts)
  expect run.node(schema.root, document.root).is_accepted
  run.remembered.values().sum(outcome => outcome.goals.size)
}

// The definitions of a record with 300 optional fields, and of a list of them.
fn definitions() -> Text {
  fields = List.filled_by(300, at => "\"f{at}\": \{\"$ref\": \"#/$defs/count\"}").join(", ")
  record = "\"record\": \{\"type\": \"object\", \"properties\": \{{fields}}}"
  list = `"list": {"type": "array", "items": {"$ref": "#/$defs/record"}}`
  "\"$defs\": \{{record}, {list}, \"count\": \{\"minimum\": 0}}"
}

test "a long list of records doesn't hold each one's absent fields" {
  records = "[{List.filled(1_000, "\{}").join(",")}]"
  expect goals_held("\{\"$ref\": \"#/$defs/list\", {definitions()}}", records) <= records.size
}

test "no goals are held for a definition that meets each value once, however it's reached" {
  list = `{"$ref": "#/$defs/list"}`
  wrapped = each(
    "\"allOf\": [{list}]",
    "\"oneOf\": [\{\"type\": \"null\"}, {list}]",
    "\"if\": {list}, \"then\": true",
    "\"anyOf\": [{list}, \{\"items\": {list}}]",
    `"contains": {"$ref": "#/$defs/record"}`,
    `"unevaluatedItems": {"$ref": "#/$defs/record"}`,
  )

  record = each(`{}`, `{"f1": 0}`)
  expect goals_held("\{{wrapped}, {definitions()}}", "[{record}, {record}]") == 0
}
