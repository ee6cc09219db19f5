import ./helpers { goals, invalid, refused_at, valid }

const person = `
  {
    "required": ["name", "age"],
    "properties": {"name": {"type": "string"}, "age": {"minimum": 0}, "nick": {"maxLength": 3}},
    "additionalProperties": false
  }
  `

test "only an optional field has goals for being present and absent" {
  expect goals(person).filter(goal => goal.ends_with("sent"))
    == ["#/properties/nick present", "#/properties/nick absent"]
  expect valid(person, `{"name": "A", "age": 1}`) == ["#/properties/nick absent"]
  expect valid(person, `{"name": "A", "age": 1, "nick": "abc"}`)
    == ["#/properties/nick present", "#/properties/nick/maxLength reached"]
}

test "a field isn't absent from a value that isn't an object" { expect valid(person, "[]") == [] }

test "each required name is a constraint of its own" {
  expect invalid(person, `{"name": "A"}`) == ["#/required/1 broken"]
  expect invalid(person, `{}`) == []
  expect invalid(`{"required": ["a", "a"]}`, `{}`) == ["#/required/0 broken"]
}

test "a rejected document earns nothing from its valid fields" {
  expect invalid(person, `{"name": 1, "age": 0, "nick": "abc"}`)
    == ["#/properties/name/type broken"]
}

test "faults in two fields test neither" { expect invalid(person, `{"name": 1, "age": -1}`) == [] }

test "one constraint is still the sole reason if it's broken twice" {
  expect invalid(person, `{"name": "A", "age": 1, "x": 1, "y": 1}`)
    == ["#/additionalProperties broken"]
  expect invalid(`{"items": {"exclusiveMinimum": 0}}`, "[0, -1]")
    == ["#/items/exclusiveMinimum broken"]
}

test "a field can be required by another" {
  card = `{"dependentRequired": {"card": ["expiry"]}}`
  expect valid(card, each(`{}`, `{"card": 1, "expiry": 1}`)) == []
  expect invalid(card, `{"card": 1}`) == ["#/dependentRequired/card/0 broken"]
}

test "names can be limited" {
  short = `{"propertyNames": {"maxLength": 2}}`
  expect valid(short, `{"ab": 1}`) == ["#/propertyNames/maxLength reached"]
  expect invalid(short, `{"ab": 1, "abc": 1}`) == ["#/propertyNames/maxLength broken"]
}

test "the first items can have their own schemas" {
  row = `{"prefixItems": [{"minLength": 1}], "items": {"maximum": 9}}`
  expect valid(row, `["a", 9]`) == ["#/items/maximum reached", "#/prefixItems/0/minLength reached"]
  expect valid(row, each("[]", "[10]")) == []
  expect invalid(row, "[10, 10]") == ["#/items/maximum broken"]
}

test "items are unique by value" {
  unique = `{"uniqueItems": true}`
  expect invalid(unique, `[{"a": 1, "b": 2}, {"b": 2.0, "a": 1}]`) == ["#/uniqueItems broken"]
  expect valid(unique, `[1, true, "1"]`) == []
  expect goals(`{"uniqueItems": false}`) == ["# accepted"]
}

test "a name is escaped in a path" {
  expect valid(`{"properties": {"a/b~": true}}`, `{}`) == ["#/properties/a~1b~0 absent"]
  expect invalid(`{"properties": {"": {"properties": {"#~1": false}}}}`, `{"": {"#~1": 1}}`)
    == ["#/properties//properties/#~01 broken"]
  expect refused_at(`{"properties": {"a": {"required": true}}}`) == "#/properties/a/required"
}

test "a field has to satisfy its own schema, and that of each pattern that it matches" {
  schema = `
    {
      "properties": {"x-a": {"minimum": 1}},
      "patternProperties": {"^x-": {"maximum": 1}},
      "additionalProperties": false
    }
    `
  expect valid(schema, `{"x-a": 1, "x-b": 0}`) == [
    "#/patternProperties/^x-/maximum reached",
    "#/properties/x-a present",
    "#/properties/x-a/minimum reached",
  ]
  expect invalid(schema, `{"b": 0}`) == ["#/additionalProperties broken"]
}
