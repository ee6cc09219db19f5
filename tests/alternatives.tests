import ./helpers { invalid, refused_at, valid }

const pet = `
  {"oneOf": [
    {"required": ["lives"], "properties": {"lives": {"maximum": 9}, "name": {"minLength": 1}}},
    {"required": ["tricks", "breed"], "properties": {"name": {"maxLength": 1}}}
  ]}
  `

test "a valid document earns nothing inside an alternative that it failed" {
  // This name is at the limit in both alternatives, and so is `lives` in the second document.
  expect valid(pet, `{"lives": 1, "name": "x"}`) == [
    "#/oneOf/0 chosen",
    "#/oneOf/0/properties/name present",
    "#/oneOf/0/properties/name/minLength reached",
  ]
  expect valid(pet, `{"lives": 9, "name": "", "tricks": 1, "breed": 1}`)
    == ["#/oneOf/1 chosen", "#/oneOf/1/properties/name present"]
}

test "a constraint is tested if it's all that keeps a document from an alternative" {
  expect invalid(pet, `{"lives": 10}`) == ["#/oneOf/0/properties/lives/maximum broken"]
  expect invalid(pet, `{"lives": 10, "name": ""}`) == []
}

test "one rejection can test a constraint in each alternative" {
  nullable = `{"anyOf": [{"type": "string", "maxLength": 1}, {"type": "null"}]}`
  expect invalid(nullable, `"ab"`) == ["#/anyOf/0/maxLength broken", "#/anyOf/1/type broken"]
}

test "a failed alternative isn't the reason for a rejection elsewhere" {
  schema = `{"anyOf": [{"type": "null"}, {"type": "number"}], "minimum": 1}`
  expect invalid(schema, "0") == ["#/minimum broken"]
  expect invalid(`{"anyOf": [{"maximum": -1}], "minimum": 1}`, "0") == []
}

test "where two alternatives match, neither is credited" {
  either = `{"anyOf": [{"minimum": 1}, {"maximum": 1}]}`
  expect valid(either, "1") == []
  expect valid(either, "2") == ["#/anyOf/0 chosen"]
}

test "a oneOf can be broken by matching twice" {
  expect invalid(pet, `{"lives": 9, "tricks": 1, "breed": 1}`) == ["#/oneOf overlap"]
}

test "a reason isn't the sole one if curing it would reveal another" {
  // Without the minimum, the first item would match, but the second would match twice.
  schema = `{"items": {"oneOf": [{"minimum": 5}, {"type": "integer"}]}}`
  expect invalid(schema, "[0.5]")
    == ["#/items/oneOf/0/minimum broken", "#/items/oneOf/1/type broken"]
  expect invalid(schema, "[0.5, 1]") == ["#/items/oneOf/1/type broken"]
}

test "every part of an allOf counts" {
  both = `{"allOf": [{"minimum": 1}, {"minimum": 1}]}`
  expect valid(both, "1") == ["#/allOf/0/minimum reached", "#/allOf/1/minimum reached"]
  expect invalid(both, "0") == []
}

test "an anyOf with no alternatives is refused" { expect refused_at(`{"anyOf": []}`) == "#/anyOf" }
