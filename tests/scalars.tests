import untested { BadDocument, Schema }
import ./helpers { goals, invalid, refused_at, valid }

const age = `{"type": "integer", "minimum": 0, "exclusiveMaximum": 150}`

test "each limit can be reached and broken" {
  expect Schema.parse(age).goals().map(goal => "{goal}") == [
    "#: document accepted",
    "#/exclusiveMaximum: broken alone (150)",
    "#/exclusiveMaximum: broken alone, exactly at the limit (150)",
    "#/minimum: limit reached (0)",
    "#/minimum: broken alone (0)",
    `#/type: broken alone ("integer")`,
  ]
}

test "a limit is reached only by a valid value that equals it" {
  expect valid(age, each("0", "0.0", "-0")) == ["#/minimum reached"]
  expect valid(age, "1") == []
  expect invalid(`{"minimum": 3, "multipleOf": 2}`, "3") == ["#/multipleOf broken"]
}

test "an exclusive limit's boundary is tested by a rejection" {
  expect invalid(age, "150") == ["#/exclusiveMaximum broken", "#/exclusiveMaximum broken_at_limit"]
  expect invalid(age, "151") == ["#/exclusiveMaximum broken"]
}

test "a value that breaks two constraints tests neither" {
  expect invalid(age, "-1") == ["#/minimum broken"]
  expect invalid(age, "0.5") == ["#/type broken"]
  expect invalid(age, "-0.5") == []
}

test "a limit ignores values of other types" {
  expect valid(`{"minimum": 1, "maxLength": 1, "minProperties": 1}`, "[1]") == []
}

test "lengths are counted in characters" {
  expect valid(`{"maxLength": 2}`, `"é😀"`) == ["#/maxLength reached"]
  expect invalid(`{"minLength": 3}`, `"é😀"`) == ["#/minLength broken"]
  expect valid(`{"maxLength": 1e30}`, `"a"`) == []
}

test "the values of an enum are alternatives" {
  sizes = `{"enum": ["small", 1, 1.0, {"a": [], "b": null}]}`
  expect goals(sizes)
    == ["# accepted", "#/enum broken", "#/enum/0 chosen", "#/enum/1 chosen", "#/enum/3 chosen"]
  expect valid(sizes, `{"b": null, "a": []}`) == ["#/enum/3 chosen"]
  expect invalid(sizes, "true") == ["#/enum broken"]
  expect valid(`{"const": 1}`, "1.0") == [] and invalid(`{"const": 1}`, "2") == ["#/const broken"]
}

test "the types in a list are alternatives" {
  types = `{"type": ["null", "integer", "number"]}`
  expect valid(types, "null") == ["#/type/0 chosen"]
  expect valid(types, "1.5") == ["#/type/2 chosen"]
  expect valid(types, "1") == []
}

test "true and annotations have no goals of their own, and false has one" {
  expect goals(each("true", `{"title": "x", "format": "email", "x-own": 1}`)) == ["# accepted"]
  expect invalid("false", "1") == ["# broken"]
}

test "a malformed schema is refused, with the path" {
  expect refused_at(each("3", `{`)) == "#"
  expect refused_at(`{"type": ["null", "text"]}`) == "#/type/1"
  expect refused_at(each(`{"minLength": -1}`, `{"minLength": 1.5}`)) == "#/minLength"
  expect refused_at(`{"multipleOf": 0}`) == "#/multipleOf"
  expect refused_at(`{"$dynamicRef": "#a"}`) == "#/$dynamicRef"
}

test "a keyword whose value has the wrong type is refused" {
  keyword =
    each("minimum", "exclusiveMaximum", "pattern", "uniqueItems", "properties", "enum", "$ref")
  expect refused_at("\{\"{keyword}\": null}") == "#/{keyword}"
}

test "half of a surrogate pair is read as U+FFFD" {
  expect valid(`{"const": "a\ufffd"}`, each(`"a\ud83d"`, `"a\ude00"`)) == []
}

test "a text that isn't JSON gets no verdict" {
  expect Schema.parse("true").evaluate("[1,") fails BadDocument { .. }
}

test "a pattern is a constraint" {
  code = `{"pattern": "^[A-Z]+$", "maxLength": 3}`
  expect invalid(code, `"abc"`) == ["#/pattern broken"] and invalid(code, `"abcd"`) == []
  expect refused_at(`{"pattern": "(a"}`) == "#/pattern"
}
