import ../../helpers { putting, replacing, rules_of }

// Returns the goals that the screen allows for a change to one of a document's fields.
fn allowed(schema: Str, text: Str, change: Change) -> List<Text> {
  rules = rules_of(schema)
  document = Document.parse(text)
  var screen = Screen.new(rules, document)
  path = Path.new(document.root)
  goals = rules.listed.filter(goal => screen.may_earn(goal, path, change))
  goals.map(goal => "{rules.goals[goal].path} {rules.goals[goal].kind.name}").sorted()
}

test "a change that breaks two constraints earns neither" {
  schema = `{"additionalProperties": {"type": "string", "enum": ["a"]}}`
  expect allowed(schema, `{"a": "a"}`, putting("a", "null")).is_empty()
  expect allowed(schema, `{"a": "a"}`, putting("a", `"!"`))
    == ["#/additionalProperties/enum broken"]
}

test "nothing is earned in an alternative that fails elsewhere" {
  schema =
    `{"anyOf": [{"required": ["a"]}, {"required": ["b"], "additionalProperties": {"minimum": 1}}]}`
  expect allowed(schema, `{"a": 5}`, putting("a", "1")) == ["#/anyOf/0 chosen"]
}

test "nothing is earned in either of two alternatives that match" {
  schema = `{"anyOf": [{"required": ["b"]}, {"additionalProperties": {"minimum": 1}}]}`
  expect allowed(schema, `{"a": 5, "b": 5}`, putting("a", "1")).is_empty()
}

test "a change may earn a goal at another place" {
  schema = `{"anyOf": [{"required": ["a"]}, {"additionalProperties": {"minimum": 1}}]}`
  expect allowed(schema, `{"a": 5, "b": 1}`, :remove_field("a"))
    == ["#/anyOf/1 chosen", "#/anyOf/1/additionalProperties/minimum reached"]
}

test "a constraint isn't earned if deleting it would make another value match twice" {
  schema = `{"additionalProperties": {"oneOf": [{"const": "x"}, {"const": "y"}]}}`
  expect allowed(schema, `{"a": "x", "b": "x"}`, putting("a", `"!"`))
    == ["#/additionalProperties/oneOf/0/const broken"]
}

test "a change may be meant for any of several goals" {
  rules = rules_of(`{"additionalProperties": {"maximum": 9, "minimum": 1}}`)
  document = Document.parse(`{"a": 5}`)
  var screen = Screen.new(rules, document)
  goals = Set.of(rules.listed.filter(goal => rules.goals[goal].path.ends_with("/maximum")))
  (replacement, may_earn) = each(("9", true), ("10", true), ("1", false), ("0", false))
  path = Path.new(document.root)
  change = putting("a", replacement)
  expect screen.forecast.chances(:any_of(goals), path, :one(change)).may_earn() == may_earn
}

test "a change to a field's value earns nothing from the rules on names, or on their number" {
  schema = `
    {"maxProperties": 5, "minProperties": 1, "propertyNames": true, "unevaluatedProperties": true}
    `
  expect allowed(schema, `{"a": []}`, putting("a", "[0]")) == ["#/minProperties reached"]
}

test "a contains is only broken by changing its last match" {
  schema = `{"properties": {"a": {"contains": {"const": 1}}}}`
  (document, may_earn) =
    each((`{"a": [1, 2]}`, true), (`{"a": [1, 1]}`, false), (`{"a": [2, 1]}`, false))
  rules = rules_of(schema)
  parsed = Document.parse(document)
  var path = Path.new(parsed.root)
  path.enter(0)
  path.enter(0)
  goal = try rules.listed.first_where(id => rules.goals[id].path.ends_with("/contains"))
  var screen = Screen.new(rules, parsed)
  expect screen.may_earn(goal, path, replacing("0")) == may_earn
}

test "a new field is counted, and its name is judged" {
  schema = `{"maxProperties": 1, "propertyNames": {"maxLength": 1}}`
  expect allowed(schema, `{"a": 1}`, putting("b", "1")) == ["#/maxProperties broken"]
  expect allowed(schema, `{}`, putting("bb", "1")) == ["#/propertyNames/maxLength broken"]
  expect allowed(schema, `{"a": 1}`, putting("bb", "1")).is_empty()
  expect allowed(schema, `{"a": 1}`, :remove_field("a")).is_empty()
}

test "a change of tag leaves the old alternative's fields over" {
  schema = `
    {"unevaluatedProperties": false, "oneOf": [
      {"properties": {"kind": {"const": 1}, "number": {}}}, {"properties": {"kind": {"const": 2}}}]}
    `
  expect allowed(schema, `{"kind": 1, "number": 5}`, putting("kind", "2"))
    == ["#/unevaluatedProperties broken"]
}

test "a changed object is compared whole, whatever its order and spelling" {
  schema = `{"enum": [{"a": 1}, {"a": 1, "b": [2]}]}`
  expect allowed(schema, `{"b": [2]}`, putting("a", "1.0")) == ["#/enum/1 chosen"]
  expect allowed(schema, `{"b": [2], "a": 1}`, :remove_field("b")) == ["#/enum/0 chosen"]
  expect allowed(schema, `{"a": 1}`, putting("b", "[3]")) == ["#/enum broken"]
}

test "a constraint's second forecast is kept until its goal is filled" {
  rules = rules_of(`{"maximum": 9}`)
  document = Document.parse("5")
  goal = try rules.listed.first_where(id => rules.goals[id].kind == :broken)
  var screen = Screen.new(rules, document)
  expect screen.may_earn(goal, Path.new(document.root), replacing("10"))

  screen.forget(Set.of([rules.accepted]))
  expect screen.without.has(goal)
  screen.forget(Set.of([goal]))
  expect screen.without.is_empty()
}
