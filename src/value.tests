fn key_of(text: Str) -> Text { Value.parse(text).key() }

test "the order of members and the spelling of numbers make no difference" {
  expect key_of(`{"a": 1.0, "b": ["\u0078"]}`) == key_of(`{"b": ["x"], "a": 1}`)
}

test "values that look alike are told apart" {
  texts = [`1`, `"1"`, `true`, `[1]`, `[[1]]`, `[1, 1]`, `[11]`, `[]`, `{}`, `{"1": 1}`, `null`]
  expect Set.of(texts.map(text => key_of(text))).size == texts.size
}

test "keys agree with the standard library's normal form" (a: json.Sample, b: json.Sample) {
  left = a.tree().json()
  right = b.tree().json()
  expect (key_of(left) == key_of(right)) == (json.normalize(left) == json.normalize(right))
}

test "members are found by name, and numbered as they were written" {
  value = Value.parse(`{"z": [0], "a": 1}`)
  expect value.get("z")?.id == 1 and value.get("a")?.id == 3 and value.get("b") is none
}

test "a text with no single meaning is refused" {
  expect Value.parse(each("", `{`, `{"a": 1, "a": 2}`, `1e9999999999`)) fails Unreadable { .. }
}

test "nesting is limited" {
  _ = Value.parse("[".repeat(max_nesting) + "]".repeat(max_nesting))
  expect Value.parse("[".repeat(max_nesting + 1) + "]".repeat(max_nesting + 1)) fails Unreadable {
    ..,
  }
}
