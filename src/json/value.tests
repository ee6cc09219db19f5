fn spelling(text: Str) -> Text { Value.parse(text).json() }

test "the order of members and the spelling of numbers make no difference" {
  expect spelling(`{"a": 1.0, "b": ["\u0078"]}`) == spelling(`{"b": ["x"], "a": 1}`)
}

test "values that look alike are told apart" {
  texts = [`1`, `"1"`, `true`, `[1]`, `[[1]]`, `[1, 1]`, `[11]`, `[]`, `{}`, `{"1": 1}`, `null`]
  expect Set.of(texts.map(text => spelling(text))).size == texts.size
}

test "a value's spelling means what its source did" (sample: json.Sample) {
  source = sample.tree().json()
  expect json.normalize(spelling(source)) == json.normalize(source)
  expect spelling(json.normalize(source)) == spelling(source)
}

test "members are found by name, and numbered as they were written" {
  value = Value.parse(`{"z": [0], "a": 1}`)
  expect value.get("z")?.id == 1 and value.get("a")?.id == 3 and value.get("b") is none
}

test "a text with no single meaning is refused" {
  expect Value.parse(each("", `{`, `{"a": 1, "a": 2}`, `1e9999999999`)) fails Unreadable { .. }
}

test "nesting is limited" {
  _ = Value.parse("[".repeat(max_nesting) + "]".repeat(max_nesting))
  expect Value.parse("[".repeat(max_nesting + 1) + "]".repeat(max_nesting + 1)) fails Unreadable {
    ..,
  }
}
